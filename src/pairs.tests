import ./samples { ap, bridge, device, ethernet, pair, station }

// What's wrong with a survey of these devices.
fn problems(links: [Str] = [], not_links: [Str] = []) -> List<Text> {
  all_dumps = [
    device("hill", 0, [ap(1, "village"), ethernet(2), bridge(3, "")]),
    device("home", 900, [station(4, "village"), ethernet(5)]),
    device("inn", 500, [ap(6, "village"), ethernet(7), station(8, "village")]),
    device("shed", 0),
  ]

  survey = Survey {
    links: links.map(names => pair(names)),
    not_links: not_links.map(names => pair(names)),
  }

  _ = network.Network(all_dumps, survey: survey) catch e { return e.problems }
  []
}

test "a struck pair may be of any types, and a port may be in several" {
  expect problems(not_links: ["hill br3 home sta4", "hill ap1 inn ap6", "home sta4 inn eth7"])
    .is_empty()
}

test "each name that no dump has is reported once" {
  expect problems(not_links: ["Hill ap1 home ap1", "Hill eth2 shed eth0"]) == [
    "no dump has the device Hill",
    "the device home has no port ap1",
    "the device shed has no port eth0",
  ]
}

test "a pair can't be on one device" {
  expect problems(not_links: ["hill ap1 hill ap1", "inn ap6 inn sta8"])
    == ["hill ap1 and hill ap1 are on one device", "inn ap6 and inn sta8 are on one device"]
}

test "a pair can't be given twice, whichever way round" {
  expect problems(not_links: [
    each("hill ap1 home sta4", "home sta4 hill ap1"),
    "hill ap1 home sta4",
  ]) == ["hill ap1 and home sta4 are given twice as a pair"]
}

test "the same goes for confirmed pairs, and for a pair that's in both lists" {
  expect problems(["hill ap1 home sta9", "inn ap6 inn sta8"])
    == ["the device home has no port sta9", "inn ap6 and inn sta8 are on one device"]

  again = each("hill ap1 home sta4", "home sta4 hill ap1")
  twice: List<Text> = ["hill ap1 and home sta4 are given twice as a pair"]
  expect problems([again, "hill ap1 home sta4"]) == twice
  expect problems([again], ["hill ap1 home sta4"]) == twice
}

test "a confirmed pair is a station and an access point, or two Ethernet ports" {
  from = each("hill ap1", "hill eth2", "hill br3", "home sta4")
  to = each("inn ap6", "inn eth7", "inn sta8")
  is_fine = ["hill ap1 inn sta8", "hill eth2 inn eth7", "home sta4 inn ap6"].has("{from} {to}")
  expect problems(["{from} {to}"])
    == if is_fine {
      []
    } else {
      ["{from} and {to} aren't a station and an access point, or two Ethernet ports"]
    }
}

test "only an access point may be confirmed to two ports" {
  expect problems(["hill ap1 home sta4", "inn sta8 hill ap1"]).is_empty()
  expect problems([
    "hill ap1 home sta4",
    "home sta4 inn ap6",
    "hill eth2 home eth5",
    "hill eth2 inn eth7",
  ])
    == [
      "home sta4 is confirmed to both hill ap1 and inn ap6",
      "hill eth2 is confirmed to both home eth5 and inn eth7",
    ]
}
