import ./samples { ap, bridge, device, ethernet, pair, station }

// What's wrong with a survey of these devices.
fn problems(not_links: [Str]) -> List<Text> {
  all_dumps = [
    device("hill", 0, [ap(1, "village"), ethernet(2), bridge(3, "")]),
    device("home", 900, [station(4, "village"), ethernet(5)]),
    device("inn", 500, [ap(6, "village"), ethernet(7), station(8, "village")]),
    device("shed", 0),
  ]

  survey = Survey { not_links: not_links.map(names => pair(names)) }
  _ = network.Network(all_dumps, survey: survey) catch e { return e.problems }
  []
}

test "a struck pair may be of any types, and a port may be in several" {
  expect problems(["hill br3 home sta4", "hill ap1 inn ap6", "home sta4 inn eth7"]).is_empty()
}

test "each name that no dump has is reported once" {
  expect problems(["Hill ap1 home ap1", "Hill eth2 shed eth0"]) == [
    "no dump has the device Hill",
    "the device home has no port ap1",
    "the device shed has no port eth0",
  ]
}

test "a pair can't be on one device" {
  expect problems(["hill ap1 hill ap1", "inn ap6 inn sta8"])
    == ["hill ap1 and hill ap1 are on one device", "inn ap6 and inn sta8 are on one device"]
}

test "a pair can't be given twice, whichever way round" {
  expect problems([each("hill ap1 home sta4", "home sta4 hill ap1"), "hill ap1 home sta4"])
    == ["hill ap1 and home sta4 are given twice as a pair"]
}
