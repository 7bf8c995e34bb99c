// Stations that have no mark, and hear a radio that may be a second hub.
import ./dumps
import ./inventory { build }
import ./network { Network }
import ./samples { ap, describe, device, ethernet, scanner, station, two_ports }

fn after_scan(heard: [(Int, Str)]) -> List<Text> {
  two_ports(500, scanner(1, "village", heard), ap(2, "village"))
}

test "a hub that nobody dumped is still a candidate" {
  expect after_scan([(2, "village"), (7, "village"), (7, "village")])
    == ["a sta1 several_hubs [b ap2, 02:00:00:00:00:07]", "b ap2 no_sure_station [a sta1]"]
  expect after_scan([(2, "village"), (7, "cafe")]) == ["pair b ap2: a sta1"]

  alone = scanner(1, "x", [(7, "x")])
  expect describe([device("a", 0, [alone])]) == ["a sta1 hub_has_no_dump [02:00:00:00:00:07]"]
}

test "a radio that's heard under no name may be a hub, unless a dump says otherwise" {
  neighbors = [2, 7].map(number => dumps.Neighbor {
    mac: samples.numbered_mac(number),
    ssid: if number == 7 { each(none, "", " ") } else { none },
  })

  pair = [
    device("a", 0, [dumps.Port { ..station(1, "village"), neighbors }]),
    device("b", 500, [ap(2, "village")]),
  ]

  expect describe(pair)[0] == "a sta1 several_hubs [b ap2, 02:00:00:00:00:07]"
  expect describe(pair + [device("c", 900, [ap(7, "")])])[0] == "a sta1 several_hubs [b ap2, c ap7]"

  bystander = each(ap(7, "cafe"), station(7, "cafe"), ethernet(7))
  expect describe(pair + [device("c", 900, [bystander])])[0] == "pair b ap2: a sta1"
}

test "a network name of NUL characters is a hidden one, and is exported as it was written" {
  all_dumps = [
    device("barn", 2000, [ap(2, "\0\0 ")]),
    device("hill", 1000, [ap(1, "village")]),
    device("home", 0, [scanner(3, "village", [(1, "village"), (91, "\0\0\0\0\0\0\0")])]),
    device("shed", 2300, [station(4, "\0\0 ")]),
  ]

  expect describe(all_dumps) == [
    "barn ap2 no_candidate []",
    "hill ap1 no_sure_station [home sta3]",
    "home sta3 several_hubs [hill ap1, 02:00:00:00:00:91]",
    "shed sta4 no_candidate []",
  ]
  expect build(Network(all_dumps)).ports[0].ssid == "\0\0 "
}

test "a hub whose own dump has another network name, or none, is named but not joined" {
  hub = dumps.Port { ..ap(2, ""), ssid: each(none, "", "farm") }
  expect two_ports(500, scanner(1, "village", [(2, "village")]), hub)
    == ["a sta1 hub_name_differs [b ap2]", "b ap2 no_sure_station [a sta1]"]
}

test "such a hub is a rival, even if its own station has its MAC address and that name" {
  expect describe([
    device("a", 0, [scanner(1, "village", [(2, "village"), (3, "village")])]),
    device("b", 500, [ap(2, ""), station(2, "village", [3])]),
    device("c", 900, [ap(3, "village")]),
  ])
    == [
      "pair c ap3: b sta2",
      "a sta1 several_hubs [c ap3, b ap2]",
      "b ap2 no_sure_station [a sta1]",
    ]
}

test "a repeater's own access point is no rival, whatever its dump calls it" {
  expect describe([
    device("a", 0, [scanner(1, "village", [(2, "village"), (3, "village")]), ap(2, "")]),
    device("b", 900, [ap(3, "village")]),
  ]) == ["pair b ap3: a sta1", "a ap2 no_candidate []"]
}
