import ./dumps { Dump, Neighbor }
import ./samples { ap, device, ethernet, numbered_mac, pair, station }
import ./surveys { Site, Survey }

fn summarize(all_dumps: [Dump], survey: Survey? = none) -> List<Text> {
  net = Network(all_dumps, survey: survey else Survey {})
  lines(net, inventory.build(net), has_survey: survey is not none)
}

test "the summary counts what was found, and lists each doubt" {
  neighbors = [Neighbor { mac: numbered_mac(9), ssid: "village" }]
  expect summarize([
    device("hill", 0, [ap(1, "village"), ethernet(2)]),
    device("mill", none, [station(3, "village")]),
    device("shop", 500, [dumps.Port { ..station(4, "village"), neighbors }]),
  ])
    == [
      "sites: 3, devices: 3, ports: 4 (2 unconnected)",
      "cables: 0, pairs: 1, hubs: 0, guessed connections: 1",
      "mill has no coordinates, so it has a site of its own and no cables",
      "shop sta4 is unconnected (several_hubs): hill ap1, 02:00:00:00:00:09 (no dump)",
    ]
}

test "each end of a cable that may be a radio link has its line" {
  expect summarize([
    device("barn", 60, [ethernet(1, heard: [3]), station(2, "farm", [4])]),
    device("house", 0, [ethernet(3, heard: [1]), ap(4, "farm", [2])]),
  ])
    == [
      "sites: 2, devices: 2, ports: 4 (2 unconnected)",
      "cables: 0, pairs: 1, hubs: 0, guessed connections: 0",
      "barn eth1 is unconnected (may_be_radio): house eth3",
      "house eth3 is unconnected (may_be_radio): barn eth1",
    ]
}

test "a site that grew by a chain of neighbors is pointed out" {
  expect summarize([device("a", 0), device("b", 20)]).size == 2
  expect summarize([device("a", 0), device("b", 20), device("c", 40)]).last()
    == "site-a is 40 m across, and may be several homes (see --site-meters)"
}

test "there's no warning about a surveyed site, however wide it is, or if it has no coordinates" {
  sites = [Site { name: "Farm", devices: ["a", "b"] }, Site { name: "Inn", devices: ["c"] }]
  expect summarize([device("a", 0), device("b", 90), device("c", none)], Survey { sites })[2..]
    == ["surveyed connections: 0"]
}

test "the third line counts confirmed connections, and a device that has a cable isn't said to have none" {
  links =
    ["hill ap1 inn sta3", "hill ap1 mill sta4", "hill eth2 router eth5"].map(names => pair(names))
  expect summarize(
    [
      device("hill", 0, [ap(1, "village"), ethernet(2)]),
      device("inn", 500, [station(3, "village")]),
      device("mill", none, [station(4, "village")]),
      device("router", none, [ethernet(5)]),
    ],
    Survey { links },
  )
    == [
      "sites: 4, devices: 4, ports: 5 (0 unconnected)",
      "cables: 1, pairs: 0, hubs: 1, guessed connections: 0",
      "surveyed connections: 3",
      "mill has no coordinates, so it has a site of its own and no cables",
      "router has no coordinates, so it has a site of its own and only confirmed cables",
    ]
}
