// What a survey does to links and sites. surveys.tests and pairs.tests have the surveys that are
// refused.
import ./dumps
import ./inventory
import ./network { Network }
import ./samples { ap, bridge, describe, device, ethernet, marking, pair, scanner, station }
import ./surveys { Site, Survey }

fn striking(pairs: [Str]) -> Survey { Survey { not_links: pairs.map(names => pair(names)) } }

fn confirming(pairs: [Str]) -> Survey { Survey { links: pairs.map(names => pair(names)) } }

test "confirmed stations share a hub with one that's heard, whatever their own settings are" {
  all_dumps = [
    device("hill", 2000, [ap(1, "village")]),
    device("school", 0, [ap(2, "village")]),
    device("bakery", 900, [station(3, "village", [1, 2])]),
    device("farm", 500, [station(4, "village", [2])]),
    device("mill", none, [station(5, "old")]),
  ]

  links = [pair("bakery sta3 school ap2", "seen from the roof"), pair("school ap2 mill sta5", " ")]
  expect describe(all_dumps, Survey { links }, :evidence) == [
    "link-1: hub from school ap2, village",
    "  bakery sta3 surveyed 900 m",
    "    surveyed: seen from the roof",
    "    heard: bakery sta3 hears school ap2",
    "    same_ssid: both are on the network village",
    "  farm sta4 heard 500 m",
    "    heard: farm sta4 hears school ap2",
    "    same_ssid: both are on the network village",
    "  mill sta5 surveyed -",
    "    surveyed: confirmed by the survey",
    "hill ap1 no_candidate []",
  ]
}

test "with its hub struck, a station is heard or guessed to another, unless it hears only others" {
  all_dumps = [
    device("hill", 2000, [ap(1, "village", [4])]),
    device("school", 0, [ap(2, "village")]),
    device("bakery", 900, [station(3, "village", [1, 2])]),
    device("farm", 500, [station(4, "village")]),
    device("mill", 700, [station(5, "village", [1])]),
  ]

  not_links = [
    pair("hill ap1 bakery sta3"),
    pair("farm sta4 hill ap1", "behind the ridge"),
    pair("mill sta5 hill ap1"),
  ]

  expect describe(all_dumps, Survey { not_links }, :evidence) == [
    "link-1: hub from school ap2, village",
    "  bakery sta3 heard 900 m",
    "    heard: bakery sta3 hears school ap2",
    "    same_ssid: both are on the network village",
    "  farm sta4 guessed 500 m",
    "    same_ssid: both are on the network village",
    "  mill sta5 undecided",
    "hill ap1 no_candidate []",
    "mill sta5 hears_others [school ap2]",
  ]
}

test "a station joins its other hub, whichever kind of hub is struck" {
  struck = each(ap(3, "village"), ap(3, "farm"), ap(3, ""), bridge(3, ""), station(3, "farm"))
  all_dumps = [
    device("a", 0, [scanner(1, "village", [(2, "village"), (3, "village")])]),
    device("b", 500, [ap(2, "village")]),
    device("c", 900, [struck]),
  ]

  expect describe(all_dumps)[0].starts_with("a sta1 several_hubs")
  expect describe(all_dumps, striking(["c {struck.name} a sta1"]))
    == ["pair b ap2: a sta1", "c {struck.name} no_candidate []"]
}

test "a struck hub's other networks don't take its place" {
  expect describe(
    [
      device("a", 0, [scanner(1, "village", [(2, "village"), (3, "village")])]),
      device("b", 500, [ap(2, "village")]),
      device("c", 900, [
        ap(3, "village"),
        dumps.Port { ..ap(3, each("guest", "")), name: "guest" },
      ]),
    ],
    striking(["a sta1 c ap3"]),
  )[0] == "pair b ap2: a sta1"
}

test "a MAC address stays a candidate while a port that has it isn't struck" {
  expect describe(
    [
      device("a", 0, [scanner(1, "village", [(3, "village")])]),
      device("c", 900, [bridge(3, ""), ethernet(3)]),
    ],
    striking(["a sta1 c br3"]),
  )[0] == "a sta1 hub_has_no_dump [02:00:00:00:00:03]"
}

test "a mesh radio is a rival hub until it's struck, but a fellow station or another network isn't" {
  heard: List<(Int, Str)> = [(1, "village"), (2, "village")]
  inn = scanner(5, "village", [(1, "village"), (4, "village"), (91, "office")])
  nameless = dumps.Neighbor { mac: samples.numbered_mac(6) }
  expect describe(
    [
      device("hill", 1000, [ap(1, "village")]),
      device("school", 2000, [bridge(2, "")]),
      device("cafe", 1500, [ap(6, "cafe")]),
      device("farm", 300, [scanner(3, "village", heard)]),
      device("mill", 600, [scanner(4, "village", heard)]),
      device("inn", 800, [dumps.Port { ..inn, neighbors: inn.neighbors + [nameless] }]),
    ],
    striking(["mill sta4 school br2"]),
  )
    == [
      "hub hill ap1: inn sta5, mill sta4",
      "cafe ap6 no_candidate []",
      "farm sta3 several_hubs [hill ap1, 02:00:00:00:00:02]",
      "school br2 no_candidate []",
    ]
}

test "striking a bridge or a port without coordinates takes one rival from one port" {
  all_dumps = [
    device("a", 0, [ethernet(1, heard: [2, 3])]),
    device("b", 0, [ethernet(2, heard: [1, 3])]),
    device("router", each(0, none), [bridge(3, "")]),
  ]

  expect describe(all_dumps, striking(["a eth1 router br3"]))[..2]
    == ["a eth1 not_mutual [b eth2]", "b eth2 several_ports [a eth1, router br3]"]
  expect describe(all_dumps, striking(["a eth1 router br3", "b eth2 router br3"]))[0]
    == "cable a eth1: b eth2"
}

test "a bridge that's heard becomes a rival when its device's Ethernet port is struck" {
  expect describe(
    [
      device("a", 0, [ethernet(1, heard: [2, 3])]),
      device("b", 0, [ethernet(2)]),
      device("router", 0, [bridge(3, ""), ethernet(3)]),
    ],
    striking(["a eth1 router eth3"]),
  )[0] == "a eth1 several_ports [b eth2, router br3]"
}

test "a cable may be confirmed beside a radio link, or to a device without coordinates" {
  all_dumps = [
    device("barn", 60, [ethernet(1, "192.168.1.2/24", [3]), station(2, "yard", [4])]),
    device("house", 0, [ethernet(3, "192.168.1.1/24", [1]), ap(4, "yard")]),
    device("dish", 3000, [ethernet(5, "192.168.1.1/24")]),
    device("sector", 3005, [ethernet(6, "192.168.1.2/24")]),
    device("router", none, [ethernet(7)]),
  ]

  links = [pair("house eth3 barn eth1", "buried spare"), pair("router eth7 dish eth5")]
  expect describe(all_dumps, Survey { links }, :evidence) == [
    "link-1: cable from barn eth1, -",
    "  house eth3 surveyed 60 m",
    "    surveyed: buried spare",
    "    heard: barn eth1 hears house eth3",
    "    heard: house eth3 hears barn eth1",
    "link-2: cable from dish eth5, -",
    "  router eth7 surveyed -",
    "    surveyed: confirmed by the survey",
    "link-3: pair from house ap4, yard",
    "  barn sta2 heard 60 m",
    "    heard: barn sta2 hears house ap4",
    "    same_ssid: both are on the network yard",
    "sector eth6 not_mutual [dish eth5]",
  ]
}

test "a confirmed station is joined, even beside a hub that has no dump" {
  expect describe(
    [
      device("a", 0, [scanner(1, "village", [(2, "village"), (7, "village")])]),
      device("b", 500, [ap(2, "village")]),
      device("c", 90_000, [ap(3, "farm")]),
    ],
    confirming([each("a sta1 c ap3", "c ap3 a sta1")]),
  ) == ["pair c ap3: a sta1", "b ap2 no_candidate []"]
}

test "a confirmed cable isn't taken for a radio link, and a port that's sure of one end is left" {
  expect describe(
    [
      device("a", 0, [ethernet(1, heard: [3]), ap(2, "farm")]),
      device("b", 60, [ethernet(3), station(4, "farm")]),
      device("c", 900, [ethernet(5), station(6, "farm")]),
    ],
    confirming(["c eth5 a eth1"]),
  ) == ["cable a eth1: c eth5", "hub a ap2: b sta4, c sta6", "b eth3 not_mutual [a eth1]"]
}

test "on a switch, a confirmed cable settles no other, but struck pairs may" {
  all_dumps = [
    device("east1", 0, [ethernet(1, heard: [2, 3, 4])]),
    device("east2", 0, [ethernet(2, heard: [1, 3, 4])]),
    device("east3", 0, [ethernet(3, heard: [1, 2, 4])]),
    device("east4", 0, [ethernet(4, heard: [1, 2, 3])]),
    device("west1", 1000, [ethernet(5, heard: [6, 7])]),
    device("west2", 1000, [ethernet(6, heard: [5, 7])]),
    device("west3", 1000, [ethernet(7, heard: [5, 6])]),
  ]

  survey = Survey {
    links: [pair("east1 eth1 east2 eth2")],
    not_links: [pair("west1 eth5 west3 eth7"), pair("west2 eth6 west3 eth7")],
  }

  expect describe(all_dumps, survey, :evidence) == [
    "link-1: cable from east1 eth1, -",
    "  east2 eth2 surveyed 0 m",
    "    surveyed: confirmed by the survey",
    "    heard: east1 eth1 hears east2 eth2",
    "    heard: east2 eth2 hears east1 eth1",
    "    same_site: both are at site-east1",
    "link-2: cable from west1 eth5, -",
    "  west2 eth6 heard 0 m",
    "    heard: west1 eth5 hears west2 eth6",
    "    heard: west2 eth6 hears west1 eth5",
    "    same_site: both are at site-west1",
    "east3 eth3 several_ports [east1 eth1, east2 eth2, east4 eth4]",
    "east4 eth4 several_ports [east1 eth1, east2 eth2, east3 eth3]",
    "west3 eth7 no_candidate []",
  ]
}

test "the survey outranks marks" {
  all_dumps = [
    device("hill", 0, [ap(1, "village")]),
    device("school", 900, [ap(2, "village")]),
    device("bakery", 300, [marking(scanner(3, "village", [(1, "village")]), 2, "village")]),
    device("farm", 600, [marking(scanner(4, "village", [(1, "village")]), 2, "village")]),
    device("mill", 1500, [marking(scanner(5, "village", [(1, "village")]), 2, "village")]),
  ]

  survey = Survey {
    links: [pair("farm sta4 hill ap1", "moved last week"), pair("school ap2 mill sta5")],
    not_links: [pair("bakery sta3 school ap2")],
  }

  expect describe(all_dumps, survey, :evidence) == [
    "link-1: hub from hill ap1, village",
    "  bakery sta3 heard 300 m",
    "    heard: bakery sta3 hears hill ap1",
    "    same_ssid: both are on the network village",
    "  farm sta4 surveyed 600 m",
    "    surveyed: moved last week",
    "    heard: farm sta4 hears hill ap1",
    "    same_ssid: both are on the network village",
    "link-2: pair from school ap2, village",
    "  mill sta5 surveyed 600 m",
    "    surveyed: confirmed by the survey",
    "    joined: mill sta5 has joined school ap2",
    "    heard: mill sta5 hears school ap2",
    "    same_ssid: both are on the network village",
  ]
}

test "the survey outranks marks that could never be joined" {
  all_dumps = [
    device("hill", 1000, [ap(1, "village")]),
    device("school", 2000, [marking(marking(ap(2, ""), 3), 5), bridge(6, "")]),
    device("home", 0, [station(3, "village", [1])]),
    device("farm", 300, [marking(station(4, "village", [1]), 6)]),
    device("mill", 600, [station(5, "village")]),
  ]

  survey = Survey {
    links: [pair("mill sta5 hill ap1")],
    not_links: [pair("home sta3 school ap2"), pair("farm sta4 school br6")],
  }

  expect describe(all_dumps, survey, :connections) == [
    "link-1: hub from hill ap1, village",
    "  farm sta4 heard 700 m",
    "  home sta3 heard 1000 m",
    "  mill sta5 surveyed 400 m",
    "school ap2 no_candidate []",
    "school br6 no_candidate []",
  ]
}

test "surveyed sites split a row of houses and join a mast, and private addresses follow them" {
  all_dumps = [
    device("row1", 0, [ethernet(1, "192.168.1.1/24")]),
    device("row2", 22, [ethernet(2, "192.168.1.2/24")]),
    device("row3", 44, [ethernet(3, "192.168.1.3/24")]),
    device("attic", none, [ethernet(4, "192.168.1.4/24")]),
    device("dish", 3000, [ethernet(5, "192.168.1.1/24")]),
    device("shed", 3060, [ethernet(6, "192.168.1.2/24")]),
  ]

  survey = Survey {
    sites: [
      Site { name: "Hill mast", devices: ["shed", "dish"] },
      Site { name: "Middle house", devices: ["row2", "attic"] },
    ],
  }

  sites = inventory.build(Network(all_dumps, survey: survey)).sites
  expect sites.map(site => "{site.name}: {site.devices.join(" ")}")
    == ["Middle house: attic row2", "Hill mast: dish shed", "site-row1: row1", "site-row3: row3"]
  expect sites[0].latitude == all_dumps[1].latitude and sites[1].latitude == all_dumps[4].latitude
  expect describe(all_dumps, survey, :evidence) == [
    "link-1: cable from dish eth5, -",
    "  shed eth6 guessed 60 m",
    "    same_subnet: 192.168.1.1 and 192.168.1.2 are on 192.168.1.0/24",
    "    same_site: both are at Hill mast",
    "attic eth4 no_candidate []",
    "row1 eth1 no_candidate []",
    "row2 eth2 no_candidate []",
    "row3 eth3 no_candidate []",
  ]
}
