// Small villages that a survey settles, with all that the inventory says of their links.
import ./network { Network }
import ./samples { ap, describe, device, ethernet, pair, station }
import ./surveys { Site, Survey }
import ./inventory

test "confirmed stations share a hub with one that's heard, whatever their own settings are" {
  all_dumps = [
    device("hill", 2000, [ap(1, "village")]),
    device("school", 0, [ap(2, "village")]),
    device("bakery", 900, [station(3, "village", [1, 2])]),
    device("farm", 500, [station(4, "village", [2])]),
    device("mill", none, [station(5, "old")]),
  ]

  links = [pair("bakery sta3 school ap2", "seen from the roof"), pair("school ap2 mill sta5", " ")]
  expect describe(all_dumps, Survey { links }, :evidence) == [
    "link-1: hub from school ap2, village",
    "  bakery sta3 surveyed 900 m",
    "    surveyed: seen from the roof",
    "    heard: bakery sta3 hears school ap2",
    "    same_ssid: both are on the network village",
    "  farm sta4 heard 500 m",
    "    heard: farm sta4 hears school ap2",
    "    same_ssid: both are on the network village",
    "  mill sta5 surveyed -",
    "    surveyed: confirmed by the survey",
    "hill ap1 no_candidate []",
  ]
}

test "with its hub struck, a station is heard or guessed to another, unless it hears only others" {
  all_dumps = [
    device("hill", 2000, [ap(1, "village", [4])]),
    device("school", 0, [ap(2, "village")]),
    device("bakery", 900, [station(3, "village", [1, 2])]),
    device("farm", 500, [station(4, "village")]),
    device("mill", 700, [station(5, "village", [1])]),
  ]

  not_links = [
    pair("hill ap1 bakery sta3"),
    pair("farm sta4 hill ap1", "behind the ridge"),
    pair("mill sta5 hill ap1"),
  ]

  expect describe(all_dumps, Survey { not_links }, :evidence) == [
    "link-1: hub from school ap2, village",
    "  bakery sta3 heard 900 m",
    "    heard: bakery sta3 hears school ap2",
    "    same_ssid: both are on the network village",
    "  farm sta4 guessed 500 m",
    "    same_ssid: both are on the network village",
    "  mill sta5 undecided",
    "hill ap1 no_candidate []",
    "mill sta5 hears_others [school ap2]",
  ]
}

test "a cable may be confirmed beside a radio link, or to a device without coordinates" {
  all_dumps = [
    device("barn", 60, [ethernet(1, "192.168.1.2/24", [3]), station(2, "yard", [4])]),
    device("house", 0, [ethernet(3, "192.168.1.1/24", [1]), ap(4, "yard")]),
    device("dish", 3000, [ethernet(5, "192.168.1.1/24")]),
    device("sector", 3005, [ethernet(6, "192.168.1.2/24")]),
    device("router", none, [ethernet(7)]),
  ]

  links = [pair("house eth3 barn eth1", "buried spare"), pair("router eth7 dish eth5")]
  expect describe(all_dumps, Survey { links }, :evidence) == [
    "link-1: cable from barn eth1, -",
    "  house eth3 surveyed 60 m",
    "    surveyed: buried spare",
    "    heard: barn eth1 hears house eth3",
    "    heard: house eth3 hears barn eth1",
    "link-2: cable from dish eth5, -",
    "  router eth7 surveyed -",
    "    surveyed: confirmed by the survey",
    "link-3: pair from house ap4, yard",
    "  barn sta2 heard 60 m",
    "    heard: barn sta2 hears house ap4",
    "    same_ssid: both are on the network yard",
    "sector eth6 not_mutual [dish eth5]",
  ]
}

test "on a switch, a confirmed cable settles no other, but struck pairs may" {
  all_dumps = [
    device("east1", 0, [ethernet(1, heard: [2, 3, 4])]),
    device("east2", 0, [ethernet(2, heard: [1, 3, 4])]),
    device("east3", 0, [ethernet(3, heard: [1, 2, 4])]),
    device("east4", 0, [ethernet(4, heard: [1, 2, 3])]),
    device("west1", 1000, [ethernet(5, heard: [6, 7])]),
    device("west2", 1000, [ethernet(6, heard: [5, 7])]),
    device("west3", 1000, [ethernet(7, heard: [5, 6])]),
  ]

  survey = Survey {
    links: [pair("east1 eth1 east2 eth2")],
    not_links: [pair("west1 eth5 west3 eth7"), pair("west2 eth6 west3 eth7")],
  }

  expect describe(all_dumps, survey, :evidence) == [
    "link-1: cable from east1 eth1, -",
    "  east2 eth2 surveyed 0 m",
    "    surveyed: confirmed by the survey",
    "    heard: east1 eth1 hears east2 eth2",
    "    heard: east2 eth2 hears east1 eth1",
    "    same_site: both are at site-east1",
    "link-2: cable from west1 eth5, -",
    "  west2 eth6 heard 0 m",
    "    heard: west1 eth5 hears west2 eth6",
    "    heard: west2 eth6 hears west1 eth5",
    "    same_site: both are at site-west1",
    "east3 eth3 several_ports [east1 eth1, east2 eth2, east4 eth4]",
    "east4 eth4 several_ports [east1 eth1, east2 eth2, east3 eth3]",
    "west3 eth7 no_candidate []",
  ]
}

test "surveyed sites split a row of houses and join a mast, and private addresses follow them" {
  all_dumps = [
    device("row1", 0, [ethernet(1, "192.168.1.1/24")]),
    device("row2", 22, [ethernet(2, "192.168.1.2/24")]),
    device("row3", 44, [ethernet(3, "192.168.1.3/24")]),
    device("attic", none, [ethernet(4, "192.168.1.4/24")]),
    device("dish", 3000, [ethernet(5, "192.168.1.1/24")]),
    device("shed", 3060, [ethernet(6, "192.168.1.2/24")]),
  ]

  survey = Survey {
    sites: [
      Site { name: "Hill mast", devices: ["shed", "dish"] },
      Site { name: "Middle house", devices: ["row2", "attic"] },
    ],
  }

  sites = inventory.build(Network(all_dumps, survey: survey)).sites
  expect sites.map(site => "{site.name}: {site.devices.join(" ")}")
    == ["Middle house: attic row2", "Hill mast: dish shed", "site-row1: row1", "site-row3: row3"]
  expect sites[0].latitude == all_dumps[1].latitude and sites[1].latitude == all_dumps[4].latitude
  expect describe(all_dumps, survey, :evidence) == [
    "link-1: cable from dish eth5, -",
    "  shed eth6 guessed 60 m",
    "    same_subnet: 192.168.1.1 and 192.168.1.2 are on 192.168.1.0/24",
    "    same_site: both are at Hill mast",
    "attic eth4 no_candidate []",
    "row1 eth1 no_candidate []",
    "row2 eth2 no_candidate []",
    "row3 eth3 no_candidate []",
  ]
}
