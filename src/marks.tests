// Small villages whose radios mark their live connections.
import ./dumps
import ./samples { ap, bridge, describe, device, ethernet, marking, pair, scanner, station }
import ./surveys { Survey }

test "a station joins the hub that it marks, and the hub that it merely hears doesn't list it" {
  all_dumps = [
    device("hill", 0, [ap(1, "village")]),
    device("school", 900, [ap(2, "village")]),
    device("bakery", 300, [marking(scanner(3, "village", [(1, "village")]), 2, "village")]),
    device("farm", 600, [scanner(4, "village", [(1, "village"), (2, "village")])]),
  ]

  expect describe(all_dumps, detail: :evidence) == [
    "link-1: pair from school ap2, village",
    "  bakery sta3 joined 600 m",
    "    joined: bakery sta3 has joined school ap2",
    "    heard: bakery sta3 hears school ap2",
    "    same_ssid: both are on the network village",
    "  farm sta4 undecided",
    "farm sta4 several_hubs [hill ap1, school ap2]",
    "hill ap1 no_sure_station [farm sta4]",
  ]
}

test "either end's mark is enough, whatever its name and whatever else is heard" {
  farm = scanner(4, "village", [(2, "village")])
  all_dumps = [
    device("hill", 0, [marking(marking(marking(ap(1, "village"), 3), 4, "village"), 6)]),
    device("school", 900, [ap(2, "village", [3])]),
    device("bakery", 300, [scanner(3, "village", [(2, "village"), (91, "village"), (92, "")])]),
    device("farm", 600, [marking(marking(farm, 1, "guests"), 1, "village")]),
    device("mill", 1500, [scanner(5, "village", [(1, "village")])]),
    device("tower", none, [station(6, "village")]),
  ]

  expect describe(all_dumps, detail: :evidence) == [
    "link-1: hub from hill ap1, village",
    "  bakery sta3 joined 300 m",
    "    joined: bakery sta3 has joined hill ap1",
    "    heard: hill ap1 hears bakery sta3",
    "    same_ssid: both are on the network village",
    "  farm sta4 joined 600 m",
    "    joined: farm sta4 has joined hill ap1",
    "    heard: hill ap1 hears farm sta4",
    "    heard: farm sta4 hears hill ap1",
    "    same_ssid: both are on the network village",
    "  mill sta5 heard 1500 m",
    "    heard: mill sta5 hears hill ap1",
    "    same_ssid: both are on the network village",
    "  tower sta6 joined -",
    "    joined: tower sta6 has joined hill ap1",
    "    heard: hill ap1 hears tower sta6",
    "    same_ssid: both are on the network village",
    "school ap2 no_candidate []",
  ]
}

test "an Ethernet port's mark, or one within a device, is an ordinary neighbor" {
  farm = marking(scanner(6, "village", [(1, "village")]), 7, "village")
  all_dumps = [
    device("hill", 0, [ap(1, "village")]),
    device("school", 900, [marking(bridge(2, ""), 4), marking(ethernet(8), 4)]),
    device("bakery", 300, [marking(ethernet(3), 5), scanner(4, "village", [(1, "village")])]),
    device("bakery-router", 302, [ethernet(5)]),
    device("farm", 600, [farm, marking(ap(7, "village"), 6, "village")]),
  ]

  expect describe(all_dumps, detail: :evidence) == [
    "link-1: cable from bakery eth3, -",
    "  bakery-router eth5 heard 2 m",
    "    heard: bakery eth3 hears bakery-router eth5",
    "    same_site: both are at site-bakery",
    "link-2: hub from hill ap1, village",
    "  bakery sta4 heard 300 m",
    "    heard: bakery sta4 hears hill ap1",
    "    same_ssid: both are on the network village",
    "  farm sta6 heard 600 m",
    "    heard: farm sta6 hears hill ap1",
    "    same_ssid: both are on the network village",
    "farm ap7 no_candidate []",
    "school br2 no_candidate []",
    "school eth8 no_candidate []",
  ]
}

test "a station that marks another station is joined neither to that nor to a hub" {
  farm = marking(marking(scanner(6, "village", [(1, "village")]), 7, "village"), 4, "village")
  all_dumps = [
    device("hill", 0, [ap(1, "village")]),
    device("school", 900, [marking(ap(2, "school"), 4)]),
    device("bakery", 300, [marking(ethernet(3), 5), scanner(4, "village", [(1, "village")])]),
    device("bakery-router", 302, [ethernet(5)]),
    device("farm", 600, [farm, marking(ap(7, "village"), 6, "village")]),
  ]

  expect describe(all_dumps, detail: :evidence) == [
    "link-1: cable from bakery eth3, -",
    "  bakery-router eth5 heard 2 m",
    "    heard: bakery eth3 hears bakery-router eth5",
    "    same_site: both are at site-bakery",
    "bakery sta4 hub_name_differs [school ap2]",
    "farm sta6 not_mutual [bakery sta4]",
    "farm ap7 no_candidate []",
    "hill ap1 no_candidate []",
    "school ap2 no_sure_station [bakery sta4]",
  ]
}

test "an access point's mark counts even if the network names differ, or either has none" {
  school = dumps.Port { ..ap(2, ""), ssid: each("Village", "", none) }
  expect describe([
    device("hill", 1000, [ap(1, "village")]),
    device("school", 2000, [marking(marking(marking(school, 3), 4), 5)]),
    device("home", 0, [station(3, "village", [1])]),
    device("farm", 300, [dumps.Port { ..station(4, ""), ssid: none }]),
    device("mill", 600, [marking(station(5, "village"), 1)]),
  ])
    == [
      "farm sta4 hub_name_differs [school ap2]",
      "hill ap1 no_sure_station [mill sta5]",
      "home sta3 hub_name_differs [school ap2]",
      "mill sta5 several_hubs [hill ap1, school ap2]",
      "school ap2 no_sure_station [farm sta4, home sta3, mill sta5]",
    ]
}

test "a marked port that's no access point is a candidate, and isn't told" {
  mesh = dumps.Port { ..bridge(2, ""), ssid: "village" }
  all_dumps = [
    device("hill", 1000, [ap(1, "village")]),
    device("school", 2000, [ethernet(5, heard: [6]), mesh]),
    device("router", 2005, [ethernet(6, heard: [5])]),
    device("home", 0, [marking(station(3, "village", [1]), 2)]),
    device("farm", 300, [marking(station(4, "village", [1]), 6)]),
  ]

  expect describe(all_dumps, detail: :evidence) == [
    "link-1: cable from router eth6, -",
    "  school eth5 heard 5 m",
    "    heard: router eth6 hears school eth5",
    "    heard: school eth5 hears router eth6",
    "    same_site: both are at site-router",
    "farm sta4 not_mutual [router eth6]",
    "hill ap1 no_candidate []",
    "home sta3 not_mutual [school br2]",
    "school br2 no_candidate []",
  ]
}

test "marked candidates are listed by kind, and those with one address are one hub" {
  (marked, line) = each(
    ([2], "home sta3 not_mutual [barn eth2, barn br2]"),
    ([2, 5], "home sta3 several_hubs [barn eth2, barn br2, church ap5]"),
    (
      [91, 6, 5, 1, 2],
      "home sta3 several_hubs [hill ap1, barn eth2, barn br2, church ap5, farm sta6, 02:00:00:00:00:91]",
    ),
  )

  var home = station(3, "village")
  for number in marked { home = marking(home, number) }
  expect describe([
    device("barn", 100, [ethernet(2), bridge(2, "")]),
    device("church", 500, [ap(5, "guests")]),
    device("farm", 700, [station(6, "farm")]),
    device("hill", 1000, [ap(1, "village")]),
    device("home", 0, [home]),
  ]).has(line)
}

test "a station that marks a hub with no dump, or with another name, has just that candidate" {
  bakery = scanner(3, "village", [(1, "village"), (92, "village")])
  expect describe([
    device("hill", 0, [ap(1, "village", [3, 4])]),
    device("school", 900, [ap(2, "school")]),
    device("bakery", 300, [marking(bakery, 91, "other")]),
    device("farm", 600, [marking(scanner(4, "village", [(1, "village")]), 2)]),
  ])
    == [
      "bakery sta3 hub_has_no_dump [02:00:00:00:00:91]",
      "farm sta4 hub_name_differs [school ap2]",
      "hill ap1 no_candidate []",
      "school ap2 no_sure_station [farm sta4]",
    ]
}

test "a station with no network name joins nothing by a mark" {
  name = each("", " ")
  expect describe([
    device("hill", 0, [ap(1, name)]),
    device("bakery", 300, [marking(station(3, name), 91)]),
    device("farm", 600, [marking(station(4, name), 1)]),
  ])
    == [
      "bakery sta3 hub_has_no_dump [02:00:00:00:00:91]",
      "farm sta4 hub_name_differs [hill ap1]",
      "hill ap1 no_sure_station [farm sta4]",
    ]
}

// What's said of a home that hears the hill, and marks the address of the school's two networks.
fn home_beside_twins(first: Text, second: Text, struck: [Str] = []) -> Text? {
  twins = [dumps.Port { ..ap(2, first), name: "a" }, dumps.Port { ..ap(2, second), name: "b" }]
  all_dumps = [
    device("hill", 0, [ap(1, "village")]),
    device("school", 900, twins),
    device("home", 300, [marking(scanner(3, "village", [(1, "village")]), 2)]),
  ]

  not_links = struck.map(name => pair("home sta3 school {name}"))
  copy describe(all_dumps, Survey { not_links }, :connections)
    .first_where(line => line.trim().starts_with("home"))
}

test "access points that share a marked address are all listed, unless the survey strikes them" {
  expect home_beside_twins("village", "village") == "home sta3 several_hubs [school a, school b]"
  expect home_beside_twins("village", "village", ["a"]) == "  home sta3 joined 600 m"
  expect home_beside_twins("guests", "staff") == "home sta3 hub_name_differs [school a, school b]"
  expect home_beside_twins("guests", "staff", ["a"]) == "home sta3 hub_name_differs [school b]"
  expect home_beside_twins("guests", "staff", ["a", "b"]) == "  home sta3 heard 300 m"
  expect home_beside_twins("guests", "village", ["b"]) == "  home sta3 heard 300 m"
}

test "access points that share an address are one hub if it's marked, and two if it's only heard" {
  twins = ["guests", "staff"].map(name => dumps.Port { ..ap(2, name), name })
  expect describe([
    device("school", 2000, twins + [bridge(2, "")]),
    device("farm", 300, [marking(scanner(3, "village", [(91, "village")]), 2)]),
    device("mill", 600, [scanner(4, "village", [(2, "village")])]),
  ])
    == [
      "farm sta3 hub_name_differs [school guests, school staff]",
      "mill sta4 several_hubs [school guests, school staff]",
      "school guests no_sure_station [farm sta3, mill sta4]",
      "school staff no_sure_station [farm sta3, mill sta4]",
      "school br2 no_candidate []",
    ]
}

test "of the access points that share a marked address, the one with the station's name is joined" {
  all_dumps = [
    device("hill", 0, [ap(1, "village")]),
    device("school", 900, [dumps.Port { ..ap(2, "guests"), name: "guests" }, ap(2, "village")]),
    device("bakery", 300, [marking(scanner(3, "village", [(1, "village")]), 2)]),
  ]

  expect describe(all_dumps, detail: :evidence) == [
    "link-1: pair from school ap2, village",
    "  bakery sta3 joined 600 m",
    "    joined: bakery sta3 has joined school ap2",
    "    heard: bakery sta3 hears school ap2",
    "    same_ssid: both are on the network village",
    "hill ap1 no_candidate []",
    "school guests no_candidate []",
  ]
}

test "a station whose marks name two hubs stays unconnected, with just those listed" {
  (home, hill, school) = each(
    (marking(marking(station(4, "village", [3]), 1), 2), ap(1, "village"), ap(2, "village")),
    (marking(station(4, "village", [3]), 1), ap(1, "village"), marking(ap(2, "village"), 4)),
    (station(4, "village", [3]), marking(ap(1, "village"), 4), marking(ap(2, "village"), 4)),
  )

  expect describe([
    device("hill", 0, [hill]),
    device("school", 900, [school]),
    device("tower", 600, [ap(3, "village")]),
    device("home", 300, [home]),
  ])
    == [
      "hill ap1 no_sure_station [home sta4]",
      "home sta4 several_hubs [hill ap1, school ap2]",
      "school ap2 no_sure_station [home sta4]",
      "tower ap3 no_candidate []",
    ]
}

test "a marked hub that can't be joined is a rival of any other that's marked" {
  (first, second, listed) = each(
    (1, 91, "hill ap1, 02:00:00:00:00:91"),
    (2, 1, "hill ap1, school ap2"),
    (91, 2, "school ap2, 02:00:00:00:00:91"),
    (91, 92, "02:00:00:00:00:91, 02:00:00:00:00:92"),
  )

  expect describe([
    device("hill", 0, [ap(1, "village")]),
    device("school", 900, [ap(2, "school")]),
    device("home", 300, [marking(marking(station(4, "village"), first), second)]),
  ]).has("home sta4 several_hubs [{listed}]")
}

test "an access point that marks a station with no dump is a hub, once a dumped one has joined" {
  var hill = ap(1, "village")
  for number in [3, 91, 92, 93, 94] { hill = marking(hill, number) }
  all_dumps = [
    device("hill", 1000, [hill]),
    device("home", 0, [station(3, "village")]),
    device("school", 2000, [marking(ap(2, "backbone", [95, 96]), 4)]),
    device("mill", 600, [station(4, "backbone")]),
    device("inn", 3000, [marking(marking(ap(5, "guests"), 97), 98)]),
  ]

  expect describe(all_dumps, detail: :connections) == [
    "link-1: hub from hill ap1, village",
    "  home sta3 joined 1000 m",
    "link-2: pair from school ap2, backbone",
    "  mill sta4 joined 1400 m",
    "inn ap5 no_candidate []",
  ]
}
