import ./samples { ap, bridge, describe, device, ethernet, scanner, station, with_addresses }
import ./surveys { Survey }

test "a site is named after its first device, and has that one's coordinates" {
  found = build(Network([device("mast", 10), device("barn", 900), device("hill", 0)]))
  expect found.sites.map(site => "{site.name}: {site.devices.join(" ")}")
    == ["site-barn: barn", "site-hill: hill mast"]
  expect found.sites[1].latitude == 46.0 and found.sites[1].longitude == 7.0
  expect found.devices.map(each => each.site) == ["site-barn", "site-hill", "site-hill"]
}

test "radios that were left at 0, 0 aren't one site" {
  unset = (["a", "b"]).map(name => dumps.Dump { name, latitude: 0.0, longitude: 0.0, ports: [] })
  expect build(Network(unset)).sites.map(site => site.latitude) == [none, none]
}

test "a place on the equator or the prime meridian is a place" {
  (latitude, longitude) = each((0.0, 32.5), (51.5, 0.0))
  pair = (["a", "b"]).map(name => dumps.Dump {
    name,
    latitude: dumps.Latitude(latitude),
    longitude: dumps.Longitude(longitude),
    ports: [],
  })

  found = build(Network(pair))
  expect found.sites == [Site { name: "site-a", latitude, longitude, devices: ["a", "b"] }]
  expect found.devices.all(each => each.latitude == latitude and each.longitude == longitude)
}

test "an access point with one station is a pair, and with more it's a hub" {
  all_dumps = [
    device("a", 0, [ap(1, "backbone"), ap(2, "village"), ap(3, "spare")]),
    device("b", 900, [station(4, "backbone")]),
    device("c", 300, [station(5, "village")]),
    device("d", 600, [station(6, "village")]),
  ]

  expect describe(all_dumps)
    == ["pair a ap1: b sta4", "hub a ap2: c sta5, d sta6", "a ap3 no_candidate []"]
  expect build(Network(all_dumps)).ports.map(port => port.link else "-").join(" ")
    == "link-1 link-2 - link-1 link-2 link-2"
}

test "each connection to a hub has its own basis, length and evidence" {
  found = build(Network([
    device("a", 0, [ap(1, "village", [2])]),
    device("b", 900, [station(2, "village")]),
    device("c", none, [station(3, "village")]),
  ]))

  expect found.links[0].to.map(end => (end.basis, end.meters, end.evidence.size))
    == [(:heard, 900, 2), (:guessed, none, 1)]
}

test "a radio between two hubs stays unconnected, and both hubs mention it" {
  all_dumps = [
    device("a", 0, [ap(1, "village")]),
    device("b", 900, [ap(2, "village")]),
    device("c", 300, [station(3, "village", [1])]),
    device("d", 600, [station(4, "village", [1, 2])]),
  ]

  expect describe(all_dumps) == [
    "pair a ap1: c sta3",
    "b ap2 no_sure_station [d sta4]",
    "d sta4 several_hubs [a ap1, b ap2]",
  ]
  expect build(Network(all_dumps)).links[0].undecided == [PortName { device: "d", port: "sta4" }]
}

test "a hub lists every station that's undecided about it" {
  all_dumps = [
    device("a", 0, [ap(1, "village", [3])]),
    device("b", 900, [ap(2, "village")]),
    device("c", 300, [station(3, "village")]),
    device("d", 600, [station(4, "village")]),
    device("e", 700, [station(5, "village")]),
  ]

  expect describe(all_dumps).has("b ap2 no_sure_station [d sta4, e sta5]")
  expect build(Network(all_dumps)).links[0].undecided.map(each => each.port) == ["sta4", "sta5"]
}

fn after_scan(heard: [(Int, Str)]) -> List<Text> {
  two_ports(500, scanner(1, "village", heard), ap(2, "village"))
}

test "a hub that nobody dumped is still a candidate" {
  expect after_scan([(2, "village"), (7, "village"), (7, "village")])
    == ["a sta1 several_hubs [b ap2, 02:00:00:00:00:07]", "b ap2 no_sure_station [a sta1]"]
  expect after_scan([(2, "village"), (7, "cafe")]) == ["pair b ap2: a sta1"]

  alone = scanner(1, "x", [(7, "x")])
  expect describe([device("a", 0, [alone])]) == ["a sta1 hub_has_no_dump [02:00:00:00:00:07]"]
}

test "a radio that's heard under no name may be a hub, unless a dump says otherwise" {
  neighbors = [2, 7].map(number => dumps.Neighbor {
    mac: samples.numbered_mac(number),
    ssid: if number == 7 { each(none, "", " ") } else { none },
  })

  pair = [
    device("a", 0, [dumps.Port { ..station(1, "village"), neighbors }]),
    device("b", 500, [ap(2, "village")]),
  ]

  expect describe(pair)[0] == "a sta1 several_hubs [b ap2, 02:00:00:00:00:07]"
  expect describe(pair + [device("c", 900, [ap(7, "")])])[0] == "a sta1 several_hubs [b ap2, c ap7]"

  bystander = each(ap(7, "cafe"), station(7, "cafe"), ethernet(7))
  expect describe(pair + [device("c", 900, [bystander])])[0] == "pair b ap2: a sta1"
}

test "a network name of NUL characters is a hidden one, and is exported as it was written" {
  all_dumps = [
    device("barn", 2000, [ap(2, "\0\0 ")]),
    device("hill", 1000, [ap(1, "village")]),
    device("home", 0, [scanner(3, "village", [(1, "village"), (91, "\0\0\0\0\0\0\0")])]),
    device("shed", 2300, [station(4, "\0\0 ")]),
  ]

  expect describe(all_dumps) == [
    "barn ap2 no_candidate []",
    "hill ap1 no_sure_station [home sta3]",
    "home sta3 several_hubs [hill ap1, 02:00:00:00:00:91]",
    "shed sta4 no_candidate []",
  ]
  expect build(Network(all_dumps)).ports[0].ssid == "\0\0 "
}

test "a hub whose own dump has another network name, or none, is named but not joined" {
  hub = dumps.Port { ..ap(2, ""), ssid: each(none, "", "farm") }
  expect two_ports(500, scanner(1, "village", [(2, "village")]), hub)
    == ["a sta1 hub_name_differs [b ap2]", "b ap2 no_sure_station [a sta1]"]
}

test "such a hub is a rival, even if its own station has its MAC address and that name" {
  expect describe([
    device("a", 0, [scanner(1, "village", [(2, "village"), (3, "village")])]),
    device("b", 500, [ap(2, ""), station(2, "village", [3])]),
    device("c", 900, [ap(3, "village")]),
  ])
    == [
      "pair c ap3: b sta2",
      "a sta1 several_hubs [c ap3, b ap2]",
      "b ap2 no_sure_station [a sta1]",
    ]
}

test "a repeater's own access point is no rival, whatever its dump calls it" {
  expect describe([
    device("a", 0, [scanner(1, "village", [(2, "village"), (3, "village")]), ap(2, "")]),
    device("b", 900, [ap(3, "village")]),
  ]) == ["pair b ap3: a sta1", "a ap2 no_candidate []"]
}

fn two_ports(apart: Int?, first: dumps.Port, second: dumps.Port) -> List<Text> {
  describe([device("a", 0, [first]), device("b", apart, [second])])
}

const cabled: List<Text> = ["cable a eth1: b eth2"]
const uncabled: List<Text> = ["a eth1 no_candidate []", "b eth2 no_candidate []"]

test "private addresses make a cable within a site, and never between sites" {
  prefix =
    each("10.0.0.", "172.16.0.", "192.168.1.", "100.64.0.", "192.0.2.", "fd00::", "::ffff:10.0.0.")
  length = if prefix.contains(":") { 126 } else { 30 }
  (first, second) = (ethernet(1, "{prefix}1/{length}"), ethernet(2, "{prefix}2/{length}"))
  expect two_ports(24, first, second) == cabled
  expect two_ports(26, first, second) == uncabled
  expect two_ports(none, first, second) == uncabled
}

test "a public subnet or a neighbor makes a cable between sites, if one could reach" {
  (first, second) = each(
    (ethernet(1, "8.8.4.1/30"), ethernet(2, "8.8.4.2/30")),
    (ethernet(1, heard: [2]), ethernet(2)),
    (ethernet(1), ethernet(2, heard: [1])),
  )

  expect two_ports(99, first, second) == cabled
  expect two_ports(101, first, second) == uncabled

  is_heard = first.neighbors.size + second.neighbors.size > 0
  expect two_ports(none, first, second)
    == if is_heard { ["a eth1 not_mutual [b eth2]", "b eth2 no_candidate []"] } else { uncabled }
}

test "any address of one port may match any address of the other" {
  first = each("10.0.0.1/24 fe80::1/64 10.1.0.1/24", "10.1.0.1/24 fe80::1/64 10.0.0.1/24")
  second = each("10.0.0.2/24 fe80::2/64 10.2.0.2/24", "10.2.0.2/24 fe80::2/64 10.0.0.2/24")
  expect two_ports(0, ethernet(1, first), ethernet(2, second)) == cabled
}

test "a cable has no network name, though its port's entry keeps one" {
  found = build(Network([
    device("dish", 0, [dumps.Port { ..ethernet(1, heard: [2]), ssid: "village" }]),
    device("sector", 3, [ethernet(2, heard: [1])]),
  ]))

  expect found.links.map(link => (link.shape, link.ssid)) == [(:cable, none)]
  expect found.ports.map(port => port.ssid) == ["village", none]
}

test "a reused address makes no cable" {
  expect two_ports(0, ethernet(1, "192.168.1.20/24"), ethernet(2, "192.168.1.20/24")) == uncabled
}

test "no cable is guessed to a port that hears only others" {
  expect two_ports(0, ethernet(1, "10.0.0.1/24"), ethernet(2, "10.0.0.2/24", [7]))
    == ["a eth1 not_mutual [b eth2]", "b eth2 hears_others [a eth1]"]
}

test "routers that hear each other across a radio bridge are cabled to their own radios" {
  expect describe([
    device("a", 0, [ethernet(1, "10.0.0.1/24", [2, 5, 6])]),
    device("b", 0, [ethernet(2, "10.0.0.2/24"), ap(3, "bridge")]),
    device("c", 4000, [station(4, "bridge"), ethernet(5, "10.0.0.5/24")]),
    device("d", 4000, [ethernet(6, "10.0.0.6/24", [1, 2, 5])]),
  ]) == ["cable a eth1: b eth2", "pair b ap3: c sta4", "cable c eth5: d eth6"]
}

test "a house and a barn that hear each other through their radios get no cable" {
  expect describe([
    device("barn", 60, [ethernet(1, heard: [3]), station(2, "farm", [4])]),
    device("house", 0, [ethernet(3, heard: [1]), ap(4, "farm", [2])]),
  ])
    == [
      "pair house ap4: barn sta2",
      "barn eth1 may_be_radio [house eth3]",
      "house eth3 may_be_radio [barn eth1]",
    ]
}

test "nor do two homes on one hub that share a public subnet" {
  expect describe([
    device("farm", 0, [ethernet(1, "85.1.2.10/24"), station(2, "village", [5])]),
    device("mill", 70, [ethernet(3, "85.1.2.11/24"), station(4, "village", [5])]),
    device("sector", 1500, [ap(5, "village")]),
  ])
    == [
      "hub sector ap5: farm sta2, mill sta4",
      "farm eth1 may_be_radio [mill eth3]",
      "mill eth3 may_be_radio [farm eth1]",
    ]
}

test "radios are still cabled within a site, or if their network names differ" {
  expect describe([
    device("dish", 60, [ethernet(1, heard: [6]), station(2, "backbone")]),
    device("east", 0, [ethernet(3, heard: [5]), ap(4, "village")]),
    device("west", 3, [ethernet(5, heard: [3]), ethernet(6, heard: [1]), ap(7, "village")]),
  ])[..2] == ["cable dish eth1: west eth6", "cable east eth3: west eth5"]
}

test "a blank network name, or one on a port that's no radio, doesn't stop a cable" {
  (first, second) = each(
    (ap(3, ""), ap(4, "")),
    (ap(3, " "), station(4, " ")),
    (ap(3, "farm"), station(4, "Farm")),
    (ap(3, "farm"), dumps.Port { ..bridge(4, ""), ssid: "farm" }),
    (dumps.Port { ..ethernet(3), ssid: "farm" }, station(4, "farm")),
  )

  expect describe([
    device("a", 0, [ethernet(1, heard: [2]), first]),
    device("b", 60, [ethernet(2), second]),
  ])[0] == "cable a eth1: b eth2"
}

test "radios of one network don't change the reason where there would be no cable anyway" {
  expect describe([
    device("a", 0, [ethernet(1, "8.8.4.1/30"), ap(3, "farm")]),
    device("b", 60, [ethernet(2, "8.8.4.2/30", [7]), station(4, "farm")]),
  ]) == ["pair a ap3: b sta4", "a eth1 not_mutual [b eth2]", "b eth2 hears_others [a eth1]"]
}

test "three ports on a switch have no cable between them" {
  expect describe([
    device("a", 0, [ethernet(1, heard: [2, 3])]),
    device("b", 0, [ethernet(2, heard: [3])]),
    device("c", 0, [ethernet(3)]),
  ])
    == [
      "a eth1 several_ports [b eth2, c eth3]",
      "b eth2 several_ports [a eth1, c eth3]",
      "c eth3 several_ports [a eth1, b eth2]",
    ]
}

test "a port that's heard wins over one that only shares the subnet" {
  expect describe([
    device("a", 0, [ethernet(1, "10.0.0.1/24", [2]), ethernet(4)]),
    device("b", 0, [ethernet(2, "10.0.0.2/24")]),
    device("c", 0, [ethernet(3, "10.0.0.3/24")]),
  ]) == ["cable a eth1: b eth2", "a eth4 no_candidate []", "c eth3 several_ports [a eth1, b eth2]"]
}

test "two radios on a router's bridge aren't cabled to each other" {
  expect describe([
    device("a", 0, [ethernet(1, "10.0.0.1/24")]),
    device("b", 0, [ethernet(2, "10.0.0.2/24")]),
    device("router", 0, [bridge(3, "10.0.0.3/24")]),
  ])
    == [
      "a eth1 several_ports [b eth2, router br3]",
      "b eth2 several_ports [a eth1, router br3]",
      "router br3 no_candidate []",
    ]
}

test "nor are they cabled when they hear each other through that bridge" {
  expect describe([
    device("a", 0, [ethernet(1, heard: [2, 3])]),
    device("b", 0, [ethernet(2, heard: [1, 3])]),
    device("router", 0, [bridge(3, "")]),
  ])
    == [
      "a eth1 several_ports [b eth2, router br3]",
      "b eth2 several_ports [a eth1, router br3]",
      "router br3 no_candidate []",
    ]
}

test "a bridge that has its port's MAC address doesn't hide the cable" {
  expect describe([
    device("a", 0, [ethernet(1, heard: [2])]),
    device("router", 0, [bridge(2, "10.0.0.3/24"), ethernet(2)]),
  ]) == ["cable a eth1: router eth2", "router br2 no_candidate []"]
}

test "a bridge is no rival if it's at the cable's other end, or out of reach" {
  expect describe([
    device("a", 0, [ethernet(1, heard: [2, 3, 4])]),
    device("far", 101, [bridge(4, "")]),
    device("router", 0, [bridge(3, ""), ethernet(2)]),
  ])[0] == "cable a eth1: router eth2"
}

test "a port that hears just a bridge lists it" {
  expect two_ports(0, ethernet(1, heard: [2]), bridge(2, ""))
    == ["a eth1 not_mutual [b br2]", "b br2 no_candidate []"]
}

test "two radios aren't cabled to each other through a router that has no coordinates" {
  expect describe([
    device("dish", 0, [ethernet(1, heard: [2, 3])]),
    device("router", none, [ethernet(3)]),
    device("sector", 3, [ethernet(2, heard: [1, 3])]),
  ])
    == [
      "dish eth1 several_ports [sector eth2, router eth3]",
      "router eth3 no_candidate []",
      "sector eth2 several_ports [dish eth1, router eth3]",
    ]
}

test "a port without coordinates is listed but never joined, and one without a dump is no rival" {
  neighbors = [dumps.Neighbor { mac: samples.numbered_mac(3) }]
  expect describe([
    device("dish", 0, [ethernet(1, heard: [2, 9])]),
    device("farm", 900, [ethernet(3)]),
    device("router", none, [dumps.Port { ..bridge(4, ""), neighbors }]),
    device("sector", 3, [ethernet(2, heard: [1])]),
  ])
    == [
      "cable dish eth1: sector eth2",
      "farm eth3 not_mutual [router br4]",
      "router br4 no_candidate []",
    ]
}

test "ports without coordinates come last, and displace neither a guess nor a bridge" {
  expect describe([
    device("a", none, [bridge(1, ""), ethernet(2), ap(3, "village")]),
    device("b", 0, [bridge(4, "")]),
    device("c", 0, [ethernet(5, "10.0.0.5/24")]),
    device("home", 0, [ethernet(6, "10.0.0.6/24", [4, 3, 2, 1])]),
  ]).last() == "home eth6 several_ports [c eth5, b br4, a br1, a eth2]"
}

test "those rivals keep a guess from becoming a cable, and are listed in the order of their dump" {
  expect describe([
    device("attic", none, [ethernet(1), bridge(2, "")]),
    device("barn", 5, [bridge(3, "")]),
    device("dish", 10, [ethernet(4, "10.0.0.3/24")]),
    device("home", 0, [ethernet(5, "10.0.0.4/24", [2, 1, 3, 91])]),
  ])
    == [
      "attic eth1 no_candidate []",
      "attic br2 no_candidate []",
      "barn br3 no_candidate []",
      "dish eth4 not_mutual [home eth5]",
      "home eth5 several_ports [dish eth4, barn br3, attic eth1, attic br2]",
    ]
}

test "a private subnet neither makes a radio link nor settles a tie" {
  hub = device("a", 0, [with_addresses(ap(1, "village"), "10.0.0.1/24")])
  other_hub = device("b", 900, [ap(2, "village")])
  ssid = each("village", "elsewhere")
  home = device("c", 300, [with_addresses(station(3, ssid), "10.0.0.3/24")])
  expect build(Network([hub, other_hub, home])).links.is_empty()
}

test "a street that has become one site gets no cable from end to end" {
  var street = List.filled_by(9, house => device("house-{house}", house * 20))
  street[0].ports.push(ethernet(1, "10.0.0.1/24", [2]))
  street[8].ports.push(ethernet(2, "10.0.0.2/24"))
  expect build(Network(street)).sites.size == 1
  expect describe(street) == ["house-0 eth1 no_candidate []", "house-8 eth2 no_candidate []"]
}

fn striking(pairs: [Str]) -> Survey {
  Survey { not_links: pairs.map(names => samples.pair(names)) }
}

test "a station joins its other hub, whichever kind of hub is struck" {
  struck = each(ap(3, "village"), ap(3, "farm"), ap(3, ""), bridge(3, ""), station(3, "farm"))
  all_dumps = [
    device("a", 0, [scanner(1, "village", [(2, "village"), (3, "village")])]),
    device("b", 500, [ap(2, "village")]),
    device("c", 900, [struck]),
  ]

  expect describe(all_dumps)[0].starts_with("a sta1 several_hubs")
  expect describe(all_dumps, striking(["c {struck.name} a sta1"]))
    == ["pair b ap2: a sta1", "c {struck.name} no_candidate []"]
}

test "a struck hub's other networks don't take its place" {
  expect describe(
    [
      device("a", 0, [scanner(1, "village", [(2, "village"), (3, "village")])]),
      device("b", 500, [ap(2, "village")]),
      device("c", 900, [
        ap(3, "village"),
        dumps.Port { ..ap(3, each("guest", "")), name: "guest" },
      ]),
    ],
    striking(["a sta1 c ap3"]),
  )[0] == "pair b ap2: a sta1"
}

test "a MAC address stays a candidate while a port that has it isn't struck" {
  expect describe(
    [
      device("a", 0, [scanner(1, "village", [(3, "village")])]),
      device("c", 900, [bridge(3, ""), ethernet(3)]),
    ],
    striking(["a sta1 c br3"]),
  )[0] == "a sta1 hub_has_no_dump [02:00:00:00:00:03]"
}

test "a mesh radio is a rival hub until it's struck, but a fellow station or another network isn't" {
  heard: List<(Int, Str)> = [(1, "village"), (2, "village")]
  inn = scanner(5, "village", [(1, "village"), (4, "village"), (91, "office")])
  nameless = dumps.Neighbor { mac: samples.numbered_mac(6) }
  expect describe(
    [
      device("hill", 1000, [ap(1, "village")]),
      device("school", 2000, [bridge(2, "")]),
      device("cafe", 1500, [ap(6, "cafe")]),
      device("farm", 300, [scanner(3, "village", heard)]),
      device("mill", 600, [scanner(4, "village", heard)]),
      device("inn", 800, [dumps.Port { ..inn, neighbors: inn.neighbors + [nameless] }]),
    ],
    striking(["mill sta4 school br2"]),
  )
    == [
      "hub hill ap1: inn sta5, mill sta4",
      "cafe ap6 no_candidate []",
      "farm sta3 several_hubs [hill ap1, 02:00:00:00:00:02]",
      "school br2 no_candidate []",
    ]
}

test "striking a bridge or a port without coordinates takes one rival from one port" {
  all_dumps = [
    device("a", 0, [ethernet(1, heard: [2, 3])]),
    device("b", 0, [ethernet(2, heard: [1, 3])]),
    device("router", each(0, none), [bridge(3, "")]),
  ]

  expect describe(all_dumps, striking(["a eth1 router br3"]))[..2]
    == ["a eth1 not_mutual [b eth2]", "b eth2 several_ports [a eth1, router br3]"]
  expect describe(all_dumps, striking(["a eth1 router br3", "b eth2 router br3"]))[0]
    == "cable a eth1: b eth2"
}

test "a bridge that's heard becomes a rival when its device's Ethernet port is struck" {
  expect describe(
    [
      device("a", 0, [ethernet(1, heard: [2, 3])]),
      device("b", 0, [ethernet(2)]),
      device("router", 0, [bridge(3, ""), ethernet(3)]),
    ],
    striking(["a eth1 router eth3"]),
  )[0] == "a eth1 several_ports [b eth2, router br3]"
}

fn confirming(pairs: [Str]) -> Survey { Survey { links: pairs.map(names => samples.pair(names)) } }

test "a confirmed station is joined, even beside a hub that has no dump" {
  expect describe(
    [
      device("a", 0, [scanner(1, "village", [(2, "village"), (7, "village")])]),
      device("b", 500, [ap(2, "village")]),
      device("c", 90_000, [ap(3, "farm")]),
    ],
    confirming([each("a sta1 c ap3", "c ap3 a sta1")]),
  ) == ["pair c ap3: a sta1", "b ap2 no_candidate []"]
}

test "a confirmed cable isn't taken for a radio link, and a port that's sure of one end is left" {
  expect describe(
    [
      device("a", 0, [ethernet(1, heard: [3]), ap(2, "farm")]),
      device("b", 60, [ethernet(3), station(4, "farm")]),
      device("c", 900, [ethernet(5), station(6, "farm")]),
    ],
    confirming(["c eth5 a eth1"]),
  ) == ["cable a eth1: c eth5", "hub a ap2: b sta4, c sta6", "b eth3 not_mutual [a eth1]"]
}
