import ./samples { ap, bridge, device, ethernet, scanner, station, with_addresses }
import ./surveys { Survey }

// A line for each link, and then for each unconnected port.
fn outline(all_dumps: [dumps.Dump], survey: Survey = Survey {}) -> List<Text> {
  found = build(Network(all_dumps, survey: survey))
  linked = found.links.map(link => {
    "{link.shape.name} {link.from.port}: {link.to.map(end => end.port).join(" ")}"
  })

  linked + found.ports.filter_map(port => {
    loose = try port.unconnected
    names = loose.candidates.map(each => each.port else "{each.mac else panic("it has no name")}")
    "{port.name} {loose.reason.name} [{names.join(" ")}]"
  })
}

test "a site is named after its first device, and has that one's coordinates" {
  found = build(Network([device("mast", 10), device("barn", 900), device("hill", 0)]))
  expect found.sites.map(site => "{site.name}: {site.devices.join(" ")}")
    == ["site-barn: barn", "site-hill: hill mast"]
  expect found.sites[1].latitude == 46.0 and found.sites[1].longitude == 7.0
  expect found.devices.map(each => each.site) == ["site-barn", "site-hill", "site-hill"]
}

test "radios that were left at 0, 0 aren't one site" {
  unset = (["a", "b"]).map(name => dumps.Dump { name, latitude: 0.0, longitude: 0.0, ports: [] })
  expect build(Network(unset)).sites.map(site => site.latitude) == [none, none]
}

test "a place on the equator or the prime meridian is a place" {
  (latitude, longitude) = each((0.0, 32.5), (51.5, 0.0))
  pair = (["a", "b"]).map(name => dumps.Dump {
    name,
    latitude: dumps.Latitude(latitude),
    longitude: dumps.Longitude(longitude),
    ports: [],
  })

  found = build(Network(pair))
  expect found.sites == [Site { name: "site-a", latitude, longitude, devices: ["a", "b"] }]
  expect found.devices.all(each => each.latitude == latitude and each.longitude == longitude)
}

test "an access point with one station is a pair, and with more it's a hub" {
  all_dumps = [
    device("a", 0, [ap(1, "backbone"), ap(2, "village"), ap(3, "spare")]),
    device("b", 900, [station(4, "backbone")]),
    device("c", 300, [station(5, "village")]),
    device("d", 600, [station(6, "village")]),
  ]

  expect outline(all_dumps) == ["pair ap1: sta4", "hub ap2: sta5 sta6", "ap3 no_candidate []"]
  expect build(Network(all_dumps)).ports.map(port => port.link else "-").join(" ")
    == "link-1 link-2 - link-1 link-2 link-2"
}

test "each connection to a hub has its own basis, length and evidence" {
  found = build(Network([
    device("a", 0, [ap(1, "village", [2])]),
    device("b", 900, [station(2, "village")]),
    device("c", none, [station(3, "village")]),
  ]))

  expect found.links[0].to.map(end => (end.basis, end.meters, end.evidence.size))
    == [(:heard, 900, 2), (:guessed, none, 1)]
}

test "a radio between two hubs stays unconnected, and both hubs mention it" {
  all_dumps = [
    device("a", 0, [ap(1, "village")]),
    device("b", 900, [ap(2, "village")]),
    device("c", 300, [station(3, "village", [1])]),
    device("d", 600, [station(4, "village", [1, 2])]),
  ]

  expect outline(all_dumps)
    == ["pair ap1: sta3", "ap2 no_sure_station [sta4]", "sta4 several_hubs [ap1 ap2]"]
  expect build(Network(all_dumps)).links[0].undecided == [PortName { device: "d", port: "sta4" }]
}

test "a hub lists every station that's undecided about it" {
  all_dumps = [
    device("a", 0, [ap(1, "village", [3])]),
    device("b", 900, [ap(2, "village")]),
    device("c", 300, [station(3, "village")]),
    device("d", 600, [station(4, "village")]),
    device("e", 700, [station(5, "village")]),
  ]

  expect outline(all_dumps).has("ap2 no_sure_station [sta4 sta5]")
  expect build(Network(all_dumps)).links[0].undecided.map(each => each.port) == ["sta4", "sta5"]
}

fn after_scan(heard: [(Int, Str)]) -> List<Text> {
  two_ports(500, scanner(1, "village", heard), ap(2, "village"))
}

test "a hub that nobody dumped is still a candidate" {
  expect after_scan([(2, "village"), (7, "village"), (7, "village")])
    == ["sta1 several_hubs [ap2 02:00:00:00:00:07]", "ap2 no_sure_station [sta1]"]
  expect after_scan([(2, "village"), (7, "cafe")]) == ["pair ap2: sta1"]

  alone = scanner(1, "x", [(7, "x")])
  expect outline([device("a", 0, [alone])]) == ["sta1 hub_has_no_dump [02:00:00:00:00:07]"]
}

test "a radio that's heard under no name may be a hub, unless a dump says otherwise" {
  neighbors = [2, 7].map(number => dumps.Neighbor {
    mac: samples.numbered_mac(number),
    ssid: if number == 7 { each(none, "", " ") } else { none },
  })

  pair = [
    device("a", 0, [dumps.Port { ..station(1, "village"), neighbors }]),
    device("b", 500, [ap(2, "village")]),
  ]

  expect outline(pair)[0] == "sta1 several_hubs [ap2 02:00:00:00:00:07]"
  expect outline(pair + [device("c", 900, [ap(7, "")])])[0] == "sta1 several_hubs [ap2 ap7]"

  bystander = each(ap(7, "cafe"), station(7, "cafe"), ethernet(7))
  expect outline(pair + [device("c", 900, [bystander])])[0] == "pair ap2: sta1"
}

test "a network name of NUL characters is a hidden one, and is exported as it was written" {
  all_dumps = [
    device("barn", 2000, [ap(2, "\0\0 ")]),
    device("hill", 1000, [ap(1, "village")]),
    device("home", 0, [scanner(3, "village", [(1, "village"), (91, "\0\0\0\0\0\0\0")])]),
    device("shed", 2300, [station(4, "\0\0 ")]),
  ]

  expect outline(all_dumps) == [
    "ap2 no_candidate []",
    "ap1 no_sure_station [sta3]",
    "sta3 several_hubs [ap1 02:00:00:00:00:91]",
    "sta4 no_candidate []",
  ]
  expect build(Network(all_dumps)).ports[0].ssid == "\0\0 "
}

test "a hub whose own dump has another network name, or none, is named but not joined" {
  hub = dumps.Port { ..ap(2, ""), ssid: each(none, "", "farm") }
  expect two_ports(500, scanner(1, "village", [(2, "village")]), hub)
    == ["sta1 hub_name_differs [ap2]", "ap2 no_sure_station [sta1]"]
}

test "such a hub is a rival, even if its own station has its MAC address and that name" {
  expect outline([
    device("a", 0, [scanner(1, "village", [(2, "village"), (3, "village")])]),
    device("b", 500, [ap(2, ""), station(2, "village", [3])]),
    device("c", 900, [ap(3, "village")]),
  ]) == ["pair ap3: sta2", "sta1 several_hubs [ap3 ap2]", "ap2 no_sure_station [sta1]"]
}

test "a repeater's own access point is no rival, whatever its dump calls it" {
  expect outline([
    device("a", 0, [scanner(1, "village", [(2, "village"), (3, "village")]), ap(2, "")]),
    device("b", 900, [ap(3, "village")]),
  ]) == ["pair ap3: sta1", "ap2 no_candidate []"]
}

fn two_ports(apart: Int?, first: dumps.Port, second: dumps.Port) -> List<Text> {
  outline([device("a", 0, [first]), device("b", apart, [second])])
}

const cabled: List<Text> = ["cable eth1: eth2"]
const strangers: List<Text> = ["eth1 no_candidate []", "eth2 no_candidate []"]

test "private addresses make a cable within a site, and never between sites" {
  prefix =
    each("10.0.0.", "172.16.0.", "192.168.1.", "100.64.0.", "192.0.2.", "fd00::", "::ffff:10.0.0.")
  length = if prefix.contains(":") { 126 } else { 30 }
  (first, second) = (ethernet(1, "{prefix}1/{length}"), ethernet(2, "{prefix}2/{length}"))
  expect two_ports(24, first, second) == cabled
  expect two_ports(26, first, second) == strangers
  expect two_ports(none, first, second) == strangers
}

test "a public subnet or a neighbor makes a cable between sites, if one could reach" {
  (first, second) = each(
    (ethernet(1, "8.8.4.1/30"), ethernet(2, "8.8.4.2/30")),
    (ethernet(1, heard: [2]), ethernet(2)),
    (ethernet(1), ethernet(2, heard: [1])),
  )

  expect two_ports(99, first, second) == cabled
  expect two_ports(101, first, second) == strangers

  is_heard = first.neighbors.size + second.neighbors.size > 0
  expect two_ports(none, first, second)
    == if is_heard { ["eth1 not_mutual [eth2]", "eth2 no_candidate []"] } else { strangers }
}

test "any address of one port may match any address of the other" {
  first = each("10.0.0.1/24 fe80::1/64 10.1.0.1/24", "10.1.0.1/24 fe80::1/64 10.0.0.1/24")
  second = each("10.0.0.2/24 fe80::2/64 10.2.0.2/24", "10.2.0.2/24 fe80::2/64 10.0.0.2/24")
  expect two_ports(0, ethernet(1, first), ethernet(2, second)) == cabled
}

test "a cable has no network name, though its port's entry keeps one" {
  found = build(Network([
    device("dish", 0, [dumps.Port { ..ethernet(1, heard: [2]), ssid: "village" }]),
    device("sector", 3, [ethernet(2, heard: [1])]),
  ]))

  expect found.links.map(link => (link.shape, link.ssid)) == [(:cable, none)]
  expect found.ports.map(port => port.ssid) == ["village", none]
}

test "a reused address makes no cable" {
  expect two_ports(0, ethernet(1, "192.168.1.20/24"), ethernet(2, "192.168.1.20/24")) == strangers
}

test "no cable is guessed to a port that hears only others" {
  expect two_ports(0, ethernet(1, "10.0.0.1/24"), ethernet(2, "10.0.0.2/24", [7]))
    == ["eth1 not_mutual [eth2]", "eth2 hears_others [eth1]"]
}

test "routers that hear each other across a radio bridge are cabled to their own radios" {
  expect outline([
    device("a", 0, [ethernet(1, "10.0.0.1/24", [2, 5, 6])]),
    device("b", 0, [ethernet(2, "10.0.0.2/24"), ap(3, "bridge")]),
    device("c", 4000, [station(4, "bridge"), ethernet(5, "10.0.0.5/24")]),
    device("d", 4000, [ethernet(6, "10.0.0.6/24", [1, 2, 5])]),
  ]) == ["cable eth1: eth2", "pair ap3: sta4", "cable eth5: eth6"]
}

test "a house and a barn that hear each other through their radios get no cable" {
  expect outline([
    device("barn", 60, [ethernet(1, heard: [3]), station(2, "farm", [4])]),
    device("house", 0, [ethernet(3, heard: [1]), ap(4, "farm", [2])]),
  ]) == ["pair ap4: sta2", "eth1 may_be_radio [eth3]", "eth3 may_be_radio [eth1]"]
}

test "nor do two homes on one hub that share a public subnet" {
  expect outline([
    device("farm", 0, [ethernet(1, "85.1.2.10/24"), station(2, "village", [5])]),
    device("mill", 70, [ethernet(3, "85.1.2.11/24"), station(4, "village", [5])]),
    device("sector", 1500, [ap(5, "village")]),
  ]) == ["hub ap5: sta2 sta4", "eth1 may_be_radio [eth3]", "eth3 may_be_radio [eth1]"]
}

test "radios are still cabled within a site, or if their network names differ" {
  expect outline([
    device("dish", 60, [ethernet(1, heard: [6]), station(2, "backbone")]),
    device("east", 0, [ethernet(3, heard: [5]), ap(4, "village")]),
    device("west", 3, [ethernet(5, heard: [3]), ethernet(6, heard: [1]), ap(7, "village")]),
  ])[..2] == ["cable eth1: eth6", "cable eth3: eth5"]
}

test "a blank network name, or one on a port that's no radio, doesn't stop a cable" {
  (first, second) = each(
    (ap(3, ""), ap(4, "")),
    (ap(3, " "), station(4, " ")),
    (ap(3, "farm"), station(4, "Farm")),
    (ap(3, "farm"), dumps.Port { ..bridge(4, ""), ssid: "farm" }),
    (dumps.Port { ..ethernet(3), ssid: "farm" }, station(4, "farm")),
  )

  expect outline([
    device("a", 0, [ethernet(1, heard: [2]), first]),
    device("b", 60, [ethernet(2), second]),
  ])[0] == "cable eth1: eth2"
}

test "radios of one network don't change the reason where there would be no cable anyway" {
  expect outline([
    device("a", 0, [ethernet(1, "8.8.4.1/30"), ap(3, "farm")]),
    device("b", 60, [ethernet(2, "8.8.4.2/30", [7]), station(4, "farm")]),
  ]) == ["pair ap3: sta4", "eth1 not_mutual [eth2]", "eth2 hears_others [eth1]"]
}

test "three ports on a switch have no cable between them" {
  expect outline([
    device("a", 0, [ethernet(1, heard: [2, 3])]),
    device("b", 0, [ethernet(2, heard: [3])]),
    device("c", 0, [ethernet(3)]),
  ])
    == [
      "eth1 several_ports [eth2 eth3]",
      "eth2 several_ports [eth1 eth3]",
      "eth3 several_ports [eth1 eth2]",
    ]
}

test "a port that's heard wins over one that only shares the subnet" {
  expect outline([
    device("a", 0, [ethernet(1, "10.0.0.1/24", [2]), ethernet(4)]),
    device("b", 0, [ethernet(2, "10.0.0.2/24")]),
    device("c", 0, [ethernet(3, "10.0.0.3/24")]),
  ]) == ["cable eth1: eth2", "eth4 no_candidate []", "eth3 several_ports [eth1 eth2]"]
}

test "two radios on a router's bridge aren't cabled to each other" {
  expect outline([
    device("a", 0, [ethernet(1, "10.0.0.1/24")]),
    device("b", 0, [ethernet(2, "10.0.0.2/24")]),
    device("router", 0, [bridge(3, "10.0.0.3/24")]),
  ]) == ["eth1 several_ports [eth2 br3]", "eth2 several_ports [eth1 br3]", "br3 no_candidate []"]
}

test "nor are they cabled when they hear each other through that bridge" {
  expect outline([
    device("a", 0, [ethernet(1, heard: [2, 3])]),
    device("b", 0, [ethernet(2, heard: [1, 3])]),
    device("router", 0, [bridge(3, "")]),
  ]) == ["eth1 several_ports [eth2 br3]", "eth2 several_ports [eth1 br3]", "br3 no_candidate []"]
}

test "a bridge that has its port's MAC address doesn't hide the cable" {
  expect outline([
    device("a", 0, [ethernet(1, heard: [2])]),
    device("router", 0, [bridge(2, "10.0.0.3/24"), ethernet(2)]),
  ]) == ["cable eth1: eth2", "br2 no_candidate []"]
}

test "a bridge is no rival if it's at the cable's other end, or out of reach" {
  expect outline([
    device("a", 0, [ethernet(1, heard: [2, 3, 4])]),
    device("far", 101, [bridge(4, "")]),
    device("router", 0, [bridge(3, ""), ethernet(2)]),
  ])[0] == "cable eth1: eth2"
}

test "a port that hears just a bridge lists it" {
  expect two_ports(0, ethernet(1, heard: [2]), bridge(2, ""))
    == ["eth1 not_mutual [br2]", "br2 no_candidate []"]
}

test "two radios aren't cabled to each other through a router that has no coordinates" {
  expect outline([
    device("dish", 0, [ethernet(1, heard: [2, 3])]),
    device("router", none, [ethernet(3)]),
    device("sector", 3, [ethernet(2, heard: [1, 3])]),
  ]) == ["eth1 several_ports [eth2 eth3]", "eth3 no_candidate []", "eth2 several_ports [eth1 eth3]"]
}

test "a port without coordinates is listed but never joined, and one without a dump is no rival" {
  neighbors = [dumps.Neighbor { mac: samples.numbered_mac(3) }]
  expect outline([
    device("dish", 0, [ethernet(1, heard: [2, 9])]),
    device("farm", 900, [ethernet(3)]),
    device("router", none, [dumps.Port { ..bridge(4, ""), neighbors }]),
    device("sector", 3, [ethernet(2, heard: [1])]),
  ]) == ["cable eth1: eth2", "eth3 not_mutual [br4]", "br4 no_candidate []"]
}

test "ports without coordinates come last, and displace neither a guess nor a bridge" {
  expect outline([
    device("a", none, [bridge(1, ""), ethernet(2), ap(3, "village")]),
    device("b", 0, [bridge(4, "")]),
    device("c", 0, [ethernet(5, "10.0.0.5/24")]),
    device("home", 0, [ethernet(6, "10.0.0.6/24", [4, 3, 2, 1])]),
  ]).last() == "eth6 several_ports [eth5 br4 br1 eth2]"
}

test "those rivals keep a guess from becoming a cable, and are listed in the order of their dump" {
  expect outline([
    device("attic", none, [ethernet(1), bridge(2, "")]),
    device("barn", 5, [bridge(3, "")]),
    device("dish", 10, [ethernet(4, "10.0.0.3/24")]),
    device("home", 0, [ethernet(5, "10.0.0.4/24", [2, 1, 3, 91])]),
  ])
    == [
      "eth1 no_candidate []",
      "br2 no_candidate []",
      "br3 no_candidate []",
      "eth4 not_mutual [eth5]",
      "eth5 several_ports [eth4 br3 eth1 br2]",
    ]
}

test "a private subnet neither makes a radio link nor settles a tie" {
  hub = device("a", 0, [with_addresses(ap(1, "village"), "10.0.0.1/24")])
  other_hub = device("b", 900, [ap(2, "village")])
  ssid = each("village", "elsewhere")
  home = device("c", 300, [with_addresses(station(3, ssid), "10.0.0.3/24")])
  expect build(Network([hub, other_hub, home])).links.is_empty()
}

test "a street that has become one site gets no cable from end to end" {
  var street = List.filled_by(9, house => device("house-{house}", house * 20))
  street[0].ports.push(ethernet(1, "10.0.0.1/24", [2]))
  street[8].ports.push(ethernet(2, "10.0.0.2/24"))
  expect build(Network(street)).sites.size == 1 and outline(street) == strangers
}

fn striking(pairs: [Str]) -> Survey {
  Survey { not_links: pairs.map(names => samples.pair(names)) }
}

test "a station joins its other hub, whichever kind of hub is struck" {
  struck = each(ap(3, "village"), ap(3, "farm"), ap(3, ""), bridge(3, ""), station(3, "farm"))
  all_dumps = [
    device("a", 0, [scanner(1, "village", [(2, "village"), (3, "village")])]),
    device("b", 500, [ap(2, "village")]),
    device("c", 900, [struck]),
  ]

  expect outline(all_dumps)[0].starts_with("sta1 several_hubs")
  expect outline(all_dumps, striking(["c {struck.name} a sta1"]))
    == ["pair ap2: sta1", "{struck.name} no_candidate []"]
}

test "a struck hub's other networks don't take its place" {
  expect outline(
    [
      device("a", 0, [scanner(1, "village", [(2, "village"), (3, "village")])]),
      device("b", 500, [ap(2, "village")]),
      device("c", 900, [
        ap(3, "village"),
        dumps.Port { ..ap(3, each("guest", "")), name: "guest" },
      ]),
    ],
    striking(["a sta1 c ap3"]),
  )[0] == "pair ap2: sta1"
}

test "a MAC address stays a candidate while a port that has it isn't struck" {
  expect outline(
    [
      device("a", 0, [scanner(1, "village", [(3, "village")])]),
      device("c", 900, [bridge(3, ""), ethernet(3)]),
    ],
    striking(["a sta1 c br3"]),
  )[0] == "sta1 hub_has_no_dump [02:00:00:00:00:03]"
}

test "a mesh radio is a rival hub until it's struck, but a fellow station or another network isn't" {
  heard: List<(Int, Str)> = [(1, "village"), (2, "village")]
  inn = scanner(5, "village", [(1, "village"), (4, "village"), (91, "office")])
  nameless = dumps.Neighbor { mac: samples.numbered_mac(6) }
  expect outline(
    [
      device("hill", 1000, [ap(1, "village")]),
      device("school", 2000, [bridge(2, "")]),
      device("cafe", 1500, [ap(6, "cafe")]),
      device("farm", 300, [scanner(3, "village", heard)]),
      device("mill", 600, [scanner(4, "village", heard)]),
      device("inn", 800, [dumps.Port { ..inn, neighbors: inn.neighbors + [nameless] }]),
    ],
    striking(["mill sta4 school br2"]),
  )
    == [
      "hub ap1: sta5 sta4",
      "ap6 no_candidate []",
      "sta3 several_hubs [ap1 02:00:00:00:00:02]",
      "br2 no_candidate []",
    ]
}

test "striking a bridge or a port without coordinates takes one rival from one port" {
  all_dumps = [
    device("a", 0, [ethernet(1, heard: [2, 3])]),
    device("b", 0, [ethernet(2, heard: [1, 3])]),
    device("router", each(0, none), [bridge(3, "")]),
  ]

  expect outline(all_dumps, striking(["a eth1 router br3"]))[..2]
    == ["eth1 not_mutual [eth2]", "eth2 several_ports [eth1 br3]"]
  expect outline(all_dumps, striking(["a eth1 router br3", "b eth2 router br3"]))[0]
    == "cable eth1: eth2"
}

test "a bridge that's heard becomes a rival when its device's Ethernet port is struck" {
  expect outline(
    [
      device("a", 0, [ethernet(1, heard: [2, 3])]),
      device("b", 0, [ethernet(2)]),
      device("router", 0, [bridge(3, ""), ethernet(3)]),
    ],
    striking(["a eth1 router eth3"]),
  )[0] == "eth1 several_ports [eth2 br3]"
}

fn confirming(pairs: [Str]) -> Survey { Survey { links: pairs.map(names => samples.pair(names)) } }

test "a confirmed station is joined, even beside a hub that has no dump" {
  expect outline(
    [
      device("a", 0, [scanner(1, "village", [(2, "village"), (7, "village")])]),
      device("b", 500, [ap(2, "village")]),
      device("c", 90_000, [ap(3, "farm")]),
    ],
    confirming([each("a sta1 c ap3", "c ap3 a sta1")]),
  ) == ["pair ap3: sta1", "ap2 no_candidate []"]
}

test "a confirmed cable isn't taken for a radio link, and a port that's sure of one end is left" {
  expect outline(
    [
      device("a", 0, [ethernet(1, heard: [3]), ap(2, "farm")]),
      device("b", 60, [ethernet(3), station(4, "farm")]),
      device("c", 900, [ethernet(5), station(6, "farm")]),
    ],
    confirming(["c eth5 a eth1"]),
  ) == ["cable eth1: eth5", "hub ap2: sta4 sta6", "eth3 not_mutual [eth1]"]
}
