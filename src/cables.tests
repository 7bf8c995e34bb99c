// Which Ethernet ports are cabled, and why the others aren't.
import ./dumps
import ./inventory { build }
import ./network { Network }
import ./samples { ap, bridge, describe, device, ethernet, station, two_ports }

const cabled: List<Text> = ["cable a eth1: b eth2"]
const uncabled: List<Text> = ["a eth1 no_candidate []", "b eth2 no_candidate []"]

test "private addresses make a cable within a site, and never between sites" {
  prefix =
    each("10.0.0.", "172.16.0.", "192.168.1.", "100.64.0.", "192.0.2.", "fd00::", "::ffff:10.0.0.")
  length = if prefix.contains(":") { 126 } else { 30 }
  (first, second) = (ethernet(1, "{prefix}1/{length}"), ethernet(2, "{prefix}2/{length}"))
  expect two_ports(24, first, second) == cabled
  expect two_ports(26, first, second) == uncabled
  expect two_ports(none, first, second) == uncabled
}

test "a public subnet or a neighbor makes a cable between sites, if one could reach" {
  (first, second) = each(
    (ethernet(1, "8.8.4.1/30"), ethernet(2, "8.8.4.2/30")),
    (ethernet(1, heard: [2]), ethernet(2)),
    (ethernet(1), ethernet(2, heard: [1])),
  )

  expect two_ports(99, first, second) == cabled
  expect two_ports(101, first, second) == uncabled

  is_heard = first.neighbors.size + second.neighbors.size > 0
  expect two_ports(none, first, second)
    == if is_heard { ["a eth1 not_mutual [b eth2]", "b eth2 no_candidate []"] } else { uncabled }
}

test "any address of one port may match any address of the other" {
  first = each("10.0.0.1/24 fe80::1/64 10.1.0.1/24", "10.1.0.1/24 fe80::1/64 10.0.0.1/24")
  second = each("10.0.0.2/24 fe80::2/64 10.2.0.2/24", "10.2.0.2/24 fe80::2/64 10.0.0.2/24")
  expect two_ports(0, ethernet(1, first), ethernet(2, second)) == cabled
}

test "a cable has no network name, though its port's entry keeps one" {
  found = build(Network([
    device("dish", 0, [dumps.Port { ..ethernet(1, heard: [2]), ssid: "village" }]),
    device("sector", 3, [ethernet(2, heard: [1])]),
  ]))

  expect found.links.map(link => (link.shape, link.ssid)) == [(:cable, none)]
  expect found.ports.map(port => port.ssid) == ["village", none]
}

test "a reused address makes no cable" {
  expect two_ports(0, ethernet(1, "192.168.1.20/24"), ethernet(2, "192.168.1.20/24")) == uncabled
}

test "no cable is guessed to a port that hears only others" {
  expect two_ports(0, ethernet(1, "10.0.0.1/24"), ethernet(2, "10.0.0.2/24", [7]))
    == ["a eth1 not_mutual [b eth2]", "b eth2 hears_others [a eth1]"]
}

test "routers that hear each other across a radio bridge are cabled to their own radios" {
  expect describe([
    device("a", 0, [ethernet(1, "10.0.0.1/24", [2, 5, 6])]),
    device("b", 0, [ethernet(2, "10.0.0.2/24"), ap(3, "bridge")]),
    device("c", 4000, [station(4, "bridge"), ethernet(5, "10.0.0.5/24")]),
    device("d", 4000, [ethernet(6, "10.0.0.6/24", [1, 2, 5])]),
  ]) == ["cable a eth1: b eth2", "pair b ap3: c sta4", "cable c eth5: d eth6"]
}

test "a house and a barn that hear each other through their radios get no cable" {
  expect describe([
    device("barn", 60, [ethernet(1, heard: [3]), station(2, "farm", [4])]),
    device("house", 0, [ethernet(3, heard: [1]), ap(4, "farm", [2])]),
  ])
    == [
      "pair house ap4: barn sta2",
      "barn eth1 may_be_radio [house eth3]",
      "house eth3 may_be_radio [barn eth1]",
    ]
}

test "nor do two homes on one hub that share a public subnet" {
  expect describe([
    device("farm", 0, [ethernet(1, "85.1.2.10/24"), station(2, "village", [5])]),
    device("mill", 70, [ethernet(3, "85.1.2.11/24"), station(4, "village", [5])]),
    device("sector", 1500, [ap(5, "village")]),
  ])
    == [
      "hub sector ap5: farm sta2, mill sta4",
      "farm eth1 may_be_radio [mill eth3]",
      "mill eth3 may_be_radio [farm eth1]",
    ]
}

test "radios are still cabled within a site, or if their network names differ" {
  expect describe([
    device("dish", 60, [ethernet(1, heard: [6]), station(2, "backbone")]),
    device("east", 0, [ethernet(3, heard: [5]), ap(4, "village")]),
    device("west", 3, [ethernet(5, heard: [3]), ethernet(6, heard: [1]), ap(7, "village")]),
  ])[..2] == ["cable dish eth1: west eth6", "cable east eth3: west eth5"]
}

test "a blank network name, or one on a port that's no radio, doesn't stop a cable" {
  (first, second) = each(
    (ap(3, ""), ap(4, "")),
    (ap(3, " "), station(4, " ")),
    (ap(3, "farm"), station(4, "Farm")),
    (ap(3, "farm"), dumps.Port { ..bridge(4, ""), ssid: "farm" }),
    (dumps.Port { ..ethernet(3), ssid: "farm" }, station(4, "farm")),
  )

  expect describe([
    device("a", 0, [ethernet(1, heard: [2]), first]),
    device("b", 60, [ethernet(2), second]),
  ])[0] == "cable a eth1: b eth2"
}

test "radios of one network don't change the reason where there would be no cable anyway" {
  expect describe([
    device("a", 0, [ethernet(1, "8.8.4.1/30"), ap(3, "farm")]),
    device("b", 60, [ethernet(2, "8.8.4.2/30", [7]), station(4, "farm")]),
  ]) == ["pair a ap3: b sta4", "a eth1 not_mutual [b eth2]", "b eth2 hears_others [a eth1]"]
}

test "three ports on a switch have no cable between them" {
  expect describe([
    device("a", 0, [ethernet(1, heard: [2, 3])]),
    device("b", 0, [ethernet(2, heard: [3])]),
    device("c", 0, [ethernet(3)]),
  ])
    == [
      "a eth1 several_ports [b eth2, c eth3]",
      "b eth2 several_ports [a eth1, c eth3]",
      "c eth3 several_ports [a eth1, b eth2]",
    ]
}

test "a port that's heard wins over one that only shares the subnet" {
  expect describe([
    device("a", 0, [ethernet(1, "10.0.0.1/24", [2]), ethernet(4)]),
    device("b", 0, [ethernet(2, "10.0.0.2/24")]),
    device("c", 0, [ethernet(3, "10.0.0.3/24")]),
  ]) == ["cable a eth1: b eth2", "a eth4 no_candidate []", "c eth3 several_ports [a eth1, b eth2]"]
}

test "two radios on a router's bridge aren't cabled to each other" {
  expect describe([
    device("a", 0, [ethernet(1, "10.0.0.1/24")]),
    device("b", 0, [ethernet(2, "10.0.0.2/24")]),
    device("router", 0, [bridge(3, "10.0.0.3/24")]),
  ])
    == [
      "a eth1 several_ports [b eth2, router br3]",
      "b eth2 several_ports [a eth1, router br3]",
      "router br3 no_candidate []",
    ]
}

test "nor are they cabled when they hear each other through that bridge" {
  expect describe([
    device("a", 0, [ethernet(1, heard: [2, 3])]),
    device("b", 0, [ethernet(2, heard: [1, 3])]),
    device("router", 0, [bridge(3, "")]),
  ])
    == [
      "a eth1 several_ports [b eth2, router br3]",
      "b eth2 several_ports [a eth1, router br3]",
      "router br3 no_candidate []",
    ]
}

test "a bridge that has its port's MAC address doesn't hide the cable" {
  expect describe([
    device("a", 0, [ethernet(1, heard: [2])]),
    device("router", 0, [bridge(2, "10.0.0.3/24"), ethernet(2)]),
  ]) == ["cable a eth1: router eth2", "router br2 no_candidate []"]
}

test "a bridge is no rival if it's at the cable's other end, or out of reach" {
  expect describe([
    device("a", 0, [ethernet(1, heard: [2, 3, 4])]),
    device("far", 101, [bridge(4, "")]),
    device("router", 0, [bridge(3, ""), ethernet(2)]),
  ])[0] == "cable a eth1: router eth2"
}

test "a port that hears just a bridge lists it" {
  expect two_ports(0, ethernet(1, heard: [2]), bridge(2, ""))
    == ["a eth1 not_mutual [b br2]", "b br2 no_candidate []"]
}

test "two radios aren't cabled to each other through a router that has no coordinates" {
  expect describe([
    device("dish", 0, [ethernet(1, heard: [2, 3])]),
    device("router", none, [ethernet(3)]),
    device("sector", 3, [ethernet(2, heard: [1, 3])]),
  ])
    == [
      "dish eth1 several_ports [sector eth2, router eth3]",
      "router eth3 no_candidate []",
      "sector eth2 several_ports [dish eth1, router eth3]",
    ]
}

test "a port without coordinates is listed but never joined, and one without a dump is no rival" {
  neighbors = [dumps.Neighbor { mac: samples.numbered_mac(3) }]
  expect describe([
    device("dish", 0, [ethernet(1, heard: [2, 9])]),
    device("farm", 900, [ethernet(3)]),
    device("router", none, [dumps.Port { ..bridge(4, ""), neighbors }]),
    device("sector", 3, [ethernet(2, heard: [1])]),
  ])
    == [
      "cable dish eth1: sector eth2",
      "farm eth3 not_mutual [router br4]",
      "router br4 no_candidate []",
    ]
}

test "ports without coordinates come last, and displace neither a guess nor a bridge" {
  expect describe([
    device("a", none, [bridge(1, ""), ethernet(2), ap(3, "village")]),
    device("b", 0, [bridge(4, "")]),
    device("c", 0, [ethernet(5, "10.0.0.5/24")]),
    device("home", 0, [ethernet(6, "10.0.0.6/24", [4, 3, 2, 1])]),
  ]).last() == "home eth6 several_ports [c eth5, b br4, a br1, a eth2]"
}

test "those rivals keep a guess from becoming a cable, and are listed in the order of their dump" {
  expect describe([
    device("attic", none, [ethernet(1), bridge(2, "")]),
    device("barn", 5, [bridge(3, "")]),
    device("dish", 10, [ethernet(4, "10.0.0.3/24")]),
    device("home", 0, [ethernet(5, "10.0.0.4/24", [2, 1, 3, 91])]),
  ])
    == [
      "attic eth1 no_candidate []",
      "attic br2 no_candidate []",
      "barn br3 no_candidate []",
      "dish eth4 not_mutual [home eth5]",
      "home eth5 several_ports [dish eth4, barn br3, attic eth1, attic br2]",
    ]
}

test "a street that has become one site gets no cable from end to end" {
  var street = List.filled_by(9, house => device("house-{house}", house * 20))
  street[0].ports.push(ethernet(1, "10.0.0.1/24", [2]))
  street[8].ports.push(ethernet(2, "10.0.0.2/24"))
  expect build(Network(street)).sites.size == 1
  expect describe(street) == ["house-0 eth1 no_candidate []", "house-8 eth2 no_candidate []"]
}
