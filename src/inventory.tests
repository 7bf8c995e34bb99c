import ./samples { ap, describe, device, station, with_addresses }

test "a site is named after its first device, and has that one's coordinates" {
  found = build(Network([device("mast", 10), device("barn", 900), device("hill", 0)]))
  expect found.sites.map(site => "{site.name}: {site.devices.join(" ")}")
    == ["site-barn: barn", "site-hill: hill mast"]
  expect found.sites[1].latitude == 46.0 and found.sites[1].longitude == 7.0
  expect found.devices.map(each => each.site) == ["site-barn", "site-hill", "site-hill"]
}

test "radios that were left at 0, 0 aren't one site" {
  unset = (["a", "b"]).map(name => dumps.Dump { name, latitude: 0.0, longitude: 0.0, ports: [] })
  expect build(Network(unset)).sites.map(site => site.latitude) == [none, none]
}

test "a place on the equator or the prime meridian is a place" {
  (latitude, longitude) = each((0.0, 32.5), (51.5, 0.0))
  pair = (["a", "b"]).map(name => dumps.Dump {
    name,
    latitude: dumps.Latitude(latitude),
    longitude: dumps.Longitude(longitude),
    ports: [],
  })

  found = build(Network(pair))
  expect found.sites == [Site { name: "site-a", latitude, longitude, devices: ["a", "b"] }]
  expect found.devices.all(each => each.latitude == latitude and each.longitude == longitude)
}

test "an access point with one station is a pair, and with more it's a hub" {
  all_dumps = [
    device("a", 0, [ap(1, "backbone"), ap(2, "village"), ap(3, "spare")]),
    device("b", 900, [station(4, "backbone")]),
    device("c", 300, [station(5, "village")]),
    device("d", 600, [station(6, "village")]),
  ]

  expect describe(all_dumps)
    == ["pair a ap1: b sta4", "hub a ap2: c sta5, d sta6", "a ap3 no_candidate []"]
  expect build(Network(all_dumps)).ports.map(port => port.link else "-").join(" ")
    == "link-1 link-2 - link-1 link-2 link-2"
}

test "each connection to a hub has its own basis, length and evidence" {
  found = build(Network([
    device("a", 0, [ap(1, "village", [2])]),
    device("b", 900, [station(2, "village")]),
    device("c", none, [station(3, "village")]),
  ]))

  expect found.links[0].to.map(end => (end.basis, end.meters, end.evidence.size))
    == [(:heard, 900, 2), (:guessed, none, 1)]
}

test "a radio between two hubs stays unconnected, and both hubs mention it" {
  all_dumps = [
    device("a", 0, [ap(1, "village")]),
    device("b", 900, [ap(2, "village")]),
    device("c", 300, [station(3, "village", [1])]),
    device("d", 600, [station(4, "village", [1, 2])]),
  ]

  expect describe(all_dumps) == [
    "pair a ap1: c sta3",
    "b ap2 no_sure_station [d sta4]",
    "d sta4 several_hubs [a ap1, b ap2]",
  ]
  expect build(Network(all_dumps)).links[0].undecided == [PortName { device: "d", port: "sta4" }]
}

test "a hub lists every station that's undecided about it" {
  all_dumps = [
    device("a", 0, [ap(1, "village", [3])]),
    device("b", 900, [ap(2, "village")]),
    device("c", 300, [station(3, "village")]),
    device("d", 600, [station(4, "village")]),
    device("e", 700, [station(5, "village")]),
  ]

  expect describe(all_dumps).has("b ap2 no_sure_station [d sta4, e sta5]")
  expect build(Network(all_dumps)).links[0].undecided.map(each => each.port) == ["sta4", "sta5"]
}

test "a private subnet neither makes a radio link nor settles a tie" {
  hub = device("a", 0, [with_addresses(ap(1, "village"), "10.0.0.1/24")])
  other_hub = device("b", 900, [ap(2, "village")])
  ssid = each("village", "elsewhere")
  home = device("c", 300, [with_addresses(station(3, ssid), "10.0.0.3/24")])
  expect build(Network([hub, other_hub, home])).links.is_empty()
}
