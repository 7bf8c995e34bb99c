import ./samples { ap, device, station }

// A line for each link, and then for each unconnected port.
fn outline(all_dumps: [dumps.Dump]) -> List<Text> {
  found = build(Network(all_dumps))
  linked = found.links.map(link => {
    "{link.shape.name} {link.from.port}: {link.to.map(end => end.port).join(" ")}"
  })

  linked + found.ports.filter_map(port => {
    loose = try port.unconnected
    "{port.name} {loose.reason.name} [{loose.candidates.map(each => each.port).join(" ")}]"
  })
}

test "a site is named after its first device, and has that one's coordinates" {
  found = build(Network([device("mast", 10), device("barn", 900), device("hill", 0)]))
  expect found.sites.map(site => "{site.name}: {site.devices.join(" ")}")
    == ["site-barn: barn", "site-hill: hill mast"]
  expect found.sites[1].latitude == 46.0 and found.sites[1].longitude == 7.0
  expect found.devices.map(each => each.site) == ["site-barn", "site-hill", "site-hill"]
}

test "radios that were left at 0, 0 aren't one site" {
  unset = (["a", "b"]).map(name => dumps.Dump { name, latitude: 0.0, longitude: 0.0, ports: [] })
  expect build(Network(unset)).sites.map(site => site.latitude) == [none, none]
}

test "an access point with one station is a pair, and with more it's a hub" {
  all_dumps = [
    device("a", 0, [ap(1, "backbone"), ap(2, "village"), ap(3, "spare")]),
    device("b", 900, [station(4, "backbone")]),
    device("c", 300, [station(5, "village")]),
    device("d", 600, [station(6, "village")]),
  ]

  expect outline(all_dumps) == ["pair ap1: sta4", "hub ap2: sta5 sta6", "ap3 no_candidate []"]
  expect build(Network(all_dumps)).ports.map(port => port.link else "-").join(" ")
    == "link-1 link-2 - link-1 link-2 link-2"
}

test "a radio between two hubs stays unconnected, and both hubs mention it" {
  all_dumps = [
    device("a", 0, [ap(1, "village")]),
    device("b", 900, [ap(2, "village")]),
    device("c", 300, [station(3, "village", [1])]),
    device("d", 600, [station(4, "village", [1, 2])]),
  ]

  expect outline(all_dumps)
    == ["pair ap1: sta3", "ap2 no_sure_station [sta4]", "sta4 several_hubs [ap1 ap2]"]
  expect build(Network(all_dumps)).links[0].undecided == [PortName { device: "d", port: "sta4" }]
}
