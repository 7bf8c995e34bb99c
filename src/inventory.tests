import ./samples { device }

test "a site is named after its first device, and has that one's coordinates" {
  found = build(Network([device("mast", 10), device("barn", 900), device("hill", 0)]))
  expect found.sites.map(site => "{site.name}: {site.devices.join(" ")}")
    == ["site-barn: barn", "site-hill: hill mast"]
  expect found.sites[1].latitude == 46.0 and found.sites[1].longitude == 7.0
  expect found.devices.map(each => each.site) == ["site-barn", "site-hill", "site-hill"]
}

test "radios that were left at 0, 0 aren't one site" {
  unset = (["a", "b"]).map(name => dumps.Dump { name, latitude: 0.0, longitude: 0.0, ports: [] })
  expect build(Network(unset)).sites.map(site => site.latitude) == [none, none]
}
