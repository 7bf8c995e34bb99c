import ./dumps { Port }
import ./samples { ap, device, ethernet, station, with_addresses }

fn details(apart: Int, first: Port, second: Port) -> List<Text> {
  net = Network([device("hill", 0, [first]), device("home", apart, [second])])
  collect(net, 0, 1).map(each => "{each.kind.name}: {each.detail}")
}

test "a cable's evidence says who heard whom" {
  expect details(
    3,
    ethernet(1, "10.0.0.1/24 fe80::1/64"),
    ethernet(2, "10.0.0.2/24 fe80::2/64", [1]),
  )
    == [
      "heard: home eth2 hears hill eth1",
      "same_subnet: 10.0.0.1 and 10.0.0.2 are on 10.0.0.0/24",
      "same_site: both are at site-hill",
    ]
}

test "between sites, a public subnet is evidence and a private one isn't" {
  hub = with_addresses(ap(1, "village", [2]), "10.0.0.1/24 8.8.4.1/30")
  home = with_addresses(station(2, "village", [1]), "10.0.0.2/24 8.8.4.2/30")
  expect details(800, hub, home) == [
    "heard: hill ap1 hears home sta2",
    "heard: home sta2 hears hill ap1",
    "same_ssid: both are on the network village",
    "same_subnet: 8.8.4.1 and 8.8.4.2 are on 8.8.4.0/30",
  ]
}

test "an address that a port lists twice is evidence once" {
  expect details(3, ethernet(1, "10.0.0.1/24 10.0.0.1/24"), ethernet(2, "10.0.0.2/24"))
    == ["same_subnet: 10.0.0.1 and 10.0.0.2 are on 10.0.0.0/24", "same_site: both are at site-hill"]
}
