// Each port is a name and a MAC address.
fn source(file: Str, name: Text, ports: [(Str, Str)]) -> Source {
  settings = ports.map(((port, hardware)) => dumps.Port {
    name: port,
    kind: :other,
    mac: mac.parse(hardware),
  })

  Source { file, dump: dumps.Dump { name, ports: settings } }
}

const one = "02:00:00:00:00:01"

test "ports of one device may share a MAC address, and devices may share port names" {
  expect find([
    source("a.json", "hill", [("eth0", one), ("br0", one), ("lo", "")]),
    source("b.json", "barn", [("eth0", "02:00:00:00:00:02"), ("lo", "")]),
  ]).is_empty()
}

test "a device can't have two ports of one name" {
  expect find([source("a.json", "hill", [("lo", ""), ("lo", "")])])
    == ["a.json: two ports are named lo"]
}

test "a clash is found wherever it is among the dumps and their ports" {
  var sources = List.filled_by(3, at => source("{at}.json", "radio-{at}", [
    ("lo", ""),
    ("eth0", "02000000001{at}"),
  ]))
  (earlier, later) = each((0, 1), (0, 2), (1, 2))
  sources[later].dump.ports.push(dumps.Port {
    name: "br0",
    kind: :other,
    mac: sources[earlier].dump.ports[1].mac,
  })

  expect find(sources)
    == ["{later}.json: the MAC address 02:00:00:00:00:1{earlier} is also in {earlier}.json"]
}

test "a copy of a dump is reported once" {
  expect find([
    source("a.json", "hill", [("eth0", one)]),
    source("b.json", "hill", [("eth0", one)]),
  ]) == ["b.json: the device name hill is also in a.json"]
}

test "the old dump of a renamed radio is caught by its MAC address" {
  expect find([
    source("a.json", "hill", [("eth0", one)]),
    source("b.json", "ridge", [("eth0", "0200.0000.0001"), ("br0", one)]),
  ]) == ["b.json: the MAC address {one} is also in a.json"]
}
