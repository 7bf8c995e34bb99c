// Builds small networks for the tests of other modules.
import ./address
import ./dumps { Dump, Port }
import ./inventory
import ./mac { Mac }
import ./network { Network }
import ./surveys { End, Pair, Survey }

// A device that many meters along a road that runs north, or with no coordinates.
pub fn device(name: Text, meters: Int?, ports: [Port] = []) -> Dump {
  Dump {
    name,
    latitude: meters.map(north => dumps.Latitude(46.0 + F64(north) / 111_195.0)),
    longitude: meters.map(_ => dumps.Longitude(7.0)),
    ports: copy ports,
  }
}

// Ports are given MAC addresses by number, and `heard` lists the numbers of a port's neighbors.
pub fn numbered_mac(number: Int) -> Mac {
  mac.parse("02{number.zero_pad(10)}") else panic("the number has at most ten digits")
}

fn port(name: Text, kind: dumps.Kind, number: Int, heard: [Int]) -> Port {
  neighbors = heard.map(other => dumps.Neighbor { mac: numbered_mac(other) })
  Port { name, kind, mac: numbered_mac(number), neighbors }
}

pub fn ap(number: Int, ssid: Text, heard: [Int] = []) -> Port {
  Port { ..port("ap{number}", :ap, number, heard), ssid }
}

pub fn station(number: Int, ssid: Text, heard: [Int] = []) -> Port {
  Port { ..port("sta{number}", :station, number, heard), ssid }
}

// A station whose scan found these radios, each with its network name.
pub fn scanner(number: Int, own_ssid: Text, heard: [(Int, Str)]) -> Port {
  neighbors = heard.map(((other, ssid)) => dumps.Neighbor { mac: numbered_mac(other), ssid })
  Port { ..station(number, own_ssid), neighbors }
}

// The same port, with one more neighbor, which is marked as joined.
pub fn marking(plain: Port, number: Int, ssid: Text? = none) -> Port {
  mark = dumps.Neighbor { mac: numbered_mac(number), ssid, joined: true }
  Port { ..plain, neighbors: plain.neighbors + [mark] }
}

// `addresses` are separated by spaces.
pub fn ethernet(number: Int, addresses: Str = "", heard: [Int] = []) -> Port {
  with_addresses(port("eth{number}", :ethernet, number, heard), addresses)
}

pub fn bridge(number: Int, addresses: Str) -> Port {
  with_addresses(port("br{number}", :other, number, []), addresses)
}

pub fn with_addresses(plain: Port, addresses: Str) -> Port {
  Port {
    ..plain,
    addresses: addresses.words().map(word => address.parse(word) else panic("a typo")),
  }
}

// Two ports for a survey, written as "hill ap1 home sta2".
pub fn pair(names: Str, note: Text? = none) -> Pair {
  [a, a_port, b, b_port] = names.words().list() else panic("a typo")
  Pair { from: End { device: a, port: a_port }, to: End { device: b, port: b_port }, note }
}

// How much `describe` says of a link: just its ports, or a line for each connection too, or also a
// line for each piece of evidence.
pub type Detail = ports | connections | evidence

// The inventory's links, and then a line for each unconnected port.
pub fn describe(
  all_dumps: [Dump],
  survey: Survey = Survey {},
  detail: Detail = :ports,
) -> List<Text> {
  found = inventory.build(Network(all_dumps, survey: survey))
  found.links.flat_map(link => describe_link(link, detail)) + found.ports.filter_map(port => {
    loose = try port.unconnected
    names = loose.candidates.map(candidate => describe_candidate(candidate))
    "{port.device} {port.name} {loose.reason.name} [{names.join(", ")}]"
  })
}

fn describe_link(link: inventory.Link, detail: Detail) -> List<Text> {
  from = "{link.from.device} {link.from.port}"
  if detail is :ports {
    return ["{link.shape.name} {from}: {link.to.map(end => "{end.device} {end.port}").join(", ")}"]
  }

  var lines: List<Text> = ["{link.name}: {link.shape.name} from {from}, {link.ssid else "-"}"]
  for end in link.to {
    length = end.meters.map(meters => "{meters} m") else "-"
    lines.push("  {end.device} {end.port} {end.basis.name} {length}")
    if detail is :evidence {
      for each in end.evidence { lines.push("    {each.kind.name}: {each.detail}") }
    }
  }

  lines + link.undecided.map(end => "  {end.device} {end.port} undecided")
}

fn describe_candidate(candidate: inventory.Candidate) -> Text {
  if candidate.device is some(name) and candidate.port is some(port_name) {
    return "{name} {port_name}"
  }

  "{candidate.mac else panic("a hub with no dump has a MAC address")}"
}

// Describes the devices a and b, which have one port each.
pub fn two_ports(apart: Int?, first: Port, second: Port) -> List<Text> {
  describe([device("a", 0, [first]), device("b", apart, [second])])
}
