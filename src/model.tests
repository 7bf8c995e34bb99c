// Compares the inventory of small, crowded villages with a plain model of README.md's rules. The
// model works on whole numbers, and calls none of the program's code.
import random
import ./dumps { Dump, Kind, Neighbor }
import ./inventory { Inventory }
import ./network { Network }
import ./samples

// A port's number is its position in the village. Subnet 0 is public, and the others are private.
data Sketch {
  number: Int,
  device: Int,
  kind: Kind,
  ssid: Text,
  subnet: Int,
  host: Int,
  heard: List<(Int, Text)>,
}

// `spots` has each device's place along a road, in meters.
data Village { spots: List<Int?>, ports: List<Sketch> }

fn draw_village(seed: u64) -> Village {
  var rng = random.new(seed), ports = List<Sketch>()
  places: List<Int?> = [0, 0, 20, 40, 90, 130, 5000, 40_000, none]
  kinds: List<Kind> = [:ethernet, :ethernet, :ap, :station, :station, :other]
  ssids = ["village", "village", "farm", ""]
  spots = List.filled_by(2 + rng.below(5), _ => places[rng.below(places.size)])
  for device in 0..spots.size {
    for _ in 0..rng.below(4) {
      ports.push(Sketch {
        number: ports.size,
        device,
        kind: kinds[rng.below(kinds.size)],
        ssid: ssids[rng.below(ssids.size)],
        subnet: rng.below(3),
        host: 1 + rng.below(3),
        heard: List.filled_by(
          rng.below(2) * rng.below(4),
          _ => (rng.below(9), copy ssids[rng.below(4)]),
        ),
      })
    }
  }

  Village { spots, ports }
}

fn Sketch.to_port(self) -> dumps.Port {
  port = dumps.Port {
    name: "{@number}",
    kind: @kind,
    mac: samples.numbered_mac(@number),
    ssid: @ssid,
    neighbors: @heard.map(((number, ssid)) => Neighbor { mac: samples.numbered_mac(number), ssid }),
  }

  samples.with_addresses(port, "{if @subnet == 0 { 8 } else { 10 }}.0.{@subnet}.{@host}/24")
}

fn Village.to_dumps(self) -> List<Dump> {
  List.filled_by(@spots.size, device => {
    ports = @ports.filter(port => port.device == device).map(port => port.to_port())
    samples.device("d{device}", @spots[device], ports)
  })
}

fn Village.apart(self, a: Int, b: Int) -> Int? { ((try @spots[a]) - (try @spots[b])).abs() }

fn Village.site(self, device: Int) -> Int {
  var members: List<Int> = [device]
  for _ in @spots {
    for other in 0..@spots.size {
      if members.any(member => @apart(member, other) is some(0..=25)) { members.push_unique(other) }
    }
  }

  members.min() else panic("it has the device")
}

fn Sketch.lists(self, other: Sketch) -> Bool { @heard.any(((number, _)) => number == other.number) }

// A port's candidates, and whether they were heard.
fn Village.candidates(self, port: Sketch) -> (List<Sketch>, Bool) {
  others = @ports.filter(other => other.device != port.device)
  if port.kind is :station {
    hubs = others.filter(hub => hub.kind is :ap and hub.ssid == port.ssid and port.ssid != "")
    heard = hubs.filter(hub => port.lists(hub) or hub.lists(port))
    if heard.size > 0 { return (heard, true) }
    return (hubs.filter(hub => (@apart(port.device, hub.device) else 0) <= 30_000), false)
  }

  if port.kind is not :ethernet { return ([], false) }
  near = others.filter(other => @apart(port.device, other.device) is some(0..=100))
  heard = near.filter(other => other.kind is :ethernet and (port.lists(other) or other.lists(port)))
  if heard.size > 0 { return (heard, true) }
  matching = near.filter(other => {
    other.kind is :ethernet | :other
      and other.subnet == port.subnet
      and other.host != port.host
      and (port.subnet == 0 or @site(port.device) == @site(other.device))
  })

  (matching, false)
}

fn Village.strangers(self, port: Sketch) -> Set<Int> {
  named =
    port.heard.filter(((_, ssid)) => port.kind is :station and ssid == port.ssid and ssid != "")
  Set.of(named.map(((number, _)) => number).filter(number => @ports.get(number)?.ssid != port.ssid))
}

// The dumped access points among a port's strangers.
fn Village.misnamed_hubs(self, port: Sketch) -> List<Sketch> {
  @ports.filter(
    hub => hub.kind is :ap and hub.device != port.device and @strangers(port).has(hub.number)
  )
}

fn Village.unknown_hubs(self, port: Sketch) -> List<Int> {
  @strangers(port).keys().filter(number => @ports.get(number)?.kind != :ap)
}

fn Village.pick(self, port: Sketch) -> Int? {
  ([only], was_heard) = @candidates(port) else return none
  has_rival = @misnamed_hubs(port).size + @unknown_hubs(port).size > 0
  if not has_rival and (was_heard or port.heard.is_empty()) { only.number } else { none }
}

fn Village.joins(self, port: Sketch, anchor: Sketch) -> Bool {
  @pick(port) == anchor.number
    and (anchor.kind is :ap or (@pick(anchor) == port.number and anchor.number < port.number))
}

fn Village.expected_links(self) -> List<Text> {
  @ports.filter_map(anchor => {
    members = @ports.filter(port => @joins(port, anchor)).map(port => "{port.number}")
    shape = if anchor.kind is :ethernet {
      "cable"
    } else if members.size > 1 {
      "hub"
    } else {
      "pair"
    }

    if members.is_empty() { none } else { "{shape} {anchor.number}: {members.join(" ")}" }
  })
}

fn inventory_of(all_dumps: [Dump]) -> Inventory { inventory.build(Network(all_dumps)) }

test "sites, links and candidates are the model's" {
  var shapes = Set<Text>(), reasons = Set<Text>()
  for seed in 0..3000 {
    village = draw_village(u64(seed))
    found = inventory_of(village.to_dumps())
    expect found.devices.map(device => device.site)
      == List.filled_by(village.spots.size, device => "site-d{village.site(device)}")
    expect found.links.map(link => {
      "{link.shape.name} {link.from.port}: {link.to.map(end => end.port).join(" ")}"
    }) == village.expected_links()

    for link in found.links { shapes.add(link.shape.name) }
    for port in village.ports {
      loose = found.ports[port.number].unconnected else continue
      reasons.add(loose.reason.name)
      if port.kind is :ap { continue }
      dumped = village.candidates(port).0 + village.misnamed_hubs(port)
      numbers = dumped.map(other => other.number) + village.unknown_hubs(port)
      expect loose.candidates.filter_map(each => each.mac)
        == numbers.map(n => samples.numbered_mac(n))
    }
  }

  // The villages are varied enough to reach every outcome.
  expect shapes.size == 3 and reasons.size == 8
}

test "each port is listed once, in the one link that it names or in none" (seed: u64) {
  village = draw_village(seed)
  found = inventory_of(village.to_dumps())
  expect found.ports.map(port => (port.device, port.name))
    == village.ports.map(port => ("d{port.device}", "{port.number}"))

  ends = found.links.flat_map(link => {
    link.to.map(end => (end.port, link.name)) + [(link.from.port, link.name)]
  })

  for port in found.ports {
    expect ends.filter(end => end.0 == port.name).map(end => end.1)
      == if port.link is some(name) { [name] } else { [] }
    expect (port.link is none) != (port.unconnected is none)
  }
}

test "each connection has more evidence than being near" (seed: u64) {
  for link in inventory_of(draw_village(seed).to_dumps()).links {
    for end in link.to {
      expect end.evidence.any(each => each.kind is not :same_site)
      expect (end.basis is :heard) == end.evidence.any(each => each.kind is :heard)
    }
  }
}

test "the order of the dumps doesn't matter" (seed: u64) {
  all_dumps = draw_village(seed).to_dumps()
  var shuffled = copy all_dumps, rng = random.new(seed)
  rng.shuffle(edit shuffled)
  expect inventory_of(shuffled).to_json() == inventory_of(all_dumps).to_json()
}
