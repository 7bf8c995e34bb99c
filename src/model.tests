// Compares the inventory of small, crowded villages with a plain model of README.md's rules. The
// model works on whole numbers, and calls none of the program's code.
import random
import ./inventory { Inventory }
import ./network { Network }
import ./samples
import ./villages { Host, Sketch, Village }

fn Village.apart(self, a: Int, b: Int) -> Int? { ((try @spots[a]) - (try @spots[b])).abs() }

fn Village.is_within(self, a: Int, b: Int, limit: Int) -> Bool {
  @apart(a, b) is some(meters) and meters <= limit
}

fn Village.site(self, device: Int) -> Int {
  var members: List<Int> = [device]
  for _ in @spots {
    for other in 0..@spots.size {
      if members.any(member => @is_within(member, other, @reach.site)) {
        members.push_unique(other)
      }
    }
  }

  members.min() else panic("it has the device")
}

fn Sketch.lists(self, other: Sketch) -> Bool { @heard.any(((mac, _)) => other.mac == mac) }

fn Sketch.is_on(self, ssid: Text?) -> Bool { @ssid is some("village" | "farm") and @ssid == ssid }

// The pairs of addresses that count as a sign that two ports are linked.
fn Village.matches(self, port: Sketch, other: Sketch) -> List<(Host, Host)> {
  is_one_site = @site(port.device) == @site(other.device)
  port.hosts.flat_map(own => other.hosts.map(theirs => (own, theirs))).filter(((own, theirs)) => {
    own.subnet() == theirs.subnet()
      and own != theirs
      and match (own.range.scope, theirs.range.scope) {
        (:public, :public) => true
        (:link_local, _) | (_, :link_local) => false
        else => is_one_site
      }
  })
}

// The ports that a port has its best leads to, and whether they were heard.
fn Village.leads(self, port: Sketch) -> (List<Sketch>, Bool) {
  others = @ports.filter(other => other.device != port.device)
  if port.kind is :station {
    hubs = others.filter(hub => hub.kind is :ap and port.is_on(hub.ssid))
    heard = hubs.filter(hub => port.lists(hub) or hub.lists(port))
    if heard.size > 0 { return (heard, true) }
    return (hubs.filter(hub => (@apart(port.device, hub.device) else 0) <= @reach.radio), false)
  }

  if port.kind is not :ethernet { return ([], false) }
  near = others.filter(other => @is_within(port.device, other.device, @reach.cable))
  heard = near.filter(other => other.kind is :ethernet and (port.lists(other) or other.lists(port)))
  if heard.size > 0 { return (heard, true) }
  (near.filter(other => other.kind is :ethernet | :other and @matches(port, other).size > 0), false)
}

// The MAC addresses that a station hears under its own network name.
fn Sketch.heard_by_name(self) -> List<Int> {
  named = @heard.filter(((_, ssid)) => @kind is :station and @is_on(ssid))
  Set.of(named.map(((mac, _)) => mac)).keys()
}

fn Village.misnamed_hubs(self, port: Sketch) -> List<Sketch> {
  hubs = @ports.filter(hub => hub.kind is :ap and hub.device != port.device)
  hubs.filter(hub => {
    port.heard_by_name().any(mac => hub.mac == mac)
      and not hubs.any(twin => twin.mac == hub.mac and twin.ssid == port.ssid)
  })
}

fn Village.unknown_hubs(self, port: Sketch) -> List<Int> {
  known = @ports.filter(other => other.kind is :ap or other.ssid == port.ssid)
  port.heard_by_name().filter(mac => not known.any(other => other.mac == mac))
}

fn Village.pick(self, port: Sketch) -> Int? {
  ([only], was_heard) = @leads(port) else return none
  has_rival = @misnamed_hubs(port).size + @unknown_hubs(port).size > 0
  if not has_rival and (was_heard or port.heard.is_empty()) { only.number } else { none }
}

fn Village.joins(self, port: Sketch, anchor: Sketch) -> Bool {
  @pick(port) == anchor.number
    and (anchor.kind is :ap or (@pick(anchor) == port.number and anchor.number < port.number))
}

fn Village.expected_links(self) -> List<Text> {
  @ports.filter_map(anchor => {
    members = @ports.filter(port => @joins(port, anchor)).map(port => "{port.number}")
    shape = if anchor.kind is :ethernet {
      "cable"
    } else if members.size > 1 {
      "hub"
    } else {
      "pair"
    }

    if members.is_empty() { none } else { "{shape} {anchor.number}: {members.join(" ")}" }
  })
}

fn inventory_of(village: Village) -> Inventory {
  inventory.build(Network(village.to_dumps(), village.reach))
}

test "sites, links and candidates are the model's" {
  var shapes = Set<Text>(), reasons = Set<Text>()
  for seed in 0..3000 {
    village = villages.draw(u64(seed))
    found = inventory_of(village)
    expect found.devices.map(device => device.site)
      == List.filled_by(village.spots.size, device => "site-d{village.site(device)}")
    expect found.links.map(link => {
      "{link.shape.name} {link.from.port}: {link.to.map(end => end.port).join(" ")}"
    }) == village.expected_links()

    for link in found.links { shapes.add(link.shape.name) }
    for port in village.ports {
      loose = found.ports[port.number].unconnected else continue
      reasons.add(loose.reason.name)
      if port.kind is :ap { continue }
      dumped = village.leads(port).0 + village.misnamed_hubs(port)
      numbers = dumped.filter_map(other => other.mac) + village.unknown_hubs(port)
      expect loose.candidates.filter_map(each => each.mac)
        == numbers.map(n => samples.numbered_mac(n))
    }
  }

  // The villages are varied enough to reach every outcome.
  expect shapes.size == 3 and reasons.size == 8
}

test "each port is listed once, in the one link that it names or in none" (seed: u64) {
  village = villages.draw(seed)
  found = inventory_of(village)
  expect found.ports.map(port => (port.device, port.name))
    == village.ports.map(port => ("d{port.device}", "{port.number}"))

  ends = found.links.flat_map(link => {
    link.to.map(end => (end.port, link.name)) + [(link.from.port, link.name)]
  })

  for port in found.ports {
    expect ends.filter(end => end.0 == port.name).map(end => end.1)
      == if port.link is some(name) { [name] } else { [] }
    expect (port.link is none) != (port.unconnected is none)
  }
}

test "each connection has more evidence than being near" (seed: u64) {
  for link in inventory_of(villages.draw(seed)).links {
    for end in link.to {
      expect end.evidence.any(each => each.kind is not :same_site)
      expect (end.basis is :heard) == end.evidence.any(each => each.kind is :heard)
    }
  }
}

test "the order of the dumps doesn't matter" (seed: u64) {
  village = villages.draw(seed)
  var shuffled = village.to_dumps(), rng = random.new(seed)
  rng.shuffle(edit shuffled)
  expect inventory.build(Network(shuffled, village.reach)).to_json()
    == inventory_of(village).to_json()
}
