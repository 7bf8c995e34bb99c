// Compares the inventory of small, crowded villages with a plain model of README.md's rules. The
// model works on whole numbers, and calls none of the program's code.
import random
import ./choices { Doubt }
import ./evidence { Evidence }
import ./inventory { Candidate, Connection, Device, Inventory, Link, PortName, Site, Unconnected }
import ./mac { Mac }
import ./samples { numbered_mac }
import ./villages { Host, Sketch, Village, inventory_of }
import ./surveys

fn Village.apart(self, a: Int, b: Int) -> Int? { ((try @spots[a]) - (try @spots[b])).abs() }

fn Village.is_within(self, a: Int, b: Int, limit: Int) -> Bool {
  @apart(a, b) is some(meters) and meters <= limit
}

fn Village.site(self, device: Int) -> Int {
  if @surveyed.get(device) is some(name) {
    return @surveyed.keys().filter(other => @surveyed[other] == name).min()
      else panic("it's listed")
  }

  var members: List<Int> = [device]
  for _ in @spots {
    for other in 0..@spots.size {
      if @surveyed.has(other) { continue }
      if members.any(member => @is_within(member, other, @reach.site)) {
        members.push_unique(other)
      }
    }
  }

  members.min() else panic("it has the device")
}

fn Village.site_name(self, device: Int) -> Text {
  @surveyed.get(device) else "site-d{@site(device)}"
}

fn Sketch.lists(self, other: Sketch) -> Bool { @heard.any(((mac, _)) => other.mac == mac) }

fn is_heard_pair(a: Sketch, b: Sketch) -> Bool { a.lists(b) or b.lists(a) }

fn Sketch.marked_macs(self) -> List<Int> { Set.of(@marked.map(at => @heard[at].0)).keys() }

fn Sketch.marks(self, other: Sketch) -> Bool { @marked_macs().any(mac => other.mac == mac) }

fn is_marked_pair(station: Sketch, hub: Sketch) -> Bool {
  station.kind is :station and hub.kind is :ap and (station.marks(hub) or hub.marks(station))
}

// Whitespace includes the characters that have no width.
fn is_blank(ssid: Text?) -> Bool {
  name = ssid else return true
  name.chars.all(c => c.is_space() or c is '\0' | '\u{200b}'..='\u{200d}' | '\u{2060}' | '\u{feff}')
}

fn Sketch.is_on(self, ssid: Text?) -> Bool { not is_blank(@ssid) and @ssid == ssid }

// The pairs of addresses that count as a sign that two ports are linked.
fn Village.matches(self, port: Sketch, other: Sketch) -> List<(Host, Host)> {
  is_one_site = @site(port.device) == @site(other.device)
  port.hosts.flat_map(own => other.hosts.map(theirs => (own, theirs))).filter(((own, theirs)) => {
    own.subnet() == theirs.subnet()
      and own != theirs
      and match (own.range.scope, theirs.range.scope) {
        (:public, :public) => true
        (:link_local, _) | (_, :link_local) => false
        else => is_one_site
      }
  })
}

fn Village.is_struck(self, port: Sketch, other: Sketch) -> Bool {
  @struck.has((port.number, other.number)) or @struck.has((other.number, port.number))
}

// The ports of other devices that the survey doesn't strike for this one.
fn Village.others(self, port: Sketch) -> List<Sketch> {
  @ports.filter(other => other.device != port.device and not @is_struck(port, other))
}

fn Village.owners(self, mac: Int?) -> List<Sketch> { @ports.filter(port => port.mac == mac) }

fn Village.undumped_marks(self, port: Sketch) -> List<Int> {
  port.marked_macs().filter(mac => @owners(mac).is_empty())
}

type Source = marks | neighbors | settings

// A port's candidates: those that it could join, the dumped ones that it can't, and the MAC
// addresses of unknown hubs. `source` says what the first were found by.
data Prospects {
  source: Source,
  joinable: List<Sketch> = [],
  rivals: List<Sketch> = [],
  unknown: List<Int> = [],
}

fn Prospects.dumped(self) -> List<Sketch> { @joinable + @rivals }

fn Prospects.size(self) -> Int { @joinable.size + @rivals.size + @unknown.size }

fn Village.prospects(self, port: Sketch) -> Prospects {
  if port.kind is :ethernet { return @by_cable(port) }
  if port.kind is not :station { return Prospects { source: :settings } }
  marked = @by_marks(port)
  if marked.size() > 0 { marked } else { @by_scan(port) }
}

// Some access point has this MAC address and the station's network name.
fn Village.has_hub_for(self, station: Sketch, mac: Int?) -> Bool {
  @owners(mac).any(hub => hub.kind is :ap and station.is_on(hub.ssid))
}

fn Village.by_marks(self, station: Sketch) -> Prospects {
  others = @others(station)
  rivals = others.filter(other => {
    if other.kind is :ap {
      (other.marks(station) and not station.is_on(other.ssid))
        or (station.marks(other) and not @has_hub_for(station, other.mac))
    } else {
      station.marks(other) and @owners(other.mac).all(owner => owner.kind is not :ap)
    }
  })

  Prospects {
    source: :marks,
    joinable: others.filter(hub => is_marked_pair(station, hub) and station.is_on(hub.ssid)),
    rivals,
    unknown: @undumped_marks(station),
  }
}

// The MAC addresses that a station hears under its own network name, or that nothing gives a name.
fn Village.suspects(self, station: Sketch) -> List<Int> {
  if is_blank(station.ssid) { return [] }
  suspected = station.heard.filter(((mac, ssid)) => {
    owners = @owners(mac)
    is_open = owners.is_empty() or owners.any(owner => owner.kind is :ap and is_blank(owner.ssid))
    station.is_on(ssid) or (is_blank(ssid) and is_open)
  })

  Set.of(suspected.map(((mac, _)) => mac)).keys()
}

fn Village.by_scan(self, station: Sketch) -> Prospects {
  hubs = @others(station).filter(hub => hub.kind is :ap)
  suspects = @suspects(station)
  rivals = hubs.filter(hub => {
    suspects.any(mac => hub.mac == mac) and not @has_hub_for(station, hub.mac)
  })

  unknown = suspects.filter(mac => {
    owners = @owners(mac)
    is_struck = owners.size > 0 and owners.all(owner => @is_struck(station, owner))
    not is_struck and not owners.any(owner => owner.kind is :ap or owner.ssid == station.ssid)
  })

  named = hubs.filter(hub => station.is_on(hub.ssid))
  heard = named.filter(hub => is_heard_pair(station, hub))
  if heard.size > 0 {
    return Prospects { source: :neighbors, joinable: heard, rivals, unknown }
  }

  in_range = named.filter(hub => (@apart(station.device, hub.device) else 0) <= @reach.radio)
  Prospects { source: :settings, joinable: in_range, rivals, unknown }
}

fn Village.by_cable(self, port: Sketch) -> Prospects {
  if @spots[port.device] is none { return Prospects { source: :settings } }
  wired = @others(port).filter(other => other.kind is :ethernet | :other)
  near = wired.filter(other => @is_within(port.device, other.device, @reach.cable))
  heard = near.filter(other => other.kind is :ethernet and is_heard_pair(port, other))
  joinable = if heard.size > 0 {
    heard
  } else {
    near.filter(other => @matches(port, other).size > 0)
  }

  bridges = near.filter(bridge => {
    bridge.kind is :other
      and is_heard_pair(port, bridge)
      and joinable.all(other => other.device != bridge.device)
  })

  unplaced = wired.filter(other => @spots[other.device] is none and is_heard_pair(port, other))
  Prospects {
    source: if heard.size > 0 { :neighbors } else { :settings },
    joinable,
    rivals: bridges + unplaced,
  }
}

fn Village.confirms(self, port: Sketch, other: Sketch) -> Bool {
  @confirmed.has((port.number, other.number)) or @confirmed.has((other.number, port.number))
}

// What the dumps make a port sure of. An end of a confirmed link joins nothing else.
fn Village.pick(self, port: Sketch) -> Int? {
  if @is_confirmed(port) { return none }
  found = @prospects(port)
  hears_others = found.source is :settings and port.heard.size > 0
  if found.size() > 1 or hears_others { none } else { found.joinable.first()?.number }
}

fn Village.would_cable(self, port: Sketch, other: Sketch) -> Bool {
  @pick(port) == other.number and @pick(other) == port.number
}

// The network names of a device's radios.
fn Village.networks(self, device: Int) -> List<Text?> {
  radios = @ports.filter(port => port.device == device and port.kind is :ap | :station)
  radios.map(radio => radio.ssid).filter(ssid => not is_blank(ssid))
}

fn Village.may_be_radio(self, port: Sketch, other: Sketch) -> Bool {
  @site(port.device) != @site(other.device)
    and @networks(port.device).any(ssid => @networks(other.device).has(ssid))
}

fn Village.joins(self, port: Sketch, anchor: Sketch) -> Bool {
  if @confirms(port, anchor) {
    return anchor.kind is :ap or (anchor.kind is :ethernet and anchor.number < port.number)
  }

  if anchor.kind is :ap { return @pick(port) == anchor.number }
  anchor.number < port.number and @would_cable(port, anchor) and not @may_be_radio(port, anchor)
}

fn Village.members(self, anchor: Sketch) -> List<Sketch> {
  @ports.filter(port => @joins(port, anchor))
}

fn Village.anchors(self) -> List<Sketch> { @ports.filter(port => @members(port).size > 0) }

fn Village.link_name(self, port: Sketch) -> Text? {
  at = try @anchors().find_where(anchor => anchor == port or @joins(port, anchor))
  "link-{at + 1}"
}

fn Village.undecided(self, hub: Sketch) -> List<Sketch> {
  if hub.kind is not :ap { return [] }
  @ports.filter(
    port => port.kind is :station
      and not @is_confirmed(port)
      and @pick(port) is none
      and @prospects(port).dumped().has(hub)
  )
}

// The rows of README.md's table, for a port that's in no link.
fn Village.reason(self, port: Sketch) -> Doubt {
  if @undecided(port).size > 0 { return :no_sure_station }
  found = @prospects(port)
  if found.joinable.any(other => @would_cable(port, other) and @may_be_radio(port, other)) {
    return :may_be_radio
  }

  // Marked ports that can't be joined count as one if they share an address.
  addresses = Set.of(found.rivals.map(other => other.mac))
  rivals = if found.source is :marks { addresses.size } else { found.rivals.size }
  match (found.joinable.size, rivals, found.unknown.size) {
    (0, 0, 0) => :no_candidate
    (0, 0, 1) => :hub_has_no_dump
    (0, 1, 0) => if found.rivals[0].kind is :ap { :hub_name_differs } else { :not_mutual }
    (1, 0, 0) => if @pick(port) is none { :hears_others } else { :not_mutual }
    else => if port.kind is :station { :several_hubs } else { :several_ports }
  }
}

fn Sketch.name(self) -> PortName { PortName { device: "d{@device}", port: "{@number}" } }

fn Sketch.label(self) -> Text { "d{@device} {@number}" }

fn Sketch.hardware(self) -> Mac? { @mac.map(number => numbered_mac(number)) }

fn Village.unconnected(self, port: Sketch) -> Unconnected {
  found = @prospects(port)
  dumped = (found.dumped() + @undecided(port)).map(other => Candidate {
    device: other.name().device,
    port: other.name().port,
    mac: other.hardware(),
  })

  unknown = found.unknown.map(number => Candidate { mac: numbered_mac(number) })
  Unconnected { reason: @reason(port), candidates: dumped + unknown }
}

// All that's true of two linked ports, and counts as evidence.
fn Village.facts(self, anchor: Sketch, port: Sketch) -> List<Evidence> {
  var facts = List<Evidence>()
  for ends, note in @confirmed {
    if ends != (port.number, anchor.number) and ends != (anchor.number, port.number) { continue }
    detail: Text = if note is some(text) and text.trim() != "" {
      text
    } else {
      "confirmed by the survey"
    }

    facts.push(Evidence { kind: :surveyed, detail })
  }

  if is_marked_pair(port, anchor) {
    facts.push(Evidence { kind: :joined, detail: "{port.label()} has joined {anchor.label()}" })
  }

  for (listener, speaker) in [(anchor, port), (port, anchor)] {
    if listener.lists(speaker) {
      facts.push(Evidence { kind: :heard, detail: "{listener.label()} hears {speaker.label()}" })
    }
  }

  if port.kind is :station and port.ssid is some(ssid) and anchor.is_on(ssid) {
    facts.push(Evidence { kind: :same_ssid, detail: "both are on the network {ssid}" })
  }

  for (own, theirs) in @matches(anchor, port) {
    detail = "{own.text()} and {theirs.text()} are on {own.subnet()}"
    facts.push_unique(Evidence { kind: :same_subnet, detail })
  }

  if @site(anchor.device) == @site(port.device) {
    facts.push(Evidence { kind: :same_site, detail: "both are at {@site_name(port.device)}" })
  }

  facts
}

fn Village.link(self, anchor: Sketch) -> Link {
  members = @members(anchor)
  is_hub = members.size > 1 or @undumped_marks(anchor).size > 0
  Link {
    name: @link_name(anchor) else panic("it's an anchor"),
    shape: if anchor.kind is :ethernet { :cable } else if is_hub { :hub } else { :pair },
    ssid: if anchor.kind is :ap { anchor.ssid } else { none },
    from: anchor.name(),
    to: members.map(port => Connection {
      device: port.name().device,
      port: port.name().port,
      basis: if @confirms(port, anchor) {
        :surveyed
      } else if is_marked_pair(port, anchor) {
        :joined
      } else if is_heard_pair(port, anchor) {
        :heard
      } else {
        :guessed
      },
      meters: @apart(port.device, anchor.device),
      evidence: @facts(anchor, port),
    }),
    undecided: @undecided(anchor).map(station => station.name()),
  }
}

fn expect_sites(village: Village, found: Inventory) {
  all_dumps = village.to_dumps()
  numbers = List.filled_by(all_dumps.size, device => device)
  expect found.devices == numbers.map(device => Device {
    name: "d{device}",
    site: village.site_name(device),
    model: none,
    latitude: all_dumps[device].latitude,
    longitude: all_dumps[device].longitude,
  })

  expect found.sites == numbers.filter(device => village.site(device) == device).map(first => {
    members = numbers.filter(device => village.site(device) == first)
    placed = members.first_where(device => village.spots[device] is not none) else first
    Site {
      name: village.site_name(first),
      latitude: all_dumps[placed].latitude,
      longitude: all_dumps[placed].longitude,
      devices: members.map(device => "d{device}"),
    }
  })
}

fn expect_ports(village: Village, found: Inventory) {
  expect found.ports.size == village.ports.size
  for port in village.ports {
    exported = found.ports[port.number]
    expect (exported.kind, exported.mac, exported.ssid) == (port.kind, port.hardware(), port.ssid)
    expect exported.addresses.map(each => "{each}") == port.hosts.map(host => host.with_length())
    expect exported.link == village.link_name(port)
    expect exported.unconnected
      == if exported.link is none { village.unconnected(port) } else { none }
  }
}

// Each connection's basis and shape, each kind of evidence, and each unconnected port's reason.
fn outcomes(found: Inventory) -> List<Text> {
  connections = found.links.flat_map(link => link.to.flat_map(end => {
    ["{end.basis.name} {link.shape.name}"] + end.evidence.map(each => "{each.kind.name} evidence")
  }))

  connections + found.ports.filter_map(port => port.unconnected.map(loose => "{loose.reason.name}"))
}

const plain_outcomes: List<Text> = [
  "heard cable",
  "heard pair",
  "heard hub",
  "guessed cable",
  "guessed pair",
  "guessed hub",
  "heard evidence",
  "same_ssid evidence",
  "same_subnet evidence",
  "same_site evidence",
] + Doubt.all.map(reason => "{reason.name}")

const surveyed_outcomes: List<Text> = [
  "surveyed cable", "surveyed pair", "surveyed hub", "surveyed evidence",
]

// No cable's basis is `joined`.
const marked_outcomes: List<Text> = ["joined pair", "joined hub", "joined evidence"]

// Compares this many villages with the model. They have to reach each of the `expected` outcomes
// often, and no other.
fn compare_villages(count: Int, draw: fn(u64) -> Village, expected: [Text]) {
  var counts = Map<Text, Int>()
  for seed in 0..count {
    village = draw(u64(seed))
    found = inventory_of(village)
    expect_sites(village, found)
    expect_ports(village, found)
    expect found.links == village.anchors().map(anchor => village.link(anchor))
    for outcome in outcomes(found) { counts.increment(outcome) }
  }

  expect counts.keys().sorted() == expected.sorted()
  expect counts.filter((_, times) => times < 20).is_empty()
}

test "the whole inventory is the model's" {
  set_time_limit(120s)
  compare_villages(5000, villages.draw, plain_outcomes)
}

test "the whole inventory of a surveyed village is the model's" {
  set_time_limit(120s)
  compare_villages(8000, villages.draw_surveyed, plain_outcomes + surveyed_outcomes)
}

test "the whole inventory of a village with marks is the model's" {
  set_time_limit(120s)
  compare_villages(8000, villages.draw_marked, plain_outcomes + surveyed_outcomes + marked_outcomes)
}

test "any pairs at all are refused just when they break a rule, and otherwise obeyed" {
  var accepted = 0
  for seed in 0..4000 {
    var village = villages.draw(u64(seed)), rng = random.new(~u64(seed))
    ports = copy village.ports
    if ports.is_empty() { continue }
    for _ in 0..rng.below(4) {
      ends = (rng.below(ports.size), rng.below(ports.size))
      if rng.below(3) == 0 { village.struck.push(ends) } else { village.confirmed[ends] = none }
    }

    given = (village.confirmed.keys() + village.struck).map(((a, b)) => (min(a, b), max(a, b)))
    is_good = Set.of(given).size == given.size
      and given.all(((a, b)) => ports[a].device != ports[b].device)
      and village.confirmed.all(((a, b), _) => {
        ["{ports[a].kind.name}", "{ports[b].kind.name}"].sorted().join(" ") is "ap station"
          | "ethernet ethernet"
      })
      and ports.all(
        port => port.kind is :ap or ports.count(other => village.confirms(port, other)) <= 1
      )

    if is_good {
      expect inventory_of(village).links == village.anchors().map(anchor => village.link(anchor))
      if not village.confirmed.is_empty() { accepted += 1 }
    } else {
      expect inventory_of(village) fails surveys.BadSurvey { .. }
    }
  }

  expect accepted > 50
}
