// Compares the inventory of small, crowded villages with a plain model of README.md's rules. The
// model works on whole numbers, and calls none of the program's code.
import random
import ./choices { Doubt }
import ./evidence { Evidence }
import ./inventory { Candidate, Connection, Device, Inventory, Link, PortName, Site, Unconnected }
import ./mac { Mac }
import ./samples { numbered_mac }
import ./villages { Host, Sketch, Village, inventory_of }
import ./surveys

fn Village.apart(self, a: Int, b: Int) -> Int? { ((try @spots[a]) - (try @spots[b])).abs() }

fn Village.is_within(self, a: Int, b: Int, limit: Int) -> Bool {
  @apart(a, b) is some(meters) and meters <= limit
}

fn Village.site(self, device: Int) -> Int {
  if @surveyed.get(device) is some(name) {
    return @surveyed.keys().filter(other => @surveyed[other] == name).min()
      else panic("it's listed")
  }

  var members: List<Int> = [device]
  for _ in @spots {
    for other in 0..@spots.size {
      if @surveyed.has(other) { continue }
      if members.any(member => @is_within(member, other, @reach.site)) {
        members.push_unique(other)
      }
    }
  }

  members.min() else panic("it has the device")
}

fn Village.site_name(self, device: Int) -> Text {
  @surveyed.get(device) else "site-d{@site(device)}"
}

fn Sketch.lists(self, other: Sketch) -> Bool { @heard.any(((mac, _)) => other.mac == mac) }

fn Sketch.marked_macs(self) -> List<Int> { Set.of(@marked.map(at => @heard[at].0)).keys() }

fn Sketch.marks(self, other: Sketch) -> Bool { @marked_macs().any(mac => other.mac == mac) }

fn is_marked_pair(station: Sketch, hub: Sketch) -> Bool {
  station.kind is :station and hub.kind is :ap and (station.marks(hub) or hub.marks(station))
}

fn is_blank(ssid: Text?) -> Bool { ssid is not some("village" | "farm" | "\0farm") }

fn Sketch.is_on(self, ssid: Text?) -> Bool { not is_blank(@ssid) and @ssid == ssid }

// The pairs of addresses that count as a sign that two ports are linked.
fn Village.matches(self, port: Sketch, other: Sketch) -> List<(Host, Host)> {
  is_one_site = @site(port.device) == @site(other.device)
  port.hosts.flat_map(own => other.hosts.map(theirs => (own, theirs))).filter(((own, theirs)) => {
    own.subnet() == theirs.subnet()
      and own != theirs
      and match (own.range.scope, theirs.range.scope) {
        (:public, :public) => true
        (:link_local, _) | (_, :link_local) => false
        else => is_one_site
      }
  })
}

fn Village.is_struck(self, port: Sketch, other: Sketch) -> Bool {
  @struck.has((port.number, other.number)) or @struck.has((other.number, port.number))
}

// The ports that the survey doesn't strike for this one.
fn Village.left(self, port: Sketch) -> List<Sketch> {
  @ports.filter(other => not @is_struck(port, other))
}

// The access points that a station has joined, by its own marks or theirs.
fn Village.joined_hubs(self, port: Sketch) -> List<Sketch> {
  @left(port)
    .filter(hub => is_marked_pair(port, hub) and hub.device != port.device and port.is_on(hub.ssid))
}

// The addresses that a station marks, and no dump has.
fn Village.marked_unknowns(self, port: Sketch) -> List<Int> {
  if port.kind is not :station { return [] }
  port.marked_macs().filter(mac => @ports.all(other => other.mac != mac))
}

// Other devices' access points that a station marks, if none of their address has its network name.
fn Village.marked_misnamed(self, port: Sketch) -> List<Sketch> {
  if port.kind is not :station { return [] }
  hubs = @ports.filter(hub => hub.kind is :ap and hub.device != port.device and port.marks(hub))
  hubs.filter(hub => {
    not @is_struck(port, hub)
      and not hubs.any(twin => twin.mac == hub.mac and port.is_on(twin.ssid))
  })
}

// The marked ports that a station can't join, in the inventory's order. Besides the misnamed access
// points that it marks, they're those that mark it, and the ports of a marked address that no
// access point has.
fn Village.marked_unjoinable(self, port: Sketch) -> List<Sketch> {
  if port.kind is not :station { return [] }
  hubs = @ports.filter(hub => hub.kind is :ap)
  @left(port).filter(other => other.device != port.device).filter(other => {
    @marked_misnamed(port).has(other)
      or (other.kind is :ap and other.marks(port) and not port.is_on(other.ssid))
      or (port.marks(other) and hubs.all(hub => hub.mac != other.mac))
  })
}

fn Village.goes_by_marks(self, port: Sketch) -> Bool {
  @joined_hubs(port).size + @marked_unknowns(port).size + @marked_unjoinable(port).size > 0
}

// The ports that a port has its best leads to, and whether they were heard.
fn Village.leads(self, port: Sketch) -> (List<Sketch>, Bool) {
  if @goes_by_marks(port) { return (@joined_hubs(port), true) }
  others = @left(port).filter(other => other.device != port.device)
  if port.kind is :station {
    hubs = others.filter(hub => hub.kind is :ap and port.is_on(hub.ssid))
    heard = hubs.filter(hub => port.lists(hub) or hub.lists(port))
    if heard.size > 0 { return (heard, true) }
    return (hubs.filter(hub => (@apart(port.device, hub.device) else 0) <= @reach.radio), false)
  }

  if port.kind is not :ethernet { return ([], false) }
  near = others.filter(other => @is_within(port.device, other.device, @reach.cable))
  heard = near.filter(other => other.kind is :ethernet and (port.lists(other) or other.lists(port)))
  if heard.size > 0 { return (heard, true) }
  (near.filter(other => other.kind is :ethernet | :other and @matches(port, other).size > 0), false)
}

// The MAC addresses that a station hears under its own network name, or that nothing gives a name.
fn Village.suspects(self, port: Sketch) -> List<Int> {
  if port.kind is not :station or is_blank(port.ssid) { return [] }
  suspected = port.heard.filter(((mac, ssid)) => {
    owners = @ports.filter(owner => owner.mac == mac)
    is_open = owners.is_empty() or owners.any(owner => owner.kind is :ap and is_blank(owner.ssid))
    port.is_on(ssid) or (is_blank(ssid) and is_open)
  })

  Set.of(suspected.map(((mac, _)) => mac)).keys()
}

// A station's dumped candidates that it can't join. With no mark, they're the misnamed hubs.
fn Village.unjoinable(self, port: Sketch) -> List<Sketch> {
  if @goes_by_marks(port) { return @marked_unjoinable(port) }
  hubs = @ports.filter(hub => hub.kind is :ap and hub.device != port.device)
  hubs.filter(hub => {
    @suspects(port).any(mac => hub.mac == mac)
      and not @is_struck(port, hub)
      and not hubs.any(twin => twin.mac == hub.mac and twin.ssid == port.ssid)
  })
}

fn Village.unknown_hubs(self, port: Sketch) -> List<Int> {
  if @goes_by_marks(port) { return @marked_unknowns(port) }
  known = @ports.filter(other => other.kind is :ap or other.ssid == port.ssid)
  @suspects(port).filter(mac => {
    is_struck =
      @ports.any(other => other.mac == mac) and not @left(port).any(other => other.mac == mac)
    not is_struck and not known.any(other => other.mac == mac)
  })
}

fn Village.rival_bridges(self, port: Sketch) -> List<Sketch> {
  if port.kind is not :ethernet { return [] }
  explained = @leads(port).0.map(other => other.device) + [port.device]
  @left(port).filter(bridge => {
    bridge.kind is :other
      and (port.lists(bridge) or bridge.lists(port))
      and @is_within(port.device, bridge.device, @reach.cable)
      and not explained.has(bridge.device)
  })
}

fn Village.unplaced_rivals(self, port: Sketch) -> List<Sketch> {
  if port.kind is not :ethernet or @spots[port.device] is none { return [] }
  @left(port).filter(other => {
    other.kind is :ethernet | :other
      and @spots[other.device] is none
      and (port.lists(other) or other.lists(port))
  })
}

fn Village.confirms(self, port: Sketch, other: Sketch) -> Bool {
  @confirmed.has((port.number, other.number)) or @confirmed.has((other.number, port.number))
}

// What the dumps make a port sure of. An end of a confirmed link joins nothing else.
fn Village.pick(self, port: Sketch) -> Int? {
  if @is_confirmed(port) { return none }
  ([only], was_heard) = @leads(port) else return none
  has_rival = @candidates(port).size + @unknown_hubs(port).size > 1
  if not has_rival and (was_heard or port.heard.is_empty()) { only.number } else { none }
}

fn Village.would_cable(self, port: Sketch, other: Sketch) -> Bool {
  @pick(port) == other.number and @pick(other) == port.number
}

// The network names of a device's radios.
fn Village.networks(self, device: Int) -> List<Text?> {
  radios = @ports.filter(port => port.device == device and port.kind is :ap | :station)
  radios.map(radio => radio.ssid).filter(ssid => not is_blank(ssid))
}

fn Village.may_be_radio(self, port: Sketch, other: Sketch) -> Bool {
  @site(port.device) != @site(other.device)
    and @networks(port.device).any(ssid => @networks(other.device).has(ssid))
}

fn Village.joins(self, port: Sketch, anchor: Sketch) -> Bool {
  if @confirms(port, anchor) {
    return anchor.kind is :ap or (anchor.kind is :ethernet and anchor.number < port.number)
  }

  if anchor.kind is :ap { return @pick(port) == anchor.number }
  anchor.number < port.number and @would_cable(port, anchor) and not @may_be_radio(port, anchor)
}

fn Village.members(self, anchor: Sketch) -> List<Sketch> {
  @ports.filter(port => @joins(port, anchor))
}

fn Village.anchors(self) -> List<Sketch> { @ports.filter(port => @members(port).size > 0) }

fn Village.link_name(self, port: Sketch) -> Text? {
  at = try @anchors().find_where(anchor => anchor == port or @joins(port, anchor))
  "link-{at + 1}"
}

fn Village.candidates(self, port: Sketch) -> List<Sketch> {
  @leads(port).0 + @unjoinable(port) + @rival_bridges(port) + @unplaced_rivals(port)
}

fn Village.undecided(self, hub: Sketch) -> List<Sketch> {
  if hub.kind is not :ap { return [] }
  @ports.filter(
    port => port.kind is :station
      and not @is_confirmed(port)
      and @pick(port) is none
      and @candidates(port).has(hub)
  )
}

// The rows of README.md's table, for a port that's in no link.
fn Village.reason(self, port: Sketch) -> Doubt {
  if @undecided(port).size > 0 { return :no_sure_station }
  (matched, was_heard) = @leads(port)
  if matched.any(other => @would_cable(port, other) and @may_be_radio(port, other)) {
    return :may_be_radio
  }

  rivals = @rival_bridges(port).size + @unplaced_rivals(port).size

  // Marked ports that can't be joined count as one if they share an address.
  unjoinable = @unjoinable(port)
  count = if @goes_by_marks(port) {
    Set.of(unjoinable.map(other => other.mac)).size
  } else {
    unjoinable.size
  }

  match (matched.size, count, @unknown_hubs(port).size, rivals) {
    (0, 0, 0, 0) => :no_candidate
    (0, 0, 0, 1) => :not_mutual
    (0, 0, 1, 0) => :hub_has_no_dump
    (0, 1, 0, 0) => if unjoinable[0].kind is :ap { :hub_name_differs } else { :not_mutual }
    (1, 0, 0, 0) => if was_heard or port.heard.is_empty() { :not_mutual } else { :hears_others }
    else => if port.kind is :station { :several_hubs } else { :several_ports }
  }
}

fn Sketch.name(self) -> PortName { PortName { device: "d{@device}", port: "{@number}" } }

fn Sketch.label(self) -> Text { "d{@device} {@number}" }

fn Sketch.hardware(self) -> Mac? { @mac.map(number => numbered_mac(number)) }

fn Village.unconnected(self, port: Sketch) -> Unconnected {
  dumped = (@candidates(port) + @undecided(port)).map(other => Candidate {
    device: other.name().device,
    port: other.name().port,
    mac: other.hardware(),
  })

  unknown = @unknown_hubs(port).map(number => Candidate { mac: numbered_mac(number) })
  Unconnected { reason: @reason(port), candidates: dumped + unknown }
}

// All that's true of two linked ports, and counts as evidence.
fn Village.facts(self, anchor: Sketch, port: Sketch) -> List<Evidence> {
  var facts = List<Evidence>()
  for ends, note in @confirmed {
    if ends != (port.number, anchor.number) and ends != (anchor.number, port.number) { continue }
    detail: Text = if note is some(text) and text.trim() != "" {
      text
    } else {
      "confirmed by the survey"
    }

    facts.push(Evidence { kind: :surveyed, detail })
  }

  if is_marked_pair(port, anchor) {
    facts.push(Evidence { kind: :joined, detail: "{port.label()} has joined {anchor.label()}" })
  }

  for (listener, speaker) in [(anchor, port), (port, anchor)] {
    if listener.lists(speaker) {
      facts.push(Evidence { kind: :heard, detail: "{listener.label()} hears {speaker.label()}" })
    }
  }

  if port.kind is :station and port.ssid is some(ssid) and anchor.is_on(ssid) {
    facts.push(Evidence { kind: :same_ssid, detail: "both are on the network {ssid}" })
  }

  for (own, theirs) in @matches(anchor, port) {
    detail = "{own.text()} and {theirs.text()} are on {own.subnet()}"
    facts.push_unique(Evidence { kind: :same_subnet, detail })
  }

  if @site(anchor.device) == @site(port.device) {
    facts.push(Evidence { kind: :same_site, detail: "both are at {@site_name(port.device)}" })
  }

  facts
}

fn Village.link(self, anchor: Sketch) -> Link {
  members = @members(anchor)
  undumped = anchor.marked_macs().filter(mac => @ports.all(port => port.mac != mac))
  is_hub = members.size > 1 or undumped.size > 0
  Link {
    name: @link_name(anchor) else panic("it's an anchor"),
    shape: if anchor.kind is :ethernet { :cable } else if is_hub { :hub } else { :pair },
    ssid: if anchor.kind is :ap { anchor.ssid } else { none },
    from: anchor.name(),
    to: members.map(port => Connection {
      device: port.name().device,
      port: port.name().port,
      basis: if @confirms(port, anchor) {
        :surveyed
      } else if is_marked_pair(port, anchor) {
        :joined
      } else if port.lists(anchor) or anchor.lists(port) {
        :heard
      } else {
        :guessed
      },
      meters: @apart(port.device, anchor.device),
      evidence: @facts(anchor, port),
    }),
    undecided: @undecided(anchor).map(station => station.name()),
  }
}

fn expect_sites(village: Village, found: Inventory) {
  all_dumps = village.to_dumps()
  numbers = List.filled_by(all_dumps.size, device => device)
  expect found.devices == numbers.map(device => Device {
    name: "d{device}",
    site: village.site_name(device),
    model: none,
    latitude: all_dumps[device].latitude,
    longitude: all_dumps[device].longitude,
  })

  expect found.sites == numbers.filter(device => village.site(device) == device).map(first => {
    members = numbers.filter(device => village.site(device) == first)
    placed = members.first_where(device => village.spots[device] is not none) else first
    Site {
      name: village.site_name(first),
      latitude: all_dumps[placed].latitude,
      longitude: all_dumps[placed].longitude,
      devices: members.map(device => "d{device}"),
    }
  })
}

fn expect_ports(village: Village, found: Inventory) {
  expect found.ports.size == village.ports.size
  for port in village.ports {
    exported = found.ports[port.number]
    expect (exported.kind, exported.mac, exported.ssid) == (port.kind, port.hardware(), port.ssid)
    expect exported.addresses.map(each => "{each}") == port.hosts.map(host => host.with_length())
    expect exported.link == village.link_name(port)
    expect exported.unconnected
      == if exported.link is none { village.unconnected(port) } else { none }
  }
}

fn outcomes(found: Inventory) -> List<Text> {
  connections = found.links.flat_map(link => link.to.flat_map(end => {
    ["{end.basis.name} {link.shape.name}"] + end.evidence.map(each => "{each.kind.name}")
  }))

  connections + found.ports.filter_map(port => port.unconnected.map(loose => "{loose.reason.name}"))
}

// Returns how often each outcome came up.
fn compare_villages(count: Int, draw: fn(u64) -> Village) -> Map<Text, Int> {
  var counts = Map<Text, Int>()
  for seed in 0..count {
    village = draw(u64(seed))
    found = inventory_of(village)
    expect_sites(village, found)
    expect_ports(village, found)
    expect found.links == village.anchors().map(anchor => village.link(anchor))
    for outcome in outcomes(found) { counts.increment(outcome) }
  }

  counts
}

test "the whole inventory is the model's" {
  set_time_limit(120s)
  counts = compare_villages(5000, villages.draw)

  // The villages often reach each shape with each basis, each kind of evidence and each reason.
  expect counts.size == 3 * 2 + 4 + Doubt.all.size
  expect counts.filter((_, count) => count < 20).is_empty()
}

test "the whole inventory of a surveyed village is the model's" {
  set_time_limit(120s)
  counts = compare_villages(8000, villages.draw_surveyed)
  expect counts.size == 3 * 3 + 5 + Doubt.all.size
  expect counts.filter((_, count) => count < 20).is_empty()
}

test "the whole inventory of a village with marks is the model's" {
  set_time_limit(120s)
  counts = compare_villages(8000, villages.draw_marked)

  // No cable's basis is `joined`.
  expect counts.size == 3 * 4 - 1 + 6 + Doubt.all.size
  expect counts.filter((_, count) => count < 20).is_empty()
}

test "any pairs at all are refused just when they break a rule, and otherwise obeyed" {
  var accepted = 0
  for seed in 0..4000 {
    var village = villages.draw(u64(seed)), rng = random.new(~u64(seed))
    ports = copy village.ports
    if ports.is_empty() { continue }
    for _ in 0..rng.below(4) {
      ends = (rng.below(ports.size), rng.below(ports.size))
      if rng.below(3) == 0 { village.struck.push(ends) } else { village.confirmed[ends] = none }
    }

    given = (village.confirmed.keys() + village.struck).map(((a, b)) => (min(a, b), max(a, b)))
    is_good = Set.of(given).size == given.size
      and given.all(((a, b)) => ports[a].device != ports[b].device)
      and village.confirmed.all(((a, b), _) => {
        ["{ports[a].kind.name}", "{ports[b].kind.name}"].sorted().join(" ") is "ap station"
          | "ethernet ethernet"
      })
      and ports.all(
        port => port.kind is :ap or ports.count(other => village.confirms(port, other)) <= 1
      )

    if is_good {
      expect inventory_of(village).links == village.anchors().map(anchor => village.link(anchor))
      if not village.confirmed.is_empty() { accepted += 1 }
    } else {
      expect inventory_of(village) fails surveys.BadSurvey { .. }
    }
  }

  expect accepted > 50
}
