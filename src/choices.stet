// Decides which port each port would join, if only it were asked.
import ./leads { Lead }
import ./mac { Mac }
import ./network { Network, Port }

// Why a port is left unconnected.
pub type Doubt =
  | no_candidate
  | several_hubs
  | several_ports
  | hears_others
  | hub_has_no_dump
  | hub_name_differs
  | not_mutual
  | may_be_radio
  | no_sure_station

pub type Choice = sure(Size) | unsure(Doubt)

// `unknown_hubs` are candidates too, but there's no port to name them by.
pub data Decision { candidates: List<Size>, unknown_hubs: List<Mac>, choice: Choice }

// The survey says that these two ports aren't linked.
pub spec fn is_struck(net: Network, at: Int, other: Int) -> Bool {
  0 <= at < net.ports.size and 0 <= other < net.ports.size and net.pairs.strikes(at, other)
}

// The survey has confirmed a link for this station or Ethernet port.
pub spec fn is_surveyed(net: Network, at: Int) -> Bool {
  0 <= at < net.ports.size and net.pairs.partner(at) is not none
}

pub spec fn is_confirmed(net: Network, at: Int, other: Int) -> Bool {
  0 <= at < net.ports.size and net.pairs.partner(at) is some(partner) and partner == other
}

pub spec fn lead(net: Network, at: Int, other: Int) -> Lead? {
  if 0 <= at < net.ports.size and 0 <= other < net.ports.size and not is_struck(net, at, other) {
    leads.between(net.ports[at], net.ports[other], net.reach)
  } else {
    none
  }
}

// Ports may share an address. A station's mark then means the access points of its network name,
// or failing that any access points, and only then the other ports.
spec fn has_likelier_twin(net: Network, station: Port, port: Port) -> Bool {
  any twin in net.ports {
    twin.settings.mac == port.settings.mac
      and twin.device != station.device
      and twin.settings.kind is :ap
      and (port.settings.kind is not :ap or leads.is_hub_of(twin.settings, station.settings))
  }
}

// A station can't join this port of another device, but it marks the port, or the port is an access
// point that marks it.
spec fn is_marked_rival(net: Network, at: Int, other: Int) -> Bool {
  net.ports.get(at) is some(station)
    and net.ports.get(other) is some(port)
    and station.settings.kind is :station
    and port.device != station.device
    and not leads.is_hub_of(port.settings, station.settings)
    and not is_struck(net, at, other)
    and ((port.settings.kind is :ap and leads.marks_mac(port.settings, station.settings.mac))
      or (leads.marks_mac(station.settings, port.settings.mac)
        and not has_likelier_twin(net, station, port)))
}

// A station marks this address, which no dump has.
spec fn is_marked_stranger(net: Network, at: Int, mac: Mac) -> Bool {
  net.ports.get(at) is some(station)
    and station.settings.kind is :station
    and leads.marks_mac(station.settings, mac)
    and every port in net.ports { port.settings.mac != mac }
}

// The port is a station with a mark that counts, which is its own or an access point's.
pub spec fn goes_by_marks(net: Network, at: Int) -> Bool {
  (any hub in 0..net.ports.size { lead(net, at, hub) == :joined })
    or (any other in 0..net.ports.size { is_marked_rival(net, at, other) })
    or any mac: Mac { is_marked_stranger(net, at, mac) }
}

// A port's best leads are those that are marked. With no mark that counts, they're those that were
// heard, or its guesses if none was.
pub spec fn has_best_lead(net: Network, at: Int, other: Int) -> Bool {
  if goes_by_marks(net, at) { return lead(net, at, other) == :joined }
  lead(net, at, other) == :heard
    or (lead(net, at, other) == :guessed
      and every rival in 0..net.ports.size { lead(net, at, rival) != :heard })
}

spec fn is_nameless(ssid: Text?) -> Bool {
  not (ssid is some(name) and not leads.is_blank_name(name))
}

// No dump has this MAC address, or an access point does that has no network name.
spec fn may_be_any_hub(net: Network, mac: Mac) -> Bool {
  (every port in net.ports { port.settings.mac != mac }) or any port in net.ports {
    port.settings.mac == mac and port.settings.kind is :ap and is_nameless(port.settings.ssid)
  }
}

// A station hears this radio under its own network name, or under none that rules it out, and no
// access point's dump confirms the name.
spec fn is_heard_stranger(net: Network, at: Int, mac: Mac) -> Bool {
  opaque

  claim if result {
    0 <= at < net.ports.size and net.ports[at].settings.kind is :station
  }

  net.ports.get(at) is some(station)
    and station.settings.kind is :station
    and station.settings.ssid is some(ssid)
    and not leads.is_blank_name(ssid)
    and (any neighbor in station.settings.neighbors {
      neighbor.mac == mac
        and (neighbor.ssid == ssid or (is_nameless(neighbor.ssid) and may_be_any_hub(net, mac)))
    })
    and every port in net.ports {
      not (port.settings.kind is :ap and port.settings.mac == mac and port.settings.ssid == ssid)
    }
}

// The stranger is an access point whose own dump has another network name, or none.
pub spec fn is_misnamed_hub(net: Network, at: Int, other: Int) -> Bool {
  net.ports.get(at) is some(station)
    and net.ports.get(other) is some(hub)
    and hub.settings.kind is :ap
    and hub.device != station.device
    and hub.settings.mac is some(mac)
    and not goes_by_marks(net, at)
    and is_heard_stranger(net, at, mac)
    and not is_struck(net, at, other)
}

// Some ports have this MAC address, and the survey strikes them all.
spec fn is_struck_mac(net: Network, at: Int, mac: Mac) -> Bool {
  (any port in net.ports { port.settings.mac == mac }) and every other, port in net.ports {
    if port.settings.mac == mac { is_struck(net, at, other) }
  }
}

// No dump says what the stranger is, so it may be a hub.
pub spec fn is_unknown_hub(net: Network, at: Int, mac: Mac) -> Bool {
  if is_surveyed(net, at) { return false }
  if goes_by_marks(net, at) { return is_marked_stranger(net, at, mac) }
  net.ports.get(at) is some(station)
    and is_heard_stranger(net, at, mac)
    and not is_struck_mac(net, at, mac)
    and every port in net.ports {
      if port.settings.mac == mac {
        port.settings.kind is not :ap and port.settings.ssid != station.settings.ssid
      }
    }
}

// An Ethernet port hears this bridge, and none of its best leads is to the bridge's device.
spec fn is_rival_bridge(net: Network, at: Int, other: Int) -> Bool {
  net.ports.get(at) is some(port)
    and net.ports.get(other) is some(bridge)
    and leads.hears_bridge(port, bridge, net.reach)
    and not is_struck(net, at, other)
    and every led in 0..net.ports.size {
      if has_best_lead(net, at, led) { net.ports[led].device != bridge.device }
    }
}

// An Ethernet port hears this one, whose device has no coordinates.
spec fn is_unplaced_rival(net: Network, at: Int, other: Int) -> Bool {
  net.ports.get(at) is some(port)
    and net.ports.get(other) is some(rival)
    and leads.hears_unplaced(port, rival)
    and not is_struck(net, at, other)
}

pub spec fn is_candidate(net: Network, at: Int, other: Int) -> Bool {
  if is_surveyed(net, at) { return is_confirmed(net, at, other) }
  has_best_lead(net, at, other)
    or is_marked_rival(net, at, other)
    or is_misnamed_hub(net, at, other)
    or is_rival_bridge(net, at, other)
    or is_unplaced_rival(net, at, other)
}

// The port has no candidate but `other`, and either that was confirmed, marked or heard, or
// nothing speaks against a guess.
pub spec fn is_settled(net: Network, at: Int, other: Int) -> Bool {
  opaque

  claim if result { 0 <= at < net.ports.size and 0 <= other < net.ports.size }

  (is_confirmed(net, at, other)
      or lead(net, at, other) == :joined
      or lead(net, at, other) == :heard
      or (lead(net, at, other) == :guessed and net.ports[at].settings.neighbors.size == 0))
    and (every rival in 0..net.ports.size { is_candidate(net, at, rival) == (rival == other) })
    and every mac: Mac { not is_unknown_hub(net, at, mac) }
}

// The decision lists all the port's candidates, and is sure only if there's just one.
pub spec fn is_sound(net: Network, at: Int, decision: Decision) -> Bool {
  (every other in decision.candidates { is_candidate(net, at, other) })
    and (every other in 0..net.ports.size {
      if is_candidate(net, at, other) { decision.candidates.has(other) }
    })
    and (every mac: Mac {
      decision.unknown_hubs.has(mac) == is_unknown_hub(net, at, mac)
    })
    and if decision.choice is :sure(only) {
      decision.candidates == [only]
        and decision.unknown_hubs.is_empty()
        and (is_confirmed(net, at, only) or lead(net, at, only) is not none)
    } else {
      true
    }
}

pub spec fn is_rising(ports: [Size]) -> Bool {
  every i in 0..ports.size {
    every j in 0..i { ports[j] < ports[i] }
  }
}

// The ports that one port has a lead to, by the kind of lead.
data Leads { joined: List<Size>, heard: List<Size>, guessed: List<Size> }

fn find_leads(net: Network, at: Size) -> Leads {
  require at < net.ports.size
  claim is_rising(result.joined) and is_rising(result.heard) and is_rising(result.guessed)
  claim every other in result.joined { lead(net, at, other) == :joined }
  claim every other in result.heard { lead(net, at, other) == :heard }
  claim every other in result.guessed { lead(net, at, other) == :guessed }
  claim every other in 0..net.ports.size {
    (if lead(net, at, other) == :joined { result.joined.has(other) })
      and (if lead(net, at, other) == :heard { result.heard.has(other) })
      and (if lead(net, at, other) == :guessed { result.guessed.has(other) })
  }

  var joined = List<Size>(), heard = List<Size>(), guessed = List<Size>()
  for other, port in net.ports {
    basis = leads.between(net.ports[at], port, net.reach) else continue
    if net.pairs.strikes(at, other) { continue }
    match basis {
      :joined => joined.push(other)
      :heard => heard.push(other)
      :guessed => guessed.push(other)
    }
  }

  Leads { joined, heard, guessed }
}

fn is_outranked(net: Network, station: Port, port: Port) -> Bool {
  claim result == has_likelier_twin(net, station, port)

  net.ports.any(twin => {
    twin.settings.mac == port.settings.mac
      and twin.device != station.device
      and twin.settings.kind is :ap
      and (port.settings.kind is not :ap or leads.has_same_ssid(station, twin))
  })
}

fn find_marked_rivals(net: Network, at: Size) -> List<Size> {
  require at < net.ports.size
  claim is_rising(result)
  claim every other in result { is_marked_rival(net, at, other) }
  claim every other in 0..net.ports.size {
    if is_marked_rival(net, at, other) { result.has(other) }
  }

  station = net.ports[at]
  var rivals = List<Size>()
  if station.settings.kind is not :station { return rivals }
  marked = station.settings.neighbors.filter(neighbor => neighbor.joined)
  for other, port in net.ports {
    is_hub = port.settings.kind is :ap
    if port.device == station.device or (is_hub and leads.has_same_ssid(station, port)) { continue }
    is_marked = marked.any(neighbor => neighbor.mac == port.settings.mac)
    counts = (is_hub and leads.marks(port, station))
      or (is_marked and not is_outranked(net, station, port))
    if counts and not net.pairs.strikes(at, other) { rivals.push(other) }
  }

  rivals
}

fn find_marked_strangers(net: Network, at: Size) -> List<Mac> {
  claim every mac: Mac { result.has(mac) == is_marked_stranger(net, at, mac) }

  station = net.ports[at]
  var strangers = List<Mac>()
  if station.settings.kind is not :station { return strangers }
  for neighbor in station.settings.neighbors {
    if neighbor.joined and not net.has_mac(neighbor.mac) { strangers.push_unique(neighbor.mac) }
  }

  strangers
}

// Do the dumps show that a radio which was heard under no name is no hub, or which network it's on?
fn is_identified(net: Network, mac: Mac) -> Bool {
  claim result == not may_be_any_hub(net, mac)

  var is_found = false
  for port in net.ports {
    if port.settings.mac != mac { continue }
    if port.settings.kind is :ap and not leads.is_named(port.settings.ssid) { return false }
    is_found = true
  }

  is_found
}

fn find_heard_strangers(net: Network, at: Size) -> List<Mac> {
  claim every mac: Mac { result.has(mac) == is_heard_stranger(net, at, mac) }

  station = net.ports[at]
  var strangers = List<Mac>()
  if station.settings.kind is not :station or not leads.is_named(station.settings.ssid) {
    return strangers
  }

  for neighbor in station.settings.neighbors {
    has_name = leads.is_named(neighbor.ssid)
    if has_name and neighbor.ssid != station.settings.ssid { continue }
    is_confirmed = net.ports.any(port => {
      port.settings.mac == neighbor.mac
        and port.settings.kind is :ap
        and leads.has_same_ssid(station, port)
    })

    if is_confirmed or (not has_name and is_identified(net, neighbor.mac)) { continue }
    strangers.push_unique(neighbor.mac)
  }

  strangers
}

fn find_misnamed_hubs(net: Network, at: Size, strangers: [Mac]) -> List<Size> {
  proved require not goes_by_marks(net, at)
  proved require every mac: Mac { strangers.has(mac) == is_heard_stranger(net, at, mac) }
  claim is_rising(result)
  claim every other in result {
    is_misnamed_hub(net, at, other) and lead(net, at, other) is none
  }

  claim every other in 0..net.ports.size {
    if is_misnamed_hub(net, at, other) { result.has(other) }
  }

  var hubs = List<Size>()
  if strangers.is_empty() { return hubs }
  for other, port in net.ports {
    is_hub = port.settings.kind is :ap and port.device != net.ports[at].device
    if is_hub
        and port.settings.mac is some(mac)
        and strangers.has(mac)
        and not net.pairs.strikes(at, other) {
      hubs.push(other)
    }
  }

  hubs
}

// An Ethernet port's candidates that it has no lead to. One pass finds both kinds, for speed.
data CableRivals { bridges: List<Size> = [], unplaced: List<Size> = [] }

fn find_cable_rivals(net: Network, at: Size, best: [Size]) -> CableRivals {
  require at < net.ports.size
  proved require every other in best { has_best_lead(net, at, other) }
  proved require every other in 0..net.ports.size {
    if has_best_lead(net, at, other) { best.has(other) }
  }

  claim is_rising(result.bridges) and is_rising(result.unplaced)
  claim every other in result.bridges { is_rival_bridge(net, at, other) }
  claim every other in result.unplaced { is_unplaced_rival(net, at, other) }
  claim every other in 0..net.ports.size {
    (if is_rival_bridge(net, at, other) { result.bridges.has(other) })
      and (if is_unplaced_rival(net, at, other) { result.unplaced.has(other) })
  }

  var rivals = CableRivals {}
  own = net.ports[at]
  if own.settings.kind is not :ethernet or own.place is none { return rivals }
  for other, port in net.ports {
    if leads.hears_unplaced(own, port) and not net.pairs.strikes(at, other) {
      rivals.unplaced.push(other)
    }

    if not leads.hears_bridge(own, port, net.reach) or net.pairs.strikes(at, other) { continue }
    if best.all(led => net.ports[led].device != port.device) { rivals.bridges.push(other) }
  }

  rivals
}

// Does a dump say what a stranger is? It may be an access point, or a fellow station.
fn is_dumped(net: Network, at: Size, stranger: Mac) -> Bool {
  net.ports.any(port => {
    port.settings.mac == stranger
      and (port.settings.kind is :ap or leads.has_same_ssid(net.ports[at], port))
  })
}

// A stranger may be a port of another type, such as a mesh radio, which a survey can strike too.
fn is_struck_off(net: Network, at: Size, stranger: Mac) -> Bool {
  require at < net.ports.size
  claim result == is_struck_mac(net, at, stranger)

  var is_found = false
  for other, port in net.ports {
    if port.settings.mac != stranger { continue }
    if not net.pairs.strikes(at, other) { return false }
    is_found = true
  }

  is_found
}

fn choose(net: Network, at: Size, candidates: [Size], unknown_hubs: [Mac]) -> Choice {
  port = net.ports[at]
  if candidates.size + unknown_hubs.size > 1 {
    return :unsure(if port.settings.kind is :station { :several_hubs } else { :several_ports })
  }

  if not unknown_hubs.is_empty() { return :unsure(:hub_has_no_dump) }
  only = candidates.first() else return :unsure(:no_candidate)

  // A candidate without a lead is a misnamed hub or a cable's rival, and neither is ever joined.
  basis = leads.between(port, net.ports[only], net.reach) else return :unsure(
    if port.settings.kind is :station { :hub_name_differs } else { :not_mutual }
  )

  // A port that hears others, but not its one candidate, is probably linked to one of those.
  if basis is :guessed and not port.settings.neighbors.is_empty() { return :unsure(:hears_others) }
  :sure(only)
}

// A station with a mark that counts has only marked candidates, whatever else it hears. `hubs` are
// those that it could join.
fn decide_by_marks(net: Network, at: Size, hubs: [Size]) -> Decision? {
  require at < net.ports.size
  proved require not is_surveyed(net, at), is_rising(hubs)
  proved require every hub in hubs { lead(net, at, hub) == :joined }
  proved require every hub in 0..net.ports.size {
    if lead(net, at, hub) == :joined { hubs.has(hub) }
  }

  claim (result is not none) == goes_by_marks(net, at)
  claim if result is some(decision) {
    is_sound(net, at, decision) and every other in 0..net.ports.size {
      (decision.choice == :sure(other)) == is_settled(net, at, other)
    }
  }

  rivals = find_marked_rivals(net, at)
  unknown_hubs = find_marked_strangers(net, at)
  prove if hubs.size > 0 { is_candidate(net, at, hubs[0]) }
  prove if hubs.size > 1 { hubs[0] != hubs[1] and is_candidate(net, at, hubs[1]) }
  prove if rivals.size > 0 {
    is_candidate(net, at, rivals[0]) and lead(net, at, rivals[0]) is none
  }

  prove if unknown_hubs.size > 0 { is_unknown_hub(net, at, unknown_hubs[0]) }
  choice: Choice = match (hubs, rivals[..], unknown_hubs[..]) {
    ([], [], []) => return none
    ([only], [], []) => :sure(only)
    ([], [], [_]) => :unsure(:hub_has_no_dump)
    ([], _, []) => :unsure(doubt_about(net, rivals))
    else => :unsure(:several_hubs)
  }

  Decision { candidates: hubs + rivals, unknown_hubs, choice }
}

// One marked address is one hub, however many of its ports can't be joined.
fn doubt_about(net: Network, rivals: [Size]) -> Doubt {
  first = net.ports[rivals[0]].settings
  if rivals.any(other => net.ports[other].settings.mac != first.mac) { return :several_hubs }
  if first.kind is :ap { :hub_name_differs } else { :not_mutual }
}

pub fn decide(net: Network, at: Size) -> Decision {
  require at < net.ports.size
  claim is_sound(net, at, result)
  claim every other in 0..net.ports.size {
    (result.choice == :sure(other)) == is_settled(net, at, other)
  }

  // Other ports aren't told, so an end of a confirmed cable is still their candidate.
  if net.pairs.partner(at) is some(partner) {
    return Decision { candidates: [partner], unknown_hubs: [], choice: :sure(partner) }
  }

  found = find_leads(net, at)
  if decide_by_marks(net, at, found.joined) is some(decision) { return decision }

  strangers = find_heard_strangers(net, at)
  best = if found.heard.is_empty() { found.guessed } else { found.heard }
  rivals = find_cable_rivals(net, at, best)
  candidates = best + find_misnamed_hubs(net, at, strangers) + rivals.bridges + rivals.unplaced
  unknown_hubs = strangers.filter(
    stranger => not is_dumped(net, at, stranger) and not is_struck_off(net, at, stranger)
  )
  prove every other in candidates { other < net.ports.size and is_candidate(net, at, other) }
  prove if candidates.size > 1 {
    candidates[0] != candidates[1]
      and is_candidate(net, at, candidates[0])
      and is_candidate(net, at, candidates[1])
  }

  prove every mac: Mac { unknown_hubs.has(mac) == is_unknown_hub(net, at, mac) }
  prove if unknown_hubs.size > 0 { is_unknown_hub(net, at, unknown_hubs[0]) }

  choice = choose(net, at, candidates, unknown_hubs)
  Decision { candidates, unknown_hubs, choice }
}
