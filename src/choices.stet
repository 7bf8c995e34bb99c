// Decides which port each port would join, if only it were asked.
import ./leads { Lead }
import ./mac { Mac }
import ./network { Network }

// Why a port is left unconnected.
pub type Doubt =
  | no_candidate
  | several_hubs
  | several_ports
  | hears_others
  | hub_has_no_dump
  | hub_name_differs
  | not_mutual
  | may_be_radio
  | no_sure_station

pub type Choice = sure(Size) | unsure(Doubt)

// `unknown_hubs` are candidates too, but there's no port to name them by.
pub data Decision { candidates: List<Size>, unknown_hubs: List<Mac>, choice: Choice }

// The survey says that these two ports aren't linked.
pub spec fn is_struck(net: Network, at: Int, other: Int) -> Bool {
  0 <= at < net.ports.size and 0 <= other < net.ports.size and net.pairs.strikes(at, other)
}

// The survey has confirmed a link for this station or Ethernet port.
pub spec fn is_surveyed(net: Network, at: Int) -> Bool {
  0 <= at < net.ports.size and net.pairs.partner(at) is not none
}

pub spec fn is_confirmed(net: Network, at: Int, other: Int) -> Bool {
  0 <= at < net.ports.size and net.pairs.partner(at) is some(partner) and partner == other
}

pub spec fn lead(net: Network, at: Int, other: Int) -> Lead? {
  if 0 <= at < net.ports.size and 0 <= other < net.ports.size and not is_struck(net, at, other) {
    leads.between(net.ports[at], net.ports[other], net.reach)
  } else {
    none
  }
}

// Another device's access point has this address, and the survey doesn't strike it for the station.
spec fn is_open_hub(net: Network, at: Int, other: Int, mac: Mac) -> Bool {
  net.ports.get(at) is some(station)
    and net.ports.get(other) is some(hub)
    and hub.settings.kind is :ap
    and hub.settings.mac == mac
    and hub.device != station.device
    and not is_struck(net, at, other)
}

// No dump has this address. Or else other devices' access points do, none of them has the station's
// network name, and the survey doesn't strike them all.
spec fn is_unjoinable_mac(net: Network, at: Int, mac: Mac) -> Bool {
  net.ports.get(at) is some(station)
    and (every port in net.ports {
      if port.settings.mac == mac and port.device != station.device {
        not leads.is_hub_of(port.settings, station.settings)
      }
    })
    and ((every port in net.ports { port.settings.mac != mac })
      or any other in 0..net.ports.size { is_open_hub(net, at, other, mac) })
}

// A station marks a hub that it can't be joined to.
spec fn is_marked_stranger(net: Network, at: Int, mac: Mac) -> Bool {
  net.ports.get(at) is some(station)
    and station.settings.kind is :station
    and leads.marks_mac(station.settings, mac)
    and is_unjoinable_mac(net, at, mac)
}

// The port is a station with a mark that counts, which is its own or an access point's.
pub spec fn goes_by_marks(net: Network, at: Int) -> Bool {
  (any hub in 0..net.ports.size { lead(net, at, hub) == :joined })
    or any mac: Mac { is_marked_stranger(net, at, mac) }
}

// A port's best leads are those that are marked. With no mark that counts, they're those that were
// heard, or its guesses if none was.
pub spec fn has_best_lead(net: Network, at: Int, other: Int) -> Bool {
  if goes_by_marks(net, at) { return lead(net, at, other) == :joined }
  lead(net, at, other) == :heard
    or (lead(net, at, other) == :guessed
      and every rival in 0..net.ports.size { lead(net, at, rival) != :heard })
}

spec fn is_nameless(ssid: Text?) -> Bool { not (ssid is some(name) and not name.is_blank()) }

// No dump has this MAC address, or an access point does that has no network name.
spec fn may_be_any_hub(net: Network, mac: Mac) -> Bool {
  (every port in net.ports { port.settings.mac != mac }) or any port in net.ports {
    port.settings.mac == mac and port.settings.kind is :ap and is_nameless(port.settings.ssid)
  }
}

// A station hears this radio under its own network name, or under none that rules it out, and no
// access point's dump confirms the name.
spec fn is_heard_stranger(net: Network, at: Int, mac: Mac) -> Bool {
  opaque

  claim if result {
    0 <= at < net.ports.size and net.ports[at].settings.kind is :station
  }

  net.ports.get(at) is some(station)
    and station.settings.kind is :station
    and station.settings.ssid is some(ssid)
    and not ssid.is_blank()
    and (any neighbor in station.settings.neighbors {
      neighbor.mac == mac
        and (neighbor.ssid == ssid or (is_nameless(neighbor.ssid) and may_be_any_hub(net, mac)))
    })
    and every port in net.ports {
      not (port.settings.kind is :ap and port.settings.mac == mac and port.settings.ssid == ssid)
    }
}

spec fn is_stranger(net: Network, at: Int, mac: Mac) -> Bool {
  if goes_by_marks(net, at) {
    is_marked_stranger(net, at, mac)
  } else {
    is_heard_stranger(net, at, mac)
  }
}

// The stranger is an access point whose own dump has another network name, or none.
pub spec fn is_misnamed_hub(net: Network, at: Int, other: Int) -> Bool {
  net.ports.get(at) is some(station)
    and net.ports.get(other) is some(hub)
    and hub.settings.kind is :ap
    and hub.device != station.device
    and hub.settings.mac is some(mac)
    and is_stranger(net, at, mac)
    and not is_struck(net, at, other)
}

// Some ports have this MAC address, and the survey strikes them all.
spec fn is_struck_mac(net: Network, at: Int, mac: Mac) -> Bool {
  (any port in net.ports { port.settings.mac == mac }) and every other, port in net.ports {
    if port.settings.mac == mac { is_struck(net, at, other) }
  }
}

// No dump says what the stranger is, so it may be a hub.
pub spec fn is_unknown_hub(net: Network, at: Int, mac: Mac) -> Bool {
  net.ports.get(at) is some(station)
    and is_stranger(net, at, mac)
    and not is_surveyed(net, at)
    and not is_struck_mac(net, at, mac)
    and every port in net.ports {
      if port.settings.mac == mac {
        port.settings.kind is not :ap and port.settings.ssid != station.settings.ssid
      }
    }
}

// An Ethernet port hears this bridge, and none of its best leads is to the bridge's device.
spec fn is_rival_bridge(net: Network, at: Int, other: Int) -> Bool {
  net.ports.get(at) is some(port)
    and net.ports.get(other) is some(bridge)
    and leads.hears_bridge(port, bridge, net.reach)
    and not is_struck(net, at, other)
    and every led in 0..net.ports.size {
      if has_best_lead(net, at, led) { net.ports[led].device != bridge.device }
    }
}

// An Ethernet port hears this one, whose device has no coordinates.
spec fn is_unplaced_rival(net: Network, at: Int, other: Int) -> Bool {
  net.ports.get(at) is some(port)
    and net.ports.get(other) is some(rival)
    and leads.hears_unplaced(port, rival)
    and not is_struck(net, at, other)
}

pub spec fn is_candidate(net: Network, at: Int, other: Int) -> Bool {
  if is_surveyed(net, at) { return is_confirmed(net, at, other) }
  has_best_lead(net, at, other)
    or is_misnamed_hub(net, at, other)
    or is_rival_bridge(net, at, other)
    or is_unplaced_rival(net, at, other)
}

// The port has no candidate but `other`, and either that was confirmed, marked or heard, or
// nothing speaks against a guess.
pub spec fn is_settled(net: Network, at: Int, other: Int) -> Bool {
  opaque

  claim if result { 0 <= at < net.ports.size and 0 <= other < net.ports.size }

  (is_confirmed(net, at, other)
      or lead(net, at, other) == :joined
      or lead(net, at, other) == :heard
      or (lead(net, at, other) == :guessed and net.ports[at].settings.neighbors.size == 0))
    and (every rival in 0..net.ports.size { is_candidate(net, at, rival) == (rival == other) })
    and every mac: Mac { not is_unknown_hub(net, at, mac) }
}

// The decision lists all the port's candidates, and is sure only if there's just one.
pub spec fn is_sound(net: Network, at: Int, decision: Decision) -> Bool {
  (every other in decision.candidates { is_candidate(net, at, other) })
    and (every other in 0..net.ports.size {
      if is_candidate(net, at, other) { decision.candidates.has(other) }
    })
    and (every mac: Mac {
      decision.unknown_hubs.has(mac) == is_unknown_hub(net, at, mac)
    })
    and if decision.choice is :sure(only) {
      decision.candidates == [only]
        and decision.unknown_hubs.is_empty()
        and (is_confirmed(net, at, only) or lead(net, at, only) is not none)
    } else {
      true
    }
}

pub spec fn is_rising(ports: [Size]) -> Bool {
  every i in 0..ports.size {
    every j in 0..i { ports[j] < ports[i] }
  }
}

// The ports that one port has a lead to, by the kind of lead.
data Leads { joined: List<Size>, heard: List<Size>, guessed: List<Size> }

fn find_leads(net: Network, at: Size) -> Leads {
  require at < net.ports.size
  claim is_rising(result.joined) and is_rising(result.heard) and is_rising(result.guessed)
  claim every other in result.joined { lead(net, at, other) == :joined }
  claim every other in result.heard { lead(net, at, other) == :heard }
  claim every other in result.guessed { lead(net, at, other) == :guessed }
  claim every other in 0..net.ports.size {
    (if lead(net, at, other) == :joined { result.joined.has(other) })
      and (if lead(net, at, other) == :heard { result.heard.has(other) })
      and (if lead(net, at, other) == :guessed { result.guessed.has(other) })
  }

  var joined = List<Size>(), heard = List<Size>(), guessed = List<Size>()
  for other, port in net.ports {
    basis = leads.between(net.ports[at], port, net.reach) else continue
    if net.pairs.strikes(at, other) { continue }
    match basis {
      :joined => joined.push(other)
      :heard => heard.push(other)
      :guessed => guessed.push(other)
    }
  }

  Leads { joined, heard, guessed }
}

// Does no dump have this address, or only hubs that the station can't join, and that aren't all
// struck? Any other port that has it is an ordinary neighbor.
fn is_unjoinable(net: Network, at: Size, mac: Mac) -> Bool {
  require at < net.ports.size
  claim result == is_unjoinable_mac(net, at, mac)

  station = net.ports[at]
  var is_found = false, is_misnamed = false
  for other, port in net.ports {
    invariant is_found == any done in 0..other { net.ports[done].settings.mac == mac }
    invariant is_misnamed == any done in 0..other { is_open_hub(net, at, done, mac) }

    if port.settings.mac != mac { continue }
    is_found = true
    if port.settings.kind is not :ap or port.device == station.device { continue }
    if leads.has_same_ssid(station, port) { return false }
    if not net.pairs.strikes(at, other) { is_misnamed = true }
  }

  is_misnamed or not is_found
}

fn find_marked_strangers(net: Network, at: Size) -> List<Mac> {
  claim every mac: Mac { result.has(mac) == is_marked_stranger(net, at, mac) }

  station = net.ports[at]
  var strangers = List<Mac>()
  if station.settings.kind is not :station { return strangers }
  for neighbor in station.settings.neighbors {
    if neighbor.joined and is_unjoinable(net, at, neighbor.mac) {
      strangers.push_unique(neighbor.mac)
    }
  }

  strangers
}

// Do the dumps show that a radio which was heard under no name is no hub, or which network it's on?
fn is_identified(net: Network, mac: Mac) -> Bool {
  claim result == not may_be_any_hub(net, mac)

  var is_found = false
  for port in net.ports {
    if port.settings.mac != mac { continue }
    if port.settings.kind is :ap and not leads.is_named(port.settings.ssid) { return false }
    is_found = true
  }

  is_found
}

fn find_heard_strangers(net: Network, at: Size) -> List<Mac> {
  claim every mac: Mac { result.has(mac) == is_heard_stranger(net, at, mac) }

  station = net.ports[at]
  var strangers = List<Mac>()
  if station.settings.kind is not :station or not leads.is_named(station.settings.ssid) {
    return strangers
  }

  for neighbor in station.settings.neighbors {
    has_name = leads.is_named(neighbor.ssid)
    if has_name and neighbor.ssid != station.settings.ssid { continue }
    is_confirmed = net.ports.any(port => {
      port.settings.mac == neighbor.mac
        and port.settings.kind is :ap
        and leads.has_same_ssid(station, port)
    })

    if is_confirmed or (not has_name and is_identified(net, neighbor.mac)) { continue }
    strangers.push_unique(neighbor.mac)
  }

  strangers
}

fn find_misnamed_hubs(net: Network, at: Size, strangers: [Mac]) -> List<Size> {
  proved require every mac: Mac { strangers.has(mac) == is_stranger(net, at, mac) }
  claim is_rising(result)
  claim every other in result {
    is_misnamed_hub(net, at, other) and lead(net, at, other) is none
  }

  claim every other in 0..net.ports.size {
    if is_misnamed_hub(net, at, other) { result.has(other) }
  }

  var hubs = List<Size>()
  if strangers.is_empty() { return hubs }
  for other, port in net.ports {
    is_hub = port.settings.kind is :ap and port.device != net.ports[at].device
    if is_hub
        and port.settings.mac is some(mac)
        and strangers.has(mac)
        and not net.pairs.strikes(at, other) {
      hubs.push(other)
    }
  }

  hubs
}

// An Ethernet port's candidates that it has no lead to. One pass finds both kinds, for speed.
data CableRivals { bridges: List<Size> = [], unplaced: List<Size> = [] }

fn find_cable_rivals(net: Network, at: Size, best: [Size]) -> CableRivals {
  require at < net.ports.size
  proved require every other in best { has_best_lead(net, at, other) }
  proved require every other in 0..net.ports.size {
    if has_best_lead(net, at, other) { best.has(other) }
  }

  claim is_rising(result.bridges) and is_rising(result.unplaced)
  claim every other in result.bridges { is_rival_bridge(net, at, other) }
  claim every other in result.unplaced { is_unplaced_rival(net, at, other) }
  claim every other in 0..net.ports.size {
    (if is_rival_bridge(net, at, other) { result.bridges.has(other) })
      and (if is_unplaced_rival(net, at, other) { result.unplaced.has(other) })
  }

  var rivals = CableRivals {}
  own = net.ports[at]
  if own.settings.kind is not :ethernet or own.place is none { return rivals }
  for other, port in net.ports {
    if leads.hears_unplaced(own, port) and not net.pairs.strikes(at, other) {
      rivals.unplaced.push(other)
    }

    if not leads.hears_bridge(own, port, net.reach) or net.pairs.strikes(at, other) { continue }
    if best.all(led => net.ports[led].device != port.device) { rivals.bridges.push(other) }
  }

  rivals
}

// Does a dump say what a stranger is? It may be an access point, or a fellow station.
fn is_dumped(net: Network, at: Size, stranger: Mac) -> Bool {
  net.ports.any(port => {
    port.settings.mac == stranger
      and (port.settings.kind is :ap or leads.has_same_ssid(net.ports[at], port))
  })
}

// A stranger may be a port of another type, such as a mesh radio, which a survey can strike too.
fn is_struck_off(net: Network, at: Size, stranger: Mac) -> Bool {
  require at < net.ports.size
  claim result == is_struck_mac(net, at, stranger)

  var is_found = false
  for other, port in net.ports {
    if port.settings.mac != stranger { continue }
    if not net.pairs.strikes(at, other) { return false }
    is_found = true
  }

  is_found
}

fn choose(net: Network, at: Size, candidates: [Size], unknown_hubs: [Mac]) -> Choice {
  port = net.ports[at]
  if candidates.size + unknown_hubs.size > 1 {
    return :unsure(if port.settings.kind is :station { :several_hubs } else { :several_ports })
  }

  if not unknown_hubs.is_empty() { return :unsure(:hub_has_no_dump) }
  only = candidates.first() else return :unsure(:no_candidate)

  // A candidate without a lead is a misnamed hub or a cable's rival, and neither is ever joined.
  basis = leads.between(port, net.ports[only], net.reach) else return :unsure(
    if port.settings.kind is :station { :hub_name_differs } else { :not_mutual }
  )

  // A port that hears others, but not its one candidate, is probably linked to one of those.
  if basis is :guessed and not port.settings.neighbors.is_empty() { return :unsure(:hears_others) }
  :sure(only)
}

pub fn decide(net: Network, at: Size) -> Decision {
  require at < net.ports.size
  claim is_sound(net, at, result)
  claim every other in 0..net.ports.size {
    (result.choice == :sure(other)) == is_settled(net, at, other)
  }

  // Other ports aren't told, so an end of a confirmed cable is still their candidate.
  if net.pairs.partner(at) is some(partner) {
    return Decision { candidates: [partner], unknown_hubs: [], choice: :sure(partner) }
  }

  // A station with a mark that counts has only marked candidates, whatever else it hears.
  found = find_leads(net, at)
  marked = find_marked_strangers(net, at)
  has_mark = not (found.joined.is_empty() and marked.is_empty())
  prove if marked.size > 0 { is_marked_stranger(net, at, marked[0]) }
  prove if found.joined.size > 0 { lead(net, at, found.joined[0]) == :joined }
  prove has_mark == goes_by_marks(net, at)
  strangers = if has_mark { marked } else { find_heard_strangers(net, at) }
  best = if has_mark {
    found.joined
  } else if found.heard.is_empty() {
    found.guessed
  } else {
    found.heard
  }

  rivals = find_cable_rivals(net, at, best)
  candidates = best + find_misnamed_hubs(net, at, strangers) + rivals.bridges + rivals.unplaced
  unknown_hubs = strangers.filter(
    stranger => not is_dumped(net, at, stranger) and not is_struck_off(net, at, stranger)
  )
  prove every other in candidates { other < net.ports.size and is_candidate(net, at, other) }
  prove if candidates.size > 1 {
    candidates[0] != candidates[1]
      and is_candidate(net, at, candidates[0])
      and is_candidate(net, at, candidates[1])
  }

  prove every mac: Mac { unknown_hubs.has(mac) == is_unknown_hub(net, at, mac) }
  prove if unknown_hubs.size > 0 { is_unknown_hub(net, at, unknown_hubs[0]) }

  // One marked address is one hub, however many of its access points have the wrong name.
  is_misnamed = has_mark and strangers.size == 1 and best.is_empty() and unknown_hubs.is_empty()
  choice: Choice = if is_misnamed {
    :unsure(:hub_name_differs)
  } else {
    choose(net, at, candidates, unknown_hubs)
  }

  Decision { candidates, unknown_hubs, choice }
}
