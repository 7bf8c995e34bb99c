// Decides which port each port would join, if only it were asked.
import ./leads { Lead }
import ./mac { Mac }
import ./network { Network }

// Why a port is left unconnected.
pub type Doubt =
  | no_candidate
  | several_hubs
  | several_ports
  | hears_others
  | hub_has_no_dump
  | not_mutual
  | no_sure_station

pub type Choice = sure(Size) | unsure(Doubt)

// `unknown_hubs` are candidates too, but there's no port to name them by.
pub data Decision { candidates: List<Size>, unknown_hubs: List<Mac>, choice: Choice }

pub spec fn lead(net: Network, at: Int, other: Int) -> Lead? {
  if 0 <= at < net.ports.size and 0 <= other < net.ports.size {
    leads.between(net.ports[at], net.ports[other], net.reach)
  } else {
    none
  }
}

// A port's candidates are those that it has its best kind of lead to.
pub spec fn is_candidate(net: Network, at: Int, other: Int) -> Bool {
  lead(net, at, other) == :heard
    or (lead(net, at, other) == :guessed
      and every rival in 0..net.ports.size { lead(net, at, rival) != :heard })
}

// The decision lists all the port's candidates, and is sure only if there's just one.
pub spec fn is_sound(net: Network, at: Int, decision: Decision) -> Bool {
  (every other in decision.candidates { is_candidate(net, at, other) })
    and (every other in 0..net.ports.size {
      if is_candidate(net, at, other) { decision.candidates.has(other) }
    })
    and if decision.choice is :sure(only) {
      decision.candidates == [only] and decision.unknown_hubs.is_empty()
    } else {
      true
    }
}

fn find_candidates(net: Network, at: Size) -> List<Size> {
  require at < net.ports.size
  claim every other in result { is_candidate(net, at, other) }
  claim every other in 0..net.ports.size {
    if is_candidate(net, at, other) { result.has(other) }
  }

  var heard = List<Size>(), guessed = List<Size>()
  for other, port in net.ports {
    invariant every found in heard { lead(net, at, found) == :heard }
    invariant every found in guessed { lead(net, at, found) == :guessed }
    invariant every done in 0..other {
      (if lead(net, at, done) == :heard { heard.has(done) })
        and (if lead(net, at, done) == :guessed { guessed.has(done) })
    }

    match leads.between(net.ports[at], port, net.reach) {
      some(:heard) => heard.push(other)
      some(:guessed) => guessed.push(other)
      none => {}
    }
  }

  if heard.is_empty() { guessed } else { heard }
}

// The radios that a station hears under its own network name, and that no dump has under that name.
fn find_unknown_hubs(net: Network, at: Size) -> List<Mac> {
  station = net.ports[at]
  var unknown = List<Mac>()
  if station.settings.kind is not :station { return unknown }
  for neighbor in station.settings.neighbors {
    if not leads.is_same_ssid(station.settings.ssid, neighbor.ssid) { continue }
    is_known = net.ports.any(
      port => port.settings.mac == neighbor.mac and leads.has_same_ssid(station, port)
    )
    if not is_known { unknown.push_unique(neighbor.mac) }
  }

  unknown
}

fn choose(net: Network, at: Size, candidates: [Size], unknown_hubs: [Mac]) -> Choice {
  port = net.ports[at]
  if candidates.size + unknown_hubs.size > 1 {
    return :unsure(if port.settings.kind is :station { :several_hubs } else { :several_ports })
  }

  if not unknown_hubs.is_empty() { return :unsure(:hub_has_no_dump) }
  only = candidates.first() else return :unsure(:no_candidate)

  // A port that hears others, but not its one candidate, is probably linked to one of those.
  is_guess = leads.between(port, net.ports[only], net.reach) == :guessed
  if is_guess and not port.settings.neighbors.is_empty() { return :unsure(:hears_others) }
  :sure(only)
}

pub fn decide(net: Network, at: Size) -> Decision {
  require at < net.ports.size
  claim is_sound(net, at, result)

  candidates = find_candidates(net, at)
  unknown_hubs = find_unknown_hubs(net, at)
  Decision { candidates, unknown_hubs, choice: choose(net, at, candidates, unknown_hubs) }
}
