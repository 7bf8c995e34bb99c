// Decides which port each port would join, if only it were asked.
//
// Each rule is written twice, so that one slip can't change both: as a spec function for the
// claims, and as code that's proved to agree. The code for `is_x` is `find_xs`, and for `x_spec`
// it's `x`.
part marks, scans, cables

import ./leads { Lead }
import ./mac { Mac }
import ./network { Network, Port }

// Why a port is left unconnected.
pub type Doubt =
  | no_candidate
  | several_hubs
  | several_ports
  | hears_others
  | hub_has_no_dump
  | hub_name_differs
  | not_mutual
  | may_be_radio
  | no_sure_station

pub type Choice = sure(Size) | unsure(Doubt)

// `unknown_hubs` are candidates too, but there's no port to name them by.
pub data Decision { candidates: List<Size>, unknown_hubs: List<Mac>, choice: Choice }

// The survey says that these two ports aren't linked.
pub spec fn is_struck(net: Network, at: Int, other: Int) -> Bool {
  0 <= at < net.ports.size and 0 <= other < net.ports.size and net.pairs.strikes(at, other)
}

// The survey has confirmed a link for this station or Ethernet port.
pub spec fn is_surveyed(net: Network, at: Int) -> Bool {
  0 <= at < net.ports.size and net.pairs.partner(at) is not none
}

pub spec fn is_confirmed(net: Network, at: Int, other: Int) -> Bool {
  0 <= at < net.ports.size and net.pairs.partner(at) is some(partner) and partner == other
}

pub spec fn lead(net: Network, at: Int, other: Int) -> Lead? {
  if 0 <= at < net.ports.size and 0 <= other < net.ports.size and not is_struck(net, at, other) {
    leads.between(net.ports[at], net.ports[other], net.reach)
  } else {
    none
  }
}

// A port's best leads are those that are marked. With no mark that counts, they're those that were
// heard, or its guesses if none was.
pub spec fn has_best_lead(net: Network, at: Int, other: Int) -> Bool {
  if goes_by_marks(net, at) { return lead(net, at, other) == :joined }
  lead(net, at, other) == :heard
    or (lead(net, at, other) == :guessed
      and every rival in 0..net.ports.size { lead(net, at, rival) != :heard })
}

// No dump says what the suspect is, so it may be a hub.
pub spec fn is_unknown_hub(net: Network, at: Int, mac: Mac) -> Bool {
  if is_surveyed(net, at) { return false }
  if goes_by_marks(net, at) { return is_undumped_mark(net, at, mac) }
  net.ports.get(at) is some(station)
    and is_suspected_hub(net, at, mac)
    and not is_struck_mac_spec(net, at, mac)
    and every port in net.ports {
      if port.settings.mac == mac {
        port.settings.kind is not :ap and port.settings.ssid != station.settings.ssid
      }
    }
}

pub spec fn is_candidate(net: Network, at: Int, other: Int) -> Bool {
  if is_surveyed(net, at) { return is_confirmed(net, at, other) }
  has_best_lead(net, at, other)
    or is_marked_rival(net, at, other)
    or is_misnamed_hub(net, at, other)
    or is_rival_bridge(net, at, other)
    or is_unplaced_rival(net, at, other)
}

// The port has no candidate but `other`, and either that was confirmed, marked or heard, or
// nothing speaks against a guess.
pub spec fn is_settled(net: Network, at: Int, other: Int) -> Bool {
  opaque

  claim if result { 0 <= at < net.ports.size and 0 <= other < net.ports.size }

  (is_confirmed(net, at, other)
      or lead(net, at, other) == :joined
      or lead(net, at, other) == :heard
      or (lead(net, at, other) == :guessed and net.ports[at].settings.neighbors.size == 0))
    and (every rival in 0..net.ports.size { is_candidate(net, at, rival) == (rival == other) })
    and every mac: Mac { not is_unknown_hub(net, at, mac) }
}

// The decision lists all the port's candidates, and is sure only if there's just one.
pub spec fn is_sound(net: Network, at: Int, decision: Decision) -> Bool {
  (every other in decision.candidates { is_candidate(net, at, other) })
    and (every other in 0..net.ports.size {
      if is_candidate(net, at, other) { decision.candidates.has(other) }
    })
    and (every mac: Mac {
      decision.unknown_hubs.has(mac) == is_unknown_hub(net, at, mac)
    })
    and if decision.choice is :sure(only) {
      decision.candidates == [only]
        and decision.unknown_hubs.is_empty()
        and (is_confirmed(net, at, only) or lead(net, at, only) is not none)
    } else {
      true
    }
}

pub spec fn is_rising(ports: [Size]) -> Bool {
  every i in 0..ports.size {
    every j in 0..i { ports[j] < ports[i] }
  }
}

// The ports that one port has a lead to, by the kind of lead.
data Leads { joined: List<Size>, heard: List<Size>, guessed: List<Size> }

fn find_leads(net: Network, at: Size) -> Leads {
  require at < net.ports.size
  claim is_rising(result.joined) and is_rising(result.heard) and is_rising(result.guessed)
  claim every other in result.joined { lead(net, at, other) == :joined }
  claim every other in result.heard { lead(net, at, other) == :heard }
  claim every other in result.guessed { lead(net, at, other) == :guessed }
  claim every other in 0..net.ports.size {
    (if lead(net, at, other) == :joined { result.joined.has(other) })
      and (if lead(net, at, other) == :heard { result.heard.has(other) })
      and (if lead(net, at, other) == :guessed { result.guessed.has(other) })
  }

  var joined = List<Size>(), heard = List<Size>(), guessed = List<Size>()
  for other, port in net.ports {
    basis = leads.between(net.ports[at], port, net.reach) else continue
    if net.pairs.strikes(at, other) { continue }
    match basis {
      :joined => joined.push(other)
      :heard => heard.push(other)
      :guessed => guessed.push(other)
    }
  }

  Leads { joined, heard, guessed }
}

fn choose(net: Network, at: Size, candidates: [Size], unknown_hubs: [Mac]) -> Choice {
  port = net.ports[at]
  if candidates.size + unknown_hubs.size > 1 {
    return :unsure(if port.settings.kind is :station { :several_hubs } else { :several_ports })
  }

  if not unknown_hubs.is_empty() { return :unsure(:hub_has_no_dump) }
  only = candidates.first() else return :unsure(:no_candidate)

  // A candidate without a lead is a misnamed hub or a cable's rival, and neither is ever joined.
  basis = leads.between(port, net.ports[only], net.reach) else return :unsure(
    if port.settings.kind is :station { :hub_name_differs } else { :not_mutual }
  )

  // A port that hears others, but not its one candidate, is probably linked to one of those.
  if basis is :guessed and not port.settings.neighbors.is_empty() { return :unsure(:hears_others) }
  :sure(only)
}

pub fn decide(net: Network, at: Size) -> Decision {
  require at < net.ports.size
  claim is_sound(net, at, result)
  claim every other in 0..net.ports.size {
    (result.choice == :sure(other)) == is_settled(net, at, other)
  }

  // Other ports aren't told, so an end of a confirmed cable is still their candidate.
  if net.pairs.partner(at) is some(partner) {
    return Decision { candidates: [partner], unknown_hubs: [], choice: :sure(partner) }
  }

  found = find_leads(net, at)
  if decide_by_marks(net, at, found.joined) is some(decision) { return decision }

  suspects = find_suspected_hubs(net, at)
  best = if found.heard.is_empty() { found.guessed } else { found.heard }
  rivals = find_cable_rivals(net, at, best)
  candidates = best + find_misnamed_hubs(net, at, suspects) + rivals.bridges + rivals.unplaced
  unknown_hubs = suspects.filter(
    suspect => not is_accounted_for(net, at, suspect) and not is_struck_mac(net, at, suspect)
  )
  prove every other in candidates { other < net.ports.size and is_candidate(net, at, other) }
  prove if candidates.size > 1 {
    candidates[0] != candidates[1]
      and is_candidate(net, at, candidates[0])
      and is_candidate(net, at, candidates[1])
  }

  prove every mac: Mac { unknown_hubs.has(mac) == is_unknown_hub(net, at, mac) }
  prove if unknown_hubs.size > 0 { is_unknown_hub(net, at, unknown_hubs[0]) }

  choice = choose(net, at, candidates, unknown_hubs)
  Decision { candidates, unknown_hubs, choice }
}
