// Decides which port each port would join, if only it were asked.
//
// Each rule is written twice, so that one slip can't change both: as a spec function for the
// claims, and as code that's proved to agree. The code for `is_x` is `find_xs`, and for `x_spec`
// it's `x`.
part marks, scans, cables

import ./leads { Lead }
import ./mac { Mac }
import ./network { Network, Port }
import ./ssids

// Why a port is left unconnected.
pub type Doubt =
  | no_candidate
  | several_hubs
  | several_ports
  | hears_others
  | hub_has_no_dump
  | hub_name_differs
  | not_mutual
  | may_be_radio
  | no_sure_station

pub type Choice = sure(Size) | unsure(Doubt)

// `unknown_hubs` are candidates too, but there's no port to name them by.
pub data Decision { candidates: List<Size>, unknown_hubs: List<Mac>, choice: Choice }

pub fn decide(net: Network, at: Size) -> Decision {
  require at < net.ports.size
  claim is_sound(net, at, result)
  claim every other in 0..net.ports.size {
    (result.choice == :sure(other)) == is_settled(net, at, other)
  }

  // Other ports aren't told, so an end of a confirmed cable is still their candidate.
  if net.pairs.partner(at) is some(partner) {
    return Decision { candidates: [partner], unknown_hubs: [], choice: :sure(partner) }
  }

  match net.ports[at].settings.kind {
    :station => {
      found = find_leads(net, at)
      decide_by_marks(net, at, found) else decide_by_scan(net, at, found)
    }
    :ethernet => decide_cable(net, at, find_leads(net, at))

    // An access point is chosen by its stations, and an `other` port is never linked.
    :ap | :other => Decision { candidates: [], unknown_hubs: [], choice: :unsure(:no_candidate) }
  }
}

// The survey says that these two ports aren't linked.
pub spec fn is_struck(net: Network, at: Int, other: Int) -> Bool {
  0 <= at < net.ports.size and 0 <= other < net.ports.size and net.pairs.strikes(at, other)
}

// The survey has confirmed a link for this station or Ethernet port.
pub spec fn is_surveyed(net: Network, at: Int) -> Bool {
  0 <= at < net.ports.size and net.pairs.partner(at) is not none
}

pub spec fn is_confirmed(net: Network, at: Int, other: Int) -> Bool {
  0 <= at < net.ports.size and net.pairs.partner(at) is some(partner) and partner == other
}

pub spec fn lead(net: Network, at: Int, other: Int) -> Lead? {
  if 0 <= at < net.ports.size and 0 <= other < net.ports.size and not is_struck(net, at, other) {
    leads.between(net.ports[at], net.ports[other], net.reach)
  } else {
    none
  }
}

// A port's best leads are those that are marked. With no mark that counts, they're those that were
// heard, or its guesses if none was.
pub spec fn has_best_lead(net: Network, at: Int, other: Int) -> Bool {
  if goes_by_marks(net, at) { return lead(net, at, other) == :joined }
  lead(net, at, other) == :heard
    or (lead(net, at, other) == :guessed
      and every rival in 0..net.ports.size { lead(net, at, rival) != :heard })
}

// The station may belong to a hub with this MAC address, which no access point's dump has.
pub spec fn is_unknown_hub(net: Network, at: Int, mac: Mac) -> Bool {
  if is_surveyed(net, at) { return false }
  if goes_by_marks(net, at) { return is_undumped_mark(net, at, mac) }
  is_unexplained_hub(net, at, mac)
}

pub spec fn is_candidate(net: Network, at: Int, other: Int) -> Bool {
  if is_surveyed(net, at) { return is_confirmed(net, at, other) }
  has_best_lead(net, at, other)
    or is_marked_rival(net, at, other)
    or is_misnamed_hub(net, at, other)
    or is_rival_bridge(net, at, other)
    or is_unplaced_rival(net, at, other)
}

// The port has no candidate but `other`, and either that was confirmed, marked or heard, or
// nothing speaks against a guess.
pub spec fn is_settled(net: Network, at: Int, other: Int) -> Bool {
  opaque

  claim if result { 0 <= at < net.ports.size and 0 <= other < net.ports.size }

  (is_confirmed(net, at, other)
      or lead(net, at, other) == :joined
      or lead(net, at, other) == :heard
      or (lead(net, at, other) == :guessed and net.ports[at].settings.neighbors.size == 0))
    and (every rival in 0..net.ports.size { is_candidate(net, at, rival) == (rival == other) })
    and every mac: Mac { not is_unknown_hub(net, at, mac) }
}

// The decision lists all the port's candidates, and is sure only if there's just one.
pub spec fn is_sound(net: Network, at: Int, decision: Decision) -> Bool {
  (every other in decision.candidates { is_candidate(net, at, other) })
    and (every other in 0..net.ports.size {
      if is_candidate(net, at, other) { decision.candidates.has(other) }
    })
    and (every mac: Mac {
      decision.unknown_hubs.has(mac) == is_unknown_hub(net, at, mac)
    })
    and if decision.choice is :sure(only) {
      decision.candidates == [only]
        and decision.unknown_hubs.is_empty()
        and (is_confirmed(net, at, only) or lead(net, at, only) is not none)
    } else {
      true
    }
}

// The decision is sound, and is sure of a port just when the rules settle on that one.
spec fn follows_the_rules(net: Network, at: Int, decision: Decision) -> Bool {
  is_sound(net, at, decision) and every other in 0..net.ports.size {
    (decision.choice == :sure(other)) == is_settled(net, at, other)
  }
}

pub spec fn is_rising(ports: [Size]) -> Bool {
  every i in 0..ports.size {
    every j in 0..i { ports[j] < ports[i] }
  }
}

// The ports that one port has a lead to, by the kind of lead.
data Leads { joined: List<Size>, heard: List<Size>, guessed: List<Size> }

spec fn Leads.belong_to(self, net: Network, at: Size) -> Bool {
  is_rising(@joined)
    and is_rising(@heard)
    and is_rising(@guessed)
    and (every other in @joined { lead(net, at, other) == :joined })
    and (every other in @heard { lead(net, at, other) == :heard })
    and (every other in @guessed { lead(net, at, other) == :guessed })
    and every other in 0..net.ports.size {
      (if lead(net, at, other) == :joined { @joined.has(other) })
        and (if lead(net, at, other) == :heard { @heard.has(other) })
        and (if lead(net, at, other) == :guessed { @guessed.has(other) })
    }
}

fn find_leads(net: Network, at: Size) -> Leads {
  require at < net.ports.size
  claim result.belong_to(net, at)

  var joined = List<Size>(), heard = List<Size>(), guessed = List<Size>()
  for other, port in net.ports {
    basis = leads.between(net.ports[at], port, net.reach) else continue
    if net.pairs.strikes(at, other) { continue }
    match basis {
      :joined => joined.push(other)
      :heard => heard.push(other)
      :guessed => guessed.push(other)
    }
  }

  Leads { joined, heard, guessed }
}

fn Leads.best_unmarked(self) -> [Size] {
  if @heard.is_empty() { @guessed } else { @heard }
}

// What a port chooses if its best lead is its only candidate. One that hears others, but not that
// candidate, is probably linked to one of those.
fn Leads.choose_only(self, port: Port, only: Size) -> Choice {
  is_guess = @heard.is_empty()
  if is_guess and not port.settings.neighbors.is_empty() { return :unsure(:hears_others) }
  :sure(only)
}
