// Decides which port each port would join, if only it were asked.
import ./leads
import ./network { Network }

// Why a port is left unconnected.
pub type Doubt =
  | no_candidate
  | several_hubs
  | several_ports
  | hears_others
  | not_mutual
  | no_sure_station

pub type Choice = sure(Size) | unsure(Doubt)

pub data Decision { candidates: List<Size>, choice: Choice }

// The ports that the one at `at` has its best kind of lead to.
fn find_candidates(net: Network, at: Size) -> List<Size> {
  var heard = List<Size>(), guessed = List<Size>()
  for other, port in net.ports {
    match leads.between(net.ports[at], port, net.reach) {
      some(:heard) => heard.push(other)
      some(:guessed) => guessed.push(other)
      none => {}
    }
  }

  if heard.is_empty() { guessed } else { heard }
}

fn choose(net: Network, at: Size, candidates: [Size]) -> Choice {
  port = net.ports[at]
  if candidates.size > 1 {
    return :unsure(if port.settings.kind is :station { :several_hubs } else { :several_ports })
  }

  only = candidates.first() else return :unsure(:no_candidate)

  // A port that hears others, but not its one candidate, is probably linked to one of those.
  is_guess = leads.between(port, net.ports[only], net.reach) == :guessed
  if is_guess and not port.settings.neighbors.is_empty() { return :unsure(:hears_others) }
  :sure(only)
}

pub fn decide(net: Network, at: Size) -> Decision {
  candidates = find_candidates(net, at)
  Decision { candidates, choice: choose(net, at, candidates) }
}
