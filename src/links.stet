// Turns each port's choice into links.
import ./choices { Decision, Doubt }
import ./network { Network }

// The members have each joined the anchor, which is an access point or the first end of a cable.
pub data Link { anchor: Size, members: List<Size> }

pub type Shape = cable | pair | hub

// There's a decision for each port.
pub data Wiring { decisions: List<Decision>, links: List<Link> }

pub fn Link.has(self, port: Size) -> Bool { @anchor == port or @members.has(port) }

pub fn Link.shape(self, net: Network) -> Shape {
  if net.ports[@anchor].settings.kind is :ethernet { return :cable }
  if @members.size == 1 { :pair } else { :hub }
}

// The port whose link the one at `at` is a member of. An access point takes every station that's
// sure of it, but a cable's ends have to choose each other.
fn anchor_of(net: Network, decisions: [Decision], at: Size) -> Size? {
  :sure(other) = decisions[at].choice else return none
  if net.ports[at].settings.kind is :station { return other }
  if other < at and decisions[other].choice == :sure(at) { other } else { none }
}

// Makes a link of each anchor and the ports that have joined it.
fn gather(anchors: [Size?]) -> List<Link> {
  var links = List<Link>()
  for anchor in 0..anchors.size {
    var members = List<Size>()
    for port, joined in anchors {
      if joined == anchor { members.push(port) }
    }

    if not members.is_empty() { links.push(Link { anchor, members }) }
  }

  links
}

pub fn connect(net: Network) -> Wiring {
  decisions = List.filled_by(net.ports.size, at => choices.decide(net, at))
  anchors = List.filled_by(net.ports.size, at => anchor_of(net, decisions, at))
  Wiring { decisions, links: gather(anchors) }
}

// The unconnected stations that have this port among their candidates.
pub fn Wiring.undecided_stations(self, net: Network, hub: Size) -> List<Size> {
  var stations = List<Size>()
  for at, decision in @decisions {
    is_undecided = net.ports[at].settings.kind is :station and decision.choice is :unsure(_)
    if is_undecided and decision.candidates.has(hub) { stations.push(at) }
  }

  stations
}

// Why a port that's in no link was left out, and the ports that it might be linked to.
pub fn Wiring.explain(self, net: Network, at: Size) -> (Doubt, List<Size>) {
  if net.ports[at].settings.kind is :ap {
    stations = @undecided_stations(net, at)
    return (if stations.is_empty() { :no_candidate } else { :no_sure_station }, stations)
  }

  decision = @decisions[at]
  match decision.choice {
    :unsure(doubt) => (doubt, decision.candidates)
    :sure(_) => (:not_mutual, decision.candidates)
  }
}
