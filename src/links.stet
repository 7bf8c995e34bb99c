// Turns each port's choice into links.
part link_claims

import ./choices { Decision, Doubt, is_rising }
import ./dumps { Neighbor }
import ./geo
import ./leads
import ./mac { Mac }
import ./network { Network }
import ./ssids

// The members have each joined the anchor, which is an access point or the first end of a cable.
pub data Link { anchor: Size, members: List<Size> }

pub type Shape = cable | pair | hub

// There's a decision for each port.
pub data Wiring { decisions: List<Decision>, links: List<Link> }

pub fn Link.has(self, port: Size) -> Bool { @anchor == port or @members.has(port) }

// An access point also serves the stations that it marks and nobody dumped.
pub fn Link.shape(self, net: Network) -> Shape {
  anchor = net.ports[@anchor].settings
  if anchor.kind is :ethernet { return :cable }
  is_pair = @members.size == 1
    and anchor.neighbors.all(neighbor => not neighbor.joined or net.has_mac(neighbor.mac))
  if is_pair { :pair } else { :hub }
}

// A station joins the hub that it's settled on, and of two Ethernet ports that are settled on each
// other, the later joins the earlier, unless what's between them may be a radio link and
// isn't confirmed.
pub spec fn joins(net: Network, at: Int, anchor: Int) -> Bool {
  choices.is_settled(net, at, anchor)
    and (net.ports[at].settings.kind is :station
      or (anchor < at
        and choices.is_settled(net, anchor, at)
        and (choices.is_confirmed(net, at, anchor) or not may_be_radio_spec(net, at, anchor))))
}

pub fn connect(net: Network) -> Wiring {
  claim uses_each_port_once(result.links)
  claim every link in result.links {
    every member in link.members { is_justified(net, link.anchor, member) }
  }

  claim every link in result.links { is_chosen(net, result.decisions, link) }

  // The links are exactly those that README.md's rules give.
  claim every link in result.links {
    link.members.size > 0 and every member in link.members { joins(net, member, link.anchor) }
  }

  claim every at: Size, anchor: Size {
    if joins(net, at, anchor) {
      any link in result.links { link.anchor == anchor and link.members.has(at) }
    }
  }

  // Each confirmed link is made, and no struck pair is linked.
  claim every at: Size, other: Size {
    if choices.is_confirmed(net, at, other) {
      are_linked(result.links, at, other) or are_linked(result.links, other, at)
    }
  }

  claim every link in result.links {
    every member in link.members { not choices.is_struck(net, member, link.anchor) }
  }

  claim result.decisions.size == net.ports.size
  claim every at in 0..net.ports.size { choices.is_sound(net, at, result.decisions[at]) }
  claim every at: Int, hub: Int, other_hub: Int {
    if is_torn(net, at, hub, other_hub) {
      every link in result.links {
        link.anchor != at and every member in link.members { member != at }
      }
    }
  }

  claim every at: Int, mac: Mac {
    if choices.is_unknown_hub(net, at, mac) {
      every link in result.links {
        link.anchor != at and every member in link.members { member != at }
      }
    }
  }

  decisions = List.filled_by(net.ports.size, at => choices.decide(net, at))
  anchors = List.filled_by(net.ports.size, at => anchor_of(net, decisions, at))

  // A port only joins its one candidate.
  prove every at in 0..net.ports.size {
    if anchors[at] is some(anchor) {
      decisions[at].candidates == [anchor]
        and decisions[at].unknown_hubs.is_empty()
        and (choices.is_confirmed(net, at, anchor) or choices.has_best_lead(net, at, anchor))
    }
  }

  prove every at in 0..net.ports.size {
    if anchors[at] is some(anchor) {
      is_justified(net, anchor, at)
        and net.ports[anchor].settings.kind is not :station
        and anchors[anchor] is none
    }
  }

  // The code's anchors are those of the rule, so gathering them makes just the right links.
  prove every at in 0..net.ports.size {
    every anchor in 0..net.ports.size { (anchors[at] == anchor) == joins(net, at, anchor) }
  }

  Wiring { decisions, links: gather(anchors) }
}

// The port whose link the one at `at` is a member of. An access point takes every station that's
// sure of it, and a cable's later end is a member of the earlier one's link.
fn anchor_of(net: Network, decisions: [Decision], at: Size) -> Size? {
  :sure(other) = decisions[at].choice else return none
  if net.ports[at].settings.kind is :station { return other }
  if other < at and doubt_about_cable(net, decisions, at, other) is none { other } else { none }
}

// Why an Ethernet port isn't cabled to the port that it's sure of, or none if it is.
fn doubt_about_cable(net: Network, decisions: [Decision], at: Size, other: Size) -> Doubt? {
  if decisions[other].choice != :sure(at) { return :not_mutual }
  if net.pairs.partner(at) != other and may_be_radio(net, at, other) { return :may_be_radio }
  none
}

// Radios bridge their ports, so over the air two Ethernet ports look just as they do over a cable.
fn may_be_radio(net: Network, at: Size, other: Size) -> Bool {
  (near, far) = (net.ports[at], net.ports[other])
  near.site != far.site
    and leads.share_radio_network(net.devices[near.device].dump, net.devices[far.device].dump)
}

// The ports are at different sites, on devices whose radios share a network name.
spec fn may_be_radio_spec(net: Network, at: Int, other: Int) -> Bool {
  net.ports.get(at) is some(near)
    and net.ports.get(other) is some(far)
    and near.site != far.site
    and leads.share_radio_network(net.devices[near.device].dump, net.devices[far.device].dump)
}

// Why a port that's in no link was left out, and the ports that it might be linked to.
pub fn Wiring.explain(self, net: Network, at: Size) -> (Doubt, List<Size>) {
  if net.ports[at].settings.kind is :ap {
    stations = @undecided_stations(net, at)
    return (if stations.is_empty() { :no_candidate } else { :no_sure_station }, stations)
  }

  decision = @decisions[at]
  reason = match decision.choice {
    :unsure(doubt) => doubt
    :sure(other) => doubt_about_cable(net, @decisions, at, other) else panic("it's in no link")
  }

  (reason, decision.candidates)
}

pub fn Wiring.undecided_stations(self, net: Network, hub: Size) -> List<Size> {
  claim every at: Size { result.has(at) == is_undecided(net, self, at, hub) }

  // A station may mark the end of a cable, but it can't belong to that.
  var stations = List<Size>()
  if net.ports[hub].settings.kind is not :ap { return stations }
  for at, decision in @decisions {
    is_unsure = net.ports[at].settings.kind is :station and decision.choice is :unsure(_)
    if is_unsure and decision.candidates.has(hub) { stations.push(at) }
  }

  stations
}

// The station at `at` isn't sure of any hub, and has this access point among its candidates.
pub spec fn is_undecided(net: Network, wiring: Wiring, at: Int, hub: Size) -> Bool {
  net.ports.get(hub)?.settings.kind == :ap
    and net.ports.get(at) is some(station)
    and station.settings.kind is :station
    and wiring.decisions.get(at) is some(decision)
    and decision.choice is :unsure(_)
    and decision.candidates.has(hub)
}

// Makes a link of each anchor and the ports that have joined it.
fn gather(anchors: [Size?]) -> List<Link> {
  // An anchor joins nothing itself, which is why no two links overlap.
  proved require every joined in anchors {
    if joined is some(anchor) { anchor < anchors.size and anchors[anchor] is none }
  }

  claim uses_each_port_once(result)
  claim every link in result { is_gathered(anchors, link) }
  claim every port, joined in anchors {
    if joined is some(anchor) {
      any link in result { link.anchor == anchor and link.members.has(port) }
    }
  }

  claim every i in 0..result.size {
    every j in 0..i { result[j].anchor < result[i].anchor }
  }

  var links = List<Link>()
  for anchor in 0..anchors.size {
    invariant every port, joined in anchors {
      if joined is some(done) and done < anchor {
        any link in links { link.anchor == done and link.members.has(port) }
      }
    }

    invariant every link in links { link.anchor < anchor and is_gathered(anchors, link) }

    members = members_of(anchors, anchor)
    if not members.is_empty() { links.push(Link { anchor, members }) }
  }

  links
}

fn members_of(anchors: [Size?], anchor: Size) -> List<Size> {
  claim is_rising(result)
  claim every member in result { member < anchors.size and anchors[member] == anchor }
  claim every port, joined in anchors {
    if joined == anchor { result.has(port) }
  }

  var members = List<Size>()
  for port, joined in anchors {
    if joined == anchor { members.push(port) }
  }

  members
}

spec fn is_gathered(anchors: [Size?], link: Link) -> Bool {
  link.members.size > 0
    and is_rising(link.members)
    and every member in link.members { member < anchors.size and anchors[member] == link.anchor }
}

// No port is in two links, or in one link twice.
pub spec fn uses_each_port_once(links: [Link]) -> Bool {
  (every link in links {
    not link.members.has(link.anchor) and is_rising(link.members)
  })
    and every i in 0..links.size {
      every j in 0..i {
        not links[j].has(links[i].anchor)
          and every member in links[i].members { not links[j].has(member) }
      }
    }
}

// These ports are at one site, are confirmed, or have more in common than private addresses.
pub spec fn is_justified(net: Network, anchor: Int, member: Int) -> Bool {
  0 <= anchor < net.ports.size
    and 0 <= member < net.ports.size
    and (net.ports[member].site == net.ports[anchor].site
      or choices.is_confirmed(net, member, anchor)
      or leads.share_more_than_private_addresses(
        net.ports[member].settings,
        net.ports[anchor].settings,
      ))
}

// The port at `at` is a station that could belong to either of two hubs.
pub spec fn is_torn(net: Network, at: Int, hub: Int, other_hub: Int) -> Bool {
  0 <= at < net.ports.size
    and net.ports[at].settings.kind is :station
    and hub != other_hub
    and choices.is_candidate(net, at, hub)
    and choices.is_candidate(net, at, other_hub)
}

// Each member is sure of the anchor, which isn't a station.
pub spec fn is_chosen(net: Network, decisions: [Decision], link: Link) -> Bool {
  net.ports.get(link.anchor) is some(anchor)
    and anchor.settings.kind is not :station
    and every member in link.members {
      member < decisions.size and decisions[member].choice == :sure(link.anchor)
    }
}

pub spec fn are_linked(links: [Link], member: Size, anchor: Size) -> Bool {
  any link in links { link.anchor == anchor and link.members.has(member) }
}
