// Turns each port's choice into links.
import ./choices { Decision, Doubt, is_rising }
import ./dumps { Neighbor }
import ./geo
import ./leads
import ./mac { Mac }
import ./network { Network }
import ./ssids

// The members have each joined the anchor, which is an access point or the first end of a cable.
pub data Link { anchor: Size, members: List<Size> }

pub type Shape = cable | pair | hub

// There's a decision for each port.
pub data Wiring { decisions: List<Decision>, links: List<Link> }

pub fn Link.has(self, port: Size) -> Bool { @anchor == port or @members.has(port) }

// An access point also serves the stations that it marks and nobody dumped.
pub fn Link.shape(self, net: Network) -> Shape {
  anchor = net.ports[@anchor].settings
  if anchor.kind is :ethernet { return :cable }
  is_pair = @members.size == 1
    and anchor.neighbors.all(neighbor => not neighbor.joined or net.has_mac(neighbor.mac))
  if is_pair { :pair } else { :hub }
}

// No port is in two links, or in one link twice.
pub spec fn uses_each_port_once(links: [Link]) -> Bool {
  (every link in links {
    not link.members.has(link.anchor) and is_rising(link.members)
  })
    and every i in 0..links.size {
      every j in 0..i {
        not links[j].has(links[i].anchor)
          and every member in links[i].members { not links[j].has(member) }
      }
    }
}

// These ports are at one site, are confirmed, or have more in common than private addresses.
pub spec fn is_justified(net: Network, anchor: Int, member: Int) -> Bool {
  0 <= anchor < net.ports.size
    and 0 <= member < net.ports.size
    and (net.ports[member].site == net.ports[anchor].site
      or choices.is_confirmed(net, member, anchor)
      or leads.share_more_than_private_addresses(
        net.ports[member].settings,
        net.ports[anchor].settings,
      ))
}

// The port at `at` is a station that could belong to either of two hubs.
pub spec fn is_torn(net: Network, at: Int, hub: Int, other_hub: Int) -> Bool {
  0 <= at < net.ports.size
    and net.ports[at].settings.kind is :station
    and hub != other_hub
    and choices.is_candidate(net, at, hub)
    and choices.is_candidate(net, at, other_hub)
}

spec fn is_other_network(ssid: Text?, own: Text?) -> Bool {
  not ssids.is_blank_spec(ssid) and ssid != own
}

// Neither the station's entry for this neighbor nor any dump shows that it isn't the station's hub.
// This is worded apart from the rules on candidates, so that one slip can't change both.
spec fn may_be_its_hub(net: Network, station: network.Port, neighbor: Neighbor) -> Bool {
  own = station.settings.ssid
  not is_other_network(neighbor.ssid, own)
    and (every port in net.ports {
      if port.device == station.device { port.settings.mac != neighbor.mac }
    })
    and ((every port in net.ports { port.settings.mac != neighbor.mac }) or any port in net.ports {
      port.settings.mac == neighbor.mac
        and port.settings.kind is :ap
        and not is_other_network(port.settings.ssid, own)
    })
}

// The survey says that the station isn't linked to an access point that has this MAC address.
spec fn is_struck_hub(net: Network, at: Int, mac: Mac) -> Bool {
  any hub, port in net.ports {
    port.settings.kind is :ap and port.settings.mac == mac and choices.is_struck(net, at, hub)
  }
}

// Without a confirmation or a mark, a station is only ever joined to a hub if all the other radios
// that it hears are ruled out.
pub proof fn no_rival_hub_is_overlooked(net: Network, at: Size, hub: Size, neighbor: Neighbor) {
  require joins(net, at, hub), net.ports[at].settings.kind is :station
  require not choices.is_confirmed(net, at, hub)
  require not leads.either_marks_spec(net.ports[at].settings, net.ports[hub].settings)
  require net.ports[at].settings.neighbors.has(neighbor)
  claim if may_be_its_hub(net, net.ports[at], neighbor)
      and not is_struck_hub(net, at, neighbor.mac) {
    net.ports[hub].settings.mac == neighbor.mac
  }

  prove not choices.goes_by_marks(net, at)
}

// These are a station and an access point of its network name on another device. One marks the
// other, and the survey doesn't strike them.
spec fn is_live(net: Network, at: Int, hub: Int) -> Bool {
  net.ports.get(at) is some(station)
    and net.ports.get(hub) is some(far)
    and station.settings.kind is :station
    and station.device != far.device
    and leads.is_hub_of(far.settings, station.settings)
    and leads.either_marks_spec(station.settings, far.settings)
    and not choices.is_struck(net, at, hub)
}

// A station joins a live hub whatever else it hears, if it marks no other address, no other access
// point marks it, no other hub is live and the survey doesn't confirm it.
pub proof fn a_lone_mark_is_followed(net: Network, at: Size, hub: Size) {
  require is_live(net, at, hub), not choices.is_surveyed(net, at)
  require every rival in 0..net.ports.size {
    if is_live(net, at, rival) { rival == hub }
  }

  require every neighbor in net.ports[at].settings.neighbors {
    if neighbor.joined { net.ports[hub].settings.mac == neighbor.mac }
  }

  require every rival, port in net.ports {
    if port.settings.kind is :ap and leads.marks_spec(port.settings, net.ports[at].settings.mac) {
      rival == hub
    }
  }

  claim joins(net, at, hub)
}

// Marks that disagree leave a station between two hubs, so that both are listed.
pub proof fn two_marks_are_a_tie(net: Network, at: Size, hub: Size, other_hub: Size) {
  require is_live(net, at, hub), is_live(net, at, other_hub), hub != other_hub
  require not choices.is_surveyed(net, at)
  claim is_torn(net, at, hub, other_hub)
}

// Only a survey can put a station on one hub while another is live, while any other device's access
// point marks it, or while it marks an address that's neither that hub's nor its own device's.
pub proof fn no_mark_is_overruled(net: Network, at: Size, hub: Size) {
  require joins(net, at, hub), net.ports[at].settings.kind is :station
  require not choices.is_confirmed(net, at, hub)
  claim every rival in 0..net.ports.size {
    if is_live(net, at, rival) { rival == hub }
  }

  claim every rival, port in net.ports {
    if port.settings.kind is :ap and leads.marks_spec(port.settings, net.ports[at].settings.mac) {
      rival == hub or port.device == net.ports[at].device or choices.is_struck(net, at, rival)
    }
  }

  claim every neighbor in net.ports[at].settings.neighbors {
    if neighbor.joined {
      any other, port in net.ports {
        port.settings.mac == neighbor.mac
          and (other == hub
            or port.device == net.ports[at].device
            or choices.is_struck(net, at, other))
      }
    }
  }
}

// A station joins the hub that it's settled on, and of two Ethernet ports that are settled on each
// other, the later joins the earlier, unless what's between them may be a radio link and
// isn't confirmed.
pub spec fn joins(net: Network, at: Int, anchor: Int) -> Bool {
  choices.is_settled(net, at, anchor)
    and (net.ports[at].settings.kind is :station
      or (anchor < at
        and choices.is_settled(net, anchor, at)
        and (choices.is_confirmed(net, at, anchor) or not is_radio_hop(net, at, anchor))))
}

// The ports are at different sites, on devices whose radios share a network name.
spec fn is_radio_hop(net: Network, at: Int, other: Int) -> Bool {
  net.ports.get(at) is some(near)
    and net.ports.get(other) is some(far)
    and near.site != far.site
    and leads.share_radio_network(net.devices[near.device].dump, net.devices[far.device].dump)
}

// A cable has two ends, so neither end hears a third device, unless that's known to be too far,
// or the survey strikes the port that's heard.
pub proof fn no_third_device_is_overlooked(net: Network, at: Size, anchor: Size, third: Size) {
  require joins(net, at, anchor), net.ports[at].settings.kind is :ethernet
  require not choices.is_confirmed(net, at, anchor)
  require third < net.ports.size, net.ports[third].settings.kind is :ethernet | :other
  claim if is_heard_and_may_be_near(net, at, third)
      or is_heard_and_may_be_near(net, anchor, third) {
    net.ports[third].device == net.ports[at].device
      or net.ports[third].device == net.ports[anchor].device
  }
}

spec fn is_heard_and_may_be_near(net: Network, at: Size, other: Size) -> Bool {
  leads.either_hears_spec(net.ports[at].settings, net.ports[other].settings)
    and not choices.is_struck(net, at, other)
    and not (geo.meters_between(net.ports[at].place, net.ports[other].place) is some(meters)
      and meters > F64(net.reach.cable))
}

// No cable joins two sites through devices whose radios share a network name. `own` and `theirs`
// are any ports of the devices at its two ends.
pub proof fn no_cable_doubles_a_radio_link(
  net: Network,
  at: Size,
  anchor: Size,
  own: network.Port,
  theirs: network.Port,
) {
  require joins(net, at, anchor), net.ports[at].settings.kind is :ethernet
  require not choices.is_confirmed(net, at, anchor)
  require net.ports.has(own), own.device == net.ports[at].device
  require net.ports.has(theirs), theirs.device == net.ports[anchor].device
  claim if own.settings.kind is :ap | :station
      and theirs.settings.kind is :ap | :station
      and not ssids.is_blank_spec(own.settings.ssid)
      and theirs.settings.ssid == own.settings.ssid {
    own.site == theirs.site
  }
}

// Radios bridge their ports, so over the air two Ethernet ports look just as they do over a cable.
fn may_be_radio(net: Network, at: Size, other: Size) -> Bool {
  (near, far) = (net.ports[at], net.ports[other])
  near.site != far.site
    and leads.share_radio_network(net.devices[near.device].dump, net.devices[far.device].dump)
}

// The port whose link the one at `at` is a member of. An access point takes every station that's
// sure of it, but a cable's ends have to choose each other.
fn anchor_of(net: Network, decisions: [Decision], at: Size) -> Size? {
  :sure(other) = decisions[at].choice else return none
  if net.ports[at].settings.kind is :station { return other }
  is_mutual = decisions[other].choice == :sure(at)
  is_cable = is_mutual and (net.pairs.partner(at) == other or not may_be_radio(net, at, other))
  if other < at and is_cable { other } else { none }
}

// Makes a link of each anchor and the ports that have joined it.
fn gather(anchors: [Size?]) -> List<Link> {
  // An anchor joins nothing itself, which is why no two links overlap.
  proved require every joined in anchors {
    if joined is some(anchor) { anchor < anchors.size and anchors[anchor] is none }
  }

  claim uses_each_port_once(result)
  claim every link in result { is_gathered(anchors, link) }
  claim every port, joined in anchors {
    if joined is some(anchor) {
      any link in result { link.anchor == anchor and link.members.has(port) }
    }
  }

  claim every i in 0..result.size {
    every j in 0..i { result[j].anchor < result[i].anchor }
  }

  var links = List<Link>()
  for anchor in 0..anchors.size {
    invariant every port, joined in anchors {
      if joined is some(done) and done < anchor {
        any link in links { link.anchor == done and link.members.has(port) }
      }
    }

    invariant every link in links { link.anchor < anchor and is_gathered(anchors, link) }

    members = members_of(anchors, anchor)
    if not members.is_empty() { links.push(Link { anchor, members }) }
  }

  links
}

fn members_of(anchors: [Size?], anchor: Size) -> List<Size> {
  claim is_rising(result)
  claim every member in result { member < anchors.size and anchors[member] == anchor }
  claim every port, joined in anchors {
    if joined == anchor { result.has(port) }
  }

  var members = List<Size>()
  for port, joined in anchors {
    if joined == anchor { members.push(port) }
  }

  members
}

spec fn is_gathered(anchors: [Size?], link: Link) -> Bool {
  link.members.size > 0
    and is_rising(link.members)
    and every member in link.members { member < anchors.size and anchors[member] == link.anchor }
}

// Each member is sure of the anchor, which isn't a station.
pub spec fn is_chosen(net: Network, decisions: [Decision], link: Link) -> Bool {
  net.ports.get(link.anchor) is some(anchor)
    and anchor.settings.kind is not :station
    and every member in link.members {
      member < decisions.size and decisions[member].choice == :sure(link.anchor)
    }
}

pub spec fn are_linked(links: [Link], member: Size, anchor: Size) -> Bool {
  any link in links { link.anchor == anchor and link.members.has(member) }
}

pub fn connect(net: Network) -> Wiring {
  claim uses_each_port_once(result.links)
  claim every link in result.links {
    every member in link.members { is_justified(net, link.anchor, member) }
  }

  claim every link in result.links { is_chosen(net, result.decisions, link) }

  // The links are exactly those that README.md's rules give.
  claim every link in result.links {
    link.members.size > 0 and every member in link.members { joins(net, member, link.anchor) }
  }

  claim every at: Size, anchor: Size {
    if joins(net, at, anchor) {
      any link in result.links { link.anchor == anchor and link.members.has(at) }
    }
  }

  // Each confirmed link is made, and no struck pair is linked.
  claim every at: Size, other: Size {
    if choices.is_confirmed(net, at, other) {
      are_linked(result.links, at, other) or are_linked(result.links, other, at)
    }
  }

  claim every link in result.links {
    every member in link.members { not choices.is_struck(net, member, link.anchor) }
  }

  claim result.decisions.size == net.ports.size
  claim every at in 0..net.ports.size { choices.is_sound(net, at, result.decisions[at]) }
  claim every at: Int, hub: Int, other_hub: Int {
    if is_torn(net, at, hub, other_hub) {
      every link in result.links {
        link.anchor != at and every member in link.members { member != at }
      }
    }
  }

  claim every at: Int, mac: Mac {
    if choices.is_unknown_hub(net, at, mac) {
      every link in result.links {
        link.anchor != at and every member in link.members { member != at }
      }
    }
  }

  decisions = List.filled_by(net.ports.size, at => choices.decide(net, at))
  anchors = List.filled_by(net.ports.size, at => anchor_of(net, decisions, at))

  // A port only joins its one candidate.
  prove every at in 0..net.ports.size {
    if anchors[at] is some(anchor) {
      decisions[at].candidates == [anchor]
        and decisions[at].unknown_hubs.is_empty()
        and (choices.is_confirmed(net, at, anchor) or choices.has_best_lead(net, at, anchor))
    }
  }

  prove every at in 0..net.ports.size {
    if anchors[at] is some(anchor) {
      is_justified(net, anchor, at)
        and net.ports[anchor].settings.kind is not :station
        and anchors[anchor] is none
    }
  }

  // The code's anchors are those of the rule, so gathering them makes just the right links.
  prove every at in 0..net.ports.size {
    every anchor in 0..net.ports.size { (anchors[at] == anchor) == joins(net, at, anchor) }
  }

  Wiring { decisions, links: gather(anchors) }
}

// The station at `at` isn't sure of any hub, and has this access point among its candidates.
pub spec fn is_undecided(net: Network, wiring: Wiring, at: Int, hub: Size) -> Bool {
  net.ports.get(hub)?.settings.kind == :ap
    and net.ports.get(at) is some(station)
    and station.settings.kind is :station
    and wiring.decisions.get(at) is some(decision)
    and decision.choice is :unsure(_)
    and decision.candidates.has(hub)
}

pub fn Wiring.undecided_stations(self, net: Network, hub: Size) -> List<Size> {
  claim every at: Size { result.has(at) == is_undecided(net, self, at, hub) }

  // A station may mark the end of a cable, but it can't belong to that.
  var stations = List<Size>()
  if net.ports[hub].settings.kind is not :ap { return stations }
  for at, decision in @decisions {
    is_unsure = net.ports[at].settings.kind is :station and decision.choice is :unsure(_)
    if is_unsure and decision.candidates.has(hub) { stations.push(at) }
  }

  stations
}

// Why a port that's in no link was left out, and the ports that it might be linked to.
pub fn Wiring.explain(self, net: Network, at: Size) -> (Doubt, List<Size>) {
  if net.ports[at].settings.kind is :ap {
    stations = @undecided_stations(net, at)
    return (if stations.is_empty() { :no_candidate } else { :no_sure_station }, stations)
  }

  decision = @decisions[at]
  match decision.choice {
    :unsure(doubt) => (doubt, decision.candidates)

    // Ports that are sure of each other are only kept apart by their devices' radios.
    :sure(other) if @decisions[other].choice == :sure(at) => (:may_be_radio, decision.candidates)
    :sure(_) => (:not_mutual, decision.candidates)
  }
}
