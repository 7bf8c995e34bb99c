// What users can rely on about hubs, marks and cables. These are proved of `joins`, and `connect`
// claims to make just the links that it gives.
part of links

// Without a confirmation or a mark, a station is only ever joined to a hub if all the other radios
// that it hears are ruled out.
pub proof fn no_rival_hub_is_overlooked(net: Network, at: Size, hub: Size, neighbor: Neighbor) {
  require joins(net, at, hub), net.ports[at].settings.kind is :station
  require not choices.is_confirmed(net, at, hub)
  require not leads.either_marks_spec(net.ports[at].settings, net.ports[hub].settings)
  require net.ports[at].settings.neighbors.has(neighbor)
  claim if may_be_its_hub(net, net.ports[at], neighbor)
      and not is_struck_hub(net, at, neighbor.mac) {
    net.ports[hub].settings.mac == neighbor.mac
  }

  prove not choices.goes_by_marks(net, at)
}

// Neither the station's entry for this neighbor nor any dump shows that it isn't the station's hub.
// This is worded apart from the rules on candidates, so that one slip can't change both.
spec fn may_be_its_hub(net: Network, station: network.Port, neighbor: Neighbor) -> Bool {
  own = station.settings.ssid
  not is_other_network(neighbor.ssid, own)
    and (every port in net.ports {
      if port.device == station.device { port.settings.mac != neighbor.mac }
    })
    and ((every port in net.ports { port.settings.mac != neighbor.mac }) or any port in net.ports {
      port.settings.mac == neighbor.mac
        and port.settings.kind is :ap
        and not is_other_network(port.settings.ssid, own)
    })
}

spec fn is_other_network(ssid: Text?, own: Text?) -> Bool {
  not ssids.is_blank_spec(ssid) and ssid != own
}

// The survey says that the station isn't linked to an access point that has this MAC address.
spec fn is_struck_hub(net: Network, at: Int, mac: Mac) -> Bool {
  any hub, port in net.ports {
    port.settings.kind is :ap and port.settings.mac == mac and choices.is_struck(net, at, hub)
  }
}

// These are a station and an access point of its network name on another device. One marks the
// other, and the survey doesn't strike them.
spec fn is_live(net: Network, at: Int, hub: Int) -> Bool {
  net.ports.get(at) is some(station)
    and net.ports.get(hub) is some(far)
    and station.settings.kind is :station
    and station.device != far.device
    and leads.is_hub_of(far.settings, station.settings)
    and leads.either_marks_spec(station.settings, far.settings)
    and not choices.is_struck(net, at, hub)
}

// A station joins a live hub whatever else it hears, if it marks no other address, no other access
// point marks it, no other hub is live and the survey doesn't confirm it.
pub proof fn a_lone_mark_is_followed(net: Network, at: Size, hub: Size) {
  require is_live(net, at, hub), not choices.is_surveyed(net, at)
  require every rival in 0..net.ports.size {
    if is_live(net, at, rival) { rival == hub }
  }

  require every neighbor in net.ports[at].settings.neighbors {
    if neighbor.joined { net.ports[hub].settings.mac == neighbor.mac }
  }

  require every rival, port in net.ports {
    if port.settings.kind is :ap and leads.marks_spec(port.settings, net.ports[at].settings.mac) {
      rival == hub
    }
  }

  claim joins(net, at, hub)
}

// Marks that disagree leave a station between two hubs, so that both are listed.
pub proof fn two_marks_are_a_tie(net: Network, at: Size, hub: Size, other_hub: Size) {
  require is_live(net, at, hub), is_live(net, at, other_hub), hub != other_hub
  require not choices.is_surveyed(net, at)
  claim is_torn(net, at, hub, other_hub)
}

// Only a survey can put a station on one hub while another is live, while any other device's access
// point marks it, or while it marks an address that's neither that hub's nor its own device's.
pub proof fn no_mark_is_overruled(net: Network, at: Size, hub: Size) {
  require joins(net, at, hub), net.ports[at].settings.kind is :station
  require not choices.is_confirmed(net, at, hub)
  claim every rival in 0..net.ports.size {
    if is_live(net, at, rival) { rival == hub }
  }

  claim every rival, port in net.ports {
    if port.settings.kind is :ap and leads.marks_spec(port.settings, net.ports[at].settings.mac) {
      rival == hub or port.device == net.ports[at].device or choices.is_struck(net, at, rival)
    }
  }

  claim every neighbor in net.ports[at].settings.neighbors {
    if neighbor.joined {
      any other, port in net.ports {
        port.settings.mac == neighbor.mac
          and (other == hub
            or port.device == net.ports[at].device
            or choices.is_struck(net, at, other))
      }
    }
  }
}

// A cable has two ends, so neither end hears a third device, unless that's known to be too far,
// or the survey strikes the port that's heard.
pub proof fn no_third_device_is_overlooked(net: Network, at: Size, anchor: Size, third: Size) {
  require joins(net, at, anchor), net.ports[at].settings.kind is :ethernet
  require not choices.is_confirmed(net, at, anchor)
  require third < net.ports.size, net.ports[third].settings.kind is :ethernet | :other
  claim if is_heard_and_may_be_near(net, at, third)
      or is_heard_and_may_be_near(net, anchor, third) {
    net.ports[third].device == net.ports[at].device
      or net.ports[third].device == net.ports[anchor].device
  }
}

spec fn is_heard_and_may_be_near(net: Network, at: Size, other: Size) -> Bool {
  leads.either_hears_spec(net.ports[at].settings, net.ports[other].settings)
    and not choices.is_struck(net, at, other)
    and not (geo.meters_between(net.ports[at].place, net.ports[other].place) is some(meters)
      and meters > F64(net.reach.cable))
}

// No cable joins two sites through devices whose radios share a network name. `own` and `theirs`
// are any ports of the devices at its two ends.
pub proof fn no_cable_doubles_a_radio_link(
  net: Network,
  at: Size,
  anchor: Size,
  own: network.Port,
  theirs: network.Port,
) {
  require joins(net, at, anchor), net.ports[at].settings.kind is :ethernet
  require not choices.is_confirmed(net, at, anchor)
  require net.ports.has(own), own.device == net.ports[at].device
  require net.ports.has(theirs), theirs.device == net.ports[anchor].device
  claim if own.settings.kind is :ap | :station
      and theirs.settings.kind is :ap | :station
      and not ssids.is_blank_spec(own.settings.ssid)
      and theirs.settings.ssid == own.settings.ssid {
    own.site == theirs.site
  }
}
