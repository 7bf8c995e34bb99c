// Judges two ports at a time: could these be linked, and how good is the reason to think so?
// A function named `x_spec` words `x` again for the claims, so that one slip can't change both.
import ./address { Address }
import ./dumps
import ./geo
import ./mac { Mac }
import ./network { Port, Reach }
import ./ssids

// A lead is `joined` if one radio marks the other, `heard` if one port just lists the other as a
// neighbor, and `guessed` if only their settings match.
pub type Lead = joined | heard | guessed

// A station looks for an access point, and not the other way around.
pub fn between(port: Port, other: Port, reach: Reach) -> Lead? {
  claim if result is not none and port.site != other.site {
    share_more_than_private_addresses(port.settings, other.settings)
  }

  claim if result is not none {
    (port.settings.kind, other.settings.kind) is (:station, :ap) | (:ethernet, :ethernet | :other)
  }

  // A station has a lead to each hub of its network name that's heard or may be in range.
  claim if port.settings.kind is :station {
    if port.device == other.device or not is_hub_of(other.settings, port.settings) {
      result is none
    } else if either_marks_spec(port.settings, other.settings) {
      result == :joined
    } else if either_hears_spec(port.settings, other.settings) {
      result == :heard
    } else if geo.meters_between(port.place, other.place) is some(meters)
        and meters > F64(reach.radio) {
      result is none
    } else {
      result == :guessed
    }
  }

  // An Ethernet port has a lead to each port within a cable's reach that's heard or on its subnet.
  claim if port.settings.kind is :ethernet {
    if not could_be_cabled(port, other, reach) {
      result is none
    } else if other.settings.kind is :ethernet
        and either_hears_spec(port.settings, other.settings) {
      result == :heard
    } else if have_telling_addresses_spec(port, other) {
      result == :guessed
    } else {
      result is none
    }
  }

  if port.device == other.device { return none }
  match (port.settings.kind, other.settings.kind) {
    (:station, :ap) => radio_lead(port, other, reach)
    (:ethernet, :ethernet | :other) => cable_lead(port, other, reach)
    else => none
  }
}

// Addresses are left out, so a reused one can't break a tie between hubs. Being heard counts at any
// distance, since coordinates are typed by hand. A hub whose distance is unknown may be in range.
fn radio_lead(station: Port, hub: Port, reach: Reach) -> Lead? {
  if not has_same_ssid(station, hub) { return none }
  if either_hears(station, hub) {
    return if either_marks(station, hub) { :joined } else { :heard }
  }

  apart = geo.meters_between(station.place, hub.place)
  if apart is some(meters) and meters > F64(reach.radio) { none } else { :guessed }
}

// Radios usually bridge their ports, so an Ethernet port also hears devices across the valley. It
// takes a known, short distance to believe in a cable, even within a site, which may be a whole
// street of close houses.
fn cable_lead(port: Port, other: Port, reach: Reach) -> Lead? {
  if not is_in_cable_reach(port, other, reach) { return none }
  if other.settings.kind is :ethernet and either_hears(port, other) { return :heard }

  // A bridge is never linked, but it's a rival. Otherwise two radios that are plugged into one
  // router would seem to be alone on its subnet, and so cabled to each other.
  if have_telling_addresses(port, other) { :guessed } else { none }
}

// A bridge that's heard within a cable's reach has no lead, but the cable may end at its device.
pub fn is_heard_bridge(port: Port, other: Port, reach: Reach) -> Bool {
  claim result
    == (port.settings.kind is :ethernet
      and other.settings.kind is :other
      and could_be_cabled(port, other, reach)
      and either_hears_spec(port.settings, other.settings))

  (port.settings.kind, other.settings.kind) is (:ethernet, :other)
    and port.device != other.device
    and is_in_cable_reach(port, other, reach)
    and either_hears(port, other)
}

// A device without coordinates gets no cable, but it may be in the next room.
pub fn is_heard_unplaced(port: Port, other: Port) -> Bool {
  claim result
    == (port.settings.kind is :ethernet
      and other.settings.kind is :ethernet | :other
      and port.place is not none
      and other.place is none
      and either_hears_spec(port.settings, other.settings))

  (port.settings.kind, other.settings.kind) is (:ethernet, :ethernet | :other)
    and port.place is not none
    and other.place is none
    and either_hears(port, other)
}

fn is_in_cable_reach(port: Port, other: Port, reach: Reach) -> Bool {
  geo.meters_between(port.place, other.place) is some(meters) and not (meters > F64(reach.cable))
}

spec fn could_be_cabled(port: Port, other: Port, reach: Reach) -> Bool {
  port.device != other.device
    and other.settings.kind is :ethernet | :other
    and geo.meters_between(port.place, other.place) is some(meters)
    and not (meters > F64(reach.cable))
}

// One way: the listener lists the speaker's MAC address as a neighbor.
pub fn hears(listener: Port, speaker: Port) -> Bool {
  listener.settings.neighbors.any(neighbor => neighbor.mac == speaker.settings.mac)
}

fn either_hears(a: Port, b: Port) -> Bool { hears(a, b) or hears(b, a) }

pub spec fn either_hears_spec(a: dumps.Port, b: dumps.Port) -> Bool {
  (any neighbor in a.neighbors { b.mac == neighbor.mac })
    or (any neighbor in b.neighbors { a.mac == neighbor.mac })
}

// One way: the port lists the other's MAC address as its live connection.
pub fn marks(port: Port, other: Port) -> Bool {
  port.settings.neighbors.any(neighbor => neighbor.joined and neighbor.mac == other.settings.mac)
}

pub spec fn marks_spec(port: dumps.Port, mac: Mac?) -> Bool {
  any neighbor in port.neighbors { mac == neighbor.mac and neighbor.joined }
}

pub fn either_marks(a: Port, b: Port) -> Bool { marks(a, b) or marks(b, a) }

pub spec fn either_marks_spec(a: dumps.Port, b: dumps.Port) -> Bool {
  marks_spec(a, b.mac) or marks_spec(b, a.mac)
}

pub fn has_same_ssid(port: Port, other: Port) -> Bool {
  ssids.are_same(port.settings.ssid, other.settings.ssid)
}

// The hub is an access point with the station's network name.
pub spec fn is_hub_of(hub: dumps.Port, station: dumps.Port) -> Bool {
  hub.kind is :ap and not ssids.is_blank_spec(station.ssid) and hub.ssid == station.ssid
}

// Does each of two devices have a radio with the same network name?
pub fn share_radio_network(dump: dumps.Dump, other: dumps.Dump) -> Bool {
  claim result == any own in dump.ports {
    own.kind is :ap | :station
      and not ssids.is_blank_spec(own.ssid)
      and any theirs in other.ports { theirs.kind is :ap | :station and theirs.ssid == own.ssid }
  }

  dump.ports.any(own => {
    is_radio(own)
      and other.ports.any(theirs => is_radio(theirs) and ssids.are_same(own.ssid, theirs.ssid))
  })
}

fn is_radio(port: dumps.Port) -> Bool { port.kind is :ap | :station }

// Says whether a pair of addresses is a reason to think that these ports are linked. Volunteers
// reuse private addresses, so those only count within a site.
pub fn are_telling(port: Port, own: Address, other: Port, theirs: Address) -> Bool {
  claim result == are_telling_spec(own, theirs, port.site == other.site)

  own.matches(theirs) and (port.site == other.site or (own.is_public() and theirs.is_public()))
}

// Two different addresses on one subnet, which are both public, or else usable and at one site.
pub spec fn are_telling_spec(own: Address, theirs: Address, is_one_site: Bool) -> Bool {
  own.subnet == theirs.subnet
    and own.host != theirs.host
    and match (own.host.scope(), theirs.host.scope()) {
      (:public, :public) => true
      (:public | :private | :special, :public | :private | :special) => is_one_site
      else => false
    }
}

fn have_telling_addresses(port: Port, other: Port) -> Bool {
  port.settings.addresses.any(own => {
    other.settings.addresses.any(theirs => are_telling(port, own, other, theirs))
  })
}

pub spec fn have_telling_addresses_spec(port: Port, other: Port) -> Bool {
  opaque
  any own in port.settings.addresses {
    any theirs in other.settings.addresses {
      are_telling_spec(own, theirs, port.site == other.site)
    }
  }
}

// Do two ports have anything in common besides private addresses? This is worded apart from the
// code above, so that one slip can't change both.
pub spec fn share_more_than_private_addresses(a: dumps.Port, b: dumps.Port) -> Bool {
  either_hears_spec(a, b) or (a.kind is :station and is_hub_of(b, a)) or any own in a.addresses {
    any theirs in b.addresses {
      own.subnet == theirs.subnet and own.host.scope() is :public and theirs.host.scope() is :public
    }
  }
}
