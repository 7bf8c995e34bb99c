// Judges two ports at a time: could these be linked, and how good is the reason to think so?
import ./address { Address }
import ./geo
import ./network { Port, Reach }

// A lead is `heard` if one port lists the other as a neighbor, and `guessed` if only their settings
// match.
pub type Lead = heard | guessed

pub fn hears(port: Port, other: Port) -> Bool {
  port.settings.neighbors.any(neighbor => neighbor.mac == other.settings.mac)
}

// A blank name is one that's unset or hidden, so it matches nothing.
pub fn is_same_ssid(a: Str?, b: Str?) -> Bool {
  a is some(ssid) and not ssid.is_empty() and b == ssid
}

pub fn has_same_ssid(port: Port, other: Port) -> Bool {
  is_same_ssid(port.settings.ssid, other.settings.ssid)
}

// Says whether a pair of addresses is a reason to think that these ports are linked. Volunteers
// reuse private addresses, so those only count within a site.
pub fn is_telling(port: Port, own: Address, other: Port, theirs: Address) -> Bool {
  own.matches(theirs) and (port.site == other.site or (own.is_public() and theirs.is_public()))
}

fn shares_subnet(port: Port, other: Port) -> Bool {
  port.settings.addresses.any(own => {
    other.settings.addresses.any(theirs => is_telling(port, own, other, theirs))
  })
}

// A station looks for an access point, and not the other way around.
pub fn between(port: Port, other: Port, reach: Reach) -> Lead? {
  if port.device == other.device { return none }
  match (port.settings.kind, other.settings.kind) {
    (:station, :ap) => radio_lead(port, other, reach)
    (:ethernet, :ethernet | :other) => cable_lead(port, other, reach)
    else => none
  }
}

// Addresses are left out, so a reused one can't break a tie between hubs. Being heard counts at any
// distance, since coordinates are typed by hand. A hub whose distance is unknown may be in range.
fn radio_lead(station: Port, hub: Port, reach: Reach) -> Lead? {
  if not has_same_ssid(station, hub) { return none }
  if hears(station, hub) or hears(hub, station) { return :heard }

  apart = geo.meters_between(station.place, hub.place)
  if apart is some(meters) and meters > F64(reach.radio) { none } else { :guessed }
}

// Radios usually bridge their ports, so an Ethernet port also hears devices across the valley. It
// takes a known, short distance to believe in a cable, even within a site, which may be a whole
// street of close houses.
fn cable_lead(port: Port, other: Port, reach: Reach) -> Lead? {
  meters = try geo.meters_between(port.place, other.place)
  if meters > F64(reach.cable) { return none }
  if other.settings.kind is :ethernet and (hears(port, other) or hears(other, port)) {
    return :heard
  }

  // A bridge is never linked, but it's a rival. Otherwise two radios that are plugged into one
  // router would seem to be alone on its subnet, and so cabled to each other.
  if shares_subnet(port, other) { :guessed } else { none }
}
