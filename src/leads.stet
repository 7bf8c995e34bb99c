// Judges two ports at a time: could these be linked, and how good is the reason to think so?
import ./geo
import ./network { Port, Reach }

// A lead is `heard` if one port lists the other as a neighbor, and `guessed` if only their settings
// match.
pub type Lead = heard | guessed

pub fn hears(port: Port, other: Port) -> Bool {
  port.settings.neighbors.any(neighbor => neighbor.mac == other.settings.mac)
}

pub fn has_same_ssid(port: Port, other: Port) -> Bool {
  port.settings.ssid is some(ssid) and not ssid.is_empty() and other.settings.ssid == ssid
}

// A station looks for an access point, and not the other way around.
pub fn between(port: Port, other: Port, reach: Reach) -> Lead? {
  if port.device == other.device { return none }
  match (port.settings.kind, other.settings.kind) {
    (:station, :ap) => radio_lead(port, other, reach)
    else => none
  }
}

// Addresses are left out, so a reused one can't break a tie between hubs. Being heard counts at any
// distance, since coordinates are typed by hand. A hub whose distance is unknown may be in range.
fn radio_lead(station: Port, hub: Port, reach: Reach) -> Lead? {
  if not has_same_ssid(station, hub) { return none }
  if hears(station, hub) or hears(hub, station) { return :heard }

  apart = geo.meters_between(station.place, hub.place)
  if apart is some(meters) and meters > F64(reach.radio) { none } else { :guessed }
}
