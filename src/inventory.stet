// The document that the inventory system imports.
part survey_claims

import json { Json }
import ./address { Address }
import ./choices { Doubt }
import ./dumps
import ./evidence { Evidence }
import ./geo
import ./leads
import ./links { Wiring }
import ./mac { Mac }
import ./network { Network }
import ./pairs
import ./sites
import ./surveys { End, Pair, Survey }

pub data Inventory {
  sites: List<Site>,
  devices: List<Device>,
  ports: List<Port>,
  links: List<Link>,
}

pub data Site { name: Text, latitude: F64?, longitude: F64?, devices: List<Text> }

pub data Device { name: Text, site: Text, model: Text?, latitude: F64?, longitude: F64? }

// A port has either a `link` or `unconnected`.
pub data Port {
  device: Text,
  name: Text,
  kind: dumps.Kind,
  mac: Mac?,
  ssid: Text?,
  addresses: List<Address>,
  link: Text?,
  unconnected: Unconnected?,
}

pub data Unconnected { reason: Doubt, candidates: List<Candidate> }

// A hub that has no dump is known only by its MAC address.
pub data Candidate { device: Text? = none, port: Text? = none, mac: Mac? }

pub data PortName { device: Text, port: Text }

// `undecided` lists the unconnected stations that may belong here too, so a pair may be a hub.
pub data Link {
  name: Text,
  shape: links.Shape,
  ssid: Text?,
  from: PortName,
  to: List<Connection>,
  undecided: List<PortName>,
}

pub type Basis = joined | heard | guessed | surveyed

pub data Connection {
  device: Text,
  port: Text,
  basis: Basis,
  meters: Int?,
  evidence: List<Evidence>,
}

pub Port is Json { kind as "type" }
pub Link is Json { shape as "type" }
pub Inventory is Json

spec fn names(net: Network, at: Int, device: Str?, port: Str?) -> Bool {
  net.ports.get(at) is some(found)
    and net.devices.get(found.device) is some(owner)
    and device == owner.dump.name
    and port == found.settings.name
}

spec fn has_settings(port: Port, settings: dumps.Port) -> Bool {
  port.kind == settings.kind
    and port.mac == settings.mac
    and port.ssid == settings.ssid
    and port.addresses == settings.addresses
}

spec fn describes(device: Device, dump: dumps.Dump) -> Bool {
  device.name == dump.name
    and device.model == dump.model
    and dump.is_at(device.latitude, device.longitude)
}

// The port names the link that it's in, or else says why it's in none.
spec fn names_its_link(port: Port, at: Size, found: [links.Link]) -> Bool {
  match found.find_where(link => link.has(at)) {
    some(position) => port.link == link_name(position) and port.unconnected is none
    none => port.link is none and port.unconnected is not none
  }
}

spec fn lists_candidate(net: Network, port: Port, hub: Int) -> Bool {
  port.unconnected is some(loose)
    and any each in loose.candidates { names(net, hub, each.device, each.port) }
}

spec fn lists_mac(port: Port, mac: Mac) -> Bool {
  port.unconnected is some(loose) and any each in loose.candidates { each.mac == mac }
}

spec fn lists_undecided(net: Network, link: Link, station: Int) -> Bool {
  any each in link.undecided { names(net, station, each.device, each.port) }
}

// The evidence is true, says more than that the ports are near, and agrees with the basis.
// Both say `surveyed` just when the connection is confirmed, and otherwise both say `joined` or
// neither does.
spec fn is_explained(net: Network, end: Connection, anchor: Int, member: Int) -> Bool {
  opaque
  net.ports.get(anchor) is some(far)
    and net.ports.get(member) is some(near)
    and evidence.is_truthful(end.evidence, far, near)
    and evidence.mentions(end.evidence, :surveyed) == choices.is_confirmed(net, member, anchor)
    and (end.basis is :surveyed) == choices.is_confirmed(net, member, anchor)
    and (end.basis is :surveyed
      or (end.basis is :joined) == evidence.mentions(end.evidence, :joined))
    and match end.basis {
      :surveyed => evidence.mentions(end.evidence, :surveyed)
      :joined => evidence.mentions(end.evidence, :joined)
      :heard => evidence.mentions(end.evidence, :heard)
      :guessed => evidence.mentions(
        end.evidence,
        if near.settings.kind is :station { :same_ssid } else { :same_subnet },
      )
    }
}

// A pair has one station, and every address that its access point marks is in a dump.
spec fn serves_just_one(net: Network, link: links.Link) -> Bool {
  link.members.size == 1 and every neighbor in net.ports[link.anchor].settings.neighbors {
    if neighbor.joined {
      any port in net.ports { port.settings.mac == neighbor.mac }
    }
  }
}

spec fn is_export_of(net: Network, exported: Link, link: links.Link) -> Bool {
  names(net, link.anchor, exported.from.device, exported.from.port)
    and (exported.shape is :cable) == (net.ports[link.anchor].settings.kind is :ethernet)
    and (exported.shape is :cable or (exported.shape is :pair) == serves_just_one(net, link))
    and exported.ssid
      == (if exported.shape is :cable { none } else { net.ports[link.anchor].settings.ssid })
    and (exported.shape is not :cable or exported.undecided.is_empty())
    and exported.to.size == link.members.size
    and every i in 0..link.members.size {
      names(net, link.members[i], exported.to[i].device, exported.to[i].port)
        and is_explained(net, exported.to[i], link.anchor, link.members[i])
    }
}

pub fn build(net: Network) -> Inventory {
  // Every port is exported exactly once.
  claim result.ports.size == net.ports.size
  claim every at, port in result.ports { names(net, at, port.device, port.name) }

  // Each port and device is exported as it was dumped.
  claim every at, port in result.ports { has_settings(port, net.ports[at].settings) }
  claim result.devices.size == net.devices.size
  claim every at, device in result.devices { describes(device, net.devices[at].dump) }

  // A device names its site. That site lists it, and no site of another name does.
  claim every at, device in result.devices { device.site == net.site_name(net.devices[at].site) }
  claim every device in result.devices {
    any site in result.sites { site.name == device.site and site.devices.has(device.name) }
  }

  claim every site in result.sites {
    every name in site.devices {
      any device in result.devices { device.name == name and device.site == site.name }
    }
  }

  // The links are those of `links.connect`, so its claims hold of the inventory too.
  claim result.links.size == links.connect(net).links.size
  claim every at, link in result.links { is_export_of(net, link, links.connect(net).links[at]) }

  claim every at, link in result.links { link.name == link_name(at) }
  claim every at, port in result.ports { names_its_link(port, at, links.connect(net).links) }

  // Private addresses alone never connect two of the inventory's sites, though a survey may.
  claim every link in links.connect(net).links {
    every member in link.members {
      (near, far) = (net.ports[member], net.ports[link.anchor])
      if result.devices[near.device].site != result.devices[far.device].site
          and not choices.is_confirmed(net, member, link.anchor) {
        leads.share_more_than_private_addresses(near.settings, far.settings)
      }
    }
  }

  // Nor do they cross a gap that neither coordinates nor the survey close, whatever the sites are
  // taken to be.
  claim every sides: List<Bool> {
    if sites.is_gap(net.devices.map(device => device.spot()), net.reach.site, sides) {
      every link in links.connect(net).links {
        every member in link.members {
          (near, far) = (net.ports[member], net.ports[link.anchor])
          if sides[near.device] != sides[far.device]
              and not choices.is_confirmed(net, member, link.anchor) {
            leads.share_more_than_private_addresses(near.settings, far.settings)
          }
        }
      }
    }
  }

  // A radio that could belong to either of two hubs stays unconnected, with both listed.
  claim every at: Int, hub: Int, other_hub: Int {
    if links.is_torn(net, at, hub, other_hub) {
      result.ports[at].link is none
        and lists_candidate(net, result.ports[at], hub)
        and lists_candidate(net, result.ports[at], other_hub)
    }
  }

  // So does one that hears a hub that nobody dumped, which is listed beside any that were.
  claim every at: Int, mac: Mac {
    if choices.is_unknown_hub(net, at, mac) {
      result.ports[at].link is none
        and lists_mac(result.ports[at], mac)
        and every hub in 0..net.ports.size {
          if choices.is_candidate(net, at, hub) { lists_candidate(net, result.ports[at], hub) }
        }
    }
  }

  // Each of the two that's an access point lists the radio in turn, on its own port or on its link.
  claim every at: Int, hub: Int, other_hub: Int {
    if links.is_torn(net, at, hub, other_hub) and net.ports[hub].settings.kind is :ap {
      (result.ports[hub].link is not none or lists_candidate(net, result.ports[hub], at))
        and every i, link in links.connect(net).links {
          if link.anchor == hub { lists_undecided(net, result.links[i], at) }
        }
    }
  }

  wiring = links.connect(net)
  Inventory {
    sites: net.sites().map((site, devices) => export_site(net, site, devices)),
    devices: net.devices.map(device => export_device(net, device)),
    ports: List.filled_by(net.ports.size, at => export_port(net, wiring, at)),
    links: List.filled_by(wiring.links.size, at => export_link(net, wiring, at)),
  }
}

pub fn Inventory.to_json(self) -> Text { json.pretty(json.encode(self)) + "\n" }

fn export_site(net: Network, site: Size, devices: [Size]) -> Site {
  coordinates = devices.filter_map(device => net.devices[device].dump.coordinates()).first()
  Site {
    name: net.site_name(site),
    latitude: coordinates?.0,
    longitude: coordinates?.1,
    devices: devices.map(device => copy net.device_name(device)),
  }
}

fn export_device(net: Network, device: network.Device) -> Device {
  claim describes(result, device.dump)

  coordinates = device.dump.coordinates()
  Device {
    name: device.dump.name,
    site: net.site_name(device.site),
    model: device.dump.model,
    latitude: coordinates?.0,
    longitude: coordinates?.1,
  }
}

fn port_name(net: Network, at: Size) -> PortName {
  port = net.ports[at]
  PortName { device: net.device_name(port.device), port: port.settings.name }
}

fn link_name(at: Size) -> Text { "link-{at + 1}" }

pub proof fn link_names_differ(at: Size, other: Size) {
  claim (link_name(at) == link_name(other)) == (at == other)
}

fn export_port(net: Network, wiring: Wiring, at: Size) -> Port {
  claim names(net, at, result.device, result.name)
  claim has_settings(result, net.ports[at].settings) and names_its_link(result, at, wiring.links)
  claim if net.ports[at].settings.kind is :station
      and every link in wiring.links { not link.has(at) } {
    result.link is none
      and every hub in wiring.decisions[at].candidates { lists_candidate(net, result, hub) }
  }

  claim if result.link is none {
    every mac in wiring.decisions[at].unknown_hubs { lists_mac(result, mac) }
  }

  claim if net.ports[at].settings.kind is :ap and result.link is none {
    every station: Size {
      if links.is_undecided(net, wiring, station, at) { lists_candidate(net, result, station) }
    }
  }

  settings = net.ports[at].settings
  link = wiring.links.find_where(each => each.has(at))
  Port {
    device: net.device_name(net.ports[at].device),
    name: settings.name,
    kind: settings.kind,
    mac: settings.mac,
    ssid: settings.ssid,
    addresses: settings.addresses,
    link: link.map(found => link_name(found)),
    unconnected: if link is none { export_unconnected(net, wiring, at) } else { none },
  }
}

fn export_unconnected(net: Network, wiring: Wiring, at: Size) -> Unconnected {
  (reason, candidates) = wiring.explain(net, at)
  known = candidates.map(other => export_candidate(net, other))
  unknown = wiring.decisions[at].unknown_hubs.map(mac => Candidate { mac })
  Unconnected { reason, candidates: known + unknown }
}

fn export_candidate(net: Network, at: Size) -> Candidate {
  name = port_name(net, at)
  Candidate { device: name.device, port: name.port, mac: net.ports[at].settings.mac }
}

fn export_link(net: Network, wiring: Wiring, at: Size) -> Link {
  claim is_export_of(net, result, wiring.links[at])
  claim every station: Size {
    if links.is_undecided(net, wiring, station, wiring.links[at].anchor) {
      lists_undecided(net, result, station)
    }
  }

  link = wiring.links[at]
  shape = link.shape(net)
  Link {
    name: link_name(at),
    shape,
    ssid: if shape is :cable { none } else { net.ports[link.anchor].settings.ssid },
    from: port_name(net, link.anchor),
    to: link.members.map(member => export_connection(net, link.anchor, member)),
    undecided: wiring.undecided_stations(net, link.anchor).map(station => port_name(net, station)),
  }
}

fn export_connection(net: Network, anchor: Size, member: Size) -> Connection {
  claim names(net, member, result.device, result.port) and is_explained(net, result, anchor, member)

  name = port_name(net, member)
  (near, far) = (net.ports[member], net.ports[anchor])
  apart = geo.meters_between(near.place, far.place)
  Connection {
    device: name.device,
    port: name.port,
    basis: basis_of(net, anchor, member),
    meters: apart.map(meters => meters.round().to_int() else panic("both are on the Earth")),
    evidence: evidence.collect(net, anchor, member),
  }
}

fn basis_of(net: Network, anchor: Size, member: Size) -> Basis {
  if net.pairs.partner(member) == anchor { return :surveyed }
  match leads.between(net.ports[member], net.ports[anchor], net.reach) {
    some(:joined) => :joined
    some(:heard) => :heard
    some(:guessed) => :guessed
    none => panic("only a candidate is linked")
  }
}
