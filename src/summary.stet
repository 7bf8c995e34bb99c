// Tells the person at the terminal what was found, and what needs a second look.
import ./geo
import ./inventory { Basis, Candidate, Inventory }
import ./network { Network }

pub fn lines(net: Network, found: Inventory, has_survey: Bool = false) -> List<Text> {
  var report = totals(found)
  if has_survey {
    report.push("surveyed connections: {connections(found, :surveyed)}")
  }

  cabled = devices_with_confirmed_cables(net)
  for site, devices in net.sites() {
    if site_warning(net, site, devices, cabled) is some(warning) { report.push(warning) }
  }

  for port in found.ports {
    // An access point's doubt is already on its stations' lines.
    if port.unconnected is some(loose) and loose.reason is not :no_candidate | :no_sure_station {
      names = loose.candidates.map(candidate => label(candidate)).join(", ")
      report.push("{port.device} {port.name} is unconnected ({loose.reason.name}): {names}")
    }
  }

  report
}

fn connections(found: Inventory, basis: Basis) -> Int {
  found.links.sum(link => link.to.count(end => end.basis == basis))
}

fn totals(found: Inventory) -> List<Text> {
  cables = found.links.count(link => link.shape is :cable)
  pairs = found.links.count(link => link.shape is :pair)
  hubs = found.links.count(link => link.shape is :hub)
  guesses = connections(found, :guessed)
  loose = found.ports.count(port => port.link is none)
  [
    "sites: {found.sites.size}, devices: {found.devices.size}, ports: {found.ports.size} ({loose} unconnected)",
    "cables: {cables}, pairs: {pairs}, hubs: {hubs}, guessed connections: {guesses}",
  ]
}

fn devices_with_confirmed_cables(net: Network) -> Set<Size> {
  var devices = Set<Size>()
  for at, port in net.ports {
    if port.settings.kind is :ethernet and net.pairs.partner(at) is not none {
      devices.add(port.device)
    }
  }

  devices
}

fn site_warning(net: Network, site: Size, devices: [Size], cabled: Set<Size>) -> Text? {
  if net.devices[site].surveyed is not none { return none }
  if net.devices[site].place is none {
    cables = if cabled.has(site) { "only confirmed cables" } else { "no cables" }
    return "{net.device_name(site)} has no coordinates, so it has a site of its own and {cables}"
  }

  var width = 0.0
  for a in devices {
    for b in devices {
      if geo.meters_between(net.devices[a].place, net.devices[b].place) is some(apart)
          and apart > width {
        width = apart
      }
    }
  }

  if width <= F64(net.reach.site) { return none }
  "{net.site_name(site)} is {width.ceil()} m across, and may be several homes (see --site-meters)"
}

fn label(candidate: Candidate) -> Text {
  if candidate is Candidate { device: some(device), port: some(port), .. } {
    return "{device} {port}"
  }

  "{candidate.mac else panic("a hub with no dump was heard by its MAC address")} (no dump)"
}
