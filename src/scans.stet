// Decides for a station that has no mark, and goes by the radios that its scan found.
part of choices

fn decide_by_scan(net: Network, at: Size, found: Leads) -> Decision {
  require at < net.ports.size
  proved require net.ports[at].settings.kind is :station
  proved require not is_surveyed(net, at), not goes_by_marks(net, at), found.belong_to(net, at)
  claim follows_the_rules(net, at, result)

  hubs = found.best_unmarked()
  suspects = find_suspected_hubs(net, at)
  misnamed = find_misnamed_hubs(net, at, suspects)
  unknown_hubs = find_unexplained_hubs(net, at, suspects)
  prove if hubs.size > 0 { is_candidate(net, at, hubs[0]) }
  prove if hubs.size > 1 { hubs[0] != hubs[1] and is_candidate(net, at, hubs[1]) }
  prove if misnamed.size > 0 {
    is_candidate(net, at, misnamed[0]) and lead(net, at, misnamed[0]) is none
  }

  prove if unknown_hubs.size > 0 { is_unknown_hub(net, at, unknown_hubs[0]) }
  choice: Choice = match (hubs, misnamed[..], unknown_hubs[..]) {
    ([], [], []) => :unsure(:no_candidate)
    ([only], [], []) => found.choose_only(net.ports[at], only)
    ([], [_], []) => :unsure(:hub_name_differs)
    ([], [], [_]) => :unsure(:hub_has_no_dump)
    else => :unsure(:several_hubs)
  }

  Decision { candidates: hubs + misnamed, unknown_hubs, choice }
}

// A station hears this radio under its own network name, or under none that rules it out, and it's
// no dumped access point of that name. It may have no dump, or one that says something else.
spec fn is_suspected_hub(net: Network, at: Int, mac: Mac) -> Bool {
  opaque

  claim if result {
    0 <= at < net.ports.size and net.ports[at].settings.kind is :station
  }

  net.ports.get(at) is some(station)
    and station.settings.kind is :station
    and station.settings.ssid is some(ssid)
    and not ssids.is_blank_spec(ssid)
    and (any neighbor in station.settings.neighbors {
      neighbor.mac == mac
        and (neighbor.ssid == ssid
          or (ssids.is_blank_spec(neighbor.ssid) and may_be_any_hub_spec(net, mac)))
    })
    and every port in net.ports {
      not (port.settings.kind is :ap and port.settings.mac == mac and port.settings.ssid == ssid)
    }
}

fn find_suspected_hubs(net: Network, at: Size) -> List<Mac> {
  require at < net.ports.size
  proved require net.ports[at].settings.kind is :station
  claim every mac: Mac { result.has(mac) == is_suspected_hub(net, at, mac) }

  station = net.ports[at]
  var suspects = List<Mac>()
  if ssids.is_blank(station.settings.ssid) { return suspects }
  for neighbor in station.settings.neighbors {
    has_name = not ssids.is_blank(neighbor.ssid)
    if has_name and neighbor.ssid != station.settings.ssid { continue }
    is_ordinary_hub = net.ports.any(port => {
      port.settings.mac == neighbor.mac
        and port.settings.kind is :ap
        and leads.has_same_ssid(station, port)
    })

    if is_ordinary_hub or not (has_name or may_be_any_hub(net, neighbor.mac)) { continue }
    suspects.push_unique(neighbor.mac)
  }

  suspects
}

// No dump has this MAC address, or an access point does that has no network name.
spec fn may_be_any_hub_spec(net: Network, mac: Mac) -> Bool {
  (every port in net.ports { port.settings.mac != mac }) or any port in net.ports {
    port.settings.mac == mac
      and port.settings.kind is :ap
      and ssids.is_blank_spec(port.settings.ssid)
  }
}

fn may_be_any_hub(net: Network, mac: Mac) -> Bool {
  claim result == may_be_any_hub_spec(net, mac)

  var is_dumped = false
  for port in net.ports {
    if port.settings.mac != mac { continue }
    if port.settings.kind is :ap and ssids.is_blank(port.settings.ssid) { return true }
    is_dumped = true
  }

  not is_dumped
}

// The suspect is an access point whose own dump has another network name, or none.
pub spec fn is_misnamed_hub(net: Network, at: Int, other: Int) -> Bool {
  net.ports.get(at) is some(station)
    and net.ports.get(other) is some(hub)
    and hub.settings.kind is :ap
    and hub.device != station.device
    and hub.settings.mac is some(mac)
    and not goes_by_marks(net, at)
    and is_suspected_hub(net, at, mac)
    and not is_struck(net, at, other)
}

fn find_misnamed_hubs(net: Network, at: Size, suspects: [Mac]) -> List<Size> {
  proved require not goes_by_marks(net, at)
  proved require every mac: Mac { suspects.has(mac) == is_suspected_hub(net, at, mac) }
  claim is_rising(result)
  claim every other in result {
    is_misnamed_hub(net, at, other) and lead(net, at, other) is none
  }

  claim every other in 0..net.ports.size {
    if is_misnamed_hub(net, at, other) { result.has(other) }
  }

  var hubs = List<Size>()
  if suspects.is_empty() { return hubs }
  for other, port in net.ports {
    is_hub = port.settings.kind is :ap and port.device != net.ports[at].device
    if is_hub
        and port.settings.mac is some(mac)
        and suspects.has(mac)
        and not net.pairs.strikes(at, other) {
      hubs.push(other)
    }
  }

  hubs
}

// The suspect isn't struck, and no dump shows it to be an access point or a fellow member of the
// station's network.
spec fn is_unexplained_hub(net: Network, at: Int, mac: Mac) -> Bool {
  net.ports.get(at) is some(station)
    and is_suspected_hub(net, at, mac)
    and not is_struck_mac_spec(net, at, mac)
    and every port in net.ports {
      if port.settings.mac == mac {
        port.settings.kind is not :ap and port.settings.ssid != station.settings.ssid
      }
    }
}

fn find_unexplained_hubs(net: Network, at: Size, suspects: [Mac]) -> List<Mac> {
  require at < net.ports.size
  proved require every mac: Mac { suspects.has(mac) == is_suspected_hub(net, at, mac) }
  claim every mac: Mac { result.has(mac) == is_unexplained_hub(net, at, mac) }

  suspects.filter(mac => not is_explained_by_dump(net, at, mac) and not is_struck_mac(net, at, mac))
}

fn is_explained_by_dump(net: Network, at: Size, mac: Mac) -> Bool {
  net.ports.any(port => {
    port.settings.mac == mac
      and (port.settings.kind is :ap or leads.has_same_ssid(net.ports[at], port))
  })
}

// Some ports have this MAC address, and the survey strikes them all. They may be of any type, such
// as a mesh radio.
spec fn is_struck_mac_spec(net: Network, at: Int, mac: Mac) -> Bool {
  (any port in net.ports { port.settings.mac == mac }) and every other, port in net.ports {
    if port.settings.mac == mac { is_struck(net, at, other) }
  }
}

fn is_struck_mac(net: Network, at: Size, mac: Mac) -> Bool {
  require at < net.ports.size
  claim result == is_struck_mac_spec(net, at, mac)

  var is_found = false
  for other, port in net.ports {
    if port.settings.mac != mac { continue }
    if not net.pairs.strikes(at, other) { return false }
    is_found = true
  }

  is_found
}
