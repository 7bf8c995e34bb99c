// Decides for a station that has a mark, which is its own or an access point's.
part of choices

// A station with a mark that counts has only marked candidates, whatever else it hears. Returns
// none if it has no such mark.
fn decide_by_marks(net: Network, at: Size, found: Leads) -> Decision? {
  require at < net.ports.size
  proved require net.ports[at].settings.kind is :station
  proved require not is_surveyed(net, at), found.belong_to(net, at)
  claim (result is not none) == goes_by_marks(net, at)
  claim if result is some(decision) { follows_the_rules(net, at, decision) }

  hubs = found.joined
  rivals = find_marked_rivals(net, at)
  unknown_hubs = find_undumped_marks(net, at)
  prove if hubs.size > 0 { is_candidate(net, at, hubs[0]) }
  prove if hubs.size > 1 { hubs[0] != hubs[1] and is_candidate(net, at, hubs[1]) }
  prove if rivals.size > 0 {
    is_candidate(net, at, rivals[0]) and lead(net, at, rivals[0]) is none
  }

  prove if unknown_hubs.size > 0 { is_unknown_hub(net, at, unknown_hubs[0]) }
  choice: Choice = match (hubs[..], rivals[..], unknown_hubs[..]) {
    ([], [], []) => return none
    ([only], [], []) => :sure(only)
    ([], [], [_]) => :unsure(:hub_has_no_dump)

    // A mark says that the station has joined one address, so here rivals that share an address
    // count as one hub. In a scan, each counts.
    ([], [first, ..], []) if have_one_mac(net, rivals) =>
      :unsure(if net.ports[first].settings.kind is :ap { :hub_name_differs } else { :not_mutual })
    else => :unsure(:several_hubs)
  }

  Decision { candidates: hubs + rivals, unknown_hubs, choice }
}

fn have_one_mac(net: Network, ports: [Size]) -> Bool {
  ports.all(other => net.ports[other].settings.mac == net.ports[ports[0]].settings.mac)
}

// The port is a station with a mark that counts, which is its own or an access point's.
pub spec fn goes_by_marks(net: Network, at: Int) -> Bool {
  (any hub in 0..net.ports.size { lead(net, at, hub) == :joined })
    or (any other in 0..net.ports.size { is_marked_rival(net, at, other) })
    or any mac: Mac { is_undumped_mark(net, at, mac) }
}

// A station can't join this port of another device, but it marks the port, or the port is an access
// point that marks it.
spec fn is_marked_rival(net: Network, at: Int, other: Int) -> Bool {
  net.ports.get(at) is some(station)
    and net.ports.get(other) is some(port)
    and station.settings.kind is :station
    and port.device != station.device
    and not leads.is_hub_of(port.settings, station.settings)
    and not is_struck(net, at, other)
    and ((port.settings.kind is :ap and leads.marks_spec(port.settings, station.settings.mac))
      or (leads.marks_spec(station.settings, port.settings.mac)
        and not has_likelier_twin_spec(net, station, port)))
}

fn find_marked_rivals(net: Network, at: Size) -> List<Size> {
  require at < net.ports.size
  proved require net.ports[at].settings.kind is :station
  claim is_rising(result)
  claim every other in result { is_marked_rival(net, at, other) }
  claim every other in 0..net.ports.size {
    if is_marked_rival(net, at, other) { result.has(other) }
  }

  station = net.ports[at]
  var rivals = List<Size>()
  marked = station.settings.neighbors.filter(neighbor => neighbor.joined)
  for other, port in net.ports {
    is_hub = port.settings.kind is :ap
    if port.device == station.device or (is_hub and leads.has_same_ssid(station, port)) { continue }
    is_marked = marked.any(neighbor => neighbor.mac == port.settings.mac)
    counts = (is_hub and leads.marks(port, station))
      or (is_marked and not has_likelier_twin(net, station, port))
    if counts and not net.pairs.strikes(at, other) { rivals.push(other) }
  }

  rivals
}

// Ports may share an address. A station's mark then means the access points of its network name,
// or failing that any access points, and only then the other ports.
spec fn has_likelier_twin_spec(net: Network, station: Port, port: Port) -> Bool {
  any twin in net.ports {
    twin.settings.mac == port.settings.mac
      and twin.device != station.device
      and twin.settings.kind is :ap
      and (port.settings.kind is not :ap or leads.is_hub_of(twin.settings, station.settings))
  }
}

fn has_likelier_twin(net: Network, station: Port, port: Port) -> Bool {
  claim result == has_likelier_twin_spec(net, station, port)

  net.ports.any(twin => {
    twin.settings.mac == port.settings.mac
      and twin.device != station.device
      and twin.settings.kind is :ap
      and (port.settings.kind is not :ap or leads.has_same_ssid(station, twin))
  })
}

// A station marks this address, which no dump has.
spec fn is_undumped_mark(net: Network, at: Int, mac: Mac) -> Bool {
  net.ports.get(at) is some(station)
    and station.settings.kind is :station
    and leads.marks_spec(station.settings, mac)
    and every port in net.ports { port.settings.mac != mac }
}

fn find_undumped_marks(net: Network, at: Size) -> List<Mac> {
  require at < net.ports.size
  proved require net.ports[at].settings.kind is :station
  claim every mac: Mac { result.has(mac) == is_undumped_mark(net, at, mac) }

  var undumped = List<Mac>()
  for neighbor in net.ports[at].settings.neighbors {
    if neighbor.joined and not net.has_mac(neighbor.mac) { undumped.push_unique(neighbor.mac) }
  }

  undumped
}
