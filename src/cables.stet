// Decides for an Ethernet port.
part of choices

fn decide_cable(net: Network, at: Size, found: Leads) -> Decision {
  require at < net.ports.size
  proved require net.ports[at].settings.kind is :ethernet
  proved require not is_surveyed(net, at), found.belong_to(net, at)
  claim follows_the_rules(net, at, result)

  prove not goes_by_marks(net, at)
  best = found.best_unmarked()
  rivals = find_cable_rivals(net, at, best)
  candidates = best + rivals.bridges + rivals.unplaced
  prove every other in candidates { other < net.ports.size and is_candidate(net, at, other) }
  prove if candidates.size > 1 {
    candidates[0] != candidates[1]
      and is_candidate(net, at, candidates[0])
      and is_candidate(net, at, candidates[1])
  }

  choice: Choice = match candidates[..] {
    [] => :unsure(:no_candidate)
    [_] if best.is_empty() => :unsure(:not_mutual)  // A rival is listed, but never joined.
    [only] => found.choose_only(net.ports[at], only)
    else => :unsure(:several_ports)
  }

  Decision { candidates, unknown_hubs: [], choice }
}

// An Ethernet port hears this bridge, and none of its best leads is to the bridge's device.
spec fn is_rival_bridge(net: Network, at: Int, other: Int) -> Bool {
  net.ports.get(at) is some(port)
    and net.ports.get(other) is some(bridge)
    and leads.is_heard_bridge(port, bridge, net.reach)
    and not is_struck(net, at, other)
    and every led in 0..net.ports.size {
      if has_best_lead(net, at, led) { net.ports[led].device != bridge.device }
    }
}

// An Ethernet port hears this one, whose device has no coordinates.
spec fn is_unplaced_rival(net: Network, at: Int, other: Int) -> Bool {
  net.ports.get(at) is some(port)
    and net.ports.get(other) is some(rival)
    and leads.is_heard_unplaced(port, rival)
    and not is_struck(net, at, other)
}

// An Ethernet port's candidates that it has no lead to. One pass finds both kinds, for speed.
data CableRivals { bridges: List<Size> = [], unplaced: List<Size> = [] }

fn find_cable_rivals(net: Network, at: Size, best: [Size]) -> CableRivals {
  require at < net.ports.size
  proved require every other in best { has_best_lead(net, at, other) }
  proved require every other in 0..net.ports.size {
    if has_best_lead(net, at, other) { best.has(other) }
  }

  claim is_rising(result.bridges) and is_rising(result.unplaced)
  claim every other in result.bridges { is_rival_bridge(net, at, other) }
  claim every other in result.unplaced { is_unplaced_rival(net, at, other) }
  claim every other in 0..net.ports.size {
    (if is_rival_bridge(net, at, other) { result.bridges.has(other) })
      and (if is_unplaced_rival(net, at, other) { result.unplaced.has(other) })
  }

  var rivals = CableRivals {}
  own = net.ports[at]
  if own.place is none { return rivals }
  for other, port in net.ports {
    if leads.is_heard_unplaced(own, port) and not net.pairs.strikes(at, other) {
      rivals.unplaced.push(other)
    }

    if not leads.is_heard_bridge(own, port, net.reach) or net.pairs.strikes(at, other) { continue }
    if best.all(led => net.ports[led].device != port.device) { rivals.bridges.push(other) }
  }

  rivals
}
