// The candidates of an Ethernet port.
part of choices

// An Ethernet port hears this bridge, and none of its best leads is to the bridge's device.
spec fn is_rival_bridge(net: Network, at: Int, other: Int) -> Bool {
  net.ports.get(at) is some(port)
    and net.ports.get(other) is some(bridge)
    and leads.hears_bridge(port, bridge, net.reach)
    and not is_struck(net, at, other)
    and every led in 0..net.ports.size {
      if has_best_lead(net, at, led) { net.ports[led].device != bridge.device }
    }
}

// An Ethernet port hears this one, whose device has no coordinates.
spec fn is_unplaced_rival(net: Network, at: Int, other: Int) -> Bool {
  net.ports.get(at) is some(port)
    and net.ports.get(other) is some(rival)
    and leads.hears_unplaced(port, rival)
    and not is_struck(net, at, other)
}

// An Ethernet port's candidates that it has no lead to. One pass finds both kinds, for speed.
data CableRivals { bridges: List<Size> = [], unplaced: List<Size> = [] }

fn find_cable_rivals(net: Network, at: Size, best: [Size]) -> CableRivals {
  require at < net.ports.size
  proved require every other in best { has_best_lead(net, at, other) }
  proved require every other in 0..net.ports.size {
    if has_best_lead(net, at, other) { best.has(other) }
  }

  claim is_rising(result.bridges) and is_rising(result.unplaced)
  claim every other in result.bridges { is_rival_bridge(net, at, other) }
  claim every other in result.unplaced { is_unplaced_rival(net, at, other) }
  claim every other in 0..net.ports.size {
    (if is_rival_bridge(net, at, other) { result.bridges.has(other) })
      and (if is_unplaced_rival(net, at, other) { result.unplaced.has(other) })
  }

  var rivals = CableRivals {}
  own = net.ports[at]
  if own.settings.kind is not :ethernet or own.place is none { return rivals }
  for other, port in net.ports {
    if leads.hears_unplaced(own, port) and not net.pairs.strikes(at, other) {
      rivals.unplaced.push(other)
    }

    if not leads.hears_bridge(own, port, net.reach) or net.pairs.strikes(at, other) { continue }
    if best.all(led => net.ports[led].device != port.device) { rivals.bridges.push(other) }
  }

  rivals
}
