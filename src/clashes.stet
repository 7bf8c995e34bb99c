// Finds what would put a port in the inventory twice, or leave it unclear which port is meant.
import ./dumps { Dump, Source }
import ./mac { Mac }

spec fn has_mac(dump: Dump, mac: Mac) -> Bool {
  any port in dump.ports { port.mac == mac }
}

pub spec fn has_distinct_ports(dump: Dump) -> Bool {
  every i in 0..dump.ports.size {
    every j in 0..i { dump.ports[i].name != dump.ports[j].name }
  }
}

spec fn are_different(a: Dump, b: Dump) -> Bool {
  a.name != b.name and every mac: Mac { not (has_mac(a, mac) and has_mac(b, mac)) }
}

// A device's name and a port's name pick out one port, and a MAC address picks out one device.
pub spec fn are_distinct(all_dumps: [Dump]) -> Bool {
  every i, dump in all_dumps {
    has_distinct_ports(dump) and every j in 0..i { are_different(dump, all_dumps[j]) }
  }
}

fn repeated_ports(source: Source) -> List<Text> {
  claim if result.is_empty() { has_distinct_ports(source.dump) }

  var clashes = List<Text>(), names = Set<Text>()
  for at, port in source.dump.ports {
    invariant every j in 0..at { names.has(source.dump.ports[j].name) }

    if names.has(port.name) {
      clashes.push("{source.file}: two ports are named {port.name}")
    }

    names.add(port.name)
  }

  clashes
}

fn macs_of(dump: Dump) -> List<Mac> {
  claim every mac: Mac {
    if has_mac(dump, mac) { result.has(mac) }
  }

  var macs = List<Mac>()
  for port in dump.ports {
    if port.mac is some(mac) { macs.push_unique(mac) }
  }

  macs
}

// Returns a line for each clash. One device may use a MAC address on several ports, as bridges do.
pub fn find(sources: [Source]) -> List<Text> {
  claim if result.is_empty() { are_distinct(sources.map(source => source.dump)) }

  var clashes = List<Text>(), name_owners = Map<Text, Size>(), mac_owners = Map<Mac, Size>()
  for at, source in sources {
    invariant if clashes.is_empty() {
      every i in 0..at {
        has_distinct_ports(sources[i].dump)
          and name_owners.get(sources[i].dump.name) == i
          and every mac: Mac {
            if has_mac(sources[i].dump, mac) { mac_owners.get(mac) == i }
          }
      }
    }

    file = source.file
    clashes.append(repeated_ports(source))

    name = source.dump.name
    namesake = name_owners.get_or_insert(name, at)
    if namesake != at {
      clashes.push("{file}: the device name {name} is also in {sources[namesake].file}")
      continue  // It's probably a copy, whose every MAC address would be reported too.
    }

    macs = macs_of(source.dump)
    spec owners_before = mac_owners
    spec clashes_before = clashes.size
    for done, mac in macs {
      invariant clashes.size >= clashes_before
      invariant every known: Mac {
        if owners_before.has(known) { mac_owners.get(known) == owners_before.get(known) }
      }

      invariant if clashes.is_empty() {
        every j in 0..done { mac_owners.get(macs[j]) == at }
      }

      owner = mac_owners.get_or_insert(mac, at)
      if owner != at {
        clashes.push("{file}: the MAC address {mac} is also in {sources[owner].file}")
      }
    }
  }

  clashes
}
