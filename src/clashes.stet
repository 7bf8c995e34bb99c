// Finds what would put a port in the inventory twice, or leave it unclear which port is meant.
import ./dumps { Source }
import ./mac { Mac }

// Returns a line for each clash. One device may use a MAC address on several ports, as bridges do.
pub fn find(sources: [Source]) -> List<Text> {
  var clashes = List<Text>(), name_owners = Map<Text, Size>(), mac_owners = Map<Mac, Size>()
  for at, source in sources {
    file = source.file
    var port_names = Set<Text>()
    for port in source.dump.ports {
      if port_names.has(port.name) { clashes.push("{file}: two ports are named {port.name}") }
      port_names.add(port.name)
    }

    name = source.dump.name
    namesake = name_owners.get_or_insert(name, at)
    if namesake != at {
      clashes.push("{file}: the device name {name} is also in {sources[namesake].file}")
      continue  // It's probably a copy, whose every MAC address would be reported too.
    }

    for mac in Set.of(source.dump.ports.filter_map(port => port.mac)) {
      owner = mac_owners.get_or_insert(mac, at)
      if owner != at {
        clashes.push("{file}: the MAC address {mac} is also in {sources[owner].file}")
      }
    }
  }

  clashes
}
