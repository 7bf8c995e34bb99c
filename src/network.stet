// All the dumps side by side. Devices and ports are known by their positions in these lists.
import ./dumps { Dump }

pub data Port { device: Size, settings: dumps.Port }

pub data Network { devices: List<Dump>, ports: List<Port> }

// The devices are sorted, so that nothing depends on the order in which the dumps were read.
pub fn Network.new(all_dumps: [Dump]) -> Network {
  devices = all_dumps.sorted_by(dump => dump.name[..])
  var ports = List<Port>()
  for device, dump in devices {
    for settings in dump.ports { ports.push(Port { device, settings }) }
  }

  Network { devices, ports }
}
