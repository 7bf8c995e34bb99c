// All the dumps side by side. Devices and ports are known by their positions in these lists, and a
// site by the position of its first device.
import ./dumps { Dump }
import ./geo { Place }
import ./sites

// How far apart things can be, in meters.
pub data Reach { site: Size = 25, cable: Size = 100, radio: Size = 30_000 }

pub data Device { dump: Dump, site: Size, place: Place? }

// A port has its device's site and place, so that two ports can be compared by themselves.
pub data Port { device: Size, site: Size, place: Place?, settings: dumps.Port }

pub data Network { devices: List<Device>, ports: List<Port>, reach: Reach }

// The devices are sorted, so that nothing depends on the order in which the dumps were read.
pub fn Network.new(all_dumps: [Dump], reach: Reach = Reach {}) -> Network {
  // No dump and no port is lost or repeated.
  claim is_permutation(result.devices.map(device => device.dump), all_dumps)
  claim result.ports.map(port => port.settings)
    == result.devices.flat_map(device => device.dump.ports)

  // The rules about links go by a port's own device and site, so those have to be right.
  claim every port in result.ports {
    result.devices.get(port.device) is some(owner)
      and owner.site == port.site
      and owner.dump.ports.has(port.settings)
  }

  sorted = all_dumps.sorted_by(dump => dump.name[..])
  site_of = sites.group(sorted.map(dump => dump.place()), reach.site)
  devices = List.filled_by(sorted.size, at => Device {
    dump: sorted[at],
    site: site_of[at],
    place: sorted[at].place(),
  })

  prove identical(devices.map(device => device.dump), sorted)

  var ports = List<Port>()
  for at, device in devices {
    ports.append(device.dump.ports.map(settings => Port {
      device: at,
      site: device.site,
      place: device.place,
      settings,
    }))
  }

  Network { devices, ports, reach }
}

pub fn Network.device_name(self, device: Size) -> Str { @devices[device].dump.name }

pub fn Network.site_name(self, site: Size) -> Text { "site-{@device_name(site)}" }

pub fn Network.port_label(self, at: Size) -> Text {
  "{@device_name(@ports[at].device)} {@ports[at].settings.name}"
}

// The devices of each site, in order.
pub fn Network.sites(self) -> Map<Size, List<Size>> {
  var members = Map<Size, List<Size>>()
  for at, device in @devices { members.get_or_insert(device.site, []).push(at) }
  members
}
