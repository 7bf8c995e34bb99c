// The document that the inventory system imports.
import json { Json }
import ./address { Address }
import ./dumps
import ./mac { Mac }
import ./network { Network }

pub data Inventory { sites: List<Site>, devices: List<Device>, ports: List<Port> }

pub data Site { name: Text, latitude: F64?, longitude: F64?, devices: List<Text> }

pub data Device { name: Text, site: Text, model: Text?, latitude: F64?, longitude: F64? }

pub data Port {
  device: Text,
  name: Text,
  kind: dumps.Kind,
  mac: Mac?,
  ssid: Text?,
  addresses: List<Address>,
}

pub Port is Json { kind as "type" }
pub Inventory is Json

pub fn build(net: Network) -> Inventory {
  Inventory {
    sites: net.sites().map((site, devices) => export_site(net, site, devices)),
    devices: net.devices.map(device => export_device(net, device)),
    ports: net.ports.map(port => export_port(net, port)),
  }
}

pub fn Inventory.to_json(self) -> Text { json.pretty(json.encode(self)) + "\n" }

fn export_site(net: Network, site: Size, devices: [Size]) -> Site {
  coordinates = net.devices[site].dump.coordinates()
  Site {
    name: net.site_name(site),
    latitude: coordinates?.0,
    longitude: coordinates?.1,
    devices: devices.map(device => copy net.device_name(device)),
  }
}

fn export_device(net: Network, device: network.Device) -> Device {
  coordinates = device.dump.coordinates()
  Device {
    name: device.dump.name,
    site: net.site_name(device.site),
    model: device.dump.model,
    latitude: coordinates?.0,
    longitude: coordinates?.1,
  }
}

fn export_port(net: Network, port: network.Port) -> Port {
  settings = port.settings
  Port {
    device: net.device_name(port.device),
    name: settings.name,
    kind: settings.kind,
    mac: settings.mac,
    ssid: settings.ssid,
    addresses: settings.addresses,
  }
}
