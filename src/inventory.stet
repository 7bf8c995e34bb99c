// The document that the inventory system imports.
import json { Json }
import ./address { Address }
import ./dumps
import ./mac { Mac }
import ./network { Network }

pub data Inventory { devices: List<Device>, ports: List<Port> }

pub data Device { name: Text, model: Text?, latitude: F64?, longitude: F64? }

pub data Port {
  device: Text,
  name: Text,
  kind: dumps.Kind,
  mac: Mac?,
  ssid: Text?,
  addresses: List<Address>,
}

pub Port is Json { kind as "type" }
pub Inventory is Json

pub fn build(net: Network) -> Inventory {
  Inventory {
    devices: net.devices.map(dump => export_device(dump)),
    ports: net.ports.map(port => export_port(net, port)),
  }
}

pub fn Inventory.to_json(self) -> Text { json.pretty(json.encode(self)) + "\n" }

fn export_device(dump: dumps.Dump) -> Device {
  Device { name: dump.name, model: dump.model, latitude: dump.latitude, longitude: dump.longitude }
}

fn export_port(net: Network, port: network.Port) -> Port {
  settings = port.settings
  Port {
    device: net.devices[port.device].name,
    name: settings.name,
    kind: settings.kind,
    mac: settings.mac,
    ssid: settings.ssid,
    addresses: settings.addresses,
  }
}
