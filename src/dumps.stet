// The settings dump of one device, as it's written in JSON.
import json { Json }
import ./address { Address }
import ./geo { Place }
import ./mac { Mac }

pub type Name = Text where not it.is_blank(), "can't be blank"
pub type Latitude = F64 where -90.0 <= it <= 90.0, "must be from -90 to 90"
pub type Longitude = F64 where -180.0 <= it <= 180.0, "must be from -180 to 180"

// An `ap` is an access point, which a `station` joins. `other` is for what's never the end of a
// link, such as a bridge or a VLAN.
pub type Kind = ethernet | ap | station | other

// `joined` is the mark of a live connection.
pub data Neighbor { mac: Mac, ssid: Text? = none, joined: Bool = false }

// Without its MAC address, nobody could tell whether a port was heard.
pub data Port {
  name: Name,
  kind: Kind,
  mac: Mac? = none,
  ssid: Text? = none,
  addresses: List<Address> = [],
  neighbors: List<Neighbor> = [],
} where kind is :other or mac is not none, "needs a mac, unless its type is other"

pub data Dump {
  name: Name,
  model: Text? = none,
  latitude: Latitude? = none,
  longitude: Longitude? = none,
  ports: List<Port>,
} where (latitude is none) == (longitude is none), "needs both latitude and longitude, or neither"

// A dump, and the file that it came from.
pub data Source { file: Text, dump: Dump }

pub Port is Json { kind as "type" }
pub Dump is Json

// An unknown field is refused, since a misspelled "neighbors" would silently change the links.
pub fn parse(source: [u8]) -> Dump {
  var dump = json.decode_strict<Dump>(source)

  // Every device's loopback port has this placeholder, so it names no port.
  for edit port in dump.ports {
    if port.kind is :other and port.mac is some(mac) and mac.is_all_zeros() { port.mac = none }
  }

  dump
}

// These are the dump's own coordinates, or none if it has none or both are 0.
pub spec fn Dump.is_at(self, latitude: F64?, longitude: F64?) -> Bool {
  if @latitude is some(north) and @longitude is some(east) and (north != 0.0 or east != 0.0) {
    latitude == north and longitude == east
  } else {
    latitude is none and longitude is none
  }
}

// Radios leave the factory at 0, 0, so that means that nobody set the coordinates.
pub fn Dump.coordinates(self) -> (F64, F64)? {
  claim @is_at(result?.0, result?.1)

  (latitude, longitude) = (try @latitude, try @longitude)
  if latitude == 0.0 and longitude == 0.0 { none } else { (latitude, longitude) }
}

pub fn Dump.place(self) -> Place? {
  claim if @coordinates() is some((latitude, longitude)) {
    identical(result, some(Place(latitude, longitude)))
  } else {
    result is none
  }

  (latitude, longitude) = try @coordinates()
  Place(latitude, longitude)
}
