// Builds small networks for the tests of other modules.
import ./dumps { Dump, Port }

// A device that many meters along a road that runs north, or with no coordinates.
pub fn device(name: Text, meters: Int?, ports: [Port] = []) -> Dump {
  Dump {
    name,
    latitude: meters.map(north => dumps.Latitude(46.0 + F64(north) / 111_195.0)),
    longitude: meters.map(_ => dumps.Longitude(7.0)),
    ports: copy ports,
  }
}
