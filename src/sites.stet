// Groups nearby devices into sites.
import graph
import ./geo { Place }

// Returns each device's site, which is known by the position of its first device. Devices within
// `meters` of each other share a site, and so do their neighbors in turn. One whose place is
// unknown is alone.
pub fn group(places: [Place?], meters: Int) -> List<Size> {
  var sites = graph.UnionFind.new()
  for device, place in places {
    for earlier in 0..device {
      if geo.meters_between(place, places[earlier]) is some(apart) and apart <= F64(meters) {
        _ = sites.union(device, earlier)
      }
    }
  }

  sites.labels(places.size)
}

fn group_on_a_road(meters_north: [Int?], meters: Int) -> List<Size> {
  group(meters_north.map(at => at.map(north => Place(46.0 + F64(north) / 111_195.0, 7.0))), meters)
}

test "near devices share a site, and far ones don't" {
  expect group_on_a_road([0, 500, 24, 526], 25) == [0, 1, 0, 3]
  expect group_on_a_road([7, 7, 8], 0) == [0, 0, 2]
  expect group_on_a_road([], 25) == []
}

test "a device between two others joins them" {
  expect group_on_a_road([0, 40, 20], 25) == [0, 0, 0]
}

test "devices without a place are never grouped" {
  expect group_on_a_road([none, none, 0], 25) == [0, 1, 2]
}
