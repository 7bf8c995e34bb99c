// Groups nearby devices into sites.
import graph
import ./geo { Place }

pub spec fn are_near(a: Place?, b: Place?, meters: Size) -> Bool {
  geo.meters_between(a, b) is some(apart) and apart <= F64(meters)
}

// `sides` puts each device on one side or the other of a gap, which no two near devices are across.
pub spec fn is_gap(places: [Place?], meters: Size, sides: [Bool]) -> Bool {
  opaque
  sides.size == places.size and every a in 0..places.size {
    every b in 0..a {
      if are_near(places[a], places[b], meters) { sides[a] == sides[b] }
    }
  }
}

// Near devices share a site, and no site is on both sides of a gap. With each site known by its
// first device, just one grouping does both.
pub spec fn is_grouping(places: [Place?], meters: Size, site_of: [Size]) -> Bool {
  opaque
  site_of.size == places.size
    and (every device, site in site_of { site <= device and site_of[site] == site })
    and (every a in 0..places.size {
      every b in 0..a {
        if are_near(places[a], places[b], meters) { site_of[a] == site_of[b] }
      }
    })
    and every sides: List<Bool> {
      if is_gap(places, meters, sides) {
        every device, site in site_of { sides[device] == sides[site] }
      }
    }
}

// Returns each device's site, which is known by the position of its first device. Devices within
// `meters` of each other share a site, and so do their neighbors in turn. One whose place is
// unknown is alone.
pub fn group(places: [Place?], meters: Size) -> List<Size> {
  claim is_grouping(places, meters, result)

  var sites = graph.UnionFind.new()
  for device, place in places {
    for earlier in 0..device {
      invariant has_true_roots(places, meters, sites)
      invariant every a in 0..device {
        every b in 0..a {
          if are_near(places[a], places[b], meters) {
            sites.smallest_in_set(a) == sites.smallest_in_set(b)
          }
        }
      }

      if geo.meters_between(place, places[earlier]) is some(apart) and apart <= F64(meters) {
        _ = sites.union(device, earlier)
      }
    }
  }

  sites.labels(places.size)
}

spec fn has_true_roots(places: [Place?], meters: Size, sites: graph.UnionFind) -> Bool {
  (every device in 0..places.size {
    root = sites.smallest_in_set(device)
    0 <= root <= device and sites.smallest_in_set(root) == root
  })
    and every sides: List<Bool> {
      if is_gap(places, meters, sides) {
        every device in 0..places.size { sides[device] == sides[sites.smallest_in_set(device)] }
      }
    }
}

fn group_on_a_road(meters_north: [Int?], meters: Size) -> List<Size> {
  group(meters_north.map(at => at.map(north => Place(46.0 + F64(north) / 111_195.0, 7.0))), meters)
}

test "near devices share a site, and far ones don't" {
  expect group_on_a_road([0, 500, 24, 526], 25) == [0, 1, 0, 3]
  expect group_on_a_road([7, 7, 8], 0) == [0, 0, 2]
  expect group_on_a_road([], 25) == []
}

test "a device between two others joins them" {
  expect group_on_a_road([0, 40, 20], 25) == [0, 0, 0]
}

test "devices without a place are never grouped" {
  expect group_on_a_road([none, none, 0], 25) == [0, 1, 2]
}
