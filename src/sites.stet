// Groups devices into sites.
import graph
import ./geo { Place }

// Where a device is: by its own coordinates, and by the name of the site that the survey gives it.
pub data Spot { place: Place?, surveyed: Text? }

// The survey says which devices are near those that it lists, and coordinates say so for the rest.
pub spec fn are_near(a: Spot, b: Spot, meters: Size) -> Bool {
  a.surveyed == b.surveyed
    and (a.surveyed is not none
      or (geo.meters_between(a.place, b.place) is some(apart) and apart <= F64(meters)))
}

// `sides` puts each device on one side or the other of a gap, which no two near devices are across.
pub spec fn is_gap(spots: [Spot], meters: Size, sides: [Bool]) -> Bool {
  opaque
  sides.size == spots.size and every a in 0..spots.size {
    every b in 0..a {
      if are_near(spots[a], spots[b], meters) { sides[a] == sides[b] }
    }
  }
}

// Near devices share a site, and no site is on both sides of a gap. With each site known by its
// first device, just one grouping does both.
pub spec fn is_grouping(spots: [Spot], meters: Size, site_of: [Size]) -> Bool {
  opaque
  site_of.size == spots.size
    and (every device, site in site_of { site <= device and site_of[site] == site })
    and (every a in 0..spots.size {
      every b in 0..a {
        if are_near(spots[a], spots[b], meters) { site_of[a] == site_of[b] }
      }
    })
    and every sides: List<Bool> {
      if is_gap(spots, meters, sides) {
        every device, site in site_of { sides[device] == sides[site] }
      }
    }
}

// No chain of near devices leads into a surveyed site, or out of one.
pub proof fn surveyed_stay_apart(spots: [Spot], meters: Size, site_of: [Size], device: Size) {
  require is_grouping(spots, meters, site_of), device < spots.size
  claim spots.get(site_of[device]) is some(first) and first.surveyed == spots[device].surveyed

  prove is_gap(spots, meters, spots.map(spot => spot.surveyed == spots[device].surveyed))
}

// Returns each device's site, which is known by the position of its first device. Devices within
// `meters` of each other share a site, and so do their neighbors in turn. One whose place is
// unknown is alone. A surveyed site has just its own devices, wherever they are.
pub fn group(spots: [Spot], meters: Size) -> List<Size> {
  claim is_grouping(spots, meters, result)

  var sites = graph.UnionFind.new()
  for device, spot in spots {
    for earlier in 0..device {
      invariant has_true_roots(spots, meters, sites)
      invariant every a in 0..device {
        every b in 0..a {
          if are_near(spots[a], spots[b], meters) {
            sites.smallest_in_set(a) == sites.smallest_in_set(b)
          }
        }
      }

      if belong_together(spot, spots[earlier], meters) { _ = sites.union(device, earlier) }
    }
  }

  sites.labels(spots.size)
}

fn belong_together(a: Spot, b: Spot, meters: Size) -> Bool {
  if a.surveyed is not none or b.surveyed is not none { return a.surveyed == b.surveyed }
  geo.meters_between(a.place, b.place) is some(apart) and apart <= F64(meters)
}

spec fn has_true_roots(spots: [Spot], meters: Size, sites: graph.UnionFind) -> Bool {
  (every device in 0..spots.size {
    root = sites.smallest_in_set(device)
    0 <= root <= device and sites.smallest_in_set(root) == root
  })
    and every sides: List<Bool> {
      if is_gap(spots, meters, sides) {
        every device in 0..spots.size { sides[device] == sides[sites.smallest_in_set(device)] }
      }
    }
}

fn on_a_road(meters_north: Int?, surveyed: Text? = none) -> Spot {
  Spot { place: meters_north.map(north => Place(46.0 + F64(north) / 111_195.0, 7.0)), surveyed }
}

fn group_on_a_road(meters_north: [Int?], meters: Size) -> List<Size> {
  group(meters_north.map(north => on_a_road(north)), meters)
}

test "near devices share a site, and far ones don't" {
  expect group_on_a_road([0, 500, 24, 526], 25) == [0, 1, 0, 3]
  expect group_on_a_road([7, 7, 8], 0) == [0, 0, 2]
  expect group_on_a_road([], 25) == []
}

test "a device between two others joins them" {
  expect group_on_a_road([0, 40, 20], 25) == [0, 0, 0]
}

test "devices without a place are never grouped" {
  expect group_on_a_road([none, none, 0], 25) == [0, 1, 2]
}

test "a surveyed site has just its own devices, and doesn't join those on either side" {
  spots = [on_a_road(0), on_a_road(none, "Mill"), on_a_road(40), on_a_road(20, "Mill")]
  expect group(spots + [on_a_road(20, "Inn"), on_a_road(900, "Mill")], 25) == [0, 1, 2, 1, 4, 1]
}
