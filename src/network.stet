// All the dumps side by side. Devices and ports are known by their positions in these lists, and a
// site by the position of its first device.
import ./clashes
import ./dumps { Dump }
import ./geo { Place }
import ./mac { Mac }
import ./pairs { Pairs }
import ./sites { Spot }
import ./surveys { BadSurvey, Survey }

// How far apart things can be, in meters.
pub data Reach { site: Size = 25, cable: Size = 100, radio: Size = 30_000 }

// `surveyed` is the name of the device's site, if the survey gives it one.
pub data Device { dump: Dump, site: Size, place: Place?, surveyed: Text? }

pub spec fn Device.spot(self) -> Spot { Spot { place: @place, surveyed: @surveyed } }

// A port has its device's site and place, so that two ports can be compared by themselves.
pub data Port { device: Size, site: Size, place: Place?, settings: dumps.Port }

pub type Network {
  pub readonly devices: List<Device>,
  pub readonly ports: List<Port>,
  pub readonly reach: Reach,
  pub readonly pairs: Pairs,
}
  // The sites follow from the dumps' coordinates and the survey.
  claim every device in @devices { identical(device.place, device.dump.place()) }
  claim sites.is_grouping(
    @devices.map(device => device.spot()),
    @reach.site,
    @devices.map(device => device.site),
  )

  // A surveyed site can't be taken for one that's named after a device.
  claim every device in @devices {
    if device.surveyed is some(name) { not name.starts_with("site-") }
  }

  // The rules about links go by a port's own device, site and place, so those have to be right.
  claim every port in @ports {
    @devices.get(port.device) is some(owner)
      and owner.site == port.site
      and identical(owner.place, port.place)
      and owner.dump.ports.has(port.settings)
  }

  // Each device has its own ports, even if another's dump has one that's just the same.
  claim every at, device in @devices { settings_of(@ports, at) == device.dump.ports }

  // No two confirmed links contradict each other, or a struck pair.
  claim @pairs.fit(@ports)

spec fn settings_of(ports: [Port], device: Int) -> [dumps.Port] {
  opaque
  ports.filter(port => port.device == device).map(port => port.settings)
}

proof fn one_more_device(ports: [Port], added: [Port], device: Int, other: Int) {
  require every port in ports { port.device < device }
  require every port in added { port.device == device }
  claim if other < device {
    identical(settings_of(ports + added, other), settings_of(ports, other))
  }

  claim identical(settings_of(ports + added, device), added.map(port => port.settings))
}

// Each device has the site that the survey gives it, if any.
spec fn have_surveyed_sites(devices: [Device], survey: Survey) -> Bool {
  opaque
  surveys.are_sound(survey.sites, devices.map(device => device.dump)) and every device in devices {
    every name: Text {
      (device.surveyed == name) == survey.puts(device.dump.name, name)
    }
  }
}

pub spec fn Network.follows(self, survey: Survey) -> Bool {
  have_surveyed_sites(@devices, survey) and @pairs.follow(survey, @devices, @ports)
}

pub fn Network.new(
  all_dumps: [Dump],
  reach: Reach = Reach {},
  survey: Survey = Survey {},
) -> Network {
  // No dump and no port is lost or repeated.
  claim if succeeds {
    is_permutation(result.devices.map(device => device.dump), all_dumps)
  }

  claim if succeeds {
    result.ports.map(port => port.settings) == result.devices.flat_map(device => device.dump.ports)
  }

  claim if succeeds { result.reach == reach and result.follows(survey) }
  claim if succeeds and clashes.are_distinct(all_dumps) {
    pairs.have_distinct_names(result.devices, result.ports)
  }

  // Only a survey can be refused.
  claim if survey == Survey {} { succeeds }

  from_sorted(by_name(all_dumps), reach, survey)
}

// The network, and so the inventory, is the same in whatever order the dumps were read.
pub proof fn order_is_ignored(first: [Dump], second: [Dump], reach: Reach, survey: Survey) {
  require is_permutation(first, second), clashes.are_distinct(first)
  claim if Network(first, reach, survey) returns one
      and Network(second, reach, survey) returns other {
    identical(one, other)
  }

  if by_name(first) returns a and by_name(second) returns b {
    // No two names tie, so there's only one sorted order.
    permutation_sorted(a, b, (x, y) => x.name < y.name)
  }
}

spec fn have_own_names(all_dumps: [Dump]) -> Bool {
  all_dumps.all_distinct(dump => dump.name)
    and every dump in all_dumps { clashes.has_distinct_ports(dump) }
}

// The devices are sorted, so that nothing depends on the order in which the dumps were read.
fn by_name(all_dumps: [Dump]) -> List<Dump> {
  claim is_permutation(result, all_dumps)
  claim result.sorted((x, y) => x.name < y.name)
  claim if clashes.are_distinct(all_dumps) { have_own_names(result) }

  all_dumps.sorted_by(dump => dump.name[..])
}

fn from_sorted(sorted: [Dump], reach: Reach, survey: Survey) -> Network {
  claim if succeeds {
    identical(result.devices.map(device => device.dump), sorted) and result.reach == reach
  }

  claim if succeeds {
    result.ports.map(port => port.settings) == result.devices.flat_map(device => device.dump.ports)
  }

  claim if succeeds { result.follows(survey) }
  claim if succeeds and have_own_names(sorted) {
    pairs.have_distinct_names(result.devices, result.ports)
  }

  claim if survey == Survey {} { succeeds }

  var problems = List<Text>()
  site_names = survey.site_names(sorted, edit problems)
  spots =
    List.filled_by(sorted.size, at => Spot { place: sorted[at].place(), surveyed: site_names[at] })
  site_of = sites.group(spots, reach.site)
  devices = List.filled_by(sorted.size, at => Device {
    dump: sorted[at],
    site: site_of[at],
    place: spots[at].place,
    surveyed: spots[at].surveyed,
  })

  prove identical(devices.map(device => device.spot()), spots)

  var ports = List<Port>()
  for at, device in devices {
    invariant every done in 0..at { settings_of(ports, done) == devices[done].dump.ports }

    own = device.dump.ports.map(settings => Port {
      device: at,
      site: device.site,
      place: device.place,
      settings,
    })

    prove every done in 0..=at { settings_of(ports + own, done) == devices[done].dump.ports } by {
      one_more_device(ports, own, at, done)
    }

    ports.append(own)
  }

  prove identical(devices.map(device => device.dump), sorted)

  // The devices' sites are the ones that `site_names` found.
  prove if problems.is_empty() { have_surveyed_sites(devices, survey) }

  surveyed = Pairs(survey, devices, ports, edit problems)
  if not problems.is_empty() { fail BadSurvey { problems: Set.of(problems).keys() } }
  Network { devices, ports, reach, pairs: surveyed }
}

pub fn Network.device_name(self, device: Size) -> Str { @devices[device].dump.name }

pub fn Network.has_mac(self, mac: Mac) -> Bool { @ports.any(port => port.settings.mac == mac) }

pub fn Network.site_name(self, site: Size) -> Text {
  @devices[site].surveyed else "site-{@device_name(site)}"
}

// Sites that aren't surveyed differ as their devices' names do, and the others as the survey's do.
pub proof fn site_names_differ(net: Network, site: Size, other: Size) {
  claim if net.site_name(site) returns name and net.site_name(other) returns other_name {
    (first, second) = (net.devices[site], net.devices[other])
    (name == other_name)
      == (first.surveyed == second.surveyed
        and (first.surveyed is not none or first.dump.name == second.dump.name))
  }
}

// A device's site has a surveyed site's name just when the survey lists the device there.
pub proof fn site_name_is_the_surveys(net: Network, survey: Survey, given: surveys.Site, at: Size) {
  require net.follows(survey), survey.sites.has(given), at < net.devices.size
  claim if net.site_name(net.devices[at].site) returns name {
    (name == given.name) == given.devices.has(net.devices[at].dump.name)
  }

  spots = net.devices.map(device => device.spot())
  sites.surveyed_stay_apart(spots, net.reach.site, net.devices.map(device => device.site), at)

  prove survey.puts(net.devices[at].dump.name, given.name)
    == given.devices.has(net.devices[at].dump.name)
}

pub fn Network.port_label(self, at: Size) -> Text {
  "{@device_name(@ports[at].device)} {@ports[at].settings.name}"
}

// The devices of each site, in order.
pub fn Network.sites(self) -> Map<Size, List<Size>> {
  claim every at, device in @devices {
    result.get(device.site) is some(members) and members.has(at)
  }

  claim every site, members in result {
    members.size > 0 and every at in members { at < @devices.size and @devices[at].site == site }
  }

  var members = Map<Size, List<Size>>()
  for at, device in @devices { members.get_or_insert(device.site, []).push(at) }
  members
}
