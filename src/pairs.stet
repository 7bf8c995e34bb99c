// The pairs of ports that a survey names, checked against the dumps.
import ./dumps { Kind }
import ./network { Device, Port }
import ./surveys { End, Pair, Survey }

// The other end of a station's or an Ethernet port's confirmed link.
data Partner { at: Size, note: Text? }

// Ports are known by their positions in the network, and the earlier of a pair comes first.
pub type Pairs { partners: Map<Size, Partner>, struck: Set<(Size, Size)> }

// An access point has no partner, since it takes any number of stations.
pub fn Pairs.partner(self, at: Size) -> Size? { @partners.get(at)?.at }

pub fn Pairs.note(self, at: Size) -> Text? { copy (try @partners.get(at)).note }

pub fn Pairs.strikes(self, a: Size, b: Size) -> Bool { @struck.has(in_order(a, b)) }

// A station's partner is an access point, two Ethernet ports are each other's, and no other port
// has one. Partners aren't struck.
pub spec fn Pairs.fit(self, ports: [Port]) -> Bool {
  every at: Size {
    if @partner(at) is some(other) {
      at < ports.size
        and other < ports.size
        and at != other
        and not @strikes(at, other)
        and match (ports[at].settings.kind, ports[other].settings.kind) {
          (:station, :ap) => true
          (:ethernet, :ethernet) => @partner(other) == at
          else => false
        }
    }
  }
}

// The port at `at` is the one that this end of a survey's entry names.
spec fn is_port_for(devices: [Device], ports: [Port], at: Size, end: End) -> Bool {
  ports.get(at) is some(port)
    and devices.get(port.device) is some(owner)
    and owner.dump.name == end.device
    and port.settings.name == end.port
}

// The survey's entry names these two ports, in either order.
pub spec fn is_entry_for(pair: Pair, devices: [Device], ports: [Port], a: Size, b: Size) -> Bool {
  (is_port_for(devices, ports, a, pair.from) and is_port_for(devices, ports, b, pair.to))
    or (is_port_for(devices, ports, b, pair.from) and is_port_for(devices, ports, a, pair.to))
}

pub spec fn have_distinct_names(devices: [Device], ports: [Port]) -> Bool {
  every a: Size, b: Size, end: End {
    if is_port_for(devices, ports, a, end) and is_port_for(devices, ports, b, end) { a == b }
  }
}

// The confirmed and the struck pairs are just those that the survey names.
pub spec fn Pairs.follow(self, survey: Survey, devices: [Device], ports: [Port]) -> Bool {
  opaque
  (every pair in survey.links {
    any a: Size {
      @partner(a) is some(b) and is_entry_for(pair, devices, ports, a, b)
    }
  })
    and (every a: Size {
      if @partner(a) is some(b) {
        any pair in survey.links { is_entry_for(pair, devices, ports, a, b) }
      }
    })
    and (every a: Size, b: Size {
      if @strikes(a, b) {
        any pair in survey.not_links { is_entry_for(pair, devices, ports, a, b) }
      }
    })
    and if have_distinct_names(devices, ports) {
      every pair in survey.not_links {
        every a: Size, b: Size {
          if is_entry_for(pair, devices, ports, a, b) { @strikes(a, b) }
        }
      }
    } else {
      true
    }
}

fn in_order(a: Size, b: Size) -> (Size, Size) {
  if a < b { (a, b) } else { (b, a) }
}

fn can_be_linked(a: Kind, b: Kind) -> Bool {
  (a, b) is (:station, :ap) | (:ap, :station) | (:ethernet, :ethernet)
}

// Finds ports by the names that a survey gives them.
type Directory { devices: Set<Text>, positions: Map<End, Size> }

fn name_of(devices: [Device], port: Port) -> End {
  End { device: devices[port.device].dump.name, port: port.settings.name }
}

fn Directory.new(devices: [Device], ports: [Port]) -> Directory {
  claim every end, at in result.positions { is_port_for(devices, ports, at, end) }

  var positions = Map<End, Size>()
  for at, port in ports { positions[name_of(devices, port)] = at }
  Directory { devices: Set.of(devices.map(device => copy device.dump.name)), positions }
}

fn Directory.locate(self, pair: Pair) -> (Size, Size)? {
  in_order(try @positions.get(pair.from), try @positions.get(pair.to))
}

fn Directory.unknown(self, end: End) -> Text {
  if not @devices.has(end.device) { return surveys.unknown_device(end.device) }
  "the device {end.device} has no port {end.port}"
}

// What's wrong with these pairs, whichever list they're in.
fn Directory.check(self, pairs: [Pair]) -> List<Text> {
  claim if result.is_empty() { are_distinct_pairs(self, pairs) }

  var problems = List<Text>(), given = Set<(Size, Size)>()
  for at, pair in pairs {
    invariant if problems.is_empty() {
      are_distinct_pairs(self, pairs[..at])
        and every i in 0..at { @locate(pairs[i]) is some(ends) and given.has(ends) }
    }

    if pair.from.device == pair.to.device { problems.push("{pair.label()} are on one device") }
    if not @positions.has(pair.from) { problems.push(@unknown(pair.from)) }
    if not @positions.has(pair.to) { problems.push(@unknown(pair.to)) }

    ends = @locate(pair) else continue
    if given.has(ends) { problems.push("{pair.label()} are given twice as a pair") }
    given.add(ends)
  }

  problems
}

spec fn are_distinct_pairs(directory: Directory, pairs: [Pair]) -> Bool {
  every i, pair in pairs {
    pair.from.device != pair.to.device
      and directory.locate(pair) is not none
      and every j in 0..i { directory.locate(pairs[j]) != directory.locate(pair) }
  }
}

spec fn is_listed(directory: Directory, pairs: [Pair], a: Size, b: Size) -> Bool {
  any pair in pairs { directory.locate(pair) == in_order(a, b) }
}

// The two ports can be linked, and each is the other's partner, unless it's an access point.
spec fn are_partners(partners: Map<Size, Partner>, ports: [Port], a: Size, b: Size) -> Bool {
  ports.get(a) is some(first)
    and ports.get(b) is some(second)
    and can_be_linked(first.settings.kind, second.settings.kind)
    and (first.settings.kind is :ap or partners.get(a)?.at == b)
    and (second.settings.kind is :ap or partners.get(b)?.at == a)
}

fn find_partners(
  links: [Pair],
  directory: Directory,
  devices: [Device],
  ports: [Port],
  edit problems: List<Text>,
) -> Map<Size, Partner> {
  claim problems.size >= (old problems).size
  claim every at, partner in result {
    at < ports.size
      and ports[at].settings.kind is not :ap
      and is_listed(directory, links, at, partner.at)
  }

  claim if problems.is_empty() {
    every pair in links {
      if directory.locate(pair) is some((a, b)) { are_partners(result, ports, a, b) }
    }
  }

  var partners = Map<Size, Partner>()
  for done, pair in links {
    invariant problems.size >= (old problems).size
    invariant every at, partner in partners {
      at < ports.size
        and ports[at].settings.kind is not :ap
        and is_listed(directory, links, at, partner.at)
    }

    invariant if problems.is_empty() {
      every i in 0..done {
        if directory.locate(links[i]) is some((a, b)) { are_partners(partners, ports, a, b) }
      }
    }

    (a, b) = directory.locate(pair) else continue
    if not can_be_linked(ports[a].settings.kind, ports[b].settings.kind) {
      problems.push("{pair.label()} aren't a station and an access point, or two Ethernet ports")
    }

    confirm(edit partners, a, Partner { at: b, note: pair.note }, devices, ports, edit problems)
    confirm(edit partners, b, Partner { at: a, note: pair.note }, devices, ports, edit problems)
  }

  partners
}

fn confirm(
  edit partners: Map<Size, Partner>,
  at: Size,
  partner: Partner,
  devices: [Device],
  ports: [Port],
  edit problems: List<Text>,
) {
  if ports[at].settings.kind is not :station | :ethernet { return }
  earlier = partners.get_or_insert(at, partner).at
  if earlier != partner.at {
    names = [at, earlier, partner.at].map(each => name_of(devices, ports[each]).label())
    problems.push("{names[0]} is confirmed to both {names[1]} and {names[2]}")
  }
}

// Adds a line to `problems` for each mistake, and then the result is of no use.
pub fn Pairs.new(
  survey: Survey,
  devices: [Device],
  ports: [Port],
  edit problems: List<Text>,
) -> Pairs {
  claim problems.size >= (old problems).size
  claim if problems.is_empty() { result.fit(ports) }
  claim if problems.is_empty() { result.follow(survey, devices, ports) }
  claim if survey.links.is_empty() and survey.not_links.is_empty() {
    problems.size == (old problems).size
  }

  directory = Directory(devices, ports)
  problems.append(directory.check(survey.links + survey.not_links))
  partners = find_partners(survey.links, directory, devices, ports, edit problems)
  Pairs { partners, struck: Set.of(survey.not_links.filter_map(pair => directory.locate(pair))) }
}
