// The pairs of ports that a survey names, checked against the dumps.
import ./dumps { Kind }
import ./network { Device, Port }
import ./surveys { End, Pair, Survey }

// The other end of a station's or an Ethernet port's confirmed link.
data Partner { at: Size, note: Text? }

// Ports are known by their positions in the network, and the earlier of a pair comes first.
pub type Pairs { partners: Map<Size, Partner>, struck: Set<(Size, Size)> }

// An access point has no partner, since it takes any number of stations.
pub fn Pairs.partner(self, at: Size) -> Size? { @partners.get(at)?.at }

pub fn Pairs.note(self, at: Size) -> Text? { copy (try @partners.get(at)).note }

pub fn Pairs.strikes(self, a: Size, b: Size) -> Bool { @struck.has(in_order(a, b)) }

fn in_order(a: Size, b: Size) -> (Size, Size) {
  if a < b { (a, b) } else { (b, a) }
}

fn can_be_linked(a: Kind, b: Kind) -> Bool {
  (a, b) is (:station, :ap) | (:ap, :station) | (:ethernet, :ethernet)
}

// Finds ports by the names that a survey gives them.
type Directory { devices: Set<Text>, positions: Map<End, Size> }

fn name_of(devices: [Device], port: Port) -> End {
  End { device: devices[port.device].dump.name, port: port.settings.name }
}

fn Directory.new(devices: [Device], ports: [Port]) -> Directory {
  var positions = Map<End, Size>()
  for at, port in ports { positions[name_of(devices, port)] = at }
  Directory { devices: Set.of(devices.map(device => copy device.dump.name)), positions }
}

fn Directory.find(self, end: End, edit problems: List<Text>) -> Size? {
  if @positions.get(end) is some(at) { return at }
  problems.push(
    if @devices.has(end.device) {
      "the device {end.device} has no port {end.port}"
    } else {
      surveys.unknown_device(end.device)
    }
  )

  none
}

// `given` has the pairs that have been located so far, from either list.
fn Directory.locate(
  self,
  pair: Pair,
  edit given: Set<(Size, Size)>,
  edit problems: List<Text>,
) -> (Size, Size)? {
  if pair.from.device == pair.to.device { problems.push("{pair.label()} are on one device") }
  from = @find(pair.from, edit problems)
  to = @find(pair.to, edit problems)
  ends = in_order(try from, try to)
  if given.has(ends) { problems.push("{pair.label()} are given twice as a pair") }
  given.add(ends)
  ends
}

// Adds a line to `problems` for each mistake, and then the result is of no use.
pub fn Pairs.new(
  survey: Survey,
  devices: [Device],
  ports: [Port],
  edit problems: List<Text>,
) -> Pairs {
  directory = Directory(devices, ports)
  var given = Set<(Size, Size)>(), struck = Set<(Size, Size)>(), partners = Map<Size, Partner>()
  for pair in survey.not_links {
    if directory.locate(pair, edit given, edit problems) is some(ends) { struck.add(ends) }
  }

  for pair in survey.links {
    (a, b) = directory.locate(pair, edit given, edit problems) else continue
    if not can_be_linked(ports[a].settings.kind, ports[b].settings.kind) {
      problems.push("{pair.label()} aren't a station and an access point, or two Ethernet ports")
    }

    for (at, other) in [(a, b), (b, a)] {
      if ports[at].settings.kind is not :station | :ethernet { continue }
      first = partners.get_or_insert(at, Partner { at: other, note: pair.note }).at
      if first != other {
        names = [at, first, other].map(each => name_of(devices, ports[each]).label())
        problems.push("{names[0]} is confirmed to both {names[1]} and {names[2]}")
      }
    }
  }

  Pairs { partners, struck }
}
