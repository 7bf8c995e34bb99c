// Draws small, crowded villages in whole numbers, for the model and other tests to work on.
import random { Rng }
import ./dumps { Dump, Kind, Neighbor }
import ./inventory { Inventory }
import ./network { Network, Reach }
import ./samples { numbered_mac }
import ./surveys { End, Pair, Survey }

pub type Scope = public | private | link_local

// Two of these differ only in their prefix length, and two are parts of one subnet.
pub table Range | start: Str   | subnet: Str  | length: Int | scope: Scope {
  public_v4     | "8.0.0."     | "8.0.0.0"    | 24          | :public
  public_v6     | "2600::"     | "2600::"     | 64          | :public
  private_v4    | "10.0.0."    | "10.0.0.0"   | 24          | :private
  private_wide  | "10.0.0."    | "10.0.0.0"   | 16          | :private
  private_v6    | "fd00::"     | "fd00::"     | 64          | :private
  carrier       | "100.64.0."  | "100.64.0.0" | 10          | :private
  part_public   | "192.1.0."   | "192.0.0.0"  | 8           | :public
  part_private  | "192.168.0." | "192.0.0.0"  | 8           | :private
  automatic     | "fe80::"     | "fe80::"     | 64          | :link_local
}

pub data Host { range: Range, number: Int }

pub fn Host.text(self) -> Text { "{@range.start}{@number}" }

pub fn Host.subnet(self) -> Text { "{@range.subnet}/{@range.length}" }

pub fn Host.with_length(self) -> Text { "{@text()}/{@range.length}" }

// A port's number is its position in the village, and also its name. MAC addresses are numbers too.
// `marked` has the positions in `heard` of the entries that are marked as joined.
pub data Sketch {
  number: Int,
  device: Int,
  kind: Kind,
  mac: Int?,
  ssid: Text?,
  hosts: List<Host>,
  heard: List<(Int, Text?)>,
  marked: List<Int> = [],
}

// `spots` has each device's place along a road, in meters, and `surveyed` the names of the sites
// that a survey gives some of them. `confirmed` and `struck` have pairs of ports' numbers, and
// `confirmed` their notes too.
pub data Village {
  spots: List<Int?>,
  ports: List<Sketch>,
  reach: Reach,
  surveyed: Map<Int, Text> = Map(),
  confirmed: Map<(Int, Int), Text?> = Map(),
  struck: List<(Int, Int)> = [],
}

const spots: List<Int?> = [0, 0, 0, 20, 40, 90, 130, 5000, 40_000, none]
const kinds: List<Kind> = [:ethernet, :ethernet, :ethernet, :ap, :ap, :station, :station, :other]
const notes: List<Text?> = ["seen", " dug up ", "", " ", none]
const names: List<Text?> = ["village", "village", "village", "village", "farm"]
const ssids: List<Text?> = names + names + ["\0farm", "", " ", "\0\0", "\0 \0\u{a0}", none, none]

fn one_of<T: Copy + Owned>(edit rng: Rng, choices: [T]) -> T {
  copy choices[rng.below(choices.size)]
}

pub fn draw(seed: u64) -> Village {
  var rng = random.new(seed), ports = List<Sketch>()

  // A village uses only a few ranges, so that its ports often share one.
  ranges = List.filled_by(3, _ => one_of(edit rng, Range.all))
  places = List.filled_by(2 + rng.below(5), _ => one_of(edit rng, spots))
  for device in 0..places.size {
    first = ports.size
    for _ in 0..rng.below(4) {
      number = ports.size
      kind = one_of(edit rng, kinds)
      mac = one_of(edit rng, [number, number, first])
      ports.push(Sketch {
        number,
        device,
        kind,
        mac: if kind is :other and rng.below(3) == 0 { none } else { mac },
        ssid: one_of(edit rng, ssids),
        hosts: List.filled_by(rng.below(4), _ => Host {
          range: one_of(edit rng, ranges),
          number: 1 + rng.below(3),
        }),
        heard: List.filled_by(
          rng.below(2) * rng.below(4),
          _ => (rng.below(9), one_of(edit rng, ssids)),
        ),
      })
    }
  }

  // Besides the defaults, these are 0, and distances that two spots are exactly apart.
  reach = Reach {
    site: Size(one_of(edit rng, [25, 25, 0, 20, 50, 5000])),
    cable: Size(one_of(edit rng, [100, 100, 0, 20, 130, 5000])),
    radio: Size(one_of(edit rng, [30_000, 30_000, 0, 90, 5000, 40_000])),
  }

  Village { spots: places, ports, reach }
}

pub fn Village.is_confirmed(self, port: Sketch) -> Bool {
  @confirmed.any((ends, _) => ends.0 == port.number or ends.1 == port.number)
}

fn Village.can_confirm(self, port: Sketch, other: Sketch) -> Bool {
  (port.kind, other.kind) is (:station, :ap) | (:ap, :station) | (:ethernet, :ethernet)
    and [port, other].all(end => end.kind is :ap or not @is_confirmed(end))
}

// The same village, with a survey that the program has to accept.
pub fn draw_surveyed(seed: u64) -> Village {
  var village = draw(seed), rng = random.new(~seed)
  for device in 0..village.spots.size {
    if rng.below(3) == 0 {
      village.surveyed[device] = one_of(edit rng, ["Mast", "mast", "d0"])
    }
  }

  for port in village.ports {
    for earlier in village.ports[..port.number] {
      if port.device == earlier.device { continue }
      ends = one_of(edit rng, [(port.number, earlier.number), (earlier.number, port.number)])
      if rng.below(5) == 0 {
        village.struck.push(ends)
      } else if village.can_confirm(port, earlier) and rng.below(4) == 0 {
        village.confirmed[ends] = one_of(edit rng, notes)
      }
    }
  }

  village
}

// The same village, with or without a survey, where ports of every type hear more radios, and mark
// some of their neighbors.
pub fn draw_marked(seed: u64) -> Village {
  var village = if seed % 2 == 0 { draw(seed) } else { draw_surveyed(seed) }
  var rng = random.new(seed ^ (1 << 63))
  radios = village.ports.filter(port => port.kind is :ap | :station).filter_map(port => port.mac)
  for edit port in village.ports {
    // A port that hears nothing can still be guessed.
    if rng.below(3) == 0 { continue }
    for mac in radios {
      if rng.below(2) == 0 { port.heard.push((mac, one_of(edit rng, ssids))) }
    }

    for at in 0..port.heard.size {
      if rng.below(3) == 0 { port.marked.push(at) }
    }
  }

  village
}

fn Sketch.to_port(self) -> dumps.Port {
  port = dumps.Port {
    name: "{@number}",
    kind: @kind,
    mac: @mac.map(number => numbered_mac(number)),
    ssid: @ssid,
    neighbors: List.filled_by(@heard.size, at => Neighbor {
      mac: numbered_mac(@heard[at].0),
      ssid: @heard[at].1,
      joined: @marked.has(at),
    }),
  }

  samples.with_addresses(port, @hosts.map(host => host.with_length()).join(" "))
}

pub fn Village.to_dumps(self) -> List<Dump> {
  List.filled_by(@spots.size, device => {
    ports = @ports.filter(port => port.device == device).map(port => port.to_port())
    samples.device("d{device}", @spots[device], ports)
  })
}

fn Village.end(self, number: Int) -> End {
  End { device: "d{@ports[number].device}", port: "{number}" }
}

pub fn Village.to_survey(self) -> Survey {
  sites = Set.of(@surveyed.values()).keys().map(name => surveys.Site {
    name,
    devices: @surveyed.keys()
      .filter(device => @surveyed[device] == name)
      .map(device => "d{device}"),
  })

  Survey {
    sites,
    links: @confirmed.map(((a, b), note) => Pair { from: @end(a), to: @end(b), note }),
    not_links: @struck.map(((a, b)) => Pair { from: @end(a), to: @end(b) }),
  }
}

// What the program makes of the village.
pub fn inventory_of(village: Village) -> Inventory {
  inventory.build(Network(village.to_dumps(), village.reach, village.to_survey()))
}
