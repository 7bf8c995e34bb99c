// What volunteers know and the dumps can't tell, as it's written in JSON.
import json { Json }
import ./dumps { Dump }

// Names aren't checked as they're read, so that every problem can be listed in one run.
pub data Site { name: Text, devices: List<Text> = [] }

pub data End { device: Text, port: Text }

// It makes no difference which end is which.
pub data Pair { from: End, to: End, note: Text? = none }

pub data Survey { sites: List<Site> = [], links: List<Pair> = [], not_links: List<Pair> = [] }

pub Survey is Json

pub fn End.label(self) -> Text { "{@device} {@port}" }

pub fn Pair.label(self) -> Text { "{@from.label()} and {@to.label()}" }

// Holds a line for each way in which a survey contradicts itself or the dumps.
pub data BadSurvey { problems: List<Text> }

pub fn parse(source: [u8]) -> Survey { json.decode_strict<Survey>(source) }

pub fn unknown_device(name: Str) -> Text { "no dump has the device {name}" }

fn Site.problems(self) -> List<Text> {
  var problems = List<Text>()
  if @devices.is_empty() { problems.push("the site \"{@name}\" has no devices") }
  if @name.is_blank() {
    problems.push("the site of [{@devices.join(", ")}] has a blank name")
  }

  // Otherwise it could be taken for a site that's named after a device.
  if @name.starts_with("site-") {
    problems.push("the site \"{@name}\" can't have a name that begins with site-")
  }

  problems
}

// Returns the name of each dump's surveyed site, and adds a line to `problems` for each mistake.
pub fn Survey.site_names(self, all_dumps: [Dump], edit problems: List<Text>) -> List<Text?> {
  dumped = Set.of(all_dumps.map(dump => copy dump.name))
  var names = Set<Text>(), site_of = Map<Text, Text>()
  for site in @sites {
    problems.append(site.problems())
    if names.has(site.name) { problems.push("two sites are named \"{site.name}\"") }
    names.add(site.name)

    for device in site.devices {
      if not dumped.has(device) { problems.push(unknown_device(device)) }
      if site_of.get(device) is some(earlier) {
        problems.push("the device {device} is listed twice, in \"{earlier}\" and \"{site.name}\"")
      }

      site_of[device] = site.name
    }
  }

  all_dumps.map(dump => copy site_of.get(dump.name))
}
