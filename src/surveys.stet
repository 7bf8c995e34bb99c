// What volunteers know and the dumps can't tell, as it's written in JSON.
import json { Json }
import ./dumps { Dump }

// Names aren't checked as they're read, so that every problem can be listed in one run.
pub data Site { name: Text, devices: List<Text> = [] }

pub data End { device: Text, port: Text }

// It makes no difference which end is which.
pub data Pair { from: End, to: End, note: Text? = none }

pub data Survey { sites: List<Site> = [], links: List<Pair> = [], not_links: List<Pair> = [] }

pub Survey is Json

pub fn End.label(self) -> Text { "{@device} {@port}" }

pub fn Pair.label(self) -> Text { "{@from.label()} and {@to.label()}" }

// Holds a line for each way in which a survey contradicts itself or the dumps.
pub data BadSurvey { problems: List<Text> }

pub fn parse(source: [u8]) -> Survey { json.decode_strict<Survey>(source) }

pub fn unknown_device(name: Str) -> Text { "no dump has the device {name}" }

fn Site.problems(self) -> List<Text> {
  claim result.is_empty()
    == (@devices.size > 0 and not @name.is_blank() and not @name.starts_with("site-"))

  var problems = List<Text>()
  if @devices.is_empty() { problems.push("the site \"{@name}\" has no devices") }
  if @name.is_blank() {
    problems.push("the site of [{@devices.join(", ")}] has a blank name")
  }

  // Otherwise it could be taken for a site that's named after a device.
  if @name.starts_with("site-") {
    problems.push("the site \"{@name}\" can't have a name that begins with site-")
  }

  problems
}

// The survey lists this device under a site of this name.
pub spec fn Survey.puts(self, device: Str, name: Str) -> Bool {
  any site in @sites { site.name == name and site.devices.has(device) }
}

// Each site has a name of its own, and devices that were dumped.
pub spec fn are_sound(sites: [Site], all_dumps: [Dump]) -> Bool {
  every i, site in sites {
    site.devices.size > 0
      and not site.name.starts_with("site-")
      and (every j in 0..i { sites[j].name != site.name })
      and every device in site.devices {
        any dump in all_dumps { dump.name == device }
      }
  }
}

// Returns the name of each dump's surveyed site, and adds a line to `problems` for each mistake.
pub fn Survey.site_names(self, all_dumps: [Dump], edit problems: List<Text>) -> List<Text?> {
  claim result.size == all_dumps.size
  claim if @sites.is_empty() { problems.size == (old problems).size }
  claim if problems.is_empty() { are_sound(@sites, all_dumps) }
  claim if problems.is_empty() {
    every at, dump in all_dumps {
      every name: Text { (result[at] == name) == @puts(dump.name, name) }
    }
  }

  dumped: Set<Text> = Set.of(all_dumps.map(dump => copy dump.name))
  var names = Set<Text>(), site_of = Map<Text, Text>()
  for at, site in @sites {
    invariant every device, name in site_of { @puts(device, name) }
    invariant if problems.is_empty() { are_sound(@sites[..at], all_dumps) }
    invariant if problems.is_empty() {
      every i in 0..at {
        names.has(@sites[i].name)
          and every device in @sites[i].devices { site_of.get(device) == @sites[i].name }
      }
    }

    problems.append(site.problems())
    if names.has(site.name) { problems.push("two sites are named \"{site.name}\"") }
    names.add(site.name)
    site.add_devices(dumped, edit site_of, edit problems)
  }

  all_dumps.map(dump => copy site_of.get(dump.name))
}

fn Site.add_devices(
  self,
  dumped: Set<Text>,
  edit site_of: Map<Text, Text>,
  edit problems: List<Text>,
) {
  claim problems.size >= (old problems).size
  claim every device: Text {
    site_of.get(device)
      == if @devices.has(device) { some(@name) } else { (old site_of).get(device) }
  }

  claim if problems.is_empty() {
    every device in @devices { dumped.has(device) and not (old site_of).has(device) }
  }

  for device in @devices {
    if not dumped.has(device) { problems.push(unknown_device(device)) }
    if site_of.get(device) is some(earlier) {
      problems.push("the device {device} is listed twice, in \"{earlier}\" and \"{@name}\"")
    }

    site_of[device] = @name
  }
}
