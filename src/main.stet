// radio-inventory DUMP... [OPTIONS]
import cli
import file_details
import io
import json
import printf
import system
import ./inventory
import ./loading
import ./network { Reach }
import ./summary

// Turns radios' settings dumps into an inventory of sites, devices and links.
data Options {
  dumps: Dumps,                         // a dump, or a folder of .json dumps
  out: cli.File?,                       // write the inventory here, and not to standard output
  survey: cli.File?,                    // what volunteers know: sites, links and not_links
  site_meters: Size = Reach {}.site,    // devices this near each other share a site
  cable_meters: Size = Reach {}.cable,  // the longest cable
  radio_meters: Size = Reach {}.radio,  // the longest radio link to guess from a network name
}

type Dumps = List<cli.File> where it.size > 0

Options is cli.Cli { dumps as "DUMP", out as "-o --out" }

const bad_input: u8 = 1
const not_written: u8 = 3

// Apart from --help, there's no output until the dumps and any survey have loaded, and no file is
// written among the dumps, or over a dump or a survey.
claim never uses files except [files.read, io.save_or_print]
claim never uses Stdout except [io.save_or_print, cli.read, cli.report]

claim before io.save_or_print(out, _) {
  any loading.load_network(paths, _, _) returned _ {
    if out is some(path) {
      is_among_dumps(path, paths) returned false and may_hold_input(path) returned false
    }
  }
}

fn report(exit_code: u8, message: Str) -> u8 {
  io.report(exit_code, "radio-inventory: {system.unquoted_line(message)}")
}

// A pipe or a device holds nothing to replace, and may have no path to compare.
fn is_stream(path: Path) -> Bool {
  io.stat(path) is some(stat) and stat.kind is not :file | :folder
}

// There the inventory would replace a dump, or be taken for one on the next run.
fn is_among_dumps(out: Path, dumps: [Path]) -> Bool {
  if is_stream(out) { return false }

  // A save follows a link to a file that isn't there yet, but `is_within` doesn't.
  target = file_details.resolve_link(out)
  dumps.any(path => not is_stream(path) and io.is_within(target, path))
}

// Any file but an empty one or a whole inventory may be a dump or a survey that needs mending,
// and so may one that can't be read.
fn may_hold_input(out: Path) -> Bool {
  if not (io.stat(out) is some(stat) and stat.kind is :file and stat.size > 0) { return false }

  is_object = opens_object(out) catch _ { return true }
  if not is_object { return not is_standard_stream(out) }

  _ = json.decode_strict<inventory.Inventory>(io.read(out)) catch _ { return true }
  false
}

// If one of these goes to a file, such as a log, that's added to and never replaced.
fn is_standard_stream(path: Path) -> Bool {
  "{path}" is "/dev/stdout" | "/dev/stderr" | "/dev/fd/1" | "/dev/fd/2"
}

// This reads only the start, since a file that was named by mistake may not fit in memory.
fn opens_object(path: Path) -> Bool {
  start = io.reader(path).next() else return false
  start.utf8_lossy().trim_prefix("\u{feff}").trim().starts_with("\{")
}

fn refuse(message: LogLine) -> u8 { cli.report(cli.invalid("radio-inventory", message)) }

// `cli.read` keeps just the last value of a repeated option, and its help would say that a list
// "can be repeated". It takes no abbreviations, and no option's name for another's value.
fn count_surveys() -> Int {
  words = Env.args().map(word => "{word}")
  options = words[..(words.find("--") else words.size)]
  options.count(word => word.cut('=').0 == "--survey")
}

fn run(options: Options) -> u8 {
  paths = options.dumps.map(file => file.path())
  out = options.out?.path()
  reach = Reach {
    site: options.site_meters,
    cable: options.cable_meters,
    radio: options.radio_meters,
  }

  net = loading.load_network(paths, options.survey?.path(), reach) catch e {
    for problem in e.problems { _ = report(bad_input, problem) }
    return bad_input
  }

  if out is some(path) {
    if is_among_dumps(path, paths) { return refuse("--out can't be among the dumps") }
    if may_hold_input(path) {
      return refuse(
        "--out may be a dump or a survey: only an empty file or an inventory is replaced"
      )
    }
  }

  found = inventory.build(net)
  io.save_or_print(out, add => add(found.to_json()))
  for line in summary.lines(net, found, has_survey: options.survey is not none) {
    io.print_error(printf.replace_control_chars(line))
  }

  0
}

fn main() -> u8 {
  options = cli.read<Options>("radio-inventory") catch e { return cli.report(e) }
  if count_surveys() > 1 { return refuse("--survey may be given only once") }
  run(options) catch e {
    report(not_written, "the inventory wasn't written: {e.unquoted()}")
  }
}
