// radio-inventory DUMP... [OPTIONS]
import cli
import io
import printf
import system
import ./inventory
import ./loading
import ./network { Reach }
import ./output
import ./summary

// Turns radios' settings dumps into an inventory of sites, devices and links.
data Options {
  dumps: Dumps,                         // a dump, or a folder of .json dumps
  out: cli.File?,                       // write the inventory here, and not to standard output
  survey: cli.File?,                    // what volunteers know: sites, links and not_links
  site_meters: Size = Reach {}.site,    // devices this near each other share a site
  cable_meters: Size = Reach {}.cable,  // the longest cable
  radio_meters: Size = Reach {}.radio,  // the longest radio link to guess from a network name
}

type Dumps = List<cli.File> where it.size > 0

Options is cli.Cli { dumps as "DUMP", out as "-o --out" }

const bad_input: u8 = 1
const not_written: u8 = 3

// Apart from --help, there's no output until the dumps and any survey have loaded, and no file is
// written among the dumps, or over a dump or a survey.
claim never uses files except [files.read, io.save_or_print]
claim never uses Stdout except [io.save_or_print, cli.read, cli.report]

claim before io.save_or_print(out, _) {
  any loading.load_network(paths, _, _) returned _ {
    if out is some(path) {
      output.is_among_dumps(path, paths) returned false
        and output.is_safe_to_write(path) returned true
    }
  }
}

fn report(exit_code: u8, message: Str) -> u8 {
  io.report(exit_code, "radio-inventory: {system.unquoted_line(message)}")
}

fn refuse(message: LogLine) -> u8 { cli.report(cli.invalid("radio-inventory", message)) }

// `cli.read` keeps just the last value of a repeated option, and its help would say that a list
// "can be repeated". It takes no abbreviations, and no option's name for another's value.
fn count_surveys() -> Int {
  words = Env.args().map(word => "{word}")
  options = words[..(words.find("--") else words.size)]
  options.count(word => word.cut('=').0 == "--survey")
}

fn run(options: Options) -> u8 {
  paths = options.dumps.map(file => file.path())
  out = options.out?.path()
  reach = Reach {
    site: options.site_meters,
    cable: options.cable_meters,
    radio: options.radio_meters,
  }

  net = loading.load_network(paths, options.survey?.path(), reach) catch e {
    for problem in e.problems { _ = report(bad_input, problem) }
    return bad_input
  }

  if out is some(path) and output.refusal(path, paths) is some(reason) { return refuse(reason) }

  found = inventory.build(net)
  io.save_or_print(out, add => add(found.to_json()))
  for line in summary.lines(net, found, has_survey: options.survey is not none) {
    io.print_error(printf.replace_control_chars(line))
  }

  0
}

fn main() -> u8 {
  options = cli.read<Options>("radio-inventory") catch e { return cli.report(e) }
  if count_surveys() > 1 { return refuse("--survey may be given only once") }
  run(options) catch e {
    report(not_written, "the inventory wasn't written: {e.unquoted()}")
  }
}
