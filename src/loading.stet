// Finds and reads the dumps and the survey that the command line names.
import io
import ./clashes
import ./dumps { Dump, Source }
import ./network { Network, Reach }
import ./surveys
import ./symlinks

// Holds a line for each problem, so that all of them can be mended before the next run.
pub data BadInput { problems: List<Text> }

// Hidden files are left out, since a Mac puts a ._x.json beside each x.json on a memory stick.
fn is_dump_name(name: Str) -> Bool {
  name.lower_ascii().ends_with(".json") and not name.starts_with(".")
}

type Loader { sources: List<Source> = [], problems: List<Text> = [] }

fn Loader.add_file(edit self, path: Path) {
  dump = dumps.parse(io.read(path)) catch e {
    return @problems.push(match e {
      io.Error(unreadable) => unreadable.unquoted()
      else => "{path}: {e}"
    })
  }

  @sources.push(Source { file: "{path}", dump })
}

fn Loader.add_file_or_folder(edit self, path: Path) {
  claim @problems.size >= (old @problems).size
  claim if succeeds and @problems.is_empty() {
    io.list_names never failed
      and io.read never failed
      and dumps.parse never failed
      and @sources.size == (old @sources).size + io.read.calls.size
  }

  if io.stat(path)?.kind != :folder { return @add_file(path) }

  names = io.list_names(path).filter(name => is_dump_name(name))
  if names.is_empty() {
    @problems.push("{path}: there are no .json files in this folder")
  }

  for name in names {
    // If the way to a file can't be looked at, reading it fails too, and says why.
    leads_out = symlinks.leads_out(path, name) catch _ { false }
    if leads_out {
      @problems.push("{path}/{name}: this link leads out of the folder, so name it directly")
    } else {
      @add_file("{path}/{name}")
    }
  }
}

// Each path is a dump, or a folder of dumps.
pub fn load(paths: [Path]) -> List<Dump> {
  claim if succeeds { clashes.are_distinct(result) }

  // No failure is passed over, and there's a dump for each file that was read.
  claim if succeeds {
    io.list_names never failed and io.read never failed and dumps.parse never failed
  }

  claim if succeeds { result.size == io.read.calls.size }

  var loader = Loader {}
  for path in paths {
    invariant if loader.problems.is_empty() {
      io.list_names never failed
        and io.read never failed
        and dumps.parse never failed
        and loader.sources.size == io.read.calls.size
    }

    loader.add_file_or_folder(path) catch e { loader.problems.push(e.unquoted()) }
  }

  problems = loader.problems + clashes.find(loader.sources)
  if not problems.is_empty() { fail BadInput { problems } }
  loader.sources.map(source => source.dump)
}

// Puts the dumps side by side, along with what the survey says of them, if there is one.
pub fn load_network(paths: [Path], survey_path: Path?, reach: Reach) -> Network {
  claim if succeeds { load(paths) returned _ }

  // A survey that's named is never passed over.
  claim if succeeds and survey_path is some(path) {
    io.read(path) returned _ and any surveys.parse(_) returned survey { result.follows(survey) }
  }

  all_dumps = load(paths)
  path = survey_path else return Network(all_dumps, reach) catch _ { panic("it has no survey") }
  Network(all_dumps, reach, surveys.parse(io.read(path))) catch e {
    problems: List<Text> = match e {
      io.Error(unreadable) => [unreadable.unquoted()]
      surveys.BadSurvey(bad) => bad.problems.map(problem => "{path}: {problem}")
      else => ["{path}: {e}"]
    }

    fail BadInput { problems }
  }
}
