// Keeps --out from harming a dump or a survey.
import file_details
import io
import json
import ./inventory { Inventory }

// Why the inventory mustn't be written to `out`, or none if it may be.
pub fn refusal(out: Path, dumps: [Path]) -> LogLine? {
  if is_among_dumps(out, dumps) { return "--out can't be among the dumps" }
  if is_safe_to_write(out) { return none }
  "--out may be a dump or a survey: only an empty file or an inventory is replaced"
}

// There the inventory would replace a dump, or be taken for one on the next run.
fn is_among_dumps(out: Path, dumps: [Path]) -> Bool {
  if is_pipe_or_device(out) { return false }

  // A save follows a link to a file that isn't there yet, but `is_within` doesn't.
  target = file_details.resolve_link(out)
  dumps.any(path => not is_pipe_or_device(path) and io.is_within(target, path))
}

// One of these holds nothing to replace, and may have no path to compare.
fn is_pipe_or_device(path: Path) -> Bool {
  io.stat(path) is some(stat) and stat.kind is not :file | :folder
}

// Only an empty file or a whole inventory is replaced. Any other may be a dump or a survey that
// needs mending, and so may one that can't be read.
fn is_safe_to_write(out: Path) -> Bool {
  has_contents = io.stat(out) is some(stat) and stat.kind is :file and stat.size > 0
  if not has_contents { return true }

  looks_like_json = begins_with_brace(out) catch _ { return false }
  if looks_like_json { return is_whole_inventory(out) }

  // A file that the shell opened, as in `--out /dev/stdout >> log`, is added to and not replaced.
  // That's harmless for a log. But it would spoil a dump or a survey, and those begin with a brace,
  // so a log that does too is held to the rule above.
  names_stdout_or_stderr(out)
}

// This reads only the start, since a file that was named by mistake may not fit in memory.
fn begins_with_brace(path: Path) -> Bool {
  start = io.reader(path).next() else return false
  start.utf8_lossy().trim_prefix("\u{feff}").trim().starts_with("\{")
}

fn is_whole_inventory(path: Path) -> Bool {
  _ = json.decode_strict<Inventory>(io.read(path)) catch _ { return false }
  true
}

fn names_stdout_or_stderr(path: Path) -> Bool {
  "{path}" is "/dev/stdout" | "/dev/stderr" | "/dev/fd/1" | "/dev/fd/2"
}
