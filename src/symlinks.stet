// Tells whether a symbolic link leads out of its folder, by reading links and not following them.
// The runtime refuses to follow such a link, but prints a hint for programmers as it does so.
import file_details
import io
import system

// Linux takes a longer chain of links for a loop.
const max_links = 40

// It's out as soon as any step is, even if a later one comes back. A link that ends at nothing or
// in a loop doesn't lead out.
pub fn leads_out(folder: Path, name: Str) -> Bool {
  var walked = List<Text>(), ahead: List<Text> = [name], links = 0
  while not ahead.is_empty() {
    step = ahead.remove(0)
    if step == ".." {
      if walked.pop() is none { return true }
      continue
    }

    walked.push(step)
    path = folder.inside(walked.join("/")) else panic("each step is one name")
    kind = file_details.metadata(path, follow: false)?.kind
    if kind == :folder { continue }
    if kind != :link or links == max_links { return false }

    links += 1
    _ = walked.pop()
    target = system.decode_file_name(file_details.link_target(path))
    if not target.starts_with("/") {
      ahead = steps_of(target) + ahead
    } else if steps_below(folder, target) is some(steps) {
      walked.clear()
      ahead = steps + ahead
    } else {
      return not may_be_alias(folder, target) or is_denied("{folder}/{name}")
    }
  }

  false
}

fn steps_of(path: Str) -> List<Text> {
  path.split('/').filter(step => step != "" and step != ".").map(step => copy step)
}

// The steps from the folder to a full path, if that begins with the folder's real or given one.
fn steps_below(folder: Path, full_path: Str) -> List<Text>? {
  steps = steps_of(full_path)
  for start in [io.real_path(folder), folder.display()] {
    if start.starts_with("/") and steps.strip_prefix(steps_of(start)) is some(rest) {
      return copy rest
    }
  }

  none
}

// A folder that's given by a relative path, through a link or `..`, has a second full path, which
// begins with the working folder. This program may not look that up, so only the runtime can tell.
fn may_be_alias(folder: Path, full_path: Str) -> Bool {
  given = steps_of(folder.display())
  if folder.display().starts_with("/") { return false }
  if not "/{steps_of(full_path).join("/")}/".contains("/{given.join("/")}/") { return false }

  is_one_name = folder.display().trim_prefix("./").trim_suffix("/") == given.last()
  not is_one_name or given == [".."] or file_details.metadata(folder, follow: false)?.kind == :link
}

fn is_denied(path: Path) -> Bool {
  _ = io.stat(path) catch io.Error { reason: :denied, .. } { return true }
  false
}
