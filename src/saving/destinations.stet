// Finds what an output's path leads to. These are the rules for links and devices.
import file_details
import io
import system
import unix { Metadata }

// A regular file to replace, or a free name for one. `path` is what the user called it, `target` is
// where any link leads, and `name` is the last part of that.
pub data RegularFile { path: Path, target: Path, name: system.FileName, replaced: Metadata? }

// Follows a link. Returns none for a device, a pipe or a folder, and for a link to something that
// exists but that couldn't be followed. So whatever gets none isn't a file to create.
pub fn regular_file_at(path: Path) -> RegularFile? {
  if is_special(path.display()) { return none }
  target = target_of(path)
  name = try target.name()
  existing = file_details.metadata(target, false)

  // std might follow this on a second try, and create the file.
  if existing?.kind == :link and io.stat(target) is none {
    fail io.Error {
      path: "{path.display()} (it's a link that this program can't follow)",
      reason: :denied,
    }
  }

  if is_special(target.display()) or (existing is some(stat) and stat.kind is not :file) {
    return none
  }

  RegularFile { path, target, name, replaced: existing }
}

// The file that std would save to, if `path` is a link. The program's limits still apply to it.
fn target_of(path: Path) -> Path {
  if Disk.save_target(path) is :other(target) { system.any_path(target) } else { path }
}

// Whether a path names a folder or a device, even if there's nothing there.
fn is_special(path: Str) -> Bool {
  if path.ends_with("/") { return true }

  // One such as /dev/../tmp/out may be an ordinary file's, so what's there has to decide.
  if path.contains("/../") or path.contains("/./") or path.contains("//") { return false }
  path.starts_with("/sys/") or (path.starts_with("/dev/") and not path.starts_with("/dev/shm/"))
}
