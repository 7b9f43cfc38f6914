// Where names lead, for a wrapper and for a plugin that runs in another folder. A full name is
// absolute, and had no links in its folder when it was found. Nothing here changes a file.
import bytes { Bytes }
import file_details
import io
import system

// The full name that `path` leads to. That needn't exist yet, though its folder has to.
pub fn follow(path: Path) -> Text {
  target = file_details.resolve_link(path)

  // A link in /dev, such as /dev/stdin, hasn't been followed yet.
  if file_details.metadata(target, false)?.kind == :link { return io.real_path(target) }

  // The file's own real path would be a draft's or a backup's, if it were renamed just then.
  target_name = target.display()
  (folder, name) = split_path(target_name)
  join_path(io.real_path(system.any_path("{folder}.")), name)
}

// The full name of each link on the way from `path`, and then the one that they lead to.
pub fn all_along(path: Path) -> List<Text> {
  var found = List<Text>(), next = unfollowed(path.display())
  while not found.has(next) {
    found.push(next)
    next = follow_one_link(next) catch e {
      if not leads_nowhere(e) { fail e }
      break
    }
  }

  // A link in /dev, such as /dev/stdin, can't be followed a step at a time.
  found.push_unique(follow(path)) catch e {
    if not leads_nowhere(e) { fail e }
  }

  found
}

// Fails with :invalid if `full_name` isn't a link.
fn follow_one_link(full_name: Str) -> Text {
  target = system.decode_file_name(file_details.link_target(system.any_path(full_name)))
  unfollowed(if target.starts_with("/") { target } else { beside(full_name, target) })
}

// The full name of `path` itself, even if that's a link. Its folder needn't exist.
fn unfollowed(path: Str) -> Text {
  (folder, name) = split_path(path)
  real_folder = io.real_path(system.any_path("{folder}.")) catch e {
    if e.reason is not :missing | :not_folder or folder.is_empty() { fail e }
    unfollowed(folder.trim_suffix("/"))
  }

  join_path(real_folder, name)
}

// Whether `word`, which can be any text, is a path to the file that has this full name.
pub fn leads_to(word: Str, full_name: Str) -> Bool {
  path = system.any_path(word)

  // Only the inode shows a hard link, and only the name holds while an editor is replacing the
  // file.
  (io.is_same_file(path, system.any_path(full_name)) or follow(path) == full_name) catch e {
    if not leads_nowhere(e) { fail e }
    false
  }
}

// Whether a failure to follow a path is the path's fault, and not the disk's.
fn leads_nowhere(failure: io.Error) -> Bool {
  failure.reason is :missing | :not_folder | :denied | :invalid | :not_utf8
}

pub fn check_exists(path: Path) {
  if io.stat(path) is none { fail io.error(path, :missing) }
}

// Puts the wrapper's own folder in front of a relative name, and changes nothing else.
pub fn absolute(name: Str) -> Text {
  if name.starts_with("/") { copy name } else { join_path(io.real_path("."), name) }
}

// The path to `name` from the folder that holds `full_name`.
pub fn beside(full_name: Str, name: Str) -> Text { join_path(split_path(full_name).0, name) }

pub fn last_name(path: Str) -> Str { split_path(path).1 }

// The folder keeps its last slash.
fn split_path(path: Str) -> (Str, Str) {
  at = if path.find_last('/') is some(slash) { slash + 1 } else { 0 }
  (path[..at], path[at..])
}

fn join_path(folder: Str, name: Str) -> Text { "{folder.trim_suffix("/")}/{name}" }

// The folder that a plugin runs in. `full_name` is where `name` led when it was found, and is
// absolute with no links in it, so the plugin stays where its arguments were checked.
pub type WorkingFolder { name: Text, pub readonly full_name: Text }
pub WorkingFolder is Bytes

// Fails unless `path` leads to a folder that can be entered.
pub fn WorkingFolder.locate(path: Path) -> WorkingFolder {
  name = path.display()
  full_name = real_folder_name(name)

  // A name such as /dev/fd/3 would lead nowhere for a joined plugin's wrapper.
  is_process_bound = name.starts_with("/dev/fd/") or name.starts_with("/proc/self/")
  WorkingFolder { name: if is_process_bound { copy full_name } else { name }, full_name }
}

// Fails if the folder has gone away, or the link that it was named by has.
pub fn WorkingFolder.checked_path(self) -> Path {
  _ = real_folder_name(@name)
  path = system.any_path(@full_name)
  if real_folder_name(@full_name) != @full_name { fail io.error(path, :not_folder) }
  path
}

fn real_folder_name(name: Str) -> Text {
  // Only a folder that can be entered has a "." to look up.
  io.real_path(system.any_path("{name}/.")) catch e {
    fail io.error(system.any_path(name), e.reason)
  }
}

// Where `word` leads for a program that runs in this folder.
pub fn WorkingFolder.resolve(self, word: Str) -> Text {
  if word.strip_prefix("/proc/self/cwd/") is some(below) { return join_path(@full_name, below) }
  if word.starts_with("/") { copy word } else { join_path(@full_name, word) }
}
