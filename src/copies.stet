// Where plugins get their copies. That's below the file's own folder, so that a tool which looks
// upward for its settings finds the author's, and nobody else's.
//
//     FOLDER/NAME                      the author's file
//     FOLDER/.turns.copies-USER-KEY/   the home of its copies, which goes with the last of them
//       ID/                            locked by a wrapper for one turn
//         NAME                         that turn's copy
//
// Copies are only ever removed by a sweep, which takes all that isn't locked out of the home, and
// then the home itself if that's empty. Nothing here depends on where wrappers meet, so any of them
// can sweep up what a kill has left.
import file_details
import io
import system
import unix { Metadata }
import ./documents { Document }

// Another wrapper may remove a folder that has just been made, before it's locked.
const max_attempts = 100

// No other plugin, of this round or another, has the same `id`.
pub data PrivateCopy { document: Document, id: Text }

// A copy's folder while its turn lasts. `lock` keeps sweeps out of it.
data TurnFolder { home: io.Folder, folder: io.Folder, lock: io.Lock }

fn PrivateCopy.folder(self) -> Path { "{@document.copies_path()}/{@id}" }

// It's absolute, and has the file's own name, since many tools choose a language by that.
pub fn PrivateCopy.path(self) -> Path { "{@folder()}/{@document.file_name()}" }

pub fn PrivateCopy.read(self, max_size: Int) -> List<u8> {
  io.Folder.open_to_read(@folder()).read(@document.file_name(), max_size)
}

// The copy holds `text` when `work` begins, and is removed when that ends.
pub fn PrivateCopy.during<T: Owned, E>(self, text: [u8], work: fn() -> T fails E) -> T {
  // A text is only written once its folder has been found private, in a home that was too.
  claim before io.Folder.save(_, _, _, _, _) { PrivateCopy.occupy(self) returned _ }

  occupied = retrying(() => @occupy())
  done = {
    occupied.folder.save(@document.file_name(), text, durable: false)
    work()
  } catch e {
    occupied.vacate()
    fail e
  }

  occupied.vacate()
  done
}

fn PrivateCopy.occupy(self) -> TurnFolder {
  claim if succeeds {
    any keep_private(checked) returned _ { checked.name == result.home.name }
      and any keep_private(checked) returned _ { checked.name == result.folder.name }
  }

  home = make_home(@document)
  home.make_folders(@id, mode: 0o700, durable: false)
  folder = home.subfolder(@id)
  keep_private(folder)
  lock = lock_folder(home, @id, folder, forever)
  TurnFolder { home, folder, lock }
}

// Unlocks the folder, so that the sweep takes it too.
fn TurnFolder.vacate(take self) {
  TurnFolder { home, folder, lock } = take self
  file_details.set_metadata(folder, mode: 0o700) catch _ {}  // The plugin may have changed that.
  _ = take lock
  sweep_ignoring_failure(home)
}

// Fails unless the file can have copies. Finding out takes making their home, which is then swept.
pub fn check_and_sweep(document: Document) {
  sweep_ignoring_failure(retrying(() => make_home(document)))
}

// Sweeps the file's home, if it has one. It fails if something there can't be removed.
pub fn find_and_sweep(document: Document) {
  path = document.copies_path()
  found = file_details.metadata(path, false) else return
  if not is_own_folder(found) { return }
  sweep(open_home(path)) catch io.Error { reason: :missing, .. } {}
}

fn retrying<T: Owned>(make: fn() -> T fails io.Error | NoPlace) -> T {
  var attempts = 1
  loop {
    return make() catch io.Error(cause) {
      if cause.reason is :canceled { fail cause }
      if cause.reason is not :missing or attempts == max_attempts { fail NoPlace.refused(cause) }
      attempts += 1
      continue
    }
  }
}

fn make_home(document: Document) -> io.Folder {
  path = document.copies_path()
  file_details.make_folder(path, 0o700, durable: false) catch io.Error { reason: :exists, .. } {}
  home = open_home(path)
  keep_private(home) catch e {
    _ = io.remove_folder_if_empty(path, durable: false) catch _ { false }
    fail e
  }

  home
}

// Opening follows a link, so the name itself is looked at afterward.
fn open_home(path: Path) -> io.Folder {
  home = io.Folder.open_to_edit(path)
  found = file_details.metadata(path, false) else fail io.error(path, :missing)
  if found.kind == :link { fail io.error(path, :link) }
  if not found.is_same_file(file_details.metadata_of(home)) { fail io.error(path, :missing) }
  home
}

// Another user may have put the folder there, and a disk such as exFAT ignores its mode.
fn keep_private(folder: io.Folder) {
  claim if succeeds {
    last file_details.metadata_of returned found
      and last Process.user returned found.user
      and found.mode % 64 == 0
  }

  found = file_details.metadata_of(folder)
  if not is_own_folder(found) or (found.mode & 0o077) != 0 { fail NoPlace.shared(folder.name) }
  file_details.set_metadata(folder, mode: 0o700)  // The umask may have taken some of that away.
}

fn is_own_folder(found: Metadata) -> Bool { found.kind == :folder and found.user == Process.user() }

// Fails with :missing if `folder` is no longer the one that's called `id`.
fn lock_folder(home: io.Folder, id: Str, folder: io.Folder, wait: Duration) -> io.Lock {
  held = folder.lock(wait)
  if file_details.metadata_in(home, id)?.inode != file_details.metadata_of(folder).inode {
    fail home.error(id, :missing)
  }

  held
}

// What can't be removed is left for `find_and_sweep` to report.
fn sweep_ignoring_failure(home: io.Folder) {
  claim succeeds

  as_cleanup(() => sweep(home)) catch _ {}
}

fn sweep(home: io.Folder) {
  if not is_own_folder(file_details.metadata_of(home)) { return }

  // It goes on past what can't be removed, such as a container's cache that belongs to root.
  var trouble: io.Error? = none
  for entry in home.list() {
    remove_unless_locked(home, entry) catch e {
      if e.reason is not :missing { trouble = e }
    }
  }

  if trouble is some(cause) { fail cause }

  // The file's folder may have been moved during the turn.
  name = if FileInfo.real_path_of(home.handle) is :ok(now) { copy now } else { copy home.name }
  _ = io.remove_folder_if_empty(system.any_path(name), durable: false)
}

fn remove_unless_locked(home: io.Folder, entry: io.Entry) {
  if entry.stat.kind != :folder { return home.remove(entry.name, durable: false) }
  folder = home.subfolder(entry.name)
  _held = lock_folder(home, entry.name, folder, 0s) catch io.Error { reason: :busy, .. } { return }
  home.remove_tree(entry.name, durable: false)
}

pub type NoPlace = refused(io.Error) | shared(folder: Text)

pub NoPlace is Shown {
  fn text(self) -> LogLine {
    why: LogLine = match self {
      :refused(cause) => "{cause}"
      :shared(folder) => "{folder} isn't private to you"
    }

    "the plugin can't be given a private copy beside the file ({why})"
  }
}
