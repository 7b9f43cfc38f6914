// Where the wrappers of one file meet. There's no daemon and no leader, only this folder:
//
//     ROOT/KEY/               locked by whichever wrapper is reading or changing a round
//       ROUND/state           the round and the save that it began with, after their SHA-256
//       ROUND/texts/VERSION   each text that the round has seen
//       ROUND/seats/SEAT      locked by that member's wrapper for as long as it lives
//       ROUND/untold          in the last joined round, until a `finish` has told its ending
//       ROUND/listeners/ID    locked by a `finish` that's waiting to tell it
//
// The kernel releases a lock however its process ends, so none is ever stale. Nothing here is
// synced, since no round goes on after a restart.
import bytes { Bytes }
import codec
import file_watch
import io
import tasks
import ./documents { Save }
import ./rounds { Round, Seat }
import ./versions { Version }

// inotify wakes a wrapper when the state changes. This is for what it doesn't report.
const recheck_interval = 100ms

const digest_size = 32

pub data State { save: Save, round: Round }
State is Bytes

// The rounds of one file. At most one is open, and the others' wrappers are on their way out.
pub type Store { path: Path }

// `id` is random, so that no other round has it, even one that meets elsewhere.
pub type RoundFolder { path: Path, pub readonly id: Text }

pub fn Store.open(root: Path, key: Str) -> Store {
  // This refuses one that another user has planted in a shared folder such as /tmp.
  io.make_private_folders(root, durable: false)
  store = Store { path: "{root}/{key}" }
  io.make_private_folders(store.path, durable: false)
  store
}

// Returns none, and makes nothing, if no wrapper has ever been there.
pub fn Store.open_existing(root: Path, key: Str) -> Store? {
  if io.exists("{root}/{key}") { Store.open(root, key) } else { none }
}

// Runs `work` while no other wrapper of this file does. Once it has begun, a cancel lets it finish.
pub fn Store.exclusively<T: Owned, E>(self, work: fn() -> T fails E) -> T {
  _lock = io.lock("{@path}/")
  as_cleanup(work)
}

// The rounds that still have a wrapper.
pub fn Store.attended(self) -> List<RoundFolder> {
  @folders().filter(folder => folder.is_attended())
}

// The rounds that all their wrappers have left.
pub fn Store.abandoned(self) -> List<RoundFolder> {
  @folders().filter(folder => not folder.is_attended())
}

// The last round that a plugin entered by `join`, unless its ending has been told.
pub fn Store.untold(self) -> RoundFolder? {
  copy @folders().first_where(folder => folder.is_untold())
}

// Makes `folder` the untold round, in place of any other. There's one mark, and it moves in one
// step, so a kill can't leave two such rounds or none.
pub fn Store.mark_untold(self, folder: RoundFolder) {
  match @untold() {
    none => _ = io.create_new(folder.untold_mark(), none)
    some(last) => if last.id != folder.id {
      io.rename(last.untold_mark(), folder.untold_mark(), durable: false)
    }
  }
}

fn Store.folders(self) -> List<RoundFolder> { io.list_names(@path).map(id => @folder(id)) }

fn Store.folder(self, id: Str) -> RoundFolder { RoundFolder { path: "{@path}/{id}", id } }

pub fn Store.new_folder(self) -> RoundFolder {
  folder = @folder(new_id())
  io.make_private_folders("{folder.path}/texts", durable: false)
  io.make_private_folders("{folder.path}/seats", durable: false)
  folder
}

fn new_id() -> Text { codec.hex(Random.bytes(8)) }

pub fn RoundFolder.remove(self) { io.remove_tree(@path, durable: false) }

// Whether a failure to read a round means that it was never stored, or that a power cut damaged it.
pub fn means_damaged(failure: io.Error) -> Bool { failure.reason is :missing | :changed }

pub fn RoundFolder.load(self) -> State {
  path: Path = "{@path}/state"
  stored = io.read(path)
  encoded = stored.slice(digest_size, stored.size) else fail io.error(path, :changed)
  if not stored.starts_with(Version.of(encoded).digest) { fail io.error(path, :changed) }
  bytes.try_decode<State>(encoded) else fail io.error(path, :changed)
}

pub fn RoundFolder.save(self, state: State) {
  encoded = bytes.encode(state)
  io.save("{@path}/state", concat([Version.of(encoded).digest, encoded]), durable: false)
}

pub fn RoundFolder.add_text(self, text: [u8]) -> Version {
  claim if succeeds { result == Version.of(text) }

  version = Version.of(text)
  path = @text_path(version)
  if not io.exists(path) { io.save(path, text, durable: false) }
  version
}

pub fn RoundFolder.text(self, version: Version) -> List<u8> {
  claim if succeeds { Version.of(result) == version }

  text = io.read(@text_path(version))
  if Version.of(text) != version { fail io.error(@text_path(version), :changed) }
  text
}

fn RoundFolder.text_path(self, version: Version) -> Path { "{@path}/texts/{version.hex()}" }

pub fn RoundFolder.occupy(self, seat: Seat) -> io.Lock { io.lock("{@path}/seats/{seat}") }

pub fn RoundFolder.is_occupied(self, seat: Seat) -> Bool { is_locked("{@path}/seats/{seat}") }

pub fn RoundFolder.is_attended(self) -> Bool {
  io.exists("{@path}/state") and has_locked_file("{@path}/seats")
}

fn RoundFolder.untold_mark(self) -> Path { "{@path}/untold" }

fn RoundFolder.is_untold(self) -> Bool { io.exists(@untold_mark()) }

pub fn RoundFolder.mark_told(self) {
  if @is_untold() { io.rename(@untold_mark(), "{@path}/told", durable: false) }
}

// The round is awaited for as long as this is held, even if a later one becomes the untold round.
pub fn RoundFolder.listen(self) -> io.Lock {
  io.make_private_folders("{@path}/listeners", durable: false)
  io.lock("{@path}/listeners/{new_id()}")
}

// Whether a `finish` is waiting to tell the round's ending, or may yet ask for it.
pub fn RoundFolder.is_awaited(self) -> Bool { @is_untold() or has_locked_file("{@path}/listeners") }

fn has_locked_file(folder: Path) -> Bool {
  io.exists(folder) and io.list_names(folder).any(name => is_locked("{folder}/{name}"))
}

// It's opened only to read, since closing a file that was open to write would wake every wrapper.
fn is_locked(path: Path) -> Bool {
  file = io.open(path)
  file.lock(0s, shared: true) catch io.Error { reason: :busy, .. } { return true }
  false
}

// `events` is none if the user has run out of inotify instances, as after a "save all".
pub type Watcher { events: file_watch.TreeWatch? }

pub fn RoundFolder.watch(self) -> Watcher {
  events = file_watch.watch_tree(@path, ["/texts"]) catch io.Error { reason: :too_many, .. } {
    return Watcher { events: none }
  }

  Watcher { events }
}

// Returns when the round may have changed.
pub fn Watcher.wait(edit self) {
  if edit @events is some(events) {
    _ = tasks.limit_waits(recheck_interval, () => events.next())
  } else {
    _ = tasks.sleep(recheck_interval)
  }
}
