import clock { FakeRandom }
import file_details
import sim
import system { Disks, FakeDisk, FileTime }
import unix { FakeProcess, FakeWatch }
import ./documents { Stamp }

with Fs, Disk, Disks, FileInfo, FileControl = FakeDisk.new(),
  Watch = FakeWatch.new(),
  Random = FakeRandom.new(),
  Process = FakeProcess.new()

fn new_state() -> State {
  version = Version.of("saved")
  stamp = Stamp { inode: 1, size: 5, modified: FileTime.from_nanos(1) }
  var round = Round.new(version)
  _ = round.enter("format", 5)
  State { save: Save { stamp, version }, round }
}

test "a round lasts until its last wrapper has left" {
  store = Store.open("root", "key")
  folder = store.new_folder()
  first = folder.occupy(0)
  second = folder.occupy(1)
  folder.save(new_state())

  _ = take first
  expect not folder.is_occupied(0) and folder.is_occupied(1)
  expect store.attended().map(found => found.load()) == [new_state()]
  expect store.abandoned().is_empty()

  _ = take second
  for left in store.abandoned() { left.remove() }
  expect store.attended().is_empty() and io.list_names("root/key").is_empty()
}

test "any one wrapper keeps its round from being removed" {
  store = Store.open("root", "key")
  folder = store.new_folder()
  folder.save(new_state())
  for seat in 0..12 { _ = folder.occupy(seat) }
  _presence = folder.occupy(each(0..12))
  expect store.attended().size == 1 and store.abandoned().is_empty()
}

test "wrappers meet in a private folder, and never in one that another user planted in /tmp" {
  _ = Store.open("root", "key")
  expect file_details.metadata("root", true)?.mode == 0o700

  io.make_folders("/tmp/planted")
  file_details.chown("/tmp/planted", 1000, none)
  expect Store.open("/tmp/planted", "key") fails io.Error { reason: :denied, .. }
}

test "a text that was tampered with is refused" {
  folder = Store.open("root", "key").new_folder()
  version = folder.add_text("agreed")
  expect folder.text(version) == "agreed"
  io.save(folder.text_path(version), "other")
  expect folder.text(version) fails io.Error { reason: :changed, .. }
}

test "a state that's damaged in any bit, or cut short, is refused" {
  folder = Store.open("root", "key").new_folder()
  folder.save(new_state())
  path: Path = "{folder.path}/state"
  whole = io.read(path)
  for at in 0..whole.size {
    io.save(path, whole[..at])
    expect folder.load() fails io.Error { reason: :changed, .. }
    for bit in 0..8 {
      var damaged = copy whole
      damaged[at] = damaged[at] ^ u8(1 << bit)
      io.save(path, damaged)
      expect folder.load() fails io.Error { reason: :changed, .. }
    }
  }
}

test "a new state wakes a watcher at once, or without inotify, soon" {
  sim.set_max_delay(0ms)
  has_inotify = each(true, false)
  if not has_inotify { Fs.max_watches = 0 }
  folder = Store.open("root", "key").new_folder()
  var watcher = folder.watch()
  folder.save(new_state())
  start = Clock.monotonic()
  watcher.wait()
  expect Clock.monotonic() - start == if has_inotify { 0s } else { recheck_interval }
}
