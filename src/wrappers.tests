// These tests take a wrapper's steps one at a time, to reach moments that whole runs seldom do.
import clock { FakeRandom }
import file_details
import system { Disks, FakeDisk }
import unix { FakeProcess, FakeWatch }

with Fs, Disk, Disks, FileInfo, FileControl = FakeDisk.new(),
  Watch = FakeWatch.new(),
  Random = FakeRandom.new(),
  Process = FakeProcess.new()

fn saved_file() -> (Document, Store) {
  io.save("a.py", "saved")
  (Document.locate("a.py"), Store.open("root", "key"))
}

fn entrant_named(name: Str) -> Entrant {
  plugin = Plugin { program: name, arguments: [], is_filter: true, timeout: 5s }
  Entrant { name, plugin, gather: 0s, max_changes: 5 }
}

// The round as it's stored, without noticing anything new.
fn Wrapper.stored_round(self) -> Round { @folder.load().round }

// Stores the agreement of a lone wrapper on `text`, as if it were killed just before publishing.
fn Wrapper.agree_on(self, text: Str) {
  var state = @folder.load()
  state.round.mark_ready(@seat)
  while state.round.next_seat() == @seat {
    state.round.start_turn(@seat)
    state.round.finish_turn(@seat, @folder.add_text(text))
  }

  @folder.save(state)
}

test "wrappers of one save share a round" {
  (document, store) = saved_file()
  first = enter(document, store, entrant_named("first"))
  second = enter(document, store, entrant_named("second"))
  expect first.stored_round().members.map(member => copy member.name) == ["first", "second"]
  expect (first.seat, second.seat) == (0, 1)
}

test "a newer save gets a round of its own, even if it has the same stamp" {
  (document, store) = saved_file()
  older = enter(document, store, entrant_named("older"))
  stamp = older.folder.load().save.stamp
  io.open_to_write("a.py").write_at(0, "newer")
  file_details.set_times("a.py", stamp.modified, stamp.modified)
  expect document.stamp() == stamp

  newer = enter(document, store, entrant_named("newer"))
  expect older.stored_round().phase is :over(:superseded)
  expect newer.seat == 0 and newer.stored_round().saved == Version.of("newer")
}

test "an editor's save, a touch or a removal ends the round at its next step" {
  (document, store) = saved_file()
  wrapper = enter(document, store, entrant_named("older"))
  later = system.FileTime.from_nanos(2_000_000_000_000_000_000)
  match each("save", "touch", "remove") {
    "save" => io.save("a.py", "saved")
    "touch" => file_details.set_times("a.py", later, later)
    else => io.remove("a.py")
  }

  expect wrapper.catch_up().phase is :over(:superseded)
}

test "a save through the wrapper cancels the round, even if the file shows no sign of it" {
  (document, store) = saved_file()
  older = enter(document, store, entrant_named("older"))
  if each(true, false) { older.agree_on("result") }

  // Two quick saves can reuse an inode within one tick of the disk's clock. A link stands in for
  // that.
  file_details.make_hard_link("a.py", "first")
  save_newer(document, store, "saved")
  io.rename("first", "a.py")
  expect document.latest_save() == older.folder.load().save

  expect older.catch_up().phase is :over(:superseded)
  expect io.read_text("a.py") == "saved"
}

test "a wrapper that arrives after the agreement publishes it, and then has a round of its own" {
  (document, store) = saved_file()
  early = enter(document, store, entrant_named("early"))
  early.agree_on("result")
  late = enter(document, store, entrant_named("late"))
  expect early.stored_round().phase is :over(:published) and io.read_text("a.py") == "result"
  expect late.seat == 0 and late.stored_round().saved == Version.of("result")
}

test "a wrapper doesn't enter a round that another has left" {
  (document, store) = saved_file()
  waiting = enter(document, store, entrant_named("waiting"))
  _ = enter(document, store, entrant_named("gone"))
  late = enter(document, store, entrant_named("late"))
  expect waiting.stored_round().phase is :over(:failed(1, _))
  expect late.seat == 0 and late.stored_round().is_open()
}

// Leaves the files as a wrapper does that's killed just after its exchange has displaced "newer".
fn Wrapper.displace_save(self) {
  @agree_on("result")
  io.save("./.turns-{@folder.id}", "newer")
  io.save("a.py", "result")
}

test "a save that a killed wrapper had displaced is kept beside the file" {
  (document, store) = saved_file()
  enter(document, store, entrant_named("killed")).displace_save()
  tidy_up(document, store)

  kept = "turns-saved-{Version.of("newer").hex().first_bytes(16)}"
  expect io.list_names(".") == ["a.py", "root", kept] and io.read_text("./{kept}") == "newer"
  expect io.list_names("root/key").is_empty()
}

test "a wrapper that outlives the one that displaced a save doesn't report success" {
  (document, store) = saved_file()
  survivor = enter(document, store, entrant_named("survivor"))
  survivor.displace_save()
  expect survivor.catch_up() fails SetAside { .. }
}

test "a round that a power cut has damaged is removed, and its draft stays" {
  (document, store) = saved_file()
  wrapper = enter(document, store, entrant_named("killed"))
  wrapper.displace_save()
  draft = ".turns-{wrapper.folder.id}"
  io.save("root/key/{wrapper.folder.id}/state", "")
  _ = take wrapper
  tidy_up(document, store)
  expect io.read_text("./{draft}") == "newer" and io.list_names("root/key").is_empty()
}

fn joined(document: Document, store: Store, name: Str) -> Wrapper {
  enter(document, store, Entrant { ..entrant_named(name), is_joined: true })
}

// What happens between a kill and the `finish` that asks about it.
fn pass_time(document: Document, store: Store) {
  match each("nothing", "tidy", "save", "run") {
    "tidy" => tidy_up(document, store)
    "save" => save_newer(document, store, "later")
    "run" => {
      wrapper = enter(document, store, entrant_named("later"))
      wrapper.agree_on("later")
      expect wrapper.catch_up().phase is :over(:published)
    }
    else => {}
  }
}

fn told(document: Document, store: Store) -> u8? {
  finish(document, store, ending => reports.exit_code(ending.outcome))
}

test "a joined round whose wrappers were all killed is told as it stood, whatever came after" {
  (document, store) = saved_file()
  killed = joined(document, store, "killed")
  (moment, expected) = each(("held", 4), ("agreed", 4), ("published", 0), ("displaced", 2))
  if moment is "agreed" | "published" { killed.agree_on("result") }
  if moment == "published" { io.save("a.py", "result") }
  if moment == "displaced" { killed.displace_save() }
  _ = take killed

  pass_time(document, store)
  text = io.read_text("a.py")
  expect told(document, store) == u8(expected) and told(document, store) is none
  expect io.read_text("a.py") == text and (text != "result" or expected != 4)
  expect io.list_names(".").any(name => name.starts_with("turns-saved-")) == (moment == "displaced")
}

test "an editor's save doesn't hide that a joined wrapper was killed before it" {
  (document, store) = saved_file()
  _ = joined(document, store, "killed")
  io.save("a.py", "newer")
  expect told(document, store) == 4
}

test "a joined round that a power cut has damaged spoils nothing, and is told once as trouble" {
  (document, store) = saved_file()
  id = copy joined(document, store, "killed").folder.id
  io.save("root/key/{id}/state", "")
  pass_time(document, store)
  expect told(document, store) == 2 and told(document, store) is none
}

test "a joined round that couldn't be published stays that way, and says why" {
  (document, store) = saved_file()
  (first, second) = (joined(document, store, "first"), joined(document, store, "second"))
  var state = first.folder.load()
  state.round.release()
  while state.round.next_seat() is some(seat) {
    state.round.start_turn(seat)
    state.round.finish_turn(seat, first.folder.add_text("result"))
  }

  first.folder.save(state)
  file_details.chmod("a.py", 0o444)
  expect first.catch_up().phase is :over(:trouble(message))
    and message.ends_with("access is denied")

  file_details.chmod("a.py", 0o644)
  expect second.catch_up().phase is :over(:trouble(_))
  expect told(document, store) == 2 and io.read_text("a.py") == "saved"
}
