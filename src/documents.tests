import system { Disks, FakeDisk, OpenFile }
import unix { FakeProcess }

with Fs, Disk, Disks, FileInfo, FileControl = FakeDisk.new(), Process = FakeProcess.new()

fn saved_document() -> (Document, Save) {
  io.save("a.py", "saved")
  document = Document.locate("a.py")
  (document, document.read().0)
}

test "every way to name a file leads to one document, even before it exists" {
  io.make_folders("src")
  file_details.make_symlink("src/a.py", "link")
  if each(true, false) { io.save("src/a.py", "") }
  for path in ["src/a.py", "/here/src/../src/a.py", "link"] {
    expect Document.locate(system.any_path(path)).full_name == "/here/src/a.py"
  }
}

test "publishing keeps the file's mode, and leaves no draft" {
  Fs.supports_swaps = each(true, false)
  (document, save) = saved_document()
  file_details.chmod("a.py", 0o750)
  expect document.publish(save, "result", "round")
  expect io.read_text("a.py") == "result" and io.list_names(".") == ["a.py"]
  expect file_details.metadata("a.py", true)?.mode == 0o750
}

test "a newer save stays, even if it has the same text" {
  (document, save) = saved_document()
  newer = each("newer", "saved")
  io.save("a.py", newer)
  expect not document.publish(save, "result", "round")
  expect io.read_text("a.py") == newer and io.list_names(".") == ["a.py"]
}

test "a newer save stays, even if it has the same stamp" {
  (document, save) = saved_document()
  io.open_to_write("a.py").write_at(0, "newer")
  file_details.set_times("a.py", save.stamp.modified, save.stamp.modified)
  expect document.stamp() == save.stamp and not document.publish(save, "result", "round")
  expect io.read_text("a.py") == "newer" and io.list_names(".") == ["a.py"]
}

test "a file that was removed isn't brought back" {
  (document, save) = saved_document()
  io.remove("a.py")
  expect not document.publish(save, "result", "round") and io.list_names(".").is_empty()
}

test "a read-only file isn't replaced" {
  (document, save) = saved_document()
  file_details.chmod("a.py", 0o444)
  expect document.publish(save, "result", "round") fails io.Error { reason: :denied, .. }
}

test "a file that's open for writing isn't replaced" {
  (document, save) = saved_document()
  editor = io.open_to_write("a.py")
  expect document.publish(save, "result", "round") fails Refusal.open_elsewhere
  editor.write_at(0, "newer")
  expect io.read_text("a.py") == "newer" and io.list_names(".") == ["a.py"]
}

// Root makes the file, and the test then goes on as `user`, whose only group has the same number.
fn saved_for(user: Int, owner: Int, group: Int, mode: Int) -> (Document, Save) {
  (document, save) = saved_document()
  file_details.chown("a.py", owner, group)
  file_details.chmod("a.py", mode)
  file_details.chown(".", user, user)
  Fs.user = user
  Fs.group = user
  Process.own_user = user
  Process.own_group = user
  (document, save)
}

test "whoever owns a file, and whoever publishes, what an editor is still to write isn't lost" {
  (user, owner) = (each(0, 500), each(0, 500, 1000))
  (document, save) = saved_for(user, owner, group: user, mode: 0o664)
  Fs.supports_swaps = each(true, false)
  editor = if each(true, false) { some(io.open_to_write("a.py")) } else { none }
  is_published = document.publish(save, "result", "round") catch _ { false }

  // Only root and the owner can tell that there's no editor.
  expect is_published == (editor is none and (user == 0 or user == owner))
  if editor is some(file) { file.write_at(5, " and more") }
  expect io.list_names(".") == ["a.py"]
  expect io.read_text("a.py")
    == if is_published { "result" } else if editor is none { "saved" } else { "saved and more" }
}

test "a disk that can't tell who's writing, such as NFS, has only the user's own files replaced" {
  (user, owner) = (each(0, 500), each(0, 500, 1000))
  (document, save) = saved_for(user, owner, group: user, mode: 0o664)
  Fs.supports_swaps = false
  FileInfo.has_writer_in.answer_next(:unknown)
  expect (document.publish(save, "result", "round") catch _ { false }) == (user == owner)
  expect io.read_text("a.py") == if user == owner { "result" } else { "saved" }
}

fn group_and_mode() -> (Int, Int) {
  found = file_details.metadata("a.py", false) else panic("the file is there")
  (found.group, found.mode)
}

test "whoever publishes, the file keeps its group and mode, or else its text" {
  (user, group, mode) = (each(0, 500), each(0, 33, 500), each(0o600, 0o640, 0o644, 0o664, 0o606))
  (document, save) = saved_for(user, owner: user, group, mode)
  Fs.supports_swaps = each(true, false)
  is_published = document.publish(save, "result", "round") catch _ { false }
  expect group_and_mode() == (group, mode) and io.list_names(".") == ["a.py"]
  expect is_published == (user == 0 or user == group)
  expect io.read_text("a.py") == if is_published { "result" } else { "saved" }
}

// An editor that takes no lock. It makes each move just before one of the publisher's exchanges or
// looks for a writer, which are counted as moments from 0.
type Move =
  | replace(Text)
  | link(target: Text)
  | hard_link
  | remove
  | open
  | write(Text)
  | close
  | touch
  | chgrp(Int)
  | chmod(u16)

type Moves = List<(Int, Move)>

type Editor { moves: Moves, moment: Int = 0, file: OpenFile? = none }

fn Editor.next_moment(edit self) {
  while @moves.first() is some((moment, move)) and moment <= @moment {
    @make(move) catch e { panic("the editor failed: {e}") }
    @moves.remove(0)
  }

  @moment += 1
}

// It uses the ports, since io's calls may wait and the operations that it comes before can't.
fn Editor.make(edit self, move: Move) {
  match move {
    :replace(text) => {
      open_now("new").write_at(0, text)
      expect Fs.rename(:path("new"), :path("a.py")) is :done
    }
    :link(target) => {
      file_details.make_symlink(system.any_path(target), "new")
      expect Fs.rename(:path("new"), :path("a.py")) is :done
    }
    :hard_link => file_details.make_hard_link("a.py", "../moved")
    :remove => _ = Fs.rename(:path("a.py"), :path("../removed"))
    :open => @file = open_now("a.py")
    :write(text) => if @file is some(file) {
      file.resize(0)
      file.write_at(0, text)
    }
    :close => @file = none
    :chgrp(group) => file_details.chown("a.py", none, group)
    :chmod(mode) => file_details.chmod("a.py", mode)
    :touch => {
      later = system.FileTime.from_nanos(2_000_000_000_000_000_000)
      file_details.set_times("a.py", later, later)
    }
  }
}

fn open_now(path: Path) -> OpenFile {
  :ok(file) =
    Disk.open(:path(path), :open_or_create, :default) else panic("the editor can't open its file")
  file
}

Editor is FileInfo {
  fn has_writer_in(edit self, folder: OpenFile, name: [u8]) -> FileInfo.has_writer_in {
    @next_moment()
    FileInfo.has_writer_in(folder, name)
  }

  forward stat,
    stat_of,
    id_of,
    open_parent,
    read_folder,
    read_names,
    read_link_in,
    disk_space,
    get_attribute,
    read_attributes,
    check_access,
    real_path_of,
    take_cause,
    forget_causes,
    are_new_files_private
}

Editor is FileControl {
  fn swap_in(
    edit self,
    from_folder: OpenFile,
    from: [u8],
    to_folder: OpenFile,
    to: [u8],
  ) -> FileControl.swap_in {
    @next_moment()
    FileControl.swap_in(from_folder, from, to_folder, to)
  }

  forward reopen,
    check_write_access_in,
    open_append,
    append,
    set_crash_log,
    set_crash_file,
    make_pipe_in,
    remove_in,
    remove_folder_in,
    rename_new_in,
    link_in,
    symlink_in,
    any_link_in,
    chmod_in,
    chown_in,
    set_times_in,
    flock,
    sync_filesystem,
    send_to_drive,
    set_attribute,
    clone_file
}

type Publication = published | superseded | refused(Text)

// Publishes "result" while the editor moves, and then lets the editor finish.
fn publish_during(moves: Moves) -> Publication {
  (document, save) = saved_document()
  var editor = Editor { moves }

  // allow(unused-provider): The editor's own touch isn't one of the publisher's moments.
  publication: Publication = with FileInfo, FileControl = edit editor {
    (if document.publish(save, "result", "round") {
      Publication.published
    } else {
      :superseded
    }) catch e {
      :refused("{e}")
    }
  }

  while not editor.moves.is_empty() { editor.next_moment() }
  publication
}

// The publisher looks for a writer at 0, exchanges at 1, and looks at what it displaced at 2. To
// put that back, it does the same again at 3, 4 and 5.
const first_exchange = 1

test "of three saves at any moments, the last stays" {
  first = each(0..=3)
  second = each(first..=9)
  third = each(second..=12)
  moves: Moves = [(first, :replace("one")), (second, :replace("two")), (third, :replace("three"))]
  expect publish_during(moves) == if first <= first_exchange { :superseded } else { :published }
  expect io.read_text("a.py") == "three" and io.list_names(".") == ["a.py"]
}

test "of two saves and a touch at any moments, the last save stays" {
  first = each(0..=3)
  second = each(first..=9)
  third = each(second..=12)
  _ = publish_during([(first, :replace("one")), (second, :replace("two")), (third, :touch)])
  expect io.read_text("a.py") == "two" and io.list_names(".") == ["a.py"]
}

test "a touch doesn't make the round's result win over a newer save" {
  moves: Moves = [(first_exchange, :replace("newer")), (first_exchange + 1, :touch)]
  expect publish_during(moves) == :superseded
  expect io.read_text("a.py") == "newer" and io.list_names(".") == ["a.py"]
}

test "a new group or mode stays, at whichever moment it comes" {
  Fs.supports_swaps = each(true, false)
  (move, rights) = each((Move.chgrp(33), (33, 0o644)), (Move.chmod(0o600), (0, 0o600)))
  moment = each(0..=6)
  publication = publish_during([(moment, move)])
  expect group_and_mode() == rights and io.list_names(".") == ["a.py"]
  expect (publication, io.read_text("a.py"))
    == if moment <= first_exchange { (:superseded, "saved") } else { (:published, "result") }
}

// A link may lead to the round's own save, to nothing, to a folder or to itself.
const link_targets: List<Text> = ["../moved", "nowhere", ".", "a.py"]

test "of two links or saves at any moments, the last stays" {
  choices: List<Move> = link_targets.map(target => Move.link(target)) + [:replace("nowhere")]
  first = each(0..=3)
  last = each(choices)
  moves: Moves = [(0, :hard_link), (first, each(choices)), (each(first..=9), last)]
  expect publish_during(moves) == if first <= first_exchange { :superseded } else { :published }
  expect io.list_names(".") == ["a.py"]
  if last is :link(target) {
    expect file_details.link_target("a.py") == target.bytes
  } else {
    expect file_details.metadata("a.py", false)?.kind == :file and io.read_text("a.py") == "nowhere"
  }

  expect io.read_text("../moved") == "saved"
}

test "a link that's there already isn't replaced, even if the disk can't exchange names" {
  Fs.supports_swaps = each(true, false)
  (document, save) = saved_document()
  io.rename("a.py", "../moved")
  target = each(link_targets)
  file_details.make_symlink(system.any_path(target), "a.py")
  expect document.stamp() is none and document.latest_save() is none
  expect not document.publish(save, "result", "round")
  expect file_details.link_target("a.py") == target.bytes and io.list_names(".") == ["a.py"]
}

test "a disk that can't exchange names keeps a link that comes at the last moment" {
  Fs.supports_swaps = false
  target = each(link_targets)
  expect publish_during([(0, :hard_link), (first_exchange, :link(target))]) == :superseded
  expect file_details.link_target("a.py") == target.bytes and io.list_names(".") == ["a.py"]
}

type Act = replaces | overwrites | removes | only_opens | touches

// Each of the act's moves comes at any moment after the one before.
fn add_moves(edit moves: Moves, act: Act, text: Str) {
  steps: List<List<Move>> = match act {
    :replaces => [[:replace(text)]]
    :overwrites => [[:open], [:write(text), :close]]
    :removes => [[:remove]]
    :only_opens => [[:open], [:close]]
    :touches => [[:touch]]
  }

  for step in steps {
    moment = each((moves.last()?.0 else 0)..=8)
    for move in step { moves.push((moment, move)) }
  }
}

test "whatever an editor does at whichever moments, the file has its last save" {
  (first, second) = (each(Act.replaces, Act.overwrites, Act.removes), each(Act.all))
  if first is :removes and second is :only_opens | :touches { return }  // The file is gone.
  var moves = Moves()
  add_moves(edit moves, first, "one")
  add_moves(edit moves, second, "two")
  publication = publish_during(moves)

  if moves[0].0 > first_exchange {
    expect publication == :published
  } else {
    expect publication == :superseded
      or (moves.has((0, :open)) and publication == :refused("{Refusal.open_elsewhere}"))
  }

  if second is :removes {
    expect io.list_names(".").is_empty()
  } else {
    expect io.read_text("a.py") == if second is :only_opens | :touches { "one" } else { "two" }
    expect io.list_names(".") == ["a.py"]
  }
}

test "a program that opens the file at the last moment, and keeps it open, still writes to it" {
  expect publish_during([(first_exchange, :open), (1000, :write("late"))]) == :superseded
  expect io.read_text("a.py") == "late" and io.list_names(".") == ["a.py"]
}

test "a save that can't be put back is kept beside the file, and outlasts later rounds" {
  moves: Moves = [(first_exchange, :replace("newer")), (first_exchange + 1, :open), (1000, :close)]
  :refused(message) = publish_during(moves) else panic("the file was open all along")
  kept = "turns-saved-{Version.of("newer").hex().first_bytes(16)}"
  expect message.starts_with("a newer save couldn't be put back") and message.contains(kept)

  (document, save) = saved_document()
  expect document.publish(save, "result", "round") and io.read_text("./{kept}") == "newer"
}

test "a draft that was left is removed if it's the result or the replaced save" {
  (document, save) = saved_document()
  io.save(".turns-round", "result")
  if each(true, false) { expect io.swap(".turns-round", "a.py") }
  document.clear_draft("round", save, Version.of("result"))
  expect io.list_names(".") == ["a.py"]
}

test "an unfinished draft is removed, however much of it was written" {
  (document, _) = saved_document()
  io.save(".turns-round.part", each("", "res", "result"))
  document.clear_unfinished_draft("round")
  expect io.list_names(".") == ["a.py"]
}

test "a displaced save is kept, even if it's the start of the result, or has the same text" {
  (document, save) = saved_document()
  newer = each("", "res", "saved", "result and more")
  io.save(".turns-round", newer)
  io.save("a.py", "result")
  expect document.clear_draft("round", save, Version.of("result")) fails SetAside { .. }
  expect io.read_text("./turns-saved-{Version.of(newer).hex().first_bytes(16)}") == newer
}

test "a draft is kept if an editor is still to write to it" {
  (document, save) = saved_document()
  io.save(".turns-round", "result")
  expect io.swap(".turns-round", "a.py")
  editor = io.open_to_write(".turns-round")
  expect document.clear_draft("round", save, Version.of("result")) fails SetAside { .. }
  editor.write_at(0, "newer")
  expect io.read_text("./turns-saved-{save.version.hex().first_bytes(16)}") == "newer"
}

test "another user's draft is kept if there's no telling whether they're still writing it" {
  (document, save) = saved_for(user: 500, owner: 1000, group: 500, mode: 0o664)
  io.save(".turns-round", "result")
  expect io.swap(".turns-round", "a.py")
  expect document.clear_draft("round", save, Version.of("result")) fails SetAside { .. }
}

test "a displaced link is kept, wherever it leads" {
  (document, save) = saved_document()
  io.rename("a.py", "../moved")
  io.save("a.py", "result")
  target = each(link_targets + ["result"])
  file_details.make_symlink(system.any_path(target), ".turns-round")
  expect document.clear_draft("round", save, Version.of("result")) fails SetAside { .. }

  kept = "turns-saved-link-{Version.of(target).hex().first_bytes(16)}"
  expect io.list_names(".") == ["a.py", kept]
  expect file_details.link_target("./{kept}") == target.bytes
}
