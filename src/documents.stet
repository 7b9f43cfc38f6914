// The author's file: telling one save from another, and replacing a save with a round's result.
import bytes { Bytes }
import file_details
import io
import system
import tasks
import unix
import ./names { WorkingFolder }
import ./versions { Version }

// An editor that's caught in the middle of a save gets about a second to finish it.
const writer_poll_interval = 10ms
const max_writer_polls = 100

// What stat says of one save. Saving the same text again gives the file a new stamp.
pub data Stamp { inode: Int, size: Int, modified: system.FileTime }

// The version tells apart two saves that came within one tick of the disk's clock.
pub data Save { stamp: Stamp, version: Version }
pub Save is Bytes

data Rights { user: Int, group: Int, mode: Int }

fn Rights.of(found: unix.Metadata) -> Rights {
  Rights { user: found.user, group: found.group, mode: found.mode }
}

fn read_rights(path: Path) -> Rights? {
  claim if succeeds and result is some(rights) {
    last file_details.metadata(_, false) returned some(found) and rights.group == found.group
  }

  Rights.of(try file_details.metadata(path, false))
}

// A regular file as it was found. Publishing replaces it only while neither part has changed.
data FileState { save: Save, rights: Rights }

// What has a name. A symbolic link isn't followed, so it's never the same as a save.
type Occupant = file(FileState) | link(inode: Int, target: Version)

fn Occupant.has_same_contents(self, other: Occupant) -> Bool {
  (:file(one), :file(another)) = (self, other) else return self == other
  one.save.version == another.save.version and one.save.stamp.inode == another.save.stamp.inode
}

// `full_name` is absolute and had no links in it when it was found, so all wrappers of one file
// agree on it.
pub type Document { pub readonly full_name: Text }
pub Document is Bytes

// Finds the file, which needn't exist yet, though its folder has to.
pub fn Document.locate(path: Path) -> Document { Document { full_name: names.follow(path) } }

// The files that a round which was joined by `path` may be for, whatever has happened since, as any
// link on the way may have taken a file's place.
pub fn Document.all_along(path: Path) -> List<Document> {
  names.all_along(path).map(full_name => Document { full_name })
}

// Whether a program that took `word` for a path would reach this file, if it ran in `folder`, or
// else in the wrapper's own. `word` can be any text.
pub fn Document.is_named_by(self, word: Str, folder: WorkingFolder?) -> Bool {
  names.leads_to(if folder is some(chosen) { chosen.resolve(word) } else { copy word }, @full_name)
}

pub fn Document.file_name(self) -> Str { names.last_name(@full_name) }

// A short name that stands for this file and no other.
pub fn Document.key(self) -> Text { Version.of(@full_name).hex() }

fn Document.path(self) -> Path { system.any_path(@full_name) }

// It's beside the file, since a rename can't cross disks. Each round has its own, since another
// user's round may publish at the same moment.
fn Document.draft_path(self, round_id: Str) -> Path {
  system.any_path(names.beside(@full_name, ".turns-{round_id}"))
}

fn Document.unfinished_draft_path(self, round_id: Str) -> Path { "{@draft_path(round_id)}.part" }

// Where this user's plugins get their copies. It's the same if the file's folder has been moved.
pub fn Document.copies_path(self) -> Path {
  key = Version.of(@file_name()).hex().first_bytes(16)
  system.any_path(names.beside(@full_name, ".turns.copies-{Process.user()}-{key}"))
}

// Returns none if the file is gone, or a link has taken its place.
pub fn Document.stamp(self) -> Stamp? {
  // A link is never taken for the file that it leads to.
  claim if succeeds and result is not none {
    last file_details.metadata(_, false) returned some(found) and found.kind != :link
  }

  found = try file_details.metadata(@path(), false)
  if found.kind == :link { return none }
  Stamp { inode: found.inode, size: found.size, modified: found.modified }
}

pub fn Document.read(self) -> (Save, List<u8>) { read_save(@path()) }

// Returns none if the file is gone, or a link has taken its place.
pub fn Document.latest_save(self) -> Save? {
  claim if succeeds and result is not none { last Document.stamp(self) returned some(_) }

  // Reading follows a link, so the name itself is looked at afterward.
  (save, _) = @read() catch e {
    if e.reason is :missing or @stamp() is none { return none }
    fail e
  }

  if @stamp() is none { none } else { save }
}

fn read_save(path: Path) -> (Save, List<u8>) {
  claim if succeeds {
    last io.File.read_all returned contents
      and result.1 == contents
      and result.0.version == Version.of(contents)
  }

  // The stamp comes first, so that a write during the read counts as a newer save.
  claim before io.File.stat(_) { io.File.read_all never called }

  file = file_details.open_regular_file(path)
  stat = file.stat()
  stamp = Stamp { inode: stat.inode, size: stat.size, modified: stat.modified }
  text = file.read_all()
  (Save { stamp, version: Version.of(text) }, text)
}

pub fn Document.write(self, text: [u8]) {
  claim if succeeds { io.save(_, text) returned _ }

  io.save(@path(), text)
}

pub fn Document.sync(self) {
  io.sync(@path())
  io.sync_parent(@path())
}

// Replaces `save` with `text` in one step. Returns false if a newer save is there, which then
// stays. The caller has to clear the round's draft first, and keep its other wrappers out.
pub fn Document.publish(self, save: Save, text: [u8], round_id: Str) -> Bool {
  claim never uses files except [
    files.read,
    io.open_to_write,
    io.stage,
    io.rename_new,
    io.remove,
    can_give_group,
    Document.swap_in,
  ]
  claim before io.stage(_, staged_text, _, _) { staged_text == text }

  // The file is only touched if the last look found this round's own save, by stamp and by text.
  claim before Document.swap_in(_, _, _, _) { last Document.latest_save(self) returned some(save) }

  // Another user's file is only replaced where a writer would be seen.
  claim before io.swap(_, _, _) { hides_its_writers returned false }

  // What the exchanges displace is compared with that save, and with the group that its draft has.
  claim before Document.keep_newest(_, staged, original, _) {
    io.swap returned true and original.save == save and original.rights.group == staged.rights.group
  }

  // It reports success exactly when the result went in and stayed.
  claim if succeeds {
    result == (Document.keep_newest returned true or io.rename returned _)
  }

  // Once the draft has been exchanged it may hold a newer save, so a failure never removes it.
  claim before io.remove(_, _) { not io.swap returned true or Document.keep_newest returned _ }

  // Only a disk that can't exchange names gets a rename over the file.
  claim before io.rename(_, _, _) { last io.swap returned false or Document.put_back failed }

  // A rename can't be taken back, so it follows one more look, which found no link or other save.
  claim before io.rename(_, _, _) {
    Document.put_back failed
      or (last Document.stamp(self) returned some(save.stamp)
        and after io.swap returned false { Document.stamp called })
  }

  if @stamp() != save.stamp { return false }

  // The draft gets these, so it mustn't replace a file that has been given others since.
  rights = read_rights(@path()) else return false
  draft = @draft_path(round_id)
  unfinished = @unfinished_draft_path(round_id)
  {
    // A rename only needs the folder's permission, so this is what protects a read-only file.
    _ = io.open_to_write(@path(), create: false)
    if not can_give_group(unfinished, rights.group) { fail Refusal.group_not_kept }
    io.stage(@path(), text, at: unfinished)
  } catch io.Error(e) {
    // A link that has just taken the file's place can fail either call, in many ways.
    if e.reason is :missing or @stamp() is none { return false }
    fail e
  }

  io.rename_new(unfinished, draft, durable: false)
  (staged_save, _) = read_save(draft)
  is_published = @latest_save() == save and @swap_in(staged_save, FileState { save, rights }, draft)
  io.remove(draft)  // This syncs the folder, and so the swap too.
  is_published
}

// This is tried on an empty file at `trial`, since io.stage would go on without the group, and warn
// that the author's file had lost permissions.
fn can_give_group(trial: Path, group: Int) -> Bool {
  if group == Process.group() { return true }
  file = io.create_new(trial, none)
  file_details.set_metadata(file, group: group) catch _ {}  // The group that it has is the answer.
  is_given = file_details.metadata_of(file).group == group
  io.remove(trial, durable: false)
  is_given
}

// An editor that writes the file itself takes no lock, so it may save just after our last look. A
// rename would destroy that save. An exchange leaves it in the draft's place, to be put back.
fn Document.swap_in(self, staged_save: Save, original: FileState, draft: Path) -> Bool {
  claim never uses files except [files.read, io.swap, io.rename, io.remove]

  if read_rights(@path()) != original.rights { return false }
  if hides_its_writers(@path()) { fail refuse(draft, :writers_unknown) }

  // `publish` only tried the group on another file, to spare the user a warning. io.stage goes on
  // without a group that it can't give, so it's this look at the real draft that keeps the rule.
  staged_rights = read_rights(draft) else fail io.error(draft, :missing)
  staged = FileState { save: staged_save, rights: staged_rights }
  if staged.rights.group != original.rights.group { fail refuse(draft, :group_not_kept) }

  is_swapped = io.swap(draft, @path(), durable: false) catch e {
    if e.reason is :missing { return false }
    if e.reason is not :busy { fail e }
    fail refuse(draft, :open_elsewhere)
  }

  if not is_swapped {
    // This disk can't exchange names, so the most that can be done is to look once more.
    if read_rights(@path()) != original.rights or @stamp() != original.save.stamp { return false }
    io.rename(draft, @path(), durable: false)
    return true
  }

  @keep_newest(staged, original, draft)
}

fn refuse(draft: Path, refusal: Refusal) -> Refusal {
  io.remove(draft, durable: false)
  refusal
}

// Whether this is another user's file, and the system won't say if it's being written. The user's
// own are given the benefit of the doubt, or nothing on NFS could be replaced.
fn hides_its_writers(path: Path) -> Bool {
  claim if succeeds and not result {
    last io.is_open_for_writing returned some(_)
      or last file_details.metadata(_, false) returned none
      or (last file_details.metadata(_, false) returned some(found)
        and last Process.user returned found.user)
  }

  found = file_details.metadata(path, false) else return false
  found.user != Process.user() and io.is_open_for_writing(path) is none
}

// What an exchange took out of the file.
data Displaced { occupant: Occupant, is_being_written: Bool }

// What the exchanges have left in the file once there have been `count` of them. Each one after the
// first puts in what the one before took out.
spec fn left_in_file(
  original: FileState,
  staged: FileState,
  found: [Displaced],
  count: Int,
) -> Occupant {
  if count >= 2 and found.get(count - 2) is some(earlier) {
    earlier.occupant
  } else if count == 1 {
    :file(staged)
  } else {
    :file(original)
  }
}

// An exchange has found a newer save if it took out anything but what was left there. After the
// first, a new time or new rights don't count, or a touch would put an older text over the author's
// last.
spec fn is_newer(original: FileState, staged: FileState, found: [Displaced], at: Int) -> Bool {
  left = left_in_file(original, staged, found, at)
  displaced = found.get(at) else return false
  displaced.is_being_written or match (displaced.occupant, left) {
    (:file(taken), :file(put)) if at > 0 =>
      taken.save.version != put.save.version or taken.save.stamp.inode != put.save.stamp.inode
    else => displaced.occupant != left
  }
}

spec fn all_displaced() -> [Displaced] { read_displaced.calls.filter_map(call => call.result) }

// Follows the first exchange, and puts back any newer save that it displaced. That can displace a
// still newer one in the same way. Returns true if there was none, so that `staged` is published.
fn Document.keep_newest(self, staged: FileState, original: FileState, draft: Path) -> Bool {
  // Each exchange is followed by one look at what it displaced, the last exchange too.
  claim before read_displaced(_) { Document.put_back.calls.size == read_displaced.calls.size }

  claim before Document.put_back(_, _) {
    Document.put_back.calls.size + 1 == read_displaced.calls.size
  }

  claim if succeeds and Document.put_back never returned false {
    Document.put_back.calls.size + 1 == all_displaced().size
  }

  // However many saves came, the file is left with the last of them, unless it was removed.
  claim if succeeds and Document.put_back never returned false {
    found = all_displaced()
    every at, displaced in found {
      if is_newer(original, staged, found, at)
          and not any later in at + 1..found.size { is_newer(original, staged, found, later) } {
        left_in_file(original, staged, found, Document.put_back.calls.size + 1)
          == displaced.occupant
      }
    }
  }

  // It counts as published exactly when no save came, and then the result stays in the file.
  claim if succeeds {
    found = all_displaced()
    found.size > 0
      and result == not is_newer(original, staged, found, 0)
      and result == Document.put_back never called
  }

  claim after Document.put_back failed { Document.set_aside called }

  var expected = Occupant.file(original), placed = Occupant.file(staged), is_published = true
  loop {
    invariant read_displaced.calls.size == all_displaced().size == Document.put_back.calls.size
    invariant expected == left_in_file(original, staged, all_displaced(), all_displaced().size)
    invariant placed == left_in_file(original, staged, all_displaced(), all_displaced().size + 1)
    invariant is_published == all_displaced().is_empty()
    invariant every at in 0..all_displaced().size {
      is_newer(original, staged, all_displaced(), at)
    }

    displaced = read_displaced(draft)
    is_expected = if is_published {
      displaced.occupant == expected
    } else {
      displaced.occupant.has_same_contents(expected)
    }

    if is_expected and not displaced.is_being_written { return is_published }
    is_back = @put_back(draft) catch e { fail @set_aside(draft, displaced.occupant, e) }
    if not is_back { return false }
    (expected, placed, is_published) = (placed, displaced.occupant, false)
  }
}

fn read_displaced(draft: Path) -> Displaced {
  // It counts as finished only if no writer was seen, before it was read.
  claim before read_save(_) { io.is_open_for_writing returned _ }
  claim if succeeds and result.occupant is :file(_) {
    last io.is_open_for_writing returned answer and result.is_being_written == (answer == true)
  }

  // It's a save exactly when it isn't a link, wherever that leads.
  claim if succeeds and result.occupant is :file(FileState { save, rights }) {
    last read_save returned (save, _)
      and last file_details.metadata(_, false) returned some(found)
      and found.kind != :link
      and found.group == rights.group
  }

  claim if succeeds and result.occupant is :link(inode, target) {
    last file_details.metadata(_, false) returned some(found)
      and found.kind == :link
      and found.inode == inode
      and last file_details.link_target returned stored
      and target == Version.of(stored)
  }

  found = file_details.metadata(draft, false) else fail io.error(draft, :missing)
  if found.kind == :link {
    target = Version.of(file_details.link_target(draft))
    return Displaced { occupant: :link(found.inode, target), is_being_written: false }
  }

  // A save that was read half written would later be mistaken for a newer one.
  is_being_written = stays_open_for_writing(draft)
  held = FileState { save: read_save(draft).0, rights: Rights.of(found) }
  Displaced { occupant: :file(held), is_being_written }
}

fn stays_open_for_writing(path: Path) -> Bool {
  for polls in 0..max_writer_polls {
    invariant polls == 0 or last io.is_open_for_writing returned some(true)

    if io.is_open_for_writing(path) != true { return false }
    _ = tasks.sleep(writer_poll_interval)
  }

  true
}

// Exchanges the draft with the file again. Returns false if the file has been removed since, which
// is newer still.
fn Document.put_back(self, draft: Path) -> Bool {
  claim before io.swap(_, _, _) { io.swap never returned _ }
  claim if succeeds { result == io.swap returned true }
  claim if succeeds and not result { io.swap failed io.Error { reason: :missing, .. } }

  for _ in 0..max_writer_polls {
    is_swapped = io.swap(draft, @path(), durable: false) catch e {
      if e.reason is :missing { return false }
      if e.reason is not :busy { fail e }
      _ = tasks.sleep(writer_poll_interval)
      continue
    }

    if not is_swapped { fail io.error(@path(), :unsupported) }
    return true
  }

  fail io.error(@path(), :busy)
}

// Removes any draft that a wrapper left when it was killed, or failed, while replacing `save` with
// `agreed`. One that may hold a displaced newer save gets another name, and this fails with
// SetAside.
pub fn Document.clear_draft(self, round_id: Str, save: Save, agreed: Version) {
  // Only the round's own texts are thrown away, and not while an editor is writing over them.
  claim before io.remove(_, _) {
    last read_displaced returned found
      and not found.is_being_written
      and found.occupant is :file(held)
      and (held.save == save or held.save.version == agreed)
  }

  draft = @draft_path(round_id)
  if not io.exists(draft) { return }
  found = read_displaced(draft)
  is_own_text = found.occupant is :file(held) and (held.save == save or held.save.version == agreed)
  if found.is_being_written or not is_own_text or hides_its_writers(draft) {
    fail @set_aside(draft, found.occupant, none)
  }

  io.remove(draft)
}

// A draft that was still being written has never been exchanged, so it can't hold a save.
pub fn Document.clear_unfinished_draft(self, round_id: Str) {
  unfinished = @unfinished_draft_path(round_id)
  if io.exists(unfinished) { io.remove(unfinished) }
}

// A draft is hidden, so a save that's stuck there gets a name that its author will see.
fn Document.set_aside(self, draft: Path, displaced: Occupant, cause: io.Error?) -> SetAside {
  (prefix, version) = match displaced {
    :file(held) => ("turns-saved-", held.save.version)
    :link(_, target) => ("turns-saved-link-", target)
  }

  name = names.beside(@full_name, "{prefix}{version.hex().first_bytes(16)}")
  io.rename(draft, system.any_path(name))
  SetAside { name, cause }
}

// `cause` is why it couldn't be put back, or none if it was found afterward.
pub data SetAside { name: Text, cause: io.Error? }

pub SetAside is Shown {
  fn text(self) -> LogLine {
    if @cause is some(cause) {
      "a newer save couldn't be put back ({cause}), and is kept as {@name}"
    } else {
      "publishing was cut short, and what may be a newer save is kept as {@name}"
    }
  }
}

// Why the file wasn't replaced. What a writer wrote next would go to a file that had lost its name,
// and a group's members would lose their access.
pub table Refusal | why: LogLine {
  open_elsewhere  | "another program has the file open for writing"
  writers_unknown | "the file is another user's, and there's no telling whether it's being written"
  group_not_kept  | "the file's group can't be kept"
}

pub Refusal is Shown {
  fn text(self) -> LogLine { "{@why}, so it wasn't replaced" }
}
