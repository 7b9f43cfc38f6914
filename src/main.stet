// What each command does, and the claims that hold for the whole program.
import cli
import io
import settings
import sockets
import system
import unix
import ./background { Request }
import ./command_line { RunOptions, Turns, Words }
import ./copies
import ./documents { Document }
import ./names { WorkingFolder }
import ./plugins { Plugin }
import ./reports
import ./rounds
import ./store { Store }
import ./wrappers { Ending, Entrant }

// The author's file is written in two places: with a result that all accepted, or with a newer
// save.
claim never uses Document.publish except [wrappers.conclude]
claim never uses Document.write except [wrappers.save_newer]

// A draft may hold a newer save, so it's removed only where that has been ruled out.
claim never uses io.remove except [
  Document.publish,
  Document.clear_draft,
  Document.clear_unfinished_draft,
]

// Rounds are read and changed, and the file is written, only by a wrapper that has taken the lock.
claim before store.RoundFolder.load(_) inside Store.exclusively { io.lock returned _ }
claim before store.RoundFolder.save(_, _) inside Store.exclusively { io.lock returned _ }
claim before Store.mark_untold(_, _) inside Store.exclusively { io.lock returned _ }
claim before store.RoundFolder.mark_told(_) inside Store.exclusively { io.lock returned _ }
claim before Document.publish(_, _, _, _) inside Store.exclusively { io.lock returned _ }
claim before Document.write(_, _) inside Store.exclusively { io.lock returned _ }

// A turn is recorded, and a plugin is run, in one place.
claim never uses rounds.Round.finish_turn except [wrappers.Wrapper.take_turn]
claim never uses Plugin.run except [wrappers.Wrapper.take_turn]

// Only `finish` releases a round, and only it or a later `join` uses up an ending.
claim never uses rounds.Round.release except [wrappers.finish]
claim never uses store.RoundFolder.mark_told except [wrappers.finish, wrappers.drop_ending]
claim never uses wrappers.drop_ending except [join]

// No round or save depends on removing what an earlier round left, which may be impossible.
claim never uses io.remove_tree except [wrappers.tidy_up]
claim never uses io.Folder.remove_tree except [wrappers.tidy_up, copies.sweep_ignoring_failure]

// The default ignores TMPDIR and XDG_RUNTIME_DIR, since plugins that were launched with different
// environments still have to meet.
fn store_root() -> Path {
  settings.path("TURNS_DIR") else system.any_path("/tmp/turns-{Process.user()}")
}

fn open_store(document: Document) -> Store { Store.open(store_root(), document.key()) }

fn find_store(document: Document) -> Store? { Store.open_existing(store_root(), document.key()) }

fn prepare(file: cli.File, command: Words, options: RunOptions, is_joined: Bool) -> Request {
  // Whatever the options, the round is for the file that FILE leads to from the wrapper's folder.
  claim if succeeds { Document.locate(file.path()) returned result.document }

  // A plugin has a folder of its own exactly when it has --cwd, and that's the one that was named.
  claim if succeeds {
    match options.cwd {
      some(dir) => last WorkingFolder.locate(dir.path()) returned found
        and result.entrant.plugin.working_folder == some(found)
      none => result.entrant.plugin.working_folder is none
    }
  }

  // {file} is FILE as it was typed, which with --cwd is made absolute.
  claim before Plugin.new(typed_name: name) {
    if options.cwd is none {
      name == file.text()
    } else {
      last names.absolute(file.text()) returned full and name == full
    }
  }

  folder = if options.cwd is some(dir) { some(WorkingFolder.locate(dir.path())) } else { none }
  document = Document.locate(file.path())
  label = if folder is none { copy file.text() } else { names.absolute(file.text()) }
  entrant = Entrant {
    name: options.name else command.join(" "),
    plugin: Plugin.new(command, document, label, options.filter, options.timeout, folder),
    gather: options.gather else if is_joined { 10s } else { 200ms },
    max_changes: options.max_changes,
    is_joined,
  }

  Request { document, entrant }
}

fn run(request: Request) -> u8 {
  document = request.document
  tell(wrappers.take_part(document, open_store(document), request.entrant))
}

fn tell(ending: Ending) -> u8 {
  if ending.report is some(report) { io.print_error("turns: {report}") }
  reports.exit_code(ending.outcome)
}

// Like a report, the output is lost if nobody is reading.
fn tell_with_output(ending: Ending) -> u8 {
  claim (result == 0) == (ending.outcome is :published)

  _ = Stderr.write(ending.printed)
  tell(ending)
}

fn join(file: cli.File, request: Request) -> u8 {
  claim if succeeds and result == 0 { background.start returned :entered }

  if background.start(request) is :refused(reason) {
    return io.report(2, "turns: {system.unquoted_line(reason)}")
  }

  // `finish` would come first to an older ending, of a file whose place a link has taken.
  for link in Document.all_along(file.path()) {
    if link == request.document { break }
    if find_store(link) is some(store) { wrappers.drop_ending(link, store) }
  }

  0
}

// This is the wrapper that `join` leaves behind. Nobody sees what it prints, or how it exits.
fn run_in_background() -> u8 {
  claim before background.reply(answer) { answer is not :entered or wrappers.enter returned _ }

  Request { document, entrant } = background.read_request()
  var has_entered = false
  wrappers.take_part_joined(document, open_store(document), entrant, () => {
    has_entered = true
    background.reply(:entered)
  }) catch e {
    if not has_entered { background.reply(:refused("{e}")) }
  }

  0
}

fn finish(file: cli.File) -> u8 {
  // An ending is used up only once it has been told.
  claim before store.RoundFolder.mark_told(_) { tell_with_output returned _ }

  // What's told is the round's own ending, or else trouble.
  claim before tell_with_output(told) {
    told.outcome is :trouble(_)
      or (last wrappers.await_ending returned ending and ending.outcome == told.outcome)
  }

  for document in Document.all_along(file.path()) {
    found = find_store(document) else continue
    if wrappers.finish(document, found, tell_with_output) is some(exit_code) { return exit_code }
  }

  names.check_exists(file.path())
  0
}

fn save(file: cli.File) -> u8 {
  // Success means that all of standard input was saved, byte for byte.
  claim if succeeds {
    last io.read_stdin returned input and wrappers.save_newer(_, _, input) returned _
  }

  text = io.read_stdin()
  document = Document.locate(file.path())
  wrappers.save_newer(document, open_store(document), text)
  0
}

fn dispatch(turns: Turns) -> u8 {
  match turns {
    :run(file, command, options) => run(prepare(file, command, options, is_joined: false))
    :join(file, command, options) => join(file, prepare(file, command, options, is_joined: true))
    :finish(file) => finish(file)
    :save(file) => save(file)
  }
}

// Whether `command` is all that follows the first `--`.
spec fn follows_dashes(command: [Text], words: [system.Setting]) -> Bool {
  dashes = words.size - command.size - 1
  dashes >= 0 and every at, word in words {
    if at > dashes { word == command[at - dashes - 1] } else { (word == "--") == (at == dashes) }
  }
}

fn main() -> u8 {
  // No word before `--` is ever run.
  claim before prepare(_, command, _, _) {
    any Env.args returned words { follows_dashes(command, words) }
  }

  if background.is_this_process() { return until_stopped(run_in_background) }
  turns = command_line.read() catch e { return command_line.report(e) }
  until_stopped(() => dispatch(turns))
}

// A signal cancels `work`, and then ends the program.
fn until_stopped<E: Shown>(work: fn() -> u8 fails E) -> u8 {
  (exit_code, received) = sockets.until_signal([:int, :term, :hup], 10s, () => {
    work() catch e { io.report(2, "turns: {e}") }
  })

  if received is some(signal) { Signals.exit_with_signal(signal) }
  exit_code
}
