// Runs a plugin's command for one turn.
import exec
import io
import net
import system
import tasks
import ./copies { PrivateCopy }
import ./documents { Document }
import ./names { WorkingFolder }

// In a plugin's arguments, these stand for the path of its private copy, and for FILE's name.
const copy_placeholder = "\{}"
const name_placeholder = "\{file}"

// How long the processes that a plugin started may outlive it.
const leftover_grace = 1s

// How many bytes longer a turn's result may be than the text that it was given.
const max_growth = 64 << 20
const too_much_text = "made too much text"

// How much is kept of the end of what a joined plugin prints in a turn.
const max_kept_output = 64 << 10

// A prefix is empty, or an option such as "--file=".
pub type Argument =
  | literal(Text)
  | copy_path(prefix: Text)
  | label(prefix: Text, typed_name: Text)  // The user asked for the file's name, by {file}.

pub data Plugin {
  program: Text,
  arguments: List<Argument>,
  is_filter: Bool,  // It reads standard input and prints the new text, and doesn't edit the copy.
  timeout: Duration,
  working_folder: WorkingFolder? = none,  // It's the wrapper's own if there's none.
}

// A reason reads on from the plugin's name, as in "black exited with code 1".
pub type TurnResult = made(List<u8>) | failed(reason: Text)

// `command` has at least a program. `typed_name` is what {file} stands for.
pub fn Plugin.new(
  command: [Text],
  document: Document,
  typed_name: Str,
  is_filter: Bool,
  timeout: Duration,
  working_folder: WorkingFolder? = none,
) -> Plugin {
  require command.size > 0

  // Whatever the kind of plugin, a word is passed on only if it was found not to lead to the
  // author's file from the plugin's folder, alone or after its first "=".
  claim if succeeds {
    every argument in result.arguments {
      if argument is :literal(word) {
        Document.is_named_by(document, word, result.working_folder) returned false
          and if word.cut('=') is (_, some(value)) {
            Document.is_named_by(document, value, result.working_folder) returned false
          }
      }
    }
  }

  // The file's name is passed on only where the user wrote {file}.
  claim if succeeds {
    every at, argument in result.arguments {
      if argument is :label(prefix, name) {
        name == typed_name and command.get(at + 1) is some(word) and word == prefix + "\{file}"
      }
    }
  }

  // A plugin that doesn't read standard input is told where its copy is.
  claim if succeeds and not is_filter {
    result.arguments.any(argument => argument is :copy_path(_))
  }

  words = command[1..]

  // A command that was merely put behind the wrapper names the author's file to edit it. One that
  // gets its text another way may mean the name as a label, and nothing tells which.
  is_name_ambiguous = is_filter or words.any(word => split_option(word).1 == copy_placeholder)
  var arguments = List<Argument>()
  for word in words {
    (prefix, value) = split_option(word)
    if value == copy_placeholder {
      arguments.push(:copy_path(prefix))
    } else if value == name_placeholder {
      arguments.push(:label(prefix, typed_name))
    } else if prefix_before_file(word, document, working_folder) is some(option) {
      if is_name_ambiguous { fail LeadsToFile { word } }
      arguments.push(:copy_path(option))
    } else {
      arguments.push(:literal(word))
    }
  }

  if not is_filter and not arguments.any(argument => argument is :copy_path(_)) {
    arguments.push(:copy_path(""))
  }

  Plugin { program: command[0], arguments, is_filter, timeout, working_folder }
}

pub data LeadsToFile { word: Text }

pub LeadsToFile is Shown {
  fn text(self) -> LogLine {
    advice: LogLine = "Write \{} for the text, or \{file} for just the name."
    "the argument {quoted_line(@word)} leads to the file itself. {advice}"
  }
}

// Splits a word after its first "=". A word that has none is all value.
fn split_option(word: Str) -> (Str, Str) {
  at = if word.find('=') is some(sign) { sign + 1 } else { 0 }
  (word[..at], word[at..])
}

// Returns none unless the word leads to the file, alone or after its first "=".
fn prefix_before_file(word: Str, document: Document, folder: WorkingFolder?) -> Text? {
  if document.is_named_by(word, folder) { return "" }
  (prefix, value) = split_option(word)
  if not prefix.is_empty() and document.is_named_by(value, folder) { return copy prefix }
  none
}

// Only a filter that has no {} does without one.
pub fn Plugin.needs_copy(self) -> Bool {
  not @is_filter or @arguments.any(argument => argument is :copy_path(_))
}

// Has the plugin rewrite `text`. What it prints, apart from a filter's text, goes to `pipe`, or
// else to the wrapper's own streams.
pub fn Plugin.run(
  self,
  text: [u8],
  private_copy: PrivateCopy,
  pipe: net.ConnId? = none,
) -> TurnResult {
  // Only a plugin that exited with 0 and left nothing running has made a text.
  claim if succeeds and result is :made(_) {
    last exec.run returned finished and finished.status is :exited(0) and finished.complete
  }

  // The text is just what a filter printed, or what was read back from the copy.
  claim if succeeds and result is :made(made) {
    if @is_filter {
      last exec.run returned finished and made == finished.unchecked_output
    } else {
      last io.Folder.read(_, private_copy.document.file_name()) returned made
    }
  }

  // No turn, of any kind of plugin, blanks a text that had more than white space in it.
  claim if succeeds and result is :made(made) and has_content(text) { has_content(made) }

  // No turn adds more than 64 MiB, and no more than that is taken into memory to find out.
  claim if succeeds and result is :made(made) { made.size <= text.size + 67_108_864 }
  claim before exec.run(max_output_bytes: limit) { limit == text.size + 67_108_864 }
  claim before io.Folder.read(_, _, limit) { limit == text.size + 67_108_864 }

  // It's given the text, in its copy and, if it's a filter, as its input.
  claim before io.Folder.save(data: contents) { contents == text }
  claim before exec.run(input: given) {
    (io.Folder.save returned _ or not @needs_copy()) and (not @is_filter or given == some(text))
  }

  // It starts in its own folder, which was found to be still there, or else in the wrapper's.
  claim before exec.run(options: start) {
    start.open_folder is none and match @working_folder {
      some(chosen) => WorkingFolder.checked_path(chosen) returned _
        and identical(start.folder, some(system.any_path(chosen.full_name)))
      none => start.folder is none
    }
  }

  if not @needs_copy() { return @run_command(text, private_copy, pipe) }
  private_copy.during(text, () => @run_command(text, private_copy, pipe))
}

fn Plugin.run_command(
  self,
  text: [u8],
  private_copy: PrivateCopy,
  pipe: net.ConnId?,
) -> TurnResult {
  var start_folder: Path? = none
  if @working_folder is some(chosen) {
    start_folder = chosen.checked_path() catch e { return :failed("lost its folder ({e})") }
  }

  arguments = @arguments.map(argument => match argument {
    :literal(word) => copy word
    :copy_path(prefix) => "{prefix}{exec.path_argument(private_copy.path())}"
    :label(prefix, typed_name) => "{prefix}{typed_name}"
  })

  options = exec.Start {
    output: if @is_filter { :pipe } else { pipe_or_inherit(pipe) },
    error: pipe_or_inherit(pipe),
    folder: start_folder,
    // Nothing that the plugin started may go on editing once its turn is over.
    group: :tree(leftover_grace),
  }

  command = exec.any_program(@program, arguments)
  input = if @is_filter { some(text) } else { none }
  max_size = text.size + max_growth
  ran = exec.run(command, options, @timeout, max_output_bytes: max_size, input: input) catch e {
    e.result
  }

  if @failure_reason(ran) is some(reason) { return :failed(reason) }

  edited = if @is_filter {
    take ran.unchecked_output
  } else {
    private_copy.read(max_size) catch e {
      if e.reason is :too_large { return :failed(too_much_text) }
      return :failed("left no copy to read ({e.reason})")
    }
  }

  // A misplaced --filter gives this, and so do `sort f > f` and `echo "$(nosuchfmt)"`. Agreeing on
  // it would wipe the file.
  if is_blank(edited) and not is_blank(text) {
    if not edited.is_empty() { return :failed("left the text blank") }
    return :failed(if @is_filter { "printed nothing" } else { "emptied its copy" })
  }

  :made(edited)
}

fn is_blank(text: [u8]) -> Bool { text.all(byte => byte is ' ' | '\t'..='\r') }

// ASCII's white space is the space, and the five controls from tab to carriage return.
spec fn has_content(text: [u8]) -> Bool {
  any byte in text { byte != 32 and not 9 <= byte <= 13 }
}

fn pipe_or_inherit(pipe: net.ConnId?) -> exec.Stdio {
  if pipe is some(given) { :conn(given) } else { :inherit }
}

fn Plugin.failure_reason(self, ran: exec.RunResult) -> Text? {
  match ran.status {
    :exited(0) => if ran.complete { none } else { "left a process running" }
    :exited(code) => "exited with code {code}"
    :killed(signal) => "was killed by signal {signal}"
    :timed_out => "took longer than {@timeout}"
    :not_runnable => "isn't a program"
    :failed(cause) => "couldn't be run ({cause})"
    :needs_terminal => "tried to use the terminal"
    :canceled => "was interrupted"
    :too_large => too_much_text
  }
}

// Whether what a plugin prints goes to its wrapper's own streams, or is kept to be told later.
pub type Output = shown | kept

// Runs `turn`, with a pipe to print to if its output is kept. The end of that goes in `printed`.
pub fn Output.during<E>(
  self,
  edit printed: List<u8>,
  turn: fn(net.ConnId?) -> TurnResult fails E,
) -> TurnResult {
  match self {
    :shown => turn(none)
    :kept => keep_output(edit printed, pipe => turn(pipe))
  }
}

// Gives `turn` a pipe to print to, and leaves the end of what it printed in `printed`.
fn keep_output<E>(
  edit printed: List<u8>,
  turn: fn(net.ConnId) -> TurnResult fails E,
) -> TurnResult {
  (reader, writer) = match take Exec.pipe() {
    :ok(read_end, write_end) => (read_end, write_end)
    :failed(cause) => return :failed("couldn't be run ({cause})")
  }

  made = tasks.cancel_when_with(
    edit printed,
    () => turn(writer.id()),
    (edit so_far) => {
      read_to_end(reader, edit so_far)
      _ = tasks.sleep(forever)  // Ending would cancel the turn.
    },
  )

  // A process that couldn't be killed may keep the pipe open.
  Net.close(writer)
  tasks.limit_waits(leftover_grace, () => read_to_end(reader, edit printed))
  printed = copy printed.last_items(max_kept_output)
  made
}

// Keeps at least the bytes that keep_output needs, and not many more.
fn read_to_end(reader: net.Conn, edit printed: List<u8>) {
  while Net.read(reader, edit printed, max_kept_output) is :ok(_) {
    if printed.size > 2 * max_kept_output { printed = copy printed.last_items(max_kept_output) }
  }
}
