// Runs a plugin's command for one turn.
import exec
import io
import system
import ./documents { Document }

// In a plugin's arguments, this stands for the path of its private copy.
const placeholder = "\{}"

// How long the processes that a plugin started may outlive it.
const leftover_grace = 1s

// The path of the private copy goes after `prefix`, which is empty or an option such as "--file=".
pub type Argument = literal(Text) | copy_path(prefix: Text)

pub data Plugin {
  program: Text,
  arguments: List<Argument>,
  is_filter: Bool,  // It reads standard input and prints the new text, and doesn't edit the copy.
  timeout: Duration,
}

// A reason reads on from the plugin's name, as in "black exited with code 1".
pub type TurnResult = made(List<u8>) | failed(reason: Text)

// `command` has at least a program.
pub fn Plugin.new(
  command: [Text],
  document: Document,
  is_filter: Bool,
  timeout: Duration,
) -> Plugin {
  require command.size > 0

  // A word is passed on only if it was found not to lead to the author's file.
  claim if succeeds and not is_filter and not command[1..].has(placeholder) {
    every argument in result.arguments {
      if argument is :literal(word) { Document.is_named_by(document, word) returned false }
    }
  }

  words = command[1..]
  arguments = if is_filter or words.has(placeholder) {
    words.map(word => if word == placeholder { Argument.copy_path("") } else { :literal(word) })
  } else {
    redirected(words, document)
  }

  Plugin { program: command[0], arguments, is_filter, timeout }
}

// A command that was merely put behind the wrapper still names the author's file, and would edit
// it.
fn redirected(words: [Text], document: Document) -> List<Argument> {
  claim if succeeds { result.any(argument => argument is :copy_path(_)) }

  var arguments = List<Argument>()
  for word in words { arguments.push(redirected_word(word, document)) }
  if arguments.all(argument => argument is :literal(_)) { arguments.push(:copy_path("")) }
  arguments
}

fn redirected_word(word: Str, document: Document) -> Argument {
  if document.is_named_by(word) { return :copy_path("") }
  if word.cut('=') is (option, some(value)) and document.is_named_by(value) {
    return :copy_path("{option}=")
  }

  :literal(word)
}

// Has the plugin rewrite `text`. Its copy is made anew in `folder`, under the file's own name,
// since many tools choose a language by that.
pub fn Plugin.run(self, text: [u8], folder: Path, file_name: Str) -> TurnResult {
  // Only a plugin that exited with 0 and left nothing running has made a text.
  claim if succeeds and result is :made(_) {
    last exec.run returned finished and finished.status is :exited(0) and finished.complete
  }

  // The text is just what a filter printed, or what was read back from the copy.
  claim if succeeds and result is :made(made) {
    if @is_filter {
      last exec.run returned finished and made == finished.unchecked_output
    } else {
      last io.Folder.read(_, file_name) returned made
    }
  }

  // No turn, of any kind of plugin, empties a text that had more than white space in it.
  claim if succeeds and result is :made(made) and made.size == 0 {
    every byte in text { byte.is_space() }
  }

  // It's given the text, in its copy and, if it's a filter, as its input.
  claim before io.save(_, contents, _) { contents == text }
  claim before exec.run(input: given) {
    io.save returned _ and (not @is_filter or given == some(text))
  }

  // Whatever an earlier turn left in the folder, this one gets as far as writing its copy.
  claim after io.remove_tree failed { io.make_private_folders called }

  private_copy: Path = "{folder}/{file_name}"
  io.remove_tree(folder, durable: false) catch _ {}  // A container's cache may belong to root.
  io.make_private_folders(folder, durable: false)
  io.save(private_copy, text, durable: false)

  copy_name = exec.path_argument(private_copy)
  arguments = @arguments.map(argument => match argument {
    :literal(word) => copy word
    :copy_path(prefix) => "{prefix}{copy_name}"
  })

  options = exec.Start {
    output: if @is_filter { :pipe } else { :inherit },
    error: :inherit,
    // Nothing that the plugin started may go on editing once its turn is over.
    group: :tree(leftover_grace),
  }

  command = exec.any_program(@program, arguments)
  input = if @is_filter { some(text) } else { none }
  ran = exec.run(command, options, timeout: @timeout, input: input) catch e { e.result }
  if @failure_reason(ran) is some(reason) { return :failed(reason) }

  edited = if @is_filter {
    take ran.unchecked_output
  } else {
    io.Folder.open_to_read(folder).read(file_name) catch e {
      return :failed("left no copy to read ({e.reason})")
    }
  }

  // A misplaced --filter gives this, and so does `sort f > f`. Agreeing on it would wipe the file.
  if edited.is_empty() and not text.trim().is_empty() {
    return :failed(if @is_filter { "printed nothing" } else { "emptied its copy" })
  }

  :made(edited)
}

fn Plugin.failure_reason(self, ran: exec.RunResult) -> Text? {
  match ran.status {
    :exited(0) => if ran.complete { none } else { "left a process running" }
    :exited(code) => "exited with code {code}"
    :killed(signal) => "was killed by signal {signal}"
    :timed_out => "took longer than {@timeout}"
    :not_runnable => "isn't a program"
    :failed(cause) => "couldn't be run ({cause})"
    :needs_terminal => "tried to use the terminal"
    :canceled => "was interrupted"
    :too_large => panic("a plugin's output has no limit")
  }
}
