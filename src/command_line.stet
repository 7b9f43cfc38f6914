// Reads the command line, and makes up for cli's not knowing about the `--`.
//
//     turns run [OPTIONS] FILE -- COMMAND...
//     turns join [OPTIONS] FILE -- COMMAND...
//     turns finish FILE
//     turns save FILE
import cli
import ./rounds { ChangeLimit }

// The least space that comes before each column of the help.
const margin = "  "

// Lets the plugins that fire on one save rewrite the file in turn, until all are content.
pub type Turns =
  | run(file: cli.File, command: Words, RunOptions)  // take part in FILE's round, with this plugin
  | join(file: cli.File, command: Words, RunOptions)  // enter a plugin in FILE's round, and exit
  | finish(file: cli.File)  // let the joined plugins start, and tell how their round ends
  | save(file: cli.File)  // save standard input as FILE, and cancel its round

pub type Words = List<Text> where it.size > 0
pub type Timeout = Duration where it > 0s, "has to be more than 0s"

pub data RunOptions {
  name: Text?,                    // what reports call the plugin, in place of its command
  filter: Bool,                   // the plugin reads standard input and prints the new text
  cwd: cli.File?,                 // the folder that the plugin runs in
  gather: Duration?,              // how long to wait for other plugins (200ms, or for join 10s)
  timeout: Timeout = 30s,         // how long each of the plugin's turns may take
  max_changes: ChangeLimit = 20,  // how often the plugin may change the text in one round
}

Turns is cli.Cli
RunOptions is cli.Cli { name as "--name NAME", cwd as "--cwd DIR" }

// cli drops the `--`, and takes every operand after FILE for the command, wherever it stood.
pub fn read() -> Turns {
  words = Env.args()
  dashes = words.find_where(word => word == "--")
  turns = cli.read<Turns>("turns", prints_help: false) catch e {
    fail if is_for_lack_of_dashes(e, has_dashes: dashes is not none) { lacks_dashes() } else { e }
  }

  :run(_, command, _) | :join(_, command, _) = turns else return turns
  at = dashes else fail lacks_dashes()
  if words[at + 1..].map(word => copy word[..]) != command { fail lacks_dashes() }
  turns
}

// Whether the reason that cli stopped comes down to a `--` that's missing or out of place.
fn is_for_lack_of_dashes(stop: cli.Error, has_dashes: Bool) -> Bool {
  if stop.command is not "run" | "join" { return false }

  // An option that follows a second operand was meant for the plugin, as in `a.txt sort -h`.
  if stop.reason is :help | :unknown_option and stop.operand_count > 1 { return true }

  // Any other request for help needs no `--`.
  if stop.reason is :help { return false }

  // FILE or the command is missing, or whatever else is wrong may be one of the plugin's words.
  stop.reason is :too_few or not has_dashes
}

fn lacks_dashes() -> cli.Error {
  cli.invalid("turns", "run and join need one FILE, then --, then the plugin's command")
}

// Prints the help or the mistake that `read` failed with, and returns the exit code.
pub fn report(stop: cli.Error) -> u8 {
  if stop.reason is not :help { return cli.report(stop) }
  print_columns(stop.help.map(line => line.replace("FILE COMMAND", "FILE -- COMMAND")))
  0
}

// Adding the `--` has widened some of the help's lines, so its two columns are lined up again.
fn print_columns(lines: [Text]) {
  width = lines.filter_map(line => split_columns(line)?.0.size).max() else 0
  for line in lines {
    match split_columns(line) {
      some((usage, meaning)) => Console.print("{margin}{usage.pad_end(width)}{margin}{meaning}")
      none => Console.print(line)
    }
  }
}

// Returns a command or an option, and what it means. It's none for any other line of the help.
fn split_columns(line: Str) -> (Str, Str)? {
  (usage, meaning) = (try line.strip_prefix(margin)).cut_text(margin)
  (usage, (try meaning).trim_start())
}
