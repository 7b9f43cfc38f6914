// What the scenes share: ways to run the program, what it answers, and looks at the machine.
import sim
import tasks
import server/scenarios { CommandResult, main_host, run_command }

// Launches a wrapper for each plugin, all at once.
pub fn fire(plugins: [Str]) -> List<CommandResult> {
  tasks.map(plugins, plugin => run_command("run a.txt -- {plugin}"))
}

// Runs a hook for each of these, one after another, as Vim does.
pub fn join_each(hooks: [Str]) {
  for hook in hooks { expect run_command("join {hook}") == CommandResult {} }
}

pub fn finish_command() -> CommandResult { run_command("finish a.txt") }

// Repeats the test once for each file operation that the machine makes while `work` runs. It pauses
// the machine just before that one, and calls `interrupt` with its number. The second result is
// none in the runs where `work` ends first, which it has to do before operation `bound`.
pub fn at_each_file_operation<A, B>(
  work: concurrent fn() -> A,
  interrupt: concurrent fn(Int) -> B,
  bound: Int = 600,
  pause: Duration = 1s,
) -> (A, B?) {
  operation = each(1..=bound)
  results = sim.pause_at_file_operation(operation, pause, work, _ => interrupt(operation))
  if operation == bound { expect results.1 is none }  // So no operation was left out.
  results
}

pub fn ended(exit_code: Int, message: Str) -> CommandResult {
  CommandResult { exit_code, stderr: "turns: a.txt: {message}\n" }
}

pub const canceled = "a newer save canceled this round."
pub const broken = "broken exited with code 7. Your saved text is kept."

// Whether any of these commands was a plugin's.
pub fn has_turn(started: [List<Text>]) -> Bool { started.any(call => call[0] != "/proc/self/exe") }

// Whether all that's left where the wrappers meet is empty folders.
pub fn is_store_empty() -> Bool {
  main_host().edit_disk(disk => not disk.files.any((path, _) => path.starts_with("/tmp/")))
}

// Whether nothing is beside a.txt but the folder that every simulated machine has.
pub fn is_nothing_beside_file() -> Bool {
  run_command("", program: "list").stdout == "a.txt\ndata\n"
}

// The texts of the files in a.txt's folder whose names begin with `prefix`.
pub fn texts_named(prefix: Str) -> List<List<u8>> {
  main_host().edit_disk(disk => {
    disk.files.filter_map((path, text) => if path.trim_prefix("/here/").starts_with(prefix) {
      some(copy text)
    } else {
      none
    })
  })
}

pub fn is_linked() -> Bool { run_command("", program: "test-link").exit_code == 0 }
