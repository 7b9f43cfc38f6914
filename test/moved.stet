// Runs the built program, $PROGRAM, on a file that keeps changing places with another, as it does
// for an instant when a round publishes or an editor makes a backup. A fake disk can't show this.
import exec
import io
import tasks

fn keep_exchanging() {
  while not tasks.is_canceled() {
    for _ in 0..200 {
      _ = io.swap("a.txt", "backup", durable: false) catch _ { false }
    }

    _ = tasks.sleep(0s)
  }
}

fn save_repeatedly() {
  program = Env.get("PROGRAM") else panic("stet test sets PROGRAM")
  options = exec.Start { settings: [exec.EnvVar { name: "TURNS_DIR", value: "state" }] }
  for _ in 0..500 {
    ran = exec.run(exec.any_program(program, ["save", "a.txt"]), options, input: "newer\n")
    if ran.code() != 0 { panic("a save failed: {ran.error.utf8_lossy()}") }
  }
}

fn main() -> u8 {
  io.save("a.txt", "a\n")
  io.save("backup", "b\n")
  tasks.cancel_when(save_repeatedly, keep_exchanging)

  // There's a folder for each file that a wrapper took to be its own.
  if io.list_names("state").size == 1 { 0 } else { io.report(1, "a save went to another file") }
}
