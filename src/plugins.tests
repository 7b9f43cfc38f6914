// Plugins that edit their copy are tested through the whole program.
import exec { FakeExec, FakeStreams, Script, Scripts }
import system { FakeDisk }
import unix { FakeProcess }

with Fs, Disk, FileInfo, FileControl = FakeDisk.new(),
  Exec, Scripts = FakeExec.new(),
  Net = FakeStreams.new(),
  Process = FakeProcess.new()

expect with_placeholder(["-w"], "a.go") == ["-w", "\{}"]
expect with_placeholder(["a.go", "-w"], "a.go") == ["\{}", "-w"]
expect with_placeholder(["--title", "a.go", "\{}"], "a.go") == ["--title", "a.go", "\{}"]

fn run_filter(script: Script, text: Str) -> TurnResult {
  Exec.register("tidy", script)
  Plugin.new(["tidy", "--as", "a.py"], "a.py", true, 5s).run(text, "private", "a.py")
}

test "a filter's output is the new text, and its arguments are left alone" {
  expect run_filter(Script { steps: [:read_to_end, :stdout("new")] }, "old")
    == :made(copy "new".bytes)
  expect Exec.calls == [["tidy", "--as", "a.py"]]
}

test "a filter may only empty a text that's blank" {
  expect run_filter(Script { steps: [:read_to_end] }, "old") == :failed("printed nothing")
  expect run_filter(Script { steps: [:read_to_end] }, " \n") == :made([])
}

test "what a failing filter printed isn't used" {
  script = Script { steps: [:read_to_end, :stdout("half")], code: 3 }
  expect run_filter(script, "old") == :failed("exited with code 3")
}

test "a plugin that hangs is stopped" {
  script = Script { steps: [:read_to_end, :sleep(1h)], ignores_signals: true }
  expect run_filter(script, "old") == :failed("took longer than 5s")
  expect Exec.signals.has(:kill)
}
