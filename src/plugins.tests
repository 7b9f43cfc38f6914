// Plugins that edit their copy are tested through the whole program.
import exec { FakeExec, FakeStreams, Script, Scripts }
import file_details
import sim
import system { FakeDisk }
import unix { FakeProcess }
import ./versions { Version }

with Fs, Disk, FileInfo, FileControl = FakeDisk.new(),
  Exec, Scripts = FakeExec.new(),
  Net = FakeStreams.new(),
  Process = FakeProcess.new()

const the_copy = Argument.copy_path("")

// What a plugin for a.go gets, if these words follow its program.
fn arguments_for(words: [Text]) -> List<Argument> {
  Plugin.new(["tidy"] + words, Document.locate("a.go"), "./a.go", false, 5s).arguments
}

test "the copy goes in the placeholder's place, or else in the file's, or else at the end" {
  expect arguments_for(["-w"]) == [:literal("-w"), the_copy]
  expect arguments_for(["a.go", "-w"]) == [the_copy, :literal("-w")]
  expect arguments_for(["\{}", "--title", "\{file}"])
    == [the_copy, :literal("--title"), :label("", "./a.go")]
}

test "\{file} is the name as it was typed, and doesn't stand in for the copy" {
  expect arguments_for(["\{file}", "--as=\{file}"])
    == [:label("", "./a.go"), :label("--as=", "./a.go"), the_copy]
  expect arguments_for(["\{file}", "a.go"]) == [:label("", "./a.go"), the_copy]
}

// A filter, and a command with {}, are refused for this word.
fn expect_refused(word: Str) {
  for (is_filter, other) in [(true, "-w"), (true, "\{}"), (false, "\{}")] {
    expect Plugin.new(
      ["tidy", word, other],
      Document.locate("a.go"),
      "a.go",
      is_filter,
      5s,
    ) fails LeadsToFile { word }
  }
}

test "the file is recognized however it's spelled, even while an editor has moved it away" {
  io.make_folders("sub")
  file_details.make_symlink("a.go", "link")
  file_details.make_symlink(".", "same")
  if each(true, false) { io.save("a.go", "") }
  for word in ["a.go", "./a.go", "/here/a.go", "/here//a.go", "sub/../a.go", "link", "same/a.go"] {
    expect arguments_for([word, "-w", word]) == [the_copy, :literal("-w"), the_copy]
    expect arguments_for(["--file={word}"]) == [:copy_path("--file=")]
    expect_refused(word)
    expect_refused("--file={word}")
  }
}

test "a hard link counts as the file, since writing to that would change the file" {
  io.save("a.go", "")
  file_details.make_hard_link("a.go", "other")
  expect arguments_for(["other"]) == [the_copy]
  expect_refused("other")
}

test "words that lead elsewhere, or nowhere, are left alone" {
  io.make_folders("sub")
  io.make_folders("closed")
  for path in ["a.go", "sub/a.go"] { io.save(system.any_path(path), "") }
  file_details.make_symlink("loop", "loop")
  Fs.denied = ["closed/a.go"]
  words: List<Text> = [
    "", "=", ".", "sub/a.go", "closed/a.go", "s/a.go/b/", "a.go/x", "loop", "x=a.gox",
  ]
  for word in words + ["x".repeat(5000)] {
    expect arguments_for([word]) == [:literal(word), the_copy]
    expect arguments_for([word, "\{}"]) == [:literal(word), the_copy]
  }
}

test "a word isn't passed on if the disk can't say where it leads" {
  document = Document.locate("a.go")
  Fs.stat_path.answer_next(:failed(:other))
  expect Plugin.new(["tidy", "./a.go"], document, "a.go", false, 5s) fails io.Error {
    reason: :other,
    ..,
  }
}

fn copy_of(file: Path) -> PrivateCopy { PrivateCopy { document: Document.locate(file), id: "id" } }

fn copy_name() -> Text {
  "/here/.turns.copies-0-{Version.of("a.go").hex().first_bytes(16)}/id/a.go"
}

fn run_filter(script: Script, text: Str) -> TurnResult {
  Exec.register("tidy", script)
  Plugin.new(["tidy", "--as", "\{file}"], Document.locate("a.py"), "a.py", true, 5s)
    .run(text, copy_of("a.py"))
}

test "a filter's output is the new text, and it gets no path that it didn't ask for" {
  expect run_filter(Script { steps: [:read_to_end, :stdout("new")] }, "old")
    == :made(copy "new".bytes)
  expect Exec.calls == [["tidy", "--as", "a.py"]]
}

test "a filter gets the copy's path for a placeholder" {
  plugin = Plugin.new(["tidy", "b.py", "\{}"], Document.locate("a.py"), "a.py", true, 5s)
  expect plugin.arguments == [:literal("b.py"), the_copy]
}

test "a filter may only empty a text that's blank" {
  expect run_filter(Script { steps: [:read_to_end] }, "old") == :failed("printed nothing")
  expect run_filter(Script { steps: [:read_to_end] }, " \n") == :made([])
}

test "a result is blank exactly when it has nothing but ASCII white space" {
  made = " {Char(u8(each(0..=255)))}\n"
  script = Script { steps: [:read_to_end, :stdout(made)] }
  is_white_space = made[1] is 9 | 10 | 11 | 12 | 13 | 32
  expect run_filter(script, "old")
    == if is_white_space { :failed("left the text blank") } else { :made(copy made.bytes) }
  expect run_filter(script, each("", "\t \r\n")) == :made(copy made.bytes)
}

test "what a failing filter printed isn't used" {
  script = Script { steps: [:read_to_end, :stdout("half")], code: 3 }
  expect run_filter(script, "old") == :failed("exited with code 3")
}

test "a plugin that hangs is stopped" {
  script = Script { steps: [:read_to_end, :sleep(1h)], ignores_signals: true }
  expect run_filter(script, "old") == :failed("took longer than 5s")
  expect Exec.signals.has(:kill)
}

// A word is one of these after each of `word_starts`. The file is a.go, and was typed as ./a.go.
const word_ends: List<Text> = ["\{}", "\{file}", "a.go", "b.go", "\{}x", "\{file}x"]
const word_starts: List<Text> = ["", "=", "--out=", "x", "x=y="]

// What README.md says the plugin gets, or none if it's refused.
fn expected_words(words: [(Text, Text)], is_filter: Bool) -> List<Text>? {
  whole = words.filter_map(((start, end)) => if start is "" | "=" | "--out=" {
    some(copy end)
  } else {
    none
  })

  if whole.has("a.go") and (is_filter or whole.has("\{}")) { return none }
  filled = words.map(((start, end)) => match (start[..], end[..]) {
    ("" | "=" | "--out=", "\{}" | "a.go") => "{start}{copy_name()}"
    ("" | "=" | "--out=", "\{file}") => "{start}./a.go"
    else => start + end
  })

  if is_filter or whole.has("\{}") or whole.has("a.go") { filled } else { filled + [copy_name()] }
}

test "every command of two words reaches its plugin as README.md says, or is refused" {
  io.save("a.go", "old")
  Exec.register("tidy", Script { steps: [:read_to_end, :stdout("old")] })
  is_filter = each(true, false)
  var words = List<(Text, Text)>()
  for _ in 0..2 { words.push((each(word_starts), each(word_ends))) }

  command: List<Text> = ["tidy"] + words.map(((start, end)) => start + end)
  plugin = Plugin.new(
    command,
    Document.locate("a.go"),
    "./a.go",
    is_filter,
    5s,
  ) catch LeadsToFile(_) {
    expect expected_words(words, is_filter) is none
    return
  }

  expect plugin.run("old", copy_of("a.go")) == :made(copy "old".bytes)
  expect expected_words(words, is_filter) == copy Exec.calls[0][1..]
}

test "a filter that prints too much is stopped at once" {
  sim.set_max_delay(0ms)  // Otherwise each read of the fake pipe takes time.
  script = Script { steps: [:read_to_end, :stdout("y".repeat(3 + 67_108_865)), :sleep(1h)] }
  started = Clock.monotonic()
  expect run_filter(script, "old") == :failed("made too much text")
  expect Clock.monotonic() - started < 1s
}

// A plugin for proj/a.go that runs in `folder`.
fn plugin_in(folder: Path, words: [Text], is_filter: Bool) -> Plugin {
  Plugin.new(
    ["tidy"] + words,
    Document.locate("proj/a.go"),
    "/here/proj/a.go",
    is_filter,
    5s,
    WorkingFolder.locate(folder),
  )
}

fn make_project() {
  io.make_folders("proj/sub")
  io.save("proj/a.go", "old")
  file_details.make_symlink("proj/sub", "link")
  Exec.register("tidy", Script { steps: [:read_to_end, :stdout("old")] })
}

test "a word leads to the file from the plugin's folder" {
  make_project()
  file_details.make_symlink("../a.go", "proj/sub/soft")
  file_details.make_hard_link("proj/a.go", "proj/sub/hard")
  (folder, word) = each(
    ("proj", "a.go"),
    ("proj/", "./a.go"),
    ("proj", "/here/proj/a.go"),
    ("proj", "/proc/self/cwd/a.go"),
    ("link", "../a.go"),
    ("link", "soft"),
    ("link", "hard"),
    ("/", "here/proj/a.go"),
    (".", "proj/a.go"),
  )

  path = system.any_path(folder)
  expect plugin_in(path, [word, "--file={word}"], false).arguments
    == [the_copy, :copy_path("--file=")]
  for refused in [copy word, "--file={word}"] {
    expect plugin_in(path, [refused], true) fails LeadsToFile { word: refused }
    expect plugin_in(path, [refused, "\{}"], false) fails LeadsToFile { word: refused }
  }
}

test "a word that leads to the file only from the wrapper's folder is left alone" {
  make_project()
  word = each("proj/a.go", "--file=proj/a.go", "a.go", "", ".", "..")
  expect plugin_in("link", [word], false).arguments == [:literal(word), the_copy]
  expect plugin_in("link", [word], true).arguments == [:literal(word)]
}

test "a plugin starts in the folder that a link first led to, and can reach its copy from there" {
  make_project()
  plugin = plugin_in("link", ["\{}"], true)
  if each(true, false) {
    io.remove("link")
    file_details.make_symlink("proj", "link")
  }

  expect plugin.run("old", copy_of("a.go")) == :made(copy "old".bytes)
  expect Exec.start_settings[0].folder?.display() == "/here/proj/sub"
  expect Exec.calls == [["tidy", copy_name()]]
}

test "a plugin isn't started once its folder has gone away" {
  make_project()
  plugin = plugin_in("link", [], true)
  match each("unlink", "remove", "file", "link") {
    "unlink" => io.remove("link")
    change => {
      io.remove("proj/sub")
      if change == "file" { io.save("proj/sub", "") }
      if change == "link" { file_details.make_symlink(".", "proj/sub") }
    }
  }

  expect plugin.run("old", copy_of("a.go")) is :failed(reason)
    and reason.starts_with("lost its folder (")
  expect Exec.calls.is_empty()
}
