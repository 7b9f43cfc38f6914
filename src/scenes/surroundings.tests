// What a plugin is given: its arguments, its folder and its private copy.
import exec
import tasks
import server/scenarios {
  CommandResult, count_files_containing, main_host, read_file, run_command, start_command, wait,
  write_file,
}
import ../main { with_file }
import ./helpers { ended, finish_command, has_turn, join_each }

test "a plugin edits only its copy, however its command spells the file" with scenarios {
  with_file("a\n", () => {
    spelling = each("./a.txt", "/here/a.txt", "--file=a.txt")
    expect run_command("run --name broken a.txt -- broken {spelling}")
      == ended(4, "broken exited with code 7. Your saved text is kept.")
    expect read_file("a.txt") == "a\n"
    expect run_command("run a.txt -- upper {spelling}") == CommandResult {}
    expect read_file("a.txt") == "A\n"
  })
}

test "\{} after an option's = is the copy" with scenarios {
  with_file("a\n", () => {
    expect run_command("run a.txt -- upper --file=\{}") == CommandResult {}
    expect read_file("a.txt") == "A\n" and read_file("\{}") is none
  })
}

test "a filter or a command with \{} is refused if it names the file, and spoils no round"
    with scenarios {
  with_file("a\n", () => {
    other = start_command("run --gather 1s a.txt -- footer")
    wait(100ms)
    word = each("a.txt", "./a.txt", "--file=/here/a.txt")
    command = each("--filter a.txt -- upper {word}", "a.txt -- upper {word} \{}")
    advice = "Write \{} for the text, or \{file} for just the name."
    expect run_command("run {command}") == CommandResult {
      exit_code: 2,
      stderr: "turns: the argument \"{word}\" leads to the file itself. {advice}\n",
    }

    expect Exec.calls.is_empty()
    expect other.wait_for_exit(5s) == 0 and read_file("a.txt") == "a\n# end\n"
  })
}

test "the plugins of one round each keep their own folder, and the round keeps its file"
    with scenarios {
  with_file("b\na\n", () => {
    for decoy in ["one/a.txt", "two/a.txt"] { write_file(decoy, "decoy\n") }
    hooks: List<Text> = [
      "--cwd one a.txt -- upper",
      "--cwd /here/two a.txt -- footer",
      "a.txt -- sort",
    ]
    if each(true, false) {
      expect tasks.map(hooks, hook => run_command("run {hook}")) == List.filled(3, CommandResult {})
    } else {
      for hook in hooks { join_each([hook]) }
      expect finish_command() == CommandResult {}
    }

    expect read_file("a.txt") == "# END\nA\nB\n" and count_files_containing("decoy\n") == 2
    for at, call in Exec.calls {
      expect Exec.start_settings[at].folder?.display() == match call[0] {
        "upper" => some("/here/one")
        "footer" => some("/here/two")
        else => none
      }
    }
  })
}

test "with --cwd, \{file} has the wrapper's folder in front, and is otherwise as it was typed"
    with scenarios {
  with_file("a\n", () => {
    write_file("sub/a.txt", "decoy\n")
    (typed, label) = each(
      ("a.txt", "/here/a.txt"),
      ("./sub/../a.txt", "/here/./sub/../a.txt"),
      ("/here//a.txt", "/here//a.txt"),
    )

    expect run_command("run --cwd sub {typed} -- idle \{} \{file} --as=\{file}") == CommandResult {}
    expect Exec.calls[0][2..] == [copy label, "--as={label}"]
  })
}

test "a DIR that can't be entered is refused by name, and spoils no round" with scenarios {
  with_file("a\n", () => {
    join_each(["a.txt -- footer"])
    write_file("closed/note.txt", "")
    main_host().edit_disk(disk => { disk.denied = ["closed"] })
    (dir, reason) = each(
      ("nowhere", "no such file or folder"),
      ("a.txt", "it isn't a folder"),
      ("a.txt/below", "it isn't a folder"),
      ("closed", "access is denied"),
    )

    expect run_command("{each("run", "join")} --cwd {dir} a.txt -- upper")
      == CommandResult { exit_code: 2, stderr: "turns: \"{dir}\": {reason}\n" }
    expect not has_turn(Exec.calls)
    expect finish_command() == CommandResult {} and read_file("a.txt") == "a\n# end\n"
  })
}

test "above any plugin's copy are only private folders, and then the real file's" with scenarios {
  with_file("a\n", () => {
    for other in ["proj/src/b.txt", "tools/note.txt", "/tmp/c.txt"] { write_file(other, "a\n") }
    (file, real) = each(
      ("a.txt", "/here/a.txt"),
      ("tools/../proj/src/b.txt", "/here/proj/src/b.txt"),
      ("/tmp/c.txt", "/tmp/c.txt"),
      ("./a.txt", "/here/proj/src/b.txt"),
    )

    if file == "./a.txt" {
      expect run_command(real, program: "relink") == CommandResult {}
    }

    setting = each("", "TURNS_DIR=/tmp/elsewhere ", "TURNS_DIR=tools/state ")
    folder = each("", "--cwd tools ", "--cwd /tmp ")
    argument = each("", " \{}", " {real}")
    expect run_command("{setting}{each("run", "join")} {folder}{file} -- climb{argument}")
      == CommandResult {}
    expect run_command("{setting}finish {file}") == CommandResult {}
    expect read_file(real) == real
  })
}

test "a plugin's leftovers that can't be removed spoil no later turn, round or save"
    with scenarios {
  // The plugin has one turn if the text has its footer already, and otherwise two.
  with_file(each("a\n# end\n", "a\n"), () => {
    expect run_command("run a.txt -- litter").exit_code == 0 and read_file("a.txt") == "a\n# end\n"
    expect run_command("run a.txt -- upper").exit_code == 0 and read_file("a.txt") == "A\n# END\n"
    expect run_command("save a.txt", input: "b\n").exit_code == 0 and read_file("a.txt") == "b\n"
  })
}
