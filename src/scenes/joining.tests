// `turns join` and `turns finish`: holding a round, and keeping and telling its ending.
import exec
import tasks
import server/scenarios {
  CommandResult, main_host, read_file, remove_file, run_command, start_command, wait, write_file,
}
import ../main { with_file }
import ../versions { Version }
import ./helpers {
  broken, canceled, ended, finish_command, has_turn, is_linked, is_store_empty, join_each,
}

test "joined plugins hold their round until the last one's 10 seconds have passed" with scenarios {
  with_file("b\na\n", () => {
    join_each(["a.txt -- upper"])
    wait(5s)
    join_each(["a.txt -- sort", "--gather 0s a.txt -- footer"])
    wait(9.5s)
    expect not has_turn(Exec.calls)
    wait(1.5s)
    expect read_file("a.txt") == "# END\nA\nB\n"
  })
}

test "a run ends the hold, and a later join doesn't begin it again" with scenarios {
  with_file("a\n", () => {
    if each(true, false) { join_each(["--gather 1h a.txt -- idle"]) }
    wrapper = start_command("run a.txt -- slow")
    wait(1s)
    join_each(["--gather 1h a.txt -- footer"])
    expect wrapper.wait_for_exit(8s) == 0 and read_file("a.txt") == "A\n# END\n"
  })
}

test "finish doesn't cut a run's gathering short, and a join after it holds nothing"
    with scenarios {
  with_file("a\n", () => {
    join_each(["a.txt -- upper"])
    wrapper = start_command("run --gather 3s a.txt -- idle")
    wait(500ms)
    finisher = start_command("finish a.txt")
    wait(2s)
    join_each(["--gather 1h a.txt -- footer"])
    expect not has_turn(Exec.calls)
    expect finisher.wait_for_exit(2s) == 0 and wrapper.wait_for_exit(1s) == 0
    expect read_file("a.txt") == "A\n# END\n"
  })
}

test "join refuses what run does, in the same words, and spoils no round" with scenarios {
  with_file("a\n", () => {
    join_each(["--gather 2s a.txt -- footer"])
    arguments =
      each("b.txt -- upper", ". -- upper", "--filter a.txt -- upper ./a.txt", "none/a.txt -- upper")
    refusal = run_command("join {arguments}")
    expect refusal.exit_code == 2 and refusal == run_command("run {arguments}")
    for wrong in ["a.txt", "--max-changes 0 a.txt -- upper", "--timeout 0s a.txt -- upper"] {
      expect run_command("join {wrong}").exit_code == 2
    }

    wait(3s)
    expect read_file("a.txt") == "a\n# end\n"
  })
}

test "finish gives hooks that were joined one by one what run gives those that fire together"
    with scenarios {
  with_file("b\na\n", () => {
    plugins: List<Text> = each(["upper", "sort", "footer"], ["upper", "lower"], ["grow"], ["wipe"])
    expected = tasks.map(plugins, plugin => run_command("run a.txt -- {plugin}"))[0]
    text = read_file("a.txt")

    write_file("a.txt", "b\na\n")
    for plugin in plugins {
      join_each(["--gather 1h a.txt -- {plugin}"])
      wait(1s)
    }

    expect run_command("finish ./a.txt") == expected and read_file("a.txt") == text
    expect is_store_empty() and finish_command() == CommandResult {}
  })
}

test "finish has nothing to tell of a round that nobody joined, and doesn't wait for it"
    with scenarios {
  with_file("a\n", () => {
    expect finish_command() == CommandResult {}
    expect run_command("finish b.txt")
      == CommandResult { exit_code: 2, stderr: "turns: \"b.txt\": no such file or folder\n" }

    wrapper = start_command("run --gather 5s a.txt -- broken")
    wait(1s)
    expect finish_command() == CommandResult {} and wrapper.exit_code() is none
    expect wrapper.wait_for_exit(5s) == 4 and finish_command() == CommandResult {}
  })
}

test "finish tells of a newer save or a removal that came while the round was held" with scenarios {
  with_file("a\n", () => {
    join_each(["a.txt -- upper"])
    match each("editor", "save", "remove") {
      "editor" => write_file("a.txt", "newer\n")
      "save" => expect run_command("save a.txt", input: "newer\n") == CommandResult {}
      else => remove_file("a.txt")
    }

    wait(each(0s, 1m))
    expect finish_command() == ended(3, canceled) and not has_turn(Exec.calls) and is_store_empty()
  })
}

test "finish tells of a link that took the file's place, wherever that leads" with scenarios {
  with_file("a\n", () => {
    join_each(["a.txt -- upper"])
    target = each("moved.txt", "/here/moved.txt", ".", "nowhere", "no/where", "a.txt", "a.txt/b")
    expect run_command(target, program: "relink") == CommandResult {}
    wait(each(0s, 1m))
    expect finish_command() == ended(3, canceled) and is_linked() and is_store_empty()
    expect finish_command().exit_code
      == if target.ends_with("moved.txt") or target == "." { 0 } else { 2 }
  })
}

test "only finish shows what a joined plugin printed, and only that of the turn that failed"
    with scenarios {
  with_file("a\n", () => {
    join_each(["a.txt -- chatty", "a.txt -- lint"])
    expect finish_command() == CommandResult {}

    // This time `lint` passes its first turn, and fails its second.
    join_each(["a.txt -- chatty", "a.txt -- lint"])
    failed = ended(4, "lint exited with code 7. Your saved text is kept.")
    expect run_command("run --name stamp a.txt -- footer") == failed
    expect finish_command()
      == CommandResult { ..failed, stderr: "lint read a\n# end\nand is done\n{failed.stderr}" }
  })
}

test "a joined wrapper that can't make its copy says why it left" with scenarios {
  with_file("a\n", () => {
    join_each(["a.txt -- upper"])
    write_file(".turns.copies-0-{Version.of("a.txt").hex().first_bytes(16)}", "in the way")

    told = finish_command()
    expect told.exit_code == 4 and read_file("a.txt") == "a\n"
    expect told.stderr.contains("upper left before the round was over (the plugin can't be given")
  })
}

test "a joined wrapper that finds a stored text damaged says why it left" with scenarios {
  with_file("a\n", () => {
    join_each(["a.txt -- upper"])
    main_host().edit_disk(disk => {
      for path in disk.files.keys() {
        if path.contains("/texts/") { disk.files[path] = [] }
      }
    })

    told = finish_command()
    expect told.exit_code == 4 and told.stderr.contains("upper left before the round was over (")
  })
}

test "an ending outlasts runs and saves, and is told once" with scenarios {
  with_file("a\n", () => {
    join_each(["a.txt -- broken"])
    wait(11s)
    expect run_command("run a.txt -- upper") == CommandResult {}
    expect run_command("save a.txt", input: "b\n") == CommandResult {}
    expect finish_command() == ended(4, broken) and is_store_empty()
    expect finish_command() == CommandResult {}
  })
}

test "stopping finish neither stops the round nor uses up its ending" with scenarios {
  with_file("a\n", () => {
    join_each(["--gather 1h a.txt -- slow"])
    finisher = start_command("finish a.txt")
    wait(1s)
    finisher.signal(each(:int, :hup, :kill))
    expect finisher.wait_for_exit(500ms) is not none
    join_each(["--gather 1h a.txt -- broken"])
    wait(3s)
    expect has_turn(Exec.calls) and Exec.calls.last()?.first() == "broken"
    expect finish_command() == ended(4, broken) and is_store_empty()
  })
}

test "a later join replaces an ending, whether it opens a round or enters a run's" with scenarios {
  with_file("a\n", () => {
    join_each(["--gather 0s a.txt -- broken"])
    wait(1s)
    if each(true, false) { _ = start_command("run --gather 2s a.txt -- idle") }
    wait(1s)
    join_each(["a.txt -- upper"])
    expect finish_command() == CommandResult {} and read_file("a.txt") == "A\n"
    expect finish_command() == CommandResult {} and is_store_empty()
  })
}

test "a join through a link that took the file's place replaces the older ending" with scenarios {
  with_file("a\n", () => {
    join_each(["a.txt -- broken"])
    expect run_command("moved.txt", program: "relink") == CommandResult {}
    wait(1s)
    join_each(["a.txt -- upper"])
    expect finish_command() == CommandResult {} and read_file("moved.txt") == "A\n"
    expect finish_command() == CommandResult {} and is_store_empty()
  })
}

test "every finish that's waiting tells its own round's ending, though a later join replaces it"
    with scenarios {
  with_file("a\n", () => {
    join_each(["a.txt -- slow"])
    finishers = List.filled_by(3, _ => start_command("finish a.txt"))
    wait(1s)
    write_file("a.txt", "b\n")
    join_each(["a.txt -- broken"])
    for finisher in finishers {
      expect finisher.wait_for_exit(3s) == 3 and finisher.stderr() == ended(3, canceled).stderr
    }

    expect finish_command() == ended(4, broken) and is_store_empty()
  })
}

test "a finish that's suspended while another tells the ending still tells the same one"
    with scenarios {
  with_file("a\n", () => {
    join_each(["a.txt -- slow", "a.txt -- lower"])
    first = start_command("finish a.txt")
    wait(1s)
    first.signal(:stop)
    second = finish_command()
    expect second.exit_code == 1 and second.stderr.contains("keep undoing each other")
    expect first.exit_code() is none

    first.signal(:cont)
    expect first.wait_for_exit(1s) == 1 and first.stderr() == second.stderr
    expect is_store_empty() and finish_command() == CommandResult {}
  })
}
