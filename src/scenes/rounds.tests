// How a round of `run`s is made up, and each way that it can end.
import sim
import tasks
import server/scenarios {
  CommandResult, count_files_containing, main_host, read_file, run_command, start_command, wait,
  write_file,
}
import ../main { with_file }
import ./helpers { ended, fire }

test "three plugins that fire together get a text that suits them all" with scenarios {
  with_file("b\na\n", () => {
    expect fire(["upper", "sort", "footer"]) == List.filled(3, CommandResult {})
    expect read_file("a.txt") == "# END\nA\nB\n"
  })
}

test "in whatever order the wrappers run, they publish the same text" with scenarios {
  with_file("a\n", () => {
    sim.set_max_delay(5ms)  // They have to arrive while the round gathers.
    results = simulate(
      only: [],
      () => tasks.map(
        ["upper", "footer"],
        plugin => run_command("run --gather 1s a.txt -- {plugin}"),
      ),
    )
    expect results == List.filled(2, CommandResult {}) and read_file("a.txt") == "A\n# END\n"
    expect count_files_containing("# END") == 1
  })
}

test "every wrapper reports a quarrel, and the saved text stays" with scenarios {
  with_file("a\n", () => {
    report = """
      upper and lower keep undoing each other. Your saved text is kept.

      upper changed:
      @@ -1,2 +1,2 @@
      -a
      -# end
      +A
      +# END

      lower changed:
      @@ -1,2 +1,2 @@
      -A
      -# END
      +a
      +# end
      """
    expect fire(["upper", "lower", "footer", "idle"]) == List.filled(4, ended(1, report))
    expect read_file("a.txt") == "a\n"
  })
}

test "a plugin that's never content ends the round" with scenarios {
  with_file("a\n", () => {
    expect run_command("run --max-changes 2 --name counter a.txt -- grow") == ended(
      5,
      "the text hadn't settled when counter used up its 2 changes. Your saved text is kept.",
    )
    expect read_file("a.txt") == "a\n"
  })
}

test "a plugin that fails ends the round for all" with scenarios {
  with_file("a\n", () => {
    failed = ended(4, "broken exited with code 7. Your saved text is kept.")
    expect fire(["upper", "broken"]) == [failed, failed] and read_file("a.txt") == "a\n"
  })
}

test "a plugin that takes too long ends the round for all" with scenarios {
  with_file("a\n", () => {
    results =
      tasks.map(["idle", "slow"], plugin => run_command("run --timeout 1s a.txt -- {plugin}"))
    expect results == List.filled(2, ended(4, "slow took longer than 1s. Your saved text is kept."))
    expect read_file("a.txt") == "a\n"
  })
}

test "a plugin that empties its copy ends the round for all" with scenarios {
  with_file("b\na\n", () => {
    failed = ended(4, "wipe emptied its copy. Your saved text is kept.")
    expect fire(["upper", "wipe"]) == [failed, failed] and read_file("a.txt") == "b\na\n"
  })
}

test "a plugin that leaves only white space ends the round for all" with scenarios {
  with_file("b\na\n", () => {
    failed = ended(4, "erase left the text blank. Your saved text is kept.")
    expect fire(["upper", "erase"]) == [failed, failed] and read_file("a.txt") == "b\na\n"
  })
}

test "a plugin may empty a text that's blank" with scenarios {
  with_file(each("", " \t\r\n"), () => {
    expect run_command("run a.txt -- wipe") == CommandResult {} and read_file("a.txt") == ""
  })
}

test "a plugin that arrives during a round enters it" with scenarios {
  with_file("a\n", () => {
    early = start_command("run a.txt -- slow")
    wait(3s)  // By now `slow` is in what would have been the last turn.
    expect run_command("run a.txt -- footer") == CommandResult {}
    expect early.wait_for_exit(1s) == 0 and read_file("a.txt") == "A\n# END\n"
  })
}

test "a plugin that arrives after the end has a round of its own" with scenarios {
  with_file("a\n", () => {
    for plugin in ["upper", "footer"] {
      expect run_command("run a.txt -- {plugin}") == CommandResult {}
    }

    expect read_file("a.txt") == "A\n# end\n"
  })
}

test "two files have separate rounds, even if they have one name" with scenarios {
  with_file("a\n", () => {
    other = each("b.txt", "sub/a.txt")
    write_file(other, "B\n")
    (upper, lower) =
      tasks.all(() => run_command("run a.txt -- upper"), () => run_command("run {other} -- lower"))
    expect upper == CommandResult {} and read_file("a.txt") == "A\n"
    expect lower == CommandResult {} and read_file(other) == "b\n"
  })
}

test "each user's wrappers meet in a folder of their own" with scenarios {
  with_file("a\n", () => {
    expect run_command("run a.txt -- idle") == CommandResult {}
    expect main_host().edit_disk(disk => disk.is_folder("/tmp/turns-{disk.user}"))
  })
}
