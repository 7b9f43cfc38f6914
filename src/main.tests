// These tests run several wrappers, and their plugins, as processes on one simulated machine.
import exec
import sim
import tasks
import server/scenarios {
  CommandResult, check_all_or_nothing, check_concurrent, count_files_containing, main_host,
  read_file, read_file_bytes, remove_file, run_command, start_command, wait, write_file,
}
import ./versions { Version }
import ./scenes/helpers {
  at_each_file_operation, broken, canceled, ended, finish_command, fire, has_turn, is_linked,
  is_nothing_beside_file, is_store_empty, join_each, texts_named,
}
import ./scenes/programs

fn with_file(text: Str, scene: fn()) {
  scenarios.run(
    main,
    autostart: false,
    files: [("a.txt", text.bytes)],
    other_programs: name => if name == "/proc/self/exe" {
      main()
    } else {
      programs.run_program(name)
    },
    scene,
  )
}

test "three plugins that fire together get a text that suits them all" with scenarios {
  with_file("b\na\n", () => {
    expect fire(["upper", "sort", "footer"]) == List.filled(3, CommandResult {})
    expect read_file("a.txt") == "# END\nA\nB\n"
  })
}

test "every wrapper reports a quarrel, and the saved text stays" with scenarios {
  with_file("a\n", () => {
    report = """
      upper and lower keep undoing each other. Your saved text is kept.

      upper changed:
      @@ -1,2 +1,2 @@
      -a
      -# end
      +A
      +# END

      lower changed:
      @@ -1,2 +1,2 @@
      -A
      -# END
      +a
      +# end
      """
    expect fire(["upper", "lower", "footer", "idle"]) == List.filled(4, ended(1, report))
    expect read_file("a.txt") == "a\n"
  })
}

test "a plugin that fails ends the round for all" with scenarios {
  with_file("a\n", () => {
    failed = ended(4, "broken exited with code 7. Your saved text is kept.")
    expect fire(["upper", "broken"]) == [failed, failed] and read_file("a.txt") == "a\n"
  })
}

test "a plugin that empties its copy ends the round for all" with scenarios {
  with_file("b\na\n", () => {
    failed = ended(4, "wipe emptied its copy. Your saved text is kept.")
    expect fire(["upper", "wipe"]) == [failed, failed] and read_file("a.txt") == "b\na\n"
  })
}

test "a plugin that leaves only white space ends the round for all" with scenarios {
  with_file("b\na\n", () => {
    failed = ended(4, "erase left the text blank. Your saved text is kept.")
    expect fire(["upper", "erase"]) == [failed, failed] and read_file("a.txt") == "b\na\n"
  })
}

test "a plugin may empty a text that's blank" with scenarios {
  with_file(each("", " \t\r\n"), () => {
    expect run_command("run a.txt -- wipe") == CommandResult {} and read_file("a.txt") == ""
  })
}

test "a plugin edits only its copy, however its command spells the file" with scenarios {
  with_file("a\n", () => {
    spelling = each("./a.txt", "/here/a.txt", "--file=a.txt")
    expect run_command("run --name broken a.txt -- broken {spelling}")
      == ended(4, "broken exited with code 7. Your saved text is kept.")
    expect read_file("a.txt") == "a\n"
    expect run_command("run a.txt -- upper {spelling}") == CommandResult {}
    expect read_file("a.txt") == "A\n"
  })
}

test "\{} after an option's = is the copy" with scenarios {
  with_file("a\n", () => {
    expect run_command("run a.txt -- upper --file=\{}") == CommandResult {}
    expect read_file("a.txt") == "A\n" and read_file("\{}") is none
  })
}

test "a filter or a command with \{} is refused if it names the file, and spoils no round"
    with scenarios {
  with_file("a\n", () => {
    other = start_command("run --gather 1s a.txt -- footer")
    wait(100ms)
    word = each("a.txt", "./a.txt", "--file=/here/a.txt")
    command = each("--filter a.txt -- upper {word}", "a.txt -- upper {word} \{}")
    advice = "Write \{} for the text, or \{file} for just the name."
    expect run_command("run {command}") == CommandResult {
      exit_code: 2,
      stderr: "turns: the argument \"{word}\" leads to the file itself. {advice}\n",
    }

    expect Exec.calls.is_empty()
    expect other.wait_for_exit(5s) == 0 and read_file("a.txt") == "a\n# end\n"
  })
}

test "a plugin that's never content ends the round" with scenarios {
  with_file("a\n", () => {
    expect run_command("run --max-changes 2 --name counter a.txt -- grow") == ended(
      5,
      "the text hadn't settled when counter used up its 2 changes. Your saved text is kept.",
    )
    expect read_file("a.txt") == "a\n"
  })
}

test "a plugin that takes too long ends the round for all" with scenarios {
  with_file("a\n", () => {
    results =
      tasks.map(["idle", "slow"], plugin => run_command("run --timeout 1s a.txt -- {plugin}"))
    expect results == List.filled(2, ended(4, "slow took longer than 1s. Your saved text is kept."))
    expect read_file("a.txt") == "a\n"
  })
}

test "mistakes in the command line" with scenarios {
  with_file("a\n", () => {
    expect run_command("run b.txt -- upper")
      == CommandResult { exit_code: 2, stderr: "turns: \"/here/b.txt\": no such file or folder\n" }
    for arguments in [
      "run a.txt",
      "run . -- upper",
      "run --max-changes 0 a.txt -- upper",
      "run --timeout 0s a.txt -- upper",
    ] {
      expect run_command(arguments).exit_code == 2
    }
  })
}

const refused_for_dashes = CommandResult {
  exit_code: 2,
  stderr: "turns: run and join need one FILE, then --, then the plugin's command (see --help)\n",
}

test "a second file isn't run, nor is any command that lacks its --" with scenarios {
  with_file("a\n", () => {
    command = each("run", "join")
    words = each(
      "a.txt ./clean.sh -- upper",
      "a.txt b.txt -i -- upper",
      "a.txt upper",
      "a.txt upper --name x --filter",
      "a.txt sed -i s/a/b/",
      "a.txt sort -h",
      "-- a.txt upper",
    )

    expect run_command("{command} {words}") == refused_for_dashes
    expect Exec.calls.is_empty() and read_file("a.txt") == "a\n"
  })
}

test "of every short command line, only what follows the first -- is ever run" with scenarios {
  set_time_limit(120s)
  with_file("a\n", () => {
    command = each("run", "join")
    var words = List<Text>()
    for _ in 0..each(0..=5) { words.push(each("a.txt", "idle", "--", "--gather=0s")) }

    dashes = words.find("--") else words.size
    files = words[..dashes].filter(word => word != "--gather=0s")
    plugin = words.slice(dashes + 1, words.size) else []
    ended = run_command("{command} {words.join(" ")}")
    if files.size != 1 or plugin.is_empty() {
      expect ended == refused_for_dashes and Exec.calls.is_empty() and is_store_empty()
    } else if files[0] == "a.txt" {
      _ = finish_command()
      turns = Exec.calls.filter(call => call[0] != "/proc/self/exe")
      expect turns.size == 1

      // The copy takes the place of an argument that names the file, or else comes last.
      given = turns[0].map(word => if word.ends_with("/a.txt") { "a.txt" } else { copy word })
      expect given == if plugin[1..].has("a.txt") { copy plugin } else { plugin + ["a.txt"] }
    } else {
      expect ended.exit_code == 2 and not has_turn(Exec.calls)
    }
  })
}

test "the help shows the --" with scenarios {
  with_file("a\n", () => {
    command = each("run", "join")
    expect run_command("--help").stdout.contains("  {command} FILE -- COMMAND... ")
    help = run_command(each("{command} --help", "{command} a.txt -h", "help {command}"))
    expect help.exit_code == 0
    expect help.stdout.starts_with("usage: turns {command} [options] FILE -- COMMAND...\n")
  })
}

test "the help lines up its commands" with scenarios {
  with_file("a\n", () => {
    help = run_command("--help")
    expect help.exit_code == 0 and help.stdout == """
      usage: turns COMMAND
      Lets the plugins that fire on one save rewrite the file in turn, until all are content.
        run FILE -- COMMAND...   take part in FILE's round, with this plugin
        join FILE -- COMMAND...  enter a plugin in FILE's round, and exit
        finish FILE              let the joined plugins start, and tell how their round ends
        save FILE                save standard input as FILE, and cancel its round
        -h, --help

      """
  })
}

test "the help of run and join lines up their options" with scenarios {
  with_file("a\n", () => {
    expect run_command("{each("run", "join")} --help").stdout.ends_with("""

        --name NAME      what reports call the plugin, in place of its command
        --filter         the plugin reads standard input and prints the new text
        --cwd DIR        the folder that the plugin runs in
        --gather TIME    how long to wait for other plugins (200ms, or for join 10s)
        --timeout TIME   how long each of the plugin's turns may take (30s by default)
        --max-changes N  how often the plugin may change the text in one round (20 by default)
        -h, --help

      """)
  })
}

test "the help says what each command does" with scenarios {
  with_file("a\n", () => {
    help = run_command("--help").stdout
    expect help.contains("take part in FILE's round") and help.contains("save standard input")
  })
}

test "save writes a file that has no round, or doesn't exist" with scenarios {
  with_file("a\n", () => {
    for file in ["a.txt", "b.txt"] {
      expect run_command("save {file}", input: "new\n") == CommandResult {}
      expect read_file(file) == "new\n"
    }
  })
}

test "a save keeps every byte" (text: List<u8>) with scenarios {
  with_file("a\n", () => {
    expect run_command("save a.txt", input: text) == CommandResult {}
    expect read_file_bytes("a.txt") == text
  })
}

test "each user's wrappers meet in a folder of their own" with scenarios {
  with_file("a\n", () => {
    expect run_command("run a.txt -- idle") == CommandResult {}
    expect main_host().edit_disk(disk => disk.is_folder("/tmp/turns-{disk.user}"))
  })
}

test "a newer save cancels the round at once, even if it has the same text" with scenarios {
  with_file("a\n", () => {
    older = ["slow", "sort"].map(plugin => start_command("run a.txt -- {plugin}"))
    wait(1s)
    newer = each("newer\n", "a\n")
    expect run_command("save a.txt", input: newer) == CommandResult {}
    for wrapper in older {
      expect wrapper.wait_for_exit(500ms) == 3
      expect wrapper.stderr() == "turns: a.txt: a newer save canceled this round.\n"
    }

    expect read_file("a.txt") == newer
  })
}

test "the plugins of an editor's newer save get a round of their own" with scenarios {
  with_file("a\n", () => {
    older = start_command("run a.txt -- slow")
    wait(1s)
    write_file("a.txt", "z\ny\n")
    expect fire(["sort", "footer"]) == List.filled(2, CommandResult {})
    expect older.wait_for_exit(1s) == 3 and read_file("a.txt") == "# end\ny\nz\n"
  })
}

test "a newer save isn't lost, before whichever file operation it comes" with scenarios {
  set_time_limit(120s)
  with_file("a\n", () => {
    is_through_wrapper = each(true, false)
    (wrapper, saved) = at_each_file_operation(
      () => run_command("run --gather 0s a.txt -- upper"),
      _ => if is_through_wrapper {
        expect run_command("save a.txt", input: "newer\n") == CommandResult {}
      } else {
        write_file("a.txt", "newer\n")
      },
    )
    if saved is none { return }

    // The save came before the round, during it, or after it.
    expect (wrapper.exit_code, read_file("a.txt")) is (0, some("NEWER\n"))
      | (3, some("newer\n"))
      | (0, some("newer\n"))
  })
}

test "a removed file isn't brought back, before whichever file operation it goes" with scenarios {
  set_time_limit(120s)
  with_file("a\n", () => {
    (wrapper, removed) = at_each_file_operation(
      () => run_command("run --gather 0s a.txt -- upper"),
      _ => remove_file("a.txt"),
    )
    if removed is none { return }

    // It went before the round, during it, or after it.
    if Exec.calls.is_empty() and wrapper.exit_code == 2 {
      expect wrapper.stderr.ends_with("a.txt\": no such file or folder\n")
    } else {
      expect wrapper == ended(3, "a newer save canceled this round.") or wrapper == CommandResult {}
    }

    expect read_file("a.txt") is none and count_files_containing("A\n") == 0
  })
}

test "a link that takes the file's place cancels the round, changed or not" with scenarios {
  saved = each("a\n", "A\n")
  with_file(saved, () => {
    wrapper = start_command("run a.txt -- slow")
    wait(1s)
    expect run_command("moved.txt", program: "relink") == CommandResult {}
    expect wrapper.wait_for_exit(500ms) == 3
    expect wrapper.stderr() == "turns: a.txt: a newer save canceled this round.\n"
    expect is_linked() and read_file("moved.txt") == saved
  })
}

test "a link isn't replaced, before whichever file operation it comes" with scenarios {
  set_time_limit(120s)
  with_file("a\n", () => {
    (wrapper, relinked_at) = at_each_file_operation(
      () => run_command("run --gather 0s a.txt -- upper"),
      operation => {
        _ = run_command("moved.txt", program: "relink")
        operation
      },
    )
    if relinked_at is none { return }

    if relinked_at == 2 {
      // There's no round yet. resolve_link refuses a link that appears between its first two looks.
      expect wrapper
        == CommandResult { exit_code: 2, stderr: "turns: \"a.txt\": access is denied\n" }
      expect read_file("moved.txt") == "a\n"
    } else {
      // It came during the round, or else before or after it.
      expect (wrapper.exit_code, read_file("moved.txt")) is (3, some("a\n")) | (0, some("A\n"))
    }

    expect is_linked()
    expect texts_named(".turns-").is_empty() and texts_named("turns-saved-").is_empty()
  })
}

test "a link to a folder or to nothing cancels the round too, whenever it comes" with scenarios {
  set_time_limit(120s)
  with_file("a\n", () => {
    wrapper = start_command("run a.txt -- upper")
    wait(150ms)  // It has joined.
    (exit_code, relinked) = at_each_file_operation(
      () => wrapper.wait_for_exit(20s),
      _ => run_command(each(".", "nowhere"), program: "relink"),
    )
    if relinked is none { return }

    expect (exit_code, read_file("moved.txt")) is (some(3), some("a\n")) | (some(0), some("A\n"))
    expect is_linked() and texts_named(".turns-").is_empty()
  })
}

test "a plugin that arrives during a round joins it" with scenarios {
  with_file("a\n", () => {
    early = start_command("run a.txt -- slow")
    wait(3s)  // By now `slow` is in what would have been the last turn.
    expect run_command("run a.txt -- footer") == CommandResult {}
    expect early.wait_for_exit(1s) == 0 and read_file("a.txt") == "A\n# END\n"
  })
}

test "a plugin that arrives after the end has a round of its own" with scenarios {
  with_file("a\n", () => {
    for plugin in ["upper", "footer"] {
      expect run_command("run a.txt -- {plugin}") == CommandResult {}
    }

    expect read_file("a.txt") == "A\n# end\n"
  })
}

test "two files have separate rounds, even if they have one name" with scenarios {
  with_file("a\n", () => {
    other = each("b.txt", "sub/a.txt")
    write_file(other, "B\n")
    (upper, lower) =
      tasks.all(() => run_command("run a.txt -- upper"), () => run_command("run {other} -- lower"))
    expect upper == CommandResult {} and read_file("a.txt") == "A\n"
    expect lower == CommandResult {} and read_file(other) == "b\n"
  })
}

test "in whatever order the wrappers run, they publish the same text" with scenarios {
  with_file("a\n", () => {
    sim.set_max_delay(5ms)  // They have to arrive while the round gathers.
    results = simulate(
      only: [],
      () => tasks.map(
        ["upper", "footer"],
        plugin => run_command("run --gather 1s a.txt -- {plugin}"),
      ),
    )
    expect results == List.filled(2, CommandResult {}) and read_file("a.txt") == "A\n# END\n"
    expect count_files_containing("# END") == 1
  })
}

test "wherever one wrapper is killed, the other tells the truth about the file" with scenarios {
  set_time_limit(120s)
  with_file("a\n", () => {
    survivor = start_command("run a.txt -- idle")
    victim = start_command("run a.txt -- upper")
    wait(150ms)  // Both have joined.
    (exit_code, _) = at_each_file_operation(
      () => survivor.wait_for_exit(10s),
      _ => victim.signal(:kill),
      bound: 1500,
    )
    expect (exit_code, read_file("a.txt")) is (some(0), some("A\n")) | (some(4), some("a\n"))
  })
}

test "wherever a wrapper is told to stop, it leaves a whole file and no other text" with scenarios {
  set_time_limit(120s)
  with_file("a\n", () => {
    wrapper = start_command("run --gather 0s a.txt -- upper")
    (exit_code, _) =
      at_each_file_operation(() => wrapper.wait_for_exit(20s), _ => wrapper.signal(:term))
    expect exit_code is not none and is_nothing_beside_file()
    expect (read_file("a.txt"), count_files_containing("A\n")) is (some("a\n"), 0)
      | (some("A\n"), 1)
  })
}

// Whether `plugin` had the first two turns of some round. A copy's path has its round's id, and
// then a dash and the seat.
fn began_alone(turns: [List<Text>], plugin: Str) -> Bool {
  turns
    .group_by(turn => copy turn[1].cut_last('-').0)
    .any((_, round) => round.size >= 2 and round[0][0] == plugin and round[1][0] == plugin)
}

test "whatever fails, the file is the saved text or the agreed one, and the next round works"
    with scenarios {
  set_time_limit(120s)
  with_file("a\n", () => {
    results = simulate(() => fire(["upper", "footer"]))
    (upper_code, footer_code) = (results[0].exit_code, results[1].exit_code)

    // A wrapper that fails or stalls before it joins isn't in the round. The other plugin then has
    // a round's first two turns, which never happens in one that they share.
    first_turns = Exec.calls.first_items(2).map(call => copy call[0])
    match read_file("a.txt") {
      some("a\n") => expect upper_code != 0 and footer_code != 0
      some("a\n# end\n") => expect began_alone(Exec.calls, "footer") and upper_code != 0
      some("A\n") => expect began_alone(Exec.calls, "upper") and footer_code != 0
      some("A\n# end\n") => expect first_turns == ["upper", "upper"]
      text => expect text == "A\n# END\n"
    }

    // After a power cut, a draft may no longer match its round. It's then kept, and reported once.
    next = fire(["upper", "footer"])
    var notice = ""
    if (upper_code, footer_code) == (137, 137) and texts_named("turns-saved-") is [kept] {
      name = "/here/turns-saved-{Version.of(kept).hex().first_bytes(16)}"
      notice = "turns: publishing was cut short, and what may be a newer save is kept as {name}\n"
    }

    (quiet, telling) = (CommandResult {}, CommandResult { stderr: notice })
    expect next == [telling, quiet] or next == [quiet, telling]
    expect read_file("a.txt") == "A\n# END\n"
  })
}

test "a round or a save happens completely or not at all" with scenarios {
  set_time_limit(120s)
  with_file(
    "a\n",
    () => check_all_or_nothing(
      each("run --gather 0s a.txt -- upper", "save a.txt"),
      input: "newer\n",
    ),
  )
}

test "two saves at once act as if one came after the other" with scenarios {
  with_file(
    "a\n",
    () => check_concurrent("save a.txt", "save a.txt", first_input: "b\n", second_input: "c\n"),
  )
}

test "a plugin's leftovers that can't be removed spoil no later turn, round or save"
    with scenarios {
  // The plugin has one turn if the text has its footer already, and otherwise two.
  with_file(each("a\n# end\n", "a\n"), () => {
    expect run_command("run a.txt -- litter").exit_code == 0 and read_file("a.txt") == "a\n# end\n"
    expect run_command("run a.txt -- upper").exit_code == 0 and read_file("a.txt") == "A\n# END\n"
    expect run_command("save a.txt", input: "b\n").exit_code == 0 and read_file("a.txt") == "b\n"
  })
}

// Wrappers that meet in different folders, as those of two users do, share no lock. To each round,
// the other's result is just a newer save.
fn run_apart(plugin: Str) -> CommandResult {
  run_command("TURNS_DIR=/tmp/{plugin} run --gather 0s a.txt -- {plugin}")
}

test "of two rounds that share no lock, one publishes and the other is canceled" with scenarios {
  with_file("a\n", () => {
    (upper, footer) = tasks.all(() => run_apart("upper"), () => run_apart("footer"))
    expect (upper.exit_code, footer.exit_code, read_file("a.txt")) is (0, 3, some("A\n"))
      | (3, 0, some("a\n# end\n"))
  })
}

test "a round that shares no lock does no harm, before whichever file operation it comes"
    with scenarios {
  set_time_limit(120s)
  with_file("a\n", () => {
    (upper, other) =
      at_each_file_operation(() => run_apart("upper"), _ => run_apart("footer"), pause: 5s)
    footer = other else return

    // It came before the round, during it, or after it.
    expect footer == CommandResult {}
    expect (upper.exit_code, read_file("a.txt")) is (0, some("A\n# END\n"))
      | (3, some("a\n# end\n"))
      | (0, some("A\n# end\n"))
  })
}

test "an editor's save during publishing isn't lost, wherever the disk then fails" with scenarios {
  set_time_limit(120s)
  with_file("a\n", () => {
    (_, is_saved) = at_each_file_operation(
      () => run_command("run --gather 0s a.txt -- upper"),
      _ => {
        if texts_named(".turns-").is_empty() { return false }
        write_file("a.txt", "newer\n")

        // Either one call fails, or all from there on do, which leaves what a kill would.
        failures: List<Int> = [each(0..30)] + List.filled(each(0, 1000), 0)
        main_host().edit_disk(disk => { disk.failing_calls = failures })
        true
      },
    )
    if is_saved != true { return }

    main_host().edit_disk(disk => { disk.failing_calls = [] })
    expect run_command("run --gather 0s a.txt -- idle").exit_code == 0
    expect read_file("a.txt") == "newer\n" or texts_named("turns-saved-").has(copy "newer\n".bytes)
    expect texts_named(".turns-").is_empty()
  })
}

test "wherever a wrapper is killed, the next save's round leaves nothing beside the file"
    with scenarios {
  set_time_limit(120s)
  with_file("a\n", () => {
    wrapper = start_command("run --gather 0s a.txt -- upper")
    _ = at_each_file_operation(() => wrapper.wait_for_exit(20s), _ => wrapper.signal(:kill))

    write_file("a.txt", "b\n")
    expect run_command("run --gather 0s a.txt -- upper") == CommandResult {}
    expect read_file("a.txt") == "B\n"
    expect texts_named(".turns-").is_empty() and texts_named("turns-saved-").is_empty()
  })
}

test "joined plugins hold their round until the last one's 10 seconds have passed" with scenarios {
  with_file("b\na\n", () => {
    join_each(["a.txt -- upper"])
    wait(5s)
    join_each(["a.txt -- sort", "--gather 0s a.txt -- footer"])
    wait(9.5s)
    expect not has_turn(Exec.calls)
    wait(1.5s)
    expect read_file("a.txt") == "# END\nA\nB\n"
  })
}

test "a run ends the hold, and a later join doesn't begin it again" with scenarios {
  with_file("a\n", () => {
    if each(true, false) { join_each(["--gather 1h a.txt -- idle"]) }
    wrapper = start_command("run a.txt -- slow")
    wait(1s)
    join_each(["--gather 1h a.txt -- footer"])
    expect wrapper.wait_for_exit(8s) == 0 and read_file("a.txt") == "A\n# END\n"
  })
}

test "join refuses what run does, in the same words, and spoils no round" with scenarios {
  with_file("a\n", () => {
    join_each(["--gather 2s a.txt -- footer"])
    arguments =
      each("b.txt -- upper", ". -- upper", "--filter a.txt -- upper ./a.txt", "none/a.txt -- upper")
    refusal = run_command("join {arguments}")
    expect refusal.exit_code == 2 and refusal == run_command("run {arguments}")
    for wrong in ["a.txt", "--max-changes 0 a.txt -- upper", "--timeout 0s a.txt -- upper"] {
      expect run_command("join {wrong}").exit_code == 2
    }

    wait(3s)
    expect read_file("a.txt") == "a\n# end\n"
  })
}

test "finish gives hooks that were joined one by one what run gives those that fire together"
    with scenarios {
  with_file("b\na\n", () => {
    plugins: List<Text> = each(["upper", "sort", "footer"], ["upper", "lower"], ["grow"], ["wipe"])
    expected = tasks.map(plugins, plugin => run_command("run a.txt -- {plugin}"))[0]
    text = read_file("a.txt")

    write_file("a.txt", "b\na\n")
    for plugin in plugins {
      join_each(["--gather 1h a.txt -- {plugin}"])
      wait(1s)
    }

    expect run_command("finish ./a.txt") == expected and read_file("a.txt") == text
    expect is_store_empty() and finish_command() == CommandResult {}
  })
}

test "finish has nothing to tell of a round that nobody joined, and doesn't wait for it"
    with scenarios {
  with_file("a\n", () => {
    expect finish_command() == CommandResult {}
    expect run_command("finish b.txt")
      == CommandResult { exit_code: 2, stderr: "turns: \"b.txt\": no such file or folder\n" }

    wrapper = start_command("run --gather 5s a.txt -- broken")
    wait(1s)
    expect finish_command() == CommandResult {} and wrapper.exit_code() is none
    expect wrapper.wait_for_exit(5s) == 4 and finish_command() == CommandResult {}
  })
}

test "finish doesn't cut a run's gathering short, and a join after it holds nothing"
    with scenarios {
  with_file("a\n", () => {
    join_each(["a.txt -- upper"])
    wrapper = start_command("run --gather 3s a.txt -- idle")
    wait(500ms)
    finisher = start_command("finish a.txt")
    wait(2s)
    join_each(["--gather 1h a.txt -- footer"])
    expect not has_turn(Exec.calls)
    expect finisher.wait_for_exit(2s) == 0 and wrapper.wait_for_exit(1s) == 0
    expect read_file("a.txt") == "A\n# END\n"
  })
}

test "stopping finish neither stops the round nor uses up its ending" with scenarios {
  with_file("a\n", () => {
    join_each(["--gather 1h a.txt -- slow"])
    finisher = start_command("finish a.txt")
    wait(1s)
    finisher.signal(each(:int, :hup, :kill))
    expect finisher.wait_for_exit(500ms) is not none
    join_each(["--gather 1h a.txt -- broken"])
    wait(3s)
    expect has_turn(Exec.calls) and Exec.calls.last()?.first() == "broken"
    expect finish_command() == ended(4, broken) and is_store_empty()
  })
}

test "an ending outlasts runs and saves, and is told once" with scenarios {
  with_file("a\n", () => {
    join_each(["a.txt -- broken"])
    wait(11s)
    expect run_command("run a.txt -- upper") == CommandResult {}
    expect run_command("save a.txt", input: "b\n") == CommandResult {}
    expect finish_command() == ended(4, broken) and is_store_empty()
    expect finish_command() == CommandResult {}
  })
}

test "a later join replaces an ending, whether it opens a round or enters a run's" with scenarios {
  with_file("a\n", () => {
    join_each(["--gather 0s a.txt -- broken"])
    wait(1s)
    if each(true, false) { _ = start_command("run --gather 2s a.txt -- idle") }
    wait(1s)
    join_each(["a.txt -- upper"])
    expect finish_command() == CommandResult {} and read_file("a.txt") == "A\n"
    expect finish_command() == CommandResult {} and is_store_empty()
  })
}

test "finish tells of a newer save or a removal that came while the round was held" with scenarios {
  with_file("a\n", () => {
    join_each(["a.txt -- upper"])
    match each("editor", "save", "remove") {
      "editor" => write_file("a.txt", "newer\n")
      "save" => expect run_command("save a.txt", input: "newer\n") == CommandResult {}
      else => remove_file("a.txt")
    }

    wait(each(0s, 1m))
    expect finish_command() == ended(3, canceled) and not has_turn(Exec.calls) and is_store_empty()
  })
}

test "every finish that's waiting tells its own round's ending, though a later join replaces it"
    with scenarios {
  with_file("a\n", () => {
    join_each(["a.txt -- slow"])
    finishers = List.filled_by(3, _ => start_command("finish a.txt"))
    wait(1s)
    write_file("a.txt", "b\n")
    join_each(["a.txt -- broken"])
    for finisher in finishers {
      expect finisher.wait_for_exit(3s) == 3 and finisher.stderr() == ended(3, canceled).stderr
    }

    expect finish_command() == ended(4, broken) and is_store_empty()
  })
}

test "a finish that's suspended while another tells the ending still tells the same one"
    with scenarios {
  with_file("a\n", () => {
    join_each(["a.txt -- slow", "a.txt -- lower"])
    first = start_command("finish a.txt")
    wait(1s)
    first.signal(:stop)
    second = finish_command()
    expect second.exit_code == 1 and second.stderr.contains("keep undoing each other")
    expect first.exit_code() is none

    first.signal(:cont)
    expect first.wait_for_exit(1s) == 1 and first.stderr() == second.stderr
    expect is_store_empty() and finish_command() == CommandResult {}
  })
}

test "wherever a joined round's processes are killed, finish tells the truth about the file"
    with scenarios {
  set_time_limit(120s)
  with_file("a\n", () => {
    join_each(["--gather 1s a.txt -- upper"])
    wait(950ms)
    _ = at_each_file_operation(() => wait(3s), _ => main_host().kill())

    text = read_file("a.txt")
    if each(true, false) {
      expect run_command("save a.txt", input: "b\n") == CommandResult {}
    }

    expect finish_command()
      == if text == "A\n" {
        CommandResult {}
      } else {
        ended(4, "upper left before the round was over. Your saved text is kept.")
      }

    expect is_store_empty() and texts_named(".turns-").is_empty()
  })
}

test "wherever a join is killed, the earlier ending is kept until the new round is there"
    with scenarios {
  set_time_limit(120s)
  with_file("a\n", () => {
    join_each(["--gather 0s a.txt -- broken"])
    wait(1s)
    hook = start_command("join a.txt -- upper")
    (exit_code, killed) =
      at_each_file_operation(() => hook.wait_for_exit(5s), _ => main_host().kill(), bound: 200)
    if killed is none { expect exit_code == 0 }

    main_host().kill()
    told = finish_command()
    expect told == ended(4, "upper left before the round was over. Your saved text is kept.")
      or (told == ended(4, broken) and exit_code != 0)
  })
}

test "wherever finish is killed, it has told the ending or the next one does" with scenarios {
  set_time_limit(120s)
  with_file("a\n", () => {
    join_each(["--gather 0s a.txt -- broken"])
    wait(1s)
    first = start_command("finish a.txt")
    _ = at_each_file_operation(
      () => first.wait_for_exit(5s),
      _ => first.signal(each(:kill, :term)),
      bound: 200,
    )

    second = finish_command()
    expect second == ended(4, broken)
      or (second == CommandResult {} and first.stderr().starts_with(ended(4, broken).stderr))
  })
}

test "whatever fails, finish tells no success unless the joined plugin's text is in the file"
    with scenarios {
  set_time_limit(120s)
  with_file("a\n", () => {
    (hook, told) = simulate(except: [:power_loss], () => {
      entered = run_command("join a.txt -- upper")
      (entered, finish_command())
    })

    expect read_file("a.txt") is some("a\n" | "A\n")
    if hook.exit_code == 0 and told.exit_code == 0 { expect read_file("a.txt") == "A\n" }
    if told.exit_code == 4 { expect read_file("a.txt") == "a\n" }

    write_file("a.txt", "b\n")
    join_each(["a.txt -- upper", "a.txt -- footer"])
    expect finish_command() == CommandResult {} and read_file("a.txt") == "B\n# END\n"
  })
}

test "a joined wrapper that can't make its copy says why it left" with scenarios {
  with_file("a\n", () => {
    join_each(["a.txt -- upper"])
    write_file(".turns.copies-0-{Version.of("a.txt").hex().first_bytes(16)}", "in the way")

    told = finish_command()
    expect told.exit_code == 4 and read_file("a.txt") == "a\n"
    expect told.stderr.contains("upper left before the round was over (the plugin can't be given")
  })
}

test "a joined wrapper that finds a stored text damaged says why it left" with scenarios {
  with_file("a\n", () => {
    join_each(["a.txt -- upper"])
    main_host().edit_disk(disk => {
      for path in disk.files.keys() {
        if path.contains("/texts/") { disk.files[path] = [] }
      }
    })

    told = finish_command()
    expect told.exit_code == 4 and told.stderr.contains("upper left before the round was over (")
  })
}

test "only finish shows what a joined plugin printed, and only that of the turn that failed"
    with scenarios {
  with_file("a\n", () => {
    join_each(["a.txt -- chatty", "a.txt -- lint"])
    expect finish_command() == CommandResult {}

    // This time `lint` passes its first turn, and fails its second.
    join_each(["a.txt -- chatty", "a.txt -- lint"])
    failed = ended(4, "lint exited with code 7. Your saved text is kept.")
    expect run_command("run --name stamp a.txt -- footer") == failed
    expect finish_command()
      == CommandResult { ..failed, stderr: "lint read a\n# end\nand is done\n{failed.stderr}" }
  })
}

test "finish tells of a link that took the file's place, wherever that leads" with scenarios {
  with_file("a\n", () => {
    join_each(["a.txt -- upper"])
    target = each("moved.txt", "/here/moved.txt", ".", "nowhere", "no/where", "a.txt", "a.txt/b")
    expect run_command(target, program: "relink") == CommandResult {}
    wait(each(0s, 1m))
    expect finish_command() == ended(3, canceled) and is_linked() and is_store_empty()
    expect finish_command().exit_code
      == if target.ends_with("moved.txt") or target == "." { 0 } else { 2 }
  })
}

test "a join through a link that took the file's place replaces the older ending" with scenarios {
  with_file("a\n", () => {
    join_each(["a.txt -- broken"])
    expect run_command("moved.txt", program: "relink") == CommandResult {}
    wait(1s)
    join_each(["a.txt -- upper"])
    expect finish_command() == CommandResult {} and read_file("moved.txt") == "A\n"
    expect finish_command() == CommandResult {} and is_store_empty()
  })
}

test "the plugins of one round each keep their own folder, and the round keeps its file"
    with scenarios {
  with_file("b\na\n", () => {
    for decoy in ["one/a.txt", "two/a.txt"] { write_file(decoy, "decoy\n") }
    hooks: List<Text> = [
      "--cwd one a.txt -- upper",
      "--cwd /here/two a.txt -- footer",
      "a.txt -- sort",
    ]
    if each(true, false) {
      expect tasks.map(hooks, hook => run_command("run {hook}")) == List.filled(3, CommandResult {})
    } else {
      for hook in hooks { join_each([hook]) }
      expect finish_command() == CommandResult {}
    }

    expect read_file("a.txt") == "# END\nA\nB\n" and count_files_containing("decoy\n") == 2
    for at, call in Exec.calls {
      expect Exec.start_settings[at].folder?.display() == match call[0] {
        "upper" => some("/here/one")
        "footer" => some("/here/two")
        else => none
      }
    }
  })
}

test "with --cwd, \{file} has the wrapper's folder in front, and is otherwise as it was typed"
    with scenarios {
  with_file("a\n", () => {
    write_file("sub/a.txt", "decoy\n")
    (typed, label) = each(
      ("a.txt", "/here/a.txt"),
      ("./sub/../a.txt", "/here/./sub/../a.txt"),
      ("/here//a.txt", "/here//a.txt"),
    )

    expect run_command("run --cwd sub {typed} -- idle \{} \{file} --as=\{file}") == CommandResult {}
    expect Exec.calls[0][2..] == [copy label, "--as={label}"]
  })
}

test "a DIR that can't be entered is refused by name, and spoils no round" with scenarios {
  with_file("a\n", () => {
    join_each(["a.txt -- footer"])
    write_file("closed/note.txt", "")
    main_host().edit_disk(disk => { disk.denied = ["closed"] })
    (dir, reason) = each(
      ("nowhere", "no such file or folder"),
      ("a.txt", "it isn't a folder"),
      ("a.txt/below", "it isn't a folder"),
      ("closed", "access is denied"),
    )

    expect run_command("{each("run", "join")} --cwd {dir} a.txt -- upper")
      == CommandResult { exit_code: 2, stderr: "turns: \"{dir}\": {reason}\n" }
    expect not has_turn(Exec.calls)
    expect finish_command() == CommandResult {} and read_file("a.txt") == "a\n# end\n"
  })
}

test "the help of run and join has --cwd" with scenarios {
  with_file("a\n", () => {
    expect run_command("{each("run", "join")} --help").stdout.contains("--cwd DIR")
  })
}

test "above any plugin's copy are only private folders, and then the real file's" with scenarios {
  with_file("a\n", () => {
    for other in ["proj/src/b.txt", "tools/note.txt", "/tmp/c.txt"] { write_file(other, "a\n") }
    (file, real) = each(
      ("a.txt", "/here/a.txt"),
      ("tools/../proj/src/b.txt", "/here/proj/src/b.txt"),
      ("/tmp/c.txt", "/tmp/c.txt"),
      ("./a.txt", "/here/proj/src/b.txt"),
    )

    if file == "./a.txt" {
      expect run_command(real, program: "relink") == CommandResult {}
    }

    setting = each("", "TURNS_DIR=/tmp/elsewhere ", "TURNS_DIR=tools/state ")
    folder = each("", "--cwd tools ", "--cwd /tmp ")
    argument = each("", " \{}", " {real}")
    expect run_command("{setting}{each("run", "join")} {folder}{file} -- climb{argument}")
      == CommandResult {}
    expect run_command("{setting}finish {file}") == CommandResult {}
    expect read_file(real) == real
  })
}

test "wherever a wrapper is killed, the file's next round or save removes its copy" with scenarios {
  set_time_limit(120s)
  with_file("a\n", () => {
    wrapper = start_command("run --gather 0s a.txt -- idle")
    (_, killed) =
      at_each_file_operation(() => wrapper.wait_for_exit(20s), _ => wrapper.signal(:kill))
    if killed is none { return }

    next = each("save a.txt", "run --gather 0s a.txt -- idle")
    expect run_command("{each("", "TURNS_DIR=/tmp/other ")}{next}") == CommandResult {}
    expect is_nothing_beside_file()
  })
}

test "the copy of a wrapper that's killed in its turn is gone when the others have left"
    with scenarios {
  with_file("a\n", () => {
    survivor = start_command("run a.txt -- idle")
    victim = start_command("run a.txt -- slow")
    wait(1s)
    expect not is_nothing_beside_file()
    victim.signal(:kill)
    expect survivor.wait_for_exit(1s) == 4 and is_nothing_beside_file()
  })
}
