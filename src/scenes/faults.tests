// Kills, signals, failing disks and power cuts, first for `run` and then for `join` and `finish`.
import exec
import server/scenarios {
  CommandResult, check_all_or_nothing, count_files_containing, main_host, read_file, run_command,
  start_command, wait, write_file,
}
import ../main { with_file }
import ../versions { Version }
import ./helpers {
  at_each_file_operation, broken, ended, finish_command, fire, is_nothing_beside_file,
  is_store_empty, join_each, texts_named,
}

test "wherever one wrapper is killed, the other tells the truth about the file" with scenarios {
  set_time_limit(120s)
  with_file("a\n", () => {
    survivor = start_command("run a.txt -- idle")
    victim = start_command("run a.txt -- upper")
    wait(150ms)  // Both have entered the round.
    (exit_code, _) = at_each_file_operation(
      () => survivor.wait_for_exit(10s),
      _ => victim.signal(:kill),
      bound: 1500,
    )
    expect (exit_code, read_file("a.txt")) is (some(0), some("A\n")) | (some(4), some("a\n"))
  })
}

test "wherever a wrapper is told to stop, it leaves a whole file and no other text" with scenarios {
  set_time_limit(120s)
  with_file("a\n", () => {
    wrapper = start_command("run --gather 0s a.txt -- upper")
    (exit_code, _) =
      at_each_file_operation(() => wrapper.wait_for_exit(20s), _ => wrapper.signal(:term))
    expect exit_code is not none and is_nothing_beside_file()
    expect (read_file("a.txt"), count_files_containing("A\n")) is (some("a\n"), 0)
      | (some("A\n"), 1)
  })
}

test "wherever a wrapper is killed, the next save's round leaves nothing beside the file"
    with scenarios {
  set_time_limit(120s)
  with_file("a\n", () => {
    wrapper = start_command("run --gather 0s a.txt -- upper")
    _ = at_each_file_operation(() => wrapper.wait_for_exit(20s), _ => wrapper.signal(:kill))

    write_file("a.txt", "b\n")
    expect run_command("run --gather 0s a.txt -- upper") == CommandResult {}
    expect read_file("a.txt") == "B\n"
    expect texts_named(".turns-").is_empty() and texts_named("turns-saved-").is_empty()
  })
}

test "wherever a wrapper is killed, the file's next round or save removes its copy" with scenarios {
  set_time_limit(120s)
  with_file("a\n", () => {
    wrapper = start_command("run --gather 0s a.txt -- idle")
    (_, killed) =
      at_each_file_operation(() => wrapper.wait_for_exit(20s), _ => wrapper.signal(:kill))
    if killed is none { return }

    next = each("save a.txt", "run --gather 0s a.txt -- idle")
    expect run_command("{each("", "TURNS_DIR=/tmp/other ")}{next}") == CommandResult {}
    expect is_nothing_beside_file()
  })
}

test "the copy of a wrapper that's killed in its turn is gone when the others have left"
    with scenarios {
  with_file("a\n", () => {
    survivor = start_command("run a.txt -- idle")
    victim = start_command("run a.txt -- slow")
    wait(1s)
    expect not is_nothing_beside_file()
    victim.signal(:kill)
    expect survivor.wait_for_exit(1s) == 4 and is_nothing_beside_file()
  })
}

test "an editor's save during publishing isn't lost, wherever the disk then fails" with scenarios {
  set_time_limit(120s)
  with_file("a\n", () => {
    (_, is_saved) = at_each_file_operation(
      () => run_command("run --gather 0s a.txt -- upper"),
      _ => {
        if texts_named(".turns-").is_empty() { return false }
        write_file("a.txt", "newer\n")

        // Either one call fails, or all from there on do, which leaves what a kill would.
        failures: List<Int> = [each(0..30)] + List.filled(each(0, 1000), 0)
        main_host().edit_disk(disk => { disk.failing_calls = failures })
        true
      },
    )
    if is_saved != true { return }

    main_host().edit_disk(disk => { disk.failing_calls = [] })
    expect run_command("run --gather 0s a.txt -- idle").exit_code == 0
    expect read_file("a.txt") == "newer\n" or texts_named("turns-saved-").has(copy "newer\n".bytes)
    expect texts_named(".turns-").is_empty()
  })
}

test "a round or a save happens completely or not at all" with scenarios {
  set_time_limit(120s)
  with_file(
    "a\n",
    () => check_all_or_nothing(
      each("run --gather 0s a.txt -- upper", "save a.txt"),
      input: "newer\n",
    ),
  )
}

// Whether `plugin` had the first two turns of some round. A copy's path has its round's id, and
// then a dash and the seat.
fn began_alone(turns: [List<Text>], plugin: Str) -> Bool {
  turns
    .group_by(turn => copy turn[1].cut_last('-').0)
    .any((_, round) => round.size >= 2 and round[0][0] == plugin and round[1][0] == plugin)
}

test "whatever fails, the file is the saved text or the agreed one, and the next round works"
    with scenarios {
  set_time_limit(120s)
  with_file("a\n", () => {
    results = simulate(() => fire(["upper", "footer"]))
    (upper_code, footer_code) = (results[0].exit_code, results[1].exit_code)

    // A wrapper that fails or stalls before it enters isn't in the round. The other plugin then has
    // a round's first two turns, which never happens in one that they share.
    first_turns = Exec.calls.first_items(2).map(call => copy call[0])
    match read_file("a.txt") {
      some("a\n") => expect upper_code != 0 and footer_code != 0
      some("a\n# end\n") => expect began_alone(Exec.calls, "footer") and upper_code != 0
      some("A\n") => expect began_alone(Exec.calls, "upper") and footer_code != 0
      some("A\n# end\n") => expect first_turns == ["upper", "upper"]
      text => expect text == "A\n# END\n"
    }

    // After a power cut, a draft may no longer match its round. It's then kept, and reported once.
    next = fire(["upper", "footer"])
    var notice = ""
    if (upper_code, footer_code) == (137, 137) and texts_named("turns-saved-") is [kept] {
      name = "/here/turns-saved-{Version.of(kept).hex().first_bytes(16)}"
      notice = "turns: publishing was cut short, and what may be a newer save is kept as {name}\n"
    }

    (quiet, telling) = (CommandResult {}, CommandResult { stderr: notice })
    expect next == [telling, quiet] or next == [quiet, telling]
    expect read_file("a.txt") == "A\n# END\n"
  })
}

test "wherever a join is killed, the earlier ending is kept until the new round is there"
    with scenarios {
  set_time_limit(120s)
  with_file("a\n", () => {
    join_each(["--gather 0s a.txt -- broken"])
    wait(1s)
    hook = start_command("join a.txt -- upper")
    (exit_code, killed) =
      at_each_file_operation(() => hook.wait_for_exit(5s), _ => main_host().kill(), bound: 200)
    if killed is none { expect exit_code == 0 }

    main_host().kill()
    told = finish_command()
    expect told == ended(4, "upper left before the round was over. Your saved text is kept.")
      or (told == ended(4, broken) and exit_code != 0)
  })
}

test "wherever a joined round's processes are killed, finish tells the truth about the file"
    with scenarios {
  set_time_limit(120s)
  with_file("a\n", () => {
    join_each(["--gather 1s a.txt -- upper"])
    wait(950ms)
    _ = at_each_file_operation(() => wait(3s), _ => main_host().kill())

    text = read_file("a.txt")
    if each(true, false) {
      expect run_command("save a.txt", input: "b\n") == CommandResult {}
    }

    expect finish_command()
      == if text == "A\n" {
        CommandResult {}
      } else {
        ended(4, "upper left before the round was over. Your saved text is kept.")
      }

    expect is_store_empty() and texts_named(".turns-").is_empty()
  })
}

test "wherever finish is killed, it has told the ending or the next one does" with scenarios {
  set_time_limit(120s)
  with_file("a\n", () => {
    join_each(["--gather 0s a.txt -- broken"])
    wait(1s)
    first = start_command("finish a.txt")
    _ = at_each_file_operation(
      () => first.wait_for_exit(5s),
      _ => first.signal(each(:kill, :term)),
      bound: 200,
    )

    second = finish_command()
    expect second == ended(4, broken)
      or (second == CommandResult {} and first.stderr().starts_with(ended(4, broken).stderr))
  })
}

test "whatever fails, finish tells no success unless the joined plugin's text is in the file"
    with scenarios {
  set_time_limit(120s)
  with_file("a\n", () => {
    (hook, told) = simulate(except: [:power_loss], () => {
      entered = run_command("join a.txt -- upper")
      (entered, finish_command())
    })

    expect read_file("a.txt") is some("a\n" | "A\n")
    if hook.exit_code == 0 and told.exit_code == 0 { expect read_file("a.txt") == "A\n" }
    if told.exit_code == 4 { expect read_file("a.txt") == "a\n" }

    write_file("a.txt", "b\n")
    join_each(["a.txt -- upper", "a.txt -- footer"])
    expect finish_command() == CommandResult {} and read_file("a.txt") == "B\n# END\n"
  })
}
