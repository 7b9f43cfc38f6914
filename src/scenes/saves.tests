// Newer saves: by `turns save`, by an editor, as a removal or a link, or by another round.
import exec
import tasks
import server/scenarios {
  CommandResult, check_concurrent, count_files_containing, read_file, read_file_bytes, remove_file,
  run_command, start_command, wait, write_file,
}
import ../main { with_file }
import ./helpers { at_each_file_operation, ended, fire, is_linked, texts_named }

test "save writes a file that has no round, or doesn't exist" with scenarios {
  with_file("a\n", () => {
    for file in ["a.txt", "b.txt"] {
      expect run_command("save {file}", input: "new\n") == CommandResult {}
      expect read_file(file) == "new\n"
    }
  })
}

test "a save keeps every byte" (text: List<u8>) with scenarios {
  with_file("a\n", () => {
    expect run_command("save a.txt", input: text) == CommandResult {}
    expect read_file_bytes("a.txt") == text
  })
}

test "two saves at once act as if one came after the other" with scenarios {
  with_file(
    "a\n",
    () => check_concurrent("save a.txt", "save a.txt", first_input: "b\n", second_input: "c\n"),
  )
}

test "a newer save cancels the round at once, even if it has the same text" with scenarios {
  with_file("a\n", () => {
    older = ["slow", "sort"].map(plugin => start_command("run a.txt -- {plugin}"))
    wait(1s)
    newer = each("newer\n", "a\n")
    expect run_command("save a.txt", input: newer) == CommandResult {}
    for wrapper in older {
      expect wrapper.wait_for_exit(500ms) == 3
      expect wrapper.stderr() == "turns: a.txt: a newer save canceled this round.\n"
    }

    expect read_file("a.txt") == newer
  })
}

test "the plugins of an editor's newer save get a round of their own" with scenarios {
  with_file("a\n", () => {
    older = start_command("run a.txt -- slow")
    wait(1s)
    write_file("a.txt", "z\ny\n")
    expect fire(["sort", "footer"]) == List.filled(2, CommandResult {})
    expect older.wait_for_exit(1s) == 3 and read_file("a.txt") == "# end\ny\nz\n"
  })
}

test "a newer save isn't lost, before whichever file operation it comes" with scenarios {
  set_time_limit(120s)
  with_file("a\n", () => {
    is_through_wrapper = each(true, false)
    (wrapper, saved) = at_each_file_operation(
      () => run_command("run --gather 0s a.txt -- upper"),
      _ => if is_through_wrapper {
        expect run_command("save a.txt", input: "newer\n") == CommandResult {}
      } else {
        write_file("a.txt", "newer\n")
      },
    )
    if saved is none { return }

    // The save came before the round, during it, or after it.
    expect (wrapper.exit_code, read_file("a.txt")) is (0, some("NEWER\n"))
      | (3, some("newer\n"))
      | (0, some("newer\n"))
  })
}

test "a removed file isn't brought back, before whichever file operation it goes" with scenarios {
  set_time_limit(120s)
  with_file("a\n", () => {
    (wrapper, removed) = at_each_file_operation(
      () => run_command("run --gather 0s a.txt -- upper"),
      _ => remove_file("a.txt"),
    )
    if removed is none { return }

    // It went before the round, during it, or after it.
    if Exec.calls.is_empty() and wrapper.exit_code == 2 {
      expect wrapper.stderr.ends_with("a.txt\": no such file or folder\n")
    } else {
      expect wrapper == ended(3, "a newer save canceled this round.") or wrapper == CommandResult {}
    }

    expect read_file("a.txt") is none and count_files_containing("A\n") == 0
  })
}

test "a link that takes the file's place cancels the round, changed or not" with scenarios {
  saved = each("a\n", "A\n")
  with_file(saved, () => {
    wrapper = start_command("run a.txt -- slow")
    wait(1s)
    expect run_command("moved.txt", program: "relink") == CommandResult {}
    expect wrapper.wait_for_exit(500ms) == 3
    expect wrapper.stderr() == "turns: a.txt: a newer save canceled this round.\n"
    expect is_linked() and read_file("moved.txt") == saved
  })
}

test "a link isn't replaced, before whichever file operation it comes" with scenarios {
  set_time_limit(120s)
  with_file("a\n", () => {
    (wrapper, relinked_at) = at_each_file_operation(
      () => run_command("run --gather 0s a.txt -- upper"),
      operation => {
        _ = run_command("moved.txt", program: "relink")
        operation
      },
    )
    if relinked_at is none { return }

    if relinked_at == 2 {
      // There's no round yet. resolve_link refuses a link that appears between its first two looks.
      expect wrapper
        == CommandResult { exit_code: 2, stderr: "turns: \"a.txt\": access is denied\n" }
      expect read_file("moved.txt") == "a\n"
    } else {
      // It came during the round, or else before or after it.
      expect (wrapper.exit_code, read_file("moved.txt")) is (3, some("a\n")) | (0, some("A\n"))
    }

    expect is_linked()
    expect texts_named(".turns-").is_empty() and texts_named("turns-saved-").is_empty()
  })
}

test "a link to a folder or to nothing cancels the round too, whenever it comes" with scenarios {
  set_time_limit(120s)
  with_file("a\n", () => {
    wrapper = start_command("run a.txt -- upper")
    wait(150ms)  // It has entered the round.
    (exit_code, relinked) = at_each_file_operation(
      () => wrapper.wait_for_exit(20s),
      _ => run_command(each(".", "nowhere"), program: "relink"),
    )
    if relinked is none { return }

    expect (exit_code, read_file("moved.txt")) is (some(3), some("a\n")) | (some(0), some("A\n"))
    expect is_linked() and texts_named(".turns-").is_empty()
  })
}

// Wrappers that meet in different folders, as those of two users do, share no lock. To each round,
// the other's result is just a newer save.
fn run_apart(plugin: Str) -> CommandResult {
  run_command("TURNS_DIR=/tmp/{plugin} run --gather 0s a.txt -- {plugin}")
}

test "of two rounds that share no lock, one publishes and the other is canceled" with scenarios {
  with_file("a\n", () => {
    (upper, footer) = tasks.all(() => run_apart("upper"), () => run_apart("footer"))
    expect (upper.exit_code, footer.exit_code, read_file("a.txt")) is (0, 3, some("A\n"))
      | (3, 0, some("a\n# end\n"))
  })
}

test "a round that shares no lock does no harm, before whichever file operation it comes"
    with scenarios {
  set_time_limit(120s)
  with_file("a\n", () => {
    (upper, other) =
      at_each_file_operation(() => run_apart("upper"), _ => run_apart("footer"), pause: 5s)
    footer = other else return

    // It came before the round, during it, or after it.
    expect footer == CommandResult {}
    expect (upper.exit_code, read_file("a.txt")) is (0, some("A\n# END\n"))
      | (3, some("a\n# end\n"))
      | (0, some("A\n# end\n"))
  })
}
