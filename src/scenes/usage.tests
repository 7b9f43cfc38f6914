// The command line and the help.
import exec
import server/scenarios { CommandResult, read_file, run_command }
import ../main { with_file }
import ./helpers { finish_command, has_turn, is_store_empty }

test "mistakes in the command line" with scenarios {
  with_file("a\n", () => {
    expect run_command("run b.txt -- upper")
      == CommandResult { exit_code: 2, stderr: "turns: \"/here/b.txt\": no such file or folder\n" }
    for arguments in [
      "run a.txt",
      "run . -- upper",
      "run --max-changes 0 a.txt -- upper",
      "run --timeout 0s a.txt -- upper",
    ] {
      expect run_command(arguments).exit_code == 2
    }
  })
}

const refused_for_dashes = CommandResult {
  exit_code: 2,
  stderr: "turns: run and join need one FILE, then --, then the plugin's command (see --help)\n",
}

test "a second file isn't run, nor is any command that lacks its --" with scenarios {
  with_file("a\n", () => {
    command = each("run", "join")
    words = each(
      "a.txt ./clean.sh -- upper",
      "a.txt b.txt -i -- upper",
      "a.txt upper",
      "a.txt upper --name x --filter",
      "a.txt sed -i s/a/b/",
      "a.txt sort -h",
      "-- a.txt upper",
    )

    expect run_command("{command} {words}") == refused_for_dashes
    expect Exec.calls.is_empty() and read_file("a.txt") == "a\n"
  })
}

test "of every short command line, only what follows the first -- is ever run" with scenarios {
  set_time_limit(120s)
  with_file("a\n", () => {
    command = each("run", "join")
    var words = List<Text>()
    for _ in 0..each(0..=5) { words.push(each("a.txt", "idle", "--", "--gather=0s")) }

    dashes = words.find("--") else words.size
    files = words[..dashes].filter(word => word != "--gather=0s")
    plugin = words.slice(dashes + 1, words.size) else []
    ended = run_command("{command} {words.join(" ")}")
    if files.size != 1 or plugin.is_empty() {
      expect ended == refused_for_dashes and Exec.calls.is_empty() and is_store_empty()
    } else if files[0] == "a.txt" {
      _ = finish_command()
      turns = Exec.calls.filter(call => call[0] != "/proc/self/exe")
      expect turns.size == 1

      // The copy takes the place of an argument that names the file, or else comes last.
      given = turns[0].map(word => if word.ends_with("/a.txt") { "a.txt" } else { copy word })
      expect given == if plugin[1..].has("a.txt") { copy plugin } else { plugin + ["a.txt"] }
    } else {
      expect ended.exit_code == 2 and not has_turn(Exec.calls)
    }
  })
}

test "the help lines up its commands" with scenarios {
  with_file("a\n", () => {
    help = run_command("--help")
    expect help.exit_code == 0 and help.stdout == """
      usage: turns COMMAND
      Lets the plugins that fire on one save rewrite the file in turn, until all are content.
        run FILE -- COMMAND...   take part in FILE's round, with this plugin
        join FILE -- COMMAND...  enter a plugin in FILE's round, and exit
        finish FILE              let the joined plugins start, and tell how their round ends
        save FILE                save standard input as FILE, and cancel its round
        -h, --help

      """
  })
}

test "the help says what each command does" with scenarios {
  with_file("a\n", () => {
    help = run_command("--help").stdout
    expect help.contains("take part in FILE's round") and help.contains("save standard input")
  })
}

test "the help shows the --" with scenarios {
  with_file("a\n", () => {
    command = each("run", "join")
    expect run_command("--help").stdout.contains("  {command} FILE -- COMMAND... ")
    help = run_command(each("{command} --help", "{command} a.txt -h", "help {command}"))
    expect help.exit_code == 0
    expect help.stdout.starts_with("usage: turns {command} [options] FILE -- COMMAND...\n")
  })
}

test "the help of run and join lines up their options" with scenarios {
  with_file("a\n", () => {
    expect run_command("{each("run", "join")} --help").stdout.ends_with("""

        --name NAME      what reports call the plugin, in place of its command
        --filter         the plugin reads standard input and prints the new text
        --cwd DIR        the folder that the plugin runs in
        --gather TIME    how long to wait for other plugins (200ms, or for join 10s)
        --timeout TIME   how long each of the plugin's turns may take (30s by default)
        --max-changes N  how often the plugin may change the text in one round (20 by default)
        -h, --help

      """)
  })
}

test "the help of run and join has --cwd" with scenarios {
  with_file("a\n", () => {
    expect run_command("{each("run", "join")} --help").stdout.contains("--cwd DIR")
  })
}
