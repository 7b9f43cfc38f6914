// The other programs on the simulated machine: the plugins, and a few tools for the tests.
import file_details
import io
import system
import tasks
import unix

pub fn run_program(name: Str) -> u8 {
  match name {
    "relink" => relink()
    "test-link" => test_link()
    "list" => list() catch _ { 9 }
    "climb" => climb() catch _ { 9 }
    else => play_plugin(name)
  }
}

// Each of the tests' plugins edits the file that its first argument names.
fn play_plugin(name: Str) -> u8 {
  arguments = Env.args()
  argument = arguments.first() else panic("a plugin is given its copy")
  path = system.any_path(argument.trim_prefix("--file="))
  text = io.read_text(path) catch _ { return 9 }
  if name == "slow" { _ = tasks.sleep(2s) }
  io.save(path, rewrite(name, text), durable: false) catch _ { return 9 }
  if name == "litter" {
    leave_locked_folder("{path}.cache") catch _ { return 9 }
  }

  if name is "chatty" | "lint" {
    io.write_stdout("{name} read {text}") catch _ { return 9 }
    io.print_error("and is done")
  }

  if name == "broken" or (name == "lint" and text.contains("#")) { 7 } else { 0 }
}

fn rewrite(plugin: Str, text: Str) -> Text {
  match plugin {
    "upper" | "slow" => text.upper_ascii()
    "lower" => text.lower_ascii()
    "sort" => text.lines().sorted().join("\n") + "\n"
    "footer" | "litter" => if text.contains("#") { copy text } else { "{text}# end\n" }
    "grow" | "broken" => "{text}more\n"
    "wipe" => ""
    "erase" => " \n"
    else => copy text
  }
}

// It's like the cache that a tool in a container leaves, which belongs to root.
fn leave_locked_folder(folder: Path) {
  if io.exists(folder) { return }
  io.make_folders(folder)
  io.save("{folder}/entry", "")
  file_details.chmod(folder, 0o555)
}

// Replaces its copy's text with the path to that, less the private folders that it's directly in.
fn climb() -> u8 {
  [argument] = Env.args() else return 9
  (below, some(name)) = io.real_path("{argument}").cut_last('/') else return 9
  var folder = copy below
  while file_details.metadata(system.any_path(folder), false) is some(found)
      and found.user == Process.user()
      and found.mode == 0o700 {
    folder = copy folder.cut_last('/').0
  }

  if folder == below { return 9 }
  io.save("{argument}", "{folder}/{name}", durable: false)
  0
}

// Moves the file to moved.txt, and leaves a symbolic link to its argument in its place.
fn relink() -> u8 {
  [target] = Env.args() else return 9
  io.rename("a.txt", "moved.txt", durable: false) catch _ { return 9 }
  file_details.make_symlink("{target}", "a.txt") catch _ { return 9 }
  0
}

fn test_link() -> u8 {
  _ = file_details.link_target("a.txt") catch _ { return 1 }
  0
}

fn list() -> u8 {
  for name in io.list_names(".") { Console.print(name) }
  0
}
