# turns

`turns` is a Linux command that lets several editor plugins rewrite one file without trampling one another.
It's for anyone whose formatter, import sorter and header updater all fire on the same save.

You put `turns run FILE --` in front of each plugin's command. Each such process is that plugin's *wrapper*.
The wrappers for one save find each other and hold a *round*, in which the plugins take turns at rewriting
private copies. Your file is replaced only when none of them wants another change. If earlier contents come
back, you're told which plugins are quarreling over which lines, and your saved text stays. There's no daemon
to start, and nothing to configure.

## Try it

Build the program in this folder, put it on your PATH, and go to an empty folder:

    stet build -o tmp/turns
    export PATH="$PWD/tmp:$PATH"
    cd "$(mktemp -d)"

Here three plugins fire at once, and agree on a text. `sed -i` edits the copy that it's given, and `sort` is a
*filter*, which reads the text and prints the new one. `--gather` is how long a wrapper waits for the others.

```sh
printf 'import sys  \nimport os\n' > app.py
turns run --gather 1s --name format app.py -- sed -i 's/ *$//' &
turns run --gather 1s --name header app.py -- sed -i '1{/^#/!s/^/# (c) Ada\n/}' &
turns run --gather 1s --name imports --filter app.py -- sort &
wait; cat app.py
```
```text
# (c) Ada
import os
import sys
```

In the next example, two plugins can't agree. Every wrapper prints the same report, so all but one are silenced.
`header` changed the text too, but only before the text began to repeat, so it isn't blamed.

```sh
printf 'if ready:\n    go()\n' > app.py
turns run --gather 1s --name header app.py -- sed -i '1{/^#/!s/^/# (c) Ada\n/}' &
turns run --gather 1s --name spaces --filter app.py -- expand -t 4 2> /dev/null &
turns run --gather 1s --name tabs --filter app.py -- unexpand -t 4 --first-only 2> /dev/null &
wait
```
```text
turns: app.py: tabs and spaces keep undoing each other. Your saved text is kept.

tabs changed:
@@ -2,2 +2,2 @@
 if ready:
-    go()
+→go()

spaces changed:
@@ -2,2 +2,2 @@
 if ready:
-→go()
+    go()
```

## If your editor waits for each hook

Vim runs its save hooks one after another, so with `run` each plugin would get a round to itself. Give
each hook `turns join` instead, which returns at once, and make `turns finish` the last hook:

```sh
printf 'if ready:\n    go()\n' > app.py
turns join --name spaces --filter app.py -- expand -t 4
turns join --name tabs --filter app.py -- unexpand -t 4 --first-only
turns finish app.py || echo "finish exited with $?"
```
```text
turns: app.py: tabs and spaces keep undoing each other. Your saved text is kept.

tabs changed:
@@ -1,2 +1,2 @@
 if ready:
-    go()
+→go()

spaces changed:
@@ -1,2 +1,2 @@
 if ready:
-→go()
+    go()
finish exited with 1
```

With this in your vimrc, saving a Python file removes its trailing spaces and expands its tabs. Vim then
loads the result, or shows you the report.

```vim
function! Turns(action, plugin) abort
  let said = system('turns ' . a:action . ' ' . expand('<afile>:p:S') . ' ' . a:plugin)
  if v:shell_error
    echo said
  endif
endfunction

set autoread
augroup turns
  autocmd!
  autocmd BufWritePost *.py call Turns('join --name trim', '-- sed -i "s/ *$//"')
  autocmd BufWritePost *.py call Turns('join --name spaces --filter', '-- expand -t 4')
  autocmd BufWritePost *.py call Turns('finish', '') | checktime
augroup END
```

## Commands

### `turns run [OPTIONS] FILE -- COMMAND...`

This takes part in the round for FILE's latest save, and exits when that's over. COMMAND runs once for each of
the plugin's turns, in the wrapper's environment. If any plugin fails, hangs or is killed, the whole round ends,
and your saved text stays.

The `--` is needed, with exactly one FILE before it, or the wrapper exits with 2 before anything runs.
Options may stand on either side of FILE. Everything after the first `--` is COMMAND, even another `--`.

| Option | Meaning | Default |
|-|-|-|
| `--name NAME` | What reports call the plugin | its command |
| `--filter` | The plugin reads standard input and prints the new text. It gets a path only for `{}` | |
| `--cwd DIR` | The folder that the plugin runs in, or a link to it | the wrapper's own |
| `--gather TIME` | How long to wait for other plugins. Raise it if yours start far apart, since one that arrives after the end gets a round to itself | 200ms, or for `join` 10s |
| `--timeout TIME` | How long each of the plugin's turns may take | 30s |
| `--max-changes N` | How often the plugin may change the text in one round. One more change ends the round | 20 |

**The copy.** The path of the plugin's private copy replaces `{}`, alone or after an argument's first `=`, as in
`--output={}`. If there's no `{}`, it replaces any argument that leads to FILE, by whatever path or link, alone
or after its first `=`. If there's none of those either, it's added at the end. Anywhere else inside an
argument, `{}` and `{file}` stay as they are.

A filter, or a command with `{}`, is refused if any of its arguments leads to FILE, since that could be
either a label or the text. The wrapper exits with 2 before it enters a round, and the plugin never runs.

The copy has the file's name, and is in a private folder below the file's own, inside `.turns.copies-…`,
which is there only during a turn. So a tool that looks upward for its settings finds the ones that it would
for the file. After a kill, the file's next round or `turns save` removes the copy that was left. To hide
these from git or a watcher, ignore `.turns*`.

**The file's name.** If a tool's settings go by the file's exact path, or it only reads standard input, give
it `{file}` as a label: `turns run --filter app.js -- prettier --stdin-filepath {file}`. Alone or after an
argument's first `=`, that becomes FILE, for any plugin: exactly as you typed it, unless there's a `--cwd`. It
doesn't count as a `{}`. A plugin that opens it reaches the real file, which still holds what was saved.

**The plugin's folder.** If a tool finds its settings from the folder that it runs in, name that with `--cwd`:
`turns run --filter --cwd proj proj/src/a.txt -- sed -f rules.sed`. COMMAND then runs as if a shell had
changed to DIR first, so `./fmt.sh` and `rules.sed` are the ones in DIR, and it's from DIR that an argument
leads to FILE or doesn't. DIR and FILE themselves are taken from the wrapper's own folder, which is put in
front of a relative FILE to make `{file}` absolute. Each plugin of a round may have another DIR. If DIR is
missing or isn't a folder, the wrapper says so and exits with 2 before it enters a round. If DIR goes away
later, the plugin's next turn fails.

### `turns join [OPTIONS] FILE -- COMMAND...`

This has `run`'s options, arguments and refusals. It enters the plugin in the round for FILE's latest save,
and exits with 0 at once, printing nothing, or with 2 if it can't. The plugin's wrapper stays in the
background until the round is over, with `join`'s folder and environment but none of its streams, and outlives
the hook's shell and terminal.

A joined plugin holds its round so that later hooks can get in, and no new turn starts until:
- `turns finish FILE` is called,
- a `run` in that round has waited out its own `--gather`, or
- every joined plugin's `--gather` has passed, so a forgotten `finish` only delays the work.

After either of the first two, a later `join` enters that round without holding it. `finish` doesn't cut
a `run`'s own gathering short.

### `turns finish FILE`

This is about the file's last round that any plugin entered by `join`. It ends the hold, waits until the round
is over, and gives the report and exit code that `run` would. Stopping it doesn't stop the round. If a joined
plugin's turn failed, `finish` first prints on standard error the last 64 KiB (65,536 bytes) that the plugin
printed in that turn, on either stream, apart from a filter's text. Anything else that a joined plugin prints
is dropped.

The report and the exit code are the round's *ending*. If the round is over already, `finish` tells its ending
just the same. An ending is kept until a `finish` has told it, or a later `join` enters another round for the
file. Neither `run` nor `turns save` uses it up, and every `finish` that's waiting when the round ends tells
it. With nothing to tell, `finish` exits with 0 at once and prints nothing, or with 2 if FILE doesn't exist.

### `turns save FILE`

This saves its standard input as FILE, and cancels the round that's under way. An editor that writes the file
itself cancels the round too, and so does removing the file or putting a symbolic link in its place. A FILE
that's a link from the start is followed.

### Exit codes

| Code | Meaning |
|-|-|
| 0 | The round left the agreed text in the file, the save is done, the plugin has joined, or `finish` has nothing to tell. |
| 1 | Plugins quarreled. |
| 2 | This command had trouble of its own, such as a wrong option or a full disk, or the agreed text couldn't be put in the file. |
| 3 | A newer save canceled the round. |
| 4 | A plugin failed, or its wrapper left early. |
| 5 | A plugin went over its `--max-changes`, though the text never repeated. |

## Limits

### Files that a round doesn't replace

For these files your saved text stays, and `run` and `finish` say why and exit with 2. A round that changes
nothing still exits with 0.
- A read-only file isn't replaced, unless you're root. Root does replace it.
- A file that another program has open for writing isn't replaced. On NFS there's no telling, so your own
  files are replaced anyway, and a save that's still being written can be lost.
- Another user's file isn't replaced, unless you're root and it's on a local disk. Otherwise there's no telling
  whether a save is still being written to it.
- A file whose group can't be kept isn't replaced, as when you aren't in that group.

### Saves at the last moment

To *publish*, a round writes its result to a *draft* beside your file, and swaps the two. If the swap takes out
a save that your editor has just made, the round swaps again to put that back. If it can't, it keeps the save
beside the file as `turns-saved-…`, and says so. `turns save` waits for publishing to end, so only an editor's
own writes run these risks:
- A save or a symbolic link that comes in that instant can be lost on a disk that can't swap two names, such
  as NFS. On any disk, a save can be lost if a second write lands on the round's result and builds on it, as
  with two quick appends.
- A `turns-saved-…` that's kept while it's still empty can be overwritten by the next one that's kept so.
- A `chgrp`, `chmod` or `chown` in that instant can be lost if the wrapper is killed just then, if another save
  is being put back, or if the disk can't swap.

### What plugins can and can't do

- A plugin isn't sandboxed. If it reaches FILE by `{file}`, by a name inside a shell script or by formatting a
  whole folder, it edits the real file. That counts as a newer save, and stays. So give a script the copy, as
  in `sh -c 'fmt "$0"' {}`.
- A shell's `<(...)` doesn't reach a plugin, which inherits none of the wrapper's other open files. Put that
  text in a file, or write the `<(...)` inside the plugin's own `bash -c`.
- A turn's result may be at most 64 MiB (67,108,864 bytes) longer than the text that it was given, and may only
  be blank (empty, or nothing but ASCII white space) if that was. Otherwise the plugin fails. A filter that
  prints more is stopped at once. The saved file's own size has no limit.
- A plugin that needs a copy can't run in a folder that you can't write to. Nor can it on a disk with no
  private folders, such as exFAT or a share that shows your files as someone else's. The wrapper says so, and
  exits with 2 before it enters a round. A filter with no `{}` needs no copy, and still runs.

### Other limits

- A round with thousands of changes is slow, and can take minutes.
- `turns save` is less careful than a round. It accepts an empty input, replaces a file that's open for writing,
  and makes a colleague's file yours. A group that you aren't in becomes yours too, if it had the same access as
  everyone else. Of two saves at once, the last to finish wins.
- `finish` can tell an older save's success, if you've saved again since that round published. It finds no
  round under the new name of a folder that was renamed after the `join`.
- Replacing a file clears its setuid and setgid bits, and its other hard links keep the old text.

## What's proved, and what's only tested

The proofs are about one wrapper at a time, and don't cover one that's stopped by a signal. They take the
system's answers as given, and two texts with one SHA-256 as the same. They don't rule out the limits above.

### Proved

- **Only an agreed text is published.** Every plugin in the round has left it unchanged in a turn of its own.
  Each turn's copy, and a filter's input, is the round's current text. A turn counts only if the plugin exited
  with 0, and its result is the very bytes that were printed or read back.
- **`turns save` ends the rounds that it finds.** It succeeds only if it has written all of its input, byte for
  byte, and ended each of them. A round that's over stays over, and publishes nothing. A wrapper only enters a
  round for the very save that it read.
- **Publishing gives way to a newer save.** A round replaces the file only if its last look found the save that
  it began with, and no symbolic link. It replaces another user's file only if the system could say whether that
  was being written. If the swaps take out newer saves or links, the last of them is put back, unless the file
  has been removed or publishing fails. What a swap took out counts as a newer save if it's seen to be open for
  writing, and a failure doesn't remove it. A finished draft that's found later is removed only if it's a file
  that holds the old save or the result, and nobody is seen writing to it.
- **Publishing keeps the file's group, on a disk that can swap.** A result counts as published only if what it
  took out had the same group as the draft. Otherwise that's put back like a newer save.
- **Quarrels are found, and the right plugins are blamed.** A round is a quarrel exactly when earlier contents
  have come back, and it then publishes nothing. The blamed plugins are exactly those that changed the text
  between its first appearance and its return, and none is listed twice.
- **No turn blanks the text or adds more than 64 MiB.** It can leave a blank text only if it was given one, and
  the size limit is set on reading its result.
- **No word before `--` is run.** A plugin is made from exactly the words after the first `--`. Without one, no
  plugin is made.
- **An argument is kept as written only if it was found not to lead to your file,** alone or after its first `=`.
  The file's name is filled in only where you wrote `{file}`.
- **A plugin starts in the right folder.** With `--cwd`, that's the one that was found for DIR, after a check that
  it's still there. Otherwise it's the wrapper's. Either way, `run` and `join` choose their file by looking up
  FILE as it was typed.
- **A copy is written only after two folders were found to be yours and closed to everyone else.** Those are its
  own and `.turns.copies-…`.
- **`join` exits with 0 only if its wrapper answers that the plugin is in an open round,** and the wrapper answers
  so only once that's stored.
- **No turn starts while a `run` is gathering.** Nor does one start while a joined plugin is, unless `finish` or a
  `run` has ended the hold, which then stays ended.
- **`finish` tells the ending that it found in the round, or else reports trouble.** That ending is a success only
  if every plugin left the round's text unchanged. `finish` uses an ending up only after trying to print it. A
  round's files are removed only if no `finish` was found to need them.
- **A lock is taken** before a round is read or changed, or the file is written.
- **Trouble with removing an old round's files never makes a command fail.**

Three more things are checked on every call: that a turn doesn't start during another, that a stored text or
round still has its SHA-256, and that a stored round still keeps its rules.

### Only tested

- **Working together.** It's only tested that a file's wrappers find the same round, take the same lock and hold
  it throughout, and that rounds which meet in different folders don't harm each other. The same goes for making
  each look, read and write on the right file, and not on one of the same name in DIR.
- **Getting the job done.** It's only tested that a right command line is accepted, that its options reach the
  plugin's turns, that a result within the limits is accepted, and that an agreed text does get published.
- **Failures.** It's only tested that the file stays whole through signals, kills, disk faults and power loss, that
  a plugin or wrapper which fails, hangs or dies releases the others, and that the next round works. The same goes
  for stopping a filter that prints too much.
- **Newer saves.** It's only tested that `turns save` finds the rounds that are under way, and that saving, touching
  or removing the file yourself ends a round early. The same goes for keeping a save that can't be put back, and
  for comparing a draft with its own round's texts.
- **The group.** It's only tested that a file whose group can't be kept is refused before any swap, and that the
  group is kept on a disk that can't swap.
- **Arguments and folders.** Working out where an argument or DIR leads, making a name absolute and filling in `{}`
  are only tested. So it's only tested which commands are refused, a second FILE among them, and that they enter no
  round. The same goes for starting the plugin with the arguments that were checked, and for finding its program
  from DIR.
- **Copies.** It's only tested that the plugin is given the path of its copy, that the copy is in the two private
  folders, and that those are directly below the file's. The same goes for removing it, and for the refusal where
  it can't be made.
- **`join` and `finish`.** It's only tested that `join` and its wrapper hear each other, that the wrapper outlives
  its hook, and that each plugin gathers for as long as it should. The same goes for finding the last joined round,
  keeping its ending until it's told or replaced, the ending of a round whose wrappers were killed, and a failed
  turn's output.
- **Reports.** Their words are only tested, including that they name every blamed plugin and show each of its
  changes. So are the exit codes, apart from `join`'s 0.

The tests run on a simulated machine. They save, remove the file, put a link in its place, run another
round, stop a wrapper or kill it before each file operation in turn. An editor makes up to three saves
around the swaps, or one that's followed by a failing disk. The faults of a round with two wrappers
are sampled, as are those of a `join` and its `finish`, and those of one wrapper are all tried. A `join`, its
round and a `finish` are each killed before every file operation. The scripts in test/ use real processes,
and run the examples above, including the one for Vim.

## Working on the program

Wrappers meet in the private folder /tmp/turns-UID, or in `$TURNS_DIR` if they all set that to one absolute path.
They use flock to take turns and to see who is alive, inotify to wake each other, and an exchanging rename to
publish. NOTES.md has the rules that a change has to keep. To check one, run `stet prove --thorough`, and then
`stet test --thorough --scripts`.

| In src/ | What it does |
|-|-|
| main.stet, command_line.stet | They read the command line, and carry out each command. |
| rounds.stet, reports.stet | They decide whose turn it is and how a round ends, and put that in words. |
| wrappers.stet | It takes a wrapper through a round. |
| joined.stet, background.stet | They add what `join` and `finish` need, and start a joined plugin's wrapper. |
| store.stet, versions.stet | They keep the rounds and their texts where the wrappers meet. |
| plugins.stet, copies.stet | They run a plugin for one turn, on its private copy. |
| documents.stet, names.stet | They publish to your file, and work out where names lead. |
| scenes/ | It has the tests of the whole program, by subject. A module's own tests are beside it. |
