# turns

A formatter, an import sorter and a header updater all fire on one save, and trample one another. Put
`turns run FILE --` in front of each. Their wrappers then find each other, and the plugins rewrite
private copies in turn until nobody wants another change. Only then is the file replaced. If earlier
contents come back, you're told who is quarreling over which lines, and your saved text stays.

It's for Linux, and needs no daemon and no configuration. Build it with `stet build -o tmp/turns`, and
put that file on your PATH.

## Try it

Three plugins agree:

```sh
printf 'import sys  \nimport os\n' > app.py
turns run --name format app.py -- sed -i 's/ *$//' &
turns run --name header app.py -- sed -i '1{/^#/!s/^/# (c) Ada\n/}' &
turns run --name imports --filter app.py -- sort &
wait; cat app.py
```
```text
# (c) Ada
import os
import sys
```

Two don't. Every wrapper prints the same report, so two are silenced here. `header` changed the text
too, but before the cycle, so it isn't blamed.

```sh
printf 'if ready:\n    go()\n' > app.py
turns run --name header app.py -- sed -i '1{/^#/!s/^/# (c) Ada\n/}' &
turns run --name spaces --filter app.py -- expand -t 4 2> /dev/null &
turns run --name tabs --filter app.py -- unexpand -t 4 --first-only 2> /dev/null &
wait
```
```text
turns: app.py: tabs and spaces keep undoing each other. Your saved text is kept.

tabs changed:
@@ -2,2 +2,2 @@
 if ready:
-    go()
+→go()

spaces changed:
@@ -2,2 +2,2 @@
 if ready:
-→go()
+    go()
```

## If your editor waits for each hook

Vim runs its save hooks one after another, so with `run` each plugin would get a round to itself. Give
each hook `turns join` instead, which returns at once, and make `turns finish` the last hook:

```sh
printf 'if ready:\n    go()\n' > app.py
turns join --name spaces --filter app.py -- expand -t 4
turns join --name tabs --filter app.py -- unexpand -t 4 --first-only
turns finish app.py || echo "finish exited with $?"
```
```text
turns: app.py: tabs and spaces keep undoing each other. Your saved text is kept.

tabs changed:
@@ -1,2 +1,2 @@
 if ready:
-    go()
+→go()

spaces changed:
@@ -1,2 +1,2 @@
 if ready:
-→go()
+    go()
finish exited with 1
```

With this in your vimrc, saving a Python file removes its trailing spaces and expands its tabs. Vim then
loads the result, or shows you the report.

```vim
function! Turns(action, plugin) abort
  let said = system('turns ' . a:action . ' ' . expand('<afile>:p:S') . ' ' . a:plugin)
  if v:shell_error
    echo said
  endif
endfunction

set autoread
augroup turns
  autocmd!
  autocmd BufWritePost *.py call Turns('join --name trim', '-- sed -i "s/ *$//"')
  autocmd BufWritePost *.py call Turns('join --name spaces --filter', '-- expand -t 4')
  autocmd BufWritePost *.py call Turns('finish', '') | checktime
augroup END
```

## Commands

**`turns run [OPTIONS] FILE -- COMMAND...`** takes part in the round for FILE's latest save, and exits
when that's over. COMMAND runs once for each turn, in the wrapper's environment and, without `--cwd`, its
folder. It edits a private copy, whose path replaces `{}`, alone or after an argument's first `=`, as in
`--output={}`. If there's no `{}`, it replaces any argument that leads to FILE, by whatever path or link,
alone or after its first `=`. If there's none of those either, it's added at the end. Anywhere else inside
an argument, `{}` and `{file}` stay as they are.

The `--` is needed, with exactly one FILE before it, or the wrapper exits with 2 before anything runs.
Options may stand on either side of FILE. Everything after the first `--` is COMMAND, even another `--`.

| Option | Meaning | Default |
|-|-|-|
| `--name NAME` | What reports call the plugin | its command |
| `--filter` | The plugin reads standard input and prints the new text. It gets a path only for `{}` | |
| `--cwd DIR` | The folder that the plugin runs in, or a link to it | the wrapper's own |
| `--gather TIME` | How long to wait for other plugins. Raise it if yours start far apart, since one that arrives after the end gets a round to itself | 200ms, or for `join` 10s |
| `--timeout TIME` | How long each of the plugin's turns may take | 30s |
| `--max-changes N` | How often the plugin may change the text in one round | 20 |

A filter, or a command with `{}`, is refused if any of its arguments leads to FILE, since that could be
either a label or the text. The wrapper exits with 2 before it joins a round, and the plugin never runs.

The copy has the file's name, and is in a private folder below the file's own, inside `.turns.copies-…`,
which is there only during a turn. So a tool that looks upward for its settings finds the ones that it would
for the file. If that folder can't be made, as where you can't write, the wrapper says so and exits with 2
before it enters a round. A filter with no `{}` gets no copy, and needs no such folder. After a kill, the
file's next round or `turns save` removes what was left. To hide it from git or a watcher, ignore `.turns*`.

If a tool's settings go by the file's exact path, or it only reads standard input, give it `{file}` as a
label: `turns run --filter app.js -- prettier --stdin-filepath {file}`.
Alone or after an argument's first `=`, that becomes FILE, for any plugin: exactly as you typed it, unless
there's a `--cwd`. It doesn't count as a `{}`. A plugin that opens it reaches the real file, which still
holds what was saved.

If a tool finds its settings from the folder that it runs in, name that folder with `--cwd`:
`turns run --filter --cwd proj proj/src/a.txt -- sed -f rules.sed`. COMMAND then runs as if a shell had
changed to DIR first, so `./fmt.sh` and `rules.sed` are the ones in DIR, and it's from DIR that an argument
leads to FILE or doesn't. DIR and FILE themselves are taken from the wrapper's own folder, which is put in
front of a relative FILE to make `{file}` absolute. Each plugin of a round may have another DIR. If DIR is
missing or isn't a folder, the wrapper says so and exits with 2 before it enters a round. If DIR goes away
later, the plugin's next turn fails.

**`turns join [OPTIONS] FILE -- COMMAND...`** has `run`'s options, arguments and refusals. It enters the
plugin in the round for FILE's latest save, and exits with 0 at once, printing nothing, or with 2 if it
can't. The plugin's wrapper stays in the background until the round is over, with `join`'s folder and
environment but none of its streams, and outlives the hook's shell and terminal.

A joined plugin holds its round so that later hooks can get in, and no new turn starts until:
- `turns finish FILE` is called,
- a `run` in that round has waited out its own `--gather`, or
- every joined plugin's `--gather` has passed, so a forgotten `finish` only delays the work.

After either of the first two, a later `join` enters that round without holding it. `finish` doesn't cut
a `run`'s own gathering short.

**`turns finish FILE`** is about the file's last round that any plugin entered by `join`. It ends the hold,
waits until the round is over, and gives the report and exit code that `run` would. Stopping it doesn't
stop the round. If a joined plugin's turn failed, `finish` first prints on standard error the last 64 KiB
(65,536 bytes) that the plugin printed in that turn, on either stream, apart from a filter's text. Anything
else that a joined plugin prints is dropped.

If the round is over already, `finish` tells its ending just the same. An ending is kept until a `finish`
has told it, or a later `join` enters another round for the file. Neither `run` nor `turns save` uses it
up, and every `finish` that's waiting when the round ends tells it. With nothing to tell, `finish` exits
with 0 at once and prints nothing, or with 2 if FILE doesn't exist.

**`turns save FILE`** saves its standard input as FILE, and cancels the round that's under way. An editor
that writes the file itself cancels the round too, and so does removing the file or putting a symbolic
link in its place. A FILE that's a link from the start is followed.

| Exit code | Meaning |
|-|-|
| 0 | The round left the agreed text in the file, the save is done, the plugin has joined, or `finish` has nothing to tell |
| 1 | Plugins quarreled |
| 2 | This wrapper had trouble of its own, such as a wrong option or a full disk, or a joined round's text couldn't be published |
| 3 | A newer save canceled the round |
| 4 | A plugin failed, or its wrapper left early |
| 5 | The text never settled, though it never repeated |

Wrappers meet in the private folder /tmp/turns-UID, or in `$TURNS_DIR` if they all set that to one
absolute path. They use flock to take turns and to see who is alive, inotify to wake each other, and an
exchanging rename to publish. src/rounds.stet has the rules, and src/wrappers.stet the loop that
follows them. src/background.stet starts a joined plugin's wrapper, and src/copies.stet keeps the copies.

## Limits

### Files that a round doesn't replace

For these files your saved text stays, and `run` and `finish` say why and exit with 2. A round that changes
nothing still exits with 0.
- A read-only file isn't replaced, unless you're root. Root does replace it.
- A file that another program has open for writing isn't replaced. On NFS there's no telling, so your own
  files are replaced anyway, and a save that's still being written can be lost.
- Another user's file isn't replaced, unless you're root and it's on a local disk. Otherwise there's no telling
  whether a save is still being written to it.
- A file whose group can't be kept isn't replaced, as when you aren't in that group.

### Saves at the last moment

To *publish*, a round writes its result to a *draft* beside your file, and swaps the two. If the swap takes out
a save that your editor has just made, the round swaps again to put that back. If it can't, it keeps the save
beside the file as `turns-saved-…`, and says so. `turns save` waits for publishing to end, so only an editor's
own writes run these risks:
- A save or a symbolic link that comes in that instant can be lost on a disk that can't swap two names, such
  as NFS. On any disk, a save can be lost if a second write lands on the round's result and builds on it, as
  with two quick appends.
- A `turns-saved-…` that's kept while it's still empty can be overwritten by the next one that's kept so.
- A `chgrp`, `chmod` or `chown` in that instant can be lost if the wrapper is killed just then, if another save
  is being put back, or if the disk can't swap.

### What plugins can and can't do

- A plugin isn't sandboxed. If it reaches FILE by `{file}`, by a name inside a shell script or by formatting a
  whole folder, it edits the real file. That counts as a newer save, and stays. So give a script the copy, as
  in `sh -c 'fmt "$0"' {}`.
- A shell's `<(...)` doesn't reach a plugin, which inherits none of the wrapper's other open files. Put that
  text in a file, or write the `<(...)` inside the plugin's own `bash -c`.
- A turn's result may be at most 64 MiB (67,108,864 bytes) longer than the text that it was given, and may only
  be blank (empty, or nothing but ASCII white space) if that was. Otherwise the plugin fails. A filter that
  prints more is stopped at once. The saved file's own size has no limit.
- A plugin that needs a copy can't run in a folder that you can't write to. Nor can it on a disk with no
  private folders, such as exFAT or a share that shows your files as someone else's. The wrapper says so, and
  exits with 2 before it enters a round. A filter with no `{}` needs no copy, and still runs.

### Other limits

- A round with thousands of changes is slow, and can take minutes.
- `turns save` is less careful than a round. It accepts an empty input, replaces a file that's open for writing,
  and makes a colleague's file yours. It can change a file's group to yours, if the old one had no more access
  than everyone else. Of two saves at once, the last to finish wins.
- `finish` can tell an older save's success, if you've saved again since that round published. It finds no
  round under the new name of a folder that was renamed after the `join`.
- Replacing a file clears its setuid and setgid bits, and its other hard links keep the old text.

## What's proved, and what's tested

The proofs are about one wrapper at a time, and don't cover one that's stopped by a signal. They take the
system's answers as given, and two texts with one SHA-256 as the same. For every rule, these parts are only
tested:
- reading the command line, apart from rule 14, and passing its settings on to the plugin's turns
- that each look, read and write is made on the right file, and that a file's wrappers find the same round
- the words of reports, and exit codes, apart from `join`'s 0

The numbers below are those
of the rules in NOTES.md.

| Rule | Proved | Only tested |
|-|-|-|
| 1. Only an agreed result | A text is published only if every plugin in the round left it unchanged in a turn of its own. Each turn's copy, and a filter's input, is the round's current text. A turn counts only if the plugin exited with 0, and its result is the very bytes that were printed or read back. | That the plugin is given the path of that copy. That an agreed text does get published. |
| 2. A newer save, through `turns save` or a new wrapper | `turns save` succeeds only if it has written all of its input, byte for byte, and ended every round that it found. A round that's over stays over, and publishes nothing. A wrapper only joins a round for the very save that it read. | Finding the rounds that are under way. That saving, touching or removing the file yourself ends a round early. |
| 2. A newer save, during publishing | A round replaces the file only if its last look found the save that it began with. It replaces another user's file only if the system could say whether that was being written. If the swaps take out newer saves, the last of them is put back, unless the file has been removed or publishing fails. What a swap took out counts as a newer save if it's seen to be open for writing, and a failure doesn't remove it. A finished draft that's found later is removed only if it holds the old save or the result, and nobody is seen writing to it. | That a save that can't be put back is kept. That a draft is compared with its own round's texts. That rounds which meet in different folders don't harm each other. |
| 3. Quarrels | A round is a quarrel exactly when earlier contents have come back, and it then publishes nothing. | |
| 4. Blame | The blamed plugins are exactly those that changed the text between its first appearance and its return. None is listed twice. | That the report names them all, and shows each of their changes. |
| 5. Turns on private copies | Only that a lock is taken before a round is read or changed, or the file is written. | That all of a file's wrappers take the same lock, and hold it throughout. That the file stays whole through signals, kills, disk faults and power loss. |
| 6. Deaths | Only that trouble with removing an old round's files never makes a command fail. | That a plugin or wrapper that fails, hangs or dies releases the others, and that the next round works. |
| 7. Blank or huge results | A turn can't add more than 64 MiB, and that limit is set on reading its result. It can't leave a blank text, unless its text was blank. | That results within those limits are accepted, and that a filter which prints too much is stopped at once. |
| 8. Arguments | An argument is kept as written only if it was found not to lead to the file, alone or after its first `=`. The file's name is filled in only where you wrote `{file}`. | Working out where an argument leads, from DIR too, and making a name absolute. Filling in `{}`, and that the plugin is started with the arguments that were checked. Which commands are refused, and that they join no round. |
| 9. Links | A round replaces the file only if its last look found no link there. A link that a swap takes out is put back like a newer save, and is never removed as a leftover draft. | |
| 10. Joining and holding | `join` exits with 0 only if its wrapper answers that the plugin is in an open round, and the wrapper answers so only once that's stored. No turn starts while a `run` is gathering. Nor does one while a joined plugin is, unless `finish` or a `run` has ended the hold, which then stays ended. | That the request and the answer pass between the two processes, and that the wrapper outlives its hook. That each plugin gathers for as long as it should. |
| 11. Endings | `finish` tells the ending that it found in the round, or else reports trouble. That ending is a success only if every plugin left the round's text unchanged, though you may have saved again since. `finish` uses an ending up only after trying to print it. A round's files are removed only if no `finish` was found to need them. | That `finish` finds the last joined round, and that its ending is kept until it's told or replaced. The ending of a round whose wrappers were killed. A failed turn's output. |
| 12. Folders | A plugin with `--cwd` starts each turn in the folder that was found for DIR, after a check that it's still there. Any other plugin starts in its wrapper's folder. | Finding the folder and checking it, and so which DIRs are refused. That the program and the copy are found from there. |
| 13. The same file | With or without `--cwd`, `run` and `join` choose their file by looking up FILE as it was typed. | That the round then keeps to that file, and not one of the same name in DIR. |
| 14. The `--` | The command that a plugin is made from is exactly the words after the first `--`. Without one, no plugin is made. | That FILE is the only other operand, and that a right command line is accepted. |
| 15. Copies | A copy is only written after two folders, its own and `.turns.copies-…`, were found to be yours and closed to everyone else. | That the copy is in those folders, and that they're directly below the file's. That nothing of it stays, and the refusal where it can't be made. |
| 16. The group | On a disk that can swap, a result counts as published only if what it took out had the same group as the draft. Otherwise that's put back like a newer save. | That a file whose group can't be kept is refused before any swap. The same on a disk that can't swap. |

Three things are checked on every call: that a turn doesn't start during another, that a stored text or
round still has its SHA-256, and that a stored round still keeps its rules.

The tests run on a simulated machine. They save, remove the file, put a link in its place, run another
round, stop a wrapper or kill it before each file operation in turn. An editor makes up to three saves
around the exchanges, or one that's followed by a failing disk. The faults of a round with two wrappers
are sampled, as are those of a `join` and its `finish`, and those of one wrapper are all tried. A `join`, its
round and a `finish` are each killed before every file operation. The scripts in test/ use real processes,
and run the examples for Vim.
