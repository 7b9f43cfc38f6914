# Notes

## Rules that must always hold
The limits in README.md say where the program falls short of these.
1. My file only ever gets a result that every plugin in the round has seen and left unchanged.
2. A newer save cancels the round, and the round never overwrites it.
3. If earlier contents come back, the round stops and my saved text stays.
4. A plugin is blamed only if it changed the text within the cycle, and all that did are named.
5. Plugins take turns, each on a private copy, so my file is never half edited, whatever is killed.
6. A plugin or wrapper that dies doesn't leave the others waiting, or spoil the next save.
7. No plugin's turn can blank a text that wasn't blank, or grow it by more than 64 MiB.
8. Whatever kind of plugin it is, no argument that leads to my file reaches it, unless I wrote `{file}`.
9. A round never replaces a symbolic link.
10. Once `join` has exited with 0, that plugin is in the round, and no turn starts while the round is held.
11. The first `finish` to ask learns how the last joined round really ended, however late it asks and
    whatever was killed. A round that reached no agreed text is never told as a success.
12. Every turn of a plugin with `--cwd` runs in that folder, and no other plugin's folder changes.
13. `--cwd` never changes which file a round is for.
14. No word before `--` is ever run.
15. Above a plugin's copy are only folders that are private to me, and then my file's own folder.
16. Publishing never changes my file's group.

## Other rules
- A newer save can come either way: the editor writes the file and fires its wrapped plugins again, or it
  hands the text to `turns save`.
- A round's plugins are those whose wrappers arrive before it ends. One that comes later opens a new round,
  in which the earlier plugins have no say. So if an editor runs its hooks one after another, they need
  `join`. With `run`, no quarrel is seen, and the last hook wins.
- A joined plugin's wrapper is a process in the background. Its `--gather` counts from when it entered. A turn
  that's under way when a hold begins goes on, and a hold that merely ran out begins again at the next `join`.
- A `join` that enters a round which `run` opened also replaces the ending that was kept.
- A joined round whose wrappers were all killed ends with 4, even if the file has been saved since. `finish`
  doesn't publish for it, even if the plugins had agreed: it tells a success only if the file holds that text.
- If a joined round's text can't be published, the round ends there, and `finish` and every `run` in it say
  why and exit with 2. Other trouble that a joined wrapper has, such as a full disk, counts as leaving early.
- `finish` prints a failed turn's output byte for byte, and adds no newline. It has none for a turn whose
  wrapper was killed, or that was stopped because the round had ended.
- A `finish` that's stopped before it has printed its report doesn't use the ending up. Before it prints, it
  gives the round's wrappers up to two seconds to leave.
- `finish` finds a round even if the file or its folder has been removed, or a link has taken the file's place.
  A later `join` through that link replaces the ending. If FILE led through any other link that has since
  changed, `finish` is about the file that it leads to now.
- An ending is kept where the wrappers meet, so it's lost if a restart wipes that folder. One that a restart
  has damaged is told once, with 2.
- Plugins go round in order of name, however they were launched. One that joins late goes next.
- A plugin that changed the text gets another turn, to accept its own output. So it can quarrel with itself.
- The first text that comes back ends the round, even if a later plugin might have broken the cycle.
- A text that never settles and never repeats, as with a counter in a header, ends the round at
  `--max-changes`, and isn't called a quarrel.
- If a plugin fails, hangs or is killed, the whole round ends and the saved text stays.
- A plugin fails if it exits with any code but 0, removes its copy, or leaves a process running for over
  a second. That process is killed, so start a formatter's daemon beforehand.
- A text is blank if it has nothing but spaces, tabs, line feeds, vertical tabs, form feeds and carriage
  returns. A blank text may become any other blank text, or an empty one.
- A filter that prints too much gets SIGTERM, as one that times out does, and SIGKILL a second later. Nothing
  more that it prints is kept. A copy is only measured once its plugin has exited.
- Arguments are checked once, as the wrapper starts, by where they lead for the wrapper. So `/dev/stdin`
  counts as the file if the wrapper's own input is the file. The program's name isn't an argument.
- With `--cwd`, a relative argument is checked from DIR, where the plugin will read it. One that would lead
  to the file only from the wrapper's folder is an ordinary word. The check can't follow a word that passes the
  system's 4,095 bytes with DIR in front, or that reaches DIR through /proc other than as `/proc/self/cwd/…`.
- DIR's links are followed once, as by `cd -P`, and `$PWD` has none. A DIR that the user can't enter is
  refused like a missing one. A turn fails if DIR no longer leads to a folder, or if the folder that it first
  led to has been removed, moved or replaced by a link. A new folder of the same name will do.
- If DIR is a link that's changed during a round, the plugin stays in the folder that DIR first led to.
- A file's name inside a script is left alone, and so is a folder. A plugin's write through one, or through
  `{file}`, counts as a newer save, and stays.
- A suspended wrapper isn't timed out, even by `--timeout`, so its round waits for it or for a newer save.
- `turns save` never goes ahead without the lock. It waits while a suspended wrapper holds it, and exits
  with 2, saving nothing, if the folder where wrappers meet can't be made.
- Saving the same text again, or touching or removing the file, counts as a newer save. But while a
  displaced save is being put back, a new time on the same text and file doesn't.
- A `chgrp`, `chmod` or `chown` during the turns is kept by the result. One that comes while the result is being
  published counts as a newer save. It can be lost in the instant of the exchange if the wrapper is killed just
  then, if another save is being put back, or if the disk can't exchange names.
- A save that bypasses `turns save` in the instant of publishing is displaced and put back, once the
  editor has closed it or after a second. If it can't be put back, as when the file stays open for
  writing, it's kept beside the file as `turns-saved-…`, and that wrapper says so and exits with 2. If the
  wrapper is killed or the disk fails just then, the next wrapper to look keeps it in the same way.
- Such a save can still be lost in that instant if the disk can't exchange names or tell who's writing my own file,
  as on NFS, or if a second write lands on the round's result and builds on it, as with two quick appends.
- Symbolic links are followed, and the file keeps its permissions. Its other hard links keep the old
  text, and have rounds of their own. A round stays with the file that a link led to when it began.
- A link that takes the file's place during a round counts as a newer save, wherever it leads. In the instant
  of publishing it's displaced and put back like one, or else kept as `turns-saved-link-…`. A disk that
  can't exchange names can't keep rule 9 for a link that comes between the last look and the rename.
- Other users, and wrappers with another `TURNS_DIR`, have rounds of their own too, as does a name in another
  case on a disk that ignores case. The first to publish cancels the others, as a newer save would.
- A file that nobody changed isn't rewritten. A file is another user's if the disk shows any owner but me.
- A round leaves only an empty folder where the wrappers meet, though a joined one keeps its texts there for
  as long as its ending is kept. After a kill, the file's next round or `turns save` removes the texts there,
  and any `.turns-…` draft beside the file. A draft that may be a newer save becomes `turns-saved-…`, and one
  stays as it is if a restart has wiped or damaged its round. A joined wrapper tidies up without a word.
- A copy exists only during its plugin's turn, and has the same path in each of a round's turns. One that a kill
  left is removed when any of my wrappers for that file leaves, or by `turns save`, whatever their `TURNS_DIR`.
- What a plugin leaves beside its copy and the user can't remove is reported, and stays in `.turns.copies-…`.
- A disk with no private folders takes no plugin that needs a copy. That goes for exFAT, and for a share that
  shows my files as someone else's. The wrapper exits with 2, and a filter with no `{}` still works.
- A plugin gets no copy if something of another user's has the name `.turns.copies-…`. If the file's folder stops
  taking copies after a `join`, that wrapper counts as leaving early.
- Disputed lines show a tab as `→`, a trailing space as `·`, and other invisible characters as `<CR>`,
  `<U+FEFF>` or, for a byte that isn't UTF-8, `<ff>`.
