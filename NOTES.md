# Notes

## Rules that must always hold
The limits in README.md say where the program falls short of these.
1. My file only ever gets a result that every plugin in the round has seen and left unchanged.
2. A newer save cancels the round, and the round never overwrites it. Nor does it ever replace a symbolic link.
3. If earlier contents come back, the round stops and my saved text stays. Exactly those plugins that changed
   the text within the cycle are blamed.
4. Plugins take turns, each on a private copy, so my file is never half edited, whatever is killed. Above a
   copy are only folders that are private to me, and then my file's own folder.
5. A plugin or wrapper that dies doesn't leave the others waiting, or spoil the next save.
6. No plugin's turn can blank a text that wasn't blank, or grow it by more than 64 MiB.
7. No word before `--` is ever run.
8. Whatever kind of plugin it is, no argument that leads to my file reaches it, unless I wrote `{file}`.
9. Every turn of a plugin with `--cwd` runs in that folder. It changes neither another plugin's folder, nor
   which file the round is for.
10. Once `join` has exited with 0, that plugin is in the round, and no turn starts while the round is held.
11. The first `finish` to find the last joined round learns how it really ended, however late it asks and
    whatever was killed. A round that reached no agreed text is never told as a success.
12. Publishing a round's result never changes my file's group.

## Other rules

### Rounds and turns
- Plugins go round in order of name, however they were launched. One that arrives during the round goes next.
  One that arrives after the end opens a new round, in which the earlier plugins have no say.
- A plugin that changed the text gets another turn, to accept its own output. So it can quarrel with itself.
- The first text that comes back ends the round, even if a later plugin might have broken the cycle.
- A plugin fails if it exits with any code but 0, removes its copy, or leaves a process running for over
  a second. That process is killed, so start a formatter's daemon beforehand.
- White space is spaces, tabs, line feeds, vertical tabs, form feeds and carriage returns.
- A filter that prints too much gets SIGTERM, as one that times out does, and SIGKILL a second later. Nothing
  more that it prints is kept. A copy is only measured once its plugin has exited.
- A suspended wrapper isn't timed out, even by `--timeout`, so its round waits for it or for a newer save.
- Other users, wrappers with another `TURNS_DIR`, and a name in another case on a disk that ignores case all
  have rounds of their own. The first to publish cancels the others, as a newer save would.
- A round stays with the file that a link led to when it began. Each hard link has rounds of its own.
- Disputed lines show a tab as `→`, a trailing space as `·`, and other invisible characters as `<CR>`,
  `<U+FEFF>` or, for a byte that isn't UTF-8, `<ff>`.

### Arguments, folders and copies
- Arguments are checked once, as the wrapper starts, by where they lead for the wrapper. So `/dev/stdin`
  counts as the file if the wrapper's own input is the file. The program's name isn't an argument.
- With `--cwd`, that check can't follow a word that passes the system's 4,095 bytes with DIR in front, or that
  reaches DIR through /proc other than as `/proc/self/cwd/…`.
- DIR's links are followed once, as by `cd -P`, so `$PWD` has none, and the plugin stays where DIR first led. A
  DIR that I can't enter is refused like a missing one. A turn fails if DIR no longer leads to a folder, or if
  the first folder has been removed, moved or replaced by a link. A new folder of the same name will do.
- A copy has the same path in each of its plugin's turns in a round.
- A plugin gets no copy if something of another user's has the name `.turns.copies-…`.

### Saves and publishing
- Saving the same text again, or touching the file, counts as a newer save. But while a displaced save is being
  put back, a new time on the same text and file doesn't.
- A file that nobody changed isn't rewritten. One that is keeps its permissions, including a `chgrp`, `chmod`
  or `chown` during the turns. Such a change during publishing counts as a newer save.
- A save that the swap displaced is put back once the editor has closed it, or after a second. If it has to be
  kept as `turns-saved-…`, as when the file stays open for writing, that wrapper exits with 2. If the wrapper is
  killed or the disk fails just then, the next one to look keeps it in the same way. A displaced link, wherever it
  leads, is treated alike, and is kept as `turns-saved-link-…`.
- A file is another user's if the disk shows any owner but me.
- `turns save` never goes ahead without the lock. It waits while a suspended wrapper holds it, and exits
  with 2, saving nothing, if the folder where wrappers meet can't be made.

### `join` and `finish`
- A joined plugin's `--gather` counts from when it entered. A turn that's under way when a hold begins goes on,
  and a hold that merely ran out begins again at the next `join`.
- A joined round whose wrappers were all killed ends with 4, even if the file has been saved since. `finish`
  doesn't publish for it, even if the plugins had agreed: it tells a success only if the file holds that text.
- If a joined round's text can't be published, the round ends there, for `finish` and every `run` in it. Other
  trouble that a joined wrapper has, such as a full disk or a folder that stops taking copies, counts as leaving
  early.
- `finish` prints a failed turn's output byte for byte, and adds no newline. It has none for a turn whose
  wrapper was killed, or that was stopped because the round had ended.
- A `finish` that's stopped before it has printed its report doesn't use the ending up. Before it prints, it
  gives the round's wrappers up to two seconds to leave.
- `finish` finds a round by the name that the file had, even if the file or its folder has gone, or a link has
  taken the file's place. A later `join` through that link replaces the ending. If FILE led through any other
  link that has since changed, `finish` is about the file that it leads to now.
- An ending is kept where the wrappers meet, so it's lost if a restart wipes that folder. One that a restart
  has damaged is told once, with 2.

### What's left behind
- A round leaves only an empty folder where the wrappers meet, though a joined one keeps its texts there for
  as long as its ending is kept. A joined wrapper tidies up without a word.
- What a kill left is removed when any of my wrappers for that file leaves, or by `turns save`. That goes for the
  texts, for a `.turns-…` draft that can't be a newer save and, whatever their `TURNS_DIR`, for a copy. A draft
  stays as it is if a restart has wiped or damaged its round.
- What a plugin leaves beside its copy and I can't remove is reported, and stays in `.turns.copies-…`.
