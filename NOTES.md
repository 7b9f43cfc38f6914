# Notes

## Open questions about the spec
- **What is "a newer save through the wrapper"?** Both readings are supported: the editor writes the
  file and fires its wrapped plugins again, or it hands the text to `turns save`.
- **Who takes part in a round?** Nothing lists the plugins, so it's those whose wrappers arrive before
  the round ends. Each wrapper holds the round open for `--gather`. One that comes after the end opens
  a new round, in which the earlier plugins have no say. So if an editor runs its hooks one after another,
  no quarrel is ever seen, and the last hook wins. The other choice is a list of the plugins to wait for.
- **What if a plugin fails, hangs or is killed?** It hasn't accepted the result, so the whole round ends
  and the saved text stays. The other choice was to go on without it.
- **What if the text never settles and never repeats,** as with a counter in a header? The spec gives no
  limit, but such a round would fill the disk. So it ends at `--max-changes`, and isn't called a quarrel.
- **What if a plugin writes the real file by itself?** A name inside a script, or a folder, is left
  alone, and a write through it can't be told from an editor's. It counts as a newer save, and stays.
  Ruling that out would take a sandbox around each plugin.
- **Should `turns save` go ahead if it can't have the lock?** It doesn't. It waits while a suspended wrapper
  holds it, and exits with 2, saving nothing, if the folder where wrappers meet can't be made. Going ahead
  would make it only as safe as an editor's own save.
- **Should a suspended wrapper be timed out?** It isn't, even by `--timeout`, so its round waits for it or
  for a newer save. Timing it out would need a limit for slow machines.
- **Is an exchange protection enough for saves that bypass `turns save`?** Such a save can be lost in the
  instant of publishing if the disk can't exchange names or tell who's writing, as on NFS. It can also be
  lost if a second write lands on the round's result and builds on it, as with two quick appends. The
  other choices are to refuse such disks, and to keep every displaced save as `turns-saved-…`.

## Rules that must always hold
1. My file only ever gets a result that every plugin in the round has seen and left unchanged.
2. A newer save cancels the round, and the round never overwrites it.
3. If earlier contents come back, the round stops and my saved text stays.
4. A plugin is blamed only if it changed the text within the cycle, and all that did are named.
5. Plugins take turns, each on a private copy, so my file is never half edited, whatever is killed.
6. A plugin or wrapper that dies doesn't leave the others waiting, or spoil the next save.
7. No plugin's turn can empty a text that wasn't blank, or grow it by more than 64 MiB.
8. Whatever kind of plugin it is, no argument that leads to my file reaches it, unless I wrote `{file}`.
9. A round never replaces a symbolic link.

## Other rules
- Plugins go round in order of name, however they were launched. One that joins late goes next.
- A plugin that changed the text gets another turn, to accept its own output. So it can quarrel with itself.
- The first text that comes back ends the round, even if a later plugin might have broken the cycle.
- A plugin fails if it exits with any code but 0, removes its copy, or leaves a process running for over
  a second. That process is killed, so start a formatter's daemon beforehand.
- A filter that prints nothing fails, and so does any other plugin that leaves its copy with no bytes,
  unless the text that it was given was blank: nothing but ASCII white space.
- A filter that prints too much gets SIGTERM, as one that times out does, and SIGKILL a second later. Nothing
  more that it prints is kept. A copy is only measured once its plugin has exited.
- Saving the same text again, or touching or removing the file, counts as a newer save. But while a
  displaced save is being put back, a new time on the same text and file doesn't.
- A save that bypasses `turns save` in the instant of publishing is displaced and put back, once the
  editor has closed it or after a second. If it can't be put back, as when the file stays open for
  writing, it's kept beside the file as `turns-saved-…`, and that wrapper says so and exits with 2. If the
  wrapper is killed or the disk fails just then, the next wrapper to look keeps it in the same way.
- Symbolic links are followed, and the file keeps its permissions. Its other hard links keep the old
  text, and have rounds of their own. A round stays with the file that a link led to when it began.
- A link that takes the file's place during a round counts as a newer save, wherever it leads. In the instant
  of publishing it's displaced and put back like one, or else kept as `turns-saved-link-…`.
- Other users, and wrappers with another `TURNS_DIR`, have rounds of their own too, as does a name in another
  case on a disk that ignores case. The first to publish cancels the others, as a newer save would.
- A file that nobody changed isn't rewritten. One that's read-only, or that another program has open for
  writing, isn't replaced, and the wrappers exit with 2.
- A round leaves only an empty folder where the wrappers meet. After a kill, the file's next round or
  `turns save` removes the texts there, and any `.turns-…` draft beside the file. A draft that may be a
  newer save becomes `turns-saved-…`, and one stays as it is if a restart has wiped or damaged its round.
- What a plugin leaves beside its copy and the user can't remove is reported, and stays.
- Disputed lines show a tab as `→`, a trailing space as `·`, and other invisible characters as `<CR>`,
  `<U+FEFF>` or, for a byte that isn't UTF-8, `<ff>`.
