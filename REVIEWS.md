# Reviews

## 2027-01-08, at 4707877

I tried the built program on ext4, with:
- odd file names (255 bytes, not UTF-8, `{}`), odd arguments, links, pipes and closed streams
- `--cwd` with a relative PATH, a changed link, a removed folder, and one project inside another
- owners, groups, access lists, and a planted `TURNS_DIR`
- killed and suspended wrappers, a wrapper inside a plugin, and slow or failing system calls
- 900 random runs of up to four saves, with `run`, `join` and kills, which lost no save
- 60 plugins in one round (7 s), 150 files at once (1 s), a quarrel over 200,000 lines (1 s), a 2.3 GB
  file (60 s), and both sides of the 64 MiB limit

Bugs 1 and 3 need an ordinary user's rights. I ran them as root with no capabilities, by
`setpriv --bounding-set=-all --inh-caps=-all turns …`.

### Bugs

**1. A save that's still being written is lost, if the file is a colleague's.** a.txt is on a local disk,
belongs to another user, and has mode 664 and my group.

```sh
{ printf 'b\na\n'; sleep 2; echo 'rest of my save'; } > a.txt &
sleep 0.2; turns run --filter a.txt -- sort; wait
```
- Right: exit 2, and the file has all three lines, as happens if it's my own. NOTES.md says that a file
  which another program has open for writing isn't replaced. Its exception is for the instant of
  publishing, on a disk such as NFS.
- Seen: exit 0 and no message. The file holds `a` and `b`, and the third line is nowhere. A line that's
  written later to a file that was open for appending is lost in the same way.

**2. A second file before `--` is run as a program.** This is what `turns run ./*.sh -- …` gives.

```sh
printf '#!/bin/sh\ntrue  \n' > build.sh; printf '#!/bin/sh\nrm -r data\n' > clean.sh
chmod +x *.sh; mkdir data
turns run ./build.sh ./clean.sh -- sed -i 's/ *$//'
```
- Right: exit 2, and nothing runs. README.md has one FILE before `--`, and COMMAND after it.
- Seen: clean.sh ran, and removed data/. sed never ran, so build.sh kept its trailing spaces, and the
  wrapper exited with 0 and no message. `join` does the same.

**3. Publishing takes away the group's access, if I'm not in the file's group.** a.txt is mine, holds `b`,
and has mode 640 and a group such as a web server's.

```sh
turns join --filter a.txt -- tr b c; turns finish a.txt
```
- Right: the group can still read the file, since NOTES.md says that it keeps its permissions. Or else it
  isn't replaced and the exit code is 2, as `turns save` does for the same file.
- Seen: both exit with 0 and no message, and the file has mode 600 and my own group. 664 becomes 644.
  `run` does the same, but prints a warning that doesn't name the file.

### For the owner to decide
I saw each of these, and each could hurt a user. All but the last three follow from README.md or NOTES.md.

1. **A broken filter can still wipe the file.** `--filter a.txt -- sh -c 'echo "$(nosuchfmt)"'` leaves just
   a newline, with exit 0. An in-place tool that's given `--filter` by mistake, and prints "All done",
   leaves just those words. Should a result be refused if it's blank, or if the filter also changed its copy?
2. **`finish` can miss a failure.** A failing linter joins, and its hold runs out or a `run` ends it. A
   sorter then joins. The sorted text is published, and `finish` exits with 0 and says nothing of the
   linter. Should an untold failure for the same save be kept?
3. **`finish` can exit with 0 for an older save.** If the file is saved again after its round has
   published, `finish` still tells that success, though README.md's 0 means "the file holds the agreed text".
4. **A save can be lost in the instant of publishing.** With the exchange slowed down, the first of two
   appends was lost (exit 3). With the exchange refused, as on NFS, a whole save was lost (exit 0).
5. **With `--cwd`, an argument can reach another file.** If proj/proj/a.txt exists, then
   `turns run --cwd proj proj/a.txt -- sed -i s/x/y/ proj/a.txt` edits that too, with exit 0. Should a word
   that leads to FILE only from the wrapper's folder be refused? And `/proc/thread-self/cwd/a.txt` reaches
   the real file (exit 3).
6. **A label can become the copy's path.** A header updater that's given `--title=a.txt a.txt` publishes
   the private copy's path as the title, with exit 0.
7. **A suspended wrapper keeps the others waiting,** whatever their `--timeout`, and with no message.
8. **Other hard links keep the old text,** with no message.
9. **`turns save` replaces a file that's open for writing,** with exit 0, and what that program writes
   next is lost. NOTES.md's rule on such files doesn't say whether it covers `save`.
10. **Without `--`, the wrapper takes the plugin's options for its own.** `--help` shows no `--`.
    `turns run a.txt echo --name x --filter` left just a newline in the file, with exit 0.
11. **Some modes and owners change, with no message.** Publishing and `turns save` clear the setuid and
    setgid bits, and publishing makes a colleague's file mine. The copy of an executable file has mode 644,
    which a linter of scripts would see.
