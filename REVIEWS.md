# Reviews

## 2027-01-08, at 4707877

I tried the built program on ext4, with:
- odd file names (255 bytes, not UTF-8, `{}`), odd arguments, links, pipes and closed streams
- `--cwd` with a relative PATH, a changed link, a removed folder, and one project inside another
- owners, groups, access lists, and a planted `TURNS_DIR`
- killed and suspended wrappers, a wrapper inside a plugin, and slow or failing system calls
- 900 random runs of up to four saves, with `run`, `join` and kills, which lost no save
- 60 plugins in one round (7 s), 150 files at once (1 s), a quarrel over 200,000 lines (1 s), a 2.3 GB
  file (60 s), and both sides of the 64 MiB limit

Bugs 1 and 3 need an ordinary user's rights. I ran them as root with no capabilities, by
`setpriv --bounding-set=-all --inh-caps=-all turns …`.

### Bugs

**1. A save that's still being written is lost, if the file is a colleague's.** a.txt is on a local disk,
belongs to another user, and has mode 664 and my group.

```sh
{ printf 'b\na\n'; sleep 2; echo 'rest of my save'; } > a.txt &
sleep 0.2; turns run --filter a.txt -- sort; wait
```
- Right: exit 2, and the file has all three lines, as happens if it's my own. NOTES.md says that a file
  which another program has open for writing isn't replaced. Its exception is for the instant of
  publishing, on a disk such as NFS.
- Seen: exit 0 and no message. The file holds `a` and `b`, and the third line is nowhere. A line that's
  written later to a file that was open for appending is lost in the same way.

**2. A second file before `--` is run as a program.** This is what `turns run ./*.sh -- …` gives.

```sh
printf '#!/bin/sh\ntrue  \n' > build.sh; printf '#!/bin/sh\nrm -r data\n' > clean.sh
chmod +x *.sh; mkdir data
turns run ./build.sh ./clean.sh -- sed -i 's/ *$//'
```
- Right: exit 2, and nothing runs. README.md has one FILE before `--`, and COMMAND after it.
- Seen: clean.sh ran, and removed data/. sed never ran, so build.sh kept its trailing spaces, and the
  wrapper exited with 0 and no message. `join` does the same.

**3. Publishing takes away the group's access, if I'm not in the file's group.** a.txt is mine, holds `b`,
and has mode 640 and a group such as a web server's.

```sh
turns join --filter a.txt -- tr b c; turns finish a.txt
```
- Right: the group can still read the file, since NOTES.md says that it keeps its permissions. Or else it
  isn't replaced and the exit code is 2, as `turns save` does for the same file.
- Seen: both exit with 0 and no message, and the file has mode 600 and my own group. 664 becomes 644.
  `run` does the same, but prints a warning that doesn't name the file.

### For the owner to decide
I saw each of these, and each could hurt a user. All but the last three follow from README.md or NOTES.md.

1. **A broken filter can still wipe the file.** `--filter a.txt -- sh -c 'echo "$(nosuchfmt)"'` leaves just
   a newline, with exit 0. An in-place tool that's given `--filter` by mistake, and prints "All done",
   leaves just those words. Should a result be refused if it's blank, or if the filter also changed its copy?
2. **`finish` can miss a failure.** A failing linter joins, and its hold runs out or a `run` ends it. A
   sorter then joins. The sorted text is published, and `finish` exits with 0 and says nothing of the
   linter. Should an untold failure for the same save be kept?
3. **`finish` can exit with 0 for an older save.** If the file is saved again after its round has
   published, `finish` still tells that success, though README.md's 0 means "the file holds the agreed text".
4. **A save can be lost in the instant of publishing.** With the exchange slowed down, the first of two
   appends was lost (exit 3). With the exchange refused, as on NFS, a whole save was lost (exit 0).
5. **With `--cwd`, an argument can reach another file.** If proj/proj/a.txt exists, then
   `turns run --cwd proj proj/a.txt -- sed -i s/x/y/ proj/a.txt` edits that too, with exit 0. Should a word
   that leads to FILE only from the wrapper's folder be refused? And `/proc/thread-self/cwd/a.txt` reaches
   the real file (exit 3).
6. **A label can become the copy's path.** A header updater that's given `--title=a.txt a.txt` publishes
   the private copy's path as the title, with exit 0.
7. **A suspended wrapper keeps the others waiting,** whatever their `--timeout`, and with no message.
8. **Other hard links keep the old text,** with no message.
9. **`turns save` replaces a file that's open for writing,** with exit 0, and what that program writes
   next is lost. NOTES.md's rule on such files doesn't say whether it covers `save`.
10. **Without `--`, the wrapper takes the plugin's options for its own.** `--help` shows no `--`.
    `turns run a.txt echo --name x --filter` left just a newline in the file, with exit 0.
11. **Some modes and owners change, with no message.** Publishing and `turns save` clear the setuid and
    setgid bits, and publishing makes a colleague's file mine. The copy of an executable file has mode 644,
    which a linter of scripts would see.

## 2027-01-08, second review, at c3ead55

The code hasn't changed since the review above, so its bugs and questions still stand. I looked elsewhere,
and found four more bugs. These showed no fault:
- 600 random rounds of up to five `join`s and `run`s, whose endings, texts and blame matched a model
- 3,000 random paths through links, `..` and `//`, for FILE, DIR and arguments, and 789 file and folder names
- `turns save` with a signal during its input (1,050 runs), and with input that's reset, hung up or nonblocking
- inherited signal masks, children and descriptors, `nohup`, an empty environment, and low limits
- tmpfs, extended attributes, sticky and unreadable folders, and files dated 1960 and 2400
- a copy that's replaced by a pipe, a folder or a link, and a joined plugin that prints without end
- quarrels over 200,000 shuffled or repeated lines, and over one line of 20 MB (all under 2 s)

### Bugs

**1. Any other user of the machine can choose my plugin's settings, and so change my private file.** It
takes one file in /tmp, and no `TURNS_DIR`. I stood in for the stranger by `chown`.

```sh
echo 'tab_spaces = 1' > /tmp/rustfmt.toml    # by the stranger
mkdir -m 700 proj; echo 'tab_spaces = 4' > proj/rustfmt.toml
printf 'fn main() {\n    go();\n}\n' > proj/a.rs
turns run --cwd proj proj/a.rs -- rustfmt
```
- Right: a.rs stays as it is, as it does with plain `rustfmt proj/a.rs`. The stranger can't even enter proj.
  README.md warns that a tool may miss my settings, but not that it may obey someone else's.
- Seen: exit 0 and no message, and a.rs is indented by one space. `newline_style = "Windows"` gave it CRLF
  in the same way. A tool whose settings are code, as Prettier's can be, would presumably run the
  stranger's code as me. I had none to try.

**2. A `chmod` during publishing is undone, so a file that I made private is readable again.**

```sh
seq 3000000 > a.txt; chmod 644 a.txt
turns run --filter a.txt -- sed 1s/1/x/ &
until ls -A | grep -q '^\.turns-'; do :; done; chmod 600 a.txt; wait
```
- Right: mode 600, whether the round publishes or is canceled. NOTES.md says that the file keeps its
  permissions. A hook that runs `chmod` on each save fires at just such a time.
- Seen: exit 0, no message, and mode 644, in 4 runs of 4. With a file of two lines, `--gather 0s` and a
  `chmod` at a random moment in the first 30 ms, it happened in 3 runs of 300.

**3. A save that was kept as `turns-saved-…` can be destroyed by the next one that's kept.** This is rare,
since it takes two kills in the instant of publishing. I widened that instant with
`strace -f -e trace=renameat2 -e inject=renameat2:delay_enter=400000:delay_exit=400000`. Do this for a.txt, and
then for b.txt in the same folder, each of which starts as the lines `b` and `a`:

1. Start `turns run --gather 0s --filter FILE -- sort`.
2. Just before the exchange, have an editor open FILE and truncate it. Just after, send the wrapper SIGKILL.
3. Run `turns run FILE -- true`, which says where the save is kept.
4. Have the editor write its text, a different one for each file, and close it.

- Right: both saves are kept, as NOTES.md and the two messages say.
- Seen: both messages name `turns-saved-e3b0c44298fc1c14`. That held a.txt's save at first, and then only
  b.txt's. a.txt has the round's result, so its save is nowhere, and nothing says so.

**4. A round with thousands of changes takes minutes, where seconds would do.** This plugin mends one place
in each turn.

```sh
yes TODO | head -5000 > a.txt
turns run --max-changes 5000 a.txt -- sed -i '0,/TODO/s//DONE/'
```
- Right: not much over the 10 s that the same 5,001 runs of sed take in a shell loop.
- Seen: the right text after 175 s. With a counter in a file of one line, 1,000 changes took 5 s, 2,000 took
  17 s and 5,000 took 158 s. The default of 20 isn't affected.

### For the owner to decide
I saw each of these, and each could hurt a user.

1. **`--cwd` doesn't help a tool that finds its settings by the file's path.** In a project that's set to
   tabs, `turns run --cwd proj proj/a.rs -- rustfmt` published spaces with exit 0, which is what the ticket
   complained of. README.md's answer is `{file}`, but that needs a tool that takes a label.
2. **`turns save` saves whatever a dead writer left.** `nosuchtool | turns save a.txt` empties the file with
   exit 0. Rule 7 only covers plugins. Should an empty save need an option?
3. **Of two `turns save`s, the last to finish wins.** An older save whose input was slow replaced a newer
   one, and both exited with 0.
4. **Through a link, the copy and the reports have the target's name.** If a.go is a link to `blob`, the
   plugin gets a file called `blob`, so a tool that goes by the extension may skip it.
5. **A report can't tell apart plugins that differ only in `--cwd`.** Of three that ran `sed -f r.sed`, two
   quarreled, and it said "sed -f r.sed and sed -f r.sed keep undoing each other".
6. **`finish` says nothing if the folder was renamed after `join`.** In that folder, or through a link left
   at its old name, it exits with 0, though the plugin hasn't run.
7. **A path that's joined to a short option reaches the real file.** `turns run a.txt -- sort -oa.txt a.txt`
   sorts the file itself, and then exits with 3, for a newer save.
8. **Root replaces a read-only file,** by `run` or `save`, with exit 0. NOTES.md's rule makes no exception.
9. **A killed `turns save` leaves its text beside the file,** as `.a.txt.….saving~`. A round doesn't remove
   it, though the next `turns save` does.
