#!/bin/sh
# Runs the built program, $PROGRAM, as an editor does that waits for each hook in turn.
. "$(dirname "$0")/helpers.sh"

# Lists the processes that this script's joins have left running, by the file that they name.
wrappers() {
  { grep -lzF -- "$here/" $(grep -lzx -- '--joined-wrappe[r]' /proc/[0-9]*/cmdline) /dev/null || true; } 2> /dev/null |
    cut -d/ -f3
}

has_no_wrappers() { [ -z "$(wrappers)" ]; }

echo "a quarrel between hooks that ran one after another is told"
printf 'if ready:\n    go()\n' > app.py
expect_quiet join --name spaces --filter app.py -- expand -t 4
expect_quiet join --name tabs --filter app.py -- unexpand -t 4 --first-only
expect 1 '' finish app.py
expect_log 'tabs and spaces keep undoing each other'
expect_file app.py 'if ready:\n    go()\n'

echo "a run ends the hold, and sees what the joined plugin made"
printf 'b\na\n' > a.txt
expect_quiet join --name sorter --gather 30s --filter a.txt -- sort
[ "$(timeout 20 "$PROGRAM" run --name viewer a.txt -- cat)" = "$(printf 'a\nb')" ] || fail "it didn't"

echo "finish tells why a plugin failed, once"
printf 'b\n a\n' > b.txt
expect_quiet join --name lint b.txt -- sh -c "echo 'line 2: bad indent'; exit 1"
expect 4 '' finish ./b.txt
expect_file log 'line 2: bad indent\nturns: b.txt: lint exited with code 1. Your saved text is kept.\n'
expect_quiet finish b.txt

echo "finish tells of a save that canceled the round, though a run has come since"
printf 'b\na\n' > a.txt
expect_quiet join --name sorter --gather 30s --filter a.txt -- sort
printf 'z\ny\n' | expect_quiet save a.txt
expect 0 'z\ny\n' run a.txt -- cat
expect 3 '' finish a.txt
expect_log newer

echo "a forgotten finish only delays the work"
printf 'b\na\n' > a.txt
expect_quiet join --gather 100ms --filter a.txt -- sort
eventually has_no_wrappers
expect_file a.txt 'a\nb\n'

echo "join leaves none of its hook's streams open"
yes | "$PROGRAM" join --gather 1m a.txt -- sed -i s/a/c/ 2>&1 3>&1 9>&1 | cat > log
expect_file log ''
expect_file a.txt 'a\nb\n'

echo "a plugin stays in the round when its hook's processes are hung up on, or killed"
for signal in HUP KILL; do
  setsid -w sh -c '"$0" join --gather 1m a.txt -- sed -i "s/^b$/b $1/;s/^c$/c $1/" && kill -"$1" 0' \
    "$PROGRAM" "$signal" 2> /dev/null || true
done
[ "$(wrappers | wc -l)" = 3 ] || fail "the wrappers are: $(wrappers)"
expect_quiet run a.txt -- true
expect_file a.txt 'c HUP\nb HUP\n'

echo "its turns have the folder, variables and mask that they'd have under run"
mkdir sub
for command in run join; do
  (cd sub && umask 027 && env ODD="$(printf 'a b\377')" TURNS_DIR=../state "$PROGRAM" "$command" ../a.txt -- \
    sh -c 'exec > "$0"; pwd; umask; ulimit -a; env | sort; grep SigIgn /proc/self/status; echo "$1"' \
    "$command.seen" {file})
done
expect_quiet run a.txt -- true
cmp sub/run.seen sub/join.seen

echo "names mean what they do to the hook, even /dev/stdin, or one that isn't UTF-8"
odd=$(printf 'odd\377')
printf 'a\n' > "$odd"
expect_quiet join /dev/stdin -- sed -i "s/a/$odd/" /dev/stdin < "$odd"
expect_quiet run "$odd" -- true
expect_file "$odd" 'odd\0377\n'

echo "finish tells of a wrapper that was killed, however late it asks"
expect_quiet finish a.txt
rounds=state/$(printf %s "$here/a.txt" | sha256sum | cut -c-64)
for signal in KILL TERM; do
  printf 'a\n' > a.txt
  expect_quiet join --name victim --gather 1m a.txt -- sed -i s/a/b/
  kill -"$signal" $(wrappers)
  flock "$rounds"/*/seats/0 true  # It leaves the list of processes a little before it leaves its seat.
  expect_quiet run a.txt -- sed -i s/a/c/
  expect 4 '' finish a.txt
  expect_log 'victim left before the round was over'
done

echo "a suspended wrapper doesn't keep finish from telling of a newer save"
expect_quiet join --gather 1m a.txt -- true
flock "$rounds" kill -STOP $(wrappers)
printf 'newer\n' > a.txt
code=0
timeout 20 "$PROGRAM" finish a.txt 2> log || code=$?
kill -CONT $(wrappers)
[ $code = 3 ] || fail "exit code $code: $(cat log)"

echo "finish says why a text couldn't be published, and doesn't publish it later"
printf 'a\n' > a.txt
{ expect_quiet join --gather 0s a.txt -- sed -i s/a/b/; eventually has_no_wrappers; } 3>> a.txt
expect 2 '' finish a.txt
expect_file log "turns: another program has the file open for writing, so it wasn't replaced\n"
expect_file a.txt 'a\n'

echo "finish finds a round by any path, even once the file is a link or its folder is gone"
mkdir -p deep/er
printf 'a\n' > "deep/er/$odd"
ln -s "er/$odd" deep/soft
ln -s deep/soft softer
ln -s deep/er aside
for spelling in softer "aside/$odd" "$PWD//sub/../deep/./soft" /dev/stdin; do
  expect_quiet join "deep/er/$odd" -- false
  expect 4 '' finish "$spelling" < softer
done

expect_quiet join softer -- true
mv "deep/er/$odd" moved
ln -s ../../moved "deep/er/$odd"
expect 3 '' finish softer
expect_quiet finish softer

printf 'a\n' > deep/er/b.txt
expect_quiet join deep/er/b.txt -- true
rm -r deep
expect 3 '' finish deep/er/b.txt
expect 2 '' finish deep/er/b.txt

echo "finish shows the end of a failed turn's output, byte for byte"
# expect_output REASON ARGUMENTS... joins a plugin that fails, and has to leave what's in `wanted`.
expect_output() {
  reason=$1
  shift
  expect_quiet join --name bad "$@"
  expect 4 '' finish a.txt
  { cat wanted; echo "turns: a.txt: bad $reason. Your saved text is kept."; } | cmp - log
  expect_quiet finish a.txt
}

printf 'one\ntwo\n\033[2J\000\377' > wanted
expect_output 'exited with code 1' a.txt -- sh -c 'echo one; echo two > /dev/stderr; tail -n 1 wanted; exit 1'
expect_output 'exited with code 1' --filter a.txt -- sh -c 'echo text; cat wanted >&2; exit 1'
expect_output 'printed nothing' --filter a.txt -- sh -c 'cat wanted >&2'
expect_output 'emptied its copy' a.txt -- sh -c 'cat wanted; : > "$0"'
expect_output 'was killed by signal 9' a.txt -- sh -c 'cat wanted; kill -9 $$'
expect_output 'left a process running' a.txt -- sh -c 'cat wanted; sleep 25 &'
expect_output 'took longer than 2s' --timeout 2s a.txt -- sh -c 'cat wanted; sleep 25'
for size in 0 65535 65536 65537 131073 1000000; do
  head -c $size /dev/urandom > all
  tail -c 65536 all > wanted
  expect_output 'exited with code 1' a.txt -- sh -c 'cat all; exit 1'
  expect_output 'exited with code 1' --filter a.txt -- sh -c 'cat all >&2; exit 1'
done

echo "there's no limit on what a joined plugin prints beside its text"
expect_quiet join a.txt -- sh -c 'head -c 100M /dev/zero'
expect_quiet join --filter a.txt -- sh -c 'head -c 100M /dev/zero >&2; cat'
expect_quiet finish a.txt
head -c 65536 /dev/zero > wanted
expect_output 'took longer than 1s' --timeout 1s a.txt -- sh -c 'cat /dev/zero'

echo "30 hooks that join at once share a round, and 5 finishes that wait for it all tell its ending"
: > crowd
pids=""
for n in $(seq 30); do
  "$PROGRAM" join --gather 1m crowd -- sh -c 'grep -qx "$0" "$1" || echo "$0" >> "$1"' "$n" &
  pids="$pids $!"
done
for pid in $pids; do wait "$pid"; done
has_listeners() { [ "$(ls state/*/*/listeners 2> /dev/null | wc -l)" = 5 ]; }
expect_quiet join --name last crowd -- sh -c 'until [ -e go ]; do sleep 0.05; done; [ "$(wc -l < "$0")" != 30 ]'
pids=""
for n in $(seq 5); do
  "$PROGRAM" finish crowd 2> "told$n" &
  pids="$pids $!"
done
eventually has_listeners
touch go
for pid in $pids; do wait "$pid" && fail "a finish told a success" || [ $? = 4 ]; done
for n in $(seq 5); do
  expect_file "told$n" 'turns: crowd: last exited with code 1. Your saved text is kept.\n'
done

echo "a joined plugin may add 64 MiB, and no more"
printf 'b\na\n' > grown
expect_quiet join --filter grown -- head -c $((4 + 67108865)) /dev/zero
expect 4 '' finish grown
expect_quiet join --filter grown -- head -c $((4 + 67108864)) /dev/zero
expect_quiet finish grown
[ "$(wc -c < grown)" = $((4 + 67108864)) ] || fail "it has $(wc -c < grown) bytes"

echo "the last wrappers leave"
for file in a.txt "$odd"; do expect_quiet finish "$file"; done
eventually has_no_wrappers

expect_nothing_left
