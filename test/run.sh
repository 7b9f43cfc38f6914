#!/bin/sh
# Runs the built program, $PROGRAM, with real plugins.
. "$(dirname "$0")/helpers.sh"

# launch NAME ARGUMENTS... starts a wrapper in the background. What it prints goes to NAME.log.
launch() {
  name=$1
  shift
  "$PROGRAM" run --name "$name" "$@" > "$name.log" 2>&1 &
  echo $! > "$name.pid"
}

# expect_exit CODE NAME... waits for those wrappers.
expect_exit() {
  expected=$1
  shift
  for name in "$@"; do
    code=0
    wait "$(cat "$name.pid")" || code=$?
    [ "$code" = "$expected" ] || fail "$name: exit code $code, not $expected: $(cat "$name.log")"
  done
}

# Starts a round that stays in the turn of the plugin `stuck`, which has started a process of its own.
launch_stuck_round() {
  printf 'old\n' > a.py
  rm -f sleeper.pid
  launch idle --gather 1s a.py -- true
  launch stuck --gather 1s a.py -- sh -c 'echo stale > "$0"; sleep 25 & echo $! > sleeper.pid; wait'
  eventually test -s sleeper.pid
}

expect_plugin_stopped() {
  for _ in $(seq 200); do
    [ -e "/proc/$(cat sleeper.pid)/exe" ] || return 0
    sleep 0.05
  done
  fail "the plugin's process is still running"
}

echo "a formatter, a sorter and a header updater agree, by any path to the file"
printf 'import b  \nimport a\n' > a.py
chmod 750 a.py
ln -s a.py link.py
launch format --gather 1s a.py -- sed -i 's/ *$//'
launch sort --gather 1s --filter link.py -- env LC_ALL=C sort
launch header --gather 1s "$PWD/a.py" -- sed -i '1{/^#/!s/^/# header \n/}' "$PWD/a.py"
expect_exit 0 format sort header
expect_file a.py '# header\nimport a\nimport b\n'
[ -L link.py ] && [ "$(stat -c %a a.py)" = 750 ] || fail "the link or the mode was lost"

echo "a plugin edits only its copy, however its command spells the file"
ln -s o.txt soft.txt
for spelling in ./o.txt "$PWD/o.txt" "../${PWD##*/}/o.txt" soft.txt hard.txt; do
  printf 'a\n' > o.txt
  ln -f o.txt hard.txt
  launch bad --gather 0s o.txt -- sh -c 'echo half > "$0"; exit 1' "$spelling"
  expect_exit 4 bad
  launch bad --gather 0s o.txt -- sh -c 'echo half > "${0#--file=}"; exit 1' "--file=$spelling"
  expect_exit 4 bad
  expect_file o.txt 'a\n'
  launch good --gather 0s o.txt -- sed -i s/a/b/ "$spelling"
  expect_exit 0 good
  expect_file o.txt 'b\n'
done

echo "a filter or a command with {} is refused, however it spells the file"
printf 'b\na\n' > o.txt
ln -f o.txt hard.txt
for spelling in o.txt ./o.txt "$PWD/o.txt" soft.txt hard.txt --file=o.txt; do
  launch filter --filter o.txt -- sort "$spelling"
  launch in-place o.txt -- sed -i s/a/b/ {} "$spelling"
  expect_exit 2 filter in-place
  expect_log "\"$spelling\"" filter.log
  expect_log '{} for the text, or {file} for just the name' in-place.log
  expect_file o.txt 'b\na\n'
done
rm hard.txt

echo "a second file before -- isn't run, and everything after the first -- is the command"
printf '#!/bin/sh\ntrue  \n' > build.sh
printf '#!/bin/sh\nrm -r data\n' > clean.sh
chmod +x build.sh clean.sh
mkdir data
launch trim ./*.sh -- sed -i 's/ *$//'
expect_exit 2 trim
expect_log 'one FILE, then --' trim.log
[ -d data ] || fail "clean.sh was run"
launch say o.txt --gather 0s -- sh -c 'echo "$0 $1 [$2]"; cat "$3"' -- --filter ''
expect_exit 0 say
expect_file say.log '-- --filter []\nb\na\n'

echo "{} is filled in after an option's ="
launch sort --gather 0s o.txt -- sort --output={} {}
expect_exit 0 sort
expect_file o.txt 'a\nb\n'
[ ! -e {} ] || fail "a file called {} was made"

echo "each plugin has a folder of its own, which holds just a new copy under the file's name"
printf 'a\n' > o.txt
for name in one two; do
  launch "$name" --gather 1s o.txt -- sh -c 'echo "${0%/*}"; ls -A "${0%/*}" >&2; sed -i.bak s/a/b/ "$0"' {}
done
expect_exit 0 one two
[ "$(cat one.log two.log | grep -v "^$(pwd -P)/\.turns\.copies-" | sort -u)" = o.txt ] || fail "$(cat one.log two.log)"
[ "$(head -1 one.log)" != "$(head -1 two.log)" ] || fail "they shared a folder"

echo "a word that can't be the file's path reaches the plugin as it is"
ln -s loop loop
mkdir "$(printf 'odd\377')"
ln -s "$(printf 'odd\377')" odd
for word in '' - loop odd odd/o.txt o.txt/x /dev/stdin /proc/1/cwd/o.txt "$(seq 2000)"; do
  launch say --gather 0s o.txt -- sh -c 'printf "[%s]" "$0" > "$1"' "$word"
  expect_exit 0 say
  printf '[%s]' "$word" | cmp - o.txt
done

echo "{file} is the file's name as it was typed, for any plugin"
printf 'b\na\n' > o.txt
for spelling in ./o.txt soft.txt "$PWD//./o.txt" odd/../o.txt "$(printf 'odd\377')/../o.txt"; do
  launch say --gather 0s "$spelling" -- sh -c 'echo "$0 $1 $2"; cat "$3"' {file} --label={file} x{}y
  expect_exit 0 say
  printf '%s --label=%s x{}y\nb\na\n' "$spelling" "$spelling" | cmp - say.log
  launch say --gather 0s --filter "$spelling" -- sh -c 'echo "$0 $*" >&2; cat' {file} x{file} a=b={file}
  expect_exit 0 say
  printf '%s x{file} a=b={file}\n' "$spelling" | cmp - say.log
done

echo "a change to nothing but blanks, line endings or bytes that aren't text is published exactly"
for text in ' \ta\n' 'a\r\n' 'a' 'a\n\n' '\357\273\277a\n' '\000\377a\n'; do
  printf "$text" > wanted
  printf 'a\n' > o.txt
  launch in-place --gather 0s o.txt -- cp wanted
  expect_exit 0 in-place
  cmp wanted o.txt
  printf 'a\n' > o.txt
  launch filter --gather 0s --filter o.txt -- cat wanted
  expect_exit 0 filter
  cmp wanted o.txt
done

echo "a chain of links, or one in /dev, leads to the file"
ln -s soft.txt softer.txt
for spelling in softer.txt /dev/stdin /dev/fd/0; do
  printf 'a\n' > o.txt
  "$PROGRAM" run --gather 0s "$spelling" -- sed -i s/a/b/ < o.txt
  expect_file o.txt 'b\n'
done

echo "a file that nobody changes isn't touched"
before=$(stat -c '%i %y' a.py)
launch format a.py -- sed -i 's/ *$//'
expect_exit 0 format
[ "$(stat -c '%i %y' a.py)" = "$before" ] || fail "it was rewritten"

echo "a quarrel is reported"
printf 'if a:\n    b\n' > a.py
launch header --gather 1s a.py -- sed -i '1{/^#/!s/^/# header\n/}'
launch spaces --gather 1s --filter a.py -- expand -t 4
launch tabs --gather 1s --filter a.py -- unexpand -t 4 --first-only
expect_exit 1 header spaces tabs
expect_log 'a.py: tabs and spaces keep undoing each other' header.log
expect_log '+→b' tabs.log
expect_file a.py 'if a:\n    b\n'

echo "a plugin that never settles, undoes itself or is too slow leaves the saved text"
printf 'a\n' > a.txt
expect 5 'a\na\nx\na\nx\nx\n' run --name counter --max-changes 2 a.txt -- sh -c 'cat "$0"; echo x >> "$0"'
expect_log settled
expect_file a.txt 'a\n'
expect 1 '' run --name flip --filter a.txt -- tr ab ba
expect_log own
expect_file a.txt 'a\n'
expect 4 '' run --name slow --timeout 1s a.txt -- sh -c 'echo half > "$0"; exec sleep 8'
expect_log longer
expect_file a.txt 'a\n'

echo "a newer save cancels the round, and stops the plugin"
launch_stuck_round
printf 'newer\n' | "$PROGRAM" save link.py
expect_exit 3 idle stuck
expect_plugin_stopped
expect_file a.py 'newer\n'

echo "a link that takes the file's place counts as a newer save"
printf 'b\na\n' > l.txt
launch sort l.txt -- sh -c 'test -L l.txt || { mv l.txt moved.txt; ln -s moved.txt l.txt; }; sort -o "$0" "$0"' {}
expect_exit 3 sort
expect_log 'a newer save' sort.log
[ "$(readlink l.txt)" = moved.txt ] || fail "the link was replaced"
expect_file moved.txt 'b\na\n'

echo "a wrapper that's killed takes its plugin along, and releases the others"
for signal in 9 15; do
  launch_stuck_round
  kill -"$signal" "$(cat stuck.pid)"
  expect_exit $((128 + signal)) stuck
  expect_exit 4 idle
  expect_log 'stuck left before the round was over' idle.log
  expect_plugin_stopped
  expect_file a.py 'old\n'
done

echo "a round whose wrappers were all killed doesn't hold up the next"
launch_stuck_round
kill -STOP "$(cat idle.pid)"
kill -9 "$(cat stuck.pid)" "$(cat idle.pid)"
expect_exit 137 idle stuck
launch upper --filter a.py -- tr a-z A-Z
expect_exit 0 upper
expect_file a.py 'OLD\n'

echo "a plugin that misbehaves fails its round"
expect_failure() {
  reason=$1
  shift
  launch bad --gather 0s a.py -- "$@"
  expect_exit 4 bad
  expect_log "$reason" bad.log
  expect_file a.py 'OLD\n'
}
expect_failure "couldn't be run" ./no-such-plugin
expect_failure 'left no copy to read' rm
expect_failure 'left no copy to read' sh -c 'rm "$0"; mkfifo "$0"'
expect_failure 'left a process running' sh -c 'sleep 25 &'
expect_failure 'emptied its copy' sh -c 'sort "$0" > "$0"' {}
expect_failure 'left the text blank' sed -i 's/./ /g'
launch fmt --filter a.py -- sh -c 'echo "$(nosuchfmt)"'
expect_exit 4 fmt
expect_log 'fmt left the text blank' fmt.log
expect_file a.py 'OLD\n'

echo "a blank text may stay blank"
printf '  \n\n' > blank.txt
launch trim --filter blank.txt -- sed 's/ *$//'
expect_exit 0 trim
expect_file blank.txt '\n\n'

echo "a file that's open for writing isn't replaced"
launch lower --filter a.py -- tr A-Z a-z 3>> a.py
expect_exit 2 lower
expect_log 'another program has the file open for writing' lower.log
expect_file a.py 'OLD\n'

expect_nothing_left
