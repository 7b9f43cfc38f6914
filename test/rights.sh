#!/bin/sh
# Runs the built program, $PROGRAM, with an ordinary user's rights, on files of other users and groups.
set -eu
export TURNS_DIR="$PWD/state"

# Only root can make such files. Without its capabilities, it's then like any other user.
ordinary() { setpriv --bounding-set=-all --inh-caps=-all "$@"; }
colleague=54321
if ! { touch trial && chown $colleague trial && ordinary true; } 2> /dev/null; then
  echo "it needs root and setpriv" > "$SKIP_FILE"
  exit 0
fi

fail() { echo "$*"; exit 1; }

# expect CODE ARGUMENTS... runs the program to its end. What it prints goes to `log`.
expect() {
  expected=$1
  shift
  code=0
  ordinary "$PROGRAM" "$@" > log 2>&1 || code=$?
  [ "$code" = "$expected" ] || fail "$*: exit code $code, not $expected: $(cat log)"
}

expect_log() { grep -qF -- "$1" log || fail "it didn't say '$1', but: $(cat log)"; }
expect_file() { printf "$2" | cmp -s - "$1" || fail "$1 doesn't hold '$2', but: $(cat "$1")"; }

echo "a save that's still being written to a colleague's file isn't lost"
touch a.txt
chown $colleague a.txt
chmod 664 a.txt
{
  printf 'b\na\n' >&3
  expect 2 run --filter a.txt -- sort
  expect_log "another user's"
  expect 0 join --filter a.txt -- sort
  expect 2 finish a.txt
  expect_log "another user's"
  echo 'rest of my save' >&3
} 3> a.txt
expect_file a.txt 'b\na\nrest of my save\n'

echo "a round that changes nothing in a colleague's file succeeds"
expect 0 run --filter a.txt -- cat

echo "a file whose group I'm not in isn't replaced"
server=54322
echo b > site.txt
chgrp $server site.txt
chmod 640 site.txt
expect 0 join --filter site.txt -- tr b c
expect 2 finish site.txt
expect_log "group can't be kept"
expect 2 run --filter site.txt -- tr b c
expect_file log "turns: the file's group can't be kept, so it wasn't replaced\n"
expect 0 run --filter site.txt -- cat
expect_file site.txt 'b\n'
expect_rights() { [ "$(stat -c '%g %a' "$1")" = "$2" ] || fail "$1 has $(stat -c '%g %a' "$1"), not $2"; }
expect_rights site.txt "$server 640"

echo "it is if its folder gives that group to new files"
mkdir www
chgrp $server www
chmod g+s www
mv site.txt www
expect 0 run www/site.txt -- sed -i s/b/c/
expect_file www/site.txt 'c\n'
expect_rights www/site.txt "$server 640"

echo "nothing is left behind"
for left in state/*/* .turns* www/.turns*; do [ ! -e "$left" ] || fail "$left is still there"; done
