# What the scripts here share. Each starts in an empty folder, with the built program in $PROGRAM, and
# reads this file first. It has no #! line, so that it isn't run as a test.
set -eu
here=$(pwd -P)
export TURNS_DIR="$here/state"

fail() { echo "$*"; exit 1; }

# skip REASON ends a script that can't go on on this machine.
skip() { echo "$1" > "$SKIP_FILE"; exit 0; }

# expect CODE OUTPUT ARGUMENTS... runs the program to its end. Its errors go to `log`.
expect() {
  expected=$1 output=$2
  shift 2
  code=0
  "$PROGRAM" "$@" > "$here/out" 2> "$here/log" || code=$?
  [ "$code" = "$expected" ] || fail "$*: exit code $code, not $expected: $(tail -c 300 "$here/log")"
  holds "$here/out" "$output" || fail "$*: didn't print '$output', but: $(head -c 300 "$here/out")"
}

# expect_quiet ARGUMENTS... is for a command that succeeds, and prints nothing on either stream.
expect_quiet() {
  expect 0 '' "$@"
  [ ! -s "$here/log" ] || fail "$*: said $(head -c 300 "$here/log")"
}

# expect_log TEXT [LOG] looks for TEXT in LOG, or else in the errors of the last `expect`.
expect_log() {
  log=${2:-$here/log}
  grep -qF -- "$1" "$log" || fail "$log doesn't say '$1', but: $(cat "$log")"
}

# holds FILE TEXT compares them exactly. TEXT may have escapes, such as \n or \0377.
holds() { printf '%b' "$2" | cmp -s - "$1"; }

expect_file() { holds "$1" "$2" || fail "$1 doesn't hold '$2', but: $(cat "$1")"; }

# expect_nothing_left [FOLDER...] looks for rounds where the wrappers meet, and for copies and drafts
# in the script's folder and in each FOLDER.
expect_nothing_left() {
  echo "nothing is left behind"
  for folder in "$here" "$@"; do
    for left in "$TURNS_DIR"/*/* "$folder"/.turns*; do
      [ ! -e "$left" ] || fail "$left is still there"
    done
  done
}

# eventually COMMAND... waits for it to succeed.
eventually() {
  for _ in $(seq 400); do
    if "$@"; then return 0; fi
    sleep 0.05
  done
  fail "this never came true: $*"
}

# From here on, $PROGRAM is bound by owners and modes. For root, that takes dropping its capabilities.
run_as_ordinary_user() {
  [ "$(id -u)" = 0 ] || return 0
  drop='setpriv --bounding-set=-all --inh-caps=-all'
  $drop true 2> /dev/null || skip "root needs setpriv, to drop its capabilities"
  printf '#!/bin/sh\nexec %s "%s" "$@"\n' "$drop" "$PROGRAM" > "$here/ordinary"
  chmod +x "$here/ordinary"
  PROGRAM=$here/ordinary
}
