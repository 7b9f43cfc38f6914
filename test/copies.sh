#!/bin/sh
# Runs the built program, $PROGRAM, with plugins that look upward from their copy for settings.
set -eu
export TURNS_DIR="$PWD/shared/state"

fail() { echo "$*"; exit 1; }

# expect CODE OUTPUT ARGUMENTS... runs the program to its end. Its errors go to `log`.
expect() {
  expected=$1 output=$2
  shift 2
  code=0
  "$PROGRAM" "$@" > out 2> log || code=$?
  [ "$code" = "$expected" ] || fail "$*: exit code $code, not $expected: $(cat log)"
  expect_file out "$output"
}

expect_file() { printf '%b' "$2" | cmp -s - "$1" || fail "$1 doesn't hold '$2', but: $(cat "$1")"; }

climb='d=$(cd "$(dirname "$0")" && pwd -P)
  until [ -f "$d/style.txt" ] || [ "$d" = / ]; do d=$(dirname "$d"); done'

mkdir -p proj/src tools
mkdir -m 1777 shared
echo tabs > proj/style.txt
echo spaces | tee style.txt > tools/style.txt
echo "a stranger's" > shared/style.txt

echo "a plugin finds the settings that are nearest to the real file"
echo a > proj/src/a.txt
echo b > proj/b.txt
show="$climb"'; basename "$0"; cat "$d/style.txt"'
expect 0 'a.txt\ntabs\n' run proj/src/a.txt -- sh -c "$show"
expect 0 'b.txt\ntabs\n' run --cwd tools proj/b.txt -- sh -c "$show" {}

echo "so does a joined filter, through a link"
ln -s ../proj/b.txt tools/link.txt
expect 0 '' join --filter tools/link.txt -- sh -c "$climb"'; cat "$d/style.txt"' {}
expect 0 '' finish tools/link.txt
expect_file proj/b.txt 'tabs\n'
