#!/bin/sh
# Runs the built program, $PROGRAM, with plugins that look upward from their copy for settings.
set -eu
export TURNS_DIR="$PWD/shared/state"

fail() { echo "$*"; exit 1; }

# expect CODE OUTPUT ARGUMENTS... runs the program to its end. Its errors go to `log`.
expect() {
  expected=$1 output=$2
  shift 2
  code=0
  "$PROGRAM" "$@" > out 2> log || code=$?
  [ "$code" = "$expected" ] || fail "$*: exit code $code, not $expected: $(cat log)"
  expect_file out "$output"
}

expect_file() { printf '%b' "$2" | cmp -s - "$1" || fail "$1 doesn't hold '$2', but: $(cat "$1")"; }

climb='d=$(cd "$(dirname "$0")" && pwd -P)
  until [ -f "$d/style.txt" ] || [ "$d" = / ]; do d=$(dirname "$d"); done'

mkdir -p proj/src tools
mkdir -m 1777 shared
echo tabs > proj/style.txt
echo spaces | tee style.txt > tools/style.txt
echo "a stranger's" > shared/style.txt

echo "a plugin finds the settings that are nearest to the real file"
echo a > proj/src/a.txt
echo b > proj/b.txt
show="$climb"'; basename "$0"; cat "$d/style.txt"'
expect 0 'a.txt\ntabs\n' run proj/src/a.txt -- sh -c "$show"
expect 0 'b.txt\ntabs\n' run --cwd tools proj/b.txt -- sh -c "$show" {}

echo "so does a joined filter, through a link"
ln -s ../proj/b.txt tools/link.txt
expect 0 '' join --filter tools/link.txt -- sh -c "$climb"'; cat "$d/style.txt"' {}
expect 0 '' finish tools/link.txt
expect_file proj/b.txt 'tabs\n'

expect_only() { [ "$(ls -A "$1")" = "$2" ] || fail "$1 has: $(ls -A "$1")"; }

echo "any name will do for the file and its folder, and so will a umask that closes folders"
odd=$(printf 'odd\377')
mkdir "$odd"
name=$(printf '%0255d' 0)
echo a > "$odd/$name"
(umask 177 && expect 0 '' run "$odd/$name" -- sed -i s/a/b/)
expect_file "$odd/$name" 'b\n'
expect_only "$odd" "$name"

echo "after a kill, the file's next round or save removes the copy, wherever they meet"
for next in 'run --filter proj/src/a.txt -- cat' 'save proj/src/a.txt'; do
  rm -f started
  "$PROGRAM" run proj/src/a.txt -- sh -c 'echo "$0" > started; exec sleep 25' &
  until [ -s started ]; do sleep 0.05; done
  kill -9 $!
  wait $! 2> /dev/null || true
  [ -e "$(cat started)" ] || fail "there was no copy to remove"
  echo a | TURNS_DIR="$PWD/elsewhere" "$PROGRAM" $next
  expect_only proj/src a.txt
done

# Root is bound by modes only without its capabilities.
if [ "$(id -u)" = 0 ]; then
  if ! setpriv --bounding-set=-all --inh-caps=-all true 2> /dev/null; then
    echo "root needs setpriv, to drop its capabilities" > "$SKIP_FILE"
    exit 0
  fi

  printf '#!/bin/sh\nexec setpriv --bounding-set=-all --inh-caps=-all "%s" "$@"\n' "$PROGRAM" > ordinary
  chmod +x ordinary
  PROGRAM=$PWD/ordinary
fi

echo "in a folder that I can't write to, only a filter with no {} runs"
trap 'chmod 755 proj/src' EXIT
chmod 555 proj/src
for command in run join; do
  for words in 'proj/src/a.txt -- touch ran' '--filter proj/src/a.txt -- touch ran {}'; do
    expect 2 '' "$command" $words
    grep -q "can't be given a private copy.*denied" log || fail "$(cat log)"
    expect 0 '' finish proj/src/a.txt
  done
  expect 0 '' "$command" --filter proj/src/a.txt -- cat
  expect 0 '' finish proj/src/a.txt
done
[ ! -e ran ] || fail "a plugin ran"

echo "a folder that I can't list will do"
chmod 300 proj/src
expect 0 '' run proj/src/a.txt -- sed -i s/a/b/
chmod 755 proj/src
expect_file proj/src/a.txt 'b\n'
expect_only proj/src a.txt
