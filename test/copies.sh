#!/bin/sh
# Runs the built program, $PROGRAM, with plugins that look upward from their copy for settings.
. "$(dirname "$0")/helpers.sh"
export TURNS_DIR="$here/shared/state"

climb='d=$(cd "$(dirname "$0")" && pwd -P)
  until [ -f "$d/style.txt" ] || [ "$d" = / ]; do d=$(dirname "$d"); done'

mkdir -p proj/src tools
mkdir -m 1777 shared
echo tabs > proj/style.txt
echo spaces | tee style.txt > tools/style.txt
echo "a stranger's" > shared/style.txt

echo "a plugin finds the settings that are nearest to the real file"
echo a > proj/src/a.txt
echo b > proj/b.txt
show="$climb"'; basename "$0"; cat "$d/style.txt"'
expect 0 'a.txt\ntabs\n' run proj/src/a.txt -- sh -c "$show"
expect 0 'b.txt\ntabs\n' run --cwd tools proj/b.txt -- sh -c "$show" {}

echo "so does a joined filter, through a link"
ln -s ../proj/b.txt tools/link.txt
expect 0 '' join --filter tools/link.txt -- sh -c "$climb"'; cat "$d/style.txt"' {}
expect 0 '' finish tools/link.txt
expect_file proj/b.txt 'tabs\n'

expect_only() { [ "$(ls -A "$1")" = "$2" ] || fail "$1 has: $(ls -A "$1")"; }

echo "any name will do for the file and its folder, and so will a umask that closes folders"
odd=$(printf 'odd\377')
mkdir "$odd"
name=$(printf '%0255d' 0)
echo a > "$odd/$name"
(umask 177 && expect 0 '' run "$odd/$name" -- sed -i s/a/b/)
expect_file "$odd/$name" 'b\n'
expect_only "$odd" "$name"

echo "after a kill, the file's next round or save removes the copy, wherever they meet"
for next in 'run --filter proj/src/a.txt -- cat' 'save proj/src/a.txt'; do
  rm -f started
  "$PROGRAM" run proj/src/a.txt -- sh -c 'echo "$0" > started; exec sleep 25' &
  eventually test -s started
  kill -9 $!
  wait $! 2> /dev/null || true
  [ -e "$(cat started)" ] || fail "there was no copy to remove"
  echo a | TURNS_DIR="$PWD/elsewhere" "$PROGRAM" $next
  expect_only proj/src a.txt
done

run_as_ordinary_user

echo "in a folder that I can't write to, only a filter with no {} runs"
trap 'chmod 755 proj/src' EXIT
chmod 555 proj/src
for command in run join; do
  for words in 'proj/src/a.txt -- touch ran' '--filter proj/src/a.txt -- touch ran {}'; do
    expect 2 '' "$command" $words
    grep -q "can't be given a private copy.*denied" log || fail "$(cat log)"
    expect 0 '' finish proj/src/a.txt
  done
  expect 0 '' "$command" --filter proj/src/a.txt -- cat
  expect 0 '' finish proj/src/a.txt
done
[ ! -e ran ] || fail "a plugin ran"

echo "a folder that I can't list will do"
chmod 300 proj/src
expect 0 '' run proj/src/a.txt -- sed -i s/a/b/
chmod 755 proj/src
expect_file proj/src/a.txt 'b\n'
expect_only proj/src a.txt
