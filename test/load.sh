#!/bin/sh
# Runs the built program, $PROGRAM, with many processes at once and with a large file.
. "$(dirname "$0")/helpers.sh"

# add_wrapper ARGUMENTS... starts one more in the background.
pids=""
add_wrapper() {
  "$PROGRAM" run "$@" &
  pids="$pids $!"
}

# Waits for every wrapper, whose exit code has to match the pattern.
expect_exits() {
  for pid in $pids; do
    code=0
    wait "$pid" || code=$?
    case $code in $1) ;; *) fail "exit code $code, not $1" ;; esac
  done
  pids=""
}

echo "30 plugins each add their line to one file, and never two at once"
: > crowd
for n in $(seq 30); do
  add_wrapper --gather 2s crowd -- sh -ec '
    mkdir in-turn
    grep -qx "$0" "$1" || echo "$0" >> "$1"
    rmdir in-turn' "$n"
done
add_wrapper --gather 2s --filter crowd -- sort -n
expect_exits 0
seq 30 | cmp - crowd

echo "a save of 75 files starts more wrappers than a user usually has inotify instances"
for n in $(seq 75); do
  printf 'b\na\n' > "file$n"
  add_wrapper --gather 3s --filter "file$n" -- sort
  add_wrapper --gather 3s --filter "file$n" -- tr a-z A-Z
done
expect_exits 0
for n in $(seq 75); do printf 'A\nB\n' | cmp - "file$n"; done

echo "saves that race with rounds are never replaced by an older text"
echo "save 0" > raced
for n in $(seq 60); do
  add_wrapper --gather 0s --filter raced -- tr a-z A-Z 2>> raced.log
  sleep "$(printf '0.%03d' $((n % 30)))"
  echo "save $n" | "$PROGRAM" save raced
  expect_exits '[03]'
  grep -qix "save $n" raced || fail "save $n became: $(cat raced)"
done

echo "nor are those of an editor that renames its text into place"
for n in $(seq 61 120); do
  echo "save $n" > editor.tmp
  add_wrapper --gather 0s --filter raced -- tr a-z A-Z 2>> raced.log
  sleep "$(printf '0.%03d' $((n % 30)))"
  mv editor.tmp raced
  expect_exits '[03]'
  grep -qix "save $n" raced || fail "save $n became: $(cat raced)"
done

echo "a quarrel and an agreement in a file of three million lines"
seq 3000000 > large
add_wrapper --gather 3s --name spell large -- sed -i 's/^2000000$/two million/' 2> large.log
add_wrapper --gather 3s --name count --filter large -- sed 's/^two million$/2000000/' 2> /dev/null
expect_exits 1
grep -qx '+two million' large.log && [ "$(wc -l < large.log)" = 15 ] || fail "$(head -30 large.log)"
seq 3000000 | cmp - large
add_wrapper --filter large -- sed '/^1$/d'
expect_exits 0
seq 2 3000000 | cmp - large
