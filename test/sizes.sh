#!/bin/sh
# Runs the built program, $PROGRAM, with plugins that add up to 64 MiB, and more.
. "$(dirname "$0")/helpers.sh"

# expect_too_much ARGUMENTS... runs a wrapper for the file `grown`, which has to stay as it is.
expect_too_much() {
  cp grown before
  expect 4 '' run --gather 0s "$@"
  expect_log 'made too much text'
  cmp before grown
}

echo "a filter that prints without end is stopped"
printf 'b\na\n' > grown
expect_too_much --filter --timeout 3s grown -- yes

echo "a copy that's larger than memory isn't read"
expect_too_much grown -- truncate -s 1T

# expect_limit ARGUMENTS... is for a plugin that makes as many bytes as one more argument says.
expect_limit() {
  printf 'b\na\n' > grown
  for size in $((4 + 67108864)) $((4 + 2 * 67108864)); do
    expect_too_much "$@" $((size + 1))
    "$PROGRAM" run --gather 0s "$@" $size
    [ "$(wc -c < grown)" = $size ] || fail "it has $(wc -c < grown) bytes, not $size"
  done
}

echo "a turn may add 64 MiB and no more, however large the file is already"
expect_limit grown -- truncate -s
expect_limit --filter grown -- head /dev/zero -c
