#!/bin/sh
# Runs README.md's examples, with the built program, $PROGRAM.
. "$(dirname "$0")/helpers.sh"
mkdir bin
ln -s "$PROGRAM" bin/turns
PATH="$PWD/bin:$PATH"

# block LANGUAGE [N] prints README.md's first block in that language, or its Nth.
block() {
  awk -v start="\`\`\`$1" -v wanted="${2:-1}" '
    $0 == "```" { inside = 0 }
    inside
    $0 == start && ++seen == wanted { inside = 1 }' "$(dirname "$0")/../README.md"
}

echo "each of the shell's examples prints what's shown"
n=0
for telltale in 'import os' undoing undoing; do
  n=$((n + 1))
  block sh $n | sh > printed 2>&1
  expect_log "$telltale" printed
  block text $n | cmp - printed
done
[ -z "$(block sh $((n + 1)))" ] || fail "an example wasn't run"

if ! command -v vim > /dev/null || ! command -v script > /dev/null; then
  skip "the vimrc needs vim and script"
fi

# edit KEYS types them into Vim, on a terminal. What Vim shows goes to `screen`.
edit() {
  printf "$1" > keys
  TERM=xterm timeout 60 script -qec "vim -N -n -i NONE -u vimrc -s keys 'my app.py'" screen < /dev/null > /dev/null
}

echo "Vim loads what the plugins made of its save"
block vim > vimrc
printf 'if ready:  \n\tgo()\n' > 'my app.py'
edit ':w\n:sleep 10m\n:w loaded.txt\n:q\n'
printf 'if ready:\n    go()\n' | cmp - 'my app.py'
cmp 'my app.py' loaded.txt

echo "Vim shows a quarrel"
block vim | sed "s/'join --name trim.*/'join --name tabs --filter', '-- unexpand -t 4')/" > vimrc
edit ':w\n\n:q\n'
grep -q 'keep undoing each other' screen || fail "$(cat -v screen)"
cmp 'my app.py' loaded.txt
