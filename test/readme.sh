#!/bin/sh
# Runs README.md's examples for editors that wait for each hook, with the built program, $PROGRAM.
. "$(dirname "$0")/helpers.sh"
mkdir bin
ln -s "$PROGRAM" bin/turns
PATH="$PWD/bin:$PATH"

# block LANGUAGE prints that block of the section.
block() {
  sed -n '/^## If your editor waits/,/^## Commands/p' "$(dirname "$0")/../README.md" |
    sed -n "/^\`\`\`$1\$/,/^\`\`\`\$/p" | sed '1d;$d'
}

echo "the shell's example prints what's shown"
block sh | sh > printed 2>&1
expect_log undoing printed
block text | cmp - printed

if ! command -v vim > /dev/null || ! command -v script > /dev/null; then
  skip "the vimrc needs vim and script"
fi

# edit KEYS types them into Vim, on a terminal. What Vim shows goes to `screen`.
edit() {
  printf "$1" > keys
  TERM=xterm timeout 60 script -qec "vim -N -n -i NONE -u vimrc -s keys 'my app.py'" screen < /dev/null > /dev/null
}

echo "Vim loads what the plugins made of its save"
block vim > vimrc
printf 'if ready:  \n\tgo()\n' > 'my app.py'
edit ':w\n:sleep 10m\n:w loaded.txt\n:q\n'
printf 'if ready:\n    go()\n' | cmp - 'my app.py'
cmp 'my app.py' loaded.txt

echo "Vim shows a quarrel"
block vim | sed "s/'join --name trim.*/'join --name tabs --filter', '-- unexpand -t 4')/" > vimrc
edit ':w\n\n:q\n'
grep -q 'keep undoing each other' screen || fail "$(cat -v screen)"
cmp 'my app.py' loaded.txt
