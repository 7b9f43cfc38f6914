#!/bin/sh
# Runs the built program, $PROGRAM, with plugins that have a folder of their own.
. "$(dirname "$0")/helpers.sh"

mkdir -p sub proj/src tools docs
echo outer > note.txt
echo inner | tee sub/note.txt > tools/note.txt

echo "a plugin finds its files in DIR"
echo hello > a.txt
expect 0 'inner\nhello\n' run --cwd sub a.txt -- sh -c 'cat note.txt "$0"'

echo "so does a filter"
echo colour > proj/src/a.txt
echo s/colour/color/ > proj/rules.sed
echo s/colour/hue/ > rules.sed
expect 0 '' run --filter --cwd proj proj/src/a.txt -- sed -f rules.sed
expect 0 'color\n' run proj/src/a.txt -- cat

echo "so does a joined plugin, and another in its round keeps its own folder"
echo x > b.txt
echo s/x/y/ > tools/fix.sed
expect 0 '' join --name fix --gather 30s --cwd tools b.txt -- sed -i -f fix.sed
expect 0 'outer\ny\n' run --name viewer b.txt -- sh -c 'cat note.txt "$0"'
expect 0 '' finish b.txt

echo "{file} is absolute"
echo c > docs/c.txt
expect 0 'absolute\n' run --cwd sub docs/c.txt -- \
  sh -c 'case $0 in /*/docs/c.txt) echo absolute;; *) echo other;; esac' {file}
(cd / && expect 0 "$here/a.txt\n" run --cwd "$here" "${here#/}/a.txt" -- sh -c 'echo "$0"' {file})

echo "a DIR that's missing, or isn't a folder, is refused"
echo 'not a folder' > plain
ln -s nowhere dangling
ln -s loop loop
mkfifo pipe
for dir in nowhere plain plain/ plain/.. dangling loop pipe /dev/null; do
  for command in run join; do
    expect 2 '' "$command" --cwd "$dir" a.txt -- cat
    expect_log "\"$dir\""
  done
done

echo "a program's relative name, or a relative folder in PATH, starts from DIR"
printf '#!/bin/sh\necho outer\n' > fmt.sh
printf '#!/bin/sh\necho inner\n' > sub/fmt.sh
chmod +x fmt.sh sub/fmt.sh
expect 0 'inner\n' run --cwd sub a.txt -- ./fmt.sh
(PATH=".:$PATH" && expect 0 'inner\n' run --cwd sub a.txt -- fmt.sh)
expect 4 '' run --cwd docs a.txt -- ./fmt.sh

echo "DIR may be any folder, by any path, for run and join alike"
odd=$(printf 'odd \377')
mkdir -- "$odd" -dash
ln -s proj/src link
for dir in . .. / sub/ ./sub/./ "$here/sub" link link/.. "$odd" -dash /dev/fd/3 /proc/self/cwd; do
  real=$(cd -P -- "$dir" && pwd) 3< sub
  expect 0 "$real\n" run --gather 0s --cwd="$dir" a.txt -- sh -c 'pwd -P' 3< sub
  expect 0 '' join --filter --cwd="$dir" b.txt -- printenv PWD 3< sub
  expect 0 '' finish b.txt
  expect_file b.txt "$real\n"
done
(cd "$odd" && expect 0 "$here/$odd/../a.txt\n" run --cwd ../sub ../a.txt -- sh -c 'echo "$0"' {file})

echo "an argument that leads to the file from DIR never reaches the plugin"
for word in src/a.txt ../link/a.txt "$here/proj/src/a.txt" /proc/self/cwd/src/a.txt; do
  expect 4 '' run --gather 0s --cwd proj link/a.txt -- sh -c 'echo half > "$0"; exit 1' "$word"
  expect 2 '' join --filter --cwd proj link/a.txt -- cat "$word"
  expect_file proj/src/a.txt 'color\n'
done

echo "a file in DIR that has FILE's name is just another file"
expect 0 '' run --filter --cwd proj/src a.txt -- cat a.txt
expect_file a.txt 'color\n'

echo "a relative TURNS_DIR starts from the wrapper's folder, and not from DIR"
(TURNS_DIR=state && expect 0 '' run --cwd sub a.txt -- sed -i s/color/tint/)
[ ! -e sub/state ] || fail "the wrappers met in DIR"
expect_file a.txt 'tint\n'

echo "once DIR has gone away, the next turn fails"
mkdir gone
expect 4 '' run --name tidy --cwd gone a.txt -- sh -c 'echo changed > "$0"; rmdir ../gone'
expect_log 'tidy lost its folder ("gone": no such file or folder)'
for dir in link docs; do
  expect 0 '' join --cwd "$dir" a.txt -- sed -i s/tint/changed/
  rm -r "$dir"
  expect 4 '' finish a.txt
  expect_log "lost its folder (\"$dir\""
done
expect_file a.txt 'tint\n'

expect_nothing_left
