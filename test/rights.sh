#!/bin/sh
# Runs the built program, $PROGRAM, with an ordinary user's rights, on files of other users and groups.
. "$(dirname "$0")/helpers.sh"

colleague=54321
{ touch trial && chown $colleague trial; } 2> /dev/null || skip "only root can make another user's files"
run_as_ordinary_user

echo "a save that's still being written to a colleague's file isn't lost"
touch a.txt
chown $colleague a.txt
chmod 664 a.txt
{
  printf 'b\na\n' >&3
  expect 2 '' run --filter a.txt -- sort
  expect_log "another user's"
  expect 0 '' join --filter a.txt -- sort
  expect 2 '' finish a.txt
  expect_log "another user's"
  echo 'rest of my save' >&3
} 3> a.txt
expect_file a.txt 'b\na\nrest of my save\n'

echo "a round that changes nothing in a colleague's file succeeds"
expect 0 '' run --filter a.txt -- cat

echo "a file whose group I'm not in isn't replaced"
server=54322
echo b > site.txt
chgrp $server site.txt
chmod 640 site.txt
expect 0 '' join --filter site.txt -- tr b c
expect 2 '' finish site.txt
expect_log "group can't be kept"
expect 2 '' run --filter site.txt -- tr b c
expect_file log "turns: the file's group can't be kept, so it wasn't replaced\n"
expect 0 '' run --filter site.txt -- cat
expect_file site.txt 'b\n'
expect_rights() { [ "$(stat -c '%g %a' "$1")" = "$2" ] || fail "$1 has $(stat -c '%g %a' "$1"), not $2"; }
expect_rights site.txt "$server 640"

echo "it is if its folder gives that group to new files"
mkdir www
chgrp $server www
chmod g+s www
mv site.txt www
expect 0 '' run www/site.txt -- sed -i s/b/c/
expect_file www/site.txt 'c\n'
expect_rights www/site.txt "$server 640"

expect_nothing_left www
