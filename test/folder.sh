#!/bin/sh
# What only a real file system shows: modes, planted links, named pipes and the kernel's lock.
set -eu

umask 077
echo "Once." > Ash.txt
"$PROGRAM" spring init --editor Eve --places 1
"$PROGRAM" spring add Ash.txt
modes=$(stat -c %a spring spring/round.json spring/stories spring/stories/1.txt | tr '\n' ' ')
[ "$modes" = "2770 660 2750 640 " ] || { echo "wrong modes: $modes"; exit 1; }

expect_exit() {
  expected=$1
  shift
  code=0
  "$@" || code=$?
  [ "$code" = "$expected" ] || { echo "$*: exited with $code, and not $expected"; exit 1; }
}

mkfifo pipe
expect_exit 2 "$PROGRAM" spring add pipe

echo private > diary
echo "Twice." > Birch.txt
ln -s ../../diary spring/stories/2.txt
expect_exit 2 "$PROGRAM" spring add Birch.txt
[ "$(cat diary)" = private ]

# A backup that holds flock(1) on the folder keeps changes out until it's done.
expect_exit 124 flock --close spring timeout 1 "$PROGRAM" spring join Ann
"$PROGRAM" spring join Ann

# A manuscript's path opens as it's printed, even if the folder's name isn't UTF-8.
latin1=$(printf 'et\351')
"$PROGRAM" "$latin1" init --editor Eve --places 1
"$PROGRAM" "$latin1" add Ash.txt Birch.txt
cmp Ash.txt "$("$PROGRAM" "$latin1" next | LC_ALL=C awk 'NR == 2 { print $3 }')"
