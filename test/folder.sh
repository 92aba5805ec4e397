#!/bin/sh
# What only a real file system shows: modes, planted links, named pipes and the kernel's lock.
set -eu

umask 077
echo "Once." > Ash.txt
"$PROGRAM" spring init --editor Eve --places 1
"$PROGRAM" spring add Ash.txt
modes=$(stat -c %a spring spring/round.json spring/stories spring/stories/1.txt | tr '\n' ' ')
[ "$modes" = "2770 660 2750 640 " ] || { echo "wrong modes: $modes"; exit 1; }

expect_exit() {
  expected=$1
  shift
  code=0
  "$@" || code=$?
  [ "$code" = "$expected" ] || { echo "$*: exited with $code, and not $expected"; exit 1; }
}

mkfifo pipe
expect_exit 2 "$PROGRAM" spring add pipe

echo private > diary
echo "Twice." > Birch.txt
ln -s ../../diary spring/stories/2.txt
expect_exit 2 "$PROGRAM" spring add Birch.txt
[ "$(cat diary)" = private ]

# A link isn't a copy even if it leads to the right bytes, and nor is a pipe or a folder.
rm spring/stories/2.txt
for plant in "ln -s ../../Birch.txt" mkfifo mkdir; do
  $plant spring/stories/2.txt
  expect_exit 2 "$PROGRAM" spring add Birch.txt 2> refusal
  grep -q 'stories/2.txt is in the way' refusal
  rm -d spring/stories/2.txt
done

# Private files that the editor has shelved herself are opened to the readers, and not replaced.
"$PROGRAM" autumn init --editor Eve --places 1
mkdir autumn/stories
cp Ash.txt autumn/stories/1.txt
cp diary autumn/stories/notes
# An editor who has a second group may have left them in that.
other_group=$(id -G | awk '{ print $NF }')
[ "$(id -u)" != 0 ] || other_group=1
chgrp "$other_group" autumn/stories autumn/stories/1.txt 2> /dev/null || true
before=$(stat -c '%i %y' autumn/stories/1.txt)
"$PROGRAM" autumn add autumn/stories/1.txt Birch.txt
[ "$(stat -c '%i %y' autumn/stories/1.txt)" = "$before" ]
modes=$(stat -c %a autumn/stories autumn/stories/* | tr '\n' ' ')
[ "$modes" = "2750 640 640 600 " ] || { echo "wrong modes: $modes"; exit 1; }
[ "$(stat -c %g autumn autumn/stories autumn/stories/*.txt | uniq | wc -l)" = 1 ]

# A backup that holds flock(1) on the folder keeps changes out until it's done.
expect_exit 124 flock --close spring timeout 1 "$PROGRAM" spring join Ann
"$PROGRAM" spring join Ann

# A manuscript's path opens as it's printed, even if the folder's name isn't UTF-8.
latin1=$(printf 'et\351')
"$PROGRAM" "$latin1" init --editor Eve --places 1
"$PROGRAM" "$latin1" add Ash.txt Birch.txt
cmp Ash.txt "$("$PROGRAM" "$latin1" next | LC_ALL=C awk 'NR == 2 { print $3 }')"
