#!/bin/sh
# Eight real processes read at once until the shortlist is settled, again after the best story is
# withdrawn, and again with a quorum. They share one taste, so the right shortlist is known.
set -eu

stories=150

# The strongest is 1. Since 151 is prime, no two stories have the same rank.
rank() { echo $(($1 * 37 % 151)); }

read_until_settled() {
  while :; do
    code=0
    pair=$(timeout 60 "$PROGRAM" spring --as "$1" next --wait 2> "$1.err") || code=$?
    [ $code != 3 ] || return 0
    [ $code = 0 ] || { cat "$1.err"; return 1; }
    set -- "$1" $(echo "$pair" | awk '/^  / { print $1 }')
    [ "$(rank "$2")" -lt "$(rank "$3")" ] || set -- "$1" "$3" "$2"
    "$PROGRAM" spring --as "$1" prefer "$2" "$3" >> "$1.log"
  done
}

expect_shortlist() {
  readers=
  for name in A B C D E F G H; do
    "$PROGRAM" spring join $name > /dev/null
    read_until_settled $name &
    readers="$readers $!"
  done
  for reader in $readers; do wait "$reader"; done

  "$PROGRAM" spring shortlist > shortlist
  found=$(sed '/^$/q' shortlist | awk -F'"' '/^  / { print $2 }' | sort -n | tr '\n' ' ')
  [ "$found" = "$1 " ] || { echo "expected ranks $1, but got $found"; exit 1; }
}

mkdir in
files=
for number in $(seq $stories); do
  echo "Story $number" > "in/$(rank "$number").txt"
  files="$files in/$(rank "$number").txt"
done

"$PROGRAM" spring init --editor Eve --places 5
"$PROGRAM" spring add $files > added
best=$(awk '$3 == "\"1\"" { print $2 }' added)
"$PROGRAM" spring join A
"$PROGRAM" spring --as A declare "$best"

expect_shortlist "1 2 3 4 5"
[ "$(grep -c 'is excluded' shortlist)" = $((stories - 5)) ]
if grep -s '"1"' A.log; then echo "A judged a story that they're connected to"; exit 1; fi

"$PROGRAM" spring withdraw "$best" > /dev/null
expect_shortlist "2 3 4 5 6"
if grep '"1"' shortlist; then echo "an exclusion rests on a withdrawn story"; exit 1; fi

"$PROGRAM" spring quorum 2 > /dev/null
expect_shortlist "2 3 4 5 6"
if grep verdict shortlist | grep -v '; verdict'; then echo "a link has only one reader"; exit 1; fi
if sed -n 's/(verdict [0-9]*,//p' ./*.log | sort | uniq -d | grep .; then
  echo "a reader judged a pair twice"; exit 1
fi

# Every verdict that was acknowledged is on the record.
[ "$(cat ./*.log | grep -c Recorded)" = "$(grep -o '"stronger"' spring/round.json | wc -l)" ]
