#!/bin/sh
# Binds stories that come close to the default limit, and one that's far over it.
set -eu

expect_summary() {
  timeout 10 "$PROGRAM" "$1" > booklet 2> report || { echo "$1 failed or was slow"; exit 1; }
  grep -qF -- "$2" report || { echo "$1: expected '$2', but got: $(head -1 report)"; exit 1; }
}

# Binds $1 both ways. The report has to give the counts in $2, and each booklet's real length.
expect_compact() {
  timeout 20 "$PROGRAM" "$1" > booklet 2> report || { echo "$1 failed or was slow"; exit 1; }
  timeout 20 "$PROGRAM" "$1" --compact > compact 2> report || { echo "$1 didn't compact"; exit 1; }
  expected="Compact: $2, in $(($(wc -l < compact))) lines instead of $(($(wc -l < booklet)))"
  got=$(sed -n '2s/\([0-9]\),\([0-9]\)/\1\2/gp' report)
  [ "$got" = "$expected" ] || { echo "$1: expected '$expected', but got: $got"; exit 1; }
}

# Prints a story that sets $1 facts, runs through $2 scenes that read alike, and tests the facts.
story() {
  awk -v facts="$1" -v scenes="$2" 'BEGIN {
    for (i = 0; i < 80; i++) prose = prose "word "
    for (i = 0; i < facts; i++) print "* Yes\n  @set f" i "\n* No\n@rejoin"
    for (i = 0; i < scenes; i++) print prose "\n* On\n@rejoin"
    for (i = 0; i < facts; i++) print "[if f" i "] You chose " i "."
    print "@end"
  }'
}

story 0 9999 > long.story
expect_summary long.story '10,000 passages, from 10,000 combinations'
expect_compact long.story '10000 passages under 2 headings'

story 1 4998 > late.story
expect_summary late.story '9,999 passages, from 9,999 combinations'
expect_compact late.story '9999 passages under 4 headings'

story 12 0 > wide.story
expect_summary wide.story '8,191 passages, from 8,191 combinations'
expect_compact wide.story '8191 passages under 14 headings'

# A last chapter of 1,000 words has 4,096 versions, which are cut into many more parts.
awk 'BEGIN {
  for (i = 0; i < 80; i++) prose = prose " word"
  for (i = 0; i < 12; i++) print "* Yes\n  @set f" i "\n* No\n@rejoin"
  for (i = 0; i < 12; i++) print "Scene " i prose "\n[if f" i "] You chose " i ".\n"
  print "@end"
}' > chapter.story
expect_compact chapter.story '16381 passages under 26 headings'
[ "$(grep -c -e '^Scene' -e '^You chose' compact)" = 24 ]

# One paragraph has a very long line of near misses, and then a misplaced mark on every line.
awk 'BEGIN {
  for (i = 0; i < 100000; i++) printf "a@end [iffy - and//or "
  print ""
  for (i = 0; i < 100000; i++) print "You run. -> Cellar"
  print "@end"
  for (i = 0; i < 100000; i++) print "@set lamp"
}' > slips.story
expect_summary slips.story '1 passage, from 1 combination'
[ "$(grep -c '"->" is printed as text' report)" = 100000 ]
[ "$(grep -c 'no reader carries out this @set' report)" = 100000 ]

# Each of 10,000 chapters has its own file in one folder.
mkdir chapters
awk 'BEGIN {
  for (i = 0; i < 10000; i++) {
    file = "chapters/" i ".story"
    print "# Part " i "\nScene " i ".\n" (i < 9999 ? "-> Part " (i + 1) : "@end") > file
    close(file)
  }
}'
echo '@include chapters/' > folder.story
expect_summary folder.story '10,000 passages, from 10,000 combinations'

story 60 0 > huge.story
code=0
timeout 10 "$PROGRAM" huge.story > booklet 2> report || code=$?
[ "$code" = 1 ] && [ ! -s booklet ] || { echo "huge.story wasn't refused"; exit 1; }
grep -qF 'more combinations than --limit 10000' report

code=0
timeout 10 "$PROGRAM" huge.story --compact > compact 2> refusal || code=$?
[ "$code" = 1 ] && [ ! -s compact ] && cmp -s report refusal || { echo "--compact differs"; exit 1; }
