#!/bin/sh
# Plays the built program, $PROGRAM. It runs in an empty folder.
set -eu

expect_text() {
  tr '\n' ' ' < out | grep -qF -- "$1" || { echo "expected '$1', but got:"; tail -n 30 out; exit 1; }
}

# A walkthrough of one morning: to the carters' stop, after the carter, and then after the boots.
"$PROGRAM" --seed 3 > out <<'COMMANDS'
north
follow
follow
follow
follow
follow
sniff
follow soap horse
follow
follow
greet soap horse
sniff float
go school
follow maud
follow
sniff
go forge
greet soot smoke
go pasture
sniff shoes
follow bram
COMMANDS
expect_text 'So that is Maud'
expect_text 'the whole rasher'

# The longest game, which ends at dusk however much input is left.
yes wait | "$PROGRAM" > out
expect_text 'lanterns'

# Commands that take no time, two 10 MB lines, and bytes that aren't text.
{
  yes think | head -n 20000
  yes hint | head -n 20000
  printf 'follow '
  yes wool | head -n 2000000 | tr '\n' ' '
  printf '\nsniff '
  yes blah | head -n 2000000 | tr '\n' ' '
  printf '\n\377\376\000\033[2J\nquit\n'
} | "$PROGRAM" --seed 3 > out
expect_text 'I put my head on one side'
expect_text 'lie down'

# Barks and hints on the ride, which take no time either.
{
  printf 'go dairy\ngreet\nsniff float\ngo school\nsniff\nfollow maud\n'
  yes bark | head -n 20000
  yes hint | head -n 20000
} | "$PROGRAM" --seed 3 > out
expect_text 'From the south I hear Maud, with a pony and a clank of cans.'
expect_text 'I should follow Maud from the dairy.'

# A whole day's sniffs in one place to recall, and a 10 MB line that's mostly punctuation.
{
  printf 'go coal\ngreet\n'
  yes 'sniff scales' | head -n 260
  yes 'follow bacon cream' | head -n 20000
  printf 'follow '
  yes '[blah]…' | head -n 1100000 | tr -d '\n'
  printf '“Albert”\n'
} | "$PROGRAM" --seed 20 > out
expect_text 'No trail here, but it was on the scales: Albert.'

code=0
"$PROGRAM" --seed dog < /dev/null 2> out || code=$?
[ "$code" = 2 ] || { echo "a bad seed gave exit code $code"; exit 1; }
