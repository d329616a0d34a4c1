#!/bin/sh
# Plays the built program through a whole year, using every command each week.
set -eu

{
  echo 'shelf cabbage 4 ketchup 2 tortillas 4 spinach 4 tomatoes 8 feta 2'
  echo 'order tortillas 8 spinach 6 tomatoes 14 feta 4'
  echo 'keep onions 32 pasta 21 tortillas 12 tofu 0'
  for _ in $(seq 52); do printf 'shelf\nchat\nchat\nnotes\nregister\nrecipes\nhelp\nopen\n'; done
} > moves

"$PROGRAM" --seed 2 < moves > first
"$PROGRAM" --seed 2 < moves > second
cmp first second
grep -q "^THE YEAR'S REPORT" first
test "$(grep -c '^Kept  ' first)" = 52
grep -q 'after \$816.00 in wages' first
awk 'length > 80 { print "too wide: " $0; exit 1 }' first

# The same game, given up after the last chats of week 51. The last five lines only look and open.
{ head -n "$(($(wc -l < moves) - 5))" moves; echo quit; } | "$PROGRAM" --seed 2 > early
grep -q "^THE YEAR'S REPORT, after 51 weeks$" early
grep -q '^Your profit so far: .*, after \$816.00 in wages' early

# Neither a very long line nor one that isn't text ends the game.
{
  yes 'order eggs 1' | head -n 200000 | tr '\n' ' '
  printf '\n\377\376\nquit\n'
} | "$PROGRAM" > odd
grep -q 'You hang up your apron' odd
