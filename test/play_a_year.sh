#!/bin/sh
# Plays the built program through a whole year, using every command each week.
set -eu

{
  echo 'shelf cabbage 4 ketchup 2 tortillas 4 spinach 4 tomatoes 8 feta 2'
  echo 'order tortillas 8 spinach 6 tomatoes 14 feta 4'
  echo 'keep onions 32 pasta 21 tortillas 12 tofu 0'
  for _ in $(seq 52); do printf 'shelf\nchat\nchat\nnotes\nregister\nrecipes\nhelp\nopen\n'; done
} > moves

"$PROGRAM" --seed 2 < moves > first
"$PROGRAM" --seed 2 < moves > second
cmp first second
grep -q "^THE YEAR'S REPORT" first
test "$(grep -c '^Kept  ' first)" = 52
grep -q 'after \$816.00 in wages' first
awk 'length > 80 { print "too wide: " $0; exit 1 }' first

# Neither a very long line nor one that isn't text ends the game.
{
  yes 'order eggs 1' | head -n 200000 | tr '\n' ' '
  printf '\n\377\376\nquit\n'
} | "$PROGRAM" > odd
grep -q 'You hang up your apron' odd
