#!/bin/sh
# Plays the built program, $PROGRAM.
set -e

# The example in README.md.
printf '%s\n' 'ask ratna' 'look snacks' 'ask sri' 'ask endang' 'ask dimas about his part' \
  'pace klepon ladder' 'compare 41' 'accuse ratna' > moves
"$PROGRAM" --seed 3 < moves > game
grep -q 'smear of palm' game
grep -q 'I play on beats 1, 2, 5, 13 and 14' game
grep -q '^SOLVED, with no hints' game

# The same seed and moves give the same game.
"$PROGRAM" --seed 3 < moves | cmp - game

# The smallest and largest seeds, and a random one, all have a solution.
for options in '--seed 0' '--seed 18446744073709551615' ''; do
  echo 'give up' | "$PROGRAM" $options | grep -q 'RICE'
done

# A megabyte of nonsense and bytes that aren't text are just not understood.
{ head -c 1000000 /dev/zero | tr '\0' x; printf '\n\377\376\000\naccuse ratna\n'; } > noise
"$PROGRAM" --seed 3 < noise > game
[ "$(grep -c 'looks at you politely' game)" = 2 ]
grep -q '^SOLVED, with no hints' game

# A hard night is settled by two timing questions, the first of them a megabyte long.
{
  printf 'ask sri when'
  head -c 150000 /dev/zero | tr '\0' x | sed 's/x/ ladder/g'
  printf '\n%s' 'ask endang when the stool went over' 'accuse ratna'
} > moves
"$PROGRAM" --seed 3 --hard < moves > game
grep -q '^One question left' game
grep -q 'That leaves beat 41' game
grep -q '^SOLVED, with no hints' game

# Once everybody is heard, the parts are compared at an event, even if it's named for a megabyte.
{
  printf 'ask %s\n' karto sri joko ratna endang dimas tari darmo
  printf 'compare'
  head -c 100000 /dev/zero | tr '\0' x | sed 's/x/ pot plank/g'
} > moves
"$PROGRAM" --seed 3 < moves > game
grep -q '^The plank flung the rice pot on beat 53\.$' game
"$PROGRAM" --seed 3 --hard < moves > game
grep -q "^Your notes don't give that beat yet" game

# A megabyte of foreign words, signs or clauses is refused for free.
repeated() { head -c 200000 /dev/zero | tr '\0' x | sed "s/x/$1/g"; }
{
  printf 'accuse %s sri\n' "$(repeated 'не ')"
  printf 'compare %s - 5\n' "$(repeated '- sri')"
  printf 'when crash%s\n' "$(repeated ', gong')"
  printf '%s\n' notes 'accuse ratna'
} > moves
"$PROGRAM" --seed 3 --hard < moves > game
for reply in 'Name just one player' 'Give one beat' 'Name one suspect' 'Three questions left' SOLVED; do
  grep -q "^$reply" game
done
