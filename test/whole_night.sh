#!/bin/sh
# Plays the built program from midnight to the end, first normally and then with huge input.
set -e

printf '%s\n' "what's the mango?" "was it him?" "I promise" sleep sleep sleep no no no > short.txt
"$PROGRAM" --seed 7 < short.txt > first.txt
grep -q "_ _ _ _ T" first.txt
grep -q "Rajat" first.txt
test "$(tail -n 2 first.txt)" = "THE END"

# The same seed gives the same night, through a pipe too.
cat short.txt | "$PROGRAM" --seed 7 | cmp - first.txt

# A promise of a megabyte is remembered to its last word, after 5,000 lines that she can't follow.
{
  printf 'I promise '
  yes 'very' | head -n 200000 | tr '\n' ' '
  echo 'faithfully'
  yes 'we are a gazebo' | head -n 5000
  printf '%s\n' sleep sleep sleep no no no
} > long.txt
"$PROGRAM" --seed 7 < long.txt > second.txt
grep -q "faithfully" second.txt
test "$(tail -n 2 second.txt)" = "THE END"

# With every passage told, a question of a megabyte is answered by its last word.
{
  printf '%s\n' sleep sleep peacock mango bicycle kite umbrella train key radio moon fish sorry
  printf 'what about the '
  yes 'very' | head -n 200000 | tr '\n' ' '
  echo 'milkman?'
} > asking.txt
"$PROGRAM" --seed 7 < asking.txt > third.txt
grep -q "One litre" third.txt

# A line of a megabyte is taken back by an oops of a megabyte, and then so are 5,000 sleeps.
{
  yes 'is it a gazebo?' | head -n 5000
  printf 'you are '
  yes 'very' | head -n 200000 | tr '\n' ' '
  printf 'silly\noops'
  yes '!!!!' | head -n 200000 | tr '\n' ' '
  echo
  yes 'sleep oops' | head -n 5000 | tr ' ' '\n'
} > slips.txt
"$PROGRAM" --seed 7 < slips.txt > fourth.txt
test "$(grep -c "It's that drum" fourth.txt)" = 5001
test "$(grep '^\[' fourth.txt | tail -n 1)" = "[ 12:00 am | pale orange | _ _ _ _ _ ]"

# A guess and a false hint are each heard beside a megabyte of other talk.
{
  printf '%s\n' "I won't help him" peacock
  printf 'the peacock was Bunty'
  yes ', his socks did not match' | head -n 40000 | tr -d '\n'
  printf '\n%s' sleep sleep sleep ''
  yes "don't panic," | head -n 80000 | tr '\n' ' '
  printf '%s\n' 'try the key' no no
} > reasons.txt
"$PROGRAM" --seed 7 < reasons.txt > fifth.txt
grep -q "_ _ J _ _" fifth.txt
grep -q "He dives for the key" fifth.txt
grep -q "help him’. Kept" fifth.txt
