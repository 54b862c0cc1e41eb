#!/bin/sh
# Gives the built program, $PROGRAM, input that no careful player would. It runs in an empty folder.
set -eu

# Bytes that aren't text are never echoed, and a last line needs no ending.
printf '\377\376\033[2J\000\nmenu' | "$PROGRAM" --seed 1 > out
grep -q 'winter squash' out
test "$(LC_ALL=C tr -d '\n -~' < out | wc -c)" -eq 0

# A line of 100,000 dishes, and then as many lines.
yes 'belly jeans' | head -n 100000 > lines
{ tr '\n' ' ' < lines; echo; cat lines; } | "$PROGRAM" --seed 1 > out
test "$(grep -c 'Ivy frowns' out)" -eq 200000

# The same while dishes are drowned, where each guess asks what the player can hear.
yes 'lemon tart' | head -n 100000 > lines
{ echo 'bacon sandwich, treacle tart, jelly beans'; tr '\n' ' ' < lines; echo; cat lines; } |
  "$PROGRAM" --seed 1 --noisy > out
test "$(grep -c 'Nobody ordered lemon tart' out)" -eq 200000

# The seeds at each end of the range.
for seed in -9223372036854775808 9223372036854775807; do
  echo 'give up' | "$PROGRAM" --night bad --seed "$seed" > out
  grep -q 'He says:' out
done

# Input that can't be read, such as a folder, exits with 1 and says why.
code=0
"$PROGRAM" --seed 1 < . > out 2> errors || code=$?
test "$code" -eq 1
grep -q 'standard input' errors
