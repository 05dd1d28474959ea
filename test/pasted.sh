#!/bin/sh
# Pastes long texts into the built program, $PROGRAM, each as one line.
set -eu

# Types the words on standard input as one order, which he has to get right within seconds.
expect_quick_answer() {
  tr '\n' ' ' | timeout 20 "$PROGRAM" > out || { echo "$1 got no answer in time"; exit 1; }
  tr -s '\n ' ' ' < out | grep -qF 'said the Hatter, and stopped.' || { echo "$1 slipped"; exit 1; }
}

yes 'Hold the rabbit while Alice was beginning to get very tired of sitting by her sister' \
  | head -n 400 | expect_quick_answer 'a story of 6,400 words'

# Whatever a text is made of, it has words that he doesn't know. It mustn't matter which, or where.
known() { yes 'cozy nook funny bone bad salad' | head -n 1500; }

yes 'el sombrerero loco sirve la merienda' | head -n 1500 | expect_quick_answer 'another language'
seq 9000 | expect_quick_answer 'a column of numbers'
yes 'zat dunny vook' | head -n 3000 | expect_quick_answer 'words whose sounds he can guess'
{ echo 'Alice Dinah Gryphon Tweedledum'; known; } | expect_quick_answer 'names at the start'
{ known; echo 'Alice Dinah Gryphon Tweedledum'; } | expect_quick_answer 'names at the end'

yes 'cozy nook' | head -n 1000 | tr '\n' ' ' | timeout 1 "$PROGRAM" > out \
  || { echo 'a thousand cozy nooks got no answer within a second'; exit 1; }
grep -qF 'too long' out || { echo "a thousand cozy nooks weren't too long"; exit 1; }
