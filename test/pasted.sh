#!/bin/sh
# Pastes long texts into the built program, $PROGRAM, each as one line.
set -eu

# Types the words on standard input as one line. The answer has to have the text $2, and come
# within $3 seconds.
expect_answer() {
  tr '\n' ' ' | timeout "$3" "$PROGRAM" > out || { echo "$1 got no answer in time"; exit 1; }
  tr -s '\n ' ' ' < out | grep -qF "$2" || { echo "$1 didn't get '$2'"; exit 1; }
}

# The whole of the text on standard input is too long, and its first 100 words get the answer $2.
check_paste() {
  tr ' ' '\n' > words
  expect_answer "$1" 'too long' 1 < words
  head -n 101 words | expect_answer "101 words of $1" 'too long' 1
  head -n 100 words | expect_answer "100 words of $1" "$2" 5
}

right='said the Hatter, and stopped.'
slips='At once!'

yes 'Hold the rabbit while Alice was beginning to get very tired of sitting by her sister' \
  | head -n 400 | check_paste 'a story of 6,400 words' "$right"

# It mustn't matter which words he doesn't know, or where they are.
known() { yes 'cozy nook funny bone bad salad' | head -n 1500; }

yes 'el sombrerero loco sirve la merienda' | head -n 1500 | check_paste 'another language' "$right"
seq 9000 | check_paste 'a column of numbers' "$right"
yes 'zat dunny vook' | head -n 3000 | check_paste 'words whose sounds he can guess' "$right"
{ echo 'Alice Dinah Gryphon Tweedledum'; known; } | check_paste 'names at the start' "$right"
{ known; echo 'Alice Dinah Gryphon Tweedledum'; } | check_paste 'names at the end' "$slips"

# Nor must it matter if he knows them all. Among rhymes, nearly every swap is real.
yes 'cozy nook' | head -n 1000 | check_paste 'a thousand cozy nooks' "$slips"
yes 'bat cat hat mat rat gnat fat flat vat chat' | head -n 900 | check_paste 'rhymes' "$slips"

# Whether a word before "and" may describe depends on every word after it.
yes 'bat and cat and hat or mat and rat and' | head -n 900 | check_paste 'joined rhymes' "$slips"
