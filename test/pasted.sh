#!/bin/sh
# Pastes long texts into the built program, $PROGRAM, each as one line.
set -eu

# Types the words on standard input as one order, which he has to get right within seconds.
expect_quick_answer() {
  tr '\n' ' ' | timeout 20 "$PROGRAM" > out || { echo "$1 got no answer in time"; exit 1; }
  tr -s '\n ' ' ' < out | grep -qF 'said the Hatter, and stopped.' || { echo "$1 slipped"; exit 1; }
}

yes 'Hold the rabbit while Alice was beginning to get very tired of sitting by her sister' \
  | head -n 400 | expect_quick_answer 'a story of 6,400 words'
