#!/bin/sh
# Plays the built program, $PROGRAM. It runs in an empty folder.
set -eu

expect_text() {
  grep -qF -- "$1" out || { echo "expected '$1', but got: $(cat out)"; exit 1; }
}

printf 'a cozy nook\nquit\n' | "$PROGRAM" > out
expect_text 'a [c]ozy [n]ook -> a [n]osy [c]ook'

# Bytes that aren't text count as spaces.
printf 'funny\377\033bone\n' | "$PROGRAM" > out
expect_text '[b]unny [ph]one'
