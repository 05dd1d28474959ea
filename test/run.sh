#!/bin/sh
# Plays the built program, $PROGRAM. It runs in an empty folder.
set -eu

expect_text() {
  grep -qF -- "$1" out || { echo "expected '$1', but got: $(cat out)"; exit 1; }
}

printf 'a cozy nook\nquit\n' | "$PROGRAM" > out
expect_text 'a [c]ozy [n]ook -> a [n]osy [c]ook'

# Bytes that aren't text count as spaces.
printf 'funny\377\033bone\n' | "$PROGRAM" > out
expect_text '[b]unny [ph]one'

# This order is nearly as long as one can be, and has hundreds of real slips.
yes 'cozy nook funny bone bad salad' | head -n 16 | tr '\n' ' ' | "$PROGRAM" > out
expect_text 'At once!'

# Its manners have no limit. These are 100,000 words.
{
  yes 'hello could you please get me' | head -n 10000
  echo 'a cozy nook'
  yes 'thanks thank you please' | head -n 10000
} | tr '\n' ' ' | "$PROGRAM" > out
expect_text '"A cozy nook? At once!"'

# A long visit fills the shop.
{ yes 'cozy nook' | head -n 1000; echo shop; } | "$PROGRAM" > out
expect_text '* a nosy cook, reading your letters (ordered 1000 times)'

# He answers each line before the next is typed.
mkfifo typed
"$PROGRAM" < typed > out &
exec 3> typed
echo 'jelly beans' >&3
tries=0
until grep -qF '[b]elly [j]eans' out || [ "$tries" = 200 ]; do
  sleep 0.1
  tries=$((tries + 1))
done
expect_text '[b]elly [j]eans'
exec 3>&-
wait $!
