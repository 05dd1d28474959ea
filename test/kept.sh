#!/bin/sh
# Keeps shops on a real disk with the built program, $PROGRAM. It runs in an empty folder.
set -eu

fail() { echo "$1"; exit 1; }
expect_text() { grep -qF -- "$1" out || fail "expected '$1', but got: $(cat out)"; }

# The game on the shop $1 has to be refused, with one line that names it.
expect_refusal() {
  status=0
  echo 'cozy nook' | timeout 10 "$PROGRAM" --shop "$1" > refused 2> why || status=$?
  [ "$status" = 2 ] && [ ! -s refused ] && [ "$(wc -l < why)" = 1 ] && grep -qF "$1" why \
    || fail "$1 wasn't refused properly: $status, $(cat refused why)"
}

# Starts a game on the shop $1, types $2, and waits for the answer $3.
start_game() {
  rm -f typed out
  mkfifo typed
  "$PROGRAM" --shop "$1" > out 2> err < typed &
  game=$!
  exec 3> typed
  echo "$2" >&3
  tries=0
  until grep -qsF "$3" out || [ "$tries" = 2000 ]; do
    sleep 0.01
    tries=$((tries + 1))
  done
  expect_text "$3"
}

kill_game() { kill -9 "$game"; wait "$game" 2> /dev/null || true; }

# A killed game loses nothing, and keeps nobody out. One that's open does, by any path.
mkdir shops
ln -s shops/mia link
start_game shops/mia 'funny bone' '[b]unny [ph]one'
kill_game
start_game link shop '* a bunny phone'
for name in shops/mia ./shops/../shops/mia link; do expect_refusal "$name"; done
echo 'cozy nook' | "$PROGRAM" --shop shops/leo > out
expect_text '[n]osy [c]ook'

# Nobody gets in between one save and the next.
yes 'cozy nook' >&3 &
typist=$!
for _ in $(seq 200); do expect_refusal shops/mia; done
kill_game
exec 3>&-
wait "$typist" || true
"$PROGRAM" --shop shops/mia < /dev/null > out
expect_text '(Things in the shop: 2.'
[ -L link ] && [ "$(ls -A shops | tr '\n' ' ')" = 'leo mia ' ] || fail "left: $(ls -Al . shops)"

# Whenever it's killed, the shop has all that was seen, and at most one more.
for delay in 0.01 0.02 0.03 0.05 0.08 0.13; do
  printf 'cozy nook\ncozy nook\n' | "$PROGRAM" --shop "killed$delay" > out
  yes 'cozy nook' | "$PROGRAM" --shop "killed$delay" >> out &
  game=$!
  sleep "$delay"
  kill_game
  seen=$(grep -cF '[n]osy [c]ook' out)
  echo shop | "$PROGRAM" --shop "killed$delay" > out
  grep -qE "ordered ($seen|$((seen + 1))) times" out || fail "$seen were seen, but: $(cat out)"
done

# A link may lead to a shop that hasn't been made yet.
ln -s ann new_link
echo 'funny bone' | "$PROGRAM" --shop new_link > out
echo shop | "$PROGRAM" --shop ann > out
expect_text '* a bunny phone'

# These can't hold a shop.
mkfifo pipe
for name in shops pipe /dev/null nowhere/mia; do expect_refusal "$name"; done
[ ! -e nowhere ] || fail 'a folder was made'

# A shop that's copied over an open one is left alone, and the next order gets no answer.
start_game ann 'funny bone' '[b]unny [ph]one'
cp shops/leo ann
echo 'jelly beans' >&3
exec 3>&-
status=0
wait "$game" || status=$?
[ "$status" = 2 ] && cmp shops/leo ann && ! grep -qF belly out || fail "got: $(cat out err)"

# If the shop's folder goes away, the next order gets no answer.
start_game shops/leo 'funny bone' '[b]unny [ph]one'
mv shops moved
echo 'flat cap' >&3
exec 3>&-
status=0
wait "$game" || status=$?
[ "$status" = 2 ] && grep -qF shops/leo err && ! grep -qF flap out || fail "got: $(cat out err)"
