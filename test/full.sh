#!/bin/sh
# Fills a kept shop with 5,000 deliveries, nearly all different, and times $PROGRAM on it.
set -eu

# The Dormouse's own ideas are the hardest, since he has to pass over each one to find another.
for seed in 1 2 3 4; do yes idea | head -n 6000 | "$PROGRAM" --seed "$seed"; done \
  | tr -s '\n ' ' ' | grep -o 'asking for [^,]*' | cut -d ' ' -f 3- > ideas
{ awk '!seen[$0]++' ideas; seq -f 'hat %g' 5000; } | head -n 5000 \
  | "$PROGRAM" --seed 1 --shop full > /dev/null

# Each of these has half a second to open the shop and answer as well.
for order in 'funny bone' 'a purple elephant' yes 'take a shower'; do
  echo "$order" | timeout 0.5 "$PROGRAM" --shop full > out \
    || { echo "'$order' got no answer in time"; exit 1; }
  grep -qE 'Things in the shop: (49|50)[0-9][0-9]\.' out || { cat out; exit 1; }
done
