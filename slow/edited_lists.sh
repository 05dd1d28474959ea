#!/bin/sh
# Keeps some shops, and opens them in builds whose lists have been edited. It needs `stet` on the
# PATH, and builds copies of the project in a temporary folder.
set -eu

project=$(cd "$(dirname "$0")/.." && pwd)
work=$(mktemp -d)
trap 'rm -rf "$work"' EXIT
cd "$work"
cp -R "$project/package.stet" "$project/README.md" "$project/saved" "$project/src" "$project/words" .

# Types standard input into a game on the shop $1, and leaves the story in `out`, as one line.
visit() { tmp/main --seed 1 --shop "$1" | tr -s '\n ' ' ' > out; }
expect_text() { grep -qE -- "$1" out || { echo "expected '$1', but got: $(cat out)"; exit 1; }; }
edit_list() { sed "$2" "words/$1" > edited; mv edited "words/$1"; }

stet build
printf 'a cozy nook\nnext\n' | visit cat
expect_text 'In came the Cheshire Cat'
{ grep '^[0-9]' words/customers.txt | sed 's/.*/next/'; echo next; } | visit bishop
expect_text 'In came the Bishop'
echo idea | visit tot
expect_text 'Try asking for a pickled tot'
printf 'idea\nidea\n' | visit pharaoh
expect_text 'Try asking for a speeding pharaoh'

# "Flap" is no longer a thing, the Cat is gone, "nosy" has another gag, and there's a new customer.
edit_list things.txt 's/ flap / /; s/ flap$//'
edit_list qualities.txt 's/^nosy: .*/nosy: peering through the keyhole/'
edit_list customers.txt '/Cheshire Cat/d'
echo '1 | the Scullery Maid | cozy nook | I need a nosy cook.' >> words/customers.txt

# And a word that's off limits has the sound of "sparrow", so a speeding pharaoh slips to it.
edit_list things.txt 's/ sparrow / /'
edit_list rhymes/short-vowels.txt 's/ knob / /'
edit_list rhymes/long-words.txt 's/ sparrow/ knob=S.P/'
stet build

echo 'funny bone' | visit cat
expect_text 'nosy cook was still reading your letters'
expect_text '\(Things in the shop: 1\. Feathers: 0\.\).* the Cheshire Cat had gone home.* Ding!'

# She wants what that shop already has, so she only comes to the other one.
yes next | head -n 60 | visit cat
if grep -qE 'Scullery Maid|Cheshire Cat' out; then echo "got: $(cat out)"; exit 1; fi

printf 'next\nnext\n' | visit bishop
expect_text 'the Bishop was still waiting.* In came the Scullery Maid.* In came the Gryphon'

echo yes | visit tot
expect_text 'A tickled pot!'
printf 'yes\na speeding pharaoh\n' | visit pharaoh
expect_text 'Yes, but a WHAT.*A feeding knob!'
echo 'The shops survived.'
