# Reviews

## 2027-01-09, at 60766d9

### What I tried
All of it was on the built program. Nothing went wrong but what's listed below.
- Odd orders: numbers, accents, emoji, control characters, manners that look like commands, the possessive of every regular noun, 100 rhymes, ten million words, and a word of 100 MB.
- 200 random games of 150 lines, each played unbroken and again in a kept shop that was closed every few lines. The answers were the same, and none crashed.
- Ordering suggestions until the Dormouse ran out, at about 10,800 things. None of the 10,634 that I searched had or slipped to a listed word. In that shop, the slowest answer took 0.6 s.
- A shop's file cut or changed at each byte, linked, oddly named, too large to save, piped into the game, and removed or replaced during a game. Also 100 kills, 150 races of four games for one file, a shop from the build before `yes`, and slow/edited_lists.sh.

I didn't try a power cut, or a file that the player may not write, since I ran as root.

### Bugs, worst first

**1. A possessive isn't heard if its plural ends in "-ies" or adds "-es", so a real swap is missed.**
- Input: `a fox's bone`, or `a puppy's funny bone`.
- Right answer: a boxes phone, and a puppies bunny phone, which is what `a foxes bone` and `a puppies funny bone` get. NOTES.md says that "a possessive is heard as the plural that sounds the same", and rule 4 that he gets an order right only when no real swap exists. `a cat's funny bone` does slip.
- What it did: he got both right and was astonished, adding `(He didn't know "fox's", and couldn't think how it might slip.)`, and the same for "puppy's". It goes for 137 nouns, among them witch, princess, bunny, baby, fairy and daddy.

**2. A file that's copied over an open shop is overwritten without a word.**
- Input, which is how a parent might put back a saved copy while a game is still open:

      printf 'cozy nook\nflat cap\n' | tmp/main --shop leo
      (echo funny bone; sleep 1; cp leo mia; echo jelly beans) | tmp/main --shop mia
      echo shop | tmp/main --shop mia

- Right answer: the second game stops with status 2, and mia keeps the nosy cook and the cat flap. NOTES.md says that "if another file has taken its place, the game stops and leaves that one alone". That's what happens if the copy is put there by `mv`.
- What it did: it answered "jelly beans" and exited with 0. Mia then held only a bunny phone and belly jeans. With `echo my diary > mia` in place of the `cp`, that text was lost in the same way.

**3. Several fish, sheep or deer are handed over as one.**
- Input: `two fish`, and then `shop`. So too `three sheep`, `ten deer` and `many moose`.
- Right answer: "two fish", which "were" numbered in chalk, as for `two cats`. NOTES.md says that "a plural is handed over with no article", and README.md that he knows the plurals of the words that name things.
- What it did: "down the chimney came a two fish. When you looked, the fish was numbered in chalk." The shop lists "a two fish" from then on.

**4. He puts "an" before a numeral that takes "a".**
- Input: `4 leaf clover`, with no article.
- Right answer: "a 4 leaf clover". The "an" is his own, and not the player's.
- What it did: "up shot an 4 leaf clover". `3 fish` is delivered and listed as "an 3 fish".

### For the owner to decide
README.md or NOTES.md allows each of these, but it could hurt a player.
- **Should the Dormouse steer clear of more words?** The list of words that are off limits can't judge a phrase. With seed 1, `a mound` gets "Try asking for a hairy mound", and `a ball` gets "a shaggy ball", although "balls" is listed. `idea` can give "a chubby tart" and "perky muffins". Made-up customers draw on the same ideas.
- **Should quitting put back a shop whose file has gone?** Only a line that changes something does. After `funny bone`, removing the file, and `quit`, the game says "(Your shop is being kept for next time.)", but there's no file, and the next visit opens an empty shop.
- **Should a build tell a newer shop from a damaged one?** The build before `yes` says of a sound shop that it "has been cut short or damaged", which invites throwing it away. That build can't be changed, but the next change to what's saved could do the same.
- **Should he slip on a guess?** "Pint mug" gets a mint pug, as he takes "pint" to rhyme with "flint", and "he's a mat" gets "mess a hat". He does say what he guessed, but a child who says it aloud will find that more than the openings moved.
