# Reviews

## 2027-01-09, at 60766d9

### What I tried
All of it was on the built program. Nothing went wrong but what's listed below.
- Odd orders: numbers, accents, emoji, control characters, manners that look like commands, the possessive of every regular noun, 100 rhymes, ten million words, and a word of 100 MB.
- 200 random games of 150 lines, each played unbroken and again in a kept shop that was closed every few lines. The answers were the same, and none crashed.
- Ordering suggestions until the Dormouse ran out, at about 10,800 things. None of the 10,634 that I searched had or slipped to a listed word. In that shop, the slowest answer took 0.6 s.
- A shop's file cut or changed at each byte, linked, oddly named, too large to save, piped into the game, and removed or replaced during a game. Also 100 kills, 150 races of four games for one file, a shop from the build before `yes`, and slow/edited_lists.sh.

I didn't try a power cut, or a file that the player may not write, since I ran as root.

### Bugs, worst first

**1. A possessive isn't heard if its plural ends in "-ies" or adds "-es", so a real swap is missed.**
- Input: `a fox's bone`, or `a puppy's funny bone`.
- Right answer: a boxes phone, and a puppies bunny phone, which is what `a foxes bone` and `a puppies funny bone` get. NOTES.md says that "a possessive is heard as the plural that sounds the same", and rule 4 that he gets an order right only when no real swap exists. `a cat's funny bone` does slip.
- What it did: he got both right and was astonished, adding `(He didn't know "fox's", and couldn't think how it might slip.)`, and the same for "puppy's". It goes for 137 nouns, among them witch, princess, bunny, baby, fairy and daddy.

**2. A file that's copied over an open shop is overwritten without a word.**
- Input, which is how a parent might put back a saved copy while a game is still open:

      printf 'cozy nook\nflat cap\n' | tmp/main --shop leo
      (echo funny bone; sleep 1; cp leo mia; echo jelly beans) | tmp/main --shop mia
      echo shop | tmp/main --shop mia

- Right answer: the second game stops with status 2, and mia keeps the nosy cook and the cat flap. NOTES.md says that "if another file has taken its place, the game stops and leaves that one alone". That's what happens if the copy is put there by `mv`.
- What it did: it answered "jelly beans" and exited with 0. Mia then held only a bunny phone and belly jeans. With `echo my diary > mia` in place of the `cp`, that text was lost in the same way.

**3. Several fish, sheep or deer are handed over as one.**
- Input: `two fish`, and then `shop`. So too `three sheep`, `ten deer` and `many moose`.
- Right answer: "two fish", which "were" numbered in chalk, as for `two cats`. NOTES.md says that "a plural is handed over with no article", and README.md that he knows the plurals of the words that name things.
- What it did: "down the chimney came a two fish. When you looked, the fish was numbered in chalk." The shop lists "a two fish" from then on.

**4. He puts "an" before a numeral that takes "a".**
- Input: `4 leaf clover`, with no article.
- Right answer: "a 4 leaf clover". The "an" is his own, and not the player's.
- What it did: "up shot an 4 leaf clover". `3 fish` is delivered and listed as "an 3 fish".

### For the owner to decide
README.md or NOTES.md allows each of these, but it could hurt a player.
- **Should the Dormouse steer clear of more words?** The list of words that are off limits can't judge a phrase. With seed 1, `a mound` gets "Try asking for a hairy mound", and `a ball` gets "a shaggy ball", although "balls" is listed. `idea` can give "a chubby tart" and "perky muffins". Made-up customers draw on the same ideas.
- **Should quitting put back a shop whose file has gone?** Only a line that changes something does. After `funny bone`, removing the file, and `quit`, the game says "(Your shop is being kept for next time.)", but there's no file, and the next visit opens an empty shop.
- **Should a build tell a newer shop from a damaged one?** The build before `yes` says of a sound shop that it "has been cut short or damaged", which invites throwing it away. That build can't be changed, but the next change to what's saved could do the same.
- **Should he slip on a guess?** "Pint mug" gets a mint pug, as he takes "pint" to rhyme with "flint", and "he's a mat" gets "mess a hat". He does say what he guessed, but a child who says it aloud will find that more than the openings moved.

## 2027-01-09, at ef4a11d

The code is as it was for the review above, so its four bugs still stand, and aren't repeated here.

### What I tried
All of it was on the built program. Nothing went wrong but what's listed below.
- Everyday orders with little words in them, and orders of two things joined by "and".
- Each of his 5,029 words and plurals alone, and 6,000 pairs, against my own reading of words/. For the pairs I checked whether he slips, and each "a" or "an". I also read through the pronunciations.
- 4,800 customers in 41 games, served by their hints, with homophones and manners mixed in. None was served by asking outright, none came twice, and every eighth brought a tea party.
- A real terminal: Ctrl-C, Ctrl-D, a hang-up, being stopped and resumed, two idle minutes, and arrow keys.
- Odd seeds, closed or full standard streams, and a shop that's a pipe, a device, a loop of links, a link inside a linked folder, or 255 letters long. A save keeps the file's permissions. It parts a shop from a hard link to it, which keeps the old shop.

Like the last reviewer, I ran as root, and didn't try a power cut or a file that the player may not write.

### Bugs, worst first

**1. A describing word is delivered as if it were a thing when "and" follows it, even where a real thing sounds the same.**
- Input: `a whale and pig`. So too `a crane and plum` and `a bed and rug`.
- Right answer: a pail and wig, as `a whale and a pig` gets a pail and a wig. The second should be a plane and crumb, and the third a slip of paper. SPEC.md says that he prefers a result that names something he can deliver. NOTES.md says that this is "a thing, with any describing words before it, or several such joined", and "pale" is no thing. Its line that a word before "and" may describe suits "a black and white cat", where a second describing word follows.
- What it did: he "held up a pale and wig", and the shop lists it so. The others gave "a plain and crumb" and "a red and bug". By my count from the lists, it goes for about one in seven of the orders "thing and thing" that he slips and delivers. README.md calls this rule proved, so the proof allows these answers too.

**2. "One" is dropped from the name of a thing, so he delivers something else.**
- Input: `a one-eyed pirate`. So too `a one-legged duck`, `a one-man band` and `one hundred cats`.
- Right answer: "a one eyed pirate", as he has just said himself. He got the order right, and NOTES.md says that he then repeats the player's own words.
- What it did: "out tumbled an eyed pirate", which is its name in the shop from then on. The others gave "a legged duck", "a man band" and "hundred cats". It's lost after a slip too: for `a one-ton bag` he says "a one bun tag", and delivers "a bun tag".

**3. "These", "those" and "their" trade their sounds, and what's ordered with them is never delivered.**
- Input: `those bees`, `their hen`, `these funny bones` and `can I have those shoes?`
- Right answer: bees, a hen, bunny phones and shoes. NOTES.md says that "a", "the" and their kind stay put, and "this", "that", "his" and "our" do. `this funny bone` gets a bunny phone, and `can I have that shoe?` a shoe.
- What it did: the first two slipped to "bows these" and "hare then". For all four he found no such thing, and pinned up a slip of paper.

**4. He doesn't know some everyday plurals of things that he knows, so a real swap is missed.**
- Input: `jelly beans and chocolates`. So too with "candies", "peppers" and "cheeses".
- Right answer: belly jeans and chocolates, as with "chocolate" or "cakes". README.md says that he knows the plurals of the words that name things.
- What it did: he got it right and was astonished, adding `(He didn't know "chocolates", and couldn't think how it might slip.)`

**5. He turns the player's "some" into "a" before a word that he doesn't know.**
- Input: `some spaghetti`. So too `some broccoli` and `some homework`.
- Right answer: "some spaghetti". He got the order right, and the only article that NOTES.md has him correct is "a" or "an", before a word that he knows.
- What it did: he "came back with a spaghetti", and the shop lists "a spaghetti".

### For the owner to decide
NOTES.md allows each of these, but it could hurt a player.
- **Should he keep a rude word that the player typed?** After `a bastard`, `funny bone` gets "The Hatter stacked the bunny phone on the bastard". Nothing ever leaves a kept shop, so a parent can only be rid of it by throwing the whole shop away.
- **Should arrow keys be ignored?** A child who presses Left to mend a slip of the finger sends letters that can't be told from the order. `a cozy nook` and then Left is got right, and "a cozy nook d" stays in the shop. Delete adds a "3".
- **Should "no" be an answer to the Dormouse, now that "yes" is?** After `idea`, `no thanks` pins up a slip that says "no", just as "yes" once did.
