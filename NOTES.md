# Notes

## Rules that must always hold
1. A slip moves only opening sounds. None is added or lost, and the rest of each word stays as it was.
2. Every word that comes out of a slip is in his vocabulary, and none of those is unfit for a child.
3. A word whose opening doesn't change comes out of a slip just as I typed it, apart from capitals, a possessive's apostrophe, and "a" or "an".
4. He gets my order right when no real swap exists, and only then. That goes by the words as he knows them, and README.md lists some that he misses.
5. Whatever he delivers is a thing, or several. If any slip names one, he picks such a slip, and the most picturable of them.
6. "One" is never dropped from the front of a thing's name.
7. Whatever he delivers stays in the shop, with the name and the trick that it came with. If the shop is kept, whatever I saw delivered is there next time, however the game ended and whatever was done to the lists.
8. Every customer can be satisfied by ordering backward, and never by asking outright, nor by anything but the thing that they wished for. One who is waiting when I come back can still be served by the order that the hints give.
9. A line gets the same answer with its manners as without them, whether it's an order or a command.
10. The game never proposes a word that README.md lists as off limits, a number before anything but a plural, or an order that slips to either. That goes for the written customers too.
11. Saying yes gets exactly the answer that typing the suggestion would, and so does every line after it. With no suggestion standing, it changes nothing.
12. Stopping and coming back changes nothing. With the same lists and seed, my lines get the answers that one unbroken visit would give, apart from the greetings and farewells.
13. If the game is killed, a kept shop opens as it was either before the last line or after it.
14. A game never saves over what something else has written to its file, and leaves a file that it refuses as it was. README.md gives the one instant in which a change can be missed.

## Other rules

### Reading a line
- An order is read in lower case, and any punctuation but an apostrophe counts as a space. So "t-shirt" is two words, and "&" isn't "and".
- A possessive is heard as a plural that has the same sound and the same letters, so "cat's" becomes "cats". Any other word with an apostrophe in it, such as "we'll", is unknown.
- A line is a command only if that's all that is left once its manners are dropped, so "a hint of mint" is an order. Every "thanks" and "thank you" at its end is dropped, however many there are.
- Commands have other names: "look", "look around" and "inventory" for `shop`, "ideas" and "an idea" for `idea`, "o k", however that's punctuated, for `yes`, "a hint" for `hint`, "skip" and "customer" for `next`, "?" for `help`, and "exit", "bye" and "goodbye" for `quit`.
- "Hello" or "hi" alone on its line gives help. Any other line with nothing but manners gets "Yes, but a WHAT?", and adds nothing to the shop. A question mark that touches a word is only punctuation, so that goes for "please?", while "?, please" gives help.

### Slips
- An opening is every consonant before the first vowel, and moves whole. It may be empty, so "oiled box" becomes "boiled ox".
- Little words never trade. "A", "the", "one", "this", "those", "their", "its", "of", "and" and their kind stay put, so that a pack of lies becomes a lack of pies, and a cat in a hat never becomes "at kin a hat". No slip makes one, the three words of a hop don't count them, and he doesn't take one as the rhyme for an unknown word.
- Two rhymes can trade, and then they only change places, as "fat cat" and "cat fat" do.
- Each spelling has one pronunciation. "Bow" rhymes with "toe", and "tear" with "chair".
- He guesses that an unknown word rhymes with the known words that end the same way, and says so.
- He doesn't respell a word whose sound didn't change, even to make a thing, so "sneezy quail bare" gets a note and not a queasy snail bear. For a word that slipped, he takes the spelling that scores most where it stands, and of equal ones the first in his lists.
- Of equal slips that are trades from the same word, he takes the one whose second word comes first. Equal hops go from left to right, with the one that passes sounds rightward first. The same order always gets the same slip.
- When he gets an order right, he repeats the player's own words, whatever they are. They change only in case and punctuation, and where he corrects "a" or "an".

### What he can deliver, and how picturable it is
- A phrase is deliverable if it's a thing, with any describing words before it, or several such joined by words like "of" and "and". An unknown word is taken to name a thing.
- If the only real swaps name nothing that he can deliver, he still slips. He writes the result on a slip of paper, and pins that up.
- A phrase's picturability is the sum of its words' scores. A word that names a thing scores 7 for a creature, 6 for a person, 5 for food, a garment or a vehicle, 4 for an object, a plant or a part of the body, 3 for a place, stuff or weather, 2 for a noise, and 1 for a notion or an unknown word.
- A describing word scores 5. A thing that describes another, as in "bunny phone", scores half of its own score, rounded up, or 1 if it's plural. A word that makes no sense where it stands scores 0.
- A word before a lone "and" or "or" may describe only if the next word stands where it may describe too, as in "a black and white cat". It then names or describes, whichever scores more. Otherwise it has to name a thing, and scores as that thing.

### What a thing is called
- An unknown word that ends in "s" may be taken for a plural, but not in an order for "a" or "an" of it.
- Bass, carp, cod, deer, fish, grouse, moose, sheep, swine and trout are their own plurals. README.md says when one is handed over as several. It's always single in scoring, and in what the game proposes.
- He corrects "a" and "an" before a word that he knows, and leaves them alone before one that he doesn't. The thing that he hands over has an article of his own choosing, so "my hat" gets a hat. The first of these that fits decides it:
  - A plural has none, unless the player said "a" or "an" and it counts by the dozen, hundred, thousand or million from its first word, as "a dozen eggs" and "a one hundred cats" do.
  - A name that starts with "one" has "a" if the player said "a" or "an", and otherwise none.
  - What he takes for uncounted has "some".
  - A name that starts with an unknown word has the player's "a" or "an", or else "the", as in "the ukulele".
  - Anything else has "a" or "an", to suit its sound.
- For the shop, the Dormouse and the customers, a thing is the same whatever its article, with or without "one" in front, and as one sheep or as several. It's listed as it first came.
- A slip of paper goes by all of its words, and is never the same as a thing. If "cat flap" was pinned up before he could deliver one, a customer may still want a cat flap, and `shop` then lists the slip and the thing apart.

### The Dormouse
- His suggestion keeps one of the player's last two words if it can.
- A suggestion ends at the next order, or when he makes another or says that he has run out of ideas. It outlasts a line that orders nothing or is too long, and stands on the next visit to a kept shop, although the greeting doesn't repeat it. None stands in a shop that was last saved before there was a `yes`. Edited lists end it only as README.md says, so it may stand although it now slips to something else or not at all.

### Customers
- The first customer comes after three orders, and each later one an order after the last was served.
- Customers get harder after every second one that is served, and start over from the easiest after each tea party. Made-up ones always want two words.
- One who is sent away by `next` gives the answer. One who is served leaves their thing in the shop, and finds a reason to.
- Once the written customers have all been, five made-up ones follow, and then their numbered cousins.
- Written and made-up customers share one set of names. So a written one with the name of anybody who has been doesn't come, a made-up name is passed over if its owner has been, and two written ones with one name stop the build.
- After the lists are edited, a customer who is waiting keeps the plea and the order that they came with, even if their line is changed or removed. One who hasn't been yet comes as the list now has them, and one who was added comes after the others of their level.

### A kept shop
- A new shop is saved as it opens, so it keeps its seed even if nothing is typed, and the next visit gets the greeting.
- The greeting changes nothing, not even in telling of a customer who has gone home. So after a visit with no lines but `quit`, the next greeting says it again, or has them waiting if the lists were put back.
- A line that changes nothing, such as `shop`, `help` or `quit`, saves nothing. So it's answered even if the shop could no longer be saved.
- If a shop's file is removed during a game, the next save puts it back. Neither that, nor touching the file, nor writing the same bytes into it is a change that stops the game.
