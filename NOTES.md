# Notes

## Open questions about the spec
- **Should "the two fish" and "my three sheep" be several?** Here they aren't. The rule goes by what the phrase starts with, and these start with an article, as "a two-headed sheep" does. So he hands over "a two fish".

## Rules that must always hold
1. A slip moves only opening sounds. None is added or lost, and the rest of each word stays as it was.
2. Every word that comes out of a slip is in his vocabulary, and none of those is unfit for a child.
3. Whatever he delivers is a thing, or several. If any slip names one, he picks such a slip, and the most picturable of them.
4. He gets my order right when no real swap exists, and only then. That goes by the words as he knows them, and README.md lists some that he misses.
5. Whatever he delivers stays in the shop, with the name and the trick that it came with. If the shop is kept, whatever I saw delivered is there next time, however the game ended and whatever was done to the lists.
6. Every customer can be satisfied by ordering backward, and never by asking outright, nor by anything but the thing that they wished for.
7. A line gets the same answer with its manners as without them, whether it's an order or a command.
8. The game never proposes one of the words that README.md lists as off limits, nor an order that slips to one. That goes for the written customers too.
9. A word whose opening doesn't change comes out of a slip just as I typed it, apart from capitals, a possessive's apostrophe, and "a" or "an".
10. The game never proposes a number before anything but a plural, nor an order that slips to one. That goes for the written customers too.
11. Stopping and coming back changes nothing. With the same lists and seed, my lines get the answers that one unbroken visit would give, apart from the greetings and farewells.
12. A customer who is waiting when I come back can still be served by the order that the hints give.
13. If the game is killed, a kept shop opens as it was either before the last line or after it. A file that's refused is left as it was.
14. Saying yes gets exactly the answer that typing the suggestion would, and so does every line after it.
15. A yes with no suggestion standing changes nothing.
16. A game never saves over what something else has written to its file. README.md gives the one instant in which that can be missed.
17. "One" is never dropped from the front of a thing's name.

## Other rules
- Little words never trade. "A", "the", "this", "those", "their", "its", "of", "and" and their kind stay put, so that a pack of lies becomes a lack of pies, and a cat in a hat never becomes "at kin a hat". No slip makes one, and he doesn't take one as the rhyme for an unknown word.
- A hop takes three words in a row, not counting little words. Two words can trade from any distance.
- If the only real swaps name nothing that he can deliver, he still slips. He writes the result on a slip of paper, and pins that up.
- Customers leave their things in the shop, and each finds a reason to.
- An opening is every consonant before the first vowel, and moves whole. It may be empty, so "oiled box" becomes "boiled ox".
- Each spelling has one pronunciation. "Bow" rhymes with "toe", and "tear" with "chair".
- He doesn't respell a word whose sound didn't change, even to make a thing, so "sneezy quail bare" gets a note and not a queasy snail bear. For a word that slipped, he takes the spelling that scores most where it stands, and of equal ones the first in his lists.
- Two rhymes can trade, and then they only change places, as "fat cat" and "cat fat" do.
- He guesses that an unknown word rhymes with the known words that end the same way, and says so. It has to come out as a known word, or else there's no slip.
- When he gets an order right, he repeats the player's own words, whatever they are, apart from the next three rules. But the thing that he hands over has an article of his own choosing, so "my hat" gets a hat, and "some spaghetti" gets the spaghetti. An unknown word is taken to name a thing, and stays in the shop even if it's rude.
- An order is read in lower case, and any punctuation but an apostrophe counts as a space. So "t-shirt" is two words, and "&" isn't "and". The letters that an arrow key sends are part of the order.
- A possessive is heard as a plural that has the same sound and the same letters, so "cat's" becomes "cats". Any other word with an apostrophe in it, such as "fox's", "puppy's" or "we'll", is unknown.
- He corrects "a" and "an" before a word that he knows, and leaves them alone before one that he doesn't. If the player said neither, he hands over "the ukulele" where he would have had to choose. An unknown word that ends in "s" may be taken for a plural, but not in an order for "a" or "an" of it.
- A plural is handed over with no article, unless the order starts with "a dozen", "a hundred", "a thousand" or "a million". The shop counts it as the same thing either way, and lists it as it first came.
- Bass, carp, cod, deer, fish, grouse, moose, sheep, swine and trout are their own plurals. One is handed over as a plural when what he heard starts with "two" to "ten", "many", "a dozen", "these" or "those", and otherwise as single. For the shop and the customers it's the same thing either way. It's always single in scoring, and for rule 10.
- "One" never trades, but it stays at the front of a thing's name. It has "a" before it only if the player said "a" or "an", and in a plural only if "dozen", "hundred", "thousand" or "million" comes next. Any other article is dropped.
- For the shop, the Dormouse and the customers, a thing is the same with or without that "one". It's listed as it first came. A slip of paper goes by all of its words.
- A phrase is deliverable if it's a thing, with any describing words before it, or several such joined by words like "of" and "and".
- A phrase's picturability is the sum of its words' scores. A word that names a thing scores 7 for a creature, 6 for a person, 5 for food, a garment or a vehicle, 4 for an object, a plant or a part of the body, 3 for a place, stuff or weather, 2 for a noise, and 1 for a notion or an unknown word.
- A describing word scores 5. A thing that describes another, as in "bunny phone", scores half of its own score, rounded up, or 1 if it's plural. A word that makes no sense where it stands scores 0.
- A word before a lone "and" or "or" may describe only if the next word stands where it may describe too, as in "a black and white cat". It then names or describes, whichever scores more. Otherwise it has to name a thing, and scores as that thing.
- Of equal slips, he takes the leftmost trade, and a hop last. Trades that start at the same word go by their second. Hops go from left to right too, with the one that passes sounds rightward first. The same order always gets the same slip.
- A line is a command only if that's all that is left once its manners are dropped, so "a hint of mint" is an order. "Hello" or "hi" gives help only when it's alone on its line.
- Commands have other names: "look", "look around" and "inventory" for `shop`, "ideas" and "an idea" for `idea`, "ok", "okay" and "o k", however that's punctuated, for `yes`, "a hint" for `hint`, "skip" and "customer" for `next`, "?" for `help`, and "exit", "bye" and "goodbye" for `quit`.
- Any other line with nothing but manners gets "Yes, but a WHAT?", and adds nothing to the shop. A question mark that touches a word is only punctuation, so that goes for "please?", while "?, please" gives help.
- Every "thanks" and "thank you" at the end of a line is dropped, however many there are.
- The Dormouse's suggestion keeps one of the player's last two words if it can, but never one that's off limits.
- A suggestion is any "Try asking for" of the Dormouse's: from `idea`, from `hint` with nobody waiting, or after an order that was got right. It stands until the player orders something, by `yes` or by typing, or until he makes another or says that he has run out of ideas. A line that orders nothing or is too long doesn't end it, nor does any other command.
- Help with a customer isn't a suggestion, so `yes` never takes the order from a hint. But if the suggestion happens to get a customer's wish, `yes` serves them, as typing it would.
- With no suggestion standing, `yes` gets "Yes, but a WHAT?".
- "No" isn't an answer to the Dormouse, so "no thanks" is an order like any other.
- If edited lists would make a kept shop's suggestion break rule 8 or 10, none stands. Any other still does, even if it now slips to something else or not at all.
- A suggestion still stands on the next visit to a kept shop, although the greeting doesn't repeat it. None stands in a shop that was last saved before there was a `yes`.
- The first customer comes after three orders, and each later one an order after the last was served. Nobody wants a thing with the name of one that the shop already has, and the Dormouse doesn't suggest one.
- Customers get harder after every second one that is served, and start over from the easiest after each tea party. Made-up ones always want two words.
- A customer waits for ever. One who is sent away by `next` gives the answer, and doesn't come back. Once the written customers have all been, five made-up ones follow, and then their numbered cousins.
- Customers are told apart by name, written and made-up ones alike. So a written one with the name of anybody who has been doesn't come, a made-up name is passed over if its owner has been, and two written ones with one name stop the build.
- A customer who is waiting keeps the plea and the order that they came with, even if their line in the list is changed or removed. They go home only if that order no longer gets a thing with their wish's name, or fails the checks that README.md lists for every wish.
- The greeting changes nothing, not even in telling of a customer who has gone home. So after a visit with no lines but `quit`, the next greeting says it again, or has them waiting if the lists were put back.
- A slip of paper isn't "a thing of that name". If "cat flap" was pinned up before he could deliver one, a customer may still want a cat flap, and `shop` then lists the slip and the thing apart.
- A written customer who hasn't been yet comes as the list now has them. One who was added comes after the others of their level.
- A new shop is saved as it opens, so it keeps its seed even if nothing is typed, and the next visit gets the greeting.
- A line that changes nothing, such as `shop` or `help`, is answered even if the shop could no longer be saved.
- If a shop's file is removed during a game, the next save puts it back. Quitting doesn't save. If another file has taken its place, or its bytes have changed, the next save stops the game and leaves the file alone. Touching it, or writing the same bytes into it, is no change.
