# The Hatter's Slips

This is a word game for the terminal, for children and anyone else who likes a pun. You order anything you like from a flustered hatter. If swapping the opening sounds of your words makes real words, that's what you get, so a pack of lies becomes a lack of pies. The sounds can even hop along three words, and turn a rainy cozy brow into a brainy rosy cow. If no swap works, he gets your order right and is astonished. Whatever he delivers stays in the shop, and figures in later jokes.

Soon customers come in wanting particular things, which you have to order backward. To get a queasy snail, you have to work out that it takes a sneezy quail. They get harder as you go. Each one that you serve earns you a feather, and every eighth a tea party. If you get stuck, the Dormouse in the teapot has ideas and hints.

## An example
Build the game with `stet build`, and start it with `tmp/main`. Each game tells a different story, unless you give it a number with `--seed`. Then the same lines always get the same story, so you can play this one yourself. The game's words are indented, and the player's aren't.

```
$ tmp/main --seed 1

  THE HATTER'S SLIPS

  The bell jangled as you came in, and the Hatter dropped everything he was
  holding. "Anything you like!" he cried. "I have a half-warmed fish to be
  of service. A half-formed wish! Do order something."

  (Type an order, such as: a cozy nook. Or type help.)

a cozy nook

  "A cozy nook? At once!" said the Hatter, buttering the order book. "A nosy
  cook!"

  a [c]ozy [n]ook -> a [n]osy [c]ook

  He unrolled the carpet, and out tumbled a nosy cook. When you looked, the
  cook was reading your letters.

next

  Ding! In came the Cheshire Cat, stepping carefully over the nosy cook. "I
  keep going out through the wall, and it upsets people. I'd better have a
  cat flap."

  (Find the order that he'll get wrong in just the right way. Type hint for
  help.)

flat cap

  "Flat cap? At once!" said the Hatter, looking for the spectacles that he
  had on. "Cat flap!"

  [fl]at [c]ap -> [c]at [fl]ap

  He climbed the ladder, and came down very suddenly with a cat flap. The
  flap was, of course, quite plainly half cat.

  The nosy cook fell deeply in love with the cat flap.

  "The very thing!" cried the Cheshire Cat, and stuck a feather in your hat.
  "Keep the cat flap for me. I'll call on Tuesday." It was never Tuesday in
  the Hatter's shop.

  (Feathers: 1. 7 more for a tea party. Order anything, or type next.)

quit

  "Mind the step!" called the Hatter. "And do shake a tower! Take a shower!
  Take CARE!"

```

## How to play
Type one order on each line, or one of these commands:

| Command | What it does |
|-|-|
| `shop` | lists what has been delivered |
| `idea` | suggests an order that slips well |
| `yes` | orders what the Dormouse suggested, and so do `ok`, `O.K.` and `okay` |
| `hint` | helps with a customer, and gives away more each time |
| `next` | calls in the next customer |
| `help`, `quit` | explain the game, and end it |

The Dormouse makes a suggestion after `idea`, after `hint` with nobody waiting, and after an order that the Hatter got right. It's his latest "Try asking for", and it stands until you order something. With none standing, `yes` gets "Yes, but a WHAT?". His help with a customer isn't a suggestion, so you have to type that order yourself.

An order may have 100 words at most, counting little words such as "a" and "of", but not manners. The Hatter says at once that a longer one is too long for him. That's no order, so it adds nothing to the shop, serves nobody, and brings no customer nearer.

You may ask nicely, as in "Can I have a hint?". These are manners, and no part of an order or a command:
- "please", wherever it stands
- at the end, "thanks" or "thank you"
- at the start, as many of these as you like, in any order:
  - "hello" or "hi"
  - "can I", "could I" or "may I", and then "have", "get" or "order"
  - "give me", "bring me" or "get me", perhaps after "can you", "could you", "will you" or "would you"
  - "I want", "I need", "I'd like" or "I would like", perhaps followed by "to have" or "to order"
  - "I'll have", "I will have" or "order"

Only a whole form counts, so a can of worms keeps its can. He takes any other politeness as part of the order.

## The words that he knows
The Hatter knows about 3,500 words, and the plurals of those that name things that he counts, in an American accent. He knows some nouns only by their sound: they can slip, but an order for one gets a note and not the thing. The words are in words/, along with the gags and the customers. Each file's top says how to add to it, and words/rhymes/short-vowels.txt says it for the rhymes.

He guesses at the sound of any other word, and can't tell a good guess from a bad one. So a swap is real only if it gives a different opening to every word that he doesn't know. "Cosy nook" slips, but "cosy funny bone" doesn't, although "cozy funny bone" does.

## Limits
- He doesn't know a possessive whose plural is spelled with "-ies" or an added "-es", such as "puppy's" or "fox's". So he misses the swap in "a fox's bone", and gets it right.
- He doesn't know the plural of what he takes for uncounted, such as "chocolates", "candies", "peppers" or "cheeses". So "jelly beans and chocolates" doesn't slip, although "jelly beans and chocolate" does.
- He takes a word that he doesn't know for one thing or several, and never for stuff. So "some spaghetti" gets "the spaghetti".
- Fish, sheep and the others that are their own plurals are several only if what he heard starts with "two" to "ten", "many", "a dozen", "these" or "those". So "3 fish", "a hundred fish" and "the two fish" are each handed over as a single thing.

## Keeping the shop

    tmp/main --shop mia.shop

With this option the shop is kept in a file, so each player can have their own. If the file is missing or empty, a new shop opens. Otherwise the Hatter welcomes you back, and everything carries on: the things, the feathers, the customers, their hints, the Dormouse's suggestion and the run of the story. `--seed` only counts for a new shop. Without `--shop`, nothing is saved.

Each line is saved before it's answered, so it's safe to close the window. The game says why on standard error, leaves the file as it was, and exits with status 2 if:
- the file can't be read, isn't a shop, or has been cut short or damaged
- another game has that shop open
- it has something to save, and finds that another file has taken the shop's place, or that something else has changed its contents
- the shop can't be saved, as when you may not write the file or its folder

The game looks at the file just before it puts the new one in its place, so a change in that very instant of a save can be missed, and lost. A disk that fails in the very last step of a save may have kept the line that got no answer. A game that's killed during a save may leave a hidden file beside the shop, which the next visit clears away. A shop from a build that had no `yes` still opens, but once it has changed, such a build takes it for damaged.

You can edit words/ and build again. What was delivered keeps its name and its trick, and nobody comes in wanting a thing of that name. A waiting customer goes home if, and only if, their order no longer gets a thing with the name of their wish, or fails the checks in the next section. A suggestion is dropped if, and only if, it now breaks that section's rule on words or on numbers. Customers are told apart by name: one who has been doesn't come again, one whom you add comes before any more made-up ones, and one whom you remove never arrives.

## What the game won't propose
These words are off limits to the game's own ideas: balls, crack, cracks, hump, humps, jugs, knob, knobs, muff, muffs, nuts. None is in an order that the Dormouse suggests, in what that order slips to, in any customer's wish, or in the order that the hints give for it.

That list is the whole rule. It can't judge a phrase, so other words may still add up to something that you'd rather not read aloud. And the Hatter still knows the listed words. What you order slips to them as it would to any others, and stays in the shop for later jokes. He may also name one as the rhyme for a word of yours that he doesn't know.

Numbers have a rule too. In a suggestion, a customer's order or what either slips to, "two" to "ten", "dozen" and "many" may stand only straight before a plural. So the Dormouse may suggest "late eggs", for eight legs, but never "a blue tomb", for a two bloom. Your own orders may do as they like.

Each wish is checked as it's made. The customer's order has to slip to something that he can deliver, and have only sounds that he knows. Neither the order nor the wish may have a word that's off limits, or a number before anything but a plural. The customers in words/customers.txt are checked as the program is built, and one that fails stops the build. The made-up ones who follow are checked as they come in, and a waiting customer is checked again when a kept shop opens.

## What's proved, and what's only tested
`stet prove` checks the proofs, and `stet test --scripts` runs the tests. The proofs start once a line has been read as a command, or as words and their sounds. They end at what he hears, what the shop holds and who is served, and they don't rule out a crash. They tell things apart by their names, less any "one" in front, and taking that off is only tested.

Reading a line is only tested. That covers recognizing a word, guessing the sound of an unknown one, and dropping manners. The wording on the screen is only tested too, apart from what's said below of "one", of "a" or "an", and of `yes`. So are the hand-written word lists, where the tests check the form of each pronunciation, a sample of the sounds and kinds, that each thing that he counts has its plural, and that a list of rude words and their plurals is absent.

### He slips fairly
A swap is a trade between any two words, or a hop along three in a row. It's real if it changes the order's sound, gives a different opening to every word that he doesn't know, and leaves every word sounding like one of his. These are proved for any order and any vocabulary:
- He slips whenever a real swap exists, and gets the order right otherwise.
- A slip moves only opening sounds, with none added or lost. It leaves only words of his vocabulary, and little words such as "of", which stay where they were. A word whose opening doesn't change is the same word that he read.
- He picks a swap that he can deliver if there is one, and then the most picturable, as NOTES.md scores them. No other spelling of the words that slipped would have done better. Of equal swaps, he takes the leftmost trade, and a hop last. The proof has its own copy of the scoring, in src/ranking.stet.

It's only tested that a word which keeps its opening is spelled as you typed it, and which of two equally good spellings he takes. His whole answer is compared with a slow model's.

### You get what he heard, and it stays
These are proved:
- Each order, typed or taken by `yes`, adds just what he heard to the shop. No other command adds anything, and none takes anything out. Ordering more than 100 words, or nothing but little words, changes nothing at all.
- A word that names no thing is delivered only if a later word is there for it to describe.
- A "one" before the first word of a thing stays at the front of its name. A thing that starts with an unknown word gets "a" or "an" only if the order had one of them in front.

The rest of a thing's name, its trick, the jokes and the shop's list are only tested. So is the speed of the answer to the longest order, and to a longer paste.

### Every customer can be served
These are proved:
- A customer is served when he delivers the thing that they wished for, and by nothing else. They wait until then, unless `next` sends them away.
- The order that a wish was made from always serves its customer. Asking outright never does, nor does any order that sounds the same as the wish. This rests on the checks that are run as each wish is made.
- No customer comes in wanting a thing that the shop already has.
- The game adds each customer that it picks to a list of those who have been, and never picks one who is on it. It picks no made-up customer while a written one could come.

That typing the order from the hints serves the customer is only tested, for every written customer and a sample of the made-up ones. So are when customers come, how hard they are, the tea parties, and that a written plea names its wish.

### The Dormouse's suggestions are safe to take
These are proved:
- An order that's picked for a suggestion or for a made-up customer slips to a thing that the shop doesn't have. Neither it nor its slip has a word that's off limits, or a number before anything but a plural.
- The Dormouse has his say at each of the times given above. What he suggests then stands, and nothing does if he has run out of ideas. An order that slips ends a suggestion, and nothing else ends or changes one.
- If typing the suggestion would be an order, `yes` gets the same answer and leaves the very same game. With none standing, it gets "Yes, but a WHAT?" and changes nothing at all.

It's only tested that he has an idea at all, that it keeps one of your words, and that its words are read back as the order that was picked. It's also only tested that the code's lists of numbers and of words that are off limits are the ones above, that a number before a plural is let through, and that no written customer's name or plea has a listed word.

### A kept shop carries on
The game makes a record of itself to save. These are proved:
- The record has every delivery in its place, each thing with its name and its trick, along with the feathers, the suggestion and whoever is waiting.
- A game that's restored from it has those deliveries and feathers, whatever the lists have become. If anyone is waiting, it's the customer who was, with the same plea and a wish of the same name, and the proofs above hold for them. The suggestion is the saved one or none, and it's none if it or its slip now breaks the rule on words or on numbers.
- Before it answers any line but `quit`, the game makes a record and asks for it to be saved. If that fails, the line gets no answer.
- A save puts its new file in place, or clears away an empty one that it made, only if its latest look found nothing changed.

All else about the file is only tested: that the record gets into it and back out, that the look notices every change, that an older shop opens, that damage is refused, that one game has it at a time, and that a kill, a power cut or a failing disk loses nothing that was seen. So are the greeting, and that coming back changes no answer, brings nobody twice, and drops no customer or suggestion without cause. A test also has a shop of 5,000 deliveries open and answer within half a second. slow/edited_lists.sh, which is run by hand, tries editing the lists on real builds.
