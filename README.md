# The Hatter's Slips

A word game for the terminal. Order anything you like from a flustered hatter. If swapping the opening sounds of your words makes real words, that's what you get, and it stays in the shop to figure in later jokes.

    a cozy nook         ->  a [n]osy [c]ook
    a pack of lies      ->  a [l]ack of [p]ies
    a rainy cozy brow   ->  a [br]ainy [r]osy [c]ow    (a hop along three words)
    a purple elephant   ->  a purple elephant, to his astonishment

Soon customers come in wanting particular things. To get a queasy snail, you have to work out that it takes a sneezy quail. They get harder as you go, and every eighth one that you serve earns a tea party.

## Running it

    stet build
    tmp/main

Type one order on each line, or one of these:

| Command | What it does |
|-|-|
| `shop` | lists what has been delivered |
| `idea` | suggests an order that slips well |
| `yes` | orders what the Dormouse suggested, and so do `ok`, `O.K.` and `okay` |
| `hint` | helps with a customer, and gives away more each time |
| `next` | calls in the next customer |
| `help`, `quit` | explain the game, and end it |

A suggestion is the Dormouse's latest "Try asking for", and it stands until you order something. His help with a customer isn't one, so you have to type that order yourself.

You may ask nicely, as in "Can I have a hint?". These are manners, and no part of an order or a command:
- "please", wherever it stands
- at the end, "thanks" or "thank you"
- at the start, as many of these as you like, in any order:
  - "hello" or "hi"
  - "can I", "could I" or "may I", and then "have", "get" or "order"
  - "give me", "bring me" or "get me", perhaps after "can you", "could you", "will you" or "would you"
  - "I want", "I need", "I'd like" or "I would like", perhaps followed by "to have" or "to order"
  - "I'll have", "I will have" or "order"

Only a whole form counts, so a can of worms keeps its can. He takes any other politeness as part of the order.

With `--seed 7`, or any other number, the same lines always get the same story.

He knows about 3,500 words, and the plurals of those that name things that he counts, in an American accent. He knows some nouns only by their sound: they can slip, but an order for one gets a note and not the thing. The words are in words/, along with the gags and the customers. Each file's top says how to add to it, and words/rhymes/short-vowels.txt says it for the rhymes.

He guesses at the sound of any other word, and can't tell a good guess from a bad one. So a swap is real only if it gives a different opening to every word that he doesn't know. "Cosy nook" slips, but "cosy funny bone" doesn't, although "cozy funny bone" does.

## Limits
- He doesn't know a possessive whose plural is spelled with "-ies" or an added "-es", such as "puppy's" or "fox's". So he misses the swap in "a fox's bone", and gets it right.
- He doesn't know the plural of what he takes for uncounted, such as "chocolates", "candies", "peppers" or "cheeses". So "jelly beans and chocolates" doesn't slip, although "jelly beans and chocolate" does.
- He takes a word that he doesn't know for one thing or several, and never for stuff. So "some spaghetti" gets "the spaghetti".
- Fish, sheep and the others that are their own plurals are several only if what he heard starts with "two" to "ten", "many", "a dozen", "these" or "those". So "3 fish", "a hundred fish" and "the two fish" are each handed over as a single thing.

## Keeping the shop

    tmp/main --shop mia.shop

This keeps the shop in a file, so each player can have their own. If the file is missing or empty, a new shop opens. Otherwise the Hatter welcomes you back, and everything carries on: the things, the feathers, the customers, their hints, the Dormouse's suggestion and the run of the story. `--seed` only counts for a new shop. Without `--shop`, nothing is saved.

Each line is saved before it's answered, so it's safe to close the window. The game says why on standard error, leaves the file as it was, and exits with status 2 if:
- the file can't be read, isn't a shop, or has been cut short or damaged
- another game has that shop open
- it has something to save, and finds that another file has taken the shop's place, or that something else has changed its contents
- the shop can't be saved, as when you may not write the file or its folder

The game looks at the file just before it puts the new one in its place, so a change in that very instant of a save can be missed, and lost. A disk that fails in the very last step of a save may have kept the line that got no answer. A game that's killed during a save may leave a hidden file beside the shop, which the next visit clears away. A shop from a build that had no `yes` still opens, but once it has changed, such a build takes it for damaged.

You can edit words/ and build again. What was delivered keeps its name and its trick, and nobody comes in wanting a thing of that name. A waiting customer goes home if their order no longer gets their wish, or fails the checks below. A suggestion is dropped if it now breaks a rule of the next section. Customers are told apart by name: one who has been doesn't come again, one whom you add comes before any more made-up ones, and one whom you remove never arrives.

## Words that the game won't propose
These are off limits to the game's own ideas: balls, crack, cracks, hump, humps, jugs, knob, knobs, muff, muffs, nuts. None is in an order that the Dormouse suggests, in what that order slips to, in any customer's wish, or in the order that the hints give for it.

That list is the whole rule. It can't judge a phrase, so other words may still add up to something that you'd rather not read aloud. And the Hatter still knows the listed words. What you order slips to them as it would to any others, and stays in the shop for later jokes. He may also name one as the rhyme for a word of yours that he doesn't know.

Numbers have a rule too. In a suggestion, a customer's order or what either slips to, "two" to "ten", "dozen" and "many" may stand only straight before a plural. So the Dormouse may suggest "late eggs", for eight legs, but never "a blue tomb", for a two bloom. Your own orders may do as they like.

## What's proved
The proofs start once a line has been read as a command, or as words and their sounds. So it's only tested that he recognizes a word that he ought to know. They end at what he hears, what the shop holds and who is served, and leave out how any of that is worded, but for the two lines on "one" and on "a" or "an". They don't rule out a crash.

These hold for any order and any vocabulary. A swap is a trade between any two words, or a hop along three in a row. It's real if it changes the order's sound, gives a different opening to every word that he doesn't know, and leaves every word sounding like one of his.
- A slip moves only opening sounds. None is added or lost, and the rest of each word is unchanged.
- A word whose opening doesn't change is the same word that he read.
- Every word that a slip leaves is in his vocabulary, apart from little words such as "of", which stay where they were.
- He slips whenever a real swap exists, and gets the order right otherwise.
- If any real swap names something that he can deliver, he picks the most picturable of those. Otherwise he picks the most picturable of them all. No other spelling of the words that slipped would have done better.
- What's deliverable, and how picturable, is as NOTES.md says. The proof uses its own copy of those rules, in src/ranking.stet. So a word that names no thing is delivered only if a later word is there for it to describe, and never as in "a pale and wig".
- Of equal swaps, he takes the leftmost trade, and a hop last.
- If "one" comes before the first word of a thing that he heard, the thing's name starts with "one".
- A thing that starts with a word that he doesn't know gets "a" or "an" only if the order had one of them in front.

These hold for every command of a visit. They tell things apart by their names, less any "one" in front. Taking that off is only tested.
- Each order, typed or taken by `yes`, adds just what he heard to the shop. No other command adds anything, and none takes anything out.
- Ordering more than 100 words, or nothing but little words, changes nothing at all.
- If typing the suggestion that stands would be an order, `yes` gets the same answer and leaves the very same game.
- With no suggestion standing, `yes` gets "Yes, but a WHAT?" and changes nothing at all.
- The Dormouse has his say after `idea`, after `hint` with nobody waiting, and after an order that the Hatter got right. What he suggests then stands, and nothing does if he says that he has run out of ideas. An order that slips ends a suggestion, and nothing else ends or changes one.
- A customer is served when he delivers the thing that they wished for, and by nothing else. They wait until then, unless `next` sends them away.
- The order that a wish was made from always serves its customer. Asking outright never does, nor does any order that sounds the same as the wish. This rests on the checks below.
- No customer comes in wanting a thing with the name of one that the shop already has.
- The game keeps a list of the customers who have been. It never picks one who is on that list, and adds each one that it picks. It picks no made-up customer while a written one could come.
- An order that's picked for the Dormouse to suggest or for a made-up customer slips to a thing that the shop doesn't have. No word that's off limits is in it, or in what it slips to, and neither has a number before anything but a plural.

These hold for a kept shop. All but the last are about the record that the game makes of itself. That `--shop` gets that record into the file, and back out of it, is only tested.
- The record has every delivery in its place, each thing with its name and its trick, along with the feathers, the suggestion and whoever is waiting. A game that's restored from it has those deliveries and feathers, whatever the lists have become.
- If anyone is waiting in a restored game, it's the customer who was, with the same plea and a wish of the same name. The claims above hold for that game too, so the order that their wish is made from serves them.
- A restored game has the saved suggestion or none. It has none if the suggestion, or what it now slips to, has a word that's off limits or a number before anything but a plural. That no other is dropped is only tested.
- Before it answers any line but `quit`, the game makes a record and asks for it to be saved. If that fails, the line gets no answer.
- A save puts its new file in place, or clears away an empty one that it made, only if its latest look found nothing changed. That the look notices every change is only tested.

## What's checked as each wish is made
A customer's order has to slip to something that he can deliver, and have only sounds that he knows. Neither the order nor the wish may have a word that's off limits, or a number before anything but a plural. The customers in words/customers.txt are checked as the program is built, and one that fails stops the build. The made-up ones who follow are checked as they come in, and a waiting customer is checked again when a kept shop opens.

## What's only tested
- Reading a line into words, and guessing the sound of an unknown word. So it's only tested that a word which keeps its opening is spelled as you typed it.
- That the longest order, and a longer paste, are answered quickly.
- Putting anything into words on the screen: the slip, a thing's name, article and trick, his astonishment, the jokes, the hints, the suggestions and the list of what's in the shop.
- That typing the order which the hints give serves the customer. That's tested for every customer in words/customers.txt, and for a sample of the made-up ones.
- That a suggestion's words are read back as the order that was picked, and never as manners or a command. That's tested for every word that one could have.
- That a written customer's plea names their wish, and that neither it nor their name has a word that's off limits.
- That manners make no difference to an order or a command. That's tested for every form, and for generated mixes of them.
- Which of two equally good spellings he takes. His whole answer is compared with a slow model's.
- When customers come, how hard they are, that none comes twice from one visit to the next, and the tea parties.
- That stopping and coming back changes no answer, and sends nobody home and drops no suggestion unless the lists have changed. That's tested with generated games that are saved and read back before every line.
- The greeting, and the file: that an older shop opens, that damage is refused, that one game has it at a time, that what something else writes there is left alone, and that a kill, a power cut or a failing disk loses nothing that was seen.
- That a shop of 5,000 deliveries opens and answers an order within half a second.
- What editing the lists does to a kept shop. slow/edited_lists.sh tries it on real builds, and is run by hand.
- That the Dormouse has an idea at all, and that it keeps one of the player's words.
- That the code's lists of numbers and of words that are off limits are the ones above, and that a number before a plural is let through.
- The word lists, which were written by hand. Tests check the form of each pronunciation, a sample of the sounds and kinds, that each thing that he counts has its plural, and that a list of rude words and their plurals is absent.

## The longest order
An order may have 100 words at most, counting little words such as "a" and "of", but not manners. He says at once that a longer one is too long for him. That's no order, so it adds nothing to the shop, serves nobody, and brings no customer nearer.
