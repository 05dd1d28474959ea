# The Hatter's Slips

A word game for the terminal. Order anything you like from a flustered hatter. If swapping the opening sounds of your words makes real words, that's what you get, and it stays in the shop to figure in later jokes.

    a cozy nook         ->  a [n]osy [c]ook
    a pack of lies      ->  a [l]ack of [p]ies
    a rainy cozy brow   ->  a [br]ainy [r]osy [c]ow    (a hop along three words)
    a purple elephant   ->  a purple elephant, to his astonishment

Soon customers come in wanting particular things. To get a queasy snail, you have to work out that it takes a sneezy quail. They get harder as you go, and every eighth one that you serve earns a tea party.

## Running it

    stet build
    tmp/main

Type one order on each line, or one of these:

| Command | What it does |
|-|-|
| `shop` | lists what has been delivered |
| `idea` | suggests an order that slips well |
| `hint` | helps with a customer, and gives away more each time |
| `next` | calls in the next customer |
| `help`, `quit` | explain the game, and end it |

You may ask nicely. These are manners, and no part of an order:
- "please", wherever it stands
- at the end, "thanks" or "thank you"
- at the start, as many of these as you like, in any order:
  - "hello" or "hi"
  - "can I", "could I" or "may I", and then "have", "get" or "order"
  - "give me", "bring me" or "get me", perhaps after "can you", "could you", "will you" or "would you"
  - "I want", "I need", "I'd like" or "I would like", perhaps followed by "to have" or "to order"
  - "I'll have", "I will have" or "order"

Only a whole form counts, so a can of worms keeps its can. He takes any other politeness as part of the order.

With `--seed 7`, or any other number, the same lines always get the same story.

He knows about 3,500 words and their plurals, in an American accent. They're in words/, along with the gags and the customers. Each file's top says how to add to it, and words/rhymes/short-vowels.txt says it for the rhymes.

## Words that the game won't propose
These are off limits to the game's own ideas: balls, crack, cracks, hump, humps, jugs, knob, knobs, muff, muffs, nuts. None is in an order that the Dormouse suggests, in what that order slips to, in a made-up customer's wish, or in the order that the hints give for it.

That list is the whole rule. It can't judge a phrase, so other words may still add up to something that you'd rather not read aloud. And the Hatter still knows the listed words. What you order slips to them as it would to any others, and stays in the shop for later jokes. He may also name one as the rhyme for a word of yours that he doesn't know.

## What's proved
These hold for any order and any vocabulary. A swap is a trade between any two words, or a hop along three in a row.
- A slip moves only opening sounds. None is added or lost, and the rest of each word is unchanged.
- Every word that a slip leaves is in his vocabulary, apart from little words such as "of", which stay where they were.
- He slips whenever a real swap exists, and gets the order right otherwise.
- No other real swap, spelled as he would spell it, is deliverable where his isn't, or is as deliverable and scores higher for picturability.
- Each order adds just what he heard to the shop, and no command takes anything out.
- No word that's off limits is in an order that's picked for the Dormouse to suggest or for a made-up customer, or in what that order slips to. Putting it into words on the screen is only tested.

## What's only tested
- Reading a line into words, guessing the sound of an unknown word, and printing the result.
- That manners make no difference to an order. That's tested for every form, and for generated mixes of them.
- Which phrases count as deliverable, and how picturability is scored.
- That no other spelling of a swap would have been better. That's compared with a slow model.
- That each customer's wish is granted by an order that's backward, and not by asking outright. That's tested for every customer in words/customers.txt, and for a sample of the made-up ones who follow.
- The word lists, which were written by hand. Tests check the form of each pronunciation, a sample of the sounds, and that a list of rude words is absent.
- The jokes and hints, and that the Dormouse has an idea, which slips to a thing.

An order of 300 words takes about a third of a second, and one of 1,000 about ten seconds.
