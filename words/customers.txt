# level | who | an order that gets what they want | what they say, which has to name it
# None of it may have a word that README.md lists as off limits, and the order has to
# be in words that he knows. A number in the order or the wish has to stand just before a plural.
# A kept shop tells customers apart by name, so no two may have the same one.

# 1: Swapping the letters is enough.
1 | the Lamplighter | burly cat | My belfry is full of straight ones. Have you a curly bat?
1 | the Postman | sunny rock | I need a runny sock. The other one walks, and I keep going in circles.
1 | the Bashful Duke | hissing cat | I can't face greeting my aunts. I want a kissing hat to do it for me.
1 | the Centipede | silly frock | One frilly sock, please. I'm collecting them gradually.
1 | the Retired Cat | mucky lice | I should like some lucky mice. The unlucky sort never last.
1 | the White Knight | drinking wagon | I want a winking dragon, so I'll know that it's only joking.
1 | the Dodo | crusty trumpet | I was let down by a muffin once. Find me a trusty crumpet.
1 | the Ringmaster | bumpy jug | My star flea has resigned. I must have a jumpy bug by tonight.
1 | the Cheshire Cat | flat cap | I keep going out through the wall, and it upsets people. I'd better have a cat flap.

# 2: The spelling changes, so it has to be done by ear.
2 | the Scarecrow | crushing blow | Not one of them is ashamed of eating my corn. Show me a blushing crow.
2 | the Ship's Doctor | sneezy quail | I need a queasy snail to practice on. The sailors won't keep still.
2 | the White Rabbit | funny bone | I'm late, and I must ring my mother! A bunny phone, quickly!
2 | the Walrus | jelly beans | I have no legs to speak of, so I shall be needing belly jeans.
2 | the Dancing Master | napping toot | My pond is putting on a show, and we're short of a tapping newt.
2 | the Old Sailor | wary scale | Nobody believes my stories. Lend me a scary whale to point at.
2 | the Lobster | crazy lab | I want a lazy crab to race against. I'm tired of coming second.
2 | the Night Watchman | pouring rug | I can't afford a lion. Do you have a roaring pug?
2 | the Duchess | giggling roast | Every good castle has a wriggling ghost. Ours just lies there.
2 | the Bus Conductor | loving shepherd | People won't move down the bus. I need a shoving leopard.
2 | the Explorer | kissing mammal | I have looked everywhere else, so you must have my missing camel.

# 3: There are more words, and some stay put.
3 | the Knave of Hearts | pack of lies | The Queen is searching my rooms. I urgently need a lack of pies.
3 | the Pirate's Housekeeper | peas and carrots | He's gone and lost the lot again. Keys and parrots, please.
3 | the Polar Bear | well oiled bicycle | The doctor says no more cold food. I'll have a well boiled icicle.
3 | the Caterpillar | sack of rocks | Count my feet. Go on. Now fetch me a rack of socks.
3 | the Birdwatcher | herd of bats | I've seen a bird of paradise and a bird of prey, but never a bird of hats.
3 | the Queen of Hearts | hook in a cat | I want a cook in a hat, so that I have something to take off first.

# 4: The sounds hop along three words.
4 | the Schoolmistress | rainy cozy brow | My pupils need a good example. Send me a brainy rosy cow.
4 | the Storyteller | cool creeping sling | My new tale has no villain, and it's for bedtime. I need a cruel sleeping king.
4 | the Housemaid | dining shopping muck | I'm having Thursday off, if you can find me a shining mopping duck.
4 | the Mock Turtle | weepy slipping scale | Nobody will hold the other end of my rope. I want a sleepy skipping whale.
4 | the Conjuror | bossy missing honey | The children have seen all the white ones. Give me a mossy hissing bunny.
4 | the March Hare | messy droopy louse | We're one short for tea, and it's formal. Have you a dressy loopy mouse?
4 | the Shepherdess | bumpy dizzy log | My sheep are lumpy and my sheep are busy, so it had better be a lumpy busy dog.
