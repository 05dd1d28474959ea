# Longer words that rhyme with another, laid out as in short-vowels.txt.
AE B IY: abbey cabbie crabby flabby shabby tabby; AE B IH T: habit rabbit
AE D ER: adder ladder madder sadder; AE D AH L: paddle saddle; AE D IY: caddy daddy
AE G IY: baggy craggy saggy shaggy; AE G AH N: dragon flagon wagon
AE K ER: cracker hacker packer; AE K IH T: bracket jacket packet racket; AE K IY: tacky wacky
AE K IH NG: cracking packing quacking snacking; AE L AH D: ballad salad; AE L IY: alley galley valley
AE M ER: grammar hammer stammer; AE M AH L: camel mammal; AE M P ER: camper hamper
AE N D AH L: candle handle sandal vandal; AE N D IY: bandy candy dandy handy sandy
AE N ER: banner manner manor planner scanner spanner; AE N IY: granny nanny
AE N AH L: channel flannel panel; AE N S IH NG: dancing prancing; AE NG G AH L: angle bangle spangle tangle
AE NG K IY: cranky hanky lanky; AE NG K ER: anchor banker tanker
AE P AH L: apple chapel; AE P IY: happy sappy scrappy snappy yappy; AE P ER: dapper wrapper
AE P IH NG: clapping flapping napping snapping tapping wrapping yapping
AE SH IH NG: crashing dashing flashing smashing splashing; AE S AH L: castle hassle tassel
AE S T ER: faster master plaster; AE S K IH T: basket casket
AE T AH L: battle cattle rattle; AE T ER: batter chatter clatter fatter hatter matter platter
AE T IY: batty catty chatty patty ratty tatty; AE T ER D: battered scattered shattered tattered
EH R AH T: carrot ferret parrot; EH R OW: arrow barrow marrow narrow pharaoh sparrow
EH R IY: berry bury cherry dairy fairy ferry hairy merry prairie scary very wary
EH R IH NG: caring daring glaring herring sharing staring wearing; EH R AH L: barrel carol
AA B IY: hobby lobby snobby; AA B ER: robber slobber; AA B IH NG: bobbing sobbing
AA B AH L: bobble gobble wobble; AA D IY: body shoddy
AA G IY: boggy doggy foggy froggy groggy soggy; AA G IH NG: jogging logging
AA K IH T: locket pocket rocket socket; AA K ER: locker rocker soccer; AA K IY: hockey jockey rocky stocky
AA K IH NG: knocking mocking rocking shocking stocking
AA L ER: collar dollar scholar; AA L IY: collie dolly holly jolly trolley; AA L OW: follow hollow swallow
AA N IH T: bonnet sonnet; AA N IH K: sonic tonic
AA P ER: chopper copper hopper proper shopper stopper; AA P IY: choppy copy floppy poppy sloppy
AA P IH NG: chopping dropping hopping mopping popping shopping topping
AA T ER: otter potter trotter; AA T IY: dotty knotty potty spotty; AA T AH N: cotton rotten
AA T IH D: dotted knotted potted spotted; AO S IY: bossy glossy mossy saucy; AO F IY: coffee toffee
EH B AH L: pebble rebel; EH D AH L: medal pedal; EH D IY: ready steady teddy
EH D IH NG: bedding shedding sledding wedding; EH DH ER: feather heather leather weather
EH L IY: belly deli jelly smelly; EH L OW: bellow cello=CH fellow mellow yellow
EH L ER: cellar seller speller; EH L IH NG: selling smelling spelling yelling
EH L T IH NG: melting pelting; EH L TH IY: healthy stealthy wealthy
EH N D ER: blender fender slender tender; EH N IY: many penny; EH N AH L: fennel kennel
EH P ER D: leopard peppered shepherd; EH S IY: dressy messy; EH S T IH NG: nesting resting testing
EH S T ER: jester tester; EH T AH L: kettle metal nettle petal; EH T ER: better letter setter sweater wetter
EH T IY: jetty petty sweaty yeti; EH ZH ER: measure pleasure treasure; EH Z AH N T: peasant pheasant pleasant present
EH V ER: clever never
IH D AH L: fiddle griddle middle riddle; IH G AH L: giggle wiggle; IH G L IH NG: giggling wiggling wriggling
IH G IY: piggy twiggy; IH K AH L: fickle nickel pickle prickle tickle trickle; IH K AH L D: pickled tickled
IH K IY: picky sticky tricky; IH K IH T: cricket thicket ticket wicket; IH K ER: flicker sticker vicar wicker
IH K IH NG: kicking licking picking ticking; IH L IY: chilly filly frilly hilly lily silly
IH L OW: billow pillow willow; IH L K IY: milky silky; IH L ER: miller pillar thriller
IH M P AH L: dimple pimple simple; IH N ER: dinner spinner thinner winner; IH N IY: skinny tinny
IH N IH NG: grinning spinning winning; IH N T ER: printer splinter sprinter winter
IH NG G AH L: jingle shingle single tingle; IH NG IH NG: ringing singing stinging swinging
IH NG K IH NG: blinking drinking shrinking sinking stinking thinking winking; IH NG K IY: inky slinky stinky
IH NG K AH L: sprinkle twinkle wrinkle
IH P ER: clipper dipper flipper kipper skipper slipper zipper; IH P IH NG: dripping skipping slipping tripping
IH S AH L: bristle missile thistle whistle; IH S IH NG: hissing kissing missing; IH S T ER: blister mister sister twister
IH S T ER IY: history mystery; IH SH IH NG: fishing wishing; IH SH IY: fishy squishy
IH T AH N: bitten kitten mitten smitten written; IH T ER: bitter critter fritter glitter litter sitter
IH T IY: city gritty kitty pity pretty witty; IH T AH L: brittle little skittle; IH T IH NG: knitting sitting spitting
IH V ER: liver quiver river shiver sliver; IH Z ER D: blizzard lizard wizard; IH Z IY: busy dizzy fizzy frizzy
AH B AH L: bubble double rubble stubble trouble; AH B IY: chubby grubby stubby tubby; AH B ER: blubber rubber
AH D AH L: cuddle huddle muddle puddle; AH D IY: buddy muddy study; AH D ER: rudder shudder udder
AH F IY: fluffy puffy scruffy stuffy; AH F IH N: muffin puffin; AH G AH L: juggle smuggle snuggle struggle
AH G IY: buggy muggy; AH G L IH NG: juggling smuggling snuggling; AH K IY: lucky mucky plucky yucky
AH K AH L: buckle chuckle knuckle; AH K L IH NG: chuckling duckling
AH M B AH L: bumble crumble fumble grumble humble jumble mumble rumble stumble tumble
AH M B L IH NG: crumbling grumbling mumbling rumbling tumbling; AH M ER: drummer plumber summer
AH M IY: crummy dummy gummy mummy tummy yummy; AH M IH NG: drumming humming
AH M P IY: bumpy grumpy jumpy lumpy; AH M P IH T: crumpet trumpet; AH M P IH NG: jumping thumping
AH N IY: bunny funny honey money runny sunny; AH N IH NG: cunning running stunning; AH N AH L: funnel tunnel
AH N D ER: blunder plunder thunder wonder; AH NG K IY: chunky clunky funky monkey
AH P IY: guppy puppy; AH P ER: supper upper; AH S T ER D: bustard custard flustered mustard
AH S T IY: crusty dusty musty rusty trusty; AH SH IH NG: blushing brushing crushing rushing; AH SH IY: mushy slushy
AH T ER: butter clutter cutter flutter gutter mutter shutter; AH T AH N: button glutton mutton; AH T IY: nutty putty
AH V IH NG: loving shoving; AH DH ER: brother mother other; AH Z AH L: muzzle puzzle; AH Z AH N: cousin dozen
UH K IY: cookie rookie; UH K IH NG: cooking looking; UH L IY: bully pulley woolly
EY B AH L: cable fable label stable table; EY D IY: lady shady; EY D AH L: cradle ladle
EY K ER: baker maker shaker; EY K IH NG: aching baking quaking shaking; EY K IY: flaky shaky
EY L ER: jailer sailor tailor trailer; EY L IH NG: railing sailing wailing; EY N IY: brainy rainy zany
EY N JH ER: danger manger ranger stranger; EY P ER: caper paper scraper; EY S T IY: hasty tasty
EY S T IH D: pasted tasted wasted; EY T ER: crater grater skater waiter; EY T IH NG: skating waiting
EY V IY: gravy navy wavy; EY V IH NG: saving shaving waving; EY V AH N: haven raven
EY Z IY: crazy daisy hazy lazy; EY Z AH L: hazel nasal; EY Z ER: blazer laser razor; EY Z IH NG: blazing grazing
IY CH ER: creature preacher teacher; IY D IY: greedy needy seedy speedy weedy; IY D IH NG: feeding reading speeding
IY G AH L: beagle eagle regal; IY K IY: cheeky creaky leaky sneaky squeaky; IY K ER: beaker sneaker speaker
IY M IY: creamy dreamy steamy; IY M IH NG: beaming dreaming gleaming screaming steaming
IY P IY: creepy sleepy weepy; IY P IH NG: beeping creeping leaping sleeping sweeping weeping; IY P AH L: people steeple
IY V ER: beaver fever weaver; IY Z AH L: easel weasel; IY Z IY: breezy cheesy easy queasy sneezy wheezy
IY Z IH NG: freezing sneezing teasing wheezing; IY T IH NG: bleating cheating eating meeting
AY D ER: cider glider rider spider; AY D IH NG: gliding hiding riding sliding; AY IH NG: crying drying flying frying lying sighing spying
AY K IH NG: biking hiking viking; AY N IY: shiny spiny tiny whiny; AY N IH NG: dining shining whining
AY N ER: diner liner miner; AY P ER: diaper piper viper wiper; AY S IY: icy spicy; AY S IH K AH L: bicycle icicle tricycle
AY T IH NG: biting fighting lighting writing; AY T ER: fighter lighter writer; AY M IY: grimy slimy
AY V IH NG: diving driving; AY V ER: diver driver
OW IH NG: blowing glowing growing mowing rowing sewing snowing; OW K ER: joker poker; OW K IY: croaky poky smoky
OW L IH NG: bowling rolling strolling; OW L ER: bowler molar polar roller solar; OW L D ER: boulder folder shoulder
OW N IY: bony phony pony stony; OW P IY: dopey soapy; OW S T ER: coaster poster toaster
OW S T IH D: roasted toasted; OW T IH NG: boating floating gloating; OW Z IY: cozy dozy nosy posy rosy
OW SH AH N: lotion ocean potion; OW V ER: clover over rover
UW D AH L: doodle noodle poodle strudel; UW IY: chewy gooey; UW IH NG: chewing cooing doing mooing
UW M IY: gloomy roomy; UW P IY: droopy loopy soupy; UW T IH NG: hooting shooting tooting; UW T ER: scooter tutor
AW L IH NG: growling howling prowling scowling; AW N S IH NG: bouncing pouncing; AW D ER: chowder powder
AW N T AH N: fountain mountain; AW T IH NG: pouting shouting sprouting; OY AH L: loyal royal
AO K IH NG: squawking talking walking; AO L IH NG: bawling crawling falling; AO N IH NG: awning yawning
AO T ER: daughter water; AO R IH NG: boring pouring roaring snoring soaring; AO R IY: glory gory story
AA R M ER: armor charmer farmer; AA R K IH NG: barking parking; AA R T IY: hearty party; AA R B ER: barber harbor
ER L IY: burly curly early pearly surly; ER L IH NG: curling twirling whirling; ER T AH L: hurtle turtle
ER N IH NG: burning learning turning; ER K IY: jerky murky perky turkey; ER IY: curry furry hurry worry
ER P IH NG: burping chirping slurping; IH R IY: cheery dreary eerie teary weary
