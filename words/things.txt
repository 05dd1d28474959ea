# The words that name something he can deliver. Each heading gives a kind, and then perhaps a form:
# "plural" or "uncounted" for words that take no "a", or "irregular" for those with no regular plural.
creature: crab yak clam lamb ram ant bat cat gnat rat asp frog hog dog fox swan wasp moth sloth hen wren pest pet squid midge pig chick tick chimp imp shrimp finch mink cub grub bug pug slug duck gull skunk pup thrush mutt dove rook bull drake quail snail whale snake crane ape bee flea leech eel seal steed beast fly pike mite sprite crow doe roach toad foal mole troll vole gnome ghost goat stoat ewe gnu shrew pooch ghoul mule newt cow sow fowl owl hound hawk fawn prawn lark shark bear hare mare boar stork horse bird worm tern stag nag colt
creature: rabbit adder dragon camel mammal tabby ferret parrot sparrow fairy herring collie swallow otter leopard yeti pheasant piggy cricket kitten kitty critter lizard puffin duckling bunny monkey guppy puppy raven creature beagle eagle beaver weasel spider viper pony poodle turtle turkey
creature: elephant dinosaur unicorn tiger lion giraffe zebra penguin panda octopus dolphin hamster chicken donkey squirrel butterfly monster lobster walrus oyster crocodile kangaroo hippo hedgehog badger flamingo beetle pigeon llama robot goblin
creature irregular: calf wolf elf sheep fish mouse louse goose moose deer trout grouse cod carp bass ox swine dormouse
creature plural: wolves elves mice lice geese cattle
person: dad lad pal champ chap lass snob mom cop tot boss chef friend guest vet witch kid king twin judge chum mum grump nun son monk cook crook maid dame saint mate knave queen niece priest dean spy guy bride guide mime knight host crone duke fool groom sleuth grouch clown scout count boy bard guard czar heir lord dwarf clerk earl girl nurse nerd friar liar squire prince smith gent
person: cabbie daddy granny nanny banker master hatter pharaoh robber jockey scholar shopper potter rebel fellow shepherd jester peasant vicar miller winner skipper sister wizard buddy drummer plumber mummy glutton brother mother cousin bully lady baker jailer sailor tailor ranger stranger skater waiter preacher teacher weaver rider viking miner piper fighter writer diver driver joker tutor daughter farmer barber vandal giant baby pirate princess doctor mermaid duchess captain
person irregular: man thief chief wife child woman snowman
person plural: men thieves wives people children
food: snack ham yam flan egg fig chip mint quince bun crumb plum lunch nut spud cake steak shake grape date pea peach leek meal bean beet sweet treat feast quiche pie lime chive roll scone roast oat yolk stew prune fruit sprout tart pear chop crust
food: cracker salad apple berry cherry toffee jelly pickle dinner kipper fritter muffin crumble crumpet supper cookie noodle strudel curry pizza banana sandwich burger lemon melon sausage pancake cupcake biscuit pudding strawberry onion cabbage peanut pumpkin mushroom waffle doughnut orange patty
food irregular: loaf potato tomato
food plural: loaves
food uncounted: jam bran mash sauce broth bread cress milk fudge punch kale tea beef cream meat wheat cheese rice spice thyme dough toast soup juice mousse food gruel salt lard pork corn flour candy batter coffee custard mustard butter mutton honey gravy cider chowder chocolate sugar pepper popcorn bacon
plant: plant branch hedge twig stem shrub bud bush tree reed seed weed beech pine vine oak rose yew bloom root thorn birch fern herb flower bough log stump poppy nettle petal lily willow thistle daisy posy clover
plant irregular: leaf
plant plural: leaves
plant uncounted: grass moss kelp hay straw holly heather
garment: cap hat sash mask badge frock sock smock belt dress vest bib wig frill kilt ring mitt cuff muff ruff glove hood veil cape sleeve tie bow robe brooch cloak coat shoe boot suit crown gown blouse shirt skirt jacket sandal bangle locket stocking collar bonnet medal sweater slipper mitten blazer diaper bowler sneaker ribbon clog jewel
garment irregular: scarf
garment plural: scarves clothes trousers jeans pants shorts
vehicle: cab raft tram van yacht sled jet blimp ship truck bus tug sleigh plane train jeep bike trike coach boat sloop plow car barge ark cart tank wagon barrow rocket trolley ferry buggy trailer glider bicycle tricycle scooter tractor
object: slab hatch latch match patch pad bag flag rag tag pack rack sack tack axe clamp lamp stamp can fan pan lance plank flap map strap trap glass cask flask mast mat vat band knob watch rod cog block clock crock lock rock wok box doll wand mop top cot knot pot gong cross trough web sketch bed thread keg peg wedge bell shell gem pen bench wrench cent tent step chest nest desk net crib switch lid fridge gift brick stick wick bill drill grill pill quill quilt stilt bin pin tin hinge spring string swing sink clip whip dish whisk list kit sieve club tub crutch hutch jug mug plug rug bulb drum pump trunk cup sponge brush book hook
object: tray blade spade cage page rake nail pail rail sail frame cane chain drain tape case vase crate gate plate skate slate key ski bead wheel shield screen seat sheet wreath slide spike file tile dime sign pipe kite prize globe bowl pole scroll bolt comb phone stone throne rope post note stove hose screw cube tube spool stool tool broom loom spoon hoop scoop flute lute couch pouch toy coin coil saw ball wall bar jar card harp chart dart chair stair spear door drawer oar torch board cord sword cork fork horn pearl urn purse lyre tire wire towel trowel pile
object: ladder paddle saddle flagon packet racket hammer hamper candle handle banner spanner tassel anchor wrapper basket casket rattle platter arrow barrel pocket socket locker dollar dolly stopper pebble pedal teddy feather cello blender penny kettle letter present treasure fiddle griddle nickel ticket sticker pillow pillar printer skittle whistle zipper bubble rudder buckle dummy trumpet funnel shutter button puzzle pulley cable label table cradle ladle paper grater razor beaker steeple easel poker boulder folder poster toaster potion fountain teapot teacup saucer umbrella balloon window bottle bucket blanket pencil mirror piano guitar computer carpet needle sofa cushion
object irregular: shelf knife
object plural: shelves knives dice
body: back hand fang lap lash head leg neck rib chin shin fin wing hip lip fist wrist skull thumb tongue tusk tail brain mane face knee beak cheek heel eye thigh spine toe bone throat nose brow mouth snout claw jaw paw arm heart ear beard wart curl belly dimple pimple wrinkle knuckle tummy shoulder finger flipper grin smile frown
body irregular: foot tooth hoof
body plural: feet teeth hooves
body uncounted: hair fur skin
place: lab crag shack track camp ranch land bank path lodge bog dock swamp pond shop loft shed ledge deck cell dell well den glen trench ditch bridge ridge cliff hill mill gym inn rink dump hut brook nook wood bay glade stage lake jail trail lane cave maze sea beach reef creek peak field stream street heath isle mine shrine road hole dome home slope coast moat cove grove zoo pool school room tomb dune coop booth town mound house hall mall stall vault lawn spa arch yard park farm barn lair pier shore store porch wharf court fort port church world tower spire
place: abbey alley valley manor chapel castle dairy prairie lobby deli cellar kennel jetty thicket city river puddle tunnel gutter stable crater diner ocean mountain harbor garden kitchen forest island palace
stuff uncounted: wax sand sap brass gas ash cash trash cloth froth felt silk flint lint ink zinc grit mud sludge fluff muck gum junk slush dust rust wool soot clay jade suede paint lace paste tweed steel fleece grease ice grime slime twine coal gold chrome foam soap glue goo foil oil soil chalk gauze tar bark yarn turf dirt flannel plaster copper cotton leather metal glitter litter rubble rubber money putty lotion powder water armor silver velvet plastic mail
weather: gust flood gale wave breeze sky tide moon cloud dawn star storm spark flame fire sun wind mist frost fog night shower blizzard rainbow planet flash
weather uncounted: smog hail rain sleet steam snow smoke thunder weather
noise: laugh quack chant bang clang twang clank clap snap yap crash splash gasp sob knock plop cough song yell yelp click sniff hymn din ping clink hiss thud cluck hum thump grunt buzz woof neigh wail creak shriek squeak scream beep peep bleat tweet sneeze wheeze cry sigh chime whine croak groan moan moo boom tune hoot toot growl howl shout voice noise squawk call yawn roar snore snort purr burp chirp slurp giggle jingle chuckle rumble ballad carol
notion: fact lack plan dance prank nap bath job shock plot loss spell smell mess test quest debt fib trick wink trip kiss wish quiz hug pun lump bump hunch look day game name pain race taste dream scheme week lie fight fright light rhyme crime time line blow joke show hope clue mood rule truth walk war word curse hour tale flock herd bunch crowd heap pair slice piece drop dot spot tip sip bite battle habit wedding riddle tickle mystery history muddle cuddle fable story party lecture birthday secret term
notion uncounted: luck fun love peace sleep heat joy gloom doom trouble
