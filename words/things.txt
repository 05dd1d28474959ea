# The words that name something he can deliver. Each heading gives a kind, and then perhaps a form:
# "plural" or "uncounted" for words that take no "a", or "irregular" for those with no regular plural.
# One that's its own plural, as "sheep" is, also has to be named in src/wares.stet.
creature: adder ant ape asp badger bat beagle bear beast beaver bee beetle bird boar bug bull bunny
creature: bustard butterfly camel cat chick chicken chimp clam collie colt cow crab crane creature
creature: cricket critter crocodile crow cub dinosaur doe dog doggy dolphin donkey dove dragon drake drone
creature: duck duckling eagle eel elephant ewe fairy fawn ferret filly finch flamingo flea fly foal
creature: fowl fox frog froggy germ ghost ghoul giraffe gnat gnome gnu goat goblin grub gull guppy hamster
creature: hare hawk hedgehog hen herring hippo hog horse hound imp jay kangaroo kitten kitty lamb
creature: lark leech leopard lion lizard llama lobster mammal mare midge mink mite mole monkey
creature: monster moth mule mutt nag newt octopus otter owl oyster panda parrot penguin pest pet
creature: pheasant pig pigeon piggy pike pony pooch poodle prawn puffin pug pup puppy quail rabbit
creature: ram rat raven roach robot rook seal shark shrew shrimp skunk sloth slug snail snake sow
creature: sparrow spider sprite squid squirrel stag steed stoat stork swallow swan tabby tern thrush
creature: tick tiger toad troll trotter turkey turtle unicorn viper vole walrus wasp weasel whale
creature: worm wren yak yeti zebra
creature irregular: bass calf carp cod deer dormouse elf fish goose grouse louse moose mouse ox
creature irregular: sheep swine trout wolf
creature plural: calves cattle dormice elves geese lice mice oxen wolves
person: baby baker banker barber bard boss boy bride brother brute buddy bully cabbie caddy camper
person: captain champ chap charmer chef chief choir chum clerk clown cook cop count cousin crew crier crone
person: crook czar dad daddy dame daughter dean diver doctor driver drummer duchess dude duke dwarf earl
person: farmer fellow fighter foe fool friar friend gent giant girl glutton goon granny groom grouch
person: grump guard guest guide guy hatter heir host jack jailer jester jockey joker judge kid king
person: knave knight lad lady lass liar lord maid maker master mate mermaid miller mime miner mom
person: monk mother mum mummy nanny nerd niece nun nurse oaf pal peasant pharaoh piper pirate
person: plumber potter preacher priest prince princess queen ranger rebel rider robber rookie sage
person: sailor saint scholar scout seller shepherd shopper sister sitter skater skipper sleuth smith
person: snob son speaker spouse sprinter spy squire stooge stranger tailor teacher teen thug tot
person: tutor twin vandal vet vicar viking waiter weaver winner witch wizard wretch writer youth
person irregular: child man snowman thief wife woman
person plural: children men people snowmen thieves wives women
food: apple banana bean beet berry biscuit brunch bun burger cabbage cake carrot cherry chip chive
food: chop clove cookie core cracker crepe crumb crumble crumpet crust cupcake curry date dinner
food: doughnut drink egg feast fig flan fritter fruit gourd grape ham jelly kipper leek lemon lime
food: lunch marrow meal melon mint muffin mushroom noodle nut oat onion orange pancake patty pea
food: peach peanut pear pickle pie pip pizza plum pod prune pudding pumpkin quiche quince rind roast
food: roll salad sandwich sausage scone shake snack sprout spud steak stew strawberry strudel supper
food: sweet tart toffee treat waffle yam yolk
food irregular: loaf potato tomato
food plural: loaves potatoes tomatoes
food uncounted: ale bacon batter beef beer bran bread broth butter candy cheese chocolate chowder
food uncounted: cider coffee corn cream cress custard dill dough fennel flour food fudge gravy gruel
food uncounted: honey jam juice kale lard liver malt mash meat milk mince mousse mush mustard mutton
food uncounted: pepper popcorn pork punch rice rye salt sauce soup spice sugar tea thyme toast wheat
food uncounted: wine yeast
plant: beech birch bloom bough branch bud bush clover crop daisy fern fir flower hedge herb lily log
plant: nettle oak palm petal pine plant poppy posy reed root rose seed shrub sprig spruce stalk stem stump
plant: thistle thorn tree twig vine weed willow yew
plant irregular: leaf
plant plural: leaves
plant uncounted: grass hay heather holly kelp moss straw
garment: badge bangle belt bib blazer blouse bonnet boot bow bowler braid brim brooch cap cape cloak
garment: clog coat collar crown cuff diaper dress frill fringe frock glove gown hanky hat hem hood
garment: jacket jewel kilt locket mask medal mitt mitten muff plume ribbon ring robe ruff sandal
garment: sash shawl shirt shoe shroud skirt sleeve slipper smock sneaker sock spangle stocking suit
garment: sweater tie veil vest wig wrap
garment irregular: scarf
garment plural: clothes jeans pants scarves shorts trousers
vehicle: ark barge barrow bicycle bike blimp boat buggy bus cab car cart chopper coach craft ferry
vehicle: float glider jeep jet liner plane plow raft rocket scooter ship sled sleigh sloop sub tank
vehicle: tanker tractor trailer train tram tricycle trike trolley truck tug van wagon yacht
object: anchor arrow awning axe bag bale ball balloon band banner bar barrel basket bead beaker beam
object: bed bell bench bill bin blade blanket blender blob block board bobble bolt book bottle
object: boulder bowl box brace bracket brick bristle broom brush bubble bucket buckle bulb bunk
object: button cable cage can candle cane card carpet case cask casket cello cent chain chair chart
object: chest chute clamp clip clock clod club coaster cog coil coin comb computer cone cord cork
object: cot couch cradle crank crate crib crock cross crutch cube cup cushion dart desk dial dime
object: dish disk doll dollar dolly door drain drawer drill drum dryer dummy easel fan feather fence
object: fiddle file flag flagon flap flask flute flyer folder fork fountain frame fridge fryer
object: funnel fuse gate gem gift glass globe gong graph grate grater griddle grill guitar hammer
object: hamper handle harp hatch hinge hive hook hoop horn hose hull hutch icicle jar jug keg
object: kettle key kit kite knob knot label ladder ladle lamp lance laser latch leash letter lid
object: lighter link list lock locker loom lute lyre map mast mat match mirror mop mug muzzle nail
object: needle nest net nib nickel note oar pack packet pad paddle page pail pan pane panel paper
object: pass patch pawn pearl pebble pedal peg pen pencil penny pew phone piano pile pill pillar
object: pillow pin pipe plank plate platter plug pocket poker pole post poster pot potion pouch
object: present printer prize prong prop pulley pump purse puzzle quill quilt quiver rack racket rag
object: rail railing rake ramp rattle razor reel rock rod roller roof rope rudder rug sack saddle sail
object: saucer saw scale scoop scrap screen screw scroll seat shard sheet shell shield shutter sieve
object: sign sill sink skate sketch ski skittle slab slate sledge slide sling socket sofa spade
object: spanner spear sphere spike splinter sponge spool spoon spout spring stack staff stair stake stamp
object: stand steeple step stick sticker stile stilt stone stool stopper stove strap string stripe swing
object: switch sword tab table tack tag tape tarp tassel teacup teapot teddy tent thread throne ticket tile
object: tin tire toaster tome tool top torch towel toy trap tray treasure trough trowel trumpet trunk
object: tub tube umbrella urn vane vase vat vent wall wand watch web wedge weight wheel whip whisk
object: whistle wick wicket winch window wiper wire wok wrapper wreath wrench zip zipper
object irregular: knife shelf
object plural: dice knives shelves
body: arm back beak beard belly blister blush bone brain brow bruise cheek chin claw curl dimple ear
body: eye face fang fin finger fist flipper frown gill grin gut hand head heart heel hip hump jaw
body: jowl knee knuckle lap lash leg limb lip lung mane molar mouth neck nose paw pimple rash rib scalp
body: scar scowl shin shoulder skull smile snout sole spine stare tail thigh throat thumb toe tongue
body: tummy tusk udder waist wart wing wrinkle wrist
body irregular: foot hoof tooth
body plural: feet hooves teeth
body uncounted: fur hair skin
place: abbey alley alp arch bank barn bay beach bog booth bridge brook camp castle cave cell cellar
place: chapel church city cliff coast coop court cove crag crater creek dairy dam deck deli dell den
place: diner ditch dock dome dorm dump dune farm field floor ford forest fort galley garden glade
place: glen ground grove gutter gym hall harbor haven heath hill hole home house hut inn island isle
place: jail jetty kennel kitchen knoll lab lair lake land lane lawn ledge lobby lodge loft mall
place: manger manor maze mill mine moat mound mountain nook ocean palace park path peak pier pit
place: pond pool porch port prairie puddle ranch reef ridge rink river road room school sea shack
place: shed shop shore shrine slope spa space spire stable stage stall store stream street sty swamp
place: thicket tomb tower town track trail trench tunnel valley vault well wharf wood world yard
place: zone zoo
stuff uncounted: armor ash bark bedding bleach blood blubber brass cash chalk chrome clay cloth
stuff uncounted: clutter coal copper cotton dirt dust dye felt flannel flax fleece flint floss fluff
stuff uncounted: foam foil froth fuzz gas gauze glitter glue gold goo grease grime grit gum ice ink
stuff uncounted: jade junk lace leather lint litter loot lotion mail metal mold money muck mud oil
stuff uncounted: ooze ore paint paste plaster plastic powder putty rubber rubble rust sand sap silk
stuff uncounted: silver slime sludge slush soap soil soot starch steel stubble suede tar trash turf
stuff uncounted: tweed twine velvet water wax wool yarn zinc
weather: blast blaze blizzard breeze cloud dawn draft fire flame flash flood fog frost gale glow
weather: gust haze mist moon night planet rainbow ray shower sky spark squall star storm sun swell
weather: tide twister wave wind
weather uncounted: air dew hail rain sleet smog smoke snow steam surf thunder weather
noise: ballad bang beep bellow bleat boom bray burp buzz call carol chant cheer chime chirp chord
noise: chuckle clack clang clank clap clatter click clink cluck clunk coo cough crash creak croak
noise: crunch cry din ding gasp giggle groan growl grumble grunt hiss hoot howl hum hymn jingle
noise: knock laugh moan moo mumble mutter neigh noise peep ping plop pop purr quack rap roar rumble
noise: scream screech shout shriek sigh slam slurp snap sneeze sniff snore snort sob song sonnet
noise: speech splash splat squawk squeak squeal thud thump toot tune twang tweet verse voice wail
noise: wheeze whine whir woof yap yawn yell yelp
notion: bath battle bet birthday bite blot blow blunder bump bunch burn charm chill chunk clan class
notion: clue crack craze crime crowd cuddle curse curve dance dare day deal debt deed dive dot dream
notion: drip drop fable fact fall fear fever fib fight flick flip flock flop fright game gang gap
notion: goal group habit heap herd hike hint history hobby hop hope hour hug hunch hunt itch jig
notion: joke jump kick kiss lack law leap lecture lie light line load look loss lump march mark mess
notion: mile mob mood muddle mystery name nap nod pain pair part party piece plan play plot prank
notion: pun push quest queue race raid rest rhyme riddle ride rule scare scene scheme scratch
notion: search secret shape shave shiver shock show sip skip slap slice slip smell spell sport spot
notion: stain stitch story stunt summer swarm swim tale tap task taste team term test thought thrill
notion: tickle time tip trick trip troop truth twist twitch view walk war wedding week wink winter
notion: wish word work worry year
notion irregular: quiz
notion plural: quizzes
notion uncounted: bliss chess danger doom fame fun glee gloom glory greed grief heat jazz joy love
notion uncounted: luck news peace pity power pride rage shame sleep speed trouble
