# The words that describe a thing, and what a thing so described is found doing.
# Each gag has to read well after "a cook," and after "the cooks, still".

# Tempers
nosy: reading your letters
bad wicked vile foul: plotting something behind the umbrella stand
sad glum gloomy: sighing hard enough to ruffle the feathers
weepy teary crying sobbing weeping bawling wailing: weeping into the best bowler
glad happy merry jolly cheery hearty beaming perky: beaming at absolutely everybody
mad crazy daft batty dotty loopy nutty wacky zany: buttering the clock
cross angry grumpy cranky crabby surly gruff scowling pouting grumbling: writing a stiff letter of complaint
mean cruel petty teasing mocking spoiled catty: hiding one of everybody's socks
kind nice good dear pleasant friendly loving caring sweet tender: offering everyone the last biscuit
shy coy meek humble hiding: trying to hide behind a hatpin
bold brave daring plucky: challenging the hatstand to a duel
scared quaking shaking shaky shocked: trembling under a tea cozy
proud vain smug gloating snobby: admiring the view in the mirror
posh grand regal royal fancy crowned: waiting to be bowed to
rude cheeky saucy: blowing raspberries
bossy stern firm: telling the hats where to stand
sly sneaky prowling stealthy cunning tricky shady creeping: tiptoeing toward the till
wise smart skilled clever brainy learning: correcting the hatter's sums
silly giggling chuckling tickled dopey: giggling at the word "bobble"
funny witty: telling the one about the two berets
boring dull drab bland dreary plain bleak: listing every known kind of gravel
lazy dozy sleepy tired weary yawning resting: yawning so widely that everyone else did too
sleeping napping dreaming dreamy snoring: snoring in a hatbox
busy: doing four things at once, all wrong
greedy hungry snacking eating feeding grazing chewing dining: eyeing the sandwiches
calm mild mellow tame sane steady: refusing to get excited
wild stray: swinging from the lampshade
lost missing scattered: asking the way to the very spot
lucky winning: finding pennies everywhere
rich wealthy: tipping the doormat
poor broke cheap needy: asking to borrow a penny
picky fickle: sending everything back
weird odd strange: facing the wall and humming backward
scary creepy spooky eerie grim haunted feared: saying "boo" very quietly
chatty talking: talking without a pause for breath
quiet mute: saying nothing, very pointedly
loud noisy shouting yelling screaming shrill: rattling the windows
keen ready: volunteering for everything
late slow: only just arriving
early: turning up for tomorrow
fast quick swift speedy speeding hasty brisk rushing running dashing jogging: doing laps of the counter
loyal trusty true: following at your heels
wary: checking under every hat
flustered: dropping things and apologizing to them
bored: counting the ceiling
lone single: setting the table for one

# Looks
big large huge giant enormous vast great: blocking out most of the daylight
small little tiny wee slight: in danger of being lost in a thimble
tall high lanky: wearing the ceiling as a hat
short low squat stubby: standing on a box to see over the rug
long: coming in through the door, yard after yard
wide fat plump stout chubby tubby chunky thick: taking up three chairs
thin slim lean skinny slender narrow bony: vanishing when seen sideways
flat: sliding in and out under the door
round rolling rolled: rolling gently toward the door
square: fitting perfectly into the corner
deep: going down a good deal farther than the floor
old: remembering when all this was fields
young new baby fresh: wearing the price tag
red pink rosy blushing: turning redder whenever anybody looked
blue green black white brown gray yellow purple orange teal: dripping wet paint on the carpet
pale faint: fading into the wallpaper
dark: hard to find without a candle
bright shiny shining gleaming glowing glossy glaring golden pearly blazing: dazzling the passers-by
striped lined plaid: clashing with the curtains
spotty spotted dotted: shedding spots on the floor
pretty cute lovely beautiful fair fine: posing for a portrait
ugly: cracking the mirror, cheerfully
hairy furry shaggy fuzzy woolly fluffy frizzy: shedding on the top hats
bald bare: shopping for a wig
curly curled curling wavy coiled: tangled up in the ribbons
neat clean straight prim proper dapper trim dressy dandy: dusting the chair before sitting down
messy scruffy shabby tatty sloppy ratty frayed torn worn tattered shoddy: coming apart at the seams
dirty muddy grubby grimy mucky boggy inky: leaving marks all over the ceiling, somehow
dusty musty stuffy: making everybody sneeze
rusty creaky squeaky: squeaking at every move
frilly: mostly lace
baggy loose floppy droopy limp saggy slack flabby: drooping over the edge of the counter
tight stiff tense: too stiff to sit down
bent: leaning around a corner
broken cracked smashed shattered crumbling flaky crummy brittle: held together with string
lumpy bumpy coarse hilly rough rocky stony craggy: impossible to wrap
sharp spiny stinging: popping all the balloons
soft plush puffy stuffed: being mistaken for a cushion
hard tough strong burly: lifting the counter for fun
weak frail: worn out from lifting a feather
heavy dense: sinking slowly through the floorboards
light floating: bumping along the ceiling
hollow empty blank: echoing slightly
invisible clear gone: presumably there
fake phony sham: made of cardboard, on a closer look
real: carrying a certificate to prove it
magic: pulling hatters out of a rabbit
rare: being followed by collectors
wooden: giving people splinters
cozy snug warm snuggling: tucked up in a quilt
safe locked: wearing three padlocks
wrong: apologizing for the mix-up
right best: looking insufferably pleased about it
free: refusing to wear a price tag
spare other: waiting around in case of need
main chief top prime first: insisting on going first
last: bringing up the rear
french swiss: pretending not to understand
two three four five six seven eight nine ten dozen double many: numbered in chalk

# States
wet damp dank soggy dripping rainy leaky splashing: dripping into a row of teacups
dry dried stale crusty crisp: shedding crumbs
hot steaming steamy boiled sweaty: steaming up the windows
cold chilly chilled icy iced frozen freezing polar: growing icicles
cool: wearing dark glasses indoors
burnt burning smoky charred: smoldering a little at the edges
baked fried grilled roasted toasted cooked stewed battered: done to a turn
raw: not nearly done in the middle
mashed squishy mushy slushy runny soupy melting: spreading slowly across the floor
sticky gooey gummy glued stuck: stuck to the doorknob
slimy slick sleek silky oiled soapy slipping sliding: slipping out of everybody's hands
smelly stinky stinking fishy cheesy rotten ripe gross yucky smelling: making the silk flowers wilt
tasty yummy creamy: being followed by a hopeful spoon
spicy spiced peppered: making the hatter's eyes water
sour bitter salty pickled: making the milk pull faces
fizzy: going up everybody's nose
sick ill hurt queasy sneezy sneezing wheezy wheezing sore aching hoarse: sneezing the hats off their pegs
dizzy groggy spinning twirling whirling turning: going around and around
foggy hazy blurred murky dim: hard to make out
sunny: giving everyone freckles
breezy blowing: blowing the receipts about
mossy weedy seedy sprouting growing: sprouting in several places
sandy gritty: getting into the sandwiches
sliced diced: laid out neatly on a doily
canned potted packed sealed: waiting for someone to find the opener
tied knotted knotty: done up in a double bow
wheeled: coasting up and down the aisle
bitten chewed chewy: missing one corner

# Doings
flying soaring gliding flapping: circling the lamp
dancing prancing funky: waltzing with the hatstand
singing humming: taking the high part and the low part at once
jumping jumpy hopping leaping bouncing skipping pouncing bobbing: bouncing from hat to hat
walking strolling hiking: pacing out the shop in very small steps
crawling: inching along the skirting board
falling tumbling tripping dropping crashing: falling over nothing at all
roaring growling howling barking yapping yappy squawking hissing: frightening the bonnets
mooing bleating cooing hooting chirping beeping quacking tooting croaky: doing farmyard impressions
burping slurping drinking: saying "pardon" every few seconds
whining whiny sighing mumbling: asking if it was nearly time to go
grinning winking blinking: winking at you as if you were in on it
staring looking: staring at you without a blink
kissing smitten: blowing kisses
fighting kicking shoving biting snapping snappy crushing smashing: elbowing to the front
ticking ringing: going off every quarter of an hour
drumming tapping knocking thumping rumbling: beating time on the hatboxes
juggling: keeping five teacups in the air
knitting sewing: halfway through a very long scarf
reading writing spelling: stuck on a difficult word
baking cooking: getting flour on everything
fishing: dangling a line in the teapot
sailing rowing boating diving sinking: all at sea in the washing-up
skating sledding biking riding driving: skidding around the corners
shopping: trying on all the hats
sweeping mopping brushing: tidying away things that people were using
shrinking: a little smaller than a moment ago
wiggling wriggling swinging rocking waving: quite unable to keep in one place
sitting waiting nesting: saving a seat for somebody
spying: peering through two holes in a newspaper
lying cheating: claiming to be the Queen
thinking: on the point of having an idea
pouring: filling cups that were already full
shaving: covered in lather
