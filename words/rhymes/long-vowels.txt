EY: bay bray clay day gray hay jay lay may neigh pay play pray ray say sleigh spray stay stray sway they=DH tray way weigh
EY D: aid blade braid fade frayed glade grade jade laid made maid paid played raid shade spade suede=S.W trade wade
EY F: safe; EY JH: age cage page rage sage stage wage; EY N JH: change range strange
EY K: ache bake brake break cake drake fake flake lake make quake rake shake snake stake steak take wake; EY K T: baked
EY L: ale bale fail frail gale hail jail kale mail nail pail pale quail rail sail sale scale snail stale tail tale trail veil wail whale
EY M: aim blame came claim dame fame flame frame game name same shame tame
EY N: brain cane chain crane drain gain grain lane main mane pain pane plain plane rain sane stain train vain vane
EY N T: faint paint quaint saint
EY P: ape cape crepe drape grape scrape shape tape
EY S: ace base brace case chase face grace lace pace place race space trace vase
EY S T: haste paste taste waist waste
EY T: bait crate date eight fate freight gate grate great hate late mate plate rate skate slate state straight wait weight
EY V: brave cave crave gave grave knave pave save shave wave
EY Z: blaze craze daze gaze glaze graze haze maze phrase praise raise
IY: be bee fee flea free glee he key knee me pea plea sea see she ski spree tea three tree we wee
IY CH: beach beech bleach each leech peach preach reach screech speech teach
IY D: bead creed deed feed greed need read reed seed speed steed tweed weed
IY F: beef brief chief grief leaf reef sheaf thief
IY K: beak bleak cheek creak creek leak leek meek peak peek seek shriek sleek sneak speak squeak streak weak week
IY L: deal eel feel heal heel keel kneel meal peel real reel seal squeal steal steel teal wheel zeal
IY L D: field peeled sealed shield wheeled yield
IY M: beam cream dream gleam scheme scream seam seem steam stream team theme
IY N: bean clean dean green jean keen lean mean queen scene screen seen sheen teen
IY P: beep cheap creep deep heap jeep keep leap peep sheep sleep steep sweep weep
IY S: cease fleece geese grease niece peace piece; IY SH: leash quiche=K
IY S T: beast east feast least priest yeast
IY T: beat beet bleat cheat eat feet fleet greet heat meat meet neat seat sheet sleet street sweet treat tweet wheat
IY TH: heath teeth wreath; IY V: eve heave leave sleeve weave; IY V Z: leaves thieves
IY Z: breeze cheese ease freeze please seize sneeze squeeze tease wheeze
AY: bye buy cry dry dye eye fly fry guy high i lie pie pry rye shy sigh sky sly spy sty thigh tie try why
AY D: bride dried fried glide guide hide pride ride side slide stride tide tied wide
AY F: knife life wife; AY V Z: knives wives
AY K: bike hike like pike spike strike trike
AY L: aisle dial file isle mile pile smile stile style tile vile while; AY L D: child mild piled tiled wild
AY M: chime climb crime dime grime lime mime prime rhyme slime thyme=T time
AY N: brine dine fine line mine nine pine shine shrine sign spine swine twine vine whine wine
AY N D: bind blind find grind kind lined mind rind signed
AY P: gripe pipe ripe stripe swipe type wipe; AY P T: striped wiped
AY S: dice ice lice mice nice price rice slice spice twice; AY S T: iced sliced spiced diced
AY T: bite bright fight flight fright height kite knight light might mite night quite right sight slight sprite tight white write
AY V: chive dive drive five hive jive thrive
AY Z: prize rise size wise
OW: blow bow crow doe dough flow foe glow go grow know low mow no row sew show slow snow so throw toe tow woe
OW B: globe lobe probe robe; OW CH: brooch coach poach roach; OW F: loaf oaf; OW V Z: loaves
OW D: code load mowed ode road rode showed toad towed
OW K: broke choke cloak croak folk joke oak poke smoke soak spoke stroke woke yolk
OW L: bowl coal foal goal hole knoll mole pole roll scroll shoal sole soul stole stroll toll troll vole whole=HH
OW L D: bold cold fold gold hold mold old rolled scold sold told; OW L T: bolt colt jolt volt
OW M: chrome comb dome foam gnome home roam tome
OW N: blown bone clone cone crone drone groan grown known loan lone moan own phone scone stone throne thrown tone zone
OW P: cope hope mope nope pope rope scope slope soap
OW S: close dose gross; OW S T: boast coast ghost host most post roast toast
OW T: bloat boat coat float gloat goat moat note oat quote stoat throat vote wrote
OW V: clove cove drove grove stove wove
OW Z: chose clothes doze froze goes hose knows nose pose prose rose
UW: blew blue boo brew chew clue coo crew dew do drew ewe=Y few=F.Y flew flu glue gnu goo grew knew moo new pew=P.Y queue=K.Y screw shoe shrew stew threw through too true two=T view=V.Y who=HH yew you zoo
UW B: cube=K.Y tube; UW CH: pooch smooch; UW F: goof proof roof spoof; UW JH: huge=HH.Y stooge
UW D: brood chewed crude dude food glued mood rude stewed; UW K: duke fluke
UW L: cool cruel drool fool fuel=F.Y ghoul gruel jewel mule=M.Y pool rule school spool stool tool
UW M: bloom boom broom doom flume gloom groom loom plume room tomb zoom
UW N: croon dune goon june loon moon noon prune soon spoon swoon tune
UW P: coop droop group hoop loop scoop sloop snoop soup stoop swoop troop
UW S: goose juice loose moose mousse spruce truce; UW S T: boost roost
UW T: boot brute chute=SH cute=K.Y flute fruit hoot loot lute mute=M.Y newt root scoot shoot suit toot
UW TH: booth sleuth tooth truth youth; UW V: groove move prove; UW V Z: hooves
UW Z: bruise choose cruise fuse=F.Y lose news ooze snooze whose=HH
AW: bough brow chow cow how now plow sow vow wow
AW CH: couch crouch grouch ouch pouch slouch; AW D: cloud crowd loud proud shroud
AW L: foul fowl growl howl jowl owl prowl scowl
AW N: brown clown crown down drown frown gown noun town
AW N D: bound crowned found ground hound mound pound round sound
AW N S: bounce ounce pounce; AW N T: count mount
AW S: blouse grouse house louse mouse spouse; AW TH: mouth south
AW T: doubt out pout scout shout snout spout sprout stout trout
OY: boy coy joy ploy soy toy; OY L: boil coil foil oil soil spoil toil; OY L D: boiled coiled oiled spoiled
OY N: coin join; OY N T: joint point; OY S: choice voice; OY Z: noise poise
AO: awe caw claw draw flaw gnaw jaw law paw raw saw straw thaw
AO K: chalk gawk hawk squawk stalk talk walk
AO L: all ball bawl brawl call crawl fall hall haul mall shawl small sprawl squall stall tall wall
AO L D: bald called; AO L T: fault halt malt salt vault
AO N: dawn drawn fawn lawn pawn prawn spawn yawn
AO T: bought brought caught fought taught thought; AO Z: cause gauze pause
AA: spa; AA R: are bar car char czar=Z far jar scar spar star tar
AA R CH: arch march starch; AA R D: bard card charred guard hard lard shard yard
AA R F: scarf; AA R V Z: scarves; AA R JH: barge charge large
AA R K: ark bark dark lark mark park shark spark
AA R M: arm charm farm harm; AA R N: barn darn yarn; AA R P: carp harp sharp tarp
AA R T: art cart chart dart heart part smart start tart; AA R V: carve starve
EH R: air bare bear blare care chair dare fair flare glare hair hare heir= lair mare pair pear rare scare share snare spare square stair stare tear there=DH wear where
EH R D: scared shared
IH R: beer cheer clear dear deer ear fear gear hear here near peer pier rear smear sneer spear sphere steer year
IH R D: beard feared weird
AO R: boar bore chore core door drawer floor four more oar ore poor pore pour roar score shore snore soar sore store tore war wore
AO R CH: porch scorch torch; AO R D: board bored chord=K cord ford gourd hoard lord sword=S ward
AO R F: dwarf wharf; AO R K: cork fork pork stork; AO R M: dorm form storm swarm warm
AO R N: born corn horn scorn sworn thorn torn warn worn; AO R S: coarse course force hoarse horse source
AO R T: court fort port quart short snort sort sport wart; AO R TH: fourth north
ER: blur burr fir fur purr sir spur stir were whir
ER B: blurb curb herb= verb; ER CH: birch church lurch perch search
ER D: bird blurred curd heard herd nerd stirred third word; ER F: surf turf
ER K: clerk lurk perk quirk smirk work; ER L: curl earl girl hurl pearl swirl twirl whirl
ER L D: curled world; ER M: firm germ=JH perm squirm term worm
ER N: burn churn earn fern learn stern tern turn urn yearn; ER P: burp chirp slurp; ER N T: burnt
ER S: curse nurse purse verse worse; ER S T: burst cursed first thirst worst
ER T: blurt dirt hurt shirt skirt spurt squirt; ER TH: birth earth mirth worth; ER V: curve nerve serve swerve
AY ER: choir=K.W crier dryer fire flyer friar fryer higher hire liar lyre spire squire tire wire
AY ER D: fired hired tired wired
AW ER: flour flower hour= power scour shower sour tower; AW AH L: towel trowel vowel
