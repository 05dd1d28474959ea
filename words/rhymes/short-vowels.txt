# Each family gives the sound that follows the opening, in ARPAbet, and then the words that share it.
# A word's opening follows from its spelling, unless it's written out, as in chef=SH.
# A semicolon separates families on one line. Regular plurals of things needn't be listed.
AE B: cab crab dab drab grab jab lab slab tab
AE CH: batch catch hatch latch match patch scratch snatch thatch
AE D: add bad dad fad glad had lad mad pad plaid sad
AE F: calf half laugh staff graph; AE F T: craft daft draft raft shaft
AE G: bag brag crag drag flag nag rag sag snag stag tag wag
AE K: back black clack crack jack knack lack pack quack rack sack shack slack snack stack tack track whack yak
AE K S: axe fax flax tax wax; AE K T: act fact cracked packed stacked
AE L: pal shall; AE JH: badge; AE L P: alp scalp
AE M: am clam cram dam gram ham jam lamb ram scram sham slam swam tram yam
AE M P: camp champ clamp cramp damp lamp ramp stamp
AE N: ban bran can clan fan flan man pan plan ran scan span tan than=DH van
AE N CH: branch ranch; AE N S: chance dance glance lance prance trance
AE N D: band bland brand canned grand hand land sand stand strand tanned
AE N T: ant chant grant pant plant rant slant
AE NG: bang clang fang gang hang rang sang slang sprang twang
AE NG K: bank blank clank crank dank drank plank prank rank sank shrank tank thank yank
AE P: cap chap clap flap gap lap map nap rap sap scrap slap snap strap tap trap wrap yap zap
AE S: bass brass class gas glass grass lass mass pass
AE SH: ash bash cash clash crash dash flash gash hash lash mash rash sash smash splash stash trash
AE SH T: mashed smashed crashed
AE S K: ask bask cask flask mask task; AE S P: asp clasp gasp grasp
AE S T: blast cast fast last mast past vast
AE T: bat brat cat chat fat flat gnat hat mat pat rat sat spat splat vat
AE TH: bath math path wrath; AE V: have; AE Z: as has jazz
AA B: blob bob cob knob mob rob snob sob swab throb
AA CH: blotch notch watch; AA JH: dodge lodge
AA D: clod cod nod odd plod pod prod rod squad wad
AA G: bog clog cog dog flog fog frog hog jog log smog
AA K: block chock clock crock dock flock frock knock lock mock rock shock smock sock stock wok
AA K S: box fox ox pox; AA K T: locked shocked
AA L: doll; AA M: bomb calm mom palm; AA M P: chomp romp stomp swamp
AA N: con gone swan; AA N D: blond bond fond pond wand; AA N T: font want
AA P: bop chop cop crop drop flop hop mop plop pop prop shop slop stop swap top
AA SH: posh slosh squash wash; AA S P: wasp
AA T: blot clot cot dot got hot jot knot lot not plot pot rot shot slot spot squat swat tot trot what yacht
AO F: cough off scoff trough; AO F T: loft soft
AO NG: gong long prong song strong throng wrong
AO S: boss cross floss gloss loss moss sauce toss; AO S T: cost frost lost tossed
AO TH: broth cloth froth moth sloth
EH B: ebb web; EH CH: fetch sketch stretch wretch; EH F: chef=SH clef deaf; EH F T: left theft
EH D: bed bread dead dread fed head lead led red said shed shred sled spread thread tread wed
EH G: beg egg keg leg peg; EH JH: edge hedge ledge pledge sledge wedge
EH K: check deck fleck neck peck speck trek wreck
EH L: bell cell dell dwell fell sell shell smell spell swell tell well yell
EH L F: elf self shelf; EH L V Z: elves shelves; EH L P: help kelp yelp; EH L T: belt felt melt pelt
EH M: gem=JH hem stem them=DH
EH N: den glen hen men pen ten then=DH when wren
EH N CH: bench clench drench french quench stench trench wrench
EH N D: bend blend end friend lend mend send spend trend
EH N S: dense fence hence sense tense
EH N T: bent cent dent gent=JH lent rent scent sent spent tent vent went
EH P: pep step; EH P T: crept kept slept swept wept
EH S: bless chess cress dress guess less mess press stress yes; EH SH: flesh fresh mesh
EH S T: best chest crest dressed guest jest nest pest quest rest test vest west zest; EH S K: desk
EH T: bet debt fret get jet let met net pet set sweat threat vet wet yet; EH TH: breath
IH B: bib crib fib nib rib
IH CH: ditch hitch itch pitch rich stitch switch twitch which witch
IH D: bid did grid hid kid lid rid skid slid squid; IH JH: bridge fridge midge ridge
IH F: cliff if sniff stiff whiff; IH F T: drift gift lift shift sift swift
IH G: big dig fig gig jig pig rig sprig twig wig
IH K: brick chick click flick kick lick pick quick sick slick stick thick tick trick wick
IH K S: fix mix six
IH L: bill chill dill drill fill frill gill grill hill ill mill pill quill shrill sill skill spill still thrill till will
IH L D: build chilled filled grilled skilled spilled thrilled
IH L K: milk silk; IH L T: built guilt hilt kilt quilt stilt tilt wilt
IH M: brim dim grim gym=JH him hymn limb prim rim skim slim swim trim whim
IH M P: blimp chimp imp limp shrimp
IH N: bin chin din fin grin inn kin pin shin skin spin thin tin twin win
IH N CH: finch flinch inch pinch winch; IH N D: wind; IH N JH: fringe hinge
IH N S: mince prince quince rinse since wince; IH N T: flint glint hint lint mint print sprint squint tint
IH NG: bring cling ding fling king ping ring sing sling spring sting string swing thing wing
IH NG K: blink brink clink drink ink link mink pink rink shrink sink stink think wink zinc
IH P: blip chip clip dip drip flip grip hip lip pip rip ship sip skip slip snip strip tip trip whip zip
IH S: bliss hiss kiss miss swiss; IH SH: dish fish squish swish wish
IH S K: brisk disk risk whisk; IH S P: crisp wisp
IH S T: fist hissed kissed list missed mist twist wrist
IH T: bit fit flit grit hit it kit knit lit mitt pit quit sit skit spit split wit
IH V: give live sieve; IH Z: fizz is quiz whiz; IH TH: myth smith
AH B: club cub grub hub rub scrub shrub snub stub sub tub
AH CH: clutch crutch hutch much such touch
AH D: blood bud cud dud flood mud spud thud; AH JH: budge fudge grudge judge nudge sludge smudge trudge
AH F: bluff cuff fluff gruff huff muff puff rough ruff scruff stuff tough; AH F T: puffed stuffed tuft
AH G: bug chug dug hug jug lug mug plug pug rug shrug slug smug snug thug tug
AH K: buck chuck cluck duck luck muck pluck puck struck stuck truck tuck yuck
AH L: dull gull hull lull skull; AH L B: bulb; AH L K: bulk hulk sulk
AH M: chum come crumb drum glum gum hum mum numb plum strum sum swum thumb yum
AH M P: bump clump dump grump hump jump lump plump pump slump stump thump
AH N: bun done fun none nun pun run son spun stun sun ton won
AH N CH: brunch bunch crunch hunch lunch munch punch
AH N T: blunt front grunt hunt punt stunt
AH NG: clung flung hung lung rung sprung stung sung swung tongue young
AH NG K: bunk chunk clunk dunk hunk junk monk shrunk skunk sunk trunk
AH P: cup pup up; AH S: bus fuss plus us; AH N JH: lunge plunge sponge
AH SH: blush brush crush flush gush hush lush mush plush rush slush thrush
AH S K: dusk husk tusk; AH S T: crust dust gust just must rust trust
AH T: but cut glut gut hut mutt nut rut shut strut
AH V: dove glove love shove; AH Z: buzz does fuzz was
UH D: could good hood should stood wood would
UH K: book brook cook crook hook look nook rook shook took; UH K T: booked cooked hooked
UH L: bull full pull wool; UH SH: bush push; UH T: foot put soot; UH L F: wolf; UH L V Z: wolves; UH F: hoof woof
