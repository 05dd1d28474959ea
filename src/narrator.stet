// The telling of an order. The story is in the past tense, where a verb is the same for one cook as
// for several. Each Text is a paragraph.
import bytes { Bytes }
import random { Rng }
import ./hatter { Slipped }
import ./phrases { Phrase }
import ./vocabulary { Vocabulary }
import ./wares { Delivery, Ware }

pub type Narrator { pub rng: Rng, turns: Map<Text, Size> = Map() }
pub Narrator is Bytes

pub fn Narrator.new(seed: Int) -> Narrator { Narrator { rng: random.new(seed) } }

// Returns one of a topic's lines. They're taken in turn, so that none is repeated before it must
// be.
pub fn Narrator.vary(edit self, topic: Str, lines: [Text]) -> Text {
  require not lines.is_empty()

  turn = (@turns.get(topic) else @rng.below(lines.size)) % lines.size
  @turns[topic] = turn + 1
  lines[turn]
}

pub fn capitalized(text: Str) -> Text {
  first = text.first_bytes(1)
  "{first.upper_ascii()}{text[first.size..]}"
}

pub fn Narrator.tell_slip(edit self, order: Phrase, made: Slipped) -> List<Text> {
  fluster = @vary("fluster", [
    "putting his hat on upside down",
    "writing it on his cuff with a teaspoon",
    "with his mouth full of pins",
    "buttering the order book",
    "looking for the spectacles that he had on",
    "pouring tea into his pocket",
    "treading on a bonnet",
    "shaking his watch and listening to it",
    "running off in both directions",
  ])

  hop = if made.slip is :trade(_, _) { "" } else { " The sounds had hopped along three words!" }
  asked = capitalized(order.text())
  heard = capitalized(made.phrase.text())
  [
    "\"{asked}? At once!\" said the Hatter, {fluster}. \"{heard}!\"{hop}",
    "{marked(order, made.phrase)} -> {marked(made.phrase, order)}",
  ]
}

// Writes a phrase with brackets around each opening that differs from the other phrase's.
pub fn marked(phrase: Phrase, other: Phrase) -> Text {
  phrase.text_by((at, word) => {
    if word.sound == other.words[at].sound { word.spelling } else { word.bracketed() }
  })
}

// Says what he made of each word that he doesn't know, so that the player can see why a slip did or
// didn't happen.
pub fn tell_strangers(order: Phrase, vocabulary: Vocabulary) -> Text? {
  strangers = Set.of(order.words.filter(word => word.is_stranger()).map(word => word.spelling))
  if strangers.is_empty() { return none }

  remarks = strangers.keys().map(spelling => match vocabulary.likely_rhyme(spelling) {
    some(rhyme) => "He didn't know \"{spelling}\", but took it to rhyme with \"{rhyme.spelling}\"."
    none => "He didn't know \"{spelling}\", and couldn't think how it might slip."
  })

  "({remarks.join(" ")})"
}

pub fn Narrator.tell_astonishment(edit self, order: Phrase) -> Text {
  said = capitalized(order.text())
  reaction = @vary("astonishment", [
    "\"That's RIGHT! I got it right!\" He was so astonished that his hat went up and stayed up.",
    "\"But that's just what you asked for!\" He counted his teeth in astonishment.",
    "\"Correct? Me?\" He was so astonished that he had to sit down in the butter.",
    "\"Not a sound out of place!\" Astonished, he shook himself warmly by the hand.",
    "\"It came out the way it went in!\" He was astonished, and wired his mother.",
  ])

  "\"{said},\" said the Hatter, and stopped. {reaction}"
}

pub fn Narrator.tell_delivery(edit self, delivery: Delivery) -> Text {
  match delivery {
    :ware(ware) => {
      arrival = @vary("arrival of {ware.kind}", arrivals(ware))
      subject = "{ware.noun} {ware.was()}"
      "{arrival} " + @vary("gag", [
        "The {subject} {ware.gag}.",
        "When you looked, the {subject} {ware.gag}.",
        "The {subject}, of course, {ware.gag}.",
      ])
    }
    :note(text) => {
      search = @vary("search", [
        "He turned out every drawer, but there was no such thing.",
        "He shouted down the cellar stairs, but the cellar had never heard of it.",
        "He got out the brown paper, but couldn't find an end to start wrapping.",
      ])

      "{search} So he wrote \"{text}\" on a slip, and pinned it to the wall."
    }
  }
}

fn arrivals(ware: Ware) -> List<Text> {
  it = ware.a()
  match ware.kind {
    :creature => [
      "He reached into a top hat, up to the shoulder, and pulled out {it}.",
      "He whistled, and down the chimney came {it}.",
      "He opened a drawer marked BUTTONS, and out climbed {it}.",
    ]
    :person => [
      "He rang a little bell, and in walked {it}.",
      "He unrolled the carpet, and out tumbled {it}.",
      "He opened the grandfather clock, and out stepped {it}.",
    ]
    :food => [
      "He whipped the lid off a silver dish, and there lay {it}.",
      "He took off his hat, and on his head he found {it}.",
    ]
    :garment => [
      "He parted acres of tissue paper, and held up {it}.",
      "He snipped and stitched in a blur, and ran up {it}.",
    ]
    :vehicle => [
      "There was a crash at the back of the shop, and he rode in on {it}.",
      "He pulled on a long string, and through the door came {it}.",
    ]
    :object => [
      "He dived under the counter, and came up with {it}.",
      "He shook his sleeve until out fell {it}.",
      "He climbed the ladder, and came down very suddenly with {it}.",
    ]
    :plant => ["He watered a bowler hat, and up shot {it}."]
    :body => ["He rummaged in the box of spare parts, and handed you {it}."]
    :place => [
      "He unfolded a map, and went on unfolding it until he had {it}.",
      "He drew back a curtain that hadn't been there before, and revealed {it}.",
    ]
    :stuff => ["He backed in with a wheelbarrow, and tipped out {it}."]
    :weather => ["He leaned out of the skylight with a butterfly net, and hauled in {it}."]
    :noise => ["He eased the lid off the teapot, and let out {it}."]
    :notion => ["He thought very hard into a jam jar, corked it, and there you had {it}."]
    :curio => ["He sent out to the shop next door, and came back with {it}."]
  }
}
