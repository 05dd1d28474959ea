import random
import ./helpers { phrase }
import ./narrator
import ./word_lists { standard }

fn heard(line: Str) -> Text? { mishear(phrase(line), standard)?.phrase.text() }

expect heard("a cozy nook") == "a nosy cook"

test "he knows the classics" {
  expect heard("a pack of lies") == "a lack of pies"
  expect heard("funny bone") == "bunny phone"
  expect heard("a crushing blow") == "a blushing crow"
  expect heard("loving shepherd") == "shoving leopard"
  expect heard("peas and carrots") == "keys and parrots"
  expect heard("a well-oiled bicycle") == "a well boiled icicle"
  expect heard("an eye ball") == "a bye all"
}

test "he goes by sound, and not by spelling" {
  expect heard("sneezy quail") == "queasy snail"
  expect heard("napping toot") == "tapping newt"

  // "Bear" and "rear" only look as though they rhyme.
  expect heard("red bear") == "bed rare"
  expect heard("bed rear") == "red beer"
}

test "he picks the spelling that makes a thing" {
  expect heard("bare spear") == "spare beer"
  expect heard("spare beer") == "bare spear"
  expect heard("bouncing pear") == "pouncing bear"
}

test "a word that takes no part keeps its spelling, even if another would make a thing" {
  expect heard("sneezy quail night") == "queasy snail night"
  expect heard("sneezy quail bare") == "queasy snail bare"
}

test "two words trade from any distance, but a hop takes three in a row" {
  between = "purple ".repeat(each(1, 40))
  expect heard("cozy {between}nook") == "nosy {between}cook"
  expect heard("{between}dining shopping muck") == "{between}shining mopping duck"
  expect heard("dining {between}shopping muck") is none
}

test "sounds hop along three words, in either direction" {
  expect heard("rainy cozy brow") == "brainy rosy cow"
  expect heard("cool creeping sling") == "cruel sleeping king"
  expect heard("dining shopping muck") == "shining mopping duck"
}

test "he guesses at a word that he doesn't know, and the result has only words that he does" {
  expect heard("a cosy nook") == "a nosy cook"
  expect heard("zat boo") == "bat zoo"
  expect heard("dunny bay") == "bunny day"
  expect heard("zunny cozy nook") is none
}

test "a word that he doesn't know has to get a different opening" {
  expect heard("cozy funny bone") == "cozy bunny phone"
  expect heard("cosy funny bone") is none

  // "Sad hat bug" would be better, but "sadd" takes no part in it.
  expect heard("sadd bat hug") == "had sat bug"
}

test "we'll isn't well, and a doe's isn't does" {
  expect heard("we'll bite") is none and phrase("we'll bite").text() == "we'll bite"
  expect heard("doe's bun") == "bows done"
}

test "an order slips with potatoes in it, as it does with a potato" {
  expect heard("jelly beans and a potato") == "belly jeans and a potato"
  expect heard("jelly beans and potatoes") == "belly jeans and potatoes"
}

// "Bad sat hug" and "had sat bug" are real too.
test "he prefers what he can deliver" { expect heard("sad bat hug") == "sad hat bug" }

test "of equal slips, he takes the leftmost trade, and a hop last" {
  (line, taken, passed_over) = each(
    ("mad bug rat", "bad mug rat", "mad rug bat"),
    ("mad rat bug", "bad rat mug", "mad bat rug"),
    ("bad rat pale", "pad rat bale", "pad bat rail"),  // The other is a hop to the right.
    ("bad mad pale", "pad mad bale", "mad pad bale"),  // The other is a hop to the left.
  )
  expect appeal(phrase(taken)) == appeal(phrase(passed_over))
  expect heard(line) == taken
}

test "he gets it right when no real swap exists" {
  expect heard(each("", "the", "hat", "purple elephant", "big bat", "cozy xylophone nook")) is none
}

// The model follows the words of SPEC.md and NOTES.md, and calls none of the code that it checks.
// It tries every order of every word's opening, and every spelling, and takes the first of the
// best.
fn model_mishear(order: Phrase) -> Phrase? {
  var best: Phrase? = none
  for result in model_results(order) {
    if best is none or (best is some(so_far) and model_rank(result) > model_rank(so_far)) {
      best = result
    }
  }

  best
}

const words_by_sound = standard.words.keys().group_by(word => word.sound)

fn model_results(order: Phrase) -> List<Phrase> {
  var results = List<Phrase>()
  for sources in swaps(order.words.size) {
    var wordings: List<List<Word>> = [[]], has_changed = false
    for at, said in order.words {
      sound = Sound { opening: order.words[sources[at]].sound.opening, rest: said.sound.rest }
      if sound != said.sound { has_changed = true }
      var choices: List<Word> = words_by_sound.get(sound) else []
      if choices.has(said) { choices = [said] }
      if said.is_stranger() and sound.opening == said.sound.opening { choices = [] }
      wordings = wordings.flat_map(start => choices.map(word => start + [word]))
    }

    if has_changed {
      results.append(wordings.map(words => Phrase { words, gaps: order.gaps }))
    }
  }

  results
}

// Returns the arrangements in which two words trade or three in a row take part, in the order that
// settles a tie. Each says, for each word, whose opening it gets.
fn swaps(size: Int) -> List<List<Int>> {
  arrangements(size)
    .filter(sources => {
      places = moved(sources)
      places.size == 2 or (places.size == 3 and places[2] == places[0] + 2)
    })
    .sorted_by(sources => (moved(sources).size, moved(sources), -sources[moved(sources)[0]]))
}

fn moved(sources: [Int]) -> List<Int> {
  List.filled_by(sources.size, at => Int(at)).filter(at => sources[at] != at)
}

fn arrangements(size: Int) -> List<List<Int>> {
  if size == 0 { return [[]] }
  arrangements(size - 1)
    .flat_map(shorter => List.filled_by(size, at => shorter[..at] + [size - 1] + shorter[at..]))
}

// The kinds that score 1, those that score 2, and so on.
const kinds_by_score: List<Text> = [
  "notion curio",
  "noise",
  "place stuff weather",
  "object plant body",
  "food garment vehicle",
  "person",
  "creature",
]

// Returns whether it can be delivered, and its score. It knows only the little words in `links`.
fn model_rank(result: Phrase) -> (Bool, Int) {
  var is_thing = result.gaps[0].join(" ") is "" | "a", total = 0
  for at, word in result.words {
    var naming = 0, describing = 0
    if word.thing is some(thing) {
      naming = 1
        + (kinds_by_score.find_where(kinds => kinds.words().has(thing.kind.name))
          else panic("{thing.kind} has no score"))
      describing = if thing.form == :plural { 1 } else { naming - naming / 2 }
    }

    if word.gag is not none { describing = 5 }

    // What links the words from here on has to be "and" or "or", until two stand side by side.
    onward = result.gaps[at + 1..result.words.size].map(gap => gap.join(" "))
    may_describe = onward.first_where(next => next is not "and" | "or") == ""
    link = result.gaps[at + 1].join(" ")
    points = if not may_describe {
      naming
    } else if link == "" {
      describing
    } else {
      max(naming, describing)
    }

    if points == 0 or link == "a" { is_thing = false }
    total += points
  }

  (is_thing, total)
}

const links: List<Text> = ["", "", "", "", "", "of", "and", "and", "or", "a", "in a"]

fn check_against_model(words: [Text], edit rng: random.Rng) {
  var line = ""
  for _ in 0..rng.between(2, 4) {
    line.add(" {links[rng.below(links.size)]} {words[rng.below(words.size)]}")
  }

  expect mishear(phrase(line), standard)?.phrase == model_mishear(phrase(line))
}

const short_words: List<Text> =
  standard.words.keys().filter(word => word.spelling.size <= 4).map(word => word.spelling)

test "he matches a slow model" (seed: u32) {
  var rng = random.new(seed)
  check_against_model(short_words, edit rng)
}

// Most swaps among these are real, so an order has rivals, ties and words that sound alike. The
// last five are words that he doesn't know.
const close_words: List<Text> = (
  "bad mad pad had bat mat pat hat rat bale mail pale hail rail tail bare pear hare rare mare "
    + "bug mug pug rug bowl mole pole hole toll boo moo two bee pea tea beet meat heat beans "
    + "zat dair pough poal bair"
).words().map(word => copy word)

test "he matches the slow model where there's most to choose between" {
  var rng = random.new(each(0..4))
  for _ in 0..250 { check_against_model(close_words, edit rng) }
}

// Every word that points at a thing or says whose it is.
const pointers = "this that these those my your his her its our their"

test "a word that points is as little as the, wherever it stands, and no slip makes one" {
  pointer = each(pointers.words().list())
  expect standard.find(pointer) is none

  var rng = random.new(1)
  for _ in 0..100 {
    var typed = List.filled_by(rng.between(1, 3), _ => close_words[rng.below(close_words.size)])
    typed.insert(rng.below(typed.size + 1), "the")
    line = typed.join(" ")
    plain = mishear(phrase(line), standard)?.phrase else phrase(line)
    order = phrase(line.replace("the", pointer))
    pointed = mishear(order, standard)?.phrase else order
    expect pointed.words == plain.words and pointed.is_deliverable() == plain.is_deliverable()
  }
}

// The claims start from the words that he heard. This starts from the letters that were typed.
test "a word whose opening stays put comes out as it was typed" {
  var rng = random.new(each(0..4))
  others: List<Text> = [
    "use", "tour", "cosy", "kat", "Bear", "cat's", "doe's", "we'll", "the", "of",
  ]
  for _ in 0..250 {
    var typed = List.filled_by(3, _ => close_words[rng.below(close_words.size)])
    typed.insert(rng.below(4), others[rng.below(others.size)])
    order = phrase(typed.join(" "))
    made = mishear(order, standard) else continue
    for at, shown in narrator.marked(made.phrase, order).words().list() {
      said = typed[at].lower_ascii()
      expect shown.starts_with("[") or shown == said or shown == said.replace("'s", "s")
    }
  }
}
