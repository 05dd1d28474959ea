import random
import ./helpers { phrase }
import ./word_lists { standard }

fn heard(line: Str) -> Text? { mishear(phrase(line), standard)?.phrase.text() }

expect heard("a cozy nook") == "a nosy cook"

test "he knows the classics" {
  expect heard("a pack of lies") == "a lack of pies"
  expect heard("funny bone") == "bunny phone"
  expect heard("a crushing blow") == "a blushing crow"
  expect heard("loving shepherd") == "shoving leopard"
  expect heard("peas and carrots") == "keys and parrots"
  expect heard("a well-oiled bicycle") == "a well boiled icicle"
  expect heard("an eye ball") == "a bye all"
}

test "he goes by sound, and not by spelling" {
  expect heard("sneezy quail") == "queasy snail"
  expect heard("napping toot") == "tapping newt"

  // "Bear" and "rear" only look as though they rhyme.
  expect heard("red bear") == "bed rare"
  expect heard("bed rear") == "red beer"
}

test "he picks the spelling that makes a thing" {
  expect heard("bare spear") == "spare beer"
  expect heard("spare beer") == "bare spear"
  expect heard("bouncing pear") == "pouncing bear"
}

test "a word that takes no part keeps its spelling, even if another would make a thing" {
  expect heard("sneezy quail night") == "queasy snail night"
  expect heard("sneezy quail bare") == "queasy snail bare"
}

test "two words trade from any distance, but a hop takes three in a row" {
  between = "purple ".repeat(each(1, 40))
  expect heard("cozy {between}nook") == "nosy {between}cook"
  expect heard("{between}dining shopping muck") == "{between}shining mopping duck"
  expect heard("dining {between}shopping muck") is none
}

test "sounds hop along three words, in either direction" {
  expect heard("rainy cozy brow") == "brainy rosy cow"
  expect heard("cool creeping sling") == "cruel sleeping king"
  expect heard("dining shopping muck") == "shining mopping duck"
}

test "he guesses at a word that he doesn't know, and the result has only words that he does" {
  expect heard("a cosy nook") == "a nosy cook"
  expect heard("zat boo") == "bat zoo"
  expect heard("dunny bay") == "bunny day"
  expect heard("cosy funny bone") == "cozy bunny phone"
  expect heard("zunny cozy nook") is none
}

// "Bad sat hug" and "had sat bug" are real too.
test "he prefers what he can deliver" { expect heard("sad bat hug") == "sad hat bug" }

test "of equal slips, he takes the leftmost trade, and a hop last" {
  (line, taken, passed_over) = each(
    ("mad bug rat", "bad mug rat", "mad rug bat"),
    ("mad rat bug", "bad rat mug", "mad bat rug"),
    ("bad rat pale", "pad rat bale", "pad bat rail"),  // The other is a hop to the right.
    ("bad mad pale", "pad mad bale", "mad pad bale"),  // The other is a hop to the left.
  )
  expect appeal(phrase(taken)) == appeal(phrase(passed_over))
  expect heard(line) == taken
}

test "he gets it right when no real swap exists" {
  expect heard(each("", "the", "hat", "purple elephant", "big bat", "cozy xylophone nook")) is none
}

// The model follows the spec's words. It tries every order of every word's opening, and every
// spelling, and keeps those where two words trade or three in a row take part.
fn model_results(order: Phrase) -> List<Phrase> {
  var results = List<Phrase>()
  for sources in arrangements(order.words.size) {
    moved = List.filled_by(sources.size, at => at).filter(at => sources[at] != at)
    if not (moved.size == 2 or (moved.size == 3 and moved[2] == moved[0] + 2)) { continue }

    var wordings: List<List<Word>> = [[]]
    for at, said in order.words {
      opening = order.words[sources[at]].sound.opening
      var choices: List<Word> = [said]
      if opening != said.sound.opening {
        choices = standard.words.keys()
          .filter(word => word.sound.opening == opening and word.sound.rest == said.sound.rest)
      }

      wordings = wordings.flat_map(start => choices.map(word => start + [word]))
    }

    for words in wordings {
      if words != order.words { results.push(Phrase { words, gaps: order.gaps }) }
    }
  }

  results
}

fn arrangements(size: Int) -> List<List<Int>> {
  if size == 0 { return [[]] }
  arrangements(size - 1)
    .flat_map(shorter => List.filled_by(size, at => shorter[..at] + [size - 1] + shorter[at..]))
}

const short_words: List<Text> =
  standard.words.keys().filter(word => word.spelling.size <= 4).map(word => word.spelling)

test "he matches a slow model" (seed: u32) {
  var rng = random.new(seed), line = ""
  for _ in 0..rng.between(2, 4) {
    line.add(rng.choice(["", "", "", "", " of", " and", " a"]) else panic("it isn't empty"))
    line.add(" {short_words[rng.below(short_words.size)]}")
  }

  results = model_results(phrase(line))
  some(made) = mishear(phrase(line), standard) else {
    expect results == []
    return
  }

  expect results.has(made.phrase)
  deliverable = results.filter(result => result.is_deliverable())
  expect made.phrase.is_deliverable() == not deliverable.is_empty()
  rivals = if deliverable.is_empty() { results } else { deliverable }
  expect rivals.all(rival => rival.picturability() <= made.phrase.picturability())
}
