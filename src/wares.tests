import ./helpers { phrase, ware }
import ./word_lists { standard }

test "a ware takes the article that suits its main noun" {
  expect ware("my nosy cook").a() == "a nosy cook"
  expect ware("a oiled bear").a() == "an oiled bear"
  expect ware("a lucky mice").a() == "lucky mice"
  expect ware("chatty beef").a() == "some chatty beef"
  expect ware("lack of pies").a() == "a lack of pies"
  expect ware("xylophone").a() == "a xylophone"
  expect ware(each("tulips", "a dozen tulips")).was() == "were"
}

test "any plural is handed over as it was counted" {
  count = each("a dozen", "a hundred", "a thousand", "a million", "a hundred thousand", "two dozen")
  plurals = standard.words.keys().filter(word => word.thing?.form == :plural)
  for things in plurals.map(word => word.spelling) + ["tulips", "red eggs", "cats in a hat"] {
    counted = ware("{count} {things}")
    expect counted.a() == "{count} {things}" and counted.was() == "were"
  }
}

test "no other plural gets an a" {
  expect ware("{each("", "the")} dozen eggs").a() == "dozen eggs"
  expect ware("one dozen eggs").a() == "one dozen eggs"
  expect ware("a two cats").a() == "two cats"
  expect ware("cats and a dozen eggs").a() == "cats and a dozen eggs"
}

test "one stays at the front of any thing, with an a only if the player said a or an" {
  before = each("", "a", "an", "the", "some", "my", "those")
  a = if before is "a" | "an" { "a " } else { "" }
  for rest in [
    "cat", "owl", "mud", "ukulele", "eyed cat", "one cat", "hundred cats", "cat in one hat",
  ] {
    made = ware("{before} one {rest}")
    expect made.a() == "{a}one {rest}" and made.the() == "the one {rest}"
  }

  expect ware("{before} one eyed cats").a() == "one eyed cats"
  expect ware("{before} one horned rhinoceros").was() == if a == "" { "were" } else { "was" }
}

test "the main noun comes before any joiner" {
  expect ware("black and white cat in a hat").noun == "cat"
  expect ware("keys and parrots").noun == "keys"
  expect ware("orange and pig") is Ware { noun: "orange", gag: "attracting the Dormouse", .. }
}

test "the describing words supply the gag" {
  expect ware("nosy cook").gag == "reading your letters"
  expect ware("bunny phone").gag == "quite plainly half bunny"
  expect ware("rude nosy tiny cook").gag == "blowing raspberries, and reading your letters"
  expect ware("cat").gag == "sniffing the hats"
}

test "anything else becomes a note" {
  expect Delivery.of(phrase("shake a tower")) == :note("shake a tower")
}

test "every mix of words can be handed over" {
  first = each("orange", "cat", "took", "mud", "zzz", "")
  joiner = each("", "and", "of", "a")
  line = "{first} {joiner} {each("orange", "nosy", "mice", "")}"
  expect Delivery.of(phrase(line)).text().contains(first)
}

// No guess from a spelling can be trusted, so this tries every start and end that might sway one.
test "the player's a or an stands, whatever a word that he doesn't know looks like" {
  article = each("a", "an")
  for start in "abcdefghijklmnopqrstuvwxyz0123456789é".chars {
    for word in ["{start}zq", "{start}zqs", "{start}zqus"] {
      for rest in [word, "{word} cat", "{word} in {article} {word}", "{word} {word}"] {
        line = "{article} {rest}"
        expect phrase(line).text() == line and ware(line).a() == line and ware(line).was() == "was"
      }
    }
  }
}
