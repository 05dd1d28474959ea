import ./helpers { irregular_plurals, phrase, ware }
import ./sounds
import ./wares { Ware }
import ./word_lists { standard }

test "a ware takes the article that suits its main noun" {
  expect ware("my nosy cook").a() == "a nosy cook"
  expect ware("a oiled bear").a() == "an oiled bear"
  expect ware("a lucky mice").a() == "lucky mice"
  expect ware("chatty beef").a() == "some chatty beef"
  expect ware("lack of pies").a() == "a lack of pies"
  expect ware("xylophone").a() == "the xylophone"
  expect ware(each("tulips", "a dozen tulips")).was() == "were"
}

test "any plural is handed over as it was counted" {
  count = each("a dozen", "a hundred", "a thousand", "a million", "a hundred thousand", "two dozen")
  plurals = standard.words.keys().filter(word => word.thing?.form == :plural)
  for things in plurals.map(word => word.spelling) + ["tulips", "red eggs", "cats in a hat"] {
    counted = ware("{count} {things}")
    expect counted.a() == "{count} {things}" and counted.was() == "were"
  }
}

// It goes by his lists, so it also finds a thing that's added to them with no plural.
test "whatever has no other word for its plural is handed over as several just when it's counted" {
  own_plurals = standard.words.keys().filter(word => {
    word.thing?.form == :singular
      and standard.find(sounds.plural_spelling(word.spelling)) is none
      and not irregular_plurals.words().any(pair => pair.starts_with("{word.spelling}/"))
  })

  expect own_plurals.size >= 10
  for word in own_plurals {
    for rest in [word.spelling, "red {word.spelling}", "{word.spelling} in a hat"] {
      for count in "two,three,four,five,six,seven,eight,nine,ten,many,a dozen,two dozen".split(
        ','
      ) {
        counted = ware("{count} {rest}")
        expect counted.a() == "{count} {rest}" and counted.was() == "were"
      }

      for start in ["these", "those"] {
        expect ware("{start} {rest}").a() == rest and ware("{start} {rest}").was() == "were"
      }

      for start in ",a,the,some,their,one,a two,the two,dozen,double,a hundred,red two".split(',') {
        expect ware("{start} {rest}").was() == "was"
      }
    }

    expect ware("two {word.spelling} hat").a() == "a two {word.spelling} hat"
  }
}

test "a plural gets no a unless it was ordered as a dozen or the like" {
  expect ware("{each("", "the")} dozen eggs").a() == "dozen eggs"
  expect ware("one dozen eggs").a() == "one dozen eggs"
  expect ware("a two cats").a() == "two cats"
  expect ware("cats and a dozen eggs").a() == "cats and a dozen eggs"
}

test "one stays at the front of any thing, with an a only if the player said a or an" {
  before = each("", "a", "an", "the", "some", "my", "those")
  a = if before is "a" | "an" { "a " } else { "" }
  for rest in [
    "cat", "owl", "mud", "ukulele", "eyed cat", "one cat", "hundred cats", "cat in one hat",
  ] {
    made = ware("{before} one {rest}")
    expect made.a() == "{a}one {rest}" and made.the() == "the one {rest}"
  }

  expect ware("{before} one eyed cats").a() == "one eyed cats"
  expect ware("{before} one horned rhinoceros").was() == if a == "" { "were" } else { "was" }
}

test "the main noun comes before any joiner" {
  expect ware("black and white cat in a hat").noun == "cat"
  expect ware("keys and parrots").noun == "keys"
  expect ware("orange and pig") is Ware { noun: "orange", gag: "attracting the Dormouse", .. }
}

// No guess from a spelling can be trusted, so this tries every start and end that might sway one.
test "the player's a or an stands, whatever a word that he doesn't know looks like" {
  article = each("a", "an")
  for start in "abcdefghijklmnopqrstuvwxyz0123456789é".chars {
    for word in ["{start}zq", "{start}zqs", "{start}zqus"] {
      for rest in [word, "{word} cat", "{word} in {article} {word}", "{word} {word}"] {
        line = "{article} {rest}"
        expect phrase(line).text() == line and ware(line).a() == line and ware(line).was() == "was"
      }
    }
  }
}

test "a word that he doesn't know gets the, if the player said neither a nor an" {
  before = each("", "the", "my", "some", "this", "their")
  for start in "abcdefghijklmnopqrstuvwxyz0123456789é".chars {
    for rest in ["{start}zq", "{start}zq cat", "{start}zq owl in a hat"] {
      expect ware("{before} {rest}").a() == "the {rest}"
    }

    expect ware("{before} {start}zqs").a() == "{start}zqs"
    expect ware("{before} {start}zq mud").a() == "some {start}zq mud"
    expect ware("{before} old {start}zq").a() == "an old {start}zq"
  }
}
