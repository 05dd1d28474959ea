import ./helpers { phrase, ware }

test "a ware takes the article that suits its main noun" {
  expect ware("my nosy cook").a() == "a nosy cook"
  expect ware("a oiled bear").a() == "an oiled bear"
  expect ware("a lucky mice").a() == "lucky mice"
  expect ware("chatty beef").a() == "some chatty beef"
  expect ware("lack of pies").a() == "a lack of pies"
  expect ware("xylophone").a() == "a xylophone"
  expect ware(each("tulips", "a dozen tulips")).was() == "were"
}

test "the main noun comes before any joiner" {
  expect ware("black and white cat in a hat").noun == "cat"
  expect ware("keys and parrots").noun == "keys"
}

test "the describing words supply the gag" {
  expect ware("nosy cook").gag == "reading your letters"
  expect ware("bunny phone").gag == "quite plainly half bunny"
  expect ware("rude nosy tiny cook").gag == "blowing raspberries, and reading your letters"
  expect ware("cat").gag == "sniffing the hats"
}

test "anything else becomes a note" {
  expect Delivery.of(phrase("shake a tower")) == :note("shake a tower")
}

test "every mix of words can be handed over" {
  first = each("orange", "cat", "took", "mud", "zzz", "")
  joiner = each("", "and", "of", "a")
  line = "{first} {joiner} {each("orange", "nosy", "mice", "")}"
  expect Delivery.of(phrase(line)).text().contains(first)
}

// No guess from a spelling can be trusted, so this tries every start and end that might sway one.
test "the player's a or an stands, whatever a word that he doesn't know looks like" {
  article = each("a", "an")
  for start in "abcdefghijklmnopqrstuvwxyz0123456789é".chars {
    for word in ["{start}zq", "{start}zqs", "{start}zqus"] {
      for rest in [word, "{word} cat", "{word} in {article} {word}", "{word} {word}"] {
        line = "{article} {rest}"
        expect phrase(line).text() == line and ware(line).a() == line and ware(line).was() == "was"
      }
    }
  }
}
