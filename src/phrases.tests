import ./helpers { phrase }

expect spellings("  A well-boiled ICICLE, please!") == ["a", "well", "boiled", "icicle", "please"]
expect spellings("'the cat’s Éclair'") == ["the", "cat's", "éclair"]
expect spellings("?! ' \u{1b}") == []

test "an accent or a vowel sign doesn't break a word in two" {
  expect spellings("pin\u{303}ata") == ["pin\u{303}ata"]
  expect spellings("टोपी") == ["टोपी"]
}

test "little words are kept apart from the others" {
  order = phrase("a cat in the hat of")
  expect order.words.map(word => word.spelling) == ["cat", "hat"]
  expect order.gaps == [["a"], ["in", "the"], ["of"]]
  expect order.text() == "a cat in the hat of"
}

test "a and an go by sound" {
  expect phrase("a hour with an unicorn and a owl").text() == "an hour with a unicorn and an owl"
}

test "a thing can be delivered, with any describing words, and so can several that are joined" {
  line = each(
    "nosy cook",
    "a lack of pies",
    "bunny phone",
    "the big cat in a black and white hat",
    "mud",
    "a xylophone",
  )
  expect phrase(line).is_deliverable()
}

test "a phrase can't be delivered if it has no thing, a word out of place or a loose end" {
  line =
    each("", "the", "cook nosy", "shake a tower", "pies of", "of mice", "took hat", "cat in a nosy")
  expect not phrase(line).is_deliverable()
}

test "creatures are easier to picture than places, and places than notions" {
  expect phrase("cozy crab").picturability() > phrase("cozy nook").picturability()
  expect phrase("cozy nook").picturability() > phrase("cozy fact").picturability()
  expect phrase("cozy crab").picturability() > phrase("nook crab").picturability()
}

fn score(line: Str) -> Int { phrase(line).picturability() }

test "each kind of thing has its own score, and half of that when it describes another" {
  (word, alone, describing) = each(
    ("cat", 7, 4),
    ("cook", 6, 3),
    ("pie", 5, 3),
    ("hat", 5, 3),
    ("van", 5, 3),
    ("key", 4, 2),
    ("fern", 4, 2),
    ("nose", 4, 2),
    ("zoo", 3, 2),
    ("mud", 3, 2),
    ("fog", 3, 2),
    ("yell", 2, 1),
    ("dream", 1, 1),
    ("xylophone", 1, 1),
  )
  expect score(word) == alone
  expect score("{word} cat") == describing + 7
}

test score {
  "nosy cat"                 => 12  // 5 + 7
  "cooks cat"                => 8   // 1 + 7
  "took cat"                 => 7   // 0 + 7
  "cat nosy"                 => 4   // 4 + 0
  "nosy of cats"             => 7   // 0 + 7
  "cook of cats"             => 13  // 6 + 7
  "cook and cat"             => 13  // 6 + 7
  "nosy or rude cat"         => 17  // 5 + 5 + 7
  "nosy and a cat"           => 7   // 0 + 7
  "nosy and cat"             => 7   // 0 + 7
  "orange or cat"            => 12  // 5 + 7
  "red or nosy and rude cat" => 22  // 5 + 5 + 5 + 7
  "red or nosy and cat"      => 7   // 0 + 0 + 7
  "the"                      => 0
}

test "an article may start a thing, and a joiner may link two, but not the other way around" {
  for article in "a an the some one my your his her our this that these those their its".words() {
    expect phrase("{article} cat in {article} hat").is_deliverable()
    expect not phrase("cat {article} hat").is_deliverable()
  }

  for joiner in "of and or with in on at to for from under by".words() {
    expect phrase("cat {joiner} hat").is_deliverable()
      and phrase("cat {joiner} hat").words.size == 2
    expect not phrase("{joiner} cat").is_deliverable()
  }
}

test "any line can be read, and reads the same once it's written out" (line: Text) {
  written = phrase(line).text()
  expect phrase(written).words == phrase(line).words
}
