import ./helpers { phrase }

expect spellings("  A well-boiled ICICLE, please!") == ["a", "well", "boiled", "icicle", "please"]
expect spellings("'the cat’s Éclair'") == ["the", "cat's", "éclair"]
expect spellings("?! ' \u{1b}") == []

test "little words are kept apart from the others" {
  order = phrase("a cat in the hat of")
  expect order.words.map(word => word.spelling) == ["cat", "hat"]
  expect order.gaps == [["a"], ["in", "the"], ["of"]]
  expect order.text() == "a cat in the hat of"
}

test "a and an go by sound" {
  expect phrase("a hour with an unicorn and a owl").text() == "an hour with a unicorn and an owl"
}

test "these name something that can be delivered" {
  line = each(
    "nosy cook",
    "a lack of pies",
    "bunny phone",
    "the big cat in a black and white hat",
    "mud",
    "a xylophone",
  )
  expect phrase(line).is_deliverable()
}

test "these don't" {
  line =
    each("", "the", "cook nosy", "shake a tower", "pies of", "of mice", "took hat", "cat in a nosy")
  expect not phrase(line).is_deliverable()
}

test "creatures are easier to picture than places, and places than notions" {
  expect phrase("cozy crab").picturability() > phrase("cozy nook").picturability()
  expect phrase("cozy nook").picturability() > phrase("cozy fact").picturability()
  expect phrase("cozy crab").picturability() > phrase("nook crab").picturability()
}

test "any line can be read, and reads the same once it's written out" (line: Text) {
  written = phrase(line).text()
  expect phrase(written).words == phrase(line).words
}
