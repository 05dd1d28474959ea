import ./helpers { phrase }

test "a phrase that names no thing becomes a note" {
  expect Delivery.of(phrase("shake a tower")) == :note("shake a tower")
}

test "every mix of words can be handed over" {
  first = each("orange", "cat", "took", "mud", "zzz", "")
  joiner = each("", "and", "of", "a")
  line = "{first} {joiner} {each("orange", "nosy", "mice", "")}"
  expect Delivery.of(phrase(line)).text().contains(first)
}
