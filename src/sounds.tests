expect split_spelling("crow") == ("cr", "ow")
expect split_spelling("owl") == ("", "owl")
expect split_spelling("squid") == ("squ", "id")
expect split_spelling("guest") == ("gu", "est")
expect split_spelling("gull") == ("g", "ull")
expect split_spelling("yak") == ("y", "ak")
expect split_spelling("fly") == ("fl", "y")
expect split_spelling("héron") == ("h", "éron")

test "openings go by sound, and not by letter" {
  expect usual_opening(each("knight", "gnome", "night")) == "N"
  expect usual_opening(each("phone", "fun")) == "F"
  expect usual_opening(each("city", "scent", "sea")) == "S"
  expect usual_opening(each("cat", "kite")) == "K"
  expect usual_opening(each("wren", "rhino")) == "R"
  expect usual_opening("squid") == "S K W"
  expect usual_opening("three") == "TH R"
  expect usual_opening("school") == "S K"
  expect usual_opening("owl") == ""
}

test "splitting any text loses no letter" (text: Text) {
  (opening, ending) = split_spelling(text)
  expect "{opening}{ending}" == text
  expect usual_opening(text).is_empty() == opening.is_empty()
}

test "a regular plural is said and spelled to suit its ending" {
  expect ["AE T", "AA G", "AA K S"].map(rest => Sound { opening: "", rest }.plural().rest)
    == ["AE T S", "AA G Z", "AA K S IH Z"]
  expect ["cat", "fox", "witch", "bunny", "key"].map(word => plural_spelling(word))
    == ["cats", "foxes", "witches", "bunnies", "keys"]
}
