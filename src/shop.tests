import ./helpers { ware }

test "the listing has each thing once, with its count" {
  var shop = Shop.new()
  expect shop.listing() == ["So far the shop held nothing but hats."]

  shop.add(:ware(ware("nosy cook")))
  shop.add(:note("shake a tower"))
  shop.add(:ware(ware("the nosy cook")))
  expect shop.listing()[1..] == [
    "* a nosy cook, reading your letters (ordered 2 times)",
    "* a slip that said \"shake a tower\"",
  ]
}

test "a slip of paper is listed apart from a thing of the same name" {
  var shop = Shop.new()
  shop.add(:note("nosy cook"))
  shop.add(:ware(ware("nosy cook")))
  expect shop.listing()[1..]
    == ["* a slip that said \"nosy cook\"", "* a nosy cook, reading your letters"]
  expect shop.count(ware("nosy cook").identity()) == 1
}
