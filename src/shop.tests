import ./helpers { ware }

test "the listing has each thing once, with its count" {
  var shop = Shop.new()
  expect shop.listing() == ["So far the shop held nothing but hats."]

  shop.add(:ware(ware("nosy cook")))
  shop.add(:note("shake a tower"))
  shop.add(:ware(ware("the nosy cook")))
  expect shop.listing()[1..] == [
    "* a nosy cook, reading your letters (ordered 2 times)",
    "* a slip that said \"shake a tower\"",
  ]
}
