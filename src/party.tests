import ./helpers { ware }

test "each guest gets one part that suits it" {
  var shop = Shop.new(), rng = random.new(each(0..3))
  for line in ["nosy cook", "cozy nook", "nosy cook", "sticky pie"] { shop.add(:ware(ware(line))) }
  expect tell(shop, edit rng)[1]
    == "It was held in the cozy nook. The nosy cook poured. Everyone had a slice of the sticky pie."
}

test "a dozen eggs are one guest, with or without their a or their one" {
  var shop = Shop.new(), rng = random.new(1)
  for line in ["a dozen eggs", "dozen eggs", "one dozen eggs"] { shop.add(:ware(ware(line))) }
  expect tell(shop, edit rng)[1] == "Everyone had a slice of the dozen eggs."
}
