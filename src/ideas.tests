import ./helpers { phrase }

fn delivered(order: Phrase) -> Delivery {
  // It goes through its text, as it does when a player types it.
  made = hatter.mishear(phrase(order.text()), standard) else panic("there was no slip")
  Delivery.of(made.phrase)
}

test "every idea slips to a ware that the shop doesn't have" {
  var shop = Shop.new(), rng = random.new(each(0..3))
  for _ in 0..20 {
    delivery = delivered(any_order(shop, edit rng) else panic("there was no idea"))
    expect delivery is :ware(_) and shop.count(delivery) == 0
    shop.add(delivery)
  }
}

test "a lead keeps one of the player's words" {
  var rng = random.new(each(0..3))
  expect order_like(phrase("purple cat"), Shop.new(), edit rng)?.words[1].spelling == "cat"
  expect order_like(phrase("cozy elephant"), Shop.new(), edit rng)?.words[0].spelling == "cozy"
  expect order_like(phrase("purple elephant"), Shop.new(), edit rng) is none
}
