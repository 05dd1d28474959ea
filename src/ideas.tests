import ./commands { Command }
import ./helpers { listed_words, phrase, ware }
import ./wares { Ware }

const readme: [u8] = embed "../README.md"

// The claims use the code's own list, so they'd still hold if a word fell off it.
test "the words that are off limits are the ones that README.md lists" {
  expect off_limits == listed_words
  expect readme.contains(": {listed_words.join(", ")}. ")
}

// The claims are about the order that's picked, but the player has to type it. That would go wrong
// if one of its words were read as another, as a little word, or as manners.
test "every word that an idea could have is read back as itself" {
  hat = standard.hear("hat")
  red = standard.hear("red")
  for words in qualities.map(word => [word, hat]) + things.map(word => [red, word]) {
    line = "{words[0].spelling} {words[1].spelling}"
    expect Command.read(line) is :order(spellings)
      and Phrase.read(spellings, standard).words == words
  }
}

fn delivered(order: Phrase) -> Delivery {
  // It goes through its text, as it does when a player types it.
  made = hatter.mishear(phrase(order.text()), standard) else panic("there was no slip")
  Delivery.of(made.phrase)
}

test "every idea slips to a ware that the shop doesn't have" {
  var shop = Shop.new(), rng = random.new(each(0..3))
  for _ in 0..20 {
    delivery = delivered(any_order(shop, edit rng) else panic("there was no idea"))
    expect delivery is :ware(_) and shop.count(delivery.identity()) == 0
    shop.add(delivery)
  }
}

test "an idea isn't for a thing that the shop has with an older trick" {
  var shop = Shop.new()
  expect is_worth_making(phrase("cozy nook"), shop)
  shop.add(:ware(Ware { ..ware("nosy cook"), gag: "peering through the keyhole" }))
  expect not is_worth_making(phrase("cozy nook"), shop)
}

test "an idea isn't for a thing that the shop has with a one in front" {
  var shop = Shop.new()
  shop.add(:ware(ware("one nosy cook")))
  expect not is_worth_making(phrase("cozy nook"), shop)
}

test "a lead keeps one of the player's words" {
  var rng = random.new(each(0..3))
  expect order_like(phrase("purple cat"), Shop.new(), edit rng)?.words[1].spelling == "cat"
  expect order_like(phrase("cozy elephant"), Shop.new(), edit rng)?.words[0].spelling == "cozy"
  expect order_like(phrase("purple elephant"), Shop.new(), edit rng) is none
}

// They're written out apart from the code's list.
const number_words = "two three four five six seven eight nine ten dozen many"

test "a number agrees with a plural that comes straight after it, and with nothing else" {
  for number in number_words.words() {
    for line in ["{number} eggs", "{number} mice", "a box of {number} cats", "red {number} cats"] {
      expect numbers_agree(phrase(line))
    }

    for rest in ["egg", "mud", "sheep", "red", "red cats", "of cats", "cats and {number} dog", ""] {
      expect not numbers_agree(phrase("{number} {rest}"))
    }
  }

  expect numbers_agree(phrase("double chin"))
}

test "late eggs are worth ordering, and a fine knoll isn't" {
  expect is_worth_making(phrase(each("late eggs", "eight legs")), Shop.new())
  for line in ["eight lie", "blue tomb", "fine knoll"] {
    expect not is_worth_making(phrase(line), Shop.new())
  }
}
