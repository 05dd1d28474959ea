import ../customers { SavedCustomer }
import ../helpers { yes_but_a_what }
import ../shop_format

// ## With the same lists

test "a game that's saved and restored before each line is the same game" (
  seed: Int,
  lines: Lines,
) {
  set_time_limit(120s)
  var unbroken = Game.new(seed), broken = Game.new(seed)
  for line in ending_in_yeses(lines) {
    broken = Game.restore(shop_format.decode(shop_format.encode(broken.saved())))
    expect broken.counter == unbroken.counter and broken.shop.listing() == unbroken.shop.listing()
    expect broken.suggestion == unbroken.suggestion
    expect broken.play(line) == unbroken.play(line)
  }
}

// ## After the lists are edited

test "a customer who can't be served goes home, and the next order brings someone else" {
  var game = Game.restore(saved_with_older_lists())
  expect game.counter.customer() is none and game.counter.served == 0
  expect game.say("shop").ends_with("* a nosy cook, peering through the keyhole")
  expect game.say("flat cap").contains("Ding!") and game.counter.served == 0
  expect game.counter.customer() is some(customer) and customer.who != "the Cheshire Cat"
}

test "the Bishop waits on, and a customer who was added comes before the Gryphon" {
  var game = Game.new(1)
  game.call_in("the Bishop")
  cook = SavedCustomer {
    level: 1,
    who: "the Cook",
    plea: "That!",
    order: "cozy nook",
    wish: "nosy cook",
  }

  added = Customer.restore(cook) else panic("the Cook can't be served")

  game = Game.restore(game.saved(), customers.regulars + [added])
  expect game.counter.customer()?.who == "the Bishop"
  expect game.say("next").contains("In came the Cook")
  expect game.say("next").contains("In came the Gryphon")
}

// Restores a game in which the Dormouse suggested this, back when the lists were different.
fn restored_with(suggestion: Str) -> Game {
  Game.restore(SavedGame { ..Game.new(1).saved(), suggestion: copy suggestion })
}

test "a kept suggestion stands even if it no longer slips to a thing" {
  words = each("a purple elephant", "take a shower", "a zat boo", "late eggs")
  var game = restored_with(words), typist = Game.new(1)
  expect game.say("yes") == typist.say(words)
}

test "a kept suggestion is dropped if it now has or slips to a listed word or a stray number" {
  var game = restored_with(each("jumping thugs", "thumping jugs", "a blue tomb", "a two bloom"))
  expect game.say("yes") == yes_but_a_what and game.shop.stock.is_empty()
}
