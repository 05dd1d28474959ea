// The record that a game makes of itself, and the game that's restored from one.
part of game

// All that carries on from one visit to the next.
pub data SavedGame {
  narrator: Narrator,
  counter: SavedCounter,
  shop: Shop,
  suggestion: Text? = none,
}

pub SavedGame is Bytes { is_saved = true }

pub fn Game.saved(self) -> SavedGame {
  claim result.counter.served == @counter.served and identical(result.narrator, @narrator)
  claim result.suggestion == @suggestion
  claim if @counter.customer() is some(customer) {
    result.counter.state is :serving(expected) and customer.is_as(expected)
  } else {
    result.counter.state is :quiet(_)
  }

  // Each delivery is saved in its place, and a thing with its name and its trick.
  claim result.shop.stock.size == @shop.stock.size
  claim every at, delivery in @shop.stock {
    match delivery {
      :ware(ware) =>
        result.shop.stock[at] is :ware(kept) and kept.name == ware.name and kept.gag == ware.gag
      :note(_) => result.shop.stock[at] == delivery
    }
  }

  SavedGame {
    narrator: @narrator,
    counter: @counter.saved(),
    shop: @shop.saved(),
    suggestion: @suggestion,
  }
}

// Whatever the lists have become, the shop and the feathers are as they were saved. Nobody is
// waiting but the customer who was, with the same plea and wish. The list of customers is a
// parameter because the prover would otherwise try to work it out, which takes far too long.
pub fn Game.restore(saved: SavedGame, listed: [Customer] = customers.regulars) -> Game {
  claim result.shop.stock == saved.shop.stock and result.counter.served == saved.counter.served
  claim identical(result.narrator, saved.narrator)
  claim if result.counter.customer() is some(customer) {
    saved.counter.state is :serving(expected) and customer.is_as(expected)
  }

  // The suggestion stands on just if it's still fit to propose.
  claim if saved.suggestion is some(words)
      and ideas.is_fit_to_propose(Phrase.read(commands.words_ordered(words), standard)) {
    result.suggestion == saved.suggestion
  } else {
    result.suggestion is none
  }

  Game {
    counter: Counter.restore(saved.counter, listed),
    narrator: saved.narrator,
    shop: saved.shop,
    suggestion: restore_suggestion(saved.suggestion),
  }
}

// A suggestion stands on, unless today's lists make it one that the game may not propose. It's
// read as `yes` will read it, so that what's checked is what would be ordered.
fn restore_suggestion(saved: Text?) -> Text? {
  words = try saved
  order = Phrase.read(commands.words_ordered(words), standard)
  if ideas.objection_to(order, hatter.mishear(order, standard)) is none { words } else { none }
}
