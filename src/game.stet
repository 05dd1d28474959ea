// The game, from one line to the next. Commands come in, and paragraphs go out.
part game/saving, game/speeches

import bytes { Bytes }
import ./commands { Command }
import ./counter { Counter, SavedCounter }
import ./customers { Customer }
import ./hatter
import ./ideas
import ./jokes
import ./narrator { Narrator }
import ./phrases { Phrase }
import ./shop { Shop }
import ./wares { Delivery }
import ./word_lists { standard }

// The time that he needs grows with the cube of an order's length.
const max_order_words = 100

const nothing_ordered = "\"Yes, but a WHAT?\" said the Hatter."

pub type Game {
  narrator: Narrator,
  counter: Counter,
  shop: Shop = Shop.new(),
  suggestion: Text? = none,  // The words after "Try asking for", for as long as they stand.
}

pub fn Game.new(seed: Int) -> Game {
  var narrator = Narrator.new(seed)
  Game { counter: Counter.new(edit narrator), narrator }
}

// A line orders nothing if it's too long, has only manners and little words, or is a yes with no
// suggestion standing.
spec fn order_in(command: Command, suggestion: Text?) -> Phrase? {
  spellings = match command {
    :order(typed) => typed
    :yes => commands.words_ordered(try suggestion)
    else => return none
  }

  if spellings.size > 100 { return none }
  order = Phrase.read(spellings, standard)
  if order.words.size == 0 { none } else { order }
}

// The Dormouse has his say for `idea`, for `hint` with nobody waiting, and after an order that was
// got right.
spec fn Game.calls_for_suggestion(self, command: Command) -> Bool {
  command is :idea
    or (command is :hint and @counter.customer() is none)
    or (order_in(command, @suggestion) is some(order) and hatter.mishear(order, standard) is none)
}

pub fn Game.respond(edit self, command: Command) -> List<Text> {
  // An order adds what he heard to the shop, and serves a customer just if that's their wish.
  // Nothing else does either, and only `next` sends a customer away.
  claim if order_in(command, old @suggestion) is some(order) {
    delivery = Delivery.of(hatter.mishear(order, standard)?.phrase else order)
    @shop.stock == old @shop.stock + [delivery]
      and @counter.served
        == old @counter.served + if (old @counter).is_waiting_for(delivery) { 1 } else { 0 }
  } else {
    @shop.stock == old @shop.stock and @counter.served == old @counter.served
  }

  // A line that orders nothing changes nothing, so it brings no customer nearer.
  claim if command is :order(_) | :yes and order_in(command, old @suggestion) is none {
    identical(self, old self)
  }

  claim if old @counter.customer() is some(customer) and command is not :next {
    @counter.customer() == customer or @counter.served > old @counter.served
  }

  // Nobody comes in wanting what the shop already has.
  claim if @counter.customer() is some(customer) and old @counter.customer() != customer {
    not @shop.holds(customer.wish.ware)
  }

  // The order that the hints give serves the customer. One that sounds like their wish never does.
  claim if old @counter.customer() is some(customer)
      and order_in(command, old @suggestion) is some(order) {
    (if order == customer.wish.order { @counter.served == old @counter.served + 1 })
      and (if order.sounds() == customer.wish.made.phrase.sounds() {
        @counter.served == old @counter.served
      })
  }

  // What stands is what the Dormouse last said. Any other order ends it, and nothing else does.
  claim if (old self).calls_for_suggestion(command) {
    result.has(tell_suggestion(@suggestion))
  } else if order_in(command, old @suggestion) is not none {
    @suggestion is none
  } else {
    @suggestion == old @suggestion
  }

  // A yes to nothing changes nothing, even if a hint has just given an order away.
  claim if command is :yes and old @suggestion is none {
    result == ["\"Yes, but a WHAT?\" said the Hatter."] and identical(self, old self)
  }

  match command {
    :order(spellings) => @answer_order(spellings)
    :yes if @suggestion is some(words) => @answer_order(commands.words_ordered(words))
    :yes => [nothing_ordered]
    :shop => [@shop.listing().join("\n")] + @counter.reminder()
    :idea => [@suggest(ideas.any_order(@shop, edit @narrator.rng))]
    :hint => [@counter.hint() else @suggest(ideas.any_order(@shop, edit @narrator.rng))]
    :next => @counter.call_next(@shop, edit @narrator)
    :help => help()
    :quit => farewell()
  }
}

// A yes gets the answer that typing the suggestion would. It leaves the very same game too, so
// every later line gets the same answer.
pub fn yes_is_like_typing(game: Game) -> ProofOnly<Bool> {
  claim result

  words = game.suggestion else return proof_only(true)
  typed = Command.read(words)
  var agreeing = copy game, typing = copy game
  yes_reply = agreeing.respond(:yes)
  typed_reply = typing.respond(typed)
  proof_only(if typed is :order(_) { yes_reply == typed_reply and identical(agreeing, typing) })
}

fn Game.answer_order(edit self, spellings: [Text]) -> List<Text> {
  if spellings.size > max_order_words {
    return [
      "\"That's too long for me!\" cried the Hatter. \"{max_order_words} words at most, please.\"",
    ]
  }

  order = Phrase.read(spellings, standard)
  if order.words.is_empty() { [nothing_ordered] } else { @take_order(order) }
}

fn Game.take_order(edit self, order: Phrase) -> List<Text> {
  slipped = hatter.mishear(order, standard)
  proof if @counter.customer() is some(customer) {
    customers.outright_misses(customer.wish, order, slipped)
  }

  var reply = match slipped {
    some(made) => @narrator.tell_slip(order, made)
    none => [@narrator.tell_astonishment(order)]
  }

  if narrator.tell_strangers(order, standard) is some(remark) { reply.push(remark) }

  asked = Delivery.of(order)
  delivery = Delivery.of(slipped?.phrase else order)
  reply.push(@narrator.tell_delivery(delivery))
  if jokes.about(delivery, asked, @shop, edit @narrator) is some(joke) { reply.push(joke) }

  @shop.add(delivery)
  @suggestion = none
  if slipped is none {
    lead = ideas.order_like(order, @shop, edit @narrator.rng)
      else ideas.any_order(@shop, edit @narrator.rng)
    reply.push(@suggest(lead))
  }

  reply + @counter.after_order(asked, delivery, @shop, edit @narrator)
}

// Whatever the Dormouse says here takes the place of his last suggestion.
fn Game.suggest(edit self, idea: Phrase?) -> Text {
  proved require if idea is some(order) { ideas.is_fit_to_propose(order) }

  @suggestion = idea.map(order => Delivery.of(order).text())
  tell_suggestion(@suggestion)
}

fn tell_suggestion(suggestion: Text?) -> Text {
  words = suggestion else return "The Dormouse had quite run out of ideas."
  "\"Try asking for {words},\" murmured the Dormouse, from inside the teapot."
}
