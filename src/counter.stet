// Serving the customers, one at a time.
import ./customers { Customer, Level, SavedCustomer, SavedStreet, Street, hardest_level }
import ./narrator { Narrator, capitalized, marked }
import ./party
import ./shop { Shop }
import ./wares { Delivery, Ware }

const orders_before_first_customer = 3
const orders_between_customers = 1
const customers_per_level = 2
const customers_per_party = customers_per_level * hardest_level

type State = quiet(orders_left: Int) | serving(Customer)

pub type Counter {
  street: Street,
  state: State = :quiet(orders_before_first_customer),
  hints_given: Size = 0,  // To the customer who is waiting.
  pub readonly served: Size = 0,
}

pub fn Counter.new(edit narrator: Narrator) -> Counter {
  Counter { street: Street.new(edit narrator.rng) }
}

pub type SavedState = quiet(orders_left: Int) | serving(SavedCustomer)
pub data SavedCounter { street: SavedStreet, state: SavedState, hints_given: Size, served: Size }

pub fn Counter.saved(self) -> SavedCounter {
  state: SavedState = match @state {
    :quiet(orders_left) => :quiet(orders_left)
    :serving(customer) => :serving(customer.saved())
  }

  SavedCounter { street: @street.saved(), state, hints_given: @hints_given, served: @served }
}

// A customer who can no longer be served goes home, and the next order brings someone else.
pub fn Counter.restore(saved: SavedCounter, listed: [Customer]) -> Counter {
  state: State = match saved.state {
    :quiet(orders_left) => :quiet(orders_left)
    :serving(expected) if Customer.restore(expected) is some(customer) => :serving(customer)
    :serving(_) => :quiet(orders_between_customers)
  }

  street = Street.restore(saved.street, listed)
  Counter { street, state, hints_given: saved.hints_given, served: saved.served }
}

pub fn Counter.customer(self) -> Customer? {
  if @state is :serving(customer) { customer } else { none }
}

pub spec fn Counter.is_waiting_for(self, delivery: Delivery) -> Bool {
  @state is :serving(customer)
    and delivery is :ware(ware)
    and ware.words == customer.wish.ware.words
    and ware.bare_name() == customer.wish.ware.bare_name()
}

// `asked` is what the player's own words named, and `delivery` is what has just joined the shop.
pub fn Counter.after_order(
  edit self,
  asked: Delivery,
  delivery: Delivery,
  shop: Shop,
  edit narrator: Narrator,
) -> List<Text> {
  // The wished-for thing serves a customer, who waits until it comes.
  claim if (old self).is_waiting_for(delivery) {
    @served == old @served + 1 and @customer() is none
  } else {
    @served == old @served and (old @customer() is none or @customer() == old @customer())
  }

  match @state {
    :quiet(orders_left) if orders_left > 1 => {
      @state = :quiet(orders_left - 1)
      []
    }
    :quiet(_) => @call_next(shop, edit narrator)
    :serving(customer) if delivery is :ware(ware) and customer.wish.is_for(ware) => {
      var reply: List<Text> = [tell_thanks(customer, ware, edit narrator)]
      @served += 1
      @state = :quiet(orders_between_customers)
      if @served % customers_per_party == 0 { reply.append(party.tell(shop, edit narrator.rng)) }
      to_go = customers_per_party - @served % customers_per_party
      reply.push(
        "(Feathers: {@served}. {to_go} more for a tea party. Order anything, or type next.)"
      )
      reply
    }
    :serving(customer) if asked is :ware(ware) and customer.wish.is_for(ware) => [
      "\"You can't just ASK him for it,\" groaned {customer.who}. \"You have to say it backward, "
        + "so that it comes out {customer.wish.ware.name}.\"",
    ]
    :serving(_) => @reminder()
  }
}

// Says what has become of the customer who was waiting when the counter was saved.
pub fn Counter.tell_return(self, saved: SavedCounter) -> Text? {
  :serving(expected) = saved.state else return none
  if @customer() is some(customer) {
    "At the counter, {customer.who} was still waiting. \"{customer.plea}\""
  } else {
    "While you were away, {expected.who} had gone home."
  }
}

pub fn Counter.reminder(self) -> List<Text> {
  customer = @customer() else return []
  ["({capitalized(customer.who)} was waiting for {customer.wish.ware.a()}.)"]
}

// Gives away more each time: which sounds move, then one word, and then the whole order.
pub fn Counter.hint(edit self) -> Text? {
  claim @served == old @served and @customer() == old @customer()

  wish = (try @customer()).wish
  @hints_given += 1
  whisper = match @hints_given {
    1 => {
      how = if wish.made.slip is :trade(_, _) {
        "swap these two sounds"
      } else {
        "move all three sounds along one"
      }

      "Say it aloud, and {how}: {marked(wish.made.phrase, wish.order)}."
    }
    2 => {
      word = wish.order.words.first_where(word => not wish.made.phrase.words.has(word))
        else wish.order.words[0]  // Two rhymes only change places.
      "One word to say is '{word.spelling}'."
    }
    else => "Oh, just say '{wish.order.text()}'."
  }

  "The Dormouse opened one eye. \"{whisper}\""
}

// Sends away whoever is waiting, and lets in the next customer.
pub fn Counter.call_next(edit self, shop: Shop, edit narrator: Narrator) -> List<Text> {
  claim @served == old @served
  claim if @customer() is some(customer) { not shop.holds(customer.wish.ware) }

  var reply = List<Text>()
  if @state is :serving(customer) {
    reply.push(
      "\"You had only to say '{customer.wish.order.text()}',\" sniffed {customer.who}, and left."
    )
  }

  some(customer) = @street.next(level_after(@served), shop, edit narrator.rng) else {
    @state = :quiet(orders_between_customers)
    return reply + ["Nobody came. There was nothing left to want."]
  }

  reply.push(tell_entrance(customer, shop, edit narrator))
  if @served == 0 {
    reply.push("(Find the order that he'll get wrong in just the right way. Type hint for help.)")
  }

  @state = :serving(customer)
  @hints_given = 0
  reply
}

// The customers get harder, and then start over from the easiest.
fn level_after(served: Size) -> Level { served / customers_per_level % hardest_level + 1 }

fn tell_entrance(customer: Customer, shop: Shop, edit narrator: Narrator) -> Text {
  var manner = ""
  if narrator.rng.choice(shop.stock) is some(:ware(ware)) {
    manner = narrator.vary("entrance", [
      ", stepping carefully over {ware.the()}",
      ", with a stiff nod to {ware.the()}",
      ", trying not to stare at {ware.the()}",
      ", and hung a coat on {ware.the()}",
    ])
  }

  "Ding! In came {customer.who}{manner}. \"{customer.plea}\""
}

// Whatever is delivered stays in the shop, so each customer has a reason to leave it behind.
fn tell_thanks(customer: Customer, delivered: Ware, edit narrator: Narrator) -> Text {
  it = delivered.the()
  excuse = narrator.vary("excuse", [
    "\"Keep {it} for me. I'll call on Tuesday.\" It was never Tuesday in the Hatter's shop.",
    "But {it} wouldn't go through the door, so they arranged visiting hours.",
    "\"But I couldn't take {it} away from so many friends.\"",
    "\"Now that I know where to find {it}, I feel much better already.\"",
    "\"Send {it} on by post.\" The Hatter had eaten the last stamp.",
  ])

  "\"The very thing!\" cried {customer.who}, and stuck a feather in your hat. {excuse}"
}
