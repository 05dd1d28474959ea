// Who comes to the shop, and what they want.
import random { Rng }
import ./hatter { Slipped }
import ./ideas
import ./phrases { Phrase }
import ./shop { Shop }
import ./slips
import ./wares { Delivery, Ware }
import ./word_lists { standard }

const customers_file: [u8] = embed "../words/customers.txt"

pub const hardest_level = 4
pub type Level = Int where 1 <= it <= hardest_level

// A wish is only ever made by trying an order on the hatter, so there's always a way to grant it.
// This is a `where`, since the prover can't work out a claim for the wishes in `regulars`.
pub type Wish { pub readonly order: Phrase, pub readonly made: Slipped, pub readonly ware: Ware }
  where hatter.mishear(order, standard) == made
    and Delivery.of(made.phrase) == :ware(ware)
    and is_all_known(order)
    and not ideas.has_word_off_limits(order)
    and not ideas.has_word_off_limits(made.phrase)
    and ideas.numbers_agree(order)
    and ideas.numbers_agree(made.phrase)

// If he didn't know an order's sounds, its wish might not slip back, and asking outright would do.
fn is_all_known(order: Phrase) -> Bool { order.words.all(word => standard.sounds.has(word.sound)) }

// Why an order can't be a customer's.
type Flaw = no_slip | no_thing | stranger | unfit(ideas.Objection)

fn Flaw.text(self) -> Str {
  match self {
    :no_slip => "has no slip"
    :no_thing => "slips to something that can't be delivered"
    :stranger => "has a word that he doesn't know"
    :unfit(objection) => objection.text
  }
}

fn Wish.checked(order: Phrase) -> Wish {
  claim if succeeds { result.order == order }

  made = hatter.mishear(order, standard) else fail Flaw.no_slip
  :ware(ware) = Delivery.of(made.phrase) else fail Flaw.no_thing
  if not is_all_known(order) { fail Flaw.stranger }
  if ideas.objection_to(order, made) is some(objection) { fail Flaw.unfit(objection) }

  Wish { order, made, ware }
}

fn Wish.granted_by(order: Phrase) -> Wish {
  claim result.order == order

  Wish.checked(order) catch flaw { panic("{order.text()} {flaw.text()}") }
}

// Says that a ware which has just been ordered is the thing that was wished for. Its words are
// compared as well, since the proof that asking outright never serves goes by their sounds.
pub fn Wish.is_for(self, ordered: Ware) -> Bool {
  require not ordered.words.is_empty()  // A ware from a kept shop has none.

  ordered.identity() == @ware.identity() and ordered.words == @ware.words
}

// The wish's own words slip to something else, since the sounds can always move back. An order that
// only sounds like them may be got right, but then he hands over the player's words.
pub proof fn outright_misses(wish: Wish, order: Phrase, heard: Slipped?) {
  require hatter.mishear(order, standard) == heard
  claim if order.sounds() == wish.made.phrase.sounds() {
    (heard?.phrase else order).words != wish.ware.words
  }

  slips.can_be_undone(wish.made.slip, wish.order.sounds(), standard.sounds)
  prove if order.words == wish.ware.words {
    hatter.is_real(wish.made.slip.reversed(), order, standard)
  }
}

pub data Customer { level: Level, who: Text, plea: Text, wish: Wish }

// The order is saved as the hints give it, and the wish by its bare name.
pub data SavedCustomer { level: Level, who: Text, plea: Text, order: Text, wish: Text }

pub fn Customer.saved(self) -> SavedCustomer {
  SavedCustomer {
    level: @level,
    who: @who,
    plea: @plea,
    order: @wish.order.text(),
    wish: @wish.ware.bare_name(),
  }
}

pub spec fn Customer.is_as(self, saved: SavedCustomer) -> Bool {
  @who == saved.who and @plea == saved.plea and @wish.ware.bare_name() == saved.wish
}

// Tries the order again on today's lists. It's none if that no longer gets the customer their wish,
// or may no longer be proposed.
pub fn Customer.restore(saved: SavedCustomer) -> Customer? {
  claim if result is some(customer) { customer.is_as(saved) }

  wish = Wish.checked(read_order(saved.order)) catch _ { return none }
  if wish.ware.bare_name() != saved.wish { return none }
  Customer { level: saved.level, who: saved.who, plea: saved.plea, wish }
}

// They're read as the program is built, so a mistake in the list stops the build.
pub const regulars: List<Customer> = read_customers(customers_file)

fn read_customers(file: [u8]) -> List<Customer> {
  customers = word_lists.entries(file).map(line => read_customer(line))
  for who, namesakes in customers.group_by(customer => customer.who) {
    if namesakes.size > 1 { panic("two customers are called {who}") }
  }

  customers
}

fn read_customer(line: Str) -> Customer {
  [level, who, order, plea] =
    line.split('|').map(field => field.trim()) else panic("expected four fields: {line}")
  Customer {
    level: Level(level.to_int() else panic("expected a level: {line}")),
    who,
    plea,
    wish: Wish.granted_by(read_order(order)),
  }
}

// A customer's order is read in the same way from their list and from a kept shop. Nobody typed it,
// so it has no manners to drop, unlike a suggestion that `yes` takes as though it were typed.
fn read_order(text: Str) -> Phrase { Phrase.read(phrases.spellings(text), standard) }

pub type Street {
  line: List<Customer>,     // All of the regulars, shuffled.
  been: Set<Text> = Set(),  // Everyone who has come in, by name.
  passers_by: Size = 0,     // How many of the made-up names are known to be taken.
}

// The regulars are saved by name alone, since their list may have been edited by the next visit.
pub data SavedStreet { line: List<Text>, been: Set<Text>, passers_by: Size }

pub fn Street.new(edit rng: Rng) -> Street {
  var line = copy regulars
  rng.shuffle(edit line)
  Street { line }
}

pub fn Street.saved(self) -> SavedStreet {
  claim result.been == @been

  SavedStreet { line: @line.map(customer => customer.who), been: @been, passers_by: @passers_by }
}

// The regulars keep their places in line, and any who are new to the list join the end of it.
pub fn Street.restore(saved: SavedStreet, listed: [Customer] = regulars) -> Street {
  claim result.been == saved.been
  claim every customer: Customer { result.line.has(customer) == listed.has(customer) }

  line = listed.sorted_by(customer => saved.line.find(customer.who) else saved.line.size)
  Street { line, been: saved.been, passers_by: saved.passers_by }
}

// Returns the regular who is nearest to this level, or a passer-by once they've all been. Nobody
// wants what the shop already has, so it's none if the shop has everything.
pub fn Street.next(edit self, level: Level, shop: Shop, edit rng: Rng) -> Customer? {
  claim if result is some(customer) { not shop.holds(customer.wish.ware) }

  // Nobody comes twice, and nobody who has been is forgotten.
  claim if result is some(customer) {
    not (old @been).has(customer.who) and @been.has(customer.who)
  }

  claim every who in old @been { @been.has(who) }

  // No passer-by comes while a regular could.
  claim every regular in old @line {
    if not (old @been).has(regular.who) and not shop.holds(regular.wish.ware) {
      result is some(customer) and (old @line).has(customer)
    }
  }

  customer = try (@next_regular(level, shop) else @next_passer_by(shop, edit rng))
  @been.add(customer.who)
  customer
}

fn Street.next_regular(self, level: Level, shop: Shop) -> Customer? {
  @line
    .filter(customer => not @been.has(customer.who) and not shop.has(customer.wish.ware))
    .min_by(customer => (customer.level - level).abs())
}

fn Street.next_passer_by(edit self, shop: Shop, edit rng: Rng) -> Customer? {
  claim @been == old @been
  claim if result is some(customer) {
    not @been.has(customer.who) and not shop.holds(customer.wish.ware)
  }

  while @been.has(passer_by_name(@passers_by)) { @passers_by += 1 }
  passer_by(passer_by_name(@passers_by), shop, edit rng)
}

// Nobody comes in twice, so once the names run out it's their cousins who come.
fn passer_by_name(earlier: Size) -> Text {
  names = ["the Bishop", "the Gryphon", "the Carpenter", "the Footman", "the Two of Spades"]
  name = names[earlier % names.size]
  round = earlier / names.size
  if round == 0 { name } else { "cousin number {round} of {name}" }
}

fn passer_by(who: Str, shop: Shop, edit rng: Rng) -> Customer? {
  claim if result is some(customer) { not shop.holds(customer.wish.ware) }

  wish = Wish.granted_by(try ideas.any_order(shop, edit rng))
  reasons = [
    "It's for a bet.",
    "It's for my aunt, who has everything else.",
    "Don't ask.",
    "I dreamed of it, and I don't like to waste a dream.",
  ]

  Customer {
    level: 2,
    who,
    plea: "I must have {wish.ware.a()}. {reasons[rng.below(reasons.size)]}",
    wish,
  }
}
