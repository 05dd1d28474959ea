import sim
import tasks
import ./helpers { has_listed_word, phrase, ware }

fn check_wish(customer: Customer) {
  wish = customer.wish
  expect customer.plea.lower_ascii().contains(wish.ware.name)

  backward = hatter.mishear(phrase(wish.order.text()), standard)
  expect backward is some(made) and Delivery.of(made.phrase) == :ware(wish.ware)

  // A ware's article can depend on the order's, as with "a dozen eggs", but a wish's mustn't.
  with_a = hatter.mishear(phrase("a {wish.order.text()}"), standard)
  expect with_a is some(made) and Delivery.of(made.phrase) == :ware(wish.ware)

  outright = hatter.mishear(phrase(wish.ware.a()), standard)
  expect outright is some(made) and Delivery.of(made.phrase) != :ware(wish.ware)

  for text in [customer.who, customer.plea, wish.order.text(), wish.ware.a()] {
    expect not has_listed_word(text)
  }
}

// Says whether a line with this order could be added to customers.txt.
fn is_accepted(order: Str) -> Bool {
  sim.allow_panics(1)
  _ = tasks.isolated(() => read_customer("1 | the Cook | {order} | That!").who) catch _ {
    return false
  }

  true
}

// Asking outright for a "bat zoo" would get one, since "zat boo" isn't a real swap of it.
test "a written customer can't have an order with a word that he doesn't know" {
  expect not is_accepted("zat boo")
}

test "a written customer can't have an order with a listed word, or one that slips to it" {
  expect is_accepted("bumpy jug")
  expect not is_accepted(each("jumping thugs", "thumping jugs"))
}

test "a written customer's order can't have or slip to a number before anything but a plural" {
  expect is_accepted(each("late eggs", "eight legs"))
  for order in ["eight lie", "blue tomb", "fine knoll"] { expect not is_accepted(order) }
}

test "every regular gets their wish by an order that's backward, and not by asking outright" {
  customer = regulars[each(0..regulars.size)]
  check_wish(customer)
  expect (customer.wish.made.slip is :trade(_, _)) == (customer.level < hardest_level)
}

test "passers-by get their wish only by ordering backward, and nobody wants what the shop has" {
  var rng = random.new(each(0..3)), shop = Shop.new(), street = Street.new(edit rng)
  shop.add(:ware(regulars[0].wish.ware))
  for _ in 0..regulars.size + 30 {
    customer = street.next(1, shop, edit rng) else panic("nobody came")
    check_wish(customer)
    expect shop.count(customer.wish.ware.identity()) == 0
    shop.add(:ware(customer.wish.ware))
  }
}

// Lets in this many customers, and returns their names.
fn Street.names(edit self, count: Size, shop: Shop = Shop.new(), seed: Int = 1) -> List<Text> {
  var rng = random.new(seed), came = List<Text>()
  for _ in 0..count {
    came.push(@next(1, shop, edit rng)?.who else panic("nobody came"))
  }

  came
}

test "nobody wants a thing that the shop has with an older trick, but a slip of paper won't do" {
  var rng = random.new(1), street = Street.new(edit rng), shop = Shop.new()
  shop.add(:ware(Ware { ..ware("cat flap"), gag: "banging in the wind" }))
  shop.add(:note("curly bat"))
  came = street.names(regulars.size, shop)
  expect not came.has("the Cheshire Cat") and came.has("the Lamplighter")
}

test "nobody wants a thing that the shop has with a one in front" {
  var rng = random.new(1), street = Street.new(edit rng), shop = Shop.new()
  shop.add(:ware(ware("one cat flap")))
  expect not street.names(regulars.size, shop).has("the Cheshire Cat")
}

test "a regular who is sent away doesn't come back" {
  seed = each(0..3)
  var rng = random.new(seed), street = Street.new(edit rng)
  came = street.names(regulars.size, seed: seed)
  expect came.sorted() == regulars.map(customer => customer.who).sorted()
  expect not came.has(street.names(1, seed: seed)[0])
}

test "nobody comes in twice, however long the visit" {
  seed = each(0..3)
  var rng = random.new(seed), street = Street.new(edit rng)
  expect Set.of(street.names(200, seed: seed)).size == 200
}

test "the customer suits the level" {
  var rng = random.new(1), street = Street.new(edit rng)
  level = Level(each(1..=hardest_level))
  expect street.next(level, Shop.new(), edit rng)?.level == level
}

test "two written customers can't have one name" {
  sim.allow_panics(1)
  file = "1 | the Cook | bumpy jug | That!\n2 | the Cook | flat cap | This!\n"
  expect tasks.isolated(() => read_customers(file).size) fails _
}

test "a street is restored just as it was saved" {
  var rng = random.new(each(0..3)), street = Street.new(edit rng), shop = Shop.new()
  shop.add(:ware(regulars[0].wish.ware))
  for _ in 0..regulars.size + 8 {
    expect Street.restore(street.saved()) == street
    _ = street.next(2, shop, edit rng)
  }
}

// A street as it was saved when the list had these regulars, after this many customers.
fn saved_after(count: Size, listed: [Customer]) -> SavedStreet {
  var street = Street { line: listed }
  _ = street.names(count)
  street.saved()
}

test "a regular who was added comes before any more passers-by, and nobody comes again" {
  var street = Street.restore(saved_after(regulars.size, regulars[1..]))  // Up to the Bishop.
  expect street.names(2) == [regulars[0].who, "the Gryphon"]
}

test "a regular who was removed never arrives" {
  removed = Customer { ..regulars[0], who: "the Cook" }
  var street = Street.restore(saved_after(0, [removed] + regulars))
  expect street.names(regulars.size + 1).sorted()
    == (regulars.map(customer => customer.who) + ["the Bishop"]).sorted()
}

test "a regular who has been doesn't come again with another wish" {
  before = Customer { ..regulars[1], who: regulars[0].who }
  var street = Street.restore(saved_after(1, [before]))
  expect not street.names(regulars.size + 5).has(before.who)
}

test "no passer-by has the name of a regular who has been" {
  var street = Street { line: [Customer { ..regulars[0], who: "the Gryphon" }] }
  expect street.names(3) == ["the Gryphon", "the Bishop", "the Carpenter"]
}

test "every customer is restored just as they were saved" {
  var rng = random.new(each(0..3)), street = Street.new(edit rng)
  for _ in 0..regulars.size + 30 {
    customer = street.next(1, Shop.new(), edit rng) else panic("nobody came")
    expect Customer.restore(customer.saved()) == customer
  }
}

// Each of these is a wish that other lists could have allowed.
test "a customer isn't restored if today's lists or rules are against their order" {
  (order, wish) = each(
    ("purple elephant", "urple pelephant"),
    ("take a shower", "shake a tower"),
    ("cozy nook", "nosey cook"),
    ("zat boo", "bat zoo"),
    ("jumping thugs", "thumping jugs"),
    ("thumping jugs", "jumping thugs"),
    ("blue tomb", "two bloom"),
    ("eight lie", "late eye"),
  )
  expect Customer.restore(SavedCustomer { ..regulars[0].saved(), order, wish }) is none
}

test "a customer who is no longer in the list is restored if their order still works" {
  saved = SavedCustomer { ..regulars[0].saved(), who: "the Cook", plea: "That!" }
  expect Customer.restore(saved)?.saved() == saved
}
