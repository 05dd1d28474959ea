import ./helpers { ware }

type Scene { counter: Counter, narrator: Narrator }

fn Scene.new() -> Scene {
  var narrator = Narrator.new(each(0..3))
  Scene { counter: Counter.new(edit narrator), narrator }
}

fn Scene.order(edit self, asked: Str, delivered: Str) -> Text {
  @counter.after_order(:ware(ware(asked)), :ware(ware(delivered)), Shop.new(), edit @narrator)
    .join(" ")
}

fn Scene.next(edit self) -> Text { @counter.call_next(Shop.new(), edit @narrator).join(" ") }
fn Scene.customer(self) -> Customer { @counter.customer() else panic("nobody is waiting") }

test "the first customer comes after three orders" {
  var scene = Scene.new()
  expect scene.order("hat", "hat") == "" and scene.order("hat", "hat") == ""
  expect scene.order("hat", "hat").starts_with("Ding!")
}

test "a customer waits until the right thing is delivered" {
  var scene = Scene.new()
  _ = scene.next()
  wish = scene.customer().wish.ware
  expect scene.order("hat", "hat").contains("was waiting for {wish.a()}")
  expect scene.order(wish.name, "hat").contains("You can't just ASK")
  expect scene.counter.served == 0

  expect scene.order("hat", wish.name).contains("The very thing!")
  expect scene.counter.served == 1 and scene.counter.customer() is none
  expect scene.order("hat", "hat").starts_with("Ding!")
}

test "something that's nearly the wish serves nobody" {
  var scene = Scene.new()
  _ = scene.next()
  customer = scene.customer()
  wish = customer.wish.ware
  near = each(
    wish.noun,
    "red {wish.noun}",
    "red {wish.name}",
    "{wish.name} in a hat",
    customer.wish.order.text(),
  )
  expect scene.order(customer.wish.order.text(), near).contains("was waiting for {wish.a()}")
  expect scene.counter.served == 0 and scene.customer() == customer
}

test "a customer who is sent away gives the answer, and doesn't count" {
  var scene = Scene.new()
  _ = scene.next()
  first = scene.customer()
  expect scene.next().contains("'{first.wish.order.text()}'")
  expect scene.customer().who != first.who and scene.counter.served == 0
}

test "hints give away more each time, and start over for each customer" {
  var scene = Scene.new()
  expect scene.counter.hint() is none
  for _ in 0..2 {
    _ = scene.next()
    order = scene.customer().wish.order
    expect scene.counter.hint() is some(first) and first.count("[") == 2
    expect scene.counter.hint() is some(second) and second.contains("'{order.words[0].spelling}'")
    expect scene.counter.hint() is some(third) and third.contains("'{order.text()}'")
  }
}

test "every customer's second hint has a word of the answer that their wish doesn't give away" {
  var scene = Scene.new()
  for _ in 0..50 {  // That's all of the regulars, and some passers-by.
    _ = scene.next()
    wish = scene.customer().wish
    _ = scene.counter.hint()
    second = scene.counter.hint() else panic("there was no hint")
    expect wish.order.words.any(word => {
      second.contains("'{word.spelling}'") and not wish.made.phrase.words.has(word)
    })
  }
}

expect List.filled_by(10, served => Int(level_after(served))) == [1, 1, 2, 2, 3, 3, 4, 4, 1, 1]
