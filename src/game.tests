// The tests of saving and of the greeting are in game/, and use these helpers too.
import ./customers { SavedCustomer }
import ./helpers { between, has_listed_word, listed_words, phrase, ware, yes_but_a_what }
import ./shop_format
import ./wares { Ware }

fn Game.say(edit self, line: Str) -> Text { @respond(Command.read(line)).join(" ") }

// Sends customers away until this one is waiting.
fn Game.call_in(edit self, who: Str) {
  for _ in 0..100 {
    _ = @say("next")
    if @counter.customer()?.who == who { return }
  }

  panic("{who} never came")
}

// Returns how the shop lists what this order gets in a new game, without its trick.
fn listed_for(line: Str) -> Text {
  var game = Game.new(1)
  _ = game.say(line)
  between(game.say("shop"), "* ", ",")
}

// What a player may type next. The generated tests all play a list of these.
type Line = sample(Sample) | backward | outright | hint | next | idea | yes
type Lines = List<Line> where it.size <= 40

const too_many_hats = "hat ".repeat(101)

// A line whose words don't depend on the game. An order has its slip as that's shown, and what the
// shop lists for it.
table Sample | text: Str                   | shown: Str?                              | listed: Str? {
  trade      | "a cozy nook"               | "a [c]ozy [n]ook -> a [n]osy [c]ook"     | "a nosy cook"
  no_article | "cozy nook"                 | "[c]ozy [n]ook -> [n]osy [c]ook"         | "a nosy cook"
  trade_back | "nosy cook"                 | "[n]osy [c]ook -> [c]ozy [n]ook"         | "a cozy nook"
  no_opening | "an oiled box"              | "an []oiled [b]ox -> a [b]oiled []ox"    | "a boiled ox"
  apart      | "cozy purple nook"          | "[c]ozy purple [n]ook -> [n]osy purple [c]ook" | "a nosy purple cook"
  hop        | "warm dining shopping muck" | "warm [d]ining [sh]opping [m]uck -> warm [sh]ining [m]opping [d]uck" | "a warm shining mopping duck"
  stranger   | "zat boo"                   | "[z]at [b]oo -> [b]at [z]oo"             | "a bat zoo"
  possessive | "zat's boo of"              | "[z]at's [b]oo of -> [b]ats [z]oo of"    | "a slip that said \"bats zoo of\""
  note       | "take a shower"             | "[t]ake a [sh]ower -> [sh]ake a [t]ower" | "a slip that said \"shake a tower\""
  right      | "purple elephants"          | none                                     | "purple elephants"
  empty      | "the"                       | none                                     | none
  too_long   | too_many_hats               | none                                     | none
  shop       | "shop"                      | none                                     | none
}

fn Game.text_of(self, line: Line) -> Text {
  wish = @counter.customer()?.wish
  match line {
    :sample(sample) => sample.text
    :backward => wish?.order.text() else "idea"
    :outright => wish?.ware.a() else "shop"
    :hint => "hint"
    :next => "next"
    :idea => "idea"
    :yes => "yes"
  }
}

// Types the line, and returns the answer.
fn Game.play(edit self, line: Line) -> Text { @say(@text_of(line)) }

// Ends with a yes to whatever stands, and a yes to a new idea.
fn ending_in_yeses(lines: [Line]) -> List<Line> { lines + [:yes, :idea, :yes] }

// The game of a player who got a nosy cook and called in the Cheshire Cat, back when the lists gave
// the cook another trick and made a thing of "flat cab".
fn saved_with_older_lists() -> SavedGame {
  var game = Game.new(1)
  game.shop.add(:ware(Ware { ..ware("nosy cook"), gag: "peering through the keyhole" }))
  game.call_in("the Cheshire Cat")
  var saved = game.saved()
  :serving(cat) = saved.counter.state else panic("nobody is waiting")
  saved.counter.state = :serving(SavedCustomer { ..cat, order: "flat cab", wish: "cat flab" })
  saved
}

// ## Any game

test "whatever is typed gets a reply, and each order adds one thing to the shop" (
  seed: Int,
  lines: List<Line>,
  junk: Text,
) {
  set_time_limit(120s)
  var game = Game.new(seed)
  for line in lines {
    before = game.shop.stock
    is_order = match line {
      :sample(sample) => sample.listed is not none
      :backward | :outright => game.counter.customer() is not none
      :yes => game.suggestion is not none
      :hint | :next | :idea => false
    }

    expect not game.play(line).is_empty()
    expect game.shop.stock.starts_with(before)
    expect game.shop.stock.size == before.size + if is_order { 1 } else { 0 }
  }

  expect not game.say(junk).is_empty()
}

// The claims stop at the game's state. This follows a visit by what's on the screen.
test "the story tells what happened" (seed: Int, lines: Lines) {
  set_time_limit(120s)
  var game = Game.new(seed), feathers = 0, listed = List<Text>()
  for line in lines {
    wish = game.counter.customer()?.wish
    match (line, wish) {
      (:sample(order), _) if order.listed is some(name) => {
        reply = game.say(order.text)
        expect reply.lower_ascii().contains("astonish") == (order.shown is none)
        expect reply.contains(order.shown else name)
        expect not reply.contains("The very thing!")
        listed.push(name)
      }
      (:backward, some(wanted)) => {
        for _ in 0..2 { _ = game.say("hint") }
        feathers += 1
        reply = game.say(between(game.say("hint"), "just say '", "'"))
        expect reply.contains("The very thing!") and reply.contains("(Feathers: {feathers}.")
        listed.push(wanted.ware.a())
      }
      (:outright, some(wanted)) => {
        reply = game.say(wanted.ware.a())
        expect reply.contains("You can't just ASK") and not reply.contains("The very thing!")
      }
      (:hint, _) => expect game.say("hint").contains("Try asking for") == (wish is none)
      (:next, _) => expect game.say("next").contains("Ding!")
      (:yes, _) => feathers += game.play(line).count("stuck a feather")
      else => expect not game.play(line).contains("The very thing!")
    }

    listing = game.say("shop")
    expect listed.all(name => listing.contains("* {name}"))
  }
}

test "what's in the shop figures in the next order's story, whether or not that slips" {
  var game = Game.new(each(0..3))
  _ = game.say("funny bone")
  line = each(Sample.all.filter(sample => sample.listed is not none)).text
  expect game.say(line).contains("bunny phone")
  expect game.say(line).contains("That made 2.")
}

// ## Lines that order nothing

test "manners alone order nothing, and hello alone gives help" {
  var game = Game.new(1)
  expect game.say(each("Thank you", "can I please have")) == yes_but_a_what
  expect game.say("Hello") == help().join(" ")
  expect game.shop.stock.is_empty()
}

test "an order may have 100 words, counting little words but not manners" {
  longest = "cozy nook ".repeat(50)
  var game = Game.new(1)
  _ = game.say("{each("", "can I please have")} {longest}")
  expect game.shop.stock[0].identity().name == "nosy nook {"cozy nook ".repeat(48)}cozy cook"
  expect game.respond(Command.read("a {longest}")) is [reply] and reply.contains("too long")
}

test "a line that's too long adds nothing, and brings no customer nearer" {
  var game = Game.new(1)
  for line in ["cozy nook", "funny bone", "cozy nook ".repeat(51)] {
    expect not game.say(line).contains("Ding!")
  }

  listing = game.say("shop")
  expect listing.count("* ") == 2 and not listing.contains("waiting")
  expect game.say("jelly beans").contains("Ding!")
}

// ## What he hears and delivers

test "a doggy, a tarp, a choir and roofs are got right, and delivered" {
  line = each("a doggy", "a tarp", "a choir", "roofs")
  var game = Game.new(1)
  expect game.say(line).lower_ascii().contains("\"{line},\" said the hatter, and stopped.")
  expect game.shop.stock[0] is :ware(ware) and ware.a() == line and ware.kind != :curio
}

test "a soggy dock is delivered as a doggy sock" {
  var game = Game.new(1)
  _ = game.say("a soggy dock")
  expect game.shop.stock[0] is :ware(ware) and ware.a() == "a doggy sock"
}

test "a ewe is shown to have the sound that it was given" {
  var game = Game.new(1)
  expect game.say("yummy goo").contains("[y]ummy [g]oo -> [g]ummy [(y)]ewe")
}

test "a word before and has to name a thing, unless it leads on to a describing word" {
  expect listed_for("A whale and pig") == "a pail and wig"
  expect listed_for("a whale or pig") == "a pail or wig"
  expect listed_for("a crane and plum") == "a plane and crumb"
  expect listed_for("A bed and rug") == "a slip that said \"a red and bug\""
  expect listed_for("a purple and elephant") == "a slip that said \"a purple and elephant\""

  expect listed_for("a black and white cat") == "a black and white cat"
  expect listed_for("a whale and pig hat") == "a pale and wig hat"
  expect listed_for("peas and carrots") == "keys and parrots"
}

test "these, those, their and its stay put, and what's ordered with them is delivered" {
  for (line, thing) in [
    ("Those bees", "bees"),
    ("their hen", "a hen"),
    ("its hat", "a hat"),
    ("can I have those shoes?", "shoes"),
  ] {
    var game = Game.new(1)
    expect game.say(line).contains("said the Hatter, and stopped.") and listed_for(line) == thing
  }

  expect listed_for("These funny bones") == "bunny phones"
  var game = Game.new(1)
  expect game.say("Those") == yes_but_a_what
}

// ## Articles and plurals

test "an order that he gets right keeps the player's own a or an" {
  line = each("a uniform", "an honest cook", "a 3 piece suit", "a purple rhinoceros")
  var game = Game.new(1)
  expect game.say(line).lower_ascii().contains("\"{line},\" said the hatter")
  expect game.shop.stock[0].text() == line
}

test "with no a or an from the player, a word that he doesn't know gets the" {
  (line, name) = each(
    ("Ukulele", "the ukulele"),
    ("my trampoline", "the trampoline"),
    ("y", "the y"),
    ("4 leaf clover", "the 4 leaf clover"),
    ("a ukulele", "a ukulele"),
    ("trampolines", "trampolines"),
    ("elephant", "an elephant"),
  )
  var game = Game.new(1)
  expect game.say(line).contains(" {name}. ") and listed_for(line) == name
}

test "a thing is counted as one, whichever article it's ordered with" {
  name = each("uniform", "rhinoceros", "honest cook", "purple elephant")
  var game = Game.new(1)
  _ = game.say("a {name}")
  expect game.say("{each("an", "the", "")} {name}").contains("That made 2.")
  listing = game.say("shop")
  expect listing.count("* ") == 1 and listing.contains("(ordered 2 times)")
}

test "a dozen eggs keep their a" {
  var game = Game.new(1)
  reply = game.say("a dozen eggs")
  expect reply.contains("eggs were") and reply.contains("numbered in chalk")
  _ = game.say("a hundred cats")
  _ = game.say("two cats")
  listing = game.say("shop")
  for name in ["a dozen eggs", "a hundred cats", "two cats"] {
    expect listing.contains("* {name},")
  }
}

test "several fish, sheep or moose are handed over as several, and any other as one" {
  for (line, name, was) in [
    ("Two fish", "two fish", "fish were"),
    ("Three sheep", "three sheep", "sheep were"),
    ("many moose", "many moose", "moose were"),
    ("two purple fish", "two purple fish", "fish were"),
    ("a dozen fish", "a dozen fish", "fish were"),
    ("those sheep", "sheep", "sheep were"),
    ("Fish", "a fish", "fish was"),
    ("a two-headed sheep", "a two headed sheep", "sheep was"),
  ] {
    var game = Game.new(1)
    reply = game.say(line).replace(", of course,", "")
    expect listed_for(line) == name and reply.contains("he {was} ")
    expect reply.contains("{was} numbered in chalk") == (line is not "those sheep" | "Fish")
  }
}

// ## "One" in front of a thing

test "one stays in a thing's name, with an a only if the player said a or an" {
  (line, name) = each(
    ("A one-eyed pirate", "a one eyed pirate"),
    ("an one-eyed pirate", "a one eyed pirate"),
    ("One hundred cats", "one hundred cats"),
    ("the one ring", "one ring"),
    ("a one-ton bag", "a one bun tag"),
  )
  var game = Game.new(1)
  expect game.say(line).contains(" {name}. ") and listed_for(line) == name
  expect game.say("funny bone").contains("he {name.trim_prefix("a ")}")
}

test "one flat cap gets one cat flap, and serves the Cheshire Cat" {
  var game = Game.new(1)
  _ = game.say("next")
  expect game.say("one cat flap").contains("You can't just ASK him for it")
  reply = game.say("one flat cap")
  expect reply.contains(" one cat flap. ")
  expect reply.contains("\"The very thing!\" cried the Cheshire Cat")
}

fn without_articles(text: Str) -> List<Text> {
  phrases.spellings(text).filter(word => word is not "a" | "an" | "the" | "some" | "one")
}

table Front | text: Str {
  one       | "one"
  a_one     | "a one"
  the_one   | "the one"
}

// One player puts "one" before things, and the other never does.
test "a thing is the same with one as without, and once it has one, it's never named without" (
  seed: Int,
  lines: Lines,
  front: Front,
  is_every_time: Bool,
) {
  set_time_limit(120s)
  var plain = Game.new(seed), game = Game.new(seed)
  for at, line in lines {
    if line == :yes { continue }  // It has no words to put a "one" before.
    var text = plain.text_of(line)
    count = plain.shop.stock.size
    expected = plain.say(text)
    if plain.shop.stock.get(count) is some(:ware(_)) and (is_every_time or at % 2 == 0) {
      text = "{front.text} {text.trim_prefix("a ").trim_prefix("an ")}"
    }

    reply = game.say(text)
    expect without_articles(reply) == without_articles(expected)
    listing = game.say("shop")
    expect without_articles(listing) == without_articles(plain.say("shop"))
    if not is_every_time { continue }
    for delivery in plain.shop.stock {
      :ware(ware) = delivery else continue
      expect listing.contains("* one {ware.name},")
        or (front == :a_one and listing.contains("* a one {ware.name},"))
      expect not reply.lower_ascii().contains(ware.the())
    }
  }
}

// ## Customers

test "customer after customer can be served, and all that they wanted stays in the shop" {
  var game = Game.new(each(0..3)), wanted = List<Delivery>()
  for served in 1..=50 {
    _ = game.say("next")
    wish = game.counter.customer()?.wish else panic("nobody came")
    reply = game.say(wish.order.text())
    expect reply.contains("The very thing!")
    expect reply.contains("declared a tea party") == (served % 8 == 0)
    wanted.push(:ware(wish.ware))
  }

  expect game.counter.served == 50 and game.shop.stock == wanted
}

test "a polite order serves a customer, but not by asking outright" {
  var game = Game.new(1)
  game.call_in("the Bashful Duke")
  expect game.say("Can I please have a kissing hat?").contains("You can't just ASK him for it")
  expect game.say("Can I please have a hissing cat?").contains("The very thing!")
}

test "asking outright serves nobody, however it's spelled" {
  var game = Game.new(1)
  game.call_in("the Old Sailor")
  for line in ["scary whale", "the scary whale", "scary wail", "a skary whale", "scary whale of"] {
    expect not game.say(line).contains("The very thing!")
  }

  expect game.counter.served == 0
  expect game.say("my wary scale").contains("The very thing!")
}

test "asking outright serves nobody, even if a misspelling keeps the order from slipping" {
  var game = Game.new(1)
  game.call_in("the Polar Bear")
  reply = game.say("wel boiled icicle")
  expect reply.contains("said the Hatter, and stopped.") and not reply.contains("The very thing!")
}

test "the Polar Bear's second hint gives away more than his first" {
  var game = Game.new(1)
  game.call_in("the Polar Bear")
  expect game.say("hint").contains("well [b]oiled []icicle")
  expect game.say("hint").contains("'oiled'")
}

test "the Carpenter doesn't come back once he's been sent away" {
  var game = Game.new(1)
  game.call_in("the Carpenter")
  for _ in 0..20 {
    _ = game.say("next")
    expect game.counter.customer()?.who != "the Carpenter"
  }
}

// ## What the game won't propose, and the player may still order

// The order that the Dormouse suggests in this reply has to slip to a thing, with no listed word.
fn check_suggestion(reply: Str) {
  order = between(reply, "Try asking for ", ",")
  made = hatter.mishear(phrase(order), standard) else panic("{order} has no slip")
  expect Delivery.of(made.phrase) is :ware(_)
  expect not has_listed_word(order)
  expect not has_listed_word(made.phrase.text())
}

test "the Dormouse doesn't suggest shaggy balls, thumping jugs or a kissing muff" {
  (seed, line) = each((1, "tennis balls"), (526, "idea"), (6, "an ear muff"))
  var game = Game.new(seed)
  check_suggestion(game.say(line))
}

test "an order with a listed word is got right, and gets a suggestion without one" (seed: Int) {
  set_time_limit(120s)
  for line in ["tennis balls", "an ear muff"] + listed_words.map(word => "purple {word}") {
    var game = Game.new(seed)
    reply = game.say(line)
    expect reply.lower_ascii().contains("\"{line},\" said the hatter, and stopped.")
    check_suggestion(reply)
  }
}

test "the player may still order a listed word, or one that slips to it" {
  var game = Game.new(1)
  expect game.say("Jumping thugs").contains("[j]umping [th]ugs -> [th]umping [j]ugs")
  expect game.say("thumping jugs").contains("[th]umping [j]ugs -> [j]umping [th]ugs")
  expect game.shop.stock.map(delivery => delivery.text()) == ["thumping jugs", "jumping thugs"]
}

test "a bumpy jug still serves the Ringmaster" {
  var game = Game.new(1)
  game.call_in("the Ringmaster")
  expect game.counter.customer()?.wish.ware.a() == "a jumpy bug"
  expect game.say("bumpy jug").contains("The very thing!")
}

test "the Dormouse doesn't suggest an eight lie, or a blue tomb" {
  var game = Game.new(each(6, 270))
  reply = game.say("idea")
  expect not reply.contains("an eight lie") and not reply.contains("a blue tomb")
}

test "the player may still order a two knee" {
  var game = Game.new(1)
  expect game.say("a new tea").contains("a [n]ew [t]ea -> a [tw]o [kn]ee")
  expect game.shop.stock[0].text() == "a two knee"
}

// ## Saying yes

// A player who never says yes, but copies the suggestion from the screen.
type Copyist { game: Game, on_screen: Text? = none }

fn Copyist.saw(edit self, reply: Str) {
  if reply.contains("At once!") or reply.contains("and stopped.") { @on_screen = none }
  if reply.contains("run out of ideas") { @on_screen = none }
  if reply.contains("Try asking for") { @on_screen = between(reply, "Try asking for ", ",\"") }
}

fn Copyist.play(edit self, line: Line) -> Text {
  reply = if line == :yes {
    @game.say(@on_screen else return yes_but_a_what)
  } else {
    @game.play(line)
  }

  @saw(reply)
  reply
}

test "saying yes is the same as typing the suggestion, or as saying nothing if none stands" (
  seed: Int,
  lines: Lines,
) {
  set_time_limit(120s)
  var game = Game.new(seed), copyist = Copyist { game: Game.new(seed) }
  for line in ending_in_yeses(lines) {
    expect game.play(line) == copyist.play(line)
    expect shop_format.encode(game.saved()) == shop_format.encode(copyist.game.saved())
  }
}

test "no suggestion stands once the Dormouse has run out of ideas" {
  var game = Game.new(1)
  _ = game.say("idea")
  expect game.suggest(none).contains("run out of ideas")
  expect game.say("yes") == yes_but_a_what
}

test "a yes serves a customer whose wish the suggestion happens to get" {
  var game = Game.new(1)
  game.call_in("the Bashful Duke")
  expect game.suggest(phrase("hissing cat")).contains("Try asking for a hissing cat,")
  expect game.say("yes").contains("The very thing!")
}
