// Every form of manners that can start a line, written out apart from the code's own list.
const starts: List<Text> = [
  "hello",
  "hi",
  "can I have",
  "can I get",
  "can I order",
  "could I have",
  "could I get",
  "could I order",
  "may I have",
  "may I get",
  "may I order",
  "give me",
  "can you give me",
  "could you give me",
  "will you give me",
  "would you give me",
  "bring me",
  "can you bring me",
  "could you bring me",
  "will you bring me",
  "would you bring me",
  "get me",
  "can you get me",
  "could you get me",
  "will you get me",
  "would you get me",
  "I want",
  "I want to have",
  "I want to order",
  "I need",
  "I need to have",
  "I need to order",
  "I'd like",
  "I'd like to have",
  "I'd like to order",
  "I would like",
  "I would like to have",
  "I would like to order",
  "I'll have",
  "I will have",
  "order",
]

type Start = Size where it < starts.size

table End   | text: Str {
  thanks    | "thanks"
  thank_you | "thank you"
}

// All but the first two have part of a form, or a whole one where it doesn't count.
table Order       | text: Str {
  nothing         | ""
  plain           | "a cozy nook"
  can             | "can of worms"
  get             | "get well card"
  can_i           | "can i keep"
  would_you       | "would you rather"
  like            | "i like mice"
  starts_with_end | "thank you card"
  ends_with_start | "law and order"
  ends_with_you   | "a hat for you"
  ends_with_thank | "a hat to thank"
  both_in_middle  | "a give me thanks badge"
  longer_words    | "orders of pleased hippos"
}

fn Order.command(self) -> Command { :order(@text.words().map(word => copy word)) }

test "each form of manners is dropped whole, and takes nothing else with it" {
  start = starts[each(0..starts.size)]
  for order in Order.all {
    expect Command.read("{start}, {order.text}, please") == order.command()
  }
}

fn with_manners(text: Str, before: [Start], after: [End], pleases: [Size]) -> Text {
  parts = before.map(start => starts[start]) + [text] + after.map(end => copy end.text)
  var words = parts.join(" ").words().map(word => copy word)
  for at in pleases { words.insert(at % (words.size + 1), "PLEASE!") }
  words.join(" ")
}

test "an order is the same with any manners as without them" (
  order: Order,
  before: List<Start>,
  after: List<End>,
  pleases: List<Size>,
) {
  line = with_manners(order.text, before, after, pleases)
  expect Command.read(line) == if line is "hello" | "hi" { :help } else { order.command() }
}

// Every name of every command, apart from "hello" and "hi", which are manners themselves.
const names: List<(Text, Command)> = [
  ("shop", :shop),
  ("look", :shop),
  ("look around", :shop),
  ("inventory", :shop),
  ("idea", :idea),
  ("ideas", :idea),
  ("an idea", :idea),
  ("yes", :yes),
  ("ok", :yes),
  ("okay", :yes),
  ("o k", :yes),
  ("hint", :hint),
  ("a hint", :hint),
  ("next", :next),
  ("skip", :next),
  ("customer", :next),
  ("help", :help),
  ("?", :help),
  ("quit", :quit),
  ("exit", :quit),
  ("bye", :quit),
  ("goodbye", :quit),
]

test "a command is the same with any manners as without them" (
  before: List<Start>,
  after: List<End>,
  pleases: List<Size>,
) {
  for (name, command) in names {
    expect Command.read(name) == command
    expect Command.read(with_manners(name, before, after, pleases)) == command
  }
}

test "a question mark that ends a line of manners isn't a call for help" {
  expect Command.read(each("Please?", "Can I have?", "Hello, please?")) == :order([])
}

const marks = ` !"#$%&'()*+,-./:;<=>?@[\]^_{|}~’“”…–—·`

test "o k is a yes, whatever marks come before, between and after its letters" {
  for first in marks.chars {
    for second in marks.chars {
      for line in ["o{first}k{second}", "{first}O{second}K", "O{first}{second}k"] {
        expect Command.read(line) == :yes
      }
    }
  }
}

test "a yes with any other words is an order" {
  line = each("yes sir", "yes yes", "ok then", "a yes", "okay hat", "o k corral", "o", "k")
  expect Command.read(line) == :order(line.words().map(word => copy word))
}
