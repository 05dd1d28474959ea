// What the player means by a line.
import ./phrases

pub type Command = order(List<Text>) | shop | idea | hint | next | help | quit

const requests: List<Text> = [
  "please", "can i have", "could i have", "may i have", "i would like", "i'd like", "i want",
  "i need", "give me", "bring me", "get me", "order",
]

pub fn Command.read(line: Str) -> Command {
  spellings = phrases.spellings(line)
  match spellings.join(" ")[..] {
    "shop" | "look" | "look around" | "inventory" => :shop
    "idea" | "ideas" => :idea
    "next" | "skip" | "customer" => :next
    "hint" => :hint
    "help" | "hello" | "hi" => :help
    "" if line.contains("?") => :help
    "quit" | "exit" | "bye" | "goodbye" => :quit
    else => :order(without_manners(spellings))
  }
}

// Drops the words of "please may I have a hat" that aren't part of the order.
fn without_manners(spellings: [Text]) -> List<Text> {
  var left = if spellings.last() is some("please") {
    spellings[..spellings.size - 1]
  } else {
    spellings
  }

  for request in requests {
    words = phrases.spellings(request)
    if left.first_items(words.size) == words { left = left[words.size..] }
  }

  copy left
}

expect Command.read(" HELP! ") == :help
expect Command.read("?") == :help
expect Command.read("quit") == :quit
expect Command.read("quit smoking") == :order(["quit", "smoking"])
expect Command.read("Please may I have a cozy nook?") == :order(["a", "cozy", "nook"])
expect Command.read("I’d like mud, please") == :order(["mud"])
expect Command.read("please") == :order([])
