// What the player means by a line.
import ./phrases

pub type Command = order(List<Text>) | shop | idea | yes | hint | next | help | quit

// Each form is a list of words.
const leading_manners: List<List<Text>> = forms(["hello|hi"])
  + forms(["can i|could i|may i", "have|get|order"])
  + forms(["|can you|could you|will you|would you", "give me|bring me|get me"])
  + forms(["i want|i need|i'd like|i would like", "|to have|to order"])
  + forms(["i'll have|i will have|order"])

const trailing_manners: List<List<Text>> = forms(["thanks|thank you"])

// Returns every way to say one choice from each part. Bars separate the choices, and a choice may
// be empty.
fn forms(parts: [Str]) -> List<List<Text>> {
  var said: List<List<Text>> = [[]]
  for part in parts {
    said = said.flat_map(start => part.split('|').map(choice => start + phrases.spellings(choice)))
  }

  said
}

pub fn Command.read(line: Str) -> Command {
  spellings = phrases.spellings(line)
  if spellings is ["hello" | "hi"] { return :help }

  meant = without_manners(spellings)
  match meant.join(" ")[..] {
    "shop" | "look" | "look around" | "inventory" => :shop
    "idea" | "ideas" | "an idea" => :idea
    "yes" | "okay" | "o k" => :yes
    said if said.replace("'", "") == "ok" => :yes  // An apostrophe doesn't part two words.
    "next" | "skip" | "customer" => :next
    "hint" | "a hint" => :hint
    "help" => :help
    "" if has_lone_question_mark(line) => :help
    "quit" | "exit" | "bye" | "goodbye" => :quit
    else => :order(meant)
  }
}

// Returns the words that typing this line would order.
pub fn words_ordered(line: Str) -> List<Text> { without_manners(phrases.spellings(line)) }

// True of "?, please", and not of "please?", where the mark is only punctuation.
fn has_lone_question_mark(line: Str) -> Bool {
  line.words().any(word => word.contains("?") and phrases.spellings(word).is_empty())
}

// Drops the words of "please may I have a hat" that aren't part of the order.
fn without_manners(spellings: [Text]) -> List<Text> {
  words = spellings.filter(word => word != "please")
  var left = words[..]

  // The longest form wins, or "I want to have a hat" would order "to have a hat".
  while leading_manners.filter(form => left.starts_with(form)).max_by(form => form.size)
      is some(form) {
    left = left[form.size..]
  }

  while trailing_manners.first_where(form => left.ends_with(form)) is some(form) {
    left = left[..left.size - form.size]
  }

  copy left
}

expect Command.read(" HELP! ") == :help
expect Command.read("?") == :help
expect Command.read("quit") == :quit
expect Command.read("quit smoking") == :order(["quit", "smoking"])
expect Command.read("Please may I have a cozy nook?") == :order(["a", "cozy", "nook"])
expect Command.read("I’d like mud, please") == :order(["mud"])
expect Command.read("please") == :order([])
