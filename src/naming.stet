// What a thing is called: its name, its article, and whether it's one or several.
import ./phrases { Phrase }
import ./vocabulary { Form, Thing, Word }

pub data Name { article: Text?, text: Text, noun: Text, thing: Thing }

// Names the thing that a deliverable phrase is for.
pub fn Name.of(phrase: Phrase) -> Name {
  // The proof of the same rule on `Delivery.of` needs this.
  claim if phrase.gaps[0].has("one") { result.text.starts_with("one ") }

  front = Front.of(phrase)
  noun = main_noun(phrase)
  listed = noun.thing else panic("the main noun of a deliverable phrase names a thing")
  form = counted_form(phrase, front, noun) else listed.form
  Name {
    article: article_for(phrase, front, form),
    text: "one ".repeat(front.ones) + Phrase { ..phrase, gaps: [[]] + phrase.gaps[1..] }.text(),
    noun: noun.spelling,
    thing: Thing { ..listed, form },
  }
}

// What matters of the little words that a phrase starts with. Each "one" stays in the name, and the
// others give way to an article of his own choosing.
data Front {
  ones: Size,
  has_a: Bool,  // True of "an owl" and "a one eyed owl".
}

fn Front.of(phrase: Phrase) -> Front {
  articles = phrase.gaps[0].filter(little => little != "one")
  Front {
    ones: phrase.gaps[0].count(little => little == "one"),
    has_a: phrases.ends_in_a_or_an(articles),
  }
}

// Returns "cat" for "black and white cat in a hat".
fn main_noun(phrase: Phrase) -> Word {
  for at, word in phrase.words {
    slot = phrase.slot(at)
    if slot == :naming or (slot == :either and word.gag is none) { return word }
  }

  panic("a phrase's last word is naming")
}

// Where a noun's spelling can't say how many there are, the words around it may.
fn counted_form(phrase: Phrase, front: Front, noun: Word) -> Form? {
  // "A rhinoceros" only looks like a plural, but "a dozen tulips" really are several.
  if noun.is_stranger() and front.has_a and not phrase.words.any(takes_a) { return :singular }
  if is_own_plural(noun) and starts_as_several(phrase) { return :plural }
  none
}

// The lists have these as single things, which is how they score and how the game proposes them.
fn is_own_plural(word: Word) -> Bool {
  word.spelling is "bass" | "carp" | "cod" | "deer" | "fish" | "grouse" | "moose" | "sheep"
    | "swine" | "trout"
}

// True of "two fish", "a dozen fish" and "those sheep", and not of "a two headed sheep".
fn starts_as_several(phrase: Phrase) -> Bool {
  first = phrase.words[0]
  match phrase.gaps[0] {
    [] => first.is_number() and not takes_a(first)
    ["a"] | ["an"] => first.is_number() and takes_a(first)
    ["these", ..] | ["those", ..] => true
    else => false
  }
}

// These take "a", although what they count is plural.
fn takes_a(word: Word) -> Bool {
  word.spelling is "dozen" | "hundred" | "thousand" | "million"
}

fn article_for(phrase: Phrase, front: Front, form: Form) -> Text? {
  first = phrase.words[0]
  match form {
    :plural if not (front.has_a and takes_a(first)) => none
    _ if front.ones > 0 => if front.has_a { "a" } else { none }
    :uncounted => "some"
    _ if first.is_stranger() and not front.has_a => "the"
    else => phrase.a_or_an(0)
  }
}
