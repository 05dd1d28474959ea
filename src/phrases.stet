// An order, or what a slip makes of one: how it's read and written, and whether it names a thing.
import unicode
import ./ranking
import ./sounds { Sound }
import ./vocabulary { Thing, Vocabulary, Word }

// These are the little words, which take no part in a slip.
const articles: List<Text> =
  "a an the some one my your his her our this that these those their its".words()
    .map(word => copy word)

const joiners: List<Text> =
  "of and or with in on at to for from under by".words().map(word => copy word)

// `gaps` has the little words that come before each word, and then those after the last.
pub data Phrase { words: List<Word>, gaps: List<List<Text>> } where gaps.size == words.size + 1

// Returns a line's words in lower case, without the punctuation around them.
pub fn spellings(line: Str) -> List<Text> {
  var spaced = ""
  lowered = unicode.lower(line).replace("’", "'")
  for letter in unicode.graphemes(lowered) {
    is_kept = letter == "'" or letter.chars.any(part => unicode.is_letter(part) or part.is_digit())
    spaced.add(if is_kept { letter } else { " " })
  }

  spaced.words().map(word => copy word.trim_chars("'")).filter(word => not word.is_empty())
}

pub fn Phrase.read(spellings: [Text], vocabulary: Vocabulary) -> Phrase {
  var words = List<Word>(), gaps = List<List<Text>>(), gap = List<Text>()
  for spelling in spellings {
    if articles.has(spelling) or joiners.has(spelling) {
      gap.push(spelling)
    } else {
      words.push(vocabulary.hear(spelling))
      gaps.push(replace(edit gap, []))
    }
  }

  gaps.push(gap)
  Phrase { words, gaps }
}

pub fn Phrase.sounds(self) -> List<Sound> { @words.map(word => word.sound) }

// The job that a word has in a phrase. In "big cat in a black and white hat", "cat" and "hat" are
// naming, "big" and "white" are describing, and "black" could be doing either. In "pail and wig",
// both words are naming.
pub type Slot = describing | naming | either

pub fn Phrase.slot(self, at: Size) -> Slot {
  require at < @words.size
  claim (result != :naming) == ranking.may_describe(@gaps, at)
  claim (result == :describing) == (at < @words.size - 1 and @gaps[at + 1].size == 0)

  if at == @words.size - 1 { return :naming }
  match @gaps[at + 1] {
    [] => :describing
    ["and"] | ["or"] if @slot(at + 1) != :naming => :either
    else => :naming
  }
}

// Returns how much a word adds to the picture in this slot, which is 0 if it makes no sense there.
pub fn Slot.points(self, word: Word) -> u8 {
  match self {
    :naming => naming_points(word)
    :describing => describing_points(word)
    :either => max(naming_points(word), describing_points(word))
  }
}

fn naming_points(word: Word) -> u8 { word.thing?.kind.vividness else 0 }

// One thing can describe another, as in "bunny phone", but less well than a word made for the job.
fn describing_points(word: Word) -> u8 {
  if word.gag is not none { return 5 }
  match word.thing {
    none => 0
    some(Thing { form: :plural, .. }) => 1
    some(thing) => thing.kind.vividness.ceil_div(2)
  }
}

fn Phrase.points(self) -> List<u8> {
  claim result.size == @words.size
  claim every at in 0..@words.size { result[at] == ranking.word_score(self, at) }

  List.filled_by(@words.size, at => @slot(at).points(@words[at]))
}

pub fn Phrase.picturability(self) -> Int {
  claim result == ranking.score(self)

  @points().sum(points => Int(points))
}

// True of "a lack of pies", and not of "shake a tower" or "pies of".
pub fn Phrase.is_deliverable(self) -> Bool {
  claim result == ranking.names_a_thing(self)

  @has_shape_of_thing() and @points().all(points => points > 0)
}

fn Phrase.has_shape_of_thing(self) -> Bool {
  last = @words.size
  last > 0
    and @gaps[0].all(word => articles.has(word))
    and @gaps[1..last].all(gap => gap.is_empty() or joiners.has(gap[0]))
    and @gaps[last].is_empty()
}

// Writes the phrase out, with each word as `show` gives it, and "a" or "an" to suit the new sounds.
pub fn Phrase.text_by(self, show: fn(Size, Word) -> Text) -> Text {
  var parts = List<Text>()
  for at, word in @words {
    parts.extend(@gaps[at])
    if ends_in_a_or_an(@gaps[at]) { parts[parts.size - 1] = @a_or_an(at) }
    parts.push(show(at, word))
  }

  parts.extend(@gaps[@words.size])
  parts.join(" ")
}

pub fn Phrase.text(self) -> Text { @text_by((_, word) => word.spelling) }

pub fn ends_in_a_or_an(gap: [Text]) -> Bool { gap.last() is some("a" | "an") }

// Before a word that he doesn't know, the player's choice is better than his guess at its sound.
pub fn Phrase.a_or_an(self, at: Size) -> Text {
  if @words[at].is_stranger() and @gaps[at] is [.., said] and said is "a" | "an" { return said }
  a_or_an(@words[at])
}

pub fn a_or_an(word: Word) -> Text {
  if word.sound.opening.is_empty() { "an" } else { "a" }
}
