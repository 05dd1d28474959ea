// The words that the hatter knows.
import ./sounds { Sound }

// `vividness` says how easy a thing of this kind is to picture.
pub table Kind | vividness: u8 {
  creature     | 7
  person       | 6
  food         | 5
  garment      | 5
  vehicle      | 5
  object       | 4
  plant        | 4
  body         | 4
  place        | 3
  stuff        | 3
  weather      | 3
  noise        | 2
  notion       | 1
  curio        | 1  // Whatever a word that he doesn't know might name.
}

pub type Form = singular | plural | uncounted
pub data Thing { kind: Kind, form: Form }

pub data Word {
  spelling: Text,
  sound: Sound,
  thing: Thing? = none,  // What it names, if that can be delivered.
  gag: Text? = none,     // If it describes things, what a thing so described is found doing.
}

pub type Vocabulary {
  pub readonly words: Set<Word>,
  pub readonly sounds: Set<Sound>,
  by_spelling: Map<Text, Word>,
  by_sound: Map<Sound, List<Word>>,
}
  claim every word: Word, sound: Sound {
    (@by_sound.get(sound) else []).has(word) == (@words.has(word) and word.sound == sound)
  }
  claim every sound: Sound {
    @sounds.has(sound) == any word in @words { word.sound == sound }
  }

pub fn Vocabulary.new(words: [Word]) -> Vocabulary {
  sounds = Set.of(words.map(word => word.sound))
  by_spelling = Map.of(words, word => (word.spelling, word))
  by_sound = words.group_by(word => word.sound)
  Vocabulary { words: Set.of(words), sounds, by_spelling, by_sound }
}

pub fn Vocabulary.find(self, spelling: Str) -> Word? { @by_spelling.get(spelling) }

// Returns every word that sounds like this, such as "knight" and "night".
pub fn Vocabulary.homophones(self, sound: Sound) -> List<Word> {
  claim every word: Word {
    result.has(word) == (@words.has(word) and word.sound == sound)
  }

  @by_sound.get(sound) else []
}

// Returns the word that he knows by this spelling, or else a stranger, whose sound is a guess.
pub fn Vocabulary.hear(self, spelling: Str) -> Word {
  if @find(spelling) is some(word) { return word }

  // "Cat's" sounds like "cats", but "doe's" doesn't sound like "does".
  plain = as_said(spelling)
  if @find(plain) is some(word)
      and @find(spelling.trim_suffix("'s"))?.sound.plural() == word.sound {
    return word
  }

  // No known word has the rest "?".
  rest = @likely_rhyme(spelling)?.sound.rest else "?"
  is_plural = plain.ends_with("s") and not plain.ends_with("ss") and not plain.ends_with("us")
  Word {
    spelling,
    sound: Sound { opening: sounds.usual_opening(plain), rest },
    thing: Thing { kind: :curio, form: if is_plural { :plural } else { :singular } },
  }
}

// Drops the apostrophe of "cat's". Any other one stays, since "we'll" isn't said as "well" is.
fn as_said(spelling: Str) -> Text {
  if spelling.strip_suffix("'s") is some(owner) { "{owner}s" } else { copy spelling }
}

// Returns a known word that's spelled the same after its opening. Where such words differ in sound,
// as "cave" and "have" do, it's one with the commonest sound.
pub fn Vocabulary.likely_rhyme(self, spelling: Str) -> Word? {
  plain = as_said(spelling)
  (_, ending) = sounds.split_spelling(plain)
  lookalikes = @words.filter(word => sounds.split_spelling(word.spelling).1 == ending).keys()
  lookalikes.max_by(word => lookalikes.count(other => other.sound.rest == word.sound.rest))
}

// The game proposes these only before a plural, and they make several of a fish or a sheep.
pub const numbers: List<Text> = [
  "two", "three", "four", "five", "six", "seven", "eight", "nine", "ten", "dozen", "many",
]

pub fn Word.is_number(self) -> Bool { numbers.has(@spelling) }

pub fn Word.is_stranger(self) -> Bool { @thing?.kind == :curio }

// Returns "[cr]ow" for "crow". The h of "hour" isn't an opening, since it isn't heard, and
// "ewe" has one that isn't written, so it's "[(y)]ewe".
pub fn Word.bracketed(self) -> Text {
  if @sound.opening.is_empty() { return "[]{@spelling}" }
  (opening, ending) = sounds.split_spelling(@spelling)
  if opening.is_empty() { return "[({@sound.opening.lower_ascii()})]{ending}" }
  "[{opening}]{ending}"
}
