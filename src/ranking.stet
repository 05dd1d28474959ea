// How NOTES.md says that phrases rank, for claims to use. It's written apart from the code in
// phrases.stet and the table of kinds, and calls neither, so that a mistake there fails a proof.
import ./phrases { Phrase }
import ./vocabulary { Kind, Word }

// What he can deliver comes first, and then what's easier to picture.
pub spec fn is_better(phrase: Phrase, other: Phrase) -> Bool {
  if names_a_thing(phrase) == names_a_thing(other) {
    score(phrase) > score(other)
  } else {
    names_a_thing(phrase)
  }
}

// It's a thing with any describing words before it, or several such with a joiner between each two.
pub spec fn names_a_thing(phrase: Phrase) -> Bool {
  count = phrase.words.size
  count > 0
    and (every little in phrase.gaps[0] { is_article(little) })
    and (every at in 1..count { phrase.gaps[at].size == 0 or is_joiner(phrase.gaps[at][0]) })
    and phrase.gaps[count].size == 0
    and every at in 0..count { makes_sense(phrase, at) }
}

pub spec fn score(phrase: Phrase) -> Int {
  range_list(0, phrase.words.size).sum(at => word_score(phrase, at))
}

// A phrase can't be the better of two unless one of its words is.
pub proof fn word_by_word(phrase: Phrase, other: Phrase) {
  require phrase.gaps == other.gaps
  require every at in 0..phrase.words.size { word_score(phrase, at) <= word_score(other, at) }
  claim not is_better(phrase, other)
}

spec fn is_article(little: Str) -> Bool {
  little is "a" | "an" | "the" | "some" | "one" | "my" | "your" | "his" | "her" | "our" | "this"
    | "that" | "these" | "those" | "their" | "its"
}

spec fn is_joiner(little: Str) -> Bool {
  little is "of" | "and" | "or" | "with" | "in" | "on" | "at" | "to" | "for" | "from" | "under"
    | "by"
}

// A thing may stand anywhere, since one thing can describe another.
spec fn makes_sense(phrase: Phrase, at: Int) -> Bool {
  word = phrase.words.get(at) else return false
  word.thing is not none or (word.gag is not none and may_describe(phrase.gaps, at))
}

pub spec fn word_score(phrase: Phrase, at: Int) -> Int {
  word = phrase.words.get(at) else return 0
  max(
    if may_name(phrase, at) { naming_score(word) } else { 0 },
    if may_describe(phrase.gaps, at) { describing_score(word) } else { 0 },
  )
}

// A word may name a thing if it's the last, or if a little word follows it.
spec fn may_name(phrase: Phrase, at: Int) -> Bool {
  at == phrase.words.size - 1 or (phrase.gaps.get(at + 1) is some(gap) and gap.size > 0)
}

// It may describe one if another word follows straight after it. With a lone "and" or "or" between
// them, it may only if that word may too.
pub spec fn may_describe(gaps: [List<Text>], at: Int) -> Bool {
  decreases gaps.size - at

  if not (0 <= at < gaps.size - 2) { return false }
  gap = gaps[at + 1]
  gap.size == 0 or (gap.size == 1 and gap[0] is "and" | "or" and may_describe(gaps, at + 1))
}

spec fn naming_score(word: Word) -> Int {
  if word.thing is some(thing) { kind_score(thing.kind) } else { 0 }
}

spec fn describing_score(word: Word) -> Int {
  if word.gag is not none { return 5 }
  thing = word.thing else return 0
  if thing.form == :plural { 1 } else { (kind_score(thing.kind) + 1) / 2 }
}

spec fn kind_score(kind: Kind) -> Int {
  match kind {
    :creature => 7
    :person => 6
    :food | :garment | :vehicle => 5
    :object | :plant | :body => 4
    :place | :stuff | :weather => 3
    :noise => 2
    :notion | :curio => 1
  }
}
