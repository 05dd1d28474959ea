// What the hatter hands over for a phrase.
import ./gags
import ./naming { Name }
import ./phrases { Phrase }
import ./ranking
import ./vocabulary { Form, Kind, Word }

// A phrase that names nothing he can deliver is written on a slip of paper.
pub type Delivery = ware(Ware) | note(Text)

pub data Ware {
  name: Text,      // "nosy cook", or "one eyed pirate"
  article: Text?,  // "a"
  noun: Text,      // "cook"
  kind: Kind,
  form: Form,
  gag: Text,  // "reading your letters"

  // Those of its name, apart from the little words. It's empty in whatever came from a kept shop,
  // so only `Wish.is_for` reads it.
  words: List<Word>,
}

pub fn Delivery.of(phrase: Phrase) -> Delivery {
  claim (result is :ware(_)) == ranking.names_a_thing(phrase)
  claim if result is :ware(ware) { ware.words == phrase.words }

  // "One" is never dropped from the front of a thing's name.
  claim if result is :ware(ware) and phrase.gaps[0].has("one") { ware.name.starts_with("one ") }

  // He can't tell how an unknown word begins, so it gets "a" or "an" only if the player said one.
  claim if result is :ware(ware)
      and ware.article is some("a" | "an")
      and phrase.words[0].is_stranger() {
    any little in phrase.gaps[0] { little is "a" | "an" }
  }

  // A word that names nothing is delivered only if there's a later one for it to describe, which
  // stands straight after another word.
  claim if result is :ware(_) {
    every at, word in phrase.words {
      word.thing is not none
        or any later in at + 1..phrase.words.size { phrase.gaps[later].size == 0 }
    }
  }

  if not phrase.is_deliverable() { return :note(phrase.text()) }

  name = Name.of(phrase)
  :ware(Ware {
    name: name.text,
    article: name.article,
    noun: name.noun,
    kind: name.thing.kind,
    form: name.thing.form,
    gag: gags.gag_for(phrase, name.thing.kind),
    words: phrase.words,
  })
}

pub fn Ware.a(self) -> Text {
  if @article is some(article) { "{article} {@name}" } else { copy @name }
}

pub fn Ware.the(self) -> Text { "the {@name}" }

pub fn Ware.was(self) -> Text {
  if @form == :plural { "were" } else { "was" }
}

pub fn Ware.is_alive(self) -> Bool { @kind is :creature | :person }

// A thing is the same with or without a "one" in front, so this leaves it out.
pub fn Ware.bare_name(self) -> Str {
  var left = @name[..]
  while left.strip_prefix("one ") is some(rest) { left = rest }
  left
}

// Two deliveries are the same just if their identities are equal. A thing goes by its bare name
// alone, since all else depends on how it was ordered, and on what the lists were when it came. A
// slip of paper goes by all of its words, and is never the same as a thing.
pub data Identity { is_ware: Bool, name: Str }

pub fn Ware.identity(self) -> Identity { Identity { is_ware: true, name: @bare_name() } }

pub fn Delivery.identity(self) -> Identity {
  match self {
    :ware(ware) => ware.identity()
    :note(text) => Identity { is_ware: false, name: text }
  }
}

// A kept shop doesn't save a ware's words, which are most of its size.
pub fn Delivery.without_words(self) -> Delivery {
  if self is :ware(ware) { :ware(Ware { ..ware, words: [] }) } else { self }
}

pub fn Delivery.text(self) -> Text {
  match self {
    :ware(ware) => ware.a()
    :note(text) => text
  }
}
