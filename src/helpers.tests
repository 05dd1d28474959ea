import ./phrases { Phrase }
import ./wares { Delivery, Ware }
import ./word_lists

pub fn phrase(line: Str) -> Phrase { Phrase.read(phrases.spellings(line), word_lists.standard) }

pub fn ware(line: Str) -> Ware {
  :ware(made) = Delivery.of(phrase(line)) else panic("{line} can't be delivered")
  made
}

// The words that are off limits to the game's own ideas, written out apart from the code's list.
pub const listed_words: List<Text> = [
  "balls", "crack", "cracks", "hump", "humps", "jugs", "knob", "knobs", "muff", "muffs", "nuts",
]

pub fn has_listed_word(text: Str) -> Bool {
  phrases.spellings(text).any(spelling => listed_words.has(spelling))
}

pub const yes_but_a_what = "\"Yes, but a WHAT?\" said the Hatter."

pub fn between(text: Str, before: Str, after: Str) -> Text {
  (_, some(rest)) = text.cut_text(before) else panic("no {before} in: {text}")
  copy rest.cut_text(after).0
}

pub const irregular_plurals = "calf/calves child/children dormouse/dormice elf/elves foot/feet "
  + "goose/geese hoof/hooves knife/knives leaf/leaves loaf/loaves louse/lice man/men mouse/mice "
  + "ox/oxen potato/potatoes quiz/quizzes scarf/scarves shelf/shelves snowman/snowmen "
  + "thief/thieves tomato/tomatoes tooth/teeth wife/wives wolf/wolves woman/women"
