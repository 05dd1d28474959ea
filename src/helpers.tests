import ./phrases { Phrase }
import ./wares { Delivery, Ware }
import ./word_lists

pub fn phrase(line: Str) -> Phrase { Phrase.read(phrases.spellings(line), word_lists.standard) }

pub fn ware(line: Str) -> Ware {
  :ware(made) = Delivery.of(phrase(line)) else panic("{line} can't be delivered")
  made
}
