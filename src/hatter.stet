// What the hatter makes of an order. It depends on nothing but the order, so a player can plan.
import ./phrases { Phrase, Slot }
import ./ranking { is_better }
import ./slips { Slip, moves_only_openings }
import ./sounds { Sound }
import ./vocabulary { Vocabulary, Word }

pub data Slipped { slip: Slip, phrase: Phrase }

// Returns the slip that he makes, or none if he has to get the order right.
pub fn mishear(order: Phrase, vocabulary: Vocabulary) -> Slipped? {
  claim (result is none) == every slip: Slip { not slip.is_real(order.sounds(), vocabulary.sounds) }
  claim if result is some(made) {
    made.slip.is_real(order.sounds(), vocabulary.sounds)
      and made.phrase.sounds() == made.slip.apply(order.sounds())
      and moves_only_openings(order.sounds(), made.phrase.sounds())
      and made.phrase.sounds() != order.sounds()
      and made.phrase.gaps == order.gaps
      and every word in made.phrase.words { vocabulary.words.has(word) }
  }

  // No other slip is deliverable where his isn't, or is as deliverable and more picturable.
  claim every other: Slip {
    if other.is_real(order.sounds(), vocabulary.sounds) and result is some(made) {
      not is_better(spell_out(other, order, vocabulary), made.phrase)
    }
  }

  // Of equal slips he takes the first, so his is better than any that comes before it.
  claim every other: Slip {
    if other.is_real(order.sounds(), vocabulary.sounds)
        and result is some(made)
        and slips.comes_before(other, made.slip) {
      is_better(made.phrase, spell_out(other, order, vocabulary))
    }
  }

  real_slips = slips.real_slips(order.sounds(), vocabulary.sounds)
  slip = try real_slips.max_by(slip => appeal(spell_out(slip, order, vocabulary)))
  Slipped { slip, phrase: spell_out(slip, order, vocabulary) }
}

fn appeal(phrase: Phrase) -> (Bool, Int) { (phrase.is_deliverable(), phrase.picturability()) }

// Turns the sounds that a real slip leaves into words.
fn spell_out(slip: Slip, order: Phrase, vocabulary: Vocabulary) -> Phrase {
  require slip.fits(order.words.size)
  claim result.sounds() == slip.apply(order.sounds()) and result.gaps == order.gaps
  claim every word in result.words { vocabulary.words.has(word) }

  sounds = slip.apply(order.sounds())
  words = List.filled_by(sounds.size, at => {
    said = order.words[at]
    if said.sound == sounds[at] and vocabulary.words.has(said) { return said }
    best_word(sounds[at], order.slot(at), vocabulary)
  })

  Phrase { words, gaps: order.gaps }
}

// Chooses between words that sound alike, so that he hears a "bare bear" and not a "bear bare".
fn best_word(sound: Sound, slot: Slot, vocabulary: Vocabulary) -> Word {
  claim result.sound == sound and vocabulary.words.has(result)
  claim every word in vocabulary.words {
    if word.sound == sound { slot.points(word) <= slot.points(result) }
  }

  homophones = vocabulary.homophones(sound)
  homophones.max_by(word => slot.points(word)) else panic("a real slip leaves only known sounds")
}
