// What the hatter makes of an order. It depends on nothing but the order, so a player can plan.
part proofs/hatter

import ./phrases { Phrase, Slot }
import ./ranking { is_better, word_score }
import ./slips { Slip, moves_only_openings }
import ./sounds { Sound }
import ./vocabulary { Vocabulary, Word }

pub data Slipped { slip: Slip, phrase: Phrase }

// Returns the slip that he makes, or none if he has to get the order right.
pub fn mishear(order: Phrase, vocabulary: Vocabulary) -> Slipped? {
  claim (result is none) == every slip: Slip { not is_real(slip, order, vocabulary) }
  claim if result is some(made) {
    is_real(made.slip, order, vocabulary)
      and is_spelling(made.phrase, made.slip.apply(order.sounds()), order, vocabulary)
      and moves_only_openings(order.sounds(), made.phrase.sounds())
      and made.phrase.sounds() != order.sounds()
      and made.phrase.gaps == order.gaps
      and every word in made.phrase.words { vocabulary.words.has(word) }
  }

  // A word that keeps its opening is still the player's own, however he guessed at its sound.
  claim if result is some(made) {
    every at, said in order.words {
      if made.phrase.words[at].sound.opening == said.sound.opening { made.phrase.words[at] == said }
    }
  }

  // No other slip is deliverable where his isn't, or is as deliverable and more picturable.
  claim every other: Slip {
    if is_real(other, order, vocabulary) and result is some(made) {
      not is_better(spell_out(other, order, vocabulary), made.phrase)
    }
  }

  // Nor is any other spelling, of his slip or of another.
  claim every other: Slip, rival: Phrase {
    if is_real(other, order, vocabulary)
        and is_spelling(rival, other.apply(order.sounds()), order, vocabulary)
        and result is some(made) {
      not is_better(rival, made.phrase)
    }
  }

  // Of equal slips he takes the first, so his is better than any that comes before it.
  claim every other: Slip {
    if is_real(other, order, vocabulary)
        and result is some(made)
        and slips.comes_before(other, made.slip) {
      is_better(made.phrase, spell_out(other, order, vocabulary))
    }
  }

  slip =
    try real_slips(order, vocabulary).max_by(slip => appeal(spell_out(slip, order, vocabulary)))
  Slipped { slip, phrase: spell_out(slip, order, vocabulary) }
}

// A real slip has to give a different opening to every word that he doesn't know. Such a word comes
// out as one of his, so if it kept its opening, it would change without having slipped.
pub spec fn is_real(slip: Slip, order: Phrase, vocabulary: Vocabulary) -> Bool {
  slip.sounds_real(order.sounds(), vocabulary.sounds) and every at, said in order.words {
    vocabulary.words.has(said) or slip.apply(order.sounds())[at].opening != said.sound.opening
  }
}

fn real_slips(order: Phrase, vocabulary: Vocabulary) -> List<Slip> {
  claim every slip: Slip { result.has(slip) == is_real(slip, order, vocabulary) }
  claim slips.is_in_order(result)

  sounds = order.sounds()
  unknown =
    List.filled_by(sounds.size, at => at).filter(at => not vocabulary.words.has(order.words[at]))
  slips.real_sounding_slips(sounds, vocabulary.sounds)
    .filter(slip => unknown.all(at => slip.sound_at(sounds, at).opening != sounds[at].opening))
}

// Says that `phrase` is one way to write these sounds in his words, in place of the order's. A word
// that he knows keeps the player's spelling if its sound is unchanged.
pub spec fn is_spelling(
  phrase: Phrase,
  sounds: [Sound],
  order: Phrase,
  vocabulary: Vocabulary,
) -> Bool {
  phrase.gaps == order.gaps
    and phrase.words.size == sounds.size
    and every at, word in phrase.words {
      said = order.words[at]
      word.sound == sounds[at]
        and vocabulary.words.has(word)
        and (if said.sound == word.sound and vocabulary.words.has(said) { word == said })
    }
}

fn appeal(phrase: Phrase) -> (Bool, Int) { (phrase.is_deliverable(), phrase.picturability()) }

// Turns the sounds that a real slip leaves into words.
fn spell_out(slip: Slip, order: Phrase, vocabulary: Vocabulary) -> Phrase {
  require slip.fits(order.words.size)
  claim result.sounds() == slip.apply(order.sounds()) and result.gaps == order.gaps
  claim every word in result.words { vocabulary.words.has(word) }
  claim is_spelling(result, slip.apply(order.sounds()), order, vocabulary)
  claim every rival: Phrase {
    if is_spelling(rival, slip.apply(order.sounds()), order, vocabulary) {
      not is_better(rival, result)
    }
  }

  sounds = slip.apply(order.sounds())
  words = List.filled_by(sounds.size, at => {
    said = order.words[at]
    if said.sound == sounds[at] and vocabulary.words.has(said) { return said }
    best_word(sounds[at], order.slot(at), vocabulary)
  })

  spelled = Phrase { words, gaps: order.gaps }
  prove every rival: Phrase {
    if is_spelling(rival, sounds, order, vocabulary) { not is_better(rival, spelled) }
  } by {
    prove every at in 0..sounds.size {
      order.slot(at).points(rival.words[at]) <= order.slot(at).points(spelled.words[at])
    }

    // A word's points for its slot are its score in the ranking.
    prove every at in 0..sounds.size { word_score(rival, at) <= word_score(spelled, at) }

    // Each word is the best for its slot, so the whole is the best too.
    ranking.word_by_word(rival, spelled)
  }

  spelled
}

// Chooses between words that sound alike, so that he hears a "bare bear" and not a "bear bare".
fn best_word(sound: Sound, slot: Slot, vocabulary: Vocabulary) -> Word {
  claim result.sound == sound and vocabulary.words.has(result)
  claim every word in vocabulary.words {
    if word.sound == sound { slot.points(word) <= slot.points(result) }
  }

  homophones = vocabulary.homophones(sound)
  homophones.max_by(word => slot.points(word)) else panic("a real slip leaves only known sounds")
}
