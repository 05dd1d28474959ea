// Rules about `mishear` that are worded without `Slip`, whose methods its claims share with the
// code.
part of hatter

// With this opening the word sounds like one of his, and it's a new opening unless he knows the
// word.
pub spec fn can_take(word: Word, opening: Text, vocabulary: Vocabulary) -> Bool {
  vocabulary.sounds.has(Sound { ..word.sound, opening })
    and (vocabulary.words.has(word) or opening != word.sound.opening)
}

// Any two words may trade, however far apart they are.
pub proof fn no_trade_is_missed(order: Phrase, vocabulary: Vocabulary, first: Size, second: Size) {
  require first < second < order.words.size
  require order.words[first].sound.opening != order.words[second].sound.opening
  require every at, word in order.words {
    from = if at == first { second } else if at == second { first } else { at }
    can_take(word, order.words[from].sound.opening, vocabulary)
  }

  claim if mishear(order, vocabulary) returns made { made is not none }

  prove is_real(Slip.trade(first, second), order, vocabulary)
}

// Nor is a hop missed. Each of three words in a row takes the opening of the one `step` places on.
pub proof fn no_hop_is_missed(order: Phrase, vocabulary: Vocabulary, first: Size, step: Size) {
  require first + 2 < order.words.size, step is 1 | 2
  require order.words[first].sound.opening != order.words[first + step].sound.opening
  require every at, word in order.words {
    from = if first <= at <= first + 2 { first + (at - first + step) % 3 } else { at }
    can_take(word, order.words[from].sound.opening, vocabulary)
  }

  claim if mishear(order, vocabulary) returns made { made is not none }

  prove if step == 1 { is_real(Slip.hop_left(first), order, vocabulary) }

  prove if step == 2 { is_real(Slip.hop_right(first), order, vocabulary) }
}
