// Rules about `mishear` that are worded without `Slip`, whose methods its claims share with the
// code.
part of hatter

// Any two words may trade, however far apart they are.
pub proof fn no_trade_is_missed(order: Phrase, vocabulary: Vocabulary, first: Size, second: Size) {
  require first < second < order.words.size
  require order.words[first].sound.opening != order.words[second].sound.opening
  require every at, word in order.words {
    from = if at == first { second } else if at == second { first } else { at }
    vocabulary.sounds.has(Sound { ..word.sound, opening: order.words[from].sound.opening })
  }

  claim if mishear(order, vocabulary) returns made { made is not none }

  prove Slip.trade(first, second).is_real(order.sounds(), vocabulary.sounds)
}

// Nor is a hop missed. Each of three words in a row takes the opening of the one `step` places on.
pub proof fn no_hop_is_missed(order: Phrase, vocabulary: Vocabulary, first: Size, step: Size) {
  require first + 2 < order.words.size, step is 1 | 2
  require order.words[first].sound.opening != order.words[first + step].sound.opening
  require every at, word in order.words {
    from = if first <= at <= first + 2 { first + (at - first + step) % 3 } else { at }
    vocabulary.sounds.has(Sound { ..word.sound, opening: order.words[from].sound.opening })
  }

  claim if mishear(order, vocabulary) returns made { made is not none }

  prove if step == 1 {
    Slip.hop_left(first).is_real(order.sounds(), vocabulary.sounds)
  }

  prove if step == 2 {
    Slip.hop_right(first).is_real(order.sounds(), vocabulary.sounds)
  }
}
