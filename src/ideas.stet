// Finds orders that are worth making. Few pairs of words have a slip, so a player needs leads.
import random { Rng }
import ./hatter { Slipped }
import ./phrases { Phrase }
import ./shop { Shop }
import ./slips { Slip }
import ./vocabulary { Word, numbers }
import ./wares { Delivery }
import ./word_lists { standard }

const qualities: List<Word> = standard.words.keys().filter(word => word.gag is not none)
const things: List<Word> = standard.words.keys().filter(word => word.thing is not none)

// The hatter knows these words and the player may use them, but the game never proposes one.
const off_limits: List<Text> = [
  "balls", "crack", "cracks", "hump", "humps", "jugs", "knob", "knobs", "muff", "muffs", "nuts",
]

pub spec fn is_clean(phrase: Phrase) -> Bool {
  every word in phrase.words { not off_limits.has(word.spelling) }
}

pub fn has_word_off_limits(phrase: Phrase) -> Bool {
  claim result == not is_clean(phrase)

  phrase.words.any(word => off_limits.has(word.spelling))
}

// True of "eight legs", and not of "an eight lie".
pub fn numbers_agree(phrase: Phrase) -> Bool {
  claim if result {
    every at, word in phrase.words {
      if numbers.has(word.spelling) {
        phrase.words.get(at + 1)?.thing?.form == :plural and phrase.gaps[at + 1].size == 0
      }
    }
  }

  for at, word in phrase.words {
    is_before_plural =
      phrase.slot(at) == :describing and phrase.words[at + 1].thing?.form == :plural
    if word.is_number() and not is_before_plural { return false }
  }

  true
}

// The order and what it slips to have no word that's off limits, and no number that's out of place.
pub spec fn is_fit_to_propose(order: Phrase) -> Bool {
  heard = hatter.mishear(order, standard)?.phrase else order
  is_clean(order) and is_clean(heard) and numbers_agree(order) and numbers_agree(heard)
}

// Why the game may not propose an order.
pub table Objection | text: Str {
  off_limits        | "has or slips to a word that's off limits"
  number            | "has or slips to a number that isn't before a plural"
}

// Every order that the game proposes is checked here: an idea, a customer's order, or either of
// them in a kept shop. `made` is its slip, which the caller has already worked out.
pub fn objection_to(order: Phrase, made: Slipped?) -> Objection? {
  proved require made == hatter.mishear(order, standard)
  claim (result is none) == is_fit_to_propose(order)

  heard = made?.phrase else order
  if has_word_off_limits(order) or has_word_off_limits(heard) { return :off_limits }
  if not (numbers_agree(order) and numbers_agree(heard)) { return :number }
  none
}

pub spec fn brings_new_ware(order: Phrase, shop: Shop) -> Bool {
  made = hatter.mishear(order, standard) else return false
  Delivery.of(made.phrase) is :ware(ware) and not shop.holds(ware)
}

// Returns an order of two words whose slip is a vivid thing that isn't in the shop yet. It's none
// only once the shop has all that are fit to propose.
pub fn any_order(shop: Shop, edit rng: Rng) -> Phrase? {
  claim if result is some(idea) { is_fit_to_propose(idea) and brings_new_ware(idea, shop) }

  search(qualities, things, shop, edit rng)
}

// The same, but keeping one of the last two words of an order that had no slip.
pub fn order_like(order: Phrase, shop: Shop, edit rng: Rng) -> Phrase? {
  claim if result is some(idea) { is_fit_to_propose(idea) and brings_new_ware(idea, shop) }

  for word in reverse order.words.last_items(2) {
    if word.is_stranger() { continue }
    if word.thing is not none and search(qualities, [word], shop, edit rng) is some(found) {
      return found
    }

    if word.gag is not none and search([word], things, shop, edit rng) is some(found) {
      return found
    }
  }

  none
}

fn search(firsts: [Word], seconds: [Word], shop: Shop, edit rng: Rng) -> Phrase? {
  claim if result is some(idea) { is_fit_to_propose(idea) and brings_new_ware(idea, shop) }

  first_start = rng.below(firsts.size)
  second_start = rng.below(seconds.size)
  for i in 0..firsts.size {
    first = firsts[(first_start + i) % firsts.size]
    for j in 0..seconds.size {
      second = seconds[(second_start + j) % seconds.size]
      if not Slip.trade(0, 1).sounds_real([first.sound, second.sound], standard.sounds) { continue }
      order = Phrase { words: [first, second], gaps: [[], [], []] }
      if is_worth_making(order, shop) { return order }
    }
  }

  none
}

fn is_worth_making(order: Phrase, shop: Shop) -> Bool {
  made = hatter.mishear(order, standard) else return false
  Delivery.of(made.phrase) is :ware(ware)
    and ware.kind.vividness >= 4
    and made.phrase.words[0].gag is not none
    and order.words[0].sound.rest != order.words[1].sound.rest  // Rhymes would only change places.
    and not shop.has(ware)
    and objection_to(order, made) is none
}
