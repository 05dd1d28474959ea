// The ways that opening sounds can move among words. Spelling and meaning play no part here.
import ./sounds { Sound }

// The numbers are positions in a phrase.
pub type Slip =
  | trade(Size, Size)  // Two words trade openings.
  | hop_right(Size)    // From here, three in a row pass theirs on, and the last goes to the first.
  | hop_left(Size)     // The same, the other way around.

pub fn Slip.fits(self, word_count: Size) -> Bool {
  match self {
    :trade(first, second) => first < second < word_count
    :hop_right(first) | :hop_left(first) => first + 2 < word_count
  }
}

// Returns the position of the word whose opening lands on the word at `at`.
fn Slip.source(self, at: Size) -> Int {
  match self {
    :trade(first, second) if at == first => second
    :trade(first, second) if at == second => first
    :hop_right(first) if first <= at <= first + 2 => if at == first { at + 2 } else { at - 1 }
    :hop_left(first) if first <= at <= first + 2 => if at == first + 2 { first } else { at + 1 }
    else => at
  }
}

pub fn Slip.sound_at(self, sounds: [Sound], at: Size) -> Sound {
  require @fits(sounds.size), at < sounds.size

  Sound { opening: sounds[@source(at)].opening, rest: sounds[at].rest }
}

// Says that `after` differs from `before` only in which word has which opening.
pub spec fn moves_only_openings(before: [Sound], after: [Sound]) -> Bool {
  after.size == before.size
    and (every at in 0..before.size { after[at].rest == before[at].rest })
    and is_permutation(after.map(sound => sound.opening), before.map(sound => sound.opening))
}

pub fn Slip.apply(self, sounds: [Sound]) -> List<Sound> {
  require @fits(sounds.size)
  claim moves_only_openings(sounds, result)
  claim every at in 0..sounds.size { result[at] == @sound_at(sounds, at) }

  var openings = sounds.map(sound => sound.opening)
  match self {
    :trade(first, second) => openings.swap(first, second)
    :hop_right(first) => {
      openings.swap(first, first + 1)
      openings.swap(first, first + 2)
    }
    :hop_left(first) => {
      openings.swap(first, first + 2)
      openings.swap(first, first + 1)
    }
  }

  List.filled_by(sounds.size, at => Sound { opening: openings[at], rest: sounds[at].rest })
}

// A slip sounds real if it changes the phrase, and leaves only known sounds. `hatter.is_real` asks
// for that and more.
pub fn Slip.sounds_real(self, sounds: [Sound], known: Set<Sound>) -> Bool {
  claim result
    == (@fits(sounds.size)
      and @apply(sounds) != sounds
      and every sound in @apply(sounds) { known.has(sound) })

  if not @fits(sounds.size) { return false }

  // Looking at one word rules out most slips, without going through the whole phrase.
  first = match self {
    :trade(at, _) | :hop_right(at) | :hop_left(at) => at
  }

  if not known.has(@sound_at(sounds, first)) { return false }

  slipped = @apply(sounds)
  slipped != sounds and slipped.all(sound => known.has(sound))
}

pub spec fn Slip.reversed(self) -> Slip {
  match self {
    :trade(_, _) => self
    :hop_right(first) => :hop_left(first)
    :hop_left(first) => :hop_right(first)
  }
}

// If a phrase of known words slips, then so does the result.
pub proof fn can_be_undone(slip: Slip, sounds: [Sound], known: Set<Sound>) {
  require slip.sounds_real(sounds, known)
  require every sound in sounds { known.has(sound) }
  claim slip.reversed().sounds_real(slip.apply(sounds), known)

  prove slip.reversed().apply(slip.apply(sounds)) == sounds
}

// The order that settles a tie: the trades from left to right, and then the hops.
pub spec fn comes_before(slip: Slip, other: Slip) -> Bool {
  match (slip, other) {
    (:trade(a, b), :trade(c, d)) => a < c or (a == c and b < d)
    (:trade(_, _), _) => true
    (_, :trade(_, _)) => false
    (:hop_right(a), :hop_left(b)) => a <= b
    (:hop_right(a) | :hop_left(a), :hop_right(b) | :hop_left(b)) => a < b
  }
}

pub spec fn is_in_order(slips: [Slip]) -> Bool {
  every i in 0..slips.size {
    every j in i + 1..slips.size { comes_before(slips[i], slips[j]) }
  }
}

fn possible_slips(word_count: Size) -> List<Slip> {
  claim is_in_order(result)
  claim every slip: Slip {
    if slip.fits(word_count) { result.has(slip) }
  }

  var slips = List<Slip>()
  for first in 0..word_count {
    invariant every a: Size, b: Size {
      if a < first and a < b < word_count { slips.has(:trade(a, b)) }
    }

    for second in first + 1..word_count {
      invariant every slip in slips { comes_before(slip, :trade(first, second)) }

      slips.push(:trade(first, second))
    }
  }

  var hops = List<Slip>()
  for last in 2..word_count {
    invariant every at: Size {
      if at + 2 < last { hops.has(:hop_right(at)) and hops.has(:hop_left(at)) }
    }

    invariant every hop in hops { hop is :hop_right(at) | :hop_left(at) and at + 2 < last }

    hops.push(:hop_right(last - 2))
    hops.push(:hop_left(last - 2))
  }

  slips + hops
}

pub fn real_sounding_slips(sounds: [Sound], known: Set<Sound>) -> List<Slip> {
  claim every slip: Slip { result.has(slip) == slip.sounds_real(sounds, known) }
  claim is_in_order(result)

  // A slip changes three words at most. This spares an order of unknown words the search.
  unknown = List.filled_by(sounds.size, at => at).filter(at => not known.has(sounds[at]))
  if unknown is [a, b, c, d, ..] {
    prove a < b < c < d

    return []
  }

  possible_slips(sounds.size).filter(slip => slip.sounds_real(sounds, known))
}
