// Reads words such as "K-OZY N-OOK".
fn said(text: Str) -> List<Sound> {
  text.words().map(word => {
    (opening, rest) = word.cut('-')
    Sound { opening, rest: rest else panic("each word has a dash") }
  })
}

fn found(order: Str, known: Str) -> List<Slip> {
  real_sounding_slips(said(order), Set.of(said(known)))
}

test "a trade swaps two openings, and leaves the words between them alone" {
  expect Slip.trade(0, 2).apply(said("K-OZY R-ED N-OOK")) == said("N-OZY R-ED K-OOK")
}

test "a hop passes openings along three words, in either direction" {
  expect Slip.hop_right(0).apply(said("A-X B-Y C-Z")) == said("C-X A-Y B-Z")
  expect Slip.hop_left(1).apply(said("Q-W A-X B-Y C-Z")) == said("Q-W B-X C-Y A-Z")
}

test "a word with no opening can take another's" {
  expect found("-I B-ALL", "B-I -ALL") == [Slip.trade(0, 1)]
}

test "every word of the result has to be known, even one that took no part" {
  expect found("K-OZY N-OOK", "N-OZY K-OOK") == [Slip.trade(0, 1)]
  expect found("K-OZY N-OOK", "N-OZY").is_empty()
  expect found("K-OZY R-ED N-OOK", "N-OZY K-OOK").is_empty()
}

test "trading equal openings isn't a slip" { expect found("B-IG B-AT", "B-IG B-AT").is_empty() }

test "a hop is found in either direction" {
  expect found("A-X B-Y C-Z", "C-X A-Y B-Z") == [Slip.hop_right(0)]
  expect found("A-X B-Y C-Z", "B-X C-Y A-Z") == [Slip.hop_left(0)]
}

test "the trades are found from left to right, and then the hops" {
  known = "A-X B-X C-X D-X"
  expect found("A-X B-X C-X D-X", known) == [
    Slip.trade(0, 1),
    :trade(0, 2),
    :trade(0, 3),
    :trade(1, 2),
    :trade(1, 3),
    :trade(2, 3),
    :hop_right(0),
    :hop_left(0),
    :hop_right(1),
    :hop_left(1),
  ]
}

test "fewer than two words have no slip" { expect found(each("", "K-AT"), "K-AT").is_empty() }
