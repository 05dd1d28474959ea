// How a word sounds, in the two parts that matter to a spoonerism.

// Both parts are ARPAbet phones with spaces between them. The opening is every consonant before the
// first vowel, so "crow" is "K R" and "OW", and the opening of "owl" is empty.
pub data Sound { opening: Text, rest: Text }

// Splits a word in lower case into the letters of its opening and the letters after them.
pub fn split_spelling(spelling: Str) -> (Str, Str) {
  var size = 0
  for at, letter in spelling.bytes {
    next_is_vowel = spelling.get(at + 1) is some(next) and is_vowel(next)
    is_opening = match letter {
      'y' => at == 0 and next_is_vowel
      'u' => at > 0 and spelling[at - 1] is 'q' | 'g' and next_is_vowel
      else => letter is 'a'..='z' and not is_vowel(letter)
    }

    if not is_opening { break }
    size = at + 1
  }

  (spelling[..size], spelling[size..])
}

pub fn is_vowel(letter: u8) -> Bool { letter is 'a' | 'e' | 'i' | 'o' | 'u' }

// The first row that matches wins. Any other consonant is its own phone.
const spelled_phones: List<(Text, Text)> = [
  ("sch", "S K"),
  ("chr", "K R"),
  ("ch", "CH"),
  ("sh", "SH"),
  ("th", "TH"),
  ("ph", "F"),
  ("wh", "W"),
  ("wr", "R"),
  ("rh", "R"),
  ("kn", "N"),
  ("gn", "N"),
  ("gh", "G"),
  ("gu", "G"),
  ("ps", "S"),
  ("qu", "K W"),
  ("c", "K"),
  ("q", "K"),
  ("h", "HH"),
  ("j", "JH"),
  ("x", "Z"),
]

// Returns the opening that English usually gives to this spelling.
pub fn usual_opening(spelling: Str) -> Text {
  (letters, ending) = split_spelling(spelling)
  if letters is "c" | "sc" and ending.get(0) is some('e' | 'i' | 'y') { return "S" }

  var phones = List<Text>(), left = letters
  while not left.is_empty() {
    if spelled_phones.first_where(row => left.starts_with(row.0)) is some(row) {
      phones.push(row.1)
      left = left[row.0.size..]
    } else {
      phones.push(left[..1].upper_ascii())
      left = left[1..]
    }
  }

  phones.join(" ")
}

// Returns the sound of a regular plural, as in cats, dogs and horses.
pub fn Sound.plural(self) -> Sound {
  ending = match @rest.words().last() else "" {
    "S" | "Z" | "SH" | "ZH" | "CH" | "JH" => "IH Z"
    "P" | "T" | "K" | "F" | "TH" => "S"
    else => "Z"
  }

  Sound { opening: @opening, rest: "{@rest} {ending}" }
}

pub fn plural_spelling(spelling: Str) -> Text {
  if ["s", "x", "z", "ch", "sh"].any(ending => spelling.ends_with(ending)) { return "{spelling}es" }

  if spelling.strip_suffix("y") is some(stem)
      and stem.bytes.last() is some(last)
      and not is_vowel(last) {
    return "{stem}ies"
  }

  "{spelling}s"
}
