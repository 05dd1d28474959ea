import ./helpers { irregular_plurals, phrase }

const vowels = "AA AE AH AO AW AY EH ER EY IH IY OW OY UH UW"
const consonants = "B CH D DH F G HH JH K L M N NG P R S SH T TH V W Y Z ZH"

fn word(spelling: Str) -> Word { standard.find(spelling) else panic("{spelling} is missing") }

test "each opening is all consonants, and each rest starts with a vowel" {
  is_vowel = Set.of(vowels.words().list())
  is_consonant = Set.of(consonants.words().list())
  wrong = standard.words.keys().filter(entry => {
    rest = entry.sound.rest.words().list()
    not (entry.sound.opening.words().all(phone => is_consonant.has(phone))
      and is_vowel.has(rest[0])
      and rest.all(phone => is_vowel.has(phone) or is_consonant.has(phone)))
  })

  expect wrong == []
}

test "words are known by their sound" {
  expect word("knight").sound == word("night").sound
  expect word("chef").sound == Sound { opening: "SH", rest: "EH F" }
  expect word("choir").sound == Sound { opening: "K W", rest: "AY ER" }
  expect word("hour").sound.opening == ""
  expect word("pear").sound.rest == word("chair").sound.rest
  expect word("pear").sound.rest != word("fear").sound.rest
}

// A few of these are harmless alone, but not in a phrase.
test "no slip can make a word that's unfit for a child" {
  unfit = "arse ass bastard bitch boob chink cock coon crap cunt damn dick dyke fag fuck hell hoe "
    + "hooter job piss porn prick pussy rape sex shit slave slut spook tit turd twat wank whore"
  ending = each("", "s", "es")
  expect unfit.words().filter(spelling => standard.find("{spelling}{ending}") is not none) == []
}

// A slip that made a little word would be read differently when the player typed it back.
test "every word is read as itself" {
  expect standard.words.keys().filter(entry => phrase(entry.spelling).words != [entry]) == []
}

test "longer words rhyme from their first vowel on" {
  expect word("icicle").sound.rest == word("bicycle").sound.rest
  expect word("leopard").sound.rest == word("shepherd").sound.rest
  expect word("cozy").sound.rest != word("posh").sound.rest
  expect word("unicorn").sound.opening == "Y"
}

test "things have a kind and a form" {
  expect word("cook").thing == Thing { kind: :person, form: :singular }
  expect word("mud").thing == Thing { kind: :stuff, form: :uncounted }
  expect word("mice").thing == Thing { kind: :creature, form: :plural }
  expect word("took").thing is none
}

test "everyday nouns such as doggy and roof name things, and so do their plurals" {
  (kind, pairs) = each(
    (Kind.creature, "doggy/doggies froggy/froggies"),
    (Kind.person, "choir/choirs crew/crews"),
    (Kind.object, "roof/roofs sphere/spheres splinter/splinters"),
    (Kind.object, "stripe/stripes tarp/tarps winch/winches"),
    (Kind.plant, "spruce/spruces"),
    (Kind.body, "molar/molars waist/waists"),
  )
  for pair in pairs.words() {
    expect pair.split('/').map(spelling => word(spelling).thing)
      == [Thing { kind, form: :singular }, Thing { kind, form: :plural }]
  }
}

test "only regular things get a regular plural, which can rhyme with any word" {
  expect word("bunnies").thing == Thing { kind: :creature, form: :plural }
  expect word("toes").sound.rest == word("nose").sound.rest
  expect word("rocks").sound.rest == word("fox").sound.rest
  expect standard.find(each("mouses", "muds", "mices")) is none
}

test "a word can describe a thing, name one, or do both" {
  expect word("nosy") is Word { gag: some("reading your letters"), thing: none, .. }
  expect word("cook").gag is none
  expect word("orange") is Word { gag: some(_), thing: some(_), .. }
}

test "a stranger gets the commonest sound for its spelling" {
  expect standard.hear("zave").sound == Sound { opening: "Z", rest: word("cave").sound.rest }
  expect standard.hear("zave").is_stranger()
  expect standard.hear("cat's") == word("cats")
  expect not standard.sounds.has(standard.hear(each("xylophone", "brr", "42", "é")).sound)
}

test "every opening is one that English has" {
  english =
    "|B|B L|B R|B Y|CH|D|DH|D R|D W|F|F L|F R|F Y|G|G L|G R|HH|HH Y|JH|K|K L|K R|K W|K Y|L|M|"
      + "M Y|N|P|P L|P R|P Y|R|S|S F|SH|SH R|S K|S K R|S K W|S L|S M|S N|S P|S P L|S P R|S T|S T R|S W|"
      + "T|TH|TH R|T R|T W|V|V Y|W|Y|Z"
  expect standard.words.keys().filter(entry => not english.split('|').has(entry.sound.opening))
    == []
}

test "he knows the openings that a spelling hides" {
  expect ["chord", "sugar", "thyme", "llama"].map(spelling => word(spelling).sound.opening)
    == ["K", "SH", "T", "L"]
}

test "an American says an herb" { expect phrase("an herb").text() == "an herb" }

test "a word that only looks like a plural isn't one" { expect word("does").thing is none }

test "an apostrophe never lets one word pass for another that sounds different" {
  for known in standard.words {
    for ending in ["ll", "d", "re", "ve", "m", "t", "s"] {
      stem = known.spelling.strip_suffix(ending) else continue
      heard = standard.hear("{stem}'{ending}")
      if ending == "s" and standard.find(stem)?.sound.plural() == known.sound {
        expect heard == known
      } else {
        expect heard.spelling == "{stem}'{ending}" and heard.is_stranger()
        expect ending == "s" or not standard.sounds.has(heard.sound)
      }
    }
  }
}

test "a word's brackets are empty just if it has no opening" {
  expect standard.words.keys()
      .filter(entry => {
        entry.bracketed().starts_with("[]") != entry.sound.opening.is_empty()
      })
      .map(entry => entry.spelling)
    == []
}

// He can't have the plural of "doe", since a spelling has one pronunciation.
const without_plural = "bass carp cod deer doe fish grouse moose sheep swine trout"

test "he knows the plural of everything that can be counted" {
  missing = standard.words.keys().filter(entry => {
    some(Thing { kind, form: :singular }) = entry.thing else return false
    if without_plural.words().has(entry.spelling) { return false }
    irregular =
      irregular_plurals.words().list().filter_map(pair => pair.strip_prefix("{entry.spelling}/"))
    plural = if irregular is [spelling] {
      copy spelling
    } else {
      sounds.plural_spelling(entry.spelling)
    }

    standard.find(plural)?.thing != Thing { kind, form: :plural }
  })

  expect missing.map(entry => entry.spelling) == []
}
