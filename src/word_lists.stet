// Reads the lists in words/, which are built into the program. Each list says how it's laid out.
// A mistake in one stops the build.
import ./sounds { Sound }
import ./vocabulary { Form, Kind, Thing, Vocabulary, Word }

const rhyme_files = embed "../words/rhymes/"
const things_file: [u8] = embed "../words/things.txt"
const qualities_file: [u8] = embed "../words/qualities.txt"

pub const standard = Vocabulary.new(read_words())

// Returns the lines that are neither blank nor comments.
pub fn entries(file: [u8]) -> List<Str> {
  text = file.utf8() else panic("a list isn't UTF-8")
  text.lines().filter(line => not line.is_blank() and not line.starts_with("#"))
}

// Splits "heading: body".
fn heading_and_body(entry: Str) -> (Str, Str) {
  (heading, some(body)) = entry.cut(':') else panic("no colon in: {entry}")
  (heading.trim(), body.trim())
}

fn read_words() -> List<Word> {
  var words = Map<Text, Word>()
  for (_, file) in rhyme_files {
    for line in entries(file) {
      for family in line.split(';') { add_family(edit words, family) }
    }
  }

  for line in entries(things_file) { add_things(edit words, line) }
  for line in entries(qualities_file) { add_qualities(edit words, line) }

  words.values()
}

fn add_family(edit words: Map<Text, Word>, family: Str) {
  (rest, members) = heading_and_body(family)
  for member in members.words() {
    (spelling, written_opening) = member.cut('=')
    if words.has(spelling) { panic("{spelling} has two pronunciations") }
    opening = written_opening?.replace(".", " ") else sounds.usual_opening(spelling)
    words[spelling] = Word { spelling, sound: Sound { opening, rest } }
  }
}

fn add_things(edit words: Map<Text, Word>, line: Str) {
  (heading, members) = heading_and_body(line)
  (kind_name, form_name) = heading.cut(' ')
  kind = Kind.from_name(kind_name) else panic("no such kind: {heading}")
  form: Form = match form_name {
    none | some("irregular") => :singular
    some(name) => Form.from_name(name) else panic("no such form: {heading}")
  }

  for spelling in members.words() {
    edit word = words.get(spelling) else panic("{spelling} has no pronunciation")
    if word.thing is not none { panic("{spelling} names two things") }
    word.thing = Thing { kind, form }
    if form_name is none { add_plural(edit words, word.spelling, word.sound, kind) }
  }
}

// A plural that the lists spell out keeps the meaning that they give it, as "shorts" and "does" do.
fn add_plural(edit words: Map<Text, Word>, singular: Str, sound: Sound, kind: Kind) {
  spelling = sounds.plural_spelling(singular)
  edit plural = words.get_or_insert(spelling, Word { spelling, sound: sound.plural() })
  if plural.thing is none and plural.sound == sound.plural() {
    plural.thing = Thing { kind, form: :plural }
  }
}

fn add_qualities(edit words: Map<Text, Word>, line: Str) {
  (members, gag) = heading_and_body(line)
  for spelling in members.words() {
    edit word = words.get(spelling) else panic("{spelling} has no pronunciation")
    if word.gag is not none { panic("{spelling} has two gags") }
    word.gag = gag
  }
}
