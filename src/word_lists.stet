// Reads the lists in words/, which are built into the program. Each list says how it's laid out.
// A mistake in one stops the build.
import ./sounds { Sound }
import ./vocabulary { Vocabulary, Word }

const rhyme_files = embed "../words/rhymes/"

pub const standard = Vocabulary.new(read_words())

// Returns the lines that are neither blank nor comments.
fn entries(file: [u8]) -> List<Str> {
  text = file.utf8() else panic("a list isn't UTF-8")
  text.lines().filter(line => not line.is_blank() and not line.starts_with("#"))
}

// Splits "heading: body".
fn heading_and_body(entry: Str) -> (Str, Str) {
  (heading, some(body)) = entry.cut(':') else panic("no colon in: {entry}")
  (heading.trim(), body.trim())
}

fn read_words() -> List<Word> {
  var words = Map<Text, Word>()
  for (_, file) in rhyme_files {
    for line in entries(file) {
      for family in line.split(';') { add_family(edit words, family) }
    }
  }

  words.values()
}

fn add_family(edit words: Map<Text, Word>, family: Str) {
  (rest, members) = heading_and_body(family)
  for member in members.words() {
    (spelling, written_opening) = member.cut('=')
    if words.has(spelling) { panic("{spelling} has two pronunciations") }
    opening = written_opening?.replace(".", " ") else sounds.usual_opening(spelling)
    words[spelling] = Word { spelling, sound: Sound { opening, rest } }
  }
}
