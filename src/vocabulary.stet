// The words that the hatter knows.
import ./sounds { Sound }

pub data Word { spelling: Text, sound: Sound }

pub type Vocabulary {
  pub readonly words: List<Word>,
  pub readonly sounds: Set<Sound>,
  by_spelling: Map<Text, Word>,
}
  claim every sound: Sound { @sounds.has(sound) == @words.any(word => word.sound == sound) }

pub fn Vocabulary.new(take words: List<Word>) -> Vocabulary {
  sounds = Set.of(words.map(word => word.sound))
  by_spelling = Map.of(words, word => (word.spelling, word))
  Vocabulary { words, sounds, by_spelling }
}

pub fn Vocabulary.find(self, spelling: Str) -> Word? { @by_spelling.get(spelling) }
