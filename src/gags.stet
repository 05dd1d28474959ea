// What a thing is found doing, which is its trick for as long as it's in the shop.
import ./phrases { Phrase }
import ./vocabulary { Kind, Word }

// The gags of the first two describing words make the picture. With none, a thing does what its
// kind does.
pub fn gag_for(phrase: Phrase, kind: Kind) -> Text {
  var gags = List<Text>()
  for at, word in phrase.words {
    if gags.size == 2 { break }
    gag = match phrase.slot(at) {
      :naming => none
      :either => word.gag
      :describing => word.gag else likeness_to(word)
    }

    if gag is some(text) { gags.push_unique(text) }
  }

  if gags.is_empty() { idle_gag(kind) } else { gags.join(", and ") }
}

// Says what a "bunny phone" owes to the bunny.
fn likeness_to(word: Word) -> Text? {
  thing = try word.thing
  name = word.spelling
  one = if thing.form == :singular { "{phrases.a_or_an(word)} {name}" } else { copy name }
  match thing.kind {
    :creature => "quite plainly half {name}"
    :person => "stamped PROPERTY OF THE {name.upper_ascii()}"
    :food | :stuff => "made entirely of {name}"
    :garment => "dressed up in {one}"
    :vehicle | :object => "shaped exactly like {one}"
    :plant => "sprouting {one}"
    :body => "very nearly all {name}"
    :place => "homesick for the {name}"
    :weather => "being followed about by {one}"
    :noise => "letting out {one} now and then"
    :notion => "going on and on about the {name}"
    :curio => none
  }
}

table idle_gag(kind: Kind) -> Str {
  :creature => "sniffing the hats"
  :person   => "wondering what the job paid"
  :food     => "attracting the Dormouse"
  :garment  => "two sizes too big for anybody"
  :vehicle  => "parked on the hatter's foot"
  :object   => "being used as a hat"
  :plant    => "taking root in a bowler"
  :body     => "looking for an owner"
  :place    => "somewhat larger than the shop"
  :stuff    => "getting into everything"
  :weather  => "hanging about under the ceiling"
  :noise    => "echoing among the hatboxes"
  :notion   => "pressing against the side of the jar"
  :curio    => "tied up in brown paper"
}
