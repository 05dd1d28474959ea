// The jokes in which things that are already in the shop meet whatever has just arrived.
import ./narrator { Narrator, capitalized }
import ./shop { Shop }
import ./wares { Delivery, Ware }

// `asked` is what the player's own words named. The new delivery isn't in the shop yet. There's a
// joke whenever the shop has anything in it.
pub fn about(new: Delivery, asked: Delivery, shop: Shop, edit narrator: Narrator) -> Text? {
  claim (result is none) == shop.stock.is_empty()

  if shop.stock.is_empty() { return none }

  count = shop.count(new.identity())
  if count > 0 {
    return "That made {count + 1}. \"They're very popular,\" said the Hatter."
  }

  if shop.first(asked.identity()) is some(:ware(ware)) {
    return "{capitalized(ware.the())}, being in plain view the whole time, looked rather hurt."
  }

  older = shop.stock[narrator.rng.below(shop.stock.size)]
  joke = capitalized(match (older, new) {
    (:ware(ware), :ware(newer)) => meeting(ware, newer, edit narrator)
    (:ware(ware), :note(text)) | (:note(text), :ware(ware)) => reading(ware, text, edit narrator)
    (:note(text), :note(_)) =>
      "it went next to \"{text}\", and the two together were nearly a poem."
  })

  // Now and then, something else is still up to its old trick. A thing with the name of the slip
  // of paper in the joke wouldn't sound like something else, so this goes by the name alone.
  bystander = shop.stock[narrator.rng.below(shop.stock.size)]
  if bystander.identity().name != older.identity().name
      and bystander is :ware(ware)
      and narrator.rng.chance(0.5) {
    return "{joke} Meanwhile, {ware.the()} {ware.was()} still {ware.gag}."
  }

  joke
}

fn reading(ware: Ware, note: Str, edit narrator: Narrator) -> Text {
  slip = "the slip that said \"{note}\""
  if ware.is_alive() {
    narrator.vary("reading", [
      "{ware.the()} read {slip}, and had a go.",
      "{ware.the()} studied {slip}, and took it as a family motto.",
    ])
  } else {
    narrator.vary("labeling", [
      "{slip} fluttered onto {ware.the()}, and someone took it for the price.",
      "the Hatter decided that {slip} must be the instructions for {ware.the()}.",
    ])
  }
}

fn meeting(older: Ware, newer: Ware, edit narrator: Narrator) -> Text {
  // Something alive has the most to do. Failing that, the newer thing leads.
  (actor, other) = if older.is_alive() { (older, newer) } else { (newer, older) }
  if actor.is_alive() {
    narrator.vary("alive meets {other.kind}", antics(actor.the(), other))
  } else {
    narrator.vary("{actor.kind} meets a thing", mishaps(actor, other.the()))
  }
}

// What someone alive does with another ware.
fn antics(someone: Str, other: Ware) -> List<Text> {
  it = other.the()
  match other.kind {
    :creature => [
      "{someone} tried to take {it} for a walk, and got taken for one instead.",
      "{someone} and {it} dived for the same hat, and had to share it.",
      "{someone} taught {it} a trick, and regretted it at once.",
      "{someone} raced {it} around the counter, and the counter won.",
    ]
    :person => [
      "{someone} mistook {it} for a long-lost aunt.",
      "{someone} bowed to {it}, who bowed back, and there was a hollow bonk.",
      "{someone} tried to sell {it} a hat, and got a better price than the Hatter ever had.",
    ]
    :food => [
      "{someone} took a bite out of {it}, and blamed the Dormouse.",
      "{someone} tucked in a napkin, and edged a little closer to {it}.",
    ]
    :garment => [
      "{someone} tried on {it}, back to front, and started a fashion.",
      "{someone} got stuck halfway into {it}, and pretended to like it there.",
    ]
    :vehicle => [
      "{someone} took {it} for a spin, and came back through the other wall.",
      "{someone} climbed aboard {it}, and demanded to be taken to the seaside.",
    ]
    :object => [
      "{someone} balanced {it} on one ear, to scattered applause.",
      "{someone} fell deeply in love with {it}.",
      "{someone} sat on {it}, in the hope that something would hatch.",
    ]
    :plant => [
      "{someone} hid behind {it}, with everything showing.",
      "{someone} watered {it} with the Hatter's tea.",
    ]
    :body => [
      "{someone} borrowed {it}, and looked ten years younger.",
      "{someone} tickled {it}, and somebody three streets away laughed.",
    ]
    :place => [
      "{someone} moved into {it}, and put up a sign saying NO HATTERS.",
      "{someone} went on holiday to {it}, and sent you a postcard.",
    ]
    :stuff => [
      "{someone} stepped in {it}, and then in everything else.",
      "{someone} made a statue of you out of {it}. It was a good likeness.",
    ]
    :weather => ["{someone} took one look at {it}, and put up an umbrella."]
    :noise => ["{someone} heard {it}, and answered politely."]
    :notion => ["{someone} uncorked {it}, had a sniff, and had to lie down."]
    :curio => ["{someone} shook {it}, listened, and backed slowly away."]
  }
}

// What happens between two wares that aren't alive.
fn mishaps(actor: Ware, other: Str) -> List<Text> {
  it = actor.the()
  match actor.kind {
    :food => ["the Hatter served {it} on top of {other}, and called it a salad."]
    :garment => ["the Hatter dressed {other} in {it}, and said good morning."]
    :vehicle => ["the Hatter loaded {other} onto {it}, and charged half fare."]
    :plant => ["{it} began to grow all over {other}."]
    :body => ["the Hatter fitted {it} to {other}, and everyone wished that he hadn't."]
    :place => ["the Hatter put {other} in the middle of {it}, and sold tickets."]
    :stuff => ["the Hatter polished {other} with {it}, which did neither any good."]
    :weather => ["{it} settled over {other}, and the forecast was for more."]
    :noise => ["{it} set off {other}, and it took ages to calm things down."]
    :creature | :person | :object | :notion | :curio => [
      "the Hatter stacked {it} on {other}, added a feather, and priced the lot at ten and six.",
      "the Hatter introduced {it} to {other}. There was a long silence.",
      "the Hatter tripped over {it}, and landed in {other}.",
    ]
  }
}
