// The tea party that rewards a round of customers, with a part for much of what's in the shop.
import random { Rng }
import ./narrator { capitalized }
import ./shop { Shop }
import ./wares { Ware }

pub fn tell(shop: Shop, edit rng: Rng) -> List<Text> {
  var guests = shop.different_wares()
  rng.shuffle(edit guests)
  scenes = [
    cast(edit guests, ware => ware.kind == :place).map(it => "It was held in {it}."),
    cast(edit guests, ware => ware.is_alive()).map(it => "{capitalized(it)} poured."),
    cast(edit guests, ware => ware.kind == :food).map(it => "Everyone had a slice of {it}."),
    cast(edit guests, ware => ware.kind == :garment).map(it => "The Hatter wore {it}."),
    cast(edit guests, ware => ware.is_alive()).map(it => "{capitalized(it)} made a speech."),
    cast(edit guests, _ => true).map(it => "The Dormouse fell asleep on {it}."),
    cast(edit guests, ware => ware.is_alive()).map(it => "You had the last dance with {it}."),
  ]

  [
    "*** The clock struck six, and the Hatter declared a tea party in your honor. ***",
    scenes.filter_map(scene => scene).join(" "),
    "The Hatter climbed on the table, and raised his cup. He meant to give a toast to his guest, "
      + "but he gave a ghost to his test, and everyone drank to it all the same.",
  ]
}

// Takes a guest who suits a part, so that nobody plays two.
fn cast(edit guests: List<Ware>, suits: fn(Ware) -> Bool) -> Text? {
  guests.remove(try guests.find_where(suits)).the()
}
