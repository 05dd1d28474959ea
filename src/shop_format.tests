import ./commands { Command }
import ./game { Game }

// A shop with a thing, a slip of paper and a customer who has had a hint.
fn sample() -> List<u8> {
  var played = Game.new(1)
  for line in ["a cozy nook", "take a shower", "next", "hint"] {
    _ = played.respond(Command.read(line))
  }

  encode(played.saved())
}

test "a shop is read back as it was written" {
  contents = sample()
  expect encode(Game.restore(decode(contents)).saved()) == contents
}

test "a shopping list isn't a shop" { expect decode("eggs, milk") fails :not_a_shop }

test "a shop that's cut short anywhere, or has more after it, is refused" {
  contents = sample()
  for size in 0..contents.size { expect decode(contents[..size]) fails _ }
  expect decode(contents + [0]) fails :damaged
}

test "a shop with any one byte changed is refused" {
  contents = sample()
  flipped: u8 = each(1, 0x20, 0xff)
  for at in 0..contents.size {
    var changed = copy contents
    changed[at] ^= flipped
    expect decode(changed) fails _
  }
}
