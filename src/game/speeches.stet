// What's said at the start and the end of a visit, and in the help.
part of game

const title = "THE HATTER'S SLIPS"

pub fn welcome() -> List<Text> {
  [
    title,
    "The bell jangled as you came in, and the Hatter dropped everything he was holding. "
      + "\"Anything you like!\" he cried. \"I have a half-warmed fish to be of service. "
      + "A half-formed wish! Do order something.\"",
    "(Type an order, such as: a cozy nook. Or type help.)",
  ]
}

// Takes the welcome's place, in a game that has just been restored from `saved`.
pub fn Game.greeting(self, saved: SavedGame) -> List<Text> {
  var greeting: List<Text> = [
    title,
    "\"Welcome back!\" cried the Hatter. \"May I sew you to a sheet? Show you to a seat?\"",
  ]

  if @shop.newest_ware() is some(ware) {
    greeting.push("Behind him, {ware.the()} {ware.was()} still {ware.gag}.")
  }

  greeting.push("(Things in the shop: {@shop.entry_count()}. Feathers: {@counter.served}.)")
  if @counter.tell_return(saved.counter) is some(news) { greeting.push(news) }
  greeting
}

fn help() -> List<Text> {
  [
    "Order anything, in two words or more. The Hatter swaps the opening sounds if that makes real "
      + "words, so a cozy nook gets you a nosy cook. It's the sound that counts, and not the spelling.",
    "A customer wants one particular thing, so you have to order it backward.",
    "shop - see what has been delivered\n"
      + "idea - get an order to try\n"
      + "yes - order what the Dormouse suggested\n"
      + "hint - get help with a customer, and more each time you ask\n"
      + "next - call in the next customer\n"
      + "quit - go home",
  ]
}

fn farewell() -> List<Text> {
  ["\"Mind the step!\" called the Hatter. \"And do shake a tower! Take a shower! Take CARE!\""]
}
