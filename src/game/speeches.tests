// Returns the greeting's paragraphs, after the title and the Hatter's own words.
fn news(saved: SavedGame) -> List<Text> {
  greeting = Game.restore(saved).greeting(saved)
  expect greeting[0] == welcome()[0] and greeting[1].contains("Welcome back!")
  copy greeting[2..]
}

test "the greeting in an empty shop has only the counts" {
  expect news(Game.new(1).saved()) == ["(Things in the shop: 0. Feathers: 0.)"]
}

test "the greeting tells of the last thing that was delivered, and not of a slip of paper" {
  var game = Game.new(1)
  _ = game.say("take a shower")
  expect news(game.saved()) == ["(Things in the shop: 1. Feathers: 0.)"]

  for line in ["cozy nook", "flat cap", "flat cap", "late eggs", "take a shower"] {
    _ = game.say(line)
  }

  expect news(game.saved())[0] == "Behind him, the eight legs were still numbered in chalk."
}

test "the greeting counts what the shop lists, and repeats the plea of whoever is waiting" (
  seed: Int,
  lines: Lines,
) {
  set_time_limit(120s)
  var game = Game.new(seed), feathers = 0
  for line in lines { feathers += game.play(line).count("stuck a feather") }
  counts = "(Things in the shop: {game.say("shop").count("* ")}. Feathers: {feathers}.)"
  expect news(game.saved()).ends_with(match game.counter.customer() {
    some(customer) => [
      counts,
      "At the counter, {customer.who} was still waiting. \"{customer.plea}\"",
    ]
    none => [counts]
  })
}

test "after the lists are edited, the greeting has the old trick, and says who has gone home" {
  expect news(saved_with_older_lists()) == [
    "Behind him, the nosy cook was still peering through the keyhole.",
    "(Things in the shop: 1. Feathers: 0.)",
    "While you were away, the Cheshire Cat had gone home.",
  ]
}
