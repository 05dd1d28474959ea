// What carries on from one visit to the next, with the real main on a simulated machine.
import random
import server/scenarios { read_file_bytes, run_command, write_file }
import ./helpers { between, yes_but_a_what }
import ./main { visit, with_game }

pub const kept = "--seed 1 --shop mia"

// ## A new shop

const kept_remark = " (Your shop is being kept for next time.)"

test "a shop that's missing or empty is new, and only the farewell says that it's kept"
    with scenarios {
  with_game(() => {
    if each(false, true) { write_file("mia", "") }
    expect visit(["cozy nook", "next"], kept).story
      == visit(["cozy nook", "next"]).story + kept_remark
  })
}

test "the help tells of --shop" with scenarios {
  with_game(() => { expect run_command("--help").stdout.contains("--shop FILE") })
}

// ## The things

test "the nosy cook is still there next time, and the third order brings the Cat" with scenarios {
  with_game(() => {
    _ = visit(["a cozy nook", "a cozy nook", "quit"], kept)
    second = visit(["Take a shower"], kept).story
    expect second.starts_with("THE HATTER'S SLIPS \"Welcome back!\"")
    expect second.contains("still reading your letters. (Things in the shop: 1. Feathers: 0.)")
    expect second.contains("Ding! In came the Cheshire Cat")

    expect visit([], kept).story.contains(
      "the nosy cook was still reading your letters. (Things in the shop: 2. Feathers: 0.) "
        + "At the counter, the Cheshire Cat was still waiting. \"I keep going out through the "
        + "wall, and it upsets people. I'd better have a cat flap.\""
    )
  })
}

test "the one eyed pirate still has his one next time" with scenarios {
  with_game(() => {
    _ = visit(["A one-eyed pirate"], kept)
    second = visit(["funny bone", "shop"], kept).story
    expect second.contains("Behind him, the one eyed pirate was still")
    expect between(second, "[b]unny", "the shop held:").contains("he one eyed pirate")
    expect second.contains("* a one eyed pirate,")
  })
}

test "one cat flap from an earlier visit is a cat flap to the jokes, the shop and the Cat"
    with scenarios {
  with_game(() => {
    _ = visit(["one flat cap"], kept)
    second = visit(["cat flap", "Flat cap", "shop"], kept).story
    expect second.contains("-> [fl]at [c]ap")
    expect second.contains(
      "The one cat flap, being in plain view the whole time, looked rather hurt."
    )
    expect second.contains("That made 2.") and second.contains("In came the Bashful Duke")
    expect second.contains("* one cat flap, quite plainly half cat (ordered 2 times)")
    expect not visit(List.filled(60, copy "next"), kept).story.contains("Cheshire Cat")
  })
}

// ## The customers and the suggestion

test "a customer and their hints carry on, whatever the seed" with scenarios {
  with_game(() => {
    _ = visit(["next", "hint"], kept)
    second = visit(["Hint", "flat cap"], "--seed 9 --shop mia").story
    expect second.contains("(Things in the shop: 0. Feathers: 0.) At the counter, the Cheshire Cat")
    expect second.contains("One word to say is 'flat'.") and second.contains("The very thing!")

    third = visit([], "--shop mia").story
    expect third.contains("(Things in the shop: 1. Feathers: 1.) \"Mind the step!\"")
  })
}

test "eight visits of one customer each get harder, and earn the tea party" with scenarios {
  with_game(() => {
    var came = Set<Text>()
    for count in 1..=8 {
      // A copy of the shop gives the answer away.
      write_file("peek", read_file_bytes("mia") else [])
      peek = visit(["next", "hint", "hint", "hint"], "--seed 1 --shop peek").story
      expect peek.contains("move all three sounds") == (count > 6)

      story = visit(["next", between(peek, "just say '", "'")], kept).story
      came.add(between(story, "\"The very thing!\" cried ", ", and stuck"))
      expect came.size == count and story.contains("declared a tea party") == (count == 8)
    }
  })
}

test "a suggestion still stands on the next visit, until it's taken" with scenarios {
  with_game(() => {
    _ = visit(["idea"], kept)
    expect not visit([], kept).story.contains("Dormouse")
    expect visit(["yes"], kept).story.contains("\"A tickled pot!\"")
    expect visit(["yes"], kept).story.contains(yes_but_a_what)
  })
}

// ## The run of the story

test "200 lines get the same answers in one visit, kept or not, and in 200" with scenarios {
  set_time_limit(120s)
  choices: List<Text> = [
    "next", "next", "next", "next", "hint", "idea", "shop", "help", "please", "a cozy nook",
    "flat cap", "take a shower", "purple elephant", "zat boo", "a dozen eggs", "rainy cozy brow",
  ]
  var rng = random.new(4), lines: List<Text> = ["next", "flat cap"]
  while lines.size < 200 { lines.push(choices[rng.below(choices.size)]) }

  with_game(() => {
    unbroken = visit(lines).printed
    expect unbroken.any(answer => answer.contains("cousin number 1"))
    expect visit(lines, "--seed 1 --shop whole").printed == unbroken

    _ = visit([], kept)
    for at, line in lines {
      expect visit([line], "--shop mia").printed == [unbroken[at]]
      if at % 5 == 0 {
        before = read_file_bytes("mia")
        expect visit([], "--seed 9 --shop mia").printed == [] and read_file_bytes("mia") == before
      }
    }
  })
}

// ## Shops from older builds

// The program saved this before it had a `yes`, after "a cozy nook", "next" and "idea".
pub const shop_from_before_yes: [u8] = embed "older_shops/before_yes.shop"

test "a shop from before there was a yes carries on, with no suggestion standing" with scenarios {
  with_game(() => {
    write_file("mia", shop_from_before_yes)
    lines: List<Text> = ["shop", "idea", "yes", "flat cap"]
    unbroken = visit(["a cozy nook", "next", "idea"] + lines).printed
    expect visit(["yes"] + lines, kept).printed == ["  {yes_but_a_what}"] + unbroken[3..]
  })
}

// An earlier build saved this, and had its own names for the six orders.
const shop_with_older_names: [u8] = embed "older_shops/older_names.shop"

test "things that came under older rules keep their names and tricks" with scenarios {
  with_game(() => {
    write_file("mia", shop_with_older_names)
    expect visit(["a one-eyed pirate", "two fish", "ukulele", "flat cap"], kept).story
      .contains("The very thing!")
    expect between(visit(["shop"], kept).story, "the shop held: ", " * a cat flap")
      == [
        "* a pale and wig, fading into the wallpaper",
        "* a slip that said \"bows these\"",
        "* an eyed pirate, wondering what the job paid (ordered 2 times)",
        "* a two fish, numbered in chalk (ordered 2 times)",
        "* an ukulele, tied up in brown paper (ordered 2 times)",
        "* an o k, tied up in brown paper",
      ].join(" ")
  })
}
