// These tests run the real main on a simulated machine. So do those in kept_shop.tests and
// shop_file.tests, which are about `--shop`.
import server/scenarios { CommandResult, run_command }
import ./helpers { between, yes_but_a_what }

// What a visit put on the screen.
pub data Visit {
  story: Text,          // All of it, as one line.
  answers: List<Text>,  // The answer to each line, as one line.
  printed: List<Text>,  // Those answers just as they were printed.
}

// Types these lines into a game, which has to answer each but `quit`, and end well.
pub fn visit(lines: [Text], options: Str = "--seed 1") -> Visit {
  result = run_command(options, input: lines.join("\n"))
  expect result.exit_code == 0 and result.stderr == ""
  expect result.stdout.ends_with("\n")
  expect result.stdout.lines().all(row => row.size <= 76)

  // The welcome or the greeting comes first, and the farewell last.
  parts = result.stdout.split_text("\n\n\n").map(part => copy part)
  printed = parts[1..parts.size - 1]
  expect printed.size == lines.count(line => line != "quit")
  Visit { story: as_one_line(result.stdout), answers: printed.map(as_one_line), printed }
}

fn as_one_line(text: Str) -> Text { text.words().list().join(" ") }

// Only a game that ends well, and prints just its welcome and its farewell, is equal to this.
fn visit_with_no_lines() -> CommandResult {
  CommandResult { stdout: run_command("--seed 1").stdout }
}

pub fn with_game(scene: fn()) { scenarios.run(main, autostart: false, scene) }

// ## README.md

const readme: Str = embed "../README.md"

test "the example in README.md runs just as it's shown" with scenarios {
  (options, some(screen)) = between(readme, "$ tmp/main ", "```").cut('\n') else panic("it's empty")
  var typed = "", printed = ""
  for row in screen.lines() {
    if row.is_empty() or row.starts_with(" ") {
      printed.add("{row}\n")
    } else {
      typed.add("{row}\n")
    }
  }

  with_game(() => {
    expect run_command(options, input: typed) == CommandResult { stdout: printed }
  })
}

// ## Input and options

test "blank lines are skipped, and nothing is read after quit" with scenarios {
  with_game(() => {
    expect run_command("--seed 1", input: "\n \r\nquit\nfunny bone\n") == visit_with_no_lines()
  })
}

test "a wrong option is refused" with scenarios {
  with_game(() => { expect run_command("--seed x").exit_code == 2 })
}

// ## Slips, and orders that he gets right

test "a cozy nook gets a nosy cook" with scenarios {
  with_game(() => {
    story = visit(["a cozy nook"]).story
    expect story.contains("a [c]ozy [n]ook -> a [n]osy [c]ook")
    expect story.contains("reading your letters")
  })
}

test "a slip that names no thing is pinned up" with scenarios {
  with_game(() => {
    expect visit(["take a shower"]).story.contains("wrote \"shake a tower\" on a slip")
  })
}

test "he's astonished to get an order right" with scenarios {
  with_game(() => {
    story = visit(["a purple elephant"]).story
    expect story.lower_ascii().contains("astonish") and story.contains("a purple elephant.")
  })
}

test "he gets an order right sooner than change a word that took no part" with scenarios {
  line = each("use funny bone", "cosy funny bone", "a tour of a cozy nook")
  with_game(() => {
    story = visit([line]).story.lower_ascii()
    expect story.contains("\"{line},\" said the hatter, and stopped.")
      and story.contains("astonish")
  })
}

test "he says which words he doesn't know" with scenarios {
  with_game(() => {
    expect visit(["zat boo"]).story
      .contains("(He didn't know \"zat\", but took it to rhyme with \"")
    story = visit(["two xylophones"]).story
    expect story.contains("\"xylophones\", and couldn't think how it might slip.)")
    expect story.contains("came back with two xylophones.")
  })
}

test "he misses the swaps that README.md gives as limits, and takes no unknown word for stuff"
    with scenarios {
  with_game(() => {
    for line in ["a fox's bone", "jelly beans and chocolates"] {
      expect visit([line]).story.lower_ascii().contains("\"{line},\" said the hatter, and stopped.")
    }

    expect visit(["some spaghetti"]).story.contains(" the spaghetti. ")
  })
}

// ## Manners

test "asking nicely for a cozy nook gets a nosy cook" with scenarios {
  line = each(
    "Can I please have a cozy nook?",
    "I'll have a cozy nook",
    "A cozy nook, thanks",
    "Could you get me a cozy nook?",
    "I would like to order a cozy nook",
    "Hello, may I please get a cozy nook, please? Thank you!",
  )
  with_game(() => {
    expect run_command("--seed 1", input: line) == run_command("--seed 1", input: "a cozy nook")
  })
}

test "a polite command prints just what the bare one does" with scenarios {
  (line, bare) = each(
    ("Hint, please", "hint"),
    ("Can I have a hint?", "hint"),
    ("a hint", "hint"),
    ("Give me an idea", "idea"),
    ("I need help", "help"),
    ("Yes please", "yes"),
    ("Hi, look around please", "shop"),
  )
  with_game(() => {
    story = visit(["next", line, "shop"]).story
    expect story == visit(["next", bare, "shop"]).story and story.contains("nothing but hats")
  })
}

test "a polite goodbye ends the visit" with scenarios {
  line = each("Quit please", "bye, thanks")
  with_game(() => {
    expect run_command("--seed 1", input: "{line}\nfunny bone\n") == visit_with_no_lines()
  })
}

test "a line that only has a command in it isn't that command" with scenarios {
  with_game(() => {
    expect visit(["Hello, please"]).story.contains("Yes, but a WHAT?")
    expect visit(["Quit smoking, please"]).story.contains("\"Quit smoking")
    expect visit(["a hint of mint"]).story.contains("\"A hint of mint")
  })
}

test "words that only look like manners stay in the order" with scenarios {
  with_game(() => {
    expect visit(["Can of worms"]).story.contains("\"Can of worms,\" said the Hatter, and stopped.")
    expect visit(["get well card"]).story
      .contains("\"Get well card,\" said the Hatter, and stopped.")
    expect visit(["Thank you card"]).story.contains("thank [y]ou [c]ard -> thank [c]oo [y]ard")
  })
}

// ## What stays in the shop, and what counts as the same thing

test "deliveries stay in the shop, and figure in later jokes" with scenarios {
  with_game(() => {
    story = visit(["cozy nook", "funny bone", "shop"]).story
    (_, some(later)) = story.cut_text("[b]unny") else panic("there was no slip")
    (joke, some(listing)) = later.cut_text("the shop held:") else panic("there was no listing")
    expect joke.contains("nosy cook")
    expect listing.starts_with(" * a nosy cook, reading your letters * a bunny phone,")
  })
}

test "sheep are one thing in the shop, whether they came as one or as several" with scenarios {
  with_game(() => {
    said = visit(["Those sheep", "a sheep", "one sheep", "shop"]).answers
      .map(reply => reply.replace(", of course,", ""))
    expect said[0].contains("sheep were sniffing the hats.")
    expect said[1].contains(" a sheep. ") and said[1].contains("sheep was sniffing the hats.")
    expect said[2].contains(" one sheep. ") and said[2].contains("sheep was sniffing the hats.")
    expect said[1].contains("That made 2.") and said[2].contains("That made 3.")
    expect said[3].contains("* sheep, sniffing the hats (ordered 3 times)")
    expect said[3].count("* ") == 1
  })
}

test "the two fish are handed over as one, and are the same thing as two fish" with scenarios {
  with_game(() => {
    said = visit(["The two fish", "two fish", "shop"]).answers
    expect said[0].contains(" a two fish. ")
    expect said[1].contains(" two fish. ") and not said[1].contains("a two fish")
    expect said[1].contains("That made 2.")
    expect said[2].ends_with("held: * a two fish, numbered in chalk (ordered 2 times)")
  })
}

test "a slip of paper with a one in front is pinned up apart from one without" with scenarios {
  with_game(() => {
    expect visit(["Take a shower", "one take a shower", "shop"]).answers[2].ends_with(
      "held: * a slip that said \"shake a tower\" * a slip that said \"one shake a tower\""
    )
  })
}

// ## Suggestions, and saying yes

test "the Dormouse has a lead when asked, or when an order didn't slip" with scenarios {
  with_game(() => {
    expect visit(["idea"]).story.contains("Try asking for")
    expect visit(["purple cat"]).story.contains(" cat,\" murmured the Dormouse")
    expect not visit(["cozy nook"]).story.contains("Try asking for")
  })
}

test "yes please gets a sinking thigh, in the very words that a thinking sigh would"
    with scenarios {
  with_game(() => {
    said = visit(["A purple elephant", "Yes please", "shop"]).answers
    expect said[0].contains("and stopped.") and said[0].contains("Try asking for a thinking sigh,")
    expect said[1].contains("\"A sinking thigh!\"")
    expect said[2].contains("* a purple elephant,") and said[2].contains("* a sinking thigh,")
    expect said[2].count("* ") == 2
    expect said == visit(["A purple elephant", "a thinking sigh", "shop"]).answers
  })
}

test "OK takes the latest suggestion, and only once" with scenarios {
  with_game(() => {
    said = visit(["Idea", "idea", "OK!", "yes", "shop"]).answers
    expect said[0].contains("Try asking for a pickled tot,")
    expect said[1].contains("Try asking for a speeding pharaoh,")
    expect said[2].contains("\"A feeding sparrow!\"") and said[3] == yes_but_a_what
    expect said[4].contains("* a feeding sparrow,") and said[4].count("* ") == 1
  })
}

test "O.K. gets a tickled pot, in the very words that ok would" with scenarios {
  with_game(() => {
    said = visit(["Idea", "O.K., thanks", "O.K.", "shop"]).answers
    expect said[0].contains("Try asking for a pickled tot,")
    expect said[1].contains("\"A tickled pot!\"") and said[2] == yes_but_a_what
    expect said[3].contains("* a tickled pot,") and said[3].count("* ") == 1
    expect said == visit(["Idea", "ok", "ok", "shop"]).answers
  })
}

test "a suggestion outlasts other commands, and lines that order nothing" with scenarios {
  with_game(() => {
    too_long = "hat ".repeat(101)
    said =
      visit(["idea", "shop", "help", "please", too_long, "next", "hint", "Okay, thanks"]).answers
    expect said[4].contains("too long") and said[7].contains("\"A tickled pot!\"")
    expect said[7].ends_with("(The Cheshire Cat was waiting for a cat flap.)")
  })
}

test "typing an order ends a suggestion" with scenarios {
  with_game(() => {
    said = visit(["Hint", "Funny bone", "yes"]).answers
    expect said[0].contains("Try asking for a pickled tot,")
    expect said[1].contains("\"Bunny phone!\"") and said[2] == yes_but_a_what
  })
}

test "yes doesn't take the order that a hint gives" with scenarios {
  with_game(() => {
    said = visit(["next", "hint", "hint", "hint", "Yes", "flat cap"]).answers
    expect said[3].contains("Oh, just say 'flat cap'.") and said[4] == yes_but_a_what
    expect said[5].contains("\"The very thing!\" cried the Cheshire Cat")
  })
}

test "a yes to nothing changes no later answer, and brings no customer nearer" with scenarios {
  with_game(() => {
    said = visit(["yes", "ok", "okay", "Funny bone", "a cozy nook"]).answers
    expect said[..3].all(reply => reply == yes_but_a_what)
    expect said[3..] == visit(["Funny bone", "a cozy nook"]).answers
    expect not said.any(reply => reply.contains("Ding!"))
  })
}

test "yes sir is an ordinary order, and brings a new suggestion" with scenarios {
  with_game(() => {
    said = visit(["idea", "yes sir", "Yes"]).answers
    expect said[1].contains("and stopped.") and said[1].contains("wrote \"yes sir\" on a slip")
    expect said[1].contains("Try asking for coarse hearts,")
    expect said[2].starts_with("\"Coarse hearts? At once!\"")
  })
}

test "no thanks is an order like any other, and brings a new suggestion" with scenarios {
  with_game(() => {
    said = visit(["idea", "no thanks", "yes"]).answers
    expect said[1].contains("and stopped.") and said[1].contains("wrote \"no\" on a slip")
    expect said[1].contains("Try asking for coarse hearts,")
    expect said[2].contains("\"Hoarse carts!\"")
  })
}

test "the help tells of yes, on the line after idea" with scenarios {
  with_game(() => {
    expect visit(["help"]).printed[0].contains(
      "  idea - get an order to try\n  yes - order what the Dormouse suggested\n  hint - "
    )
  })
}
