// These tests run the real main on a simulated machine.
import server/scenarios { run_command }

// Returns what a visit prints, as one line.
fn visit(input: Str) -> Text {
  result = run_command("--seed 1", input: input)
  expect result.exit_code == 0 and result.stderr == ""
  expect result.stdout.ends_with("\n")
  expect result.stdout.lines().all(row => row.size <= 76)
  result.stdout.words().list().join(" ")
}

fn with_game(scene: fn()) { scenarios.run(main, autostart: false, scene) }

test "a cozy nook gets a nosy cook" with scenarios {
  with_game(() => {
    story = visit("a cozy nook\n")
    expect story.contains("a [c]ozy [n]ook -> a [n]osy [c]ook")
    expect story.contains("reading your letters")
  })
}

test "asking nicely gets a nosy cook too" with scenarios {
  line = each(
    "Can I please have a cozy nook?",
    "I'll have a cozy nook",
    "A cozy nook, thanks",
    "Could you get me a cozy nook?",
    "I would like to order a cozy nook",
    "Hello, may I please get a cozy nook, please? Thank you!",
  )
  with_game(() => {
    expect run_command("--seed 1", input: line) == run_command("--seed 1", input: "a cozy nook")
  })
}

test "a polite command prints just what the bare one does" with scenarios {
  (line, bare) = each(
    ("Hint, please", "hint"),
    ("Can I have a hint?", "hint"),
    ("a hint", "hint"),
    ("Give me an idea", "idea"),
    ("I need help", "help"),
    ("Hi, look around please", "shop"),
  )
  with_game(() => {
    story = visit("next\n{line}\nshop\n")
    expect story == visit("next\n{bare}\nshop\n") and story.contains("nothing but hats")
  })
}

test "a polite goodbye ends the visit" with scenarios {
  line = each("Quit please", "bye, thanks")
  with_game(() => { expect visit("{line}\nfunny bone\n") == visit("") })
}

test "a line that only has a command in it isn't that command" with scenarios {
  with_game(() => {
    expect visit("Hello, please").contains("Yes, but a WHAT?")
    expect visit("Quit smoking, please").contains("\"Quit smoking")
    expect visit("a hint of mint").contains("\"A hint of mint")
  })
}

test "words that only look like manners stay in the order" with scenarios {
  with_game(() => {
    expect visit("Can of worms").contains("\"Can of worms,\" said the Hatter, and stopped.")
    expect visit("get well card").contains("\"Get well card,\" said the Hatter, and stopped.")
    expect visit("Thank you card").contains("thank [y]ou [c]ard -> thank [c]oo [y]ard")
  })
}

test "he's astonished to get an order right" with scenarios {
  with_game(() => {
    story = visit("a purple elephant")
    expect story.lower_ascii().contains("astonish") and story.contains("a purple elephant.")
  })
}

test "he gets an order right sooner than change a word that took no part" with scenarios {
  line = each("use funny bone", "cosy funny bone", "a tour of a cozy nook")
  with_game(() => {
    story = visit(line).lower_ascii()
    expect story.contains("\"{line},\" said the hatter, and stopped.")
      and story.contains("astonish")
  })
}

test "a slip that names no thing is pinned up" with scenarios {
  with_game(() => {
    expect visit("take a shower\n").contains("wrote \"shake a tower\" on a slip")
  })
}

test "deliveries stay in the shop, and figure in later jokes" with scenarios {
  with_game(() => {
    story = visit("cozy nook\nfunny bone\nshop\n")
    (_, some(later)) = story.cut_text("[b]unny") else panic("there was no slip")
    (joke, some(listing)) = later.cut_text("the shop held:") else panic("there was no listing")
    expect joke.contains("nosy cook")
    expect listing.starts_with(" * a nosy cook, reading your letters * a bunny phone,")
  })
}

test "he says which words he doesn't know" with scenarios {
  with_game(() => {
    expect visit("zat boo\n").contains("(He didn't know \"zat\", but took it to rhyme with \"")
    story = visit("two xylophones\n")
    expect story.contains("\"xylophones\", and couldn't think how it might slip.)")
    expect story.contains("came back with two xylophones.")
  })
}

test "the Dormouse has a lead when asked, or when an order didn't slip" with scenarios {
  with_game(() => {
    expect visit("idea\n").contains("Try asking for")
    expect visit("purple cat\n").contains(" cat,\" murmured the Dormouse")
    expect not visit("cozy nook\n").contains("Try asking for")
  })
}

test "blank lines are skipped, and nothing is read after quit" with scenarios {
  with_game(() => { expect visit("\n \r\nquit\nfunny bone\n") == visit("") })
}

test "a wrong option is refused" with scenarios {
  with_game(() => { expect run_command("--seed x").exit_code == 2 })
}
