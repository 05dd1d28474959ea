// These tests run the real main on a simulated machine.
import random
import sim
import server/scenarios {
  CommandResult, HostProcess, becomes_true, read_file_bytes, run_command, start_command, write_file,
}
import ./helpers { between, yes_but_a_what }
import ./shop_format

// What a visit put on the screen.
data Visit {
  story: Text,          // All of it, as one line.
  answers: List<Text>,  // The answer to each line, as one line.
  printed: List<Text>,  // Those answers just as they were printed.
}

// Types these lines into a game, which has to answer each but `quit`, and end well.
fn visit(lines: [Text], options: Str = "--seed 1") -> Visit {
  result = run_command(options, input: lines.join("\n"))
  expect result.exit_code == 0 and result.stderr == ""
  expect result.stdout.ends_with("\n")
  expect result.stdout.lines().all(row => row.size <= 76)

  // The welcome or the greeting comes first, and the farewell last.
  parts = result.stdout.split_text("\n\n\n").map(part => copy part)
  printed = parts[1..parts.size - 1]
  expect printed.size == lines.count(line => line != "quit")
  Visit { story: as_one_line(result.stdout), answers: printed.map(as_one_line), printed }
}

fn as_one_line(text: Str) -> Text { text.words().list().join(" ") }

// Only a game that ends well, and prints just its welcome and its farewell, is equal to this.
fn visit_with_no_lines() -> CommandResult {
  CommandResult { stdout: run_command("--seed 1").stdout }
}

fn with_game(scene: fn()) { scenarios.run(main, autostart: false, scene) }

test "a cozy nook gets a nosy cook" with scenarios {
  with_game(() => {
    story = visit(["a cozy nook"]).story
    expect story.contains("a [c]ozy [n]ook -> a [n]osy [c]ook")
    expect story.contains("reading your letters")
  })
}

test "asking nicely gets a nosy cook too" with scenarios {
  line = each(
    "Can I please have a cozy nook?",
    "I'll have a cozy nook",
    "A cozy nook, thanks",
    "Could you get me a cozy nook?",
    "I would like to order a cozy nook",
    "Hello, may I please get a cozy nook, please? Thank you!",
  )
  with_game(() => {
    expect run_command("--seed 1", input: line) == run_command("--seed 1", input: "a cozy nook")
  })
}

test "a polite command prints just what the bare one does" with scenarios {
  (line, bare) = each(
    ("Hint, please", "hint"),
    ("Can I have a hint?", "hint"),
    ("a hint", "hint"),
    ("Give me an idea", "idea"),
    ("I need help", "help"),
    ("Yes please", "yes"),
    ("Hi, look around please", "shop"),
  )
  with_game(() => {
    story = visit(["next", line, "shop"]).story
    expect story == visit(["next", bare, "shop"]).story and story.contains("nothing but hats")
  })
}

test "a polite goodbye ends the visit" with scenarios {
  line = each("Quit please", "bye, thanks")
  with_game(() => {
    expect run_command("--seed 1", input: "{line}\nfunny bone\n") == visit_with_no_lines()
  })
}

test "a line that only has a command in it isn't that command" with scenarios {
  with_game(() => {
    expect visit(["Hello, please"]).story.contains("Yes, but a WHAT?")
    expect visit(["Quit smoking, please"]).story.contains("\"Quit smoking")
    expect visit(["a hint of mint"]).story.contains("\"A hint of mint")
  })
}

test "words that only look like manners stay in the order" with scenarios {
  with_game(() => {
    expect visit(["Can of worms"]).story.contains("\"Can of worms,\" said the Hatter, and stopped.")
    expect visit(["get well card"]).story
      .contains("\"Get well card,\" said the Hatter, and stopped.")
    expect visit(["Thank you card"]).story.contains("thank [y]ou [c]ard -> thank [c]oo [y]ard")
  })
}

test "he's astonished to get an order right" with scenarios {
  with_game(() => {
    story = visit(["a purple elephant"]).story
    expect story.lower_ascii().contains("astonish") and story.contains("a purple elephant.")
  })
}

test "he gets an order right sooner than change a word that took no part" with scenarios {
  line = each("use funny bone", "cosy funny bone", "a tour of a cozy nook")
  with_game(() => {
    story = visit([line]).story.lower_ascii()
    expect story.contains("\"{line},\" said the hatter, and stopped.")
      and story.contains("astonish")
  })
}

test "a slip that names no thing is pinned up" with scenarios {
  with_game(() => {
    expect visit(["take a shower"]).story.contains("wrote \"shake a tower\" on a slip")
  })
}

test "deliveries stay in the shop, and figure in later jokes" with scenarios {
  with_game(() => {
    story = visit(["cozy nook", "funny bone", "shop"]).story
    (_, some(later)) = story.cut_text("[b]unny") else panic("there was no slip")
    (joke, some(listing)) = later.cut_text("the shop held:") else panic("there was no listing")
    expect joke.contains("nosy cook")
    expect listing.starts_with(" * a nosy cook, reading your letters * a bunny phone,")
  })
}

test "he says which words he doesn't know" with scenarios {
  with_game(() => {
    expect visit(["zat boo"]).story
      .contains("(He didn't know \"zat\", but took it to rhyme with \"")
    story = visit(["two xylophones"]).story
    expect story.contains("\"xylophones\", and couldn't think how it might slip.)")
    expect story.contains("came back with two xylophones.")
  })
}

test "the Dormouse has a lead when asked, or when an order didn't slip" with scenarios {
  with_game(() => {
    expect visit(["idea"]).story.contains("Try asking for")
    expect visit(["purple cat"]).story.contains(" cat,\" murmured the Dormouse")
    expect not visit(["cozy nook"]).story.contains("Try asking for")
  })
}

test "yes please gets a sinking thigh, in the very words that a thinking sigh would"
    with scenarios {
  with_game(() => {
    said = visit(["A purple elephant", "Yes please", "shop"]).answers
    expect said[0].contains("and stopped.") and said[0].contains("Try asking for a thinking sigh,")
    expect said[1].contains("\"A sinking thigh!\"")
    expect said[2].contains("* a purple elephant,") and said[2].contains("* a sinking thigh,")
    expect said[2].count("* ") == 2
    expect said == visit(["A purple elephant", "a thinking sigh", "shop"]).answers
  })
}

test "OK takes the latest suggestion, and only once" with scenarios {
  with_game(() => {
    said = visit(["Idea", "idea", "OK!", "yes", "shop"]).answers
    expect said[0].contains("Try asking for a pickled tot,")
    expect said[1].contains("Try asking for a speeding pharaoh,")
    expect said[2].contains("\"A feeding sparrow!\"") and said[3] == yes_but_a_what
    expect said[4].contains("* a feeding sparrow,") and said[4].count("* ") == 1
  })
}

test "O.K. gets a tickled pot, in the very words that ok would" with scenarios {
  with_game(() => {
    said = visit(["Idea", "O.K., thanks", "O.K.", "shop"]).answers
    expect said[0].contains("Try asking for a pickled tot,")
    expect said[1].contains("\"A tickled pot!\"") and said[2] == yes_but_a_what
    expect said[3].contains("* a tickled pot,") and said[3].count("* ") == 1
    expect said == visit(["Idea", "ok", "ok", "shop"]).answers
  })
}

test "a suggestion outlasts other commands, and lines that order nothing" with scenarios {
  with_game(() => {
    too_long = "hat ".repeat(101)
    said =
      visit(["idea", "shop", "help", "please", too_long, "next", "hint", "Okay, thanks"]).answers
    expect said[4].contains("too long") and said[7].contains("\"A tickled pot!\"")
    expect said[7].ends_with("(The Cheshire Cat was waiting for a cat flap.)")
  })
}

test "typing an order ends a suggestion" with scenarios {
  with_game(() => {
    said = visit(["Hint", "Funny bone", "yes"]).answers
    expect said[0].contains("Try asking for a pickled tot,")
    expect said[1].contains("\"Bunny phone!\"") and said[2] == yes_but_a_what
  })
}

test "yes doesn't take the order that a hint gives" with scenarios {
  with_game(() => {
    said = visit(["next", "hint", "hint", "hint", "Yes", "flat cap"]).answers
    expect said[3].contains("Oh, just say 'flat cap'.") and said[4] == yes_but_a_what
    expect said[5].contains("\"The very thing!\" cried the Cheshire Cat")
  })
}

test "a yes to nothing changes no later answer, and brings no customer nearer" with scenarios {
  with_game(() => {
    said = visit(["yes", "ok", "okay", "Funny bone", "a cozy nook"]).answers
    expect said[..3].all(reply => reply == yes_but_a_what)
    expect said[3..] == visit(["Funny bone", "a cozy nook"]).answers
    expect not said.any(reply => reply.contains("Ding!"))
  })
}

test "yes sir is an ordinary order, and brings a new suggestion" with scenarios {
  with_game(() => {
    said = visit(["idea", "yes sir", "Yes"]).answers
    expect said[1].contains("and stopped.") and said[1].contains("wrote \"yes sir\" on a slip")
    expect said[1].contains("Try asking for coarse hearts,")
    expect said[2].starts_with("\"Coarse hearts? At once!\"")
  })
}

test "the help tells of yes, on the line after idea" with scenarios {
  with_game(() => {
    expect visit(["help"]).printed[0].contains(
      "  idea - get an order to try\n  yes - order what the Dormouse suggested\n  hint - "
    )
  })
}

test "sheep are one thing in the shop, whether they came as one or as several" with scenarios {
  with_game(() => {
    said = visit(["Those sheep", "a sheep", "one sheep", "shop"]).answers
      .map(reply => reply.replace(", of course,", ""))
    expect said[0].contains("sheep were sniffing the hats.")
    expect said[1].contains(" a sheep. ") and said[1].contains("sheep was sniffing the hats.")
    expect said[2].contains(" one sheep. ") and said[2].contains("sheep was sniffing the hats.")
    expect said[1].contains("That made 2.") and said[2].contains("That made 3.")
    expect said[3].contains("* sheep, sniffing the hats (ordered 3 times)")
    expect said[3].count("* ") == 1
  })
}

test "the two fish are handed over as one, and are the same thing as two fish" with scenarios {
  with_game(() => {
    said = visit(["The two fish", "two fish", "shop"]).answers
    expect said[0].contains(" a two fish. ")
    expect said[1].contains(" two fish. ") and not said[1].contains("a two fish")
    expect said[1].contains("That made 2.")
    expect said[2].ends_with("held: * a two fish, numbered in chalk (ordered 2 times)")
  })
}

test "a slip of paper with a one in front is pinned up apart from one without" with scenarios {
  with_game(() => {
    expect visit(["Take a shower", "one take a shower", "shop"]).answers[2].ends_with(
      "held: * a slip that said \"shake a tower\" * a slip that said \"one shake a tower\""
    )
  })
}

test "no thanks is an order like any other, and brings a new suggestion" with scenarios {
  with_game(() => {
    said = visit(["idea", "no thanks", "yes"]).answers
    expect said[1].contains("and stopped.") and said[1].contains("wrote \"no\" on a slip")
    expect said[1].contains("Try asking for coarse hearts,")
    expect said[2].contains("\"Hoarse carts!\"")
  })
}

test "he misses the swaps that README.md gives as limits, and takes no unknown word for stuff"
    with scenarios {
  with_game(() => {
    for line in ["a fox's bone", "jelly beans and chocolates"] {
      expect visit([line]).story.lower_ascii().contains("\"{line},\" said the hatter, and stopped.")
    }

    expect visit(["some spaghetti"]).story.contains(" the spaghetti. ")
  })
}

test "blank lines are skipped, and nothing is read after quit" with scenarios {
  with_game(() => {
    expect run_command("--seed 1", input: "\n \r\nquit\nfunny bone\n") == visit_with_no_lines()
  })
}

test "a wrong option is refused" with scenarios {
  with_game(() => { expect run_command("--seed x").exit_code == 2 })
}

// The rest are about a shop that's kept.
const kept = "--seed 1 --shop mia"
const kept_remark = " (Your shop is being kept for next time.)"

test "a shop that's missing or empty is new, and only the farewell says that it's kept"
    with scenarios {
  with_game(() => {
    if each(false, true) { write_file("mia", "") }
    expect visit(["cozy nook", "next"], kept).story
      == visit(["cozy nook", "next"]).story + kept_remark
  })
}

test "the help tells of the option" with scenarios {
  with_game(() => { expect run_command("--help").stdout.contains("--shop FILE") })
}

test "the nosy cook is still there next time, and the third order brings the Cat" with scenarios {
  with_game(() => {
    _ = visit(["a cozy nook", "a cozy nook", "quit"], kept)
    second = visit(["Take a shower"], kept).story
    expect second.starts_with("THE HATTER'S SLIPS \"Welcome back!\"")
    expect second.contains("still reading your letters. (Things in the shop: 1. Feathers: 0.)")
    expect second.contains("Ding! In came the Cheshire Cat")

    expect visit([], kept).story.contains(
      "the nosy cook was still reading your letters. (Things in the shop: 2. Feathers: 0.) "
        + "At the counter, the Cheshire Cat was still waiting. \"I keep going out through the "
        + "wall, and it upsets people. I'd better have a cat flap.\""
    )
  })
}

test "the one eyed pirate still has his one next time" with scenarios {
  with_game(() => {
    _ = visit(["A one-eyed pirate"], kept)
    second = visit(["funny bone", "shop"], kept).story
    expect second.contains("Behind him, the one eyed pirate was still")
    expect between(second, "[b]unny", "the shop held:").contains("he one eyed pirate")
    expect second.contains("* a one eyed pirate,")
  })
}

test "one cat flap from an earlier visit is a cat flap to the jokes, the shop and the Cat"
    with scenarios {
  with_game(() => {
    _ = visit(["one flat cap"], kept)
    second = visit(["cat flap", "Flat cap", "shop"], kept).story
    expect second.contains("-> [fl]at [c]ap")
    expect second.contains(
      "The one cat flap, being in plain view the whole time, looked rather hurt."
    )
    expect second.contains("That made 2.") and second.contains("In came the Bashful Duke")
    expect second.contains("* one cat flap, quite plainly half cat (ordered 2 times)")
    expect not visit(List.filled(60, copy "next"), kept).story.contains("Cheshire Cat")
  })
}

test "a customer and their hints carry on, whatever the seed" with scenarios {
  with_game(() => {
    _ = visit(["next", "hint"], kept)
    second = visit(["Hint", "flat cap"], "--seed 9 --shop mia").story
    expect second.contains("(Things in the shop: 0. Feathers: 0.) At the counter, the Cheshire Cat")
    expect second.contains("One word to say is 'flat'.") and second.contains("The very thing!")

    third = visit([], "--shop mia").story
    expect third.contains("(Things in the shop: 1. Feathers: 1.) \"Mind the step!\"")
  })
}

test "a suggestion still stands on the next visit, until it's taken" with scenarios {
  with_game(() => {
    _ = visit(["idea"], kept)
    expect not visit([], kept).story.contains("Dormouse")
    expect visit(["yes"], kept).story.contains("\"A tickled pot!\"")
    expect visit(["yes"], kept).story.contains(yes_but_a_what)
  })
}

// The program saved this before it had a `yes`, after "a cozy nook", "next" and "idea".
const shop_from_before_yes: [u8] = embed "older_shops/before_yes.shop"

test "a shop from before there was a yes carries on, with no suggestion standing" with scenarios {
  with_game(() => {
    write_file("mia", shop_from_before_yes)
    lines: List<Text> = ["shop", "idea", "yes", "flat cap"]
    unbroken = visit(["a cozy nook", "next", "idea"] + lines).printed
    expect visit(["yes"] + lines, kept).printed == ["  {yes_but_a_what}"] + unbroken[3..]
  })
}

// An earlier build saved this, and had its own names for the six orders.
const shop_with_older_names: [u8] = embed "older_shops/older_names.shop"

test "things that came under older rules keep their names and tricks" with scenarios {
  with_game(() => {
    write_file("mia", shop_with_older_names)
    expect visit(["a one-eyed pirate", "two fish", "ukulele", "flat cap"], kept).story
      .contains("The very thing!")
    expect between(visit(["shop"], kept).story, "the shop held: ", " * a cat flap")
      == [
        "* a pale and wig, fading into the wallpaper",
        "* a slip that said \"bows these\"",
        "* an eyed pirate, wondering what the job paid (ordered 2 times)",
        "* a two fish, numbered in chalk (ordered 2 times)",
        "* an ukulele, tied up in brown paper (ordered 2 times)",
        "* an o k, tied up in brown paper",
      ].join(" ")
  })
}

test "a yes to nothing is answered on a full disk, even in an older shop" with scenarios {
  with_game(() => {
    if each(false, true) {
      write_file("mia", shop_from_before_yes)
    } else {
      _ = visit(["a cozy nook"], kept)
    }

    before = read_file_bytes("mia")
    player = start_command(kept)
    expect becomes_true(1s, () => player.stdout().contains("Welcome back!"))
    scenarios.main_host().edit_disk(disk => disk.free_bytes = 0)
    player.type_text("yes\nquit\n")
    expect player.wait_for_exit(1s) == 0 and player.stdout().contains(yes_but_a_what)
    expect read_file_bytes("mia") == before
  })
}

test "eight visits of one customer each get harder, and earn the tea party" with scenarios {
  with_game(() => {
    var came = Set<Text>()
    for count in 1..=8 {
      // A copy of the shop gives the answer away.
      write_file("peek", read_file_bytes("mia") else [])
      peek = visit(["next", "hint", "hint", "hint"], "--seed 1 --shop peek").story
      expect peek.contains("move all three sounds") == (count > 6)

      story = visit(["next", between(peek, "just say '", "'")], kept).story
      came.add(between(story, "\"The very thing!\" cried ", ", and stuck"))
      expect came.size == count and story.contains("declared a tea party") == (count == 8)
    }
  })
}

test "200 lines get the same answers in one visit, kept or not, and in 200" with scenarios {
  set_time_limit(120s)
  choices: List<Text> = [
    "next", "next", "next", "next", "hint", "idea", "shop", "help", "please", "a cozy nook",
    "flat cap", "take a shower", "purple elephant", "zat boo", "a dozen eggs", "rainy cozy brow",
  ]
  var rng = random.new(4), lines: List<Text> = ["next", "flat cap"]
  while lines.size < 200 { lines.push(choices[rng.below(choices.size)]) }

  with_game(() => {
    unbroken = visit(lines).printed
    expect unbroken.any(answer => answer.contains("cousin number 1"))
    expect visit(lines, "--seed 1 --shop whole").printed == unbroken

    _ = visit([], kept)
    for at, line in lines {
      expect visit([line], "--shop mia").printed == [unbroken[at]]
      if at % 5 == 0 {
        before = read_file_bytes("mia")
        expect visit([], "--seed 9 --shop mia").printed == [] and read_file_bytes("mia") == before
      }
    }
  })
}

fn refusal(file: Str, why: Str) -> CommandResult {
  CommandResult { exit_code: 2, stderr: "hatter: {file}: {why}\n" }
}

test "a file that isn't a whole shop is refused, and left as it was" with scenarios {
  with_game(() => {
    _ = visit(["a cozy nook", "next"], kept)
    var whole = read_file_bytes("mia") else panic("there's no shop")
    half = copy whole[..whole.size / 2]
    whole[half.size] ^= 1
    damaged = "the shop has been cut short or damaged"
    for (contents, why) in [
      (copy "eggs, milk".bytes, "it isn't a shop"),
      (half, damaged),
      (whole, damaged),
    ] {
      write_file("mia", contents)
      expect run_command(kept, input: "funny bone") == refusal("mia", why)
      expect read_file_bytes("mia") == contents
    }
  })
}

test "a shop in a folder that doesn't exist is refused" with scenarios {
  with_game(() => {
    expect run_command("--shop shops/mia")
      == refusal("shops/mia", "the shop can't be saved: no such file or folder")
    expect scenarios.main_host().run_function(() => io.exists("shops")) == false
  })
}

// Starts a game that stays open, and waits for the answer to a line.
fn start_game(options: Str, line: Str, answer: Str) -> HostProcess {
  player = start_command(options)
  player.type_text("{line}\n")
  expect becomes_true(1s, () => player.stdout().contains(answer))
  player
}

test "one game has a shop at a time, until it's killed, and other shops stay free" with scenarios {
  with_game(() => {
    in_use = refusal("mia", "another game has this shop open")
    first = start_game(kept, "funny bone", "[b]unny [ph]one")
    expect run_command(kept, input: "cozy nook") == in_use
    first.signal(:kill)
    _ = first.wait_for_exit(1s)

    _second = start_game(kept, "shop", "* a bunny phone")
    before = read_file_bytes("mia")
    expect run_command(kept, input: "cozy nook") == in_use and read_file_bytes("mia") == before
    expect visit(["cozy nook"], "--shop {each("leo", "mia.lock")}").story.contains("nosy cook")
  })
}

test "games that start at once lose none of each other's deliveries" with scenarios {
  with_game(() => {
    if each(false, true) { _ = visit([], kept) }
    var players = List<HostProcess>()
    simulate(only: [:slow], () => {
      for _ in 0..3 {
        players.push(start_command(kept, piped_input: "cozy nook\ncozy nook\n"))
      }

      for player in players { _ = player.wait_for_exit(1h) }
    })

    played = players.count(player => player.exit_code() == 0)
    expect played > 0
    expect players.all(
      player => player.exit_code() == 0 or (player.exit_code() == 2 and player.stdout() == "")
    )
    expect visit(["shop"], kept).story.contains("(ordered {2 * played} times)")
  })
}

test "a file that's removed during a game is put back" with scenarios {
  with_game(() => {
    player = start_game(kept, "funny bone", "[b]unny [ph]one")
    scenarios.remove_file("mia")
    player.type_text("cozy nook\nquit\n")
    expect player.wait_for_exit(1s) == 0
    expect visit([], kept).story.contains("(Things in the shop: 2.")
  })
}

test "a removed file is put back only by a line that changes something" with scenarios {
  line = each("shop", "idea")
  with_game(() => {
    player = start_game(kept, "funny bone", "[b]unny [ph]one")
    scenarios.remove_file("mia")
    player.type_text("{line}\nquit\n")
    expect player.wait_for_exit(1s) == 0
    if line == "shop" {
      expect read_file_bytes("mia") is none
    } else {
      second = visit(["shop", "yes"], kept).story
      expect second.contains("* a bunny phone,") and second.contains("\"A feared weaver!\"")
    }
  })
}

test "but a shop that has taken its place is left alone" with scenarios {
  with_game(() => {
    player = start_game(kept, "funny bone", "[b]unny [ph]one")
    scenarios.remove_file("mia")
    _ = visit(["flat cap"], kept)
    before = read_file_bytes("mia")
    player.type_text("cozy nook\n")
    expect player.wait_for_exit(1s) == 2 and not player.stdout().contains("nosy cook")
    expect read_file_bytes("mia") == before
  })
}

const taken_over = "hatter: mia: another game or program has taken over this file\n"

test "so is whatever has been written over the open shop" with scenarios {
  with_game(() => {
    _ = visit(["cozy nook", "flat cap"], "--seed 1 --shop leo")
    player = start_game(kept, "funny bone", "[b]unny [ph]one")
    var written = read_file_bytes("mia") else panic("there's no shop")
    match each("Leo's shop", "a diary", "nothing", "one byte") {
      "Leo's shop" => written = read_file_bytes("leo") else panic("Leo has no shop")
      "a diary" => written = copy "my diary".bytes
      "nothing" => written = []
      else => written[written.size / 2] ^= 1
    }

    seen = player.stdout()
    write_file("mia", written)
    player.type_text("jelly beans\nquit\n")
    expect player.wait_for_exit(1s) == 2
    expect player.stdout() == seen and player.stderr() == taken_over
    expect read_file_bytes("mia") == written
  })
}

// What a game may find when it starts, or be left with after that.
type Found = missing | empty | shop | older_shop | removed

// Starts a game, and waits until it has the shop open.
fn open_game(found: Found) -> HostProcess {
  match found {
    :missing => {}
    :empty => write_file("mia", "")
    :shop | :removed => _ = visit(["funny bone"], kept)
    :older_shop => write_file("mia", shop_from_before_yes)
  }

  player = start_game(kept, "help", "go home")
  if found == :removed { scenarios.remove_file("mia") }
  player
}

type Edit = flip(at: Size, bits: u8) | cut(at: Size) | add(List<u8>) | write(List<u8>)

fn Edit.apply(self, edit contents: List<u8>) {
  match self {
    :flip(at, bits) => if not contents.is_empty() { contents[at % contents.size] ^= bits }
    :cut(at) => contents.truncate(at % (contents.size + 1))
    :add(more) => contents.extend(more)
    :write(other) => contents = other
  }
}

test "a game saves just if its file still has the bytes that it left there" (
  found: Found,
  has_ordered: Bool,
  edits: List<Edit>,
) with scenarios {
  set_time_limit(120s)
  with_game(() => {
    player = open_game(found)
    if has_ordered {
      player.type_text("cozy nook\n")
      expect becomes_true(1s, () => player.stdout().contains("[n]osy [c]ook"))
    }

    left = read_file_bytes("mia")
    var written: List<u8> = read_file_bytes("mia") else []
    for change in edits { change.apply(edit written) }
    write_file("mia", written)

    seen = player.stdout()
    player.type_text("jelly beans\nquit\n")
    if left == written {
      expect player.wait_for_exit(1s) == 0 and visit(["shop"], kept).story.contains("* belly jeans")
    } else {
      expect player.wait_for_exit(1s) == 2 and read_file_bytes("mia") == written
      expect player.stdout() == seen and player.stderr() == taken_over
    }
  })
}

// No system call replaces a file only if it's unchanged, so there's always an instant between the
// last look and the replacement. That's the look's own last operation, and the five that
// `PendingFile.commit` takes to reach its rename.
const operations_in_an_instant = 6

test "what's written in the middle of a save is kept, but for that last instant" with scenarios {
  set_time_limit(120s)
  found = each(Found.shop, Found.removed)
  var lost_at = List<Int>()
  with_game(() => {
    for operation in 1..100 {
      write_file("mia", "")
      player = open_game(found)
      (_, interruption) = sim.pause_at_file_operation(
        operation,
        1m,
        () => {
          player.type_text("jelly beans\nquit\n")
          player.wait_for_exit(1h)
        },
        _ => write_file("mia", "my diary"),
      )

      if interruption is none { return }
      if read_file_bytes("mia") != "my diary".bytes { lost_at.push(operation) }
    }

    panic("some operations weren't tried")
  })

  expect lost_at.size <= operations_in_an_instant
}

test "a shop that can't be saved is refused before the welcome, and left as it was" with scenarios {
  with_game(() => {
    match each("missing", "empty", "kept") {
      "empty" => write_file("mia", "")
      "kept" => _ = visit(["funny bone"], kept)
      else => {}
    }

    before = read_file_bytes("mia")
    scenarios.main_host().edit_disk(disk => disk.free_bytes = 0)
    expect run_command(kept) == refusal("mia", "the shop can't be saved: the disk is full")
    expect read_file_bytes("mia") == before
  })
}

test "a line that can't be saved gets no answer, but one that changes nothing does" with scenarios {
  with_game(() => {
    player = start_game(kept, "funny bone", "[b]unny [ph]one")
    before = read_file_bytes("mia")
    scenarios.main_host().edit_disk(disk => disk.free_bytes = 0)
    player.type_text("shop\n{each("cozy nook", "next", "idea")}\n")
    expect player.wait_for_exit(1s) == 2
    expect player.stderr() == "hatter: mia: the shop can't be saved: the disk is full\n"
    expect player.stdout().ends_with("* a bunny phone, quite plainly half bunny\n\n")
    expect read_file_bytes("mia") == before
  })
}

test "whatever fails, the shop opens as it was after the last answer or the next" with scenarios {
  set_time_limit(120s)
  lines: List<Text> = ["funny bone", "next"]
  var unbroken = Game.new(1), stages = List<List<u8>>()
  stages.push(shop_format.encode(unbroken.saved()))
  for line in lines {
    _ = unbroken.respond(Command.read(line))
    stages.push(shop_format.encode(unbroken.saved()))
  }

  with_game(() => {
    result = simulate(() => run_command(kept, input: lines.join("\n")))
    seen = ["[b]unny", "Ding!"].count(sign => result.stdout.contains(sign))
    _ = visit([], kept)
    expect read_file_bytes("mia") is some(contents) and stages[seen..].first_items(2).has(contents)
  })
}
