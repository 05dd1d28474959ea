// These tests run the real main on a simulated machine, and look at what becomes of the file.
import sim
import server/scenarios {
  CommandResult, HostProcess, becomes_true, read_file_bytes, run_command, start_command, write_file,
}
import ./commands { Command }
import ./game { Game }
import ./helpers { yes_but_a_what }
import ./kept_shop { kept, shop_from_before_yes }
import ./main { visit, with_game }

fn refusal(file: Str, why: Str) -> CommandResult {
  CommandResult { exit_code: 2, stderr: "hatter: {file}: {why}\n" }
}

// Starts a game that stays open, and waits for the answer to a line.
fn start_game(options: Str, line: Str, answer: Str) -> HostProcess {
  player = start_command(options)
  player.type_text("{line}\n")
  expect becomes_true(1s, () => player.stdout().contains(answer))
  player
}

// ## Files that are refused

test "a file that isn't a whole shop is refused, and left as it was" with scenarios {
  with_game(() => {
    _ = visit(["a cozy nook", "next"], kept)
    var whole = read_file_bytes("mia") else panic("there's no shop")
    half = copy whole[..whole.size / 2]
    whole[half.size] ^= 1
    damaged = "the shop has been cut short or damaged"
    for (contents, why) in [
      (copy "eggs, milk".bytes, "it isn't a shop"),
      (half, damaged),
      (whole, damaged),
    ] {
      write_file("mia", contents)
      expect run_command(kept, input: "funny bone") == refusal("mia", why)
      expect read_file_bytes("mia") == contents
    }
  })
}

test "a shop in a folder that doesn't exist is refused" with scenarios {
  with_game(() => {
    expect run_command("--shop shops/mia")
      == refusal("shops/mia", "the shop can't be saved: no such file or folder")
    expect scenarios.main_host().run_function(() => io.exists("shops")) == false
  })
}

// ## One game at a time

test "one game has a shop at a time, until it's killed, and other shops stay free" with scenarios {
  with_game(() => {
    in_use = refusal("mia", "another game has this shop open")
    first = start_game(kept, "funny bone", "[b]unny [ph]one")
    expect run_command(kept, input: "cozy nook") == in_use
    first.signal(:kill)
    _ = first.wait_for_exit(1s)

    _second = start_game(kept, "shop", "* a bunny phone")
    before = read_file_bytes("mia")
    expect run_command(kept, input: "cozy nook") == in_use and read_file_bytes("mia") == before
    expect visit(["cozy nook"], "--shop {each("leo", "mia.lock")}").story.contains("nosy cook")
  })
}

test "games that start at once lose none of each other's deliveries" with scenarios {
  with_game(() => {
    if each(false, true) { _ = visit([], kept) }
    var players = List<HostProcess>()
    simulate(only: [:slow], () => {
      for _ in 0..3 {
        players.push(start_command(kept, piped_input: "cozy nook\ncozy nook\n"))
      }

      for player in players { _ = player.wait_for_exit(1h) }
    })

    played = players.count(player => player.exit_code() == 0)
    expect played > 0
    expect players.all(
      player => player.exit_code() == 0 or (player.exit_code() == 2 and player.stdout() == "")
    )
    expect visit(["shop"], kept).story.contains("(ordered {2 * played} times)")
  })
}

// ## A file that something else removes or changes

test "a file that's removed during a game is put back" with scenarios {
  with_game(() => {
    player = start_game(kept, "funny bone", "[b]unny [ph]one")
    scenarios.remove_file("mia")
    player.type_text("cozy nook\nquit\n")
    expect player.wait_for_exit(1s) == 0
    expect visit([], kept).story.contains("(Things in the shop: 2.")
  })
}

test "a removed file is put back only by a line that changes something" with scenarios {
  line = each("shop", "idea")
  with_game(() => {
    player = start_game(kept, "funny bone", "[b]unny [ph]one")
    scenarios.remove_file("mia")
    player.type_text("{line}\nquit\n")
    expect player.wait_for_exit(1s) == 0
    if line == "shop" {
      expect read_file_bytes("mia") is none
    } else {
      second = visit(["shop", "yes"], kept).story
      expect second.contains("* a bunny phone,") and second.contains("\"A feared weaver!\"")
    }
  })
}

test "a shop that has taken the open one's place is left alone" with scenarios {
  with_game(() => {
    player = start_game(kept, "funny bone", "[b]unny [ph]one")
    scenarios.remove_file("mia")
    _ = visit(["flat cap"], kept)
    before = read_file_bytes("mia")
    player.type_text("cozy nook\n")
    expect player.wait_for_exit(1s) == 2 and not player.stdout().contains("nosy cook")
    expect read_file_bytes("mia") == before
  })
}

const taken_over = "hatter: mia: another game or program has taken over this file\n"

test "whatever has been written over the open shop is left alone" with scenarios {
  with_game(() => {
    _ = visit(["cozy nook", "flat cap"], "--seed 1 --shop leo")
    player = start_game(kept, "funny bone", "[b]unny [ph]one")
    var written = read_file_bytes("mia") else panic("there's no shop")
    match each("Leo's shop", "a diary", "nothing", "one byte") {
      "Leo's shop" => written = read_file_bytes("leo") else panic("Leo has no shop")
      "a diary" => written = copy "my diary".bytes
      "nothing" => written = []
      else => written[written.size / 2] ^= 1
    }

    seen = player.stdout()
    write_file("mia", written)
    player.type_text("jelly beans\nquit\n")
    expect player.wait_for_exit(1s) == 2
    expect player.stdout() == seen and player.stderr() == taken_over
    expect read_file_bytes("mia") == written
  })
}

// What a game may find when it starts, or be left with after that.
type Found = missing | empty | shop | older_shop | removed

// Starts a game, and waits until it has the shop open.
fn open_game(found: Found) -> HostProcess {
  match found {
    :missing => {}
    :empty => write_file("mia", "")
    :shop | :removed => _ = visit(["funny bone"], kept)
    :older_shop => write_file("mia", shop_from_before_yes)
  }

  player = start_game(kept, "help", "go home")
  if found == :removed { scenarios.remove_file("mia") }
  player
}

type Edit = flip(at: Size, bits: u8) | cut(at: Size) | add(List<u8>) | write(List<u8>)

fn Edit.apply(self, edit contents: List<u8>) {
  match self {
    :flip(at, bits) => if not contents.is_empty() { contents[at % contents.size] ^= bits }
    :cut(at) => contents.truncate(at % (contents.size + 1))
    :add(more) => contents.extend(more)
    :write(other) => contents = other
  }
}

test "a game saves just if its file still has the bytes that it left there" (
  found: Found,
  has_ordered: Bool,
  edits: List<Edit>,
) with scenarios {
  set_time_limit(120s)
  with_game(() => {
    player = open_game(found)
    if has_ordered {
      player.type_text("cozy nook\n")
      expect becomes_true(1s, () => player.stdout().contains("[n]osy [c]ook"))
    }

    left = read_file_bytes("mia")
    var written: List<u8> = read_file_bytes("mia") else []
    for change in edits { change.apply(edit written) }
    write_file("mia", written)

    seen = player.stdout()
    player.type_text("jelly beans\nquit\n")
    if left == written {
      expect player.wait_for_exit(1s) == 0 and visit(["shop"], kept).story.contains("* belly jeans")
    } else {
      expect player.wait_for_exit(1s) == 2 and read_file_bytes("mia") == written
      expect player.stdout() == seen and player.stderr() == taken_over
    }
  })
}

// No system call replaces a file only if it's unchanged, so there's always an instant between the
// last look and the replacement. That's the look's own last operation, and the five that
// `PendingFile.commit` takes to reach its rename.
const operations_in_an_instant = 6

test "what's written in the middle of a save is kept, but for that last instant" with scenarios {
  set_time_limit(120s)
  found = each(Found.shop, Found.removed)
  var lost_at = List<Int>()
  with_game(() => {
    for operation in 1..100 {
      write_file("mia", "")
      player = open_game(found)
      (_, interruption) = sim.pause_at_file_operation(
        operation,
        1m,
        () => {
          player.type_text("jelly beans\nquit\n")
          player.wait_for_exit(1h)
        },
        _ => write_file("mia", "my diary"),
      )

      if interruption is none { return }
      if read_file_bytes("mia") != "my diary".bytes { lost_at.push(operation) }
    }

    panic("some operations weren't tried")
  })

  expect lost_at.size <= operations_in_an_instant
}

// ## A disk that fails

test "a shop that can't be saved is refused before the welcome, and left as it was" with scenarios {
  with_game(() => {
    match each("missing", "empty", "kept") {
      "empty" => write_file("mia", "")
      "kept" => _ = visit(["funny bone"], kept)
      else => {}
    }

    before = read_file_bytes("mia")
    scenarios.main_host().edit_disk(disk => disk.free_bytes = 0)
    expect run_command(kept) == refusal("mia", "the shop can't be saved: the disk is full")
    expect read_file_bytes("mia") == before
  })
}

test "a line that can't be saved gets no answer, but one that changes nothing does" with scenarios {
  with_game(() => {
    player = start_game(kept, "funny bone", "[b]unny [ph]one")
    before = read_file_bytes("mia")
    scenarios.main_host().edit_disk(disk => disk.free_bytes = 0)
    player.type_text("shop\n{each("cozy nook", "next", "idea")}\n")
    expect player.wait_for_exit(1s) == 2
    expect player.stderr() == "hatter: mia: the shop can't be saved: the disk is full\n"
    expect player.stdout().ends_with("* a bunny phone, quite plainly half bunny\n\n")
    expect read_file_bytes("mia") == before
  })
}

test "a yes to nothing is answered on a full disk, even in an older shop" with scenarios {
  with_game(() => {
    if each(false, true) {
      write_file("mia", shop_from_before_yes)
    } else {
      _ = visit(["a cozy nook"], kept)
    }

    before = read_file_bytes("mia")
    player = start_command(kept)
    expect becomes_true(1s, () => player.stdout().contains("Welcome back!"))
    scenarios.main_host().edit_disk(disk => disk.free_bytes = 0)
    player.type_text("yes\nquit\n")
    expect player.wait_for_exit(1s) == 0 and player.stdout().contains(yes_but_a_what)
    expect read_file_bytes("mia") == before
  })
}

test "whatever fails, the shop opens as it was after the last answer or the next" with scenarios {
  set_time_limit(120s)
  lines: List<Text> = ["funny bone", "next"]
  var unbroken = Game.new(1), stages = List<List<u8>>()
  stages.push(shop_format.encode(unbroken.saved()))
  for line in lines {
    _ = unbroken.respond(Command.read(line))
    stages.push(shop_format.encode(unbroken.saved()))
  }

  with_game(() => {
    result = simulate(() => run_command(kept, input: lines.join("\n")))
    seen = ["[b]unny", "Ding!"].count(sign => result.stdout.contains(sign))
    _ = visit([], kept)
    expect read_file_bytes("mia") is some(contents) and stages[seen..].first_items(2).has(contents)
  })
}
