// Plays the game on standard input and output, a whole line at a time.
import cli
import io
import unicode/wrapping
import ./commands { Command }
import ./game { Game }
import ./shop_file { ShopFile }

const text_width = 74.0

// Order things from a hatter who swaps the opening sounds of your words.
data Options {
  seed: Int?,       // tell the same story for the same orders, in a new shop
  shop: cli.File?,  // keep the shop in FILE, and carry on from there next time
}

Options is cli.Cli { seed as "--seed N", shop as "--shop FILE" }

// The story is indented, which sets it apart from what the player types.
fn print(paragraphs: [Text]) {
  Console.print("")
  for paragraph in paragraphs {
    for row in wrapping.at_spaces(paragraph, text_width, text => F64(text.char_count())) {
      Console.print("  {row}")
    }

    Console.print("")
  }
}

// The shop is saved first if there's a file to keep it in, since the player may close the window as
// soon as they see the answer.
fn answer(command: Command, edit visit: Game, edit file: ShopFile?) {
  claim before Console.print(_) { old file is none or ShopFile.save returned _ }
  claim before ShopFile.save(_, saved) { last Game.saved returned made and identical(made, saved) }
  claim before Game.saved(_) { Game.respond returned _ }

  paragraphs = visit.respond(command)
  if edit file is some(kept) { kept.save(visit.saved()) }
  print(paragraphs)
}

fn play(take visit: Game, take file: ShopFile?) {
  var input = io.stdin()
  while input.read_line() is some(bytes) {
    line = bytes.utf8_lossy()
    if line.is_blank() { continue }
    command = Command.read(line)
    if command is :quit { break }
    answer(command, edit visit, edit file)
  }

  var farewell = visit.respond(:quit)
  if file is not none { farewell.push("(Your shop is being kept for next time.)") }
  print(farewell)
}

fn play_kept(path: Path, seed: Int) {
  var (file, found) = ShopFile.open(path)
  if found is some(saved) {
    visit = Game.restore(saved)
    print(visit.greeting(saved))
    play(visit, file)
  } else {
    visit = Game.new(seed)
    file.save(visit.saved())
    print(game.welcome())
    play(visit, file)
  }
}

fn main() -> u8 {
  options = cli.read<Options>("hatter") catch e { return cli.report(e) }
  seed = options.seed else Random.below(Int.max_value())
  if options.shop is some(shop) {
    play_kept(shop.path(), seed) catch e {
      return match e {
        shop_file.Trouble(trouble) => io.report(2, "hatter: {shop}: {trouble}")
        io.Error(error) => io.report(2, "hatter: {error}")
      }
    }
  } else {
    print(game.welcome())
    play(Game.new(seed), none) catch e { return io.report(2, "hatter: {e}") }
  }

  0
}
