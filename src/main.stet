// Plays the game on standard input and output, a whole line at a time.
import cli
import io
import unicode/wrapping
import ./commands { Command }
import ./game { Game }

const text_width = 74.0

// Order things from a hatter who swaps the opening sounds of your words.
data Options {
  seed: Int?,  // tell the same story for the same orders
}

Options is cli.Cli { seed as "--seed N" }

// The story is indented, which sets it apart from what the player types.
fn print(paragraphs: [Text]) {
  Console.print("")
  for paragraph in paragraphs {
    for row in wrapping.at_spaces(paragraph, text_width, text => F64(text.char_count())) {
      Console.print("  {row}")
    }

    Console.print("")
  }
}

fn play(seed: Int) {
  var visit = Game.new(seed), input = io.stdin()
  print(game.welcome())
  while input.read_line() is some(bytes) {
    line = bytes.utf8_lossy()
    if line.is_blank() { continue }
    command = Command.read(line)
    if command is :quit { break }
    print(visit.respond(command))
  }

  print(visit.respond(:quit))
}

fn main() -> u8 {
  options = cli.read<Options>("hatter") catch e { return cli.report(e) }
  play(options.seed else Random.below(Int.max_value())) catch e {
    return io.report(2, "hatter: {e}")
  }

  0
}
