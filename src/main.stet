// The Branch Line by Nose. Reads a command from each line of input, and prints the dog's reply.
import cli
import io
import unicode/wrapping
import ./command
import ./game { Game, Reply }

const line_width = 76.0

// An adventure told by a dog. Type "help" once it has begun.
data Options {
  seed: Int?,  // play the same morning again
}

Options is cli.Cli { seed as "--seed N" }

fn print_reply(reply: Reply) {
  for paragraph in reply {
    for line in wrapping.at_spaces(paragraph, line_width, word => F64(word.char_count())) {
      Console.print(line)
    }
  }

  if not reply.is_empty() { Console.print("") }
}

fn play(edit game: Game) {
  var input = io.stdin()
  print_reply(game.opening())
  while not game.is_over {
    if Terminal.is_terminal(:input) and Terminal.is_terminal(:output) { io.write_stdout("> ") }
    line = input.read_line() else return
    print_reply(game.act(command.parse(line.utf8_lossy())))
  }
}

fn main() -> u8 {
  options = cli.read<Options>("branch-line") catch e { return cli.report(e) }
  seed = options.seed else Random.below(100_000)
  var game = Game(seed)
  play(edit game) catch e { return io.report(1, "branch-line: {e}") }
  Console.print("(To play this morning again, add --seed {seed}.)")

  0
}
