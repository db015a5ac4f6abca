import cli
import io
import system
import ./game { Game }

const program_name = "nobody-missed-a-note"
const fresh_seeds = 99_999  // A seed that's drawn is short enough to pass on to a friend.

// A backstage mystery, in which the witnesses tell time only by the music.
data Options {
  seed: u64?,  // play this mystery, and not a random one
}

Options is cli.Cli { seed as "--seed N" }

fn say(text: Str) {
  if not text.is_empty() { Console.print("{text}\n") }
}

fn play(seed: u64) {
  var game = Game(seed)
  is_typed = Terminal.is_terminal(:input) and Terminal.is_terminal(:output)
  say(game.opening())
  while not game.is_over() {
    if is_typed { io.write_stdout("> ") }
    line = io.read_stdin_line(system.no_limit)
    if is_typed { Console.print("") }
    say(game.respond(line else "quit".bytes))
  }
}

fn main() -> u8 {
  options = cli.read<Options>(program_name) catch e { return cli.report(e) }
  seed = options.seed else u64(1 + Random.below(fresh_seeds))
  play(seed) catch e { return io.report(1, "{program_name}: {e}") }
  0
}
