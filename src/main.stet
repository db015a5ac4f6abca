import cli
import io
import system
import ./game { Game }
import ./night { Night }

const program_name = "nobody-missed-a-note"
const fresh_seeds = 99_999  // A seed that's drawn is short enough to pass on to a friend.

// A backstage mystery, in which the witnesses tell time only by the music.
data Options {
  seed: u64?,  // play this mystery, and not a random one
  // play a hard night, when nobody was counting from the gong. You get
  // one accusation, and three timing questions such as: ask sri when
  // the crash came. The word "when" is read as a keyword, so any
  // question that has it is a timing question
  hard: Bool,
}

Options is cli.Cli { seed as "--seed N" }

fn say(text: Str) {
  if not text.is_empty() { Console.print("{text}\n") }
}

fn play(seed: u64, night: Night) {
  var game = Game(seed, night)
  is_typed = Terminal.is_terminal(:input) and Terminal.is_terminal(:output)
  say(game.opening())
  while not game.is_over() {
    if is_typed { io.write_stdout("> ") }
    line = io.read_stdin_line(system.no_limit)
    if is_typed { Console.print("") }
    say(game.respond(line else "quit".bytes))
  }
}

fn main() -> u8 {
  options = cli.read<Options>(program_name) catch e { return cli.report(e) }
  seed = options.seed else u64(1 + Random.below(fresh_seeds))
  night: Night = if options.hard { :hard } else { :ordinary }
  play(seed, night) catch e { return io.report(1, "{program_name}: {e}") }
  0
}
