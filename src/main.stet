import cli
import ./music

// A backstage mystery, in which the witnesses tell time only by the music.
data Options {}

Options is cli.Cli

fn main() -> u8 {
  _ = cli.read<Options>("nobody-missed-a-note") catch e { return cli.report(e) }
  Console.print("NOBODY MISSED A NOTE, in {music.last_beat} beats")
  0
}
