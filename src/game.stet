// One investigation, which answers a line at a time.
import ./briefing
import ./command
import ./floor_plan
import ./mystery { Mystery }
import ./page

pub type Outcome = open | abandoned

pub type Game { seed: u64, mystery: Mystery, pub readonly outcome: Outcome = :open }

pub fn Game.new(seed: u64) -> Game { Game { seed, mystery: Mystery(seed) } }

pub fn Game.opening(self) -> Text { briefing.opening(@seed, @mystery.rehearsal) }

fn Game.quit(edit self) -> Text {
  @outcome = :abandoned
  "The rice pot keeps its secret. To come back to it, run with --seed {@seed}"
}

pub fn Game.respond(edit self, line: [u8]) -> Text {
  match command.parse(line) {
    :blank => ""
    :help => page.blocks([briefing.help, briefing.counting()])
    :cast => briefing.cast(@mystery.rehearsal)
    :map => floor_plan.draw(@mystery.rehearsal)
    :quit => @quit()
    :muddled(muddle) => briefing.puzzled(muddle)
    else => briefing.puzzled(:not_understood)
  }
}
