// One investigation, which answers a line at a time.
import ./briefing
import ./command { Topic }
import ./floor_plan
import ./interview
import ./mystery { Mystery }
import ./page
import ./scenery
import ./troupe { Person }

pub type Outcome = open | abandoned

pub type Game {
  seed: u64,
  mystery: Mystery,
  speaker: Person = troupe.puppeteer,  // who answers a question that names nobody
  heard: List<Person> = [],
  pub readonly outcome: Outcome = :open,
}

pub fn Game.new(seed: u64) -> Game { Game { seed, mystery: Mystery(seed) } }

pub fn Game.opening(self) -> Text { briefing.opening(@seed, @mystery.rehearsal) }

fn Game.ask(edit self, who: Person?, topic: Topic) -> Text {
  speaker = who else @speaker
  if scenery.absence(@mystery.rehearsal, :person(speaker)) is some(text) { return text }

  @speaker = speaker
  answer = interview.answer(@mystery, speaker, topic)
  if answer.has_testified { @heard.push_unique(speaker) }
  answer.text
}

fn Game.quit(edit self) -> Text {
  @outcome = :abandoned
  "The rice pot keeps its secret. To come back to it, run with --seed {@seed}"
}

pub fn Game.respond(edit self, line: [u8]) -> Text {
  match command.parse(line) {
    :blank => ""
    :help => page.blocks([briefing.help, briefing.counting()])
    :cast => briefing.cast(@mystery.rehearsal)
    :map => floor_plan.draw(@mystery.rehearsal)
    :tempo => interview.tempo_table(@mystery.rehearsal.tempo)
    :ask(who, topic) => @ask(who, topic)
    :look(topic) => interview.look(@mystery, topic)
    :quit => @quit()
    :muddled(muddle) => briefing.puzzled(muddle)
    else => briefing.puzzled(:not_understood)
  }
}
