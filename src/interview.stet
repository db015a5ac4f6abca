// Decides what a question, or a look, turns up.
import ./music { Tempo, seconds }
import ./mystery { Mystery }
import ./page
import ./refusals
import ./scenery
import ./speech
import ./staging { Event }
import ./testimony { Statement }
import ./topics { Topic }
import ./troupe { Person }

// `has_testified` says that the speaker gave their statement.
pub data Answer { text: Text, has_testified: Bool = false }

pub fn statement_by(mystery: Mystery, witness: Person) -> Statement {
  mystery.statements.first_where(statement => statement.witness == witness)
    else panic("everybody who is present has a statement")
}

fn testify(mystery: Mystery, speaker: Person) -> Answer {
  Answer { text: speech.story(statement_by(mystery, speaker)), has_testified: true }
}

// The pot stands for its throw, which is the last fall of the chain.
fn event_meant(mystery: Mystery, topic: Topic) -> Event? {
  match topic {
    :prop(prop) => :fall(prop)
    :pot => :fall(mystery.accident.thrower())
    :crash => :crash
    :sandal => :sandal
    :gecko => :gecko
    else => none
  }
}

// Lists each event once.
pub fn events_among(mystery: Mystery, things: [Topic]) -> List<Event> {
  var events = List<Event>()
  for thing in things {
    if event_meant(mystery, thing) is some(event) { events.push_unique(event) }
  }

  events
}

fn about_event(mystery: Mystery, speaker: Person, topic: Topic) -> Answer {
  event = event_meant(mystery, topic) else panic("the topic is an event")
  statement = mystery.statements.first_where(statement => statement.event == event)
    else return Answer { text: speech.unmoved(speaker) }
  if statement.witness == speaker { return testify(mystery, speaker) }
  Answer { text: speech.referral(speaker, statement.witness) }
}

fn about_part(mystery: Mystery, speaker: Person) -> Text {
  suspect = mystery.rehearsal.suspect(speaker)
    else return speech.says(speaker, "I'm busy on every beat, from the first to the last.")
  speech.part(suspect)
}

pub fn tempo_table(tempo: Tempo) -> Text {
  var lines: List<Text> = ["  beats      each"]
  for at, length in tempo.lengths {
    last = (at + 1) * music.stretch_beats
    gong = if last % music.cycle_beats == 0 { "gong {last / music.cycle_beats}" } else { "" }
    range = "{last - music.stretch_beats + 1} to {last}"
    lines.push("  {range.pad_end(11)}{seconds(length)}  {"=".repeat(length).pad_end(28)}{gong}")
  }

  page.blocks([
    speech.says(troupe.drummer, "It's a battle. I push it after every eighth beat. Listen."),
    page.paragraph(
      "She plays it again, exactly as before, and you time each beat from the one before it."
    ),
    page.rows(lines),
  ])
}

pub fn answer(mystery: Mystery, speaker: Person, topic: Topic) -> Answer {
  hall = mystery.rehearsal
  if refusals.absence(hall, topic) is some(text) { return Answer { text } }

  match topic {
    :story => testify(mystery, speaker)
    :prop(_) | :pot | :crash | :sandal | :gecko => about_event(mystery, speaker, topic)
    :part => Answer { text: about_part(mystery, speaker) }
    :person(other) if other == speaker => Answer { text: about_part(mystery, speaker) }
    :person(other) => Answer { text: speech.on_colleague(speaker, other) }
    :tempo if speaker == troupe.drummer => Answer { text: tempo_table(hall.tempo) }
    :tempo => Answer { text: speech.referral(speaker, troupe.drummer) }
    :guilt => Answer { text: speech.on_guilt(speaker) }
    :food | :snack(_) => {
      offer = speech.says(speaker, "You haven't eaten? Go on, have some.")
      Answer { text: page.blocks([offer, scenery.snacks(hall)]) }
    }
    :unknown => Answer { text: speech.shrug(speaker) }
  }
}

pub fn look(mystery: Mystery, topic: Topic) -> Text {
  hall = mystery.rehearsal
  if refusals.absence(hall, topic) is some(text) { return text }

  incident = mystery.accident.incident
  match topic {
    :prop(prop) => {
      smear = if prop == incident.bumped.prop { some(incident.dish.snack) } else { none }
      scenery.prop_state(prop, mystery.accident.chain.has(prop), smear)
    }
    :food | :snack(_) => scenery.snacks(hall)
    :pot | :crash => "The rice pot sits upright in a ruin of plates, with its lid still on."
    :sandal => "Ki Darmo's left sandal. It was beside the rice pot, and went higher."
    :gecko => "The gecko has nothing to add."
    :person(person) => "{person.full_name()} has very clean hands. So, by now, has everybody."
    :tempo => tempo_table(hall.tempo)
    :story | :part | :guilt | :unknown => refusals.nothing_to_see
  }
}
