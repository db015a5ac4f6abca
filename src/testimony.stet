// What the witnesses say, and what follows from it.
import random { Rng }
import ./dice { pick, shuffled }
import ./music { Beat, Part }
import ./props { Prop, Snack }
import ./rehearsal { Incident, Rehearsal, Suspect }
import ./staging { Accident, Evening, Event, is_pratfall, is_staged }
import ./troupe { Person }

// The only ways that a witness has of telling the time.
pub type Landmark =
  | gong(Int)                                   // the first, second or later big gong
  | note(player: Person, gongs: Int, nth: Int)  // a player's nth note after that many gongs
  | event(Event)

pub type Cause =
  | bumped(trace_of: Snack)  // by somebody who left a smear on it
  | knocked(by: Prop)
  | unstated

// The event came `offset` beats after the landmark, or before it if that's negative.
pub data Statement { witness: Person, event: Event, cause: Cause, landmark: Landmark, offset: Int }

spec fn happened_on(accident: Accident, event: Event, beat: Int) -> Bool {
  any happening in accident.happenings { happening.event == event and happening.beat == beat }
}

// Counting from that many gongs, and no further than the next, this beat has the part's nth note.
spec fn is_nth_note(part: Part, gongs: Int, nth: Int, beat: Int) -> Bool {
  0 <= gongs <= 4
    and 16 * gongs < beat <= 16 * gongs + 16
    and part.sounds_on(beat)
    and music.notes_between(part, 16 * gongs, beat) == nth
}

spec fn falls_on(hall: Rehearsal, accident: Accident, landmark: Landmark, beat: Int) -> Bool {
  match landmark {
    :gong(number) => 1 <= number <= 5 and beat == 16 * number
    :note(player, gongs, nth) => any suspect in hall.suspects {
      suspect.person == player and is_nth_note(suspect.part, gongs, nth, beat)
    }
    :event(event) => happened_on(accident, event, beat)
  }
}

spec fn was_caused_by(accident: Accident, event: Event, cause: Cause) -> Bool {
  match cause {
    :bumped(snack) =>
      event == :fall(accident.incident.bumped.prop) and snack == accident.incident.dish.snack
    :knocked(by) => any at in 1..accident.chain.size {
      event == :fall(accident.chain[at]) and by == accident.chain[at - 1]
    }
    :unstated => event is not :fall(_)
  }
}

// The event happened, just when the witness says and for the reason that they give.
pub spec fn is_true(said: Statement, hall: Rehearsal, accident: Accident) -> Bool {
  was_caused_by(accident, said.event, said.cause) and any happening in accident.happenings {
    happening.event == said.event
      and falls_on(hall, accident, said.landmark, happening.beat - said.offset)
  }
}

// Returns the player's nearest note in the same cycle, and its beat.
fn note_near(player: Suspect, beat: Beat) -> (Landmark, Int) {
  claim result.0 is :note(person, gongs, nth)
    and person == player.person
    and is_nth_note(player.part, gongs, nth, result.1)

  gongs = (beat - 1) / music.cycle_beats
  notes = player.part.notes_after(gongs)
  at = notes.find_min_by(note => (note - beat).abs()) else panic("each part has a note")
  (:note(player.person, gongs, at + 1), notes[at])
}

fn gong_near(beat: Beat) -> (Landmark, Int) {
  number = max((beat + music.cycle_beats / 2) / music.cycle_beats, 1)
  (:gong(number), number * music.cycle_beats)
}

// Picks a landmark for an event, and gives its beat. An event is only ever timed by one of those
// that are `timed` already, so no trail of statements goes round in a circle.
fn draw_landmark(edit rng: Rng, evening: Evening, event: Event, timed: [Event]) -> (Landmark, Int) {
  claim falls_on(evening.rehearsal, evening.accident, result.0, result.1)

  accident = evening.accident
  beat = accident.beat_of(event)
  if event == :crash { return gong_near(beat) }
  if event == :sandal { return (:event(:crash), accident.beat_of(:crash)) }

  // Nobody times the bump itself by the music, which would give the game away.
  is_bump = event == :fall(accident.incident.bumped.prop)
  if event == :gecko or (not is_bump and rng.below(5) == 0) {
    // The gong's notes are landmarks already, under their own name.
    players = evening.rehearsal.suspects.filter(suspect => suspect.person != :karto)
    return note_near(pick(edit rng, players), beat)
  }

  nearest = timed.sorted_by(other => (accident.beat_of(other) - beat).abs())
  other = pick(edit rng, nearest.first_items(2))
  (:event(other), accident.beat_of(other))
}

fn cause_of(accident: Accident, event: Event) -> Cause {
  proved require is_pratfall(accident)
  claim was_caused_by(accident, event, result)

  :fall(prop) = event else return :unstated
  at = accident.chain.find(prop) else panic("only the chain falls")
  if at == 0 { :bumped(accident.incident.dish.snack) } else { :knocked(accident.chain[at - 1]) }
}

// Gives everybody one event to tell of. The culprit is as likely as anyone to tell of the bump.
pub fn draw_statements(edit rng: Rng, evening: Evening) -> List<Statement> {
  proved require is_staged(evening.rehearsal, evening.accident)
  claim every said in result { is_true(said, evening.rehearsal, evening.accident) }

  falls = evening.accident.chain.map(prop => Event.fall(prop))
  throw = Event.fall(evening.accident.thrower())
  order = [Event.crash, :sandal, :gecko] + shuffled(edit rng, falls[1..]) + [falls[0]]

  var players = shuffled(edit rng, evening.rehearsal.suspects.map(suspect => suspect.person))
  var statements = List<Statement>()
  for at, event in order {
    witness = if event == :crash {
      troupe.drummer
    } else if event == throw {
      troupe.puppeteer
    } else {
      players.pop() else panic("there's a player for each other event")
    }

    (landmark, landmark_beat) = draw_landmark(edit rng, evening, event, order[..at])
    offset = evening.accident.beat_of(event) - landmark_beat
    cause = cause_of(evening.accident, event)
    statements.push(Statement { witness, event, cause, landmark, offset })
  }

  statements
}

// Returns the beat that a gong or a note falls on.
pub fn beat_in_music(rehearsal: Rehearsal, landmark: Landmark) -> Int? {
  match landmark {
    :gong(number) => number * music.cycle_beats
    :note(player, gongs, nth) =>
      (try rehearsal.suspect(player)).part.notes_after(gongs).get(nth - 1)
    :event(_) => none
  }
}

// Lists the statements that lead from an event back to the music, starting with the event's own.
pub fn trail(statements: [Statement], event: Event) -> List<Statement>? {
  var steps = List<Statement>(), next = event
  for _ in statements {
    statement = try statements.first_where(statement => statement.event == next)
    steps.push(statement)
    :event(other) = statement.landmark else return steps
    next = other
  }

  none
}

pub fn deduce_beat(rehearsal: Rehearsal, statements: [Statement], event: Event) -> Beat? {
  steps = try trail(statements, event)
  start = try beat_in_music(rehearsal, (try steps.last()).landmark)
  Beat.of(start + steps.sum(step => step.offset))
}

// Works out the incident as a detective would. It's never shown the accident itself.
pub fn deduce(rehearsal: Rehearsal, statements: [Statement]) -> Incident? {
  statement = try statements.first_where(statement => statement.cause is :bumped(_))
  (:fall(prop), :bumped(snack)) = (statement.event, statement.cause) else return none
  Incident {
    dish: try rehearsal.dish(snack),
    bumped: try rehearsal.piece(prop),
    beat: try deduce_beat(rehearsal, statements, statement.event),
  }
}
