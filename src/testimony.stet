// What the witnesses say, and what follows from it.
import random { Rng }
import ./dice { pick, shuffled }
import ./music { Beat, Part }
import ./props { Prop, Snack }
import ./rehearsal { Incident, Rehearsal, Suspect }
import ./staging { Accident, Evening, Event, is_company, is_pratfall, is_staged }
import ./troupe { Person }

pub type Gongs = Int where 0 <= it <= music.cycle_count
pub type Nth = Int where 1 <= it <= music.cycle_beats
pub type Offset = Int where -music.last_beat <= it <= music.last_beat

// The only ways that a witness has of telling the time.
pub type Landmark =
  | gong(Gongs)                                         // the first, second or later big gong
  | note(player: Person, gongs: music.Cycle, nth: Nth)  // a player's nth note after that many gongs
  | event(Event)

pub type Cause =
  | bumped(trace_of: Snack)  // by somebody who left a smear on it
  | knocked(by: Prop)
  | unstated

// The event came `offset` beats after the landmark, or before it if that's negative. An event
// that's its own landmark has no time, which is how a hard night tells of the bump.
pub data Statement {
  witness: Person,
  event: Event,
  cause: Cause,
  landmark: Landmark,
  offset: Offset,
}

pub spec fn happened_on(accident: Accident, event: Event, beat: Int) -> Bool {
  any happening in accident.happenings { happening.event == event and happening.beat == beat }
}

// Counting from that many gongs, and no further than the next, this beat has the part's nth note.
spec fn is_nth_note(part: Part, gongs: Int, nth: Int, beat: Int) -> Bool {
  0 <= gongs <= 4
    and 16 * gongs < beat <= 16 * gongs + 16
    and part.sounds_on(beat)
    and music.notes_between(part, 16 * gongs, beat) == nth
}

spec fn falls_on(hall: Rehearsal, accident: Accident, landmark: Landmark, beat: Int) -> Bool {
  match landmark {
    :gong(number) => 1 <= number <= 5 and beat == 16 * number
    :note(player, gongs, nth) => any suspect in hall.suspects {
      suspect.person == player and is_nth_note(suspect.part, gongs, nth, beat)
    }
    :event(event) => happened_on(accident, event, beat)
  }
}

spec fn was_caused_by(accident: Accident, event: Event, cause: Cause) -> Bool {
  match cause {
    :bumped(snack) =>
      event == :fall(accident.incident.bumped.prop) and snack == accident.incident.dish.snack
    :knocked(by) => any at in 1..accident.chain.size {
      event == :fall(accident.chain[at]) and by == accident.chain[at - 1]
    }
    :unstated => event is not :fall(_)
  }
}

// The event happened, just when the witness says and for the reason that they give.
pub spec fn is_true(said: Statement, hall: Rehearsal, accident: Accident) -> Bool {
  was_caused_by(accident, said.event, said.cause) and any happening in accident.happenings {
    happening.event == said.event
      and falls_on(hall, accident, said.landmark, happening.beat - said.offset)
  }
}

// No event is told of twice, and each is timed by the music or by an event that's told of earlier.
pub spec fn is_grounded(statements: [Statement]) -> Bool {
  statements.all_distinct(said => said.event) and every at, said in statements {
    if said.landmark is :event(other) {
      any before in 0..at { statements[before].event == other }
    }
  }
}

// Every event has its own witness, who was in the hall, and the bump is timed by another event.
pub spec fn is_complete(statements: [Statement], hall: Rehearsal, accident: Accident) -> Bool {
  statements.size == 8
    and is_grounded(statements)
    and statements.all_distinct(said => said.witness)
    and (every said in statements { hall.is_present(said.witness) })
    and (every happening in accident.happenings {
      any said in statements { said.event == happening.event }
    })
    and statements[7].event == :fall(accident.incident.bumped.prop)
    and statements[7].landmark is :event(_)
}

// Returns the player's nearest note in the same cycle, and its beat.
fn note_near(player: Suspect, beat: Beat) -> (Landmark, Int) {
  require beat >= 1
  proved require player.part.notes.has(true)
  claim never panics
  claim result.0 is :note(person, gongs, nth)
    and person == player.person
    and is_nth_note(player.part, gongs, nth, result.1)

  gongs = (beat - 1) / music.cycle_beats
  notes = player.part.notes_after(gongs)
  at = notes.find_min_by(note => (note - beat).abs()) else panic("each part has a note")
  (:note(player.person, gongs, at + 1), notes[at])
}

fn gong_near(beat: Beat) -> (Landmark, Int) {
  number = max((beat + music.cycle_beats / 2) / music.cycle_beats, 1)
  (:gong(number), number * music.cycle_beats)
}

// Picks a landmark for an event, and gives its beat. An event is only ever timed by one of those
// that are `timed` already, so no trail of statements goes round in a circle.
fn draw_landmark(edit rng: Rng, evening: Evening, event: Event, timed: [Event]) -> (Landmark, Int) {
  proved require is_staged(evening.rehearsal, evening.accident)
  proved require evening.accident.has(event) and timed.all(other => evening.accident.has(other))
  proved require event == :crash or timed.has(:crash)
  claim never panics
  claim 0 <= result.1 <= 80
  claim if result.0 is :event(other) { timed.has(other) }
  claim if event == :fall(evening.accident.incident.bumped.prop) { result.0 is :event(_) }
  claim falls_on(evening.rehearsal, evening.accident, result.0, result.1)

  accident = evening.accident
  beat = accident.beat_of(event)
  if event == :crash { return gong_near(beat) }
  if event == :sandal { return (:event(:crash), accident.beat_of(:crash)) }

  // Nobody times the bump itself by the music, which would give the game away.
  is_bump = event == :fall(accident.incident.bumped.prop)
  if event == :gecko or (not is_bump and rng.below(5) == 0) {
    // The gong's notes are landmarks already, under their own name.
    players = evening.rehearsal.suspects.filter(suspect => suspect.person != :karto)
    return note_near(pick(edit rng, players), beat)
  }

  nearest = timed.sorted_by(other => (accident.beat_of(other) - beat).abs())
  other = pick(edit rng, nearest.first_items(2))
  (:event(other), accident.beat_of(other))
}

fn cause_of(accident: Accident, event: Event) -> Cause {
  proved require is_pratfall(accident) and accident.has(event)
  claim never panics
  claim was_caused_by(accident, event, result)

  :fall(prop) = event else return :unstated
  at = accident.chain.find(prop) else panic("only the chain falls")
  if at == 0 { :bumped(accident.incident.dish.snack) } else { :knocked(accident.chain[at - 1]) }
}

// Lists the events in the order that they're timed in, which ends with the bump.
fn draw_order(edit rng: Rng, accident: Accident) -> List<Event> {
  proved require is_pratfall(accident)
  claim never panics
  claim result.size == 8 and result.all_distinct(event => event)
  claim result[0] == :crash and result[7] == :fall(accident.chain[0])
  claim every event in result { accident.has(event) }
  claim every happening in accident.happenings { result.has(happening.event) }

  falls = accident.chain.map(prop => Event.fall(prop))
  knocked = shuffled(edit rng, falls[1..])
  prove knocked.size == 4
  proof permutation_distinct(knocked, falls[1..], event => event)
  prove every at in 1..5 { knocked.has(falls[at]) }

  [Event.crash, :sandal, :gecko] + knocked + [falls[0]]
}

// Returns a witness for each event. The drummer tells of the crash, and the puppeteer of the throw.
// The culprit is as likely as any other player to tell of the bump.
fn draw_witnesses(edit rng: Rng, evening: Evening, order: [Event]) -> List<Person> {
  proved require is_staged(evening.rehearsal, evening.accident)
  proved require order.size == 8 and order[0] == :crash and order.all_distinct(event => event)
  proved require order.has(:fall(evening.accident.chain[4]))
  claim never panics
  claim result.size == 8 and result.all_distinct(person => person)
  claim every person in result { evening.rehearsal.is_present(person) }

  company = evening.rehearsal.suspects.map(suspect => suspect.person)
  players = shuffled(edit rng, company)
  throw = order.find(:fall(evening.accident.thrower())) else panic("the pot is thrown")
  prove players.size == 6 and players.all_distinct(person => person)
  prove every person in players { person != :tari and person != :darmo }
  prove every person in players { evening.rehearsal.is_present(person) }

  // Reversing makes the draw no fairer, but without it every seed would get other witnesses.
  var witnesses = [troupe.drummer] + players.reversed()
  witnesses.insert(throw, troupe.puppeteer)
  witnesses
}

// Gives everybody one event to tell of.
pub fn draw_statements(edit rng: Rng, evening: Evening) -> List<Statement> {
  proved require is_staged(evening.rehearsal, evening.accident)
  claim never panics
  claim every said in result { is_true(said, evening.rehearsal, evening.accident) }
  claim is_complete(result, evening.rehearsal, evening.accident)

  order = draw_order(edit rng, evening.accident)
  witnesses = draw_witnesses(edit rng, evening, order)
  var statements = List<Statement>()
  for at, event in order {
    invariant statements.size == at
    invariant every done, said in statements {
      said.event == order[done] and said.witness == witnesses[done]
    }

    // Each statement is true when it's made, and leans only on those before it.
    invariant every said in statements { is_true(said, evening.rehearsal, evening.accident) }
    invariant every done, said in statements {
      if said.landmark is :event(other) {
        any before in 0..done { order[before] == other }
      }
    }

    invariant if at == 8 { statements[7].landmark is :event(_) }

    (landmark, landmark_beat) = draw_landmark(edit rng, evening, event, order[..at])
    offset = evening.accident.beat_of(event) - landmark_beat
    cause = cause_of(evening.accident, event)
    statements.push(Statement { witness: witnesses[at], event, cause, landmark, offset })
  }

  statements
}

// Returns the beat that a gong or a note falls on.
pub fn beat_in_music(rehearsal: Rehearsal, landmark: Landmark) -> Int? {
  claim never panics
  claim if result is some(beat) { 0 <= beat <= 80 }
  claim if is_company(rehearsal.suspects.map(suspect => suspect.person))
      and landmark is not :event(_) {
    every accident: Accident {
      every beat in 0..=80 {
        if falls_on(rehearsal, accident, landmark, beat) { result == beat }
      }
    }
  }

  match landmark {
    :gong(number) => number * music.cycle_beats
    :note(player, gongs, nth) =>
      (try rehearsal.suspect(player)).part.notes_after(gongs).get(nth - 1)
    :event(_) => none
  }
}

// The steps are statements, each timed by the next one's event, and the first tells of this event.
spec fn leads_from(steps: [Statement], event: Event, statements: [Statement]) -> Bool {
  steps.size >= 1
    and steps[0].event == event
    and (every step in steps { statements.has(step) })
    and every at in 1..steps.size { steps[at - 1].landmark == :event(steps[at].event) }
}

// Lists the statements that lead from an event back to the music, starting with the event's own.
pub fn trail(statements: [Statement], event: Event) -> List<Statement>? {
  claim never panics
  claim if is_grounded(statements) and statements.any(said => said.event == event) {
    result is not none
  }

  claim if result is some(steps) {
    leads_from(steps, event, statements) and steps[steps.size - 1].landmark is not :event(_)
  }

  spec is_told = is_grounded(statements) and statements.any(said => said.event == event)
  var steps = List<Statement>(), next = event
  for taken, _ in statements {
    invariant if taken == 0 {
      next == event
    } else {
      leads_from(steps, event, statements) and steps[taken - 1].landmark == :event(next)
    }

    // Each step goes back to an earlier statement.
    invariant if is_told {
      any at in 0..statements.size - taken { statements[at].event == next }
    }

    statement = try statements.first_where(statement => statement.event == next)
    steps.push(statement)
    :event(other) = statement.landmark else return steps
    next = other
  }

  none
}

// Along a trail of true statements, the offsets add up to the time from its landmark to its event.
proof fn offsets_add_up(steps: [Statement], hall: Rehearsal, accident: Accident, beat: Int) {
  require is_pratfall(accident), steps.size >= 1, happened_on(accident, steps[0].event, beat)
  require every step in steps { is_true(step, hall, accident) }
  require every at in 1..steps.size { steps[at - 1].landmark == :event(steps[at].event) }
  claim falls_on(
    hall,
    accident,
    steps[steps.size - 1].landmark,
    beat - steps.sum(step => step.offset),
  )
  decreases steps.size

  if steps.size > 1 {
    offsets_add_up(steps[1..], hall, accident, beat - steps[0].offset)
  }
}

// The statements are true, and leave nothing out.
pub spec fn tells_of(statements: [Statement], hall: Rehearsal, accident: Accident) -> Bool {
  is_staged(hall, accident)
    and is_complete(statements, hall, accident)
    and every said in statements { is_true(said, hall, accident) }
}

pub fn deduce_beat(rehearsal: Rehearsal, statements: [Statement], event: Event) -> Beat? {
  claim never panics
  claim every accident: Accident {
    every beat in 0..=80 {
      if tells_of(statements, rehearsal, accident) and happened_on(accident, event, beat) {
        result == beat
      }
    }
  }

  steps = try trail(statements, event)
  prove every accident: Accident {
    every beat in 0..=80 {
      if tells_of(statements, rehearsal, accident) and happened_on(accident, event, beat) {
        falls_on(
          rehearsal,
          accident,
          steps[steps.size - 1].landmark,
          beat - steps.sum(step => step.offset),
        )
      }
    }
  } by {
    offsets_add_up(steps, rehearsal, accident, beat)
  }

  start = try beat_in_music(rehearsal, (try steps.last()).landmark)
  Beat.of(start + steps.sum(step => step.offset))
}

// Works out the incident as a detective would. It's never shown the accident itself.
pub fn deduce(rehearsal: Rehearsal, statements: [Statement]) -> Incident? {
  claim never panics
  claim every accident: Accident {
    if tells_of(statements, rehearsal, accident) { result == accident.incident }
  }

  statement = try statements.first_where(statement => statement.cause is :bumped(_))
  (:fall(prop), :bumped(snack)) = (statement.event, statement.cause) else return none
  prove every accident: Accident {
    if tells_of(statements, rehearsal, accident) {
      happened_on(accident, statement.event, accident.incident.beat)
    }
  }

  Incident {
    dish: try rehearsal.dish(snack),
    bumped: try rehearsal.piece(prop),
    beat: try deduce_beat(rehearsal, statements, statement.event),
  }
}
