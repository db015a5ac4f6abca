import ./dossier { investigate }
import ./mystery { Mystery }
import ./staging { Happening }

fn testimony_for(seed: u64) -> (Evening, List<Statement>) {
  var rng = random.new(seed)
  company = staging.draw_company(edit rng)
  evening = staging.draw_evening(edit rng, company)
  statements = draw_statements(edit rng, evening)
  (evening, statements)
}

test "the statements put every event on the beat where it happened" (seed: u64) {
  (evening, statements) = testimony_for(seed)
  for happening in evening.accident.happenings {
    expect deduce_beat(evening.rehearsal, statements, happening.event) == happening.beat
  }

  expect deduce(evening.rehearsal, statements) == evening.accident.incident
}

test "everybody tells of one thing, and the bump takes two witnesses or more" (seed: u64) {
  (evening, statements) = testimony_for(seed)
  expect statements.size == 8 and Set.of(statements.map(said => said.witness)).size == 8
  expect trail(statements, :fall(evening.accident.chain[0])) is some(steps) and steps.size >= 2
}

fn said(event: Event, landmark: Landmark, offset: Int) -> Statement {
  Statement { witness: :tari, event, cause: :unstated, landmark, offset }
}

test "the crash came just after the third big gong, and the sandal landed two strokes later" {
  (evening, _) = testimony_for(1)
  statements = [said(:sandal, :event(:crash), 2), said(:crash, :gong(3), 1)]
  expect deduce_beat(evening.rehearsal, statements, :crash) == 49
  expect deduce_beat(evening.rehearsal, statements, :sandal) == 51
}

test "the kenong's second note after the first gong falls with the second gong" {
  (evening, _) = testimony_for(1)
  expect beat_in_music(evening.rehearsal, :note(:sri, 1, 1)) == 24
  expect beat_in_music(evening.rehearsal, :note(:sri, 1, 2)) == 32
  expect beat_in_music(evening.rehearsal, :note(:sri, 1, 3)) is none
}

test "a trail that breaks off, or goes round in a circle, proves nothing" {
  expect trail([said(:sandal, :event(:crash), 2)], :sandal) is none
  expect trail([said(:sandal, :event(:crash), 2), said(:crash, :event(:sandal), -2)], :sandal)
    is none
}

// The claims about statements stop short of their words, which this carries them on to.
test "the words of each statement give the true beat and cause, even the gecko's" (seed: u64) {
  heard = investigate(seed).dossier
  Accident { incident, chain, happenings } = Mystery(seed).accident
  for Happening { event, beat } in happenings {
    thing = match event {
      :fall(prop) => prop.name
      :crash => "crash"
      :sandal => "sandal"
      :gecko => "gecko"
    }

    expect heard.beat_of("the {thing}") == beat
  }

  for at, prop in chain {
    story = heard.stories[heard.witness_to(prop.name) else panic("nobody heard the {prop}")]
    expect story.ends_with(
      if at == 0 {
        "smear of {incident.dish.snack.trace}.\""
      } else {
        "It was the {chain[at - 1].name} that knocked it.\""
      }
    )
  }
}
