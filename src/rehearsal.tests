import ./samples { sample_tempo }

// From the seat at (4, 3), it's 6 paces to the dish, 2 more to the stool, and 6 home.
fn incident_on(beat: Beat) -> Incident {
  Incident {
    dish: Dish { snack: :klepon, spot: Spot { x: 0, y: 1 } },
    bumped: Furniture { prop: :stool, spot: Spot { x: 1, y: 0 } },
    beat,
  }
}

fn seated(person: Person, pattern: Str) -> Suspect {
  Suspect { person, seat: Spot { x: 4, y: 3 }, part: Part.of(pattern) }
}

test "an errand is the walk out, the serving, and the walk home" {
  incident = incident_on(20)
  expect seated(:ratna, "o").errand(incident.dish, incident.bumped)
    == Span { before: 8 * 5 + 10, after: 6 * 5 }
}

test "the same rest is an opportunity early, and an alibi later" {
  ratna = seated(:ratna, ".......o.......o")
  expect ratna.had_time(sample_tempo(), incident_on(21))
  expect ratna.had_time(sample_tempo(), incident_on(21 + 16))  // She has exactly the 5.0s and 3.0s.
  expect not ratna.had_time(sample_tempo(), incident_on(21 + 32))
}

test "a long rest is no use if the bump comes at its very start or end" {
  ratna = seated(:ratna, "o")
  expect not ratna.had_time(sample_tempo(), incident_on(each(17, 18, 20, 31, 32, 33)))
  expect ratna.had_time(sample_tempo(), incident_on(each(21, 30)))
}

test "the margin is the time to spare on the tighter side of the bump" {
  ratna = seated(:ratna, ".......o.......o")  // She needs 5.0s before it, and 3.0s after.
  expect ratna.margin(sample_tempo(), incident_on(20)) == 4 * 16 - 50
  expect ratna.margin(sample_tempo(), incident_on(22)) == 2 * 16 - 30
  expect ratna.margin(sample_tempo(), incident_on(23)) == 16 - 30
  expect ratna.margin(sample_tempo(), incident_on(24)) == -50
}

fn who_had_time(suspects: [Suspect]) -> Int? {
  rehearsal = Rehearsal { tempo: sample_tempo(), suspects, dishes: [], furniture: [] }
  rehearsal.only_one_with_time(incident_on(24))
}

test "a rehearsal names a suspect only if nobody else had time" {
  busy = seated(:dimas, "o.o.o.o.o.o.o.o.")
  idle = seated(:ratna, "o")
  expect who_had_time([busy, idle]) == 1
  expect who_had_time([busy, busy]) is none
  expect who_had_time([idle, busy, idle]) is none
  expect who_had_time([]) is none
}
