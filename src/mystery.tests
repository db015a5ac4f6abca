import ./troupe { Person }

// Acts the errand out against a plain list of when each note sounds. It uses none of the game's own
// arithmetic.
fn misses_a_note(suspect: Suspect, hall: Rehearsal, incident: Incident) -> Bool {
  var times: List<Int> = [0]
  for length in hall.tempo.lengths {
    for _ in 0..8 { times.push(times[times.size - 1] + length) }
  }

  stops = [suspect.seat, incident.dish.spot, incident.bumped.spot, suspect.seat]
  legs = List.filled_by(3, at => {
    steps = (stops[at].x - stops[at + 1].x).abs() + (stops[at].y - stops[at + 1].y).abs()
    steps * suspect.person.stride
  })

  leaves = times[incident.beat] - legs[1] - incident.dish.snack.serving_time - legs[0]
  returns = times[incident.beat] + legs[2]
  if leaves < 0 or returns > times[80] { return true }
  for beat in 1..=80 {
    if suspect.part.notes[(beat + 15) % 16] and leaves < times[beat] < returns { return true }
  }

  false
}

test "everybody but the culprit would have missed a note" (seed: u64) {
  mystery = Mystery(seed)
  for suspect in mystery.rehearsal.suspects {
    expect misses_a_note(suspect, mystery.rehearsal, mystery.accident.incident)
      == (suspect != mystery.culprit())
  }
}

test "a seed always deals the same mystery" (seed: u64) { expect Mystery(seed) == Mystery(seed) }

test "any of the eight players may be guilty, and none of them usually is" {
  var guilty = Map<Person, Int>()
  for seed in 0..200 { guilty.increment(Mystery(u64(seed)).culprit().person) }
  expect guilty.size == 8
  expect guilty.all((_, count) => 10 <= count <= 50)
}
