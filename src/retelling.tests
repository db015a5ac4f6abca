// Returns each beat's number, and what's told of it.
fn told_beats(mystery: Mystery) -> List<(Int, Text)> {
  var beats = List<(Int, Text)>()
  for line in beat_by_beat(mystery).lines()[1..] {
    if line[..4].trim().to_int() is some(beat) { beats.push((beat, "")) }
    edit last = beats[beats.size - 1]
    last.1.add("{line[14..]} ")
  }

  beats
}

test "no beat is skipped, and each mishap is told on its own beat" (seed: u64) {
  mystery = Mystery(seed)
  beats = told_beats(mystery)
  for at, (beat, text) in beats {
    expect beat == beats[0].0 + at
    expect text.contains("BUMP") == (beat == mystery.accident.incident.beat)
    expect text.contains("RICE POT")
      == (beat == mystery.accident.beat_of(:fall(mystery.accident.thrower())))
    expect text.contains("CRASH") == (beat == mystery.accident.beat_of(:crash))
  }
}

test "the culprit leaves, eats, bumps, sits and plays, once each and in that order" (seed: u64) {
  mystery = Mystery(seed)
  story = told_beats(mystery).map(((_, text)) => text).join("")
  steps: List<Text> = [
    "plays a lovely note",
    helping(mystery.accident.incident.dish.snack),
    "starts back",
    "BUMP",
    "sits down",
    "dead on time",
  ]
  expect steps.all(step => story.count(step) == 1)
  expect steps.filter_map(step => story.find_bytes(step)).is_sorted()
}

test "a thing is still in motion only on the beat after it was set going" (seed: u64) {
  mystery = Mystery(seed)
  for (beat, text) in told_beats(mystery) {
    for happening in mystery.accident.happenings {
      if in_motion(happening.event) is some(words) and text.contains(words) {
        expect beat == happening.beat + 1
      }
    }
  }
}
