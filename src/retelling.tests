import ./dossier { Row, retold_rows }

test "no beat is skipped, and each mishap is told on its own beat" (seed: u64) {
  mystery = Mystery(seed)
  rows = retold_rows(beat_by_beat(mystery))
  for at, Row { beat, text, .. } in rows {
    expect beat == rows[0].beat + at
    expect text.contains("BUMP") == (beat == mystery.accident.incident.beat)
    expect text.contains("RICE POT")
      == (beat == mystery.accident.beat_of(:fall(mystery.accident.thrower())))
    expect text.contains("CRASH") == (beat == mystery.accident.beat_of(:crash))
  }
}

test "the culprit leaves, eats, bumps, sits and plays, once each and in that order" (seed: u64) {
  mystery = Mystery(seed)
  story = retold_rows(beat_by_beat(mystery)).map(row => row.text).join("")
  steps: List<Text> = [
    "plays a lovely note",
    helping(mystery.accident.incident.dish.snack),
    "starts back",
    "BUMP",
    "sits down",
    "dead on time",
  ]
  expect steps.all(step => story.count(step) == 1)
  expect steps.filter_map(step => story.find_bytes(step)).is_sorted()
}

test "a thing is still in motion only on the beat after it was set going" (seed: u64) {
  mystery = Mystery(seed)
  for Row { beat, text, .. } in retold_rows(beat_by_beat(mystery)) {
    for happening in mystery.accident.happenings {
      if in_motion(happening.event) is some(words) and text.contains(words) {
        expect beat == happening.beat + 1
      }
    }
  }
}
