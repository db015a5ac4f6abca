import ./mystery { Mystery }

// A slow model, which goes by what really happened and tries every question at every turn. Two
// beats get the same answer if the player has had as many notes by each, and plays on both or
// neither.
fn model_settles(beats: [Int], players: [Suspect], accident: Accident, count: Int) -> Bool {
  if beats.size == 1 { return true }
  if count == 0 { return false }

  players.any(player => accident.happenings.any(happening => {
    groups = beats.group_by(bump => {
      beat = bump + happening.beat - accident.incident.beat
      notes = List.filled_by(beat + 1, at => player.part.sounds_on(at))
      (notes.count(is_note => is_note), notes[beat])
    })

    groups.size > 1 and groups.all((_, group) => model_settles(group, players, accident, count - 1))
  }))
}

fn possible_bumps(accident: Accident) -> List<Int> {
  List.filled_by(81, beat => beat).filter(bump => {
    accident.happenings.all(happening => 0 <= bump + happening.beat - accident.incident.beat <= 80)
  })
}

fn search_among(players: [Suspect], mystery: Mystery) -> Search {
  Search.of(Rehearsal { ..mystery.rehearsal, suspects: players }, mystery.statements)
    else panic("true stories fit some beat")
}

test "the search starts from every beat that keeps the events within the piece" (seed: u64) {
  mystery = Mystery(seed, :hard)
  window = search_among(mystery.rehearsal.suspects, mystery).window
  expect List.filled_by(window.size(), at => window.first + at) == possible_bumps(mystery.accident)
}

// No seed is known whose whole company can't settle it, so these nights have only two suspects.
test "a night is fair just when the slow model can settle it" {
  set_time_limit(120s)
  var verdicts = Set<Bool>()
  for seed in 1..=30 {
    mystery = Mystery(u64(seed), :hard)
    for players in mystery.rehearsal.suspects.chunks(2) {
      is_fair = search_among(players, mystery).is_fair()
      expect is_fair
        == model_settles(possible_bumps(mystery.accident), players, mystery.accident, 3)
      verdicts.add(is_fair)
    }
  }

  expect verdicts.size == 2
}
