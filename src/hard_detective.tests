// Plays hard nights by what's printed. The truth comes from the same seed's ordinary night.
import ./dossier { Dossier, after, between, flat, investigate, reply, subject_of }
import ./game { Game }
import ./hard_dossier { Clue, delay_of, fitting, numbers_in, read_clue }

fn usual_night(seed: u64) -> Dossier {
  var game = Game(seed)
  investigate(edit game)
}

fn things_in(dossier: Dossier) -> List<Text> {
  dossier.stories.values().map(story => subject_of(story))
}

fn check_answers(seed: u64) {
  truth = usual_night(seed)
  var game = Game(seed, :hard)
  heard = investigate(edit game)
  for thing in things_in(heard) {
    beat = truth.beat_of("the {thing}")
    expect truth.finding().beat + delay_of(heard, thing) == beat
    for player in heard.players {
      clue = read_clue(heard, reply(game, "{player.name}, when was the {thing}?"))
      expect clue.player == player and clue.sentence.starts_with("The {thing} ")
      expect clue.allows(beat)
    }
  }
}

test "every story is true, and so is every suspect's answer about every event" (seed: u64) {
  check_answers(seed)
}

test "and so they are on each of the first 100 hard nights" {
  set_time_limit(120s)
  for seed in 1..=100 { check_answers(u64(seed)) }
}

// Does what the hints say until one lists beats, and returns those. Each suggestion has to be of
// use.
fn follow_hints(edit game: Game, heard: Dossier, edit clues: List<Clue>) -> List<Int> {
  expect game.respond("hint").starts_with("Never mind")
  expect game.respond("hint").starts_with("The errand was")
  loop {
    hint = game.respond("hint")
    beats = fitting(heard, clues)
    expect hint.lines().all(line => line.size < 80)
    if beats.size == 1 or clues.size == 3 {
      expect numbers_in(between(flat(hint), "your notes leave", ".")) == beats
      expect hint.ends_with("compare {beats[0]}")
      return beats
    }

    clues.push(read_clue(heard, flat(game.respond(after(hint, "Try: ")))))
    expect fitting(heard, clues).size < beats.size
  }
}

fn solve(seed: u64) {
  truth = usual_night(seed)
  var game = Game(seed, :hard), clues = List<Clue>()
  heard = investigate(edit game)
  expect follow_hints(edit game, heard, edit clues) == [truth.finding().beat]
}

test "following the hints from the start settles the beat" (seed: u64) { solve(seed) }

test "and does so on each of the first 300 hard nights" {
  set_time_limit(120s)
  for seed in 1..=300 { solve(u64(seed)) }
}

test "after any questions of my own, the hints list just the beats that fit" (
  seed: u64,
  choices: [(u8, u8); 3],
) {
  var game = Game(seed, :hard), clues = List<Clue>()
  heard = investigate(edit game)
  for (who, what) in choices[..each(1..=3)] {
    line = "ask {heard.players[who % 6].name} when {things_in(heard)[what % 8]}"
    clues.push_unique(read_clue(heard, flat(game.respond(line))))
  }

  expect follow_hints(edit game, heard, edit clues).has(usual_night(seed).finding().beat)
}
