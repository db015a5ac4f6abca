// Plays hard nights by what's printed. The truth comes from the same seed's ordinary night.
import ./dossier {
  Dossier, Investigation, after, answer, between, blocks_of, flat, investigate, number, reply, word,
}
import ./game { Game }
import ./hard_dossier { Choice, Clue, ask_when, delay_of, fitting, numbers_in, read_clue }

fn check_answers(seed: u64) {
  truth = investigate(seed).dossier
  Investigation { game, dossier: heard } = investigate(seed, :hard)
  for thing in heard.subjects() {
    beat = truth.beat_of("the {thing}")
    expect truth.finding().beat + delay_of(heard, thing) == beat
    for player in heard.players {
      clue = read_clue(heard, reply(game, "{player.name}, when was the {thing}?"))
      expect clue.player == player and clue.sentence.starts_with("The {thing} ")
      expect clue.allows(beat)
    }
  }
}

test "every story is true, and so is every suspect's answer about every event" (seed: u64) {
  check_answers(seed)
}

test "every story and timing answer is true on each of the first 100 hard nights" {
  set_time_limit(120s)
  for seed in 1..=100 { check_answers(u64(seed)) }
}

// The hint treats the beats that fit alike. It has me compare at each, which works, and at no
// other.
fn check_advice(take game: Game, hint: Str, beats: [Int]) {
  advice = after(hint, "\n\n")
  expect numbers_in(advice) == beats
  expect advice.contains("try them all") == (beats.size > 1)
  expect advice.ends_with(beats.map(beat => "\n  compare {beat}").join(""))
  for beat in beats {
    expect game.respond("compare {beat}").contains("around beat {beat}.")
  }
}

// Does what the hints say until one lists beats, and returns those. Each suggestion has to be of
// use.
fn follow_hints(edit game: Game, heard: Dossier, edit clues: List<Clue>) -> List<Int> {
  expect game.respond("hint").starts_with("Never mind")
  expect game.respond("hint").starts_with("The errand was")
  loop {
    hint = game.respond("hint")
    beats = fitting(heard, clues)
    expect hint.lines().all(line => line.size < 80)
    if beats.size == 1 or clues.size == 3 {
      expect numbers_in(between(flat(hint), "your notes leave", ".")) == beats
      check_advice(game, hint, beats)
      return beats
    }

    expect numbers_in(hint).is_empty()
    clues.push(read_clue(heard, flat(game.respond(after(hint, "Try: ")))))
    expect fitting(heard, clues).size < beats.size
  }
}

// The ending gives the answers that the hints led to, and the beats that are left after each.
fn check_proof(proof_text: Str, heard: Dossier, clues: [Clue]) {
  parts = flat(proof_text).split_text(" Ask ").list()
  start = fitting(heard, [])
  expect parts[0].ends_with("any beat from {start[0]} to {start[start.size - 1]}.")
  expect parts.size - 1 == clues.size and clues.size <= 3

  for at, step in parts[1..] {
    Clue { player, sentence } = clues[at]
    thing = word(sentence, 1)
    expect step.starts_with("{player.name} when the {thing} ")
    expect step.contains(" the bump. {player.name}: {sentence} That leaves beat")
    expect numbers_in(between(step, "That leaves", ".")) == fitting(heard, clues[..at + 1])

    relation = between(step, ", ", " the bump")
    distance = if relation == "on the same beat as" { 0 } else { number(word(relation, 0)) }
    expect delay_of(heard, thing) == if relation.ends_with("before") { -distance } else { distance }
  }
}

fn solve(seed: u64) {
  truth = investigate(seed).dossier
  Investigation { game: start, dossier: heard } = investigate(seed, :hard)
  var game = copy start, clues = List<Clue>()
  expect follow_hints(edit game, heard, edit clues) == [truth.finding().beat]

  // All but the proof of the beat is as on the ordinary night, whose ending has its own tests.
  ending = answer(game, "give up")
  var blocks = blocks_of(ending), usual = blocks_of(answer(Game(seed), "give up"))
  at = blocks.find("HOW IT'S PROVED") else panic("the ending has a proof")
  check_proof(blocks.remove(at + 2), heard, clues)
  _ = usual.remove(at + 2)
  expect blocks == usual
  expect ending.lines().all(line => line.size < 80)
  expect ending == answer(Game(seed, :hard), "give up")
}

test "following the hints from the start settles the beat, as the ending shows" (seed: u64) {
  solve(seed)
}

test "following the hints settles the beat on each of the first 300 hard nights" {
  set_time_limit(120s)
  for seed in 1..=300 { solve(u64(seed)) }
}

test "after any questions of my own, the hints list just the beats that fit" (
  seed: u64,
  choices: [Choice; 3],
) {
  set_time_limit(120s)
  Investigation { game: start, dossier: heard } = investigate(seed, :hard)
  var game = copy start, clues = List<Clue>()
  for choice in choices[..each(1..=3)] { clues.push_unique(ask_when(edit game, heard, choice)) }

  expect follow_hints(edit game, heard, edit clues).has(investigate(seed).dossier.finding().beat)
}
