// The test detective also checks the hints, in ending.tests and hard_detective.tests.
import ./dossier { investigate }
import ./game { Game }
import ./troupe { Person }

test "hints lead to the errand and its beat, and spoil a flawless finish" (seed: u64) {
  var game = Game(seed)
  mystery = Mystery(seed)
  incident = mystery.accident.incident
  expect game.respond("hint").ends_with("karto")
  for person in Person.all { _ = game.respond(person.name) }

  expect game.respond("hint").starts_with("Never mind")
  expect game.respond("hint").starts_with("The errand was to the {incident.dish.snack.name}")
  for _ in 0..2 {
    expect game.respond("hint").ends_with("compare {incident.beat}")
  }

  expect game.respond("accuse {mystery.culprit().person.name}").contains("a little late")
}

// On beat 18 only Wulan had time, and she's innocent.
test "with several beats and no question left, the last hint says to try them all" {
  var game = investigate(21, :hard).game
  for line in ["sri when parasol", "ratna when parasol", "wulan when pot"] {
    _ = game.respond("ask {line}")
  }

  for _ in 0..2 { _ = game.respond("hint") }
  expect game.respond("hint") == """
    For the bump, your notes leave beats 18, 19, 20, 21, 22 and 23.

    On the true beat, only one player HAD what the errand NEEDS. But a wrong
    beat can single out an innocent player, so try them all before you accuse:
      pace lemper parasol
      compare 18
      compare 19
      compare 20
      compare 21
      compare 22
      compare 23
    """
  expect game.respond("compare crash") == "Your notes don't give that beat yet. Try: hint"
}
