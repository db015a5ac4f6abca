// What a question or a look turns up. The test detective tries them all in answers.tests.
import ./dossier { reply }
import ./game { Game }

test "a witness tells their story, and anybody else says whom to ask" (seed: u64) {
  said = Mystery(seed).statements.first_where(said => said.event == :fall(:ladder))
    else panic("the ladder always falls")
  expect reply(Game(seed), "ask {said.witness.name} about the ladder")
    .contains("The ladder came down")
  expect reply(Game(seed), "ask tari about the ladder")
    == "Bu Tari: \"{said.witness.full_name()} is the one to ask about that.\""
}

test "only the furniture that was bumped has a smear" (seed: u64) {
  mystery = Mystery(seed)
  incident = mystery.accident.incident
  for item in mystery.rehearsal.furniture {
    expect reply(Game(seed), "look {item.prop.name}")
        .contains("smear of {incident.dish.snack.trace}")
      == (item == incident.bumped)
  }
}

test "the lamp can be looked at" {
  expect reply(Game(3), "look at the lamp").contains("lamp lights")
}
