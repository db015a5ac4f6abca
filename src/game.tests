fn reply(seed: u64, line: Str) -> Text {
  var game = Game(seed)
  game.respond(line).words().list().join(" ")
}

test "a witness tells their story, and anybody else says whom to ask" (seed: u64) {
  said = Game(seed).mystery.statements.first_where(said => said.event == :fall(:ladder))
    else panic("the ladder always falls")
  expect reply(seed, "ask {said.witness.name} about the ladder").contains("The ladder came down")
  expect reply(seed, "ask tari about the ladder")
    == "Bu Tari: \"{said.witness.full_name()} is the one to ask about that.\""
}

test "a question that names nobody goes to whoever spoke last" {
  var game = Game(3)
  expect game.respond("what happened?").starts_with("Ki Darmo")
  _ = game.respond("ask sri")
  expect game.respond("and your part?")
    .starts_with("Bu Sri: \"In each cycle of sixteen, I play on beats 8 and 16.\"")
}

test "people and things that aren't there are said not to be" {
  expect reply(3, each("ask harjo", "ask sri about harjo")).starts_with("Pak Harjo couldn't come")
  expect reply(3, "look at the melon").starts_with("There's no melon")
  expect reply(3, "ask sri about lemper").starts_with("Nobody brought lemper")
}

test "only the furniture that was bumped has a smear" (seed: u64) {
  mystery = Game(seed).mystery
  incident = mystery.accident.incident
  for item in mystery.rehearsal.furniture {
    expect reply(seed, "look {item.prop.name}").contains("smear of {incident.dish.snack.trace}")
      == (item == incident.bumped)
  }
}

test "only tonight's suspects are paced and compared, and only to places in the hall" {
  expect reply(3, each("pace harjo satay stool", "compare sri harjo"))
    .starts_with("Pak Harjo couldn't")
  expect reply(3, each("pace tari stool", "compare drums 37")).starts_with("Bu Tari was busy")
  expect reply(3, "pace satay melon").starts_with("There's no melon")
  expect reply(3, each("pace", "pace sri")) == briefing.puzzled(:bad_route)
  expect reply(3, "compare sri joko 37").contains("Joko")
  expect not reply(3, "compare sri joko 37").contains("Karto")
}
