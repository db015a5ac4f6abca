import ./dossier { Investigation, flat, investigate, reply }
import ./staging { Accident, Happening }

test "a witness tells their story, and anybody else says whom to ask" (seed: u64) {
  said = Game(seed).mystery.statements.first_where(said => said.event == :fall(:ladder))
    else panic("the ladder always falls")
  expect reply(Game(seed), "ask {said.witness.name} about the ladder")
    .contains("The ladder came down")
  expect reply(Game(seed), "ask tari about the ladder")
    == "Bu Tari: \"{said.witness.full_name()} is the one to ask about that.\""
}

test "a question that names nobody goes to whoever spoke last" {
  var game = Game(3)
  expect game.respond("what happened?").starts_with("Ki Darmo")
  _ = game.respond("ask sri")
  expect game.respond("and your part?")
    .starts_with("Bu Sri: \"In each cycle of sixteen, I play on beats 8 and 16.\"")
}

test "people and things that aren't there are said not to be" {
  expect reply(Game(3), each("ask harjo", "ask sri about harjo"))
    .starts_with("Pak Harjo couldn't come")
  expect reply(Game(3), "look at the melon").starts_with("There's no melon")
  expect reply(Game(3), "ask sri about lemper").starts_with("Nobody brought lemper")
}

test "only the furniture that was bumped has a smear" (seed: u64) {
  mystery = Game(seed).mystery
  incident = mystery.accident.incident
  for item in mystery.rehearsal.furniture {
    expect reply(Game(seed), "look {item.prop.name}")
        .contains("smear of {incident.dish.snack.trace}")
      == (item == incident.bumped)
  }
}

test "only tonight's suspects are paced and compared, and only to places in the hall" {
  expect reply(Game(3), each("pace harjo satay stool", "compare sri harjo"))
    .starts_with("Pak Harjo couldn't")
  expect reply(Game(3), each("pace tari stool", "compare drums 37")).starts_with("Bu Tari was busy")
  expect reply(Game(3), "pace satay melon").starts_with("There's no melon")
  expect reply(Game(3), each("pace", "pace sri")) == refusals.puzzled(:bad_route)
  expect reply(Game(3), "compare sri joko 37").contains("Joko")
  expect not reply(Game(3), "compare sri joko 37").contains("Karto")
}

fn innocents(game: Game) -> List<Person> {
  people = game.mystery.rehearsal.suspects.map(suspect => suspect.person)
  people.filter(person => person != game.mystery.culprit().person)
}

test "accusing the culprit wins, and brings the whole story" (seed: u64) {
  var game = Game(seed)
  ending = game.respond("accuse {game.mystery.culprit().person.name}")
  expect game.inquest.outcome == :solved
  expect ending.contains("BUMP") and ending.ends_with("You didn't miss a note either.")
  expect flat(ending).contains("That's beat {game.mystery.accident.incident.beat}.")
}

test "one mistake is forgiven, even if it's repeated, and a second ends the game" (seed: u64) {
  var game = Game(seed)
  others = innocents(game)
  expect game.respond("accuse {others[0].name}").ends_with("You may accuse once more.")
  expect game.respond("accuse {others[0].name}").contains("has been cleared")
  expect not game.is_over()

  if each(true, false) {
    expect game.respond("accuse {others[1].name}").contains("NOT SOLVED")
    expect game.inquest.outcome == :confessed
  } else {
    expect game.respond("accuse {game.mystery.culprit().person.name}").contains("a little late")
    expect game.inquest.outcome == :solved
  }
}

test "an accusation that makes no sense costs nothing" {
  var game = Game(3)
  _ = game.respond(
    each("accuse", "accuse tari", "accuse harjo", "accuse sri joko", "accuse ladder")
  )
  expect game.inquest == Game(3).inquest
}

test "giving up tells the story, and quitting doesn't" {
  expect reply(Game(3), "give up").contains("HOW IT HAPPENED")
  expect reply(Game(3), "quit")
    == "The rice pot keeps its secret. To come back to it, run with --seed 3"
}

test "the notebook holds only what has been heard, once each" {
  var game = Game(3)
  expect game.respond("notes").starts_with("Still to hear: Karto, Sri, Joko,")
  for line in ["karto", "ask karto about the sandal", "ask sri about her part"] {
    _ = game.respond(line)
  }

  expect game.respond("notes") == """
    Karto:  The sandal landed two beats after the crash came.
    Still to hear: Sri, Joko, Ratna, Endang, Dimas, Tari and Darmo.
    """
}

test "hints lead to the errand and its beat, and spoil a flawless finish" (seed: u64) {
  var game = Game(seed)
  incident = game.mystery.accident.incident
  expect game.respond("hint").ends_with("karto")
  for person in Person.all { _ = game.respond(person.name) }

  expect game.respond("hint").starts_with("Never mind")
  expect game.respond("hint").starts_with("The errand was to the {incident.dish.snack.name}")
  for _ in 0..2 {
    expect game.respond("hint").ends_with("compare {incident.beat}")
  }

  expect game.respond("accuse {game.inquest.culprit.name}").contains("a little late")
}

const vocabulary: List<Text> = [
  "ask", "about", "look", "pace", "compare", "accuse", "hint", "notes", "help", "who", "map",
  "tempo", "part", "snacks", "pot", "crash", "sandal", "gecko", "guilty", "everyone", "1", "37",
  "80", "é", "when",
]

fn every_word() -> List<Text> {
  vocabulary
    + Person.all.map(person => Text(person.name))
    + Prop.all.map(prop => Text(prop.name))
    + Snack.all.map(snack => Text(snack.name))
}

test "any two words get an answer that fits the terminal" (seed: u64) {
  set_time_limit(120s)
  start = Game(seed, each(Night.all))
  expect start.opening().lines().all(line => line.size < 80)
  for first in every_word() {
    for second in every_word() {
      var game = copy start
      answer = game.respond("{first} {second}")
      expect not answer.is_empty() and answer.lines().all(line => line.size < 80)
    }
  }
}

// The claims about statements stop short of their words, which this carries them on to.
test "the words of each statement give the true beat and cause, even the gecko's" (seed: u64) {
  Investigation { game, dossier: heard } = investigate(seed)
  Accident { incident, chain, happenings } = game.mystery.accident
  for Happening { event, beat } in happenings {
    thing = match event {
      :fall(prop) => prop.name
      :crash => "crash"
      :sandal => "sandal"
      :gecko => "gecko"
    }

    expect heard.beat_of("the {thing}") == beat
  }

  for at, prop in chain {
    story = heard.stories[heard.witness_to(prop.name) else panic("nobody heard the {prop}")]
    expect story.ends_with(
      if at == 0 {
        "smear of {incident.dish.snack.trace}.\""
      } else {
        "It was the {chain[at - 1].name} that knocked it.\""
      }
    )
  }
}

// Joko, who plays the hanging gongs, did it in mystery 1, and Ratna in mystery 3.
test "the word 'gong' doesn't always mean Karto" {
  expect reply(Game(1), "accuse the hanging gong player").starts_with("You name Mas Joko.")
  expect reply(Game(3), "I accuse Ratna of leaving before the second gong")
    .starts_with("You name Mbak Ratna.")
  expect reply(Game(3), "After the third gong, what did you hear, Sri?").starts_with("Bu Sri")
}

test "an accusation that's only half understood doesn't blame whoever it mentions" {
  var game = Game(3)
  line = each("accuse Ratan, not Sri", "accuse Sri's neighbor", "accuse Sri or Jokko")
  expect game.respond(line) == refusals.puzzled(:bad_accusation)
  expect game.inquest == Game(3).inquest
}

// Sri did it in neither mystery. "Не" means "not", and Dimas plays the small gongs.
test "a foreign word, or one for another player's instrument, isn't skipped in an accusation" {
  (seed, line, meant, culprit) = each(
    (u64(3), "accuse не sri", "accuse “Ratna”", "Mbak Ratna"),
    (3, "accuse sri или Джоко", "accuse “Ratna”", "Mbak Ratna"),
    (18, "accuse the small kettle gongs", "accuse the rack of small gongs", "Dik Dimas"),
  )
  night = each(Night.all)
  var game = Game(seed, night)
  expect game.respond(line) == "Name just one player, and nothing else, as in: accuse sri"
  expect game == Game(seed, night)

  ending = game.respond(meant)
  expect ending.starts_with("You name {culprit}.") and ending.contains("no hints and no mistakes")
}

// In mystery 3 Bu Tari says that the crash came then, which is beat 55.
test "a count of beats isn't taken for the number of a beat" {
  expect reply(Game(3), "compare 7 beats after the third big gong") == refusals.puzzled(:bad_beat)
}

test "a question reaches the witness that it's put to" {
  expect reply(Game(3), "What do you know about the ladder, Ratna?")
    .contains("The ladder came down")
  expect reply(Game(3), "Did Joko leave, Sri?").starts_with("Bu Sri")
  expect reply(Game(3), "Tell me all about the plank").starts_with("Ki Darmo")
}

test "a note that compare shows outside a player's part has been explained" {
  expect reply(Game(3), "ask joko about his part").contains("I play on beat 12.")
  expect reply(Game(3), "compare joko 79").ends_with("Joko kempul 76 0.9s 80 0.3s")
  expect reply(Game(3), "compare karto 3").contains("Karto gong 0 7.2s 16")
  expect reply(Game(3), "help").contains("beats 0 and 80")
}

// Mystery 3 has klepon, and no krupuk.
test "rice balls are the klepon and rice crackers the krupuk, but rice is the pot" {
  (line, plain, opening) = each(
    ("look rice balls", "look klepon", "You try the snacks"),
    ("pace rice balls ladder", "pace klepon ladder", "Each in turn tiptoes to the klepon"),
    ("ask sri about the rice ball", "ask sri about the klepon", "Bu Sri: \"You haven't eaten?"),
    ("look rice crackers", "look krupuk", "Nobody brought krupuk tonight"),
    ("compare rice crackers", "compare", "They hum their parts"),
    ("look rice", "look pot", "The rice pot sits upright"),
  )
  expect reply(Game(3), line) == reply(Game(3), plain) and reply(Game(3), line).starts_with(opening)
}

test "the lamp can be looked at" {
  expect reply(Game(3), "look at the lamp").contains("lamp lights")
}
