// How a game is won, lost or left, and that it has an answer for any line.
import ./dossier { flat, reply }

fn innocents(game: Game) -> List<Person> {
  people = game.mystery.rehearsal.suspects.map(suspect => suspect.person)
  people.filter(person => person != game.mystery.culprit().person)
}

test "accusing the culprit wins, and brings the whole story" (seed: u64) {
  var game = Game(seed)
  ending = game.respond("accuse {game.mystery.culprit().person.name}")
  expect game.inquest.outcome == :solved
  expect ending.contains("BUMP") and ending.ends_with("You didn't miss a note either.")
  expect flat(ending).contains("That's beat {game.mystery.accident.incident.beat}.")
}

test "one mistake is forgiven, even if it's repeated, and a second ends the game" (seed: u64) {
  var game = Game(seed)
  others = innocents(game)
  expect game.respond("accuse {others[0].name}").ends_with("You may accuse once more.")
  expect game.respond("accuse {others[0].name}").contains("has been cleared")
  expect not game.is_over()

  if each(true, false) {
    expect game.respond("accuse {others[1].name}").contains("NOT SOLVED")
    expect game.inquest.outcome == :confessed
  } else {
    expect game.respond("accuse {game.mystery.culprit().person.name}").contains("a little late")
    expect game.inquest.outcome == :solved
  }
}

test "the first accusation of a suspect ends a hard night" (seed: u64) {
  set_time_limit(120s)
  (hard_night, usual_night) = (Game(seed, :hard), Game(seed))
  given_up = reply(hard_night, "give up")
  for name in [
    "Karto", "Sri", "Joko", "Ratna", "Harjo", "Endang", "Dimas", "Wulan", "Tari", "Darmo",
  ] {
    var game = copy hard_night
    ending = flat(game.respond("accuse {name}"))
    usual = reply(usual_night, "accuse {name}")
    if usual.ends_with("You may accuse once more.") {
      rebuttal = usual.trim_suffix("You may accuse once more.")
      expect game.is_over() and ending == rebuttal + given_up
    } else if usual.starts_with("You name") {
      expect game.is_over() and ending.ends_with("You didn't miss a note either.")
    } else {
      expect not game.is_over() and ending == usual
    }
  }
}

test "giving up tells the story, and quitting doesn't" {
  expect reply(Game(3), "give up").contains("HOW IT HAPPENED")
  expect reply(Game(3), "quit")
    == "The rice pot keeps its secret. To come back to it, run with --seed 3"
}

const vocabulary: List<Text> = [
  "ask", "about", "look", "pace", "compare", "accuse", "hint", "notes", "help", "who", "map",
  "tempo", "part", "snacks", "pot", "crash", "sandal", "gecko", "guilty", "everyone", "1", "37",
  "80", "é", "when",
]

fn every_word() -> List<Text> {
  vocabulary
    + Person.all.map(person => Text(person.name))
    + Prop.all.map(prop => Text(prop.name))
    + Snack.all.map(snack => Text(snack.name))
}

test "any two words get an answer that fits the terminal" (seed: u64) {
  set_time_limit(120s)
  start = Game(seed, each(Night.all))
  expect start.opening().lines().all(line => line.size < 80)
  for first in every_word() {
    for second in every_word() {
      var game = copy start
      answer = game.respond("{first} {second}")
      expect not answer.is_empty() and answer.lines().all(line => line.size < 80)
    }
  }
}
