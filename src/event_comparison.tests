// Compares the parts at an event. The long exchanges are the owner's, word for word.
import ./dossier { Dossier, Investigation, answer, investigate, subject_of }
import ./game { Game }
import ./hard_dossier { Choice, Clue, ask_when, fitting }
import ./night { Night }

const not_yet: Str = "Your notes don't give that beat yet. Try: hint"

test "an event gives its beat and that beat's tables, and isn't a hint" {
  var game = investigate(3).game
  expect game.respond("compare ladder") == """
    The ladder came down on beat 41.

    You lay the parts side by side, around beat 41. Each o is a note.

    each beat                   |1.1s           |0.8s           |0.7s
    beat              28      32      36      40      44      48      52
    Karto  gong     . . . . . o . . . . . . . . . . . . . . . o . . . . . . .
    Sri    kenong   . . . . . o . . . . . . . o . . . . . . . o . . . . . . .
    Joko   kempul   . o . . . . . . . . . . . . . . . o . . . . . . . . . . .
    Ratna  suling   . o o o o . . . . . . . . . . . . o o o o . . . . . . . .
    Endang gambang  o o o . o o o . . . . . . . . . o o o . o o o . . . . . .
    Dimas  bonang   . . o o . . o o . . o . . . . . . . o o . . o o . . o . .
                                                ^ 41

                      last note         HAD   next note         HAD
                        on beat      BEFORE     on beat       AFTER
    Karto  gong              32        9.6s          48        5.6s
    Sri    kenong            40        0.8s          48        5.6s
    Joko   kempul            28       15.2s          44        2.4s
    Ratna  suling            31       11.0s          44        2.4s
    Endang gambang           33        8.5s          43        1.6s
    Dimas  bonang            37        4.1s          45        3.2s
    """
  expect game.respond("compare sri joko crash") == """
    The crash came on beat 55.

    You lay the parts side by side, around beat 55. Each o is a note.

    each beat       |0.8s           |0.7s           |0.5s           |0.4s
    beat                  44      48      52      56      60      64      68
    Sri    kenong   . . . . . . . o . . . . . . . o . . . . . . . o . . . . .
    Joko   kempul   . . . o . . . . . . . . . . . . . . . o . . . . . . . . .
                                                ^ 55

                      last note         HAD   next note         HAD
                        on beat      BEFORE     on beat       AFTER
    Sri    kenong            48        4.9s          56        0.7s
    Joko   kempul            44        8.1s          60        2.7s
    """
  expect game.respond("accuse ratna").contains("SOLVED, with no hints and no mistakes.")
}

test "compare takes the same names for events as a timing question does" {
  (line, heading, by_number) = each(
    ("compare gecko", "The gecko called on beat 14.", "compare 14"),
    ("compare the rice pot", "The plank flung the rice pot on beat 33.", "compare 33"),
    (
      "compare wulan when the plank flung the pot",
      "The plank flung the rice pot on beat 33.",
      "compare wulan 33",
    ),
    ("Compare the sandal, please.", "The sandal landed on beat 38.", "compare 38"),
    (
      "lay the parts before and after the umbrella",
      "The parasol sprang open on beat 27.",
      "compare 27",
    ),
  )
  game = investigate(157).game
  expect answer(game, line) == "{heading}\n\n{answer(game, by_number)}"
}

test "compare gives no event's beat until all eight stories are heard" {
  witnesses: List<Text> = ["karto", "sri", "joko", "ratna", "endang", "dimas", "tari", "darmo"]
  last = witnesses[each(0..8)]
  var game = Game(2)
  expect game.respond("compare crash") == not_yet
  for name in witnesses {
    _ = game.respond(if name == last { "ask {name} about your part" } else { "ask {name}" })
  }

  expect game.respond("compare stool") == not_yet
  _ = game.respond("ask {last}")
  (notes, tables) = (answer(game, "notes"), answer(game, "compare 31"))
  expect game.respond("compare stool") == "The stool went over on beat 31.\n\n{tables}"
  expect game.respond("notes") == notes
}

test "comparing at an event gives just the first refusal that applies" {
  two_events = "Name one beat or one event, as in: compare crash"
  (line, refusal) = each(
    (
      "compare tari crash ladder",
      "Bu Tari was busy on every beat, in full view, and isn't a suspect.",
    ),
    (
      "compare harjo crash",
      "Pak Harjo couldn't come tonight, and will be sorry to have missed it.",
    ),
    ("compare ladder stool", two_events),
    ("compare pot crash", two_events),
    ("compare broom mat", two_events),
    ("compare broom", "There's no broom here tonight. See the map."),
    ("compare mat", "The mat stayed where it was put."),
  )
  night = each(Night.all)
  expect answer(Game(3, night), line) == refusal
  expect answer(investigate(3, night).game, line) == refusal
}

test "in a comparison, a number outweighs an event, and a snack is no event" {
  game = investigate(157, each(Night.all)).game
  for (line, plain) in [
    ("compare ladder 40", "compare 40"),
    ("compare broom mat 40", "compare 40"),
    ("compare sticky rice", "compare"),
    ("compare sri rice balls", "compare sri"),
    ("compare crash rice balls satay tempeh sticky rice martabak krupuk", "compare crash"),
  ] {
    expect answer(game, line) == answer(game, plain)
  }

  expect answer(game, "compare crash 81")
    == "Give one beat from 1 to 80. Five beats after the second gong is: compare 37"
}

test "a hard night gives the beat once the timing answers have settled it" {
  expect answer(Game(4242, :hard), "compare crash") == not_yet

  var game = investigate(4242, :hard).game
  expect game.respond("compare parasol") == not_yet
  expect game.respond("ask sri when the parasol sprang open").ends_with("Two questions left.")
  expect game.respond("compare parasol") == not_yet

  settled = "The parasol sprang open on beat 30.\n\n{answer(game, "compare 30")}"
  expect game.respond("ask ratna when the ladder came down").ends_with("One question left.")
  expect game.respond("compare parasol") == settled
  expect game.respond("ask joko when the crash came").ends_with("No questions left.")

  notes = answer(game, "notes")
  expect game.respond("compare parasol") == settled
  expect game.respond("notes") == notes
  expect game.respond("accuse dimas").contains("SOLVED, with no hints and no mistakes.")
}

test "wasting the three questions doesn't earn the beat" {
  var game = investigate(4242, :hard).game
  for thing in ["pot", "crash", "sandal"] { _ = game.respond("ask karto when the {thing}") }
  expect answer(game, "notes").ends_with("No questions left.")
  expect game.respond("compare parasol") == not_yet
}

test "even an answer that's right on a note gives no beat without the stories" {
  var game = Game(4242, :hard)
  expect game.respond("ask ratna when the ladder came down").contains("right on")
  expect game.respond("compare ladder") == not_yet
}

// Compares at every event. `truth` is the seed's ordinary night, whose stories give the beats.
fn check_events(game: Game, truth: Dossier, is_known: Bool) {
  var played = copy game
  for thing in truth.subjects() + ["pot"] {
    subject = if thing == "pot" { subject_of(truth.stories["Darmo"]) } else { thing }
    beat = truth.beat_of("the {subject}")
    for names in ["", "joko sri"] {
      compared = played.respond("compare {names} {thing}")
      if is_known {
        heading = compared.cut('\n').0
        expect heading.starts_with("The {subject} ") and heading.ends_with(" on beat {beat}.")
        expect compared == "{heading}\n\n{played.respond("compare {names} {beat}")}"
      } else {
        expect compared == not_yet
      }
    }
  }

  expect played == game
}

test "every event is compared on the beat that the stories give, and nothing changes" (seed: u64) {
  set_time_limit(120s)
  Investigation { game, dossier } = investigate(seed)
  check_events(game, dossier, true)
}

test "after any timing questions, a hard night gives the beats just if one bump fits" (
  seed: u64,
  choices: [Choice; 3],
) {
  set_time_limit(120s)
  truth = investigate(seed).dossier
  Investigation { game: start, dossier: heard } = investigate(seed, :hard)
  var game = copy start, clues = List<Clue>()
  check_events(game, truth, false)
  for choice in choices {
    clues.push(ask_when(edit game, heard, choice))
    check_events(game, truth, fitting(heard, clues).size == 1)
  }
}

test "the help tells of comparing at an event" {
  expect answer(Game(3, each(Night.all)), "help").contains("\n  compare crash ")
}
