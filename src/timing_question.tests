// Which lines are timing questions, whom they're put to, and what they cost. The long exchanges are
// the owner's, word for word.
import ./dossier { flat, play, reply }
import ./game { Game }
import ./samples { cast_of }

test "on a hard night, any question with the word 'when' is a timing question" {
  line = each(
    "ask sri when the ladder fell",
    "When did the ladder fall, Sri?",
    "SRI, WHEN'S THE LADDER?",
    "ask the kenong player when ladder",
    "ask sri about when the ladder fell",
    "After the second gong, when did the ladder fall, Bu Sri?",
  )
  expect parse(line, :hard) == :ask_when(:sri, [:prop(:ladder)])
  expect parse(line) == :ask(:sri, :prop(:ladder))
}

test "a timing question has to name one player" {
  line = each(
    "when",
    "When did the ladder fall?",
    "ask sri and joko when the crash came",
    "Sri, when did Joko hear the crash?",
    "ask everybody when the crash came",
  )
  expect parse(line, :hard) == :muddled(:bad_timing)
}

test "a command with 'when' in it, or a question without, is read as on any night" {
  line = each(
    "accuse sri of being away when the ladder fell",
    "look at the stool when you can",
    "hint when",
    "ask sri what time the ladder fell",
    "Whenever you like, Sri",
  )
  expect parse(line, :hard) == parse(line)
}

test "wherever a command's word stands, its line is never a timing question" (person: Person) {
  question: List<Text> = ["now", "ask", person.called, "when", "the", "ladder", "fell"]
  at = each(0..=question.size)
  line = (question[..at] + [each("accuse", "Compare,", "pace")] + question[at..]).join(" ")
  expect parse(line, :hard) is not :ask_when(_, _)
  expect (parse(line, :hard) == parse(line)) == (at == 0)
}

test "a timing question reaches a player who is addressed by their instrument" (seed: u64) {
  for (person, described) in cast_of(seed) {
    for instrument in [described, "the {person.instrument}", Text(person.instrument)] {
      for line in [
        "ask {instrument} when the crash came",
        "Please ask {instrument} exactly when the crash came, counting from the gong",
        "{instrument} when crash",
        "{instrument} crash when",
        "{instrument} tell me when the crash came",
        "Hello, {instrument}: any idea when the crash came? After which gong?",
        "{person.full_name()}, {instrument}, when did the crash come?",
        "When did the crash come, before or after, {instrument} player?",
        "Next, {instrument} player: when did the crash come?",
      ] {
        expect parse(line, :hard) == :ask_when(person, [:crash])
      }

      expect parse("ask tari and {instrument} when the crash came", :hard) == :muddled(:bad_timing)
    }
  }
}

test "mentioning an instrument never changes whom a timing question is put to" (seed: u64) {
  for (person, described) in cast_of(seed) {
    for instrument in [described, "the {person.instrument}"] {
      for question in [
        "when did the crash come, counting from {instrument}?",
        "when did the crash come, relative to {instrument}?",
        "when did the crash come? Was it on {instrument}?",
        "when did the crash come, {instrument}?",
        "when did the crash come after the {person.instrument} player's first note?",
        "was {instrument} sounding when the crash came?",
        "{instrument} rang when the crash came?",
        "{instrument} 3, was that when the crash came?",
        "with {instrument} as a guide, when did the crash come?",
      ] {
        expect parse(question, :hard) == :muddled(:bad_timing)
        expect parse("Joko, {question}", :hard) == :ask_when(:joko, [:crash])
        expect parse("{question}, Joko?", :hard) == :ask_when(:joko, [:crash])
      }
    }
  }
}

test "the drummer and the dalang are people, and not instruments" {
  (name, person) = each(("drummer", Person.tari), ("dalang", :darmo), ("puppeteer", :darmo))
  expect parse("When did the crash come, {name}?", :hard) == :ask_when(person, [:crash])
}

test "there are three timing questions, and a repeat is free" {
  lines: List<Text> = [
    "ask sri when the ladder fell",
    "Joko, when did the stool go over?",
    "When did the ladder fall, Sri?",
    "ask ratna when the gecko called",
    "ask dimas when the crash came",
    "ask the kenong player when ladder",
    "ask ratna",
    "notes",
  ]
  expect play(Game(3, :hard), lines) == """
    Bu Sri: "The ladder came down after my first note following the second big
    gong, and before my next note."
    Two questions left.

    Mas Joko: "The stool went over right on my first note following the second
    big gong."
    One question left.

    Bu Sri: "The ladder came down after my first note following the second big
    gong, and before my next note."
    One question left.

    Mbak Ratna: "The gecko called after my fourth note following the second big
    gong, and before my next note."
    No questions left.

    The caretaker is jingling his keys. There's no time for another.

    Bu Sri: "The ladder came down after my first note following the second big
    gong, and before my next note."
    No questions left.

    Mbak Ratna reports it like the end of a night shift.
    "There was a long bamboo rattle, rather like a bad angklung. The ladder came
    down. Nothing fell on it. Somebody bumped it, on the way back from the
    snacks: it has a fresh smear of palm sugar."

    Ratna:  The ladder came down. Nothing fell on it. Somebody bumped it, on the
            way back from the snacks: it has a fresh smear of palm sugar.
    Sri:    The ladder came down after my first note following the second big
            gong, and before my next note.
    Joko:   The stool went over right on my first note following the second big
            gong.
    Ratna:  The gecko called after my fourth note following the second big gong,
            and before my next note.
    Still to hear: Karto, Sri, Joko, Endang, Dimas, Tari and Darmo.
    No questions left.
    """
}

test "a question that gets no timing answer costs nothing" {
  lines: List<Text> = [
    "ask tari when the crash came",
    "ask darmo when the pot flew",
    "ask harjo when the ladder fell",
    "ask sri when the broom fell",
    "ask sri when the mat unrolled",
    "When did the ladder fall?",
    "ask sri when",
    "ask sri when the ladder hit the stool",
    "ask sri and joko when the crash came",
    "ask sri about the ladder",
    "ask sri about the parasol",
    "accuse tari",
    "ask endang when the sandal landed",
  ]
  expect play(Game(3, :hard), lines) == """
    Bu Tari: "I was busy on every beat, and they've all run together."

    Ki Darmo: "I was busy on every beat, and they've all run together."

    Pak Harjo couldn't come tonight, and will be sorry to have missed it.

    There's no broom here tonight. See the map.

    Bu Sri: "That, at least, stayed where it was put."

    Name one suspect and one event, as in: ask sri when the crash came

    Name one suspect and one event, as in: ask sri when the crash came

    Name one suspect and one event, as in: ask sri when the crash came

    Name one suspect and one event, as in: ask sri when the crash came

    Bu Sri: "Mbak Ratna is the one to ask about that."

    Bu Sri answers as if counting out your change.
    "There was a whump, like a hen being surprised. The parasol sprang open
    three beats after the stool went over. It was the stool that knocked it."

    Bu Tari was busy on every beat, in full view, and isn't a suspect.

    Bu Endang: "The sandal landed after my first note following the third big
    gong, and before my next note."
    Two questions left.
    """
}

test "a command that doesn't come first isn't taken for a timing question" {
  lines: List<Text> = [
    "Now I accuse Ratna of being away when the ladder fell",
    "Ratna, I accuse you of being away when the ladder fell",
    "Now compare Sri when the ladder fell",
    "Now pace Sri to the ladder when it fell",
    "notes",
    "ask sri when the ladder fell",
  ]
  expect play(Game(3, :hard), lines) == """
    Put the command first, as in: accuse sri

    Put the command first, as in: accuse sri

    Put the command first, as in: accuse sri

    Put the command first, as in: accuse sri

    Still to hear: Karto, Sri, Joko, Ratna, Endang, Dimas, Tari and Darmo.
    Three questions left.

    Bu Sri: "The ladder came down after my first note following the second big
    gong, and before my next note."
    Two questions left.
    """
}

test "an instrument that's only mentioned isn't asked a timing question" {
  lines: List<Text> = [
    "When did the ladder fall, counting from the gong?",
    "Which gong was it when the ladder fell?",
    "When did the ladder fall, counting from the kenong?",
    "Sri, when did the ladder fall? After which gong?",
    "ask the gong when the crash came",
    "When did the stool go over, flute player?",
    "notes",
  ]
  expect play(Game(3, :hard), lines) == """
    Name one suspect and one event, as in: ask sri when the crash came

    Name one suspect and one event, as in: ask sri when the crash came

    Name one suspect and one event, as in: ask sri when the crash came

    Bu Sri: "The ladder came down after my first note following the second big
    gong, and before my next note."
    Two questions left.

    Mbah Karto: "The crash came after the third big gong, and before my next
    note."
    One question left.

    Mbak Ratna: "The stool went over right on my first note following the second
    big gong."
    No questions left.

    Sri:    The ladder came down after my first note following the second big
            gong, and before my next note.
    Karto:  The crash came after the third big gong, and before my next note.
    Ratna:  The stool went over right on my first note following the second big
            gong.
    Still to hear: Karto, Sri, Joko, Ratna, Endang, Dimas, Tari and Darmo.
    No questions left.
    """
}

fn after_questions(count: Int) -> Game {
  var game = Game(3, :hard)
  for name in ["karto", "sri", "joko"][..count] { _ = game.respond("ask {name} when the pot flew") }
  game
}

test "a free question gets the same answer, and is free, however many are left" {
  line = each(
    "ask tari when the crash came",
    "ask harjo when the crash came",
    "ask sri when the mat unrolled",
    "ask sri when the broom fell",
    "ask sri when the ladder fell on the lemper",
    "ask sri when the klepon went",
    "ask sri when the pot hit the ladder",
    "when did the crash come?",
  )
  var game = after_questions(each(0..=3))
  notes = reply(game, "notes")
  expect flat(game.respond(line)) == reply(after_questions(0), line)
  expect reply(game, "notes") == notes
}

test "whoever answers a timing question has spoken last, and a fourth changes nothing" {
  var game = after_questions(3)
  expect reply(game, "what did you hear?").starts_with("Mas Joko")
  expect game.respond("ask ratna when the crash came").starts_with("The caretaker")
  expect game == after_questions(3)
}

test "on an ordinary night, 'when' is nothing special" {
  lines: List<Text> = [
    "ask sri when the crash came",
    "When did the ladder fall, Ratna?",
    "notes",
    "accuse joko",
  ]
  expect play(Game(3), lines) == """
    Bu Sri: "Bu Tari is the one to ask about that."

    Mbak Ratna reports it like the end of a night shift.
    "There was a long bamboo rattle, rather like a bad angklung. The ladder came
    down six beats before the parasol sprang open. Nothing fell on it. Somebody
    bumped it, on the way back from the snacks: it has a fresh smear of palm
    sugar."

    Ratna:  The ladder came down six beats before the parasol sprang open.
            Nothing fell on it. Somebody bumped it, on the way back from the
            snacks: it has a fresh smear of palm sugar.
    Still to hear: Karto, Sri, Joko, Endang, Dimas, Tari and Darmo.

    The troupe, who can all count, put their heads together and run the passage
    again. It can't be done: Mas Joko needed 3.6s to get back, and had 2.4s. You
    apologize, and fetch a glass of tea.

    You may accuse once more.
    """
}
