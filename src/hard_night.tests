// Plays hard nights. The long exchanges are the owner's, word for word.
import ./dossier { flat, investigate, reply }
import ./game { Game }
import ./night { Night }

fn play(seed: u64, lines: [Text], night: Night = :hard) -> Text {
  var game = Game(seed, night)
  lines.map(line => game.respond(line)).join("\n\n")
}

test "the stories and the notes have no gong in them" {
  lines: List<Text> = [
    "ask karto",
    "ask sri",
    "ask joko",
    "ask ratna",
    "ask endang",
    "ask dimas",
    "ask tari",
    "ask darmo",
    "notes",
  ]
  expect play(3, lines) == """
    Mbah Karto lets the question ring until it has quite died away.
    "There was one soft slap, well after we thought it was all over. The sandal
    landed two beats after the crash came."

    Bu Sri answers as if counting out your change.
    "There was a whump, like a hen being surprised. The parasol sprang open
    three beats after the stool went over. It was the stool that knocked it."

    Mas Joko taps it through on his knee first, to be sure.
    "There was a clang, and it wasn't in any tuning that we use. The bucket
    overturned three beats after the parasol sprang open. It was the parasol
    that knocked it."

    Mbak Ratna reports it like the end of a night shift.
    "There was a long bamboo rattle, rather like a bad angklung. The ladder came
    down. Nothing fell on it. Somebody bumped it, on the way back from the
    snacks: it has a fresh smear of palm sugar."

    Bu Endang assures you that this won't take long, and won't hurt.
    "I heard the gecko in the rafters. He often sits in with us. The gecko
    called seven beats after the ladder came down."

    Dik Dimas puts his hand up, and then remembers that he needn't.
    "There was a clonk, and then three smaller clonks, one for each leg. The
    stool went over three beats after the ladder came down. It was the ladder
    that knocked it."

    Bu Tari plays the whole passage on the drumhead with one finger.
    "That was the rice pot, coming down in forty enamel plates. The crash came
    two beats after the plank flung the rice pot."

    Ki Darmo answers in the voice that he keeps for wronged kings.
    "There was a twang, and then my hero was upstaged by his supper. The plank
    flung the rice pot three beats after the bucket overturned. It was the
    bucket that knocked it."

    Karto:  The sandal landed two beats after the crash came.
    Sri:    The parasol sprang open three beats after the stool went over. It
            was the stool that knocked it.
    Joko:   The bucket overturned three beats after the parasol sprang open. It
            was the parasol that knocked it.
    Ratna:  The ladder came down. Nothing fell on it. Somebody bumped it, on the
            way back from the snacks: it has a fresh smear of palm sugar.
    Endang: The gecko called seven beats after the ladder came down.
    Dimas:  The stool went over three beats after the ladder came down. It was
            the ladder that knocked it.
    Tari:   The crash came two beats after the plank flung the rice pot.
    Darmo:  The plank flung the rice pot three beats after the bucket
            overturned. It was the bucket that knocked it.
    Three questions left.
    """
}

test "the detective's other tools work as on any night" {
  lines: List<Text> = [
    "notes",
    "ask joko about your part",
    "look stool",
    "pace stool",
    "compare 31",
    "ask endang when the bucket overturned",
  ]
  expect play(2, lines) == """
    Still to hear: Karto, Sri, Joko, Ratna, Endang, Dimas, Tari and Darmo.
    Three questions left.

    Mas Joko: "In each cycle of sixteen, I play on beats 6, 10 and 14."
    You time Joko on tiptoe, leaning into the corners: 0.4s a pace.

    A three-legged stool, no two legs of the same opinion. It is not as it was
    left. There's a fresh smear of chili oil on it.

    You pace out the walk to the stool.

                       a pace     paces  each way
    Karto  gong          0.7s         3      2.1s
    Sri    kenong        0.3s         6      1.8s
    Joko   kempul        0.4s         4      1.6s
    Ratna  suling        0.5s         9      4.5s
    Endang gambang       0.5s         8      4.0s
    Dimas  bonang        0.4s         8      3.2s

    To time a whole errand, name a snack and a piece of furniture together.

    You lay the parts side by side, around beat 31. Each o is a note.

    each beat       |1.6s           |1.3s           |1.1s           |0.8s
    beat                  20      24      28      32      36      40      44
    Karto  gong     . . . . . . . . . . . . . . . o . . . . . . . . . . . . .
    Sri    kenong   . . . . . . . o . . . . . . . o . . . . . . . o . . . . .
    Joko   kempul   . . . . . o . . . o . . . o . . . . . . . o . . . o . . .
    Ratna  suling   . . . . . . . . . . o o o . o . . . . . . . . . . . o o o
    Endang gambang  . . . . o o . o o . . . . . . . . . . . o o . o o . . . .
    Dimas  bonang   o . . . . . . . o o . . o o . . o . . . . . . . o o . . o
                                                ^ 31

                      last note         HAD   next note         HAD
                        on beat      BEFORE     on beat       AFTER
    Karto  gong              16       21.9s          32        1.3s
    Sri    kenong            24        9.1s          32        1.3s
    Joko   kempul            30        1.3s          38        7.9s
    Ratna  suling            31        0.0s          31        0.0s
    Endang gambang           25        7.8s          37        6.8s
    Dimas  bonang            30        1.3s          33        2.4s

    Bu Endang: "The bucket overturned right on my second note following the
    second big gong."
    Two questions left.
    """
}

test "there are three timing questions, and a repeat is free" {
  lines: List<Text> = [
    "ask sri when the ladder fell",
    "Joko, when did the stool go over?",
    "When did the ladder fall, Sri?",
    "ask ratna when the gecko called",
    "ask dimas when the crash came",
    "ask the kenong player when ladder",
    "ask ratna",
    "notes",
  ]
  expect play(3, lines) == """
    Bu Sri: "The ladder came down after my first note following the second big
    gong, and before my next note."
    Two questions left.

    Mas Joko: "The stool went over right on my first note following the second
    big gong."
    One question left.

    Bu Sri: "The ladder came down after my first note following the second big
    gong, and before my next note."
    One question left.

    Mbak Ratna: "The gecko called after my fourth note following the second big
    gong, and before my next note."
    No questions left.

    The caretaker is jingling his keys. There's no time for another.

    Bu Sri: "The ladder came down after my first note following the second big
    gong, and before my next note."
    No questions left.

    Mbak Ratna reports it like the end of a night shift.
    "There was a long bamboo rattle, rather like a bad angklung. The ladder came
    down. Nothing fell on it. Somebody bumped it, on the way back from the
    snacks: it has a fresh smear of palm sugar."

    Ratna:  The ladder came down. Nothing fell on it. Somebody bumped it, on the
            way back from the snacks: it has a fresh smear of palm sugar.
    Sri:    The ladder came down after my first note following the second big
            gong, and before my next note.
    Joko:   The stool went over right on my first note following the second big
            gong.
    Ratna:  The gecko called after my fourth note following the second big gong,
            and before my next note.
    Still to hear: Karto, Sri, Joko, Endang, Dimas, Tari and Darmo.
    No questions left.
    """
}

test "the pot and its thrower are one event, and beat 0 is the opening" {
  lines: List<Text> = [
    "ask karto when the gecko called",
    "ask joko when the parasol opened",
    "ask wulan when the pot flew",
    "Wulan, when did the plank fling the rice pot?",
    "notes",
  ]
  expect play(157, lines) == """
    Mbah Karto: "The gecko called after the opening, and before my next note."
    Two questions left.

    Mas Joko: "The parasol sprang open after my first note following the
    opening, and before my next note."
    One question left.

    Mbak Wulan: "The plank flung the rice pot right on my first note following
    the second big gong."
    No questions left.

    Mbak Wulan: "The plank flung the rice pot right on my first note following
    the second big gong."
    No questions left.

    Karto:  The gecko called after the opening, and before my next note.
    Joko:   The parasol sprang open after my first note following the opening,
            and before my next note.
    Wulan:  The plank flung the rice pot right on my first note following the
            second big gong.
    Still to hear: Karto, Sri, Joko, Ratna, Dimas, Wulan, Tari and Darmo.
    No questions left.
    """
}

test "a note on a gong's beat is called by that gong" {
  lines: List<Text> = [
    "ask sri",
    "ask harjo",
    "ask karto when the gecko called",
    "ask sri when the melon rolled",
    "ask dimas when the gecko called",
  ]
  expect play(1, lines) == """
    Bu Sri answers as if counting out your change.
    "I heard the gecko in the rafters. He often sits in with us. The gecko
    called three beats before the melon began to roll."

    Pak Harjo looks about for a blackboard, and manages without.
    "There was a low, ripe rumble along the floor. The melon began to roll.
    Nothing fell on it. Somebody bumped it, on the way back from the snacks: it
    has a fresh smear of prawn-pink crumbs."

    Mbah Karto: "The gecko called right on the second big gong."
    Two questions left.

    Bu Sri: "The melon began to roll after the second big gong, and before my
    next note."
    One question left.

    Dik Dimas: "The gecko called right on the second big gong."
    No questions left.
    """
}

test "a question that gets no timing answer costs nothing" {
  lines: List<Text> = [
    "ask tari when the crash came",
    "ask darmo when the pot flew",
    "ask harjo when the ladder fell",
    "ask sri when the broom fell",
    "ask sri when the mat unrolled",
    "When did the ladder fall?",
    "ask sri when",
    "ask sri when the ladder hit the stool",
    "ask sri and joko when the crash came",
    "ask sri about the ladder",
    "ask sri about the parasol",
    "accuse tari",
    "ask endang when the sandal landed",
  ]
  expect play(3, lines) == """
    Bu Tari: "I was busy on every beat, and they've all run together."

    Ki Darmo: "I was busy on every beat, and they've all run together."

    Pak Harjo couldn't come tonight, and will be sorry to have missed it.

    There's no broom here tonight. See the map.

    Bu Sri: "That, at least, stayed where it was put."

    Name one suspect and one event, as in: ask sri when the crash came

    Name one suspect and one event, as in: ask sri when the crash came

    Name one suspect and one event, as in: ask sri when the crash came

    Name one suspect and one event, as in: ask sri when the crash came

    Bu Sri: "Mbak Ratna is the one to ask about that."

    Bu Sri answers as if counting out your change.
    "There was a whump, like a hen being surprised. The parasol sprang open
    three beats after the stool went over. It was the stool that knocked it."

    Bu Tari was busy on every beat, in full view, and isn't a suspect.

    Bu Endang: "The sandal landed after my first note following the third big
    gong, and before my next note."
    Two questions left.
    """
}

test "a command that doesn't come first isn't taken for a timing question" {
  lines: List<Text> = [
    "Now I accuse Ratna of being away when the ladder fell",
    "Ratna, I accuse you of being away when the ladder fell",
    "Now compare Sri when the ladder fell",
    "Now pace Sri to the ladder when it fell",
    "notes",
    "ask sri when the ladder fell",
  ]
  expect play(3, lines) == """
    Put the command first, as in: accuse sri

    Put the command first, as in: accuse sri

    Put the command first, as in: accuse sri

    Put the command first, as in: accuse sri

    Still to hear: Karto, Sri, Joko, Ratna, Endang, Dimas, Tari and Darmo.
    Three questions left.

    Bu Sri: "The ladder came down after my first note following the second big
    gong, and before my next note."
    Two questions left.
    """
}

test "an instrument that's only mentioned isn't asked a timing question" {
  lines: List<Text> = [
    "When did the ladder fall, counting from the gong?",
    "Which gong was it when the ladder fell?",
    "When did the ladder fall, counting from the kenong?",
    "Sri, when did the ladder fall? After which gong?",
    "ask the gong when the crash came",
    "When did the stool go over, flute player?",
    "notes",
  ]
  expect play(3, lines) == """
    Name one suspect and one event, as in: ask sri when the crash came

    Name one suspect and one event, as in: ask sri when the crash came

    Name one suspect and one event, as in: ask sri when the crash came

    Bu Sri: "The ladder came down after my first note following the second big
    gong, and before my next note."
    Two questions left.

    Mbah Karto: "The crash came after the third big gong, and before my next
    note."
    One question left.

    Mbak Ratna: "The stool went over right on my first note following the second
    big gong."
    No questions left.

    Sri:    The ladder came down after my first note following the second big
            gong, and before my next note.
    Karto:  The crash came after the third big gong, and before my next note.
    Ratna:  The stool went over right on my first note following the second big
            gong.
    Still to hear: Karto, Sri, Joko, Ratna, Endang, Dimas, Tari and Darmo.
    No questions left.
    """
}

fn after_questions(count: Int) -> Game {
  var game = Game(3, :hard)
  for name in ["karto", "sri", "joko"][..count] { _ = game.respond("ask {name} when the pot flew") }
  game
}

test "a free question gets the same answer, and is free, however many are left" {
  line = each(
    "ask tari when the crash came",
    "ask harjo when the crash came",
    "ask sri when the mat unrolled",
    "ask sri when the broom fell",
    "ask sri when the ladder fell on the lemper",
    "ask sri when the klepon went",
    "ask sri when the pot hit the ladder",
    "when did the crash come?",
  )
  var game = after_questions(each(0..=3))
  notes = reply(game, "notes")
  expect flat(game.respond(line)) == reply(after_questions(0), line)
  expect reply(game, "notes") == notes
}

test "whoever answers a timing question has spoken last, and a fourth changes nothing" {
  var game = after_questions(3)
  expect reply(game, "what did you hear?").starts_with("Mas Joko")
  expect game.respond("ask ratna when the crash came").starts_with("The caretaker")
  expect game == after_questions(3)
}

test "the help tells of timing questions and the one accusation, on a hard night only" {
  (hard, usual) = (reply(Game(3, :hard), "help"), reply(Game(3), "help"))
  for words in [
    "when the crash came",
    "the word \"when\"",
    "only once",
    "a mistake ends the game",
  ] {
    expect hard.contains(words) and not usual.contains(words)
  }

  expect usual.contains("one mistake is forgiven") and not hard.contains("forgiven")
}

test "on an ordinary night, 'when' is nothing special" {
  lines: List<Text> = [
    "ask sri when the crash came",
    "When did the ladder fall, Ratna?",
    "notes",
    "accuse joko",
  ]
  expect play(3, lines, :ordinary) == """
    Bu Sri: "Bu Tari is the one to ask about that."

    Mbak Ratna reports it like the end of a night shift.
    "There was a long bamboo rattle, rather like a bad angklung. The ladder came
    down six beats before the parasol sprang open. Nothing fell on it. Somebody
    bumped it, on the way back from the snacks: it has a fresh smear of palm
    sugar."

    Ratna:  The ladder came down six beats before the parasol sprang open.
            Nothing fell on it. Somebody bumped it, on the way back from the
            snacks: it has a fresh smear of palm sugar.
    Still to hear: Karto, Sri, Joko, Endang, Dimas, Tari and Darmo.

    The troupe, who can all count, put their heads together and run the passage
    again. It can't be done: Mas Joko needed 3.6s to get back, and had 2.4s. You
    apologize, and fetch a glass of tea.

    You may accuse once more.
    """
}
