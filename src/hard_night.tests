// A hard night's stories, tools and help. The long exchanges are the owner's, word for word.
import ./dossier { play, reply }
import ./game { Game }

test "a hard night's stories and notes have no gong in them" {
  lines: List<Text> = [
    "ask karto",
    "ask sri",
    "ask joko",
    "ask ratna",
    "ask endang",
    "ask dimas",
    "ask tari",
    "ask darmo",
    "notes",
  ]
  expect play(Game(3, :hard), lines) == """
    Mbah Karto lets the question ring until it has quite died away.
    "There was one soft slap, well after we thought it was all over. The sandal
    landed two beats after the crash came."

    Bu Sri answers as if counting out your change.
    "There was a whump, like a hen being surprised. The parasol sprang open
    three beats after the stool went over. It was the stool that knocked it."

    Mas Joko taps it through on his knee first, to be sure.
    "There was a clang, and it wasn't in any tuning that we use. The bucket
    overturned three beats after the parasol sprang open. It was the parasol
    that knocked it."

    Mbak Ratna reports it like the end of a night shift.
    "There was a long bamboo rattle, rather like a bad angklung. The ladder came
    down. Nothing fell on it. Somebody bumped it, on the way back from the
    snacks: it has a fresh smear of palm sugar."

    Bu Endang assures you that this won't take long, and won't hurt.
    "I heard the gecko in the rafters. He often sits in with us. The gecko
    called seven beats after the ladder came down."

    Dik Dimas puts his hand up, and then remembers that he needn't.
    "There was a clonk, and then three smaller clonks, one for each leg. The
    stool went over three beats after the ladder came down. It was the ladder
    that knocked it."

    Bu Tari plays the whole passage on the drumhead with one finger.
    "That was the rice pot, coming down in forty enamel plates. The crash came
    two beats after the plank flung the rice pot."

    Ki Darmo answers in the voice that he keeps for wronged kings.
    "There was a twang, and then my hero was upstaged by his supper. The plank
    flung the rice pot three beats after the bucket overturned. It was the
    bucket that knocked it."

    Karto:  The sandal landed two beats after the crash came.
    Sri:    The parasol sprang open three beats after the stool went over. It
            was the stool that knocked it.
    Joko:   The bucket overturned three beats after the parasol sprang open. It
            was the parasol that knocked it.
    Ratna:  The ladder came down. Nothing fell on it. Somebody bumped it, on the
            way back from the snacks: it has a fresh smear of palm sugar.
    Endang: The gecko called seven beats after the ladder came down.
    Dimas:  The stool went over three beats after the ladder came down. It was
            the ladder that knocked it.
    Tari:   The crash came two beats after the plank flung the rice pot.
    Darmo:  The plank flung the rice pot three beats after the bucket
            overturned. It was the bucket that knocked it.
    Three questions left.
    """
}

test "look, pace and compare work on a hard night as on any other" {
  lines: List<Text> = [
    "notes",
    "ask joko about your part",
    "look stool",
    "pace stool",
    "compare 31",
    "ask endang when the bucket overturned",
  ]
  expect play(Game(2, :hard), lines) == """
    Still to hear: Karto, Sri, Joko, Ratna, Endang, Dimas, Tari and Darmo.
    Three questions left.

    Mas Joko: "In each cycle of sixteen, I play on beats 6, 10 and 14."
    You time Joko on tiptoe, leaning into the corners: 0.4s a pace.

    A three-legged stool, no two legs of the same opinion. It is not as it was
    left. There's a fresh smear of chili oil on it.

    You pace out the walk to the stool.

                       a pace     paces  each way
    Karto  gong          0.7s         3      2.1s
    Sri    kenong        0.3s         6      1.8s
    Joko   kempul        0.4s         4      1.6s
    Ratna  suling        0.5s         9      4.5s
    Endang gambang       0.5s         8      4.0s
    Dimas  bonang        0.4s         8      3.2s

    To time a whole errand, name a snack and a piece of furniture together.

    You lay the parts side by side, around beat 31. Each o is a note.

    each beat       |1.6s           |1.3s           |1.1s           |0.8s
    beat                  20      24      28      32      36      40      44
    Karto  gong     . . . . . . . . . . . . . . . o . . . . . . . . . . . . .
    Sri    kenong   . . . . . . . o . . . . . . . o . . . . . . . o . . . . .
    Joko   kempul   . . . . . o . . . o . . . o . . . . . . . o . . . o . . .
    Ratna  suling   . . . . . . . . . . o o o . o . . . . . . . . . . . o o o
    Endang gambang  . . . . o o . o o . . . . . . . . . . . o o . o o . . . .
    Dimas  bonang   o . . . . . . . o o . . o o . . o . . . . . . . o o . . o
                                                ^ 31

                      last note         HAD   next note         HAD
                        on beat      BEFORE     on beat       AFTER
    Karto  gong              16       21.9s          32        1.3s
    Sri    kenong            24        9.1s          32        1.3s
    Joko   kempul            30        1.3s          38        7.9s
    Ratna  suling            31        0.0s          31        0.0s
    Endang gambang           25        7.8s          37        6.8s
    Dimas  bonang            30        1.3s          33        2.4s

    Bu Endang: "The bucket overturned right on my second note following the
    second big gong."
    Two questions left.
    """
}

test "the help tells of timing questions and the one accusation, on a hard night only" {
  (hard, usual) = (reply(Game(3, :hard), "help"), reply(Game(3), "help"))
  for words in [
    "when the crash came",
    "the word \"when\"",
    "only once",
    "a mistake ends the game",
  ] {
    expect hard.contains(words) and not usual.contains(words)
  }

  expect usual.contains("one mistake is forgiven") and not hard.contains("forgiven")
}
