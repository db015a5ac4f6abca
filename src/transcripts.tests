// The game's exact wording, in the owner's transcripts. A line that begins with "> " is typed.
import ./game { Game }

// Types the transcript's lines, and returns the transcript that the game makes of them.
fn replayed(take game: Game, transcript: Str) -> Text {
  typed = transcript.lines().filter_map(line => line.strip_prefix("> "))
  typed.map(line => "> {line}\n{game.respond(line)}").join("\n\n")
}

test "the wording of the opening" {
  expect Game(7).opening() == """
    NOBODY MISSED A NOTE
    Rehearsal no. 7

    Thursday night in the neighborhood hall. The Sekar Wangi troupe has never
    played the great battle better. On the screen, Gatotkaca rises through the
    clouds to strike the ogre king, and is overtaken by the enormous silhouette
    of a flying rice pot.

    The band, being very good, finishes the piece.

    "Somebody," says Ki Darmo, laying down his hero, "crept off in the dark for
    a snack, bumped the furniture on the way back, and sat down again. And I was
    listening: nobody missed a note. I am furious, and extremely proud. Find out
    who had the time."

    The suspects:
      Mbah Karto  gong     the big gong. Sixty years, and never early or late.
      Bu Sri      kenong   the tall kettle gongs. Runs the corner shop, briskly.
      Mas Joko    kempul   the hanging gongs. Delivers parcels by day.
      Bu Endang   gambang  the xylophone. The neighborhood's dentist.
      Dik Dimas   bonang   the rack of small gongs. Sixteen, and still growing.
      Mbak Wulan  siter    the zither. A tailor, exact to the stitch.
    Above suspicion:
      Bu Tari     drums    sets the tempo, and plays on every beat.
      Ki Darmo    puppets  the dalang. Had his hands full of hero and ogre.

    The battle music is 80 beats long. The big gong falls on beats 16, 32, 48,
    64 and 80, and each player repeats the same part from gong to gong. But the
    drummer kept speeding up, so the same rest was shorter every time it came
    round. Everybody also plays on beats 0 and 80, to open and close the piece.
    Beat 0 isn't counted as a gong.

    Try: ask sri. Or type help.
    """
}

test "the wording of the help, the cast list, the map and the tempo" {
  transcript = """
    > help
    Find what fell first, on which beat, and which snack was taken. Only one
    player could have got there and back between two of their own notes.
    Everybody tells the truth.

      ask sri                 hear what she noticed
      ask sri about ladder    or about her part, the tempo, a snack, a player...
      look stool              examine furniture or snacks
      map                     see the hall, in paces
      tempo                   time the drummer's beats with your watch
      pace satay stool        time that errand for everybody
      pace sri satay stool    walk it with one player, leg by leg
      compare                 lay the parts side by side
      compare 37              see how long each was free before and after beat 37
      compare crash           the same at an event, once your notes give its beat
      accuse sri              name the culprit (one mistake is forgiven)
      who, notes, hint, help, give up, quit

    Whole questions work too, as in: Joko, what did you hear?

    The battle music is 80 beats long. The big gong falls on beats 16, 32, 48,
    64 and 80, and each player repeats the same part from gong to gong. But the
    drummer kept speeding up, so the same rest was shorter every time it came
    round. Everybody also plays on beats 0 and 80, to open and close the piece.
    Beat 0 isn't counted as a gong.

    > who
    The suspects:
      Mbah Karto  gong     the big gong. Sixty years, and never early or late.
      Bu Sri      kenong   the tall kettle gongs. Runs the corner shop, briskly.
      Mas Joko    kempul   the hanging gongs. Delivers parcels by day.
      Bu Endang   gambang  the xylophone. The neighborhood's dentist.
      Dik Dimas   bonang   the rack of small gongs. Sixteen, and still growing.
      Mbak Wulan  siter    the zither. A tailor, exact to the stitch.
    Above suspicion:
      Bu Tari     drums    sets the tempo, and plays on every beat.
      Ki Darmo    puppets  the dalang. Had his hands full of hero and ogre.

    > map
                  ============= THE SCREEN =============
    1 #bench      .     .     .     @Darmo      .     .     .     #deckchair
    2 .     .     @Sri  .     .     (lamp)      .     @Karto      .
    3 #bicycle    .     .     .     @Tari .     .     .     .     #mat
    4 .     .     .     @Dimas      .     .     @Endang     .     .
    5 #ladder     .     .     @Joko .     @Wulan      .     .     *krupuk
    6 .     .     .     .     .     .     .     .     .     .     .
    7 .     #stool      .     *lemper     *satay      .     #bucket
      0     1     2     3     4     5     6     7     8     9     10

    @ a seat, * a snack, # furniture. From dot to dot is one pace, across or
    down, and never diagonally. The lamp lights only the screen, so the walls
    are in darkness.

    > tempo
    Bu Tari: "It's a battle. I push it after every eighth beat. Listen."

    She plays it again, exactly as before, and you time each beat from the one
    before it.

      beats      each
      1 to 8     2.4s  ========================
      9 to 16    2.0s  ====================        gong 1
      17 to 24   1.6s  ================
      25 to 32   1.3s  =============               gong 2
      33 to 40   1.0s  ==========
      41 to 48   0.8s  ========                    gong 3
      49 to 56   0.7s  =======
      57 to 64   0.5s  =====                       gong 4
      65 to 72   0.4s  ====
      73 to 80   0.3s  ===                         gong 5

    > quit
    The rice pot keeps its secret. To come back to it, run with --seed 7
    """
  expect replayed(Game(7), transcript) == transcript
}

test "the wording of answers, looks, a paced errand and the notes" {
  transcript = """
    > what happened?
    Ki Darmo answers in the voice that he keeps for wronged kings.
    "There was a thud, and then my screen was full of cookware. The bench flung
    the rice pot two beats before the crash came. It was the bicycle that
    knocked it."

    > pace sri krupuk bucket
    Bu Sri tiptoes it for you, at 0.3s a pace.
      seat to krupuk             11 paces    3.3s
      taking some                            1.5s
      krupuk to bucket            3 paces    0.9s
      NEEDS BEFORE THE BUMP                  5.7s
      bucket to seat             12 paces    3.6s
      NEEDS AFTER THE BUMP                   3.6s

    > pace
    Name one snack, one piece of furniture, or both, as in: pace satay stool

    > pace stool ladder
    Name one snack, one piece of furniture, or both, as in: pace satay stool

    > Joko, did you do it?
    Mas Joko: "Every note delivered, and on time. I can get you signatures."

    > what about Karto?
    Mas Joko: "Mbah Karto? He lays the gong down so gently that it feels like
    getting home. And not a note missed tonight."

    > ask sri about the tempo
    Bu Sri: "Bu Tari is the one to ask about that."

    > ask sri about the weather
    Bu Sri: "Ask me what I heard, or about my part, the tempo, the snacks or the
    furniture."

    > ask everyone
    Eight people answer at once, in perfect rhythm. Ask one at a time.

    > xyzzy
    The troupe looks at you politely. Try: ask sri. Or type help.

    > look sandal
    Ki Darmo's left sandal. It was beside the rice pot, and went higher.

    > look sri
    Bu Sri has very clean hands. So, by now, has everybody.

    > notes
    Darmo:  The bench flung the rice pot two beats before the crash came. It was
            the bicycle that knocked it.
    Still to hear: Karto, Sri, Joko, Endang, Dimas, Wulan and Tari.
    """
  expect replayed(Game(7), transcript) == transcript
}

test "the wording of a hard night's answers to lines that are easy to misread" {
  transcript = """
    > The gong rang when the ladder fell?
    Name one suspect and one event, as in: ask sri when the crash came

    > ask Sri and the gong when the crash came
    Name one suspect and one event, as in: ask sri when the crash came

    > When did the crash come, drummer?
    Bu Tari: "I was busy on every beat, and they've all run together."

    > When did the crash come, after the gong player's first note?
    Name one suspect and one event, as in: ask sri when the crash came

    > Gong, when did the crash come?
    Mbah Karto: "The crash came after the third big gong, and before my next
    note."
    Two questions left.

    > accuse ratna gongs
    Name just one player, and nothing else, as in: accuse sri

    > accuse the rack of small gongs maybe
    Name just one player, and nothing else, as in: accuse sri

    > compare gong seven
    Give one beat from 1 to 80. Five beats after the second gong is: compare 37

    > compare sri – 37
    Give one beat from 1 to 80. Five beats after the second gong is: compare 37

    > pace sticky rice balls
    You pace out the walk to the klepon.

                       a pace     paces  each way
    Karto  gong          0.7s         7      4.9s
    Sri    kenong        0.3s         5      1.5s
    Joko   kempul        0.4s        12      4.8s
    Ratna  suling        0.5s         6      3.0s
    Endang gambang       0.5s         9      4.5s
    Dimas  bonang        0.4s         5      2.0s

    To time a whole errand, name a snack and a piece of furniture together.

    > notes
    Karto:  The crash came after the third big gong, and before my next note.
    Still to hear: Karto, Sri, Joko, Ratna, Endang, Dimas, Tari and Darmo.
    Two questions left.
    """
  expect replayed(Game(3, :hard), transcript) == transcript
}
