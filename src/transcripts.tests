// The game's exact wording, in the owner's transcripts. A line that begins with "> " is typed.
import ./game { Game }

// Types the transcript's lines, and returns the transcript that the game makes of them.
fn replayed(take game: Game, transcript: Str) -> Text {
  typed = transcript.lines().filter_map(line => line.strip_prefix("> "))
  typed.map(line => "> {line}\n{game.respond(line)}").join("\n\n")
}

test "the wording of the opening" {
  expect Game(7).opening() == """
    NOBODY MISSED A NOTE
    Rehearsal no. 7

    Thursday night in the neighborhood hall. The Sekar Wangi troupe has never
    played the great battle better. On the screen, Gatotkaca rises through the
    clouds to strike the ogre king, and is overtaken by the enormous silhouette
    of a flying rice pot.

    The band, being very good, finishes the piece.

    "Somebody," says Ki Darmo, laying down his hero, "crept off in the dark for
    a snack, bumped the furniture on the way back, and sat down again. And I was
    listening: nobody missed a note. I am furious, and extremely proud. Find out
    who had the time."

    The suspects:
      Mbah Karto  gong     the big gong. Sixty years, and never early or late.
      Bu Sri      kenong   the tall kettle gongs. Runs the corner shop, briskly.
      Mas Joko    kempul   the hanging gongs. Delivers parcels by day.
      Bu Endang   gambang  the xylophone. The neighborhood's dentist.
      Dik Dimas   bonang   the rack of small gongs. Sixteen, and still growing.
      Mbak Wulan  siter    the zither. A tailor, exact to the stitch.
    Above suspicion:
      Bu Tari     drums    sets the tempo, and plays on every beat.
      Ki Darmo    puppets  the dalang. Had his hands full of hero and ogre.

    The battle music is 80 beats long. The big gong falls on beats 16, 32, 48,
    64 and 80, and each player repeats the same part from gong to gong. But the
    drummer kept speeding up, so the same rest was shorter every time it came
    round. Everybody also plays on beats 0 and 80, to open and close the piece.
    Beat 0 isn't counted as a gong.

    Try: ask sri. Or type help.
    """
}

test "the wording of the help, the cast list, the map and the tempo" {
  transcript = """
    > help
    Find what fell first, on which beat, and which snack was taken. Only one
    player could have got there and back between two of their own notes.
    Everybody tells the truth.

      ask sri                 hear what she noticed
      ask sri about ladder    or about her part, the tempo, a snack, a player...
      look stool              examine furniture or snacks
      map                     see the hall, in paces
      tempo                   time the drummer's beats with your watch
      pace satay stool        time that errand for everybody
      pace sri satay stool    walk it with one player, leg by leg
      compare                 lay the parts side by side
      compare 37              see how long each was free before and after beat 37
      compare crash           the same at an event, once your notes give its beat
      accuse sri              name the culprit (one mistake is forgiven)
      who, notes, hint, help, give up, quit

    Whole questions work too, as in: Joko, what did you hear?

    The battle music is 80 beats long. The big gong falls on beats 16, 32, 48,
    64 and 80, and each player repeats the same part from gong to gong. But the
    drummer kept speeding up, so the same rest was shorter every time it came
    round. Everybody also plays on beats 0 and 80, to open and close the piece.
    Beat 0 isn't counted as a gong.

    > who
    The suspects:
      Mbah Karto  gong     the big gong. Sixty years, and never early or late.
      Bu Sri      kenong   the tall kettle gongs. Runs the corner shop, briskly.
      Mas Joko    kempul   the hanging gongs. Delivers parcels by day.
      Bu Endang   gambang  the xylophone. The neighborhood's dentist.
      Dik Dimas   bonang   the rack of small gongs. Sixteen, and still growing.
      Mbak Wulan  siter    the zither. A tailor, exact to the stitch.
    Above suspicion:
      Bu Tari     drums    sets the tempo, and plays on every beat.
      Ki Darmo    puppets  the dalang. Had his hands full of hero and ogre.

    > map
                  ============= THE SCREEN =============
    1 #bench      .     .     .     @Darmo      .     .     .     #deckchair
    2 .     .     @Sri  .     .     (lamp)      .     @Karto      .
    3 #bicycle    .     .     .     @Tari .     .     .     .     #mat
    4 .     .     .     @Dimas      .     .     @Endang     .     .
    5 #ladder     .     .     @Joko .     @Wulan      .     .     *krupuk
    6 .     .     .     .     .     .     .     .     .     .     .
    7 .     #stool      .     *lemper     *satay      .     #bucket
      0     1     2     3     4     5     6     7     8     9     10

    @ a seat, * a snack, # furniture. From dot to dot is one pace, across or
    down, and never diagonally. The lamp lights only the screen, so the walls
    are in darkness.

    > tempo
    Bu Tari: "It's a battle. I push it after every eighth beat. Listen."

    She plays it again, exactly as before, and you time each beat from the one
    before it.

      beats      each
      1 to 8     2.4s  ========================
      9 to 16    2.0s  ====================        gong 1
      17 to 24   1.6s  ================
      25 to 32   1.3s  =============               gong 2
      33 to 40   1.0s  ==========
      41 to 48   0.8s  ========                    gong 3
      49 to 56   0.7s  =======
      57 to 64   0.5s  =====                       gong 4
      65 to 72   0.4s  ====
      73 to 80   0.3s  ===                         gong 5

    > quit
    The rice pot keeps its secret. To come back to it, run with --seed 7
    """
  expect replayed(Game(7), transcript) == transcript
}

test "the wording of answers, looks, a paced errand and the notes" {
  transcript = """
    > what happened?
    Ki Darmo answers in the voice that he keeps for wronged kings.
    "There was a thud, and then my screen was full of cookware. The bench flung
    the rice pot two beats before the crash came. It was the bicycle that
    knocked it."

    > pace sri krupuk bucket
    Bu Sri tiptoes it for you, at 0.3s a pace.
      seat to krupuk             11 paces    3.3s
      taking some                            1.5s
      krupuk to bucket            3 paces    0.9s
      NEEDS BEFORE THE BUMP                  5.7s
      bucket to seat             12 paces    3.6s
      NEEDS AFTER THE BUMP                   3.6s

    > pace
    Name one snack, one piece of furniture, or both, as in: pace satay stool

    > pace stool ladder
    Name one snack, one piece of furniture, or both, as in: pace satay stool

    > Joko, did you do it?
    Mas Joko: "Every note delivered, and on time. I can get you signatures."

    > what about Karto?
    Mas Joko: "Mbah Karto? He lays the gong down so gently that it feels like
    getting home. And not a note missed tonight."

    > ask sri about the tempo
    Bu Sri: "Bu Tari is the one to ask about that."

    > ask sri about the weather
    Bu Sri: "Ask me what I heard, or about my part, the tempo, the snacks or the
    furniture."

    > ask everyone
    Eight people answer at once, in perfect rhythm. Ask one at a time.

    > xyzzy
    The troupe looks at you politely. Try: ask sri. Or type help.

    > look sandal
    Ki Darmo's left sandal. It was beside the rice pot, and went higher.

    > look sri
    Bu Sri has very clean hands. So, by now, has everybody.

    > notes
    Darmo:  The bench flung the rice pot two beats before the crash came. It was
            the bicycle that knocked it.
    Still to hear: Karto, Sri, Joko, Endang, Dimas, Wulan and Tari.
    """
  expect replayed(Game(7), transcript) == transcript
}

test "the wording of a hard night's answers to lines that are easy to misread" {
  transcript = """
    > The gong rang when the ladder fell?
    Name one suspect and one event, as in: ask sri when the crash came

    > ask Sri and the gong when the crash came
    Name one suspect and one event, as in: ask sri when the crash came

    > When did the crash come, drummer?
    Bu Tari: "I was busy on every beat, and they've all run together."

    > When did the crash come, after the gong player's first note?
    Name one suspect and one event, as in: ask sri when the crash came

    > Gong, when did the crash come?
    Mbah Karto: "The crash came after the third big gong, and before my next
    note."
    Two questions left.

    > accuse ratna gongs
    Name just one player, and nothing else, as in: accuse sri

    > accuse the rack of small gongs maybe
    Name just one player, and nothing else, as in: accuse sri

    > compare gong seven
    Give one beat from 1 to 80. Five beats after the second gong is: compare 37

    > compare sri – 37
    Give one beat from 1 to 80. Five beats after the second gong is: compare 37

    > pace sticky rice balls
    You pace out the walk to the klepon.

                       a pace     paces  each way
    Karto  gong          0.7s         7      4.9s
    Sri    kenong        0.3s         5      1.5s
    Joko   kempul        0.4s        12      4.8s
    Ratna  suling        0.5s         6      3.0s
    Endang gambang       0.5s         9      4.5s
    Dimas  bonang        0.4s         5      2.0s

    To time a whole errand, name a snack and a piece of furniture together.

    > notes
    Karto:  The crash came after the third big gong, and before my next note.
    Still to hear: Karto, Sri, Joko, Ratna, Endang, Dimas, Tari and Darmo.
    Two questions left.
    """
  expect replayed(Game(3, :hard), transcript) == transcript
}

test "the wording of a game that's won with every hint" {
  transcript = """
    > hint
    Everybody heard something, and you haven't yet asked Karto, Sri, Joko,
    Ratna, Harjo, Wulan, Tari and Darmo. Try: ask karto

    > ask karto
    Mbah Karto lets the question ring until it has quite died away.
    "There was a swish, and a smack like a scolding. The broom toppled on the
    same beat as the suling's fourth note following the second big gong. It was
    the ladder that knocked it."

    > ask sri
    Bu Sri answers as if counting out your change.
    "There was a clang, and it wasn't in any tuning that we use. The bucket
    overturned two beats before the ladder came down. Nothing fell on it.
    Somebody bumped it, on the way back from the snacks: it has a fresh smear of
    chili oil."

    > ask joko
    Mas Joko taps it through on his knee first, to be sure.
    "There was a clonk, and then three smaller clonks, one for each leg. The
    stool went over seven beats after the ladder came down. It was the broom
    that knocked it."

    > ask ratna
    Mbak Ratna reports it like the end of a night shift.
    "There was one soft slap, well after we thought it was all over. The sandal
    landed three beats after the crash came."

    > ask harjo
    Pak Harjo looks about for a blackboard, and manages without.
    "There was a long bamboo rattle, rather like a bad angklung. The ladder came
    down on the same beat as the rebab's first note following the second big
    gong. It was the bucket that knocked it."

    > ask wulan
    Mbak Wulan measures it out between finger and thumb.
    "I heard the gecko in the rafters. He often sits in with us. The gecko
    called four beats after the siter's third note following the first big
    gong."

    > ask tari
    Bu Tari plays the whole passage on the drumhead with one finger.
    "That was the rice pot, coming down in forty enamel plates. The crash came
    on the same beat as the third big gong."

    > ask darmo
    Ki Darmo answers in the voice that he keeps for wronged kings.
    "There was a twang, and then my hero was upstaged by his supper. The plank
    flung the rice pot four beats before the crash came. It was the stool that
    knocked it."

    > hint
    Never mind who was resting at the crash: by then it was all up to the
    furniture. Find the one thing in your notes that was bumped by hand, and
    look for a snack to match its smear.

    > hint
    The errand was to the tempeh, and home by way of the bucket. To find its
    beat, follow the bucket through your notes until you reach a gong or a note,
    and count from there.

    > hint
      The rebab's first note following the second big gong is beat 33.
      Harjo:  The ladder came down on the same beat as the rebab's first note
              following the second big gong. That's beat 33.
      Sri:    The bucket overturned two beats before the ladder came down.
              That's beat 31.

    Only one player HAD what the errand NEEDS, both before and after. Try:
      pace tempeh bucket
      compare 31

    > accuse wulan
    You name Mbak Wulan. There is a rest of exactly four beats, which the whole
    troupe observes perfectly.

    Mbak Wulan: "I measured it twice. I just cut one corner."

    HOW IT HAPPENED

    beat   watch
      25    0.0s  Wulan plays a lovely note, smells food, and is gone before it
                  fades.
      26    1.4s  Tiptoe: 6 paces to the tempeh.
      27    2.8s  Tiptoe: 3 paces to the tempeh.
      28    4.2s  Wulan draws a slice from the very bottom of the tempeh.
      29    5.6s  The gecko, who can see all this from the rafters, remarks:
                  "Tokek."
      30    7.0s  Wulan starts back, with eyes shut for joy.
      31    8.4s  BUMP. Wulan meets the bucket, and tries to steady it with a
                  hand covered in chili oil. The bucket overturns, and sets out
                  across the floor on its rim.
      32    9.8s  GONG, the second. Scurry: 7 paces to the siter. Bu Tari pushes
                  the tempo.
      33   10.9s  The bucket wobbles to a halt, almost, and nudges the ladder.
                  The ladder comes down the wall rung by rung, like a guest of
                  honor.
      34   12.0s  Scurry: 2 paces to the siter.
      35   13.1s  Wulan sits down, the picture of concentration.
      36   14.2s  The ladder's top rung finds the broom. The broom topples at
                  last, with the air of a lifelong ambition.
      37   15.3s  The broom bounces, and slides on.
      38   16.4s  Wulan comes in on the siter, dead on time, having just
                  swallowed.
      39   17.5s  Thung.
      40   18.6s  The broom's handle raps the stool. The stool thinks it over on
                  two legs, then on one, and goes over. Bu Tari pushes the
                  tempo.
      41   19.4s  The stool rolls in a half circle, looking for somebody to
                  blame.
      42   20.2s  Dlang.
      43   21.0s  Thung.
      44   21.8s  The stool's last leg kicks the plank. The plank discovers that
                  it has been a catapult all along. On it are Ki Darmo's sandal
                  and the RICE POT, which sails past the lamp, three times the
                  size of the hero, and with better posture.
      45   22.6s  Hero and ogre both pause to look up.
      46   23.4s  Dlang.
      47   24.2s  Thung.
      48   25.0s  GONG, the third. CRASH. The rice pot comes down in forty
                  enamel plates. The band plays on. Bu Tari pushes the tempo.
      49   25.6s  One plate goes round, and round, and round.
      50   26.2s  Dlang.
      51   26.8s  The sandal, which went higher, lands on the ogre king. It is a
                  clean win.

    HOW IT'S PROVED

    It began with the bucket, and the chili oil on that came from the tempeh. As
    for when:

      The rebab's first note following the second big gong is beat 33.
      Harjo:  The ladder came down on the same beat as the rebab's first note
              following the second big gong. That's beat 33.
      Sri:    The bucket overturned two beats before the ladder came down.
              That's beat 31.

      Karto   needed 4.9s to get back, and had 1.4s.
      Sri     needed 3.6s to get back, and had 1.4s.
      Joko    needed 4.1s to get there, and had 1.4s.
      Ratna   needed 3.0s to get back, and had 2.5s. One gong earlier, at the
              slower tempo, it could have been done.
      Harjo   was playing on that very beat.
      Wulan   needed 7.0s to get there and 4.5s to get back, and had 8.4s and
              8.0s. One gong later, the drum would have made it impossible.

    Mbak Wulan is sentenced to wash forty plates, and everybody helps. The rice
    is still warm, so they eat it. Ki Darmo is later seen at the lamp with a
    scrap of leather, carving a small, round puppet with a lid.

    SOLVED. You came in a little late, but you were there for the gong.
    """
  expect replayed(Game(12), transcript) == transcript
}

test "the wording of a game that's lost by two mistakes" {
  transcript = """
    > accuse sri
    The troupe, who can all count, put their heads together and run the passage
    again. It can't be done: Bu Sri needed 5.8s to get there, and had 1.6s. You
    apologize, and fetch a glass of tea.

    You may accuse once more.

    > accuse sri
    Bu Sri has been cleared, and is still drinking the tea.

    > accuse joko
    The troupe, who can all count, put their heads together and run the passage
    again. It can't be done: Mas Joko needed 2.0s to get back, and had 1.6s. You
    apologize, and fetch a glass of tea.

    Mbah Karto can bear it no longer, and raises a hand.

    Mbah Karto: "Sixty years I have sat through that rest, wondering what it was
    for."

    HOW IT HAPPENED

    beat   watch
      32    0.0s  GONG, the second. Karto plays a lovely note, smells food, and
                  is gone before it fades. Bu Tari pushes the tempo.
      33    1.1s  Tiptoe: 4 paces to the lemper.
      34    2.2s  Tiptoe: 2 paces to the lemper.
      35    3.3s  Tiptoe: 1 pace to the lemper.
      36    4.4s  Karto starts unpinning a lemper.
      37    5.5s  Bliss.
      38    6.6s  Chewing, strictly in time.
      39    7.7s  One more can't hurt.
      40    8.8s  Karto starts back, with eyes shut for joy. Bu Tari pushes the
                  tempo.
      41    9.6s  Tiptoe: 2 paces to disaster.
      42   10.4s  BUMP. Karto meets the ladder, and tries to steady it with a
                  hand covered in sticky rice. The ladder comes down the wall
                  rung by rung, like a guest of honor.
      43   11.2s  Scurry: 5 paces to the gong.
      44   12.0s  Scurry: 4 paces to the gong.
      45   12.8s  Scurry: 3 paces to the gong.
      46   13.6s  The ladder's top rung finds the bicycle. The bicycle sets off
                  with nobody aboard, ringing once to be polite.
      47   14.4s  Scurry: 1 pace to the gong.
      48   15.2s  GONG, the third. Karto sits down, the picture of
                  concentration. Karto comes in on the gong, dead on time,
                  having just swallowed. Bu Tari pushes the tempo.
      49   15.9s  The gecko, who can see all this from the rafters, remarks:
                  "Tokek."
      50   16.6s  The bicycle parks itself in the stool. The stool thinks it
                  over on two legs, then on one, and goes over.
      51   17.3s  The stool rolls in a half circle, looking for somebody to
                  blame.
      52   18.0s  Dhung.
      53   18.7s  Tak.
      54   19.4s  The stool's last leg kicks the parasol. The parasol springs
                  open, and cartwheels away in gold fringe.
      55   20.1s  The parasol does a little of the peacock dance.
      56   20.8s  Dhung. Bu Tari pushes the tempo.
      57   21.3s  One spoke of the parasol hooks the deckchair. The deckchair
                  snaps shut like a crocodile. On it are Ki Darmo's sandal and
                  the RICE POT, which sails past the lamp, three times the size
                  of the hero, and with better posture.
      58   21.8s  Hero and ogre both pause to look up.
      59   22.3s  Thung.
      60   22.8s  Dhung.
      61   23.3s  CRASH. The rice pot comes down in forty enamel plates. The
                  band plays on.
      62   23.8s  One plate goes round, and round, and round.
      63   24.3s  Thung.
      64   24.8s  GONG, the fourth. The sandal, which went higher, lands on the
                  ogre king. It is a clean win. Bu Tari pushes the tempo.

    HOW IT'S PROVED

    It began with the ladder, and the sticky rice on that came from the lemper.
    As for when:

      The siter's first note following the third big gong is beat 57.
      Sri:    The gecko called eight beats before the siter's first note
              following the third big gong. That's beat 49.
      Harjo:  The ladder came down seven beats before the gecko called. That's
              beat 42.

      Sri     needed 5.8s to get there, and had 1.6s.
      Joko    needed 2.0s to get back, and had 1.6s. One gong earlier, at the
              slower tempo, it could have been done.
      Harjo   needed 10.9s to get there, and had 9.3s.
      Endang  needed 3.5s to get back, and had 2.4s. One gong earlier, at the
              slower tempo, it could have been done.
      Wulan   needed 6.0s to get there, and had 0.8s.
      Karto   needed 8.1s to get there and 4.2s to get back, and had 10.4s and
              4.8s. One gong later, the drum would have made it impossible.

    Mbah Karto is sentenced to wash forty plates, and everybody helps. The rice
    is still warm, so they eat it. Ki Darmo is later seen at the lamp with a
    scrap of leather, carving a small, round puppet with a lid.

    NOT SOLVED, this time. There's another rehearsal next Thursday.
    """
  expect replayed(Game(25), transcript) == transcript
}

test "the wording of a game that's given up, on the largest seed" {
  transcript = """
    > give up
    Dik Dimas can bear it no longer, and raises a hand.

    Dik Dimas: "I'd only had two dinners."

    HOW IT HAPPENED

    beat   watch
      18    0.0s  Dimas plays a lovely note, smells food, and is gone before it
                  fades.
      19    1.8s  Tiptoe: 1 pace to the martabak.
      20    3.6s  Dimas attacks the string on the martabak.
      21    5.4s  One more can't hurt.
      22    7.2s  Dimas starts back, with eyes shut for joy. The gecko, who can
                  see all this from the rafters, remarks: "Tokek."
      23    9.0s  Tiptoe: 9 paces to disaster.
      24   10.8s  Tiptoe: 4 paces to disaster. Bu Tari pushes the tempo.
      25   12.3s  BUMP. Dimas meets the ladder, and tries to steady it with a
                  hand covered in melted chocolate. The ladder comes down the
                  wall rung by rung, like a guest of honor.
      26   13.8s  Scurry: 5 paces to the bonang.
      27   15.3s  Scurry: 1 pace to the bonang.
      28   16.8s  Dimas sits down, the picture of concentration. Dimas comes in
                  on the bonang, dead on time, having just swallowed.
      29   18.3s  The ladder's top rung finds the mat. The mat bursts its string
                  and unrolls, as if for royalty.
      30   19.8s  There turns out to be more mat.
      31   21.3s  Thung.
      32   22.8s  GONG, the second. The very last inch of the mat slaps the
                  stool. The stool thinks it over on two legs, then on one, and
                  goes over. Bu Tari pushes the tempo.
      33   24.0s  The stool rolls in a half circle, looking for somebody to
                  blame.
      34   25.2s  Dlang.
      35   26.4s  The stool's last leg kicks the bucket. The bucket overturns,
                  and sets out across the floor on its rim.
      36   27.6s  Woing, woing, woing, says the bucket.
      37   28.8s  Tak.
      38   30.0s  The bucket wobbles to a halt, almost, and nudges the plank.
                  The plank discovers that it has been a catapult all along. On
                  it are Ki Darmo's sandal and the RICE POT, which sails past
                  the lamp, three times the size of the hero, and with better
                  posture.
      39   31.2s  Hero and ogre both pause to look up.
      40   32.4s  Dhung. Bu Tari pushes the tempo.
      41   33.3s  CRASH. The rice pot comes down in forty enamel plates. The
                  band plays on.
      42   34.2s  One plate goes round, and round, and round.
      43   35.1s  The sandal, which went higher, lands on the ogre king. It is a
                  clean win.

    HOW IT'S PROVED

    It began with the ladder, and the melted chocolate on that came from the
    martabak. As for when:

      The kempul's first note following the first big gong is beat 22.
      Karto:  The gecko called on the same beat as the kempul's first note
              following the first big gong. That's beat 22.
      Joko:   The ladder came down three beats after the gecko called. That's
              beat 25.

      Karto   needed 19.5s to get there, and had 15.9s. One gong earlier, at the
              slower tempo, it could have been done.
      Sri     needed 7.7s to get there, and had 1.5s.
      Joko    needed 9.2s to get there, and had 5.1s.
      Endang  was playing on that very beat.
      Wulan   needed 12.0s to get there, and had 10.5s. One gong earlier, at the
              slower tempo, it could have been done.
      Dimas   needed 9.2s to get there and 3.2s to get back, and had 12.3s and
              4.5s. One gong later, the drum would have made it impossible.

    Dik Dimas is sentenced to wash forty plates, and everybody helps. The rice
    is still warm, so they eat it. Ki Darmo is later seen at the lamp with a
    scrap of leather, carving a small, round puppet with a lid.

    NOT SOLVED, this time. There's another rehearsal next Thursday.
    """
  expect replayed(Game(18446744073709551615), transcript) == transcript
}

test "the wording of a hard night's help, stories, hints and ending" {
  transcript = """
    > help
    Find what fell first, on which beat, and which snack was taken. Only one
    player could have got there and back between two of their own notes.
    Everybody tells the truth.

      ask sri                 hear what she noticed
      ask sri about ladder    or about her part, the tempo, a snack, a player...
      look stool              examine furniture or snacks
      map                     see the hall, in paces
      tempo                   time the drummer's beats with your watch
      pace satay stool        time that errand for everybody
      pace sri satay stool    walk it with one player, leg by leg
      compare                 lay the parts side by side
      compare 37              see how long each was free before and after beat 37
      compare crash           the same at an event, once your notes give its beat
      accuse sri              name the culprit (a mistake ends the game)
      who, notes, hint, help, give up, quit

    Whole questions work too, as in: Joko, what did you hear?

    The battle music is 80 beats long. The big gong falls on beats 16, 32, 48,
    64 and 80, and each player repeats the same part from gong to gong. But the
    drummer kept speeding up, so the same rest was shorter every time it came
    round. Everybody also plays on beats 0 and 80, to open and close the piece.
    Beat 0 isn't counted as a gong.

    Tonight nobody was counting from the gong, but each suspect remembers where
    every noise fell among their own notes. There's time for three questions
    about that, such as: ask sri when the crash came. You may accuse only once.

    Any question with the word "when" is a timing question. It has to name one
    suspect and one event: a piece of furniture, the crash, the sandal, the
    gecko, or the pot, which means its throw. Only a new answer about the time
    uses up one of your three. Asking the same player about the same event again
    is free, and so are the stories, so hear those first.

    > ask karto
    Mbah Karto lets the question ring until it has quite died away.
    "There was one small, hopeful ring of a bell. The bicycle set off. Nothing
    fell on it. Somebody bumped it, on the way back from the snacks: it has a
    fresh smear of chili oil."

    > ask sri
    Bu Sri answers as if counting out your change.
    "There was one soft slap, well after we thought it was all over. The sandal
    landed two beats after the crash came."

    > ask joko
    Mas Joko taps it through on his knee first, to be sure.
    "I heard the gecko in the rafters. He often sits in with us. The gecko
    called seven beats after the bicycle set off."

    > ask harjo
    Pak Harjo looks about for a blackboard, and manages without.
    "There was a swish, and a smack like a scolding. The broom toppled three
    beats after the ladder came down. It was the ladder that knocked it."

    > ask endang
    Bu Endang assures you that this won't take long, and won't hurt.
    "There was a long bamboo rattle, rather like a bad angklung. The ladder came
    down three beats after the bicycle set off. It was the bicycle that knocked
    it."

    > ask dimas
    Dik Dimas puts his hand up, and then remembers that he needn't.
    "There was a clonk, and then three smaller clonks, one for each leg. The
    stool went over three beats after the broom toppled. It was the broom that
    knocked it."

    > ask tari
    Bu Tari plays the whole passage on the drumhead with one finger.
    "That was the rice pot, coming down in forty enamel plates. The crash came
    three beats after the deckchair flung the rice pot."

    > ask darmo
    Ki Darmo answers in the voice that he keeps for wronged kings.
    "There was a snap, and then I had a character I hadn't carved. The deckchair
    flung the rice pot two beats after the stool went over. It was the stool
    that knocked it."

    > hint
    Never mind who was resting at the crash: by then it was all up to the
    furniture. Find the one thing in your notes that was bumped by hand, and
    look for a snack to match its smear.

    > hint
    The errand was to the tempeh, and home by way of the bicycle. To find its
    beat, count from the bicycle to each other event in your notes. An answer
    about when any of them came is then a clue to the bump too.

    > hint
    Your notes still allow more than one beat for the bump.
    Try: ask sri when the bicycle set off

    > accuse karto
    The troupe, who can all count, put their heads together and run the passage
    again. It can't be done: Mbah Karto needed 15.9s to get there, and had 4.8s.
    You apologize, and fetch a glass of tea.

    Dik Dimas can bear it no longer, and raises a hand.

    Dik Dimas: "I'd only had two dinners."

    HOW IT HAPPENED

    beat   watch
      12    0.0s  Dimas plays a lovely note, smells food, and is gone before it
                  fades.
      13    1.9s  Tiptoe: 1 pace to the tempeh.
      14    3.8s  Dimas draws a slice from the very bottom of the tempeh.
      15    5.7s  One more can't hurt.
      16    7.6s  GONG, the first. Dimas starts back, with eyes shut for joy. Bu
                  Tari pushes the tempo.
      17    9.2s  Tiptoe: 8 paces to disaster.
      18   10.8s  Tiptoe: 4 paces to disaster.
      19   12.4s  BUMP. Dimas meets the bicycle, and tries to steady it with a
                  hand covered in chili oil. The bicycle sets off with nobody
                  aboard, ringing once to be polite.
      20   14.0s  Scurry: 5 paces to the bonang.
      21   15.6s  Scurry: 1 pace to the bonang.
      22   17.2s  Dimas sits down, the picture of concentration. Dimas comes in
                  on the bonang, dead on time, having just swallowed. The
                  bicycle parks itself in the ladder. The ladder comes down the
                  wall rung by rung, like a guest of honor.
      23   18.8s  The ladder is long, and some of it is still arriving.
      24   20.4s  Dhung. Bu Tari pushes the tempo.
      25   21.7s  The ladder's top rung finds the broom. The broom topples at
                  last, with the air of a lifelong ambition.
      26   23.0s  The gecko, who can see all this from the rafters, remarks:
                  "Tokek."
      27   24.3s  Thung.
      28   25.6s  The broom's handle raps the stool. The stool thinks it over on
                  two legs, then on one, and goes over.
      29   26.9s  The stool rolls in a half circle, looking for somebody to
                  blame.
      30   28.2s  The stool's last leg kicks the deckchair. The deckchair snaps
                  shut like a crocodile. On it are Ki Darmo's sandal and the
                  RICE POT, which sails past the lamp, three times the size of
                  the hero, and with better posture.
      31   29.5s  Hero and ogre both pause to look up.
      32   30.8s  GONG, the second. Dhung. Bu Tari pushes the tempo.
      33   31.9s  CRASH. The rice pot comes down in forty enamel plates. The
                  band plays on.
      34   33.0s  One plate goes round, and round, and round.
      35   34.1s  The sandal, which went higher, lands on the ogre king. It is a
                  clean win.

    HOW IT'S PROVED

    It began with the bicycle, and the chili oil on that came from the tempeh.
    As for when:

      The stories allow a bump on any beat from 0 to 64.
      Ask Sri when the bicycle set off, on the same beat as the bump.
      Sri:    The bicycle set off after the first big gong, and before my next
              note. That leaves beats 17, 18, 19, 20, 21, 22 and 23.
      Ask Endang when the bicycle set off, on the same beat as the bump.
      Endang: The bicycle set off after my second note following the first big
              gong, and before my next note. That leaves beat 19.

      Karto   needed 15.9s to get there, and had 4.8s.
      Sri     needed 6.5s to get there, and had 4.8s. One gong earlier, at the
              slower tempo, it could have been done.
      Joko    needed 10.5s to get there, and had 8.6s.
      Harjo   was playing on that very beat.
      Endang  needed 9.5s to get there, and had 1.6s.
      Dimas   needed 8.1s to get there and 3.6s to get back, and had 12.4s and
              4.8s. One gong later, the drum would have made it impossible.

    Dik Dimas is sentenced to wash forty plates, and everybody helps. The rice
    is still warm, so they eat it. Ki Darmo is later seen at the lamp with a
    scrap of leather, carving a small, round puppet with a lid.

    NOT SOLVED, this time. There's another rehearsal next Thursday.
    """
  expect replayed(Game(33, :hard), transcript) == transcript
}
