import ./dossier { play }
import ./game { Game }
import ./rehearsal { Spot }
import ./speech

fn crash_among(pattern: Str, beat: Beat) -> Text {
  player = Suspect { person: :joko, seat: Spot { x: 2, y: 2 }, part: Part.of(pattern) }
  speech.placed(Placing(player, :crash, beat)).trim_prefix("The crash came ")
}

fn among_kempul(beat: Beat) -> Text { crash_among(".....o...o...o..", beat) }

fn among_kenong(beat: Beat) -> Text { crash_among(".......o.......o", beat) }

// The kempul has no note on a gong's beat, except at the two ends of the piece.
test among_kempul {
  0  => "right on the opening."
  5  => "after the opening, and before my next note."
  6  => "right on my first note following the opening."
  27 => "after my second note following the first big gong, and before my next note."
  32 => "after my third note following the first big gong, and before my next note."
  37 => "after my third note following the first big gong, and before my next note."
  38 => "right on my first note following the second big gong."
  79 => "after my third note following the fourth big gong, and before my next note."
  80 => "right on the fifth big gong."
}

test among_kenong {
  47 => "after my first note following the second big gong, and before my next note."
  48 => "right on the third big gong."
  49 => "after the third big gong, and before my next note."
}

test "the pot and its thrower are one event, and beat 0 is the opening" {
  lines: List<Text> = [
    "ask karto when the gecko called",
    "ask joko when the parasol opened",
    "ask wulan when the pot flew",
    "Wulan, when did the plank fling the rice pot?",
    "notes",
  ]
  expect play(Game(157, :hard), lines) == """
    Mbah Karto: "The gecko called after the opening, and before my next note."
    Two questions left.

    Mas Joko: "The parasol sprang open after my first note following the
    opening, and before my next note."
    One question left.

    Mbak Wulan: "The plank flung the rice pot right on my first note following
    the second big gong."
    No questions left.

    Mbak Wulan: "The plank flung the rice pot right on my first note following
    the second big gong."
    No questions left.

    Karto:  The gecko called after the opening, and before my next note.
    Joko:   The parasol sprang open after my first note following the opening,
            and before my next note.
    Wulan:  The plank flung the rice pot right on my first note following the
            second big gong.
    Still to hear: Karto, Sri, Joko, Ratna, Dimas, Wulan, Tari and Darmo.
    No questions left.
    """
}

test "a note on a gong's beat is called by that gong" {
  lines: List<Text> = [
    "ask sri",
    "ask harjo",
    "ask karto when the gecko called",
    "ask sri when the melon rolled",
    "ask dimas when the gecko called",
  ]
  expect play(Game(1, :hard), lines) == """
    Bu Sri answers as if counting out your change.
    "I heard the gecko in the rafters. He often sits in with us. The gecko
    called three beats before the melon began to roll."

    Pak Harjo looks about for a blackboard, and manages without.
    "There was a low, ripe rumble along the floor. The melon began to roll.
    Nothing fell on it. Somebody bumped it, on the way back from the snacks: it
    has a fresh smear of prawn-pink crumbs."

    Mbah Karto: "The gecko called right on the second big gong."
    Two questions left.

    Bu Sri: "The melon began to roll after the second big gong, and before my
    next note."
    One question left.

    Dik Dimas: "The gecko called right on the second big gong."
    No questions left.
    """
}
