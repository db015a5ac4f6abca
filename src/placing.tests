import ./rehearsal { Spot }
import ./speech

fn crash_among(pattern: Str, beat: Beat) -> Text {
  player = Suspect { person: :joko, seat: Spot { x: 2, y: 2 }, part: Part.of(pattern) }
  speech.placed(Placing(player, :crash, beat)).trim_prefix("The crash came ")
}

fn among_kempul(beat: Beat) -> Text { crash_among(".....o...o...o..", beat) }

fn among_kenong(beat: Beat) -> Text { crash_among(".......o.......o", beat) }

// The kempul has no note on a gong's beat, except at the two ends of the piece.
test among_kempul {
  0  => "right on the opening."
  5  => "after the opening, and before my next note."
  6  => "right on my first note following the opening."
  27 => "after my second note following the first big gong, and before my next note."
  32 => "after my third note following the first big gong, and before my next note."
  37 => "after my third note following the first big gong, and before my next note."
  38 => "right on my first note following the second big gong."
  79 => "after my third note following the fourth big gong, and before my next note."
  80 => "right on the fifth big gong."
}

test among_kenong {
  47 => "after my first note following the second big gong, and before my next note."
  48 => "right on the third big gong."
  49 => "after the third big gong, and before my next note."
}
