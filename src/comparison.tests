// Comparing the parts at a beat's own number, and refusing a count. Comparing at an event is in
// event_comparison.tests.
import ./dossier { answer, investigate, word }
import ./game { Game }
import ./mystery { Mystery }
import ./speech

test "parts are compared at one beat of the piece, or at none" {
  expect parse("compare sri and joko at beat 37") == :compare([:sri, :joko], 37)
  expect parse("compare") == :compare([], none)
  expect parse("compare {each("0", "81", "2+5", "3rd", "99999999999999999999")}")
    == :muddled(:bad_beat)
}

test "a beat's own number can be given in a sentence" (beat: Beat) {
  if beat == 0 { return }
  words = each("at beat", "around", "the parts before and after", "before and after beat")
  expect parse("compare {words} {beat}{each("", ", please")}") == :compare([], beat)
}

test "a time that's counted from a landmark is never compared as some other beat" (seed: u64) {
  for said in Mystery(seed).statements {
    count = said.offset.abs()
    landmark = speech.landmark_name(said.landmark)
    for distance in [speech.beats(count), "{count} beats", "{count} strokes", "{count}"] {
      for direction in ["before", "after"] {
        expect parse("compare {distance} {direction} {landmark}") == :muddled(:bad_beat)
      }
    }

    for direction in ["earlier", "later"] {
      expect parse("compare {count} beats {direction}") == :muddled(:bad_beat)
    }

    if said.landmark is not :event(_) {
      expect parse("compare {landmark} + {count}") == :muddled(:bad_beat)
    }
  }
}

test "no way of counting is compared, in figures or in words, whatever else is named" (
  count: Beat,
  person: Person,
  prop: Prop,
) {
  verb = each("compare", "lay the parts")
  spelled = word(speech.beats(1 + count % 12), 0)
  for number in ["{count}", spelled] {
    for landmark in ["", "the crash", "the {prop.name}", person.called] {
      for time in [
        "{landmark} + {number}",
        "{landmark}-{number}",
        "{landmark} − {number}",
        "+{number} {landmark}",
        "{landmark} at gong {number}",
        "Gong #{number} {landmark}",
        "{number} beats {landmark}",
        "{landmark}, {number} strokes on",
        "{number} past {landmark}",
        "{number} from {landmark}",
      ] {
        expect parse("{verb} {time}") == :muddled(:bad_beat)
      }
    }
  }
}

test "a sign or a gong that isn't before a number doesn't stop a comparison" (beat: Beat) {
  if beat == 0 { return }
  (names, people) = each<(Str, List<Person>)>(
    ("sri + joko", [:sri, :joko]),
    ("sri-joko", [:sri, :joko]),
    ("the gong at", [:karto]),
    ("the hanging gongs", [:joko]),
    ("the big gong, two-string fiddle", [:karto, :harjo]),
    ("sri + two-string fiddle", [:sri, :harjo]),
  )
  expect parse("compare {names} {beat}{each("", " - please")}") == :compare(people, beat)
}

test "the 'two' of 'two-string' is a number only if signs set it apart" {
  expect parse("compare {each("+ two-string", "+ two string", "two - string")} fiddle")
    == :compare([:harjo], none)
  expect parse("compare sri + two {each("+", "-")} string") == :muddled(:bad_beat)
}

// In mystery 3 Bu Tari says that the crash came seven beats after the third big gong.
test "the game refuses a count, a sum or a gong's number, even beside an event" {
  (seed, night) = (each<u64>(3, 157), each(Night.all))
  game = if each(true, false) { investigate(seed, night).game } else { Game(seed, night) }
  for line in [
    "compare 7 beats after the third big gong",
    "compare two beats after the crash",
    "compare after the crash",
    "compare 2 beats past the crash",
    "compare 7 beats from the gong",
    "compare two beats past the crash",
    "compare crash + 2",
    "compare gong 3",
    "compare -5",
  ] {
    expect answer(game, line)
      == "Give one beat from 1 to 80. Five beats after the second gong is: compare 37"
  }
}

test "'gong at 3' compares Karto at beat 3" {
  game = investigate(3, each(Night.all)).game
  expect answer(game, "compare gong at 3") == """
    You lay the parts side by side, around beat 3. Each o is a note.

    each beat       |2.4s           |2.1s           |1.7s
    beat                  4       8       12      16
    Karto  gong     . . . . . . . . . . . . . . . o .
                        ^ 3

                      last note         HAD   next note         HAD
                        on beat      BEFORE     on beat       AFTER
    Karto  gong               0        7.2s          16       28.8s
    """
}
