import unicode
import ./dossier { word }
import ./mystery { Mystery }
import ./samples { cast_of }
import ./speech

test "an errand has at most one snack and one piece of furniture" {
  expect parse("pace Sri to the klepon and then the stool") == :pace([:sri], :klepon, :stool)
  expect parse("pace ladder") == :pace([], none, :ladder)
  expect parse(each("pace stool ladder", "pace satay klepon stool")) == :muddled(:bad_route)
}

test "parts are compared at one beat of the piece, or at none" {
  expect parse("compare sri and joko at beat 37") == :compare([:sri, :joko], 37)
  expect parse("compare") == :compare([], none)
  expect parse("compare {each("0", "81", "2+5", "3rd", "99999999999999999999")}")
    == :muddled(:bad_beat)
}

test "an accusation has to be meant, and to name one person" {
  expect parse(each("accuse sri", "I accuse Bu Sri, the kenong player!")) == :accuse(:sri)
  expect parse(each("accuse", "accuse sri or joko")) == :muddled(:bad_accusation)
  expect parse("should I accuse sri?") is not :accuse(_)
}

test "any bytes at all are read as something" (line: List<u8>) {
  expect (parse(line) == :blank) == line.trim().is_empty()
}

test "a question can't be taken for an accusation, a hint or the end of the game" {
  opening = each("ask sri to", "should I", "I don't", "who would", "sri,", "never", "don't")
  expect parse("{opening} {each("accuse joko", "give up", "quit", "hint")}") is :ask(_, _)
    | :muddled(_)
}

// Any word that the game doesn't know could be a "not", or somebody else's name mistyped.
test "no unknown word can come before or beside the name of the accused" (
  person: Person,
  letters: List<u8>,
) {
  unknown = "q" + letters.map(letter => "{Char(97 + letter % 26)}").join("")
  name = each(person.full_name(), "the {person.instrument} player")
  accused = each(
    "{unknown} {name}",
    "the {unknown} of {name}",
    "{name} {unknown}",
    "{name} or {unknown}",
    "{name}'s {unknown}",
    "anyone but {name}",
    "whoever sat with {name}",
  )
  expect parse("accuse {accused}{each("", " of taking the satay")}") == :muddled(:bad_accusation)
}

test "in any alphabet, a word stops an accusation before its charge, and punctuation doesn't" (
  start: u8,
) {
  for code in 0x80 + Int(start)..0x1_f000 by 256 {
    c = Char.of(u32(code)) else continue
    lines = ["accuse {c} sri", "accuse {c}sri{c}", "accuse sri {c} of it", "{c} accuse sri"]
    if unicode.is_letter(c) or unicode.is_digit(c) {
      for line in lines { expect parse(line) == :muddled(:bad_accusation) }
      expect parse("accuse sri of {c}") == :accuse(:sri)
    } else if unicode.category(c).label.starts_with("P") {
      for line in lines { expect parse(line) == :accuse(:sri) }
    }
  }
}

test "even an invisible letter, such as a Hangul filler, stops an accusation" {
  expect parse("accuse {each("\u{115f}", "\u{1160}", "\u{3164}", "\u{ffa0}")} sri")
    == :muddled(:bad_accusation)
}

test "an accent or a byte that isn't text is part of a word, and a space or an emoji isn't" {
  expect parse(each("accuse sri\u{301}", "accuse sri forêt")) == :muddled(:bad_accusation)
  expect parse(concat(["accuse ", [u8(0xed), 0xe5], " sri"])) == :muddled(:bad_accusation)
  expect parse(each("accuse\u{a0}sri", "\u{feff}accuse sri", "accuse sri \u{2764}\u{fe0f}"))
    == :accuse(:sri)
}

test "a word for an instrument can stand beside the accused just if it's true of theirs" (
  seed: u64,
) {
  cast = cast_of(seed)
  for (person, own) in cast {
    expect parse("accuse {own} или Джоко") == :muddled(:bad_accusation)
    expect parse("accuse {own} of taking two small klepon") == :accuse(person)
    for (_, other) in cast {
      for part in other.replace("-", " ").words().filter(part => part is not "the" | "of") {
        // Whoever plays some gongs plays a gong, but "the gong" is Karto.
        if part == "gong" { continue }
        is_true = own.contains(part.trim_suffix("s"))
        for accused in [
          "{part} {person.name}",
          "{person.name} {part}",
          "{part} {own}",
          "{own} {part}",
        ] {
          expect parse("accuse {accused}")
            == if is_true { :accuse(person) } else { :muddled(:bad_accusation) }
        }
      }
    }
  }
}

test "the 'of' after 'rack' starts a charge unless the name goes on" {
  expect parse("accuse the rack of {each("taking it", "the theft", "не small")}") == :accuse(:dimas)
  expect parse("accuse the rack of small gongs maybe") == :muddled(:bad_accusation)
}

test "an accusation may go on to say what was done" (person: Person) {
  name = each(person.full_name(), "you, {person.called}", "the {person.instrument} player")
  charge = each(
    "!",
    ", please",
    " of ruining the battle",
    ", who had the time",
    " because nobody else could have",
    ", with the klepon, at beat 41",
    " satay stool 37",
  )
  expect parse("I accuse {name}{charge}") == :accuse(person)
}

test "a time that's counted from a landmark is never compared as some other beat" (seed: u64) {
  for said in Mystery(seed).statements {
    count = said.offset.abs()
    landmark = speech.landmark_name(said.landmark)
    for distance in [speech.beats(count), "{count} beats", "{count} strokes", "{count}"] {
      for direction in ["before", "after"] {
        expect parse("compare {distance} {direction} {landmark}") == :muddled(:bad_beat)
      }
    }

    for direction in ["earlier", "later"] {
      expect parse("compare {count} beats {direction}") == :muddled(:bad_beat)
    }

    if said.landmark is not :event(_) {
      expect parse("compare {landmark} + {count}") == :muddled(:bad_beat)
    }
  }
}

test "no way of counting is compared, in figures or in words, whatever else is named" (
  count: Beat,
  person: Person,
  prop: Prop,
) {
  verb = each("compare", "lay the parts")
  spelled = word(speech.beats(1 + count % 12), 0)
  for number in ["{count}", spelled] {
    for landmark in ["", "the crash", "the {prop.name}", person.called] {
      for time in [
        "{landmark} + {number}",
        "{landmark}-{number}",
        "{landmark} − {number}",
        "+{number} {landmark}",
        "{landmark} at gong {number}",
        "Gong #{number} {landmark}",
        "{number} beats {landmark}",
        "{landmark}, {number} strokes on",
        "{number} past {landmark}",
        "{number} from {landmark}",
      ] {
        expect parse("{verb} {time}") == :muddled(:bad_beat)
      }
    }
  }
}

test "a sign or a gong that isn't before a number doesn't stop a comparison" (beat: Beat) {
  if beat == 0 { return }
  (names, people) = each<(Str, List<Person>)>(
    ("sri + joko", [:sri, :joko]),
    ("sri-joko", [:sri, :joko]),
    ("the gong at", [:karto]),
    ("the hanging gongs", [:joko]),
    ("the big gong, two-string fiddle", [:karto, :harjo]),
    ("sri + two-string fiddle", [:sri, :harjo]),
  )
  expect parse("compare {names} {beat}{each("", " - please")}") == :compare(people, beat)
}

test "the 'two' of 'two-string' is a number only if signs set it apart" {
  expect parse("compare {each("+ two-string", "+ two string", "two - string")} fiddle")
    == :compare([:harjo], none)
  expect parse("compare sri + two {each("+", "-")} string") == :muddled(:bad_beat)
}

test "a beat's own number can be given in a sentence" (beat: Beat) {
  if beat == 0 { return }
  words = each("at beat", "around", "the parts before and after", "before and after beat")
  expect parse("compare {words} {beat}{each("", ", please")}") == :compare([], beat)
}
