import unicode
import ./dossier { word }
import ./mystery { Mystery }
import ./samples { cast_of }
import ./speech

test "a question can be terse or polite" {
  expect parse(each("sri", "ask sri", "Talk to Bu Sri.", "Sri, what did you hear?", "ask kenong"))
    == :ask(:sri, :story)
  expect parse(each("sri ladder", "ASK SRI ABOUT THE LADDER", "When did the ladder fall, Sri?"))
    == :ask(:sri, :prop(:ladder))
  expect parse(each("Sri, when was it?", "ask sri about the furniture")) == :ask(:sri, :story)
  expect parse("ask the drummer about the tempo") == :ask(:tari, :tempo)
  expect parse("Joko, did you do it?") == :ask(:joko, :guilt)
  expect parse("Joko, where were you?") == :ask(:joko, :part)
  expect parse("ask joko about the weather") == :ask(:joko, :unknown)
}

test "a name after 'about' is the topic, and a question needn't name its listener" {
  expect parse("ask sri about the gong player") == :ask(:sri, :person(:karto))
  expect parse("what about Joko’s part?") == :ask(none, :person(:joko))
  expect parse("and the sandal?") == :ask(none, :sandal)
}

test "an errand has at most one snack and one piece of furniture" {
  expect parse("pace Sri to the klepon and then the stool") == :pace([:sri], :klepon, :stool)
  expect parse("pace ladder") == :pace([], none, :ladder)
  expect parse(each("pace stool ladder", "pace satay klepon stool")) == :muddled(:bad_route)
}

test "parts are compared at one beat of the piece, or at none" {
  expect parse("compare sri and joko at beat 37") == :compare([:sri, :joko], 37)
  expect parse("compare") == :compare([], none)
  expect parse("compare {each("0", "81", "2+5", "3rd", "99999999999999999999")}")
    == :muddled(:bad_beat)
}

test "an accusation has to be meant, and to name one person" {
  expect parse(each("accuse sri", "I accuse Bu Sri, the kenong player!")) == :accuse(:sri)
  expect parse(each("accuse", "accuse sri or joko")) == :muddled(:bad_accusation)
  expect parse("should I accuse sri?") is not :accuse(_)
}

test "any bytes at all are read as something" (line: List<u8>) {
  expect (parse(line) == :blank) == line.trim().is_empty()
}

test "a question can't be taken for an accusation, a hint or the end of the game" {
  opening = each("ask sri to", "should I", "I don't", "who would", "sri,", "never", "don't")
  expect parse("{opening} {each("accuse joko", "give up", "quit", "hint")}") is :ask(_, _)
    | :muddled(_)
}

// Any word that the game doesn't know could be a "not", or somebody else's name mistyped.
test "no unknown word can come before or beside the name of the accused" (
  person: Person,
  letters: List<u8>,
) {
  unknown = "q" + letters.map(letter => "{Char(97 + letter % 26)}").join("")
  name = each(person.full_name(), "the {person.instrument} player")
  accused = each(
    "{unknown} {name}",
    "the {unknown} of {name}",
    "{name} {unknown}",
    "{name} or {unknown}",
    "{name}'s {unknown}",
    "anyone but {name}",
    "whoever sat with {name}",
  )
  expect parse("accuse {accused}{each("", " of taking the satay")}") == :muddled(:bad_accusation)
}

test "in any alphabet, a word stops an accusation before its charge, and punctuation doesn't" (
  start: u8,
) {
  for code in 0x80 + Int(start)..0x1_f000 by 256 {
    c = Char.of(u32(code)) else continue
    lines = ["accuse {c} sri", "accuse {c}sri{c}", "accuse sri {c} of it", "{c} accuse sri"]
    if unicode.is_letter(c) or unicode.is_digit(c) {
      for line in lines { expect parse(line) == :muddled(:bad_accusation) }
      expect parse("accuse sri of {c}") == :accuse(:sri)
    } else if unicode.category(c).label.starts_with("P") {
      for line in lines { expect parse(line) == :accuse(:sri) }
    }
  }
}

test "even an invisible letter, such as a Hangul filler, stops an accusation" {
  expect parse("accuse {each("\u{115f}", "\u{1160}", "\u{3164}", "\u{ffa0}")} sri")
    == :muddled(:bad_accusation)
}

test "an accent or a byte that isn't text is part of a word, and a space or an emoji isn't" {
  expect parse(each("accuse sri\u{301}", "accuse sri forêt")) == :muddled(:bad_accusation)
  expect parse(concat(["accuse ", [u8(0xed), 0xe5], " sri"])) == :muddled(:bad_accusation)
  expect parse(each("accuse\u{a0}sri", "\u{feff}accuse sri", "accuse sri \u{2764}\u{fe0f}"))
    == :accuse(:sri)
}

test "a word for an instrument can stand beside the accused just if it's true of theirs" (
  seed: u64,
) {
  cast = cast_of(seed)
  for (person, own) in cast {
    expect parse("accuse {own} или Джоко") == :muddled(:bad_accusation)
    expect parse("accuse {own} of taking two small klepon") == :accuse(person)
    for (_, other) in cast {
      for part in other.replace("-", " ").words().filter(part => part is not "the" | "of") {
        // Whoever plays some gongs plays a gong, but "the gong" is Karto.
        if part == "gong" { continue }
        is_true = own.contains(part.trim_suffix("s"))
        for accused in [
          "{part} {person.name}",
          "{person.name} {part}",
          "{part} {own}",
          "{own} {part}",
        ] {
          expect parse("accuse {accused}")
            == if is_true { :accuse(person) } else { :muddled(:bad_accusation) }
        }
      }
    }
  }
}

test "the 'of' after 'rack' starts a charge unless the name goes on" {
  expect parse("accuse the rack of {each("taking it", "the theft", "не small")}") == :accuse(:dimas)
  expect parse("accuse the rack of small gongs maybe") == :muddled(:bad_accusation)
}

test "an accusation may go on to say what was done" (person: Person) {
  name = each(person.full_name(), "you, {person.called}", "the {person.instrument} player")
  charge = each(
    "!",
    ", please",
    " of ruining the battle",
    ", who had the time",
    " because nobody else could have",
    ", with the klepon, at beat 41",
    " satay stool 37",
  )
  expect parse("I accuse {name}{charge}") == :accuse(person)
}

test "a time that's counted from a landmark is never compared as some other beat" (seed: u64) {
  for said in Mystery(seed).statements {
    count = said.offset.abs()
    landmark = speech.landmark_name(said.landmark)
    for distance in [speech.beats(count), "{count} beats", "{count} strokes", "{count}"] {
      for direction in ["before", "after"] {
        expect parse("compare {distance} {direction} {landmark}") == :muddled(:bad_beat)
      }
    }

    for direction in ["earlier", "later"] {
      expect parse("compare {count} beats {direction}") == :muddled(:bad_beat)
    }

    if said.landmark is not :event(_) {
      expect parse("compare {landmark} + {count}") == :muddled(:bad_beat)
    }
  }
}

test "no way of counting is compared, in figures or in words, whatever else is named" (
  count: Beat,
  person: Person,
  prop: Prop,
) {
  verb = each("compare", "lay the parts")
  spelled = word(speech.beats(1 + count % 12), 0)
  for number in ["{count}", spelled] {
    for landmark in ["", "the crash", "the {prop.name}", person.called] {
      for time in [
        "{landmark} + {number}",
        "{landmark}-{number}",
        "{landmark} − {number}",
        "+{number} {landmark}",
        "{landmark} at gong {number}",
        "Gong #{number} {landmark}",
        "{number} beats {landmark}",
        "{landmark}, {number} strokes on",
        "{number} past {landmark}",
        "{number} from {landmark}",
      ] {
        expect parse("{verb} {time}") == :muddled(:bad_beat)
      }
    }
  }
}

test "a sign or a gong that isn't before a number doesn't stop a comparison" (beat: Beat) {
  if beat == 0 { return }
  (names, people) = each<(Str, List<Person>)>(
    ("sri + joko", [:sri, :joko]),
    ("sri-joko", [:sri, :joko]),
    ("the gong at", [:karto]),
    ("the hanging gongs", [:joko]),
    ("the big gong, two-string fiddle", [:karto, :harjo]),
    ("sri + two-string fiddle", [:sri, :harjo]),
  )
  expect parse("compare {names} {beat}{each("", " - please")}") == :compare(people, beat)
}

test "the 'two' of 'two-string' is a number only if signs set it apart" {
  expect parse("compare {each("+ two-string", "+ two string", "two - string")} fiddle")
    == :compare([:harjo], none)
  expect parse("compare sri + two {each("+", "-")} string") == :muddled(:bad_beat)
}

test "a beat's own number can be given in a sentence" (beat: Beat) {
  if beat == 0 { return }
  words = each("at beat", "around", "the parts before and after", "before and after beat")
  expect parse("compare {words} {beat}{each("", ", please")}") == :compare([], beat)
}

test "a question means the same wherever its listener is named, if at all" (
  listener: Person,
  other: Person,
  prop: Prop,
) {
  (question, topic) = each(
    ("what did you hear", Topic.story),
    ("is that all you heard", Topic.story),
    ("what do you know about the {prop.name}", Topic.prop(prop)),
    ("tell me all about the {prop.name}", Topic.prop(prop)),
    ("what about all the snacks", Topic.food),
    ("what about your part", Topic.part),
    ("what about {other.called}", Topic.person(other)),
  )
  name = each(listener.full_name(), "{listener.instrument} player")
  expect parse("{name}, {question}?") == :ask(listener, topic)
  expect parse("{question}, {name}?") == :ask(listener, topic)
  expect parse("{question}?") == :ask(none, topic)
  expect parse("Did {other.called} leave, {name}?") is :ask(who, _) and who == listener
}

test "a name at the end doesn't take a question from the one it began with" {
  expect parse("ask sri about the gong player, Karto") == :ask(:sri, :person(:karto))
}

test "a question to everybody is refused" {
  expect parse(
    each(
      "ask all",
      "ask everyone about the stool",
      "what did you all hear?",
      "ask them all",
      "All of you, what happened?",
      "ask all the players",
    )
  ) == :muddled(:everyone_at_once)
}

test "on a hard night, any question with the word 'when' is a timing question" {
  line = each(
    "ask sri when the ladder fell",
    "When did the ladder fall, Sri?",
    "SRI, WHEN'S THE LADDER?",
    "ask the kenong player when ladder",
    "ask sri about when the ladder fell",
    "After the second gong, when did the ladder fall, Bu Sri?",
  )
  expect parse(line, :hard) == :ask_when(:sri, [:prop(:ladder)])
  expect parse(line) == :ask(:sri, :prop(:ladder))
}

test "a timing question has to name one player" {
  line = each(
    "when",
    "When did the ladder fall?",
    "ask sri and joko when the crash came",
    "Sri, when did Joko hear the crash?",
    "ask everybody when the crash came",
  )
  expect parse(line, :hard) == :muddled(:bad_timing)
}

test "a command with 'when' in it, or a question without, is read as on any night" {
  line = each(
    "accuse sri of being away when the ladder fell",
    "look at the stool when you can",
    "hint when",
    "ask sri what time the ladder fell",
    "Whenever you like, Sri",
  )
  expect parse(line, :hard) == parse(line)
}

test "wherever a command's word stands, its line is never a timing question" (person: Person) {
  question: List<Text> = ["now", "ask", person.called, "when", "the", "ladder", "fell"]
  at = each(0..=question.size)
  line = (question[..at] + [each("accuse", "Compare,", "pace")] + question[at..]).join(" ")
  expect parse(line, :hard) is not :ask_when(_, _)
  expect (parse(line, :hard) == parse(line)) == (at == 0)
}

test "a timing question reaches a player who is addressed by their instrument" (seed: u64) {
  for (person, described) in cast_of(seed) {
    for instrument in [described, "the {person.instrument}", Text(person.instrument)] {
      for line in [
        "ask {instrument} when the crash came",
        "Please ask {instrument} exactly when the crash came, counting from the gong",
        "{instrument} when crash",
        "{instrument} crash when",
        "{instrument} tell me when the crash came",
        "Hello, {instrument}: any idea when the crash came? After which gong?",
        "{person.full_name()}, {instrument}, when did the crash come?",
        "When did the crash come, before or after, {instrument} player?",
        "Next, {instrument} player: when did the crash come?",
      ] {
        expect parse(line, :hard) == :ask_when(person, [:crash])
      }

      expect parse("ask tari and {instrument} when the crash came", :hard) == :muddled(:bad_timing)
    }
  }
}

test "mentioning an instrument never changes whom a timing question is put to" (seed: u64) {
  for (person, described) in cast_of(seed) {
    for instrument in [described, "the {person.instrument}"] {
      for question in [
        "when did the crash come, counting from {instrument}?",
        "when did the crash come, relative to {instrument}?",
        "when did the crash come? Was it on {instrument}?",
        "when did the crash come, {instrument}?",
        "when did the crash come after the {person.instrument} player's first note?",
        "was {instrument} sounding when the crash came?",
        "{instrument} rang when the crash came?",
        "{instrument} 3, was that when the crash came?",
        "with {instrument} as a guide, when did the crash come?",
      ] {
        expect parse(question, :hard) == :muddled(:bad_timing)
        expect parse("Joko, {question}", :hard) == :ask_when(:joko, [:crash])
        expect parse("{question}, Joko?", :hard) == :ask_when(:joko, [:crash])
      }
    }
  }
}

test "the drummer and the dalang are people, and not instruments" {
  (name, person) = each(("drummer", Person.tari), ("dalang", :darmo), ("puppeteer", :darmo))
  expect parse("When did the crash come, {name}?", :hard) == :ask_when(person, [:crash])
}

test "a timing question doesn't take a snack for the rice pot" {
  expect parse("ask sri when the sticky rice went", :hard) == :ask_when(:sri, [:snack(:lemper)])
  expect parse("ask sri when the rice balls went", :hard) == :ask_when(:sri, [:snack(:klepon)])
  expect parse("ask sri when the rice flew", :hard) == :ask_when(:sri, [:pot])
}
