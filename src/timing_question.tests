// A hard night's timing questions.
import ./samples { cast_of }

test "on a hard night, any question with the word 'when' is a timing question" {
  line = each(
    "ask sri when the ladder fell",
    "When did the ladder fall, Sri?",
    "SRI, WHEN'S THE LADDER?",
    "ask the kenong player when ladder",
    "ask sri about when the ladder fell",
    "After the second gong, when did the ladder fall, Bu Sri?",
  )
  expect parse(line, :hard) == :ask_when(:sri, [:prop(:ladder)])
  expect parse(line) == :ask(:sri, :prop(:ladder))
}

test "a timing question has to name one player" {
  line = each(
    "when",
    "When did the ladder fall?",
    "ask sri and joko when the crash came",
    "Sri, when did Joko hear the crash?",
    "ask everybody when the crash came",
  )
  expect parse(line, :hard) == :muddled(:bad_timing)
}

test "a command with 'when' in it, or a question without, is read as on any night" {
  line = each(
    "accuse sri of being away when the ladder fell",
    "look at the stool when you can",
    "hint when",
    "ask sri what time the ladder fell",
    "Whenever you like, Sri",
  )
  expect parse(line, :hard) == parse(line)
}

test "wherever a command's word stands, its line is never a timing question" (person: Person) {
  question: List<Text> = ["now", "ask", person.called, "when", "the", "ladder", "fell"]
  at = each(0..=question.size)
  line = (question[..at] + [each("accuse", "Compare,", "pace")] + question[at..]).join(" ")
  expect parse(line, :hard) is not :ask_when(_, _)
  expect (parse(line, :hard) == parse(line)) == (at == 0)
}

test "a timing question reaches a player who is addressed by their instrument" (seed: u64) {
  for (person, described) in cast_of(seed) {
    for instrument in [described, "the {person.instrument}", Text(person.instrument)] {
      for line in [
        "ask {instrument} when the crash came",
        "Please ask {instrument} exactly when the crash came, counting from the gong",
        "{instrument} when crash",
        "{instrument} crash when",
        "{instrument} tell me when the crash came",
        "Hello, {instrument}: any idea when the crash came? After which gong?",
        "{person.full_name()}, {instrument}, when did the crash come?",
        "When did the crash come, before or after, {instrument} player?",
        "Next, {instrument} player: when did the crash come?",
      ] {
        expect parse(line, :hard) == :ask_when(person, [:crash])
      }

      expect parse("ask tari and {instrument} when the crash came", :hard) == :muddled(:bad_timing)
    }
  }
}

test "mentioning an instrument never changes whom a timing question is put to" (seed: u64) {
  for (person, described) in cast_of(seed) {
    for instrument in [described, "the {person.instrument}"] {
      for question in [
        "when did the crash come, counting from {instrument}?",
        "when did the crash come, relative to {instrument}?",
        "when did the crash come? Was it on {instrument}?",
        "when did the crash come, {instrument}?",
        "when did the crash come after the {person.instrument} player's first note?",
        "was {instrument} sounding when the crash came?",
        "{instrument} rang when the crash came?",
        "{instrument} 3, was that when the crash came?",
        "with {instrument} as a guide, when did the crash come?",
      ] {
        expect parse(question, :hard) == :muddled(:bad_timing)
        expect parse("Joko, {question}", :hard) == :ask_when(:joko, [:crash])
        expect parse("{question}, Joko?", :hard) == :ask_when(:joko, [:crash])
      }
    }
  }
}

test "the drummer and the dalang are people, and not instruments" {
  (name, person) = each(("drummer", Person.tari), ("dalang", :darmo), ("puppeteer", :darmo))
  expect parse("When did the crash come, {name}?", :hard) == :ask_when(person, [:crash])
}
