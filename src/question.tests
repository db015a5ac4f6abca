// Whom a question is put to, and what it's about.
import ./dossier { reply }
import ./game { Game }

test "a question can be terse or polite" {
  expect parse(each("sri", "ask sri", "Talk to Bu Sri.", "Sri, what did you hear?", "ask kenong"))
    == :ask(:sri, :story)
  expect parse(each("sri ladder", "ASK SRI ABOUT THE LADDER", "When did the ladder fall, Sri?"))
    == :ask(:sri, :prop(:ladder))
  expect parse(each("Sri, when was it?", "ask sri about the furniture")) == :ask(:sri, :story)
  expect parse("ask the drummer about the tempo") == :ask(:tari, :tempo)
  expect parse("Joko, did you do it?") == :ask(:joko, :guilt)
  expect parse("Joko, where were you?") == :ask(:joko, :part)
  expect parse("ask joko about the weather") == :ask(:joko, :unknown)
}

test "a name after 'about' is the topic, and a question needn't name its listener" {
  expect parse("ask sri about the gong player") == :ask(:sri, :person(:karto))
  expect parse("what about Joko’s part?") == :ask(none, :person(:joko))
  expect parse("and the sandal?") == :ask(none, :sandal)
}

test "a question means the same wherever its listener is named, if at all" (
  listener: Person,
  other: Person,
  prop: Prop,
) {
  (question, topic) = each(
    ("what did you hear", Topic.story),
    ("is that all you heard", Topic.story),
    ("what do you know about the {prop.name}", Topic.prop(prop)),
    ("tell me all about the {prop.name}", Topic.prop(prop)),
    ("what about all the snacks", Topic.food),
    ("what about your part", Topic.part),
    ("what about {other.called}", Topic.person(other)),
  )
  name = each(listener.full_name(), "{listener.instrument} player")
  expect parse("{name}, {question}?") == :ask(listener, topic)
  expect parse("{question}, {name}?") == :ask(listener, topic)
  expect parse("{question}?") == :ask(none, topic)
  expect parse("Did {other.called} leave, {name}?") is :ask(who, _) and who == listener
}

test "a name at the end doesn't take a question from the one it began with" {
  expect parse("ask sri about the gong player, Karto") == :ask(:sri, :person(:karto))
}

test "a question to everybody is refused" {
  expect parse(
    each(
      "ask all",
      "ask everyone about the stool",
      "what did you all hear?",
      "ask them all",
      "All of you, what happened?",
      "ask all the players",
    )
  ) == :muddled(:everyone_at_once)
}

test "a question reaches the witness that it's put to" {
  expect reply(Game(3), "What do you know about the ladder, Ratna?")
    .contains("The ladder came down")
  expect reply(Game(3), "Did Joko leave, Sri?").starts_with("Bu Sri")
  expect reply(Game(3), "Tell me all about the plank").starts_with("Ki Darmo")
}

test "a question that names nobody goes to whoever spoke last" {
  var game = Game(3)
  expect game.respond("what happened?").starts_with("Ki Darmo")
  _ = game.respond("ask sri")
  expect game.respond("and your part?")
    .starts_with("Bu Sri: \"In each cycle of sixteen, I play on beats 8 and 16.\"")
}
