// Which lines accuse a player, and which are refused. What follows is in game.tests.
import unicode
import ./game { Game }
import ./refusals
import ./samples { cast_of }

test "an accusation has to be meant, and to name one person" {
  expect parse(each("accuse sri", "I accuse Bu Sri, the kenong player!")) == :accuse(:sri)
  expect parse(each("accuse", "accuse sri or joko")) == :muddled(:bad_accusation)
  expect parse("should I accuse sri?") is not :accuse(_)
}

test "an accusation may go on to say what was done" (person: Person) {
  name = each(person.full_name(), "you, {person.called}", "the {person.instrument} player")
  charge = each(
    "!",
    ", please",
    " of ruining the battle",
    ", who had the time",
    " because nobody else could have",
    ", with the klepon, at beat 41",
    " satay stool 37",
  )
  expect parse("I accuse {name}{charge}") == :accuse(person)
}

test "the 'of' after 'rack' starts a charge unless the name goes on" {
  expect parse("accuse the rack of {each("taking it", "the theft", "не small")}") == :accuse(:dimas)
  expect parse("accuse the rack of small gongs maybe") == :muddled(:bad_accusation)
}

// Any word that the game doesn't know could be a "not", or somebody else's name mistyped.
test "no unknown word can come before or beside the name of the accused" (
  person: Person,
  letters: List<u8>,
) {
  unknown = "q" + letters.map(letter => "{Char(97 + letter % 26)}").join("")
  name = each(person.full_name(), "the {person.instrument} player")
  accused = each(
    "{unknown} {name}",
    "the {unknown} of {name}",
    "{name} {unknown}",
    "{name} or {unknown}",
    "{name}'s {unknown}",
    "anyone but {name}",
    "whoever sat with {name}",
  )
  expect parse("accuse {accused}{each("", " of taking the satay")}") == :muddled(:bad_accusation)
}

test "in any alphabet, a word stops an accusation before its charge, and punctuation doesn't" (
  start: u8,
) {
  for code in 0x80 + Int(start)..0x1_f000 by 256 {
    c = Char.of(u32(code)) else continue
    lines = ["accuse {c} sri", "accuse {c}sri{c}", "accuse sri {c} of it", "{c} accuse sri"]
    if unicode.is_letter(c) or unicode.is_digit(c) {
      for line in lines { expect parse(line) == :muddled(:bad_accusation) }
      expect parse("accuse sri of {c}") == :accuse(:sri)
    } else if unicode.category(c).label.starts_with("P") {
      for line in lines { expect parse(line) == :accuse(:sri) }
    }
  }
}

test "even an invisible letter, such as a Hangul filler, stops an accusation" {
  expect parse("accuse {each("\u{115f}", "\u{1160}", "\u{3164}", "\u{ffa0}")} sri")
    == :muddled(:bad_accusation)
}

test "an accent or a byte that isn't text is part of a word, and a space or an emoji isn't" {
  expect parse(each("accuse sri\u{301}", "accuse sri forêt")) == :muddled(:bad_accusation)
  expect parse(concat(["accuse ", [u8(0xed), 0xe5], " sri"])) == :muddled(:bad_accusation)
  expect parse(each("accuse\u{a0}sri", "\u{feff}accuse sri", "accuse sri \u{2764}\u{fe0f}"))
    == :accuse(:sri)
}

test "a word for an instrument can stand beside the accused just if it's true of theirs" (
  seed: u64,
) {
  cast = cast_of(seed)
  for (person, own) in cast {
    expect parse("accuse {own} или Джоко") == :muddled(:bad_accusation)
    expect parse("accuse {own} of taking two small klepon") == :accuse(person)
    for (_, other) in cast {
      for part in other.replace("-", " ").words().filter(part => part is not "the" | "of") {
        // Whoever plays some gongs plays a gong, but "the gong" is Karto.
        if part == "gong" { continue }
        is_true = own.contains(part.trim_suffix("s"))
        for accused in [
          "{part} {person.name}",
          "{person.name} {part}",
          "{part} {own}",
          "{own} {part}",
        ] {
          expect parse("accuse {accused}")
            == if is_true { :accuse(person) } else { :muddled(:bad_accusation) }
        }
      }
    }
  }
}

test "an accusation that makes no sense costs nothing" {
  var game = Game(3)
  _ = game.respond(
    each("accuse", "accuse tari", "accuse harjo", "accuse sri joko", "accuse ladder")
  )
  expect game == Game(3)
}

test "an accusation that's only half understood doesn't blame whoever it mentions" {
  var game = Game(3)
  line = each("accuse Ratan, not Sri", "accuse Sri's neighbor", "accuse Sri or Jokko")
  expect game.respond(line) == refusals.puzzled(:bad_accusation)
  expect game == Game(3)
}

// Sri did it in neither mystery. "Не" means "not", and Dimas plays the small gongs.
test "a foreign word, or one for another player's instrument, isn't skipped in an accusation" {
  (seed, line, meant, culprit) = each(
    (u64(3), "accuse не sri", "accuse “Ratna”", "Mbak Ratna"),
    (3, "accuse sri или Джоко", "accuse “Ratna”", "Mbak Ratna"),
    (18, "accuse the small kettle gongs", "accuse the rack of small gongs", "Dik Dimas"),
  )
  night = each(Night.all)
  var game = Game(seed, night)
  expect game.respond(line) == "Name just one player, and nothing else, as in: accuse sri"
  expect game == Game(seed, night)

  ending = game.respond(meant)
  expect ending.starts_with("You name {culprit}.") and ending.contains("no hints and no mistakes")
}
