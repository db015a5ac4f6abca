// Which player a word names, in any command.
import ./command { parse }
import ./dossier { reply }
import ./game { Game }
import ./mystery { Mystery }
import ./samples { cast_of }
import ./speech

test "each person is known by their own name, and by their instrument's" {
  for person in Person.all {
    expect parse("accuse {person.called}") == :accuse(person)
    expect parse("accuse the {person.instrument}") == :accuse(person)
  }
}

test by_job_or_instrument {
  "flute"     => :ratna
  "fiddle"    => :harjo
  "xylophone" => :endang
  "zither"    => :wulan
  "drummer"   => :tari
  "dalang"    => :darmo
}

test "a suspect is known by the words that the cast list has for their instrument" (seed: u64) {
  for (person, instrument) in cast_of(seed) {
    for name in [instrument, "{instrument.trim_suffix("s")} player"] {
      expect parse("accuse {name}") == :accuse(person)
      expect parse("accuse {person.full_name()}, {name}") == :accuse(person)
      expect parse("ask {name}") == :ask(person, :story)
      expect parse("ask tari about {name}") == :ask(:tari, :person(person))
      expect parse("pace {name} to the stool") == :pace([person], none, :stool)
      expect parse("compare {name} at 37") == :compare([person], 37)
    }
  }
}

test "telling the time as a witness does names nobody" (seed: u64) {
  for said in Mystery(seed).statements {
    landmark = speech.landmark_name(said.landmark)
    for time in ["before {landmark}", "two beats after {landmark.replace("big ", "")}"] {
      expect parse("What happened {time}?") is :ask(none, _)
      expect parse("{time}, Sri, what did you hear?") is :ask(some(:sri), _)
      expect parse("I accuse Joko of leaving {time}") == :accuse(:joko)
      expect parse("I accuse whoever left {time}") == :muddled(:bad_accusation)
    }
  }
}

test "the gongs can be listed together, and only a gong is counted" {
  expect parse("compare gong, hanging gong and kettle gong")
    == :compare([:karto, :joko, :sri], none)
  expect parse("Next, the drummer: what did you hear?") == :ask(:tari, :story)
}

// Joko, who plays the hanging gongs, did it in mystery 1, and Ratna in mystery 3.
test "the word 'gong' doesn't always mean Karto" {
  expect reply(Game(1), "accuse the hanging gong player").starts_with("You name Mas Joko.")
  expect reply(Game(3), "I accuse Ratna of leaving before the second gong")
    .starts_with("You name Mbak Ratna.")
  expect reply(Game(3), "After the third gong, what did you hear, Sri?").starts_with("Bu Sri")
}
