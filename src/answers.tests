// Puts every question to every witness, and looks at everything.
import ./dossier { Dossier, Investigation, after, between, investigate, reply, subject_of }
import ./game { Game }
import ./props { Prop, Snack }

// Whoever witnessed the thing tells their story, and anybody else names them.
fn check_questions(game: Game, dossier: Dossier) {
  thrower = subject_of(dossier.stories["Darmo"])
  expect dossier.stories["Darmo"].contains("The {thrower} flung the rice pot")

  for name, story in dossier.stories {
    for thing in dossier.furniture() + ["crash", "sandal", "gecko", "rice pot"] {
      said = reply(game, "ask {name} about the {thing}")
      expect said.cut(':').0.contains(name)
      match dossier.witness_to(if thing == "rice pot" { thrower } else { thing }) {
        some(witness) if witness == name => expect said == story
        some(witness) => expect said.ends_with(" {witness} is the one to ask about that.\"")
        none => expect said.ends_with("\"That, at least, stayed where it was put.\"")
      }
    }
  }
}

fn check_small_talk(game: Game, dossier: Dossier) {
  for name, _ in dossier.stories {
    on_tempo = reply(game, "ask {name} about the tempo")
    if name == "Tari" {
      expect on_tempo == reply(game, "tempo")
    } else {
      expect on_tempo.ends_with("{name}: \"Bu Tari is the one to ask about that.\"")
    }

    for topic in ["your part", "the snacks", "the weather", "who is guilty"] {
      expect reply(game, "ask {name} about {topic}").cut(':').0.ends_with(name)
    }

    // Any suspect may be the culprit, so they can swear only to their notes.
    protest = reply(game, "{name}, did you do it?")
    expect (protest.contains(" note") or protest.contains(" gong"))
      == (name is not "Tari" | "Darmo")

    on_part = reply(game, "ask {name} about your part")
    expect on_part.contains("busy on every beat") == (name is "Tari" | "Darmo")
    expect reply(game, "ask {name} about {name}") == on_part
    expect reply(game, "ask {name} about the snacks").ends_with(reply(game, "look snacks"))
    for other in dossier.stories.keys().filter(other => other != name) {
      expect between(reply(game, "ask {name} about {other}"), "{name}: \"", "?").ends_with(other)
    }
  }
}

// The furniture that somebody heard fall has moved, and the rest hasn't.
fn check_looks(game: Game, dossier: Dossier) {
  found = dossier.finding()
  for prop in Prop.all.map(prop => Text(prop.name)) {
    seen = reply(game, "look at the {prop}")
    expected = if not dossier.furniture().has(prop) {
      "There's no {prop} here tonight. See the map."
    } else if prop == found.prop {
      "It is not as it was left. There's a fresh smear of {found.dish.trace} on it."
    } else if dossier.witness_to(prop) is not none {
      "It is not as it was left."
    } else {
      "It hasn't moved all evening."
    }

    expect seen.contains(prop) and seen.ends_with(expected)
  }

  brought = dossier.menu.map(dish => dish.snack)
  for snack in Snack.all.map(snack => Text(snack.name)) {
    expect dossier.map.contains("*{snack}") == brought.has(snack)
    expect reply(game, "look at the {snack}")
      == if brought.has(snack) {
        reply(game, "look snacks")
      } else {
        "Nobody brought {snack} tonight, but there's {brought[0]}, {brought[1]} and {brought[2]}."
      }
  }
}

// The game offers a look at anything on the map, and the help at the furniture.
fn check_labels(game: Game, dossier: Dossier) {
  refusal = reply(game, "look at the weather")
  labels = dossier.map.cut_text("@ a seat").0
    .words()
    .filter(label => { label != "THE" and label.bytes.any(byte => byte.is_letter()) })

  for label in labels { expect reply(game, "look at the {label}") != refusal }
  expect reply(game, "look at the furniture") != refusal
}

// The notebook has each witness's own words, under their name.
fn check_notebook(game: Game, dossier: Dossier) {
  entries = dossier.stories.map((name, story) => {
    "{name}: The {after(story, ". The ").trim_suffix("\"")}"
  })

  expect reply(game, "notes") == entries.join(" ")
}

fn check_answers(seed: u64) {
  Investigation { game, dossier } = investigate(seed)
  check_questions(game, dossier)
  check_small_talk(game, dossier)
  check_looks(game, dossier)
  check_labels(game, dossier)
  check_notebook(game, dossier)
}

test "every answer is about what was asked, and agrees with the others" (seed: u64) {
  check_answers(seed)
}

test "every answer is about what was asked, in each of the first 40 mysteries" {
  set_time_limit(120s)
  for seed in 1..=40 { check_answers(u64(seed)) }
}
