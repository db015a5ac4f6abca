// Checks the closing scenes against what the detective was told during the game.
import ./dossier {
  Dossier, Finding, Player, after, answer, between, flat, investigate, number, reply, shown,
  subject_of, word,
}
import ./game { Game }

data Row { beat: Int, watch: Text, text: Text }

fn retold_rows(ending: Str) -> List<Row> {
  var rows = List<Row>()
  for line in between(ending, "watch\n", "\n\n").lines() {
    if line[..4].trim().to_int() is some(beat) {
      rows.push(Row { beat, watch: line[4..12].trim(), text: "" })
    }

    rows[rows.size - 1].text.add("{line[14..]} ")
  }

  rows
}

// There's a row for each beat from the culprit's last note, and the watch keeps the drummer's time.
fn check_watch(rows: [Row], dossier: Dossier, found: Finding) {
  (last, next) = dossier.culprit(found).notes_around(found.beat)
  expect rows.size == max(next, dossier.beat_of("the sandal")) - last + 1
  for at, Row { beat, watch, text } in rows {
    expect beat == last + at
    expect watch == shown(dossier.times[beat] - dossier.times[last])
    expect text.contains("GONG") == (beat % 16 == 0)
    if beat % 16 == 0 { expect 16 * number(between(text, "GONG, the ", ".")) == beat }

    length = dossier.times[beat] - dossier.times[beat - 1]
    quickens = dossier.times[beat + 1] - dossier.times[beat] < length
    expect text.contains("Bu Tari pushes the tempo") == quickens
  }
}

// Returns the time at which each pace of a walk is finished.
fn footfalls(start: Int, paces: Int, walker: Player) -> List<Int> {
  List.filled_by(paces, at => start + (at + 1) * walker.stride)
}

// Walks the errand a pace at a time. The culprit leaves on their note, and lingers at the dish.
fn check_errand(rows: [Row], dossier: Dossier, found: Finding) {
  culprit = dossier.culprit(found)
  (last, next) = culprit.notes_around(found.beat)
  [out, across, home] = dossier.legs(culprit, found.dish, found.prop)
  bumps = dossier.times[found.beat]
  starts_back = bumps - across * culprit.stride
  to_dish = footfalls(dossier.times[last], out, culprit)
  to_bump = footfalls(starts_back, across, culprit)
  to_seat = footfalls(bumps, home, culprit)

  for Row { beat, text, .. } in rows {
    (before, now) = (dossier.times[beat - 1], dossier.times[beat])
    expect text.contains("{culprit.name} plays a lovely note") == (beat == last)
    expect text.contains("{culprit.name} starts back") == (before <= starts_back < now)
    expect text.contains("BUMP. {culprit.name} meets the {found.prop},") == (beat == found.beat)
    expect text.contains("covered in {found.dish.trace}.") == (beat == found.beat)
    expect text.contains("{culprit.name} sits down") == (before < to_seat[home - 1] <= now)
    expect text.contains("{culprit.name} comes in on the {culprit.instrument},") == (beat == next)

    is_counting = text.contains("Tiptoe:") or text.contains("Scurry:")
    expect (text.contains(found.dish.snack) and not is_counting)
      == (before < to_dish[out - 1] <= now)
    if ["Fingers at work", "Bliss", "Chewing"].any(words => text.contains(words)) {
      expect to_dish[out - 1] <= now <= starts_back
    }

    if not is_counting { continue }
    (doing, steps, goal) = if now < starts_back {
      ("Tiptoe", to_dish, "the {found.dish.snack}")
    } else if now < bumps {
      ("Tiptoe", to_bump, "disaster")
    } else {
      ("Scurry", to_seat, "the {culprit.instrument}")
    }

    left = steps.count(time => time > now)
    expect left > 0 and text.contains("{doing}: {left.with_noun("pace", "paces")} to {goal}.")
  }
}

// Each thing is told of on the beat that its witness gave, and isn't in the story any earlier.
fn check_mishaps(rows: [Row], dossier: Dossier) {
  for _, story in dossier.stories {
    thing = subject_of(story)
    when = dossier.beat_of("the {thing}")
    mark = match thing {
      "crash" => "CRASH"
      "sandal" => "The sandal"
      else => thing
    }

    first = rows.first_where(row => row.text.contains(mark))
    if thing == "gecko" and when < rows[0].beat {
      expect first is none
      continue
    }

    expect first?.beat == when
    text = rows[when - rows[0].beat].text
    if story.contains("The {thing} flung the rice pot") { expect text.contains("RICE POT") }
    if story.contains("knocked it") {
      cause = between(story, "It was the ", " that")
      expect dossier.beat_of("the {cause}") < when
      expect after(text, cause).contains(" the {thing}. The {thing} ")
    }
  }

  story = rows.map(row => row.text).join("")
  expect story.count("RICE POT") == 1
  for prop in dossier.furniture() {
    expect story.contains(prop) == (dossier.witness_to(prop) is not none)
  }
}

fn check_retelling(seed: u64) {
  var game = Game(seed)
  dossier = investigate(edit game)
  found = dossier.finding()
  rows = retold_rows(game.respond("give up"))
  check_watch(rows, dossier, found)
  check_errand(rows, dossier, found)
  check_mishaps(rows, dossier)

  // No innocent player is anywhere in it.
  for player in dossier.players {
    expect rows.any(row => row.text.contains(player.name)) == (player == dossier.culprit(found))
  }
}

test "the retelling agrees with the tempo, the map and the witnesses" (seed: u64) {
  check_retelling(seed)
}

test "and does so in each of the first 200 mysteries" {
  set_time_limit(120s)
  for seed in 1..=200 { check_retelling(u64(seed)) }
}
