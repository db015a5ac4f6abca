// Checks the closing scenes against what the detective was told during the game.
import ./dossier {
  Dossier, Finding, Investigation, Player, Row, after, answer, between, blocks_of, flat,
  investigate, number, reply, retold_rows, shown, subject_of, tenths,
}
import ./game { Game }

// There's a row for each beat from the culprit's last note, and the watch keeps the drummer's time.
fn check_watch(rows: [Row], dossier: Dossier, found: Finding) {
  (last, next) = dossier.culprit(found).notes_around(found.beat)
  expect rows.size == max(next, dossier.beat_of("the sandal")) - last + 1
  for at, Row { beat, watch, text } in rows {
    expect beat == last + at
    expect watch == shown(dossier.times[beat] - dossier.times[last])
    expect text.contains("GONG") == (beat % 16 == 0)
    if beat % 16 == 0 { expect 16 * number(between(text, "GONG, the ", ".")) == beat }

    length = dossier.times[beat] - dossier.times[beat - 1]
    quickens = dossier.times[beat + 1] - dossier.times[beat] < length
    expect text.contains("Bu Tari pushes the tempo") == quickens
  }
}

// Returns the time at which each pace of a walk is finished.
fn footfalls(start: Int, paces: Int, walker: Player) -> List<Int> {
  List.filled_by(paces, at => start + (at + 1) * walker.stride)
}

// Walks the errand a pace at a time. The culprit leaves on their note, and lingers at the dish.
fn check_errand(rows: [Row], dossier: Dossier, found: Finding) {
  culprit = dossier.culprit(found)
  (last, next) = culprit.notes_around(found.beat)
  [out, across, home] = dossier.legs(culprit, found.dish, found.prop)
  bumps = dossier.times[found.beat]
  starts_back = bumps - across * culprit.stride
  to_dish = footfalls(dossier.times[last], out, culprit)
  to_bump = footfalls(starts_back, across, culprit)
  to_seat = footfalls(bumps, home, culprit)

  for Row { beat, text, .. } in rows {
    (before, now) = (dossier.times[beat - 1], dossier.times[beat])
    expect text.contains("{culprit.name} plays a lovely note") == (beat == last)
    expect text.contains("{culprit.name} starts back") == (before <= starts_back < now)
    expect text.contains("BUMP. {culprit.name} meets the {found.prop},") == (beat == found.beat)
    expect text.contains("covered in {found.dish.trace}.") == (beat == found.beat)
    expect text.contains("{culprit.name} sits down") == (before < to_seat[home - 1] <= now)
    expect text.contains("{culprit.name} comes in on the {culprit.instrument},") == (beat == next)

    is_counting = text.contains("Tiptoe:") or text.contains("Scurry:")
    expect (text.contains(found.dish.snack) and not is_counting)
      == (before < to_dish[out - 1] <= now)
    if ["Fingers at work", "Bliss", "Chewing"].any(words => text.contains(words)) {
      expect to_dish[out - 1] <= now <= starts_back
    }

    if not is_counting { continue }
    (doing, steps, goal) = if now < starts_back {
      ("Tiptoe", to_dish, "the {found.dish.snack}")
    } else if now < bumps {
      ("Tiptoe", to_bump, "disaster")
    } else {
      ("Scurry", to_seat, "the {culprit.instrument}")
    }

    left = steps.count(time => time > now)
    expect left > 0 and text.contains("{doing}: {left.with_noun("pace", "paces")} to {goal}.")
  }
}

// Each thing is told of on the beat that its witness gave, and isn't in the story any earlier.
pub fn check_mishaps(ending: Str, dossier: Dossier) {
  rows = retold_rows(ending)
  for _, story in dossier.stories {
    thing = subject_of(story)
    when = dossier.beat_of("the {thing}")
    mark = match thing {
      "crash" => "CRASH"
      "sandal" => "The sandal"
      else => thing
    }

    first = rows.first_where(row => row.text.contains(mark))
    if thing == "gecko" and when < rows[0].beat {
      expect first is none and not ending.contains("Tokek")
      continue
    }

    expect first?.beat == when
    text = rows[when - rows[0].beat].text
    if thing != "crash" { expect text.contains("The {thing}") }
    if story.contains("The {thing} flung the rice pot") { expect text.contains("RICE POT") }
    if story.contains("knocked it") {
      cause = between(story, "It was the ", " that")
      expect dossier.beat_of("the {cause}") < when
      expect after(text, cause).contains(" the {thing}. The {thing} ")
    }
  }

  story = rows.map(row => row.text).join("")
  expect story.count("RICE POT") == 1
  for prop in dossier.furniture() {
    expect story.contains(prop) == (dossier.witness_to(prop) is not none)
  }
}

fn check_retelling(ending: Str, dossier: Dossier, found: Finding) {
  rows = retold_rows(ending)
  check_watch(rows, dossier, found)
  check_errand(rows, dossier, found)
  check_mishaps(ending, dossier)

  // No innocent player is anywhere in it.
  for player in dossier.players {
    expect rows.any(row => row.text.contains(player.name)) == (player == dossier.culprit(found))
  }
}

// Each step quotes a witness's own sentence, and gives the beat of what they told of.
fn check_reckoning(reckoning: Str, dossier: Dossier, found: Finding) {
  sentences = flat(reckoning).trim_suffix(".").split_text(". ").list()
  (anchor, start) = sentences[0].cut_text(" is beat ")
  expect start == "{dossier.beat_of(anchor.lower_ascii())}"

  var landmark = anchor.lower_ascii()
  for step in sentences[1..].chunks(2) {
    (witness, said) = (step[0].cut(':').0, after(step[0], ": "))
    story = dossier.stories[witness]
    expect story.contains(" {said}.") and said.contains(landmark)
    landmark = "the {subject_of(story)}"
    expect step[1] == "That's beat {dossier.beat_of(landmark)}"
  }

  expect landmark == "the {found.prop}" and sentences.size >= 5
}

fn alibi_with_remark(player: Player, dossier: Dossier, found: Finding) -> Text {
  remark = if player == dossier.culprit(found) {
    expect dossier.spare(player, found, found.beat + 16) < 0
    " One gong later, the drum would have made it impossible."
  } else if dossier.spare(player, found, found.beat - 16) >= 0 {
    " One gong earlier, at the slower tempo, it could have been done."
  } else {
    ""
  }

  "{player.name} {dossier.alibi(player, found)}{remark}"
}

fn check_proof(ending: Str, dossier: Dossier, found: Finding) {
  blocks = blocks_of(after(ending, "HOW IT'S PROVED\n\n"))
  expect flat(blocks[0])
    == "It began with the {found.prop}, and the {found.dish.trace} on that came from the "
      + "{found.dish.snack}. As for when:"
  check_reckoning(blocks[1], dossier, found)

  culprit = dossier.culprit(found)
  in_order = dossier.players.filter(player => player != culprit) + [culprit]
  expect flat(blocks[2])
    == in_order.map(player => alibi_with_remark(player, dossier, found)).join(" ")
  expect flat(blocks[3]).contains("{culprit.name} is sentenced")
}

// The rules of NOTES.md that make it a fair puzzle, as the detective would meet them.
fn check_fairness(dossier: Dossier, found: Finding) {
  expect dossier.players.count(player => player.plays_on(found.beat)) <= 1
  expect dossier.players.all(player => dossier.spare(player, found, found.beat).abs() >= 3)
  expect dossier.players.any(player => {
    dossier.spare(player, found, found.beat) < 0
      and dossier.spare(player, found, found.beat - 16) >= 0
  })
}

// However the game ends, it's the culprit who owns up, and the solution is the same.
fn check_verdicts(game: Game, dossier: Dossier, found: Finding) {
  culprit = dossier.culprit(found)
  innocents = dossier.players.filter(player => player != culprit)
  given_up = reply(game, "give up")
  won = reply(game, "accuse {culprit.name}")
  expect given_up.contains("{culprit.name} can bear it no longer")
  expect between(won, "You name ", ".").ends_with(culprit.name)

  solution = between(given_up, "raises a hand. ", " NOT SOLVED")
  expect solution.cut(':').0.ends_with(culprit.name)
  expect between(won, "observes perfectly. ", " SOLVED") == solution

  for at, player in innocents {
    var mistaken = copy game
    rebuttal = flat(mistaken.respond("accuse {player.name}"))
    expect rebuttal.contains("{player.name} {dossier.alibi(player, found)} You apologize")
    expect not rebuttal.contains(culprit.name)

    other = innocents[(at + 1) % innocents.size]
    lost = reply(mistaken, "accuse {other.name}")
    expect lost.contains("{other.name} {dossier.alibi(other, found)} You apologize")
    expect after(lost, "glass of tea. ") == given_up
  }
}

// A hint names people only as witnesses, and what it gives away is true.
fn check_hints(take game: Game, ending: Str, dossier: Dossier, found: Finding) {
  method = flat(game.respond("hint"))
  errand = flat(game.respond("hint"))
  [reckoning, advice] = blocks_of(game.respond("hint")) else {
    panic("the last hint has two parts")
  }

  expect errand.contains("to the {found.dish.snack}, and home by way of the {found.prop}.")
  expect errand.contains("follow the {found.prop} through")
  expect ending.contains("when:\n\n{reckoning}\n\n")
  expect flat(advice).ends_with("pace {found.dish.snack} {found.prop} compare {found.beat}")
  for player in dossier.players { expect not (method + errand + advice).contains(player.name) }
}

fn check_ending(seed: u64) {
  Investigation { game, dossier } = investigate(seed)
  found = dossier.finding()
  ending = answer(game, "give up")
  check_retelling(ending, dossier, found)
  check_proof(ending, dossier, found)
  check_fairness(dossier, found)
  check_verdicts(game, dossier, found)
  check_hints(game, ending, dossier, found)
}

test "the ending agrees with the tempo, the map and the witnesses" (seed: u64) {
  check_ending(seed)
}

test "the ending agrees with what was told in each of the first 200 mysteries" {
  set_time_limit(120s)
  for seed in 1..=200 { check_ending(u64(seed)) }
}

// In this mystery Joko is 0.1s short of getting there, and well short of getting back.
test "an alibi quotes a side of the errand that's missed by 0.3s or more" {
  ending = reply(Game(9), "give up")
  joko = between(ending, "Joko needed ", "s.").words().list()
  expect tenths(joko[0]) - tenths(joko[joko.size - 1]) >= 3
}
