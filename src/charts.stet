// The detective's two instruments. Pacing says how long an errand needs, and comparing parts says
// how long each player had. Neither looks at what really happened.
import ./music { Beat, Tempo, cycle_beats, seconds }
import ./page
import ./rehearsal { Dish, Furniture, Spot, Suspect, paces }

const name_width = 15

fn name_cell(suspect: Suspect) -> Text {
  "{suspect.person.called.pad_end(7)}{suspect.person.instrument}".pad_end(name_width)
}

fn cells(texts: [Text], width: Int) -> Text { texts.map(text => text.pad_start(width)).join("") }

fn heading(label: Str, texts: [Text], width: Int) -> Text {
  label.pad_end(name_width) + cells(texts, width)
}

// A walk from each seat to one place.
pub fn stroll(suspects: [Suspect], place: Str, spot: Spot) -> Text {
  rows = suspects.map(suspect => {
    name_cell(suspect) + cells(
      [
        seconds(suspect.person.stride),
        "{paces(suspect.seat, spot)}",
        seconds(suspect.walk_time(suspect.seat, spot)),
      ],
      10,
    )
  })

  page.blocks([
    "You pace out the walk to the {place}.",
    page.rows([heading("", ["a pace", "paces", "each way"], 10)] + rows),
    "To time a whole errand, name a snack and a piece of furniture together.",
  ])
}

fn leg(suspect: Suspect, label: Str, from: Spot, to: Spot) -> Text {
  distance = paces(from, to).with_noun("pace", "paces")
  "  {label.pad_end(26)}{distance.pad_start(9)}{seconds(suspect.walk_time(from, to)).pad_start(8)}"
}

fn timed(label: Str, time: Int) -> Text { "  {label.pad_end(35)}{seconds(time).pad_start(8)}" }

fn errand_by_legs(suspect: Suspect, dish: Dish, bumped: Furniture) -> Text {
  snack = dish.snack.name
  prop = bumped.prop.name
  needed = suspect.errand(dish, bumped)
  page.rows([
    "{suspect.person.full_name()} tiptoes it for you, at {seconds(suspect.person.stride)} a pace.",
    leg(suspect, "seat to {snack}", suspect.seat, dish.spot),
    timed("taking some", dish.snack.serving_time),
    leg(suspect, "{snack} to {prop}", dish.spot, bumped.spot),
    timed("NEEDS BEFORE THE BUMP", needed.before),
    leg(suspect, "{prop} to seat", bumped.spot, suspect.seat),
    timed("NEEDS AFTER THE BUMP", needed.after),
  ])
}

pub fn errand(suspects: [Suspect], dish: Dish, bumped: Furniture) -> Text {
  if suspects is [suspect] { return errand_by_legs(suspect, dish, bumped) }

  rows = suspects.map(suspect => {
    needed = suspect.errand(dish, bumped)
    out = paces(suspect.seat, dish.spot) + paces(dish.spot, bumped.spot)
    home = paces(bumped.spot, suspect.seat)
    name_cell(suspect) + cells(
      [
        seconds(suspect.person.stride),
        "{out}",
        seconds(needed.before),
        "{home}",
        seconds(needed.after),
      ],
      12,
    )
  })

  page.blocks([
    page.paragraph(
      "Each in turn tiptoes to the {dish.snack.name}, takes some "
        + "({seconds(dish.snack.serving_time)}), mimes bumping the {bumped.prop.name}, and hurries "
        + "home. Several ask to go again."
    ),
    page.rows(
      [
        heading("", ["", "paces to", "NEEDS", "paces", "NEEDS"], 12),
        heading("", ["a pace", "the bump", "BEFORE", "home", "AFTER"], 12),
      ] + rows
    ),
  ])
}

fn beats_in(from: Int, to: Int) -> List<Beat> {
  List.filled_by<Beat>(to - from + 1, at => from + at)
}

fn note_marks(suspect: Suspect, beats: [Beat]) -> List<Text> {
  beats.map(beat => if suspect.part.sounds_on(beat) { "o" } else { "." })
}

// Looks in the second cycle, where the opening note doesn't cut a rest short.
fn longest_rest(suspect: Suspect) -> music.Rest {
  rests = beats_in(cycle_beats + 1, 2 * cycle_beats).map(beat => suspect.part.rest_around(beat))
  rests.max_by(rest => rest.to - rest.from) else panic("a cycle has beats")
}

// Shows one cycle of each part, and how the longest rest in it shrinks.
pub fn parts(suspects: [Suspect], tempo: Tempo) -> Text {
  cycle = beats_in(1, cycle_beats)
  score = suspects.map(suspect => name_cell(suspect) + cells(note_marks(suspect, cycle), 3))
  shrinking = suspects.map(suspect => {
    rest = longest_rest(suspect)
    length = rest.to - rest.from
    starts = List.filled_by(4, gongs => rest.from % cycle_beats + gongs * cycle_beats)
    times = starts.map(start => seconds(tempo.between(start, start + length)))
    name_cell(suspect) + cells(["{length}"] + times, 10)
  })

  page.blocks([
    "They hum their parts, and you lay them side by side. Each o is a note.",
    page.rows([heading("beat of cycle", cycle.map(beat => "{beat}"), 3)] + score),
    page.rows(
      [heading("longest rest", ["beats", "1st time", "2nd time", "3rd time", "4th time"], 10)]
        + shrinking
    ),
    "To see who was free around one beat, give its number, as in: compare 37",
  ])
}

// Writes each label over its beat's column.
fn ruler(title: Str, beats: [Beat], label: fn(Beat) -> Text?) -> Text {
  var line = title.pad_end(name_width)
  for at, beat in beats {
    if label(beat) is some(text) { line = line.pad_end(name_width + 2 * at + 1) + text }
  }

  line
}

fn free_time_row(suspect: Suspect, tempo: Tempo, beat: Beat) -> Text {
  rest = suspect.part.rest_around(beat)
  free = suspect.free_time(tempo, beat)
  name_cell(suspect)
    + cells(["{rest.from}", seconds(free.before), "{rest.to}", seconds(free.after)], 12)
}

// Shows the parts around one beat, and how long each player was free on either side of it.
pub fn parts_around(suspects: [Suspect], tempo: Tempo, beat: Beat) -> Text {
  window = beats_in(max(beat - 14, 1), min(beat + 14, music.last_beat))
  numbers =
    ruler("beat", window, each_beat => if each_beat % 4 == 0 { "{each_beat}" } else { none })
  lengths = ruler("each beat", window, each_beat => {
    if each_beat % music.stretch_beats == 1 {
      "|{seconds(tempo.length_of(each_beat))}"
    } else {
      none
    }
  })

  pointer = ruler("", window, each_beat => if each_beat == beat { "^ {beat}" } else { none })
  score = suspects.map(suspect => name_cell(suspect) + cells(note_marks(suspect, window), 2))

  page.blocks([
    "You lay the parts side by side, around beat {beat}. Each o is a note.",
    page.rows([lengths, numbers] + score + [pointer]),
    page.rows(
      [
        heading("", ["last note", "HAD", "next note", "HAD"], 12),
        heading("", ["on beat", "BEFORE", "on beat", "AFTER"], 12),
      ] + suspects.map(suspect => free_time_row(suspect, tempo, beat))
    ),
  ])
}
