// Checks every figure that `tempo`, `compare` and `pace` print, whatever they're asked about.
import ./dossier {
  Dossier, Investigation, MenuItem, Player, after, answer, blocks_of, flat, investigate, shown,
  tenths, word,
}
import ./game { Game }

// The figures end under the ends of their headings.
fn is_aligned(table: Str) -> Bool { Set.of(table.lines().map(line => line.size)).size == 1 }

fn rows_of(block: Str) -> List<Text> { block.lines().map(line => flat(line)) }

fn heading_of(player: Player) -> Text { "{player.name} {player.instrument}" }

fn marks(player: Player, beats: [Int]) -> Text {
  beats.map(beat => Text(if player.plays_on(beat) { "o" } else { "." })).join(" ")
}

fn numbers(from: Int, to: Int) -> List<Int> { List.filled_by(to - from + 1, at => from + at) }

fn check_tempo(game: Game, dossier: Dossier) {
  expect dossier.times.size == 81
  var previous = Int.max_value()
  for at, row in rows_of(after(answer(game, "tempo"), "each\n")) {
    length = tenths(word(row, 3))
    gong = if at % 2 == 1 { " gong {(at + 1) / 2}" } else { "" }
    expect row == "{8 * at + 1} to {8 * at + 8} {shown(length)} {"=".repeat(length)}{gong}"
    expect length < previous
    previous = length
  }

  // Witnesses count from the big gong, so it has to be where the opening says.
  expect flat(game.opening()).contains("80 beats long. The big gong falls on beats 16, 32, 48, 64")
  expect dossier.players.any(player => player.instrument == "gong" and player.notes == [16])
}

// Returns the first note and the length of each longest rest. One that follows the gong starts
// on 0.
fn longest_rests(player: Player) -> List<(Int, Int)> {
  rests = player.notes.map(note => {
    length = numbers(1, 16).first_where(gap => player.plays_on(note + gap)) else panic("it repeats")
    (note % 16, length)
  })

  rests.filter(rest => rests.all(other => other.1 <= rest.1))
}

fn check_cycle(game: Game, dossier: Dossier) {
  blocks = blocks_of(answer(game, "compare"))
  (score, shrinking) = (rows_of(blocks[1]), rows_of(blocks[2]))
  expect score[0] == "beat of cycle 1 2 3 4 5 6 7 8 9 10 11 12 13 14 15 16"
  expect shrinking[0] == "longest rest beats 1st time 2nd time 3rd time 4th time"
  for at, player in dossier.players {
    expect score[at + 1] == "{heading_of(player)} {marks(player, numbers(1, 16))}"
    expect longest_rests(player).any(((note, length)) => {
      starts = [note, note + 16, note + 32, note + 48]
      times = starts.map(start => shown(dossier.times[start + length] - dossier.times[start]))
      shrinking[at + 1] == "{heading_of(player)} {length} {times.join(" ")}"
    })
  }
}

// Returns the labels on a ruler, each with the beat whose column it starts in.
fn labels_on(ruler: Str, first_beat: Int) -> List<(Int, Text)> {
  columns = numbers(16, max(ruler.size, 16) - 1)
  columns.filter(column => ruler[column] != ' ' and ruler[column - 1] == ' ').map(column => {
    (if column % 2 == 0 { first_beat + (column - 16) / 2 } else { -1 }, word(ruler[column..], 0))
  })
}

fn check_around(game: Game, dossier: Dossier, beat: Int) {
  blocks = blocks_of(answer(game, "compare {beat}"))
  window = numbers(max(beat - 14, 1), min(beat + 14, 80))
  lines = blocks[1].lines()
  expect blocks[0].contains("around beat {beat}.")
  expect labels_on(lines[0], window[0]) == window
    .filter(at => at % 8 == 1)
    .map(at => { (at, "|{shown(dossier.times[at] - dossier.times[at - 1])}") })

  expect labels_on(lines[1], window[0]) == window.filter(at => at % 4 == 0).map(at => (at, "{at}"))
  expect labels_on(lines[8], window[0]) == [(beat, "^"), (beat + 1, "{beat}")]

  free = rows_of(blocks[2])
  expect free[0] == "last note HAD next note HAD" and free[1] == "on beat BEFORE on beat AFTER"
  for at, player in dossier.players {
    expect flat(lines[at + 2][..16]) == heading_of(player)
    expect lines[at + 2][16..] == marks(player, window)

    (last, next) = player.notes_around(beat)
    had = dossier.had(player, beat)
    expect free[at + 2] == "{heading_of(player)} {last} {shown(had.0)} {next} {shown(had.1)}"
  }
}

fn check_strolls(game: Game, dossier: Dossier) {
  places = dossier.menu.map(dish => "*{dish.snack}") + dossier.furniture().map(prop => "#{prop}")
  for place in places {
    blocks = blocks_of(answer(game, "pace {place[1..]}"))
    expect blocks[0] == "You pace out the walk to the {place[1..]}."
    expect is_aligned(blocks[1])
    expect rows_of(blocks[1])
      == [Text("a pace paces each way")] + dossier.players.map(player => {
        paces = dossier.distance("@{player.name}", place)
        "{heading_of(player)} {shown(player.stride)} {paces} {shown(paces * player.stride)}"
      })
  }
}

fn walked(paces: Int, player: Player) -> Text {
  "{paces.with_noun("pace", "paces")} {shown(paces * player.stride)}"
}

fn check_errand(game: Game, dossier: Dossier, dish: MenuItem, prop: Str) {
  blocks = blocks_of(answer(game, "pace {dish.snack} {prop}"))
  expect flat(blocks[0])
    .contains("the {dish.snack}, takes some ({shown(dish.serving)}), mimes bumping the {prop},")

  rows = rows_of(blocks[1])
  expect is_aligned(blocks[1])
  expect rows[0] == "paces to NEEDS paces NEEDS" and rows[1] == "a pace the bump BEFORE home AFTER"
  for at, player in dossier.players {
    [out, across, home] = dossier.legs(player, dish, prop)
    needs = dossier.needs(player, dish, prop)
    expect rows[at + 2]
      == "{heading_of(player)} {shown(player.stride)} {out + across} {shown(needs.0)} {home} "
        + shown(needs.1)

    legs = rows_of(answer(game, "pace {player.name} {dish.snack} {prop}"))
    expect legs[0].ends_with("{player.name} tiptoes it for you, at {shown(player.stride)} a pace.")
    expect legs[1..] == [
      "seat to {dish.snack} {walked(out, player)}",
      "taking some {shown(dish.serving)}",
      "{dish.snack} to {prop} {walked(across, player)}",
      "NEEDS BEFORE THE BUMP {shown(needs.0)}",
      "{prop} to seat {walked(home, player)}",
      "NEEDS AFTER THE BUMP {shown(needs.1)}",
    ]
  }
}

fn check_tables(seed: u64) {
  Investigation { game, dossier } = investigate(seed)
  check_tempo(game, dossier)
  check_cycle(game, dossier)
  for beat in 1..=80 { check_around(game, dossier, beat) }

  // The dots are counted by their place on the page, so the numbers beside them have to match.
  lines = dossier.map.lines()
  for y in 1..=7 { expect lines[y].starts_with("{y} ") }
  expect lines[8] == "  " + numbers(0, 10).map(x => "{x}".pad_end(6)).join("").trim_end()

  check_strolls(game, dossier)
  for dish in dossier.menu {
    for prop in dossier.furniture() { check_errand(game, dossier, dish, prop) }
  }
}

test "the tables agree with the map and the parts, for every beat and errand" (seed: u64) {
  set_time_limit(120s)
  check_tables(seed)
}

test "the tables agree with the map and the parts in each of the first 20 mysteries" {
  set_time_limit(120s)
  for seed in 1..=20 { check_tables(u64(seed)) }
}
