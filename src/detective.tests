// A detective who knows nothing but what the game prints. It reads the map, questions everybody and
// does its own arithmetic, without calling any of the game's.
import ./game { Game }

data Player { name: Text, instrument: Text, notes: List<Int>, stride: Int }

fn flat(text: Str) -> Text { text.words().list().join(" ") }

fn after(text: Str, mark: Str) -> Text {
  text.cut_text(mark).1 else panic("no '{mark}' in: {text}")
}

fn between(text: Str, start: Str, end: Str) -> Text { after(text, start).cut_text(end).0 }

fn word(text: Str, at: Int) -> Text { text.words().get(at) else panic("too few words in: {text}") }

fn tenths(text: Str) -> Int {
  text.replace(".", "").trim_suffix("s").to_int() else panic("not a time")
}

fn shown(time: Int) -> Text { "{time / 10}.{time % 10}s" }

fn number(name: Str) -> Int {
  cardinals = "zero one two three four five six seven eight nine ten eleven twelve".words().list()
  ordinals = "opening first second third fourth fifth sixth".words().list()
  name.to_int()
    else cardinals.find(name)
    else ordinals.find(name)
    else panic("not a number: {name}")
}

fn read_players(edit game: Game) -> List<Player> {
  var players = List<Player>()
  for row in between(game.respond("who"), "suspects:\n", "\nAbove").lines() {
    name = word(row, 1)
    answer = flat(game.respond("ask {name} about your part"))
    notes = between(answer, "I play on", ".").replace(",", "").words().filter_map(n => n.to_int())
    stride = tenths(between(after(answer, "on tiptoe"), ": ", " a pace"))
    players.push(Player { name, instrument: word(row, 2), notes, stride })
  }

  players
}

// Returns when each beat sounds.
fn read_times(edit game: Game) -> List<Int> {
  var times: List<Int> = [0]
  for row in after(game.respond("tempo"), "each\n").lines() {
    for _ in number(word(row, 0))..=number(word(row, 2)) {
      times.push(times[times.size - 1] + tenths(word(row, 3)))
    }
  }

  times
}

fn distance(map: Str, from: Str, to: Str) -> Int {
  places = [from, to].map(label => {
    y = map.lines().find_where(line => line.contains(label)) else panic("{label} isn't on the map")
    (map.lines()[y].cut_text(label).0.size / 6, y)
  })

  (places[0].0 - places[1].0).abs() + (places[0].1 - places[1].1).abs()
}

// Works out the beat of "the sandal", "the third big gong" or "the siter's first note following…".
fn beat_of(what: Str, stories: [Text], players: [Player]) -> Int {
  if what.contains("'s ") {
    player = players.first_where(player => what.starts_with("the {player.instrument}'s"))
      else panic("nobody plays {what}")
    return 16 * number(word(what, 6)) + player.notes[number(word(what, 2)) - 1]
  }

  if what.ends_with("big gong") { return 16 * number(word(what, 1)) }

  subject = ". The {word(what, 1)} "
  story = stories.first_where(story => story.contains(subject)) else panic("nobody timed {what}")
  sentence = between(story, subject, ".")
  if sentence.contains("same beat as ") {
    return beat_of(after(sentence, "same beat as "), stories, players)
  }

  (direction, sign) = if sentence.contains(" before ") { (" before ", -1) } else { (" after ", 1) }
  lead = sentence.cut_text(direction).0.words().list()
  beat_of(after(sentence, direction), stories, players) + sign * number(lead[lead.size - 2])
}

fn row_of(table: Str, name: Str) -> Text {
  flat(table.lines().last_where(line => line.starts_with(name)) else panic("no row for {name}"))
}

fn alibi(needs: (Int, Int), had: (Int, Int)) -> Text {
  if had == (0, 0) { return "was playing on that very beat." }
  if needs.0 > had.0 {
    return "needed {shown(needs.0)} to get there, and had {shown(had.0)}."
  }

  if needs.1 > had.1 {
    return "needed {shown(needs.1)} to get back, and had {shown(had.1)}."
  }

  "needed {shown(needs.0)} to get there and {shown(needs.1)} to get back, and had "
    + "{shown(had.0)} and {shown(had.1)}."
}

// Finds the culprit from the testimony, and checks the game's own tables and story on the way.
fn solve(seed: u64) {
  var game = Game(seed)
  players = read_players(edit game)
  times = read_times(edit game)
  map = game.respond("map")
  var stories = List<Text>()
  for name in players.map(player => player.name) + ["Tari", "Darmo"] {
    stories.push(flat(game.respond("{name}, what did you hear?")))
  }

  bumps = stories.filter(story => story.contains("Somebody bumped it"))
  expect bumps.size == 1
  prop = word(after(bumps[0], ". The "), 0)
  beat = beat_of("the {prop}", stories, players)

  trace = between(bumps[0], "smear of ", ".")
  menu =
    after(game.respond("look at the snacks"), "\n").split_text("fingers.").map(entry => flat(entry))
  dishes = menu.filter(entry => entry.contains("leaves {trace} on"))
  expect dishes.size == 1
  snack = word(dishes[0], 0)
  serving = tenths(between(dishes[0], "some takes ", ","))

  paced = game.respond("pace {snack} {prop}")
  compared = game.respond("compare {beat}")
  var able = List<Text>(), alibis = List<Text>()
  for player in players {
    seat = "@{player.name}"
    out = distance(map, seat, "*{snack}") + distance(map, "*{snack}", "#{prop}")
    home = distance(map, "#{prop}", seat)
    needs = (out * player.stride + serving, home * player.stride)
    expect row_of(paced, player.name).ends_with("{out} {shown(needs.0)} {home} {shown(needs.1)}")

    notes = [0, 16, 32, 48, 64].flat_map(gong => player.notes.map(note => gong + note))
    last = notes.last_where(note => note <= beat) else panic("no note before the bump")
    next = notes.first_where(note => note >= beat) else panic("no note after the bump")
    had = (times[beat] - times[last], times[next] - times[beat])
    expect row_of(compared, player.name).ends_with("{last} {shown(had.0)} {next} {shown(had.1)}")
    if needs.0 <= had.0 and needs.1 <= had.1 { able.push(player.name) }
    alibis.push("{player.name} {alibi(needs, had)}")
  }

  expect able.size == 1
  ending = game.respond("I accuse {able[0]}!")
  expect ending.contains("SOLVED, with no hints and no mistakes")
  for expected in alibis { expect flat(ending).contains(expected) }
  check_truthfulness(ending, stories, players)
}

// Each witness's event is in the retelling on the beat that they gave, and with the cause.
fn check_truthfulness(ending: Str, stories: [Text], players: [Player]) {
  var told = Map<Int, Text>(), beat = 0
  for line in between(ending, "watch\n", "\n\n").lines() {
    beat = line[..4].trim().to_int() else beat
    told.get_or_insert(beat, "").add("{line[14..]} ")
  }

  for story in stories {
    thing = word(after(story, ". The "), 0)
    when = beat_of("the {thing}", stories, players)

    // The gecko may have called before the retelling begins.
    if thing == "gecko" and not ending.contains("Tokek") and not told.has(when) { continue }
    text = told.get(when) else panic("beat {when} isn't told")
    expect text.contains(if thing == "crash" { "CRASH" } else { "The {thing}" })
    if story.contains("knocked it") { expect text.contains(between(story, "It was the ", " that")) }
  }
}

test "a detective who reads only what's printed finds the one culprit" (seed: u64) { solve(seed) }

test "and does so in each of the first 300 mysteries" {
  set_time_limit(120s)
  for seed in 1..=300 { solve(u64(seed)) }
}
