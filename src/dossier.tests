// What a detective can gather from the game's printed words, and the arithmetic that follows from
// it. None of this calls the game's own arithmetic, or looks at its mystery.
import ./game { Game }
import ./night { Night }

// `notes` are beats of each cycle, and `joins` are the beats of the piece on which everybody plays.
pub data Player { name: Text, instrument: Text, notes: List<Int>, joins: List<Int>, stride: Int }

pub data MenuItem { snack: Text, serving: Int, trace: Text }

// Tenths of a second, before the bump and after it.
pub type Times = (Int, Int)

pub data Dossier {
  players: List<Player>,
  times: List<Int>,  // when each beat sounds
  map: Text,
  menu: List<MenuItem>,
  stories: Map<Text, Text>,  // by witness
}

// A game in which every story has been heard, and what was gathered from it.
pub data Investigation { game: Game, dossier: Dossier }

// The errand that the testimony points to.
pub data Finding { dish: MenuItem, prop: Text, beat: Int }

pub fn flat(text: Str) -> Text { text.words().list().join(" ") }

pub fn after(text: Str, mark: Str) -> Text {
  text.cut_text(mark).1 else panic("no '{mark}' in: {text}")
}

pub fn between(text: Str, start: Str, end: Str) -> Text { after(text, start).cut_text(end).0 }

pub fn word(text: Str, at: Int) -> Text {
  text.words().get(at) else panic("too few words in: {text}")
}

pub fn tenths(text: Str) -> Int {
  text.replace(".", "").trim_suffix("s").to_int() else panic("not a time")
}

pub fn shown(time: Int) -> Text { "{time / 10}.{time % 10}s" }

pub fn number(name: Str) -> Int {
  cardinals = "zero one two three four five six seven eight nine ten eleven twelve".words().list()
  ordinals = "opening first second third fourth fifth sixth".words().list()
  name.to_int()
    else cardinals.find(name)
    else ordinals.find(name)
    else panic("not a number: {name}")
}

// Returns the game's answer on one line, and leaves the game as it was.
pub fn reply(game: Game, line: Str) -> Text { flat(answer(game, line)) }

pub fn answer(take game: Game, line: Str) -> Text { game.respond(line) }

pub fn play(take game: Game, lines: [Text]) -> Text {
  lines.map(line => game.respond(line)).join("\n\n")
}

// Splits a reply at its blank lines, and checks that it fits the terminal.
pub fn blocks_of(text: Str) -> List<Text> {
  expect text.lines().all(line => line.size < 80)
  text.split_text("\n\n").map(block => Text(block))
}

pub fn row_of(table: Str, name: Str) -> Text {
  flat(table.lines().last_where(line => line.starts_with(name)) else panic("no row for {name}"))
}

fn read_players(edit game: Game) -> List<Player> {
  together = between(flat(game.opening()), "Everybody also plays on", ",")
  joins = together.words().filter_map(n => n.to_int())
  var players = List<Player>()
  for row in between(game.respond("who"), "suspects:\n", "\nAbove").lines() {
    name = word(row, 1)
    answer = flat(game.respond("ask {name} about your part"))
    notes = between(answer, "I play on", ".").replace(",", "").words().filter_map(n => n.to_int())
    stride = tenths(between(after(answer, "on tiptoe"), ": ", " a pace"))
    players.push(Player { name, instrument: word(row, 2), notes, joins, stride })
  }

  players
}

// Returns when each beat sounds.
fn read_times(edit game: Game) -> List<Int> {
  var times: List<Int> = [0]
  for row in after(game.respond("tempo"), "each\n").lines() {
    for _ in number(word(row, 0))..=number(word(row, 2)) {
      times.push(times[times.size - 1] + tenths(word(row, 3)))
    }
  }

  times
}

fn read_menu(edit game: Game) -> List<MenuItem> {
  entries = after(game.respond("look at the snacks"), "\n").split_text("fingers.")
  entries.map(entry => flat(entry)).filter(entry => not entry.is_empty()).map(entry => MenuItem {
    snack: word(entry, 0),
    serving: tenths(between(entry, "some takes ", ",")),
    trace: between(entry, "and leaves ", " on your"),
  })
}

// Starts a game, reads the map and the tempo, tries the snacks, and questions everybody.
pub fn investigate(seed: u64, night: Night = :ordinary) -> Investigation {
  var game = Game(seed, night)
  players = read_players(edit game)
  var stories = Map<Text, Text>()
  for name in players.map(player => player.name) + ["Tari", "Darmo"] {
    stories[name] = flat(game.respond("{name}, what did you hear?"))
  }

  dossier = Dossier {
    players,
    times: read_times(edit game),
    map: game.respond("map"),
    menu: read_menu(edit game),
    stories,
  }

  Investigation { game, dossier }
}

// Returns what a story tells of, such as "stool" or "sandal".
pub fn subject_of(story: Str) -> Text { word(after(story, ". The "), 0) }

pub fn Dossier.subjects(self) -> List<Text> { @stories.values().map(story => subject_of(story)) }

pub fn Dossier.witness_to(self, thing: Str) -> Text? {
  @stories.keys().first_where(name => subject_of(@stories[name]) == thing)
}

pub fn Dossier.furniture(self) -> List<Text> {
  @map.cut_text("@ a seat").0
    .words()
    .filter_map(label => label.strip_prefix("#").map(name => Text(name)))
}

pub fn Dossier.distance(self, from: Str, to: Str) -> Int {
  places = [from, to].map(label => {
    y = @map.lines().find_where(line => line.contains(label)) else panic("{label} isn't on the map")
    (@map.lines()[y].cut_text(label).0.size / 6, y)
  })

  (places[0].0 - places[1].0).abs() + (places[0].1 - places[1].1).abs()
}

// Works out the beat of "the sandal", "the third big gong" or "the siter's first note following…".
pub fn Dossier.beat_of(self, what: Str) -> Int {
  if what.contains("'s ") {
    player = @players.first_where(player => what.starts_with("the {player.instrument}'s"))
      else panic("nobody plays {what}")
    return 16 * number(word(what, 6)) + player.notes[number(word(what, 2)) - 1]
  }

  if what.ends_with("big gong") { return 16 * number(word(what, 1)) }

  subject = ". The {word(what, 1)} "
  story = @stories.values().first_where(story => story.contains(subject))
    else panic("nobody timed {what}")
  sentence = between(story, subject, ".")
  if sentence.contains("same beat as ") { return @beat_of(after(sentence, "same beat as ")) }

  (direction, sign) = if sentence.contains(" before ") { (" before ", -1) } else { (" after ", 1) }
  lead = sentence.cut_text(direction).0.words().list()
  @beat_of(after(sentence, direction)) + sign * number(lead[lead.size - 2])
}

pub fn Dossier.finding(self) -> Finding {
  [story] = @stories.values().filter(story => story.contains("Somebody bumped it")) else {
    panic("just one witness should tell of the bump")
  }

  [dish] = @menu.filter(dish => dish.trace == between(story, "smear of ", ".")) else {
    panic("the smear should match just one snack")
  }

  prop = subject_of(story)
  Finding { dish, prop, beat: @beat_of("the {prop}") }
}

// Returns the paces from the seat to the dish, on to the furniture, and home.
pub fn Dossier.legs(self, player: Player, dish: MenuItem, prop: Str) -> [Int; 3] {
  (seat, food, piece) = ("@{player.name}", "*{dish.snack}", "#{prop}")
  [@distance(seat, food), @distance(food, piece), @distance(piece, seat)]
}

pub fn Dossier.needs(self, player: Player, dish: MenuItem, prop: Str) -> Times {
  legs = @legs(player, dish, prop)
  ((legs[0] + legs[1]) * player.stride + dish.serving, legs[2] * player.stride)
}

pub fn Player.plays_on(self, beat: Int) -> Bool {
  @joins.has(beat) or @notes.any(note => note % 16 == beat % 16)
}

// Returns the beats of the nearest note on each side.
pub fn Player.notes_around(self, beat: Int) -> (Int, Int) {
  var last = beat, next = beat
  while not @plays_on(last) { last -= 1 }
  while not @plays_on(next) { next += 1 }
  (last, next)
}

pub fn Dossier.had(self, player: Player, beat: Int) -> Times {
  (last, next) = player.notes_around(beat)
  (@times[beat] - @times[last], @times[next] - @times[beat])
}

// Returns the time to spare on the tighter side, had the bump come on this beat.
pub fn Dossier.spare(self, player: Player, found: Finding, beat: Int) -> Int {
  needs = @needs(player, found.dish, found.prop)
  had = @had(player, beat)
  min(had.0 - needs.0, had.1 - needs.1)
}

pub fn Dossier.culprit(self, found: Finding) -> Player {
  [only] = @players.filter(player => @spare(player, found, found.beat) >= 0) else {
    panic("just one player should have had time")
  }

  only
}

// Says how the player fares at the errand, in the words of the closing scenes.
pub fn Dossier.alibi(self, player: Player, found: Finding) -> Text {
  needs = @needs(player, found.dish, found.prop)
  had = @had(player, found.beat)
  if had == (0, 0) { return "was playing on that very beat." }
  if needs.0 - had.0 >= 3 {
    return "needed {shown(needs.0)} to get there, and had {shown(had.0)}."
  }

  if needs.1 - had.1 >= 3 {
    return "needed {shown(needs.1)} to get back, and had {shown(had.1)}."
  }

  expect had.0 - needs.0 >= 3 and had.1 - needs.1 >= 3
  "needed {shown(needs.0)} to get there and {shown(needs.1)} to get back, and had "
    + "{shown(had.0)} and {shown(had.1)}."
}

// One beat of the retelling.
pub data Row { beat: Int, watch: Text, text: Text }

pub fn retold_rows(ending: Str) -> List<Row> {
  var rows = List<Row>()
  for line in between(ending, "watch\n", "\n\n").lines() {
    if line[..4].trim().to_int() is some(beat) {
      rows.push(Row { beat, watch: line[4..12].trim(), text: "" })
    }

    rows[rows.size - 1].text.add("{line[14..]} ")
  }

  rows
}
