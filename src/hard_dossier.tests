// What a detective can make of a hard night's printed words. Like the dossier, it calls none of the
// game's own arithmetic.
import ./dossier { Dossier, Player, after, between, flat, number, word }
import ./game { Game }

// A timing answer, such as "The crash came right on the third big gong."
pub data Clue { player: Player, sentence: Text }

// Reads the answer that begins this text, after the name of whoever gave it.
pub fn read_clue(dossier: Dossier, text: Str) -> Clue {
  player = dossier.players.first_where(player => text.cut(':').0.ends_with(player.name))
    else panic("no suspect said: {text}")
  Clue { player, sentence: "The {between(text, "The ", ".")}." }
}

// A suspect and an event, as a test generates them.
pub type Choice = (u8, u8)

// Puts the chosen timing question, and reads its answer.
pub fn ask_when(edit game: Game, heard: Dossier, choice: Choice) -> Clue {
  (who, what) = choice
  line = "ask {heard.players[who % 6].name} when {heard.subjects()[what % 8]}"
  read_clue(heard, flat(game.respond(line)))
}

// Returns how many beats after the bump the stories put this thing.
pub fn delay_of(dossier: Dossier, thing: Str) -> Int {
  witness = dossier.witness_to(thing) else panic("nobody heard the {thing}")
  sentence = between(dossier.stories[witness], ". The {thing} ", ".")
  for (direction, sign) in [(" beats after ", 1), (" beat after ", 1), (" beats before ", -1)] {
    (lead, some(landmark)) = sentence.cut_text(direction) else continue
    count = number(lead.cut_last(' ').1 else panic("no count in: {sentence}"))
    return delay_of(dossier, word(landmark, 1)) + sign * count
  }

  expect dossier.stories[witness].contains("Somebody bumped it")
  0
}

// Works out the beat of "the opening", "the third big gong" or "my first note following…".
fn note_beat(player: Player, name: Str) -> Int {
  if name.starts_with("the ") { return 16 * number(word(name, 1)) }

  note = player.notes[number(word(name, 1)) - 1]
  expect note != 16  // That one is called by its gong.
  note_beat(player, after(name, "following ")) + note
}

// Whether the answer would be true if its event had come on this beat.
pub fn Clue.allows(self, beat: Int) -> Bool {
  is_exact = @sentence.contains(" right on ")
  name = if is_exact {
    between(@sentence, " right on ", ".")
  } else {
    between(@sentence, " after ", ", and before my next note.")
  }

  note = note_beat(@player, name)
  expect @player.plays_on(note)
  (last, next) = @player.notes_around(beat)
  last == note and (last == next) == is_exact
}

// Lists the beats that the bump could have come on.
pub fn fitting(dossier: Dossier, clues: [Clue]) -> List<Int> {
  var beats = List.filled_by(81, beat => beat)
  for thing in dossier.subjects() {
    delay = delay_of(dossier, thing)
    beats.retain(bump => 0 <= bump + delay <= 80)
  }

  for clue in clues {
    delay = delay_of(dossier, word(clue.sentence, 1))
    beats.retain(bump => clue.allows(bump + delay))
  }

  beats
}

// Reads the numbers in "beats 41, 42 and 43".
pub fn numbers_in(text: Str) -> List<Int> {
  text.replace(",", "").words().filter_map(digits => digits.to_int())
}
