// The answer to a timing question: where an event fell among one player's own notes.
import ./music { Beat, Part, Rest }
import ./rehearsal { Rehearsal, Suspect }
import ./staging { Accident, Event }
import ./testimony { happened_on }

// Claims say 3 in figures, as the rules do, so that a slip in this constant fails the proof.
pub const max_questions = 3

// The event came inside this rest, or right on a note if the rest begins and ends there.
pub data Placing { player: Suspect, event: Event, rest: Rest }

// The beat is right on the one note, or else it's between two notes that have no other between
// them.
pub spec fn is_placed(beat: Int, part: Part, rest: Rest) -> Bool {
  part.sounds_on(rest.from)
    and part.sounds_on(rest.to)
    and (rest.from == beat == rest.to or rest.from < beat < rest.to)
    and every other in 0..=music.last_beat {
      if rest.from < other < rest.to { not part.sounds_on(other) }
    }
}

// One of tonight's suspects says it, and the event came where they say among their notes.
pub spec fn is_true(said: Placing, hall: Rehearsal, accident: Accident) -> Bool {
  hall.suspects.has(said.player) and any beat in 0..=music.last_beat {
    happened_on(accident, said.event, beat) and is_placed(beat, said.player.part, said.rest)
  }
}

// Returns what the player says of an event that came on this beat.
pub fn Placing.new(player: Suspect, event: Event, beat: Beat) -> Placing {
  claim result.player == player and result.event == event
  claim is_placed(beat, player.part, result.rest)

  Placing { player, event, rest: player.part.rest_around(beat) }
}
