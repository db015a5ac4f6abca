// The battle music: its beats, the drummer's tempo, and the parts that the players repeat.
//
// Time is kept in whole tenths of a second, so that every figure that's shown is exact.
//
// Claims, here and in other modules, often say 16 and 80 in figures. Those come from the game's
// rules and not from the constants below, so that a slip in a constant fails the proof.

pub const cycle_beats = 16  // The big gong closes each cycle.
pub const cycle_count = 5
pub const last_beat = 80
pub const stretch_beats = 8  // The drummer quickens after each stretch.
pub const stretch_count = 10

// Beat 0 is the opening note.
pub type Beat = Int where 0 <= it <= last_beat
pub type Cycle = Int where 0 <= it < cycle_count  // how many gongs came before it
pub type Tenths = Int
pub type BeatLength = Int where 1 <= it <= 50

pub data Tempo { lengths: [BeatLength; stretch_count] }
  where every i in 1..stretch_count { lengths[i] < lengths[i - 1] }

// Returns the time from the beat before to this one.
pub fn Tempo.length_of(self, beat: Beat) -> BeatLength {
  require beat >= 1

  @lengths[(beat - 1) / stretch_beats]
}

// When a beat sounds: the first eight beats have the first length, the next eight the second, and
// so on.
pub spec fn sounds_at(tempo: Tempo, beat: Int) -> Int {
  if beat <= 0 or beat > 80 {
    0
  } else {
    sounds_at(tempo, beat - 1) + tempo.lengths[(beat - 1) / 8]
  }
}

// A later beat always sounds later.
pub proof fn time_runs_forward(tempo: Tempo, from: Int, to: Int) {
  require 0 <= from <= to <= last_beat
  claim sounds_at(tempo, to) - sounds_at(tempo, from) >= to - from

  if from < to { time_runs_forward(tempo, from, to - 1) }
}

// The same, for all pairs of beats at once.
pub proof fn beats_are_in_order(tempo: Tempo) {
  claim every from in 0..=last_beat {
    every to in from..=last_beat { sounds_at(tempo, to) - sounds_at(tempo, from) >= to - from }
  }
}

// The same rest is shorter one cycle later.
pub proof fn rests_shrink(tempo: Tempo, from: Int, to: Int) {
  require 0 <= from < to <= last_beat - cycle_beats
  claim sounds_at(tempo, to + cycle_beats) - sounds_at(tempo, from + cycle_beats)
    < sounds_at(tempo, to) - sounds_at(tempo, from)

  if from < to - 1 { rests_shrink(tempo, from, to - 1) }
}

// Returns the time from the opening note to this beat.
pub fn Tempo.time_of(self, beat: Beat) -> Tenths {
  claim result == sounds_at(self, beat)

  var total = 0
  for passed in 0..beat { total += @length_of(passed + 1) }
  total
}

pub fn Tempo.between(self, from: Beat, to: Beat) -> Tenths { @time_of(to) - @time_of(from) }

// One cycle of a player's part. The first item is beat 1, and the last is the gong's beat.
pub data Part { notes: [Bool; cycle_beats] }

// Reads a pattern such as "oo.o", in which each o is a note, and starts it `delay` beats late.
pub fn Part.of(pattern: Str, delay: Size = 0) -> Part {
  var notes = [false; cycle_beats]
  for at, mark in pattern.bytes { notes[(at + delay) % cycle_beats] = mark == 'o' }
  Part { notes }
}

// Everybody joins in the opening note and the final gong.
pub fn Part.sounds_on(self, beat: Beat) -> Bool {
  // The other claims all lean on this function, so it has its own: a part repeats from gong to
  // gong.
  claim every gongs in 0..5 {
    every at, is_note in @notes {
      if beat == 16 * gongs + at + 1 { result == (is_note or beat == 80) }
    }
  }

  claim if beat == 0 { result }

  beat == 0 or beat == last_beat or @notes[(beat - 1) % cycle_beats]
}

// How many notes come after one beat, up to and including another.
pub spec fn notes_between(part: Part, from: Int, to: Int) -> Int {
  if to <= from or to < 1 or to > 80 {
    0
  } else {
    notes_between(part, from, to - 1) + if part.sounds_on(to) { 1 } else { 0 }
  }
}

// Lists the beats of the notes in the cycle that follows this many gongs.
pub fn Part.notes_after(self, gongs: Cycle) -> List<Int> {
  claim result.size <= 16
  claim every beat in 16 * gongs + 1..=16 * gongs + 16 {
    if @sounds_on(beat) { result.has(beat) }
  }

  claim result.size == notes_between(self, 16 * gongs, 16 * gongs + 16)
  claim every at, beat in result {
    16 * gongs < beat <= 16 * gongs + 16
      and @sounds_on(beat)
      and notes_between(self, 16 * gongs, beat) == at + 1
  }

  gong = gongs * cycle_beats
  var notes = List<Int>()
  for beat in gong + 1..gong + cycle_beats + 1 {
    invariant notes.size == notes_between(self, gong, beat - 1)

    if @sounds_on(beat) { notes.push(beat) }
  }

  notes
}

// The silence between two of a player's own notes.
pub data Rest { from: Beat, to: Beat }

// If the player has a note on this very beat, the rest begins and ends there.
pub fn Part.rest_around(self, beat: Beat) -> Rest {
  claim result.from <= beat <= result.to
  claim @sounds_on(result.from) and @sounds_on(result.to)
  claim every other in 0..=last_beat {
    if @sounds_on(other) {
      (if other <= beat { other <= result.from }) and (if other >= beat { other >= result.to })
    }
  }

  var from = beat, to = beat
  while not @sounds_on(from) { from -= 1 }
  while not @sounds_on(to) { to += 1 }
  Rest { from, to }
}

pub fn seconds(time: Tenths) -> Text {
  require time >= 0

  "{time / 10}.{time % 10}s"
}
