// Deals evenings until one makes a fair puzzle.
import random
import ./hearsay
import ./music
import ./narrowing { Search }
import ./night { Night }
import ./rehearsal { Incident, Rehearsal, Suspect, has_to_spare, misses_no_note }
import ./staging { Accident, Evening }
import ./testimony { Statement }

pub type Mystery {
  pub readonly night: Night,
  pub readonly rehearsal: Rehearsal,
  pub readonly accident: Accident,
  pub readonly statements: List<Statement>,
  pub readonly culprit_at: Size,
} where culprit_at < rehearsal.suspects.size
  // The culprit could have done it without missing a note, and nobody else could.
  claim every at, suspect in @rehearsal.suspects {
    misses_no_note(suspect, @rehearsal.tempo, @accident.incident) == (at == @culprit_at)
  }
  // On an ordinary night, the statements are enough to work out what happened.
  claim if @night == :ordinary {
    testimony.deduce(@rehearsal, @statements) == @accident.incident
  }
  // On a hard night, three timing questions are sure to settle the beat of the bump.
  claim if @night == :hard {
    Search.of(@rehearsal, @statements) is some(search)
      and search.is_about(@rehearsal, @accident)
      and search.needs_at_most(3)
  }
  // No witness says anything false.
  claim every said in @statements { testimony.is_true(said, @rehearsal, @accident) }
  // On an ordinary night, finding the beat of the bump takes two witnesses or more.
  claim if @night == :ordinary {
    testimony.trail(@statements, :fall(@accident.incident.bumped.prop)) is some(steps)
      and steps.size >= 2
      and steps[0].witness != steps[1].witness
  }
  // The evening and its testimony have all their parts.
  claim staging.is_staged(@rehearsal, @accident)
  claim if @night == :ordinary { testimony.is_complete(@statements, @rehearsal, @accident) }
  claim if @night == :hard { hearsay.is_hearsay(@statements, @rehearsal, @accident) }
  // Each instrument leaves different gaps.
  claim @rehearsal.suspects.all_distinct(suspect => suspect.part)
  // The verdicts aren't close, and they hang on the tempo.
  claim is_clear_cut(@rehearsal, @accident.incident)
  claim tempo_decides(@rehearsal, @accident.incident)

// Nobody makes or misses the errand by less than 0.3s, and at most one suspect plays on the bump.
// Times are whole tenths, so whoever misses by 3 or more still fails if allowed to overrun by 2,
// which is the -2. The figures aren't taken from clear_margin, so that lowering it fails the proof.
spec fn is_clear_cut(hall: Rehearsal, incident: Incident) -> Bool {
  hall.suspects.count(suspect => suspect.part.sounds_on(incident.beat)) <= 1
    and every suspect in hall.suspects {
      has_to_spare(suspect, hall.tempo, incident, 3)
        or not has_to_spare(suspect, hall.tempo, incident, -2)
    }
}

// Whether the suspect would have had time if the bump had come on this beat.
spec fn could_on(beat: Int, suspect: Suspect, hall: Rehearsal, incident: Incident) -> Bool {
  0 <= beat <= 80 and misses_no_note(suspect, hall.tempo, Incident { ..incident, beat })
}

// Whoever had time wouldn't have one cycle later, and somebody who hadn't would have one earlier.
spec fn tempo_decides(hall: Rehearsal, incident: Incident) -> Bool {
  beat = incident.beat
  16 <= beat <= 64
    and (every suspect in hall.suspects {
      if could_on(beat, suspect, hall, incident) {
        not could_on(beat + 16, suspect, hall, incident)
      }
    })
    and any suspect in hall.suspects {
      not could_on(beat, suspect, hall, incident) and could_on(beat - 16, suspect, hall, incident)
    }
}

pub fn Mystery.culprit(self) -> Suspect { @rehearsal.suspects[@culprit_at] }

// Returns what a hard night's stories leave open, before any timing question.
pub fn Mystery.search(self) -> Search {
  require @night == :hard
  claim never panics
  claim result.is_about(@rehearsal, @accident) and result.needs_at_most(3)

  Search.of(@rehearsal, @statements) else panic("true stories fit some beat")
}

pub const clear_margin = 3  // In tenths of a second. Nobody's fate hangs on less.

// Returns the same incident at the same point of an earlier or later cycle.
pub fn moved(incident: Incident, cycles: Int) -> Incident {
  Incident { ..incident, beat: incident.beat + cycles * music.cycle_beats }
}

// Whether the suspect's alibi rests on the tempo: one cycle earlier, they'd have had time.
pub fn is_saved_by_tempo(suspect: Suspect, rehearsal: Rehearsal, incident: Incident) -> Bool {
  claim result
    == (not could_on(incident.beat, suspect, rehearsal, incident)
      and could_on(incident.beat - 16, suspect, rehearsal, incident))

  not suspect.had_time(rehearsal.tempo, incident)
    and suspect.had_time(rehearsal.tempo, moved(incident, -1))
}

fn has_different_parts(suspects: [Suspect]) -> Bool {
  claim result == suspects.all_distinct(suspect => suspect.part)

  for at, suspect in suspects {
    if suspects[..at].any(other => other.part == suspect.part) { return false }
  }

  true
}

// Most of the players are resting, no verdict is too close to call, and the tempo decides it: the
// culprit couldn't have done it a cycle later, and somebody else could have a cycle earlier.
fn is_good_puzzle(evening: Evening, culprit: Suspect) -> Bool {
  hall = evening.rehearsal
  incident = evening.accident.incident
  hall.suspects.count(suspect => suspect.part.sounds_on(incident.beat)) <= 1
    and hall.suspects.all(suspect => suspect.margin(hall.tempo, incident).abs() >= clear_margin)
    and not culprit.had_time(hall.tempo, moved(incident, 1))
    and hall.suspects.any(suspect => is_saved_by_tempo(suspect, hall, incident))
}

// Returns none if no evening passes within that many draws.
fn deal(seed: u64, draws: Size, night: Night = :ordinary) -> Mystery? {
  claim if result is some(mystery) { mystery.night == night }

  var rng = random.new(seed)
  company = staging.draw_company(edit rng)

  // Choosing the culprit first keeps those with long rests from being guilty more often.
  culprit_at = rng.below(company.size)
  for _ in 0..draws {
    evening = staging.draw_evening(edit rng, company)
    Evening { rehearsal, accident } = evening
    if rehearsal.only_one_with_time(accident.incident) != culprit_at { continue }
    if not is_good_puzzle(evening, rehearsal.suspects[culprit_at]) { continue }
    if not has_different_parts(rehearsal.suspects) { continue }

    var statements = testimony.draw_statements(edit rng, evening)
    if night == :hard {
      statements = hearsay.retimed(statements, rehearsal, accident)
      search = Search.of(rehearsal, statements) else panic("true stories fit some beat")
      if not search.is_fair() { continue }
    }

    return Mystery { night, rehearsal, accident, statements, culprit_at }
  }

  none
}

// The hardest culprit to suit takes about 270 draws on average, so it's unlikely that any of the
// 2^64 seeds needs this many.
const max_draws = 20_000

// These are dealt when the program is built, so they can't fail in a game.
const spare: Mystery = deal(1, max_draws) else panic("seed 1 deals a mystery")
const hard_spare: Mystery = deal(1, max_draws, :hard) else panic("seed 1 deals a hard night")

fn deal_or_spare(seed: u64, draws: Size, night: Night = :ordinary) -> Mystery {
  deal(seed, draws, night) else if night == :hard { hard_spare } else { spare }
}

pub fn Mystery.new(seed: u64, night: Night = :ordinary) -> Mystery {
  // Every seed gives a mystery.
  claim terminates
  claim never panics

  deal_or_spare(seed, max_draws, night)
}
