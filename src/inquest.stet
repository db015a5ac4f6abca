// Decides how the game ends.
import ./night { Night }
import ./troupe { Person }

pub type Outcome = open | solved | confessed | abandoned

// What comes of an accusation.
pub type Ruling = guilty | cleared | cleared_already | last_mistake

pub type Inquest {
  pub readonly night: Night,
  pub readonly culprit: Person,
  pub readonly cleared: Person? = none,  // the one mistake that an ordinary night forgives
  pub readonly outcome: Outcome = :open,
}
  // The culprit is never cleared.
  claim @cleared != @culprit
  // A hard night forgives nothing.
  claim if @night == :hard { @cleared is none }

pub fn Inquest.new(night: Night, culprit: Person) -> Inquest { Inquest { night, culprit } }

pub fn Inquest.accuse(edit self, person: Person) -> Ruling {
  require @outcome == :open

  // Naming the culprit wins, and nothing else does.
  claim (@outcome == :solved) == (person == @culprit)
  claim (result == :guilty) == (person == @culprit)
  claim @culprit == old @culprit and @night == old @night

  // The game is lost only by naming a second innocent player, or on a hard night the first.
  claim (@outcome == :confessed)
    == (person != @culprit
      and (@night == :hard or (old @cleared is some(first) and first != person)))
  claim if result == :cleared { @cleared == person }

  if person == @culprit {
    @outcome = :solved
    return :guilty
  }

  if @cleared == person { return :cleared_already }
  if @night == :ordinary and @cleared is none {
    @cleared = person
    return :cleared
  }

  @outcome = :confessed
  :last_mistake
}

pub fn Inquest.give_up(edit self) { @outcome = :confessed }

pub fn Inquest.abandon(edit self) { @outcome = :abandoned }
