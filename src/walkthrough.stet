// Solves a hard night from the start, by asking just what the hints would suggest.
import ./mystery { Mystery }
import ./narrowing { Question, Window }
import ./placing { Placing, max_questions }

// A question, its answer, and the beats that are left after it.
pub data Step { question: Question, said: Placing, left: Window }

pub data Walkthrough { start: Window, steps: List<Step> }

pub fn Walkthrough.new(mystery: Mystery) -> Walkthrough {
  require mystery.night == :hard

  // Three true answers or fewer leave the beat of the bump, and no other.
  claim result.steps.size <= 3
  claim every step in result.steps {
    placing.is_true(step.said, mystery.rehearsal, mystery.accident)
  }

  claim (result.steps.last()?.left else result.start)
    == Window { first: mystery.accident.incident.beat, last: mystery.accident.incident.beat }

  var search = mystery.search(), steps = List<Step>()
  start = search.window
  for asked in 0..max_questions {
    invariant steps.size == asked and search.needs_at_most(3 - asked)
    invariant search.is_about(mystery.rehearsal, mystery.accident)
    invariant (steps.last()?.left else start) == search.window

    if search.window.size() == 1 { break }
    question = search.suggest(max_questions - asked)
    said = Placing(question.player, question.event, mystery.accident.beat_of(question.event))
    search.learn(said)
    steps.push(Step { question, said, left: search.window })
  }

  Walkthrough { start, steps }
}
