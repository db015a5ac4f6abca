// Narrows down the beat of the bump with timing questions. It goes by the hall, the stories and the
// answers, as a detective would, and is never shown the accident itself.
import ./hearsay { is_hearsay }
import ./music { Beat, Rest, last_beat }
import ./placing { Placing, is_placed }
import ./rehearsal { Rehearsal, Suspect }
import ./staging { Accident, Event, Happening, is_pratfall }
import ./testimony { Offset, Statement, happened_on, is_true }

// The beats that the bump may have come on. An answer names one note or one rest, so those that are
// left are always in a row.
pub data Window { first: Beat, last: Beat } where first <= last

pub fn Window.size(self) -> Int { @last - @first + 1 }

pub spec fn Window.has(self, beat: Int) -> Bool { @first <= beat <= @last }

fn Window.overlap(self, first: Int, last: Int) -> Window? {
  from = max(@first, first)
  to = min(@last, last)
  if from <= to { Window { first: from, last: to } } else { none }
}

// By the stories, the event came `delay` beats after the bump, or before it if that's negative.
pub data Question { player: Suspect, event: Event, delay: Offset }

// Wherever in the window the bump came, the event was within the piece.
spec fn Question.suits(self, window: Window) -> Bool {
  0 <= window.first + @delay and window.last + @delay <= 80
}

// Keeps the beats on which a bump would have put the event in this rest.
fn Window.given(self, question: Question, rest: Rest) -> Window? {
  inset = if rest.from == rest.to { 0 } else { 1 }
  @overlap(rest.from + inset - question.delay, rest.to - inset - question.delay)
}

// Returns what the question would leave if the bump had come on this beat.
fn Window.supposing(self, question: Question, beat: Beat) -> Window {
  proved require question.suits(self) and @has(beat)
  claim never panics

  // It leaves every beat that would get the same answer, and no other.
  spec answer = question.player.part.rest_around(beat + question.delay)
  claim every other in 0..=80 {
    result.has(other)
      == (@has(other) and is_placed(other + question.delay, question.player.part, answer))
  }

  claim @first <= result.first <= beat <= result.last <= @last

  @given(question, question.player.part.rest_around(beat + question.delay))
    else panic("a beat fits its own answer")
}

// Lists what each possible answer would leave.
fn Window.outcomes(self, question: Question) -> List<Window> {
  proved require question.suits(self)
  claim never panics
  claim every beat in @first..=@last { result.has(@supposing(question, beat)) }
  claim every part in result {
    any beat in @first..=@last { part == @supposing(question, beat) }
  }

  var parts = List<Window>()
  for beat in @first..@last + 1 { parts.push_unique(@supposing(question, beat)) }
  parts
}

// Returns the first of the questions whose worst answer leaves the fewest beats.
fn Window.sharpest(self, questions: [Question]) -> Question {
  proved require every question in questions { question.suits(self) }
  claim questions.has(result)

  most_left = questions.map(question => {
    @outcomes(question).map(part => part.size()).max() else panic("a question has an answer")
  })

  questions[most_left.find_min_by(count => count) else panic("there's something to ask")]
}

// That many questions are sure to leave one beat: there's one to ask now, such that whatever the
// answer is, one fewer will do for the beats that it leaves.
spec fn can_settle(window: Window, questions: [Question], count: Int) -> Bool {
  decreases max(count, 0)

  window.first == window.last
    or (count > 0 and any question in questions {
      question.suits(window) and every beat in window.first..=window.last {
        can_settle(window.supposing(question, beat), questions, count - 1)
      }
    })
}

// Whatever the answer to this question is, that many more will do.
spec fn is_sure(question: Question, window: Window, questions: [Question], more: Int) -> Bool {
  question.suits(window) and every beat in window.first..=window.last {
    can_settle(window.supposing(question, beat), questions, more)
  }
}

// Dealing is proved never to run out of stack, so each depth of the search has its own function.
fn is_sure_alone(question: Question, window: Window) -> Bool {
  proved require question.suits(window)
  claim result
    == every beat in window.first..=window.last { window.supposing(question, beat).size() == 1 }

  window.outcomes(question).all(part => part.size() == 1)
}

fn settles_in_one(window: Window, questions: [Question]) -> Bool {
  proved require every question in questions { question.suits(window) }
  claim result == can_settle(window, questions, 1)

  window.size() == 1 or questions.any(question => is_sure_alone(question, window))
}

fn is_sure_with_one(question: Question, window: Window, questions: [Question]) -> Bool {
  proved require question.suits(window) and every other in questions { other.suits(window) }
  claim result == is_sure(question, window, questions, 1)

  window.outcomes(question).all(part => settles_in_one(part, questions))
}

fn settles_in_two(window: Window, questions: [Question]) -> Bool {
  proved require every question in questions { question.suits(window) }
  claim result == can_settle(window, questions, 2)

  window.size() == 1 or questions.any(question => is_sure_with_one(question, window, questions))
}

fn is_sure_with_two(question: Question, window: Window, questions: [Question]) -> Bool {
  proved require question.suits(window) and every other in questions { other.suits(window) }
  claim result == is_sure(question, window, questions, 2)

  window.outcomes(question).all(part => settles_in_two(part, questions))
}

// What could be asked, and the beats that still fit.
pub type Search { questions: List<Question>, pub readonly window: Window }
  claim every question in @questions { question.suits(@window) }

// The questions are those that can be put to tonight's suspects, and the bump's beat still fits.
spec fn is_about(
  window: Window,
  questions: [Question],
  hall: Rehearsal,
  accident: Accident,
) -> Bool {
  window.has(accident.incident.beat) and every question in questions {
    hall.suspects.has(question.player)
      and happened_on(accident, question.event, accident.incident.beat + question.delay)
  }
}

pub spec fn Search.is_about(self, hall: Rehearsal, accident: Accident) -> Bool {
  is_about(@window, @questions, hall, accident)
}

pub spec fn Search.needs_at_most(self, count: Int) -> Bool {
  can_settle(@window, @questions, count)
}

spec fn are_stories_of(statements: [Statement], hall: Rehearsal, accident: Accident) -> Bool {
  is_pratfall(accident)
    and is_hearsay(statements, hall, accident)
    and every said in statements { is_true(said, hall, accident) }
}

// The events would all be within the piece, even if they had come that many beats later.
pub spec fn is_within_piece(happenings: [Happening], shift: Int) -> Bool {
  every happening in happenings { 0 <= happening.beat + shift <= 80 }
}

// Starts from every beat that keeps all of the stories' events within the piece.
pub fn Search.of(hall: Rehearsal, statements: [Statement]) -> Search? {
  claim never panics

  // No beat is ruled out by something that the detective hasn't been told, and none is kept that
  // the stories rule out.
  claim every accident: Accident {
    if are_stories_of(statements, hall, accident) and result is some(search) {
      every bump in 0..=80 {
        search.window.has(bump)
          == is_within_piece(accident.happenings, bump - accident.incident.beat)
      }
    }
  }

  claim every accident: Accident {
    if are_stories_of(statements, hall, accident) {
      result is some(search) and search.is_about(hall, accident)
    }
  }

  var questions = List<Question>(), window = Window { first: 0, last: last_beat }
  var delay: Offset = 0
  for at, said in statements {
    invariant every question in questions { question.suits(window) }
    invariant every accident: Accident {
      if are_stories_of(statements, hall, accident) {
        is_about(window, questions, hall, accident)
          and accident.happenings[max(at - 1, 0)].beat == accident.incident.beat + delay
      }
    }

    invariant every accident: Accident {
      every bump in 0..=80 {
        if are_stories_of(statements, hall, accident) {
          window.has(bump)
            == is_within_piece(accident.happenings[..at], bump - accident.incident.beat)
        }
      }
    }

    // A story is timed from the first fall, or else from the story before it.
    prove every accident: Accident {
      if are_stories_of(statements, hall, accident) {
        accident.happenings[at].beat - said.offset
          == accident.happenings[
            if said.landmark == :event(statements[0].event) { 0 } else { at - 1 }
          ].beat
      }
    }

    if said.landmark == :event(statements[0].event) { delay = 0 }
    delay = try Offset.of(delay + said.offset)
    window = try window.overlap(-delay, last_beat - delay)
    questions.append(hall.suspects.map(player => Question { player, event: said.event, delay }))
  }

  Search { questions, window }
}

// Whether three questions are sure to settle it.
pub fn Search.is_fair(self) -> Bool {
  claim result == @needs_at_most(3)

  @window.size() == 1 or @questions.any(question => is_sure_with_two(question, @window, @questions))
}

// This is the answer that the question gets if the bump came on this beat.
spec fn is_answer(said: Placing, asked: Question, bump: Int) -> Bool {
  said.event == asked.event and is_placed(bump + asked.delay, asked.player.part, said.rest)
}

// The answer would still be true, even if the events had come that many beats later.
pub spec fn still_fits(said: Placing, happenings: [Happening], shift: Int) -> Bool {
  every happening in happenings {
    if happening.event == said.event {
      is_placed(happening.beat + shift, said.player.part, said.rest)
    }
  }
}

// Rules out the beats that don't fit an answer.
pub fn Search.learn(edit self, said: Placing) {
  // It keeps every beat that fits the answer, and no other.
  claim every hall: Rehearsal {
    every accident: Accident {
      if is_pratfall(accident)
          and (old self).is_about(hall, accident)
          and placing.is_true(said, hall, accident) {
        every bump in 0..=80 {
          @window.has(bump)
            == ((old @window).has(bump)
              and still_fits(said, accident.happenings, bump - accident.incident.beat))
        }
      }
    }
  }

  // An answer to a question that could be relied on leaves one question fewer to ask.
  claim every accident: Accident {
    every hall: Rehearsal {
      every asked: Question {
        every more: Int {
          if is_pratfall(accident)
              and (old self).is_about(hall, accident)
              and (old self).can_rely_on(asked, more)
              and is_answer(said, asked, accident.incident.beat) {
            @needs_at_most(more)
          }
        }
      }
    }
  }

  claim every hall: Rehearsal {
    every accident: Accident {
      if is_pratfall(accident)
          and (old self).is_about(hall, accident)
          and placing.is_true(said, hall, accident) {
        @is_about(hall, accident)
      }
    }
  }

  question = @questions.first_where(question => question.event == said.event)
    else panic("every event is in a story")
  left = @window.given(question, said.rest) else panic("true answers fit some beat")
  prove every accident: Accident {
    every hall: Rehearsal {
      every asked in @questions {
        if is_pratfall(accident)
            and @is_about(hall, accident)
            and is_answer(said, asked, accident.incident.beat) {
          asked.delay == question.delay
            and said.rest == asked.player.part.rest_around(accident.incident.beat + asked.delay)
            and left == @window.supposing(asked, accident.incident.beat)
        }
      }
    }
  }

  @window = left
}

// Whatever the answer to this question is, that many more will do.
pub spec fn Search.can_rely_on(self, question: Question, more: Int) -> Bool {
  @questions.has(question) and is_sure(question, @window, @questions, more)
}

fn Search.is_reliable(self, question: Question, more: Int) -> Bool {
  require 0 <= more <= 2
  proved require @questions.has(question)
  claim result == @can_rely_on(question, more)

  match more {
    0 => is_sure_alone(question, @window)
    1 => is_sure_with_one(question, @window, @questions)
    else => is_sure_with_two(question, @window, @questions)
  }
}

// Picks a question that's sure to lead to the beat, if any is. Otherwise, or between several, it
// picks the one whose worst answer leaves the fewest beats.
pub fn Search.suggest(self, questions_left: Int) -> Question {
  require @window.size() > 1, 1 <= questions_left <= 3
  claim @questions.has(result)
  claim if @needs_at_most(questions_left) { @can_rely_on(result, questions_left - 1) }

  reliable = @questions.filter(question => @is_reliable(question, questions_left - 1))
  prove every question in reliable {
    @questions.has(question) and @can_rely_on(question, questions_left - 1)
  }

  prove every question in @questions {
    if @can_rely_on(question, questions_left - 1) { reliable.has(question) }
  }

  if reliable.is_empty() { @window.sharpest(@questions) } else { @window.sharpest(reliable) }
}
