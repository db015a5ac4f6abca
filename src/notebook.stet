// What the detective has heard, and what that gives away.
import ./interview
import ./music { Beat }
import ./mystery { Mystery }
import ./narrowing { Search, is_within_piece, still_fits }
import ./page
import ./placing { Placing, max_questions }
import ./speech
import ./staging { Accident, Event }
import ./testimony { happened_on }
import ./troupe { Person }

pub type Notebook {
  heard: List<Person> = [],
  pub readonly placings: List<Placing> = [],  // the timing answers, in the order asked
}
  claim @placings.size <= 3

pub fn Notebook.new() -> Notebook { Notebook {} }

pub fn Notebook.record(edit self, witness: Person) { @heard.push_unique(witness) }

pub fn Notebook.questions_left(self) -> Int { max_questions - @placings.size }

// Spends a question on an answer that's new, and returns false if there's none to spend.
pub fn Notebook.admit(edit self, said: Placing) -> Bool {
  spec is_repeat = (old @placings).has(said)
  claim result == (is_repeat or old @placings.size < 3)
  claim @placings == if result and not is_repeat { old @placings + [said] } else { old @placings }

  if @placings.has(said) { return true }
  if @questions_left() == 0 { return false }
  @placings.push(said)
  true
}

spec fn Notebook.has_every_story(self, mystery: Mystery) -> Bool {
  every person: Person {
    if mystery.rehearsal.is_present(person) { @heard.has(person) }
  }
}

// They're listed in the troupe's order. The statements' own order would give away who tells of the
// bump, which comes last on an ordinary night and first on a hard one.
pub fn Notebook.unheard(self, mystery: Mystery) -> List<Text> {
  claim result.is_empty() == @has_every_story(mystery)

  people = Person.all.filter(person => mystery.rehearsal.is_present(person))
  people.filter(person => not @heard.has(person)).map(person => Text(person.called))
}

fn entry(witness: Person, words: Str) -> Text {
  page.hanging("{witness.called}:".pad_end(8), words)
}

pub fn Notebook.show(self, mystery: Mystery) -> Text {
  var lines =
    @heard.map(witness => entry(witness, speech.facts(interview.statement_by(mystery, witness))))
  for said in @placings { lines.push(entry(said.player.person, speech.placed(said))) }

  unheard = @unheard(mystery)
  if not unheard.is_empty() {
    lines.push(page.paragraph("Still to hear: {page.listed(unheard)}."))
  }

  if mystery.night == :hard { lines.push(speech.questions_left(@questions_left())) }
  page.rows(lines)
}

pub spec fn Notebook.is_about(self, mystery: Mystery) -> Bool {
  every said in @placings { placing.is_true(said, mystery.rehearsal, mystery.accident) }
}

// With these answers, a hard night would have sounded the same if the bump had come on this beat.
spec fn allows(answers: [Placing], accident: Accident, bump: Int) -> Bool {
  shift = bump - accident.incident.beat
  is_within_piece(accident.happenings, shift)
    and every said in answers { still_fits(said, accident.happenings, shift) }
}

// Every story has been heard, and on a hard night the answers allow no beat but the true one.
pub spec fn Notebook.gives_beats(self, mystery: Mystery) -> Bool {
  accident = mystery.accident
  @has_every_story(mystery)
    and (mystery.night == :ordinary or every bump in 0..=80 {
      if allows(@placings, accident, bump) { bump == accident.incident.beat }
    })
}

// Returns what a hard night's stories and timing answers leave open.
pub fn Notebook.search(self, mystery: Mystery) -> Search {
  require mystery.night == :hard
  proved require @is_about(mystery)
  claim result.is_about(mystery.rehearsal, mystery.accident)
  claim every bump in 0..=80 {
    result.window.has(bump) == allows(@placings, mystery.accident, bump)
  }

  var search = mystery.search()
  for at, said in @placings {
    invariant search.is_about(mystery.rehearsal, mystery.accident)
    invariant every bump in 0..=80 {
      search.window.has(bump) == allows(@placings[..at], mystery.accident, bump)
    }

    search.learn(said)
  }

  search
}

// Returns the beat of one of tonight's events, if the notes give it. A hard night's stories aren't
// tied to the music, so they give none until the timing answers have settled the bump.
pub fn Notebook.beat_of(self, mystery: Mystery, event: Event) -> Beat? {
  proved require @is_about(mystery) and mystery.accident.has(event)
  claim (result is not none) == @gives_beats(mystery)
  claim if result is some(beat) { happened_on(mystery.accident, event, beat) }

  if not @unheard(mystery).is_empty() { return none }
  if mystery.night == :hard {
    window = @search(mystery).window
    prove allows(@placings, mystery.accident, window.first)
    prove allows(@placings, mystery.accident, window.last)
    if window.size() > 1 { return none }
  }

  mystery.accident.beat_of(event)
}
