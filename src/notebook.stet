// What the detective has heard, and help with what to do next.
import ./finale
import ./interview
import ./music { Beat }
import ./mystery { Mystery }
import ./narrowing { Search, is_within_piece, still_fits }
import ./page
import ./placing { Placing, max_questions }
import ./scenery
import ./speech
import ./staging { Accident, Event }
import ./testimony { happened_on }
import ./troupe { Person }

pub type Notebook {
  heard: List<Person> = [],
  pub readonly placings: List<Placing> = [],  // the timing answers, in the order asked
  next_hint: Hint = :method,
  pub readonly has_had_hint: Bool = false,
}
  claim @placings.size <= 3

type Hint = method | errand | beat

pub fn Notebook.new() -> Notebook { Notebook {} }

pub fn Notebook.record(edit self, witness: Person) { @heard.push_unique(witness) }

pub fn Notebook.questions_left(self) -> Int { max_questions - @placings.size }

// Spends a question on an answer that's new, and returns false if there's none to spend.
pub fn Notebook.admit(edit self, said: Placing) -> Bool {
  spec is_repeat = (old @placings).has(said)
  claim result == (is_repeat or old @placings.size < 3)
  claim @placings == if result and not is_repeat { old @placings + [said] } else { old @placings }

  if @placings.has(said) { return true }
  if @questions_left() == 0 { return false }
  @placings.push(said)
  true
}

spec fn Notebook.has_every_story(self, mystery: Mystery) -> Bool {
  every person: Person {
    if mystery.rehearsal.is_present(person) { @heard.has(person) }
  }
}

// They're listed in the troupe's order, since the statements' own order ends with the bump.
fn Notebook.unheard(self, mystery: Mystery) -> List<Text> {
  claim result.is_empty() == @has_every_story(mystery)

  people = Person.all.filter(person => mystery.rehearsal.is_present(person))
  people.filter(person => not @heard.has(person)).map(person => Text(person.called))
}

fn entry(witness: Person, words: Str) -> Text {
  page.hanging("{witness.called}:".pad_end(8), words)
}

pub fn Notebook.show(self, mystery: Mystery) -> Text {
  var lines =
    @heard.map(witness => entry(witness, speech.facts(interview.statement_by(mystery, witness))))
  for said in @placings { lines.push(entry(said.player.person, speech.placed(said))) }

  unheard = @unheard(mystery)
  if not unheard.is_empty() {
    lines.push(page.paragraph("Still to hear: {page.listed(unheard)}."))
  }

  if mystery.night == :hard { lines.push(speech.questions_left(@questions_left())) }
  page.rows(lines)
}

pub spec fn Notebook.is_about(self, mystery: Mystery) -> Bool {
  every said in @placings { placing.is_true(said, mystery.rehearsal, mystery.accident) }
}

// With these answers, a hard night would have sounded the same if the bump had come on this beat.
spec fn allows(answers: [Placing], accident: Accident, bump: Int) -> Bool {
  shift = bump - accident.incident.beat
  is_within_piece(accident.happenings, shift)
    and every said in answers { still_fits(said, accident.happenings, shift) }
}

// Every story has been heard, and on a hard night the answers allow no beat but the true one.
pub spec fn Notebook.gives_beats(self, mystery: Mystery) -> Bool {
  accident = mystery.accident
  @has_every_story(mystery)
    and (mystery.night == :ordinary or every bump in 0..=80 {
      if allows(@placings, accident, bump) { bump == accident.incident.beat }
    })
}

// Returns what a hard night's stories and timing answers leave open.
fn Notebook.search(self, mystery: Mystery) -> Search {
  require mystery.night == :hard
  proved require @is_about(mystery)
  claim result.is_about(mystery.rehearsal, mystery.accident)
  claim every bump in 0..=80 {
    result.window.has(bump) == allows(@placings, mystery.accident, bump)
  }

  var search = mystery.search()
  for at, said in @placings {
    invariant search.is_about(mystery.rehearsal, mystery.accident)
    invariant every bump in 0..=80 {
      search.window.has(bump) == allows(@placings[..at], mystery.accident, bump)
    }

    search.learn(said)
  }

  search
}

// Returns the beat of one of tonight's events, if the notes give it. A hard night's stories aren't
// tied to the music, so they give none until the timing answers have settled the bump.
pub fn Notebook.beat_of(self, mystery: Mystery, event: Event) -> Beat? {
  proved require @is_about(mystery) and mystery.accident.has(event)
  claim (result is not none) == @gives_beats(mystery)
  claim if result is some(beat) { happened_on(mystery.accident, event, beat) }

  if not @unheard(mystery).is_empty() { return none }
  if mystery.night == :hard {
    window = @search(mystery).window
    prove allows(@placings, mystery.accident, window.first)
    prove allows(@placings, mystery.accident, window.last)
    if window.size() > 1 { return none }
  }

  mystery.accident.beat_of(event)
}

// The last hint of a hard night. It goes by the stories and answers, and can't see the true beat.
fn Notebook.timing_hint(self, search: Search, errand: Str) -> Text {
  window = search.window
  if window.size() > 1 and @questions_left() > 0 {
    question = search.suggest(@questions_left())
    return "Your notes still allow more than one beat for the bump.\n"
      + "Try: ask {question.player.person.name} when {scenery.clause(question.event)}"
  }

  advice = if window.size() == 1 {
    "Only one player HAD what the errand NEEDS, both before and after. Try:"
  } else {
    "On the true beat, only one player HAD what the errand NEEDS. But a wrong beat can single out "
      + "an innocent player, so try them all before you accuse:"
  }

  comparisons = List.filled_by(window.size(), at => "  compare {window.first + at}")
  page.blocks([
    page.paragraph("For the bump, your notes leave {speech.beats_in(window)}."),
    page.rows([page.paragraph(advice), "  pace {errand}"] + comparisons),
  ])
}

// Each hint gives away more than the last, but none names the culprit.
pub fn Notebook.hint(edit self, mystery: Mystery) -> Text {
  proved require @is_about(mystery)

  @has_had_hint = true
  unheard = @unheard(mystery)
  if unheard.first() is some(name) {
    return page.paragraph(
      "Everybody heard something, and you haven't yet asked {page.listed(unheard)}. "
        + "Try: ask {name.lower_ascii()}"
    )
  }

  incident = mystery.accident.incident
  snack = incident.dish.snack.name
  prop = incident.bumped.prop.name
  match @next_hint {
    :method => {
      @next_hint = :errand
      page.paragraph(
        "Never mind who was resting at the crash: by then it was all up to the furniture. Find the "
          + "one thing in your notes that was bumped by hand, and look for a snack to match its smear."
      )
    }
    :errand => {
      @next_hint = :beat
      method = match mystery.night {
        :ordinary =>
          "follow the {prop} through your notes until you reach a gong or a note, and count "
            + "from there."
        :hard =>
          "count from the {prop} to each other event in your notes. An answer about when any "
            + "of them came is then a clue to the bump too."
      }

      page.paragraph(
        "The errand was to the {snack}, and home by way of the {prop}. To find its beat, {method}"
      )
    }
    :beat if mystery.night == :hard => @timing_hint(@search(mystery), "{snack} {prop}")
    :beat => page.blocks([
      finale.reckoning(mystery),
      "Only one player HAD what the errand NEEDS, both before and after. Try:\n"
        + "  pace {snack} {prop}\n  compare {incident.beat}",
    ])
  }
}
