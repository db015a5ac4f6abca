// Help with what to do next. Each hint gives away more than the last, but none names the culprit.
import ./mystery { Mystery }
import ./narrowing { Search, Window }
import ./night { Night }
import ./notebook { Notebook }
import ./page
import ./props { Prop, Snack }
import ./reckoning
import ./scenery
import ./speech

pub type Hints { next: Hint = :method, pub readonly were_used: Bool = false }

type Hint = method | errand | beat

pub fn Hints.new() -> Hints { Hints {} }

const method_hint: Str =
  "Never mind who was resting at the crash: by then it was all up to the furniture. Find the "
    + "one thing in your notes that was bumped by hand, and look for a snack to match its smear."

fn errand_hint(snack: Snack, prop: Prop, night: Night) -> Text {
  method = match night {
    :ordinary =>
      "follow the {prop.name} through your notes until you reach a gong or a note, and count "
        + "from there."
    :hard =>
      "count from the {prop.name} to each other event in your notes. An answer about when any "
        + "of them came is then a clue to the bump too."
  }

  page.paragraph(
    "The errand was to the {snack.name}, and home by way of the {prop.name}. "
      + "To find its beat, {method}"
  )
}

// The last hint ends by having the detective pace the errand, and compare at each beat that's left.
fn closing_advice(snack: Snack, prop: Prop, beats: Window) -> Text {
  advice: Text = if beats.size() == 1 {
    "Only one player HAD what the errand NEEDS, both before and after. Try:"
  } else {
    page.paragraph(
      "On the true beat, only one player HAD what the errand NEEDS. But a wrong beat can single "
        + "out an innocent player, so try them all before you accuse:"
    )
  }

  comparisons = List.filled_by(beats.size(), at => "  compare {beats.first + at}")
  page.rows([advice, "  pace {snack.name} {prop.name}"] + comparisons)
}

// The last hint of a hard night. It goes by the stories and answers, and can't see the true beat.
fn timing_hint(snack: Snack, prop: Prop, search: Search, questions_left: Int) -> Text {
  if search.window.size() > 1 and questions_left > 0 {
    question = search.suggest(questions_left)
    return "Your notes still allow more than one beat for the bump.\n"
      + "Try: ask {question.player.person.name} when {scenery.clause(question.event)}"
  }

  page.blocks([
    page.paragraph("For the bump, your notes leave {speech.beats_in(search.window)}."),
    closing_advice(snack, prop, search.window),
  ])
}

pub fn Hints.give(edit self, notes: Notebook, mystery: Mystery) -> Text {
  proved require notes.is_about(mystery)

  @were_used = true
  unheard = notes.unheard(mystery)
  if unheard.first() is some(name) {
    return page.paragraph(
      "Everybody heard something, and you haven't yet asked {page.listed(unheard)}. "
        + "Try: ask {name.lower_ascii()}"
    )
  }

  incident = mystery.accident.incident
  snack = incident.dish.snack
  prop = incident.bumped.prop
  match @next {
    :method => {
      @next = :errand
      page.paragraph(method_hint)
    }
    :errand => {
      @next = :beat
      errand_hint(snack, prop, mystery.night)
    }
    :beat if mystery.night == :hard =>
      timing_hint(snack, prop, notes.search(mystery), notes.questions_left())
    :beat => page.blocks([
      reckoning.by_stories(mystery),
      closing_advice(snack, prop, Window { first: incident.beat, last: incident.beat }),
    ])
  }
}
