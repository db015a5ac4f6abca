// Shows how the beat of the bump is worked out, for the last hint and for the ending.
import ./mystery { Mystery }
import ./page
import ./scenery
import ./speech
import ./testimony
import ./walkthrough { Walkthrough }

// Follows the testimony from the music to the beat of the bump.
pub fn by_stories(mystery: Mystery) -> Text {
  bump = mystery.accident.incident.bumped.prop
  steps = testimony.trail(mystery.statements, :fall(bump)) else panic("each mystery has a trail")
  anchor = steps[steps.size - 1].landmark
  var beat =
    testimony.beat_in_music(mystery.rehearsal, anchor) else panic("each mystery has a trail")
  start = "{page.capitalized(speech.landmark_name(anchor))} is beat {beat}."
  var lines: List<Text> = [page.hanging("  ", start)]
  for step in reverse steps {
    beat += step.offset
    label = "  {"{step.witness.called}:".pad_end(8)}"
    lines.push(page.hanging(label, "{speech.timing(step)} That's beat {beat}."))
  }

  page.rows(lines)
}

// Narrows a hard night's beats down to one.
pub fn by_questions(mystery: Mystery) -> Text {
  Walkthrough { start, steps } = Walkthrough(mystery)
  var lines: List<Text> = [
    "  The stories allow a bump on any beat from {start.first} to {start.last}.",
  ]
  for step in steps {
    name = step.question.player.person.called
    event = scenery.clause(step.question.event)
    lines.push(
      page.hanging(
        "  ",
        "Ask {name} when {event}, {speech.relation(step.question.delay)} the bump.",
      )
    )
    answer = "{speech.placed(step.said)} That leaves {speech.beats_in(step.left)}."
    lines.push(page.hanging("  {"{name}:".pad_end(8)}", answer))
  }

  page.rows(lines)
}
