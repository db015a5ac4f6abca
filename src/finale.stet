// The scenes that follow an accusation.
import ./music { seconds }
import ./mystery { Mystery, clear_margin, is_saved_by_tempo }
import ./page
import ./reckoning
import ./rehearsal { Suspect }
import ./retelling
import ./speech
import ./troupe { Person }

table confession(person: Person) -> Str {
  :karto          => "Sixty years I have sat through that rest, wondering what it was for."
  :sri            => "I only went to check the stock. The stock was excellent."
  :joko           => "There and back inside the delivery window. I just didn't allow for traffic."
  :ratna          => "I came straight from the ward. It was medically necessary."
  :harjo          => "I had proved that it could be done. The furniture was not in the diagram."
  :endang         => "Please don't tell my patients. I brushed afterwards."
  :dimas          => "I'd only had two dinners."
  :wulan          => "I measured it twice. I just cut one corner."
  :tari or :darmo => "It wasn't me."
}

// Says how the suspect fares at the real errand. It names no beat, snack or furniture.
fn alibi(mystery: Mystery, suspect: Suspect) -> Text {
  incident = mystery.accident.incident
  if suspect.part.sounds_on(incident.beat) { return "was playing on that very beat" }

  needed = suspect.errand(incident.dish, incident.bumped)
  free = suspect.free_time(mystery.rehearsal.tempo, incident.beat)

  // Whoever is only just short of getting there is well short of getting back, so that's quoted.
  if needed.before - free.before >= clear_margin {
    "needed {seconds(needed.before)} to get there, and had {seconds(free.before)}"
  } else if needed.after > free.after {
    "needed {seconds(needed.after)} to get back, and had {seconds(free.after)}"
  } else {
    "needed {seconds(needed.before)} to get there and {seconds(needed.after)} to get back, and "
      + "had {seconds(free.before)} and {seconds(free.after)}"
  }
}

pub fn rebuttal(mystery: Mystery, accused: Suspect) -> Text {
  page.paragraph(
    "The troupe, who can all count, put their heads together and run the passage again. It can't "
      + "be done: {accused.person.full_name()} {alibi(mystery, accused)}. You apologize, and "
      + "fetch a glass of tea."
  )
}

fn alibi_row(mystery: Mystery, suspect: Suspect) -> Text {
  remark = if suspect == mystery.culprit() {
    " One gong later, the drum would have made it impossible."
  } else if is_saved_by_tempo(suspect, mystery.rehearsal, mystery.accident.incident) {
    " One gong earlier, at the slower tempo, it could have been done."
  } else {
    ""
  }

  page.hanging("  {suspect.person.called.pad_end(8)}", "{alibi(mystery, suspect)}.{remark}")
}

pub fn solution(mystery: Mystery) -> Text {
  culprit = mystery.culprit()
  incident = mystery.accident.incident
  snack = incident.dish.snack
  innocents = mystery.rehearsal.suspects.filter(suspect => suspect != culprit)
  page.blocks([
    speech.says(culprit.person, confession(culprit.person)),
    "HOW IT HAPPENED",
    retelling.beat_by_beat(mystery),
    "HOW IT'S PROVED",
    page.paragraph(
      "It began with the {incident.bumped.prop.name}, and the {snack.trace} on that came from the "
        + "{snack.name}. As for when:"
    ),
    if mystery.night == :hard {
      reckoning.by_questions(mystery)
    } else {
      reckoning.by_stories(mystery)
    },
    page.rows((innocents + [culprit]).map(suspect => alibi_row(mystery, suspect))),
    page.paragraph(
      "{culprit.person.full_name()} is sentenced to wash forty plates, and everybody helps. The "
        + "rice is still warm, so they eat it. Ki Darmo is later seen at the lamp with a scrap of "
        + "leather, carving a small, round puppet with a lid."
    ),
  ])
}

pub fn caught(culprit: Person) -> Text {
  page.paragraph(
    "You name {culprit.full_name()}. There is a rest of exactly four beats, which the whole troupe "
      + "observes perfectly."
  )
}

pub fn owning_up(culprit: Person) -> Text {
  page.paragraph("{culprit.full_name()} can bear it no longer, and raises a hand.")
}

pub fn send_off(is_flawless: Bool) -> Str {
  if is_flawless {
    "SOLVED, with no hints and no mistakes. You didn't miss a note either."
  } else {
    "SOLVED. You came in a little late, but you were there for the gong."
  }
}
