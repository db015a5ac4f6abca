// What the troupe says when it's questioned. Every line here has to be true even of the culprit,
// so nobody says that they stayed in their seat.
import ./music { Beat, Part, seconds }
import ./narrowing { Window }
import ./page
import ./placing { Placing }
import ./rehearsal { Suspect }
import ./scenery
import ./testimony { Cause, Landmark, Offset, Statement }
import ./troupe { Person }

table manner(person: Person) -> Str {
  :karto  => "lets the question ring until it has quite died away."
  :sri    => "answers as if counting out your change."
  :joko   => "taps it through on his knee first, to be sure."
  :ratna  => "reports it like the end of a night shift."
  :harjo  => "looks about for a blackboard, and manages without."
  :endang => "assures you that this won't take long, and won't hurt."
  :dimas  => "puts his hand up, and then remembers that he needn't."
  :wulan  => "measures it out between finger and thumb."
  :tari   => "plays the whole passage on the drumhead with one finger."
  :darmo  => "answers in the voice that he keeps for wronged kings."
}

table protest(person: Person) -> Str {
  :karto  => "Every gong was where it should be. A man can't say more than that."
  :sri    => "Count my notes. You'll find that they're all there."
  :joko   => "Every note delivered, and on time. I can get you signatures."
  :ratna  => "I didn't miss a note. Do sit down, you look feverish."
  :harjo  => "I didn't miss a note. The rest I leave as an exercise."
  :endang => "I didn't miss a note. And I always advise against snacks."
  :dimas  => "I didn't miss a note! Did you hear? Not even the hard bit!"
  :wulan  => "I didn't drop a note, or a stitch."
  :tari   => "If I stop, everybody stops. Did everybody stop?"
  :darmo  => "With what? I was fighting a war with both hands and one foot."
}

table praise(person: Person) -> Str {
  :karto  => "He lays the gong down so gently that it feels like getting home."
  :sri    => "She holds up the middle of every phrase, like a roof beam."
  :joko   => "He always knows which gong the tune is about to want."
  :ratna  => "Her flute floats over us all, and never lands in the wrong place."
  :harjo  => "His bow shows us where the melody is going before it goes."
  :endang => "Such hands. Like rain on a good roof."
  :dimas  => "The best ear we've had in years. Don't tell him yet."
  :wulan  => "She can embroider a phrase so finely that you'd wear it."
  :tari   => "She can hurry the whole band with one fingertip, and nobody feels pushed."
  :darmo  => "Sixty voices, and he has never once mixed two of them up."
}

table gait(person: Person) -> Str {
  :karto          => "with great dignity"
  :sri            => "as if the shop bell had rung"
  :joko           => "leaning into the corners"
  :ratna          => "without waking anybody"
  :harjo          => "at perfect right angles"
  :endang         => "with small, exact steps"
  :dimas          => "mostly knees"
  :wulan          => "as if there were pins on the floor"
  :tari or :darmo => "in the usual way"
}

const counts: List<Text> = [
  "no", "one", "two", "three", "four", "five", "six", "seven", "eight", "nine", "ten", "eleven",
  "twelve",
]

const ordinals: List<Text> = ["first", "second", "third", "fourth", "fifth", "sixth", "seventh"]

pub fn ordinal(number: Int) -> Text { ordinals[number - 1] }

fn counted(count: Int, noun: Str) -> Text {
  number: Text = counts.get(count) else "{count}"
  if count == 1 { "one {noun}" } else { "{number} {noun}s" }
}

pub fn beats(count: Int) -> Text { counted(count, "beat") }

// As in "beats 41, 42 and 43".
pub fn beats_in(window: Window) -> Text {
  numbers = List.filled_by(window.size(), at => "{window.first + at}")
  "{if numbers.size == 1 { "beat" } else { "beats" }} {page.listed(numbers)}"
}

pub fn questions_left(count: Int) -> Text { page.capitalized("{counted(count, "question")} left.") }

fn gong_name(number: Int) -> Text {
  if number == 0 { "the opening" } else { "the {ordinal(number)} big gong" }
}

pub fn landmark_name(landmark: Landmark) -> Text {
  match landmark {
    :gong(number) => gong_name(number)
    :note(player, gongs, nth) =>
      "the {player.instrument}'s {ordinal(nth)} note following {gong_name(gongs)}"
    :event(event) => scenery.clause(event)
  }
}

pub fn relation(offset: Offset) -> Text {
  match offset.sign() {
    1 => "{beats(offset)} after"
    -1 => "{beats(-offset)} before"
    else => "on the same beat as"
  }
}

// As in "The sandal landed two beats after the crash came." An event that's its own landmark has no
// time.
pub fn timing(statement: Statement) -> Text {
  event = page.capitalized(scenery.clause(statement.event))
  if statement.landmark == :event(statement.event) { return "{event}." }

  "{event} {relation(statement.offset)} {landmark_name(statement.landmark)}."
}

// A note on a gong's beat is called by that gong.
fn own_note(part: Part, beat: Beat) -> Text {
  gongs = beat / music.cycle_beats
  if beat % music.cycle_beats == 0 { return gong_name(gongs) }

  at = part.notes_after(gongs).find(beat) else panic("a rest begins on a note")
  "my {ordinal(at + 1)} note following {gong_name(gongs)}"
}

// As in "The stool went over right on my first note following the second big gong."
pub fn placed(said: Placing) -> Text {
  event = page.capitalized(scenery.clause(said.event))
  note = own_note(said.player.part, said.rest.from)
  if said.rest.from == said.rest.to { return "{event} right on {note}." }
  "{event} after {note}, and before my next note."
}

fn blame(cause: Cause) -> Text {
  match cause {
    :bumped(snack) =>
      " Nothing fell on it. Somebody bumped it, on the way back from the snacks: it has a fresh "
        + "smear of {snack.trace}."
    :knocked(by) => " It was the {by.name} that knocked it."
    :unstated => ""
  }
}

pub fn facts(statement: Statement) -> Text { timing(statement) + blame(statement.cause) }

pub fn says(speaker: Person, words: Str) -> Text {
  page.paragraph("{speaker.full_name()}: \"{words}\"")
}

pub fn story(statement: Statement) -> Text {
  witness = statement.witness
  page.rows([
    page.paragraph("{witness.full_name()} {manner(witness)}"),
    page.paragraph("\"{scenery.sound(statement.event)} {facts(statement)}\""),
  ])
}

pub fn part(suspect: Suspect) -> Text {
  person = suspect.person
  notes = suspect.part.notes_after(0).map(beat => "{beat}")
  noun = if notes.size == 1 { "beat" } else { "beats" }
  page.rows([
    says(person, "In each cycle of sixteen, I play on {noun} {page.listed(notes)}."),
    page.paragraph(
      "You time {person.called} on tiptoe, {gait(person)}: {seconds(person.stride)} a pace."
    ),
  ])
}

pub fn on_guilt(speaker: Person) -> Text { says(speaker, protest(speaker)) }

pub fn on_colleague(speaker: Person, other: Person) -> Text {
  says(speaker, "{other.full_name()}? {praise(other)} And not a note missed tonight.")
}

pub fn referral(speaker: Person, witness: Person) -> Text {
  says(speaker, "{witness.full_name()} is the one to ask about that.")
}

pub fn unmoved(speaker: Person) -> Text {
  says(speaker, "That, at least, stayed where it was put.")
}

pub fn lost_count(speaker: Person) -> Text {
  says(speaker, "I was busy on every beat, and they've all run together.")
}

pub fn shrug(speaker: Person) -> Text {
  says(speaker, "Ask me what I heard, or about my part, the tempo, the snacks or the furniture.")
}
