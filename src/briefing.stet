// What the game says in its own voice.
import ./music
import ./night { Night }
import ./page
import ./rehearsal { Rehearsal }
import ./troupe { Person }

table introduction(person: Person) -> Str {
  :karto  => "the big gong. Sixty years, and never early or late."
  :sri    => "the tall kettle gongs. Runs the corner shop, briskly."
  :joko   => "the hanging gongs. Delivers parcels by day."
  :ratna  => "the bamboo flute. A night nurse, soft of step."
  :harjo  => "the two-string fiddle. A retired geometry teacher."
  :endang => "the xylophone. The neighborhood's dentist."
  :dimas  => "the rack of small gongs. Sixteen, and still growing."
  :wulan  => "the zither. A tailor, exact to the stitch."
  :tari   => "sets the tempo, and plays on every beat."
  :darmo  => "the dalang. Had his hands full of hero and ogre."
}

fn cast_row(person: Person) -> Text {
  "  {person.full_name().pad_end(12)}{person.instrument.pad_end(9)}{introduction(person)}"
}

pub fn cast(hall: Rehearsal) -> Text {
  suspects = hall.suspects.map(suspect => cast_row(suspect.person))
  witnesses = [troupe.drummer, troupe.puppeteer].map(person => cast_row(person))
  page.rows(["The suspects:"] + suspects + ["Above suspicion:"] + witnesses)
}

fn counting(night: Night) -> Text {
  var texts: List<Text> = [
    "The battle music is {music.last_beat} beats long. The big gong falls on beats 16, 32, 48, 64 "
      + "and 80, and each player repeats the same part from gong to gong. But the drummer kept "
      + "speeding up, so the same rest was shorter every time it came round. Everybody also "
      + "plays on beats 0 and 80, to open and close the piece. Beat 0 isn't counted as a gong.",
  ]
  if night == :hard {
    texts.push(
      "Tonight nobody was counting from the gong, but each suspect remembers where every noise fell "
        + "among their own notes. There's time for three questions about that, such as: ask sri "
        + "when the crash came. You may accuse only once."
    )
  }

  page.paragraphs(texts)
}

pub fn opening(seed: u64, night: Night, hall: Rehearsal) -> Text {
  page.blocks([
    "NOBODY MISSED A NOTE\nRehearsal no. {seed}{if night == :hard { ", a hard night" } else { "" }}",
    page.paragraphs([
      "Thursday night in the neighborhood hall. The Sekar Wangi troupe has never played the great "
        + "battle better. On the screen, Gatotkaca rises through the clouds to strike the ogre "
        + "king, and is overtaken by the enormous silhouette of a flying rice pot.",
      "The band, being very good, finishes the piece.",
      "\"Somebody,\" says Ki Darmo, laying down his hero, \"crept off in the dark for a snack, "
        + "bumped the furniture on the way back, and sat down again. And I was listening: nobody "
        + "missed a note. I am furious, and extremely proud. Find out who had the time.\"",
    ]),
    cast(hall),
    counting(night),
    "Try: ask sri. Or type help.",
  ])
}

fn commands(night: Night) -> Text {
  mistakes = if night == :hard { "a mistake ends the game" } else { "one mistake is forgiven" }
  """
    Find what fell first, on which beat, and which snack was taken. Only one
    player could have got there and back between two of their own notes.
    Everybody tells the truth.

      ask sri                 hear what she noticed
      ask sri about ladder    or about her part, the tempo, a snack, a player...
      look stool              examine furniture or snacks
      map                     see the hall, in paces
      tempo                   time the drummer's beats with your watch
      pace satay stool        time that errand for everybody
      pace sri satay stool    walk it with one player, leg by leg
      compare                 lay the parts side by side
      compare 37              see how long each was free before and after beat 37
      compare crash           the same at an event, once your notes give its beat
      accuse sri              name the culprit ({mistakes})
      who, notes, hint, help, give up, quit

    Whole questions work too, as in: Joko, what did you hear?
    """
}

const timing_rules: Str =
  "Any question with the word \"when\" is a timing question. It has to name one suspect and one "
    + "event: a piece of furniture, the crash, the sandal, the gecko, or the pot, which means its "
    + "throw. Only a new answer about the time uses up one of your three. Asking the same player "
    + "about the same event again is free, and so are the stories, so hear those first."

pub fn help(night: Night) -> Text {
  var parts: List<Text> = [commands(night), counting(night)]
  if night == :hard { parts.push(page.paragraph(timing_rules)) }
  page.blocks(parts)
}
