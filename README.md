# Nobody Missed a Note

A backstage mystery for the terminal. At a shadow play rehearsal, one of the gamelan players sneaked
off for a snack, set the furniture tumbling, launched a rice pot, and sat down again in time for
their next note. The witnesses tell time only by the music, and the drummer kept speeding up. Each
seed is a new evening, with other players, parts, seats, snacks, accidents and testimony.

## Playing

    stet build
    tmp/main             # a random mystery
    tmp/main --seed 3    # the same one every time
    tmp/main --hard      # a hard night, when nobody was counting

Work out what fell first, on which beat, and which snack was taken. Then find the one player who
had the time that the errand needs, both before the bump and after it.

| Type | To |
|-|-|
| `ask sri`, or `Sri, what did you hear?` | hear a witness |
| `ask sri about the ladder` | ask about a thing, her part, the tempo or a player |
| `look snacks`, `look stool`, `map`, `tempo` | examine and measure |
| `pace satay stool`, `pace sri satay stool` | time an errand, for everybody or leg by leg |
| `compare`, `compare 37` | lay the parts side by side, for a cycle or around a beat |
| `compare crash`, `compare sri joko ladder` | the same around an event, once your notes give its beat |
| `accuse sri` | name the culprit. One mistake is forgiven, except on a hard night |
| `who`, `notes`, `hint`, `help`, `give up`, `quit` | |

An event is a piece of furniture, the crash, the sandal, the gecko, or the pot, which means its
throw. On an ordinary night, your notes give its beat once you've heard all eight stories.

Here's a short way through seed 3, which spoils it:

    printf '%s\n' 'ask ratna' 'look snacks' 'pace klepon ladder' 'compare 41' 'accuse ratna' |
      tmp/main --seed 3

The troupe and its sixteen-beat arrangement are invented. The instruments are Javanese, and real.

## Hard nights
With `--hard` it's the seed's usual evening, but the stories only time one event from another. To
tie them to the music, you have three timing questions, and then one accusation.

    > ask sri when the ladder fell
    Bu Sri: "The ladder came down after my first note following the second big
    gong, and before my next note."
    Two questions left.

Name one suspect and one event. Any suspect can place any event among their own notes, so hear the
stories and `compare` the parts before you choose. Three good questions always settle the beat, and
poor ones may leave you guessing. A repeat is free, and so is a question that gets no timing answer.
`compare crash` is free too, but it needs all eight stories and answers that leave just one beat.

**"When" is read as a keyword.** Any question with that word is a timing question, so "Sri, were you
scared when the ladder fell?" uses one up. A question without it never is, so "what time did the
ladder fall, Sri?" only gets her story, or the name of the witness. "When did the pot land, Sri?" is
answered about the throw: for the landing, ask about the crash.

If your questions run out with several beats left, the last hint has you `compare` at each of them.
Try them all, since a wrong beat can single out an innocent player.

## How your words are read
The game goes by a few simple rules, and doesn't understand sentences. A refused line costs nothing.

**Accusing.** Name one player, by name or by the cast list's words for their instrument. You may go
on to a charge, which begins at "of", "for", "who", "because", "with", "at" or "on", or at a thing
such as the satay. Before it, an unknown word in any alphabet is refused, and so is one that
describes only another player's instrument, as in `accuse the small kettle gongs`. Punctuation and
emoji are ignored.
- **The charge isn't weighed,** except that a second player in it is refused. So `accuse sri on
  second thought no` accuses Sri, and `accuse the gong player who delivers parcels` accuses Karto.

**Timing questions.** One that has the word "accuse", "compare" or "pace" is only told to put the
command first. An instrument names its player only if "player" comes next, or the line opens by
addressing it, as in `ask the gong when the crash came` or "Gong, when did the crash come?"
- So "When did the crash come, gong?" and "Now ask the gong when the crash came" name nobody.
- A player's own name counts anywhere, so "When did Sri hear the crash?" is put to her.
- Only those three words are looked for, so "Now I blame Sri for when the ladder fell" uses a
  question.

**Comparing.** Give a beat's own number, or an event. A count is refused: a plus or minus sign
before a number, a number straight after "gong", or a word such as "beats", "strokes", "past",
"from", "after" or "third".
- That refuses some good lines too, such as `compare sri - 37`. For Karto at beat 3, type `compare
  gong at 3`.
- Any other number in figures is taken for the beat, so `compare crash plus 2` shows beat 2.

**Rice.** "Rice ball" and "rice balls" are the klepon, "rice crackers" the krupuk, and "sticky rice"
the lemper. Any other "rice" is the pot, even in "rice cracker" or "rice cakes".

## What's proved
The proofs are about the mystery, your notes and the outcome, as the game holds them. Three jobs are
only tested, for every rule below:
- reading what you type, such as which player, event or beat you mean
- printing the right words and figures
- putting each story and timing answer that you hear into your notes.

For every seed, on either kind of night:
- Dealing finishes without a crash, and gives a mystery. If 20,000 evenings in a row fail the checks
  below, it gives a spare one that passed them when the program was built.
- Every witness's statement is true: its event came at the time that it gives, and was bumped or
  knocked over as it says. Each of the eight events has its own witness, who was in the hall.
- On an ordinary night, a solver that sees only the hall and the statements arrives at the true
  snack, furniture and beat. The trail to that beat goes through two witnesses or more.
- The suspects are the gong, kenong and kempul players, and three different melody players.
- In the timetable behind the retelling, the culprit is away for none of their notes, and stays at
  the dish long enough to take the snack. That they walk at their own speed there is only tested.

Of a hard night:
- No statement is tied to the music. Each is timed from the event that caused it, the sandal from
  the crash, and the gecko from the first fall.
- Your notes never hold more than three timing answers, and each is true, whoever gave it. Only a
  timing question adds one, and none is struck out. That a repeat is free is only tested.
- The hints search for the bump's beat by the hall, the stories and your answers alone. The search
  keeps just the beats that fit those, with every event inside the piece. The true one is always
  among them.
- If a question that the search tries is sure to lead to the beat before your questions run out, it
  picks such a one. It's only tested that it tries every suspect and event, and that the hint gives
  you its pick.
- The ending uses three answers at most, all true, and finishes on the true beat. It's only tested
  that it asks what the hints would, and that the beats it lists follow from those answers.

Of `compare`:
- It gives an event's beat once all eight stories are in your notes, and not before. On a hard
  night, your timing answers must also leave just one beat. What it says if you name somebody who
  isn't a suspect, two events, or furniture that didn't fall is only tested.
- That beat is the one on which the event came, and the tables are those that its number gives.
- Comparing changes nothing in the game, so it uses up no question, accusation or hint, and leaves
  the notes as they were.

Of time and distance:
- The rule that picks the culprit gives a player time exactly when none of their notes falls at the
  bump, or while they'd be away from their seat. A part repeats from gong to gong, except that
  everybody plays on beats 0 and 80.
- A later beat always sounds later, and the same run of beats is shorter one cycle on.
- A walk is as long as the walk back, and a detour never shortens it. That its paces are those on
  the map is only tested.

Of a game:
- Accusing the one suspect who had time wins, and nothing else does.
- On an ordinary night, the first innocent suspect that you accuse is cleared for good, and accusing
  a second loses the game. On a hard night, accusing the first loses it.
- Only accusing one of tonight's suspects, giving up or quitting can use up an accusation or end the
  game. Only `hint` counts as a hint.
- The mystery never changes during a game.
- A line that can't be read as a command or a question changes nothing. An accusation leaves your
  notes as they were, and so does a timing question, unless it's put to a suspect about just one
  event that happened tonight.

## What's checked every time a mystery is dealt
An evening that fails is thrown away. It's proved that every mystery, the spare included, meets
these rules, so a check that's loosened or skipped fails the proof.
- The culprit could have done it without missing a note, and nobody else could.
- Nobody makes or misses the errand by less than 0.3 s, and at most one suspect plays on the bump.
- The culprit couldn't have done it one cycle later, and an innocent player could have one earlier.
- No two suspects play the same part.
- On a hard night, three well-chosen questions are sure to leave one beat, whatever their answers
  are. This check uses the hints' search, and is proved to be exact for the questions that it tries.

## What's only tested
- That seeds don't fall back on the spare. Each of the 60 pairs of a company and a culprit is dealt
  within a fifth of the limit. In a run by hand of the first 100,000 seeds, the most evenings that
  one needed was 2,517.
- That the printed words and figures are true. A test detective reads only what's printed, and does
  its own arithmetic. On random seeds, and on a fixed run of them, it:
  - finds the one culprit (300 seeds)
  - checks the retelling row by row, the alibis and their remarks on the tempo, the hints, and whom
    each ending blames (200 seeds)
  - asks every witness about each event, piece of furniture and colleague, and looks at
    everything on the map (40 seeds)
  - checks `tempo`, `compare` at every beat and `pace` for every errand against the map and the
    players' parts (20 seeds).
- That `compare` prints the event's true beat in its first line. On random seeds the test detective
  compares at every event, on an ordinary night and after each of three random timing questions.
- That a hard night keeps the seed's usual evening and witnesses (400 seeds). In a run by hand of
  the first million seeds, none needed another evening. The check is compared with a slow model on
  nights with only two suspects, some of which fail it.
- That a hard night's words are true. The test detective puts every timing question to every suspect
  (100 seeds), follows the hints to the beat and checks the ending (300 seeds), and checks the beats
  that the hints list after random questions, and that the last hint favors none of them.
- That nothing else gives the time away: the stories, looks, notes and hints read the same if the
  whole accident is moved to another beat.
- That the statements' words give the true beats and causes.
- That a seed always gives the same mystery, and that each suspect is as likely to be guilty.
- Reading what you type. The game's own words for players, snacks and times are typed back to it.
  Accusations are tried with unknown words in many alphabets, and with each word for each
  instrument. An unusual line can still be misread, and that can cost a timing question or an
  accusation, as "How your words are read" shows.
- That no line crashes the game, the prompt and the exit code.

Most of the jokes and descriptions are checked by nothing.
