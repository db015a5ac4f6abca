# Nobody Missed a Note

This is a backstage mystery that you play by typing in a terminal. It's set at the rehearsal of a
shadow play, whose music comes from a gamelan, a Javanese orchestra of gongs, drums and melody
instruments. One of the players sneaked off for a snack, set the furniture tumbling, launched a rice
pot, and sat down again in time for their next note. You have to find out who.

The witnesses are truthful, but they tell time only by the music. The drummer kept speeding up, so
the same rest was shorter each time that it came round. Each seed, or game number, deals a new
evening, with other players, parts, seats, snacks, accidents and testimony. The troupe and its
sixteen-beat arrangement are invented, but the instruments are real.

## Playing

    stet build
    tmp/main             # a random mystery
    tmp/main --seed 3    # the same one every time
    tmp/main --hard      # a hard night, when nobody was counting

The game and this page use a few words in their own way.
- **The errand** is the culprit's walk from their seat to a snack, and back past the furniture.
- **The bump** is the moment on the way back when they knocked over the first piece of furniture.
- **A part** is the notes that one player repeats in each cycle of sixteen beats. The big gong ends
  each cycle, and the piece has five of them.
- **An event** is the fall of a piece of furniture, the crash of the rice pot, the landing of a
  sandal or the call of a gecko. "The pot" means its throw, which is the last of the falls.
- **A story** is what one of the eight witnesses tells you about one event.

Work out what was bumped, on which beat, and which snack was taken. Then find the one player who had
the time that the errand needs, both before the bump and after it.

| Type | To |
|-|-|
| `ask sri`, or `Sri, what did you hear?` | hear a witness's story |
| `ask sri about the ladder` | ask about a thing, her part, the tempo or a player |
| `look snacks`, `look stool`, `map`, `tempo` | examine and measure |
| `pace satay stool`, `pace sri satay stool` | time an errand, for everybody or leg by leg |
| `compare`, `compare 37` | lay the parts side by side, for a cycle or around a beat |
| `compare crash`, `compare sri joko ladder` | do that at an event, once you've heard every story |
| `accuse sri` | name the culprit. One mistake is forgiven, except on a hard night |
| `who`, `notes` | see the cast list, or what you've heard |
| `hint`, `help` | get a nudge, or the list of commands |
| `give up`, `quit` | end the game, with or without the solution |

### An example
This command plays seed 3 to the end, and so spoils it.

    printf '%s\n' 'ask ratna' 'look snacks' 'ask sri' 'ask endang' 'ask dimas about his part' \
      'pace klepon ladder' 'compare 41' 'accuse ratna' | tmp/main --seed 3

After the opening, the first answer is:

    Mbak Ratna reports it like the end of a night shift.
    "There was a long bamboo rattle, rather like a bad angklung. The ladder came
    down six beats before the parasol sprang open. Nothing fell on it. Somebody
    bumped it, on the way back from the snacks: it has a fresh smear of palm
    sugar."

A look at the snacks shows that the palm sugar came from the klepon. Sri puts the parasol one beat
before the gecko, and Endang puts the gecko two beats after a note of Dimas's, which by his part is
beat 46. So the ladder was bumped on beat 46 + 2 - 1 - 6, which is 41. `pace` shows how long each
player needed, and `compare` shows that only Ratna had that long.

## Hard nights
With `--hard` you get the seed's usual evening, but the stories only time one event from another. To
tie them to the music you have three timing questions, and then you have one accusation. Here is a
timing question with `--seed 3 --hard`:

    > ask sri when the ladder fell
    Bu Sri: "The ladder came down after my first note following the second big
    gong, and before my next note."
    Two questions left.

Name one suspect and one event. Any suspect can place any event among their own notes, so hear the
stories and `compare` the parts before you choose. Three good questions always settle the beat, and
poor ones may leave you guessing. A repeat is free, and so is a question that gets no timing answer.
`compare crash` is free too, but it needs all eight stories and answers that leave just one beat.

**"When" is read as a keyword.** Any question with that word is a timing question, so "Sri, were you
scared when the ladder fell?" uses one up. A question without it never is, so "what time did the
ladder fall, Sri?" only gets her story, or the name of the witness. "When did the pot land, Sri?" is
answered about the throw: for the landing, ask about the crash.

If your questions run out with several beats left, the last hint has you `compare` at each of them.
Try them all, since a wrong beat can single out an innocent player.

## How your words are read
The game goes by a few simple rules, and doesn't understand sentences. A refused line costs nothing.

**Asking.** Name one player, and a topic if you want more than their story.
- "Next, the gong player: what did you hear?" goes to whoever spoke last, since it's read as if it
  spoke of the next gong.
- A question about two things is answered about the first, unless it's a timing question.

**Accusing.** Name one player, by name or by the cast list's words for their instrument. You may go
on to a charge, which begins at "of", "for", "who", "because", "with", "at" or "on", or at a thing
such as the satay. Before it, an unknown word in any alphabet is refused, and so is one that
describes only another player's instrument, as in `accuse the small kettle gongs`. Punctuation and
emoji are ignored.
- **The charge isn't weighed,** except that a second player in it is refused. So `accuse sri on
  second thought no` accuses Sri, and `accuse the gong player who delivers parcels` accuses Karto.
- `accuse ratna of bumping the ladder on the gong` is refused, since the gong is taken for Karto.

**Timing questions.** One that has the word "accuse", "compare" or "pace" is only told to put the
command first. An instrument names its player only if "player" comes next, or the line opens by
addressing it, as in `ask the gong when the crash came` or "Gong, when did the crash come?"
- So "When did the crash come, gong?" and "Now ask the gong when the crash came" name nobody.
- A player's own name counts anywhere, so "When did Sri hear the crash?" is put to her.
- Only those three words are looked for, so "Now I blame Sri for when the ladder fell" uses a
  question.

**Comparing.** Give a beat's own number, or an event. A count is refused: a plus or minus sign
before a number, a number straight after "gong", or a word such as "beats", "strokes", "past",
"from", "after" or "third".
- That refuses some good lines too, such as `compare sri - 37`. For Karto at beat 3, type `compare
  gong at 3`.
- Any other number in figures is taken for the beat, so `compare crash plus 2` shows beat 2.
- `compare the bump` shows the plain cycle. Name the furniture that was bumped instead.

**Rice.** "Rice ball" and "rice balls" are the klepon, "rice crackers" the krupuk, and "sticky rice"
the lemper. Any other "rice" is the pot, even in "rice cracker" or "rice cakes".

## The ending
The solution retells the accident beat by beat, and then shows how it's proved. Within one beat, the
retelling can print GONG before Karto sits down. It leaves out a gecko that called before the
culprit left.

## What's proved
`stet prove` proves these rules. They're about the mystery, your notes and the outcome as the game
holds them, and not about the words that you type or see. "What's only tested" says where they stop.

These hold for every seed, on either kind of night:
- Dealing finishes without a crash, and gives a mystery. If 20,000 evenings in a row fail the checks
  below, it gives a spare one that passed them when the program was built.
- Every witness's statement is true: its event came at the time that it gives, and was bumped or
  knocked over as it says. Each of the eight events has its own witness, who was in the hall.
- On an ordinary night, a solver that sees only the hall and the statements arrives at the true
  snack, furniture and beat. The trail to that beat goes through two witnesses or more.
- The suspects are the gong, kenong and kempul players, and three different melody players.
- In the timetable behind the retelling, the culprit is away for none of their notes, and stays at
  the dish long enough to take the snack.

These hold on a hard night:
- No statement is tied to the music. Each is timed from the event that caused it, the sandal from
  the crash, and the gecko from the first fall.
- Your notes never hold more than three timing answers, and each is true, whoever gave it. Only a
  timing question adds one, and none is struck out.
- The hints search for the bump's beat by the hall, the stories and your answers alone. The search
  keeps just the beats that fit those, with every event inside the piece. The true one is always
  among them.
- If a question that the search tries is sure to lead to the beat before your questions run out, it
  picks such a one.
- The ending uses three answers at most, all true, and finishes on the true beat.

These hold for `compare`:
- If you name one of tonight's events, and nobody but suspects, it gives the event's beat once all
  eight stories are in your notes, and not before. On a hard night, your timing answers must also
  leave just one beat.
- That beat is the one on which the event came, and the tables are those that its number gives.
- Comparing changes nothing in the game, so it uses up no question, accusation or hint, and leaves
  the notes as they were.

These hold for time and distance:
- The rule that picks the culprit gives a player time exactly when none of their notes falls at the
  bump, or while they'd be away from their seat. A part repeats from gong to gong, except that
  everybody plays on beats 0 and 80.
- A later beat always sounds later, and the same run of beats is shorter one cycle on.
- A walk is as long as the walk back, and a detour never shortens it.

These hold in every game:
- Accusing the one suspect who had time wins, and nothing else does.
- On an ordinary night, the first innocent suspect that you accuse is cleared for good, and accusing
  a second loses the game. On a hard night, accusing the first loses it.
- Only accusing one of tonight's suspects, giving up or quitting can use up an accusation or end the
  game. Only `hint` counts as a hint.
- The mystery never changes during a game.
- A line that can't be read as a command or a question changes nothing. An accusation leaves your
  notes as they were, and so does a timing question, unless it's put to a suspect about just one
  event that happened tonight.

## What's checked every time a mystery is dealt
An evening that fails is thrown away. It's proved that every mystery, the spare included, meets
these rules, so a check that's loosened or skipped fails the proof.
- The culprit could have done it without missing a note, and nobody else could.
- Nobody makes or misses the errand by less than 0.3 s, and at most one suspect plays on the bump.
- The culprit couldn't have done it one cycle later, and an innocent player could have one earlier.
- No two suspects play the same part.
- On a hard night, three well-chosen questions are sure to leave one beat, whatever their answers
  are. This check uses the hints' search, and is proved to be exact for the questions that it tries.

## What's only tested
`stet test --scripts` runs the tests. Every proved rule relies on three jobs that are only tested:
reading what you type, printing the right words and figures, and putting each story and timing
answer that you hear into your notes.

These come just past the ends of the proofs:
- The culprit walks at their own speed in the retelling, and a walk's paces are those on the map.
- Repeating a timing question is free.
- The hints' search tries every suspect and event, and the hint gives you its pick.
- A hard night's ending asks what the hints would, and the beats that it lists follow from the
  answers.
- `compare` refuses somebody who isn't a suspect, two events, and furniture that didn't fall.

A test detective checks that the printed words and figures are true. It reads only what's printed,
and does its own arithmetic. It plays random seeds, and also a fixed run where a number is given.
- It finds the one culprit (300 seeds), and gets the true beats and causes from the stories.
- It checks the retelling row by row, the alibis and their remarks on the tempo, the hints, and whom
  each ending blames (200 seeds).
- It asks every witness about each event, piece of furniture and colleague, and looks at everything
  on the map (40 seeds).
- It checks `tempo`, `compare` at every beat and `pace` for every errand against the map and the
  players' parts (20 seeds).
- It checks that `compare` prints each event's true beat in its first line, on an ordinary night and
  after each of three random timing questions.
- On hard nights it puts every timing question to every suspect (100 seeds), and follows the hints
  to the beat and checks the ending (300 seeds). After random questions, it checks the beats that
  the hints list, and that the last hint favors none of them.

Other tests check the following:
- Seeds don't fall back on the spare. Each of the 60 choices of six suspects and a culprit is dealt
  within a fifth of the limit. In a run by hand of the first 100,000 seeds, the most evenings that
  one needed was 2,517.
- A seed always gives the same mystery, and each suspect is as likely as the others to be guilty.
- A hard night keeps the seed's usual evening and witnesses (400 seeds). In a run by hand of the
  first million seeds, none needed another evening. The check that three questions will do is
  compared with a slow model on nights with only two suspects, some of which fail it.
- On a hard night, nothing but a timing answer gives the time away. The stories, looks, notes and
  hints read the same if the whole accident is moved to another beat.
- The game understands its own words for players, snacks and times. Accusations are tried with
  unknown words in many alphabets, and with each word for each instrument. An unusual line can still
  be misread, and that can cost a timing question or an accusation, as "How your words are read"
  shows.
- No line crashes the game, and the prompt and the exit code are right.

A few games are compared word for word with transcripts. Nothing checks the jokes and descriptions
that aren't in those.
