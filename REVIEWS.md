# Reviews

## 2027-01-06, at e6e0a20

Three bugs, all in reading what's typed. None was found in the mysteries, the figures, or the beat
that `compare` gives for an event.

### What was tried
- A separate solver that reads only the printed text, on 5,000 seeds up to the largest. It agreed
  with the culprit, the margins, the retelling's times, and `compare` at every event. On the same
  seeds' hard nights it agreed with three random timing answers, the beats that the hints list,
  when `compare` gives the beat, and the beat that the ending reaches.
- The 13 given cases, which match exactly, and about 65 odd questions, comparisons and accusations.
- Bad options, CR LF, a byte order mark, a 10 MB line (under 5 s), closed input, a full disk,
  Ctrl-D on a terminal, and the game piped into itself.

### Bugs, worst first
1. **A gong that tells the time is taken for Karto, and spends a timing question.**
   - Input, with `--seed 3 --hard`: `ask sri`, then `When did the ladder fall? After which gong?`
   - Right answer: a free refusal, as `When did the ladder fall? After the second gong?` gets.
     NOTES.md says that an instrument that tells the time names nobody, and that a timing question
     is refused unless it names one player.
   - What it did: Karto answered, and it said "Two questions left." The same comes of `When did the
     ladder fall, counting from the gong?`, which is the opening's own phrase, and of `When did the
     crash come, relative to the big gong?` and `When did the crash come, on gong 3?`
   - It also refuses good lines. `Sri, when did the ladder fall? After which gong?` should get Sri's
     answer, and gets "Name one suspect and one event". `accuse ratna of bumping the ladder on the
     gong` should win, and gets "Name just one player".
2. **`compare` still takes some counts for the number of a beat.**
   - Input, with `--seed 3`: `compare 2 beats past the crash`, `compare 7 beats from the gong`,
     `compare crash + 2` or `compare gong 3`. The `tempo` table itself calls beat 48 "gong 3".
   - Right answer: "Give one beat from 1 to 80", as for `compare 2 beats after the crash` and
     `compare at the third gong`. NOTES.md says that a count is refused.
   - What it did: it showed the tables for beats 2, 7, 2 and 3, and where a gong was named, only
     Karto's row. With all the stories heard, `compare two beats past the crash` shows beat 55, the
     crash's own.
3. **An accusation skips words in another script, and can lose the game.** Few will meet this.
   - Input, with `--seed 3 --hard`: `accuse не sri` ("not Sri") or `accuse sri или Джоко` ("or
     Joko").
   - Right answer: a free refusal, as `accuse not sri` gets. NOTES.md refuses an accusation with a
     word before the charge that the game doesn't know.
   - What it did: it accused Sri, and the game was lost.

### Gaps for the owner to decide
These follow README.md or NOTES.md, but could hurt a player. All are on seed 3 unless it's said.
- **The open question in NOTES.md.** On a hard night, `compare crash` is refused after all eight
  stories, though the ticket's list of refusals would allow it. Keeping rule 10 looks right. But
  once three poor questions are spent (ask Karto about the ladder, the stool and the parasol), it
  still says "Your notes don't give that beat yet. Try: hint", and they never will.
- **"When" spends a question on something that wasn't asked.** `Sri, were you scared when the ladder
  fell?` uses one, and so does `When did the pot land, Sri?`, which is answered about the throw.
- **A loose accusation ends a hard night, with no chance to confirm it.** On seed 18, where Dimas of
  "the rack of small gongs" did it, `accuse the small kettle gongs` accuses Sri and loses. `accuse
  sri on second thought no` accuses her too, since "on" starts a charge.
- **Some snacks are read as the rice pot.** `look rice balls`, the game's own words for klepon,
  describes the pot, and `pace rice balls ladder` leaves the snack out. `compare rice crackers`
  compares at the pot's throw.
- **An event that isn't known is silently ignored.** `compare the bump` and `compare sandals` show
  the plain cycle, though the game itself speaks of "the bump".

## 2027-01-06, a second look, at 8c7c568

Two more bugs, both in reading what's typed. The code is the same as above, so those three still
stand, and aren't repeated. None was found in the mysteries or the figures.

### What was tried
- On seeds 1 to 20,000: the order of the retelling's sentences, the map against the walk and the
  chain of furniture, and the table of longest rests against the parts and the tempo.
- On those seeds' hard nights, three random timing questions with a hint after each, and who had
  time on the first beat that the last hint lists. No game took more than 0.1 s.
- About 90 typed lines, mostly `look`, `pace`, an ordinary night's questions, and commands that
  don't open their line. Also 1,000 games of about 300 random lines in the game's own words, none
  of which crashed.
- Playing a line at a time through pipes and on a terminal, with an arrow key, backspaces, a line
  sent in two pieces, input that doesn't block, and no last newline. Each reply came at once.

### Bugs, worst first
1. **An accusation or a comparison spends a timing question if a word comes before the command.**
   - Input, with `--seed 3 --hard`: `Ratna, I accuse you of being away when the ladder fell`,
     `Now I accuse Ratna of being away when the ladder fell`, or `Now compare Sri when the ladder
     fell`.
   - Right answer: the command, or else a free refusal. None of these is a question. NOTES.md says
     that a command with "when" in it stays a command, that comparing never uses up a question
     (rule 12), and that a line that isn't understood costs nothing (rule 7). `I accuse you, Ratna,
     of being away when the ladder fell` wins, and `compare sri when the ladder fell` is free.
   - What it did: nobody was accused and nothing was compared. The player who was named said when
     the ladder came down, and then "Two questions left."
2. **A question to the gong player goes to somebody else after "Next".** This one costs nothing.
   - Input, with `--seed 3`: `ask sri`, then `Next, the gong player: what did you hear?`
   - Right answer: Karto's story, as `Next, the flute player: what did you hear?` gets Ratna's.
     NOTES.md says that "the gong" is Karto's, and here it doesn't tell the time.
   - What it did: Sri told her story again. It's the reverse of the first review's bug 1, so try
     both after mending either.

### Gaps for the owner to decide
- **A hard night's last hint can lead to an innocent player.** With `--seed 21 --hard`, hear all
  eight stories, then `ask sri when parasol`, `ask ratna when parasol`, `ask wulan when pot`, and
  `hint` three times. It lists beats 18 to 23, says "On the true beat, only one player HAD what the
  errand NEEDS", and suggests `compare 18`. There only Wulan had time, and accusing her loses. The
  hint is true and says "Try each", but doesn't warn that a wrong beat can pass its test too. Random
  questions left several beats in 9,580 games, and in 1,566 the suggested one singled out an
  innocent player.
- **A description after "who" is ignored, even if it's of somebody else.** With `--seed 1 --hard`,
  where Joko of the hanging gongs "delivers parcels by day" and did it, `accuse the gong player who
  delivers parcels` accuses Karto and loses.
- **A question about two things is answered about the first, without saying which.** On seed 3,
  `Ratna, did the mat or the ladder fall first?` gets "That, at least, stayed where it was put."
  That's true of the mat, but she's the witness who heard the ladder fall.
- **The retelling can sound the gong before its player is back.** `give up` on seed 10 has "GONG,
  the third. Karto sits down, the picture of concentration. Karto comes in on the gong". The times
  are right, but it reads as a missed note. It happens on 917 of the 20,000 seeds.
- **The retelling leaves out a gecko that called before the culprit left.** That's 97 of the seeds.
  On 59, such as 473, the proof below it then counts from that gecko.
- **The map can make the story hard to believe.** On seed 14, Wulan's "way back" from a snack three
  paces from her seat is 25 paces, by way of the far corner. On seed 18, the ladder knocks over a
  stool 11 paces away, past all three snacks. The walks' figures are still right.
