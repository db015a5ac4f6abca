# Reviews

## 2027-01-06, at e6e0a20

Three bugs, all in reading what's typed. None was found in the mysteries, the figures, or the beat
that `compare` gives for an event.

### What was tried
- A separate solver that reads only the printed text, on 5,000 seeds up to the largest. It agreed
  with the culprit, the margins, the retelling's times, and `compare` at every event. On the same
  seeds' hard nights it agreed with three random timing answers, the beats that the hints list,
  when `compare` gives the beat, and the beat that the ending reaches.
- The 13 given cases, which match exactly, and about 65 odd questions, comparisons and accusations.
- Bad options, CR LF, a byte order mark, a 10 MB line (under 5 s), closed input, a full disk,
  Ctrl-D on a terminal, and the game piped into itself.

### Bugs, worst first
1. **A gong that tells the time is taken for Karto, and spends a timing question.**
   - Input, with `--seed 3 --hard`: `ask sri`, then `When did the ladder fall? After which gong?`
   - Right answer: a free refusal, as `When did the ladder fall? After the second gong?` gets.
     NOTES.md says that an instrument that tells the time names nobody, and that a timing question
     is refused unless it names one player.
   - What it did: Karto answered, and it said "Two questions left." The same comes of `When did the
     ladder fall, counting from the gong?`, which is the opening's own phrase, and of `When did the
     crash come, relative to the big gong?` and `When did the crash come, on gong 3?`
   - It also refuses good lines. `Sri, when did the ladder fall? After which gong?` should get Sri's
     answer, and gets "Name one suspect and one event". `accuse ratna of bumping the ladder on the
     gong` should win, and gets "Name just one player".
2. **`compare` still takes some counts for the number of a beat.**
   - Input, with `--seed 3`: `compare 2 beats past the crash`, `compare 7 beats from the gong`,
     `compare crash + 2` or `compare gong 3`. The `tempo` table itself calls beat 48 "gong 3".
   - Right answer: "Give one beat from 1 to 80", as for `compare 2 beats after the crash` and
     `compare at the third gong`. NOTES.md says that a count is refused.
   - What it did: it showed the tables for beats 2, 7, 2 and 3, and where a gong was named, only
     Karto's row. With all the stories heard, `compare two beats past the crash` shows beat 55, the
     crash's own.
3. **An accusation skips words in another script, and can lose the game.** Few will meet this.
   - Input, with `--seed 3 --hard`: `accuse не sri` ("not Sri") or `accuse sri или Джоко` ("or
     Joko").
   - Right answer: a free refusal, as `accuse not sri` gets. NOTES.md refuses an accusation with a
     word before the charge that the game doesn't know.
   - What it did: it accused Sri, and the game was lost.

### Gaps for the owner to decide
These follow README.md or NOTES.md, but could hurt a player. All are on seed 3 unless it's said.
- **The open question in NOTES.md.** On a hard night, `compare crash` is refused after all eight
  stories, though the ticket's list of refusals would allow it. Keeping rule 10 looks right. But
  once three poor questions are spent (ask Karto about the ladder, the stool and the parasol), it
  still says "Your notes don't give that beat yet. Try: hint", and they never will.
- **"When" spends a question on something that wasn't asked.** `Sri, were you scared when the ladder
  fell?` uses one, and so does `When did the pot land, Sri?`, which is answered about the throw.
- **A loose accusation ends a hard night, with no chance to confirm it.** On seed 18, where Dimas of
  "the rack of small gongs" did it, `accuse the small kettle gongs` accuses Sri and loses. `accuse
  sri on second thought no` accuses her too, since "on" starts a charge.
- **Some snacks are read as the rice pot.** `look rice balls`, the game's own words for klepon,
  describes the pot, and `pace rice balls ladder` leaves the snack out. `compare rice crackers`
  compares at the pot's throw.
- **An event that isn't known is silently ignored.** `compare the bump` and `compare sandals` show
  the plain cycle, though the game itself speaks of "the bump".
