# Notes

## Open questions about the spec
None.

## Rules that must always hold
1. Exactly one player had time to do it, whatever the seed. Having time means that none of your
   notes falls while you're away from your seat.
2. I can work out who it was from what I'm told, without guessing. On every hard night, three
   questions, each chosen from what I've been told, can settle the bump's beat without luck.
3. No witness tells me anything false, in a story or in an answer, not even the one who did it.
4. Beats, seconds and paces agree wherever I meet them, and the drummer only ever speeds up.
5. If I accuse the right player I win, and an innocent player is never blamed.
6. The same seed gives the same mystery.
7. A comparison, a refused line and a line that isn't understood cost me nothing. They use up no
   question, accusation or hint, and leave my notes as they were.
8. Until a hard night ends, only my three answers tie any event to the music.
9. The beat that `compare` prints for an event is the one on which it really came, and the tables
   are the very ones that its number gives.
10. The last hint never favors one of several beats that my notes allow.
11. Every suspect can be asked and accused by name, or by the cast list's words for their
    instrument.

## Other rules
These are the ones that neither SPEC.md nor README.md gives.

### The mystery
- A stroke is one beat of the drummer's pulse. The opening note isn't counted as a gong.
- A note takes no time. A player may leave on one note, and sit down on the next.
- The suling and the rebab may play the same phrase, at different points of the cycle.
- People walk across and down, never diagonally, and nothing blocks the way.
- Three of the five melody players come. The drummer and the puppeteer are never guilty.
- The spare mystery is that of seed 1, or its hard night.
- The margin of 0.3 s is that of the tighter side of the bump, and an alibi never quotes a closer
  miss.

### Naming and asking
- "The gong" is Karto's unless it's the tall, kettle, hanging or small one. The drummer, the
  puppeteer and the dalang are people, so in a timing question those words need no "player".
- An instrument that tells the time, as in "after the third gong", names nobody. Straight after a
  word such as "after", that's so even if "player" follows it, as in "after the gong player's first
  note".
- "Sticky rice balls" are the klepon.
- A question goes to the name that opens it, or else to one that closes it after a comma, or else to
  the first name before any "about".
- A question that names nobody goes to whoever spoke last, and at first to the puppeteer. A timing
  question never does.

### Pacing and comparing
- `pace` and `compare` work out any errand or beat, and don't say whether it's what happened.
- In `compare`, a number outweighs any event, and a snack is ignored, even one that nobody brought.
- "Before and after" isn't a count. After a sign or "gong", the words "one" to "twelve" are numbers
  too, except in "two-string". An en dash counts as a minus sign.
- Comparing at an event is refused for the first of these: a player who is absent or above
  suspicion, two different events, furniture that isn't here, furniture that didn't move, and notes
  that don't give the beat.

### Accusing, hints and the end
- In an accusation, "gongs" may describe Karto's, Sri's, Joko's or Dimas's instrument, and the "of"
  in "the rack of small gongs" starts no charge. Bytes that aren't text count as an unknown word.
- Accusing somebody who is absent, above suspicion or already cleared is refused.
- Hints never say who did it: they name the culprit only as they'd name any witness. A hint or a
  mistake only changes the last line of a win.
- The end of the input counts as `quit`. The exit code is 0 however the game ends.
- The `> ` prompt is shown only on a terminal. Elsewhere the output is nothing but whole lines.

### A hard night
- If three questions couldn't settle the seed's usual evening, the same company and culprit get the
  next good one that they could. To settle it, some way of choosing them has to single out every
  beat that keeps all eight events within the piece. Working back from who had time isn't counted
  on, here, in the hints or in `compare`.
- A timing question is refused unless it names one player and one event. The pot and the furniture
  that threw it are one event, but "when did the pot crash" names two. A snack is no event. A line
  that begins with a command, such as an accusation, is that command even if it has "when" in it.
- A line opens by addressing an instrument if only greetings and names come before it, and either it
  is asked or greeted, or punctuation or the question itself comes next. "The gong rang when..."
  addresses nobody, and "ask Sri and the gong when..." addresses two players.
- A suspect places the event on one of their own notes, or between that note and their next. A note
  on a gong's beat is called by the gong, and beat 0 is "the opening". It isn't their story.
- A repeat asks the same player about the same event, and is answered even when no question is left.
- A question gets no timing answer if it's put to the drummer or the puppeteer, names somebody or
  something absent, or is about furniture that didn't move.
- Whoever answers a timing question has spoken last. A fourth new question changes nothing.
- `notes` lists the stories, each timing answer once in the order asked, who is still to be heard,
  and how many questions are left.
- Hints use only what's been heard. The last one suggests a timing question until one beat is left,
  or no question is. Then it lists the beats that still fit, with a `compare` for each, and warns of
  wrong ones if there are several.
