# Notes

## Open questions about the spec
None.

## Rules that must always hold
1. Exactly one player had time to do it, whatever the seed.
2. Having time means what it says: none of your notes falls while you're away from your seat.
3. I can work out who it was from what I'm told, without guessing.
4. No witness tells me anything false, not even the one who did it.
5. Beats, seconds and paces agree wherever I meet them, and the drummer only ever speeds up.
6. If I accuse the right player I win, and an innocent player is never blamed.
7. The same seed gives the same mystery, and a line that isn't understood costs me nothing.
8. On every hard night, three questions, each chosen from what I've been told, can settle the bump's
   beat without luck.
9. Every answer to a timing question is true, the culprit's too.
10. Until a hard night ends, only my three answers tie any event to the music.
11. The beat that `compare` prints for an event is the one on which it really came, and the tables
    are the very ones that its number gives.
12. Comparing never uses up a question, an accusation or a hint, and leaves my notes as they were.
13. The last hint never favors one of several beats that my notes allow.
14. A refused line costs me no question or accusation, and leaves my notes as they were.
15. Every suspect can be asked and accused by name, or by the cast list's words for their
    instrument.

## Other rules
- On an ordinary night one wrong accusation is forgiven, and the second ends the game. On a hard
  night the first one does.
- A stroke is one beat of the drummer's pulse.
- No two suspects have the very same part. The suling and the rebab may still play the same phrase
  at different points of the cycle.
- A note takes no time. A player may leave on one note, and sit down on the next.
- Everybody joins in the opening note and the final gong, whatever their part. The opening note
  isn't counted as a gong.
- The snack comes before the bump, and the first piece of furniture falls on the beat of the bump.
- People walk across and down, never diagonally, and nothing blocks the way.
- The gong, kenong and kempul players always come, with three of the five melody players. Each of
  the six is as likely as the others to be guilty. The drummer and the puppeteer never are.
- A seed whose first 20,000 evenings all make poor puzzles gets the mystery of seed 1, or its hard
  night. No such seed is known.
- Nobody makes or misses the errand by less than 0.3 s, and at most one suspect has a note on the
  beat of the bump. The margin is that of the tighter side of the bump, and an alibi never quotes a
  closer miss.
- The tempo always matters: the culprit couldn't have done it one cycle later, and some innocent
  player could have one cycle earlier.
- On an ordinary night the bump is never timed directly by the music, so finding its beat takes two
  witnesses or more.
- `pace` and `compare` work out any errand or beat, and don't say whether it's what happened.
- `compare` takes a beat's own number, or else an event, named as in a timing question. A number
  outweighs any event, and a snack is ignored, even one that nobody brought. A count, such as "7
  beats after the third gong" or "after the crash", is refused, but "before and after" isn't one.
  After a sign or "gong", the words "one" to "twelve" are numbers too, except in "two-string". An en
  dash counts as a minus sign.
- Comparing at an event is refused for the first of these: a player who is absent or above
  suspicion, two different events, furniture that isn't here, furniture that didn't move, and notes
  that don't give the beat. They give none until all eight stories are heard.
- In an accusation, "gongs" may describe Karto's, Sri's, Joko's or Dimas's instrument, and the "of"
  in "the rack of small gongs" starts no charge. Bytes that aren't text count as an unknown word.
- Accusing somebody who is absent, above suspicion or already cleared costs nothing.
- A player can be named by their instrument, and "the gong" is Karto's unless it's the kettle,
  hanging or small one. An instrument that tells the time, as in "after the third gong", names
  nobody.
- "Sticky rice" is the lemper, but "sticky rice balls" are the klepon.
- A question goes to the name that opens it, or else to one that closes it after a comma, or else to
  the first name before any "about".
- A question that names nobody goes to whoever spoke last, and at first to the puppeteer. A timing
  question never does.
- Hints never say who did it: they name the culprit only as they'd name any witness. A hint or a
  mistake only changes the last line of a win.
- The end of the input counts as `quit`. The exit code is 0 however the game ends.
- The `> ` prompt is shown only on a terminal. Elsewhere the output is nothing but whole lines.

## Other rules of a hard night
- The evening, culprit and witnesses are the seed's usual ones. If three questions couldn't settle
  that evening, the same company and culprit get the next good one that they could. To settle it,
  some way of choosing them has to single out every beat that keeps all eight events within the
  piece. Working back from who had time isn't counted on, here, in the hints or in `compare`.
- A story never mentions a gong or a note. A fall is timed from the fall that caused it, the crash
  from the pot's throw, the sandal from the crash and the gecko from the first fall, which has no
  time itself.
- Any question with the word "when" is a timing question. It's refused unless it names one player
  and one event. The pot and the furniture that threw it are one event. A snack is no event, even
  "sticky rice" or "rice balls". A line that begins with a command, such as an accusation, stays a
  command.
- A line opens by addressing an instrument if only greetings and names come before it, and either it
  is asked or greeted, or punctuation or the question itself comes next. "The gong rang when..."
  addresses nobody, and "ask Sri and the gong when..." addresses two players.
- An instrument straight after a word such as "after" tells the time, even if "player" follows it,
  as in "after the gong player's first note". The drummer, the puppeteer and the dalang are people,
  so those words name them as a name does.
- "The pot" always means its throw. So "when did the pot land" is answered about the throw, and
  "when did the pot crash" names two events, and is refused.
- A suspect places the event on one of their own notes, or between that note and their next. A note
  on a gong's beat is called by the gong, and beat 0 is "the opening". It isn't their story.
- There are three timing questions. Asking the same player about the same event again is free, even
  when none are left. So is a question that's refused, is put to the drummer or the puppeteer, names
  somebody or something absent, or is about furniture that didn't move.
- Whoever answers a timing question has spoken last. A fourth new question changes nothing.
- `notes` lists the stories, each timing answer once in the order asked, who is still to be heard,
  and how many questions are left.
- Hints use only what's been heard. The last one suggests a timing question, which is sure to lead
  to the beat if any is. Once one beat is left, or no question is, it lists the beats that still
  fit, with a `compare` for each. If there are several, it warns that a wrong one can single out an
  innocent player.
- `compare` gives no event's beat until the answers leave just one, even with no question left.
- The ending proves the beat by the questions that the hints would have suggested from the start.
