# Notes

## Open questions about the spec
- The spec doesn't say what a wrong accusation costs. One is forgiven, and the second ends the
  game, so that six suspects can't just be tried in turn.
- "Two strokes later" is read as two beats of the drummer's pulse.
- "Each instrument leaves different gaps" is read as no two suspects having the very same part. The
  suling and the rebab may still play the same phrase at different points of the cycle, and so rest
  for as many beats.

## Rules that must always hold
1. Exactly one player had time to do it, whatever the seed.
2. Having time means what it says: none of your notes falls while you're away from your seat.
3. I can work out who it was from what I'm told, without guessing.
4. No witness tells me anything false, not even the one who did it.
5. Beats, seconds and paces agree wherever I meet them, and the drummer only ever speeds up.
6. If I accuse the right player I win, and an innocent player is never blamed.
7. The same seed gives the same mystery, and a line that isn't understood costs me nothing.

## Other rules
- A note takes no time. A player may leave on one note, and sit down on the next.
- Everybody joins in the opening note and the final gong, whatever their part. The opening note
  isn't counted as a gong.
- The snack comes before the bump, and the first piece of furniture falls on the beat of the bump.
- People walk across and down, never diagonally, and nothing blocks the way.
- The gong, kenong and kempul players always come, with three of the five melody players. Each of
  the six is as likely as the others to be guilty. The drummer and the puppeteer never are.
- A seed whose first 20,000 evenings all make poor puzzles gets the mystery of seed 1. No such seed
  is known.
- Nobody makes or misses the errand by less than 0.3 s, and at most one suspect has a note on the
  beat of the bump. The margin is that of the tighter side of the bump, and an alibi never quotes a
  closer miss.
- The tempo always matters: the culprit couldn't have done it one cycle later, and some innocent
  player could have one cycle earlier.
- The bump is never timed directly by the music, so finding its beat takes two witnesses or more.
- `pace` and `compare` work out whatever they're asked, and don't say whether it's what happened.
- `compare` takes a beat's own number. A count, such as "7 beats after the third gong", is refused.
- An accusation begins with one player's name, and may go on to a charge, as in "accuse Sri of
  taking the satay". With a second name, or a word before the charge that the game doesn't know,
  it's refused.
- Accusing somebody who is absent, above suspicion or already cleared costs nothing.
- A player can be named by their instrument, and "the gong" is Karto's unless it's the kettle,
  hanging or small one. An instrument that tells the time, as in "after the third gong", names
  nobody.
- A question goes to the name that opens it, or else to one that closes it after a comma, or else to
  the first name before any "about".
- A question that names nobody goes to whoever spoke last, and at first to the puppeteer.
- Hints never say who did it: they name the culprit only as they'd name any witness. A hint or a
  mistake only changes the last line of a win.
- The end of the input counts as `quit`. The exit code is 0 however the game ends.
- The `> ` prompt is shown only on a terminal. Elsewhere the output is nothing but whole lines.
