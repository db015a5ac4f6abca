# Notes

## Open questions about the spec
- The spec doesn't say what a wrong accusation costs. One is forgiven, and the second ends the
  game, so that six suspects can't just be tried in turn.
- "Two strokes later" is read as two beats of the drummer's pulse.

## Rules that must always hold
1. Exactly one player had time to do it, whatever the seed.
2. Having time means what it says: none of your notes falls while you're away from your seat.
3. I can work out who it was from what I'm told, without guessing.
4. No witness tells me anything false, not even the one who did it.
5. Beats, seconds and paces agree wherever I meet them, and the drummer only ever speeds up.
6. If I accuse the right player I win, and an innocent player is never blamed.
7. The same seed gives the same mystery, and a line that isn't understood costs me nothing.
