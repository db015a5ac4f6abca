# Nobody Missed a Note

A backstage mystery for the terminal. At a shadow play rehearsal, one of the gamelan players sneaked
off for a snack, set the furniture tumbling, launched a rice pot, and sat down again in time for
their next note. The witnesses tell time only by the music, and the drummer kept speeding up. Each
seed is a new evening, with other players, parts, seats, snacks, accidents and testimony.

## Playing

    stet build
    tmp/main             # a random mystery
    tmp/main --seed 3    # the same one every time

Work out what fell first, on which beat, and which snack was taken. Then find the one player who
had the time that the errand needs, both before the bump and after it.

| Type | To |
|-|-|
| `ask sri`, or `Sri, what did you hear?` | hear a witness |
| `ask sri about the ladder` | ask about a thing, her part, the tempo or a player |
| `look snacks`, `look stool`, `map`, `tempo` | examine and measure |
| `pace satay stool`, `pace sri satay stool` | time an errand, for everybody or leg by leg |
| `compare`, `compare 37` | lay the parts side by side, for a cycle or around a beat |
| `accuse sri` | name the culprit. One mistake is forgiven |
| `who`, `notes`, `hint`, `help`, `give up`, `quit` | |

Here's a short way through seed 3, which spoils it:

    printf '%s\n' 'ask ratna' 'look snacks' 'pace klepon ladder' 'compare 41' 'accuse ratna' |
      tmp/main --seed 3

The troupe and its sixteen-beat arrangement are invented. The instruments are Javanese, and real.

## What's proved
- The rule that picks the culprit gives a player time exactly when none of their notes falls at the
  bump, or while they'd be away from their seat.
- A later beat always sounds later, and the same run of beats is shorter one cycle on.
- A walk is as long as the walk back, and a detour never shortens it.
- Accusing the culprit wins, and nothing else does. An accusation loses the game only if it names a
  second innocent player.
- The mystery never changes during a game, and a line that's refused as a muddle changes nothing.

## What's checked every time a mystery is dealt
No mystery can skip these checks, and that much is proved.
- The culprit could have done it without missing a note, and nobody else could.
- A solver that sees only the hall and the witnesses' statements arrives at the true snack,
  furniture and beat.

## What's only tested
- That dealing finishes. It draws evenings until one passes. In a run by hand of the first 100,000
  seeds, the slowest took 13 ms.
- That the printed words and tables say the right things, and that every witness is truthful. For
  300 seeds and some random ones, a test detective reads only what's printed, does its own
  arithmetic, finds one culprit, and checks each statement against the retelling.
- Which beats a part sounds on, that paces match the map, reading what you type, the hints and the
  retelling.
