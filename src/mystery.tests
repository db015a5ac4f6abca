import ./hints { Hints }
import ./interview
import ./notebook { Notebook }
import ./props { Prop, Snack }
import ./staging { Happening }
import ./topics { Topic }
import ./troupe { Person }

// Acts the errand out against a plain list of when each note sounds. It uses none of the game's own
// arithmetic.
fn misses_a_note(suspect: Suspect, hall: Rehearsal, incident: Incident) -> Bool {
  var times: List<Int> = [0]
  for length in hall.tempo.lengths {
    for _ in 0..8 { times.push(times[times.size - 1] + length) }
  }

  stops = [suspect.seat, incident.dish.spot, incident.bumped.spot, suspect.seat]
  legs = List.filled_by(3, at => {
    steps = (stops[at].x - stops[at + 1].x).abs() + (stops[at].y - stops[at + 1].y).abs()
    steps * suspect.person.stride
  })

  leaves = times[incident.beat] - legs[1] - incident.dish.snack.serving_time - legs[0]
  returns = times[incident.beat] + legs[2]
  if leaves < 0 or returns > times[80] { return true }
  for beat in 1..=80 {
    if suspect.part.notes[(beat + 15) % 16] and leaves < times[beat] < returns { return true }
  }

  false
}

test "everybody but the culprit would have missed a note" (seed: u64) {
  mystery = Mystery(seed)
  for suspect in mystery.rehearsal.suspects {
    expect misses_a_note(suspect, mystery.rehearsal, mystery.accident.incident)
      == (suspect != mystery.culprit())
  }
}

test "a seed always deals the same mystery" (seed: u64) { expect Mystery(seed) == Mystery(seed) }

test "any of the eight players may be guilty, and none of them usually is" {
  var guilty = Map<Person, Int>()
  for seed in 0..200 { guilty.increment(Mystery(u64(seed)).culprit().person) }
  expect guilty.size == 8
  expect guilty.all((_, count) => 10 <= count <= 50)
}

// The bounds are about four standard deviations from the 200 that's expected.
test "each of the six is as likely as the others to be guilty, and to tell of the bump" {
  set_time_limit(120s)
  var guilty = [0; 6], own_witness = 0
  for seed in 0..1200 {
    mystery = Mystery(u64(seed))
    guilty[mystery.culprit_at] += 1
    bump = mystery.statements.first_where(said => said.cause is :bumped(_))
    if bump?.witness == mystery.culprit().person { own_witness += 1 }
  }

  expect guilty.all(count => 150 <= count <= 250)
  expect 150 <= own_witness <= 250
}

test "a seed that runs out of draws gets the spare mystery" {
  expect deal(3, 1) is none
  expect deal_or_spare(3, 1) == Mystery(1)
  expect deal_or_spare(3, 1, :hard) == Mystery(1, :hard)
  expect Mystery(3) != Mystery(1)
}

// Otherwise the spare would hide it if a stricter filter left some culprit with no evening.
test "every culprit in every company is dealt long before the draws run out" {
  set_time_limit(120s)
  var dealt = Set<(List<Person>, Person)>()
  for seed in 0..400 {
    mystery = deal(u64(seed), max_draws / 5) else panic("seed {seed} needs too many draws")
    company = mystery.rehearsal.suspects.map(suspect => suspect.person)
    dealt.add((company, mystery.culprit().person))
  }

  expect dealt.size == 10 * 6
}

test "the suling and the rebab don't play the very same notes" {
  hall = Mystery(each(40, 151)).rehearsal
  expect hall.suspect(:ratna)?.part != hall.suspect(:harjo)?.part
}

// Three questions can settle all of these, so none may be dealt another.
test "a hard night has the seed's usual evening, culprit and witnesses" {
  set_time_limit(120s)
  for seed in 0..400 {
    (usual, hard) = (Mystery(u64(seed)), Mystery(u64(seed), :hard))
    expect hard.rehearsal == usual.rehearsal and hard.accident == usual.accident
    expect hard.culprit() == usual.culprit()
    expect hard.statements == hearsay.retimed(usual.statements, usual.rehearsal, usual.accident)
  }
}

// The same night, had the whole accident come that many beats later. It's no longer a fair puzzle.
fn delayed(mystery: Mystery, beats: Int) -> Mystery {
  Accident { incident, chain, happenings } = mystery.accident
  accident = Accident {
    incident: Incident { ..incident, beat: incident.beat + beats },
    chain,
    happenings: happenings.map(happening => Happening {
      ..happening,
      beat: happening.beat + beats,
    }),
  }

  statements = hearsay.retimed(mystery.statements, mystery.rehearsal, accident)
  Mystery { ..mystery, accident, statements }
}

// Everything short of a timing question that's answered from the mystery, and not just the hall.
fn all_that_is_free(mystery: Mystery) -> List<Text> {
  plain: List<Topic> = [
    :story,
    :part,
    :tempo,
    :guilt,
    :food,
    :pot,
    :crash,
    :sandal,
    :gecko,
    :unknown,
  ]
  topics = plain
    + Prop.all.map(prop => Topic.prop(prop))
    + Snack.all.map(snack => Topic.snack(snack))
    + Person.all.map(person => Topic.person(person))

  var told = topics.map(topic => interview.look(mystery, topic))
  var notes = Notebook(), hints = Hints()
  for person in Person.all.filter(person => mystery.rehearsal.is_present(person)) {
    told.append(topics.map(topic => interview.answer(mystery, person, topic).text))
    told.push(hints.give(notes, mystery))
    notes.record(person)
  }

  for _ in 0..4 { told.push(hints.give(notes, mystery)) }
  for happening in mystery.accident.happenings {
    if notes.beat_of(mystery, happening.event) is some(beat) { told.push("{beat}") }
  }

  told + [notes.show(mystery)]
}

test "without a timing question, a hard night reads the same whenever the accident came" (
  seed: u64,
) {
  set_time_limit(120s)
  mystery = Mystery(seed, :hard)
  expect all_that_is_free(delayed(mystery, each(-7, 1, 8))) == all_that_is_free(mystery)
}
