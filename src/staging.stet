// Sets up a random evening: who came, where everything stood, and how it all fell over.
import random { Rng }
import ./dice { pick, shuffled }
import ./music { Beat, Part, Tempo }
import ./props { Prop, Snack }
import ./rehearsal { Dish, Furniture, Incident, Rehearsal, Spot, Suspect }
import ./troupe { Person }

// Something that could be heard. The last prop to fall is the one that throws the rice pot.
pub type Event = fall(Prop) | crash | sandal | gecko
pub data Happening { event: Event, beat: Beat }

// What really happened. Each prop in the chain was knocked over by the one before it.
pub data Accident { incident: Incident, chain: List<Prop>, happenings: List<Happening> }

pub fn Accident.beat_of(self, event: Event) -> Beat {
  happening = @happenings.first_where(happening => happening.event == event)
    else panic("the event is one of this evening's")
  happening.beat
}

pub fn Accident.thrower(self) -> Prop { @chain[@chain.size - 1] }

pub data Evening { rehearsal: Rehearsal, accident: Accident }

pub const suspect_count = 6
const dish_count = 3
const chain_size = 5

// Spots in one row are at least two paces apart, which leaves room for their names on the map.
const seats: [Spot; suspect_count] = [
  Spot { x: 2, y: 2 },
  Spot { x: 8, y: 2 },
  Spot { x: 3, y: 4 },
  Spot { x: 7, y: 4 },
  Spot { x: 4, y: 5 },
  Spot { x: 6, y: 5 },
]

// These go in order round the walls, so that each prop falls onto its neighbor.
const wall_spots: [Spot; 10] = [
  Spot { x: 0, y: 1 },
  Spot { x: 0, y: 3 },
  Spot { x: 0, y: 5 },
  Spot { x: 1, y: 7 },
  Spot { x: 4, y: 7 },
  Spot { x: 6, y: 7 },
  Spot { x: 9, y: 7 },
  Spot { x: 10, y: 5 },
  Spot { x: 10, y: 3 },
  Spot { x: 10, y: 1 },
]

fn draw_tempo(edit rng: Rng) -> Tempo {
  var lengths: [music.BeatLength; music.stretch_count] = [3; music.stretch_count]
  for at in reverse 0..music.stretch_count - 1 {
    // A slow beat has more to lose than a quick one.
    lengths[at] = lengths[at + 1] + 1 + lengths[at + 1] / 8 + rng.below(if at < 7 { 2 } else { 1 })
  }

  Tempo { lengths }
}

// The gongs mark fixed places in the cycle. The others trade phrases, which start anywhere.
fn draw_part(edit rng: Rng, person: Person) -> Part {
  delay = rng.below(music.cycle_beats)
  match person {
    :karto => Part.of("...............o")
    :sri => Part.of(".......o.......o")
    :joko => Part.of(pick<Str>(edit rng, [".....o...o...o..", "...........o...."]))
    :ratna => Part.of(pick<Str>(edit rng, ["oooo", "ooo.o"]), delay)
    :harjo => Part.of(pick<Str>(edit rng, ["ooooo", "oooo"]), delay)
    :endang => Part.of(pick<Str>(edit rng, ["oo.oo", "ooo.ooo"]), delay)
    :dimas => Part.of(pick<Str>(edit rng, ["o.o.o.o", "oo..oo..o"]), delay)
    :wulan => Part.of(pick<Str>(edit rng, ["o..o..o", "o.oo"]), delay)
    :tari | :darmo => Part.of("oooooooooooooooo")
  }
}

// The three gong players always come, since the piece has no shape without them.
pub fn draw_company(edit rng: Rng) -> List<Person> {
  melody: List<Person> = [:ratna, :harjo, :endang, :dimas, :wulan]
  gongs: List<Person> = [:karto, :sri, :joko]
  gongs + rng.sample(melody, suspect_count - gongs.size).sorted_by(person => Int(person))
}

fn draw_chain(edit rng: Rng) -> List<Prop> {
  others = rng.sample<Prop>([:broom, :bucket, :mat, :bicycle, :parasol, :melon], chain_size - 3)
  tumblers: List<Prop> = [:stool, :ladder]
  shuffled(edit rng, tumblers + others) + [pick<Prop>(edit rng, [:bench, :plank, :deckchair])]
}

fn draw_happenings(edit rng: Rng, chain: [Prop], start: Beat) -> List<Happening> {
  var happenings = List<Happening>(), beat = start
  for prop in chain {
    happenings.push(Happening { event: :fall(prop), beat })
    beat += rng.between(2, 4)
  }

  happenings.push(Happening { event: :crash, beat })
  happenings.push(Happening { event: :sandal, beat: beat + rng.between(2, 3) })
  happenings.push(Happening { event: :gecko, beat: start + pick(edit rng, [-5, -3, -2, 1, 5, 7]) })
  happenings
}

pub fn draw_evening(edit rng: Rng, company: [Person]) -> Evening {
  require company.size == suspect_count

  var suspects = List<Suspect>()
  for at, seat in shuffled(edit rng, seats) {
    suspects.push(Suspect { person: company[at], seat, part: draw_part(edit rng, company[at]) })
  }

  var spots = if rng.below(2) == 0 { copy wall_spots[..] } else { wall_spots.reversed() }
  var dishes = List<Dish>()
  for snack in rng.sample(Snack.all, dish_count) {
    dishes.push(Dish { snack, spot: spots.remove(rng.below(spots.size)) })
  }

  // Props that stay upright fill the spots at either end of the chain.
  chain = draw_chain(edit rng)
  upright = rng.sample(Prop.all.filter(prop => not chain.has(prop)), spots.size - chain_size)
  first = rng.between(0, upright.size)
  lined_up = upright[..first] + chain + upright[first..]
  furniture = List.filled_by(spots.size, at => Furniture { prop: lined_up[at], spot: spots[at] })

  beat = rng.between(18, 46)
  incident = Incident { dish: pick(edit rng, dishes), bumped: furniture[first], beat }
  Evening {
    // Sorting the furniture keeps the order of the chain from showing in any list.
    rehearsal: Rehearsal {
      tempo: draw_tempo(edit rng),
      suspects,
      dishes,
      furniture: furniture.sorted_by(item => item.prop.name),
    },
    accident: Accident { incident, happenings: draw_happenings(edit rng, chain, beat), chain },
  }
}
