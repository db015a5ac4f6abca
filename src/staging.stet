// Sets up a random evening: who came, where everything stood, and how it all fell over.
import random { Rng }
import ./dice { pick, shuffled }
import ./music { Beat, Part, Tempo }
import ./props { Prop, Snack }
import ./rehearsal { Dish, Furniture, Incident, Rehearsal, Spot, Suspect }
import ./troupe { Person }

// Something that could be heard. The last prop to fall is the one that throws the rice pot.
pub type Event = fall(Prop) | crash | sandal | gecko
pub data Happening { event: Event, beat: Beat }

// What really happened. Each prop in the chain was knocked over by the one before it.
pub data Accident { incident: Incident, chain: List<Prop>, happenings: List<Happening> }

pub spec fn Accident.has(self, event: Event) -> Bool {
  any happening in @happenings { happening.event == event }
}

pub fn Accident.beat_of(self, event: Event) -> Beat {
  happening = @happenings.first_where(happening => happening.event == event)
    else panic("the event is one of this evening's")
  happening.beat
}

pub fn Accident.thrower(self) -> Prop { @chain[@chain.size - 1] }

pub data Evening { rehearsal: Rehearsal, accident: Accident }

// The gong, kenong and kempul players, and three different melody players.
pub spec fn is_company(people: [Person]) -> Bool {
  people.size == 6
    and people[0] == :karto
    and people[1] == :sri
    and people[2] == :joko
    and (every at in 3..6 { people[at] is :ratna | :harjo | :endang | :dimas | :wulan })
    and people[3] != people[4]
    and people[3] != people[5]
    and people[4] != people[5]
}

// Five different props fall one after another, starting on the bump. Then come the crash and the
// sandal. The gecko is listed last, and calls at any time.
pub spec fn is_pratfall(accident: Accident) -> Bool {
  Accident { incident, chain, happenings } = accident
  chain.size == 5
    and happenings.size == 8
    and chain.all_distinct(prop => prop)
    and (every at in 0..5 { happenings[at].event == :fall(chain[at]) })
    and happenings[5].event == :crash
    and happenings[6].event == :sandal
    and happenings[7].event == :gecko
    and chain[0] == incident.bumped.prop
    and happenings[0].beat == incident.beat
    and (every at in 1..7 { happenings[at - 1].beat < happenings[at].beat })
    and every happening in happenings { happening.beat >= 1 }
}

pub spec fn is_staged(hall: Rehearsal, accident: Accident) -> Bool {
  is_company(hall.suspects.map(suspect => suspect.person))
    and (every suspect in hall.suspects { suspect.part.notes.has(true) })
    and is_pratfall(accident)
    and 16 < accident.incident.beat <= 48
    and hall.dish(accident.incident.dish.snack) == accident.incident.dish
    and hall.piece(accident.incident.bumped.prop) == accident.incident.bumped
    and every prop in accident.chain { hall.piece(prop) is not none }
}

pub const suspect_count = 6
const dish_count = 3
const chain_size = 5
const upright_count = 2

// Spots in one row are at least two paces apart, which leaves room for their names on the map.
const seats: [Spot; suspect_count] = [
  Spot { x: 2, y: 2 },
  Spot { x: 8, y: 2 },
  Spot { x: 3, y: 4 },
  Spot { x: 7, y: 4 },
  Spot { x: 4, y: 5 },
  Spot { x: 6, y: 5 },
]

// These go in order round the walls, so that each prop falls onto its neighbor.
const wall_spots: [Spot; 10] = [
  Spot { x: 0, y: 1 },
  Spot { x: 0, y: 3 },
  Spot { x: 0, y: 5 },
  Spot { x: 1, y: 7 },
  Spot { x: 4, y: 7 },
  Spot { x: 6, y: 7 },
  Spot { x: 9, y: 7 },
  Spot { x: 10, y: 5 },
  Spot { x: 10, y: 3 },
  Spot { x: 10, y: 1 },
]

fn draw_tempo(edit rng: Rng) -> Tempo {
  claim never panics

  var lengths: [music.BeatLength; music.stretch_count] = [3; music.stretch_count]
  for at in reverse 0..music.stretch_count - 1 {
    // A slow beat has more to lose than a quick one.
    lengths[at] = lengths[at + 1] + 1 + lengths[at + 1] / 8 + rng.below(if at < 7 { 2 } else { 1 })
  }

  Tempo { lengths }
}

// The gongs mark fixed places in the cycle. The others trade phrases, which start anywhere.
fn draw_part(edit rng: Rng, person: Person) -> Part {
  claim never panics
  claim result.notes.has(true)

  delay = rng.below(music.cycle_beats)
  match person {
    :karto => Part.of("...............o")
    :sri => Part.of(".......o.......o")
    :joko => Part.of(pick<Str>(edit rng, [".....o...o...o..", "...........o...."]))
    :ratna => Part.of(pick<Str>(edit rng, ["oooo", "ooo.o"]), delay)
    :harjo => Part.of(pick<Str>(edit rng, ["ooooo", "oooo"]), delay)
    :endang => Part.of(pick<Str>(edit rng, ["oo.oo", "ooo.ooo"]), delay)
    :dimas => Part.of(pick<Str>(edit rng, ["o.o.o.o", "oo..oo..o"]), delay)
    :wulan => Part.of(pick<Str>(edit rng, ["o..o..o", "o.oo"]), delay)
    :tari | :darmo => Part.of("oooooooooooooooo")
  }
}

// The three gong players always come, since the piece has no shape without them.
pub fn draw_company(edit rng: Rng) -> List<Person> {
  claim never panics
  claim is_company(result)

  melody: List<Person> = [:ratna, :harjo, :endang, :dimas, :wulan]
  gongs: List<Person> = [:karto, :sri, :joko]
  gongs + rng.sample(melody, suspect_count - gongs.size).sorted_by(person => Int(person))
}

fn draw_chain(edit rng: Rng) -> List<Prop> {
  claim never panics
  claim result.size == chain_size
  claim result.all_distinct(prop => prop)

  others = rng.sample<Prop>([:broom, :bucket, :mat, :bicycle, :parasol, :melon], chain_size - 3)
  tumblers: List<Prop> = [:stool, :ladder]
  shuffled(edit rng, tumblers + others) + [pick<Prop>(edit rng, [:bench, :plank, :deckchair])]
}

fn draw_happenings(edit rng: Rng, chain: [Prop], start: Beat) -> List<Happening> {
  require chain.size == chain_size, 18 <= start <= 46
  claim never panics
  claim result.size == 8
  claim every at in 0..5 { result[at].event == :fall(chain[at]) }
  claim result[5].event == :crash and result[6].event == :sandal and result[7].event == :gecko
  claim result[0].beat == start
  claim every at in 1..7 { result[at - 1].beat < result[at].beat }
  claim every happening in result { happening.beat >= 1 }

  var happenings = List<Happening>(), beat = start
  for prop in chain {
    happenings.push(Happening { event: :fall(prop), beat })
    beat += rng.between(2, 4)
  }

  happenings.push(Happening { event: :crash, beat })
  happenings.push(Happening { event: :sandal, beat: beat + rng.between(2, 3) })
  happenings.push(Happening { event: :gecko, beat: start + pick(edit rng, [-5, -3, -2, 1, 5, 7]) })
  happenings
}

// Takes a spot for each dish.
fn draw_dishes(edit rng: Rng, edit spots: List<Spot>) -> List<Dish> {
  require spots.size >= dish_count
  claim never panics
  claim result.size == dish_count and spots.size == old spots.size - dish_count
  claim result.all_distinct(dish => dish.snack)

  var dishes = List<Dish>()
  for snack in rng.sample(Snack.all, dish_count) {
    dishes.push(Dish { snack, spot: spots.remove(rng.below(spots.size)) })
  }

  dishes
}

fn left_out_of(chain: [Prop]) -> List<Prop> {
  require chain.size == chain_size
  claim never panics
  claim result.size >= upright_count and result.all_distinct(prop => prop)
  claim every prop in result { not chain.has(prop) }

  Prop.all.filter(prop => not chain.has(prop))
}

// Puts props that stay upright at either end of the chain, and says where the chain starts.
fn line_up(edit rng: Rng, chain: [Prop]) -> (List<Prop>, Int) {
  require chain.size == chain_size
  proved require chain.all_distinct(prop => prop)
  claim never panics
  claim result.0.size == chain_size + upright_count and 0 <= result.1 <= upright_count
  claim every at in 0..chain_size { result.0[result.1 + at] == chain[at] }
  claim result.0.all_distinct(prop => prop)

  upright = rng.sample(left_out_of(chain), upright_count)
  first = rng.between(0, upright.size)
  (upright[..first] + chain + upright[first..], first)
}

// Sorting the furniture keeps the order of the chain from showing in any list.
fn furnish(props: [Prop], spots: [Spot]) -> List<Furniture> {
  require props.size == spots.size
  proved require props.all_distinct(prop => prop)
  claim never panics
  claim result.all_distinct(item => item.prop)
  claim every at, prop in props { result.has(Furniture { prop, spot: spots[at] }) }

  furniture = List.filled_by(spots.size, at => Furniture { prop: props[at], spot: spots[at] })
  furniture.sorted_by(item => item.prop.name)
}

pub fn draw_evening(edit rng: Rng, company: [Person]) -> Evening {
  require company.size == suspect_count
  proved require is_company(company)
  claim never panics
  claim result.rehearsal.suspects.map(suspect => suspect.person) == company
  claim is_staged(result.rehearsal, result.accident)

  var suspects = List<Suspect>()
  for at, seat in shuffled(edit rng, seats) {
    suspects.push(Suspect { person: company[at], seat, part: draw_part(edit rng, company[at]) })
  }

  var spots = if rng.below(2) == 0 { copy wall_spots[..] } else { wall_spots.reversed() }
  dishes = draw_dishes(edit rng, edit spots)
  chain = draw_chain(edit rng)
  (lined_up, first) = line_up(edit rng, chain)
  furniture = furnish(lined_up, spots)
  bumped = Furniture { prop: lined_up[first], spot: spots[first] }

  beat = rng.between(18, 46)
  incident = Incident { dish: pick(edit rng, dishes), bumped, beat }
  Evening {
    rehearsal: Rehearsal { tempo: draw_tempo(edit rng), suspects, dishes, furniture },
    accident: Accident { incident, happenings: draw_happenings(edit rng, chain, beat), chain },
  }
}
