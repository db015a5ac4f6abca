// What anybody in the hall can see or measure, and who that leaves time for an errand.
import ./music { Beat, Part, Tempo, Tenths, sounds_at }
import ./props { Prop, Snack }
import ./troupe { Person }

pub const hall_width = 10
pub const hall_depth = 7

pub type Across = Int where 0 <= it <= hall_width
pub type Down = Int where 0 <= it <= hall_depth
pub data Spot { x: Across, y: Down }

// The aisles between the instruments run across and down, so there are no diagonals.
pub fn paces(from: Spot, to: Spot) -> Int { (from.x - to.x).abs() + (from.y - to.y).abs() }

// A walk is as long as the walk back, and going by way of somewhere else never shortens it.
pub proof fn distances_agree(a: Spot, b: Spot, c: Spot) {
  claim paces(a, b) == paces(b, a)
  claim paces(a, c) <= paces(a, b) + paces(b, c)
  claim (paces(a, b) == 0) == (a == b)
}

pub data Suspect { person: Person, seat: Spot, part: Part }
pub data Dish { snack: Snack, spot: Spot }
pub data Furniture { prop: Prop, spot: Spot }

pub data Rehearsal {
  tempo: Tempo,
  suspects: List<Suspect>,
  dishes: List<Dish>,
  furniture: List<Furniture>,
}

pub fn Rehearsal.suspect(self, person: Person) -> Suspect? {
  @suspects.first_where(suspect => suspect.person == person)
}

pub fn Rehearsal.dish(self, snack: Snack) -> Dish? {
  @dishes.first_where(dish => dish.snack == snack)
}

pub fn Rehearsal.piece(self, prop: Prop) -> Furniture? {
  @furniture.first_where(item => item.prop == prop)
}

pub fn Rehearsal.is_present(self, person: Person) -> Bool {
  person == troupe.drummer or person == troupe.puppeteer or @suspect(person) is not none
}

// Somebody took a snack from this dish, and then bumped this piece of furniture on this beat.
pub data Incident { dish: Dish, bumped: Furniture, beat: Beat }

// Time that's needed, or that's free, on each side of the bump.
pub data Span { before: Tenths, after: Tenths }

pub fn Suspect.walk_time(self, from: Spot, to: Spot) -> Tenths { paces(from, to) * @person.stride }

// Returns the least time that it takes to fetch the snack, pass the furniture and sit down again.
pub fn Suspect.errand(self, dish: Dish, bumped: Furniture) -> Span {
  Span {
    before: @walk_time(@seat, dish.spot)
      + dish.snack.serving_time
      + @walk_time(dish.spot, bumped.spot),
    after: @walk_time(bumped.spot, @seat),
  }
}

// Returns the time since the player's last note, and the time until their next.
pub fn Suspect.free_time(self, tempo: Tempo, beat: Beat) -> Span {
  rest = @part.rest_around(beat)
  Span { before: tempo.between(rest.from, beat), after: tempo.between(beat, rest.to) }
}

// Going as fast as they can, the suspect is away from their seat between these two times.
spec fn leaves_at(suspect: Suspect, tempo: Tempo, incident: Incident) -> Int {
  walked = paces(suspect.seat, incident.dish.spot) + paces(incident.dish.spot, incident.bumped.spot)
  sounds_at(tempo, incident.beat)
    - walked * suspect.person.stride
    - incident.dish.snack.serving_time
}

spec fn returns_at(suspect: Suspect, tempo: Tempo, incident: Incident) -> Int {
  sounds_at(tempo, incident.beat)
    + paces(incident.bumped.spot, suspect.seat) * suspect.person.stride
}

// The suspect is away only during the piece, and has no note at the bump or while they're away.
pub spec fn misses_no_note(suspect: Suspect, tempo: Tempo, incident: Incident) -> Bool {
  gone = leaves_at(suspect, tempo, incident)
  back = returns_at(suspect, tempo, incident)
  0 <= gone
    and back <= sounds_at(tempo, music.last_beat)
    and not suspect.part.sounds_on(incident.beat)
    and every beat in 0..=music.last_beat {
      if suspect.part.sounds_on(beat) { not (gone < sounds_at(tempo, beat) < back) }
    }
}

pub fn Suspect.had_time(self, tempo: Tempo, incident: Incident) -> Bool {
  claim result == misses_no_note(self, tempo, incident)

  // Time runs forward, so only the nearest note on each side can be missed.
  proof music.beats_are_in_order(tempo)

  needed = @errand(incident.dish, incident.bumped)
  free = @free_time(tempo, incident.beat)
  needed.before <= free.before and needed.after <= free.after
}

// The suspect could leave this long after their last note, and sit down this long before their
// next. If it's negative, they'd overrun by no more than that.
pub spec fn has_to_spare(suspect: Suspect, tempo: Tempo, incident: Incident, spare: Int) -> Bool {
  gone = leaves_at(suspect, tempo, incident)
  back = returns_at(suspect, tempo, incident)
  every beat in 0..=music.last_beat {
    if suspect.part.sounds_on(beat) {
      (if beat <= incident.beat { sounds_at(tempo, beat) + spare <= gone })
        and (if beat >= incident.beat { back + spare <= sounds_at(tempo, beat) })
    }
  }
}

// Returns the time that the suspect had to spare on the tighter side of the bump. It's negative if
// they didn't have enough.
pub fn Suspect.margin(self, tempo: Tempo, incident: Incident) -> Tenths {
  claim every spare: Int {
    has_to_spare(self, tempo, incident, spare) == (spare <= result)
  }

  proof music.beats_are_in_order(tempo)

  needed = @errand(incident.dish, incident.bumped)
  free = @free_time(tempo, incident.beat)
  min(free.before - needed.before, free.after - needed.after)
}

// Returns the position of the suspect who had time, unless there are several or there's none.
pub fn Rehearsal.only_one_with_time(self, incident: Incident) -> Int? {
  claim if result is some(only) {
    0 <= only < @suspects.size
      and every at, suspect in @suspects { suspect.had_time(@tempo, incident) == (at == only) }
  }

  first = try @suspects.find_where(suspect => suspect.had_time(@tempo, incident))
  for other in first + 1..@suspects.size {
    if @suspects[other].had_time(@tempo, incident) { return none }
  }

  first
}
