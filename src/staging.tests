fn evening_for(seed: u64) -> Evening {
  var rng = random.new(seed)
  company = draw_company(edit rng)
  draw_evening(edit rng, company)
}

test "no two people or things share a spot" (seed: u64) {
  hall = evening_for(seed).rehearsal
  spots = hall.suspects.map(suspect => suspect.seat)
    + hall.dishes.map(dish => dish.spot)
    + hall.furniture.map(item => item.spot)
  expect spots.size == 16 and Set.of(spots).size == 16
}

test "a stool and a ladder always tumble, one thing after another" (seed: u64) {
  Evening { rehearsal, accident } = evening_for(seed)
  expect accident.chain.has(:stool) and accident.chain.has(:ladder)
  expect accident.chain.all(prop => rehearsal.furniture.count(item => item.prop == prop) == 1)
  expect accident.chain[0] == accident.incident.bumped.prop

  beats = accident.chain.map(prop => accident.beat_of(:fall(prop)))
    + [accident.beat_of(:crash), accident.beat_of(:sandal)]
  expect beats[0] == accident.incident.beat
  for at in 1..beats.size { expect beats[at - 1] < beats[at] }
}

test "the piece ends at least five times as fast as it began" (seed: u64) {
  tempo = evening_for(seed).rehearsal.tempo
  expect tempo.length_of(1) >= 5 * tempo.length_of(music.last_beat)
}

test "each prop falls onto the next piece of furniture along the walls" (seed: u64) {
  Evening { rehearsal, accident } = evening_for(seed)
  round_the_walls = wall_spots.filter_map(spot => {
    rehearsal.furniture.first_where(item => item.spot == spot)?.prop
  })

  places = accident.chain.filter_map(prop => round_the_walls.find(prop))
  expect places.size == 5
  for at in 1..5 { expect (places[at] - places[at - 1]).abs() == 1 }
}
