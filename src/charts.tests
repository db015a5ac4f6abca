import ./dossier { flat, reply }
import ./game { Game }
import ./music { Part }
import ./samples { sample_tempo }

fn sri() -> Suspect {
  Suspect { person: :sri, seat: Spot { x: 2, y: 2 }, part: Part.of(".......o.......o") }
}

fn satay() -> Dish { Dish { snack: :satay, spot: Spot { x: 0, y: 5 } } }
fn stool() -> Furniture { Furniture { prop: :stool, spot: Spot { x: 0, y: 1 } } }

fn has_row(chart: Str, words: Str) -> Bool { chart.lines().any(line => flat(line) == words) }

test "an errand's legs add up to the figures in the table" {
  legs = errand([sri()], satay(), stool())
  expect has_row(legs, "seat to satay 5 paces 1.5s")
  expect has_row(legs, "taking some 1.5s")
  expect has_row(legs, "satay to stool 4 paces 1.2s")
  expect has_row(legs, "NEEDS BEFORE THE BUMP 4.2s")
  expect has_row(legs, "NEEDS AFTER THE BUMP 0.9s")
  expect has_row(errand([sri(), sri()], satay(), stool()), "Sri kenong 0.3s 9 4.2s 3 0.9s")
  expect has_row(stroll([sri()], "satay", satay().spot), "Sri kenong 0.3s 5 1.5s")
}

test "the same rest is shorter each time it comes round" {
  chart = parts([sri()], sample_tempo())
  expect has_row(chart, "Sri kenong . . . . . . . o . . . . . . . o")
  expect has_row(chart, "Sri kenong 8 19.2s 12.8s 8.0s 4.8s")
}

test "free time is counted from the last note and to the next" {
  expect has_row(parts_around([sri()], sample_tempo(), 37), "Sri kenong 32 5.0s 40 3.0s")
  expect has_row(parts_around([sri()], sample_tempo(), 40), "Sri kenong 40 0.0s 40 0.0s")
  expect has_row(parts_around([sri()], sample_tempo(), 1), "Sri kenong 0 2.4s 8 16.8s")
}

test "the pointer stands under its beat" {
  lines = parts_around([sri()], sample_tempo(), each(8, 40, 80)).lines().map(line => Text(line))
  column = lines[5].find('^') else panic("there's a pointer")
  expect lines[4][column] == 'o'
}

test "a note that compare shows outside a player's part has been explained" {
  expect reply(Game(3), "ask joko about his part").contains("I play on beat 12.")
  expect reply(Game(3), "compare joko 79").ends_with("Joko kempul 76 0.9s 80 0.3s")
  expect reply(Game(3), "compare karto 3").contains("Karto gong 0 7.2s 16")
  expect reply(Game(3), "help").contains("beats 0 and 80")
}
