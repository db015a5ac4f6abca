import ./samples { sample_tempo }

test "the drummer quickens right after every eighth beat" {
  tempo = sample_tempo()
  expect tempo.time_of(0) == 0
  expect tempo.time_of(8) == 192
  expect tempo.time_of(9) == 212
  expect tempo.between(30, 35) == 2 * 13 + 3 * 10
}

test "a rest that allows a stroll early on barely allows a sneeze later" {
  expect seconds(sample_tempo().between(0, 8)) == "19.2s"
  expect seconds(sample_tempo().between(72, 80)) == "2.4s"
}

test "a rest runs from one note to the next, even across a gong" {
  part = Part.of("oo.o", delay: 4)
  expect part.rest_around(17) == Rest { from: 8, to: 21 }
  expect part.rest_around(23) == Rest { from: 22, to: 24 }
  expect part.rest_around(22) == Rest { from: 22, to: 22 }
}

test "the first and last rests end at the notes that everybody plays" {
  part = Part.of("o", delay: 7)
  expect part.rest_around(3) == Rest { from: 0, to: 8 }
  expect part.rest_around(79) == Rest { from: 72, to: 80 }
}

test "a late pattern wraps into the next cycle" {
  part = Part.of("ooo", delay: 15)
  expect [16, 17, 18].all(beat => part.sounds_on(beat))
  expect not part.sounds_on(15) and not part.sounds_on(19)
}
