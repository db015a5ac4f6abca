// Naming somebody or something that's absent, or above suspicion.
import ./dossier { reply }
import ./game { Game }

test "people and things that aren't there are said not to be" {
  expect reply(Game(3), each("ask harjo", "ask sri about harjo"))
    .starts_with("Pak Harjo couldn't come")
  expect reply(Game(3), "look at the melon").starts_with("There's no melon")
  expect reply(Game(3), "ask sri about lemper").starts_with("Nobody brought lemper")
}

test "only tonight's suspects are paced and compared, and only to places in the hall" {
  expect reply(Game(3), each("pace harjo satay stool", "compare sri harjo"))
    .starts_with("Pak Harjo couldn't")
  expect reply(Game(3), each("pace tari stool", "compare drums 37")).starts_with("Bu Tari was busy")
  expect reply(Game(3), "pace satay melon").starts_with("There's no melon")
  expect reply(Game(3), each("pace", "pace sri")) == puzzled(:bad_route)
  expect reply(Game(3), "compare sri joko 37").contains("Joko")
  expect not reply(Game(3), "compare sri joko 37").contains("Karto")
}
