// The words for the snacks and the furniture.
import ./command { parse }
import ./dossier { reply }
import ./game { Game }
import ./night { Night }

test "each thing is known by its own name, and a snack by its smear too" {
  for prop in Prop.all {
    expect parse("look at the {prop.name}") == :look(:prop(prop))
  }

  for snack in Snack.all {
    expect parse("look at the {snack.name}") == :look(:snack(snack))
    expect parse("look at the {snack.trace}") == :look(:snack(snack))
  }
}

test thing_named {
  "bike"       => :prop(:bicycle)
  "umbrella"   => :prop(:parasol)
  "watermelon" => :prop(:melon)
  "chair"      => :prop(:deckchair)
  "stools"     => :prop(:stool)
  "crackers"   => :snack(:krupuk)
}

test "sticky rice is a snack, and the rice pot isn't" {
  expect parse("look at the sticky rice") == :look(:snack(:lemper))
  expect parse("look at the rice pot") == :look(:pot)
  expect parse("look around") == :map
}

test "every command reads a thing's other names as it reads its own" (other: Prop, night: Night) {
  (phrase, name) = each(
    ("rice ball", "klepon"),
    ("Green rice balls", "green klepon"),
    ("rice-balls", "klepon"),
    ("sticky rice balls", "klepon"),
    ("rice crackers", "krupuk"),
    ("sticky rice", "lemper"),
    ("rice", "pot"),
  )
  for opening in [
    "look at",
    "pace",
    "pace sri",
    "compare",
    "ask sri about",
    "what about",
    "ask sri when",
    "accuse sri of taking",
  ] {
    for things in ["the X", "X {other.name}", "{other.name} X", "X X", "X satay", "X rice"] {
      line = "{opening} {things}"
      expect parse(line.replace("X", phrase), night) == parse(line.replace("X", name), night)
    }
  }
}

test "a timing question doesn't take a snack for the rice pot" {
  expect parse("ask sri when the sticky rice went", :hard) == :ask_when(:sri, [:snack(:lemper)])
  expect parse("ask sri when the rice balls went", :hard) == :ask_when(:sri, [:snack(:klepon)])
  expect parse("ask sri when the rice flew", :hard) == :ask_when(:sri, [:pot])
}

// Mystery 3 has klepon, and no krupuk.
test "rice balls are the klepon and rice crackers the krupuk, but rice is the pot" {
  (line, plain, opening) = each(
    ("look rice balls", "look klepon", "You try the snacks"),
    ("pace rice balls ladder", "pace klepon ladder", "Each in turn tiptoes to the klepon"),
    ("ask sri about the rice ball", "ask sri about the klepon", "Bu Sri: \"You haven't eaten?"),
    ("look rice crackers", "look krupuk", "Nobody brought krupuk tonight"),
    ("compare rice crackers", "compare", "They hum their parts"),
    ("look rice", "look pot", "The rice pot sits upright"),
  )
  expect reply(Game(3), line) == reply(Game(3), plain) and reply(Game(3), line).starts_with(opening)
}
