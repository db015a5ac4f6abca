// Which command a line is, and the grammar of `pace`.

test "an errand has at most one snack and one piece of furniture" {
  expect parse("pace Sri to the klepon and then the stool") == :pace([:sri], :klepon, :stool)
  expect parse("pace ladder") == :pace([], none, :ladder)
  expect parse(each("pace stool ladder", "pace satay klepon stool")) == :muddled(:bad_route)
}

test "any bytes at all are read as something" (line: List<u8>) {
  expect (parse(line) == :blank) == line.trim().is_empty()
}

test "a question can't be taken for an accusation, a hint or the end of the game" {
  opening = each("ask sri to", "should I", "I don't", "who would", "sri,", "never", "don't")
  expect parse("{opening} {each("accuse joko", "give up", "quit", "hint")}") is :ask(_, _)
    | :muddled(_)
}
