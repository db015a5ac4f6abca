test "a line's words are its runs of ASCII letters and digits" (typed: List<u8>) {
  spaced = typed.map(byte => if byte.is_letter() or byte.is_digit() { byte } else { ' ' })
  expect Line(typed).words.map(word => Text(word)) == spaced.words().map(word => word.utf8_lossy())
}

fn clauses_of(typed: Str) -> Text {
  Line(typed).clauses().map(words => words.join(" ")).join("/")
}

test clauses_of {
  "a b, c: d; e. f? g! h" => "a b/c/d/e/f/g/h"
  "...a?! b-c's..."       => "a/b c s"
  "?!"                    => ""
}

fn last_comma_of(typed: Str) -> Int? { Line(typed).last_comma() }

test last_comma_of {
  "a b"     => none
  ", a b"   => 0
  "a, b, c" => 2
  "a, b,"   => 2
}

fn before_foreign(typed: Str) -> Text? { (try Line(typed).words_before_foreign()).join(" ") }

test before_foreign {
  "a “b” c"  => none
  "a b не c" => "a b"
  "a b éc"   => "a b"
  "a forêt"  => "a"
  "éa b"     => ""
}
