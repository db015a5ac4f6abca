// The words with which a line tells the time, as in "two beats after the third gong".

pub fn is_direction(word: Str) -> Bool {
  word is "before" | "after" | "following" | "since" | "until"
}

pub fn is_distance(word: Str) -> Bool {
  word is "earlier" | "later" | "beats" | "strokes" | "past" | "from"
}

pub table is_ordinal(word: Str) -> Bool {
  "first" or "second" or "third" or "fourth" or "fifth" => true
  "1st" or "2nd" or "3rd" or "4th" or "5th" => true
  "next" or "last" or "final"               => true
  else                                      => false
}

pub fn has_digit(word: Str) -> Bool { word.bytes.any(byte => byte.is_digit()) }

// The witnesses spell out their counts up to twelve.
pub table is_number(word: Str) -> Bool {
  "one" or "two" or "three" or "four" or "five" or "six" => true
  "seven" or "eight" or "nine" or "ten" or "eleven" or "twelve" => true
  else => has_digit(word)
}
