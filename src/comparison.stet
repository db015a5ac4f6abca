// Reads a comparison: whose parts, and at which beat or event.
part of command

// Whether this word is a number that counts gongs, or is added or taken away.
fn is_count_at(line: Line, at: Int) -> Bool {
  words = line.words
  if not is_number(words[at]) { return false }

  // A number that's part of a name counts only if signs set it apart from the rest of that name.
  if names.starts_with_compound(words[at..]) {
    return line.has_sign_before(at) and line.has_sign_after(at)
  }

  words[..at] is [.., "gong"] or line.has_sign_before(at)
}

// Whether a time is counted from a landmark, as in "7 beats after the third gong", "gong 3" or
// "crash + 2".
fn is_counted(line: Line) -> Bool {
  for at in 0..line.words.size {
    if is_count_at(line, at) { return true }
  }

  sentence = line.words.join(" ").replace("before and after", "around")
  sentence.words().any(word => is_direction(word) or is_distance(word) or is_ordinal(word))
}

fn parse_compare(line: Line) -> Command {
  if is_counted(line) { return :muddled(:bad_beat) }

  words = line.words
  numbers = words.filter(word => has_digit(word))
  if numbers.is_empty() {
    things = things_in(words).filter(thing => thing is not :snack(_))
    if things.is_empty() { return :compare(people_in(words), none) }
    return :compare_when(people_in(words), things)
  }

  if numbers is [digits] and digits.to_int() is some(beat) and 1 <= beat <= music.last_beat {
    return :compare(people_in(words), beat)
  }

  :muddled(:bad_beat)
}
