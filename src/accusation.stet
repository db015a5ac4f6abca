// Reads an accusation: one player's name, and then perhaps a charge.
part of command

// Whether this word goes on from who did it to what they did, as in "of taking the satay".
fn starts_charge(words: [Str], at: Int) -> Bool {
  if names.starts_with_compound(words[at - 1..]) { return false }

  word = words[at]
  word is "of" | "for" | "who" | "because" | "with" | "at" | "on" or thing_named(word) is not none
}

// An accusation can cost the game, so no word is skipped until the charge begins, whatever its
// alphabet. It might be a "not", or another name that's mistyped.
fn parse_accusation(line: Line) -> Command {
  [person] = people_in(line.words) else return :muddled(:bad_accusation)
  before_foreign = line.words_before_foreign()
  words = command_in(before_foreign else line.words)

  var is_named = false
  for at in 1..words.size {
    if is_named and starts_charge(words, at) { return :accuse(person) }

    word = words[at]
    is_known = is_part_of_name(word) or word is "you" | "please" | "now"
    if not is_known or names.describes_another(word, person) { return :muddled(:bad_accusation) }
    if person_at(words, at) is not none { is_named = true }
  }

  // No charge began, so a foreign word can't be part of one.
  if before_foreign is none { :accuse(person) } else { :muddled(:bad_accusation) }
}
