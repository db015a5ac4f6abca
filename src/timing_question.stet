// Reads a hard night's question with the word "when".
part of command

// Returns how many words at the start of a clause address somebody, as in "ask the gong when".
// None do in "the gong rang when".
fn address_size(clause: [Str]) -> Int {
  end = clause.find_where(word => not is_part_of_address(word) and word is not "and" | "or")
    else return clause.size
  is_asked = clause[..end].any(word => is_greeting(word))
  starts_question =
    clause[end] is "when" | "tell" | "do" | "can" or thing_named(clause[end]) is not none
  if is_asked or starts_question { end } else { 0 }
}

// Only the opening of a line addresses anybody, though it may run over several clauses.
fn listeners_in(line: Line) -> List<Person> {
  var people = List<Person>(), is_opening = true
  for words in line.clauses() {
    addressing = if is_opening { address_size(words) } else { 0 }
    if addressing < words.size { is_opening = false }
    for at in 0..words.size {
      if names.listener_at(words, at, at < addressing) is some(person) {
        people.push_unique(person)
      }
    }
  }

  people
}

// There are only three timing questions, so neither the listener nor the command is guessed.
fn parse_timing(line: Line) -> Command {
  words = line.words
  if words.any(word => word is "accuse" | "compare" | "pace") { return :muddled(:buried_command) }

  [who] = listeners_in(line) else return :muddled(:bad_timing)
  :ask_when(who, things_in(words))
}
