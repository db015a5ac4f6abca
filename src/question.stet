// Reads a question: whom it's put to, and what it's about.
part of command

const everybody_phrases: List<Text> = [
  "everyone", "everybody", "ask all", "to all", "you all", "them all", "all of you",
  "all the players",
]

fn is_greeting(word: Str) -> Bool {
  word is "ask" | "talk" | "speak" | "question" | "hello" | "hi"
}

// An address is made of greetings, names and small words, as in "please talk to Bu Sri".
fn is_part_of_address(word: Str) -> Bool {
  is_greeting(word) or word is "to" | "with" | "please" | "i" or is_part_of_name(word)
}

// Moves a closing name to the front, as in "What about the ladder, Sri?", unless the question opens
// with one.
fn listener_first(line: Line) -> List<Str> {
  words = line.words
  comma = line.last_comma() else return words
  opening = words[..words.find_where(word => not is_part_of_address(word)) else words.size]
  closing = words[comma..]
  if not people_in(opening).is_empty() or not closing.all(word => is_part_of_address(word)) {
    return words
  }

  closing + words[..comma]
}

// Names before "about" say who's being asked, and names after it are the topic.
fn parse_question(line: Line) -> Command {
  words = listener_first(line)
  about = words.find_where(word => word == "about") else words.size
  who = people_in(words[..about]).first()
  if who is none and has_phrase(words, everybody_phrases) { return :muddled(:everyone_at_once) }

  if people_in(words[about..]).first() is some(other) { return :ask(who, :person(other)) }
  if topic_in(words) is some(topic) { return :ask(who, topic) }
  if topics.asks_for_story(words) { return :ask(who, :story) }
  if who is none { return :muddled(:not_understood) }

  :ask(who, if words.all(word => is_part_of_address(word)) { :story } else { :unknown })
}
