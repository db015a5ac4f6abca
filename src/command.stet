// Reads what the player types. It looks for words that it knows, so a whole question works as well
// as a terse command.
part question, timing_question

import ./line { Line }
import ./music { Beat }
import ./names { is_part_of_name, people_in, person_at }
import ./night { Night }
import ./props { Prop, Snack }
import ./time_words { has_digit, is_direction, is_distance, is_number, is_ordinal }
import ./topics { Topic, has_phrase, thing_named, things_in, topic_in }
import ./troupe { Person }

// The ways that a line can fail to be a command.
pub type Muddle =
  | not_understood
  | everyone_at_once
  | bad_beat
  | bad_route
  | bad_accusation
  | bad_timing
  | buried_command

pub type Command =
  | blank
  | help
  | cast
  | tempo
  | notes
  | hint
  | map
  | give_up
  | quit
  | ask(who: Person?, about: Topic)
  | ask_when(who: Person, things: List<Topic>)
  | look(Topic)
  | pace(who: List<Person>, snack: Snack?, prop: Prop?)
  | compare(who: List<Person>, at: Beat?)
  | compare_when(who: List<Person>, things: List<Topic>)
  | accuse(Person)
  | muddled(Muddle)

// A command may have one word before it, as in "I accuse Sri".
fn command_in(words: [Text]) -> [Text] {
  if words.first() is some("i" | "please") { words[1..] } else { words }
}

fn parse_look(words: [Text]) -> Command {
  if topic_in(words) is some(topic) { return :look(topic) }
  if people_in(words).first() is some(person) { return :look(:person(person)) }
  if words.all(word => word is "at" | "the" | "around" | "hall" | "map") { return :map }
  if words.any(word => word is "lamp" | "screen" | "furniture") { return :map }
  :look(:unknown)
}

fn parse_pace(words: [Text]) -> Command {
  var snacks = List<Snack>(), props = List<Prop>()
  for thing in things_in(words) {
    match thing {
      :snack(snack) => snacks.push_unique(snack)
      :prop(prop) => props.push_unique(prop)
      else => {}
    }
  }

  if snacks.size > 1 or props.size > 1 { return :muddled(:bad_route) }

  :pace(people_in(words), snacks.first(), props.first())
}

// Whether this word is a number that counts gongs, or is added or taken away.
fn is_count_at(line: Line, at: Int) -> Bool {
  words = line.words
  if not is_number(words[at]) { return false }

  // A number that's part of a name counts only if signs set it apart from the rest of that name.
  if names.starts_with_compound(words[at..]) {
    return line.has_sign_before(at) and line.has_sign_after(at)
  }

  words[..at] is [.., "gong"] or line.has_sign_before(at)
}

// Whether a time is counted from a landmark, as in "7 beats after the third gong", "gong 3" or
// "crash + 2".
fn is_counted(line: Line) -> Bool {
  for at in 0..line.words.size {
    if is_count_at(line, at) { return true }
  }

  sentence = line.words.join(" ").replace("before and after", "around")
  sentence.words().any(word => is_direction(word) or is_distance(word) or is_ordinal(word))
}

fn parse_compare(line: Line) -> Command {
  if is_counted(line) { return :muddled(:bad_beat) }

  words = line.words
  numbers = words.filter(word => has_digit(word))
  if numbers.is_empty() {
    things = things_in(words).filter(thing => thing is not :snack(_))
    if things.is_empty() { return :compare(people_in(words), none) }
    return :compare_when(people_in(words), things)
  }

  if numbers is [digits] and digits.to_int() is some(beat) and 1 <= beat <= music.last_beat {
    return :compare(people_in(words), beat)
  }

  :muddled(:bad_beat)
}

// Whether this word goes on from who did it to what they did, as in "of taking the satay".
fn starts_charge(words: [Text], at: Int) -> Bool {
  if names.starts_with_compound(words[at - 1..]) { return false }

  word = words[at]
  word is "of" | "for" | "who" | "because" | "with" | "at" | "on" or thing_named(word) is not none
}

// An accusation can cost the game, so no word is skipped until the charge begins, whatever its
// alphabet. It might be a "not", or another name that's mistyped.
fn parse_accusation(line: Line) -> Command {
  [person] = people_in(line.words) else return :muddled(:bad_accusation)
  before_foreign = line.words_before_foreign()
  words = command_in(before_foreign else line.words)

  var is_named = false
  for at in 1..words.size {
    if is_named and starts_charge(words, at) { return :accuse(person) }

    word = words[at]
    is_known = is_part_of_name(word) or word is "you" | "please" | "now"
    if not is_known or names.describes_another(word, person) { return :muddled(:bad_accusation) }
    if person_at(words, at) is not none { is_named = true }
  }

  // No charge began, so a foreign word can't be part of one.
  if before_foreign is none { :accuse(person) } else { :muddled(:bad_accusation) }
}

pub fn parse(typed: [u8], night: Night = :ordinary) -> Command {
  claim if result is :ask_when(_, _) { night == :hard }

  if typed.trim() == "?" { return :help }
  if typed.trim().is_empty() { return :blank }

  line = Line(typed)
  words = command_in(line.words)
  match words {
    ["help", ..] | ["commands"] => :help
    ["who"] | ["cast"] | ["troupe"] | ["players"] | ["suspects"] => :cast
    ["tempo"] => :tempo
    ["notes"] | ["notebook"] => :notes
    ["hint", ..] => :hint
    ["map", ..] => :map
    ["give", "up"] => :give_up
    ["quit"] | ["exit"] => :quit
    ["look" | "examine" | "inspect", ..] => parse_look(words[1..])
    ["pace", ..] => parse_pace(words[1..])
    ["compare" | "parts" | "lay", ..] => parse_compare(line)
    ["accuse", ..] => parse_accusation(line)
    _ if night == :hard and words.has("when") => parse_timing(line)
    else => parse_question(line)
  }
}
