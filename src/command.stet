// Reads what the player types. It looks for words that it knows, so a whole question works as well
// as a terse command. The words are in names, topics and time_words, and each longer grammar is a
// part of this module.
part accusation, comparison, question, timing_question

import ./line { Line }
import ./music { Beat }
import ./names { is_part_of_name, people_in, person_at }
import ./night { Night }
import ./props { Prop, Snack }
import ./time_words { has_digit, is_direction, is_distance, is_number, is_ordinal }
import ./topics { Topic, has_phrase, thing_named, things_in, topic_in }
import ./troupe { Person }

// The ways that a line can fail to be a command.
pub type Muddle =
  | not_understood
  | everyone_at_once
  | bad_beat
  | bad_route
  | bad_accusation
  | bad_timing
  | buried_command

pub type Command =
  | blank
  | help
  | cast
  | tempo
  | notes
  | hint
  | map
  | give_up
  | quit
  | ask(who: Person?, about: Topic)
  | ask_when(who: Person, things: List<Topic>)
  | look(Topic)
  | pace(who: List<Person>, snack: Snack?, prop: Prop?)
  | compare(who: List<Person>, at: Beat?)
  | compare_when(who: List<Person>, things: List<Topic>)
  | accuse(Person)
  | muddled(Muddle)

// A command may have one word before it, as in "I accuse Sri".
fn command_in(words: [Str]) -> [Str] {
  if words.first() is some("i" | "please") { words[1..] } else { words }
}

fn parse_look(words: [Str]) -> Command {
  if topic_in(words) is some(topic) { return :look(topic) }
  if people_in(words).first() is some(person) { return :look(:person(person)) }
  if words.all(word => word is "at" | "the" | "around" | "hall" | "map") { return :map }
  if words.any(word => word is "lamp" | "screen" | "furniture") { return :map }
  :look(:unknown)
}

fn parse_pace(words: [Str]) -> Command {
  var snacks = List<Snack>(), props = List<Prop>()
  for thing in things_in(words) {
    match thing {
      :snack(snack) => snacks.push_unique(snack)
      :prop(prop) => props.push_unique(prop)
      else => {}
    }
  }

  if snacks.size > 1 or props.size > 1 { return :muddled(:bad_route) }

  :pace(people_in(words), snacks.first(), props.first())
}

pub fn parse(typed: [u8], night: Night = :ordinary) -> Command {
  claim if result is :ask_when(_, _) { night == :hard }

  if typed.trim() == "?" { return :help }
  if typed.trim().is_empty() { return :blank }

  lowered = typed.lower_ascii()
  line = Line(lowered)
  words = command_in(line.words)
  match words {
    ["help", ..] | ["commands"] => :help
    ["who"] | ["cast"] | ["troupe"] | ["players"] | ["suspects"] => :cast
    ["tempo"] => :tempo
    ["notes"] | ["notebook"] => :notes
    ["hint", ..] => :hint
    ["map", ..] => :map
    ["give", "up"] => :give_up
    ["quit"] | ["exit"] => :quit
    ["look" | "examine" | "inspect", ..] => parse_look(words[1..])
    ["pace", ..] => parse_pace(words[1..])
    ["compare" | "parts" | "lay", ..] => parse_compare(line)
    ["accuse", ..] => parse_accusation(line)
    _ if night == :hard and words.has("when") => parse_timing(line)
    else => parse_question(line)
  }
}
