// What the game says when it can't do what was typed.
import ./command { Muddle }
import ./page
import ./props { Prop }
import ./rehearsal { Rehearsal }
import ./topics { Topic }
import ./troupe { Person }

pub table puzzled(muddle: Muddle) -> Str {
  :not_understood   => "The troupe looks at you politely. Try: ask sri. Or type help."
  :everyone_at_once => "Eight people answer at once, in perfect rhythm. Ask one at a time."
  :bad_beat         => "Give one beat from 1 to 80. Five beats after the second gong is: compare 37"
  :bad_route        => "Name one snack, one piece of furniture, or both, as in: pace satay stool"
  :bad_accusation   => "Name just one player, and nothing else, as in: accuse sri"
  :bad_timing       => "Name one suspect and one event, as in: ask sri when the crash came"
  :buried_command   => "Put the command first, as in: accuse sri"
}

pub const closing_time: Str = "The caretaker is jingling his keys. There's no time for another."
pub const one_event_only: Str = "Name one beat or one event, as in: compare crash"
pub const beat_unknown: Str = "Your notes don't give that beat yet. Try: hint"
pub const nothing_to_see: Str = "You can look at the snacks, or at anything on the map."

pub fn unmoved(prop: Prop) -> Text { "The {prop.name} stayed where it was put." }

pub fn cleared_already(person: Person) -> Text {
  "{person.full_name()} has been cleared, and is still drinking the tea."
}

// Says so if the topic is a person or a thing that isn't in the hall.
pub fn absence(hall: Rehearsal, topic: Topic) -> Text? {
  match topic {
    :snack(snack) if hall.dish(snack) is none => {
      brought = page.listed(hall.dishes.map(dish => Text(dish.snack.name)))
      "Nobody brought {snack.name} tonight, but there's {brought}."
    }
    :prop(prop) if hall.piece(prop) is none => "There's no {prop.name} here tonight. See the map."
    :person(person) if not hall.is_present(person) =>
      "{person.full_name()} couldn't come tonight, and will be sorry to have missed it."
    else => none
  }
}

// If any of these people isn't one of tonight's suspects, says why the first of them isn't.
pub fn exemption(hall: Rehearsal, people: [Person]) -> Text? {
  exempt = try people.first_where(person => hall.suspect(person) is none)
  absence(hall, :person(exempt))
    else "{exempt.full_name()} was busy on every beat, in full view, and isn't a suspect."
}
