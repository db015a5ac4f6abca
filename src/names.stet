// When a word names a player: by their own name, by their job, or by their instrument.
import ./time_words { is_direction, is_ordinal }
import ./troupe { Person }

// The cast list's words for the instruments, and two more for the drums. Some name the player by
// themselves, some say whose "gong" comes next, and the rest only go with a name.
table InstrumentWord | player: Person | is_name: Bool | picks_gong: Bool {
  big                | :karto         | false         | false
  tall               | :sri           | false         | true
  kettle             | :sri           | true          | true
  hanging            | :joko          | false         | true
  bamboo             | :ratna         | false         | false
  flute              | :ratna         | true          | false
  two                | :harjo         | false         | false
  string             | :harjo         | false         | false
  fiddle             | :harjo         | true          | false
  xylophone          | :endang        | true          | false
  rack               | :dimas         | true          | false
  small              | :dimas         | false         | true
  zither             | :wulan         | true          | false
  drum               | :tari          | true          | false
  kendang            | :tari          | true          | false
}

// The word "gongs" is true of any of their instruments.
const gong_players: List<Person> = [:karto, :sri, :joko, :dimas]

// Whether the first two words belong together in an instrument's name. If so, "two" isn't a number,
// and "of" doesn't start a charge.
pub fn starts_with_compound(words: [Text]) -> Bool {
  match words {
    ["two", "string", ..] => true
    ["rack", "of", next, ..] => next != "the" and is_part_of_name(next)
    else => false
  }
}

// These can go with anybody's name, as in "Bu Sri, the kenong player".
fn goes_with_any_name(word: Str) -> Bool {
  word is "mbah" | "bu" | "mas" | "mbak" | "pak" | "dik" | "ki" | "the" | "player" | "of"
}

// Unlike an instrument, these words can only mean a person.
table by_name_or_job(word: Str) -> Person? {
  "drummer"               => troupe.drummer
  "puppeteer" or "dalang" => troupe.puppeteer
  else                    => Person.from_name(word)
}

fn by_instrument(word: Str) -> Person? {
  if InstrumentWord.from_name(word) is some(known) and known.is_name { return known.player }
  Person.all.first_where(person => person.instrument == word)
}

fn person_named(word: Str) -> Person? { by_name_or_job(word) else by_instrument(word) }

pub fn is_part_of_name(word: Str) -> Bool {
  goes_with_any_name(word)
    or word == "gongs"
    or InstrumentWord.from_name(word) is not none
    or person_named(word) is not none
}

// Whether this word describes somebody's instrument, but not this person's.
pub fn describes_another(word: Str, person: Person) -> Bool {
  if word == "gongs" { return not gong_players.has(person) }
  InstrumentWord.from_name(word) is some(known) and known.player != person
}

// Says whom a word names. An instrument that tells the time, as in "the third big gong" or "after
// the siter's first note", names nobody.
pub fn person_at(words: [Text], at: Int) -> Person? {
  word = words[at]
  if Person.from_name(word) is some(person) { return person }

  lead = words[..at].last_items(3).last_where(earlier => earlier is not "the" | "big")
    else return person_named(word)
  if is_direction(lead) { return none }
  if word is "gong" | "gongs" {
    if is_ordinal(lead) { return none }
    if InstrumentWord.from_name(lead) is some(known) and known.picks_gong { return known.player }
  }

  person_named(word)
}

pub fn people_in(words: [Text]) -> List<Person> {
  var people = List<Person>()
  for at in 0..words.size {
    if person_at(words, at) is some(person) { people.push_unique(person) }
  }

  people
}

// Says whom a word names in a timing question. Everybody tells the time by the instruments, so
// there one stands for its player only if it's addressed, or "player" follows it.
pub fn listener_at(words: [Text], at: Int, is_addressed: Bool) -> Person? {
  is_meant =
    is_addressed or words[at + 1..] is ["player", ..] or by_name_or_job(words[at]) is not none
  if is_meant { person_at(words, at) } else { none }
}
