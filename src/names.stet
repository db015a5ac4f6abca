// When a word names a player: by their own name, by their job, or by their instrument.
import ./time_words { is_direction, is_ordinal }
import ./troupe { Person }

// The cast list's words for the instruments, and two more for the drums. Some name the player by
// themselves, some say whose "gong" comes next, and the rest only go with a name.
table InstrumentWord | player: Person | is_name: Bool | picks_gong: Bool {
  big                | :karto         | false         | false
  tall               | :sri           | false         | true
  kettle             | :sri           | true          | true
  hanging            | :joko          | false         | true
  bamboo             | :ratna         | false         | false
  flute              | :ratna         | true          | false
  two                | :harjo         | false         | false
  string             | :harjo         | false         | false
  fiddle             | :harjo         | true          | false
  xylophone          | :endang        | true          | false
  rack               | :dimas         | true          | false
  small              | :dimas         | false         | true
  zither             | :wulan         | true          | false
  drum               | :tari          | true          | false
  kendang            | :tari          | true          | false
}

// The word "gongs" is true of any of their instruments.
const gong_players: List<Person> = [:karto, :sri, :joko, :dimas]

// Whether the first two words belong together in an instrument's name. If so, "two" isn't a number,
// and "of" doesn't start a charge.
pub fn starts_with_compound(words: [Str]) -> Bool {
  match words {
    ["two", "string", ..] => true
    ["rack", "of", next, ..] => next != "the" and is_part_of_name(next)
    else => false
  }
}

// These can go with anybody's name, as in "Bu Sri, the kenong player".
fn goes_with_any_name(word: Str) -> Bool {
  word is "mbah" | "bu" | "mas" | "mbak" | "pak" | "dik" | "ki" | "the" | "player" | "of"
}

// Unlike an instrument, a job can only mean a person.
table by_job(word: Str) -> Person? {
  "drummer"               => troupe.drummer
  "puppeteer" or "dalang" => troupe.puppeteer
  else                    => none
}

fn by_instrument(word: Str) -> Person? {
  if InstrumentWord.from_name(word) is some(known) and known.is_name { return known.player }
  Person.all.first_where(person => person.instrument == word)
}

fn by_job_or_instrument(word: Str) -> Person? { by_job(word) else by_instrument(word) }

pub fn is_part_of_name(word: Str) -> Bool {
  goes_with_any_name(word)
    or word == "gongs"
    or InstrumentWord.from_name(word) is not none
    or (Person.from_name(word) else by_job_or_instrument(word)) is not none
}

// Whether this word describes somebody's instrument, but not this person's.
pub fn describes_another(word: Str, person: Person) -> Bool {
  if word == "gongs" { return not gong_players.has(person) }
  InstrumentWord.from_name(word) is some(known) and known.player != person
}

// Says whom a word names. An instrument that tells the time, as in "the third big gong" or "after
// the siter's first note", names nobody.
pub fn person_at(words: [Str], at: Int) -> Person? {
  word = words[at]
  if Person.from_name(word) is some(person) { return person }

  lead = words[..at].last_items(3).last_where(earlier => earlier is not "the" | "big")
    else return by_job_or_instrument(word)
  if is_direction(lead) { return none }
  if word is "gong" | "gongs" {
    if is_ordinal(lead) { return none }
    if InstrumentWord.from_name(lead) is some(known) and known.picks_gong { return known.player }
  }

  by_job_or_instrument(word)
}

pub fn people_in(words: [Str]) -> List<Person> {
  var people = List<Person>()
  for at in 0..words.size {
    if person_at(words, at) is some(person) { people.push_unique(person) }
  }

  people
}

// Says whom a word names in a timing question. Everybody tells the time by the instruments, so
// there one stands for its player only if it's addressed, or "player" follows it.
pub fn listener_at(words: [Str], at: Int, is_addressed: Bool) -> Person? {
  is_person = (Person.from_name(words[at]) else by_job(words[at])) is not none
  is_meant = is_person or is_addressed or words[at + 1..] is ["player", ..]
  if is_meant { person_at(words, at) } else { none }
}
