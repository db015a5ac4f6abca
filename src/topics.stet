// The words for what a line is about: the snacks, the furniture, the noises and general subjects.
import ./props { Prop, Snack }
import ./troupe { Person }

pub type Topic =
  | story
  | part
  | tempo
  | guilt
  | food
  | snack(Snack)
  | prop(Prop)
  | pot
  | crash
  | sandal
  | gecko
  | person(Person)
  | unknown

table thing_alias(word: Str) -> Topic? {
  "sugar"                         => :snack(:klepon)
  "peanut" or "sate"              => :snack(:satay)
  "chili" or "tempe"              => :snack(:tempeh)
  "sticky"                        => :snack(:lemper)
  "chocolate"                     => :snack(:martabak)
  "crumbs" or "crackers"          => :snack(:krupuk)
  "bike"                          => :prop(:bicycle)
  "umbrella"                      => :prop(:parasol)
  "watermelon"                    => :prop(:melon)
  "chair"                         => :prop(:deckchair)
  "pot" or "rice" or "silhouette" => :pot
  "crash"                         => :crash
  "sandal"                        => :sandal
  "gecko"                         => :gecko
  else                            => none
}

table subject(word: Str) -> Topic? {
  "part" or "parts" or "play" or "playing" or "played" or "note" or "notes" => :part
  "rest" or "rests" or "alibi" or "where" or "instrument" or "walk" => :part
  "tempo" or "speed" or "speeding" or "fast" or "faster" or "music" => :tempo
  "snack" or "snacks" or "food" or "hungry" or "eat" or "ate" or "smear" => :food
  "guilty" or "confess" or "culprit" or "sneak" or "leave" or "innocent" => :guilt
  else => none
}

const story_words: List<Text> = [
  "see", "saw", "hear", "heard", "notice", "noticed", "happened", "story", "know", "remember",
  "when", "time", "furniture", "fell", "bump", "bumped",
]

pub fn thing_named(word: Str) -> Topic? {
  if Snack.from_name(word) is some(snack) { return :snack(snack) }
  if Prop.from_name(word.trim_suffix("s")) is some(prop) { return :prop(prop) }
  thing_alias(word)
}

// Rice is the pot, unless it's part of a snack's name. "Sticky rice balls" are rice balls.
fn thing_at(words: [Str], at: Int) -> Topic? {
  match words[at..] {
    ["rice", "ball" | "balls", ..] => :snack(:klepon)
    ["rice", "crackers", ..] => none  // The next word names them.
    ["sticky", "rice", "ball" | "balls" | "crackers", ..] => none
    ["rice", ..] if words[..at] is [.., "sticky"] => none
    else => thing_named(words[at])
  }
}

pub fn things_in(words: [Str]) -> List<Topic> {
  var things = List<Topic>()
  for at in 0..words.size {
    if thing_at(words, at) is some(thing) { things.push(thing) }
  }

  things
}

pub fn has_phrase(words: [Str], phrases: [Str]) -> Bool {
  sentence = " {words.join(" ")} "
  phrases.any(phrase => sentence.contains(" {phrase} "))
}

// A thing that's named outweighs a general subject, as in "how fast did the ladder fall".
pub fn topic_in(words: [Str]) -> Topic? {
  if things_in(words).first() is some(thing) { return thing }
  if words.filter_map(word => subject(word)).first() is some(topic) { return topic }
  if has_phrase(words, ["do it", "did it", "it you"]) { return :guilt }
  none
}

pub fn asks_for_story(words: [Str]) -> Bool { words.any(word => story_words.has(word)) }
