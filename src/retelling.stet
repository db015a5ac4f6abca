// Tells the whole pratfall, a beat at a time.
import ./music { Beat, Tenths, seconds, sounds_at }
import ./mystery { Mystery }
import ./page
import ./props { Prop, Snack }
import ./speech
import ./staging { Event }

table tumble(prop: Prop) -> Str {
  :stool     => "The stool thinks it over on two legs, then on one, and goes over."
  :ladder    => "The ladder comes down the wall rung by rung, like a guest of honor."
  :broom     => "The broom topples at last, with the air of a lifelong ambition."
  :bucket    => "The bucket overturns, and sets out across the floor on its rim."
  :mat       => "The mat bursts its string and unrolls, as if for royalty."
  :bicycle   => "The bicycle sets off with nobody aboard, ringing once to be polite."
  :parasol   => "The parasol springs open, and cartwheels away in gold fringe."
  :melon     => "The melon begins to roll. Its occasion has come."
  :bench     => "The bench goes down at one end, and therefore up at the other."
  :plank     => "The plank discovers that it has been a catapult all along."
  :deckchair => "The deckchair snaps shut like a crocodile."
}

table strike(prop: Prop) -> Str {
  :stool                         => "The stool's last leg kicks"
  :ladder                        => "The ladder's top rung finds"
  :broom                         => "The broom's handle raps"
  :bucket                        => "The bucket wobbles to a halt, almost, and nudges"
  :mat                           => "The very last inch of the mat slaps"
  :bicycle                       => "The bicycle parks itself in"
  :parasol                       => "One spoke of the parasol hooks"
  :melon                         => "The melon arrives, with all its weight, at"
  :bench or :plank or :deckchair => "It strikes"
}

table in_motion(event: Event) -> Str? {
  :fall(:stool)     => "The stool rolls in a half circle, looking for somebody to blame."
  :fall(:ladder)    => "The ladder is long, and some of it is still arriving."
  :fall(:broom)     => "The broom bounces, and slides on."
  :fall(:bucket)    => "Woing, woing, woing, says the bucket."
  :fall(:mat)       => "There turns out to be more mat."
  :fall(:bicycle)   => "The bicycle keeps to the left."
  :fall(:parasol)   => "The parasol does a little of the peacock dance."
  :fall(:melon)     => "The melon gathers speed, and a sense of purpose."
  :fall(:bench) or :fall(:plank) or :fall(:deckchair) => "Hero and ogre both pause to look up."
  :crash            => "One plate goes round, and round, and round."
  :sandal or :gecko => none
}

table helping(snack: Snack) -> Str {
  :klepon   => "eases the lid off the klepon"
  :satay    => "selects a skewer of satay, and dips it"
  :tempeh   => "draws a slice from the very bottom of the tempeh"
  :lemper   => "starts unpinning a lemper"
  :martabak => "attacks the string on the martabak"
  :krupuk   => "unscrews the krupuk jar, pianissimo"
}

const lingering: List<Text> = [
  "Fingers at work.",
  "Bliss.",
  "Chewing, strictly in time.",
  "One more can't hurt.",
  "One for the journey.",
  "The gap on the plate is artfully rearranged.",
]

// What the drum says, to fill a beat on which nothing else happens.
const drum_syllables: List<Text> = ["Dhung.", "Tak.", "Dlang.", "Thung."]

// When the culprit did each thing, as times from the opening note. They leave on their own note,
// and spend any time that's to spare at the dish.
pub data Itinerary {
  leaves_seat: Tenths,
  reaches_dish: Tenths,
  leaves_dish: Tenths,
  bumps: Tenths,
  sits: Tenths,
}

pub fn itinerary(mystery: Mystery) -> Itinerary {
  // The story has the culprit gone only between two notes, with time to take the snack.
  spec part = mystery.culprit().part
  claim result.leaves_seat <= result.reaches_dish
  claim result.reaches_dish + mystery.accident.incident.dish.snack.serving_time
    <= result.leaves_dish
  claim result.leaves_dish <= result.bumps <= result.sits
  claim result.bumps == sounds_at(mystery.rehearsal.tempo, mystery.accident.incident.beat)
  claim every beat in 0..=music.last_beat {
    if part.sounds_on(beat) {
      not (result.leaves_seat < sounds_at(mystery.rehearsal.tempo, beat) < result.sits)
    }
  }

  proof music.beats_are_in_order(mystery.rehearsal.tempo)
  culprit = mystery.culprit()
  incident = mystery.accident.incident
  tempo = mystery.rehearsal.tempo
  leaves_seat = tempo.time_of(culprit.part.rest_around(incident.beat).from)
  bumps = tempo.time_of(incident.beat)
  Itinerary {
    leaves_seat,
    reaches_dish: leaves_seat + culprit.walk_time(culprit.seat, incident.dish.spot),
    leaves_dish: bumps - culprit.walk_time(incident.dish.spot, incident.bumped.spot),
    bumps,
    sits: bumps + culprit.walk_time(incident.bumped.spot, culprit.seat),
  }
}

fn mishap(mystery: Mystery, event: Event) -> Text {
  chain = mystery.accident.chain
  match event {
    :fall(prop) => {
      at = chain.find(prop) else panic("only the chain falls")
      push = if at == 0 {
        "BUMP. {mystery.culprit().person.called} meets the {prop.name}, and tries to steady it "
          + "with a hand covered in {mystery.accident.incident.dish.snack.trace}."
      } else {
        "{strike(chain[at - 1])} the {prop.name}."
      }

      flight = " On it are Ki Darmo's sandal and the RICE POT, which sails past the lamp, "
        + "three times the size of the hero, and with better posture."
      "{push} {tumble(prop)}{if prop == mystery.accident.thrower() { flight } else { "" }}"
    }
    :crash => "CRASH. The rice pot comes down in forty enamel plates. The band plays on."
    :sandal => "The sandal, which went higher, lands on the ogre king. It is a clean win."
    :gecko => "The gecko, who can see all this from the rafters, remarks: \"Tokek.\""
  }
}

// Tells what the culprit has done since the beat before.
fn moves(mystery: Mystery, beat: Beat) -> List<Text> {
  plan = itinerary(mystery)
  name = mystery.culprit().person.called
  from = mystery.rehearsal.tempo.time_of(beat - 1)
  now = mystery.rehearsal.tempo.time_of(beat)

  var told = List<Text>()
  if from < plan.reaches_dish <= now {
    told.push("{name} {helping(mystery.accident.incident.dish.snack)}.")
  }

  if from <= plan.leaves_dish < now { told.push("{name} starts back, with eyes shut for joy.") }
  if from < plan.sits <= now { told.push("{name} sits down, the picture of concentration.") }
  told
}

// Fills a beat on which nothing new happens.
fn meanwhile(mystery: Mystery, beat: Beat) -> Text {
  plan = itinerary(mystery)
  now = mystery.rehearsal.tempo.time_of(beat)
  stride = mystery.culprit().person.stride
  (doing, goal, arrives) = if now < plan.reaches_dish {
    ("Tiptoe", "the {mystery.accident.incident.dish.snack.name}", plan.reaches_dish)
  } else if now <= plan.leaves_dish {
    return lingering[beat % lingering.size]
  } else if now < plan.bumps {
    ("Tiptoe", "disaster", plan.bumps)
  } else if now < plan.sits {
    ("Scurry", "the {mystery.culprit().person.instrument}", plan.sits)
  } else {
    just_now = mystery.accident.happenings.filter(happening => happening.beat == beat - 1)
    return just_now.filter_map(happening => in_motion(happening.event)).first()
      else drum_syllables[beat % drum_syllables.size]
  }

  "{doing}: {(arrives - now).ceil_div(stride).with_noun("pace", "paces")} to {goal}."
}

fn tell_beat(mystery: Mystery, beat: Beat) -> Text {
  culprit = mystery.culprit()
  rest = culprit.part.rest_around(mystery.accident.incident.beat)
  name = culprit.person.called

  var told = moves(mystery, beat)
  if beat == rest.from {
    told.push("{name} plays a lovely note, smells food, and is gone before it fades.")
  }

  if beat == rest.to {
    told.push(
      "{name} comes in on the {culprit.person.instrument}, dead on time, having just swallowed."
    )
  }

  for happening in mystery.accident.happenings {
    if happening.beat == beat { told.push(mishap(mystery, happening.event)) }
  }

  if told.is_empty() { told.push(meanwhile(mystery, beat)) }
  if beat % music.cycle_beats == 0 {
    told.insert(0, "GONG, the {speech.ordinal(beat / music.cycle_beats)}.")
  }

  if beat % music.stretch_beats == 0 { told.push("Bu Tari pushes the tempo.") }
  told.join(" ")
}

pub fn beat_by_beat(mystery: Mystery) -> Text {
  rest = mystery.culprit().part.rest_around(mystery.accident.incident.beat)
  var lines: List<Text> = ["beat   watch"]
  for beat in rest.from..=max(rest.to, mystery.accident.beat_of(:sandal)) {
    watch = seconds(mystery.rehearsal.tempo.between(rest.from, beat))
    label = "{"{beat}".pad_start(4)}{watch.pad_start(8)}  "
    lines.push(page.hanging(label, tell_beat(mystery, beat)))
  }

  page.rows(lines)
}
