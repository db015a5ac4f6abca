// The words for the food and the furniture.
import ./music { Beat, seconds }
import ./page
import ./props { Prop, Snack }
import ./rehearsal { Rehearsal }
import ./staging { Event }

table fell(prop: Prop) -> Str {
  :stool                         => "went over"
  :ladder                        => "came down"
  :broom                         => "toppled"
  :bucket                        => "overturned"
  :mat                           => "unrolled"
  :bicycle                       => "set off"
  :parasol                       => "sprang open"
  :melon                         => "began to roll"
  :bench or :plank or :deckchair => "flung the rice pot"
}

// Names the instant of an event, as in "the stool went over".
pub fn clause(event: Event) -> Text {
  match event {
    :fall(prop) => "the {prop.name} {fell(prop)}"
    :crash => "the crash came"
    :sandal => "the sandal landed"
    :gecko => "the gecko called"
  }
}

// As in "The stool went over on beat 31."
pub fn on_beat(event: Event, beat: Beat) -> Text {
  "{page.capitalized(clause(event))} on beat {beat}."
}

pub table sound(event: Event) -> Str {
  :fall(:stool)     => "There was a clonk, and then three smaller clonks, one for each leg."
  :fall(:ladder)    => "There was a long bamboo rattle, rather like a bad angklung."
  :fall(:broom)     => "There was a swish, and a smack like a scolding."
  :fall(:bucket)    => "There was a clang, and it wasn't in any tuning that we use."
  :fall(:mat)       => "There was a flap-flap-flap, getting faster, like the rest of us."
  :fall(:bicycle)   => "There was one small, hopeful ring of a bell."
  :fall(:parasol)   => "There was a whump, like a hen being surprised."
  :fall(:melon)     => "There was a low, ripe rumble along the floor."
  :fall(:bench)     => "There was a thud, and then my screen was full of cookware."
  :fall(:plank)     => "There was a twang, and then my hero was upstaged by his supper."
  :fall(:deckchair) => "There was a snap, and then I had a character I hadn't carved."
  :crash            => "That was the rice pot, coming down in forty enamel plates."
  :sandal           => "There was one soft slap, well after we thought it was all over."
  :gecko            => "I heard the gecko in the rafters. He often sits in with us."
}

table appearance(prop: Prop) -> Str {
  :stool     => "A three-legged stool, no two legs of the same opinion."
  :ladder    => "A bamboo ladder, borrowed for one afternoon, six years ago."
  :broom     => "A palm-rib broom that has always preferred lying down."
  :bucket    => "A tin bucket, kept here because of the roof."
  :mat       => "A big pandan mat, which has to be rolled up against its will."
  :bicycle   => "The caretaker's bicycle. It has a bell in place of brakes."
  :parasol   => "A wedding parasol with a very eager spring."
  :melon     => "A watermelon, being saved for an occasion large enough."
  :bench     => "A bench with both pairs of legs too near the middle."
  :plank     => "A plank laid across a paint tin. Some would call it a shelf."
  :deckchair => "A folding deckchair, which decides for itself when to fold."
}

table description(snack: Snack) -> Str {
  :klepon   => "Green rice balls that burst when bitten, in a tin with a lid."
  :satay    => "Chicken skewers, which have to be dipped."
  :tempeh   => "Crisp fried slices, heaped on an open plate."
  :lemper   => "Stuffed rolls, each pinned into a banana leaf by a perfectionist."
  :martabak => "A thick sweet pancake, in a box tied with string."
  :krupuk   => "Crackers, in a jar that has to be opened very quietly."
}

fn about_snack(snack: Snack) -> Text {
  page.hanging(
    "  {snack.name.pad_end(10)}",
    "{description(snack)} Taking some takes {seconds(snack.serving_time)}, and leaves "
      + "{snack.trace} on your fingers.",
  )
}

pub fn snacks(hall: Rehearsal) -> Text {
  heading: Text = "You try the snacks, watch in hand, purely as research."
  page.rows([heading] + hall.dishes.map(dish => about_snack(dish.snack)))
}

pub fn prop_state(prop: Prop, has_fallen: Bool, smear: Snack?) -> Text {
  state = if has_fallen { "It is not as it was left." } else { "It hasn't moved all evening." }
  trace = if smear is some(snack) { " There's a fresh smear of {snack.trace} on it." } else { "" }
  page.paragraph("{appearance(prop)} {state}{trace}")
}
