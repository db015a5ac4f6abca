// One investigation, which answers a line at a time.
import ./briefing
import ./charts
import ./command { Command }
import ./finale
import ./floor_plan
import ./hints { Hints }
import ./inquest { Inquest }
import ./interview
import ./music { Beat }
import ./mystery { Mystery }
import ./night { Night }
import ./notebook { Notebook }
import ./page
import ./placing { Placing }
import ./props { Prop, Snack }
import ./refusals
import ./rehearsal { Suspect, misses_no_note }
import ./scenery
import ./speech
import ./topics { Topic }
import ./troupe { Person }

pub type Game {
  seed: u64,
  mystery: Mystery,
  inquest: Inquest,
  speaker: Person = troupe.puppeteer,  // who answers a question that names nobody
  notebook: Notebook = Notebook(),
  hints: Hints = Hints(),
}
  claim @inquest.culprit == @mystery.culprit().person and @inquest.night == @mystery.night
  // Whoever wins by being named is the one suspect who had time.
  claim every suspect in @mystery.rehearsal.suspects {
    (suspect.person == @inquest.culprit)
      == misses_no_note(suspect, @mystery.rehearsal.tempo, @mystery.accident.incident)
  }
  // Every timing answer is true, the culprit's too.
  claim every said in @notebook.placings {
    placing.is_true(said, @mystery.rehearsal, @mystery.accident)
  }

pub fn Game.new(seed: u64, night: Night = :ordinary) -> Game {
  mystery = Mystery(seed, night)
  Game { seed, inquest: Inquest(mystery.night, mystery.culprit().person), mystery }
}

pub fn Game.is_over(self) -> Bool { @inquest.outcome != :open }

pub fn Game.opening(self) -> Text { briefing.opening(@seed, @mystery.night, @mystery.rehearsal) }

fn Game.ask(edit self, who: Person?, topic: Topic) -> Text {
  speaker = who else @speaker
  if refusals.absence(@mystery.rehearsal, :person(speaker)) is some(text) { return text }

  @speaker = speaker
  answer = interview.answer(@mystery, speaker, topic)
  if answer.has_testified { @notebook.record(speaker) }
  answer.text
}

fn Game.ask_when(edit self, speaker: Person, things: [Topic]) -> Text {
  hall = @mystery.rehearsal
  [event] = interview.events_among(@mystery, things) else return refusals.puzzled(:bad_timing)
  if refusals.absence(hall, :person(speaker)) is some(text) { return text }
  if things.filter_map(thing => refusals.absence(hall, thing)).first() is some(text) { return text }

  player = hall.suspect(speaker)
  happening = @mystery.accident.happenings.first_where(happening => happening.event == event)
  answer = match (player, happening) {
    (none, _) => speech.lost_count(speaker)
    (some(_), none) => speech.unmoved(speaker)
    (some(suspect), some(known)) => {
      said = Placing(suspect, event, known.beat)
      if not @notebook.admit(said) { return refusals.closing_time }
      left = speech.questions_left(@notebook.questions_left())
      page.rows([speech.says(speaker, speech.placed(said)), left])
    }
  }

  @speaker = speaker
  answer
}

// Naming nobody means everybody.
fn Game.suspects_among(self, who: [Person]) -> List<Suspect> {
  @mystery.rehearsal.suspects.filter(suspect => who.is_empty() or who.has(suspect.person))
}

fn Game.pace(self, who: [Person], snack: Snack?, prop: Prop?) -> Text {
  hall = @mystery.rehearsal
  if refusals.exemption(hall, who) is some(text) { return text }
  if snack is some(named) and refusals.absence(hall, :snack(named)) is some(text) { return text }
  if prop is some(named) and refusals.absence(hall, :prop(named)) is some(text) { return text }

  walkers = @suspects_among(who)
  dish = if snack is some(named) { hall.dish(named) } else { none }
  piece = if prop is some(named) { hall.piece(named) } else { none }
  match (dish, piece) {
    (some(first), some(second)) => charts.errand(walkers, first, second)
    (some(only), none) => charts.stroll(walkers, only.snack.name, only.spot)
    (none, some(only)) => charts.stroll(walkers, only.prop.name, only.spot)
    (none, none) => refusals.puzzled(:bad_route)
  }
}

fn Game.compare(self, who: [Person], at: Beat?) -> Text {
  if refusals.exemption(@mystery.rehearsal, who) is some(text) { return text }

  tempo = @mystery.rehearsal.tempo
  beat = at else return charts.parts(@suspects_among(who), tempo)
  charts.parts_around(@suspects_among(who), tempo, beat)
}

fn Game.compare_when(self, who: [Person], things: [Topic]) -> Text {
  // Asked about suspects and one of tonight's events, it gives the true beat and that beat's own
  // tables, unless that would tell more than the notes do.
  claim every happening in @mystery.accident.happenings {
    if interview.events_among(@mystery, things) == [happening.event]
        and every person in who { is_suspect(person, @mystery) } {
      result
        == if @notebook.gives_beats(@mystery) {
          page.blocks([
            scenery.on_beat(happening.event, happening.beat),
            @compare(who, happening.beat),
          ])
        } else {
          refusals.beat_unknown
        }
    }
  }

  if refusals.exemption(@mystery.rehearsal, who) is some(text) { return text }
  [event] = interview.events_among(@mystery, things) else return refusals.one_event_only
  if event is :fall(prop) {
    if refusals.absence(@mystery.rehearsal, :prop(prop)) is some(text) { return text }
    if not @mystery.accident.chain.has(prop) { return refusals.unmoved(prop) }
  }

  beat = @notebook.beat_of(@mystery, event) else return refusals.beat_unknown
  prove every happening in @mystery.accident.happenings {
    if happening.event == event { happening.beat == beat }
  }

  page.blocks([scenery.on_beat(event, beat), @compare(who, beat)])
}

fn Game.confession(self) -> Text {
  page.blocks([
    finale.owning_up(@inquest.culprit),
    finale.solution(@mystery),
    "NOT SOLVED, this time. There's another rehearsal next Thursday.",
  ])
}

fn Game.accuse(edit self, person: Person) -> Text {
  if refusals.exemption(@mystery.rehearsal, [person]) is some(text) { return text }

  accused = @mystery.rehearsal.suspect(person) else panic("whoever isn't exempt is a suspect")
  match @inquest.accuse(person) {
    :guilty => page.blocks([
      finale.caught(person),
      finale.solution(@mystery),
      finale.send_off(@inquest.cleared is none and not @hints.were_used),
    ])
    :cleared => page.blocks([finale.rebuttal(@mystery, accused), "You may accuse once more."])
    :cleared_already => refusals.cleared_already(person)
    :last_mistake => page.blocks([finale.rebuttal(@mystery, accused), @confession()])
  }
}

fn Game.give_up(edit self) -> Text {
  @inquest.give_up()
  @confession()
}

fn Game.quit(edit self) -> Text {
  @inquest.abandon()
  flag = if @mystery.night == :hard { " --hard" } else { "" }
  "The rice pot keeps its secret. To come back to it, run with --seed {@seed}{flag}"
}

spec fn is_suspect(person: Person, mystery: Mystery) -> Bool {
  any suspect in mystery.rehearsal.suspects { suspect.person == person }
}

spec fn is_innocent(person: Person, mystery: Mystery) -> Bool {
  is_suspect(person, mystery) and person != mystery.culprit().person
}

spec fn is_decisive(typed: Command, mystery: Mystery) -> Bool {
  typed is :give_up | :quit or (typed is :accuse(person) and is_suspect(person, mystery))
}

// The question is put to a suspect, about just one event, which happened tonight.
spec fn has_timing_answer(person: Person, things: [Topic], mystery: Mystery) -> Bool {
  is_suspect(person, mystery) and any happening in mystery.accident.happenings {
    interview.events_among(mystery, things) == [happening.event]
  }
}

fn Game.obey(edit self, typed: Command) -> Text {
  require not @is_over()
  claim (@inquest.outcome == :solved) == (typed == :accuse(@mystery.culprit().person))

  // Only accusing one of tonight's suspects, giving up or quitting can cost a chance or the game.
  claim if not is_decisive(typed, @mystery) { @inquest == old @inquest }

  // An accusation loses just when it names a second innocent suspect, or on a hard night the first.
  claim if typed is :accuse(person) {
    (@is_over() and @inquest.outcome != :solved)
      == (is_innocent(person, @mystery)
        and (@mystery.night == :hard or (old @inquest.cleared is some(first) and first != person)))
  }

  // On an ordinary night a first mistake is remembered, and is never struck off.
  claim @inquest.cleared == match (old @inquest.cleared, typed) {
    (none, :accuse(person)) if @mystery.night == :ordinary and is_innocent(person, @mystery) =>
      some(person)
    else => old @inquest.cleared
  }

  // Comparing uses nothing up, and leaves the notes as they were.
  claim if typed is :compare(_, _) | :compare_when(_, _) { identical(self, old self) }

  // An accusation, or a timing question that has no answer, leaves the notes and hints as they
  // were.
  claim if typed is :accuse(_)
      or (typed is :ask_when(who, things) and not has_timing_answer(who, things, @mystery)) {
    @notebook == old @notebook and @hints == old @hints
  }

  // Only asking for a hint counts as one.
  claim @hints.were_used == (old @hints.were_used or typed == :hint)

  // Only a timing question can use one up, and no answer is ever struck out.
  claim @notebook.placings == old @notebook.placings
    or (typed is :ask_when(who, _)
      and @notebook.placings.last() is some(said)
      and said.player.person == who
      and @notebook.placings == old @notebook.placings + [said])

  match typed {
    :blank => ""
    :help => briefing.help(@mystery.night)
    :cast => briefing.cast(@mystery.rehearsal)
    :map => floor_plan.draw(@mystery.rehearsal)
    :tempo => interview.tempo_table(@mystery.rehearsal.tempo)
    :ask(who, topic) => @ask(who, topic)
    :ask_when(who, things) => @ask_when(who, things)
    :look(topic) => interview.look(@mystery, topic)
    :pace(who, snack, prop) => @pace(who, snack, prop)
    :compare(who, at) => @compare(who, at)
    :compare_when(who, things) => @compare_when(who, things)
    :notes => @notebook.show(@mystery)
    :hint => @hints.give(@notebook, @mystery)
    :accuse(person) => @accuse(person)
    :give_up => @give_up()
    :quit => @quit()
    :muddled(muddle) => refusals.puzzled(muddle)
  }
}

pub fn Game.respond(edit self, line: [u8]) -> Text {
  require not @is_over()

  // The game is won by accusing the culprit, and in no other way.
  spec typed = command.parse(line, (old @mystery).night)
  claim (@inquest.outcome == :solved) == (typed == :accuse(@mystery.culprit().person))

  // The mystery never changes under the detective, and a line that's muddled costs nothing.
  claim @mystery == old @mystery
  claim if typed is :muddled(_) { identical(self, old self) }

  @obey(command.parse(line, @mystery.night))
}
