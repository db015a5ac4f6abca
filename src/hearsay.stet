// The stories of a hard night, which time each event by another and never by the music.
import ./rehearsal { Rehearsal }
import ./staging { Accident }
import ./testimony { Statement, is_true, tells_of }

// Each fall is timed from the one that caused it, the crash from the throw, the sandal from the
// crash and the gecko from the first fall. That has nothing to go by, so it's its own landmark.
spec fn is_timed_by_cause(statements: [Statement]) -> Bool {
  statements.size == 8
    and statements[0].landmark == :event(statements[0].event)
    and (every at in 1..7 { statements[at].landmark == :event(statements[at - 1].event) })
    and statements[7].landmark == :event(statements[0].event)
}

// Every event has its own witness, who was in the hall, and none is tied to the music.
pub spec fn is_hearsay(statements: [Statement], hall: Rehearsal, accident: Accident) -> Bool {
  is_timed_by_cause(statements)
    and statements.size == accident.happenings.size
    and (every at, said in statements { said.event == accident.happenings[at].event })
    and statements.all_distinct(said => said.witness)
    and every said in statements { hall.is_present(said.witness) }
}

// Has the same witnesses tell of the same events, as they would on a hard night.
pub fn retimed(statements: [Statement], hall: Rehearsal, accident: Accident) -> List<Statement> {
  proved require tells_of(statements, hall, accident)
  claim never panics
  claim is_hearsay(result, hall, accident)
  claim every said in result { is_true(said, hall, accident) }
  claim every said in result {
    any usual in statements { usual.event == said.event and usual.witness == said.witness }
  }

  happenings = accident.happenings
  List.filled_by(happenings.size, at => {
    happening = happenings[at]
    since = happenings[if at == 0 or happening.event == :gecko { 0 } else { at - 1 }]
    usual = statements.first_where(said => said.event == happening.event)
      else panic("every event has a witness")
    Statement { ..usual, landmark: :event(since.event), offset: happening.beat - since.beat }
  })
}
