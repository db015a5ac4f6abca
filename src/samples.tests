// Inputs that the tests of several modules share.
import ./briefing
import ./dossier { between, word }
import ./music { Tempo }
import ./mystery { Mystery }
import ./troupe { Person }

// Lists the suspects with the cast list's words for their instruments, such as "the big gong".
pub fn cast_of(seed: u64) -> List<(Person, Text)> {
  between(briefing.cast(Mystery(seed).rehearsal), "suspects:\n", "\nAbove").lines().map(row => {
    person = Person.from_name(word(row, 1).lower_ascii()) else panic("each row has a name")
    (person, "the {between(row, " the ", ".")}")
  })
}

// Beats 17 to 24 last 1.6s, 25 to 32 last 1.3s, and 33 to 40 last 1.0s.
pub fn sample_tempo() -> Tempo { Tempo { lengths: [24, 20, 16, 13, 10, 8, 6, 5, 4, 3] } }
