// Inputs that the tests of several modules share.
import ./briefing
import ./dossier { between, word }
import ./mystery { Mystery }
import ./troupe { Person }

// Lists the suspects with the cast list's words for their instruments, such as "the big gong".
pub fn cast_of(seed: u64) -> List<(Person, Text)> {
  between(briefing.cast(Mystery(seed).rehearsal), "suspects:\n", "\nAbove").lines().map(row => {
    person = Person.from_name(word(row, 1).lower_ascii()) else panic("each row has a name")
    (person, "the {between(row, " the ", ".")}")
  })
}
