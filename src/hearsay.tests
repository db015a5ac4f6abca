import ./mystery { Mystery }
import ./speech

test "a hard night's stories time each event by its cause" {
  expect Mystery(3, :hard).statements.map(said => speech.timing(said)) == [
    "The ladder came down.",
    "The stool went over three beats after the ladder came down.",
    "The parasol sprang open three beats after the stool went over.",
    "The bucket overturned three beats after the parasol sprang open.",
    "The plank flung the rice pot three beats after the bucket overturned.",
    "The crash came two beats after the plank flung the rice pot.",
    "The sandal landed two beats after the crash came.",
    "The gecko called seven beats after the ladder came down.",
  ]
}

test "no story mentions a gong or a note" (seed: u64) {
  for said in Mystery(seed, :hard).statements {
    story = speech.story(said)
    expect not ["gong", "note", "opening"].any(word => story.contains(word))
  }
}

test "on a hard night, each witness keeps their event and its cause" (seed: u64) {
  usual = Mystery(seed)
  stories = retimed(usual.statements, usual.rehearsal, usual.accident)
  expect Set.of(stories.map(said => (said.witness, said.event, said.cause)))
    == Set.of(usual.statements.map(said => (said.witness, said.event, said.cause)))
}
