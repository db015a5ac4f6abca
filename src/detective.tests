// A detective who knows nothing but what the game prints. It reads the map, questions everybody and
// does its own arithmetic, without calling any of the game's.
import ./dossier { Investigation, answer, flat, investigate, row_of, shown }
import ./ending { check_mishaps }

// Finds the culprit from the testimony, and checks the game's own tables and story on the way.
fn solve(seed: u64) {
  Investigation { game, dossier } = investigate(seed)
  found = dossier.finding()
  paced = answer(game, "pace {found.dish.snack} {found.prop}")
  compared = answer(game, "compare {found.beat}")
  ending = answer(game, "I accuse {dossier.culprit(found).name}!")
  expect ending.contains("SOLVED, with no hints and no mistakes")

  for player in dossier.players {
    legs = dossier.legs(player, found.dish, found.prop)
    needs = dossier.needs(player, found.dish, found.prop)
    expect row_of(paced, player.name)
      .ends_with("{legs[0] + legs[1]} {shown(needs.0)} {legs[2]} {shown(needs.1)}")

    (last, next) = player.notes_around(found.beat)
    had = dossier.had(player, found.beat)
    expect row_of(compared, player.name).ends_with("{last} {shown(had.0)} {next} {shown(had.1)}")
    expect flat(ending).contains("{player.name} {dossier.alibi(player, found)}")
  }

  check_mishaps(ending, dossier)
}

test "a detective who reads only what's printed finds the one culprit" (seed: u64) { solve(seed) }

test "the detective finds the one culprit in each of the first 300 mysteries" {
  set_time_limit(120s)
  for seed in 1..=300 { solve(u64(seed)) }
}
