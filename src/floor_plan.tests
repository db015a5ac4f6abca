import ./mystery { Mystery }

test "everything is drawn where it stands" (seed: u64) {
  hall = Mystery(seed).rehearsal
  lines = draw(hall).lines().map(line => Text(line))
  for (spot, label) in labels(hall) { expect lines[spot.y][2 + 6 * spot.x..].starts_with(label) }
}
