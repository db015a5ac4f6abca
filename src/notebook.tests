import ./game { Game }

test "the notebook holds only what has been heard, once each" {
  var game = Game(3)
  expect game.respond("notes").starts_with("Still to hear: Karto, Sri, Joko,")
  for line in ["karto", "ask karto about the sandal", "ask sri about her part"] {
    _ = game.respond(line)
  }

  expect game.respond("notes") == """
    Karto:  The sandal landed two beats after the crash came.
    Still to hear: Sri, Joko, Ratna, Endang, Dimas, Tari and Darmo.
    """
}
