import ./games { opening }

test "a move is answered by Echo's, and then the board" {
  var session = Session(opening(), :easy, 0)
  expect session.respond("g 5 3").lines().first_items(7) == [
    "You recorded [G] on step 3 of the 5-loop.",
    "  Beat 13   [C](E)[G]  C major       You +3",
    "",
    "Echo recorded (E) on step 3 of the 4-loop.",  // It meets C and G on beats 43 and 103.
    "  Beats 16 to 20 pass with no chord.",
    "",
    "=== Turn 5 of 12 ===",
  ]
}

test "a mistake is explained, and doesn't cost the turn" {
  var session = Session(opening(), :easy, 0)
  expect session.respond("B 5 1") == "That note isn't in your hand."
  expect session.respond("G 4 1") == "That step already has a note, and notes are never erased."
  expect session.respond("G 4 5") == "A loop's steps go from 1 up to its length."
  expect session == Session(opening(), :easy, 0)
}

test "whatever is typed, the player never gets to play Echo's cards" (lines: List<(Text, Move)>) {
  var session = Session(opening(), :easy, 0)
  for (noise, move) in lines {
    expect not session.respond(noise).is_empty()
    _ = session.respond("{move.note.letter} {move.slot.track.length} {move.slot.step + 1}")
    expect session.duel.turn == :player
  }
}

test "asking for advice doesn't cost the turn" {
  var session = Session(opening(), :easy, 0)
  expect session.respond("hint") == "Echo would play G 5 3, for 6 points."
  expect session.respond("try g") == forecast(opening(), :g)
  expect session.respond("try b") == "That note isn't in your hand."
  expect session == Session(opening(), :easy, 0)
}
