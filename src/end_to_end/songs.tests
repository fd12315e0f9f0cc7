// A single game, as the player sees it.
import server/scenarios { run_command }
import ../games { every_move_typed }
import ../main { with_game }
import ./transcripts { replies, transcript }

test "a wrong line is told its first fault, and the turn goes on" with scenarios {
  not_in_hand = "That note isn't in your hand."
  taken = "That step already has a note, and notes are never erased."
  no_such_note = "The notes are C, D, E, F, G, A and B."
  no_such_step = "A loop's steps go from 1 up to its length."
  unknown = "Type a note, a loop and a step, as in E 4 2, or type help."
  try_what = "Type try and one note, as in try E."
  exchanges = [
    ("E 4 4", taken),
    ("G 3 1", not_in_hand),
    ("G 4 4", not_in_hand),
    ("H 6 9", no_such_note),
    ("G 6 9", "The loops are 3, 4 and 5."),
    ("G 3 4", no_such_step),
    ("E 3 0", no_such_step),
    ("E 4", unknown),
    ("E 4 1 1", unknown),
    ("q 4 2", no_such_note),
    ("try", try_what),
    ("try E F", try_what),
    ("try H", no_such_note),
    ("try G", not_in_hand),
    ("E 4 1", "You recorded [E] on step 1 of the 4-loop."),
    ("D 4 1", taken),
    ("E 3 1", not_in_hand),
    ("q", "You leave the song unfinished."),
  ]
  with_game(() => {
    printed = transcript("--seed 7", exchanges.map(((line, _)) => line).join(", "))
    expect replies(printed).map(reply => copy reply.lines()[0])
      == exchanges.map(((_, first_line)) => copy first_line)
  })
}

test "a line may have tabs, end in CR LF or have no ending" with scenarios {
  with_game(() => {
    game = run_command("--seed -5 --level easy --lead", "\r\n?\r\n  a\t 3\t 1 \r\n \t\r\nc 5 2")
    expect game.exit_code == 0
    [board, help, move, next_board, last_move, farewell] =
      replies(game.stdout) else panic("there aren't six replies")
    expect game.stdout.starts_with("DUEL ON A LOOP PEDAL (seed -5, easy)\n\n{help}\n\n{board}\n\n")
    expect move.starts_with("You recorded [A] on step 1 of the 3-loop.")
    expect next_board.starts_with("=== Turn 3 of 12 ===") and move.ends_with(next_board)
    expect last_move.starts_with("You recorded [C] on step 2 of the 5-loop.")
    expect farewell == "You leave the song unfinished."
  })
}

test "without --match, score isn't a command" with scenarios {
  with_game(() => {
    printed = transcript("--seed 11", "score, quit")
    expect not printed.contains("match")
    expect printed.ends_with("""
      Type a note, a loop and a step, as in E 4 2, or type help.

      Your move (note, loop, step)?
      You leave the song unfinished.

      """)
  })
}

test "quitting shows no winner and no sheet music, and later lines aren't played" with scenarios {
  with_game(() => {
    game = run_command("--seed 1", "quit\n" + every_move_typed().join("\n"))
    expect game.exit_code == 0
    expect game.stdout.ends_with("step)?\nYou leave the song unfinished.\n")
    expect game.stdout.count("Your move") == 1
    expect game == run_command("--seed 1")
  })
}

// Plays a whole game, and checks the lines around its music.
fn expect_totals(options: Str, typed: Str, before: Str, during: Str, verdict: Str) {
  printed = transcript(options, typed)
  (_, some(rest)) = printed.cut_text("both of you in unison.\n") else panic("there's no legend")
  expect rest.starts_with("Brought forward from beats 1 to 60: {before}.\n\nbeat    61 ")
  expect rest.ends_with("\n\nWon in the finale, beats 61 to 120: {during}.\n\n{verdict}\n")
  expect rest.lines().last_items(5)[0].starts_with("Echo")  // This is the music's last row.
}

test "the sheet accounts for a win that the finale alone would reverse" with scenarios {
  with_game(() => {
    expect_totals(
      "--seed 11",
      "G 5 5, F 3 2, E 4 2, F 3 1, D 4 4, A 4 3",
      before: "You 6, Echo 9",
      during: "You 13, Echo 12",
      verdict: "You 19, Echo 21. Echo wins.",
    )
    expect_totals(
      "--seed 10 --level hard --lead",
      "C 5 2, G 5 5, D 4 3, E 3 1, F 4 2, A 4 1",
      before: "You 7, Echo 4",
      during: "You 10, Echo 11",
      verdict: "You 17, Echo 15. You win!",
    )
  })
}

// This game has chords on beats 60, 61 and 120.
test "beat 60 is brought forward, and beats 61 and 120 are the finale's" with scenarios {
  with_game(() => {
    expect_totals(
      "--seed 87 --level easy",
      "F 4 2, D 3 1, G 5 2, E 3 2, C 4 3, F 5 1",
      before: "You 10, Echo 11",
      during: "You 23, Echo 22",
      verdict: "You 33, Echo 33. It's a draw.",
    )
  })
}

test "the sheet's totals are shown even when they're 0" with scenarios {
  with_game(() => {
    expect_totals(
      "--seed 45 --level normal --lead",
      "F 4 3, A 4 2, G 5 4, G 3 3, C 3 1, E 5 1",
      before: "You 0, Echo 0",
      during: "You 4, Echo 0",
      verdict: "You 4, Echo 0. You win!",
    )
    expect_totals(
      "--seed 96 --level normal --lead",
      "E 4 1, G 4 2, G 4 3, B 4 4, A 5 4, A 3 2",
      before: "You 0, Echo 3",
      during: "You 0, Echo 5",
      verdict: "You 0, Echo 8. Echo wins.",
    )
  })
}

test "a song that's left on its last turn has neither total" with scenarios {
  with_game(() => {
    printed = transcript("--seed 11", "G 5 5, F 3 2, E 4 2, F 3 1, D 4 4, quit")
    expect printed.contains("=== Turn 12 of 12 ===")
    expect printed.ends_with("step)?\nYou leave the song unfinished.\n")
    expect not printed.contains("Brought forward")
    expect not printed.contains("Won in the finale")
  })
}
