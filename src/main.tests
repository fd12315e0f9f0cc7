import server/scenarios { becomes_true, run_command, start_command }
import ./games { every_move_typed, sing_to_the_end }

fn with_game(scene: fn()) { scenarios.run(main, autostart: false, scene) }

// Runs the program to a clean exit, and returns what it printed. The typed lines are separated by
// ", ", so "A 4 3, , hint" is a move, an empty line and `hint`.
fn transcript(options: Str, typed: Str) -> Text {
  game = run_command(options, typed.replace(", ", "\n") + "\n")
  expect game.exit_code == 0
  game.stdout
}

// The title, the verdicts, the prompts between songs and any other line that `is_wanted`.
fn outline(printed: Str, is_wanted: fn(Str) -> Bool) -> Text {
  printed.lines()
    .filter(line => {
      is_verdict = line.starts_with("You ") and line.contains(", Echo ")
      line.starts_with("DUEL") or is_verdict or line.starts_with("Next") or is_wanted(line)
    })
    .join("\n")
}

test "the printed seed repeats the game" with scenarios {
  with_game(() => {
    first = run_command("")
    seed = first.stdout.words().get(6) else panic("there's no title")
    expect run_command("--seed {seed.trim_suffix(",")}") == first
  })
}

test "each game gets a fresh seed, unless one is given" with scenarios {
  with_game(() => {
    expect run_command("") != run_command("")
    for seed in [0, 999_999, -5, Int.max_value()] {
      game = run_command("--seed={seed} --lead")
      var session = Session(Duel.deal(seed, :player), :normal, seed)
      expect game.stdout.contains(session.start())
    }
  })
}

test "Echo goes first unless the player leads" with scenarios {
  with_game(() => {
    expect run_command("--seed 1").stdout.contains("=== Turn 2 of 12 ===")
    expect run_command("--seed 1 --lead").stdout.contains("=== Turn 1 of 12 ===")
  })
}

// The last reply of a whole game, which has its sheet music.
fn ending_at(level: Level, seed: Int) -> Text {
  var session = Session(Duel.deal(seed, :rival), level, seed)
  _ = session.start()
  sing_to_the_end(line => session.respond(line))
}

test "the game is played at the chosen level, or else at normal" with scenarios {
  endings = Level.all.map(level => ending_at(level, 1))
  expect Set.of(endings).size == 3  // Otherwise this seed couldn't tell the levels apart.
  with_game(() => {
    input = every_move_typed().join("\n")
    for level in Level.all {
      game = run_command("--seed 1 --level {level.name}", input)
      expect game.stdout.starts_with("DUEL ON A LOOP PEDAL (seed 1, {level.name})\n")
      expect game.stdout.ends_with("{endings[Int(level)]}\n")
      expect game.exit_code == 0
    }

    expect run_command("--seed 1", input) == run_command("--seed 1 --level normal", input)
  })
}

// Plays a whole game, and checks the lines around its music.
fn expect_totals(options: Str, typed: Str, before: Str, during: Str, verdict: Str) {
  printed = transcript(options, typed)
  (_, some(rest)) = printed.cut_text("both of you in unison.\n") else panic("there's no legend")
  expect rest.starts_with("Brought forward from beats 1 to 60: {before}.\n\nbeat    61 ")
  expect rest.ends_with("\n\nWon in the finale, beats 61 to 120: {during}.\n\n{verdict}\n")
  expect rest.lines().last_items(5)[0].starts_with("Echo")  // This is the music's last row.
}

test "the sheet accounts for a win that the finale alone would reverse" with scenarios {
  with_game(() => {
    expect_totals(
      "--seed 11",
      "G 5 5, F 3 2, E 4 2, F 3 1, D 4 4, A 4 3",
      before: "You 6, Echo 9",
      during: "You 13, Echo 12",
      verdict: "You 19, Echo 21. Echo wins.",
    )
    expect_totals(
      "--seed 10 --level hard --lead",
      "C 5 2, G 5 5, D 4 3, E 3 1, F 4 2, A 4 1",
      before: "You 7, Echo 4",
      during: "You 10, Echo 11",
      verdict: "You 17, Echo 15. You win!",
    )
  })
}

// This game has chords on beats 60, 61 and 120.
test "beat 60 is brought forward, and beats 61 and 120 are the finale's" with scenarios {
  with_game(() => {
    expect_totals(
      "--seed 87 --level easy",
      "F 4 2, D 3 1, G 5 2, E 3 2, C 4 3, F 5 1",
      before: "You 10, Echo 11",
      during: "You 23, Echo 22",
      verdict: "You 33, Echo 33. It's a draw.",
    )
  })
}

test "the sheet's totals are shown even when they're 0" with scenarios {
  with_game(() => {
    expect_totals(
      "--seed 45 --level normal --lead",
      "F 4 3, A 4 2, G 5 4, G 3 3, C 3 1, E 5 1",
      before: "You 0, Echo 0",
      during: "You 4, Echo 0",
      verdict: "You 4, Echo 0. You win!",
    )
    expect_totals(
      "--seed 96 --level normal --lead",
      "E 4 1, G 4 2, G 4 3, B 4 4, A 5 4, A 3 2",
      before: "You 0, Echo 3",
      during: "You 0, Echo 5",
      verdict: "You 0, Echo 8. Echo wins.",
    )
  })
}

test "a song that's left on its last turn has neither total" with scenarios {
  with_game(() => {
    printed = transcript("--seed 11", "G 5 5, F 3 2, E 4 2, F 3 1, D 4 4, quit")
    expect printed.contains("=== Turn 12 of 12 ===")
    expect printed.ends_with("step)?\nYou leave the song unfinished.\n")
    expect not printed.contains("Brought forward")
    expect not printed.contains("Won in the finale")
  })
}

test "a wrong option exits with 2" with scenarios {
  with_game(() => {
    expect run_command("--level virtuoso").exit_code == 2
    expect run_command("--seed x").exit_code == 2
  })
}

test "each line is answered as it arrives, and the end of the input quits" with scenarios {
  with_game(() => {
    game = start_command("--seed 1")
    game.type_bytes([0xff, '\n'])
    expect becomes_true(1s, () => game.stdout().contains("or type help."))
    game.close_input()
    expect game.wait_for_exit(1s) == 0
    expect game.stdout().ends_with("You leave the song unfinished.\n")
  })
}

test "quitting shows no winner and no sheet music, and later lines aren't played" with scenarios {
  with_game(() => {
    game = run_command("--seed 1", "quit\n" + every_move_typed().join("\n"))
    expect game.exit_code == 0
    expect game.stdout.ends_with("step)?\nYou leave the song unfinished.\n")
    expect game.stdout.count("Your move") == 1
    expect game == run_command("--seed 1")
  })
}

// Plays a match, and returns its outline with the headings, the standings and the last line.
fn standings_outline(options: Str, typed: Str) -> Text {
  printed = transcript(options, typed)
  expect printed.count("You and Echo take turns") == 1
  outline(printed, line => {
    ["=== Song", "Song", "Total"].any(start => line.starts_with(start))
      or (line.contains("he match") and not line.starts_with("  score"))
  })
}

const first_song = "G 5 5, F 3 2, E 4 2, F 3 1, D 4 4, A 4 3"

test "a match of one deal has two songs" with scenarios {
  with_game(() => {
    typed = "{first_song}, , F 5 1, E 3 3, G 5 3, C 4 1, G 5 2, C 4 2"
    expect standings_outline("--match 1 --seed 11", typed) == """
      DUEL ON A LOOP PEDAL (seed 11, normal, match of 2 songs)
      === Song 1 of 2: seed 11 ===
      You 19, Echo 21. Echo wins.
      === The match ===
      Song 1: You 19, Echo 21.
      Total: You 19, Echo 21.
      Next song (Enter, or quit)?
      === Song 2 of 2: seed 11, hands swapped ===
      You 27, Echo 8. You win!
      === The match ===
      Song 1: You 19, Echo 21.
      Song 2: You 27, Echo 8.
      Total: You 46, Echo 29.
      You win the match!
      """
  })
}

test "a match has the chosen level and lead, and can be drawn" with scenarios {
  with_game(() => {
    printed = standings_outline(
      "--match 1 --seed 10 --level hard --lead",
      "C 5 2, G 5 5, D 4 3, E 3 1, F 4 2, A 4 1, , " + "D 5 4, B 3 2, G 4 4, B 3 3, F 5 1, A 5 3",
    )
    expect printed.starts_with("DUEL ON A LOOP PEDAL (seed 10, hard, match of 2 songs)\n")
    expect printed.ends_with("""
      Song 1: You 17, Echo 15.
      Song 2: You 15, Echo 17.
      Total: You 32, Echo 32.
      The match is a draw.
      """)
  })
}

test "Echo can win the match with one song out of four" with scenarios {
  with_game(() => {
    printed = standings_outline(
      "--match 2 --seed 196 --level easy",
      "D 3 2, G 4 3, B 5 2, E 3 1, C 5 1, F 5 5, , "
        + "D 5 5, A 4 2, F 3 2, G 4 3, B 4 4, G 5 2, , "
        + "D 5 3, B 5 4, A 3 2, C 4 2, E 5 1, E 3 1, , "
        + "G 4 3, C 5 1, G 4 1, C 5 3, B 5 4, F 5 5",
    )
    expect printed.contains("=== Song 3 of 4: seed 197 ===")
    expect printed.ends_with("""
      === Song 4 of 4: seed 197, hands swapped ===
      You 52, Echo 75. Echo wins.
      === The match ===
      Song 1: You 53, Echo 47.
      Song 2: You 28, Echo 26.
      Song 3: You 25, Echo 20.
      Song 4: You 52, Echo 75.
      Total: You 158, Echo 168.
      Echo wins the match.
      """)
  })
}

test "the prompt between songs returns until the player goes on" with scenarios {
  with_game(() => {
    typed = "G 5 5, F 3 2, E 4 2, score, F 3 1, D 4 4, A 4 3, F 5 1, hint, board, help, SCORE,   , "
      + "F 5 1, E 3 3, G 5 3, C 4 1, G 5 2, score, quit"
    printed = transcript("--match 3 --seed 11", typed)
    expect printed.contains(
      "step)?\n=== The match ===\nSong 1, so far: You 3, Echo 0.\nTotal: You 3, Echo 0.\n\nYour move"
    )

    first = "=== The match ===\nSong 1: You 19, Echo 21.\nTotal: You 19, Echo 21."
    reminder = "Press Enter for the next song, or type quit."
    [before, a, b, c, help, score, after] = printed.split_text("\n\nNext song (Enter, or quit)?\n")
        .list()
      else panic("there aren't six prompts")
    expect before.ends_with("Echo wins.\n\n{first}")
    expect a == reminder and b == reminder and c == reminder and score == first
    expect before.contains("6 songs)\n\n{help}\n\n=== Song 1 of 6: seed 11 ===\n\nEcho recorded")
    expect after.starts_with("=== Song 2 of 6: seed 11, hands swapped ===\n\n=== Turn 1 of 12 ===")

    second = """
      Your move (note, loop, step)?
      === The match ===
      Song 1: You 19, Echo 21.
      Song 2, so far: You 6, Echo 0.
      Total: You 25, Echo 21.
      """
    expect after.ends_with("{second}\n\n{second}\n\nYou leave the match unfinished.\n")
  })
}

test "the end of the input leaves the longest match" with scenarios {
  with_game(() => {
    expect standings_outline("--match 9 --seed 11", first_song) == """
      DUEL ON A LOOP PEDAL (seed 11, normal, match of 18 songs)
      === Song 1 of 18: seed 11 ===
      You 19, Echo 21. Echo wins.
      === The match ===
      Song 1: You 19, Echo 21.
      Total: You 19, Echo 21.
      Next song (Enter, or quit)?
      === The match ===
      Song 1: You 19, Echo 21.
      Total: You 19, Echo 21.
      You leave the match unfinished.
      """
    expect run_command("--match 9 --seed 11") == run_command("--match 9 --seed 11", "q\n\n")
  })
}

test "--match is listed, and takes 1 to 9 deals whose seeds fit" with scenarios {
  with_game(() => {
    expect run_command("--help").stdout.contains("--match N")
    expect run_command("--match 1 --seed {Int.max_value()}").exit_code == 0
    for wrong in ["10 --seed 11", "0", "-1", "x", "1.5", "", "2 --seed {Int.max_value()}"] {
      game = run_command("--match {wrong}")
      expect game.exit_code == 2 and game.stdout == "" and game.stderr.contains("--match")
    }
  })
}

test "without --match, score isn't a command" with scenarios {
  with_game(() => {
    printed = transcript("--seed 11", "score, quit")
    expect not printed.contains("match")
    expect printed.ends_with("""
      Type a note, a loop and a step, as in E 4 2, or type help.

      Your move (note, loop, step)?
      You leave the song unfinished.

      """)
  })
}

// Plays a game, and returns its outline with the answers to `level`, `hint`, a mistake and `quit`.
fn levels_outline(options: Str, typed: Str) -> Text {
  outline(transcript(options, typed), line => {
    ["Type", "Press", "You leave"].any(start => line.starts_with(start))
      or (line.starts_with("Echo ") and (line.contains(" at ") or line.contains(" would ")))
  })
}

test "the level can be changed during a single game, for Echo and for hints" with scenarios {
  with_game(() => {
    expect levels_outline(
      "--seed 31",
      "level, B 3 1, C 3 2, level hard, level, D 3 3, E 4 3, D 5 4, D 5 5",
    ) == """
      DUEL ON A LOOP PEDAL (seed 31, normal)
      Echo plays at normal.
      Echo now plays at hard.
      Echo plays at hard.
      You 19, Echo 27. Echo wins.
      """
    expect levels_outline(
      "--seed 1 --level hard --lead",
      "hint,   LEVEL   Easy , hint, A 5 2, A 3 1, C 4 2, D 4 3, D 4 4, B 3 3",
    ) == """
      DUEL ON A LOOP PEDAL (seed 1, hard)
      Echo would play G 4 4, for 0 points.
      Echo now plays at easy.
      Echo would play A 5 2, for 0 points.
      You 25, Echo 23. You win!
      """
    expect levels_outline(
      "--seed 20 --level easy --lead",
      "level hard, level normal, level, A 3 1, B 3 2, C 5 1, D 5 3, D 5 2, G 4 4",
    ) == """
      DUEL ON A LOOP PEDAL (seed 20, easy)
      Echo now plays at hard.
      Echo now plays at normal.
      Echo plays at normal.
      You 33, Echo 52. Echo wins.
      """
  })
}

test "a wrong level is explained, and changes nothing" with scenarios {
  with_game(() => {
    expect levels_outline(
      "--seed 11",
      "G 5 5, level medium, level 2, level 4 2, level hard now, level, level normal, help, F 3 2, quit",
    ) == """
      DUEL ON A LOOP PEDAL (seed 11, normal)
      Type level and easy, normal or hard, as in level hard.
      Type level and easy, normal or hard, as in level hard.
      Type level and easy, normal or hard, as in level hard.
      Type level and easy, normal or hard, as in level hard.
      Echo plays at normal.
      Echo now plays at normal.
      You leave the song unfinished.
      """
  })
}

test "between songs, level takes the reminder's place, and the game goes on waiting"
    with scenarios {
  with_game(() => {
    expect levels_outline(
      "--match 2 --seed 196 --level easy",
      "B 3 1, D 5 1, G 4 1, E 5 4, C 3 2, F 5 3, , A 3 1, B 3 3, F 4 1, D 5 5, G 4 2, E 5 1, "
        + "level, level loud, level hard, score, , level, "
        + "A 3 1, E 5 1, C 4 2, E 5 3, E 5 5, B 5 4, , B 3 1, C 3 2, F 5 2, D 4 4, G 4 2, G 5 3",
    ) == """
      DUEL ON A LOOP PEDAL (seed 196, easy, match of 4 songs)
      You 57, Echo 63. Echo wins.
      Next song (Enter, or quit)?
      You 28, Echo 36. Echo wins.
      Next song (Enter, or quit)?
      Echo plays at easy.
      Next song (Enter, or quit)?
      Type level and easy, normal or hard, as in level hard.
      Next song (Enter, or quit)?
      Echo now plays at hard.
      Next song (Enter, or quit)?
      Next song (Enter, or quit)?
      Echo plays at hard.
      You 47, Echo 71. Echo wins.
      Next song (Enter, or quit)?
      You 22, Echo 42. Echo wins.
      """
    expect levels_outline(
      "--match 2 --seed 11",
      "level, A 3 1, level x, A 3 2, E 4 1, F 4 3, D 5 5, G 5 1, level, help, quit",
    ) == """
      DUEL ON A LOOP PEDAL (seed 11, normal, match of 4 songs)
      Echo plays at normal.
      Type level and easy, normal or hard, as in level hard.
      You 27, Echo 39. Echo wins.
      Next song (Enter, or quit)?
      Echo plays at normal.
      Next song (Enter, or quit)?
      Next song (Enter, or quit)?
      You leave the match unfinished.
      """
  })
}

test "a hint fixes the last deal's level, so playing it draws" with scenarios {
  with_game(() => {
    songs = ["G 4 4, A 5 4, A 3 2, D 5 1, D 5 5, B 5 2", "G 4 1, A 5 3, D 4 2, B 3 3, F 3 1, E 4 3"]
    asking = "level hard, hint, level easy, "
    typed = songs.map(song => asking + song.replace(", ", ", {asking}")).join(", , ")
    printed = levels_outline("--match 1 --seed 1 --lead", typed)
    for move in songs.join(", ").split_text(", ") {
      expect printed.contains("Echo now plays at hard.\nEcho would play {move},")
    }

    stays = "Echo stays at hard, since this is the last deal. Next time, use --level easy."
    expect printed.count(stays) == 12
    expect printed.contains("You 13, Echo 15. Echo wins.")
    expect printed.ends_with("You 15, Echo 13. You win!")

    expect levels_outline(
      "--match 1 --seed 1 --lead",
      "hint, level hard, level, A 5 2, G 5 3, A 3 2, D 3 1, D 3 3, B 4 2, , "
        + "G 4 1, A 5 4, B 5 1, F 4 4, D 5 5, E 4 3",
    ) == """
      DUEL ON A LOOP PEDAL (seed 1, normal, match of 2 songs)
      Echo would play A 5 2, for 0 points.
      Echo stays at normal, since this is the last deal. Next time, use --level hard.
      Echo plays at normal.
      You 20, Echo 9. You win!
      Next song (Enter, or quit)?
      You 9, Echo 20. Echo wins.
      """
  })
}

test "after Echo's first note, a change of level waits for the next deal" with scenarios {
  with_game(() => {
    expect levels_outline(
      "--match 2 --seed 1",
      "level hard, level, hint, D 4 3, A 4 1, A 4 2, C 5 3, D 3 3, G 5 5, level, , "
        + "E 3 1, E 5 4, D 4 4, A 3 2, F 5 1, B 5 2, level, , "
        + "F 5 2, D 5 4, D 4 2, C 3 1, B 5 1, C 5 3, , E 4 3, E 4 1, E 3 3, A 4 4, A 5 5, G 3 2",
    ) == """
      DUEL ON A LOOP PEDAL (seed 1, normal, match of 4 songs)
      Echo stays at normal for this deal, and plays at hard from song 3.
      Echo stays at normal for this deal, and plays at hard from song 3.
      Echo would play D 4 3, for 0 points.
      You 10, Echo 6. You win!
      Next song (Enter, or quit)?
      Echo stays at normal for this deal, and plays at hard from song 3.
      Next song (Enter, or quit)?
      You 6, Echo 10. Echo wins.
      Next song (Enter, or quit)?
      Echo plays at hard.
      Next song (Enter, or quit)?
      You 14, Echo 13. You win!
      Next song (Enter, or quit)?
      You 13, Echo 14. Echo wins.
      """
  })
}

test "between a deal's songs, a later request replaces the waiting one, and a wrong one doesn't"
    with scenarios {
  with_game(() => {
    expect levels_outline(
      "--match 2 --seed 1",
      "D 4 3, A 4 1, A 4 2, C 5 3, D 3 3, G 5 5, level hard,   LEVEL   Easy , level loud, level, "
        + "score, , E 3 1, E 5 4, D 4 4, A 3 2, F 5 1, B 5 2, , level, hint, C 5 3, quit",
    ) == """
      DUEL ON A LOOP PEDAL (seed 1, normal, match of 4 songs)
      You 10, Echo 6. You win!
      Next song (Enter, or quit)?
      Echo stays at normal for this deal, and plays at hard from song 3.
      Next song (Enter, or quit)?
      Echo stays at normal for this deal, and plays at easy from song 3.
      Next song (Enter, or quit)?
      Type level and easy, normal or hard, as in level hard.
      Next song (Enter, or quit)?
      Echo stays at normal for this deal, and plays at easy from song 3.
      Next song (Enter, or quit)?
      Next song (Enter, or quit)?
      You 6, Echo 10. Echo wins.
      Next song (Enter, or quit)?
      Echo plays at easy.
      Echo would play C 5 3, for 0 points.
      You leave the match unfinished.
      """
  })
}

test "a change waits whether or not the player's move was the hint, and can be canceled"
    with scenarios {
  with_game(() => {
    expect levels_outline("--match 2 --seed 11", "G 5 5, level hard, hint, F 3 2, quit") == """
      DUEL ON A LOOP PEDAL (seed 11, normal, match of 4 songs)
      Echo stays at normal for this deal, and plays at hard from song 3.
      Echo would play F 3 2, for 0 points.
      You leave the match unfinished.
      """
    expect levels_outline(
      "--match 3 --seed 11",
      "G 5 4, level hard, F 3 1, level normal, level, D 3 3, A 4 3, E 4 2, A 5 1, , "
        + "G 5 2, E 4 1, C 3 3, G 5 4, D 5 3, F 5 1, level, , F 4 3, level easy, quit",
    ) == """
      DUEL ON A LOOP PEDAL (seed 11, normal, match of 6 songs)
      Echo stays at normal for this deal, and plays at hard from song 3.
      Echo now plays at normal.
      Echo plays at normal.
      You 17, Echo 15. You win!
      Next song (Enter, or quit)?
      You 21, Echo 19. You win!
      Next song (Enter, or quit)?
      Echo plays at normal.
      Next song (Enter, or quit)?
      Echo stays at normal for this deal, and plays at easy from song 5.
      You leave the match unfinished.
      """
  })
}

test "a player who leads fixes a deal's level by a note or a hint, and by nothing else"
    with scenarios {
  with_game(() => {
    expect levels_outline(
      "--match 2 --seed 1 --lead",
      "try A, board, F 3 1, level easy, A 5 2, level hard, G 5 3, C 3 2, A 5 4, B 3 1, D 3 3, , "
        + "G 4 1, F 4 4, E 4 2, E 4 3, A 5 1, B 5 5, level, hint, level normal, , "
        + "level easy, hint, level hard, level, D 5 3, quit",
    ) == """
      DUEL ON A LOOP PEDAL (seed 1, normal, match of 4 songs)
      Echo now plays at easy.
      Echo stays at easy for this deal, and plays at hard from song 3.
      You 28, Echo 34. Echo wins.
      Next song (Enter, or quit)?
      You 34, Echo 28. You win!
      Next song (Enter, or quit)?
      Echo plays at hard.
      Next song (Enter, or quit)?
      Press Enter for the next song, or type quit.
      Next song (Enter, or quit)?
      Echo now plays at normal.
      Next song (Enter, or quit)?
      Echo now plays at easy.
      Echo would play D 5 3, for 0 points.
      Echo stays at easy, since this is the last deal. Next time, use --level hard.
      Echo plays at easy.
      You leave the match unfinished.
      """
  })
}

test "the rules and help list level under hint, and its answer is one line" with scenarios {
  with_game(() => {
    for options in ["--seed 11", "--seed 11 --match 1"] {
      printed = transcript(options, "help, level")
      listed = "in your place\n  level hard  change the level to easy, normal or hard\n  board "
      expect printed.split_text(listed).size == 3
      expect printed.contains("step)?\nEcho plays at normal.\n\nYour move")
    }
  })
}
