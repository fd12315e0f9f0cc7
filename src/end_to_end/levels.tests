// The `level` command, as the player sees it, in a single game and then in a match.
import server/scenarios
import ../main { with_game }
import ./transcripts { outline, transcript }

// Plays a game, and returns its outline with the answers to `level`, `hint`, a mistake and `quit`.
fn levels_outline(options: Str, typed: Str) -> Text {
  outline(transcript(options, typed), line => {
    ["Type", "Press", "You leave"].any(start => line.starts_with(start))
      or (line.starts_with("Echo ") and (line.contains(" at ") or line.contains(" would ")))
  })
}

test "the level can be changed during a single game, for Echo and for hints" with scenarios {
  with_game(() => {
    expect levels_outline(
      "--seed 31",
      "level, B 3 1, C 3 2, level hard, level, D 3 3, E 4 3, D 5 4, D 5 5",
    ) == """
      DUEL ON A LOOP PEDAL (seed 31, normal)
      Echo plays at normal.
      Echo now plays at hard.
      Echo plays at hard.
      You 19, Echo 27. Echo wins.
      """
    expect levels_outline(
      "--seed 1 --level hard --lead",
      "hint,   LEVEL   Easy , hint, A 5 2, A 3 1, C 4 2, D 4 3, D 4 4, B 3 3",
    ) == """
      DUEL ON A LOOP PEDAL (seed 1, hard)
      Echo would play G 4 4, for 0 points.
      Echo now plays at easy.
      Echo would play A 5 2, for 0 points.
      You 25, Echo 23. You win!
      """
    expect levels_outline(
      "--seed 20 --level easy --lead",
      "level hard, level normal, level, A 3 1, B 3 2, C 5 1, D 5 3, D 5 2, G 4 4",
    ) == """
      DUEL ON A LOOP PEDAL (seed 20, easy)
      Echo now plays at hard.
      Echo now plays at normal.
      Echo plays at normal.
      You 33, Echo 52. Echo wins.
      """
  })
}

test "a wrong level is explained, and changes nothing" with scenarios {
  with_game(() => {
    expect levels_outline(
      "--seed 11",
      "G 5 5, level medium, level 2, level 4 2, level hard now, level, level normal, help, F 3 2, quit",
    ) == """
      DUEL ON A LOOP PEDAL (seed 11, normal)
      Type level and easy, normal or hard, as in level hard.
      Type level and easy, normal or hard, as in level hard.
      Type level and easy, normal or hard, as in level hard.
      Type level and easy, normal or hard, as in level hard.
      Echo plays at normal.
      Echo now plays at normal.
      You leave the song unfinished.
      """
  })
}

test "between songs, level takes the reminder's place, and the game goes on waiting"
    with scenarios {
  with_game(() => {
    expect levels_outline(
      "--match 2 --seed 196 --level easy",
      "B 3 1, D 5 1, G 4 1, E 5 4, C 3 2, F 5 3, , A 3 1, B 3 3, F 4 1, D 5 5, G 4 2, E 5 1, "
        + "level, level loud, level hard, score, , level, "
        + "A 3 1, E 5 1, C 4 2, E 5 3, E 5 5, B 5 4, , B 3 1, C 3 2, F 5 2, D 4 4, G 4 2, G 5 3",
    ) == """
      DUEL ON A LOOP PEDAL (seed 196, easy, match of 4 songs)
      You 57, Echo 63. Echo wins.
      Next song (Enter, or quit)?
      You 28, Echo 36. Echo wins.
      Next song (Enter, or quit)?
      Echo plays at easy.
      Next song (Enter, or quit)?
      Type level and easy, normal or hard, as in level hard.
      Next song (Enter, or quit)?
      Echo now plays at hard.
      Next song (Enter, or quit)?
      Next song (Enter, or quit)?
      Echo plays at hard.
      You 47, Echo 71. Echo wins.
      Next song (Enter, or quit)?
      You 22, Echo 42. Echo wins.
      """
    expect levels_outline(
      "--match 2 --seed 11",
      "level, A 3 1, level x, A 3 2, E 4 1, F 4 3, D 5 5, G 5 1, level, help, quit",
    ) == """
      DUEL ON A LOOP PEDAL (seed 11, normal, match of 4 songs)
      Echo plays at normal.
      Type level and easy, normal or hard, as in level hard.
      You 27, Echo 39. Echo wins.
      Next song (Enter, or quit)?
      Echo plays at normal.
      Next song (Enter, or quit)?
      Next song (Enter, or quit)?
      You leave the match unfinished.
      """
  })
}

test "a hint fixes the last deal's level, so playing it draws" with scenarios {
  with_game(() => {
    songs = ["G 4 4, A 5 4, A 3 2, D 5 1, D 5 5, B 5 2", "G 4 1, A 5 3, D 4 2, B 3 3, F 3 1, E 4 3"]
    asking = "level hard, hint, level easy, "
    typed = songs.map(song => asking + song.replace(", ", ", {asking}")).join(", , ")
    printed = levels_outline("--match 1 --seed 1 --lead", typed)
    for move in songs.join(", ").split_text(", ") {
      expect printed.contains("Echo now plays at hard.\nEcho would play {move},")
    }

    stays = "Echo stays at hard, since this is the last deal. Next time, use --level easy."
    expect printed.count(stays) == 12
    expect printed.contains("You 13, Echo 15. Echo wins.")
    expect printed.ends_with("You 15, Echo 13. You win!")

    expect levels_outline(
      "--match 1 --seed 1 --lead",
      "hint, level hard, level, A 5 2, G 5 3, A 3 2, D 3 1, D 3 3, B 4 2, , "
        + "G 4 1, A 5 4, B 5 1, F 4 4, D 5 5, E 4 3",
    ) == """
      DUEL ON A LOOP PEDAL (seed 1, normal, match of 2 songs)
      Echo would play A 5 2, for 0 points.
      Echo stays at normal, since this is the last deal. Next time, use --level hard.
      Echo plays at normal.
      You 20, Echo 9. You win!
      Next song (Enter, or quit)?
      You 9, Echo 20. Echo wins.
      """
  })
}

test "Echo's first note fixes the only deal's level before the first prompt" with scenarios {
  with_game(() => {
    expect levels_outline(
      "--match 1 --seed 9223372036854775807",
      "level hard, level, level normal, A 3 1, B 3 2, D 5 3, D 5 4",
    ) == """
      DUEL ON A LOOP PEDAL (seed 9223372036854775807, normal, match of 2 songs)
      Echo stays at normal, since this is the last deal. Next time, use --level hard.
      Echo plays at normal.
      Echo now plays at normal.
      You leave the match unfinished.
      """
  })
}

test "after Echo's first note, a change of level waits for the next deal" with scenarios {
  with_game(() => {
    expect levels_outline(
      "--match 2 --seed 1",
      "level hard, level, hint, D 4 3, A 4 1, A 4 2, C 5 3, D 3 3, G 5 5, level, , "
        + "E 3 1, E 5 4, D 4 4, A 3 2, F 5 1, B 5 2, level, , "
        + "F 5 2, D 5 4, D 4 2, C 3 1, B 5 1, C 5 3, , E 4 3, E 4 1, E 3 3, A 4 4, A 5 5, G 3 2",
    ) == """
      DUEL ON A LOOP PEDAL (seed 1, normal, match of 4 songs)
      Echo stays at normal for this deal, and plays at hard from song 3.
      Echo stays at normal for this deal, and plays at hard from song 3.
      Echo would play D 4 3, for 0 points.
      You 10, Echo 6. You win!
      Next song (Enter, or quit)?
      Echo stays at normal for this deal, and plays at hard from song 3.
      Next song (Enter, or quit)?
      You 6, Echo 10. Echo wins.
      Next song (Enter, or quit)?
      Echo plays at hard.
      Next song (Enter, or quit)?
      You 14, Echo 13. You win!
      Next song (Enter, or quit)?
      You 13, Echo 14. Echo wins.
      """
  })
}

test "between a deal's songs, a later request replaces the waiting one, and a wrong one doesn't"
    with scenarios {
  with_game(() => {
    expect levels_outline(
      "--match 2 --seed 1",
      "D 4 3, A 4 1, A 4 2, C 5 3, D 3 3, G 5 5, level hard,   LEVEL   Easy , level loud, level, "
        + "score, , E 3 1, E 5 4, D 4 4, A 3 2, F 5 1, B 5 2, , level, hint, C 5 3, quit",
    ) == """
      DUEL ON A LOOP PEDAL (seed 1, normal, match of 4 songs)
      You 10, Echo 6. You win!
      Next song (Enter, or quit)?
      Echo stays at normal for this deal, and plays at hard from song 3.
      Next song (Enter, or quit)?
      Echo stays at normal for this deal, and plays at easy from song 3.
      Next song (Enter, or quit)?
      Type level and easy, normal or hard, as in level hard.
      Next song (Enter, or quit)?
      Echo stays at normal for this deal, and plays at easy from song 3.
      Next song (Enter, or quit)?
      Next song (Enter, or quit)?
      You 6, Echo 10. Echo wins.
      Next song (Enter, or quit)?
      Echo plays at easy.
      Echo would play C 5 3, for 0 points.
      You leave the match unfinished.
      """
  })
}

test "a change waits whether or not the player's move was the hint, and can be canceled"
    with scenarios {
  with_game(() => {
    expect levels_outline("--match 2 --seed 11", "G 5 5, level hard, hint, F 3 2, quit") == """
      DUEL ON A LOOP PEDAL (seed 11, normal, match of 4 songs)
      Echo stays at normal for this deal, and plays at hard from song 3.
      Echo would play F 3 2, for 0 points.
      You leave the match unfinished.
      """
    expect levels_outline(
      "--match 3 --seed 11",
      "G 5 4, level hard, F 3 1, level normal, level, D 3 3, A 4 3, E 4 2, A 5 1, , "
        + "G 5 2, E 4 1, C 3 3, G 5 4, D 5 3, F 5 1, level, , F 4 3, level easy, quit",
    ) == """
      DUEL ON A LOOP PEDAL (seed 11, normal, match of 6 songs)
      Echo stays at normal for this deal, and plays at hard from song 3.
      Echo now plays at normal.
      Echo plays at normal.
      You 17, Echo 15. You win!
      Next song (Enter, or quit)?
      You 21, Echo 19. You win!
      Next song (Enter, or quit)?
      Echo plays at normal.
      Next song (Enter, or quit)?
      Echo stays at normal for this deal, and plays at easy from song 5.
      You leave the match unfinished.
      """
  })
}

test "a player who leads fixes a deal's level by a note or a hint, and by nothing else"
    with scenarios {
  with_game(() => {
    expect levels_outline(
      "--match 2 --seed 1 --lead",
      "try A, board, F 3 1, level easy, A 5 2, level hard, G 5 3, C 3 2, A 5 4, B 3 1, D 3 3, , "
        + "G 4 1, F 4 4, E 4 2, E 4 3, A 5 1, B 5 5, level, hint, level normal, , "
        + "level easy, hint, level hard, level, D 5 3, quit",
    ) == """
      DUEL ON A LOOP PEDAL (seed 1, normal, match of 4 songs)
      Echo now plays at easy.
      Echo stays at easy for this deal, and plays at hard from song 3.
      You 28, Echo 34. Echo wins.
      Next song (Enter, or quit)?
      You 34, Echo 28. You win!
      Next song (Enter, or quit)?
      Echo plays at hard.
      Next song (Enter, or quit)?
      Press Enter for the next song, or type quit.
      Next song (Enter, or quit)?
      Echo now plays at normal.
      Next song (Enter, or quit)?
      Echo now plays at easy.
      Echo would play D 5 3, for 0 points.
      Echo stays at easy, since this is the last deal. Next time, use --level hard.
      Echo plays at easy.
      You leave the match unfinished.
      """
  })
}

test "the rules and help list level under hint, and its answer is one line" with scenarios {
  with_game(() => {
    for options in ["--seed 11", "--seed 11 --match 1"] {
      printed = transcript(options, "help, level")
      listed = "in your place\n  level hard  change the level to easy, normal or hard\n  board "
      expect printed.split_text(listed).size == 3
      expect printed.contains("step)?\nEcho plays at normal.\n\nYour move")
    }
  })
}
