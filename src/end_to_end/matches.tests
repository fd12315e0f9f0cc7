// A match, as the player sees it.
import server/scenarios { run_command }
import ../games { hinted_move }
import ../main { with_game }
import ./transcripts { outline, replies, transcript }

// Plays a match, and returns its outline with the headings, the standings and the last line.
fn standings_outline(options: Str, typed: Str) -> Text {
  printed = transcript(options, typed)
  expect printed.count("You and Echo take turns") == 1
  outline(printed, line => {
    ["=== Song", "Song", "Total"].any(start => line.starts_with(start))
      or (line.contains("he match") and not line.starts_with("  score"))
  })
}

const first_song = "G 5 5, F 3 2, E 4 2, F 3 1, D 4 4, A 4 3"

test "a match of one deal has two songs" with scenarios {
  with_game(() => {
    typed = "{first_song}, , F 5 1, E 3 3, G 5 3, C 4 1, G 5 2, C 4 2"
    expect standings_outline("--match 1 --seed 11", typed) == """
      DUEL ON A LOOP PEDAL (seed 11, normal, match of 2 songs)
      === Song 1 of 2: seed 11 ===
      You 19, Echo 21. Echo wins.
      === The match ===
      Song 1: You 19, Echo 21.
      Total: You 19, Echo 21.
      Next song (Enter, or quit)?
      === Song 2 of 2: seed 11, hands swapped ===
      You 27, Echo 8. You win!
      === The match ===
      Song 1: You 19, Echo 21.
      Song 2: You 27, Echo 8.
      Total: You 46, Echo 29.
      You win the match!
      """
  })
}

test "a match has the chosen level and lead, and can be drawn" with scenarios {
  with_game(() => {
    printed = standings_outline(
      "--match 1 --seed 10 --level hard --lead",
      "C 5 2, G 5 5, D 4 3, E 3 1, F 4 2, A 4 1, , " + "D 5 4, B 3 2, G 4 4, B 3 3, F 5 1, A 5 3",
    )
    expect printed.starts_with("DUEL ON A LOOP PEDAL (seed 10, hard, match of 2 songs)\n")
    expect printed.ends_with("""
      Song 1: You 17, Echo 15.
      Song 2: You 15, Echo 17.
      Total: You 32, Echo 32.
      The match is a draw.
      """)
  })
}

test "Echo can win the match with one song out of four" with scenarios {
  with_game(() => {
    printed = standings_outline(
      "--match 2 --seed 196 --level easy",
      "D 3 2, G 4 3, B 5 2, E 3 1, C 5 1, F 5 5, , "
        + "D 5 5, A 4 2, F 3 2, G 4 3, B 4 4, G 5 2, , "
        + "D 5 3, B 5 4, A 3 2, C 4 2, E 5 1, E 3 1, , "
        + "G 4 3, C 5 1, G 4 1, C 5 3, B 5 4, F 5 5",
    )
    expect printed.contains("=== Song 3 of 4: seed 197 ===")
    expect printed.ends_with("""
      === Song 4 of 4: seed 197, hands swapped ===
      You 52, Echo 75. Echo wins.
      === The match ===
      Song 1: You 53, Echo 47.
      Song 2: You 28, Echo 26.
      Song 3: You 25, Echo 20.
      Song 4: You 52, Echo 75.
      Total: You 158, Echo 168.
      Echo wins the match.
      """)
  })
}

test "hints draw a match whose seeds pass 0, and lines after its end get no reply" with scenarios {
  songs = [
    "B 5 5, A 5 2, C 4 1, A 5 4, E 3 2, G 5 3",
    "F 3 3, C 4 2, E 3 1, C 4 3, D 4 4, E 5 1",
    "G 5 4, B 3 3, D 4 3, D 4 2, F 5 5, C 4 1",
    "D 4 4, B 3 2, F 5 1, F 5 2, A 3 1, A 5 3",
  ]
  typed = songs.map(song => "hint, " + song.replace(", ", ", hint, ")).join(", , ")
  with_game(() => {
    printed = transcript("--match 2 --seed -1 --level easy --lead", "{typed}, , score, help")
    expect replies(printed).filter_map(reply => hinted_move(reply)).join(", ") == songs.join(", ")
    expect printed.contains("=== Song 3 of 4: seed 0 ===")
    expect printed.ends_with("\n\nThe match is a draw.\n")
  })
}

test "a song explains each mistake, and a pause only a wrong level" with scenarios {
  mistakes = "try, try G, H 4 2, E 6 2, E 3 4, E 4 4, score 1, levels, level 4 2"
  song = "B 3 1, C 3 2, D 4 3, D 4 2, F 5 4, F 5 5"
  level_what = "Type level and easy, normal or hard, as in level hard."
  with_game(() => {
    printed = transcript("--match 2 --seed 7", "{mistakes}, , {song}, {mistakes}, ?,  \t\r, , Q")
    (in_song, some(rest)) =
      printed.cut_text("Total: You 30, Echo 28.") else panic("the first song didn't end so")
    expect replies(in_song).first_items(9).join("\n") == """
      Type try and one note, as in try E.
      That note isn't in your hand.
      The notes are C, D, E, F, G, A and B.
      The loops are 3, 4 and 5.
      A loop's steps go from 1 up to its length.
      That step already has a note, and notes are never erased.
      Type a note, a loop and a step, as in E 4 2, or type help.
      Type a note, a loop and a step, as in E 4 2, or type help.
      {level_what}
      """
    expect replies(in_song)[9].starts_with("=== Turn 2 of 12 ===")

    later = replies(rest)
    expect later[..8].all(reply => reply == "Press Enter for the next song, or type quit.")
    [wrong_level, help, next_song, board, farewell] = later[8..] else panic("a reply is missing")
    expect wrong_level == level_what
    expect in_song.contains("4 songs)\n\n{help}\n\n=== Song 1")
    expect next_song == "=== Song 2 of 4: seed 7, hands swapped ===\n\n{board}"
    expect farewell.ends_with("\n\nYou leave the match unfinished.")
  })
}

test "the prompt between songs returns until the player goes on" with scenarios {
  with_game(() => {
    typed = "G 5 5, F 3 2, E 4 2, score, F 3 1, D 4 4, A 4 3, F 5 1, hint, board, help, SCORE,   , "
      + "F 5 1, E 3 3, G 5 3, C 4 1, G 5 2, score, quit"
    printed = transcript("--match 3 --seed 11", typed)
    expect printed.contains(
      "step)?\n=== The match ===\nSong 1, so far: You 3, Echo 0.\nTotal: You 3, Echo 0.\n\nYour move"
    )

    first = "=== The match ===\nSong 1: You 19, Echo 21.\nTotal: You 19, Echo 21."
    reminder = "Press Enter for the next song, or type quit."
    [before, a, b, c, help, score, after] = printed.split_text("\n\nNext song (Enter, or quit)?\n")
        .list()
      else panic("there aren't six prompts")
    expect before.ends_with("Echo wins.\n\n{first}")
    expect a == reminder and b == reminder and c == reminder and score == first
    expect before.contains("6 songs)\n\n{help}\n\n=== Song 1 of 6: seed 11 ===\n\nEcho recorded")
    expect after.starts_with("=== Song 2 of 6: seed 11, hands swapped ===\n\n=== Turn 1 of 12 ===")

    second = """
      Your move (note, loop, step)?
      === The match ===
      Song 1: You 19, Echo 21.
      Song 2, so far: You 6, Echo 0.
      Total: You 25, Echo 21.
      """
    expect after.ends_with("{second}\n\n{second}\n\nYou leave the match unfinished.\n")
  })
}

test "the end of the input leaves the longest match" with scenarios {
  with_game(() => {
    expect standings_outline("--match 9 --seed 11", first_song) == """
      DUEL ON A LOOP PEDAL (seed 11, normal, match of 18 songs)
      === Song 1 of 18: seed 11 ===
      You 19, Echo 21. Echo wins.
      === The match ===
      Song 1: You 19, Echo 21.
      Total: You 19, Echo 21.
      Next song (Enter, or quit)?
      === The match ===
      Song 1: You 19, Echo 21.
      Total: You 19, Echo 21.
      You leave the match unfinished.
      """
    expect run_command("--match 9 --seed 11") == run_command("--match 9 --seed 11", "q\n\n")
  })
}
