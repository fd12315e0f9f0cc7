// The options and the input. What the program prints in whole games is tested in end_to_end/.
import server/scenarios { becomes_true, run_command, start_command }
import ./games { every_move_typed, sing_to_the_end }

pub fn with_game(scene: fn()) { scenarios.run(main, autostart: false, scene) }

test "the printed seed repeats the game" with scenarios {
  with_game(() => {
    first = run_command("")
    seed = first.stdout.words().get(6) else panic("there's no title")
    expect run_command("--seed {seed.trim_suffix(",")}") == first
  })
}

test "each game gets a fresh seed, unless one is given" with scenarios {
  with_game(() => {
    expect run_command("") != run_command("")
    for seed in [0, 999_999, -5, Int.max_value()] {
      game = run_command("--seed={seed} --lead")
      var session = Session(Duel.deal(seed, :player), :normal, seed)
      expect game.stdout.contains(session.start())
    }
  })
}

test "Echo goes first unless the player leads" with scenarios {
  with_game(() => {
    expect run_command("--seed 1").stdout.contains("=== Turn 2 of 12 ===")
    expect run_command("--seed 1 --lead").stdout.contains("=== Turn 1 of 12 ===")
  })
}

// The last reply of a whole game, which has its sheet music.
fn ending_at(level: Level, seed: Int) -> Text {
  var session = Session(Duel.deal(seed, :rival), level, seed)
  _ = session.start()
  sing_to_the_end(line => session.respond(line))
}

test "the game is played at the chosen level, or else at normal" with scenarios {
  endings = Level.all.map(level => ending_at(level, 1))
  expect Set.of(endings).size == 3  // Otherwise this seed couldn't tell the levels apart.
  with_game(() => {
    input = every_move_typed().join("\n")
    for level in Level.all {
      game = run_command("--seed 1 --level {level.name}", input)
      expect game.stdout.starts_with("DUEL ON A LOOP PEDAL (seed 1, {level.name})\n")
      expect game.stdout.ends_with("{endings[Int(level)]}\n")
      expect game.exit_code == 0
    }

    expect run_command("--seed 1", input) == run_command("--seed 1 --level normal", input)
  })
}

test "a wrong option exits with 2" with scenarios {
  with_game(() => {
    expect run_command("--level virtuoso").exit_code == 2
    expect run_command("--seed x").exit_code == 2
  })
}

test "a wrong option is named, and no game starts" with scenarios {
  with_game(() => {
    for (option, value) in [("--level", "medium"), ("--match", "0")] {
      game = run_command("{option} {value} --seed 7")
      expect game.exit_code == 2 and game.stdout == "" and game.stderr.contains(option)
    }
  })
}

test "--match is listed, and takes 1 to 9 deals whose seeds fit" with scenarios {
  with_game(() => {
    expect run_command("--help").stdout.contains("--match N")
    expect run_command("--match 1 --seed {Int.max_value()}").exit_code == 0
    for wrong in ["10 --seed 11", "0", "-1", "x", "1.5", "", "2 --seed {Int.max_value()}"] {
      game = run_command("--match {wrong}")
      expect game.exit_code == 2 and game.stdout == "" and game.stderr.contains("--match")
    }
  })
}

test "each line is answered as it arrives, and the end of the input quits" with scenarios {
  with_game(() => {
    game = start_command("--seed 1")
    game.type_bytes([0xff, '\n'])
    expect becomes_true(1s, () => game.stdout().contains("or type help."))
    game.close_input()
    expect game.wait_for_exit(1s) == 0
    expect game.stdout().ends_with("You leave the song unfinished.\n")
  })
}
