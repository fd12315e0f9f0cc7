import ./games { every_move_typed, placing, typed }

expect parse("  g\t5   5 ") == :record(placing(:g, :five, 4))
expect parse(each("", " ", " \t\r\u{c}")) == :blank
expect parse(each("\u{b}", "\u{a0}")) fails :unknown
expect parse("board") == :board
expect parse(each("QUIT", "q")) == :quit
expect parse(each("help", "?")) == :help
expect parse(" Hint") == :hint
expect parse(" SCORE ") == :score
expect parse(" Level ") == :show_level
expect parse("level easy") == :set_level(:easy)
expect parse("level\tNormal") == :set_level(:normal)
expect parse("  LEVEL   HARD ") == :set_level(:hard)
expect parse("level {each("medium", "h", "2", "4 2", "hard now", "easy hard")}") fails :level_what
expect parse(each("hard", "levels", "levelhard")) fails :unknown
expect parse("Try A") == :forecast(:a)
expect parse("try E 4") fails :try_what
expect parse("E 4") fails :unknown
expect parse("E 4 2 1") fails :unknown
expect parse("H 4 2") fails :no_such_note
expect parse("E 6 2") fails :no_such_loop

test "a step has to be in its loop" {
  step = each("0", "4", "-1", "x", "-9223372036854775808", "99999999999999999999")
  expect parse("E 3 {step}") fails :no_such_step
}

test "every move can be typed" (move: Move) {
  expect parse("{move.note.letter} {move.slot.track.length} {move.slot.step + 1}") == :record(move)
}

// A recorded note can't be taken back, so a slip of the finger mustn't be guessed at.
test "a line is only a move if it names that note, loop and step" {
  letter = each("E", "B", "Eb", "F#", "EE", "Am", "H", "4")
  length = each("3", "5", "2", "6", "0", "-3", "34", "4x", "4.5")
  position = each("1", "3", "5", "0", "6", "12", "2x", "1.5")
  line = "{letter} {length} {position}"
  if every_move_typed().has(line) {
    expect parse(line) is :record(move) and typed(move) == line
  } else {
    expect parse(line) fails _
  }
}

test "a line that only looks like quit doesn't end the game" {
  expect parse(each("q 4 2", "quit 4", "quite", "qq", "e q")) fails _
}
