import ./games { placing }

expect parse("  g\t5   5 ") == :record(placing(:g, :five, 4))
expect parse(each("", " ", "board")) == :board
expect parse(each("QUIT", "q")) == :quit
expect parse(each("help", "?")) == :help
expect parse(" Hint") == :hint
expect parse("Try A") == :forecast(:a)
expect parse("try E 4") fails :try_what
expect parse("E 4") fails :unknown
expect parse("E 4 2 1") fails :unknown
expect parse("H 4 2") fails :no_such_note
expect parse("E 6 2") fails :no_such_loop

test "a step has to be in its loop" {
  step = each("0", "4", "-1", "x", "-9223372036854775808", "99999999999999999999")
  expect parse("E 3 {step}") fails :no_such_step
}

test "every move can be typed" (move: Move) {
  expect parse("{move.note.letter} {move.slot.track.length} {move.slot.step + 1}") == :record(move)
}
