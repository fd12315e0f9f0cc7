import ./games {
  before_crossroads, crossroads, hinted_move, opening, placing, sing_to_the_end, typed,
}
import ./pedal { Singer }

test "a move is answered by Echo's, and then the board" {
  var session = Session(opening(), :easy, 0)
  reply = session.respond("g 5 3")
  expect reply.lines().first_items(7) == [
    "You recorded [G] on step 3 of the 5-loop.",
    "  Beat 13   [C](E)[G]  C major       You +3",
    "",
    "Echo recorded (E) on step 3 of the 4-loop.",  // It meets C and G on beats 43 and 103.
    "  Beats 16 to 20 pass with no chord.",
    "",
    "=== Turn 5 of 12 ===",
  ]
  expect reply.ends_with(board(session.duel))
}

test "a mistake is explained, and doesn't cost the turn" {
  var session = Session(opening(), :easy, 0)
  expect session.respond("B 5 1") == "That note isn't in your hand."
  expect session.respond("G 4 1") == "That step already has a note, and notes are never erased."
  expect session.respond("score") == "Type a note, a loop and a step, as in E 4 2, or type help."
  expect session.respond("G 4 5") == "A loop's steps go from 1 up to its length."
  expect session == Session(opening(), :easy, 0)
}

test "whatever is typed, the player never gets to play Echo's cards" (lines: List<(Text, Move)>) {
  var session = Session(opening(), :easy, 0)
  for (noise, move) in lines {
    expect not session.respond(noise).is_empty()
    _ = session.respond(typed(move))
    expect session.duel.turn == :player
  }
}

test "asking for advice doesn't cost the turn" {
  var session = Session(opening(), :easy, 0)
  expect session.respond("hint") == "Echo would play G 5 3, for 6 points."
  expect session.respond("try g") == forecast(opening(), :g)
  expect session.respond("try b") == "That note isn't in your hand."
  expect session == Session(opening(), :easy, 0)
}

// rival.tests shows that these are the moves for depths of 1, 2 and 4, and for no other.
test "Echo and its hints look 1, 2 or 4 turns ahead, as the level says" {
  (level, move, hint) = each(
    (Level.easy, placing(:g, :three, 2), "G 3 3"),
    (Level.normal, placing(:g, :five, 4), "G 5 5"),
    (Level.hard, placing(:g, :four, 2), "G 4 3"),
  )
  var answering = Session(before_crossroads(:rival), level, 0)
  _ = answering.respond("G 3 1")
  expect answering.duel == crossroads(:rival).after(move)

  var starting = Session(crossroads(:rival), level, 0)
  _ = starting.start()
  expect starting.duel == crossroads(:rival).after(move)

  var advising = Session(crossroads(:player), level, 0)
  expect advising.respond("hint").starts_with("Echo would play {hint},")
}

test "level shows or sets the level, and changes nothing else" {
  (from, to) = (each(Level.all), each(Level.all))
  var session = Session(opening(), from, 7)
  expect session.respond("level") == "Echo plays at {from.name}."
  expect session.respond("level loud") == "Type level and easy, normal or hard, as in level hard."
  expect session == Session(opening(), from, 7)
  expect session.respond("level {to.name}") == "Echo now plays at {to.name}."
  expect session.respond("level") == "Echo plays at {to.name}."
  expect session == Session(opening(), to, 7)
}

test "the game's seed settles the ties of Echo and its hints alike" {
  var openings = Set<Move>()
  for seed in 0..8 {
    move = rival.best_move(Duel.deal(1, :rival), 1, seed) else panic("there's no move")
    openings.add(move)
    var session = Session(Duel.deal(1, :rival), :easy, seed)
    _ = session.start()
    expect session.duel == Duel.deal(1, :rival).after(move)

    advice = rival.best_move(session.duel, 1, seed) else panic("there's no move")
    expect session.respond("hint").starts_with("Echo would play {typed(advice)},")
  }

  expect openings.size > 1
}

test "the rules are shown at the start and on request, and so is the board" {
  var session = Session(opening(), :easy, 0)
  expect session.start() == "{song_rules}\n\n{board(opening())}"
  expect session.respond("help") == song_rules
  expect session.respond("") == board(opening())
  expect not session.is_finished()
}

test "the last note is followed by the finale, the sheet music and the verdict" (seed: Int) {
  var session = Session(Duel.deal(seed, each(Singer.all)), :easy, seed)
  _ = session.start()
  reply = sing_to_the_end(line => session.respond(line))
  duel = session.duel
  expect duel.is_over() and session.is_finished()
  verdict = playback.verdict(duel.secured(:player), duel.secured(:rival))
  expect reply.ends_with("{playback.finale(duel.pedal)}\n\n{sheet(duel.pedal)}\n\n{verdict}")
}

// Adds up each "+3" on the lines that name a singer.
fn plus_points(text: Str, name: Str) -> Int {
  text.lines()
    .filter(line => line.words().has(name))
    .sum(line => line.words().filter_map(word => word.strip_prefix("+")?.to_int()).sum())
}

// Goes only by what's printed, as a player who kept the pages would.
test "the sheet's totals are the points announced and those under the music, and make the verdict" (
  seed: Int,
) {
  var session = Session(Duel.deal(seed, each(Singer.all)), :easy, seed)
  var printed = session.start()
  _ = sing_to_the_end(line => {
    reply = session.respond(line)
    printed.add("\n{reply}")
    reply
  })

  (play, some(finale)) = printed.cut_text("=== Finale") else panic("there's no finale")
  (_, some(score)) = finale.cut_text("=== The finished choir") else panic("there's no sheet")
  before = (plus_points(play, "You"), plus_points(play, "Echo"))
  during = (plus_points(score, "You"), plus_points(score, "Echo"))
  expect score.lines()[2] == "Brought forward from beats 1 to 60: You {before.0}, Echo {before.1}."
  expect score.lines().last_items(3) == [
    "Won in the finale, beats 61 to 120: You {during.0}, Echo {during.1}.",
    "",
    playback.verdict(before.0 + during.0, before.1 + during.1),
  ]
}

test "playing a hint wins the points that it names" (seed: Int) {
  var session = Session(Duel.deal(seed, :player), :easy, seed)
  while not session.is_finished() {
    had = session.duel.secured(:player)
    hint = session.respond("hint")
    move = hinted_move(hint) else panic("it's no hint")
    expect session.respond(move).starts_with("You recorded")
    won = session.duel.secured(:player) - had
    expect hint == "Echo would play {move}, for {won.with_noun("point", "points")}."
  }
}
