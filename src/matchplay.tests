import random
import ./games { every_move_typed, hinted_move, sing_to_the_end, typed }
import ./schedule { Deals }

fn started(seed: Int, deals: Deals, first: Singer = :rival, level: Level = :easy) -> Match {
  var game = Match(Schedule.of(seed, deals, first) else panic("the seeds fit"), level)
  _ = game.start()
  game
}

// This does nothing if the song is already over.
fn finish_song(edit game: Match) {
  if not game.song.duel.is_over() { _ = sing_to_the_end(line => game.respond(line)) }
}

// What a player who follows the hints types next: the hint in a song, and Enter after it.
fn hinted_line(edit game: Match) -> Text {
  if game.is_between_songs() { return "" }
  hinted_move(game.respond("hint")) else panic("it's no hint")
}

fn follow_hints(edit game: Match, prompts: Int) {
  for _ in 0..prompts {
    line = hinted_line(edit game)
    _ = game.respond(line)
  }
}

test "each song is a heading and then a single game, with the deal's seed and the match's level" {
  (first, level) = (each(Singer.all), each(Level.easy, Level.normal))
  var game = Match(Schedule.of(-1, 2, first) else panic("the seeds fit"), level)
  for at, (heading, seed, opening) in [
    ("{match_rules}\n\n=== Song 1 of 4: seed -1 ===", -1, Duel.deal(-1, first)),
    ("=== Song 2 of 4: seed -1, hands swapped ===", -1, Duel.deal(-1, first).swapped()),
    ("=== Song 3 of 4: seed 0 ===", 0, Duel.deal(0, first)),
    ("=== Song 4 of 4: seed 0, hands swapped ===", 0, Duel.deal(0, first).swapped()),
  ] {
    var single = Session(opening, level, seed)
    begun = if at == 0 { game.start() } else { game.respond("") }
    expect begun == "{heading}\n\n{single.advance()}"
    for line in every_move_typed().flat_map(move => ["hint", "try E", "", "board", move]) {
      reply = game.respond(line)
      var expected = single.respond(line)
      if single.is_finished() { expected.add("\n\n{standings(game.songs())}") }
      if single.is_finished() and at == 3 { expected.add("\n\n{outcome(game.songs())}") }
      expect reply == expected
      if single.is_finished() { break }
    }

    expect game.is_between_songs() == (at < 3) and game.is_finished() == (at == 3)
  }
}

test "score and help work in a song and after it, and cost nothing" {
  var game = started(11, 1)
  if each(false, true) { finish_song(edit game) }
  before = game
  expect game.respond(each("score", " SCORE ")) == standings([game.song.duel])
  expect game.respond(each("help", "Help ", "?")).ends_with("""
      board       show the loops again: [E] is yours, and (E) is Echo's
      score       show the match so far
      help, quit
    """)
  expect game == before
}

test "level works in a song and after it, and costs nothing" {
  var game = started(11, 2)
  finish_song(edit game)
  if each(false, true) { _ = game.respond("") }
  before = game
  expect game.respond(" Level") == "Echo plays at easy."
  expect game.respond(each("level x", "level 4 2"))
    == "Type level and easy, normal or hard, as in level hard."
  expect game == before
  waiting = "Echo stays at easy for this deal, and plays at hard from song 3."
  expect game.respond("LEVEL  hard") == waiting
  expect game.respond("level") == waiting
  expect game.songs() == before.songs() and not game.is_finished()
}

test "a level that's asked for in a song or after it lasts through the later deals" {
  var game = started(11, 3)
  _ = game.respond("A 3 1")
  if each(false, true) { finish_song(edit game) }
  _ = game.respond("level normal")
  for song in 1..6 {
    finish_song(edit game)
    level: Level = if song < 2 { :easy } else { :normal }
    var single = Session(game.schedule.opening(song), level, 11 + song / 2)
    expect game.respond("").ends_with(single.advance())
    expect game.song == single
  }
}

test "quit works in a song and after it, and names no winner" {
  var game = started(11, 1)
  if each(false, true) { finish_song(edit game) }
  expect game.respond(each("quit", " Q"))
    == "{standings([game.song.duel])}\n\nYou leave the match unfinished."
  expect game.is_finished()
}

test "between songs, a blank line goes on, and any other line only gets a reminder" {
  var game = started(11, 2)
  finish_song(edit game)
  before = game
  for line in every_move_typed() + ["board", "hint", "try E", "try", "y", "score 1", "\u{a0}"] {
    expect game.respond(line) == "Press Enter for the next song, or type quit."
  }

  expect game == before
  expect game.respond(each("", "   ", " \t")).starts_with("=== Song 2 of 4")
  expect game.respond("").starts_with("=== Turn 1 of 12")  // A second Enter doesn't skip the song.
}

test "following every hint draws the match" (seed: i32) {
  var game = started(seed, 2, each(Singer.all), each(Level.easy, Level.normal))
  var reply = ""
  while not game.is_finished() {
    if game.is_between_songs() { _ = game.respond("") }
    move = hinted_line(edit game)
    reply = game.respond(move)
    expect reply.starts_with("You recorded")
  }

  expect reply.ends_with("\n\nThe match is a draw.")
}

test "the proof's match tells a draw from an unfinished match, and from a move that's no hint" {
  var game = started(11, 1), lines = List<Text>()
  while not game.is_finished() {
    line = hinted_line(edit game)
    _ = game.respond(line)
    lines.append(["hint", "level normal", line])
  }

  expect result_by_hints(game.schedule, :easy, lines) == :drawn
  expect result_by_hints(game.schedule, :easy, lines.filter(line => line != "hint")) == :drawn
  expect result_by_hints(game.schedule, :easy, lines[..lines.size - 1]) == :unfinished
  expect result_by_hints(game.schedule, :easy, ["quit"] + lines) == :unfinished
  expect result_by_hints(game.schedule, :easy, every_move_typed()) == :strayed
}

test "once the last deal has begun, a request for another level changes nothing" {
  var game = started(11, 1)
  follow_hints(edit game, each(0..13))
  before = game
  expect game.respond("level hard")
    == "Echo stays at easy, since this is the last deal. Next time, use --level hard."
  expect game.respond("level") == "Echo plays at easy."
  expect game == before
  expect game.respond("level easy") == "Echo now plays at easy."
}

test "following every hint draws the match, whatever levels are asked for on the way" (seed: i32) {
  var game = started(seed, 2, each(Singer.all)), rng = random.new(seed)
  while not game.is_finished() {
    level = if rng.chance(0.5) { "easy" } else { "normal" }
    is_made = game.respond("level {level}") == "Echo now plays at {level}."
    expect is_made == (game.respond("level") == "Echo plays at {level}.")

    // Between deals, and before a deal's first note, a change works at once.
    if game.song_number() == 1 and game.is_between_songs() { expect is_made }
    if game.song_number() % 2 == 0 and game.song.duel.pedal.now() == 0 { expect is_made }
    follow_hints(edit game, 1)
  }

  expect outcome(game.songs()) == "The match is a draw."
}

test "asking for hints at hard and playing them at easy doesn't win the match" {
  var game = started(1, 1, :player, :normal)
  while not game.is_finished() {
    if game.is_between_songs() { _ = game.respond("") }
    _ = game.respond("level hard")
    hint = hinted_line(edit game)
    _ = game.respond("level easy")
    _ = game.respond(hint)
  }

  expect total(game.songs(), :player) == total(game.songs(), :rival)
}

test "playing a hint from before a request for a level doesn't lose the match" {
  var game = started(1, 1, :player, :normal)
  expect hinted_line(edit game) == "A 5 2"
  _ = game.respond("level hard")
  _ = game.respond("A 5 2")
  follow_hints(edit game, 12)
  expect game.is_finished()
  expect total(game.songs(), :player) == total(game.songs(), :rival)
}

// Lines that cost no turn. They leave out hard, whose search is too slow for so many matches.
const asides: List<Text> = [
  "level easy", "level normal", "level", "level loud", "hint", "try E", "board", "score", "help",
  "E 4 9",
]

test "any hint of the turn draws the match, whatever else is typed" (seed: i32) {
  var game = started(seed, 2, each(Singer.all)), rng = random.new(seed)
  while not game.is_finished() {
    var hints = List<Text>()
    for _ in 0..rng.below(20) {
      reply = game.respond(rng.choice(asides) else panic("there are asides"))
      if hinted_move(reply) is some(move) { hints.push(move) }
    }

    // Asking a copy leaves this player without a hint, unless they asked for one above.
    var onlooker = copy game
    line: Text = rng.choice(hints) else hinted_line(edit onlooker)
    _ = game.respond(if game.is_between_songs() { "" } else { line })
  }

  expect outcome(game.songs()) == "The match is a draw."
}

// The rules for a match's level, as a player could keep track of them.
data LevelModel { in_force: Level, waiting: Level? = none, is_fixed: Bool = false }

// Returns none unless the line shows or asks for a level. `next_song` is the number of the next
// deal's first song, if there is one.
fn LevelModel.answer(edit self, line: Str, next_song: Int?) -> Text? {
  if line != "level" {
    asked = try Level.from_name(try line.strip_prefix("level "))
    if not @is_fixed or asked == @in_force {
      @in_force = asked
      @waiting = none
      return "Echo now plays at {asked.name}."
    }

    if next_song is none {
      return "Echo stays at {@in_force.name}, since this is the last deal. "
        + "Next time, use --level {asked.name}."
    }

    @waiting = asked
  }

  (some(waiting), some(song)) = (@waiting, next_song) else return "Echo plays at {@in_force.name}."
  "Echo stays at {@in_force.name} for this deal, and plays at {waiting.name} from song {song}."
}

// Each song is also played as a single game at the model's level, to check Echo's moves and the
// hints.
test "whatever is typed, a change of level works at once or from the next deal, as it says" (
  seed: i32,
) {
  deals = each(1, 3)
  var game = started(seed, deals, each(Singer.all)), rng = random.new(seed)
  var model = LevelModel { in_force: :easy }
  for song in 0..2 * deals {
    deal = song / 2
    next_song: Int? = if deal + 1 < deals { 2 * deal + 3 } else { none }
    var single = Session(game.schedule.opening(song), model.in_force, seed + deal)
    begun = single.advance()
    if song > 0 { expect game.respond("").ends_with(begun) }
    if single.duel.pedal.now() > 0 { model.is_fixed = true }

    while not game.is_finished() {
      is_aside = rng.chance(0.75)
      if not is_aside and single.is_finished() { break }
      lines = if is_aside { asides } else { single.duel.moves().map(move => typed(move)) }
      line = rng.choice(lines) else panic("there's nothing to type")
      reply = game.respond(line)
      if model.answer(line, next_song) is some(answer) {
        expect reply == answer
        _ = single.respond("level {model.in_force.name}")
      } else if not single.is_finished() and (line == "hint" or not is_aside) {
        expect reply.starts_with(single.respond(line))
        model.is_fixed = true
        if single.is_finished() and song % 2 == 1 {
          model = LevelModel { in_force: model.waiting else model.in_force }
        }
      }
    }
  }

  expect game.is_finished()
}

// The two numbers in "You 19, Echo 21."
fn points_in(line: Str) -> (Int, Int) {
  (_, some(rest)) = line.cut_text("You ") else panic("there are no points")
  words = rest.words().map(word => word.trim_chars(ascii_set(",.")).to_int())
  (words[0] else panic("it's no number"), words[2] else panic("it's no number"))
}

// Goes only by what's printed. The noise is typed among enough moves to finish every song.
test "whatever is typed, a finished row is its verdict, and the totals add up and never fall" (
  seed: i32,
  noise: List<Text>,
) {
  var game = started(seed, 2, each(Singer.all))
  var verdicts = List<Text>(), totals = (0, 0)
  for line in List.filled(4, noise + every_move_typed() + noise + [""]).flat_map(lines => lines) {
    reply = game.respond(line)
    if reply.cut_text("\n\n=== The match ===") is (song, some(_)) {
      (you, echo) = points_in(song.lines().last() else "")
      verdicts.push("Song {verdicts.size + 1}: You {you}, Echo {echo}.")
    }

    shown = if game.is_finished() { standings(game.songs()) } else { game.respond("score") }
    rows = shown.lines().filter(row => row.starts_with("Song "))
    expect rows.filter(row => not row.contains("so far")).map(row => copy row) == verdicts
    now = points_in(shown.lines().last() else "")
    expect now == (rows.sum(row => points_in(row).0), rows.sum(row => points_in(row).1))
    expect now.0 >= totals.0 and now.1 >= totals.1
    totals = now
    if game.is_finished() { break }
  }

  expect verdicts.size == 4 or game.has_quit
}
