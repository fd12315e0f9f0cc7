// A player who only plays hints draws the match, whatever else they type. The program never calls
// this: it's here for its claim.
part of matchplay

// Types the lines into a match, for as long as each of the player's moves is one that `hint` named
// during that turn, or would name just then. Returns the winner, if that gives the match one.
pub fn winner_by_hints(schedule: Schedule, level: Level, lines: [Text]) -> Singer? {
  claim result is none

  var game = Match(schedule, level), named = List<Move>()
  _ = game.start()
  for line in lines {
    invariant game.awaits_player() and game.hinted_lead() == 0

    // Once a hint is given, it stays the hint until the turn is played.
    invariant named.is_empty() or game.level.is_fixed
    invariant every hint in named { game.song.best_move() == hint }

    if game.is_finished() { break }
    command: Command? = commands.parse(line) catch _ { none }
    prove command == read_as(line)
    if command == :hint and game.song.best_move() is some(hint) { named.push(hint) }
    if command is some(:record(move)) and game.song.duel.moves().has(move) {
      if not named.has(move) and game.song.best_move() != move { return none }
      named.clear()
    }

    spec before = game
    _ = game.respond(line)
    prove if not before.song.duel.is_over() { game.song_number() == before.song_number() } by {
      prove game.songs().size == before.songs().size
    }
  }

  proof a_hint_keeps_the_lead(game.song.duel, game.song.level.depth, game.song.seed)
  if game.song.duel.is_over() and game.is_last_song() { leader(game.songs()) } else { none }
}
