// A player who only plays hints draws the match, whatever else they type. This is step 5 of the
// proof that fairness.stet outlines, and the program never calls it.
part of matchplay

pub type HintedResult =
  | strayed     // The player made a move that wasn't a hint.
  | unfinished  // The player quit, or the lines ran out.
  | drawn
  | won(Singer)

// Types the lines into a match, for as long as each of the player's moves is one that `hint` named
// during that turn, or would name just then.
pub fn result_by_hints(schedule: Schedule, level: Level, lines: [Text]) -> HintedResult {
  claim result is :strayed | :unfinished | :drawn

  var game = Match(schedule, level), named = List<Move>()
  spec fresh = game
  _ = game.start()
  proof hints_draw_a_deal(schedule, 0, level.depth)
  proof a_hint_keeps_the_song_lead(fresh.song.duel, level.depth, fresh.song.seed)
  for line in lines {
    invariant game.awaits_player() and game.match_lead_by_hints() == 0

    // Once a hint is given, it stays the hint until the turn is played.
    invariant named.is_empty() or game.level.is_fixed
    invariant every hint in named { game.song.best_move() == hint }

    if game.is_finished() { break }
    command: Command? = commands.parse(line) catch _ { none }
    prove command == read_as(line)
    if command == :hint and game.song.best_move() is some(hint) { named.push(hint) }
    if command is some(:record(move)) and game.song.duel.moves().has(move) {
      if not named.has(move) and game.song.best_move() != move { return :strayed }
      named.clear()
    }

    spec before = game
    _ = game.respond(line)
    proof hints_keep_the_match_lead(before, game, command)
    prove if not before.song.duel.is_over() { game.song_number() == before.song_number() } by {
      prove game.songs().size == before.songs().size
    }
  }

  proof a_hint_keeps_the_song_lead(game.song.duel, game.song.level.depth, game.song.seed)
  if not game.song.duel.is_over() or not game.is_last_song() { return :unfinished }
  if leader(game.songs()) is some(singer) { :won(singer) } else { :drawn }
}

// How far the player leads at the end of this deal, by following every hint from here.
spec fn Match.match_lead_by_hints(self) -> Int {
  next = @song_number() + 1
  to_come = if is_swapped(@song_number()) or next >= @schedule.song_count() {
    0
  } else {
    song_lead_by_hints(@schedule.opening(next), @song.level.depth, @song.seed)
  }

  @earlier.sum(song => song.points(:player))
    - @earlier.sum(song => song.points(:rival))
    + song_lead_by_hints(@song.duel, @song.level.depth, @song.seed)
    + to_come
}

// Only a legal move that isn't the hint changes where the hints lead.
proof fn hints_keep_the_match_lead(before: Match, after: Match, command: Command?) {
  require before.awaits_player(), not before.is_finished(), after.schedule == before.schedule
  require songs_follow_the_line(before, after, command)
  require the_level_follows_requests(before, after, command), after.keeps_a_fixed_level(before)
  require if command is some(:record(move)) and before.song.duel.is_legal(move) {
    before.song.best_move() == move
  }

  claim after.match_lead_by_hints() == before.match_lead_by_hints()

  spec song = before.song
  spec number = after.song_number()
  a_hint_keeps_the_song_lead(song.duel, song.level.depth, song.seed)
  if not is_swapped(number) {
    hints_draw_a_deal(after.schedule, number, song.level.depth)
    hints_draw_a_deal(after.schedule, number, after.song.level.depth)
  }

  if before.is_between_songs() and command == :blank {
    a_hint_keeps_the_song_lead(
      after.schedule.opening(number),
      after.song.level.depth,
      after.song.seed,
    )
  } else if command is some(:record(move)) and song.duel.is_legal(move) {
    a_hint_keeps_the_song_lead(song.duel.after(move), song.level.depth, song.seed)
  } else {
    prove after.earlier == before.earlier and after.song.duel == song.duel
  }
}
