// The conversation with the player: a line goes in, and some lines come out.
import ./board { board, forecast }
import ./commands { Command, Mistake }
import ./duel { Duel, Move, Refusal }
import ./help { song_rules }
import ./playback
import ./rival { Level }
import ./sheet { sheet }

table explain(refusal: Refusal) -> Str {
  :song_over   => "The song is over."
  :not_in_hand => "That note isn't in your hand."
  :slot_taken  => "That step already has a note, and notes are never erased."
}

pub type Session {
  pub readonly duel: Duel,
  pub readonly level: Level,
  pub readonly seed: Int,
  has_quit: Bool = false,
}
  // Whatever is typed, no note is lost, no points are taken away, and the seed stays as chosen.
  claim every method { @duel.pedal.keeps((old @duel).pedal) }
  claim every method { @duel.keeps_points(old @duel) }
  claim every method { @seed == old @seed }

// A line that's typed now can't be taken for Echo's move.
pub spec fn Session.awaits_player(self) -> Bool { @duel.turn == :player or @duel.is_over() }

// Whether the duel has come from `earlier` by just what Echo owed there: the search's move for the
// level and the seed, which is one of the best, if it was Echo's turn, and otherwise nothing.
pub spec fn Session.follows(self, earlier: Duel) -> Bool {
  if earlier.turn == :player or earlier.is_over() { return @duel == earlier }
  rival.best_move(earlier, @level.depth, @seed) is some(move)
    and rival.is_best(earlier, move, @level.depth)
    and @duel == earlier.after(move)
}

pub fn Session.new(take duel: Duel, level: Level, seed: Int) -> Session {
  claim result.duel == duel and result.level == level and result.seed == seed
  claim result.is_finished() == duel.is_over()

  Session { duel, level, seed }
}

pub fn Session.is_finished(self) -> Bool { @has_quit or @duel.is_over() }

pub fn Session.start(edit self) -> Text {
  claim terminates
  claim @awaits_player() and @follows(old @duel) and @level == old @level
  claim if not (old self).is_finished() { @is_finished() == @duel.is_over() }

  "{song_rules}\n\n{@advance()}"
}

pub fn Session.respond(edit self, line: Str) -> Text {
  proved require @awaits_player()
  claim terminates
  claim @awaits_player()

  // A legal move is played and answered. Any other line leaves the duel as it was.
  claim if commands.parse(line) returns :record(move) and (old @duel).is_legal(move) {
    @follows((old @duel).after(move))
  } else {
    @duel == old @duel
  }

  // Only a line that names a level changes it.
  claim @level == if commands.parse(line) returns :set_level(level) { level } else { old @level }

  // `level` shows the level that Echo and the hints go by.
  claim if commands.parse(line) returns :show_level { result == "Echo plays at {@level.name}." }
  claim if commands.parse(line) returns :hint
      and rival.best_move(@duel, @level.depth, @seed) is some(move) {
    result == advice(@duel, move)
  }

  // Only the last note or `quit` ends the game.
  claim if not (old self).is_finished() {
    @is_finished() == (@duel.is_over() or commands.parse(line) returns :quit)
  }

  command = commands.parse(line) catch mistake { return mistake.message }
  @answer(command)
}

// A match reads each line itself, and passes on the commands that are for its song.
pub fn Session.answer(edit self, command: Command) -> Text {
  proved require @awaits_player()

  @run(command) catch refusal { explain(refusal) }
}

pub fn Session.quit(edit self) -> Text {
  claim @is_finished() and @duel == old @duel and @level == old @level

  @has_quit = true
  "You leave the song unfinished."
}

fn Session.run(edit self, command: Command) -> Text {
  claim if (old self).awaits_player() { @awaits_player() }
  claim @level == if command is :set_level(level) { level } else { old @level }
  claim if command is :record(move) and (old @duel).is_legal(move) {
    succeeds and @follows((old @duel).after(move))
  } else {
    @duel == old @duel
  }

  match command {
    :record(move) => {
      report = @play(move)
      "{report}\n\n{@advance()}"
    }
    :forecast(note) => {
      if @duel.card_refusal(note) is some(reason) { fail reason }
      forecast(@duel, note)
    }
    :hint => @hint()
    :show_level => plays_at(@level)
    :set_level(level) => {
      @set_level(level)
      now_plays_at(level)
    }
    :board | :blank => board(@duel)
    :score => Mistake.unknown.message  // Only a match has this command.
    :help => song_rules
    :quit => @quit()
  }
}

pub fn Session.set_level(edit self, level: Level) { @level = level }

pub fn plays_at(level: Level) -> Text { "Echo plays at {level.name}." }

pub fn now_plays_at(level: Level) -> Text { "Echo now plays at {level.name}." }

// The move for whoever's turn it is, which is Echo's own move or the player's hint.
pub fn Session.best_move(self) -> Move? { rival.best_move(@duel, @level.depth, @seed) }

fn Session.hint(self) -> Text { advice(@duel, @best_move() else fail Refusal.song_over) }

pub fn advice(duel: Duel, move: Move) -> Text {
  proved require duel.is_legal(move)

  typed = "{move.note.letter} {move.slot.track.length} {move.slot.step + 1}"
  "Echo would play {typed}, for {rival.worth(duel, move).with_noun("point", "points")}."
}

fn Session.play(edit self, move: Move) -> Text {
  before = @duel
  @duel.play(move)
  playback.turn_report(before, move)
}

// Lets Echo move if it's Echo's turn, and then shows the board or the ending.
pub fn Session.advance(edit self) -> Text {
  claim @awaits_player() and @follows(old @duel) and @level == old @level

  var report = ""
  if @duel.turn == :rival and @best_move() is some(move) {
    report = playback.turn_report(@duel, move) + "\n\n"
    @duel = @duel.after(move)
  }

  report + if @duel.is_over() { ending(@duel) } else { board(@duel) }
}

fn ending(duel: Duel) -> Text {
  [
    playback.finale(duel.pedal),
    sheet(duel.pedal),
    playback.verdict(duel.points(:player), duel.points(:rival)),
  ].join("\n\n")
}
