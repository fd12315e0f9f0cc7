// The conversation in a match: each song is a single game, and there's a pause between two songs.
part hinted_match

import ./commands { Command }
import ./duel { Duel, Move }
import ./fairness { a_hint_keeps_the_lead, hinted_lead, hinted_leads_cancel, sung_out }
import ./following { Following }
import ./pedal { Singer, Slot }
import ./rival { Level }
import ./schedule { Schedule, is_swapped }
import ./session { Session, advice, briefing }
import ./standings { leader, outcome, standings, total }

const rules = "{briefing}\n  score       show the match so far\n  help, quit"
const reminder = "Press Enter for the next song, or type quit."

// `song` is the latest to have begun, so during a pause it's the one that has just ended. Its level
// is the match's, and passes to the next song.
pub type Match {
  schedule: Schedule,
  earlier: List<Duel> = [],
  song: Session,
  following: Following = Following(),
  has_quit: Bool = false,
}
  claim @earlier.size < @schedule.song_count()
  claim @song.seed == @schedule.seed_of(@earlier.size)
  // No song is left before its end.
  claim every duel in @earlier { duel.is_over() }
  // A player who has followed every hint is always on course for a draw.
  claim if @following.is_every_hint() { @hinted_lead(@song.level) == 0 }
  // Whatever is typed, a finished song stays as it ended, and no total falls.
  claim every method { @keeps_finished_songs(old self) }
  claim every method {
    every singer: Singer { total(@songs(), singer) >= total((old self).songs(), singer) }
  }
  claim every method { @schedule == old @schedule }
  // From its first note on, both of a deal's songs are sung against the same Echo.
  claim every method {
    if @earlier.size / 2 == (old @earlier).size / 2
        and (is_swapped((old @earlier).size) or (old @song).duel.pedal.now() > 0) {
      @song.level == old @song.level
    }
  }

spec fn Match.keeps_finished_songs(self, before: Match) -> Bool {
  every at, duel in before.songs() {
    if duel.is_over() { @songs().get(at) == duel }
  }
}

// How far the player leads at the end of this deal, by following every hint from here at a level.
spec fn Match.hinted_lead(self, level: Level) -> Int {
  next = @earlier.size + 1
  to_come = if is_swapped(@earlier.size) or next >= @schedule.song_count() {
    0
  } else {
    hinted_lead(@schedule.opening(next), level.depth, @song.seed)
  }

  @earlier.sum(song => song.points(:player))
    - @earlier.sum(song => song.points(:rival))
    + hinted_lead(@song.duel, level.depth, @song.seed)
    + to_come
}

// Following every hint draws the match, whatever levels were asked for on the way.
pub proof fn no_change_of_level_spoils_the_draw(game: Match) {
  require game.following.is_every_hint(), game.song.duel.is_over(), game.is_last_song()
  claim leader(game.songs()) is none

  a_hint_keeps_the_lead(game.song.duel, game.song.level.depth, game.song.seed)
}

pub spec fn Match.awaits_player(self) -> Bool { @song.awaits_player() }

pub fn Match.new(schedule: Schedule, level: Level) -> Match {
  claim result.songs() == [schedule.opening(0)] and not result.is_finished()
  claim result.schedule == schedule and result.song.level == level
  claim result.following.is_every_hint()

  proof hinted_leads_cancel(
    schedule.opening(0),
    schedule.opening(1),
    level.depth,
    schedule.seed_of(0),
  )
  Match { schedule, song: session_for(schedule, level, 0) }
}

fn session_for(schedule: Schedule, level: Level, song: Size) -> Session {
  proved require song < schedule.song_count()

  Session(schedule.opening(song), level, schedule.seed_of(song))
}

// The songs that have begun.
fn Match.songs(self) -> List<Duel> { @earlier + [@song.duel] }

fn Match.is_last_song(self) -> Bool { @earlier.size + 1 == @schedule.song_count() }

pub fn Match.is_between_songs(self) -> Bool { @song.duel.is_over() and not @is_last_song() }

pub fn Match.is_finished(self) -> Bool { @has_quit or (@song.duel.is_over() and @is_last_song()) }

// Whether following every hint from here, at this level, ends the deal with equal totals. Then it
// draws the match, since each later deal is drawn.
fn Match.hints_draw(self, level: Level) -> Bool {
  claim result == (@hinted_lead(level) == 0)

  at = @earlier.size
  var songs = @earlier + [sung_out(@song.duel, level.depth, @song.seed)]
  prove songs.sum(song => song.points(:player)) - songs.sum(song => song.points(:rival))
    == @earlier.sum(song => song.points(:player))
      - @earlier.sum(song => song.points(:rival))
      + hinted_lead(@song.duel, level.depth, @song.seed)
  if not is_swapped(at) {
    songs.push(sung_out(@schedule.opening(at + 1), level.depth, @song.seed))
  }

  prove songs.sum(song => song.points(:player)) - songs.sum(song => song.points(:rival))
    == @hinted_lead(level)

  leader(songs) is none
}

// A player who has followed every hint is owed a draw, which a change of level could spoil.
fn Match.allows(edit self, level: Level) -> Bool {
  level == @song.level or not @following.check() or @hints_draw(level)
}

fn refusal(level: Level) -> Text {
  "Echo stays at {level.name}, to keep the match fair. Try again after a move that isn't the hint."
}

pub fn Match.start(edit self) -> Text {
  claim terminates
  claim @awaits_player() and @earlier == old @earlier and @song.follows(old @song.duel)
  claim @song.level == old @song.level and @following == old @following

  "{rules}\n\n{@begin_song()}"
}

pub fn Match.respond(edit self, line: Str) -> Text {
  proved require @awaits_player() and not @is_finished()
  claim terminates
  claim @awaits_player()

  // Between songs, a blank line begins the very next one. In a song, a legal move is played and
  // answered. Any other line leaves every song as it was.
  claim if (old self).is_between_songs() and line.trim().is_empty() {
    @earlier == (old self).songs() and @song.follows(@schedule.opening(@earlier.size))
  } else if commands.parse(line) returns :record(move) and (old @song.duel).is_legal(move) {
    @earlier == old @earlier and @song.follows((old @song.duel).after(move))
  } else {
    @songs() == (old self).songs()
  }

  // A line typed between songs never skips a song, or records a note of the player's.
  claim if (old self).is_between_songs() and @songs() != (old self).songs() {
    @earlier == (old self).songs()
      and not @song.duel.is_over()
      and every slot: Slot { @song.duel.pedal.at(slot)?.singer != :player }
  }

  // Only a line that names a level changes it, so it lasts from song to song. That line is only
  // refused if it would spoil the draw of a player who has followed every hint.
  claim if commands.parse(line) returns :set_level(level)
      and (not (old @following).is_every_hint() or (old self).hinted_lead(level) == 0) {
    @song.level == level
  } else {
    @song.level == old @song.level
  }

  // Only a legal move that isn't the hint counts as leaving the hints.
  claim if commands.parse(line) returns :record(move) and (old @song.duel).is_legal(move) {
    @following.is_every_hint()
      == ((old @following).is_every_hint() and (old @song).best_move() == move)
  } else {
    @following.is_every_hint() == (old @following).is_every_hint()
  }

  // A `level` line costs nothing, whatever follows that word.
  claim if commands.parse(line) returns :show_level | :set_level(_)
      or commands.parse(line) fails _ {
    @songs() == (old self).songs()
  }

  // `level` shows the level that Echo and the hints go by.
  claim if commands.parse(line) returns :show_level {
    result == "Echo plays at {@song.level.name}."
  }

  claim if commands.parse(line) returns :hint and @song.best_move() is some(move) {
    result == advice(@song.duel, move)
  }

  // Only the last song's last note, or `quit`, ends the match.
  claim @is_finished()
    == (@songs().count(duel => duel.is_over()) == @schedule.song_count()
      or (not line.trim().is_empty() and commands.parse(line) returns :quit))

  if @is_between_songs() and line.trim().is_empty() { return @next_song() }
  command: Command? = commands.parse(line) catch mistake {
    if mistake == :level_what { return mistake.message }
    none
  }

  match command {
    some(:score) => standings(@songs())
    some(:set_level(level)) if not @allows(level) => refusal(@song.level)
    some(:show_level) | some(:set_level(_)) => @song.respond(line)
    some(:help) => rules
    some(:quit) => @quit()
    else => if @is_between_songs() { reminder } else { @respond_in_song(line, command) }
  }
}

pub fn Match.quit(edit self) -> Text {
  claim @is_finished() and @songs() == (old self).songs() and @song.level == old @song.level

  @has_quit = true
  "{standings(@songs())}\n\nYou leave the match unfinished."
}

fn Match.respond_in_song(edit self, line: Str, command: Command?) -> Text {
  proved require @awaits_player() and not (commands.parse(line) returns :set_level(_))
  proved require if commands.parse(line) returns :record(move) { command == :record(move) }

  before = @song
  var reply = @song.respond(line)
  proof a_hint_keeps_the_lead(before.duel, before.level.depth, before.seed)
  proof if before.best_move() is some(hint) {
    a_hint_keeps_the_lead(before.duel.after(hint), before.level.depth, before.seed)
  }

  if command is some(:record(move)) and @song.duel != before.duel { @following.add(before, move) }
  if @song.duel.is_over() {
    reply.add("\n\n{standings(@songs())}")
    if @is_last_song() { reply.add("\n\n{outcome(@songs())}") }
  }

  reply
}

fn Match.next_song(edit self) -> Text {
  proved require @is_between_songs()

  spec next = @earlier.size + 1
  proof if not is_swapped(next) {
    hinted_leads_cancel(
      @schedule.opening(next),
      @schedule.opening(next + 1),
      @song.level.depth,
      @schedule.seed_of(next),
    )
  }

  proof a_hint_keeps_the_lead(@song.duel, @song.level.depth, @song.seed)
  @earlier.push(@song.duel)
  @song = session_for(@schedule, @song.level, @earlier.size)
  @begin_song()
}

fn Match.begin_song(edit self) -> Text {
  proof a_hint_keeps_the_lead(@song.duel, @song.level.depth, @song.seed)
  at = @earlier.size
  hands = if is_swapped(at) { ", hands swapped" } else { "" }
  heading = "Song {at + 1} of {@schedule.song_count()}: seed {@schedule.seed_of(at)}{hands}"
  "=== {heading} ===\n\n{@song.advance()}"
}
