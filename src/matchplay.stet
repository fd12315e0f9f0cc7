// The conversation in a match: each song is a single game, and there's a pause between two songs.
import ./commands { Command }
import ./duel { Duel }
import ./fairness { sung_out }
import ./following { Following }
import ./pedal { Singer, Slot }
import ./rival { Level }
import ./schedule { Schedule, is_swapped }
import ./session { Session, briefing }
import ./standings { leader, outcome, standings, total }

const rules = "{briefing}\n  score       show the match so far\n  help, quit"
const reminder = "Press Enter for the next song, or type quit."

// `song` is the latest to have begun, so during a pause it's the one that has just ended. Its level
// is the match's, and passes to the next song.
pub type Match {
  schedule: Schedule,
  earlier: List<Duel> = [],
  song: Session,
  following: Following = Following(),
  has_quit: Bool = false,
}
  claim @earlier.size < @schedule.song_count()
  claim @song.seed == @schedule.seed_of(@earlier.size)
  // No song is left before its end.
  claim every duel in @earlier { duel.is_over() }
  // Whatever is typed, a finished song stays as it ended, and no total falls.
  claim every method { @keeps_finished_songs(old self) }
  claim every method {
    every singer: Singer { total(@songs(), singer) >= total((old self).songs(), singer) }
  }
  claim every method { @schedule == old @schedule }

spec fn Match.keeps_finished_songs(self, before: Match) -> Bool {
  every at, duel in before.songs() {
    if duel.is_over() { @songs().get(at) == duel }
  }
}

pub spec fn Match.awaits_player(self) -> Bool { @song.awaits_player() }

pub fn Match.new(schedule: Schedule, level: Level) -> Match {
  claim result.songs() == [schedule.opening(0)] and not result.is_finished()
  claim result.schedule == schedule and result.song.level == level

  Match { schedule, song: session_for(schedule, level, 0) }
}

fn session_for(schedule: Schedule, level: Level, song: Size) -> Session {
  proved require song < schedule.song_count()

  Session(schedule.opening(song), level, schedule.seed_of(song))
}

// The songs that have begun.
fn Match.songs(self) -> List<Duel> { @earlier + [@song.duel] }

fn Match.is_last_song(self) -> Bool { @earlier.size + 1 == @schedule.song_count() }

pub fn Match.is_between_songs(self) -> Bool { @song.duel.is_over() and not @is_last_song() }

pub fn Match.is_finished(self) -> Bool { @has_quit or (@song.duel.is_over() and @is_last_song()) }

// Whether following every hint from here, at this level, ends the deal with equal totals. Then it
// draws the match, since each later deal is drawn.
fn Match.hints_draw(self, level: Level) -> Bool {
  at = @earlier.size
  var songs = @earlier + [sung_out(@song.duel, level.depth, @song.seed)]
  if not is_swapped(at) {
    songs.push(sung_out(@schedule.opening(at + 1), level.depth, @song.seed))
  }

  leader(songs) is none
}

// A player who has followed every hint is owed a draw, which a change of level could spoil.
fn Match.allows(edit self, level: Level) -> Bool {
  level == @song.level or not @following.check() or @hints_draw(level)
}

fn refusal(level: Level) -> Text {
  "Echo stays at {level.name}, to keep the match fair. Try again after a move that isn't the hint."
}

pub fn Match.start(edit self) -> Text {
  claim terminates
  claim @awaits_player() and @earlier == old @earlier and @song.follows(old @song.duel)
  claim @song.level == old @song.level

  "{rules}\n\n{@begin_song()}"
}

pub fn Match.respond(edit self, line: Str) -> Text {
  proved require @awaits_player() and not @is_finished()
  claim terminates
  claim @awaits_player()

  // Between songs, a blank line begins the very next one. In a song, a legal move is played and
  // answered. Any other line leaves every song as it was.
  claim if (old self).is_between_songs() and line.trim().is_empty() {
    @earlier == (old self).songs() and @song.follows(@schedule.opening(@earlier.size))
  } else if commands.parse(line) returns :record(move) and (old @song.duel).is_legal(move) {
    @earlier == old @earlier and @song.follows((old @song.duel).after(move))
  } else {
    @songs() == (old self).songs()
  }

  // A line typed between songs never skips a song, or records a note of the player's.
  claim if (old self).is_between_songs() and @songs() != (old self).songs() {
    @earlier == (old self).songs()
      and not @song.duel.is_over()
      and every slot: Slot { @song.duel.pedal.at(slot)?.singer != :player }
  }

  // Only a line that names a level changes it, so it lasts from song to song. That line is only
  // refused if it would spoil the draw of a player who has followed every hint.
  claim if commands.parse(line) returns :set_level(level)
      and (not (old @following).is_every_hint() or (old self).hints_draw(level)) {
    @song.level == level
  } else {
    @song.level == old @song.level
  }

  // Only the last song's last note, or `quit`, ends the match.
  claim @is_finished()
    == (@songs().count(duel => duel.is_over()) == @schedule.song_count()
      or (not line.trim().is_empty() and commands.parse(line) returns :quit))

  if @is_between_songs() and line.trim().is_empty() { return @next_song() }
  command: Command? = commands.parse(line) catch mistake {
    if mistake == :level_what { return mistake.message }
    none
  }

  match command {
    some(:score) => standings(@songs())
    some(:set_level(level)) if not @allows(level) => refusal(@song.level)
    some(:show_level) | some(:set_level(_)) => @song.respond(line)
    some(:help) => rules
    some(:quit) => @quit()
    else => if @is_between_songs() { reminder } else { @respond_in_song(line, command) }
  }
}

pub fn Match.quit(edit self) -> Text {
  claim @is_finished() and @songs() == (old self).songs() and @song.level == old @song.level

  @has_quit = true
  "{standings(@songs())}\n\nYou leave the match unfinished."
}

fn Match.respond_in_song(edit self, line: Str, command: Command?) -> Text {
  proved require @awaits_player()

  before = @song
  var reply = @song.respond(line)
  if command is some(:record(move)) and @song.duel != before.duel { @following.add(before, move) }
  if @song.duel.is_over() {
    reply.add("\n\n{standings(@songs())}")
    if @is_last_song() { reply.add("\n\n{outcome(@songs())}") }
  }

  reply
}

fn Match.next_song(edit self) -> Text {
  proved require @is_between_songs()

  @earlier.push(@song.duel)
  @song = session_for(@schedule, @song.level, @earlier.size)
  @begin_song()
}

fn Match.begin_song(edit self) -> Text {
  at = @earlier.size
  hands = if is_swapped(at) { ", hands swapped" } else { "" }
  heading = "Song {at + 1} of {@schedule.song_count()}: seed {@schedule.seed_of(at)}{hands}"
  "=== {heading} ===\n\n{@song.advance()}"
}
