// The conversation in a match: each song is a single game, and there's a pause between two songs.
import ./commands { Command }
import ./duel { Duel }
import ./rival { Level }
import ./schedule { Schedule, is_swapped }
import ./session { Session, briefing }
import ./standings { outcome, standings }

const rules = "{briefing}\n  score       show the match so far\n  help, quit"

// `song` is the latest to have begun, so during a pause it's the one that has just ended.
pub type Match {
  schedule: Schedule,
  level: Level,
  earlier: List<Duel> = [],
  song: Session,
  has_quit: Bool = false,
}
  claim @earlier.size < @schedule.song_count()

pub spec fn Match.awaits_player(self) -> Bool { @song.awaits_player() }

pub fn Match.new(schedule: Schedule, level: Level) -> Match {
  Match { schedule, level, song: session_for(schedule, level, 0) }
}

fn session_for(schedule: Schedule, level: Level, song: Size) -> Session {
  proved require song < schedule.song_count()

  Session(schedule.opening(song), level, schedule.seed_of(song))
}

// The songs that have begun.
fn Match.songs(self) -> List<Duel> { @earlier + [@song.duel] }

fn Match.is_last_song(self) -> Bool { @earlier.size + 1 == @schedule.song_count() }

pub fn Match.is_between_songs(self) -> Bool { @song.duel.is_over() and not @is_last_song() }

pub fn Match.is_finished(self) -> Bool { @has_quit or (@song.duel.is_over() and @is_last_song()) }

pub fn Match.start(edit self) -> Text { "{rules}\n\n{@begin_song()}" }

pub fn Match.respond(edit self, line: Str) -> Text {
  proved require @awaits_player() and not @is_finished()

  command: Command? = commands.parse(line) catch _ { none }
  match command {
    some(:score) => standings(@songs())
    some(:help) => rules
    some(:quit) => @quit()
    else => if @is_between_songs() { @respond_in_pause(line) } else { @respond_in_song(line) }
  }
}

pub fn Match.quit(edit self) -> Text {
  @has_quit = true
  "{standings(@songs())}\n\nYou leave the match unfinished."
}

fn Match.respond_in_song(edit self, line: Str) -> Text {
  proved require @awaits_player()

  var reply = @song.respond(line)
  if @song.duel.is_over() {
    reply.add("\n\n{standings(@songs())}")
    if @is_last_song() { reply.add("\n\n{outcome(@songs())}") }
  }

  reply
}

fn Match.respond_in_pause(edit self, line: Str) -> Text {
  proved require @is_between_songs()

  if not line.trim().is_empty() { return "Press Enter for the next song, or type quit." }
  @earlier.push(@song.duel)
  @song = session_for(@schedule, @level, @earlier.size)
  @begin_song()
}

fn Match.begin_song(edit self) -> Text {
  at = @earlier.size
  hands = if is_swapped(at) { ", hands swapped" } else { "" }
  heading = "Song {at + 1} of {@schedule.song_count()}: seed {@schedule.seed_of(at)}{hands}"
  "=== {heading} ===\n\n{@song.advance()}"
}
