// The conversation in a match: each song is a single game, and there's a pause between two songs.
part match_claims, hinted_match

import ./commands { Command }
import ./duel { Duel, Move }
import ./fairness { a_hint_keeps_the_lead, hinted_lead, hints_draw_a_deal }
import ./pedal { Singer, Slot }
import ./rival { Level }
import ./schedule { Schedule, deal_of, is_swapped }
import ./session { Session, advice, briefing, now_plays_at, plays_at }
import ./standings { leader, outcome, standings, total }

const rules = "{briefing}\n  score       show the match so far\n  help, quit"
const reminder = "Press Enter for the next song, or type quit."

// `song` is the latest to have begun, so during a pause it's the one that has just ended. Its level
// is its deal's.
pub type Match {
  schedule: Schedule,
  earlier: List<Duel> = [],
  song: Session,
  next_level: Level,         // The next deal starts at this level.
  has_hinted: Bool = false,  // Whether the player has had a hint in this song.
  has_quit: Bool = false,
}
  claim @song_number() < @schedule.song_count()
  claim @song.seed == @schedule.seed_of(@song_number())
  // No song is left before its end.
  claim every duel in @earlier { duel.is_over() }
  // Until its first note, a song is as it was dealt.
  claim if @song.duel.pedal.now() == 0 { @song.duel == @schedule.opening(@song_number()) }
  // A change only waits in a deal that has begun, and that has another after it.
  claim if not @has_deal_begun() or @is_last_deal() { @next_level == @song.level }
  // Whatever is typed, a finished song stays as it ended, and no total falls.
  claim every method { @keeps_finished_songs(old self) }
  claim every method {
    every singer: Singer { total(@songs(), singer) >= total((old self).songs(), singer) }
  }
  claim every method { @schedule == old @schedule }
  // From its first note or hint on, both of a deal's songs are sung against the same Echo.
  claim every method {
    if @deal_number() == (old self).deal_number() and (old self).has_deal_begun() {
      @has_deal_begun() and @song.level == old @song.level
    }
  }

// How far the player leads at the end of this deal, by following every hint from here.
spec fn Match.hinted_lead(self) -> Int {
  next = @song_number() + 1
  to_come = if is_swapped(@song_number()) or next >= @schedule.song_count() {
    0
  } else {
    hinted_lead(@schedule.opening(next), @song.level.depth, @song.seed)
  }

  @earlier.sum(song => song.points(:player))
    - @earlier.sum(song => song.points(:rival))
    + hinted_lead(@song.duel, @song.level.depth, @song.seed)
    + to_come
}

pub spec fn Match.awaits_player(self) -> Bool { @song.awaits_player() }

pub fn Match.new(schedule: Schedule, level: Level) -> Match {
  claim result.songs() == [schedule.opening(0)] and not result.is_finished()
  claim result.schedule == schedule and result.level() == level and not result.has_deal_begun()
  claim result.hinted_lead() == 0

  proof hints_draw_a_deal(schedule, 0, level)
  Match { schedule, song: session_for(schedule, level, 0), next_level: level }
}

fn session_for(schedule: Schedule, level: Level, song: Size) -> Session {
  proved require song < schedule.song_count()

  Session(schedule.opening(song), level, schedule.seed_of(song))
}

// The songs that have begun.
fn Match.songs(self) -> List<Duel> { @earlier + [@song.duel] }

// Songs and deals count from 0.
fn Match.song_number(self) -> Size { @earlier.size }

fn Match.deal_number(self) -> Size { deal_of(@song_number()) }

fn Match.is_last_song(self) -> Bool { @song_number() + 1 == @schedule.song_count() }

pub fn Match.is_between_songs(self) -> Bool { @song.duel.is_over() and not @is_last_song() }

pub fn Match.is_finished(self) -> Bool { @has_quit or (@song.duel.is_over() and @is_last_song()) }

fn Match.first_song_of_next_deal(self) -> Size { (@deal_number() + 1) * 2 }

fn Match.is_last_deal(self) -> Bool { @first_song_of_next_deal() == @schedule.song_count() }

// A deal begins with its first note or hint, which fixes its level until it's over.
fn Match.has_deal_begun(self) -> Bool {
  is_swapped(@song_number()) or @song.duel.pedal.now() > 0 or @has_hinted
}

fn Match.is_deal_over(self) -> Bool { is_swapped(@song_number()) and @song.duel.is_over() }

// The level in force. A change is waiting if this isn't `next_level`.
fn Match.level(self) -> Level {
  if @is_deal_over() { @next_level } else { @song.level }
}

fn Match.show_level(self) -> Text {
  if @next_level == @level() { return plays_at(@level()) }
  change_waits(@level(), @next_level, @first_song_of_next_deal())
}

fn change_waits(from: Level, to: Level, song: Size) -> Text {
  "Echo stays at {from.name} for this deal, and plays at {to.name} from song {song + 1}."
}

fn Match.request_level(edit self, level: Level) -> Text {
  proved require not @is_finished()

  if not @has_deal_begun() {
    proof hints_draw_a_deal(@schedule, @song_number(), @song.level)
    proof hints_draw_a_deal(@schedule, @song_number(), level)
    @song = Session(@song.duel, level, @song.seed)
  } else if @is_last_deal() and level != @level() {
    return "Echo stays at {@level().name}, since this is the last deal. "
      + "Next time, use --level {level.name}."
  }

  @next_level = level
  if @level() == level { now_plays_at(level) } else { @show_level() }
}

pub fn Match.start(edit self) -> Text {
  claim terminates
  claim @awaits_player() and @earlier == old @earlier and @song.follows(old @song.duel)
  claim @song.level == old @song.level and @next_level == old @next_level
  claim @has_hinted == old @has_hinted and @hinted_lead() == (old self).hinted_lead()

  "{rules}\n\n{@begin_song()}"
}

pub fn Match.respond(edit self, line: Str) -> Text {
  proved require @awaits_player() and not @is_finished()
  claim terminates
  claim @awaits_player()

  // match_claims.stet spells these out.
  claim songs_follow_the_line(old self, self, read_as(line))
  claim a_pause_skips_nothing(old self, self)
  claim the_level_follows_requests(old self, self, read_as(line))
  claim the_reply_goes_by_the_level(self, read_as(line), result)
  claim ends_only_when_due(self, read_as(line))

  // Only a legal move that isn't the hint changes where the hints lead.
  claim @hinted_lead() == (old self).hinted_lead()
    or (commands.parse(line) returns :record(move)
      and (old @song.duel).is_legal(move)
      and (old @song).best_move() != move)

  command = commands.parse(line) catch mistake {
    // A pause takes no move or `try`, so the only mistake worth explaining there is in `level`.
    return if @is_between_songs() and mistake != :level_what { reminder } else { mistake.message }
  }

  match command {
    // The match answers these, at any prompt.
    :score => standings(@songs())
    :show_level => @show_level()
    :set_level(level) => @request_level(level)
    :help => rules
    :quit => @quit()
    // A pause answers the others, and waits for a blank line.
    :blank if @is_between_songs() => @next_song()
    _ if @is_between_songs() => reminder
    // During a song, they go to the song.
    :blank | :record(_) | :forecast(_) | :hint | :board => @pass_to_song(command)
  }
}

pub fn Match.quit(edit self) -> Text {
  claim @is_finished() and @songs() == (old self).songs() and @song.level == old @song.level

  @has_quit = true
  "{standings(@songs())}\n\nYou leave the match unfinished."
}

fn Match.pass_to_song(edit self, command: Command) -> Text {
  proved require @awaits_player() and command is not :set_level(_)

  spec before = @song
  var reply = @song.answer(command)
  proof a_hint_keeps_the_lead(before.duel, before.level.depth, before.seed)
  proof if before.best_move() is some(hint) {
    a_hint_keeps_the_lead(before.duel.after(hint), before.level.depth, before.seed)
  }

  if command == :hint { @has_hinted = true }
  if @song.duel.is_over() {
    reply.add("\n\n{standings(@songs())}")
    if @is_last_song() { reply.add("\n\n{outcome(@songs())}") }
  }

  reply
}

fn Match.next_song(edit self) -> Text {
  proved require @is_between_songs()

  next = @song_number() + 1
  proof if not is_swapped(next) { hints_draw_a_deal(@schedule, next, @next_level) }
  proof a_hint_keeps_the_lead(@song.duel, @song.level.depth, @song.seed)
  level = @level()
  @earlier.push(@song.duel)
  @song = session_for(@schedule, level, next)
  @has_hinted = false
  @begin_song()
}

fn Match.begin_song(edit self) -> Text {
  proof a_hint_keeps_the_lead(@song.duel, @song.level.depth, @song.seed)
  at = @song_number()
  hands = if is_swapped(at) { ", hands swapped" } else { "" }
  heading = "Song {at + 1} of {@schedule.song_count()}: seed {@schedule.seed_of(at)}{hands}"
  "=== {heading} ===\n\n{@song.advance()}"
}
