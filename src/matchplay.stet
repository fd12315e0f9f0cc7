// The conversation in a match: each song is a single game, and there's a pause between two songs.
part match_claims, hinted_match

import ./commands { Command }
import ./deal_level { DealLevel, change_waits }
import ./duel { Duel, Move }
import ./fairness { a_hint_keeps_the_song_lead, song_lead_by_hints, hints_draw_a_deal }
import ./help { match_rules }
import ./pedal { Singer, Slot }
import ./rival { Level }
import ./schedule { Schedule, deal_of, is_swapped }
import ./session { Session, advice }
import ./standings { leader, outcome, standings, total }

const reminder = "Press Enter for the next song, or type quit."

// `song` is the latest to have begun, so during a pause it's the one that has just ended.
pub type Match {
  schedule: Schedule,
  earlier: List<Duel> = [],
  song: Session,
  level: DealLevel,
  has_quit: Bool = false,
}
  claim @song_number() < @schedule.song_count()
  claim @song.seed == @schedule.seed_of(@song_number())
  // No song is left before its end.
  claim every duel in @earlier { duel.is_over() }
  // Until its first note, a song is as it was dealt.
  claim if @song.duel.pedal.now() == 0 { @song.duel == @schedule.opening(@song_number()) }
  claim @level_agrees_with_the_song()
  // Whatever is typed, a finished song stays as it ended, and no total falls.
  claim every method { @keeps_finished_songs(old self) }
  claim every method {
    every singer: Singer { total(@songs(), singer) >= total((old self).songs(), singer) }
  }
  claim every method { @schedule == old @schedule }
  claim every method { @keeps_a_fixed_level(old self) }

pub spec fn Match.awaits_player(self) -> Bool { @song.awaits_player() }

pub fn Match.new(schedule: Schedule, level: Level) -> Match {
  claim result.songs() == [schedule.opening(0)] and not result.is_finished()
  claim result.schedule == schedule and result.level.in_force == level and not result.level.is_fixed

  Match { schedule, song: session_for(schedule, level, 0), level: DealLevel(level) }
}

fn session_for(schedule: Schedule, level: Level, song: Size) -> Session {
  proved require song < schedule.song_count()

  Session(schedule.opening(song), level, schedule.seed_of(song))
}

// The songs that have begun.
fn Match.songs(self) -> List<Duel> { @earlier + [@song.duel] }

// Songs and deals count from 0.
fn Match.song_number(self) -> Size { @earlier.size }

fn Match.deal_number(self) -> Size { deal_of(@song_number()) }

fn Match.is_last_song(self) -> Bool { @song_number() + 1 == @schedule.song_count() }

pub fn Match.is_between_songs(self) -> Bool { @song.duel.is_over() and not @is_last_song() }

pub fn Match.is_finished(self) -> Bool { @has_quit or (@song.duel.is_over() and @is_last_song()) }

// The next deal's first song, or none in the last deal.
fn Match.next_deal_from(self) -> Size? { @schedule.first_song_of(@deal_number() + 1) }

pub fn Match.start(edit self) -> Text {
  claim terminates
  claim @awaits_player() and @earlier == old @earlier and @song.follows(old @song.duel)
  claim @song.level == old @song.level and the_level_follows_requests(old self, self, none)

  "{match_rules}\n\n{@begin_song()}"
}

pub fn Match.respond(edit self, line: Str) -> Text {
  proved require @awaits_player() and not @is_finished()
  claim terminates
  claim @awaits_player()

  // match_claims.stet spells these out.
  claim songs_follow_the_line(old self, self, read_as(line))
  claim a_pause_skips_nothing(old self, self)
  claim the_level_follows_requests(old self, self, read_as(line))
  claim the_reply_goes_by_the_level(self, read_as(line), result)
  claim ends_only_when_due(self, read_as(line))

  command = commands.parse(line) catch mistake {
    // A pause takes no move or `try`, so the only mistake worth explaining there is in `level`.
    return if @is_between_songs() and mistake != :level_what { reminder } else { mistake.message }
  }

  match command {
    // The match answers these, at any prompt.
    :score => standings(@songs())
    :show_level => @level.show(@next_deal_from())
    :set_level(level) => @request_level(level)
    :help => match_rules
    :quit => @quit()
    // A pause answers the others, and waits for a blank line.
    :blank if @is_between_songs() => @next_song()
    _ if @is_between_songs() => reminder
    // During a song, they go to the song.
    :blank | :record(_) | :forecast(_) | :hint | :board => @pass_to_song(command)
  }
}

pub fn Match.quit(edit self) -> Text {
  claim @is_finished() and @songs() == (old self).songs() and @song.level == old @song.level

  @has_quit = true
  "{standings(@songs())}\n\nYou leave the match unfinished."
}

fn Match.request_level(edit self, asked: Level) -> Text {
  proved require not @is_finished()

  reply = @level.request(asked, @next_deal_from())
  if not @song.duel.is_over() { @song.set_level(@level.in_force) }
  reply
}

fn Match.pass_to_song(edit self, command: Command) -> Text {
  proved require @awaits_player() and command is not :set_level(_)

  number = @song_number()
  var reply = @song.answer(command)
  @level.update(number, @song.duel, gave_hint: command == :hint)
  if @song.duel.is_over() {
    reply.add("\n\n{standings(@songs())}")
    if @is_last_song() { reply.add("\n\n{outcome(@songs())}") }
  }

  reply
}

fn Match.next_song(edit self) -> Text {
  proved require @is_between_songs()

  next = @song_number() + 1
  @earlier.push(@song.duel)
  @song = session_for(@schedule, @level.in_force, next)
  @begin_song()
}

fn Match.begin_song(edit self) -> Text {
  number = @song_number()
  hands = if is_swapped(number) { ", hands swapped" } else { "" }
  heading = "Song {number + 1} of {@schedule.song_count()}: seed {@schedule.seed_of(number)}{hands}"
  opening = @song.advance()
  @level.update(number, @song.duel, gave_hint: false)
  "=== {heading} ===\n\n{opening}"
}
