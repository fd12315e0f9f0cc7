// The rules that matchplay.stet claims of a match, and of what one line does to it. This never
// runs.
part of matchplay

// Returns none for a mistake.
spec fn read_as(line: Str) -> Command? {
  if commands.parse(line) returns command { command } else { none }
}

spec fn Match.keeps_finished_songs(self, before: Match) -> Bool {
  every at, duel in before.songs() {
    if duel.is_over() { @songs().get(at) == duel }
  }
}

spec fn Match.is_last_deal(self) -> Bool { 2 * @deal_number() + 2 == @schedule.song_count() }

spec fn Match.is_deal_over(self) -> Bool { is_swapped(@song_number()) and @song.duel.is_over() }

// Until a deal is over, its songs are sung at the level in force, which any note of it has fixed.
// No change waits in the last deal.
spec fn Match.level_agrees_with_the_song(self) -> Bool {
  if @is_deal_over() { return not @level.is_fixed }
  deal_has_a_note = is_swapped(@song_number()) or @song.duel.pedal.now() > 0
  @song.level == @level.in_force
    and (@level.is_fixed or not deal_has_a_note)
    and (@level.next == @level.in_force or not @is_last_deal())
}

// Once its level has been fixed, both of a deal's songs are sung against the same Echo.
spec fn Match.keeps_a_fixed_level(self, before: Match) -> Bool {
  had_been_fixed = before.level.is_fixed or before.is_deal_over()
  if @deal_number() != before.deal_number() or not had_been_fixed { return true }
  @song.level == before.song.level and (@level.is_fixed or @is_deal_over())
}

// Between songs, a blank line begins the very next one. In a song, a legal move is played and
// answered. Any other line leaves every song as it was.
spec fn songs_follow_the_line(before: Match, after: Match, command: Command?) -> Bool {
  if before.is_between_songs() and command == :blank {
    after.earlier == before.songs()
      and after.song.follows(after.schedule.opening(after.song_number()))
  } else if command is some(:record(move)) and before.song.duel.is_legal(move) {
    after.earlier == before.earlier and after.song.follows(before.song.duel.after(move))
  } else {
    after.songs() == before.songs()
  }
}

// A line typed between songs never skips a song, or records a note of the player's.
spec fn a_pause_skips_nothing(before: Match, after: Match) -> Bool {
  if not before.is_between_songs() or after.songs() == before.songs() { return true }
  after.earlier == before.songs()
    and not after.song.duel.is_over()
    and every slot: Slot { after.song.duel.pedal.at(slot)?.singer != :player }
}

spec fn the_level_follows_requests(before: Match, after: Match, command: Command?) -> Bool {
  // A note or a hint that's given fixes the level until the deal is over, and nothing else does.
  gave_hint = command == :hint and not before.is_between_songs()
  is_fixed = (before.level.is_fixed or after.song.duel.pedal.now() > 0 or gave_hint)
    and not after.is_deal_over()

  // The next deal is to be at the level last asked for. Only the last deal turns a request away,
  // and only once its level is fixed.
  is_too_late = before.is_last_deal() and before.level.is_fixed
  next = if command is some(:set_level(asked)) and not is_too_late {
    asked
  } else {
    before.level.next
  }

  // That level is in force, except while another stays fixed.
  in_force = if before.level.is_fixed and is_fixed { before.level.in_force } else { next }

  // Echo's moves go by the level that was in force when the line was typed.
  echo_goes_by_it = after.songs() == before.songs() or after.song.level == before.level.in_force

  after.level.is_fixed == is_fixed
    and after.level.next == next
    and after.level.in_force == in_force
    and echo_goes_by_it
}

// `level` shows the level that Echo and the hints go by, and any change that's waiting.
spec fn the_reply_goes_by_the_level(after: Match, command: Command?, reply: Str) -> Bool {
  in_force = after.level.in_force
  next_deal_from = after.song_number() - after.song_number() % 2 + 2
  match command {
    some(:show_level | :set_level(_)) if after.level.next != in_force =>
      reply == change_waits(in_force, after.level.next, next_deal_from)
    some(:show_level) => reply == "Echo plays at {in_force.name}."
    some(:hint) if after.song.best_move() is some(move) =>
      reply == advice(after.song.duel, move) and after.song.level == in_force
    else => true
  }
}

// Only the last song's last note, or `quit`, ends the match.
spec fn ends_only_when_due(after: Match, command: Command?) -> Bool {
  is_sung_out = after.songs().count(duel => duel.is_over()) == after.schedule.song_count()
  after.is_finished() == (is_sung_out or command == :quit)
}
