// The rules that matchplay.stet claims, each about a match before and after one line. This never
// runs.
part of matchplay

// Returns none for a mistake.
spec fn read_as(line: Str) -> Command? {
  if commands.parse(line) returns command { command } else { none }
}

spec fn Match.keeps_finished_songs(self, before: Match) -> Bool {
  every at, duel in before.songs() {
    if duel.is_over() { @songs().get(at) == duel }
  }
}

// Between songs, a blank line begins the very next one. In a song, a legal move is played and
// answered. Any other line leaves every song as it was.
spec fn songs_follow_the_line(before: Match, after: Match, command: Command?) -> Bool {
  if before.is_between_songs() and command == :blank {
    after.earlier == before.songs()
      and after.song.follows(after.schedule.opening(after.song_number()))
  } else if command is some(:record(move)) and before.song.duel.is_legal(move) {
    after.earlier == before.earlier and after.song.follows(before.song.duel.after(move))
  } else {
    after.songs() == before.songs()
  }
}

// A line typed between songs never skips a song, or records a note of the player's.
spec fn a_pause_skips_nothing(before: Match, after: Match) -> Bool {
  if not before.is_between_songs() or after.songs() == before.songs() { return true }
  after.earlier == before.songs()
    and not after.song.duel.is_over()
    and every slot: Slot { after.song.duel.pedal.at(slot)?.singer != :player }
}

spec fn the_level_follows_requests(before: Match, after: Match, command: Command?) -> Bool {
  // The next deal is to be at the level last asked for. Only the last deal turns a request away,
  // and only once it has begun.
  is_too_late = before.is_last_deal() and before.has_deal_begun()
  next = if command is some(:set_level(asked)) and not is_too_late {
    asked
  } else {
    before.next_level
  }

  // That level is in force, except from when a deal has begun until it's over.
  stays = before.has_deal_begun() and not before.is_deal_over() and not after.is_deal_over()
  in_force = if stays { before.level() } else { next }

  // Only a hint that's given counts as one, and it counts until the next song.
  has_hinted = (before.has_hinted and after.song_number() == before.song_number())
    or (command == :hint and not before.is_between_songs())

  // Echo's moves go by the level that was in force when the line was typed.
  echo_goes_by_it = after.songs() == before.songs() or after.song.level == before.level()

  after.next_level == next
    and after.level() == in_force
    and after.has_hinted == has_hinted
    and echo_goes_by_it
}

// `level` shows the level that Echo and the hints go by, and any change that's waiting.
spec fn the_reply_goes_by_the_level(after: Match, command: Command?, reply: Str) -> Bool {
  in_force = after.level()
  next_deal_from = after.song_number() - after.song_number() % 2 + 2
  match command {
    some(:show_level | :set_level(_)) if after.next_level != in_force =>
      reply == change_waits(in_force, after.next_level, next_deal_from)
    some(:show_level) => reply == "Echo plays at {in_force.name}."
    some(:hint) if after.song.best_move() is some(move) =>
      reply == advice(after.song.duel, move) and after.song.level == in_force
    else => true
  }
}

// Only the last song's last note, or `quit`, ends the match.
spec fn ends_only_when_due(after: Match, command: Command?) -> Bool {
  is_sung_out = after.songs().count(duel => duel.is_over()) == after.schedule.song_count()
  after.is_finished() == (is_sung_out or command == :quit)
}
