// The level in a match. Both of a deal's songs have to be sung against the same Echo, so its level
// is fixed from its first note or hint until its second song is over. A change that's asked for in
// that time waits for the next deal.
import ./duel { Duel }
import ./rival { Level }
import ./schedule { is_swapped }
import ./session { now_plays_at, plays_at }

pub type DealLevel {
  pub readonly in_force: Level,
  pub readonly next: Level,  // The next deal's level. A change is waiting if this isn't in force.
  pub readonly is_fixed: Bool,
}
  claim if not @is_fixed { @next == @in_force }

pub fn DealLevel.new(level: Level) -> DealLevel {
  DealLevel { in_force: level, next: level, is_fixed: false }
}

// Fixes or frees the level, going by what has just happened in this song.
pub fn DealLevel.update(edit self, song: Size, duel: Duel, gave_hint: Bool) {
  if is_swapped(song) and duel.is_over() {
    self = DealLevel(@next)
  } else if duel.pedal.now() > 0 or gave_hint {
    @is_fixed = true
  }
}

// `next_deal_from` is the next deal's first song, or none in the last deal.
pub fn DealLevel.request(edit self, asked: Level, next_deal_from: Size?) -> Text {
  if not @is_fixed or asked == @in_force {
    @in_force = asked
    @next = asked
    return now_plays_at(asked)
  }

  song = next_deal_from else return change_is_too_late(@in_force, asked)
  @next = asked
  change_waits(@in_force, asked, song)
}

pub fn DealLevel.show(self, next_deal_from: Size?) -> Text {
  if @next != @in_force and next_deal_from is some(song) {
    change_waits(@in_force, @next, song)
  } else {
    plays_at(@in_force)
  }
}

pub fn change_waits(from: Level, to: Level, song: Size) -> Text {
  "Echo stays at {from.name} for this deal, and plays at {to.name} from song {song + 1}."
}

fn change_is_too_late(from: Level, to: Level) -> Text {
  "Echo stays at {from.name}, since this is the last deal. Next time, use --level {to.name}."
}
