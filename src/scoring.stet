// Who scores on a beat, and how much.
import ./music { Chord, chord_of, spells }
import ./pedal { Pedal, Recording, Singer, Slot, Track }

pub data Award { singer: Singer, chord: Chord }

spec fn is_sung(pedal: Pedal, chord: Chord, beat: Size) -> Bool {
  pedal.sounding(:three, beat) is some(x)
    and pedal.sounding(:four, beat) is some(y)
    and pedal.sounding(:five, beat) is some(z)
    and spells(chord, x.note, y.note, z.note)
}

spec fn is_newest(pedal: Pedal, held: Recording, beat: Size) -> Bool {
  every track: Track {
    if pedal.sounding(track, beat) is some(other) { other.recorded_at <= held.recorded_at }
  }
}

pub fn award_on(pedal: Pedal, beat: Size) -> Award? {
  claim every chord: Chord { (result?.chord == chord) == is_sung(pedal, chord, beat) }
  claim every track: Track {
    if result is some(award)
        and pedal.sounding(track, beat) is some(held)
        and is_newest(pedal, held, beat) {
      award.singer == held.singer
    }
  }

  x = try pedal.sounding(:three, beat)
  y = try pedal.sounding(:four, beat)
  z = try pedal.sounding(:five, beat)
  chord = try chord_of(x.note, y.note, z.note)
  Award { singer: newer(newer(x, y), z).singer, chord }
}

fn newer(a: Recording, b: Recording) -> Recording {
  if a.recorded_at > b.recorded_at { a } else { b }
}

type BeatPoints = Int where 0 <= it <= 3

pub fn points_on(pedal: Pedal, singer: Singer, beat: Size) -> BeatPoints {
  claim every chord: Chord {
    if award_on(pedal, beat) == Award { singer, chord } { result == chord.points }
  }

  claim if award_on(pedal, beat)?.singer != singer { result == 0 }

  if award_on(pedal, beat) is some(award) and award.singer == singer {
    award.chord.points
  } else {
    0
  }
}

pub proof fn at_most_one_singer_scores(pedal: Pedal, beat: Size) {
  claim points_on(pedal, :player, beat) == 0 or points_on(pedal, :rival, beat) == 0
}

// What a singer wins on the beats before `end`.
pub fn points_until(pedal: Pedal, singer: Singer, end: Size) -> Int {
  claim result == range_list(0, end).sum(beat => points_on(pedal, singer, beat))

  var total = 0
  for beat in 0..end { total += points_on(pedal, singer, beat) }
  total
}

proof fn chords_are_kept(earlier: Pedal, later: Pedal, beat: Size) {
  require later.keeps(earlier)
  claim if award_on(earlier, beat) is not none { award_on(later, beat) == award_on(earlier, beat) }

  prove every track: Track {
    if earlier.sounding(track, beat) is not none {
      later.sounding(track, beat) == earlier.sounding(track, beat)
    }
  } by {
    prove if earlier.at(track.slot_on(beat)) is not none {
      later.at(track.slot_on(beat)) == earlier.at(track.slot_on(beat))
    }
  }
}

// Neither more notes nor more beats can lower a total.
pub proof fn totals_never_fall(
  earlier: Pedal,
  later: Pedal,
  singer: Singer,
  end: Size,
  later_end: Size,
) {
  require later.keeps(earlier), end <= later_end
  claim points_until(earlier, singer, end) <= points_until(later, singer, later_end)

  prove every beat in 0..end {
    points_on(earlier, singer, beat) <= points_on(later, singer, beat)
  } by {
    chords_are_kept(earlier, later, beat)
  }

  prove points_until(earlier, singer, end) <= points_until(later, singer, end)
}

// A new note is the newest in each chord that it completes.
pub proof fn only_the_recorder_gains(
  earlier: Pedal,
  later: Pedal,
  slot: Slot,
  singer: Singer,
  beat: Size,
) {
  require earlier.at(slot) is none
  require later.at(slot) is some(held)
    and held.singer == singer
    and held.recorded_at == earlier.now()
  require every other: Slot {
    if other != slot { later.at(other) == earlier.at(other) }
  }

  claim points_on(later, singer.other(), beat) == points_on(earlier, singer.other(), beat)

  prove every track: Track {
    if track.slot_on(beat) != slot { later.sounding(track, beat) == earlier.sounding(track, beat) }
  } by {
    prove if track.slot_on(beat) != slot {
      later.at(track.slot_on(beat)) == earlier.at(track.slot_on(beat))
    }
  }

  if slot.track.slot_on(beat) == slot {
    prove award_on(earlier, beat) is none
    prove every track: Track {
      if earlier.sounding(track, beat) is some(x) { x.recorded_at < earlier.now() }
    }

    prove if award_on(later, beat) is some(award) { award.singer == singer } by { cases slot.track }
  } else {
    prove award_on(later, beat) == award_on(earlier, beat)
  }
}
