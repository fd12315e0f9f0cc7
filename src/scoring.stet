// Who scores on a beat, and how much.
import ./music { Chord, chord_of, spells }
import ./pedal { Pedal, Recording, Singer, Track }

pub data Award { singer: Singer, chord: Chord }

spec fn is_sung(pedal: Pedal, chord: Chord, beat: Size) -> Bool {
  pedal.sounding(:three, beat) is some(x)
    and pedal.sounding(:four, beat) is some(y)
    and pedal.sounding(:five, beat) is some(z)
    and spells(chord, x.note, y.note, z.note)
}

spec fn is_newest(pedal: Pedal, held: Recording, beat: Size) -> Bool {
  every track: Track {
    if pedal.sounding(track, beat) is some(other) { other.recorded_at <= held.recorded_at }
  }
}

pub fn award_on(pedal: Pedal, beat: Size) -> Award? {
  claim every chord: Chord { (result?.chord == chord) == is_sung(pedal, chord, beat) }
  claim every track: Track {
    if result is some(award)
        and pedal.sounding(track, beat) is some(held)
        and is_newest(pedal, held, beat) {
      award.singer == held.singer
    }
  }

  x = try pedal.sounding(:three, beat)
  y = try pedal.sounding(:four, beat)
  z = try pedal.sounding(:five, beat)
  chord = try chord_of(x.note, y.note, z.note)
  Award { singer: newer(newer(x, y), z).singer, chord }
}

fn newer(a: Recording, b: Recording) -> Recording {
  if a.recorded_at > b.recorded_at { a } else { b }
}

type BeatPoints = Int where 0 <= it <= 3

pub fn points_on(pedal: Pedal, singer: Singer, beat: Size) -> BeatPoints {
  if award_on(pedal, beat) is some(award) and award.singer == singer {
    award.chord.points
  } else {
    0
  }
}

pub proof fn at_most_one_singer_scores(pedal: Pedal, beat: Size) {
  claim points_on(pedal, :player, beat) == 0 or points_on(pedal, :rival, beat) == 0
}

// What a singer wins on the beats before `end`.
pub fn points_until(pedal: Pedal, singer: Singer, end: Size) -> Int {
  claim result == range_list(0, end).sum(beat => points_on(pedal, singer, beat))

  var total = 0
  for beat in 0..end { total += points_on(pedal, singer, beat) }
  total
}
