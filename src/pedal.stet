// The loop pedal: what has been recorded, and when it sounds. Beats and steps count from 0 in the
// code, and from 1 wherever the player sees them.
import ./music { Note }

// The three loops line up again after this many beats.
pub const cycle_beats = 60

// A bar is played after each turn. It's as long as the longest loop, so the new note is heard in
// it.
pub const bar_beats = 5

pub const slot_count = 12

pub type Singer = player | rival

pub table Singer.other(self) -> Singer {
  :player => :rival
  :rival  => :player
}

// One of the pedal's loops.
pub table Track | length: Int {
  three         | 3
  four          | 4
  five          | 5
}

pub data Slot { track: Track, step: Size } where step < track.length

pub const all_slots: List<Slot> =
  Track.all.flat_map(track => List.filled_by(track.length, step => Slot { track, step }))

// The slot that this loop is passing on a beat.
pub fn Track.slot_on(self, beat: Size) -> Slot { Slot { track: self, step: beat % @length } }

// The pedal was about to play the beat `recorded_at` when it took the note.
pub data Recording { note: Note, singer: Singer, recorded_at: Size }

type NoteCount = Int where 0 <= it <= slot_count

pub type Pedal { slots: [[Recording?; 5]; 3], note_count: NoteCount }
  // Nothing is ever erased or replaced.
  claim every method { @keeps(old self) }
  claim @note_count == @notes_in(:three) + @notes_in(:four) + @notes_in(:five)
  // No two notes are the same age, so one of them is always the newest.
  claim every slot: Slot {
    if @at(slot) is some(held) { held.recorded_at < @now() }
  }
  claim every a: Slot {
    every b: Slot {
      if a != b and @at(a) is some(x) and @at(b) is some(y) { x.recorded_at != y.recorded_at }
    }
  }

spec fn Pedal.notes_in(self, track: Track) -> Int {
  @slots[Int(track)][..track.length].count(held => held is not none)
}

// Whether this pedal still has every note of an earlier one, just as it was recorded.
pub spec fn Pedal.keeps(self, earlier: Pedal) -> Bool {
  every slot: Slot {
    if earlier.at(slot) is not none { @at(slot) == earlier.at(slot) }
  }
}

pub fn Pedal.new() -> Pedal {
  claim every slot: Slot { result.at(slot) is none }
  claim result.now() == 0

  Pedal { slots: [[none; 5]; 3], note_count: 0 }
}

pub fn Pedal.at(self, slot: Slot) -> Recording? { @slots[Int(slot.track)][slot.step] }

// The next beat to be played.
pub fn Pedal.now(self) -> Size { @note_count * bar_beats }

pub fn Pedal.is_full(self) -> Bool { @note_count == slot_count }

pub proof fn is_full_when_no_slot_is_free(pedal: Pedal) {
  claim pedal.is_full() == every slot: Slot { pedal.at(slot) is not none }

  prove if every slot: Slot { pedal.at(slot) is not none } { pedal.is_full() } by {
    prove every track: Track { pedal.notes_in(track) == track.length } by {
      prove every step in 0..track.length { pedal.slots[Int(track)][step] is not none } by {
        prove pedal.at(Slot { track, step }) is not none
      }
    }
  }
}

pub fn Pedal.free_slots(self) -> List<Slot> {
  claim every slot: Slot { result.has(slot) == (@at(slot) is none) }

  all_slots.filter(slot => @at(slot) is none)
}

// Records a note, and then plays a bar.
pub fn Pedal.record(edit self, slot: Slot, note: Note, singer: Singer) {
  require @at(slot) is none, not @is_full()
  claim @at(slot) == Recording { note, singer, recorded_at: (old self).now() }
  claim every other: Slot {
    if other != slot { @at(other) == (old self).at(other) }
  }

  claim @now() == (old self).now() + 5

  @slots[Int(slot.track)][slot.step] = Recording { note, singer, recorded_at: @now() }
  @note_count += 1
}

// What a loop sings on a beat. For a beat that's still to come, this goes by what's recorded so
// far.
pub fn Pedal.sounding(self, track: Track, beat: Size) -> Recording? {
  claim if @at(track.slot_on(beat)) is none { result is none }
  claim if result is some(heard) { heard.recorded_at < @now() }

  held = try @at(track.slot_on(beat))
  if held.recorded_at <= beat { held } else { none }
}

// From when it's recorded, a note sounds at its step plus any whole number of loops, and never
// else.
pub proof fn sounds_on_exactly_its_beats(pedal: Pedal, slot: Slot, track: Track, beat: Size) {
  claim if pedal.at(slot) is some(held) {
    (pedal.sounding(track, beat) == held)
      == (track == slot.track
        and beat >= held.recorded_at
        and (beat - slot.step) % track.length == 0)
  }

  spec passing = track.slot_on(beat)
  prove if pedal.at(slot) is some(x) and pedal.at(passing) is some(y) and slot != passing {
    x.recorded_at != y.recorded_at
  }
}
