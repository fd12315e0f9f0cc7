fn Pedal.beats_of(self, track: Track) -> List<Int> {
  List.filled_by(24, beat => beat).filter(beat => @sounding(track, beat) is not none)
}

test "each note returns on its own cycle, from when it was recorded" {
  var pedal = Pedal()
  pedal.record(Slot { track: :five, step: 4 }, :c, :player)
  pedal.record(Slot { track: :three, step: 1 }, :e, :rival)
  pedal.record(Slot { track: :four, step: 2 }, :g, :player)
  expect pedal.beats_of(:five) == [4, 9, 14, 19]
  expect pedal.beats_of(:three) == [7, 10, 13, 16, 19, 22]
  expect pedal.beats_of(:four) == [10, 14, 18, 22]
  expect pedal.sounding(:five, 1_000_000_004)?.note == :c
}

test "a cycle has every alignment of the loops once" {
  alignments = List.filled_by(cycle_beats, beat => Track.all.map(track => track.slot_on(beat).step))
  expect Set.of(alignments).size == cycle_beats
  expect cycle_beats == 3 * 4 * 5
}

test "the pedal is full when its last slot is taken, a cycle after it started" {
  var pedal = Pedal()
  while pedal.free_slots().first() is some(slot) {
    expect not pedal.is_full()
    pedal.record(slot, :a, :rival)
  }

  expect pedal.is_full()
  expect pedal.now() == cycle_beats
}
