import ./music { Note }
import ./pedal { Slot }

// Records the notes in order, on the steps that meet on beat 17.
fn meeting(notes: [(Track, Note, Singer)]) -> Pedal {
  var pedal = Pedal()
  for (track, note, singer) in notes { pedal.record(track.slot_on(17), note, singer) }
  pedal
}

test "the newest note takes the chord, whichever loop it's in" {
  last = each(0..3)
  pedal = meeting([
    (Track.all[(last + 1) % 3], :c, :player),
    (Track.all[(last + 2) % 3], :e, :player),
    (Track.all[last], :g, :rival),
  ])
  expect award_on(pedal, 17) == Award { singer: :rival, chord: :c_major }
  expect points_until(pedal, :rival, 17) == 0
  expect points_until(pedal, :rival, 18) == 3
  expect points_until(pedal, :rival, 120) == 6
  expect points_until(pedal, :player, 120) == 0
}

test "two notes, or three that aren't listed, score nothing" {
  expect award_on(meeting([(:three, :c, :player), (:four, :e, :rival)]), 17) is none
  clash = meeting([(:three, :c, :player), (:four, :e, :rival), (:five, :f, :player)])
  expect award_on(clash, 17) is none
}

test "the same old notes help each singer in turn" {
  var pedal = meeting([(:three, :c, :player), (:four, :e, :rival), (:five, :g, :player)])
  pedal.record(Slot { track: :five, step: 4 }, :a, :rival)
  expect award_on(pedal, 17) == Award { singer: :player, chord: :c_major }
  expect award_on(pedal, 29) == Award { singer: :rival, chord: :a_minor }
}

test "a chord whose beat has passed waits for the next cycle" {
  var pedal = Pedal()
  pedal.record(Slot { track: :three, step: 0 }, :d, :player)
  pedal.record(Slot { track: :four, step: 0 }, :f, :rival)
  pedal.record(Slot { track: :five, step: 0 }, :a, :player)
  expect award_on(pedal, 0) is none
  expect award_on(pedal, 60) == Award { singer: :player, chord: :d_minor }
}
