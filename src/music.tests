expect chord_of(:c, :e, :g) == :c_major
expect chord_of(:e, :a, :c) == :a_minor
expect chord_of(:c, :d, :e) is none

test "a doubled note never makes a chord" {
  doubled = each(Note.all)
  expect chord_of(doubled, doubled, each(Note.all)) is none
}

test "the chords are the seven stacks of thirds, priced by their quality" {
  semitones = [0, 2, 4, 5, 7, 9, 11]
  root = each(0..7)
  third = (root + 2) % 7
  fifth = (root + 4) % 7
  chord = chord_of(Note.all[fifth], Note.all[root], Note.all[third]) else panic("it's not listed")
  (quality, points) = match (
    (semitones[third] - semitones[root]).floor_mod(12),
    (semitones[fifth] - semitones[root]).floor_mod(12),
  ) {
    (4, 7) => ("major", 3)
    (3, 7) => ("minor", 2)
    else => ("diminished", 1)
  }

  expect chord.title == "{Note.all[root].letter} {quality}"
  expect chord.points == points
  expect Chord.all.size == 7
}
