// The notes on the cards, and the chords that score.

pub table Note | letter: Str {
  c            | "C"
  d            | "D"
  e            | "E"
  f            | "F"
  g            | "G"
  a            | "A"
  b            | "B"
}

pub table Chord | symbol: Str | title: Str     | root: Note | third: Note | fifth: Note | points: Int {
  c_major       | "C"         | "C major"      | :c         | :e          | :g          | 3
  f_major       | "F"         | "F major"      | :f         | :a          | :c          | 3
  g_major       | "G"         | "G major"      | :g         | :b          | :d          | 3
  d_minor       | "Dm"        | "D minor"      | :d         | :f          | :a          | 2
  e_minor       | "Em"        | "E minor"      | :e         | :g          | :b          | 2
  a_minor       | "Am"        | "A minor"      | :a         | :c          | :e          | 2
  b_diminished  | "B°"        | "B diminished" | :b         | :d          | :f          | 1
}

// Whether these are the chord's three notes, in any order.
pub spec fn spells(chord: Chord, x: Note, y: Note, z: Note) -> Bool {
  (chord.root == x or chord.root == y or chord.root == z)
    and (chord.third == x or chord.third == y or chord.third == z)
    and (chord.fifth == x or chord.fifth == y or chord.fifth == z)
}

pub fn chord_of(x: Note, y: Note, z: Note) -> Chord? {
  claim every chord: Chord { (result == chord) == spells(chord, x, y, z) }

  sung = note_set(x, y, z)
  for chord in Chord.all {
    if note_set(chord.root, chord.third, chord.fifth) == sung { return chord }
  }

  none
}

// One bit for each note.
fn note_set(x: Note, y: Note, z: Note) -> Int { (1 << Int(x)) | (1 << Int(y)) | (1 << Int(z)) }
