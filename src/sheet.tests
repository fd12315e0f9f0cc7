import ./games { random_duel }
import ./pedal { Slot }

// Reads the page as a singer would, by finding each beat's number and looking down its column.
test "the staff, the parts and the points all show what was recorded" (seed: Int) {
  pedal = random_duel(seed, 12).pedal
  lines = sheet(pedal).lines().map(line => line.pad_end(80).char_list())
  expect lines.size == 3 + 4 * 17 + 2
  expect lines.all(line => line.size == 80)
  for beat in 60..120 {
    top = 4 + (beat - 60) / 15 * 17
    left = 8 + beat % 15 * 4 + beat % 15 / 5
    column = lines[top..top + 16].map(line => "{line[left]}{line[left + 1]}{line[left + 2]}")
    expect column[0].trim() == "{beat + 1}"

    sung = Track.all.filter_map(track => pedal.at(Slot { track, step: beat % track.length }))
    for at, letter in ["", "", "D", "C", "B", "A", "G", "F", "E"] {
      owners = Set.of(sung.filter(held => held.note.letter == letter).map(held => held.singer))
      head = match owners.keys() {
        [] => if at % 2 == 0 { "-" } else { " " }
        [:player] => "O"
        [:rival] => "X"
        else => "*"
      }

      expect column[2 + at][1..2] == head
    }

    expect column[11..14] == sung.map(card)
    expect column[1].trim() == (award_on(pedal, beat)?.chord.symbol else "")
    expect (column[14].trim().to_int() else 0) == points_on(pedal, :player, beat)
    expect (column[15].trim().to_int() else 0) == points_on(pedal, :rival, beat)
  }
}

test "the key and the labels say whose notes, which pitch and whose points" {
  printed = sheet(random_duel(1, 12).pedal)
  lines = printed.lines()
  expect lines[1] == "O is your note, X is Echo's, and * is both of you in unison."
  top = 4 + 17 * each(0..4)
  labels = lines[top..top + 16].map(line => line.first_bytes(6).trim())
  expect labels.join(",") == "beat,chord,,,D,C,B,A,G,F,E,3-loop,4-loop,5-loop,You,Echo"
}
