// The printed score: one whole cycle of the finished choir, on a treble staff, and the points won
// before it and in it.
import ./duel { brought_forward, finale_start, song_beats, won_in_finale }
import ./grid { card, cell, label_width, loop_name, name_of, page, tally }
import ./music { Note }
import ./pedal { Pedal, Singer, Track, bar_beats }
import ./scoring { award_on, points_on }

// Three bars fit across 80 columns.
const system_beats = 3 * bar_beats

// The staff's lines and spaces, from the top. The choir sings from the bottom line's E up to D.
table Position | fill: Str | note: Note? {
  high_f       | "-"       | none
  high_e       | " "       | none
  d            | "-"       | :d
  c            | " "       | :c
  b            | "-"       | :b
  a            | " "       | :a
  g            | "-"       | :g
  f            | " "       | :f
  e            | "-"       | :e
}

table note_head(by_player: Bool, by_rival: Bool) -> Str {
  true  | true  => "*"
  true  | false => "O"
  false | true  => "X"
  false | false => ""
}

pub fn sheet(pedal: Pedal) -> Text {
  before = tally(singer => brought_forward(pedal, singer))
  during = tally(singer => won_in_finale(pedal, singer))
  var lines: List<Text> = [
    "=== The finished choir: treble staff, 5/4 time, repeat forever ===",
    "O is your note, X is Echo's, and * is both of you in unison.",
    "Brought forward from beats 1 to {finale_start}: {before}.",
  ]
  for start in finale_start..song_beats by system_beats {
    lines.push("")
    lines.append(system(pedal, start))
  }

  lines.push("")
  lines.push("Won in the finale, beats {finale_start + 1} to {song_beats}: {during}.")
  page(lines)
}

// One line of the music, with chords above the staff, and each loop's part and the points below it.
fn system(pedal: Pedal, start: Size) -> List<Text> {
  var lines: List<Text> = [
    bars("beat", start, beat => "{beat + 1}"),
    bars("chord", start, beat => award_on(pedal, beat)?.chord.symbol else ""),
  ]
  for position in Position.all {
    lines.push(
      bars("{position.note?.letter else " "}     |", start, beat => {
        note_head(sings(pedal, :player, position, beat), sings(pedal, :rival, position, beat))
      }, fill: position.fill, bar_line: "|")
    )
  }

  for track in Track.all {
    lines.push(
      bars(loop_name(track), start, beat => pedal.sounding(track, beat).map(card) else ".")
    )
  }

  for singer in Singer.all {
    lines.push(bars(name_of(singer), start, beat => {
      points = points_on(pedal, singer, beat)
      if points > 0 { "+{points}" } else { "" }
    }))
  }

  lines
}

fn sings(pedal: Pedal, singer: Singer, position: Position, beat: Size) -> Bool {
  Track.all.any(track => {
    pedal.sounding(track, beat) is some(held)
      and held.singer == singer
      and position.note == held.note
  })
}

fn bars(
  label: Str,
  start: Size,
  text_at: fn(Size) -> Text,
  fill: Str = " ",
  bar_line: Str = " ",
) -> Text {
  var line = label.pad_end(label_width)
  for beat in start..start + system_beats {
    line.add(cell(text_at(beat), fill))
    if (beat + 1) % bar_beats == 0 { line.add(bar_line) }
  }

  line
}
