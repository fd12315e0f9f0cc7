// Rows with a column for each beat, which the board and the sheet music are both made of.
import ./pedal { Recording, Singer, Track }

pub const label_width = 7
pub const cell_width = 4

pub table name_of(singer: Singer) -> Str {
  :player => "You"
  :rival  => "Echo"
}

pub fn tally(points_of: fn(Singer) -> Int) -> Text {
  "You {points_of(:player)}, Echo {points_of(:rival)}"
}

pub fn loop_name(track: Track) -> Text { "{track.length}-loop" }

// The brackets say whose cards these are.
pub fn owned_by(singer: Singer, letters: Str) -> Text {
  match singer {
    :player => "[{letters}]"
    :rival => "({letters})"
  }
}

pub fn card(held: Recording) -> Text { owned_by(held.singer, held.note.letter) }

// Lines up text of up to three characters under a card's letter.
pub fn cell(text: Str, fill: Str = " ") -> Text {
  width = text.char_count()
  left = if width == 1 { 2 } else { 1 }
  "{fill.repeat(left)}{text}{fill.repeat(cell_width - left - width)}"
}

pub fn row(label: Str, start: Size, end: Size, text_at: fn(Size) -> Text) -> Text {
  var line = label.pad_end(label_width)
  for column in start..end { line.add(cell(text_at(column))) }
  line
}

pub fn page(lines: [Text]) -> Text { lines.map(line => line.trim_end()).join("\n") }
