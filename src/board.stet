// What the player sees before choosing a move.
import ./duel { Duel, Move }
import ./grid { card, loop_name, name_of, page, row }
import ./music { Chord, Note }
import ./pedal { Pedal, Singer, Slot, Track, bar_beats, slot_count }
import ./rival { worth }
import ./scoring { award_on }

const preview_beats = 15
const chord_list_column = 36

pub fn board(duel: Duel) -> Text {
  var lines: List<Text> = ["=== Turn {duel.pedal.now() / bar_beats + 1} of {slot_count} ==="]
  chords = chord_list()
  for at, line in loops(duel.pedal, _ => ".") {
    lines.push(line.pad_end(chord_list_column) + chords[at])
  }

  lines.push("")
  lines.push("Coming up (a number is a free step):")
  lines.append(preview(duel.pedal))
  lines.push("")
  for singer in Singer.all { lines.push(hand_and_points(duel, singer)) }
  page(lines)
}

// What a card in the mover's hand would win on each free step.
pub fn forecast(duel: Duel, note: Note) -> Text {
  proved require duel.card_refusal(note) is none

  var lines: List<Text> = ["By the end of the song, your {note.letter} would win:"]
  lines.append(loops(duel.pedal, slot => "{worth(duel, Move { note, slot })}"))
  page(lines)
}

fn chord_list() -> List<Text> {
  var lines: List<Text> = ["Chords, in any order"]
  for points, chords in Chord.all.group_by(chord => chord.points) {
    spellings = chords.map(
      chord => "{chord.symbol.pad_start(2)}={chord.root.letter}{chord.third.letter}{chord.fifth.letter}"
    )
    lines.push("{points.with_noun("point", "points").pad_end(8)} {spellings.join("  ")}")
  }

  lines
}

fn loops(pedal: Pedal, free_text: fn(Slot) -> Text) -> List<Text> {
  var lines: List<Text> = [row("step", 0, Track.five.length, step => "{step + 1}")]
  for track in Track.all {
    lines.push(row(loop_name(track), 0, track.length, step => {
      slot = Slot { track, step }
      if pedal.at(slot) is some(held) { card(held) } else { free_text(slot) }
    }))
  }

  lines
}

fn preview(pedal: Pedal) -> List<Text> {
  start = pedal.now()
  end = start + preview_beats
  var lines: List<Text> = [row("beat", start, end, beat => "{beat + 1}")]
  for track in Track.all {
    lines.push(row(loop_name(track), start, end, beat => {
      if pedal.sounding(track, beat) is some(held) {
        card(held)
      } else {
        "{track.slot_on(beat).step + 1}"
      }
    }))
  }

  lines.push(row("chord", start, end, beat => award_on(pedal, beat)?.chord.symbol else "."))
  lines
}

fn hand_and_points(duel: Duel, singer: Singer) -> Text {
  cards =
    Note.all.flat_map(note => List.filled(duel.hand(singer).count(note), note.letter)).join(" ")
  hand = grid.owned_by(singer, cards)
  points = duel.points(singer)
  "{name_of(singer).pad_end(grid.label_width)} {hand.pad_end(17)} {points.with_noun("point", "points")}, {duel.secured(singer) - points} more to come"
}
