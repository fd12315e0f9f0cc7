// Tells the player what the pedal plays.
import ./duel { Duel, Move, finale_start, song_beats }
import ./grid { card, loop_name, name_of, owned_by, page, tally }
import ./pedal { Pedal, Track }
import ./scoring { award_on }

// A legal move, and the bar that follows it.
pub fn turn_report(duel: Duel, move: Move) -> Text {
  proved require duel.is_legal(move)

  next = duel.after(move)
  placed = "{owned_by(duel.turn, move.note.letter)} on step {move.slot.step + 1}"
  page([
    "{name_of(duel.turn)} recorded {placed} of the {loop_name(move.slot.track)}.",
    passage(next.pedal, duel.pedal.now(), next.pedal.now()),
  ])
}

pub fn finale(pedal: Pedal) -> Text {
  page([
    "=== Finale: the loops are full, and the choir sings one whole cycle ===",
    passage(pedal, finale_start, song_beats),
  ])
}

pub fn verdict(player_points: Int, rival_points: Int) -> Text {
  outcome = if player_points > rival_points {
    "You win!"
  } else if player_points < rival_points {
    "Echo wins."
  } else {
    "It's a draw."
  }

  points = tally(singer => if singer == :player { player_points } else { rival_points })
  "{points}. {outcome}"
}

fn passage(pedal: Pedal, start: Size, end: Size) -> Text {
  var lines = List<Text>()
  for beat in start..end {
    if chord_line(pedal, beat) is some(line) { lines.push(line) }
  }

  if lines.is_empty() { "  Beats {start + 1} to {end} pass with no chord." } else { page(lines) }
}

fn chord_line(pedal: Pedal, beat: Size) -> Text? {
  award = try award_on(pedal, beat)
  number = "{beat + 1}".pad_end(4)
  cards = Track.all.filter_map(track => pedal.sounding(track, beat)).map(card).join("")
  "  Beat {number} {cards}  {award.chord.title.pad_end(13)} {name_of(award.singer)} +{award.chord.points}"
}
