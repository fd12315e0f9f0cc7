// The computer's play: a minimax search over the open hands.
import random
import ./duel { Duel, Move, song_beats }
import ./pedal { Track }
import ./scoring { points_on }

// How many turns the computer looks ahead, counting its own.
pub type Depth = Int where 1 <= it <= 12

pub table Level | depth: Depth {
  easy          | 1
  normal        | 2
  hard          | 4
}

// The points that a legal move wins, from now to the end of the song. Its slot was silent, so every
// chord there is a new one, and the move's note is the newest in it.
pub fn worth(duel: Duel, move: Move) -> Int {
  claim result == duel.after(move).secured(duel.turn) - duel.secured(duel.turn)

  next = duel.after(move)
  var total = 0
  for beat in 0..song_beats {
    invariant total
      == range_list(0, beat).sum(done => points_on(next.pedal, duel.turn, done))
        - range_list(0, beat).sum(done => points_on(duel.pedal, duel.turn, done))

    if move.slot.track.slot_on(beat) == move.slot {
      prove points_on(duel.pedal, duel.turn, beat) == 0
      total += points_on(next.pedal, duel.turn, beat)
    } else {
      prove every track: Track {
        next.pedal.sounding(track, beat) == duel.pedal.sounding(track, beat)
      }

      prove points_on(duel.pedal, duel.turn, beat) == points_on(next.pedal, duel.turn, beat)
    }
  }

  total
}

// However late a note is recorded, what's left of the song has every alignment of the loops.
pub proof fn a_whole_cycle_remains(duel: Duel) { claim song_beats - duel.pedal.now() >= 3 * 4 * 5 }

// `margin` is how many more points than their opponent the mover wins.
data Choice { move: Move, margin: Int }

// This is more than any song can score.
const unbounded = 1_000_000

// Returns none if the duel is over. Of two moves that are equally good, it prefers the one that
// scores more itself, which makes for a livelier choir. The seed settles the remaining ties.
pub fn best_move(duel: Duel, depth: Depth, seed: Int) -> Move? {
  var moves = duel.moves(), rng = random.stream(seed, duel.pedal.now())
  rng.shuffle(edit moves)
  search(duel, moves, depth, -unbounded, unbounded)?.move
}

// Negamax with alpha-beta pruning. The margin is exact if it's between `floor` and `ceiling`.
fn search(duel: Duel, moves: [Move], depth: Depth, floor: Int, ceiling: Int) -> Choice? {
  var choices = moves.map(move => Choice { move, margin: worth(duel, move) })
  choices.sort_by(choice => -choice.margin)
  if depth == 1 { return choices.first() }

  var best: Choice? = none, assured = floor
  for choice in choices {
    next = duel.after(choice.move)
    reply = search(next, next.moves(), depth - 1, choice.margin - ceiling, choice.margin - assured)
    margin = choice.margin - (reply?.margin else 0)
    if margin > (best?.margin else -unbounded) { best = Choice { move: choice.move, margin } }
    assured = max(assured, margin)
    if assured >= ceiling { break }
  }

  best
}
