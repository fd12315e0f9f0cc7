// The computer's play: a minimax search over the open hands.
part minimax, even_handed

import random
import ./duel { Duel, Move, every_chord_is_in_the_finale, finale_start, song_beats }
import ./mirror { mirrors, moves_are_mirrored, play_is_mirrored, points_are_mirrored }
import ./pedal { Track, cycle_beats }
import ./scoring { award_on, points_on }

// How many turns the computer looks ahead, counting its own.
pub type Depth = Int where 1 <= it <= 12

pub table Level | depth: Depth {
  easy          | 1
  normal        | 2
  hard          | 4
}

// No beat scores more than 3.
const most_points = 3 * song_beats

// The points that a legal move wins, from now to the end of the song. Its slot was silent, so every
// chord there is a new one, and the move's note is the newest in it.
pub fn worth(duel: Duel, move: Move) -> Int {
  proved require duel.is_legal(move)
  claim never panics
  claim result == duel.after(move).secured(duel.turn) - duel.secured(duel.turn)
  claim 0 <= result <= most_points
  claim every beat in 0..song_beats {
    result
      >= points_on(duel.after(move).pedal, duel.turn, beat) - points_on(duel.pedal, duel.turn, beat)
  }

  next = duel.after(move)
  var total = 0
  for beat in 0..song_beats {
    invariant total
      == range_list(0, beat).sum(done => points_on(next.pedal, duel.turn, done))
        - range_list(0, beat).sum(done => points_on(duel.pedal, duel.turn, done))

    if move.slot.track.slot_on(beat) == move.slot {
      prove points_on(duel.pedal, duel.turn, beat) == 0
      total += points_on(next.pedal, duel.turn, beat)
    } else {
      prove every track: Track {
        next.pedal.sounding(track, beat) == duel.pedal.sounding(track, beat)
      }

      prove points_on(duel.pedal, duel.turn, beat) == points_on(next.pedal, duel.turn, beat)
    }
  }

  total
}

// However late a note is recorded, what's left of the song has every alignment of the loops.
pub proof fn a_whole_cycle_remains(duel: Duel) { claim song_beats - duel.pedal.now() >= 3 * 4 * 5 }

// No chord that a move completes is too far off to count in its worth.
pub proof fn no_chord_is_overlooked(duel: Duel, move: Move, beat: Size) {
  require duel.is_legal(move), award_on(duel.pedal, beat) is none
  claim worth(duel, move) >= points_on(duel.after(move).pedal, duel.turn, beat)

  // The same chord sounds again in the finale, whose beats are all counted.
  spec next = duel.after(move)
  spec again = finale_start + beat % cycle_beats
  every_chord_is_in_the_finale(next.pedal, beat)
  if move.slot.track.slot_on(beat) == move.slot {
    prove points_on(duel.pedal, duel.turn, again) == 0
  } else {
    prove every track: Track {
      next.pedal.sounding(track, beat) == duel.pedal.sounding(track, beat)
    }

    prove award_on(next.pedal, beat) is none
  }
}

// A move that's still to be searched, and the points that it wins by itself.
data Candidate { move: Move, worth: Int }

// The search's move. `margin` is how many more points than their opponent the mover wins.
data Choice { move: Move, margin: Int }

// This is more than any song can score.
const unbounded = 1_000_000

// Returns none if the duel is over. Of two moves that are equally good, it prefers the one that
// scores more itself, which makes for a livelier choir. The seed settles the remaining ties.
pub fn best_move(duel: Duel, depth: Depth, seed: Int) -> Move? {
  claim (result is none) == duel.is_over()
  claim if result is some(move) { is_best(duel, move, depth) }
  claim if result is some(move) {
    candidates = ranked(duel, shuffled(duel.moves(), seed, duel.pedal.now()))
    is_first_to_reach(duel, candidates, move, depth, margin_of(duel, move, depth))
  }

  search(duel, shuffled(duel.moves(), seed, duel.pedal.now()), depth, -unbounded, unbounded)?.move
}

fn shuffled(moves: [Move], seed: Int, beat: Size) -> List<Move> {
  claim is_permutation(result, moves)

  var order = copy moves, rng = random.stream(seed, beat)
  rng.shuffle(edit order)
  order
}

// The moves, with what each is worth by itself, and the highest first.
fn ranked(duel: Duel, moves: [Move]) -> List<Candidate> {
  proved require every move in moves { duel.is_legal(move) }
  claim result.size == moves.size
  claim every candidate in result {
    moves.has(candidate.move) and candidate.worth == worth(duel, candidate.move)
  }

  claim every move in moves {
    any candidate in result { candidate.move == move }
  }

  claim every i in 0..result.size {
    every j in i..result.size { result[i].worth >= result[j].worth }
  }

  highest_first(valued(duel, moves))
}

fn valued(duel: Duel, moves: [Move]) -> List<Candidate> {
  proved require every move in moves { duel.is_legal(move) }
  claim result.size == moves.size
  claim every at, move in moves { result[at] == Candidate { move, worth: worth(duel, move) } }

  moves.map(move => Candidate { move, worth: worth(duel, move) })
}

fn highest_first(take candidates: List<Candidate>) -> List<Candidate> {
  candidates.sort_by(candidate => -candidate.worth)
  candidates
}

// Each turn shifts the search's window by a move's worth, so it leaves room for `depth` of those.
spec fn is_window(floor: Int, ceiling: Int, depth: Depth) -> Bool {
  limit = 2 * unbounded - depth * most_points
  floor < ceiling and -limit <= floor and ceiling <= limit
}

// Negamax with alpha-beta pruning. The margin is exact if it's between `floor` and `ceiling`, and
// otherwise it's only a bound. Ties go to the earlier move, so the ranking also settles those.
fn search(duel: Duel, moves: [Move], depth: Depth, floor: Int, ceiling: Int) -> Choice? {
  proved require every move: Move { moves.has(move) == duel.is_legal(move) }
  proved require moves.is_empty() == duel.is_over(), is_window(floor, ceiling, depth)
  decreases (depth, 1)
  claim (result is none) == duel.is_over()
  claim if result is some(found) {
    duel.is_legal(found.move) and is_possible(found.margin, depth)
  }

  claim if result is some(found) and found.margin > floor {
    margin_of(duel, found.move, depth) >= found.margin
  }

  claim if result is some(found) and found.margin < ceiling {
    every move in moves {
      is_no_better(duel, move, depth, found.margin, worth(duel, found.move))
    }
  }

  claim if result is some(found) and found.margin > floor {
    is_first_to_reach(duel, ranked(duel, moves), found.move, depth, found.margin)
  }

  candidates = ranked(duel, moves)
  if depth == 1 {
    // With no reply to look at, a move's margin is its worth.
    return candidates.first().map(top => Choice { move: top.move, margin: top.worth })
  }

  var best: Choice? = none, assured = floor
  for at, candidate in candidates {
    invariant (best is none) == (at == 0)
    invariant assured < ceiling and assured == max(floor, best?.margin else floor)

    // The best move so far really has its margin, and no move that's been tried is better.
    invariant if best is some(found) and found.margin > floor {
      margin_of(duel, found.move, depth) >= found.margin
    }

    invariant if best is some(found) {
      every i in 0..at {
        is_no_better(duel, candidates[i].move, depth, found.margin, worth(duel, found.move))
      }
    }

    invariant if best is some(found) and found.margin > floor {
      is_first_to_reach(duel, candidates, found.move, depth, found.margin)
    }

    // Thanks to the ranking, a later move that only ties with it can't score more itself.
    invariant if best is some(found) {
      every i in at..candidates.size { candidates[i].worth <= worth(duel, found.move) }
    }

    margin = margin_after_reply(duel, candidate, depth, assured, ceiling)
    if margin > (best?.margin else -unbounded) { best = Choice { move: candidate.move, margin } }
    assured = max(assured, margin)
    if assured >= ceiling { break }
  }

  best
}

// A ranked move's margin once the opponent has answered it, which is exact in the same range.
fn margin_after_reply(
  duel: Duel,
  candidate: Candidate,
  depth: Depth,
  floor: Int,
  ceiling: Int,
) -> Int {
  proved require duel.is_legal(candidate.move) and candidate.worth == worth(duel, candidate.move)
  proved require depth > 1, is_window(floor, ceiling, depth)
  decreases (depth, 0)
  claim is_possible(result, depth)
  claim if result > floor { margin_of(duel, candidate.move, depth) >= result }
  claim if result < ceiling { margin_of(duel, candidate.move, depth) <= result }

  next = duel.after(candidate.move)
  reply = search(next, next.moves(), depth - 1, candidate.worth - ceiling, candidate.worth - floor)
  prove margin_of(duel, candidate.move, depth) == candidate.worth - best_margin(next, depth - 1)
  candidate.worth - (reply?.margin else 0)
}
