// The search chooses the same move for either singer, so a hint is what Echo would really play.
// This is step 2 of the proof that fairness.stet outlines, and never runs.
part of rival

pub proof fn best_move_is_mirrored(a: Duel, b: Duel, depth: Depth, seed: Int) {
  require mirrors(a, b)
  claim best_move(a, depth, seed) == best_move(b, depth, seed)

  moves_are_mirrored(a, b)
  prove every move: Move { margin_of(a, move, depth) == margin_of(b, move, depth) } by {
    margin_is_mirrored(a, b, move, depth)
  }

  spec moves = shuffled(a.moves(), seed, a.pedal.now())
  ranking_is_mirrored(a, b, moves)
}

proof fn ranking_is_mirrored(a: Duel, b: Duel, moves: [Move]) {
  require mirrors(a, b), every move in moves { a.is_legal(move) and b.is_legal(move) }
  claim ranked(a, moves) == ranked(b, moves)

  prove every move in moves { worth(a, move) == worth(b, move) } by {
    worth_is_mirrored(a, b, move)
  }

  prove highest_first(valued(a, moves)) == highest_first(valued(b, moves))
}

proof fn worth_is_mirrored(a: Duel, b: Duel, move: Move) {
  require mirrors(a, b), a.is_legal(move), b.is_legal(move)
  claim worth(a, move) == worth(b, move)

  play_is_mirrored(a, b, move)
  points_are_mirrored(a, b, a.turn)
  points_are_mirrored(a.after(move), b.after(move), a.turn)
}

proof fn margin_is_mirrored(a: Duel, b: Duel, move: Move, depth: Depth) {
  require mirrors(a, b)
  decreases (depth, 0)
  claim margin_of(a, move, depth) == margin_of(b, move, depth)

  play_is_mirrored(a, b, move)
  if a.is_legal(move) {
    worth_is_mirrored(a, b, move)
    if depth > 1 {
      best_margin_is_mirrored(a.after(move), b.after(move), depth - 1)
    }
  }
}

proof fn best_margin_is_mirrored(a: Duel, b: Duel, depth: Depth) {
  require mirrors(a, b)
  decreases (depth, 1)
  claim best_margin(a, depth) == best_margin(b, depth)

  prove every move: Move {
    a.is_legal(move) == b.is_legal(move) and margin_of(a, move, depth) == margin_of(b, move, depth)
  } by {
    margin_is_mirrored(a, b, move, depth)
  }
}
