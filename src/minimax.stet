// What the best move is, by plain minimax with no pruning. This never runs: the search is proved
// against it.
part of rival

// How many more points than their opponent the mover wins in the next `depth` turns,
// starting with this legal move, if both play their best after it.
pub spec fn margin_of(duel: Duel, move: Move, depth: Depth) -> Int {
  opaque

  decreases (depth, 0)
  claim is_possible(result, depth)

  if not duel.is_legal(move) { return 0 }
  worth(duel, move) - if depth == 1 { 0 } else { best_margin(duel.after(move), depth - 1) }
}

// The margin of the mover's best move, or 0 if the duel is over.
spec fn best_margin(duel: Duel, depth: Depth) -> Int {
  opaque

  decreases (depth, 1)
  claim is_possible(result, depth)
  claim every move: Move {
    if duel.is_legal(move) { margin_of(duel, move, depth) <= result }
  }

  claim if duel.is_over() {
    result == 0
  } else {
    any move: Move {
      duel.is_legal(move) and margin_of(duel, move, depth) == result
    }
  }

  duel.moves().map(move => margin_of(duel, move, depth)).max() else 0
}

spec fn is_possible(margin: Int, depth: Depth) -> Bool {
  -depth * most_points <= margin <= depth * most_points
}

// Whether no legal move has a better margin, and none that's as good scores more itself.
pub spec fn is_best(duel: Duel, move: Move, depth: Depth) -> Bool {
  duel.is_legal(move) and every other: Move {
    if duel.is_legal(other) {
      is_no_better(duel, other, depth, margin_of(duel, move, depth), worth(duel, move))
    }
  }
}

// Whether a move is no better than one that has this margin, and scores these points itself.
spec fn is_no_better(duel: Duel, move: Move, depth: Depth, margin: Int, points: Int) -> Bool {
  margin_of(duel, move, depth) < margin
    or (margin_of(duel, move, depth) == margin
      and duel.is_legal(move)
      and worth(duel, move) <= points)
}

// Whether a move is among the candidates, and all those before it fall short of this margin.
spec fn is_first_to_reach(
  duel: Duel,
  candidates: [Candidate],
  move: Move,
  depth: Depth,
  margin: Int,
) -> Bool {
  any at in 0..candidates.size {
    candidates[at].move == move
      and every i in 0..at { margin_of(duel, candidates[i].move, depth) < margin }
  }
}
