import random
import ./games { crossroads, opening, placing, random_duel }

test "a note is valued for chords that are most of a cycle away" {
  // C and E meet on every twelfth beat, and it's now beat 10. The five-beat loop's first step joins
  // them only on beat 60, and its fourth on beats 48 and 108.
  expect worth(opening(), placing(:g, :five, 0)) == 3
  expect worth(opening(), placing(:g, :five, 3)) == 6
  expect worth(opening(), placing(:a, :five, 3)) == 4
  expect worth(opening(), placing(:d, :five, 3)) == 0
}

test "the seed chooses among the best moves, and no others" {
  chosen = List.filled_by(50, seed => best_move(opening(), 1, seed) else panic("there's no move"))
  expect Set.of(chosen) == Set.of([1, 2, 3, 4].map(step => placing(:g, :five, step)))
}

expect best_move(random_duel(1, 12), 4, 0) is none

// Plain minimax, which recounts the whole song after each move.
fn plain_margin(duel: Duel, move: Move, depth: Int) -> Int {
  next = duel.after(move)
  gain = next.secured(duel.turn) - duel.secured(duel.turn)
  if depth == 1 { return gain }
  gain - (next.moves().map(reply => plain_margin(next, reply, depth - 1)).max() else 0)
}

test "pruning never loses the best move" {
  (turns, depth) = each((3, 1), (2, 2), (5, 2), (6, 3), (7, 4), (8, 12), (11, 4))
  duel = random_duel(each(0..8), turns)
  chosen = best_move(duel, depth, 0) else panic("there's no move")
  expect duel.moves().map(move => plain_margin(duel, move, depth)).max()
    == plain_margin(duel, chosen, depth)
}

// The equally good moves, and those of them that score most themselves.
fn plain_best(duel: Duel, depth: Int) -> (Set<Move>, Set<Move>) {
  margins = duel.moves().map(move => (move, plain_margin(duel, move, depth)))
  top = margins.map(((_, margin)) => margin).max()
  good = margins.filter(((_, margin)) => margin == top).map(((move, _)) => move)
  most = good.map(move => plain_margin(duel, move, 1)).max()
  (Set.of(good), Set.of(good.filter(move => plain_margin(duel, move, 1) == most)))
}

test "of equally good moves, Echo plays one that scores most itself, and the seed says which" {
  (turns, depth) = each((6, 2), (7, 3), (8, 4))
  var settled_by_points = 0, settled_by_seed = 0
  for game in 0..30 {
    duel = random_duel(game, turns)
    (good, liveliest) = plain_best(duel, depth)
    chosen = List.filled_by(60, seed => best_move(duel, depth, seed) else panic("there's no move"))
    expect Set.of(chosen) == liveliest
    if liveliest != good { settled_by_points += 1 }
    if liveliest.size > 1 { settled_by_seed += 1 }
  }

  // Otherwise these games would have no ties to test.
  expect settled_by_points > 0 and settled_by_seed > 0
}

test "at the crossroads, each depth has a best move of its own" {
  (depth, move) = each(
    (1, placing(:g, :three, 2)),
    (2, placing(:g, :five, 4)),
    (3, placing(:g, :five, 0)),
    (4, placing(:g, :four, 2)),
    (5, placing(:f, :four, 2)),
    (6, placing(:g, :four, 3)),
  )
  expect best_move(crossroads(:rival), depth, 0) == move
}

// The computer goes first, which is the harder seat. An opponent with no level plays at random.
fn computer_wins(seed: Int, level: Level, opponent: Level?) -> Bool {
  var duel = Duel.deal(seed, :rival), rng = random.new(seed)
  while not duel.is_over() {
    thinker: Level? = if duel.turn == :rival { level } else { opponent }
    move = if thinker is some(skill) {
      best_move(duel, skill.depth, seed)
    } else {
      rng.choice(duel.moves())
    }

    duel = duel.after(move else panic("there's no move"))
  }

  duel.points(:rival) > duel.points(:player)
}

test "looking further ahead wins most games" {
  set_time_limit(120s)
  seeds = List.filled_by(9, seed => seed)
  expect seeds.count(seed => computer_wins(seed, :easy, none)) >= 5
  expect seeds.count(seed => computer_wins(seed, :normal, :easy)) >= 5
  expect seeds.count(seed => computer_wins(seed, :hard, :easy)) >= 5
}
