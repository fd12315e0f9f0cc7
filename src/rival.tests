import random
import ./games { crossroads, opening, placing, random_duel }

test "a note is valued for chords that are most of a cycle away" {
  // C and E meet on every twelfth beat, and it's now beat 10. The five-beat loop's first step joins
  // them only on beat 60, and its fourth on beats 48 and 108.
  expect worth(opening(), placing(:g, :five, 0)) == 3
  expect worth(opening(), placing(:g, :five, 3)) == 6
  expect worth(opening(), placing(:a, :five, 3)) == 4
  expect worth(opening(), placing(:d, :five, 3)) == 0
}

test "the seed chooses among the best moves, and no others" {
  chosen = List.filled_by(50, seed => best_move(opening(), 1, seed) else panic("there's no move"))
  expect Set.of(chosen) == Set.of([1, 2, 3, 4].map(step => placing(:g, :five, step)))
}

expect best_move(random_duel(1, 12), 4, 0) is none

// Plain minimax, which recounts the whole song after each move.
fn plain_margin(duel: Duel, move: Move, depth: Int) -> Int {
  next = duel.after(move)
  gain = next.secured(duel.turn) - duel.secured(duel.turn)
  if depth == 1 { return gain }
  gain - (next.moves().map(reply => plain_margin(next, reply, depth - 1)).max() else 0)
}

test "pruning never loses the best move" {
  (turns, depth) = each((3, 1), (2, 2), (5, 2), (6, 3), (7, 4), (8, 12), (11, 4))
  duel = random_duel(each(0..8), turns)
  chosen = best_move(duel, depth, 0) else panic("there's no move")
  expect duel.moves().map(move => plain_margin(duel, move, depth)).max()
    == plain_margin(duel, chosen, depth)
}

test "at the crossroads, each depth has a best move of its own" {
  (depth, move) = each(
    (1, placing(:g, :three, 2)),
    (2, placing(:g, :five, 4)),
    (3, placing(:g, :five, 0)),
    (4, placing(:g, :four, 2)),
    (5, placing(:f, :four, 2)),
    (6, placing(:g, :four, 3)),
  )
  expect best_move(crossroads(:rival), depth, 0) == move
}

// The computer goes first, which is the harder seat. An opponent with no level plays at random.
fn computer_wins(seed: Int, level: Level, opponent: Level?) -> Bool {
  var duel = Duel.deal(seed, :rival), rng = random.new(seed)
  while not duel.is_over() {
    thinker: Level? = if duel.turn == :rival { level } else { opponent }
    move = if thinker is some(skill) {
      best_move(duel, skill.depth, seed)
    } else {
      rng.choice(duel.moves())
    }

    duel = duel.after(move else panic("there's no move"))
  }

  duel.points(:rival) > duel.points(:player)
}

test "looking further ahead wins most games" {
  set_time_limit(120s)
  seeds = List.filled_by(9, seed => seed)
  expect seeds.count(seed => computer_wins(seed, :easy, none)) >= 5
  expect seeds.count(seed => computer_wins(seed, :normal, :easy)) >= 5
  expect seeds.count(seed => computer_wins(seed, :hard, :easy)) >= 5
}
