// Duels for the other tests to start from.
import random
import ./duel { Duel, Move }
import ./music { Note }
import ./pedal { Slot, Track }

pub type Turns = Int where 0 <= it <= 12

pub fn placing(note: Note, track: Track, step: Size) -> Move {
  Move { note, slot: Slot { track, step } }
}

// The player's C and the rival's E are recorded, and it's the player's turn.
pub fn opening() -> Duel {
  start = Duel([:c, :c, :d, :f, :g, :g, :a], [:d, :e, :e, :f, :a, :b, :b], :player)
  start.after(placing(:c, :three, 0)).after(placing(:e, :four, 0))
}

pub fn random_duel(seed: Int, turns: Turns) -> Duel {
  var rng = random.new(seed)
  var duel = Duel.deal(seed, if rng.chance(0.5) { :player } else { :rival })
  for _ in 0..turns {
    duel = duel.after(rng.choice(duel.moves()) else panic("there's no move"))
  }

  duel
}
