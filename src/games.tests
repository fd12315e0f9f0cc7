// Duels for the other tests to start from.
import random
import ./duel { Duel, Move }
import ./music { Note }
import ./pedal { Pedal, Singer, Slot, Track }

pub type Turns = Int where 0 <= it <= 12
pub type Unfinished = Int where 0 <= it <= 11

pub fn placing(note: Note, track: Track, step: Size) -> Move {
  Move { note, slot: Slot { track, step } }
}

pub fn typed(move: Move) -> Text {
  "{move.note.letter} {move.slot.track.length} {move.slot.step + 1}"
}

// The player's C and the rival's E are recorded, and it's the player's turn.
pub fn opening() -> Duel {
  start = Duel([:c, :c, :d, :f, :g, :g, :a], [:d, :e, :e, :f, :a, :b, :b], :player)
  start.after(placing(:c, :three, 0)).after(placing(:e, :four, 0))
}

// After one more move, a G on the 3-loop's first step, each depth from 1 to 6 has a different best
// move for the singer who went first. So that singer's move shows how far it looked.
pub fn before_crossroads(first: Singer) -> Duel {
  leader: List<Note> = [:c, :e, :f, :g, :g, :a, :b]
  follower: List<Note> = [:c, :d, :e, :e, :f, :g, :b]
  start = if first == :player {
    Duel(leader, follower, first)
  } else {
    Duel(follower, leader, first)
  }

  start
    .after(placing(:b, :three, 1))
    .after(placing(:d, :five, 2))
    .after(placing(:e, :four, 0))
    .after(placing(:e, :four, 1))
    .after(placing(:c, :five, 1))
}

pub fn crossroads(mover: Singer) -> Duel { before_crossroads(mover).after(placing(:g, :three, 0)) }

// Every move in the game, as the player would type it. A refused move never becomes legal later, so
// typing all of these plays a whole duel.
pub fn every_move_typed() -> List<Text> {
  Pedal().free_slots().flat_map(slot => Note.all.map(note => typed(Move { note, slot })))
}

// Types every move until the song ends, and returns the reply that ends it.
pub fn sing_to_the_end(respond: fn(Str) -> Text) -> Text {
  for line in every_move_typed() {
    reply = respond(line)
    if reply.contains("=== Finale") { return reply }
  }

  panic("the song didn't end")
}

// The move that a reply names, or none if it isn't a hint.
pub fn hinted_move(reply: Str) -> Text? {
  (move, _) = (try reply.strip_prefix("Echo would play ")).cut(',')
  move
}

pub fn random_duel(seed: Int, turns: Turns) -> Duel {
  var rng = random.new(seed)
  var duel = Duel.deal(seed, if rng.chance(0.5) { :player } else { :rival })
  for _ in 0..turns {
    duel = duel.after(rng.choice(duel.moves()) else panic("there's no move"))
  }

  duel
}
