// A game in progress: the pedal, the hands and whose turn it is.
import random
import ./music { Note }
import ./pedal {
  Pedal, Recording, Singer, Slot, bar_beats, cycle_beats, is_full_when_no_slot_is_free, slot_count,
}
import ./scoring { award_on, only_the_recorder_gains, points_on, points_until, totals_never_fall }

const copies_per_note = 3

// One more than a singer plays, so that even the last turn has a card to spare.
const hand_size = 7

// After the last turn's bar, the finished choir sings one whole cycle.
pub const finale_start = slot_count * bar_beats
pub const song_beats = finale_start + cycle_beats

pub type Hand { counts: [Size; 7] }

pub fn Hand.new(cards: [Note]) -> Hand {
  claim result.size() == cards.size
  claim every note: Note { result.count(note) == cards.count(card => card == note) }

  var hand = Hand { counts: [0; 7] }
  for note in cards { hand.counts[Int(note)] += 1 }
  hand
}

pub fn Hand.count(self, note: Note) -> Size { @counts[Int(note)] }

spec fn Hand.size(self) -> Int { @counts.sum() }

pub data Move { note: Note, slot: Slot }

pub type Refusal = song_over | not_in_hand | slot_taken

pub type Duel { pub readonly pedal: Pedal, pub readonly turn: Singer, hands: [Hand; 2] }
  // Nobody runs out of cards before the last turn.
  claim 2 * @hand(@turn).size() >= @turns_left()
  claim 2 * @hand(@turn.other()).size() >= @turns_left() - 1

pub spec fn Duel.turns_left(self) -> Int { slot_count - @pedal.now() / bar_beats }

pub fn Duel.new(player: [Note], rival: [Note], first: Singer) -> Duel {
  require player.size == hand_size, rival.size == hand_size
  claim result.hand(:player) == Hand(player) and result.hand(:rival) == Hand(rival)

  Duel { pedal: Pedal(), turn: first, hands: [Hand(player), Hand(rival)] }
}

pub fn Duel.deal(seed: Int, first: Singer) -> Duel {
  claim result.turn == first and result.pedal == Pedal()
  claim every singer: Singer { result.hand(singer).size() == 7 }

  // No card is dealt twice.
  claim every note: Note {
    result.hand(:player).count(note) + result.hand(:rival).count(note) <= 3
  }

  var deck = Note.all.flat_map(note => List.filled(copies_per_note, note))
  prove every note: Note { deck.count(card => card == note) == copies_per_note }
  var rng = random.new(seed)
  rng.shuffle(edit deck)
  prove every note: Note { deck.count(card => card == note) == copies_per_note }

  Duel(deck[..hand_size], deck[hand_size..2 * hand_size], first)
}

// The same deal, with each singer in the other's seat and holding the other's cards.
pub fn Duel.swapped(self) -> Duel {
  proved require @pedal == Pedal()

  Duel { pedal: @pedal, turn: @turn.other(), hands: [@hand(:rival), @hand(:player)] }
}

pub fn Duel.hand(self, singer: Singer) -> Hand { @hands[Int(singer)] }

pub fn Duel.is_over(self) -> Bool { @pedal.is_full() }

// Once the duel is over, these include the finale.
fn Duel.beats_played(self) -> Size {
  if @is_over() { song_beats } else { @pedal.now() }
}

// What a singer has won on the beats played so far.
pub fn Duel.points(self, singer: Singer) -> Int {
  claim result == points_until(@pedal, singer, if @is_over() { 120 } else { @pedal.now() })

  points_until(@pedal, singer, @beats_played())
}

// What a singer will have at the end of the song, from the notes recorded so far.
pub fn Duel.secured(self, singer: Singer) -> Int {
  claim result == points_until(@pedal, singer, 120)

  points_until(@pedal, singer, song_beats)
}

// What a singer wins before the finale, which includes the bar after the last turn.
pub fn brought_forward(pedal: Pedal, singer: Singer) -> Int {
  claim result == range_list(0, 60).sum(beat => points_on(pedal, singer, beat))

  points_until(pedal, singer, finale_start)
}

pub fn won_in_finale(pedal: Pedal, singer: Singer) -> Int {
  claim result == range_list(60, 120).sum(beat => points_on(pedal, singer, beat))

  points_until(pedal, singer, song_beats) - brought_forward(pedal, singer)
}

// No point of the result is left off the printed score, or counted twice.
pub proof fn the_score_adds_up(duel: Duel, singer: Singer) {
  require duel.is_over()
  claim brought_forward(duel.pedal, singer) + won_in_finale(duel.pedal, singer)
    == duel.points(singer)
}

// However long the pedal ran, it would sound no chord that the finale leaves out.
pub proof fn every_chord_is_in_the_finale(pedal: Pedal, beat: Size) {
  claim if award_on(pedal, beat) is some(award) {
    award_on(pedal, finale_start + beat % cycle_beats) == award
  }
}

// Whether both singers have at least the totals that they had earlier.
pub spec fn Duel.keeps_points(self, earlier: Duel) -> Bool {
  every singer: Singer {
    @points(singer) >= earlier.points(singer) and @secured(singer) >= earlier.secured(singer)
  }
}

pub proof fn points_are_kept(earlier: Duel, later: Duel) {
  require later.pedal.keeps(earlier.pedal), later.pedal.now() >= earlier.pedal.now()
  claim later.keeps_points(earlier)

  prove every singer: Singer { later.points(singer) >= earlier.points(singer) } by {
    totals_never_fall(
      earlier.pedal,
      later.pedal,
      singer,
      earlier.beats_played(),
      later.beats_played(),
    )
  }

  prove every singer: Singer { later.secured(singer) >= earlier.secured(singer) } by {
    totals_never_fall(earlier.pedal, later.pedal, singer, song_beats, song_beats)
  }
}

// The points that are "to come" are never negative, and by the end they've all been paid.
pub proof fn secured_points_are_paid(duel: Duel, singer: Singer) {
  claim 0 <= duel.points(singer) <= duel.secured(singer)
  claim if duel.is_over() { duel.points(singer) == duel.secured(singer) }
}

pub fn Duel.card_refusal(self, note: Note) -> Refusal? {
  if @is_over() { return :song_over }
  if @hand(@turn).count(note) == 0 { return :not_in_hand }
  none
}

fn Duel.refusal(self, move: Move) -> Refusal? {
  if @card_refusal(move.note) is some(reason) { return reason }
  if @pedal.at(move.slot) is not none { return :slot_taken }
  none
}

pub spec fn Duel.is_legal(self, move: Move) -> Bool {
  not @is_over() and @hand(@turn).count(move.note) > 0 and @pedal.at(move.slot) is none
}

pub fn Duel.moves(self) -> List<Move> {
  claim every move: Move { result.has(move) == @is_legal(move) }
  claim result.is_empty() == @is_over()

  held = Note.all.filter(note => @hand(@turn).count(note) > 0)
  free = @pedal.free_slots()
  moves = free.flat_map(slot => held.map(note => Move { note, slot }))
  proof is_full_when_no_slot_is_free(@pedal)
  prove every note: Note { held.has(note) == (@hand(@turn).count(note) > 0) }
  prove every move: Move {
    moves.has(move) == (held.has(move.note) and free.has(move.slot))
  }

  moves
}

// Whether the move's note was recorded for the mover, only its card was spent, and the turn passed.
spec fn Duel.is_one_move_after(self, earlier: Duel, move: Move) -> Bool {
  recording = Recording { note: move.note, singer: earlier.turn, recorded_at: earlier.pedal.now() }
  others_stay = every slot: Slot {
    if slot != move.slot { @pedal.at(slot) == earlier.pedal.at(slot) }
  }

  one_card_leaves = every singer: Singer {
    every note: Note {
      earlier.hand(singer).count(note) - @hand(singer).count(note)
        == if singer == earlier.turn and note == move.note { 1 } else { 0 }
    }
  }

  @pedal.at(move.slot) == recording and others_stay and one_card_leaves and @turn != earlier.turn
}

pub fn Duel.play(edit self, move: Move) {
  claim succeeds == (old self).is_legal(move)
  claim if fails { identical(self, old self) }
  claim if succeeds { @is_one_move_after(old self, move) }

  // A move neither rewrites the past, nor takes away a chord that's still to come.
  claim every beat: Size {
    if beat < (old @pedal).now() or award_on(old @pedal, beat) is not none {
      award_on(@pedal, beat) == award_on(old @pedal, beat)
    }
  }

  // Neither of a singer's totals ever falls.
  claim @keeps_points(old self) by { points_are_kept(old self, self) }

  if @refusal(move) is some(reason) { fail reason }
  @hands[Int(@turn)].counts[Int(move.note)] -= 1
  @pedal.record(move.slot, move.note, @turn)
  @turn = @turn.other()
}

// The duel as it would be after a legal move.
pub fn Duel.after(self, move: Move) -> Duel {
  proved require @is_legal(move)
  claim never panics
  claim result.is_one_move_after(self, move)

  var next = self
  next.play(move) catch _ { panic("only legal moves are tried") }
  next
}

// Whatever a move completes goes to the mover.
pub proof fn a_move_wins_the_opponent_nothing(duel: Duel, move: Move) {
  require duel.is_legal(move)
  claim duel.after(move).secured(duel.turn.other()) == duel.secured(duel.turn.other())

  spec next = duel.after(move)
  spec opponent = duel.turn.other()
  prove every beat in 0..song_beats {
    points_on(next.pedal, opponent, beat) == points_on(duel.pedal, opponent, beat)
  } by {
    only_the_recorder_gains(duel.pedal, next.pedal, move.slot, duel.turn, beat)
  }
}

// Each turn adds just what its own bar won when it was played, and after the last turn's bar, that
// running total is what's brought forward.
pub proof fn every_bar_is_brought_forward(duel: Duel, move: Move, singer: Singer) {
  require duel.is_legal(move)

  spec next = duel.after(move)
  spec bar = range_list(duel.pedal.now(), next.pedal.now())
  claim duel.points(singer) + bar.sum(beat => points_on(next.pedal, singer, beat))
    == if next.is_over() { brought_forward(next.pedal, singer) } else { next.points(singer) }

  // The new note can't change what was announced for an earlier bar.
  prove every beat in 0..duel.pedal.now() {
    points_on(next.pedal, singer, beat) == points_on(duel.pedal, singer, beat)
  }

  prove points_until(next.pedal, singer, duel.pedal.now()) == duel.points(singer)
}
