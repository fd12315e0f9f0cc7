// Two duels are mirrors if they differ only in that the singers have changed places. This never
// runs: it shows that the rules treat both singers alike, which is step 1 of the proof that
// fairness.stet outlines.
import ./duel { Duel, Move }
import ./music { Note }
import ./pedal { Recording, Singer, Slot, Track, all_slots }
import ./scoring { award_on, points_on }

pub spec fn mirrors(a: Duel, b: Duel) -> Bool {
  same_notes = every slot: Slot { b.pedal.at(slot) == handed_over(a.pedal.at(slot)) }
  same_cards = every singer: Singer {
    every note: Note {
      b.hand(singer).count(note) == a.hand(singer.other()).count(note)
    }
  }

  b.turn == a.turn.other() and b.pedal.now() == a.pedal.now() and same_notes and same_cards
}

spec fn handed_over(held: Recording?) -> Recording? {
  if held is some(x) { Recording { ..x, singer: x.singer.other() } } else { none }
}

pub proof fn moves_are_mirrored(a: Duel, b: Duel) {
  require mirrors(a, b)
  claim a.moves() == b.moves()

  prove every slot: Slot { (a.pedal.at(slot) is none) == (b.pedal.at(slot) is none) }

  filter_same(all_slots, slot => a.pedal.at(slot) is none, slot => b.pedal.at(slot) is none)
  prove a.pedal.free_slots() == all_slots.filter(slot => a.pedal.at(slot) is none)
  prove b.pedal.free_slots() == all_slots.filter(slot => b.pedal.at(slot) is none)
  prove a.pedal.free_slots() == b.pedal.free_slots()
  prove every note: Note { a.hand(a.turn).count(note) == b.hand(b.turn).count(note) }
  prove a.hand(a.turn) == b.hand(b.turn)
}

pub proof fn play_is_mirrored(a: Duel, b: Duel, move: Move) {
  require mirrors(a, b)
  claim a.is_legal(move) == b.is_legal(move)
  claim if a.is_legal(move) { mirrors(a.after(move), b.after(move)) }
}

pub proof fn points_are_mirrored(a: Duel, b: Duel, singer: Singer) {
  require mirrors(a, b)
  claim a.points(singer) == b.points(singer.other())
  claim a.secured(singer) == b.secured(singer.other())

  prove every beat in 0..120 {
    points_on(a.pedal, singer, beat) == points_on(b.pedal, singer.other(), beat)
  } by {
    beat_is_mirrored(a, b, singer, beat)
  }
}

proof fn beat_is_mirrored(a: Duel, b: Duel, singer: Singer, beat: Size) {
  require mirrors(a, b)
  claim points_on(a.pedal, singer, beat) == points_on(b.pedal, singer.other(), beat)

  prove every track: Track {
    b.pedal.sounding(track, beat) == handed_over(a.pedal.sounding(track, beat))
  } by {
    prove b.pedal.at(track.slot_on(beat)) == handed_over(a.pedal.at(track.slot_on(beat)))
  }

  prove award_on(b.pedal, beat)?.chord == award_on(a.pedal, beat)?.chord
}
