// The deal and the seat give neither singer an edge, so following every hint draws a match. The
// proof has five steps, each in its own file.
// 1. mirror.stet: if the singers change places, the moves stay the same and the points are swapped.
// 2. even_handed.stet: so the search picks the same move in a song and in its mirror.
// 3. This file: a deal's songs are mirrors, so at one level, what hints win in one they lose in the
//    other.
// 4. matchplay.stet, by the rules in match_claims.stet: a real match plays only the typed moves and
//    Echo's answers, and keeps one level for a deal. This step doesn't need the first three.
// 5. hinted_match.stet: by steps 3 and 4, the hints lead to a draw at the start, and still do after
//    any line but a move that isn't a hint.
import ./duel { Duel }
import ./mirror { mirrors, play_is_mirrored, points_are_mirrored }
import ./rival { Depth, best_move, best_move_is_mirrored }
import ./schedule { Schedule, is_swapped }

// How a song ends if the player follows every hint from here on.
spec fn hinted_ending(duel: Duel, depth: Depth, seed: Int) -> Duel {
  opaque

  decreases duel.turns_left()

  move = best_move(duel, depth, seed) else return duel
  hinted_ending(duel.after(move), depth, seed)
}

// The hints never run out, or go on forever, so they take any song to its end.
pub proof fn hints_finish_a_song(duel: Duel, depth: Depth, seed: Int) {
  decreases duel.turns_left()
  claim hinted_ending(duel, depth, seed).is_over()

  if best_move(duel, depth, seed) is some(move) {
    hints_finish_a_song(duel.after(move), depth, seed)
  }
}

// How far the player ends ahead of Echo, by following every hint from here on.
pub spec fn song_lead_by_hints(duel: Duel, depth: Depth, seed: Int) -> Int {
  opaque

  ending = hinted_ending(duel, depth, seed)
  ending.points(:player) - ending.points(:rival)
}

pub proof fn a_hint_keeps_the_song_lead(duel: Duel, depth: Depth, seed: Int) {
  claim song_lead_by_hints(duel, depth, seed)
    == if best_move(duel, depth, seed) is some(move) {
      song_lead_by_hints(duel.after(move), depth, seed)
    } else {
      duel.points(:player) - duel.points(:rival)
    }
}

// At any one depth, what the hints win in a song they lose in its mirror.
proof fn song_leads_cancel(a: Duel, b: Duel, depth: Depth, seed: Int) {
  require mirrors(a, b)
  decreases a.turns_left()
  claim song_lead_by_hints(a, depth, seed) + song_lead_by_hints(b, depth, seed) == 0

  best_move_is_mirrored(a, b, depth, seed)
  if best_move(a, depth, seed) is some(move) {
    play_is_mirrored(a, b, move)
    song_leads_cancel(a.after(move), b.after(move), depth, seed)
  } else {
    points_are_mirrored(a, b, :player)
    points_are_mirrored(a, b, :rival)
  }
}

// `song` is the deal's first.
pub proof fn hints_draw_a_deal(schedule: Schedule, song: Size, depth: Depth) {
  require song < schedule.song_count(), not is_swapped(song)

  spec first = schedule.opening(song)
  spec second = schedule.opening(song + 1)
  spec seed = schedule.seed_of(song)
  claim song_lead_by_hints(first, depth, seed) + song_lead_by_hints(second, depth, seed) == 0

  song_leads_cancel(first, second, depth, seed)
}
