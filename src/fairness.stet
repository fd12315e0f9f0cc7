// The deal and the seat give neither singer an edge in a match.
import ./duel { Duel }
import ./mirror { mirrors, play_is_mirrored, points_are_mirrored }
import ./rival { Depth, Level, best_move, best_move_is_mirrored }
import ./schedule { Schedule, is_swapped }
import ./standings { leader }

// How a song ends if the player follows every hint from here on.
spec fn hinted_ending(duel: Duel, depth: Depth, seed: Int) -> Duel {
  opaque

  decreases 60 - duel.pedal.now()

  move = best_move(duel, depth, seed) else return duel
  hinted_ending(duel.after(move), depth, seed)
}

// How far the player ends ahead of Echo, by following every hint from here on.
pub spec fn hinted_lead(duel: Duel, depth: Depth, seed: Int) -> Int {
  opaque

  ending = hinted_ending(duel, depth, seed)
  ending.points(:player) - ending.points(:rival)
}

pub proof fn a_hint_keeps_the_lead(duel: Duel, depth: Depth, seed: Int) {
  claim hinted_lead(duel, depth, seed)
    == if best_move(duel, depth, seed) is some(move) {
      hinted_lead(duel.after(move), depth, seed)
    } else {
      duel.points(:player) - duel.points(:rival)
    }
}

// At any one level, what the hints win in a song they lose in its mirror.
proof fn hinted_leads_cancel(a: Duel, b: Duel, depth: Depth, seed: Int) {
  require mirrors(a, b)
  decreases 60 - a.pedal.now()
  claim hinted_lead(a, depth, seed) + hinted_lead(b, depth, seed) == 0

  best_move_is_mirrored(a, b, depth, seed)
  if best_move(a, depth, seed) is some(move) {
    play_is_mirrored(a, b, move)
    hinted_leads_cancel(a.after(move), b.after(move), depth, seed)
  } else {
    points_are_mirrored(a, b, :player)
    points_are_mirrored(a, b, :rival)
  }
}

// `song` is the deal's first.
pub proof fn hints_draw_a_deal(schedule: Schedule, song: Size, level: Level) {
  require song < schedule.song_count(), not is_swapped(song)

  spec first = schedule.opening(song)
  spec second = schedule.opening(song + 1)
  spec seed = schedule.seed_of(song)
  claim hinted_lead(first, level.depth, seed) + hinted_lead(second, level.depth, seed) == 0

  hinted_leads_cancel(first, second, level.depth, seed)
}

// Sings a whole match in which the search chooses every move, as it does when each hint is
// followed.
// The program never calls this: it's here for its claim.
pub fn following_every_hint_draws(schedule: Schedule, depth: Depth) -> Bool {
  claim result
  claim terminates

  var songs = List<Duel>()
  for deal in 0..schedule.song_count() / 2 {
    invariant songs.size == 2 * deal and songs.all(song => song.is_over())
    invariant songs.sum(song => song.points(:player)) == songs.sum(song => song.points(:rival))

    // The deal's two songs are sung side by side, and stay mirrors of each other.
    var first = schedule.opening(2 * deal), second = schedule.opening(2 * deal + 1)
    while not first.is_over() {
      invariant mirrors(first, second)
      decreases 60 - first.pedal.now()

      proof best_move_is_mirrored(first, second, depth, schedule.seed_of(2 * deal))
      move = best_move(first, depth, schedule.seed_of(2 * deal)) else return false
      again = best_move(second, depth, schedule.seed_of(2 * deal + 1)) else return false
      proof play_is_mirrored(first, second, move)
      first = first.after(move)
      second = second.after(again)
    }

    proof points_are_mirrored(first, second, :player)
    proof points_are_mirrored(first, second, :rival)
    songs.push(first)
    songs.push(second)
  }

  songs.size == schedule.song_count()
    and songs.all(song => song.is_over())
    and leader(songs) is none
}
