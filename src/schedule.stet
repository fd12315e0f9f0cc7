// The songs of a match: each deal is sung twice, and the second time with hands and seats swapped.
// Songs count from 0 in the code, and from 1 wherever the player sees them.
import ./duel { Duel }
import ./pedal { Singer }

pub type Deals = Int where 1 <= it <= 9, "has to be from 1 to 9"

// `seed` is the first deal's, and `first` leads each deal's first song.
pub type Schedule { seed: Int, deals: Deals, first: Singer }
  claim @seed + @deals - 1 <= Int.max_value()

// Returns none if the last deal's seed would be too large.
pub fn Schedule.of(seed: Int, deals: Deals, first: Singer) -> Schedule? {
  if seed > Int.max_value() - (deals - 1) { return none }
  Schedule { seed, deals, first }
}

pub fn Schedule.song_count(self) -> Size { 2 * @deals }

pub fn Schedule.seed_of(self, song: Size) -> Int {
  proved require song < @song_count()

  @seed + song / 2
}

pub fn is_swapped(song: Size) -> Bool { song % 2 == 1 }

// A song before its first note.
pub fn Schedule.opening(self, song: Size) -> Duel {
  proved require song < @song_count()

  dealt = Duel.deal(@seed_of(song), @first)
  if is_swapped(song) { dealt.swapped() } else { dealt }
}
