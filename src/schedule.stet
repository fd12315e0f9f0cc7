// The songs of a match: each deal is sung twice, and the second time with hands and seats swapped.
// Songs count from 0 in the code, and from 1 wherever the player sees them.
import ./duel { Duel }
import ./pedal { Pedal, Singer }

pub type Deals = Int where 1 <= it <= 9, "has to be from 1 to 9"

// `seed` is the first deal's, and `first` leads each deal's first song.
pub type Schedule { seed: Int, deals: Deals, first: Singer }
  claim @seed + @deals - 1 <= Int.max_value()

// Returns none if the last deal's seed would be too large.
pub fn Schedule.of(seed: Int, deals: Deals, first: Singer) -> Schedule? {
  claim (result is none) == (seed + deals - 1 > Int.max_value())
  claim if result is some(made) {
    made.song_count() == 2 * deals and every deal in 0..deals {
      made.seed_of(2 * deal) == seed + deal
        and made.opening(2 * deal) == Duel.deal(seed + deal, first)
    }
  }

  if seed > Int.max_value() - (deals - 1) { return none }
  Schedule { seed, deals, first }
}

pub fn Schedule.song_count(self) -> Size { 2 * @deals }

pub fn Schedule.seed_of(self, song: Size) -> Int {
  proved require song < @song_count()

  @seed + deal_of(song)
}

// Returns none if the match ends before that deal.
pub fn Schedule.first_song_of(self, deal: Size) -> Size? {
  if deal < @deals { 2 * deal } else { none }
}

pub fn deal_of(song: Size) -> Size { song / 2 }

pub fn is_swapped(song: Size) -> Bool { song % 2 == 1 }

// A song before its first note.
pub fn Schedule.opening(self, song: Size) -> Duel {
  proved require song < @song_count()
  claim result.pedal == Pedal()

  dealt = Duel.deal(@seed_of(song), @first)
  if is_swapped(song) { dealt.swapped() } else { dealt }
}

// Each singer gets each of a deal's hands once, in the same seat, and with the same seed for ties.
pub proof fn each_deal_is_fair(schedule: Schedule, deal: Size, singer: Singer) {
  require 2 * deal < schedule.song_count()

  spec first = schedule.opening(2 * deal)
  spec second = schedule.opening(2 * deal + 1)
  claim second.hand(singer) == first.hand(singer.other())
  claim (second.turn == singer) == (first.turn == singer.other())
  claim schedule.seed_of(2 * deal + 1) == schedule.seed_of(2 * deal)
}
