test "each deal is the single game for the next seed, and then that with hands and seats swapped" {
  first = each(Singer.all)
  schedule = Schedule.of(-2, 3, first) else panic("the seeds fit")
  expect schedule.song_count() == 6
  for deal, seed in [-2, -1, 0] {
    single = Duel.deal(seed, first)
    expect schedule.opening(2 * deal) == single

    again = schedule.opening(2 * deal + 1)
    expect again.hand(:player) == single.hand(:rival)
    expect again.hand(:rival) == single.hand(:player)
    expect again.turn != first
    expect again.pedal == Pedal()
    expect schedule.seed_of(2 * deal) == seed and schedule.seed_of(2 * deal + 1) == seed
  }
}

test "the last deal may have the largest seed, and no more" {
  deals = each(1..10)
  seed = Int.max_value() - deals + 1
  schedule = Schedule.of(seed, deals, :rival) else panic("the seeds fit")
  expect schedule.seed_of(2 * deals - 1) == Int.max_value()
  if deals > 1 { expect Schedule.of(seed + 1, deals, :rival) is none }
  expect Schedule.of(Int.min_value(), deals, :rival) is not none
}
