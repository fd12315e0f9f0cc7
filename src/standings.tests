import ./games { opening, placing, random_duel }

// The first of some random songs that ends with these points.
fn ending_in(player_points: Int, rival_points: Int) -> Duel {
  for seed in 0..100 {
    song = random_duel(seed, 12)
    if song.points(:player) == player_points and song.points(:rival) == rival_points { return song }
  }

  panic("no song ends like that")
}

test "there's a row for each song, and one in progress leaves out the points to come" {
  playing = opening().after(placing(:g, :five, 2))
  expect playing.secured(:player) == 6
  expect standings([ending_in(9, 14), ending_in(20, 0), playing]) == """
    === The match ===
    Song 1: You 9, Echo 14.
    Song 2: You 20, Echo 0.
    Song 3, so far: You 3, Echo 0.
    Total: You 32, Echo 14.
    """
}

test "total points decide the match, however many songs each singer won" {
  (close_win, close_loss) = (ending_in(10, 8), ending_in(12, 15))
  expect outcome([close_loss, ending_in(20, 0), close_loss]) == "You win the match!"
  expect outcome([close_win, ending_in(7, 23), close_win]) == "Echo wins the match."
  expect outcome([close_win, ending_in(9, 14), ending_in(20, 17)]) == "The match is a draw."
}
