import ./games { opening, placing }

test "a turn's report has the chords of its own bar" {
  expect turn_report(opening(), placing(:g, :five, 2)) == """
    You recorded [G] on step 3 of the 5-loop.
      Beat 13   [C](E)[G]  C major       You +3
    """
  expect turn_report(opening(), placing(:g, :five, 3)) == """
    You recorded [G] on step 4 of the 5-loop.
      Beats 11 to 15 pass with no chord.
    """
}

test "the finale has each chord once" {
  duel = opening().after(placing(:g, :five, 2)).after(placing(:a, :five, 0))
  expect finale(duel.pedal) == """
    === Finale: the loops are full, and the choir sings one whole cycle ===
      Beat 61   [C](E)(A)  A minor       Echo +2
      Beat 73   [C](E)[G]  C major       You +3
    """
}

expect verdict(9, 8) == "You 9, Echo 8. You win!"
expect verdict(8, 9) == "You 8, Echo 9. Echo wins."
expect verdict(0, 0) == "You 0, Echo 0. It's a draw."
