import ./games { Unfinished, opening, placing, random_duel }

test "the board shows the loops, how they'll slide, and both hands" {
  duel = opening().after(placing(:g, :five, 2)).after(placing(:a, :five, 4))
  expect board(duel) == """
    === Turn 5 of 12 ===
    step     1   2   3   4   5          Chords, in any order
    3-loop  [C]  .   .                  3 points  C=CEG   F=FAC   G=GBD
    4-loop  (E)  .   .   .              2 points Dm=DFA  Em=EGB  Am=ACE
    5-loop   .   .  [G]  .  (A)         1 point  B°=BDF

    Coming up (a number is a free step):
    beat    21  22  23  24  25  26  27  28  29  30  31  32  33  34  35
    3-loop   3  [C]  2   3  [C]  2   3  [C]  2   3  [C]  2   3  [C]  2
    4-loop  (E)  2   3   4  (E)  2   3   4  (E)  2   3   4  (E)  2   3
    5-loop   1   2  [G]  4  (A)  1   2  [G]  4  (A)  1   2  [G]  4  (A)
    chord    .   .   .   .  Am   .   .   .   .   .   .   .   .   .   .

    You     [C D F G A]       3 points, 3 more to come
    Echo    (D E F B B)       0 points, 4 more to come
    """
}

test "on every turn, the board shows what's recorded and what's coming up" (seed: Int) {
  for turns in 0..12 {
    duel = random_duel(seed, turns)
    lines = board(duel).lines().map(line => line.words().map(word => "{word}"))
    beats = List.filled_by(15, ahead => 5 * turns + ahead)
    expect lines[0].join(" ") == "=== Turn {turns + 1} of 12 ==="
    expect lines[7][1..] == beats.map(beat => "{beat + 1}")
    for at, track in Track.all {
      cards = List.filled_by(track.length, step => duel.pedal.at(Slot { track, step }).map(card))
      expect lines[2 + at][1..=track.length].join(" ")
        == cards.map(shown => shown else ".").join(" ")
      steps = beats.map(beat => beat % track.length)
      expect lines[8 + at][1..] == steps.map(step => cards[step] else "{step + 1}")
    }

    expect lines[11][1..]
      == beats.map(beat => "{award_on(duel.pedal, beat)?.chord.symbol else "."}")
  }
}

test "the board fits 80 columns" (seed: Int) {
  for turns in 0..12 {
    expect board(random_duel(seed, turns)).lines().all(line => line.char_count() <= 80)
  }
}

test "a forecast has a card's worth on each free step" {
  expect forecast(opening(), :g) == """
    By the end of the song, your G would win:
    step     1   2   3   4   5
    3-loop  [C]  0   0
    4-loop  (E)  0   0   0
    5-loop   3   6   6   6   6
    """
}

test "a forecast shows what the move then wins, however large" (seed: Int, turns: Unfinished) {
  duel = random_duel(seed, turns)
  for move in duel.moves() {
    line = forecast(duel, move.note).lines()[2 + Int(move.slot.track)]
    won = duel.after(move).secured(duel.turn) - duel.secured(duel.turn)
    expect line.words().get(1 + move.slot.step) == "{won}"
  }
}

test "the board shows every card in a hand, and both of its totals" (seed: Int, turns: Unfinished) {
  duel = random_duel(seed, turns)
  for at, line in board(duel).lines().last_items(2) {
    singer = Singer.all[at]
    expect line.starts_with(name_of(singer))
    cards = line[7..25]
    for note in Note.all {
      expect cards.count(note.letter) == duel.hand(singer).count(note)
    }

    expect line.words().filter_map(word => word.to_int())
      == [duel.points(singer), duel.secured(singer) - duel.points(singer)]
  }
}
