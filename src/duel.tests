import ./games { Turns, opening, placing, random_duel }

test "a deal is seven cards each, from three of every note" (seed: Int) {
  duel = Duel.deal(seed, :player)
  for singer in Singer.all {
    expect Note.all.sum(note => duel.hand(singer).count(note)) == 7
  }

  for note in Note.all {
    expect Singer.all.sum(singer => duel.hand(singer).count(note)) <= 3
  }
}

test "the seed shuffles the whole deck, so either singer may get all three of any note" {
  deals = List.filled_by(200, seed => Duel.deal(seed, :player))
  singer = each(Singer.all)
  note = each(Note.all)
  expect Set.of(deals.map(duel => duel.hand(singer).count(note))) == Set.of([0, 1, 2, 3])
}

test "a refused move says why, and changes nothing" {
  var duel = opening()
  expect duel.play(placing(:b, :five, 0)) fails :not_in_hand
  expect duel.play(placing(:g, :four, 0)) fails :slot_taken
  expect duel.play(placing(:g, :three, 0)) fails :slot_taken
  expect duel == opening()

  duel = random_duel(1, 12)
  expect duel.play(placing(:g, :five, 0)) fails :song_over
}

test "the moves on offer are exactly the legal ones" (seed: Int, turns: Turns) {
  duel = random_duel(seed, turns)
  everything = Pedal().free_slots().flat_map(slot => Note.all.map(note => Move { note, slot }))
  expect everything.size == 12 * 7
  expect duel.moves() == everything.filter(move => duel.refusal(move) is none)
  expect duel.moves().is_empty() == (turns == 12)
}

// A model of the spec, with loops of tape that really turn. It shares no code with the game.
data Mark { letter: Text, turn: Int }
data TapeDeck { tapes: List<List<Mark?>>, beats_run: Int = 0, points: [Int; 2] = [0, 0] }

table price(letters: Str) -> Int {
  "CEG" or "ACF" or "BDG" => 3
  "ADF" or "BEG" or "ACE" => 2
  "BDF"                   => 1
  else                    => 0
}

fn TapeDeck.run(edit self, beats: Int) {
  for _ in 0..beats {
    heard = @tapes.filter_map(tape => tape[0])
    if heard.max_by(mark => mark.turn) is some(newest) {
      @points[newest.turn % 2] += price(heard.map(mark => mark.letter).sorted().join(""))
    }

    for edit tape in @tapes {
      passed = tape.remove(0)
      tape.push(passed)
    }

    @beats_run += 1
  }
}

test "whole games score as the tape model does" (seed: Int) {
  var duel = Duel.deal(seed, :player), rng = random.new(seed)
  var deck = TapeDeck { tapes: [3, 4, 5].map(length => List<Mark?>.filled(length, none)) }
  for turn in 0..12 {
    move = rng.choice(duel.moves()) else panic("there's no move")
    duel.play(move)

    length = move.slot.track.length
    distance = (move.slot.step - deck.beats_run).floor_mod(length)
    deck.tapes[length - 3][distance] = Mark { letter: move.note.letter, turn }
    deck.run(if turn == 11 { 5 + 60 } else { 5 })
    expect [duel.points(:player), duel.points(:rival)] == deck.points

    var left_running = copy deck
    left_running.run(120 - deck.beats_run)
    expect [duel.secured(:player), duel.secured(:rival)] == left_running.points
  }
}
