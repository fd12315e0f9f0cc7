// The points of a match, from the songs that have begun.
import ./duel { Duel }
import ./grid { page, tally }
import ./pedal { Singer }

pub fn total(songs: [Duel], singer: Singer) -> Int {
  claim never panics

  songs.sum(song => song.points(singer))
}

// Returns none if the totals are equal.
pub fn leader(songs: [Duel]) -> Singer? {
  claim every singer: Singer {
    (result == singer)
      == (songs.sum(song => song.points(singer)) > songs.sum(song => song.points(singer.other())))
  }

  Singer.all.first_where(singer => total(songs, singer) > total(songs, singer.other()))
}

pub fn standings(songs: [Duel]) -> Text {
  var lines: List<Text> = ["=== The match ==="]
  for at, song in songs {
    label = if song.is_over() { "Song {at + 1}" } else { "Song {at + 1}, so far" }
    lines.push("{label}: {tally(singer => song.points(singer))}.")
  }

  lines.push("Total: {tally(singer => total(songs, singer))}.")
  page(lines)
}

pub fn outcome(songs: [Duel]) -> Str {
  match leader(songs) {
    some(:player) => "You win the match!"
    some(:rival) => "Echo wins the match."
    none => "The match is a draw."
  }
}
