// Whether the player has followed every hint. Working out a hint takes a search, so a move is only
// compared with its hint once the answer is needed.
import ./duel { Move }
import ./session { Session }

// `song` is as it was just before the move.
data Played { song: Session, move: Move }

pub type Following { unchecked: List<Played> = [], has_strayed: Bool = false }

// Whether every move so far was the hint.
pub spec fn Following.is_every_hint(self) -> Bool {
  not @has_strayed and every played in @unchecked { played.song.best_move() == played.move }
}

pub fn Following.new() -> Following { Following {} }

pub fn Following.add(edit self, song: Session, move: Move) {
  claim @is_every_hint() == ((old self).is_every_hint() and song.best_move() == move)

  @unchecked.push(Played { song, move })
}

pub fn Following.check(edit self) -> Bool {
  claim result == (old self).is_every_hint() and result == @is_every_hint()

  @has_strayed = @has_strayed or @unchecked.any(played => played.song.best_move() != played.move)
  @unchecked.clear()
  not @has_strayed
}
