// The prompt loop, which plays a single game or a match.
import io
import ./matchplay { Match }
import ./session { Session }

const move_prompt = "Your move (note, loop, step)?"
const pause_prompt = "Next song (Enter, or quit)?"

pub trait Conversation {
  spec awaits_player(self) -> Bool

  // Returns none once the game is finished.
  prompt(self) -> Text?

  respond(edit self, line: Str) -> Text
    proved require @awaits_player() and @prompt() is not none
    claim @awaits_player()

  quit(edit self) -> Text
}

pub Session is Conversation {
  spec fn awaits_player(self) -> Bool { Session.awaits_player(self) }

  fn prompt(self) -> Text? {
    if @is_finished() { none } else { move_prompt }
  }

  fn respond(edit self, line: Str) -> Text { Session.respond(edit self, line) }
  fn quit(edit self) -> Text { Session.quit(edit self) }
}

pub Match is Conversation {
  spec fn awaits_player(self) -> Bool { Match.awaits_player(self) }

  fn prompt(self) -> Text? {
    if @is_finished() { return none }
    if @is_between_songs() { pause_prompt } else { move_prompt }
  }

  fn respond(edit self, line: Str) -> Text { Match.respond(edit self, line) }
  fn quit(edit self) -> Text { Match.quit(edit self) }
}

pub fn converse(edit game: any Conversation) {
  proved require game.awaits_player()

  var input = io.stdin()
  while game.prompt() is some(prompt) {
    Console.print("\n{prompt}")
    typed = input.read_line()
    Console.print(if typed is some(line) { game.respond(line.utf8_lossy()) } else { game.quit() })
  }
}
