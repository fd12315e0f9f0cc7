// Reads a line that the player typed.
import ./duel { Move }
import ./music { Note }
import ./pedal { Slot, Track }
import ./rival { Level }

pub type Command =
  | blank
  | record(Move)
  | forecast(Note)
  | hint
  | show_level
  | set_level(Level)
  | board
  | score
  | help
  | quit

pub table Mistake | message: Str {
  unknown         | "Type a note, a loop and a step, as in E 4 2, or type help."
  try_what        | "Type try and one note, as in try E."
  level_what      | "Type level and easy, normal or hard, as in level hard."
  no_such_note    | "The notes are C, D, E, F, G, A and B."
  no_such_loop    | "The loops are 3, 4 and 5."
  no_such_step    | "A loop's steps go from 1 up to its length."
}

pub fn parse(line: Str) -> Command {
  claim line.trim().is_empty() == (succeeds and result == :blank)

  lowered = line.lower_ascii()
  words = lowered.words().list()
  match words {
    [] => :blank
    ["board"] => :board
    ["try", letter] => :forecast(parse_note(letter))
    ["try", ..] => fail Mistake.try_what
    ["hint"] => :hint
    ["level"] => :show_level
    ["level", name] => :set_level(Level.from_name(name) else fail Mistake.level_what)
    ["level", ..] => fail Mistake.level_what
    ["score"] => :score
    ["help"] | ["?"] => :help
    ["quit"] | ["q"] => :quit
    else => :record(parse_move(words))
  }
}

fn parse_move(words: [Str]) -> Move {
  [letter, length, position] = words else fail Mistake.unknown
  note = parse_note(letter)
  track = Track.all.first_where(candidate => length.to_int() == candidate.length)
    else fail Mistake.no_such_loop
  step = position.to_int() else fail Mistake.no_such_step
  if step < 1 or step > track.length { fail Mistake.no_such_step }
  Move { note, slot: Slot { track, step: step - 1 } }
}

fn parse_note(letter: Str) -> Note { Note.from_name(letter) else fail Mistake.no_such_note }
