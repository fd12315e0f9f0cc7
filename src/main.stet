import cli
import io
import ./conversation { converse }
import ./duel { Duel }
import ./matchplay { Match }
import ./pedal { Singer }
import ./rival { Level }
import ./schedule { Deals, Schedule }
import ./session { Session }

// A fresh seed is kept short, so that it's easy to type again.
const fresh_seeds = 1_000_000

// A musical placement game against the computer.
data Options {
  level: Level = :normal,  // how far the computer looks ahead
  seed: Int?,              // repeat the deal that has this number
  lead: Bool,              // go first, which gives the computer the last note
  deals: Deals?,           // sing 1 to 9 deals twice each, swapping hands and seats
}

Options is cli.Cli { level as "--level", deals as "--match N" }

fn main() -> u8 {
  claim never panics except ["deep recursion"]

  options = cli.read<Options>("loop-duel") catch e { return cli.report(e) }
  seed = options.seed else Random.below(fresh_seeds)
  first: Singer = if options.lead { :player } else { :rival }
  if options.deals is some(deals) {
    schedule = Schedule.of(seed, deals, first)
      else return cli.report(cli.invalid("loop-duel", "--match: the last deal's seed is too large"))
    play_match(schedule, options.level) catch e { return io.report(1, "loop-duel: {e}") }
  } else {
    play_song(seed, first, options.level) catch e { return io.report(1, "loop-duel: {e}") }
  }

  0
}

fn play_song(seed: Int, first: Singer, level: Level) {
  var session = Session(Duel.deal(seed, first), level, seed)
  Console.print("DUEL ON A LOOP PEDAL (seed {seed}, {level.name})\n")
  Console.print(session.start())
  converse(edit session)
}

fn play_match(schedule: Schedule, level: Level) {
  var game = Match(schedule, level)
  length = "match of {schedule.song_count()} songs"
  Console.print("DUEL ON A LOOP PEDAL (seed {schedule.seed_of(0)}, {level.name}, {length})\n")
  Console.print(game.start())
  converse(edit game)
}
