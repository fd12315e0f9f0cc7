import cli
import io
import ./duel { Duel }
import ./rival { Level }
import ./session { Session }

// A fresh seed is kept short, so that it's easy to type again.
const fresh_seeds = 1_000_000

// A musical placement game against the computer.
data Options {
  level: Level = :normal,  // how far the computer looks ahead
  seed: Int?,              // repeat the deal that has this number
  lead: Bool,              // go first, which gives the computer the last note
}

Options is cli.Cli { level as "--level" }

fn main() -> u8 {
  claim never panics except ["deep recursion"]

  options = cli.read<Options>("loop-duel") catch e { return cli.report(e) }
  seed = options.seed else Random.below(fresh_seeds)
  var session =
    Session(Duel.deal(seed, if options.lead { :player } else { :rival }), options.level, seed)
  Console.print("DUEL ON A LOOP PEDAL (seed {seed}, {options.level.name})\n")
  Console.print(session.start())

  var input = io.stdin()
  while not session.is_finished() {
    Console.print("\nYour move (note, loop, step)?")
    typed = input.read_line() catch e { return io.report(1, "loop-duel: {e}") }
    Console.print(
      if typed is some(line) { session.respond(line.utf8_lossy()) } else { session.quit() }
    )
  }

  0
}
