// Reads the player's commands from standard input, a line at a time, and prints the replies.
import cli
import io
import ./session { Session }

// Reopen a fairground whose vines both block the rides and hold them up.
data Options {
  seed: u64?,  // play park number N, and not one picked at random
}

Options is cli.Cli { seed as "--seed N" }

// Random parks have short numbers, so that they're easy to pass on.
const random_parks = 1_000_000

fn print(lines: [Text]) {
  for line in lines { Console.print(line) }
  Console.print("")
}

fn play(seed: u64) {
  var session = Session(seed), input = io.stdin()
  print(session.opening())
  while not session.is_over() {
    line = (input.read_line() else return).utf8_lossy()
    if not line.is_blank() { print(session.respond(line)) }
  }
}

fn main() -> u8 {
  options = cli.read<Options>("fairground") catch e { return cli.report(e) }
  play(options.seed else u64(Random.below(random_parks))) catch e {
    return io.report(1, "fairground: {e}")
  }

  0
}
