// The Million Dollar Pencil. This file only moves lines between the terminal and the session.
import cli
import io
import ./game { Game }
import ./guide
import ./market { Market }
import ./session

// Run a stationery stall among pricing robots. Type help in the game for its commands.
data Options {
  seed: Int?,  // play season N again, in place of a random one
}

Options is cli.Cli { seed as "--seed N" }

fn play(seed: Int) {
  // Nothing can be played once a formula has been looked up.
  claim before session.respond(_, _) {
    not Market.revealed_robots called and not Market.cause called
  }

  var game = Game(seed), input = io.stdin()
  io.write_stdout(guide.welcome(game))
  loop {
    reply = match input.read_line() {
      some(line) => session.respond(edit game, line.utf8_lossy())
      none => session.close(game)
    }

    io.write_stdout(reply.text)
    if reply.is_last { return }
  }
}

fn main() -> u8 {
  options = cli.read<Options>("pencil") catch e { return cli.report(e) }
  play(options.seed else Random.below(1_000_000)) catch e { return io.report(1, "pencil: {e}") }
  0
}
