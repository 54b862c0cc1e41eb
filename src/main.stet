// The Waiter's Mixed Words, a word puzzle that reads and prints whole lines.
import cli
import io
import ./dealer
import ./narration
import ./puzzle { Night }
import ./session { Session }

// Restore a table's orders after the waiter has traded their opening sounds.
data Options {
  night: Night = :busy,  // how far the waiter's swaps run
  seed: Int?,            // play the puzzle that has this number
  noisy: Bool,           // drown out endings in rounds 2 and 3
}

Options is cli.Cli { night as "--night", seed as "--seed N" }

// A fresh seed is short, so that it's easy to pass on to a friend.
const fresh_seeds = 1_000_000

fn main() -> u8 {
  options = cli.read<Options>("waiter") catch e { return cli.report(e) }
  seed = options.seed else Random.below(fresh_seeds)
  var session = Session(dealer.deal(options.night, seed), options.noisy), input = io.stdin()
  Console.print("{narration.welcome(options.night, seed, options.noisy)}\n\n{session.question()}\n")
  while not session.is_over {
    line = input.read_line() catch e { return io.report(1, "waiter: {e}") }

    // The end of the input is a way to quit.
    typed: Text = if line is some(bytes) { bytes.utf8_lossy() } else { "quit" }
    Console.print("{session.reply(typed)}\n")
  }

  0
}
