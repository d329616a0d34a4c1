import cli
import io
import printf
import ./game { Game }

// Run a corner grocery for a year, and find out what the neighborhood really wants.
data Options {
  seed: Int?,  // play this neighborhood, and not a random one
}

Options is cli.Cli {}

// A reply may quote what the player typed, so it's made safe for a terminal.
fn say(text: Str) {
  for line in text.lines() { Console.print(printf.replace_control_chars(line)) }
}

fn play(seed: Int) {
  var game = Game.new(seed), input = io.stdin()
  say(game.welcome())
  while not game.is_over() {
    say("\n{game.prompt()}")
    line = input.read_line() else return
    say(game.respond(line.utf8_lossy()))
  }
}

fn main() -> u8 {
  options = cli.read<Options>("grocery") catch e { return cli.report(e) }
  play(options.seed else Random.below(100_000)) catch e { return io.report(1, "grocery: {e}") }
  0
}
