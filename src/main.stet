import cli
import io
import ./keeper { rivals }
import ./season { Season }
import ./weather { NightNumber }

// Rival ice keepers freeze desert pools, and steal each other's methods.
data Options {
  nights: NightNumber = 4,  // how many nights to play
  seed: Int = 1,            // chooses the weather
}

Options is cli.Cli { nights as "-n --nights N", seed as "--seed N" }

const program = "ice-before-sunrise"

fn run(options: Options) {
  var season = Season.new(options.seed, rivals)
  for _ in 0..options.nights { io.write_stdout("{season.play_night().text()}\n") }
}

fn main() -> u8 {
  options = cli.read<Options>(program) catch e { return cli.report(e) }
  run(options) catch e { return io.report(1, "{program}: {e}") }

  0
}
