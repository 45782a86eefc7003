// trickle [--rate BYTES] [--urgent REGION]... PROGRAM [ARGUMENT]...
import cli
import io
import sockets
import ./pacer { Rate }
import ./program { Program }
import ./region { Region }
import ./relay
import ./screen { Dimensions }

// Runs a terminal program, and keeps its screen up to date over a very slow link. The link is
// standard output, and keys come from standard input.
data Options {
  rate: Rate = 300,      // the most bytes to send in any second
  urgent: List<Region>,  // send these first: ROWS or ROWS:COLUMNS, as in 1-2 or 24:60-80
  program: cli.Setting,
  arguments: cli.Rest,
}

Options is cli.Cli {
  rate as "-r --rate BYTES"
  urgent as "-u --urgent REGION"
  program as "PROGRAM"
  arguments as "ARGUMENT"
}

const usual_size = Dimensions { columns: 80, rows: 24 }

// After a signal, this is long enough to stop the program and restore the distant terminal.
const shutdown_grace = 10s

// These are the codes that env and timeout use, since a program is unlikely to exit with them.
const relay_failed: u8 = 125
const cannot_run: u8 = 127

fn run(options: Options) -> u8 {
  size = usual_size
  if options.urgent.first_where(region => not region.is_on_screen(size)) is some(region) {
    return cli.report(cli.invalid("trickle", "--urgent {region} is off the screen"))
  }

  running = Program.start(options.program, options.arguments.texts(), size) catch e {
    return io.report(cannot_run, "trickle: {e}")
  }

  settings = relay.Settings { rate: options.rate, size, urgent_regions: options.urgent }
  relay.run(running, settings) catch e {
    match e {
      :broken(cause) => io.report(relay_failed, "trickle: the link failed: {cause}")
      :interrupted => relay_failed
    }
  }
}

fn main() -> u8 {
  options = cli.read<Options>("trickle") catch e { return cli.report(e) }
  (exit_code, received) =
    sockets.until_signal([:term, :int, :hup, :quit], shutdown_grace, () => run(options))
  if received is some(signal) { Signals.exit_with_signal(signal) }
  exit_code
}
