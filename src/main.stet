// trickle [--rate BYTES] [--size COLUMNSxROWS] [--urgent REGION]... [--whole REGION]...
//   [--log ROWS]... PROGRAM [ARGUMENT]...
import cli
import io
import sockets
import system
import ./link { Link, LinkError }
import ./marks { Mark }
import ./outlet
import ./pacer { Rate }
import ./painter { Painter }
import ./program { Program }
import ./region { Region }
import ./relay
import ./screen { Dimensions }
import ./tty

// Runs a terminal program, and keeps its screen up to date over a very slow link. The link is
// standard output, and keys come from standard input. If the distant screen is wrong or blank,
// press Ctrl-L to repaint it. The program gets that key too.
data Options {
  rate: Rate = 300,      // the most bytes to send in any second
  size: Dimensions?,     // the distant screen's size (by default the terminal's, or 80x24)
  urgent: List<Region>,  // send these first: ROWS or ROWS:COLUMNS, as in 1-2 or 24:60-80
  whole: List<Region>,   // never splice this region's lines from different moments
  log: List<Region>,     // the same for a log's rows, which also stay in order and show their gaps
  program: cli.Setting,
  arguments: cli.Rest,
}

Options is cli.Cli {
  rate as "-r --rate BYTES"
  size as "-s --size COLUMNSxROWS"
  urgent as "-u --urgent REGION"
  whole as "--whole REGION"
  log as "--log ROWS"
  program as "PROGRAM"
  arguments as "ARGUMENT"
}

fn Options.marked(self) -> List<Mark> {
  @whole.map(area => Mark { kind: :whole, area }) + @log.map(area => Mark { kind: :log, area })
}

// The link and the painter get the rate and the regions that the operator gave.
claim before Link.new(rate) {
  any cli.read<Options>(_, _, _, _, _) returned options { rate == options.rate }
}

claim before Painter.new(_, regions, marked) {
  any cli.read<Options>(_, _, _, _, _) returned options {
    regions == options.urgent and marked == options.marked()
  }
}

// There's one link, and but for the help text it's all that writes to standard output.
claim before Link.new(_) { Link.new never called }
claim never uses Stdout except [Link.write_allowance, cli.read, cli.report]
claim never uses files except [Program.start, outlet.has_unread_pipe]

const usual_size = Dimensions { columns: 80, rows: 24 }

// After a signal, this is long enough to stop the program and restore the distant terminal.
const shutdown_grace = 10s

// These are the codes that env and timeout use, since a program is unlikely to exit with them.
const relay_failed: u8 = 125
const cannot_run: u8 = 127

fn run(options: Options, signals: sockets.SignalQueue) -> u8 {
  size = options.size else tty.size() else usual_size
  if options.urgent.first_where(region => not region.is_on_screen(size)) is some(region) {
    return cli.report(cli.invalid("trickle", "--urgent {region} is off the screen"))
  }

  marked = options.marked()
  if marks.refusal(marked, size) is some(reason) {
    return cli.report(cli.invalid("trickle", reason))
  }

  settings = relay.Settings {
    rate: options.rate,
    size,
    is_size_fixed: options.size is not none,
    urgent_regions: options.urgent,
    marked,
  }

  running = Program.start(options.program, options.arguments.texts(), size) catch e {
    return io.report(cannot_run, "trickle: {e}")
  }

  tty.while_raw(() => relay.run(running, settings, signals)) catch e {
    match e {
      LinkError(:broken(cause)) => io.report(relay_failed, "trickle: the link failed: {cause}")
      LinkError(:interrupted) => relay_failed
      system.FsError(cause) =>
        io.report(relay_failed, "trickle: can't set up the terminal: {cause}")
    }
  }
}

fn main() -> u8 {
  options = cli.read<Options>("trickle") catch e { return cli.report(e) }
  (exit_code, received) = sockets.until_signal([:term, :int, :hup, :quit], shutdown_grace, () => {
    sockets.receive_signals([:winch, :chld], signals => run(options, signals))
  })

  if received is some(signal) { Signals.exit_with_signal(signal) }
  exit_code
}
