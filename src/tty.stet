// The relay's own standard streams, when they're terminals such as a console or a serial line.
import exec
import system
import ./screen { Dimensions, Length }

// Runs `f` with the terminals passing bytes unchanged in both directions.
pub fn while_raw<R, E>(f: fn() -> R fails E) -> R fails E | system.FsError {
  with_raw_input(() => with_raw_output(f))
}

fn with_raw_input<R, E>(f: fn() -> R fails E) -> R fails E | system.FsError {
  if not Terminal.is_terminal(:input) { return f() }
  previous = match Terminal.set_input_mode(:raw) {
    :done(mode) => mode
    :failed(cause) => fail cause
  }

  finally(f, () => { _ = Terminal.set_input_mode(previous) })
}

// A terminal usually adds a carriage return to each line feed, which would go over the budget.
fn with_raw_output<R, E>(f: fn() -> R fails E) -> R fails E | system.FsError {
  if not Terminal.is_terminal(:output) { return f() }
  output = match Exec.standard_stream(:output) {
    :ok(stream) => stream
    :failed(cause) => fail cause
  }

  previous = match Exec.modes(output) {
    :ok(modes) => modes
    :failed(cause) => fail cause
  }

  var raw = copy previous
  raw.set([:opost], false)
  if Exec.set_modes(output, raw) is :failed(cause) { fail cause }
  finally(f, () => { _ = Exec.set_modes(output, previous) })
}

fn finally<R, E>(f: fn() -> R fails E, restore: fn()) -> R fails E {
  result = f() catch e {
    restore()
    fail e
  }

  restore()
  result
}

// Returns the size of the terminal on standard output, if there is one and it knows. Of a terminal
// that's larger than a screen can be, only the top left is used.
pub fn size() -> Dimensions? {
  if not Terminal.is_terminal(:output) { return none }
  :ok(columns, rows) = Terminal.size(:output) else return none
  Dimensions {
    columns: try Length.of(min(columns, screen.max_length)),
    rows: try Length.of(min(rows, screen.max_length)),
  }
}
