// The program that's being relayed, on its pseudo-terminal.
import cli
import error
import exec
import net
import queue
import tasks
import ./hangup
import ./mirror { Mirror }
import ./screen { Dimensions }
import ./typing { Keyboard }

// This is more than a pseudo-terminal holds. After the program has exited, anything beyond it
// comes from a process that was left running.
const most_left_over = 256 << 10

// A program that asks its terminal questions and doesn't read the answers loses those past this
// many batches. Waiting for it instead would stop its output, and so the program itself.
const most_unread_answers = 4096

// While nobody has the terminal open, reads of it fail at once, so it's tried again this often.
const reopen_interval = 20ms

pub type Program { child: exec.Child, terminal: net.ConnId }

pub fn Program.start(name: cli.Setting, arguments: [Text], size: Dimensions) -> Program {
  options = exec.Start {
    input: :terminal,
    output: :terminal,
    error: :terminal,
    rows: size.rows,
    columns: size.columns,
    // LINES and COLUMNS would override the terminal's size.
    settings: [
      exec.EnvVar { name: "TERM", value: "xterm-256color" },
      exec.unset("LINES"),
      exec.unset("COLUMNS"),
    ],
  }

  hangup.adopt_orphans()
  child = match exec.start(exec.any_program(name.setting(), arguments), options) {
    :started(started) => started
    :not_runnable => fail error.other("{name.text()} can't be found, or can't be run")
    :failed(cause) => fail error.other("{name.text()} didn't start: {cause}")
  }

  terminal = Exec.stream(child, :input) else panic("the input is a terminal")
  Program { child, terminal }
}

// Absorbs the program's output until it exits, and returns its exit code as a shell would give it.
// If the task is canceled first, it hangs up on the program.
pub fn Program.run(self) -> u8? {
  ending = queue.Queue<Text>.new(most_unread_answers).with_handle(answers => {
    (end, _, _) = tasks.race(
      () => exec.wait_for_end(@child),
      () => @absorb_output(answer => { _ = queue.try_put(answers, answer) }),
      () => while queue.pop(answers) is :ok(answer) { @type_in(answer.bytes) },
    )
    end
  })

  @absorb_left_over()
  Mirror.close()
  match ending {
    :exited(code) => u8(code)
    :killed(signal) => u8(128 + signal)
    :gone | :timed_out => {
      _ = as_cleanup(() => tasks.race(() => hangup.stop(@child, @terminal), () => @drop_output()))
      none
    }
  }
}

// It only waits if the program has stopped reading. Once the program has gone, there's nobody to
// take the bytes, and they're dropped.
pub fn Program.type_in(self, bytes: [u8]) { _ = Net.write(@terminal, bytes) }

pub fn Program.resize(self, size: Dimensions) {
  Mirror.resize(size, Clock.monotonic())

  // This can only fail once the program has gone.
  _ = Exec.resize(@terminal, size.rows, size.columns)
}

fn Program.absorb_output(self, answer: fn(take Text)) {
  @read_output(output => {
    // Keys get their turn between two pieces.
    for piece in output.chunks(Mirror.piece_bytes()) {
      answers = Mirror.absorb(piece, Clock.monotonic(), Keyboard.last_press())
      if not answers.is_empty() { answer(answers) }
      _ = tasks.yield_now()
    }
  })
}

fn Program.drop_output(self) {
  @read_output(_ => { _ = tasks.yield_now() })
}

// Runs until it's canceled, since a program may close its terminal, and open it again as /dev/tty.
fn Program.read_output(self, handle: fn([u8])) {
  var output = List<u8>()
  loop {
    if Net.read(@terminal, edit output, 4096) is not :ok(_) {
      if tasks.sleep(reopen_interval) is not :woke { return }
    }

    handle(output)
    output.clear()
  }
}

fn Program.absorb_left_over(self) {
  var output = List<u8>()
  while Net.read_some(@terminal, edit output, most_left_over - output.size) is :ok(count) {
    if count == 0 { break }
  }

  _ = Mirror.absorb(output, Clock.monotonic(), Keyboard.last_press())
}
