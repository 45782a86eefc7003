// What standard output has accepted, but not yet passed on. A pipe has room for minutes of updates,
// so without this a stalled link would fill with stale frames long before a write had to wait.
import exec
import net
import tasks
import ./link { LinkError }
import ./pacer { Rate }

// The system doesn't announce that a stream has drained, so it's asked this often.
const poll_interval = 10ms

// `queued` is the most that can still be in the stream.
pub type Outlet { stream: net.ConnId?, rate: Rate, queued: Size = 0 }

pub fn Outlet.new(rate: Rate) -> Outlet {
  Outlet { stream: if Exec.standard_stream(:output) is :ok(stream) { stream } else { none }, rate }
}

pub fn Outlet.count_sent(edit self, bytes: Size) { @queued += bytes }

// Waits until the stream holds no more than a second's worth.
pub fn Outlet.wait_for_drain(edit self) {
  while @queued > @rate {
    @queued = min(@queued, @most_queued())
    if @queued > @rate and tasks.sleep(poll_interval) is not :woke { fail LinkError.interrupted }
  }
}

// It's 0 for a stream that doesn't say, such as a pseudo-terminal. It's also 0 for one that's
// broken, which the next write will find.
fn Outlet.most_queued(self) -> Size {
  stream = @stream else return 0
  if Net.peek(stream) is :broken { return 0 }
  if Exec.line_status(stream) is :ok(line) { return line.unsent_bytes }
  if has_unread_pipe() { @queued } else { Net.unacked_bytes(stream) }
}

// Only a pipe's reading end can tell. It's closed again at once, or the pipe could never break.
fn has_unread_pipe() -> Bool {
  Exec.open_stream("/proc/self/fd/1", :reads) is :ok(reader) and Net.peek(reader) is :has_input
}
