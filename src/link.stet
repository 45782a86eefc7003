// The paced stream that stands in for the radio. Nothing else writes to standard output.
import system
import tasks
import ./pacer { Micros, Pacer, Rate }

pub type LinkError = interrupted | broken(system.FsError)

pub type Link { pacer: Pacer, opened: MonotonicTime, unsent: List<u8> = [] }

pub fn Link.new(rate: Rate) -> Link { Link { pacer: Pacer.new(rate), opened: Clock.monotonic() } }

// Waits until the link can take another byte.
pub fn Link.wait_for_room(self) {
  if tasks.sleep(@pacer.delay(@now()) * 1us) is not :woke { fail LinkError.interrupted }
}

// Sends the bytes at the link's pace. If it's interrupted, the next call sends the rest first, so
// that no escape sequence is left cut in two.
pub fn Link.send(edit self, bytes: [u8]) {
  @unsent.extend(bytes)
  while not @unsent.is_empty() {
    @wait_for_room()
    @write_allowance()
  }
}

fn Link.write_allowance(edit self) {
  began = @now()
  count = min(@pacer.allowance(began), @unsent.size)
  if count == 0 { return }

  written = match Stdout.write_unbuffered(@unsent[..count], 0) {
    :done => count
    :torn(part) => part
    :failed(cause) => fail LinkError.broken(cause)
    :canceled | :timed_out | :malformed => fail LinkError.interrupted
  }

  @pacer.record(written, began, @now())
  @unsent.remove_range(0, written)
}

fn Link.now(self) -> Micros { (Clock.monotonic() - @opened).micros() }
