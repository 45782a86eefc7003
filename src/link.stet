// The paced stream that stands in for the radio. Nothing else writes to standard output.
import system
import tasks
import ./pacer { Micros, Pacer, Rate }

pub type LinkError = interrupted | broken(system.FsError)

// It's unique, since a copy would have a budget of its own.
pub unique type Link { pacer: Pacer, opened: MonotonicTime, unsent: List<u8> = [] }
  // Every byte that's written is counted, and no count is ever taken back.
  claim every method {
    @pacer.counted() == (old @pacer).counted() + carried(Stdout.write_unbuffered.calls).size
  }
  claim every method { @pacer.continues(old @pacer) and @opened == old @opened }

// The bytes that these calls are known to have written.
spec fn carried(calls: [CallOf<Stdout.write_unbuffered>]) -> [u8] {
  calls.flat_map(call => match call.result {
    some(:done) => call.args.data
    some(:torn(part)) => call.args.data[..part.clamp(0, call.args.data.size)]
    else => []
  })
}

pub fn Link.new(rate: Rate) -> Link {
  claim result.pacer.rate == rate

  Link { pacer: Pacer.new(rate), opened: Clock.monotonic() }
}

// Waits until the link can take another byte.
pub fn Link.wait_for_room(self) {
  if tasks.sleep(@pacer.delay(@now()) * 1us) is not :woke { fail LinkError.interrupted }
}

// Sends the bytes at the link's pace. If it's interrupted, the next call sends the rest first, so
// that no escape sequence is left cut in two.
pub fn Link.send(edit self, bytes: [u8]) {
  // No byte is lost, repeated or out of order.
  claim carried(Stdout.write_unbuffered.calls) + @unsent == old @unsent + bytes
  claim if succeeds { @unsent.is_empty() }

  // A write whose bytes couldn't be counted is the last, and breaks the link.
  claim before Stdout.write_unbuffered(_, _) {
    Stdout.write_unbuffered never returned :malformed | :failed(_)
  }

  claim if Stdout.write_unbuffered returned :malformed | :failed(_) { fails LinkError.broken(_) }

  @unsent.extend(bytes)
  while not @unsent.is_empty() {
    @wait_for_room()
    @write_allowance()
  }
}

fn Link.write_allowance(edit self) {
  claim carried(Stdout.write_unbuffered.calls) + @unsent == old @unsent

  // The pacer is given the clock's readings from just before the write and just after it.
  claim before Stdout.write_unbuffered(_, _) { Clock.monotonic.calls.size == 1 }
  claim before Pacer.record(_, _, began, ended) {
    Stdout.write_unbuffered returned _
      and Clock.monotonic.calls.map(call => call.result.map(time => (time - old @opened).micros()))
        == [began, ended]
  }

  // A write that may have carried bytes without saying how many is the end of the link.
  claim if Stdout.write_unbuffered returned :malformed | :failed(_) { fails LinkError.broken(_) }

  began = @now()
  count = min(@pacer.allowance(began), @unsent.size)
  if count == 0 { return }

  written = match Stdout.write_unbuffered(@unsent[..count], 0) {
    :done => count
    :torn(part) => part
    :failed(cause) => fail LinkError.broken(cause)
    :malformed => fail LinkError.broken(:other)
    :canceled | :timed_out => fail LinkError.interrupted
  }

  @pacer.record(written, began, @now())
  @unsent.remove_range(0, written)
}

fn Link.now(self) -> Micros { (Clock.monotonic() - @opened).micros() }
