import sim
import system { FakeStdout }

with Stdout, Console = FakeStdout.new()

test "bytes go out in order, at the link's pace" {
  sim.set_max_delay(0ms)
  var link = Link.new(100)
  start = Clock.monotonic()
  link.send("0123456789".repeat(30).bytes)
  expect 3s <= Clock.monotonic() - start <= 3.1s
  expect Stdout.out == "0123456789".repeat(30).bytes
}

test "what was interrupted is finished by the next call" {
  var link = Link.new(10)
  expect tasks.limit_waits(250ms, () => link.send("abcdefgh".bytes)) fails :interrupted
  link.send("!".bytes)
  expect Stdout.out == "abcdefgh!".bytes
}

test "after a torn write, only the rest is sent" {
  var link = Link.new(300)
  Stdout.write_unbuffered.answer_next(:torn(2))
  link.send("abcdefgh".bytes)
  expect Stdout.out == "cdefgh".bytes
}

test "a write that may have carried uncounted bytes breaks the link" {
  var link = Link.new(300)
  Stdout.write_unbuffered.answer_next(each(:malformed, :failed(:closed)))
  expect link.send("abcdefgh".bytes) fails :broken(_)
  expect Stdout.out.is_empty()
}

test "short runs that follow each other on one radio stay within its budget" {
  sim.set_max_delay(0ms)
  start = Clock.monotonic()
  for _ in 0..7 {
    var link = Link.new(300)
    link.send("x".repeat(43).bytes)
  }

  expect Stdout.out.size == 301 and Clock.monotonic() - start >= 1s
}
