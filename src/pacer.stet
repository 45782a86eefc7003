// Decides when bytes may go onto the link. It knows nothing about clocks or streams, so that its
// rule can be proved.

// Bytes per second.
pub type Rate = Int where 1 <= it <= 1_000_000, "has to be from 1 to 1000000"

// Microseconds since the link was opened.
pub type Micros = Int where 0 <= it <= 1 << 60

const second = 1_000_000

// How far a byte may run ahead of its even schedule. This lets a late wake-up catch up, and it's
// short, so that little is ever waiting inside the radio.
pub const slack = 20_000

// One write, which carried the bytes numbered `first..end` at some time from `began` to `ended`.
spec data Write { first: Int, end: Int, began: Int, ended: Int }

pub type Pacer {
  pub readonly rate: Rate,
  // The time between two bytes. It's stretched to pay for the slack.
  gap: Int,
  // When the next byte is scheduled.
  due: Int,
  writes: ProofOnly<List<Write>> = proof_only([]),
}
  // Any bytes that number more than the budget are spread over at least a second.
  claim every earlier in @writes {
    every later in @writes {
      if later.end - earlier.first > @rate { later.began - earlier.ended >= second }
    }
  }
  // An earlier run may have used up the slack just before this one opened the link, so each byte
  // waits a whole gap, counting from then.
  claim every write in @writes { write.began >= write.end * @gap }
  claim @gap >= 1 and @gap * @rate >= second + slack and @gap * (@rate - 1) < second + slack + @rate
  claim @due >= slack + (total(@writes) + 1) * @gap
  claim every write in @writes {
    0 <= write.first <= write.end <= total(@writes)
      and @due >= write.ended + (total(@writes) - write.first) * @gap
  }

spec fn total(writes: [Write]) -> Int {
  if writes.last() is some(last) { last.end } else { 0 }
}

spec fn next_write(writes: [Write], count: Int, began: Int, ended: Int) -> Write {
  Write { first: total(writes), end: total(writes) + count, began, ended }
}

// The bytes that have been counted so far.
pub spec fn Pacer.counted(self) -> Int { total(@writes) }

// Says whether this is the earlier pacer, with the same rate and none of its writes forgotten.
pub spec fn Pacer.continues(self, earlier: Pacer) -> Bool {
  @rate == earlier.rate and earlier.writes.is_prefix_of(@writes)
}

pub fn Pacer.new(rate: Rate) -> Pacer {
  claim result.rate == rate

  gap = (second + slack).ceil_div(rate)
  Pacer { rate, gap, due: slack + gap }
}

// Returns how many bytes may be written at `now`.
pub fn Pacer.allowance(self, now: Micros) -> Int {
  claim 0 <= result <= @rate

  room = now + slack - max(@due, now)
  if room < 0 { 0 } else { room / @gap + 1 }
}

// Returns how long to wait before writing. It aims for the middle of the slack, so that bytes go
// a few at a time and waking a little late loses nothing.
pub fn Pacer.delay(self, now: Micros) -> Int {
  claim result >= 0
  claim if Micros.of(now + result) is some(then) { @allowance(then) >= 1 }

  max(@due - slack / 2 - now, 0)
}

// Counts a write. The bytes are charged from when it ended, so a write that was held up can't
// crowd the next one.
pub fn Pacer.record(edit self, count: Size, began: Micros, ended: Micros) {
  proved require 1 <= count <= @allowance(began)
  claim @rate == old @rate
  claim @writes == old @writes + [next_write(old @writes, count, began, ended)]

  @due = max(@due, ended) + count * @gap
  @writes = proof_only(@writes + [next_write(@writes, count, began, ended)])
}
