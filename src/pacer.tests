// Sends as fast as the pacer allows, after each of the pauses. Returns the time of every byte.
fn send_times(rate: Rate, pauses: [Int]) -> List<Int> {
  var pacer = Pacer.new(rate), now = 0, times = List<Int>()
  for pause in pauses {
    now += pacer.delay(now) + pause
    count = pacer.allowance(now)
    if count >= 1 { pacer.record(count, now, now) }
    times.grow_by(count, now)
  }

  times
}

test "no second has more bytes than the rate" (rate: u8, pauses: List<u16>) {
  budget = Int(rate) + 1
  times = send_times(budget, pauses.map(pause => Int(pause) * 30) + List.filled(600, 0))
  for at in budget..times.size { expect times[at] - times[at - budget] >= 1_000_000 }
}

test "nor does one that's shared by runs that follow each other" (rate: u8, runs: List<List<u16>>) {
  budget = Int(rate) + 1
  var times = List<Int>()
  for pauses in runs {
    opened = times.last() else 0
    run = send_times(budget, pauses.map(pause => Int(pause) * 30) + List.filled(budget / 2 + 1, 0))
    times.append(run.map(time => opened + time))
  }

  for at in budget..times.size { expect times[at] - times[at - budget] >= 1_000_000 }
}

test "a busy link is nearly full, even if every wake-up is late" {
  rate = each(1, 30, 300, 9600)
  times = send_times(rate, List.filled(5000, each(0, 4000)))
  expect times.count(time => time - times[0] < 10_000_000) * 100 >= rate * 10 * 97
}

test "an idle link saves up no more than a few bytes" {
  expect Pacer.new(300).allowance(3600 * 1_000_000) == 6
}

test "a write that was held up is charged from its end" {
  var pacer = Pacer.new(10)
  pacer.record(1, 1_000_000, 5_000_000)
  expect pacer.allowance(5_000_000) == 0 and pacer.allowance(5_100_000) == 1
}
