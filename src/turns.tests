fn take_turns(count: Int, is_line_stale: Bool, is_urgent_stale: Bool) -> List<Lane> {
  var turns = Turns.new(80, 160), lanes = List<Lane>()
  for _ in 0..count {
    lane = turns.choose(is_line_stale, is_urgent_stale)
    turns.charge(lane, 25)
    lanes.push(lane)
  }

  lanes
}

fn percent(lanes: [Lane], lane: Lane) -> Int {
  (lanes.count(other => other == lane) * 100 + lanes.size / 2) / lanes.size
}

test "the cursor's line goes first, and then the urgent regions" {
  expect take_turns(36, true, true)
    == List.filled(13, Lane.cursor_line) + List.filled(22, Lane.urgent) + [Lane.everything]
}

test "lanes that are always busy share the link" {
  both = take_turns(10_000, true, true)
  expect Lane.all.map(lane => percent(both, lane)) == [40, 40, 20]
  one = take_turns(10_000, false, true)
  expect Lane.all.map(lane => percent(one, lane)) == [0, 67, 33]
}
