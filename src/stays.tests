// These run the whole relay on a form, and watch where its cursor is seen.
import server/scenarios
import ./form {
  Event, Load, aside, board_frame, field, figures, figures_and_clocks, film_of, frames, tab,
  to_field,
}
import ./rig { at, noise, page, text_after }

with scenarios

test "on a full link, each Tab shows the cursor in its field, even if its line is busy" {
  has_clocks = each(false, true)
  tabs = List.filled_by(8, number => tab(number * 2007, number + 1))
  board =
    frames(16_000, frame => if has_clocks { figures_and_clocks(frame) } else { figures(frame) })
  film = film_of(board + tabs, 16_000, each("", "-u 1-10", "--whole 1-24", "--log 1-10"))
  for number, key in tabs {
    expect film.wait_for_stay(key.ms, field(number + 1)) is some(ms) and ms <= 500
  }

  expect film.pauses(0, 16_000).size == tabs.size
}

test "a held Tab starves nothing and keeps to the budget, and its last field is shown" {
  count = each(299..=302)
  tabs = List.filled_by(count, number => tab(number * 1000 / 30, number + 1))
  note = Event { ms: 5000, output: aside("{at(24)}Bridge is out") }
  film = film_of(frames(13_000, figures) + tabs + [note], 13_000)
  expect film.wait_for_text(5000, "Bridge is out") is some(ms) and ms <= 8000
  expect film.wait_for_stay(tabs[count - 1].ms, field(count)) is some(wait) and wait <= 1500
  expect film.is_within_budget() and film.pauses(0, 10_000).sum() <= 10_000 / 3
}

test "with no keys, a hidden cursor or one that doesn't move, the table has the whole link" {
  hide = Event { ms: -1000, output: "\u{1b}[?25l" }
  events = each(
    frames(5000, to_field),
    List.filled_by(50, number => tab(number * 100, number + 1)) + [hide],
    List.filled_by(50, number => tab(number * 100, 0)),
  )
  film = film_of(frames(5000, figures) + events, 5000)
  expect film.pauses(0, 5000).is_empty() and film.bytes(0, 5000) >= 5 * 292
  expect film.sights.all(sight => sight.ms < 0 or (sight.cursor?.0 else 1) <= 10)
}

test "an echo doesn't wait for a stay, whether or not it moves the cursor" {
  (output, moved) = each(("7", 1), ("7\u{8}", 0))
  key = Event { ms: each(1..8) * 50, key: "7", output }
  film = film_of(frames(3000, figures) + [tab(0, 1), key], 3000)
  wait = film.wait_for_text(key.ms, "Amount:  7") else panic("the echo arrives")
  expect wait <= 200 and film.pauses(key.ms, key.ms + wait).sum() <= 10
  last_move_ms = if moved == 0 { 0 } else { key.ms }
  expect film.wait_for_stay(last_move_ms, (21, 40 + moved)) is some(ms) and ms <= 1500
}

test "a key that does nothing doesn't cut a stay short" {
  ignored = List.filled_by(30, number => Event { ms: 33 + number * 33, key: "?", output: "" })
  load = each(Load.light, Load.full)
  film = film_of(frames(2000, frame => board_frame(load, frame)) + [tab(0, 1)] + ignored, 2000)
  expect film.wait_for_stay(0, field(1)) is some(ms) and ms <= 500
}

test "on a quiet board, a key's small changes to other lines don't wait for a stay" {
  hinted = Event { ms: 0, key: "\t", output: "{at(24)}How many litres?{to_field(1)}" }
  help = Event { ms: 200, key: "?", output: aside("{at(1)}Help") }
  film = film_of([hinted, help], 2000)
  expect film.wait_for_text(0, "How many litres?") is some(ms) and ms <= 100
  expect film.wait_for_text(200, "Help") is some(wait) and wait <= 50
}

test "a key that brings up a whole page shows the cursor before the page is done" {
  film = film_of([Event { ms: 0, key: "n", output: page(0, 1, 20) + to_field(3) }], 2000)
  expect film.wait_for_stay(0, field(3)) is some(ms) and ms <= 500
}

test "quick keys on a quiet board leave no stay to be made later" {
  news = Event { ms: 5000, output: aside(page(0, 1, 20)) }
  film = film_of([tab(0, 1), tab(100, 2), news], 7000)
  expect film.pauses(5010, 7000).is_empty()
}

test "under a held key, even a long urgent change waits for only one stay" {
  tabs = List.filled_by(120, number => tab(number * 33, number + 1))
  alert = Event { ms: 1000 + each(0..9) * 100, output: aside("{page(0, 15, 17)}{at(18)}Over") }
  film = film_of(frames(4000, figures) + tabs + [alert], 4000, "-u 15-18")
  lines = text_after(alert.output.bytes).lines().map(line => "{line}")
  waits = lines.map(line => film.wait_for_text(alert.ms, line) else panic("the line arrives"))
  expect film.pauses(alert.ms, alert.ms + (waits.max() else 0)).size <= 1
}

test "on a quiet board, the cursor follows a held key without stopping" {
  arrows = List.filled_by(60, number => Event { ms: number * 33, key: "l", output: "\u{1b}[C" })
  film = film_of(arrows, 3000)
  for number, key in arrows {
    expect film.sights.any(
      sight => sight.cursor == (21, 11 + number) and 0 <= sight.ms - key.ms <= 20
    )
  }
}

// A run of keys at an even pace. The gaps go from a held key's to over a second.
data Keys { kind: KeyKind, count: u8, gap: u8 }
type KeyKind = next_field | letter | letter_in_place | ignored
type Typing = List<Keys> where it.size <= 4

test "whatever is typed, the last place is seen, no echo waits, and the text keeps its share" (
  typing: Typing,
  load: Load,
  is_table_urgent: Bool,
) {
  set_time_limit(120s)
  var keys: List<Event> = [tab(0, 1)], echoes = List<(Int, Text)>(), row_changes = List<Int>()
  var ms = 0, fields = 1, place = field(1), last_move_ms = 0, last_echo_ms = 0
  for Keys { kind, count, gap } in typing {
    for _ in 0..=count % if gap < 60 { 6 } else { 2 } {
      ms += 10 + Int(gap) * 5
      letter = "{Char.of(u32(0x430 + keys.size)) else '?'}"  // Each key has its own.
      match kind {
        :next_field => {
          fields += 1
          if field(fields).0 != place.0 { row_changes.push(ms) }
          place = field(fields)
          keys.push(tab(ms, fields))
        }
        :letter => {
          place.1 += 1
          keys.push(Event { ms, key: "x", output: letter })
        }
        :letter_in_place => {
          column = 68 - keys.count(event => event.key == "y")  // No other letter gets this far.
          keys.push(Event { ms, key: "y", output: aside(at(place.0, column) + letter) })
        }
        :ignored => keys.push(Event { ms, key: "?", output: "" })
      }

      if kind is :letter | :letter_in_place { echoes.push((ms, letter)) }

      if kind is :next_field | :letter { last_move_ms = ms }

      // On a line that never stops changing, every key seems to have an echo.
      if kind is not :ignored or load is :busy_form { last_echo_ms = ms }
    }
  }

  end_ms = ms + 2500
  board = frames(end_ms, frame => board_frame(load, frame))
  film = film_of(board + keys, end_ms, if is_table_urgent { "-u 1-10" } else { "" })
  expect film.is_within_budget()
  expect film.wait_for_stay(last_move_ms, place) is some(wait)
    and last_move_ms + wait <= last_echo_ms + 1500
  if load is :quiet | :light { return }

  // This link pauses only for stays. From one to the next, it's busy for two thirds of the time.
  stays = film.sights.filter(sight => sight.is_pause() and sight.ms >= 0)
  for number in 1..stays.size {
    earlier = stays[number - 1]
    expect stays[number].ms - earlier.ms >= 3 * (earlier.until_ms - earlier.ms)
  }

  // A busy line uses up its head start, and then waits out the urgent table's, stays or no stays.
  if load is :busy_form and is_table_urgent { return }
  for (key_ms, letter) in echoes {
    // Once the cursor has left its line, it's a change like any other.
    left_ms = row_changes.first_where(then => then > key_ms) else end_ms
    lag = min(film.wait_for_text(key_ms, letter) else end_ms, left_ms - key_ms)
    expect lag <= 1000 and film.pauses(key_ms, key_ms + lag).sum() <= 10
  }
}

test "a Tab is shown in time below a log whose scrolls put back a long warning" {
  (width, lines) = (each(20, 44), each(1, 2, 4))
  tabs = List.filled_by(10, number => tab(number * 2031, number + 1))
  board = frames(20_500, frame => {
    rows = List.filled_by(18, row => {
      warning = if 8 <= row < 14 { at(row + 1, 36) + "!".repeat(width) } else { "" }
      at(row + 1) + noise(frame / 10 * lines + row, 30) + warning
    })

    aside(rows.join(""))
  })

  film = film_of(board + tabs, 20_500)
  for number, key in tabs {
    expect film.wait_for_stay(key.ms, field(number + 1)) is some(ms) and ms <= 500
  }
}
