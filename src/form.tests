// A form below a busy table, and a crew member who types in it and watches the far end, for tests.
import exec { ScriptStep }
import sim
import tasks
import extra/tui
import server/scenarios { HostProcess, start_command }
import ./main { with_board }
import ./rig { at }

// Times are in milliseconds from when the form has arrived, which is this long after the start.
const arrival_ms = 4000

// At this time the key is pressed, if there is one, and the program prints the output.
pub data Event { ms: Int, key: Text = "", output: Text }

// The row and column of a field, counted from 1.
pub fn field(number: Int) -> (Int, Int) { (21 + number / 2 % 2, 10 + number % 2 * 30) }

pub fn to_field(number: Int) -> Text { at(field(number).0, field(number).1) }

pub fn tab(ms: Int, number: Int) -> Event { Event { ms, key: "\t", output: to_field(number) } }

// Prints the text, and puts the cursor back.
pub fn aside(text: Str) -> Text { "\u{1b}7{text}\u{1b}8" }

// Prints a frame 20 times a second.
pub fn frames(end_ms: Int, frame: fn(Int) -> Text) -> List<Event> {
  List.filled_by((arrival_ms + end_ms) / 50, number => {
    Event { ms: number * 50 - arrival_ms, output: frame(number) }
  })
}

// Seven figures on each of ten rows.
pub fn figures(frame: Int) -> Text {
  cells = List.filled_by(70, cell => {
    "{at(cell / 7 + 1, cell % 7 * 10 + 8)}{1000 + (frame * 7919 + cell * 613) % 9000}"
  })

  aside(cells.join(""))
}

// A figure at the end of each of the form's rows, which changes with the table.
pub fn figures_and_clocks(frame: Int) -> Text {
  figures(frame) + aside("{at(21, 70)}{frame * 7919}{at(22, 70)}{frame * 613}")
}

// What the board draws beside the form. Only the last two fill the link.
pub type Load = quiet | light | full | busy_form

pub fn board_frame(load: Load, frame: Int) -> Text {
  match load {
    :quiet => ""
    :light => aside("{at(1)}{frame / 3}")
    :full => figures(frame)
    :busy_form => figures_and_clocks(frame)
  }
}

fn script(events: [Event]) -> List<ScriptStep> {
  labels = "{at(21)}Item:{at(21, 31)}Amount:{at(22)}From:{at(22, 31)}To:{to_field(0)}"
  var steps: List<ScriptStep> = [:stdout(labels)], ms = -arrival_ms
  for event in events.sorted_by(each => each.ms) {
    steps.push(
      if event.key.is_empty() { :sleep(1ms * (event.ms - ms)) } else { :read_until(event.key) }
    )
    steps.push(:stdout(event.output))
    ms = event.ms
  }

  steps + [:sleep(1h)]
}

// What the far end shows, from when some bytes arrive until the next do.
pub data Sight { ms: Int, until_ms: Int, bytes: List<u8>, cursor: (Int, Int)?, text: Text }

// A busy link writes every 20 ms or less.
pub fn Sight.is_pause(self) -> Bool { @until_ms - @ms > 25 }

pub data Film { sights: List<Sight> }

// Presses the keys, and looks at the far end every millisecond.
fn watch(process: HostProcess, events: [Event], end_ms: Int) -> Film {
  sim.set_max_delay(0ms)
  keys = events.filter(event => not event.key.is_empty())
  var far = tui.Pane.new(80, 24, 0), sights = List<Sight>(), seen = 0
  for ms in -arrival_ms..end_ms {
    for event in keys {
      if event.ms == ms { process.type_text(event.key) }
    }

    // The relay may wake at this same instant, and its write mustn't be seen a millisecond late.
    for _ in 0..10 { _ = tasks.yield_now() }
    sent = process.stdout_bytes()
    if sent.size > seen {
      _ = far.push(sent[seen..])
      frame = far.frame(0)
      cursor = frame.cursor.map(((column, row)) => (row + 1, column + 1))
      if edit sights.last() is some(last) { last.until_ms = ms }
      sights.push(Sight { ms, until_ms: end_ms, bytes: sent[seen..], cursor, text: frame.text() })

      seen = sent.size
    }

    _ = tasks.sleep(1ms)
  }

  Film { sights }
}

// Runs the relay with these options on the form, and films the far end.
pub fn film_of(events: [Event], end_ms: Int, options: Str = "") -> Film {
  var film = Film { sights: [] }
  with_board(script(events), () => {
    film = watch(start_command("{options} board"), events, end_ms)
  })

  film
}

// Returns how long after `ms` the cursor is at this place, with a quarter of a second still to go.
pub fn Film.wait_for_stay(self, ms: Int, place: (Int, Int)) -> Int? {
  stay =
    @sights.first_where(each => each.cursor == place and each.until_ms - max(each.ms, ms) >= 250)
  max((try stay).ms - ms, 0)
}

pub fn Film.wait_for_text(self, ms: Int, text: Str) -> Int? {
  sight = try @sights.first_where(each => each.ms >= ms and each.text.contains(text))
  sight.ms - ms
}

// Returns how much of each pause lies between two times.
pub fn Film.pauses(self, from_ms: Int, to_ms: Int) -> List<Int> {
  @sights
    .filter(each => each.is_pause() and each.ms < to_ms and each.until_ms > from_ms)
    .map(each => min(each.until_ms, to_ms) - max(each.ms, from_ms))
}

pub fn Film.bytes(self, from_ms: Int, to_ms: Int) -> Int {
  @sights.sum(each => if from_ms <= each.ms < to_ms { each.bytes.size } else { 0 })
}

pub fn Film.is_within_budget(self) -> Bool {
  @sights.all(each => @bytes(each.ms, each.ms + 1000) <= 300)
}
