// Decides where the cursor rests, for a program that doesn't pause. Its screen has to be read in
// the middle of a frame, when the cursor is off drawing. So that's taken to rest at the lowest
// place that it jumps from, unless the program has shown otherwise.
import ./cues { Approach }
import ./holds
import ./screen { Place }

// A program is restless once its output has run on for this long. Its pauses count against that at
// half their length, since a loaded machine makes some by itself.
const restless_time = 20ms
const longest_run = 60ms

// A place is forgotten if the cursor hasn't been back for this long.
const memory = 1s

// If this many looks in a row find the cursor in one place, that's where the program's writes end.
const fewest_looks_to_trust = 3

// A place that the cursor has left. It's parked there if it went up to it and drew nothing.
data Stop { cursor: Place?, is_parked: Bool, time: MonotonicTime }

// The higher, the likelier it is that the cursor rests there.
fn Stop.rank(self) -> Int {
  place = @cursor else return -1
  if @is_parked { screen.max_length } else { place.row }
}

pub type Rests {
  // How long the output had run on for, at its last piece.
  run: Duration = 0s,
  last_output: MonotonicTime? = none,
  likeliest: Stop? = none,
  pub readonly last_stop: Place? = none,
  drawn_row: Size = 0,
  // The cursor at the last look that followed output, and how many in a row have agreed with it.
  seen: Place? = none,
  agreeing_looks: Size = 0,
  has_output_since_look: Bool = false,
}
  claim @run <= longest_run

pub fn Rests.new() -> Rests { Rests {} }

pub fn Rests.note_output(edit self, now: MonotonicTime) {
  gap = now - (@last_output else now)
  @run = if gap < holds.settle_time { min(@run + gap, longest_run) } else { @run_left(now) }
  @last_output = now
  @has_output_since_look = true
}

fn Rests.run_left(self, now: MonotonicTime) -> Duration {
  max(@run - (now - (@last_output else now)) / 2, 0s)
}

pub fn Rests.is_restless(self, now: MonotonicTime) -> Bool { @run_left(now) >= restless_time }

// Call this when a restless program is about to move its cursor to another row, or hide it.
pub fn Rests.note_stop(edit self, cursor: Place?, approach: Approach, now: MonotonicTime) {
  has_drawn = approach is :drawing
  is_parked =
    not has_drawn and cursor is some(place) and place.row < @drawn_row and place.column > 0
  if has_drawn { @drawn_row = cursor?.row else @drawn_row }
  @last_stop = cursor
  stop = Stop { cursor, is_parked, time: now }
  if stop.rank() >= (@recent(now)?.rank() else -1) { @likeliest = stop }
}

fn Rests.recent(self, now: MonotonicTime) -> Stop? {
  stop = try @likeliest
  if now - stop.time < memory { stop } else { none }
}

// Returns the cursor for a screen that's read now, when the emulator has this one.
pub fn Rests.look(edit self, cursor: Place?, now: MonotonicTime) -> Place? {
  // A program that has been quiet for a tenth of a second has its own cursor.
  claim if old @last_output is some(then) and now - then >= 100ms { result == cursor }

  if replace(edit @has_output_since_look, false) {
    // Once its place is trusted, typing may move it along its row.
    agrees =
      cursor is not none and (cursor == @seen or (@is_trusted() and cursor?.row == @seen?.row))
    @agreeing_looks = if agrees { @agreeing_looks + 1 } else { 1 }
    @seen = cursor
  }

  if @is_trusted() or not @is_restless(now) { return cursor }
  (@recent(now) else return cursor).cursor
}

fn Rests.is_trusted(self) -> Bool { @agreeing_looks >= fewest_looks_to_trust }
