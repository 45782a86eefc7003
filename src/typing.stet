// Notes the keys, and works out which of the program's output responds to one, and whether it moved
// the cursor.
import ./screen { Place }
import ./wakeup

const ctrl_l: u8 = 12

// Output that comes later than this after a key has nothing to do with it.
const response_time = 1s

// It's a port of its own, so that the task that forwards keys needs nothing of the screen's.
pub shared port Keyboard = Presses { has_repaint_key, last_press, press, take_repaint_key }

pub type Presses {
  last: MonotonicTime? = none,
  // The last Ctrl-L, until it's taken.
  repaint_key: MonotonicTime? = none,
}

pub fn Presses.new() -> Presses { Presses {} }

pub fn Presses.press(edit self, keys: [u8], now: MonotonicTime) {
  claim @repaint_key == if keys.has(12) { now } else { old @repaint_key }

  @last = now
  if keys.has(ctrl_l) {
    @repaint_key = now
    wakeup.sender.wake_all()
  }
}

pub fn Presses.last_press(self) -> MonotonicTime? { @last }
pub fn Presses.has_repaint_key(self) -> Bool { @repaint_key is not none }
pub fn Presses.take_repaint_key(edit self) -> MonotonicTime? { @repaint_key.take() }

// Returns the key, if output at `now` may be a response to it. A key is known by its time.
pub fn recent(key: MonotonicTime?, now: MonotonicTime) -> MonotonicTime? {
  if now - (try key) <= response_time { key } else { none }
}

// The last key that some of a frame's output followed, and the last that moved a visible cursor.
pub data Response { key: MonotonicTime, moved_by: MonotonicTime? }

pub type Responses {
  // Where the cursor was at the last look, and the key that output has followed since then.
  cursor: Place? = Place { row: 0, column: 0 },
  pub readonly key: MonotonicTime? = none,
  seen: Response? = none,
}

pub fn Responses.new() -> Responses { Responses {} }

pub fn Responses.note_output(edit self, key: MonotonicTime?) { @key = key else @key }

pub fn Responses.look(edit self, cursor: Place?) {
  has_moved = cursor is not none and cursor != @cursor
  @cursor = cursor
  key = @key.take() else return
  @seen = Response { key, moved_by: if has_moved { key } else { @seen?.moved_by } }
}

// Returns what the looks have found since the last call.
pub fn Responses.take_seen(edit self) -> Response? { @seen.take() }
