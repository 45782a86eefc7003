// Times how long the program's changes are held back, in the hope of a whole frame.

// A program is taken to have finished a frame once it has been silent for this long.
pub const settle_time = 3ms

// The longest that a change is held back in the hope of a whole frame. A program that marks its
// frames, with synchronized output, gets longer to finish one.
const longest_hold = 30ms
const longest_marked_hold = 150ms

// Reading the whole screen takes time, so a fast program has only some of its frames read.
const reading_interval = 30ms

// When the held changes began, or the frame that's under way if that was later, and when the last
// of them was made.
data Changes { first: MonotonicTime, last: MonotonicTime }

pub type Hold {
  changes: Changes? = none,
  // When the screen was last read between two frames.
  read_at: MonotonicTime? = none,
}

pub fn Hold.new() -> Hold { Hold {} }

pub fn Hold.note_change(edit self, now: MonotonicTime) {
  @changes = Changes { first: @changes?.first else now, last: now }
}

// Times the hold from now, as if this were its first change.
pub fn Hold.restart(edit self, now: MonotonicTime) { @changes = Changes { first: now, last: now } }

// Call this once a frame has all of the changes.
pub fn Hold.release(edit self) { @changes = none }

pub fn Hold.has_changes(self) -> Bool { @changes is not none }

// Says whether there are changes, and the program hasn't paused since the last of them.
pub fn Hold.is_program_drawing(self, now: MonotonicTime) -> Bool {
  @changes is some(changes) and now - changes.last < settle_time
}

// Says whether there are changes that have been held for long enough.
pub fn Hold.is_due(self, is_inside_frame: Bool, now: MonotonicTime) -> Bool {
  changes = @changes else return false
  if is_inside_frame { return now - changes.first >= longest_marked_hold }
  not @is_program_drawing(now) or now - changes.first >= longest_hold
}

// Says whether the screen may be read between two frames now, and if so counts it as read.
pub fn Hold.allow_reading(edit self, now: MonotonicTime) -> Bool {
  if @read_at is some(then) and now - then < reading_interval { return false }
  @read_at = now
  true
}
