// Judges whether the program has cleared its screen, and holds frames back until it's filled again.
// A clear is measured in ink, which is every cell that shows more than its background.
import ./cues { Extent }
import ./emulator { Emulator }
import ./screen { Cell, Place, Screen }

// A screen that's been cleared is usually about to be filled again. Erasing the distant one takes
// three bytes and filling it takes seconds, so that's worth a longer wait.
const longest_cleared_hold = 500ms

// Ink that's less than this is quicker to send again than to wait for.
const fewest_cells_to_wait_for = 40

pub type Clears {
  // How many cells had ink on each row of the last frame.
  ink_by_row: List<Size> = [],
  // When the screen was first cleared after that frame.
  cleared_at: MonotonicTime? = none,
}

pub fn Clears.new() -> Clears { Clears {} }

// Says whether an erase from this place would take the whole screen, or much of its ink. Call it
// just before the erase is drawn.
pub fn Clears.is_clear(self, extent: Extent, place: Place, real: Emulator) -> Bool {
  if extent is :all or (extent is :below and place == Place { row: 0, column: 0 }) { return true }
  line = real.row(place.row)
  (part, top, end) = if extent is :below {
    (line[min(place.column, line.size)..], place.row + 1, real.size().rows)
  } else {
    (line.first_items(place.column + 1), 0, place.row)
  }

  allowed = @allowed_loss()
  var erased = count_ink(part)
  for row in top..end {
    if erased > allowed { break }
    erased += count_ink(real.row(row))
  }

  erased > allowed
}

pub fn Clears.note_clear(edit self, now: MonotonicTime) { @cleared_at = @cleared_at else now }

// Returns false if a recent clear has left too much of this screen's ink missing. Otherwise it's
// the frame that later screens are compared with.
pub fn Clears.admit(edit self, current: Screen, now: MonotonicTime) -> Bool {
  ink_by_row = List.filled_by(current.size.rows, row => count_ink(current.row(row)))
  if lost_at_ends(@ink_by_row, ink_by_row) > @allowed_loss() { @note_clear(now) }
  is_emptied = @ink_by_row.sum() - ink_by_row.sum() > @allowed_loss()
  if is_emptied and @cleared_at is some(then) and now - then < longest_cleared_hold { return false }

  self = Clears { ink_by_row }
  true
}

// Call this after a resize, when the last frame is no guide to the next.
pub fn Clears.forget_last_frame(edit self) { @ink_by_row = [] }

// The most ink that can go missing and not be waited for.
fn Clears.allowed_loss(self) -> Int { max(@ink_by_row.sum() / 4, fewest_cells_to_wait_for) }

fn count_ink(cells: [Cell]) -> Size { cells.count(cell => cell.has_ink()) }

// Returns how much ink there was above and below all that there is now. A program may clear those
// rows one by one, or in other ways that no one sequence shows.
fn lost_at_ends(before: [Size], after: [Size]) -> Int {
  top = after.find_where(count => count > 0) else return before.sum()
  bottom = after.find_last_where(count => count > 0) else top
  before.first_items(top).sum() + before.last_items(after.size - 1 - bottom).sum()
}
