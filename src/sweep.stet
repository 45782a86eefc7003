// A sweep goes round and round a part of the screen in reading order, looking for stale cells. It
// never turns back for a cell that has changed again, so a busy cell can't hold up the others.
import ./screen { Cell }

pub type Sweep {
  // Says of each cell on the screen whether it's in this part.
  pub covered: List<Bool>,
  pub position: Size = 0,
}

pub fn Sweep.new(take covered: List<Bool>) -> Sweep { Sweep { covered } }

// How far the sweep has to go to reach a cell.
pub spec fn Sweep.distance(self, at: Int) -> Int {
  if at >= @position { at - @position } else { at + @covered.size - min(@position, @covered.size) }
}

// Returns the next cell of this part that differs between the two screens.
pub fn Sweep.next_stale(self, shown: [Cell], wanted: [Cell]) -> Size? {
  require shown.size == @covered.size and wanted.size == @covered.size
  claim if result is some(at) {
    at < wanted.size and @covered[at] and shown[at] != wanted[at]
  }

  // It passes over no stale cell.
  claim every other in 0..wanted.size {
    if @covered[other] and shown[other] != wanted[other] {
      result is some(at) and @distance(at) <= @distance(other)
    }
  }

  start = min(@position, @covered.size)
  for at in start..@covered.size {
    if @covered[at] and shown[at] != wanted[at] { return at }
  }

  for at in 0..start {
    if @covered[at] and shown[at] != wanted[at] { return at }
  }

  none
}

// Returns where this part or the row ends, going right from the cell `start`.
pub fn Sweep.stretch_end(self, start: Size, columns: Size) -> Size {
  row_end = (start + 1).round_up(columns)
  if @covered[start..row_end].find(false) is some(size) { start + size } else { row_end }
}
