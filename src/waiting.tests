// How long a stale cell waits, on generated boards that never go quiet. The waits are measured at
// the far terminal, in bytes, and their limits come from the sharing rule in NOTES.md.
import random
import ./emulator { screen_of }
import ./rig { Rig, at, noise }

const columns = 30
const rows = 10

// These count from 1.
type Row = Int where 1 <= it <= rows
type Column = Int where 1 <= it <= columns

data Patch { top: Row, bottom: Row, left: Column, right: Column } where top <= bottom, left <= right

fn Patch.has(self, row: Int, column: Int) -> Bool {
  @top <= row <= @bottom and @left <= column <= @right
}

type Activity = scribble(Patch) | log(Patch) | switch_modes
type Cursor = still(Row) | roaming | hidden

data Board { activities: List<Activity>, urgent: List<Patch>, cursor: Cursor }
  where activities.size <= 4, urgent.size <= 2

fn Activity.output(self, step: Int) -> Text {
  match self {
    :scribble(Patch { top, bottom, left, right }) => List
      .filled_by(bottom - top + 1, down => {
        at(top + down, left) + noise(step + down * 1000, right - left + 1)
      })
      .join("")
    :log(Patch { top, bottom, right, .. }) => if step % 2 == 0 {
      "\u{1b}[{top};{bottom}r\u{1b}[S\u{1b}[r{at(bottom)}{noise(step, right)}"
    } else {
      ""
    }
    :switch_modes => if step % 2 == 0 { "\u{1b}[?1h" } else { "\u{1b}[?1l" }
  }
}

fn Cursor.output(self, step: Int) -> Text {
  match self {
    :still(row) => at(row)
    :roaming => at(step % rows + 1)
    :hidden => "\u{1b}[?25l"
  }
}

// The longest piece of plain text, and what it costs to go to a row and paint all of it.
const piece = 60
const row_bytes = columns + 8

// A sweep reaches every cell in one round. Until then the link may go to both head starts, and to
// the other lanes' shares: each favored lane has at least 2 bytes in 5, and the rest at least 1.
fn Board.longest_waits(self) -> List<Int> {
  is_urgent = List.filled_by(rows * columns, cell => {
    @urgent.any(patch => patch.has(cell / columns + 1, cell % columns + 1))
  })

  head_starts = 64 + 3 * columns + 64 + 3 * is_urgent.count(is_in => is_in)
  urgent_round =
    @urgent.sum(patch => (patch.bottom - patch.top + 1) * (patch.right - patch.left + 9))
  List.filled_by(rows * columns, cell => {
    var shares = 5 * rows * row_bytes
    if is_urgent[cell] { shares = min(shares, 5 * urgent_round / 2) }

    // Modes that keep changing take the line's turns.
    if @cursor == :still(cell / columns + 1) and not @activities.has(:switch_modes) {
      shares = min(shares, 5 * row_bytes / 2)
    }

    head_starts + shares + 2 * piece
  })
}

// Runs the board, which also changes one cell here or there at each step.
fn expect_no_long_wait(board: Board, seed: u8) {
  regions = board.urgent.map(patch => "{patch.top}-{patch.bottom}:{patch.left}-{patch.right}")
  var rig = Rig.new(columns, rows, regions.map(region => region[..])), rng = random.new(seed)
  var waited = List.filled(rows * columns, 0), sent = 0, step = 0
  limits = board.longest_waits()
  while sent < 2 * 5 * rows * row_bytes {
    news = at(rng.below(rows) + 1, rng.below(columns) + 1) + "{step % 10}"
    busy = board.activities.map(activity => activity.output(step)).join("")
    rig.print(busy + news + board.cursor.output(step))
    bytes = (rig.step() else "").size
    (near, far) = (screen_of(rig.near), screen_of(rig.far))
    for cell, limit in limits {
      waited[cell] = if far.cells[cell] == near.cells[cell] { 0 } else { waited[cell] + bytes }
      expect waited[cell] <= limit
    }

    sent += max(bytes, 10)
    step += 1
  }

  _ = rig.settle()
}

test "however busy the board is, no cell waits long" (board: Board, seed: u8) {
  set_time_limit(120s)
  expect_no_long_wait(board, seed)
}

test "no cell waits long when every cell is busy" {
  set_time_limit(120s)
  everything = Patch { top: 1, bottom: rows, left: 1, right: columns }
  corner = Patch { top: rows, bottom: rows, left: columns - 4, right: columns }
  board = Board {
    activities: [:scribble(everything)],
    urgent: [each(everything, corner)],
    cursor: each(Cursor.still(5), :roaming, :hidden),
  }

  expect_no_long_wait(board, 0)
}
