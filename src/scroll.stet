// Finds text that the distant terminal already has in the wrong rows, and can move cheaply.
part proofs/scroll

import ./escapes { Margins }
import ./screen { Cell, Screen }

// Moves the text within `margins` up by `lines`, or down if that's negative.
pub data Scroll { margins: Margins, lines: Int }

// Roughly what it costs in bytes to set the margins and go to one, and to go to a row.
const scroll_overhead = 16
const row_overhead = 4

// Roughly the most bytes that one turn may spend on putting back what a scroll has blanked.
const most_to_put_back = 100

// How many of the likeliest distances are looked at closely.
const most_distances = 3

// The work that's left in a row: a little for going there, and one for each stale cell of text.
pub spec fn work_in_row(row: [Cell], goal: [Cell]) -> Int {
  claim result >= 0

  stale_text =
    range_list(0, goal.size).count(at => row.get(at) != goal[at] and not goal[at].is_blank())
  if row == goal { 0 } else { row_overhead + stale_text }
}

pub spec fn work_left(shown: Screen, wanted: Screen) -> Int {
  require shown.size == wanted.size
  claim result >= 0

  range_list(0, wanted.size.rows).sum(row => work_in_row(shown.row(row), wanted.row(row)))
}

// What a terminal has in a row after this scroll.
pub spec fn Scroll.row_after(self, shown: Screen, row: Int) -> [Cell] {
  require 0 <= row < shown.size.rows, @margins.bottom < shown.size.rows
  claim result.size == shown.size.columns

  if not (@margins.top <= row <= @margins.bottom) { return shown.row(row) }
  if @margins.top <= row + @lines <= @margins.bottom { return shown.row(row + @lines) }
  blank_row(shown.size.columns)
}

spec fn blank_row(columns: Int) -> [Cell] { range_list(0, columns).map(_ => Cell {}) }

// Says whether the scroll is on the screen, and leaves less work than there was.
pub spec fn Scroll.helps(self, shown: Screen, wanted: Screen) -> Bool {
  require shown.size == wanted.size

  @margins.top <= @margins.bottom < shown.size.rows
    and range_list(0, wanted.size.rows)
        .sum(row => work_in_row(@row_after(shown, row), wanted.row(row)))
      < work_left(shown, wanted)
}

// Returns the scroll that saves the most bytes, among those `inside` these rows that include `row`.
//
// A scroll never puts wrong text on the screen. Nor does it push out text that's right where it is,
// or a busy log could keep wiping out a note beside it. But in a long jump some characters always
// match by chance, so `may_blank` lets it lose those in the rows that it leaves blank.
pub fn find(shown: Screen, wanted: Screen, row: Size, inside: Margins, may_blank: Bool) -> Scroll? {
  proved require shown.size == wanted.size
  claim if result is some(scroll) { scroll.helps(shown, wanted) and scroll.margins.has(row) }

  var best: Scroll? = none, best_saving = 0
  for lines in likely_distances(shown, wanted) {
    invariant best_saving >= 0
      and if best is some(scroll) { scroll.helps(shown, wanted) and scroll.margins.has(row) }

    outcomes = List.filled_by(wanted.size.rows, each_row => outcome(shown, wanted, each_row, lines))
    for run in fitting_runs(outcomes, lines, inside) {
      scroll = harmless_part(run, lines, outcomes, may_blank) else continue
      saving = scroll.saving(outcomes)
      proof saving_is_real(scroll, outcomes, shown, wanted)
      if scroll.margins.has(row) and saving > best_saving { (best, best_saving) = (scroll, saving) }
    }
  }

  best
}

// Returns the cells that are right, and that should be put back if this scroll blanks them. Those
// with new text to their right are left out. They're usually part of a log's line, as a timestamp
// is, and cost less when they're painted along with it.
pub fn Scroll.cells_to_put_back(self, shown: Screen, wanted: Screen) -> List<Size> {
  columns = wanted.size.columns
  empty = List.filled(columns, Cell {})
  var cells = List<Size>()
  for row in @margins.top..=@margins.bottom {
    (before, goal) = (shown.row(row), wanted.row(row))
    after = if @blanks(row) { empty[..] } else { shown.row(row + @lines) }
    row_start = cells.size
    for column, cell in goal {
      if after[column] == cell { continue }
      if before[column] == cell {
        cells.push(row * columns + column)
      } else if not cell.is_blank() {
        cells.truncate(row_start)
      }
    }
  }

  cells
}

// Says whether these cells, which are in order, can be painted without holding up an echo for long.
pub fn are_quick_to_paint(cells: [Size], wanted: Screen) -> Bool {
  var cost = 0
  for index, at in cells {
    if cells.get(index - 1) != at - 1 { cost += row_overhead }
    if not wanted.cells[at].is_blank() { cost += 1 }
  }

  cost <= most_to_put_back
}

// Each stale row votes for the distance to any shown row that has its text.
fn likely_distances(shown: Screen, wanted: Screen) -> List<Int> {
  shown_prints = List.filled_by(shown.size.rows, row => screen.fingerprint(shown.row(row)))
  var votes = Map<Int, Int>()
  for row, shown_here in shown_prints {
    print = screen.fingerprint(wanted.row(row))
    if print == 0 or print == shown_here { continue }
    for source, shown_there in shown_prints {
      if shown_there == print { votes.increment(source - row) }
    }
  }

  ranked = votes.entry_list().sorted_by(vote => (-vote.value, vote.key.abs()))
  ranked.first_items(most_distances).map(vote => vote.key)
}

// What becomes of a row if it's given the text of another, and what if it's left blank.
data Outcome { moved: Change?, blanked: Change }

data Change { bytes_saved: Int, loses_right_text: Bool }

// `moved` is none if there's no such other row, or it has text that doesn't belong in this one.
fn outcome(shown: Screen, wanted: Screen, row: Size, lines: Int) -> Outcome {
  proved require shown.size == wanted.size and row < wanted.size.rows
  claim result.is_right(shown, wanted, row, lines)

  before = shown.row(row)
  goal = wanted.row(row)
  blanked = change(before, List.filled(goal.size, Cell {}), goal)
  if not (0 <= row + lines < shown.size.rows) { return Outcome { moved: none, blanked } }

  after = shown.row(row + lines)
  for column, cell in after {
    if cell != goal[column] and cell != Cell {} { return Outcome { moved: none, blanked } }
  }

  Outcome { moved: change(before, after, goal), blanked }
}

fn change(before: [Cell], after: [Cell], goal: [Cell]) -> Change {
  claim result.bytes_saved == work_in_row(before, goal) - work_in_row(after, goal)

  // A colored blank counts as text here, since it may be a lamp or a gauge.
  var loses_right_text = false
  for column, cell in goal {
    if before[column] == cell and after[column] != cell and cell != Cell {} {
      loses_right_text = true
    }
  }

  Change { bytes_saved: repair_cost(before, goal) - repair_cost(after, goal), loses_right_text }
}

// A rough count of bytes. Blanks are left out, since erasing costs little.
fn repair_cost(row: [Cell], goal: [Cell]) -> Int {
  claim result == work_in_row(row, goal)

  var cost = if row == goal { 0 } else { row_overhead }
  for column, cell in goal {
    invariant cost
      == (if row == goal { 0 } else { row_overhead })
        + range_list(0, column).count(at => row.get(at) != goal[at] and not goal[at].is_blank())

    if row[column] != cell and not cell.is_blank() { cost += 1 }
  }

  cost
}

// Consecutive rows that can all take the text that would be moved into them.
data Run { first: Size, last: Size }

fn fitting_runs(outcomes: [Outcome], lines: Int, inside: Margins) -> List<Run> {
  var runs = List<Run>()
  for row, outcome in outcomes {
    if outcome.moved is none or not (inside.has(row) and inside.has(row + lines)) { continue }
    if edit runs.last() is some(run) and run.last == row - 1 {
      run.last = row
    } else {
      runs.push(Run { first: row, last: row })
    }
  }

  runs
}

// Returns the scroll that fills the most of the run without doing harm.
fn harmless_part(run: Run, lines: Int, outcomes: [Outcome], may_blank: Bool) -> Scroll? {
  claim if result is some(scroll) { scroll.lines == lines }

  for dropped in 0..=run.last - run.first {
    margins = if lines > 0 {
      Margins { top: run.first + dropped, bottom: run.last + lines }
    } else {
      Margins { top: run.first + lines, bottom: run.last - dropped }
    }

    scroll = Scroll { margins, lines }
    if scroll.is_harmless(outcomes, may_blank) { return scroll }
  }

  none
}

// Only the rows whose text is pushed out need a look. The others' text moves to where it belongs.
fn Scroll.is_harmless(self, outcomes: [Outcome], may_blank: Bool) -> Bool {
  for row in @margins.top..=@margins.bottom {
    if @margins.has(row - @lines) or (may_blank and @blanks(row)) { continue }
    if @change_at(row, outcomes).loses_right_text { return false }
  }

  true
}

fn Scroll.saving(self, outcomes: [Outcome]) -> Int {
  claim every row in @margins.top..=@margins.bottom {
    row < outcomes.size and (@blanks(row) or outcomes[row].moved is not none)
  }

  claim result < range_list(@margins.top, @margins.bottom + 1).sum(row => @saved_at(row, outcomes))

  var saving = -scroll_overhead - @lines.abs()
  for row in @margins.top..=@margins.bottom { saving += @change_at(row, outcomes).bytes_saved }
  saving
}

pub fn Scroll.blanks(self, row: Size) -> Bool { not @margins.has(row + @lines) }

fn Scroll.change_at(self, row: Size, outcomes: [Outcome]) -> Change {
  if @blanks(row) { return outcomes[row].blanked }
  outcomes[row].moved else panic("a scroll only fills the rows of its run")
}
