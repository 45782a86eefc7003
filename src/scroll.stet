// Finds text that the distant terminal already has in the wrong rows, and can move cheaply.
import ./escapes { Margins }
import ./screen { Cell, Screen }

// Moves the text within `margins` up by `lines`, or down if that's negative.
pub data Scroll { margins: Margins, lines: Int }

// Roughly what it costs in bytes to set the margins and go to one, and to go to a row.
const scroll_overhead = 16
const row_overhead = 4

// How many of the likeliest distances are looked at closely.
const most_distances = 3

// Returns the scroll that saves the most bytes, among those that include `row`.
//
// A scroll never puts wrong text on the screen. Nor does it push out text that's right where it is,
// or a busy log could keep wiping out a note beside it. But in a long jump some characters always
// match by chance, so `may_blank` lets it lose those in the rows that it leaves blank.
pub fn find(shown: Screen, wanted: Screen, row: Size, may_blank: Bool) -> Scroll? {
  var best: Scroll? = none, best_saving = 0
  for lines in likely_distances(shown, wanted) {
    outcomes = List.filled_by(wanted.size.rows, each_row => outcome(shown, wanted, each_row, lines))
    for run in fitting_runs(outcomes) {
      scroll = harmless_part(run, lines, outcomes, may_blank) else continue
      saving = scroll.saving(outcomes)
      if scroll.margins.has(row) and saving > best_saving { (best, best_saving) = (scroll, saving) }
    }
  }

  best
}

// Each stale row votes for the distance to any shown row that has its text.
fn likely_distances(shown: Screen, wanted: Screen) -> List<Int> {
  shown_prints = List.filled_by(shown.size.rows, row => fingerprint(shown.row(row)))
  var votes = Map<Int, Int>()
  for row, shown_here in shown_prints {
    print = fingerprint(wanted.row(row))
    if print == 0 or print == shown_here { continue }
    for source, shown_there in shown_prints {
      if shown_there == print { votes.increment(source - row) }
    }
  }

  ranked = votes.entry_list().sorted_by(vote => (-vote.value, vote.key.abs()))
  ranked.first_items(most_distances).map(vote => vote.key)
}

// It's 0 for a row with no text.
fn fingerprint(row: [Cell]) -> Int {
  var hash = 0
  for cell in row { hash = hash *% 1_000_003 +% (Int(cell.char) - Int(' ')) }
  hash
}

// What becomes of a row if it's given the text of another, and what if it's left blank.
data Outcome { moved: Change?, blanked: Change }

data Change { bytes_saved: Int, loses_right_text: Bool }

// `moved` is none if there's no such other row, or it has text that doesn't belong in this one.
fn outcome(shown: Screen, wanted: Screen, row: Size, lines: Int) -> Outcome {
  before = shown.row(row)
  goal = wanted.row(row)
  blanked = change(before, List.filled(goal.size, Cell {}), goal)
  if not (0 <= row + lines < shown.size.rows) { return Outcome { moved: none, blanked } }

  after = shown.row(row + lines)
  for column, cell in after {
    if cell != goal[column] and cell != Cell {} { return Outcome { moved: none, blanked } }
  }

  Outcome { moved: change(before, after, goal), blanked }
}

fn change(before: [Cell], after: [Cell], goal: [Cell]) -> Change {
  // A colored blank counts as text here, since it may be a lamp or a gauge.
  var loses_right_text = false
  for column, cell in goal {
    if before[column] == cell and after[column] != cell and cell != Cell {} {
      loses_right_text = true
    }
  }

  Change { bytes_saved: repair_cost(before, goal) - repair_cost(after, goal), loses_right_text }
}

// A rough count of bytes. Blanks are left out, since erasing costs little.
fn repair_cost(row: [Cell], goal: [Cell]) -> Int {
  var cost = if row == goal { 0 } else { row_overhead }
  for column, cell in goal {
    if row[column] != cell and not cell.is_blank() { cost += 1 }
  }

  cost
}

// Consecutive rows that can all take the text that would be moved into them.
data Run { first: Size, last: Size }

fn fitting_runs(outcomes: [Outcome]) -> List<Run> {
  var runs = List<Run>()
  for row, outcome in outcomes {
    if outcome.moved is none { continue }
    if edit runs.last() is some(run) and run.last == row - 1 {
      run.last = row
    } else {
      runs.push(Run { first: row, last: row })
    }
  }

  runs
}

// Returns the scroll that fills the most of the run without doing harm.
fn harmless_part(run: Run, lines: Int, outcomes: [Outcome], may_blank: Bool) -> Scroll? {
  for dropped in 0..=run.last - run.first {
    margins = if lines > 0 {
      Margins { top: run.first + dropped, bottom: run.last + lines }
    } else {
      Margins { top: run.first + lines, bottom: run.last - dropped }
    }

    scroll = Scroll { margins, lines }
    if scroll.is_harmless(outcomes, may_blank) { return scroll }
  }

  none
}

// Only the rows whose text is pushed out need a look. The others' text moves to where it belongs.
fn Scroll.is_harmless(self, outcomes: [Outcome], may_blank: Bool) -> Bool {
  for row in @margins.top..=@margins.bottom {
    if @margins.has(row - @lines) or (may_blank and @blanks(row)) { continue }
    if @change_at(row, outcomes).loses_right_text { return false }
  }

  true
}

fn Scroll.saving(self, outcomes: [Outcome]) -> Int {
  var saving = -scroll_overhead - @lines.abs()
  for row in @margins.top..=@margins.bottom { saving += @change_at(row, outcomes).bytes_saved }
  saving
}

pub fn Scroll.blanks(self, row: Size) -> Bool { not @margins.has(row + @lines) }

fn Scroll.change_at(self, row: Size, outcomes: [Outcome]) -> Change {
  if @blanks(row) { return outcomes[row].blanked }
  outcomes[row].moved else panic("a scroll only fills the rows of its run")
}
