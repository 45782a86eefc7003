// Why a scroll that's reckoned to save bytes really leaves less work, and where its cells end up.
part of scroll

spec fn Outcome.is_right(self, shown: Screen, wanted: Screen, row: Int, lines: Int) -> Bool {
  require shown.size == wanted.size, 0 <= row < wanted.size.rows

  goal = wanted.row(row)
  before = work_in_row(shown.row(row), goal)
  @blanked.bytes_saved == before - work_in_row(blank_row(shown.size.columns), goal)
    and if @moved is some(moved) {
      0 <= row + lines < shown.size.rows
        and moved.bytes_saved == before - work_in_row(shown.row(row + lines), goal)
    }
}

spec fn are_right(outcomes: [Outcome], shown: Screen, wanted: Screen, lines: Int) -> Bool {
  shown.size == wanted.size
    and outcomes.size == wanted.size.rows
    and every row, outcome in outcomes { outcome.is_right(shown, wanted, row, lines) }
}

spec fn Scroll.saved_at(self, row: Int, outcomes: [Outcome]) -> Int {
  outcome = outcomes.get(row) else return 0
  if @margins.top <= row + @lines <= @margins.bottom {
    outcome.moved?.bytes_saved else 0
  } else {
    outcome.blanked.bytes_saved
  }
}

proof fn saving_is_real(scroll: Scroll, outcomes: [Outcome], shown: Screen, wanted: Screen) {
  require are_right(outcomes, shown, wanted, scroll.lines)
  require every row in scroll.margins.top..=scroll.margins.bottom {
    row < outcomes.size and (scroll.blanks(row) or outcomes[row].moved is not none)
  }

  claim if range_list(scroll.margins.top, scroll.margins.bottom + 1)
        .sum(row => scroll.saved_at(row, outcomes))
      > 0 {
    scroll.helps(shown, wanted)
  }

  spec top = scroll.margins.top
  spec end = scroll.margins.bottom + 1
  spec rows = wanted.size.rows
  if top < end {
    spec before = range_list(0, rows).map(row => work_in_row(shown.row(row), wanted.row(row)))
    spec after =
      range_list(0, rows).map(row => work_in_row(scroll.row_after(shown, row), wanted.row(row)))
    spec saved = range_list(top, end).map(row => scroll.saved_at(row, outcomes))

    part_falls(before, after, saved, top)
    prove before.sum() == work_left(shown, wanted)
  }
}

// If some items in a row fall by `falls`, the total falls by their sum.
proof fn part_falls(before: [Int], after: [Int], falls: [Int], start: Int) {
  require after.size == before.size, 0 <= start, start + falls.size <= before.size
  require every at in 0..before.size {
    after[at] == before[at] - (if start <= at < start + falls.size { falls[at - start] } else { 0 })
  }

  claim after.sum() == before.sum() - falls.sum()

  if falls.size > 0 {
    part_falls(before.with_item_at(start, after[start]), after, falls[1..], start + 1)
  }
}

// The cells that a scroll leaves in its rows, from the first of them up to the row `end`.
pub spec fn Scroll.rows_after(self, shown: Screen, end: Int) -> [Cell] {
  require @margins.top <= end <= shown.size.rows, @margins.bottom < shown.size.rows
  claim result.size == (end - @margins.top) * shown.size.columns
  decreases end

  if end == @margins.top { [] } else { @rows_after(shown, end - 1) + @row_after(shown, end - 1) }
}

proof fn Scroll.has_each_row(self, shown: Screen, end: Int, row: Int) {
  require @margins.top <= row < end <= shown.size.rows, @margins.bottom < shown.size.rows

  spec start = (row - @margins.top) * shown.size.columns
  spec stop = start + shown.size.columns
  claim stop <= @rows_after(shown, end).size
    and @rows_after(shown, end)[start..stop] == @row_after(shown, row)

  decreases end

  if row < end - 1 { @has_each_row(shown, end - 1, row) }
}

pub proof fn Scroll.fills_its_rows(self, shown: Screen, after: Screen) {
  require @margins.top <= @margins.bottom < shown.size.rows, after.size == shown.size
  require after.cells
    == shown.cells[..@margins.top * shown.size.columns]
      + @rows_after(shown, @margins.bottom + 1)
      + shown.cells[(@margins.bottom + 1) * shown.size.columns..]
  claim every row in 0..shown.size.rows { after.row(row) == @row_after(shown, row) } by {
    if @margins.top <= row <= @margins.bottom { @has_each_row(shown, @margins.bottom + 1, row) }
  }
}
