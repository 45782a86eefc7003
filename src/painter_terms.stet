// The terms that the painter's claims are written in. None of this runs.
part of painter

// How far the distant screen is from the wanted one. Each part matters more than those after it.
// The stale cells can't come first, since a scroll may blank more of them than it puts right.
spec fn Painter.backlog(self) -> (Int, Int, Int) {
  is_cursor_astray = @wanted.cursor is some(place)
    and @distant.cursor != Cursor { row: place.row, column: place.column }
  loose_ends = Int(@distant.screen.modes != @wanted.modes)
    + Int(is_cursor_astray)
    + Int(not @distant.output.is_empty())
  (
    scroll.work_left(@distant.screen, @wanted),
    stale_cells(@distant.screen.cells, @wanted.cells),
    loose_ends,
  )
}

spec fn stale_cells(shown: [Cell], wanted: [Cell]) -> Int {
  range_list(0, wanted.size).count(at => shown.get(at) != wanted[at])
}

// The most turns that can go by without repairing this cell. Each turn of `everything` comes at
// least a cell nearer to it, and each of the turns between two of those uses up some head start.
spec fn Painter.longest_wait(self, at: Int) -> Int {
  @lanes.everything.distance(at) * (@lanes.turns.head_starts() + 1)
    + @lanes.turns.head_starts_left()
}

spec fn Painter.is_waiting_in(self, lane: Lane, at: Int) -> Bool {
  (row, column) = (at / @wanted.size.columns, at % @wanted.size.columns)
  @is_stale(at) and match lane {
    :cursor_line => @wanted.cursor is some(place) and place.row == row
    :urgent => region.is_marked(@urgent_regions, row + 1, column + 1)
    :everything => true
  }
}

// The first of the lanes that has something to send, and some of its head start left.
spec fn Painter.lane_due(self) -> Lane {
  (line, urgent) = (@lanes.turns.cursor_line, @lanes.turns.urgent)
  is_line_stale = @distant.screen.modes != @wanted.modes
    or any at in 0..@wanted.cells.size { @is_waiting_in(:cursor_line, at) }
  is_urgent_stale = any at in 0..@wanted.cells.size { @is_waiting_in(:urgent, at) }
  if is_line_stale and line.used < line.head_start { return :cursor_line }
  if is_urgent_stale and urgent.used < urgent.head_start { return :urgent }
  :everything
}

// Says whether a cell that was waiting in this lane has been repaired, or has had its row scrolled.
spec fn Painter.has_served(self, earlier: Painter, lane: Lane) -> Bool {
  any at in 0..@wanted.cells.size {
    earlier.is_waiting_in(lane, at)
      and (not @is_stale(at)
        or any Distant.scroll(_, made) returned _ { made.margins.has(at / @wanted.size.columns) })
  }
}

// Says whether the turn went to the lane that was due, and was charged to it. With marks, it may
// be spent on a line that's under way, or on another of a log's rows.
spec fn Painter.was_fair(self, earlier: Painter, sent: Str) -> Bool {
  lane = earlier.lane_due()
  are_modes_due = lane is :cursor_line and earlier.distant.screen.modes != @wanted.modes
  @lanes.turns.is_charged(earlier.lanes.turns, lane, sent.size)
    and if are_modes_due {
      @distant.screen.modes == @wanted.modes
    } else {
      not @marked.is_empty() or @has_served(earlier, lane)
    }
}
