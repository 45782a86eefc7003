// What follows from the painter's claims about a single turn, over any number of turns. They're
// for a painter with no marked lines.
part of painter

// Once the program is quiet, the painter comes to rest, with nothing left to send.
pub fn catch_up(edit painter: Painter) {
  proved require painter.marked.is_empty()
  claim terminates
  claim painter.wanted == old painter.wanted and painter.backlog() == (0, 0, 0)

  loop {
    decreases (painter.backlog().0, painter.backlog().1, painter.backlog().2)

    if painter.next() is none { return }
  }
}

// Gives the painter any frames at all, one before each turn, and returns how many turns leave the
// cell `at` stale before one of them doesn't.
pub fn turns_waited(edit painter: Painter, frames: [Screen], at: Size) -> Size {
  proved require painter.marked.is_empty() and at < painter.wanted.cells.size
  proved require every frame in frames {
    frame.size == painter.wanted.size
      and screen.can_be_painted(frame.cells)
      and modes.are_in_order(frame.modes)
  }

  claim result < old painter.wanted.cells.size * (old painter.lanes.turns.head_starts() + 1)

  spec first_wait = painter.longest_wait(at)
  for waited, frame in frames {
    invariant painter.wanted.size == old painter.wanted.size
    invariant 0 <= painter.longest_wait(at) <= first_wait - waited

    painter.want(frame)
    if painter.distant.screen.cells[at] == frame.cells[at] { return waited }
    _ = painter.next()
    if painter.distant.screen.cells[at] == frame.cells[at] { return waited }
  }

  frames.size
}

proof fn repairs_help(before: Screen, after: Screen, wanted: Screen, repaired: Int) {
  require before.size == wanted.size, after.size == wanted.size
  require screen.spoils_nothing(before.cells, after.cells, wanted.cells)
  require 0 <= repaired < wanted.cells.size
  require before.cells[repaired] != wanted.cells[repaired],
    after.cells[repaired] == wanted.cells[repaired]
  claim scroll.work_left(after, wanted) <= scroll.work_left(before, wanted)
  claim stale_cells(after.cells, wanted.cells) < stale_cells(before.cells, wanted.cells) by {
    spec all = range_list(0, wanted.cells.size)
    count_differs_at(
      all,
      repaired,
      at => before.cells.get(at) != wanted.cells[at],
      at => at != repaired and before.cells.get(at) != wanted.cells[at],
    )
  }

  prove every row in 0..wanted.size.rows {
    scroll.work_in_row(after.row(row), wanted.row(row))
      <= scroll.work_in_row(before.row(row), wanted.row(row))
  }
}
