// Decides what to send next. It keeps only the newest wanted screen, so stale frames are skipped.
part painter_terms, proofs/painter

import ./distant { Distant }
import ./escapes { Cursor }
import ./marks { Mark }
import ./modes
import ./region { Region }
import ./screen { Cell, Dimensions, Screen }
import ./scroll
import ./stroke
import ./sweep { Sweep }
import ./turns { Lane, Turns }
import ./whole { WholeLines }

pub type Painter {
  urgent_regions: List<Region>,
  marked: List<Mark>,
  wanted: Screen,
  distant: Distant,
  lanes: Lanes,
  lines: WholeLines,
  // Whether there has been a scroll since the distant screen was last up to date.
  has_scrolled: Bool = false,
}
  claim @distant.screen.size == @wanted.size
  claim screen.can_be_painted(@wanted.cells)
  claim modes.are_in_order(@wanted.modes) and modes.are_in_order(@distant.screen.modes)
  // Each lane has the cells that it's named for, wherever the cursor goes and whatever the size.
  claim @lanes.cursor_line.covered == cursor_line(@wanted)
  claim @lanes.urgent.covered == region.cover(@urgent_regions, @wanted.size)
  claim @lanes.everything.covered == List.filled(@wanted.cells.size, true)
  claim @lanes.turns.cursor_line.head_start == 64 + 3 * @wanted.size.columns
  claim @lanes.turns.urgent.head_start == 64 + 3 * @lanes.urgent.covered.count(is_in => is_in)
  claim if @marked.is_empty() { @lines.is_unused() }
  claim every method {
    @urgent_regions == old @urgent_regions and @marked == old @marked
  }

type Lanes {
  turns: Turns,
  cursor_line: Sweep,
  urgent: Sweep,
  everything: Sweep,
  // Whether `everything` has passed the end of the screen since that was last wiped.
  has_wrapped: Bool = false,
}

fn Lanes.new(wanted: Screen, urgent_regions: [Region]) -> Lanes {
  urgent = region.cover(urgent_regions, wanted.size)
  Lanes {
    turns: Turns.new(wanted.size.columns, urgent.count(is_covered => is_covered)),
    cursor_line: Sweep.new(cursor_line(wanted)),
    // This covers the favored cells too, so that a cell can't be missed by changing lanes.
    everything: Sweep.new(List.filled(urgent.size, true)),
    urgent: Sweep.new(urgent),
  }
}

// Says of each cell on the screen whether it's in the cursor's row.
fn cursor_line(wanted: Screen) -> List<Bool> {
  claim result.size == wanted.cells.size
  claim every at, is_covered in result {
    is_covered == (wanted.cursor is some(place) and place.row == at / wanted.size.columns)
  }

  row = wanted.cursor?.row
  columns = wanted.size.columns
  List.filled_by(wanted.cells.size, at => row == at / columns)
}

fn Lanes.sweep(self, lane: Lane) -> edit Sweep {
  match lane {
    :cursor_line => @cursor_line
    :urgent => @urgent
    :everything => @everything
  }
}

// With nothing waiting, it's fair to start again, and the next page is painted from its top.
fn Lanes.rest(edit self) {
  @turns.rest()
  for lane in Lane.all { @sweep(lane).position = 0 }
}

pub fn Painter.new(size: Dimensions, urgent: [Region], marked: [Mark]) -> Painter {
  claim result.urgent_regions == urgent + marks.urgent_parts(marked, urgent)
  claim result.marked == marked

  urgent_regions = urgent + marks.urgent_parts(marked, urgent)
  wanted = Screen.new(size)
  lanes = Lanes.new(wanted, urgent_regions)
  lines = WholeLines.new(marked, size)
  Painter { urgent_regions, marked, wanted, distant: Distant.new(size), lanes, lines }
}

pub fn Painter.want(
  edit self,
  take wanted: Screen,
  is_after_resize: Bool = false,
  scrolled: [Size] = [],
) {
  proved require screen.can_be_painted(wanted.cells) and modes.are_in_order(wanted.modes)
  claim @wanted == old wanted

  // A new frame sends no cell to the back of the line, unless it comes with a resize.
  claim if not is_after_resize and @wanted.size == old @wanted.size {
    @distant.screen == old @distant.screen
      and @lanes.turns.cursor_line.used == old @lanes.turns.cursor_line.used
      and @lanes.turns.urgent.used == old @lanes.turns.urgent.used
      and every at in 0..@wanted.cells.size { @longest_wait(at) == old @longest_wait(at) }
  }

  // After a resize, there's no telling what the distant terminal has done with its text, even
  // if it has come back to the same size.
  if is_after_resize or wanted.size != @wanted.size {
    @distant.start_over(wanted.size)
    @lanes = Lanes.new(wanted, @urgent_regions)
    @lines = WholeLines.new(@marked, wanted.size)
  } else {
    @lines.follow(@distant.screen, @wanted, wanted, scrolled)
  }

  @lanes.cursor_line.covered = cursor_line(wanted)
  @wanted = wanted
}

// Returns the bytes that wipe the distant screen, whatever has happened to it. It's then painted as
// it was at the start.
pub fn Painter.repaint(edit self) -> Text {
  // The record keeps no cell that was sent before, so catching up sends all the text again.
  claim every cell in @distant.screen.cells { cell == Cell {} }
  claim @wanted == old @wanted and @distant.output.is_empty()
  claim @lanes.turns.head_starts_left() == @lanes.turns.head_starts()

  @distant.recover()
  @lanes = Lanes.new(@wanted, @urgent_regions)
  @lines.start_over()
  @distant.take_output()
}

// Returns the next few bytes to send, or none if the distant screen is up to date. They all have
// to be sent, so call this only when the link is ready for more.
pub fn Painter.next(edit self) -> Text? {
  claim if result is none {
    @distant.screen.cells == @wanted.cells and @distant.screen.modes == @wanted.modes
  }

  claim if result is none and @wanted.cursor is some(place) {
    @distant.cursor.row == place.row and @distant.cursor.column == place.column
  }

  claim @wanted == old @wanted

  // Whatever it sends brings the screens nearer together, and none of it is kept back. But a marked
  // line may be wiped, or finished with text that's no longer wanted.
  claim if result is not none and @marked.is_empty() { @backlog() < old @backlog() }
  claim @distant.output.is_empty()

  // The favored lanes go first, and have their head starts back once the text is up to date.
  claim if old @distant.screen.cells == @wanted.cells {
    @lanes.turns.head_starts_left() == @lanes.turns.head_starts()
  } else {
    result is some(sent) and @was_fair(old self, sent)
  }

  // With no marks, each turn repairs a stale cell or shortens its wait, for every cell at once.
  claim every at in 0..@wanted.cells.size {
    if @marked.is_empty() and old @is_stale(at) and @is_stale(at) {
      @longest_wait(at) < old @longest_wait(at)
    }
  }

  @lines.forget_finished(@distant.screen, @wanted)
  if @is_text_stale() { return @take_turn() }

  @lanes.rest()
  @has_scrolled = false
  output = @place_cursor()
  if output.is_empty() { none } else { output }
}

// Returns the bytes that make the distant cursor as it's wanted, however stale the text is.
pub fn Painter.place_cursor(edit self) -> Text {
  claim @distant.screen.modes == @wanted.modes and @distant.output.is_empty()
  claim if @wanted.cursor is some(place) {
    @distant.cursor == Cursor { row: place.row, column: place.column }
  }

  // It sends nothing if there's nothing to put right.
  claim if not result.is_empty() { old @backlog().2 > 0 }

  // It spoils no cell, and sends none to the back of the line.
  claim @distant.screen.cells == old @distant.screen.cells
  claim @wanted == old @wanted and identical(@lanes, old @lanes)

  if @wanted.cursor is some(place) { @distant.move_to(place) }
  @distant.set_modes(@wanted.modes)
  @distant.take_output()
}

// Returns the last bytes to send, which leave the distant terminal fit for another program.
pub fn Painter.finish(edit self) -> Text {
  @distant.release(@wanted.cursor)
  @distant.take_output()
}

pub fn Painter.wants_cursor(self) -> Bool { @wanted.cursor is not none }
pub fn Painter.favors_line(self) -> Bool { @lanes.turns.cursor_line.may_go() }
pub fn Painter.are_modes_stale(self) -> Bool { @distant.screen.modes != @wanted.modes }
pub fn Painter.is_text_stale(self) -> Bool { @distant.screen.cells != @wanted.cells }

// Says whether every cell has had its turn since the distant screen was last wiped.
pub fn Painter.has_gone_round(self) -> Bool { @lanes.has_wrapped or not @is_text_stale() }

pub fn Painter.is_stale(self, at: Int) -> Bool {
  @distant.screen.cells.get(at) != @wanted.cells.get(at)
}

pub fn Painter.stale_in(self, lane: Lane) -> List<Size> {
  var cells = List<Size>()
  for at, is_covered in @lanes.sweep(lane).covered {
    if is_covered and @is_stale(at) { cells.push(at) }
  }

  cells
}

fn Painter.take_turn(edit self) -> Text {
  proved require @distant.screen.cells != @wanted.cells
  claim if @marked.is_empty() { @backlog() < old @backlog() }
  claim @was_fair(old self, result)
  claim every at in 0..@wanted.cells.size {
    if @marked.is_empty() and @is_stale(at) and old @is_stale(at) {
      @longest_wait(at) < old @longest_wait(at)
    }
  }

  // Typing depends on the modes, so they count as part of the cursor's line.
  are_modes_stale = @are_modes_stale()
  lane = @lanes.turns.choose(
    is_line_stale: are_modes_stale or @next_stale(:cursor_line) is not none,
    is_urgent_stale: @next_stale(:urgent) is not none,
  )

  prove lane == @lane_due()
  if lane is :cursor_line and are_modes_stale {
    @distant.set_modes(@wanted.modes)
  } else {
    @advance(lane)
  }

  output = @distant.take_output()
  @lanes.turns.charge(lane, output.size)
  output
}

// A turn that scrolls also paints, so that endless scrolling can't hold a sweep still.
fn Painter.advance(edit self, lane: Lane) {
  claim if @marked.is_empty() {
    (@backlog().0, @backlog().1) < (old @backlog().0, old @backlog().1)
  }

  claim if @marked.is_empty() { not @distant.output.is_empty() }
  claim if @marked.is_empty() { @has_served(old self, lane) }
  claim if @marked.is_empty() and lane is :everything {
    every at in 0..@wanted.cells.size {
      if @is_stale(at) {
        @lanes.everything.distance(at) < old @lanes.everything.distance(at)
      }
    }
  }

  claim if lane is not :everything { @lanes.everything == old @lanes.everything }

  if @lines.resume(edit @distant, @wanted, lane) { return }
  @scroll_toward(@next_stale(lane) else panic("the lane that's chosen has a stale cell"))
  spec scrolled = @distant.screen
  start = @next_stale(lane) else return
  if lane is :everything and start < @lanes.everything.position { @lanes.has_wrapped = true }
  end = @paint_from(start, lane)
  @lanes.sweep(lane).position = end
  if @marked.is_empty() {
    proof repairs_help(scrolled, @distant.screen, @wanted, start)
  }
}

// Returns where the lane's sweep goes on from.
fn Painter.paint_from(edit self, start: Size, lane: Lane) -> Size {
  claim @wanted == old @wanted and identical(@lanes, old @lanes)
  claim if @marked.is_empty() {
    start < result <= @wanted.cells.size
      and every at in start..result { not @is_stale(at) }
      and screen.spoils_nothing(old @distant.screen.cells, @distant.screen.cells, @wanted.cells)
      and if old @is_stale(start) { not @distant.output.is_empty() }
  }

  if @lines.line_at(@wanted.start_of(start)) is some(line) {
    was_served = @lines.serve(edit @distant, @wanted, line, lane)
    return if was_served { max(line.end, start + 1) } else { start }
  }

  @paint_unmarked(start, @lanes.sweep(lane).stretch_end(start, @wanted.size.columns))
}

// Makes a stroke that stops short of the marked lines, and returns where it ended.
fn Painter.paint_unmarked(edit self, start: Size, limit: Size) -> Size {
  first = @wanted.start_of(start)
  fence = max(@lines.next_line_start(first) else @wanted.cells.size, start + 1)
  end = min(limit, fence)
  reach = end - 1 + @wanted.cells[end - 1].width()
  @lines.make_way(edit @distant, first, @wanted.cells[first..reach])
  stroke.paint(edit @distant, @wanted, start, end, fence)
}

fn Painter.scroll_toward(edit self, stale: Size) {
  claim @distant.screen == old @distant.screen or not @distant.output.is_empty()
  claim @distant.screen == old @distant.screen
    or any Distant.scroll(_, made) returned _ { made.margins.has(stale / @wanted.size.columns) }
  claim not @marked.is_empty()
    or @distant.screen == old @distant.screen
    or scroll.work_left(@distant.screen, @wanted) < old scroll.work_left(@distant.screen, @wanted)

  row = stale / @wanted.size.columns
  free_rows = @lines.rows_free_to_scroll(row, @wanted.size) else return
  found =
    scroll.find(@distant.screen, @wanted, row, free_rows, may_blank: not @has_scrolled) else return
  if not @lines.allow(found, @distant.screen, @wanted) { return }
  lost = @without_stale_lines(found.cells_to_put_back(@distant.screen, @wanted))
  can_put_back = scroll.are_quick_to_paint(lost, @wanted)

  // A larger loss is left to the sweeps, so it mustn't happen again until they've caught up.
  if @has_scrolled and not can_put_back { return }
  spec work_before = scroll.work_left(@distant.screen, @wanted)
  @distant.scroll(found)
  prove scroll.work_left(@distant.screen, @wanted) < work_before
  @has_scrolled = true
  if can_put_back { @put_back(lost) }
}

// A marked line is worth putting back only if all of it is right.
fn Painter.without_stale_lines(self, cells: [Size]) -> List<Size> {
  var kept = List<Size>()
  for run in cells.chunks_by(at => @lines.line_at(@wanted.start_of(at))) {
    is_stale = @lines.line_at(@wanted.start_of(run[0])) is some(line)
      and line.differs(@distant.screen, @wanted)
    if not is_stale { kept.extend(run) }
  }

  kept
}

fn Painter.put_back(edit self, cells: [Size]) {
  claim if @marked.is_empty() {
    scroll.work_left(@distant.screen, @wanted) <= old scroll.work_left(@distant.screen, @wanted)
  }

  for at in cells {
    spec before = @distant.screen
    if @distant.screen.cells[at] == @wanted.cells[at] { continue }
    if @lines.line_at(@wanted.start_of(at)) is some(line) {
      @lines.put_back(edit @distant, @wanted, line)
      continue
    }

    _ = @paint_unmarked(at, at + 1)
    if @marked.is_empty() {
      proof repairs_help(before, @distant.screen, @wanted, at)
    }
  }
}

fn Painter.next_stale(self, lane: Lane) -> Size? {
  claim if result is some(at) { at < @wanted.cells.size and @is_waiting_in(lane, at) }
  claim if result is none {
    every at in 0..@wanted.cells.size { not @is_waiting_in(lane, at) }
  }

  @lanes.sweep(lane).next_stale(@distant.screen.cells, @wanted.cells)
}
