// Paints the marked regions a line at a time, and keeps other updates from damaging their lines.
import ./distant { Distant }
import ./draft { Draft, Line }
import ./escapes { Margins }
import ./log { MarkedLog }
import ./marks { Mark }
import ./region { Rectangle }
import ./screen { Cell, Dimensions, Screen }
import ./scroll { Scroll }
import ./turns { Lane }

const most_unfinished = 3

// A line that's under way, and the lane that last took it up.
data Job { draft: Draft, lane: Lane }

pub type WholeLines {
  columns: screen.Length,
  areas: List<Rectangle>,
  logs: List<MarkedLog>,
  // The first is the one to finish when there's no room for another.
  jobs: List<Job> = [],
  // The lanes that have found too many lines unfinished to begin one, in the order that they asked.
  waiting: List<Lane> = [],
}
  claim @jobs.size <= 3

pub spec fn WholeLines.is_unused(self) -> Bool {
  @areas.is_empty() and @logs.is_empty() and @jobs.is_empty()
}

pub fn WholeLines.new(marked: [Mark], size: Dimensions) -> WholeLines {
  areas = marked.filter_map(mark => mark.area.on_screen(size))
  logs = marked
    .filter(mark => mark.kind is :log)
    .filter_map(mark => MarkedLog.new((try mark.area.on_screen(size)).rows))
  WholeLines { columns: size.columns, areas, logs }
}

// Call this when the distant screen has been wiped.
pub fn WholeLines.start_over(edit self) {
  @jobs.clear()
  @waiting.clear()
  for edit each in @logs { each.start_over() }
}

fn WholeLines.line(self, area: Rectangle, row: Size) -> Line {
  Line { start: row * @columns + area.left, end: row * @columns + area.right + 1 }
}

pub fn WholeLines.line_at(self, at: Size) -> Line? {
  (row, column) = (at / @columns, at % @columns)
  area = try @areas.first_where(each => each.rows.has(row) and each.left <= column <= each.right)
  @line(area, row)
}

// Returns where the next line starts, after a cell that isn't in one.
pub fn WholeLines.next_line_start(self, at: Size) -> Size? {
  starts = @areas.filter_map(area => {
    row = max(at / @columns + Int(at % @columns >= area.left), area.rows.top)
    if area.rows.has(row) { @line(area, row).start } else { none }
  })

  starts.min()
}

// `scrolled` has the top rows of the logs that were seen to scroll between the two frames.
pub fn WholeLines.follow(
  edit self,
  shown: Screen,
  before: Screen,
  after: Screen,
  scrolled: [Size],
) {
  @forget_finished(shown, before)
  for edit each in @logs {
    each.follow(shown, before, after, scrolled.has(each.rows.top))
  }
}

fn WholeLines.flowing_log(self, line: Line) -> Size? {
  @logs.find_where(each => each.is_flowing and each.rows.has(line.start / @columns))
}

// A line that's under way needs no more if the program has changed it to just what's shown. In a
// log, that row may have another line by now, so all of the log has to match.
pub fn WholeLines.forget_finished(edit self, shown: Screen, wanted: Screen) {
  @jobs = @jobs.filter(job => @with_its_log(job.draft.line).differs(shown, wanted))
  if @jobs.is_empty() { @waiting.clear() }
}

fn WholeLines.with_its_log(self, line: Line) -> Line {
  rows = @logs[@flowing_log(line) else return line].rows
  Line { start: rows.top * @columns, end: (rows.bottom + 1) * @columns }
}

// Goes on with the line that this lane has under way, or returns false if it has none. One that
// the cursor has left waits for a sweep to reach it.
pub fn WholeLines.resume(edit self, edit distant: Distant, wanted: Screen, lane: Lane) -> Bool {
  found = @jobs.find_where(job => {
    job.lane == lane and (lane is not :cursor_line or @row_of(job) == wanted.cursor?.row)
  })

  @add_stroke(edit distant, found else return false)
  true
}

fn WholeLines.row_of(self, job: Job) -> Size { job.draft.line.start / @columns }

fn WholeLines.find_job(self, line: Line) -> Size? {
  @jobs.find_where(job => job.draft.line == line)
}

// Gives a stale line its turn. Returns false if that went to making room for it.
pub fn WholeLines.serve(
  edit self,
  edit distant: Distant,
  wanted: Screen,
  line: Line,
  lane: Lane,
) -> Bool {
  if @find_job(line) is some(index) {
    @take_over(edit distant, index, lane)
  } else if not @ask_for_room(lane) {
    @add_stroke(edit distant, 0)
    return false
  } else if @flowing_log(line) is some(index) {
    @serve_log(edit distant, wanted, index, line.start / @columns, lane)
  } else {
    @begin(edit distant, Draft.new(line, wanted, distant.screen), lane)
  }

  true
}

// A turn that scrolls also paints.
fn WholeLines.serve_log(
  edit self,
  edit distant: Distant,
  wanted: Screen,
  index: Size,
  stale_row: Size,
  lane: Lane,
) {
  proved require @jobs.size < most_unfinished
  claim distant.is_repainted(old distant)

  rows = @logs[index].rows

  // Before a line is painted, each of the others takes at most a scroll and a correction.
  for _ in 0..=2 * (rows.bottom - rows.top + 1) {
    job_rows = @jobs.map(job => @row_of(job) - rows.top)
    unfinished = job_rows.filter_map(row => Size.of(row))
    turn = log.Turn { row: stale_row - rows.top, is_for_cursor: lane is :cursor_line, unfinished }
    match @logs[index].step(wanted, turn) else return {
      :scroll(Scroll { margins, lines }) => {
        on_screen = Margins { top: rows.top, bottom: rows.top + margins.bottom }
        @scroll_up(edit distant, Scroll { margins: on_screen, lines })
        continue
      }
      :paint(row, cells) => @begin(edit distant, Draft.of_row(rows.top + row, cells), lane)
      :finish(row) =>
        @take_over(edit distant, job_rows.find(row) else panic("it's unfinished"), lane)
    }

    // A line that has changed and changed back takes no bytes.
    if not distant.output.is_empty() { return }
  }
}

fn WholeLines.scroll_up(edit self, edit distant: Distant, scroll: Scroll) {
  require scroll.margins.top < scroll.margins.bottom < distant.screen.size.rows, scroll.lines > 0

  distant.scroll(scroll)
  for edit job in @jobs {
    if scroll.margins.has(job.draft.line.start / @columns) {
      job.draft.move_back(scroll.lines * @columns)
    }
  }
}

fn WholeLines.take_over(edit self, edit distant: Distant, index: Size, lane: Lane) {
  @jobs[index].lane = lane
  @add_stroke(edit distant, index)
}

// Room is kept for the lanes that asked earlier, so a roaming cursor can't take all of it.
fn WholeLines.ask_for_room(edit self, lane: Lane) -> Bool {
  ahead = @waiting.find(lane) else @waiting.size
  has_room = @jobs.size + ahead < most_unfinished
  if has_room { @waiting.retain(each => each != lane) } else { @waiting.push_unique(lane) }
  has_room
}

fn WholeLines.begin(edit self, edit distant: Distant, take text: Draft, lane: Lane) {
  proved require @jobs.size < most_unfinished
  claim @jobs.size <= old @jobs.size or not distant.output.is_empty()

  @make_way_for(edit distant, text)
  text.begin(edit distant)
  if not text.is_finished() { @jobs.push(Job { draft: text, lane }) }
}

fn WholeLines.add_stroke(edit self, edit distant: Distant, index: Size) {
  claim @jobs.size <= old @jobs.size and distant.is_repainted(old distant)

  var job = @jobs.remove(index)
  @make_way_for(edit distant, job.draft)
  job.draft.add_stroke(edit distant, distant.output.size)
  if not job.draft.is_finished() { @jobs.insert(0, job) }
}

fn WholeLines.make_way_for(edit self, edit distant: Distant, text: Draft) {
  claim @jobs.size <= old @jobs.size and distant.is_repainted(old distant)
  decreases (@jobs.size, 2)

  (start, cells) = text.rest()
  @make_way(edit distant, start, cells)
}

// Call this before painting `cells` at the index `start`. A wide character that lies across either
// end would cost the line on that side a character, so that line is blanked until its turn.
pub fn WholeLines.make_way(edit self, edit distant: Distant, start: Size, cells: [Cell]) {
  claim @jobs.size <= old @jobs.size and distant.is_repainted(old distant)
  claim if old @is_unused() { @is_unused() and identical(distant, old distant) }
  decreases (@jobs.size, 1)

  last_cell = cells.last() else return
  if distant.screen.cells[start].shape is :right_half
      and @line_at(start - 1) is some(left)
      and left.end == start {
    @blank(edit distant, left)
  }

  last = start + cells.size - 1
  covered = distant.screen.cells[last]
  covers_text = covered.shape is :narrow | :left_half and covered != Cell {}
  if last_cell.shape is :right_half
      and covers_text
      and @line_at(last) is some(right)
      and right.start == last {
    @blank(edit distant, right)
  }
}

fn WholeLines.blank(edit self, edit distant: Distant, line: Line) {
  claim @jobs.size <= old @jobs.size and distant.is_repainted(old distant)
  decreases (@jobs.size, 0)

  if @find_job(line) is some(index) {
    var job = @jobs.remove(index)
    @make_way_for(edit distant, job.draft)
    job.draft.finish(edit distant)
  }

  line.wipe(edit distant, line.start)
}

// Returns the rows around this one that hold neither an unfinished line nor a log, which makes its
// own scrolls.
pub fn WholeLines.rows_free_to_scroll(self, row: Size, size: Dimensions) -> Margins? {
  held = @jobs.map(job => Margins { top: @row_of(job), bottom: @row_of(job) })
    + @logs.filter_map(each => if each.is_flowing { each.rows } else { none })
  var free = Margins { top: 0, bottom: size.rows - 1 }
  for rows in held {
    if rows.has(row) { return none }
    if rows.top > row { free.bottom = min(free.bottom, rows.top - 1) }
    if rows.bottom < row { free.top = max(free.top, rows.bottom + 1) }
  }

  free
}

// Says whether every line would be whole all through this scroll, and could then be put back.
pub fn WholeLines.allow(self, scroll: Scroll, shown: Screen, wanted: Screen) -> Bool {
  @jobs.size < most_unfinished
    and not @areas.any(area => @brings_in_other_text(scroll, area, shown, wanted))
}

// Text from outside may pass through a region only on its way to where it's wanted there.
fn WholeLines.brings_in_other_text(
  self,
  scroll: Scroll,
  area: Rectangle,
  shown: Screen,
  wanted: Screen,
) -> Bool {
  Margins { top, bottom } = scroll.margins
  for row in top..=bottom {
    to = row - scroll.lines
    path = Margins { top: max(min(row, to), top), bottom: min(max(row, to), bottom) }
    text = shown.row(row)[area.left..area.right + 1]
    if area.rows.has(row) or not area.rows.meets(path) or screen.are_empty(text) { continue }
    if not area.rows.has(to) or text != wanted.row(to)[area.left..area.right + 1] { return true }
  }

  false
}

// Paints all of a line that a scroll has taken away.
pub fn WholeLines.put_back(edit self, edit distant: Distant, wanted: Screen, line: Line) {
  var text = Draft.new(line, wanted, distant.screen)
  @make_way_for(edit distant, text)
  text.begin(edit distant)
  text.finish(edit distant)
}
