// Decides which of a marked log's lines goes next, and where.
import ./escapes { Margins }
import ./flow { Flow, Page, Tracker }
import ./layout { Layout }
import ./screen { Cell, Screen }
import ./scroll { Scroll }

// What to do next. Its rows are counted from the log's top.
pub type Step = scroll(Scroll) | paint(row: Size, cells: List<Cell>) | finish(row: Size)

// A turn that a stale row has won for its log, and the rows whose lines are under way.
pub data Turn { row: Size, is_for_cursor: Bool, unfinished: List<Size> }

pub type MarkedLog {
  pub readonly rows: Margins,
  tracker: Tracker = Tracker.new(),
  layout: Layout,
  // While the program uses the rows otherwise, they're only whole lines, and the layout is unused.
  pub readonly is_flowing: Bool = true,
  // Whether lines have come in while earlier ones were still waiting.
  is_outrun: Bool = false,
  // By number, the latest text of the lines whose words have changed since they were begun.
  revised: Map<Int, List<Cell>> = Map(),
}

pub fn MarkedLog.new(rows: Margins) -> MarkedLog {
  MarkedLog { rows, layout: Layout.new(rows.bottom - rows.top + 1) }
}

// Forgets the distant rows, which have been wiped, but not how the program uses the real ones.
pub fn MarkedLog.start_over(edit self) {
  self = MarkedLog { ..MarkedLog.new(@rows), tracker: @tracker, is_flowing: @is_flowing }
}

fn page_of(on: Screen, rows: Margins) -> Page {
  Page { rows: List.filled_by(rows.bottom - rows.top + 1, row => on.row(rows.top + row)) }
}

// Takes note of a new frame.
pub fn MarkedLog.follow(
  edit self,
  shown: Screen,
  before: Screen,
  after: Screen,
  has_scrolled: Bool,
) {
  (far, earlier, later) = (page_of(shown, @rows), page_of(before, @rows), page_of(after, @rows))
  found = @tracker.compare(earlier, later, has_scrolled)
  has_new_lines = found?.growth is some(:at_end | :above_footer)
  is_behind = far.rows != earlier.rows
  @is_outrun = is_behind and (@is_outrun or has_new_lines)
  if not is_behind or (has_new_lines and not @is_flowing) { @start_from(far, earlier) }
  if found is some(change) { @apply(change, earlier, later) } else { @is_flowing = false }
}

fn MarkedLog.start_from(edit self, far: Page, real: Page) {
  @layout = Layout.of(far, real)
  @revised.clear()
  @is_flowing = true
}

fn MarkedLog.apply(edit self, change: Flow, earlier: Page, later: Page) {
  last = earlier.newest() else return
  if change.growth is :above_footer {
    @layout.pin_footer(last, later.newest() else panic("a footer is a line"))
  } else {
    text = later.rows.get(last - change.shift) else earlier.rows[last]
    if not screen.read_the_same(text, earlier.rows[last]) or @layout.slots[last] is :footer {
      @revised[@layout.first + last] = text
    }

    if change.shift > 0 or later.newest() != last { @layout.unpin_footer() }
  }

  @revised.retain((number, _) => @layout.slots.has(:line(number)))
  @layout.advance(change.shift)
}

// Returns the next step of this turn, which the caller has to make. The first rule that applies
// decides it, so their order is the log's policy.
pub fn MarkedLog.step(edit self, wanted: Screen, turn: Turn) -> Step? {
  real = page_of(wanted, @rows)
  newest = real.newest() else 0

  // 1. The newest line or the cursor's has changed in place. It may never stop changing, so it gets
  // its own row's turn, and no other.
  if @layout.holds(turn.row) and (turn.row >= newest or turn.is_for_cursor) {
    return @bring(turn.row, real, turn)
  }

  // 2. So does a row below the text that differs only in its styles, such as a bar. The entries
  // would otherwise starve it, and painting it moves none of them.
  if turn.row > newest and @layout.slots[turn.row] is :empty | :shading {
    return @paint_blank(turn.row, real.rows[turn.row], turn)
  }

  // The cursor's turn goes to its own row, unless that's above the newest line of a log that has
  // outrun the link. Making room there would push off the lines that have arrived.
  is_favored = turn.is_for_cursor and (turn.row >= newest or not @is_outrun)

  // 3. An older line that's unfinished or has changed is put right before another is added.
  if @complete_older_line(newest, turn, is_favored) is some(next) { return next }

  // 4. Stray text is erased, since beside new lines it would read as an entry that's out of order.
  if @layout.slots.find(:stray) is some(row) { return @erase(row, real, turn) }

  // 5. A doubtful footer is brought up to date, in case it's an older entry that would be left
  // below newer ones.
  if @layout.has_doubtful_footer() { return @bring(newest, real, turn) }

  // 6. Nothing that's shown can mislead now, so the cursor's line goes next.
  if is_favored { return @bring(turn.row, real, turn) }

  // 7. Then come the missing lines, newest first.
  for row, text in reverse real.rows {
    if not @layout.holds(row) and screen.have_text(text) { return @bring(row, real, turn) }
  }

  // 8. New styles come last, once any lines that still lag have been scrolled up.
  @make_room(0, real, turn) else @bring(turn.row, real, turn)
}

// The newest line may never stop changing, so it's left to wait for its own row's turn. Even the
// cursor's line waits for an older one that has changed, whose old text might read as its own.
fn MarkedLog.complete_older_line(edit self, newest: Size, turn: Turn, is_favored: Bool) -> Step? {
  for row, slot in reverse @layout.slots {
    :line(number) = slot else continue
    if number == @layout.first + newest or (is_favored and not @revised.has(number)) { continue }
    if turn.unfinished.has(row) { return :finish(row) }
    text = @revised.swap_remove(number) else continue
    return if screen.have_text(text) { :paint(row, text) } else { @paint_blank(row, text, turn) }
  }

  none
}

// Returns the next step toward giving this row what the real one has.
fn MarkedLog.bring(edit self, row: Size, real: Page, turn: Turn) -> Step? {
  if @make_room(row, real, turn) is some(next) { return next }
  if not screen.have_text(real.rows[row]) { return @paint_blank(row, real.rows[row], turn) }
  if turn.unfinished.has(row) { return :finish(row) }
  @layout.place(row)
  if real.newest() == row { @layout.trust_footer() }
  _ = @revised.swap_remove(@layout.first + row)
  :paint(row, real.rows[row])
}

fn MarkedLog.make_room(edit self, row: Size, real: Page, turn: Turn) -> Step? {
  needed = try @layout.scroll_for(row)
  if turn.unfinished.first_where(each => each < needed.lines) is some(top) { return :finish(top) }

  // A terminal can't scroll a single row.
  if needed.margins.bottom == 0 { return @erase(0, real, turn) }
  @layout.make_room(row)
  :scroll(needed)
}

fn MarkedLog.erase(edit self, row: Size, real: Page, turn: Turn) -> Step {
  @paint_blank(row, List.filled(real.rows[row].size, Cell {}), turn)
}

// The cells have no text, but may have styles.
fn MarkedLog.paint_blank(edit self, row: Size, cells: [Cell], turn: Turn) -> Step {
  if turn.unfinished.has(row) { return :finish(row) }
  @layout.clear(row, is_shaded: not screen.are_empty(cells))
  :paint(row, cells)
}
