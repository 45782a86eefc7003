// Works out from two frames how a log has moved on. It goes by the text, since a program may
// redraw its log as well as scroll it. Styles count for nothing, since a line's may change.
import ./screen { Cell }

// Rows are taken for a table after this many changes like a table's. A log may have a few by
// chance.
const fewest_table_changes = 8

// It takes this many other lines in two frames to show that one is unlike the rest.
const fewest_to_compare = 4

// The rows of a log in one frame.
pub data Page { rows: List<[Cell]> }

// The row of the newest line, which is the last that has text.
pub fn Page.newest(self) -> Size? { @rows.find_last_where(row => screen.have_text(row)) }

// Whether new lines have come in, and where. A footer is a last line that stays last, as a prompt
// or a figure does. This module finds one on the real screen, and `Layout` tracks the distant copy.
pub type Growth = no_new_lines | at_end | above_footer

pub data Flow {
  // How many rows the lines have moved up. It's the log's height if none of them is left.
  shift: Size,
  growth: Growth,
}

// It remembers what earlier frames have shown about a log.
pub type Tracker {
  // How the log grew when its text last changed.
  last_growth: Growth = :at_end,
  // How many changes in a row have looked like a table's.
  table_changes: Size = 0,
}

pub fn Tracker.new() -> Tracker { Tracker {} }

// Returns none if the rows haven't been used as a log. `has_scrolled` says that the real terminal
// was seen to scroll them.
pub fn Tracker.compare(edit self, before: Page, after: Page, has_scrolled: Bool) -> Flow? {
  height = before.rows.size
  ids = identify(before.rows + after.rows)
  (earlier, later) = (ids[..height], ids[height..])
  shift = find_shift(earlier, later) else height
  is_like_table = shift == height and not has_scrolled and resembles_table(before, after, ids)
  if is_like_table { @table_changes += 1 }
  if is_like_table and @table_changes >= fewest_table_changes { return none }
  if shift == height and is_rearranged(earlier, later, has_scrolled) { return none }

  has_new_lines = after.newest() is some(row) and row + shift > (before.newest() else -1)
  if has_new_lines and not is_like_table { @table_changes = 0 }
  growth: Growth = if not has_new_lines {
    :no_new_lines
  } else if @is_last_line_a_footer(before, after, shift) {
    :above_footer
  } else {
    :at_end
  }

  if earlier != later { @last_growth = growth }
  Flow { shift, growth }
}

fn Tracker.is_last_line_a_footer(self, before: Page, after: Page, shift: Size) -> Bool {
  (some(row), some(new_row)) = (before.newest(), after.newest()) else return false
  last = before.rows[row]
  score = likeness(last, after.rows[new_row])
  if after.rows.get(row - shift) is some(in_its_place) {
    return score > likeness(last, in_its_place)
  }

  // What became of its place can't be seen, so it has to be the only line of its kind. It also has
  // to be unchanged, or to have stayed last through the change before this one.
  others = (before.rows[..row] + after.rows[..new_row]).filter(other => screen.have_text(other))
  (@last_growth is not :at_end or screen.read_the_same(last, after.rows[new_row]))
    and others.size >= fewest_to_compare
    and others.all(other => 2 * likeness(last, other) < score and kind(other) != kind(last))
}

// A line's first word, with every digit as 0.
fn kind(line: [Cell]) -> List<Char> {
  first_word(line).map(cell => if cell.char.is_digit() { '0' } else { cell.char })
}

// How many characters the two have in the same places.
fn likeness(line: [Cell], other: [Cell]) -> Size {
  var count = 0
  for column, cell in line {
    if cell.has_text() and cell.reads_as(other[column]) { count += 1 }
  }

  count
}

// Rows that read the same have the same id.
type Id = Int

const blank: Id = -1

fn identify(rows: [[Cell]]) -> List<Id> {
  var ids = List<Id>(), by_print = Map<Int, List<Id>>()
  for index, row in rows {
    edit alike = by_print.get_or_insert(screen.fingerprint(row), [])
    id = alike.first_where(other => screen.read_the_same(rows[other], row)) else index
    if id == index { alike.push(id) }
    ids.push(if screen.have_text(row) { id } else { blank })
  }

  ids
}

fn lines_in(ids: [Id]) -> List<Id> { ids.filter(id => id != blank) }

// A line that's repeated may turn up again by chance, so these are better evidence.
fn single_lines(ids: [Id]) -> Set<Id> {
  var counts = Map<Id, Int>()
  for id in lines_in(ids) { counts.increment(id) }
  Set.of(lines_in(ids).filter(id => counts.get(id) == 1))
}

// Returns the shift that accounts for the most lines. Only the newest of them may have changed.
fn find_shift(earlier: [Id], later: [Id]) -> Size? {
  newest = earlier.find_last_where(id => id != blank) else return 0
  singles = single_lines(earlier)
  var best: Size? = none, best_score = (-1, false)
  for shift in 0..=newest {
    (lost, kept) = (earlier[..shift], earlier[shift..newest])
    if kept != later[..kept.size] { continue }
    is_exact = earlier[newest] == later[kept.size]
    score = (kept.count(id => id != blank) + Int(is_exact), is_exact)
    if score > best_score and (is_exact or is_convincing(lost, kept, singles)) {
      (best, best_score) = (shift, score)
    }
  }

  best
}

// Says whether the lines that were kept show that the different one below them is the same line.
fn is_convincing(lost: [Id], kept: [Id], singles: Set<Id>) -> Bool {
  if kept.is_empty() { return lost.is_empty() }
  (lost_count, lines) = (lines_in(lost).size, lines_in(kept))
  lost_count == 0
    or kept.count(id => singles.has(id)) >= 2
    or (lines.size >= lost_count and Set.of(lines).size >= 2)
}

// If no shift fits and yet most of the lines are still there, the log can't have run past them.
// But after a scroll, a line that's no higher than it was must have been written again.
fn is_rearranged(earlier: [Id], later: [Id], has_scrolled: Bool) -> Bool {
  common = single_lines(earlier).intersection(single_lines(later))
  kept = common.count(
    id => not has_scrolled or (later.find(id) is some(row) and earlier[row + 1..].has(id))
  )
  kept >= 2 and 2 * kept > min(lines_in(earlier).size, lines_in(later).size)
}

// Nearly all of a table's rows may change at once, as a fast log's do. But it keeps a heading in
// its place, or the names that its rows start with.
fn resembles_table(before: Page, after: Page, ids: [Id]) -> Bool {
  height = before.rows.size
  names = identify((before.rows + after.rows).map(row => first_word(row)))
  keeps_one_in_place(ids[..height], ids[height..])
    or keeps_one_in_place(names[..height], names[height..])
    or is_rearranged(names[..height], names[height..], has_scrolled: false)
}

// The last line isn't counted, since it may be a log's footer.
fn keeps_one_in_place(earlier: [Id], later: [Id]) -> Bool {
  common = single_lines(earlier).intersection(single_lines(later))
  for row in 0..(earlier.find_last_where(id => id != blank) else 0) {
    if earlier[row] == later[row] and common.has(later[row]) { return true }
  }

  false
}

fn first_word(row: [Cell]) -> [Cell] {
  text = row[(row.find_where(cell => cell.has_text()) else row.size)..]
  text[..(text.find_where(cell => not cell.has_text()) else text.size)]
}
