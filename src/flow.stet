// Works out from two frames how a log has moved on. It goes by the text, since a program may
// redraw its log as well as scroll it.
import ./screen { Cell }
import ./scroll

// The rows of a log in one frame.
pub data Page { rows: List<[Cell]> }

// The row of the newest line, which is the last that isn't blank.
pub fn Page.newest(self) -> Size? { @rows.find_last_where(row => not screen.are_empty(row)) }

pub data Flow {
  // How many rows the lines have moved up. It's the log's height if none of them is left.
  shift: Size,
  has_new_lines: Bool,
  // Whether they came in above the last line, as they do above a prompt.
  has_footer: Bool,
}

// It remembers what earlier frames have shown about a log.
pub type Tracker { is_last_line_changing: Bool = false }

pub fn Tracker.new() -> Tracker { Tracker {} }

// Returns none if the rows haven't been used as a log.
pub fn Tracker.compare(edit self, before: Page, after: Page) -> Flow? {
  height = before.rows.size
  ids = identify(before.rows + after.rows)
  (earlier, later) = (ids[..height], ids[height..])
  shift = find_shift(earlier, later) else height
  if shift == height and is_rearranged(earlier, later) { return none }
  has_new_lines = after.newest() is some(row) and row + shift > (before.newest() else -1)
  has_footer = has_new_lines and @is_last_line_kept(before, after, shift)
  if earlier != later { @is_last_line_changing = has_footer or not has_new_lines }
  Flow { shift, has_new_lines, has_footer }
}

fn Tracker.is_last_line_kept(self, before: Page, after: Page, shift: Size) -> Bool {
  (some(row), some(new_row)) = (before.newest(), after.newest()) else return false
  last = before.rows[row]
  score = likeness(last, after.rows[new_row])
  if after.rows.get(row - shift) is some(in_its_place) {
    return score > likeness(last, in_its_place)
  }

  // What became of its place can't be seen, so it has to be the only line of its kind.
  others = before.rows[..row] + after.rows[..new_row]
  (@is_last_line_changing or last == after.rows[new_row])
    and others.all(other => 2 * likeness(last, other) < score)
}

// How many characters the two have in the same places.
fn likeness(line: [Cell], other: [Cell]) -> Size {
  var count = 0
  for column, cell in line {
    if cell == other[column] and cell != Cell {} { count += 1 }
  }

  count
}

// Rows that read the same have the same id.
type Id = Int

const blank: Id = -1

fn identify(rows: [[Cell]]) -> List<Id> {
  var ids = List<Id>(), by_print = Map<Int, List<Id>>()
  for index, row in rows {
    edit alike = by_print.get_or_insert(scroll.fingerprint(row), [])
    id = alike.first_where(other => rows[other] == row) else index
    if id == index { alike.push(id) }
    ids.push(if screen.are_empty(row) { blank } else { id })
  }

  ids
}

fn lines_in(ids: [Id]) -> List<Id> { ids.filter(id => id != blank) }

// A line that's repeated may turn up again by chance, so these are better evidence.
fn single_lines(ids: [Id]) -> Set<Id> {
  var counts = Map<Id, Int>()
  for id in lines_in(ids) { counts.increment(id) }
  Set.of(lines_in(ids).filter(id => counts.get(id) == 1))
}

// Returns the shift that accounts for the most lines. Only the newest of them may have changed.
fn find_shift(earlier: [Id], later: [Id]) -> Size? {
  newest = earlier.find_last_where(id => id != blank) else return 0
  singles = single_lines(earlier)
  var best: Size? = none, best_score = (-1, false)
  for shift in 0..=newest {
    (lost, kept) = (earlier[..shift], earlier[shift..newest])
    if kept != later[..kept.size] { continue }
    is_exact = earlier[newest] == later[kept.size]
    score = (kept.count(id => id != blank) + Int(is_exact), is_exact)
    if score > best_score and (is_exact or is_convincing(lost, kept, singles)) {
      (best, best_score) = (shift, score)
    }
  }

  best
}

// Says whether the lines that were kept show that the different one below them is the same line.
fn is_convincing(lost: [Id], kept: [Id], singles: Set<Id>) -> Bool {
  if kept.is_empty() { return lost.is_empty() }
  (lost_count, lines) = (lines_in(lost).size, lines_in(kept))
  kept.count(id => singles.has(id)) >= 2
    or (lines.size >= lost_count and Set.of(lines).size >= min(lost_count, 2))
}

// If no shift fits and yet most of the lines are still there, the log can't have run past them.
fn is_rearranged(earlier: [Id], later: [Id]) -> Bool {
  kept = single_lines(earlier).intersection(single_lines(later))
  2 * kept.size > min(lines_in(earlier).size, lines_in(later).size)
}
