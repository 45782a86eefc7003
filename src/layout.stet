// Which of a log's lines is on each of its distant rows. Lines are numbered in the order that they
// were written, and rows are counted from the log's top.
//
// A line is only ever painted on its real row. When the real log scrolls, the line lags behind,
// and it's moved up just as far as it takes to make room for another.
import ./escapes { Margins }
import ./flow { Page }
import ./screen { Cell }
import ./scroll { Scroll }

// A stray is text that isn't known to be one of the log's lines. A footer is the last line, on
// its real row, after others have come in above it. Shading is a row with styles but no text,
// which reads as a gap.
pub type Slot = empty | shading | stray | footer | line(Int)

// How far the real log's footer is believed in. A line that looks like one just once may be an
// older entry, so it's doubtful until it has been painted as the last line. That can be so while no
// slot is a footer, since the distant copy may be missing, or on another row and so a stray.
type Footer = absent | doubtful | trusted

pub type Layout {
  pub readonly slots: List<Slot>,
  // The number of the line on the real log's top row.
  pub readonly first: Int = 0,
  footer: Footer = :absent,
}
  // The lines stand in the order that they were written, and none shows twice. No gap has more
  // rows than it has missing lines.
  claim every upper, above in @slots {
    every lower, below in @slots {
      if upper < lower and above is :line(older) and below is :line(newer) {
        newer - older >= lower - upper
      }
    }
  }
  // No line is missing between two that are on adjacent rows.
  claim every row in 1..@slots.size {
    if @slots[row - 1] is :line(older) and @slots[row] is :line(newer) { newer == older + 1 }
  }
  // No line is higher than the real screen has it, so scrolling up can always catch up.
  claim every row, slot in @slots {
    if slot is :line(number) { number <= @first + row }
  }

pub fn Layout.new(height: Size) -> Layout { Layout { slots: List.filled(height, Slot.empty) } }

// Numbers the lines afresh, by comparing each distant row with the real one.
pub fn Layout.of(far: Page, real: Page) -> Layout {
  Layout {
    slots: List.filled_by(far.rows.size, row => slot_of(far.rows[row], real.rows[row], row)),
  }
}

fn slot_of(shown: [Cell], real: [Cell], row: Size) -> Slot {
  claim if result is :line(number) { number == row }

  if screen.are_empty(shown) { return :empty }
  if not screen.have_text(shown) { return :shading }
  if screen.read_the_same(shown, real) { :line(row) } else { :stray }
}

// Says that the real log has scrolled by this many rows.
pub fn Layout.advance(edit self, shift: Size) { @first += shift }

// Says whether this row has the line that the real one has.
pub fn Layout.holds(self, row: Size) -> Bool {
  @slots[row] is :footer or @slots[row] == :line(@first + row)
}

// The lowest row that a line may stand on, once the real line of `row` is shown.
fn Layout.lowest_row(self, number: Int, row: Size) -> Int {
  real_row = number - @first
  if real_row >= row - 1 { real_row } else { row - 2 }
}

// Says whether the row `at` has a line that lags, and is next to `row` or lower.
spec fn Layout.is_in_way(self, at: Int, row: Size) -> Bool {
  @slots.get(at) is some(:line(number)) and at > number - @first and at >= row - 1
}

// Returns the next scroll that's needed before this row can be given its real line.
pub fn Layout.scroll_for(self, row: Size) -> Scroll? {
  claim if result is none {
    every at in 0..@slots.size { not @is_in_way(at, row) }
  }

  claim if result is some(found) {
    found.lines > 0 and found.margins.bottom < @slots.size and any at in 0..=found.margins.bottom {
      @slots[at] is :line(number)
        and found.lines <= at - @lowest_row(number, row)
        and every lower in at + 1..@slots.size {
          not @is_in_way(lower, row) and (lower > found.margins.bottom or @slots[lower] is :empty)
        }
    }
  }

  for at, slot in reverse @slots {
    :line(number) = slot else continue
    lines = at - max(@lowest_row(number, row), -1)
    if lines <= 0 { continue }

    // Taking in the blank rows below saves changing the margins.
    var bottom = at
    while @slots.get(bottom + 1) == :empty { bottom += 1 }
    return Scroll { margins: Margins { top: 0, bottom }, lines }
  }

  none
}

// Makes that scroll.
pub fn Layout.make_room(edit self, row: Size) {
  Scroll { margins, lines } = @scroll_for(row) else return
  @slots = List.filled_by(@slots.size, at => {
    if at > margins.bottom { return @slots[at] }
    if at + lines > margins.bottom { :empty } else { @slots[at + lines] }
  })
}

pub fn Layout.place(edit self, row: Size) {
  proved require every at in 0..@slots.size { not @is_in_way(at, row) }

  @slots[row] = :line(@first + row)
}

pub fn Layout.clear(edit self, row: Size, is_shaded: Bool) {
  @slots[row] = if is_shaded { :shading } else { :empty }
}

// Says that the line on the real row `from` is now the footer on the real row `to`.
pub fn Layout.pin_footer(edit self, from: Size, to: Size) {
  if @footer is :absent { @footer = :doubtful }
  @slots = List.filled_by(@slots.size, at => {
    if @slots[at] is not :footer and @slots[at] != :line(@first + from) { return @slots[at] }
    if at == to { :footer } else { :stray }
  })
}

// Makes the footer a line like any other, if it can be one where it is.
pub fn Layout.unpin_footer(edit self) {
  @footer = :absent
  row = @slots.find(:footer) else return
  if @scroll_for(row) is none { @place(row) } else { @slots[row] = :stray }
}

pub fn Layout.has_doubtful_footer(self) -> Bool { @footer is :doubtful }

// Call this when the real log's last line is painted.
pub fn Layout.trust_footer(edit self) {
  if @footer is :doubtful { @footer = :trusted }
}
