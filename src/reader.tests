// A crew member who reads the marked regions after every byte, and checks their rules, for tests.
import extra/tui
import ./emulator { screen_of }
import ./escapes
import ./glyphs
import ./marks { Mark }
import ./region { Rectangle, Region }
import ./rig { Rig }
import ./screen { Cell, Dimensions, Length, Screen }

pub fn whole_mark(text: Str) -> Mark {
  Mark { kind: :whole, area: Region.read(text) else panic("it's a region") }
}

pub fn log_mark(text: Str) -> Mark { Mark { ..whole_mark(text), kind: :log } }

// An entry of the convoy log, which has its number at both ends.
pub fn entry(number: Int) -> Text {
  depots: List<Str> = ["School", "Harbor", "Airstrip", "Ridge", "Clinic"]
  goods: List<Str> = ["diesel", "rice", "blankets"]
  load = "{goods[number % 3]} x{100 + number * 461 % 900}"
  "{number.zero_pad(5)} convoy left {depots[number % 5]} with {load} end {number.zero_pad(5)}"
}

// Returns the number of a finished entry.
pub fn number_of(line: Str) -> Int? {
  number = try line.first_bytes(5).to_int()
  if line.ends_with(" end {line.first_bytes(5)}") { number } else { none }
}

// The numbers rise down the screen, and those on adjacent rows are consecutive. An entry counts
// as soon as its number can be read.
pub fn expect_in_order(lines: [Text]) {
  var last = (-2, -1)
  for row, line in lines {
    if line.size < 5 { continue }
    number = line.first_bytes(5).to_int() else continue
    expect number > last.1 and (row > last.0 + 1 or number == last.1 + 1)
    last = (row, number)
  }
}

// Returns the characters that start in these columns, with their styles, up to the last that shows.
fn read_glyphs(on: Screen, area: Rectangle, row: Size) -> List<Text> {
  var cells = on.row(row)[area.left..area.right + 1].map(as_read)
  if on.row(row)[area.left].shape is :right_half { cells[0] = Cell {} }
  cells[..(cells.find_last_where(cell => cell != Cell {}) else -1) + 1].filter_map(cell => {
    if cell.shape is :right_half { return none }
    "{cell.char}{cell.marks}{if cell.style == tui.Style {} { "" } else { "<{escapes.restyle(tui.Style {}, cell.style)[2..]}>" }}"
  })
}

// Returns a line without the styles that `read_glyphs` puts in angle brackets.
pub fn unstyled(line: Str) -> Text {
  line.split('>').map(part => part.cut('<').0).join("").trim_end()
}

// `screen_of` reads a skin tone as blanks if the row above ends with an emoji, so here it always
// is.
fn as_read(cell: Cell) -> Cell {
  if not glyphs.is_tone(cell.char) { return cell }
  space = Cell { style: cell.style, marks: if cell.shape is :right_half { cell.marks } else { "" } }
  if space.is_blank() { screen.blank(cell.style.background) } else { space }
}

// All the lines that a region has had, and all their starts.
data History { area: Rectangle, lines: Set<Text>, starts: Set<Text> }

type State = finished | unfinished | mixed

data Reading { text: Text, state: State }

pub type Reader {
  far: tui.Pane,
  pub readonly shown: Screen,
  histories: List<History>,
  readings: List<Reading> = [],
  // The lines that were unfinished after the last update.
  under_way: List<Text> = [],
  mixed_bytes: Int = 0,
}

pub fn Reader.new(size: Dimensions, marked: [Mark]) -> Reader {
  histories = marked.filter_map(mark => {
    History { area: try mark.area.on_screen(size), lines: Set.of([""]), starts: Set() }
  })

  Reader { far: tui.Pane.new(size.columns, size.rows, 0), shown: Screen.new(size), histories }
}

// Notes what the real screen has.
pub fn Reader.learn(edit self, real: Screen) {
  for edit history in @histories {
    for row in history.area.rows.top..=history.area.rows.bottom {
      line = read_glyphs(real, history.area, row)
      if history.lines.has(line.join("")) { continue }
      history.lines.add(line.join(""))
      for size in 1..line.size { history.starts.add(line[..size].join("")) }
    }
  }

  @readings = @read_lines(_ => true)
  @under_way.retain(text => not @histories.any(history => history.lines.has(text)))
}

fn Reader.read_lines(self, may_differ: fn(Size) -> Bool) -> List<Reading> {
  var readings = List<Reading>()
  for history in @histories {
    for row in history.area.rows.top..=history.area.rows.bottom {
      if not may_differ(row) {
        readings.push(@readings[readings.size])
        continue
      }

      text = read_glyphs(@shown, history.area, row).join("")
      state: State = if history.lines.has(text) {
        :finished
      } else if history.starts.has(text) {
        :unfinished
      } else {
        :mixed
      }

      readings.push(Reading { text, state })
    }
  }

  readings
}

pub fn Reader.receive(edit self, byte: u8) {
  _ = @far.push([byte])
  before = replace(edit @shown, screen_of(@far))
  @readings = @read_lines(row => @shown.row(row) != before.row(row))
  @mixed_bytes = if @readings.any(line => line.state is :mixed) { @mixed_bytes + 1 } else { 0 }
  expect @mixed_bytes < 30
  expect @readings.count(line => line.state is not :finished) <= 3
  @under_way.retain(text => {
    not @readings.any(line => line.state is :finished and line.text.starts_with(text))
  })
}

// No line is left mixed, and each that was under way has only been added to.
fn Reader.end_update(edit self) {
  expect @readings.filter(line => line.state is :mixed) == []
  expect @under_way.filter(text => not @readings.any(line => line.text.starts_with(text))) == []
  @under_way = @readings.filter(line => line.state is :unfinished).map(line => copy line.text)
}

pub fn Reader.unfinished(self) -> Size { @under_way.size }

// The text of each marked line.
pub fn Reader.lines(self) -> List<Text> { @readings.map(line => copy line.text) }

// A rig with a reader at its far end.
pub type Crew { pub rig: Rig, pub reader: Reader, marked: List<Mark> }

pub fn Crew.new(
  marked: [Mark],
  urgent: [Str] = [],
  columns: Length = 80,
  rows: Length = 24,
) -> Crew {
  reader = Reader.new(Dimensions { columns, rows }, marked)
  Crew { rig: Rig.new(columns, rows, urgent, marked), reader, marked }
}

pub fn Crew.print(edit self, output: Str) {
  @rig.print(output)
  @reader.learn(screen_of(@rig.near))
}

pub fn Crew.resize(edit self, columns: Length, rows: Length) {
  @rig.resize(columns, rows)
  @reader = Reader.new(Dimensions { columns, rows }, @marked)
  @print("")
}

// The lines that were under way needn't be finished.
pub fn Crew.repaint(edit self) {
  sent = @rig.painter.repaint()
  _ = @rig.far.push(sent.bytes)
  for byte in sent.bytes { @reader.receive(byte) }
  @reader.under_way.clear()
}

// Sends the next update, and passes the marked lines to `check` after each of its bytes.
pub fn Crew.watch_step(edit self, check: fn([Text])) -> Text? {
  sent = try @rig.step()
  expect not sent.is_empty()
  for byte in sent.bytes {
    @reader.receive(byte)
    check(@reader.lines())
  }

  @reader.end_update()
  sent
}

pub fn Crew.step(edit self) -> Text? {
  @watch_step(_ => {})
}

// Sends until the painter is idle, checks that the screens are identical, and returns the bytes.
pub fn Crew.settle(edit self) -> Text {
  var sent = ""
  while @step() is some(bytes) {
    sent.add(bytes)
    expect sent.size <= 20 * @rig.near.columns * @rig.near.rows
  }

  sent + @rig.settle()
}
