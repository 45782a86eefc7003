// A painter between two terminal emulators, for tests. The program prints on `near`, and the
// painter's bytes go to `far`.
import unicode
import extra/tui
import ./emulator { screen_of }
import ./glyphs { StandIns }
import ./marks { Mark }
import ./painter { Painter }
import ./region { Region }
import ./screen { Dimensions, Length, Screen }

pub type Rig { pub near: tui.Pane, pub far: tui.Pane, pub painter: Painter }

pub fn Rig.new(
  columns: Length = 80,
  rows: Length = 24,
  urgent: [Str] = [],
  marked: [Mark] = [],
) -> Rig {
  regions = urgent.map(text => Region.read(text) else panic("it's a region"))
  var rig = Rig {
    near: tui.Pane.new(columns, rows, 0),
    far: tui.Pane.new(columns, rows, 0),
    painter: Painter.new(Dimensions { columns, rows }, regions, marked),
  }

  _ = rig.far.push("\u{1b}[7mleft by an earlier program".bytes)
  _ = rig.settle()
  rig
}

pub fn Rig.print(edit self, output: Str) {
  _ = @near.push(with_stand_ins(output))
  @painter.want(screen_of(@near))
}

pub const usual_size = Dimensions { columns: 80, rows: 24 }

// Returns an emulator that has been given just these bytes.
pub fn pane_after(bytes: [u8], size: Dimensions = usual_size) -> tui.Pane {
  var pane = tui.Pane.new(size.columns, size.rows, 0)
  _ = pane.push(bytes)
  pane
}

// Returns the real screen of a program that has printed this.
pub fn screen_after(output: Str, size: Dimensions = usual_size) -> Screen {
  screen_of(pane_after(with_stand_ins(output), size))
}

pub fn text_after(bytes: [u8]) -> Text { pane_after(bytes).frame(0).text().trim() }

pub fn with_stand_ins(output: Str) -> List<u8> {
  var stand_ins = StandIns.new()
  stand_ins.swap_in(output.bytes)
}

// Returns the bytes that make the emulator a distant terminal: one that counts signs as curses
// does, but may join an emoji's parts.
pub fn with_curses_widths(output: Str) -> List<u8> {
  output.char_list().flat_map(char => {
    is_sign = curses_width(char) != unicode.char_width(char)
    if is_sign { with_stand_ins("{char}") } else { copy "{char}".bytes }
  })
}

// Resizes both terminals. There's no telling what that does to the distant one's text.
pub fn Rig.resize(edit self, columns: Length, rows: Length) {
  @near.resize(columns, rows)
  @far.resize(columns, rows)
  _ = @far.push("spoiled".bytes)
  @painter.want(screen_of(@near), is_after_resize: true)
}

pub fn Rig.repaint(edit self) { _ = @far.push(@painter.repaint().bytes) }

// Starts a new program and a new painter, and leaves the distant terminal as it is.
pub fn Rig.restart(edit self) {
  @near = tui.Pane.new(@near.columns, @near.rows, 0)
  @painter = Painter.new(screen_of(@near).size, [], [])
}

// Sends the painter's next bytes, and returns them.
pub fn Rig.step(edit self) -> Text? {
  bytes = try @painter.next()
  _ = @far.push(with_curses_widths(bytes))
  bytes
}

// Sends until the painter is idle, checks that the screens are identical, and returns the bytes.
pub fn Rig.settle(edit self) -> Text {
  var sent = "", steps = 0
  while @step() is some(bytes) {
    sent.add(bytes)
    steps += 1
    expect steps <= @near.columns * @near.rows + 2
  }

  expect plain_rows(@far) == plain_rows(@near)
  expect screen_of(@far) == screen_of(@near)
  sent
}

// Returns the pane's text, without the parts that an emoji may lose on the way.
fn plain_rows(pane: tui.Pane) -> List<Text> {
  var text = ""
  for held in pane.frame(0).text().chars {
    match glyphs.original(held) {
      '\u{200d}' | '\u{fe0e}' | '\u{fe0f}' => {}
      '🏻'..='🏿' => text.add("  ")
      else => text.push_char(glyphs.original(held))
    }
  }

  text.split('\n').map(row => "{row.trim_end()}")
}

// Says whether the far end has this row right. Rows count from 1.
pub fn Rig.has_row(self, row: Size) -> Bool {
  screen_of(@far).row(row - 1) == screen_of(@near).row(row - 1)
}

pub fn Rig.shows(self, text: Str) -> Bool { @far.frame(0).text().contains(text) }

pub const ctrl_l = "\u{c}"

pub fn at(row: Int, column: Int = 1) -> Text { "\u{1b}[{row};{column}H" }

// Returns letters that differ in every place from those of the last few seeds.
pub fn noise(seed: Int, size: Size) -> Text {
  var text = ""
  for place in 0..size {
    text.push(u8(97 + (seed * 7 + place * place + seed / 26 * place) % 26))
  }

  text
}

// Fills these rows with noise.
pub fn page(seed: Int, first: Int = 1, last: Int = 24) -> Text {
  var text = ""
  for row in first..=last { text.add(at(row) + noise(seed + row * 1000, 80)) }
  text
}

// Things that a program may print.
pub table Print | text: Str {
  word          | "water"
  line          | "rice 40\r\n"
  other_line    | "tents 7 ok\r\n"
  spaces        | "   "
  wide          | "水米"
  accent        | "e\u{301}"
  emoji         | "👍🏽"
  thumb         | "👍"
  skin_tone     | "🏽"
  joiner        | "\u{200d}"
  heart         | "❤"
  as_emoji      | "\u{fe0f}"
  flag_letter   | "🇫"
  blue          | "\u{1b}[44m"
  loud          | "\u{1b}[1;7;91m"
  plain         | "\u{1b}[m"
  erase_row     | "\u{1b}[K"
  erase_below   | "\u{1b}[J"
  insert_cell   | "\u{1b}[@"
  delete_cell   | "\u{1b}[P"
  insert_row    | "\u{1b}[L"
  delete_row    | "\u{1b}[M"
  scroll_up     | "\u{1b}[2S"
  scroll_down   | "\u{1b}[T"
  margins       | "\u{1b}[2;6r"
  alternate     | "\u{1b}[?1049h"
  normal        | "\u{1b}[?1049l"
  hide          | "\u{1b}[?25l"
  show          | "\u{1b}[?25h"
}

// Things that noise may do to the distant terminal.
pub table Damage | text: Str {
  switched_off   | "\u{1b}c"
  stray_text     | "xq#水"
  last_row       | "\u{1b}[99;9H"
  colors         | "\u{1b}[1;7;31;44m"
  margins        | "\u{1b}[2;4r"
  origin         | "\u{1b}[?6h"
  no_wrap        | "\u{1b}[?7l"
  insert         | "\u{1b}[4h"
  lines          | "\u{1b}(0"
  shifted_lines  | "\u{1b})0\u{e}"
  modes_on       | "\u{1b}[?1;25;1003;1004;1006;2004h"
  modes_off      | "\u{1b}[?1;25;1003;1004;1006;2004l"
  open_escape    | "\u{1b}"
  open_charset   | "\u{1b}("
  open_style     | "\u{1b}[1"
  open_title     | "\u{1b}]0;x"
  open_string    | "\u{1b}Pqx"
  open_command   | "\u{1b}_x"
}

// Returns the rows that a terminal shows after this output, if it counts widths one character at a
// time. Only ASCII is kept, and other cells are blank, so a letter's index is its column. The
// emulator is given no emoji to join: each character is swapped for an ordinary one that's as wide.
pub fn ascii_rows(output: Str, columns: Length = 80, rows: Length = 24) -> List<Text> {
  stand_ins: List<Str> = ["", "é", "水"]
  var pane = tui.Pane.new(columns, rows, 0)
  for char in output.chars {
    text = "{char}"
    _ = pane.push(if text.is_ascii() { text } else { stand_ins[curses_width(char)] })
  }

  pane.frame(0).runs().map(runs => only_ascii(runs.map(run => run.text).join("")))
}

// These are the signs that the GNU C library 2.36, and so curses, counts otherwise than Unicode 17.
pub table curses_width(char: Char) -> Int {
  '\u{600}'..='\u{605}' or '\u{6dd}' or '\u{70f}' or '\u{890}' or '\u{891}' or '\u{8e2}' => 1
  '\u{110bd}' or '\u{110cd}' or '☰'..='☷' or '⚊'..='⚏' => 1
  '\u{1d300}'..='\u{1d356}' or '\u{1d360}'..='\u{1d376}' => 1
  '\u{3248}'..='\u{324f}' => 2
  '\u{1171e}'             => 0
  else                    => unicode.char_width(char)
}

fn only_ascii(row: Str) -> Text { row.replace("é", " ").replace("水", "  ").trim_end() }
