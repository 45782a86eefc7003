// The shortest escape sequences that move a cursor or change a style.
import extra/tui { Color, Style }
import ./screen { Place }

pub const csi = "\u{1b}["

// These move the cursor by one row, and scroll if it's at a margin.
pub const row_down = "\u{1b}D"
pub const row_up = "\u{1b}M"

// CAN abandons a control sequence. Some terminals stay inside a string until its terminator.
pub const end_any_sequence = "\u{18}\u{1b}\\"

// This undoes what changes how text is written, and that the link never asks for.
pub const write_plainly = "\u{f}\u{1b}(B"  // Letters in place of lines, however those were chosen.
  + "{csi}4l"        // No insert mode.
  + "{csi}?5;6;69l"  // No reversed screen, places counted from a margin, or margins at the sides.
  + "{csi}?7h"       // Wrapping, without which an accent in the last column may go astray.

// The rows that scroll, from `top` to `bottom` inclusive.
pub data Margins { top: Size, bottom: Size }

pub fn Margins.has(self, row: Int) -> Bool { @top <= row <= @bottom }

pub fn Margins.meets(self, other: Margins) -> Bool { @top <= other.bottom and other.top <= @bottom }

// Where a terminal's cursor is. The column is none when terminals disagree about it, as they do
// after a character is written in the last column.
pub data Cursor { row: Size, column: Size? }

// Returns a sequence with one number, which is left out when it's the default of 1.
pub fn counted(count: Int, letter: Str) -> Text {
  if count == 1 { "{csi}{letter}" } else { "{csi}{count}{letter}" }
}

pub fn shortest(choices: [Text]) -> Text {
  choices.min_by(choice => choice.size) else panic("there's always a choice")
}

pub fn move(from: Cursor, to: Place, margins: Margins) -> Text {
  vertical = change_row(from.row, to.row, margins)
  from_left_edge = change_column(0, to.column)
  var choices: List<Text> = [jump(to), "\r{vertical}{from_left_edge}"]
  if from.column is some(column) { choices.push(vertical + change_column(column, to.column)) }

  // A line feed only ever follows a carriage return, so it doesn't matter if the far end adds one.
  if to.row > from.row and margins.has(from.row) and margins.has(to.row) {
    choices.push("\r{"\n".repeat(to.row - from.row)}{from_left_edge}")
  }

  shortest(choices)
}

fn jump(to: Place) -> Text {
  if to.column == 0 { counted(to.row + 1, "H") } else { "{csi}{to.row + 1};{to.column + 1}H" }
}

fn change_row(from: Size, to: Size, margins: Margins) -> Text {
  if from == to { return "" }

  // A relative move would stop at a margin.
  if not (margins.has(from) and margins.has(to)) { return counted(to + 1, "d") }
  if to == from + 1 { return row_down }
  if to == from - 1 { return row_up }
  if to > from { counted(to - from, "B") } else { counted(from - to, "A") }
}

fn change_column(from: Size, to: Size) -> Text {
  if from == to { return "" }
  absolute = counted(to + 1, "G")
  if to > from { return shortest([counted(to - from, "C"), absolute]) }
  shortest(["\u{8}".repeat(from - to), counted(from - to, "D"), absolute])
}

pub fn restyle(from: Style, to: Style) -> Text {
  if from == to { return "" }
  if to == Style {} { return "{csi}m" }
  shortest(["{csi}{style_codes(from, to)}m", "{csi}0;{style_codes(Style {}, to)}m"])
}

fn style_codes(from: Style, to: Style) -> Text {
  var codes = List<Text>()

  // One code turns off both bold and dim.
  is_weight_reset = (from.bold and not to.bold) or (from.dim and not to.dim)
  if is_weight_reset { codes.push("22") }
  if to.bold and (is_weight_reset or not from.bold) { codes.push("1") }
  if to.dim and (is_weight_reset or not from.dim) { codes.push("2") }

  if from.italic != to.italic { codes.push(switch_code(3, to.italic)) }
  if from.underline != to.underline { codes.push(switch_code(4, to.underline)) }
  if from.reverse != to.reverse { codes.push(switch_code(7, to.reverse)) }
  if from.strike != to.strike { codes.push(switch_code(9, to.strike)) }
  if from.color != to.color { codes.push(color_code(to.color, 30)) }
  if from.background != to.background { codes.push(color_code(to.background, 40)) }
  codes.join(";")
}

fn switch_code(code: Int, is_on: Bool) -> Text { "{if is_on { code } else { code + 20 }}" }

// `base` is 30 for the text's color, and 40 for the background.
table color_code(color: Color, base: Int) -> Text {
  :black                 | _ => "{base}"
  :red                   | _ => "{base + 1}"
  :green                 | _ => "{base + 2}"
  :yellow                | _ => "{base + 3}"
  :blue                  | _ => "{base + 4}"
  :magenta               | _ => "{base + 5}"
  :cyan                  | _ => "{base + 6}"
  :white                 | _ => "{base + 7}"
  :usual                 | _ => "{base + 9}"
  :numbered(n)           | _ => numbered_code(n, base)
  :rgb(red, green, blue) | _ => "{base + 8};2;{red};{green};{blue}"
}

fn numbered_code(number: u8, base: Int) -> Text {
  is_bright = 8 <= number < 16
  if is_bright { "{base + 60 + number - 8}" } else { "{base + 8};5;{number}" }
}
