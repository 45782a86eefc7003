// Emoji and other signs, all the way from the program to the distant terminal.
import exec { ScriptStep }
import tasks
import server/scenarios { run_command, start_command }
import ./emulator { screen_of }
import ./main { with_board }
import ./mirror { RealScreen }
import ./painter { Painter }
import ./rig { ascii_rows, at, ctrl_l, pane_after, screen_after, text_after, with_curses_widths }
import ./screen { Dimensions }

with scenarios

// It's narrow, so that emoji often meet its edge and each other.
const size = Dimensions { columns: 16, rows: 2 }

// Returns what's sent if the program goes quiet after each write, which is read in pieces.
fn relayed(writes: [Text], piece_bytes: Size) -> Text {
  var real = RealScreen.new(size), painter = Painter.new(size, [], []), sent = ""
  now = Clock.monotonic()
  for text in writes {
    for piece in text.bytes.chunks(piece_bytes) { _ = real.absorb(piece, now) }
    if real.take_frame(now + 1s) is some(frame) { painter.want(frame.screen) }
    while painter.next() is some(bytes) { sent.add(bytes) }
  }

  sent
}

table Part     | text: Str {
  letters      | "kg"
  figures      | "507"
  sign         | "⚠"
  thumb        | "👍"
  tone         | "🏽"
  as_emoji     | "\u{fe0f}"
  as_text      | "\u{fe0e}"
  joiner       | "\u{200d}"
  flag_letter  | "🇳"
  warning      | "⚠\u{fe0f}"
  wide_toned   | "👍🏿"
  narrow_toned | "☝🏻"
  keycap       | "1\u{fe0f}\u{20e3}"
  medic        | "🧑🏽\u{200d}⚕\u{fe0f}"
  family       | "👩\u{200d}👩\u{200d}👦"
  flag         | "🇳🇵"
  tagged_flag  | "🏴\u{e0067}\u{e0062}\u{e0073}\u{e0063}\u{e0074}\u{e007f}"
  accent       | "\u{301}"
  syllable     | "पा"
  direction    | "\u{200e}"
  menu         | "☰"
  year_sign    | "\u{601}"
  circled      | "\u{3248}"
  medial       | "\u{1171e}"
  red          | "\u{1b}[31m"
  plain        | "\u{1b}[m"
  title        | "\u{1b}]0;👍🏽 ⚠\u{fe0f} depot\u{7}"
  back         | "\u{8}"
  erase_row    | "\u{1b}[K"
  insert_cell  | "\u{1b}[@"
  delete_cell  | "\u{1b}[P"
  insert_mode  | "\u{1b}[4h"
  repeat       | "\u{1b}[2b"
}

type Write = part(Part) | go_to(u8)

// Checks the first row on a distant terminal that counts widths as xterm does. It has to start with
// the symbol, and have nothing else but `words`, from this column on.
fn expect_row(writes: [Text], symbol: Str, column: Size, words: Str) {
  pause = each(0ms, 1s)
  var steps = List<ScriptStep>()
  for text in writes { steps.append([:stdout(text), :sleep(pause)]) }
  with_board(steps, () => {
    sent = run_command("board").stdout
    expect ascii_rows(sent)[0] == " ".repeat(column - 1) + words
    expect text_after(sent.bytes).starts_with(symbol)
  })
}

test "whatever signs are on its row, each letter and figure is where the program put it" (
  writes: List<Write>,
  piece: u8,
) {
  texts = writes.map(write => match write {
    :part(part) => "{part.text}"
    :go_to(cell) => at(cell / 16 % 2 + 1, cell % 16 + 1)
  }) + ["end"]

  sent = relayed(texts, piece % 32 + 1)
  expect ascii_rows(sent, 16, 2) == ascii_rows(texts.join(""), 16, 2)

  // A distant terminal that joins emoji shows the same.
  expect screen_of(pane_after(with_curses_widths(sent), size)) == screen_after(sent, size)
}

test "an emoji may come one byte at a time" {
  sent = relayed(["🧑\u{200d}⚕\u{fe0f} diesel 5000{at(1, 14)}75"], 1)
  expect ascii_rows(sent, 16, 2)[0] == "    diesel 5075"
}

test "a flag at the end of a row wraps one letter at a time" {
  expect ascii_rows(relayed(["{at(1, 16)}🇳🇵507"], 99), 16, 2)[1] == " 507"
}

test "a selector doesn't change the figure beside its sign" {
  expect_row(["⚠\u{fe0f} diesel 5000", "{at(1, 12)}75"], "⚠", 3, "diesel 5075")
}

test "a skin tone doesn't change the figure beside its emoji" {
  expect_row(["👍🏽 diesel 5000", "{at(1, 15)}75"], "👍", 6, "diesel 5075")
}

test "a joiner doesn't change the figure beside its emoji" {
  expect_row(["🧑\u{200d}⚕\u{fe0f} diesel 5000", "{at(1, 14)}75"], "🧑", 5, "diesel 5075")
}

test "an emoji whose parts are written apart doesn't shift its row" {
  writes: List<Text> = ["👍", "{at(1, 3)}🏽 diesel 5000", "{at(1, 30)}|"]
  expect_row(writes, "👍", 6, "diesel 5000".pad_end(24) + "|")
}

test "a sign takes the cells that curses gives it, also after Ctrl-L" {
  (sign, column) = each(
    ("\u{2630}", 12),
    ("\u{268a}", 12),
    ("\u{1d300}", 12),
    ("\u{601}", 12),
    ("\u{6dd}", 12),
    ("\u{3248}", 13),
    ("a\u{1171e}", 12),
  )
  change: List<ScriptStep> = [:sleep(each(0ms, 1s)), :stdout("{at(1, column)}75"), :sleep(1h)]
  with_board([:stdout("{sign} diesel 5000")] + change, () => {
    process = start_command("board")
    for _ in 0..2 {
      _ = tasks.sleep(3s)
      expect ascii_rows(process.stdout())[0][1..] == "diesel 5075".pad_start(column)
      expect process.stdout().contains(sign)
      process.type_text(ctrl_l)
    }
  })
}

test "single emoji, flags, accents and writing systems show whole" {
  rows = ["✅", "🇳🇵", "e\u{301}", "पानी"].map(symbol => "{symbol} diesel 5000")
  with_board([:stdout(rows.join("\r\n"))], () => {
    sent = run_command("board").stdout
    expect text_after(sent.bytes) == rows.join("\n")
    expect ascii_rows(sent).filter_map(row => row.find_bytes("5000")) == [10, 10, 9, 12]
  })
}
