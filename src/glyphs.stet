// Turns the program's characters into cells. Each character takes the cells that curses gives it,
// with the GNU C library 2.36, even if it's part of an emoji. That takes three steps:
//
// 1. The emulator would join an emoji's parts into two cells, and counts a few signs otherwise. So
//    `StandIns.swap_in` gives it stand-ins for those.
// 2. `add_text` swaps them back as a row is read. Some distant terminals join the parts too, so it
//    leaves out the selectors and joiners that would change an emoji's width there.
// 3. The characters that are left are joined into glyphs, such as a letter with its accent, and a
//    skin tone after an emoji becomes two blanks.
import unicode
import extra/tui { Style }
import ./screen { Cell, can_be_painted }

const joiner: Char = '\u{200d}'
const text_selector: Char = '\u{fe0e}'
const emoji_selector: Char = '\u{fe0f}'

// The first and last code point of each range.
const pictographs = unicode.property_ranges("Extended_Pictographic") else panic("it's a property")

// Each of the `count` characters from `first` has a stand-in that joins nothing, and is as wide as
// it should be. They are code points that no text uses: three spare selectors, which take no cell,
// and unassigned ones, which take two in plane 3 and one in plane 13.
table Swap             | first: Int | count: Int | stand_in: Int {
  joiner               | 0x200d     | 1          | 0xe01ee
  selector             | 0xfe0f     | 1          | 0xe01ef
  flag_letters         | 0x1f1e6    | 26         | 0xdf1e6
  tones                | 0x1f3fb    | 5          | 0x3f3fb
  arabic_numbers       | 0x600      | 6          | 0xd0600
  end_of_ayah          | 0x6dd      | 1          | 0xd06dd
  syriac_abbreviation  | 0x70f      | 1          | 0xd070f
  arabic_money         | 0x890      | 2          | 0xd0890
  disputed_end_of_ayah | 0x8e2      | 1          | 0xd08e2
  trigrams             | 0x2630     | 8          | 0xd2630
  digrams              | 0x268a     | 6          | 0xd268a
  circled_tens         | 0x3248     | 8          | 0x3f248
  kaithi_number        | 0x110bd    | 1          | 0xd10bd
  kaithi_number_above  | 0x110cd    | 1          | 0xd10cd
  ahom_medial_ra       | 0x1171e    | 1          | 0xe01ed
  tetragrams           | 0x1d300    | 87         | 0xdd300
  counting_rods        | 0x1d360    | 23         | 0xdd360
}

// It holds back the end of the last output, if that was only the start of a character.
pub type StandIns { unfinished: List<u8> = [] }

pub fn StandIns.new() -> StandIns { StandIns {} }

// Returns the output as the emulator should have it. Bytes that aren't UTF-8 are left as they are.
pub fn StandIns.swap_in(edit self, output: [u8]) -> List<u8> {
  var bytes = concat([@unfinished, output])
  @unfinished = bytes.split_off(bytes.trim_partial_char().size)
  if bytes.is_ascii() { return bytes }

  var swapped = List<u8>(), start = 0
  for at in 0..bytes.size {
    (char, size) = bytes.decode_char(at) else continue
    other = stand_in(char) else continue
    swapped.extend(bytes[start..at])
    swapped.extend("{other}")
    start = at + size
  }

  swapped.extend(bytes[start..])
  swapped
}

fn stand_in(char: Char) -> Char? {
  kind = try Swap.all.first_where(each => 0 <= Int(char) - each.first < each.count)
  shifted(char, kind.stand_in - kind.first)
}

// Returns what the program printed, where the emulator has `char`.
pub fn original(char: Char) -> Char {
  kind = Swap.all.first_where(each => 0 <= Int(char) - each.stand_in < each.count) else return char
  shifted(char, kind.first - kind.stand_in)
}

fn shifted(char: Char, distance: Int) -> Char {
  Char.of(u32(Int(char) + distance)) else panic("the table has only characters")
}

// Adds the cells for some of the emulator's text.
pub fn add_text(edit cells: List<Cell>, text: Str, style: Style) {
  claim if can_be_painted(old cells) { can_be_painted(cells) }

  if text.is_ascii() {
    for char in text.chars { add_glyph(edit cells, char, "", 1, style) }
    return
  }

  var glyph = ""
  for held in text.chars {
    char = original(held)
    if is_left_out(glyph, char) { continue }
    if is_tone(char) or not joins(glyph, char) {
      add_joined(edit cells, replace(edit glyph, ""), style)
    }

    glyph.push_char(char)
  }

  add_joined(edit cells, glyph, style)
}

// Says whether `char` is a selector, or a joiner that follows an emoji and not a letter.
fn is_left_out(glyph: Str, char: Char) -> Bool {
  if char == joiner {
    return glyph.char_list().any(each => is_pictograph(each) or is_tone(each))
  }

  char == text_selector or char == emoji_selector
}

pub fn is_tone(char: Char) -> Bool { char is '🏻'..='🏿' }

fn is_pictograph(char: Char) -> Bool {
  pictographs.chunks(2).any(range => range[0] <= Int(char) <= range[1])
}

// Says whether a terminal may add `char` to the glyph that was written just before it, as it does
// an accent, a part of an emoji or the second letter of a flag.
pub fn joins(glyph: Str, char: Char) -> Bool {
  if Int(char) < 0x80 { return false }
  if char_width(char) == 0 { return true }
  joined = "{glyph}{char}"
  unicode.grapheme_count(joined) == 1 and glyph_width(joined) <= 2
}

fn char_width(char: Char) -> Int { unicode.char_width(stand_in(char) else char) }

// Returns how wide these characters are on a terminal that joins an emoji's parts.
fn glyph_width(glyph: Str) -> Int {
  var width = unicode.display_width(glyph)
  for char in glyph.chars { width += char_width(char) - unicode.char_width(char) }
  width
}

fn add_joined(edit cells: List<Cell>, glyph: Str, style: Style) {
  width = glyph_width(glyph)
  if width == 0 { return }
  (char, size) = glyph.bytes.decode_char(0) else panic("a glyph with a width has a character")
  if is_tone(char) and cells.last() is some(left) and is_pictograph(left.char) {
    // Blanks take a tone's two cells on every terminal.
    add_glyph(edit cells, ' ', "", 1, style)
    add_glyph(edit cells, ' ', glyph[size..], 1, style)
  } else {
    add_glyph(edit cells, char, glyph[size..], width, style)
  }
}

fn add_glyph(edit cells: List<Cell>, char: Char, marks: Str, width: Int, style: Style) {
  claim if can_be_painted(old cells) { can_be_painted(cells) }

  cell = Cell { char, marks, style }
  if width == 2 {
    cells.push(Cell { ..cell, shape: :left_half })
    cells.push(Cell { ..cell, shape: :right_half })
  } else if cell.is_blank() {
    // Blanks that look the same have to be equal, or bytes would be spent on the difference.
    cells.push(screen.blank(style.background))
  } else {
    cells.push(cell)
  }
}
