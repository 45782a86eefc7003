// Makes each part of an emoji take its own width, as it does in xterm and curses. The emulator
// joins the parts into two cells, so it's given stand-ins for those that join. Some distant
// terminals join them too, so an emoji is sent without the parts that would change its width there.
import unicode

const joiner: Char = '\u{200d}'
const text_selector: Char = '\u{fe0e}'
const emoji_selector: Char = '\u{fe0f}'

// Each of the `count` characters from `first` has a stand-in that's as wide, and joins nothing.
// They are code points that no text uses: two spare selectors, and others that are unassigned.
table Joining  | first: Int | count: Int | stand_in: Int {
  joiner       | 0x200d     | 1          | 0xe01ee
  selector     | 0xfe0f     | 1          | 0xe01ef
  flag_letters | 0x1f1e6    | 26         | 0xdf1e6
  tones        | 0x1f3fb    | 5          | 0x3f3fb
}

// The first and last code point of each range.
const pictographs = unicode.property_ranges("Extended_Pictographic") else panic("it's a property")

// It holds back the end of the last output, if that was only the start of a character.
pub type StandIns { unfinished: List<u8> = [] }

pub fn StandIns.new() -> StandIns { StandIns {} }

// Returns the output as the emulator should have it. Bytes that aren't UTF-8 are left as they are.
pub fn StandIns.swap_in(edit self, output: [u8]) -> List<u8> {
  var bytes = concat([@unfinished, output])
  @unfinished = bytes.split_off(bytes.trim_partial_char().size)
  if bytes.is_ascii() { return bytes }

  var swapped = List<u8>(), start = 0
  for at in 0..bytes.size {
    (char, size) = bytes.decode_char(at) else continue
    other = stand_in(char) else continue
    swapped.extend(bytes[start..at])
    swapped.extend("{other}")
    start = at + size
  }

  swapped.extend(bytes[start..])
  swapped
}

fn stand_in(char: Char) -> Char? {
  kind = try Joining.all.first_where(each => 0 <= Int(char) - each.first < each.count)
  shifted(char, kind.stand_in - kind.first)
}

// Returns what the program printed, where the emulator has `char`.
pub fn original(char: Char) -> Char {
  kind =
    Joining.all.first_where(each => 0 <= Int(char) - each.stand_in < each.count) else return char
  shifted(char, kind.first - kind.stand_in)
}

fn shifted(char: Char, distance: Int) -> Char {
  Char.of(u32(Int(char) + distance)) else panic("the table has only characters")
}

// Says whether `char` is a selector, or a joiner that follows an emoji and not a letter.
pub fn is_left_out(glyph: Str, char: Char) -> Bool {
  if char == joiner {
    return glyph.char_list().any(each => is_pictograph(each) or is_tone(each))
  }

  char == text_selector or char == emoji_selector
}

pub fn is_tone(char: Char) -> Bool { char is '🏻'..='🏿' }

pub fn is_pictograph(char: Char) -> Bool {
  pictographs.chunks(2).any(range => range[0] <= Int(char) <= range[1])
}
