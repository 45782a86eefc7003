// Makes each character take the cells that curses gives it, with the GNU C library 2.36. The
// emulator joins an emoji's parts into two cells, and counts a few signs otherwise, so it's given
// stand-ins for those.
import unicode

// Each of the `count` characters from `first` has a stand-in that joins nothing, and is as wide as
// it should be. They are code points that no text uses: three spare selectors, which take no cell,
// and unassigned ones, which take two in plane 3 and one in plane 13.
table Swap             | first: Int | count: Int | stand_in: Int {
  joiner               | 0x200d     | 1          | 0xe01ee
  selector             | 0xfe0f     | 1          | 0xe01ef
  flag_letters         | 0x1f1e6    | 26         | 0xdf1e6
  tones                | 0x1f3fb    | 5          | 0x3f3fb
  arabic_numbers       | 0x600      | 6          | 0xd0600
  end_of_ayah          | 0x6dd      | 1          | 0xd06dd
  syriac_abbreviation  | 0x70f      | 1          | 0xd070f
  arabic_money         | 0x890      | 2          | 0xd0890
  disputed_end_of_ayah | 0x8e2      | 1          | 0xd08e2
  trigrams             | 0x2630     | 8          | 0xd2630
  digrams              | 0x268a     | 6          | 0xd268a
  circled_tens         | 0x3248     | 8          | 0x3f248
  kaithi_number        | 0x110bd    | 1          | 0xd10bd
  kaithi_number_above  | 0x110cd    | 1          | 0xd10cd
  ahom_medial_ra       | 0x1171e    | 1          | 0xe01ed
  tetragrams           | 0x1d300    | 87         | 0xdd300
  counting_rods        | 0x1d360    | 23         | 0xdd360
}

pub fn of(char: Char) -> Int { unicode.char_width(stand_in(char) else char) }

// Returns how wide these characters are on a terminal that joins an emoji's parts.
pub fn of_glyph(glyph: Str) -> Int {
  var width = unicode.display_width(glyph)
  for char in glyph.chars { width += of(char) - unicode.char_width(char) }
  width
}

// It holds back the end of the last output, if that was only the start of a character.
pub type StandIns { unfinished: List<u8> = [] }

pub fn StandIns.new() -> StandIns { StandIns {} }

// Returns the output as the emulator should have it. Bytes that aren't UTF-8 are left as they are.
pub fn StandIns.swap_in(edit self, output: [u8]) -> List<u8> {
  var bytes = concat([@unfinished, output])
  @unfinished = bytes.split_off(bytes.trim_partial_char().size)
  if bytes.is_ascii() { return bytes }

  var swapped = List<u8>(), start = 0
  for at in 0..bytes.size {
    (char, size) = bytes.decode_char(at) else continue
    other = stand_in(char) else continue
    swapped.extend(bytes[start..at])
    swapped.extend("{other}")
    start = at + size
  }

  swapped.extend(bytes[start..])
  swapped
}

fn stand_in(char: Char) -> Char? {
  kind = try Swap.all.first_where(each => 0 <= Int(char) - each.first < each.count)
  shifted(char, kind.stand_in - kind.first)
}

// Returns what the program printed, where the emulator has `char`.
pub fn original(char: Char) -> Char {
  kind = Swap.all.first_where(each => 0 <= Int(char) - each.stand_in < each.count) else return char
  shifted(char, kind.first - kind.stand_in)
}

fn shifted(char: Char, distance: Int) -> Char {
  Char.of(u32(Int(char) + distance)) else panic("the table has only characters")
}
