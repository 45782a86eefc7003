// Finds where a program starts on a new frame. Its screen is whole just before that.
import ./escapes { csi }

// A move to the top left is taken with the erase after it, so that the cursor is still in place.
table Sequence   | text: Str           | clears: Bool {
  synchronize    | "\u{1b}[?2026h"     | false
  home_and_erase | "\u{1b}[H\u{1b}[2J" | true
  home_and_below | "\u{1b}[H\u{1b}[J"  | true
  erase          | "\u{1b}[2J"         | true
  reset          | "\u{1b}c"           | true
}

const longest_sequence = Sequence.all.map(sequence => sequence.text.size).max() else 0

// `at` is an index in the output. It's 0 if the sequence began in earlier output.
pub data Opening { at: Size, clears: Bool }

// It remembers the end of the last output, since a sequence may be cut in two.
pub type Openings { tail: List<u8> = [] }

pub fn Openings.new() -> Openings { Openings {} }

pub fn Openings.find(edit self, output: [u8]) -> List<Opening> {
  bytes = concat([@tail, output])
  var found = List<Opening>(), at = 0
  while bytes[at..].find('\u{1b}') is some(distance) {
    start = at + distance
    sequence = Sequence.all.first_where(each => bytes[start..].starts_with(each.text))
    at = start + (sequence?.text.size else 1)
    if sequence is some(opener) and at > @tail.size {
      found.push(Opening { at: max(start - @tail.size, 0), clears: opener.clears })
    }
  }

  @tail = bytes.last_items(longest_sequence)
  found
}

const parameter_bytes = ascii_set("0123456789;")

// Returns the first place in this output where the program is seen to leave the row that it's on.
pub fn find_row_end(output: [u8]) -> Size? {
  var last_row: [u8]? = none
  for at, byte in output {
    if byte == '\n' { return at }
    rest = output[at..].strip_prefix(csi) else continue
    size = rest.skip(0, parameter_bytes)
    if rest.get(size) is not some('H' | 'f' | 'd') { continue }
    (row, column) = rest[..size].cut(';')
    if (column?.to_int() else 1) == 1 or (last_row is some(last) and last != row) { return at }
    last_row = row
  }

  none
}
