// Finds where a program starts on a new frame. Its screen is whole just before that.

// It's the start of synchronized output.
const sequences: List<Text> = ["\u{1b}[?2026h"]

const longest_sequence = sequences.map(sequence => sequence.size).max() else 0

// It remembers the end of the last output, since a sequence may be cut in two.
pub type Openings { tail: List<u8> = [] }

pub fn Openings.new() -> Openings { Openings {} }

// Returns the indexes in `output` at which a frame opens. One that began in earlier output is at 0.
pub fn Openings.find(edit self, output: [u8]) -> List<Size> {
  bytes = concat([@tail, output])
  var found = List<Size>(), at = 0
  while bytes[at..].find('\u{1b}') is some(distance) {
    at += distance
    if sequences.any(each => bytes[at..].starts_with(each) and at + each.size > @tail.size) {
      found.push(max(at - @tail.size, 0))
    }

    at += 1
  }

  @tail = bytes.last_items(longest_sequence)
  found
}
