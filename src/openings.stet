// Finds where a program may start on a new frame. Its screen is whole just before that. It also
// finds where the cursor leaves a place, which may be where it rests.
import ./escapes { csi }

// A sequence that's longer than this isn't kept in one piece, and may be missed.
const longest_sequence = 64

const parameter_bytes = ascii_set("0123456789;")
const private_parameter_bytes = ascii_set("0123456789;:?")

// The part of the screen that an erase covers. The first two include the cursor's cell.
pub type Extent = below | above | all

pub type Kind = synchronize | erase(Extent) | jump | hide

// `at` is an index in the output. So is `lead_in`, where an erase's frame starts with a jump.
pub data Cue { kind: Kind, at: Size, lead_in: Size?, follows_jump: Bool }

// `at` is 0 if it came in earlier output.
data Jump { at: Size, is_home: Bool }

pub type Sequences {
  // The end of the last output, if that was only the start of a sequence.
  unfinished: List<u8> = [],
  // The last jump, until something is drawn.
  jump: Jump? = none,
}

pub fn Sequences.new() -> Sequences { Sequences {} }

// Returns the output without a sequence that's cut short, which is held back for the next.
pub fn Sequences.keep_whole(edit self, output: [u8]) -> List<u8> {
  var bytes = concat([@unfinished, output])
  last = bytes.find_last('\u{1b}') else bytes.size
  is_cut = bytes.size - last < longest_sequence and size_of(bytes[last..]) is none
  @unfinished = bytes.split_off(if is_cut { last } else { bytes.size })
  bytes
}

// Returns the size of the sequence that these bytes start with, or none if they end before it does.
fn size_of(bytes: [u8]) -> Size? {
  size = match try bytes.get(1) {
    '[' => bytes.skip(2, private_parameter_bytes) + 1
    '(' => 3
    else => 2
  }

  if size <= bytes.size { size } else { none }
}

// The output has to have been through `keep_whole`.
pub fn Sequences.find_cues(edit self, output: [u8]) -> List<Cue> {
  if edit @jump is some(earlier) { earlier.at = 0 }
  var cues = List<Cue>(), at = 0
  loop {
    start = at + output[at..].find_or_end('\u{1b}')
    if output[at..start].any(byte => byte != '\r') { @jump = none }
    at = start + (size_of(output[start..]) else return cues)
    body = output[start + 1..at]
    if body.last() == '\u{1b}' { at -= 1 }  // Another sequence has cut this one short.
    kind = kind_of(body)
    if kind is some(found) {
      lead_in = @lead_in(found)
      cues.push(Cue { kind: found, at: start, lead_in, follows_jump: @jump is not none })
    }

    if kind == :jump {
      @jump = Jump { at: start, is_home: is_home(body) }
    } else if not draws_nothing(body) {
      @jump = none
    }
  }
}

// A jump belongs to the new frame if the erase needs it, or if it goes to the top left. Any other
// has put the last frame's cursor in its place.
fn Sequences.lead_in(self, kind: Kind) -> Size? {
  jump = try @jump
  if kind is :erase(extent) and (extent is not :all or jump.is_home) { jump.at } else { none }
}

fn is_home(body: [u8]) -> Bool {
  body is ['[', .., 'H' | 'f']
    and body[1..body.size - 1].split(';').all(number => (number.to_int() else 1) <= 1)
}

// `body` is a sequence without its escape.
fn kind_of(body: [u8]) -> Kind? {
  match body {
    ['c'] => :erase(:all)
    ['M' | '8'] | ['[', .., 'H' | 'f' | 'd' | 'A' | 'B' | 'E' | 'F' | 'u'] => :jump
    ['[', .., 'J'] => :erase(try extent_of(body[1..body.size - 1]))
    else => if body == "[?2026h" { :synchronize } else if body == "[?25l" { :hide } else { none }
  }
}

fn extent_of(parameters: [u8]) -> Extent? {
  first = parameters.cut(';').0.cut(':').0
  match first[first.skip(0, "0")..] {
    [] => :below
    ['1'] => :above
    ['2'] => :all
    else => none
  }
}

// These set the pen or a mode, save the cursor, or move it along its row.
fn draws_nothing(body: [u8]) -> Bool {
  body is ['7'] | ['(', _] | ['[', .., 'm' | 'h' | 'l' | 's' | 'C' | 'D' | 'G']
}

// Returns the first place in this output where the program is seen to leave the row that it's on.
pub fn find_row_end(output: [u8]) -> Size? {
  var last_row: [u8]? = none
  for at, byte in output {
    if byte == '\n' { return at }
    rest = output[at..].strip_prefix(csi) else continue
    size = rest.skip(0, parameter_bytes)
    if rest.get(size) is not some('H' | 'f' | 'd') { continue }
    (row, column) = rest[..size].cut(';')
    if (column?.to_int() else 1) == 1 or (last_row is some(last) and last != row) { return at }
    last_row = row
  }

  none
}
