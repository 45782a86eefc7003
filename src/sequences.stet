// Splits the program's output into text and control sequences.

// A sequence that's longer than this isn't kept in one piece, and may be missed.
const longest_sequence = 64

const parameter_bytes = ascii_set("0123456789;:?")

// It holds back the end of the last output, if that was only the start of a sequence.
pub type Sequences { unfinished: List<u8> = [] }

pub fn Sequences.new() -> Sequences { Sequences {} }

// Returns the output without a sequence that's cut short, which is held back for the next.
pub fn Sequences.keep_whole(edit self, output: [u8]) -> List<u8> {
  var bytes = concat([@unfinished, output])
  last = bytes.find_last('\u{1b}') else bytes.size
  is_cut = bytes.size - last < longest_sequence and size_of(bytes[last..]) is none
  @unfinished = bytes.split_off(if is_cut { last } else { bytes.size })
  bytes
}

// Returns the size of the sequence that these bytes start with, or none if they end before it does.
fn size_of(bytes: [u8]) -> Size? {
  size = match try bytes.get(1) {
    '[' => bytes.skip(2, parameter_bytes) + 1
    '(' => 3
    else => 2
  }

  if size <= bytes.size { size } else { none }
}

// `at` is the index of a sequence's escape in the output, and `body` is the rest of it.
pub type Token = text([u8]) | sequence(at: Size, body: [u8])

pub type Tokens { output: [u8], at: Size = 0 }

// A sequence that's cut short by the end of the output is left out.
pub fn tokens(output: [u8]) -> Tokens { Tokens { output } }

pub Tokens is Iterator {
  fn next(edit self) -> Token? {
    start = @at
    if (try @output.get(start)) != '\u{1b}' {
      @at += @output[start..].find_or_end('\u{1b}')
      return :text(@output[start..@at])
    }

    @at += try size_of(@output[start..])
    body = @output[start + 1..@at]
    if body.last() == '\u{1b}' { @at -= 1 }  // Another sequence has cut this one short.
    :sequence(start, body)
  }
}

// Returns what's between the bracket and the last letter of a body such as `[2;5H`.
pub fn parameters(body: [u8]) -> [u8] { body[1..body.size - 1] }
