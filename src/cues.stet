// Finds the cues in the program's output: the sequences that may start a new frame, and those that
// take the cursor away from a place where it may have been resting.
import ./sequences

// The part of the screen that an erase covers. The first two include the cursor's cell.
pub type Extent = below | above | all

// The first two may start a frame. A jump is any sequence that may take the cursor to another row.
pub type Kind = synchronize | erase(Extent) | jump | hide

// Where a jump starts. The program's output comes in pieces, and may be cut just after one.
pub type Position = in_earlier_output | at(Size)

// How the cursor came to be where a cue finds it.
pub type Approach =
  // The program has drawn something since its last jump.
  | drawing
  // It has jumped there, and drawn nothing since.
  | jump
  // It has jumped there in order to erase, as in ESC[H ESC[J, so the jump is part of the new frame.
  | lead_in(Position)

// `at` is the index where its sequence starts in the output.
pub data Cue { kind: Kind, at: Size, approach: Approach }

// Returns the index where the frame before this cue ends, which is before any lead-in. The output
// up to `drawn` has been dealt with already, so it's never less than that.
pub fn Cue.end_of_last_frame(self, drawn: Size) -> Size {
  match @approach {
    :drawing | :jump => @at
    :lead_in(:at(start)) => max(start, drawn)
    :lead_in(:in_earlier_output) => drawn
  }
}

data Jump { position: Position, is_home: Bool }

// It remembers the last jump, until something is drawn.
pub type Cues { jump: Jump? = none }

pub fn Cues.new() -> Cues { Cues {} }

// The output has to have been through `Sequences.keep_whole`.
pub fn Cues.find(edit self, output: [u8]) -> List<Cue> {
  if edit @jump is some(earlier) { earlier.position = :in_earlier_output }
  var found = List<Cue>()
  for token in sequences.tokens(output) {
    match token {
      :text(bytes) => if bytes.any(byte => byte != '\r') { @jump = none }
      :sequence(at, body) => if @read_sequence(at, body) is some(cue) { found.push(cue) }
    }
  }

  found
}

fn Cues.read_sequence(edit self, at: Size, body: [u8]) -> Cue? {
  cue = kind_of(body).map(kind => Cue { kind, at, approach: @approach_to(kind) })
  if cue?.kind == :jump {
    @jump = Jump { position: :at(at), is_home: is_home(body) }
  } else if not draws_nothing(body) {
    @jump = none
  }

  cue
}

// A jump belongs to the new frame if the erase needs it, or if it goes to the top left. Any other
// has put the last frame's cursor in its place.
fn Cues.approach_to(self, kind: Kind) -> Approach {
  jump = @jump else return :drawing
  is_lead_in = kind is :erase(extent) and (extent is not :all or jump.is_home)
  if is_lead_in { :lead_in(jump.position) } else { :jump }
}

fn is_home(body: [u8]) -> Bool {
  body is ['[', .., 'H' | 'f']
    and sequences.parameters(body).split(';').all(number => (number.to_int() else 1) <= 1)
}

fn kind_of(body: [u8]) -> Kind? {
  match body {
    ['c'] => :erase(:all)
    ['M' | '8'] | ['[', .., 'H' | 'f' | 'd' | 'A' | 'B' | 'E' | 'F' | 'u'] => :jump
    ['[', .., 'J'] => :erase(try extent_of(sequences.parameters(body)))
    else => if body == "[?2026h" { :synchronize } else if body == "[?25l" { :hide } else { none }
  }
}

fn extent_of(parameters: [u8]) -> Extent? {
  first = parameters.cut(';').0.cut(':').0
  match first[first.skip(0, "0")..] {
    [] => :below
    ['1'] => :above
    ['2'] => :all
    else => none
  }
}

// These set the pen or a mode, save the cursor, or move it along its row.
fn draws_nothing(body: [u8]) -> Bool {
  body is ['7'] | ['(', _] | ['[', .., 'm' | 'h' | 'l' | 's' | 'C' | 'D' | 'G']
}
