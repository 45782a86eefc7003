// A frame that's due before the program has paused could catch a marked line half overwritten. So
// the link may ask for it to be read at the end of a row, in the output that comes next.
import ./sequences

type Search = idle | under_way | found

pub type RowEnds { search: Search = :idle }

pub fn RowEnds.new() -> RowEnds { RowEnds {} }

pub fn RowEnds.ask(edit self) { @search = :under_way }

pub fn RowEnds.is_asked_for(self) -> Bool { @search is :under_way }

// Returns the first row end in this output, if one has been asked for.
pub fn RowEnds.find(edit self, output: [u8]) -> Size? {
  if @search is not :under_way { return none }
  end = try first_row_end(output)
  @search = :found
  end
}

// Gives up any search, and says whether it had found a row end.
pub fn RowEnds.finish(edit self) -> Bool { replace(edit @search, :idle) is :found }

// Returns the first place where the program is seen to leave the row that it's on: a line feed, a
// jump to the first column, or a jump to another row than the jump before it.
fn first_row_end(output: [u8]) -> Size? {
  line_feed = output.find('\n')
  var last_row: [u8]? = none
  for token in sequences.tokens(output[..(line_feed else output.size)]) {
    :sequence(at, body) = token else continue
    (row, column) = destination(body) else continue
    if column == 1 or (last_row is some(last) and last != row) { return at }
    last_row = row
  }

  line_feed
}

// Returns the row, as it's written, and the column that a jump goes to. Fewer sequences count here
// than in cues.stet. A cue only leads to asking the emulator where the cursor is, so any jump will
// do. A row end is chosen before the output is drawn, so its jump has to spell out where it goes.
fn destination(body: [u8]) -> ([u8], Int)? {
  if body is not ['[', .., 'H' | 'f' | 'd'] { return none }
  numbers = sequences.parameters(body)
  if numbers.has(':') or numbers.has('?') { return none }
  (row, column) = numbers.cut(';')
  (row, column?.to_int() else 1)
}
