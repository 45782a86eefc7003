// Changes one marked line so that it's never false for long. A small change is made in one update.
// A larger one wipes what's wrong, and then goes from left to right, a stroke at a time.
import ./distant { Distant }
import ./screen { Cell, Screen }
import ./stroke

// The most bytes for which a line may mix old and new text.
const most_mixed_bytes = 30

// One row of a marked region: the cells with the indexes `start..end`.
pub data Line { start: Size, end: Size } where start < end

// Returns where the line starts and ends on this screen. A wide character belongs where it starts.
fn Line.extent(self, on: Screen) -> (Size, Size) {
  (
    @start + Int(on.cells[@start].shape is :right_half),
    @end + Int(on.cells[@end - 1].shape is :left_half),
  )
}

pub fn Line.differs(self, shown: Screen, wanted: Screen) -> Bool {
  shown.cells[@start..@end] != wanted.cells[@start..@end]
}

// Blanks the line from the index `from` on, with one sequence.
pub fn Line.wipe(self, edit distant: Distant, from: Size) {
  (first, end) = @extent(distant.screen)
  start = max(first, from)
  if start < end and not screen.are_empty(distant.screen.cells[start..end]) {
    distant.erase(distant.screen.place(start), end - start, :usual)
  }
}

// A line's new text, as it was when it was begun. It goes at the index `start`.
pub type Draft {
  pub readonly line: Line,
  start: Size,
  cells: List<Cell>,
  // How many of the cells are known to be shown.
  done: Size = 0,
}
  claim every method { @cells == old @cells }

pub fn Draft.new(line: Line, wanted: Screen, shown: Screen) -> Draft {
  (start, end) = line.extent(wanted)
  if start > line.extent(shown).0 {
    // The first cell is a neighbor's now, but has this line's old text until the neighbor's turn.
    return Draft { line, start: line.start, cells: [Cell {}] + wanted.cells[start..end] }
  }

  Draft { line, start, cells: wanted.cells[start..end] }
}

// A draft of a whole row, whose text may have left the real screen.
pub fn Draft.of_row(row: Size, take cells: List<Cell>) -> Draft {
  start = row * cells.size
  Draft { line: Line { start, end: start + cells.size }, start, cells }
}

pub fn Draft.is_finished(self) -> Bool { @done >= @cells.size }

// Says that a scroll has moved the line this many cells nearer to the screen's start.
pub fn Draft.move_back(edit self, cells: Size) {
  @line = Line { start: @line.start - cells, end: @line.end - cells }
  @start -= cells
}

// The index of the first cell that has yet to be looked at, and the cells from there on.
pub fn Draft.rest(self) -> (Size, [Cell]) { (@start + @done, @cells[@done..]) }

// Says whether the text has no half of a wide character, and hasn't been left in the middle of one.
spec fn Draft.is_sound(self) -> Bool {
  screen.can_be_painted(@cells) and @done <= @cells.size and @cells.get(@done)?.shape != :right_half
}

spec fn Draft.shows_its_start(self, shown: Screen) -> Bool {
  every at in 0..@done { shown.cells.get(@start + at) == @cells.get(at) }
}

spec fn Draft.is_blank_from(self, offset: Int, shown: Screen) -> Bool {
  every at in @start + offset..@line.end { shown.cells.get(at) == Cell {} }
}

// Makes the first stroke, or the whole change if it's small.
pub fn Draft.begin(edit self, edit distant: Distant) {
  // No old text is left beside the new.
  claim if old @is_sound() and old @done == 0 and @start >= @line.start {
    @is_sound()
      and @shows_its_start(distant.screen)
      and (@is_finished() or @is_blank_from(@done, distant.screen))
  }

  @pass_right_cells(distant.screen)
  if @is_finished() or @is_small_change(distant) {
    @finish(edit distant)
    return
  }

  bytes_before = distant.output.size
  @line.wipe(edit distant, @start + @done)
  @add_stroke(edit distant, bytes_before)
}

// The stroke's length is counted from when the output had this many bytes.
pub fn Draft.add_stroke(edit self, edit distant: Distant, bytes_before: Size) {
  // A line that shows the start of its text and then blanks goes on doing so, and gets further.
  claim if old @is_sound() and old @shows_its_start(distant.screen) {
    @is_sound() and @shows_its_start(distant.screen)
  }

  claim if old @is_blank_from(@done + Int(not @is_finished()), distant.screen) and old @is_sound() {
    @is_blank_from(@done, distant.screen)
  }

  claim old @is_finished() or @done > old @done

  while not @is_finished() {
    decreases @cells.size - @done

    @put_next(edit distant)
    if stroke.is_over(distant.output.size - bytes_before, @cells[@done - 1]) { return }
  }
}

pub fn Draft.finish(edit self, edit distant: Distant) {
  while not @is_finished() {
    decreases @cells.size - @done

    @put_next(edit distant)
  }
}

fn Draft.put_next(edit self, edit distant: Distant) {
  claim if old @is_sound() and old @shows_its_start(distant.screen) {
    @is_sound() and @shows_its_start(distant.screen)
  }

  claim if old @is_blank_from(@done + 1, distant.screen) and old @is_sound() {
    @is_blank_from(@done, distant.screen) and @is_sound()
  }

  claim @done > old @done

  @done += stroke.put(edit distant, @start + @done, @cells[@done..])
  @pass_right_cells(distant.screen)
}

fn Draft.pass_right_cells(edit self, shown: Screen) {
  while not @is_finished() {
    decreases @cells.size - @done

    end = @done + @cells[@done].width()
    if shown.cells[@start + @done..@start + end] != @cells[@done..end] { return }
    @done = end
  }
}

// The line is mixed from its first new character on, so getting to that one isn't counted.
fn Draft.is_small_change(self, distant: Distant) -> Bool {
  place = distant.screen.place(@start)
  var trial = distant.trial(place.row), tried = Draft { ..self, start: place.column }
  tried.put_next(edit trial)
  first = @cells[@done]
  unmixed_bytes = trial.output.size - first.char.utf8_size() - first.marks.size
  tried.finish(edit trial)
  trial.output.size - unmixed_bytes <= most_mixed_bytes
}
