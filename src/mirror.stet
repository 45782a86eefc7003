// The real screen: a terminal emulator that takes in the program's output as fast as it comes.
import ./clears { Clears }
import ./cues { Approach, Cues, Extent }
import ./emulator { Emulator }
import ./holds { Hold }
import ./marks { Mark }
import ./modes
import ./rests { Rests }
import ./row_ends { RowEnds }
import ./screen { Dimensions, Place, Screen }
import ./sequences { Sequences }
import ./typing { Response, Responses }
import ./wakeup

pub shared port Mirror = RealScreen {
  absorb,
  ask_for_row_end,
  close,
  has_news,
  is_closed,
  piece_bytes,
  resize,
  take_frame,
}

// How things stood at the end of a frame, before the jump to where the next one starts.
data Ending { has_news: Bool, cursor: Place? }

pub type Frame {
  pub readonly screen: Screen,
  pub readonly is_after_resize: Bool,
  // This covers the frames that were skipped too.
  pub readonly response: Response? = none,
  // The top rows of the marked logs that were seen to scroll since the last frame was taken.
  pub readonly scrolled: List<Size> = [],
}
  claim screen.can_be_painted(@screen.cells) and modes.are_in_order(@screen.modes)

pub type RealScreen {
  emulator: Emulator,
  has_marks: Bool,
  row_ends: RowEnds = RowEnds.new(),
  sequences: Sequences = Sequences.new(),
  cues: Cues = Cues.new(),
  clears: Clears = Clears.new(),
  rests: Rests = Rests.new(),
  responses: Responses = Responses.new(),
  hold: Hold = Hold.new(),
  // The newest whole screen that has been read, until it's taken.
  kept: Frame? = none,
  was_resized: Bool = false,
  has_ended: Bool = false,
}

pub fn RealScreen.new(size: Dimensions, marked: [Mark] = []) -> RealScreen {
  log_tops = marked.filter(mark => mark.kind is :log).map(mark => mark.area.top_row())
  RealScreen { emulator: Emulator.new(size, log_tops), has_marks: not marked.is_empty() }
}

// Returns how much output can be absorbed in a few milliseconds, even if every few bytes of it
// clear the screen.
pub fn RealScreen.piece_bytes(self) -> Size {
  size = @emulator.size()
  4_000_000.ceil_div(size.columns * size.rows)
}

// Returns the answers to any questions that the program asked its terminal. They're answered here,
// since a round trip over the link would be slow, and would describe a stale screen.
pub fn RealScreen.absorb(
  edit self,
  piece: [u8],
  now: MonotonicTime,
  last_key: MonotonicTime? = none,
) -> Text {
  output = @sequences.keep_whole(piece)

  // Each key's effect gets a look of its own, since the next may move the cursor back.
  key = typing.recent(last_key, now)
  if @responses.key is some(earlier) and key != earlier {
    hold = @hold
    @keep_if_due(now)
    if @has_marks { @hold = hold }  // That look may have been in the middle of a row.
  }

  if not output.is_empty() { @rests.note_output(now) }
  cut = @row_ends.find(output) else return @draw_frames(output, key, now)

  // In the middle of its output, a program may have hidden the cursor or taken it elsewhere.
  cursor = @rests.look(@emulator.cursor(), now)
  modes_on = @emulator.modes_with(cursor)
  answers = @draw_frames(output[..cut], key, now)
  is_still_due = @is_due(now)
  if is_still_due
      and @keep_if_filled(Screen { ..@emulator.screen(), cursor, modes: modes_on }, now) {
    @hold.release()
  }

  answers + @draw_frames(output[cut..], key, now)
}

// If this returns true, wait `holds.settle_time` before taking a frame, so that it's read at the
// end of a row.
pub fn RealScreen.ask_for_row_end(edit self, now: MonotonicTime) -> Bool {
  if not @has_marks or not @hold.is_program_drawing(now) { return false }
  if @is_due(now) { @row_ends.ask() }
  @row_ends.is_asked_for()
}

fn RealScreen.draw_frames(
  edit self,
  output: [u8],
  key: MonotonicTime?,
  now: MonotonicTime,
) -> Text {
  var answers = "", start = 0
  is_restless = @rests.is_restless(now)
  for cue in @cues.find(output) {
    if cue.kind is :jump | :hide and not is_restless { continue }
    opening = cue.end_of_last_frame(start)
    answers.add(@draw(output[start..opening], key, now))

    // A restless program's lead-in has been noted, and may have come in an earlier piece.
    is_noted = is_restless and cue.approach is :lead_in(_)
    cursor = if is_noted { @rests.last_stop } else { @emulator.ask_cursor() }
    before = Ending { has_news: @hold.has_changes(), cursor }
    answers.add(@draw(output[opening..cue.at], key, now))
    start = cue.at
    match cue.kind {
      :erase(extent) => @note_erase(extent, cue.approach, before, now)
      :synchronize => @open_frame(before, now)
      :jump | :hide => @rests.note_stop(cursor, cue.approach, now)
    }
  }

  answers + @draw(output[start..], key, now)
}

// Call this just before the erase. One that takes only a little text is like any other output.
fn RealScreen.note_erase(
  edit self,
  extent: Extent,
  approach: Approach,
  before: Ending,
  now: MonotonicTime,
) {
  place = @emulator.ask_place() else return
  if not @clears.is_clear(extent, place, @emulator) { return }
  is_mid_row = extent is :below and approach is :drawing and place.column > 0
  if not is_mid_row { @open_frame(before, now) }
  @clears.note_clear(now)
}

fn RealScreen.draw(edit self, output: [u8], key: MonotonicTime?, now: MonotonicTime) -> Text {
  if output.is_empty() { return "" }
  @note_change(now)
  @responses.note_output(key)
  @emulator.draw(output)
}

// A busy program may be in the middle of a frame whenever the link has room, so its screen is kept
// while it's still whole.
fn RealScreen.open_frame(edit self, before: Ending, now: MonotonicTime) {
  if @emulator.is_inside_frame() { return }
  if before.has_news and @hold.allow_reading(now) {
    _ = @keep_if_filled(@with_cursor(@emulator.screen(), before.cursor), now)
  }

  @hold.restart(now)
}

fn RealScreen.with_cursor(self, take current: Screen, cursor: Place?) -> Screen {
  claim result.cells == old current.cells and modes.are_in_order(result.modes)

  Screen { ..current, cursor, modes: @emulator.modes_with(cursor) }
}

pub fn RealScreen.resize(edit self, size: Dimensions, now: MonotonicTime) {
  @note_change(now)
  @was_resized = true
  @kept = none
  @clears.forget_last_frame()
  @rests = Rests.new()
  @emulator.resize(size)
}

// Says that there will be no more output.
pub fn RealScreen.close(edit self) {
  @has_ended = true
  wakeup.sender.wake_all()
}

pub fn RealScreen.has_news(self) -> Bool { @hold.has_changes() or @kept is not none }
pub fn RealScreen.is_closed(self) -> Bool { @has_ended }

// Returns the screen if it has changed. If the program seems to be in the middle of drawing it,
// there may be an earlier one instead.
pub fn RealScreen.take_frame(edit self, now: MonotonicTime) -> Frame? {
  if not @row_ends.finish() { @keep_if_due(now) }
  var frame = try @kept.take()
  frame.response = @responses.take_seen()
  @was_resized = false
  frame
}

fn RealScreen.keep_if_due(edit self, now: MonotonicTime) {
  if not @is_due(now) { return }
  current = @emulator.screen()
  cursor = @rests.look(current.cursor, now)

  // The program may stop with its cursor somewhere else, so a guess calls for another look.
  is_guess = cursor != current.cursor
  if not @keep_if_filled(@with_cursor(current, cursor), now) { return }
  if is_guess { @hold.restart(now) } else { @hold.release() }
}

// Returns false, and keeps nothing, if a recent clear has left over a quarter of the text missing.
fn RealScreen.keep_if_filled(edit self, take current: Screen, now: MonotonicTime) -> Bool {
  proved require screen.can_be_painted(current.cells) and modes.are_in_order(current.modes)

  if not @clears.admit(current, now) { return false }
  @responses.look(current.cursor)
  var scrolled = @emulator.take_scrolled()
  for top in @kept?.scrolled else [] { scrolled.push_unique(top) }
  @kept = Frame { screen: current, is_after_resize: @was_resized, scrolled }
  true
}

fn RealScreen.is_due(self, now: MonotonicTime) -> Bool {
  @hold.is_due(@emulator.is_inside_frame(), now)
}

fn RealScreen.note_change(edit self, now: MonotonicTime) {
  @hold.note_change(now)
  wakeup.sender.wake_all()
}
