// The real screen. It takes in the program's output as fast as it comes, and keeps a frame of it
// for the link at the moments when it's likely to be whole. `Occasion` lists those.
import ./clears { Clears }
import ./cues { Approach, Cues, Extent }
import ./emulator { Emulator, Pose }
import ./holds { Hold }
import ./marks { Mark }
import ./modes
import ./rests { Rests }
import ./row_ends { RowEnds }
import ./screen { Dimensions, Place, Screen }
import ./sequences { Sequences }
import ./typing { Response, Responses }
import ./wakeup

pub shared port Mirror = RealScreen {
  absorb,
  ask_for_row_end,
  close,
  has_news,
  is_closed,
  piece_bytes,
  resize,
  take_frame,
}

pub type Frame {
  pub readonly screen: Screen,
  pub readonly is_after_resize: Bool,
  // This covers the frames that were skipped too.
  pub readonly response: Response? = none,
  // The top rows of the marked logs that were seen to scroll since the last frame was taken.
  pub readonly scrolled: List<Size> = [],
}
  claim screen.can_be_painted(@screen.cells) and modes.are_in_order(@screen.modes)

// The moments at which a frame may be kept.
type Occasion =
  // The link is ready for one.
  | request
  // A key's effect is about to be overtaken, perhaps by another key that moves the cursor back.
  | next_key
  // The link is waiting for the end of a row, and the output has reached one.
  | row_end(Pose)
  // The program is starting on its next frame. A busy one may be in the middle of a frame whenever
  // the link is ready, so its screen is kept while it's still whole.
  | opening(Ending)

// How things stood at the end of a frame, before the jump to where the next one starts.
data Ending { has_changes: Bool, cursor: Place? }

pub type RealScreen {
  // The output goes through these, in this order.
  sequences: Sequences = Sequences.new(),
  cues: Cues = Cues.new(),
  emulator: Emulator,
  // These decide whether a frame is kept.
  hold: Hold = Hold.new(),
  clears: Clears = Clears.new(),
  row_ends: RowEnds = RowEnds.new(),
  has_marks: Bool,
  // These find where its cursor rests, and whether a key moved it there.
  rests: Rests = Rests.new(),
  responses: Responses = Responses.new(),
  // The newest frame, until it's taken.
  kept: Frame? = none,
  was_resized: Bool = false,
  has_ended: Bool = false,
}

pub fn RealScreen.new(size: Dimensions, marked: [Mark] = []) -> RealScreen {
  log_tops = marked.filter(mark => mark.kind is :log).map(mark => mark.area.top_row())
  RealScreen { emulator: Emulator.new(size, log_tops), has_marks: not marked.is_empty() }
}

// Returns how much output can be absorbed in a few milliseconds, even if every few bytes of it
// clear the screen.
pub fn RealScreen.piece_bytes(self) -> Size {
  size = @emulator.size()
  4_000_000.ceil_div(size.columns * size.rows)
}

// Returns the answers to any questions that the program asked its terminal. They're answered here,
// since a round trip over the link would be slow, and would describe a stale screen.
pub fn RealScreen.absorb(
  edit self,
  piece: [u8],
  now: MonotonicTime,
  last_key: MonotonicTime? = none,
) -> Text {
  output = @sequences.keep_whole(piece)
  key = typing.recent(last_key, now)
  if @responses.key is some(earlier) and key != earlier { @keep_frame(:next_key, now) }
  if not output.is_empty() { @rests.note_output(now) }
  cut = @row_ends.find(output) else return @draw_frames(output, key, now)

  // In the middle of its output, a program may have hidden the cursor or taken it elsewhere.
  pose = @emulator.pose(@rests.look(@emulator.cursor(), now))
  answers = @draw_frames(output[..cut], key, now)
  @keep_frame(:row_end(pose), now)
  answers + @draw_frames(output[cut..], key, now)
}

// If this returns true, wait `holds.settle_time` before taking a frame, so that it's read at the
// end of a row.
pub fn RealScreen.ask_for_row_end(edit self, now: MonotonicTime) -> Bool {
  if not @has_marks or not @hold.is_program_drawing(now) { return false }
  if @is_due(now) { @row_ends.ask() }
  @row_ends.is_asked_for()
}

pub fn RealScreen.resize(edit self, size: Dimensions, now: MonotonicTime) {
  @note_change(now)
  @was_resized = true
  @kept = none
  @clears.forget_last_frame()
  @rests = Rests.new()
  @emulator.resize(size)
}

// Says that there will be no more output.
pub fn RealScreen.close(edit self) {
  @has_ended = true
  wakeup.sender.wake_all()
}

pub fn RealScreen.has_news(self) -> Bool { @hold.has_changes() or @kept is not none }
pub fn RealScreen.is_closed(self) -> Bool { @has_ended }

// Returns the screen if it has changed. If the program seems to be in the middle of drawing it,
// there may be an earlier one instead.
pub fn RealScreen.take_frame(edit self, now: MonotonicTime) -> Frame? {
  if not @row_ends.finish() { @keep_frame(:request, now) }
  var frame = try @kept.take()
  frame.response = @responses.take_seen()
  @was_resized = false
  frame
}

// Keeps a frame if it's time for one, unless a clear has left too much of it missing. Every frame
// is kept here.
fn RealScreen.keep_frame(edit self, occasion: Occasion, now: MonotonicTime) {
  is_time = match occasion {
    :request | :next_key | :row_end(_) => @is_due(now)
    :opening(ending) => ending.has_changes and @hold.allow_reading(now)
  }

  if not is_time { return }
  current = @emulator.screen()
  pose = match occasion {
    :request | :next_key => @emulator.pose(@rests.look(current.cursor, now))
    :row_end(earlier) => earlier
    :opening(ending) => @emulator.pose(ending.cursor)
  }

  if not @clears.admit(current, now) { return }
  match occasion {
    // This frame may have half a marked line, so the changes are still held for another.
    :next_key if @has_marks => {}
    // The cursor is a guess, and the program may stop with it somewhere else.
    :request | :next_key if pose.cursor != current.cursor => @hold.restart(now)
    else => @hold.release()
  }

  @responses.look(pose.cursor)
  var scrolled = @emulator.take_scrolled()
  for top in @kept?.scrolled else [] { scrolled.push_unique(top) }
  posed = Screen { ..current, cursor: pose.cursor, modes: pose.modes }
  @kept = Frame { screen: posed, is_after_resize: @was_resized, scrolled }
}

fn RealScreen.is_due(self, now: MonotonicTime) -> Bool {
  @hold.is_due(@emulator.is_inside_frame(), now)
}

// Draws the output, and stops at each of its cues to take note of it.
fn RealScreen.draw_frames(
  edit self,
  output: [u8],
  key: MonotonicTime?,
  now: MonotonicTime,
) -> Text {
  var answers = "", start = 0
  is_restless = @rests.is_restless(now)
  for cue in @cues.find(output) {
    if cue.kind is :jump | :hide and not is_restless { continue }
    opening = cue.end_of_last_frame(start)
    answers.add(@draw(output[start..opening], key, now))

    // A restless program's lead-in has been drawn already, as a jump that `rests` took note of.
    is_noted = is_restless and cue.approach is :lead_in(_)
    cursor = if is_noted { @rests.last_stop } else { @emulator.ask_cursor() }
    before = Ending { has_changes: @hold.has_changes(), cursor }
    answers.add(@draw(output[opening..cue.at], key, now))
    start = cue.at
    match cue.kind {
      :erase(extent) => @note_erase(extent, cue.approach, before, now)
      :synchronize => @open_frame(before, now)
      :jump | :hide => @rests.note_stop(cursor, cue.approach, now)
    }
  }

  answers + @draw(output[start..], key, now)
}

// Call this just before the erase. One that takes only a little ink is like any other output.
fn RealScreen.note_erase(
  edit self,
  extent: Extent,
  approach: Approach,
  before: Ending,
  now: MonotonicTime,
) {
  place = @emulator.ask_place() else return
  if not @clears.is_clear(extent, place, @emulator) { return }
  is_mid_row = extent is :below and approach is :drawing and place.column > 0
  if not is_mid_row { @open_frame(before, now) }
  @clears.note_clear(now)
}

fn RealScreen.open_frame(edit self, before: Ending, now: MonotonicTime) {
  if @emulator.is_inside_frame() { return }
  @keep_frame(:opening(before), now)
  @hold.restart(now)  // The new frame gets a whole hold, whether or not the last one was kept.
}

fn RealScreen.draw(edit self, output: [u8], key: MonotonicTime?, now: MonotonicTime) -> Text {
  if output.is_empty() { return "" }
  @note_change(now)
  @responses.note_output(key)
  @emulator.draw(output)
}

fn RealScreen.note_change(edit self, now: MonotonicTime) {
  @hold.note_change(now)
  wakeup.sender.wake_all()
}
