// The real screen: a terminal emulator that takes in the program's output as fast as it comes.
import tasks
import extra/tui
import ./modes
import ./openings { Openings }
import ./screen { Dimensions, Screen }

// A program is taken to have finished a frame once it has been silent for this long.
pub const settle_time = 3ms

// The longest that a change is held back in the hope of a whole frame. A program that marks its
// frames, with synchronized output, gets longer to finish one.
const longest_hold = 30ms
const longest_marked_hold = 150ms

// Reading the whole screen takes time, so a fast program has only some of its frames kept.
const keep_interval = 30ms

pub const changed = tasks.Notify.new()

pub shared port Mirror = RealScreen {
  absorb,
  close,
  has_news,
  is_closed,
  piece_bytes,
  resize,
  take_frame,
}

// When the changes that haven't been taken began, or the frame that's under way if that was later,
// and when the last of them was made.
data News { first: MonotonicTime, last: MonotonicTime }

pub type Frame { pub readonly screen: Screen, pub readonly is_after_resize: Bool }
  claim screen.can_be_painted(@screen.cells) and modes.are_in_order(@screen.modes)

pub type RealScreen {
  pane: tui.Pane,
  openings: Openings = Openings.new(),
  news: News? = none,
  // The screen from just before a recent frame was opened, until it's taken or overtaken.
  kept: Frame? = none,
  kept_at: MonotonicTime? = none,
  was_resized: Bool = false,
  has_ended: Bool = false,
}

pub fn RealScreen.new(size: Dimensions) -> RealScreen {
  RealScreen { pane: tui.Pane.new(size.columns, size.rows, 0) }
}

// Returns how much output can be absorbed in a few milliseconds, even if every few bytes of it
// clear the screen.
pub fn RealScreen.piece_bytes(self) -> Size { 4_000_000.ceil_div(@pane.columns * @pane.rows) }

// Returns the answers to any questions that the program asked its terminal. They're answered here,
// since a round trip over the link would be slow, and would describe a stale screen.
pub fn RealScreen.absorb(edit self, output: [u8], now: MonotonicTime) -> Text {
  var answers = "", start = 0
  for at in @openings.find(output) {
    answers.add(@draw(output[start..at], now))
    start = at
    if not @pane.is_updating() { @open_frame(now) }
  }

  answers + @draw(output[start..], now)
}

fn RealScreen.draw(edit self, output: [u8], now: MonotonicTime) -> Text {
  if not output.is_empty() { @note_change(now) }
  @pane.push(output)
}

// A busy program may be in the middle of a frame whenever the link has room, so its screen is kept
// while it's still whole.
fn RealScreen.open_frame(edit self, now: MonotonicTime) {
  is_too_soon = @kept_at is some(then) and now - then < keep_interval
  if @has_news() and not is_too_soon {
    @kept = @frame()
    @kept_at = now
  }

  @news = News { first: now, last: now }
}

pub fn RealScreen.resize(edit self, size: Dimensions, now: MonotonicTime) {
  @note_change(now)
  @was_resized = true
  @kept = none
  @pane.resize(size.columns, size.rows)
}

// Says that there will be no more output.
pub fn RealScreen.close(edit self) {
  @has_ended = true
  changed.wake_all()
}

pub fn RealScreen.has_news(self) -> Bool { @news is not none }
pub fn RealScreen.is_closed(self) -> Bool { @has_ended }

// Returns the screen if it has changed. If the program seems to be in the middle of drawing it,
// there may be an earlier one instead.
pub fn RealScreen.take_frame(edit self, now: MonotonicTime) -> Frame? {
  news = try @news
  if is_due(news, @pane.is_updating(), now) {
    @news = none
    @kept = @frame()
  }

  frame = try @kept.take()
  @was_resized = false
  frame
}

fn RealScreen.frame(self) -> Frame {
  Frame { screen: Screen.of(@pane), is_after_resize: @was_resized }
}

fn is_due(news: News, is_inside_frame: Bool, now: MonotonicTime) -> Bool {
  if is_inside_frame { return now - news.first >= longest_marked_hold }
  now - news.last >= settle_time or now - news.first >= longest_hold
}

fn RealScreen.note_change(edit self, now: MonotonicTime) {
  @news = News { first: @news?.first else now, last: now }
  changed.wake_all()
}
