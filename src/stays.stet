// Decides when the link pauses with the cursor in its place, so that the crew sees where a key has
// moved it. On a full link it's otherwise always off painting text.
import ./pacer { Rate }
import ./painter { Painter }
import ./typing { Response }

// Bytes that have been written can still be inside the radio for this long.
const slack = pacer.slack * 1us

const stay_time = 250ms + slack

// A line that has used up its head start can wait seconds for a turn, so it holds back a stay only
// for this long after the key.
const longest_line_wait = 250ms

// On a screen that was up to date, a key's changes to other lines get this long to go first.
const longest_text_wait = 150ms

// Keys that are closer together than this can't each have a stay, in a third of the time. Their
// last place may wait this long for urgent changes.
const quick_keys = 750ms

// A board that has changed by itself is taken to go on doing so, until it's still for this long.
const quiet_time = 500ms

// `travel` is the link's time that went to moving the cursor there.
data Stay { began: MonotonicTime, travel: Duration }

// What to do with the link next. A pause lasts this long, or until there's a new frame.
pub type Plan = paint | place_cursor | pause(Duration)

pub type Stays {
  rate: Rate,
  // The last key that moved the cursor, and whether its place has yet to be shown.
  moved_by: MonotonicTime? = none,
  is_owed: Bool = false,
  are_keys_quick: Bool = false,
  current: Stay? = none,
  // Until then the link is left to the text, to make up for the last stay.
  rested_at: MonotonicTime,
  // The cells that go before the next stay: a key's echo, and the urgent ones that waited for the
  // last stay. Each goes only once, so a busy cell can't keep putting it off.
  echo: List<Size> = [],
  urgent: List<Size> = [],
  // If the text was up to date before the last frame, all that follows a key counts as its echo,
  // unless the board is busy with changes of its own.
  was_up_to_date: Bool = true,
  is_board_busy: Bool = false,
  changed_at: MonotonicTime,
  text_first_until: MonotonicTime,
}
  // Nothing is spent on the cursor until a key has moved it.
  claim if @moved_by is none { not @is_pending() }

// Says whether there's a stay to begin or to finish.
spec fn Stays.is_pending(self) -> Bool { @is_owed or @current is not none }

// Says whether a stay that ended in this call is followed by twice its time for the text. Nothing
// else changes that time.
spec fn Stays.makes_up_for(self, earlier: Stays, now: MonotonicTime) -> Bool {
  if earlier.current is some(stay) and @current is none {
    @rested_at == now + (stay.travel + min(now - stay.began, 270ms)) * 2
  } else {
    @current == earlier.current and @rested_at == earlier.rested_at
  }
}

pub fn Stays.new(rate: Rate, now: MonotonicTime) -> Stays {
  Stays { rate, rested_at: now, changed_at: now, text_first_until: now }
}

// Call this before the painter gets a frame, which may make the same cells stale again.
pub fn Stays.note_repairs(edit self, painter: Painter) {
  claim @is_owed == old @is_owed and @current == old @current and @rested_at == old @rested_at

  @was_up_to_date = not painter.is_text_stale()
  @forget_repaired(painter)
}

fn Stays.forget_repaired(edit self, painter: Painter) {
  @echo.retain(at => painter.is_stale(at))
  @urgent.retain(at => painter.is_stale(at))
}

// Call this once the painter has the frame.
pub fn Stays.note_frame(edit self, response: Response?, painter: Painter, now: MonotonicTime) {
  // Every move by a key calls for a stay, nothing else does, and no frame cancels one.
  claim @is_pending() == (old @is_pending() or response?.moved_by is not none)
  claim if response?.moved_by is not none { @is_owed }
  claim @makes_up_for(old self, now)

  if painter.is_text_stale() {
    @is_board_busy = response is none or (@is_board_busy and now - @changed_at < quiet_time)
    @changed_at = now
  }

  if response is some(found) { @note_response(found, painter, now) }
}

fn Stays.note_response(edit self, response: Response, painter: Painter, now: MonotonicTime) {
  // A key that has moved the cursor has had its echo, unless it moves it again.
  is_new_key = response.key != @moved_by
  has_moved = response.moved_by is not none
  if not is_new_key and not has_moved { return }

  if @was_up_to_date and not @is_owed { @text_first_until = now + longest_text_wait }
  @echo = painter.stale_in(:cursor_line)
  is_echo_on_line = not @echo.is_empty() or painter.are_modes_stale()
  is_echo_elsewhere = is_new_key
    and @was_up_to_date
    and (has_moved or (painter.is_text_stale() and not @is_board_busy))
  if @current is not none and (is_echo_on_line or is_echo_elsewhere) {
    @end(painter, now)
    @is_owed = true
  }

  if response.moved_by is some(key) {
    @are_keys_quick = @moved_by is some(last) and last < key < last + quick_keys
    @moved_by = key
    @is_owed = true
  }
}

// Call this after a repaint has wiped the screen. The cursor says nothing without its line.
pub fn Stays.note_repaint(edit self, painter: Painter) {
  claim @is_owed == old @is_owed and @current == old @current and @rested_at == old @rested_at

  @echo = painter.stale_in(:cursor_line)
}

pub fn Stays.plan(edit self, painter: Painter, now: MonotonicTime) -> Plan {
  claim if result is not :paint { old @is_pending() }
  claim if result is :place_cursor {
    painter.wants_cursor() and @current is none and now >= @rested_at
  }

  claim @makes_up_for(old self, now)

  // A stay that's owed is dropped only for a hidden cursor, and one that has begun lasts its time.
  claim if old @is_owed and painter.wants_cursor() { @is_owed }
  claim if old @current is some(stay) and now - stay.began < 250ms { result is :pause(_) }
  claim if result is :pause(time) {
    @current is some(stay) and time <= 270ms - (now - stay.began)
  }

  if not painter.wants_cursor() { @is_owed = false }
  if @current is some(stay) and now - stay.began < stay_time {
    return :pause(stay_time - (now - stay.began))
  }

  @end(painter, now)
  if not @is_owed or now < @rested_at { return :paint }
  @forget_repaired(painter)
  if @waits_for_text(painter, now) { :paint } else { :place_cursor }
}

fn Stays.waits_for_text(self, painter: Painter, now: MonotonicTime) -> Bool {
  waited = now - (@moved_by else panic("a stay is owed only after a move"))
  (not @echo.is_empty() and (painter.favors_line() or waited < longest_line_wait))
    or (not @urgent.is_empty() and @are_keys_quick and waited < quick_keys)
    or (now < @text_first_until and painter.is_text_stale())
}

// Call this once the bytes that place the cursor have been written.
pub fn Stays.begin(edit self, bytes: Size, now: MonotonicTime) {
  require @is_owed
  claim @current is some(stay) and stay.began == now and stay.travel >= 1s * bytes / @rate

  // Even with no move to make, the cursor has been there while the link waited for room.
  @current = Stay { began: now, travel: max(1s * bytes / @rate, slack) }
  @is_owed = false
}

// Returns how long a link that has nothing to paint may wait before it asks for a plan again.
pub fn Stays.idle_time(self, now: MonotonicTime) -> Duration {
  if @is_owed { max(@rested_at - now, 0s) } else { forever }
}

// The rest is twice the stay. A link that stalls can make a stay end late, and that isn't counted.
fn Stays.end(edit self, painter: Painter, now: MonotonicTime) {
  stay = @current.take() else return
  @urgent = painter.stale_in(:urgent)
  @rested_at = now + (stay.travel + min(now - stay.began, stay_time)) * 2
}
