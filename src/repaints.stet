// Decides when a Ctrl-L gets its repaint. Each one wipes the distant screen, so if they all began
// at once, a held key would keep most of the text from ever arriving.

// A held key repeats more often than this.
const release_time = 250ms

// A screen is left up for this long before a key that has been waiting wipes it again.
const reading_time = 1s

// The relay is `ending` once it has finished a repaint that began after the program ended.
type Stage = ready | under_way | begun_again | being_read(until: MonotonicTime) | ending

pub type Repaints {
  // The last Ctrl-L, until a repaint begins.
  asked_at: MonotonicTime? = none,
  stage: Stage = :ready,
  has_program_ended: Bool = false,
}

pub fn Repaints.new() -> Repaints { Repaints {} }

pub fn Repaints.ask(edit self, key: MonotonicTime) { @asked_at = key }

// Returns when the next repaint may begin, or none if that isn't just a matter of time.
pub fn Repaints.due_at(self) -> MonotonicTime? {
  key = try @asked_at
  match @stage {
    :ready => key
    :under_way => key + release_time
    :being_read(until) => until
    :begun_again | :ending => none
  }
}

pub fn Repaints.is_due(self, now: MonotonicTime) -> Bool { @due_at() is some(time) and time <= now }

pub fn Repaints.is_painting(self) -> Bool { @stage is :under_way | :begun_again }

pub fn Repaints.begin(edit self, has_program_ended: Bool) {
  stage: Stage = if @is_painting() { :begun_again } else { :under_way }
  self = Repaints { stage, has_program_ended }
}

// Call this once a repaint has been round the screen.
pub fn Repaints.finish(edit self, now: MonotonicTime) {
  @stage = if @has_program_ended {
    :ending
  } else if @asked_at is none {
    :ready
  } else {
    :being_read(now + reading_time)
  }
}
