// Decides when a Ctrl-L gets its repaint. Each one wipes the distant screen, so if they all began
// at once, a held key would keep most of the text from ever arriving.

// A held key repeats more often than this.
const release_time = 250ms

// A screen is left up for this long before a key that has been waiting wipes it again.
const reading_time = 1s

// The relay is `ending` once it has finished a repaint that began after the program ended.
type Stage = ready | under_way | begun_again | being_read(until: MonotonicTime) | ending

pub type Repaints {
  // The last Ctrl-L, until a repaint begins.
  asked_at: MonotonicTime? = none,
  stage: Stage = :ready,
  has_program_ended: Bool = false,
  // How many repaints have begun since one was finished.
  wipes: ProofOnly<Int> = proof_only(0),
}
  // Whatever is typed, the screen isn't wiped a third time before all of it has been painted.
  claim @wipes <= 2
  claim @wipes == Int(@is_painting()) + Int(@stage is :begun_again)
  claim if @stage is :being_read(_) { @asked_at is not none }
  // Only a repaint that begins after a key can settle it.
  claim every method except [begin] {
    if old @asked_at is not none { @asked_at is not none }
  }

pub fn Repaints.new() -> Repaints { Repaints {} }

pub fn Repaints.ask(edit self, key: MonotonicTime) { @asked_at = key }

// Returns when the next repaint may begin, or none if that isn't just a matter of time.
pub fn Repaints.due_at(self) -> MonotonicTime? {
  claim if @asked_at is none { result is none }
  claim if @asked_at is some(key) and @stage is :ready { result == key }
  claim if @asked_at is some(key) and @wipes == 1 { result == key + 250ms }

  key = try @asked_at
  match @stage {
    :ready => key
    :under_way => key + release_time
    :being_read(until) => until
    :begun_again | :ending => none
  }
}

pub fn Repaints.is_due(self, now: MonotonicTime) -> Bool { @due_at() is some(time) and time <= now }

pub fn Repaints.is_painting(self) -> Bool { @stage is :under_way | :begun_again }

pub fn Repaints.begin(edit self, has_program_ended: Bool) {
  proved require @due_at() is not none

  stage: Stage = if @is_painting() { :begun_again } else { :under_way }
  self = Repaints { stage, has_program_ended, wipes: proof_only(@wipes + 1) }
}

// Call this once a repaint has been round the screen.
pub fn Repaints.finish(edit self, now: MonotonicTime) {
  claim if @asked_at is not none and not @has_program_ended { @due_at() == now + 1s }

  @wipes = proof_only(0)
  @stage = if @has_program_ended {
    :ending
  } else if @asked_at is none {
    :ready
  } else {
    :being_read(now + reading_time)
  }
}
