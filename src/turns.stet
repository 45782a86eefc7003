// Shares the link among three lanes. The cursor's line and the urgent regions go first, until they
// have used up a head start. They earn it back from the turns of the lane that covers everything,
// so none of the three can shut out another.

pub type Lane = cursor_line | urgent | everything

// A favored lane earns this many bytes for each one that `everything` sends.
const favor = 2

pub type Lead {
  pub readonly head_start: Size,
  pub readonly used: Size = 0,
  // The bytes that this lane has sent since `everything` last had a turn.
  in_a_row: ProofOnly<Int> = proof_only(0),
}
  claim 0 <= @in_a_row <= @used

pub fn Lead.may_go(self) -> Bool { @used < @head_start }

fn Lead.spend(edit self, bytes: Size) {
  self = Lead {
    head_start: @head_start,
    used: @used + bytes,
    in_a_row: proof_only(@in_a_row + bytes),
  }
}

fn Lead.earn(edit self, bytes: Size) {
  self = Lead { head_start: @head_start, used: max(@used - bytes * favor, 0) }
}

pub type Turns { pub readonly cursor_line: Lead, pub readonly urgent: Lead }

// Each head start is enough to paint all of that lane's cells, with some changes of style.
pub fn Turns.new(line_cells: Size, urgent_cells: Size) -> Turns {
  Turns {
    cursor_line: Lead { head_start: 64 + 3 * line_cells },
    urgent: Lead { head_start: 64 + 3 * urgent_cells },
  }
}

// The bytes that the favored lanes may send before `everything` has a turn: at most, and from now.
pub spec fn Turns.head_starts(self) -> Int { @cursor_line.head_start + @urgent.head_start }

pub spec fn Turns.head_starts_left(self) -> Int {
  max(@cursor_line.head_start - @cursor_line.used, 0) + max(@urgent.head_start - @urgent.used, 0)
}

pub fn Turns.choose(self, is_line_stale: Bool, is_urgent_stale: Bool) -> Lane {
  claim (result is :cursor_line) == (is_line_stale and @cursor_line.used < @cursor_line.head_start)
  claim if result is :urgent { is_urgent_stale }
  claim if is_urgent_stale and @urgent.used < @urgent.head_start { result is not :everything }

  // However busy a favored lane is, it's stopped once it has kept the rest waiting that long.
  claim if result is :cursor_line { @cursor_line.in_a_row < @cursor_line.head_start }
  claim if result is :urgent { @urgent.in_a_row < @urgent.head_start }

  if is_line_stale and @cursor_line.may_go() { return :cursor_line }
  if is_urgent_stale and @urgent.may_go() { return :urgent }
  :everything
}

// Says whether a turn of this many bytes has been paid for. A favored lane pays from its own head
// start, and `everything` gives each of them back two bytes for one.
pub spec fn Turns.is_charged(self, earlier: Turns, lane: Lane, bytes: Int) -> Bool {
  (line, urgent) = (earlier.cursor_line.used, earlier.urgent.used)
  match lane {
    :cursor_line => @cursor_line.used == line + bytes and @urgent.used == urgent
    :urgent => @cursor_line.used == line and @urgent.used == urgent + bytes
    :everything =>
      @cursor_line.used == max(line - 2 * bytes, 0) and @urgent.used == max(urgent - 2 * bytes, 0)
  }
}

pub fn Turns.charge(edit self, lane: Lane, bytes: Size) {
  claim @is_charged(old self, lane, bytes)
  claim if lane is not :everything {
    @cursor_line.in_a_row
        == old @cursor_line.in_a_row + (if lane is :cursor_line { bytes } else { 0 })
      and @urgent.in_a_row == old @urgent.in_a_row + (if lane is :urgent { bytes } else { 0 })
  }

  claim @cursor_line.head_start == old @cursor_line.head_start
  claim @urgent.head_start == old @urgent.head_start

  match lane {
    :cursor_line => @cursor_line.spend(bytes)
    :urgent => @urgent.spend(bytes)
    :everything => {
      @cursor_line.earn(bytes)
      @urgent.earn(bytes)
    }
  }
}

// Gives back the head starts. Call it only when no cell is waiting.
pub fn Turns.rest(edit self) {
  @cursor_line = Lead { head_start: @cursor_line.head_start }
  @urgent = Lead { head_start: @urgent.head_start }
}
