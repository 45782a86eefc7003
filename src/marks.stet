// The regions whose lines the operator wants kept whole.
import ./region { Region }
import ./screen { Dimensions }

pub table Kind | option: LogLine {
  whole        | "--whole"
  log          | "--log"
}

pub data Mark { kind: Kind, area: Region }

pub Mark is Shown {
  fn text(self) -> LogLine { "{@kind.option} {@area}" }
}

// Says what's wrong with these marks, if anything is.
pub fn refusal(marks: [Mark], size: Dimensions) -> LogLine? {
  claim if result is none {
    every index, mark in marks {
      mark.area.is_on_screen(size)
        and not (mark.kind is :log and mark.area.has_columns())
        and every earlier in marks[..index] { not earlier.area.overlaps(mark.area) }
    }
  }

  for index, mark in marks {
    if mark.kind is :log and mark.area.has_columns() { return "{mark} can't have columns" }
    if not mark.area.is_on_screen(size) { return "{mark} is off the screen" }
    if marks[..index].first_where(each => each.area.overlaps(mark.area)) is some(other) {
      return "{mark} overlaps {other}"
    }
  }

  none
}

// Returns the lines and the logs that have an urgent cell.
pub fn urgent_parts(marks: [Mark], urgent: [Region]) -> List<Region> {
  marks.flat_map(mark => urgent.filter_map(other => mark.part_that_meets(other)))
}

fn Mark.part_that_meets(self, other: Region) -> Region? {
  match @kind {
    :whole => @area.rows_that_meet(other)
    :log => if @area.overlaps(other) { @area } else { none }
  }
}
