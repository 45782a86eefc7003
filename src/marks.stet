// The regions whose lines the operator wants kept whole.
import ./region { Region }
import ./screen { Dimensions }

pub table Kind | option: LogLine {
  whole        | "--whole"
}

pub data Mark { kind: Kind, area: Region }

pub Mark is Shown {
  fn text(self) -> LogLine { "{@kind.option} {@area}" }
}

// Says what's wrong with these marks, if anything is.
pub fn refusal(marks: [Mark], size: Dimensions) -> LogLine? {
  for index, mark in marks {
    if not mark.area.is_on_screen(size) { return "{mark} is off the screen" }
    if marks[..index].first_where(each => each.area.overlaps(mark.area)) is some(other) {
      return "{mark} overlaps {other}"
    }
  }

  none
}

// Returns the lines that have an urgent cell.
pub fn urgent_parts(marks: [Mark], urgent: [Region]) -> List<Region> {
  marks.flat_map(mark => urgent.filter_map(other => mark.area.rows_that_meet(other)))
}
