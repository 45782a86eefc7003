// Each character stands for a row.
fn shift_of(before: Str, after: Str, has_scrolled: Bool = false) -> Size? {
  cells = (before + after).char_list().map(char => Cell { char })
  rows = cells.chunks(1).list()
  var tracker = Tracker.new()
  tracker.compare(
    Page { rows: rows[..before.size] },
    Page { rows: rows[before.size..] },
    has_scrolled,
  )?.shift
}

test "a log that fills, scrolls or runs past all its lines is followed" {
  expect shift_of("     ", "ab   ") == 0
  expect shift_of("ab   ", "abcd ") == 0
  expect shift_of("   ab", " abcd") == 2
  expect shift_of("abcd ", "defg ") == 3
  expect shift_of("abcde", "vwxyz") == 5
}

test "the newest line may change, even as the log moves" {
  expect shift_of("a", "A") == 0
  expect shift_of("abcde", "abcdE") == 0
  expect shift_of("abcde", "abcd ") == 0
  expect shift_of("abcde", "cdEfg") == 2
  expect shift_of("    a", "   Ab") == 1
}

test "blank or repeated lines aren't taken to show that a line has changed" {
  expect shift_of("    a", "vwxyz") == 5
  expect shift_of("a b c", " x y ") == 5
  expect shift_of("ab--c", "--xyz") == 5
  expect shift_of("a-b", "-xy") == 3
  expect shift_of("-a", " -") == 2
  expect shift_of("-----", "----a") == 1
  expect shift_of("$abc$", "$abcd") == 0
}

test "paging back, or changing an older line, isn't how a log moves" {
  expect shift_of("bcdef", "abcde") is none
  expect shift_of("abcde", "aBcde") is none
}

test "a report that has scrolled in again is all new lines, however like the last one it is" {
  expect shift_of("abcde", "aBcde", has_scrolled: true) == 5
  expect shift_of("abcde", "bCdef", has_scrolled: true) is none
}
