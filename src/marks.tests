import ./reader { log_mark, whole_mark }

fn widened(mark: Mark, urgent: Str) -> Text {
  urgent_parts([mark], [whole_mark(urgent).area]).map(part => "{part}").join(" ")
}

expect widened(whole_mark("2-9:1-40"), "1-3:40-50") == "2-3:1-40"
expect widened(whole_mark("2-9:1-40"), "1-3:41-50") == ""
expect widened(log_mark("2-9"), "9:80") == "2-9"
expect widened(log_mark("2-9"), "10") == ""
