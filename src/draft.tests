import ./rig { screen_after }
import ./screen { Dimensions }

const one_row = Dimensions { columns: 80, rows: 1 }

// Returns the updates that turn one text into the other, in a line of the first 60 columns.
fn updates(before: Str, after: Str) -> List<Text> {
  (earlier, later) = (screen_after(before, one_row), screen_after(after, one_row))
  var distant = Distant.new(one_row), sent = List<Text>()
  var first = Draft.new(Line { start: 0, end: 80 }, earlier, distant.screen)
  first.finish(edit distant)
  _ = distant.take_output()

  var second = Draft.new(Line { start: 0, end: 60 }, later, distant.screen)
  second.begin(edit distant)
  while not distant.output.is_empty() {
    sent.push(distant.take_output())
    second.add_stroke(edit distant, 0)
  }

  expect distant.screen.cells == later.cells
  sent
}

const harbor = "Harbor diesel 5000 litres, rice 4000 sacks, tents 300"

test "a small change is made in place" {
  expect updates(harbor, harbor) == []
  expect updates(harbor, harbor.replace("5000", "5075")) == ["\u{1b}[37D75"]
}

test "a line is mixed for 30 bytes, and no more" {
  expect updates("a".repeat(30), "b".repeat(30)) == ["\r" + "b".repeat(30)]
  expect updates("a".repeat(31), "b".repeat(31)) == ["\r\u{1b}[60X" + "b".repeat(31)]
}

test "a long change keeps the start that's right, wipes the rest, and breaks between words" {
  expect updates(harbor, "Harbor water 120 crates, soap 75 boxes, blankets 4100")
    == ["\u{1b}[8G\u{1b}[53Xwater 120 crates,", " soap 75 boxes, blankets", " 4100"]
}

test "a wide character at the line's end is wiped whole, and its neighbor is left alone" {
  (before, after) = ("a".repeat(59) + "水note", "b".repeat(40).pad_end(61) + "note")
  expect updates(before, after) == ["\r\u{1b}[61X" + "b".repeat(40)]
}
