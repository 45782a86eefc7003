import random
import ./reader { Crew, entry, log_mark, whole_mark }
import ./rig { Print, at, noise, page }

test "one changed figure costs what it does without the mark" {
  var crew = Crew.new(each([], [whole_mark("1")]))
  crew.print("Harbor diesel 5000 litres, rice 4000 sacks, tents 300{at(24)}")
  _ = crew.settle()
  crew.print("{at(1, 17)}75{at(24)}")
  expect crew.settle().size == 14
}

test "a line is finished as it was when it was begun" {
  var crew = Crew.new([whole_mark("1")])
  crew.print(entry(1) + at(24))
  _ = crew.step()
  crew.print("{at(1)}{each(entry(2), "")}\u{1b}[K{at(24)}")
  while crew.reader.unfinished() > 0 { _ = crew.step() }
  expect crew.reader.lines() == [entry(1)]
  _ = crew.settle()
}

test "a line gives way to an urgent one, and that to the cursor's" {
  var crew = Crew.new([whole_mark("1-24")], urgent: ["10:70"])
  for number, row in [1, 10, 24] {
    crew.print(at(row) + entry(row) + at(24))
    _ = crew.step()
    expect crew.reader.unfinished() == number + 1
    expect entry(row).starts_with(crew.reader.lines()[row - 1] + " ")
  }

  _ = crew.settle()
}

test "lines take turns, even if all of them change and the cursor roams" {
  var crew = Crew.new([whole_mark("1-8")], urgent: each([], ["2"]), rows: 8)
  var waits = List.filled(8, 0), last_read: List<Text> = List.filled(8, "")
  stride = each(0, 1, 3, 4)
  for frame in 0..200 {
    crew.print(page(frame, 1, 8) + at(frame * stride % 8 + 1))
    bytes = (crew.step() else "").size
    for row, line in crew.reader.lines() {
      waits[row] += bytes
      if line.size == 80 and line != last_read[row] { (waits[row], last_read[row]) = (0, line) }

      // That's both head starts, and a round at a fifth of the link.
      expect waits[row] <= 2 * 304 + 5 * 8 * 100
    }
  }
}

test "an erase beside or above a line that's under way leaves it alone" {
  var crew = Crew.new([whole_mark("2:21-80")])
  crew.print("{noise(0, 80)}{at(2)}{noise(1, 20)}")
  _ = crew.settle()
  crew.print(entry(1) + at(24))
  _ = crew.step()
  crew.print("\u{1b}[2J{at(each(1, 2))}")
  _ = crew.settle()
}

test "a mark keeps its rows and columns through resizes" {
  var crew = Crew.new([whole_mark("5-12:3-70")], rows: 12)
  crew.print(page(0, 1, 12))
  _ = crew.step()
  crew.resize(each(2, 30), each(3, 8))
  _ = crew.settle()
  crew.resize(80, 12)
  for frame in 0..60 {
    crew.print(page(frame, 5, 12))
    _ = crew.step()
  }

  _ = crew.settle()
}

test "a repaint drops the lines that are under way, and paints every line whole" {
  var crew = Crew.new([whole_mark("1-4"), log_mark("5-8")], urgent: ["3"], rows: 9)
  for frame in 0..each(1..9) {
    crew.print(page(frame, 1, 8) + at(frame % 8 + 1))
    _ = crew.step()
  }

  crew.repaint()
  _ = crew.settle()
}

test "marked lines still scroll cheaply, alone or along with other rows" {
  var crew = Crew.new([whole_mark(each("3-22", "1-24", "5-10:9-30"))])
  crew.print(page(0))
  _ = crew.settle()
  crew.print("\u{1b}[3;22r\u{1b}[3{each("S", "T")}")
  expect crew.settle().size <= 31
}

test "no scroll carries other rows through a marked one" {
  var crew = Crew.new([whole_mark("4")], rows: 12)
  crew.print(page(0, 1, 12))
  _ = crew.settle()
  crew.print("\u{1b}[3{each("S", "T")}")
  _ = crew.settle()
}

test "a note that a scroll blanks is put back by the same update, whether or not it's marked" {
  var crew = Crew.new([whole_mark("1-10:1-58")] + each([], [whole_mark("5-7:61-80")]), rows: 10)
  for last in 0..6 {
    rows = List.filled_by(10, row => {
      note = if 4 <= row <= 6 { "{at(row + 1, 61)}NOTE {noise(row, 9)}" } else { "" }
      "{at(row + 1)}{entry(last + row)}\u{1b}[K{note}"
    })

    crew.print(rows.join(""))
    var bytes = 0
    while crew.step() is some(sent) {
      bytes += sent.size
      expect last == 0 or (crew.rig.far.frame(0).text().count("NOTE") == 3 and bytes < 400)
    }
  }
}

test "a wide character across an edge costs neither side a character" {
  marked = each(["1:1-40"], ["1:41-80"], ["1:1-40", "1:41-80"]).map(whole_mark)
  var crew = Crew.new(marked, urgent: [each("1:1-40", "1:41-80")], rows: 2)
  steps = each(1, 2, 3, 9)
  for frame in 0..8 {
    middle = if frame % 2 == 0 { "水" } else { "12" }
    crew.print("{at(1)}{entry(frame)[..39]}{middle}{entry(frame + 50)[..39]}{at(2)}")
    for _ in 0..steps { _ = crew.step() }
  }

  _ = crew.settle()
}

test "whatever a program does, its marked lines are whole, and the screens end up identical" (
  seed: u16,
) {
  set_time_limit(120s)
  var rng = random.new(seed)
  choices: List<Str> = ["1-3:1-9", "1-2:10-39", "2-3:40", "4-5", "6:2-38"]
  marked = if rng.below(4) == 0 {
    [log_mark("{rng.below(6) + 1}-6")]
  } else {
    chosen = choices.filter(_ => rng.below(3) > 0)
    chosen.map(text => if text == "4-5" and seed % 2 == 0 {
      log_mark(text)
    } else {
      whole_mark(text)
    })
  }

  var crew = Crew.new(marked, ["2:4-9", "6:39"], 40, 6)
  for frame in 0..40 {
    var output = at(rng.below(6) + 1, if rng.below(2) == 0 { 1 } else { rng.below(40) + 1 })
    for _ in 0..rng.below(12) {
      output.add(match rng.below(4) {
        0 => Print.all[rng.below(Print.all.size)].text
        1 => "水米"
        else => "{noise(rng.below(99), 5)} "
      })
    }

    crew.print(output)
    for _ in 0..rng.below(6) { _ = crew.step() }
    if frame == seed % 80 { crew.repaint() }
    if rng.below(80) == 0 { crew.resize(rng.below(40) + 2, rng.below(7) + 1) }
  }

  _ = crew.settle()
}
