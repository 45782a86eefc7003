// The terminal's modes that have to be set at the far end too. Keys are passed on unchanged, so
// it's the distant terminal that has to encode them as the program asked.
import extra/tui

pub table Mode     | number: Int {
  cursor_visible   | 25
  application_keys | 1
  marked_paste     | 2004
  focus_reports    | 1004
  mouse_clicks     | 1000
  mouse_drags      | 1002
  mouse_moves      | 1003
  mouse_in_decimal | 1006
}

pub const usual: List<Mode> = [:cursor_visible]

// Lists of modes are compared with ==, so the same modes always have to make the same list.
pub spec fn are_in_order(modes: [Mode]) -> Bool {
  every later in 0..modes.size {
    every earlier in 0..later { Int(modes[earlier]) < Int(modes[later]) }
  }
}

// Returns the modes that are on. A pane doesn't list them, but they show in how it encodes input.
pub fn of(pane: tui.Pane, is_cursor_visible: Bool) -> List<Mode> {
  claim are_in_order(result)

  var on = List<Mode>()
  if is_cursor_visible { on.push(:cursor_visible) }
  if encode(pane, :key(:up, :plain)).starts_with("\u{1b}O") { on.push(:application_keys) }
  if encode(pane, :paste("x")).starts_with("\u{1b}") { on.push(:marked_paste) }
  if not encode(pane, :focus_gained).is_empty() { on.push(:focus_reports) }

  // Each level of mouse reporting includes those below it, and only one is on at a time.
  click = encode_mouse(pane, :press(:left))
  if not encode_mouse(pane, :move).is_empty() {
    on.push(:mouse_moves)
  } else if not encode_mouse(pane, :drag(:left)).is_empty() {
    on.push(:mouse_drags)
  } else if not click.is_empty() {
    on.push(:mouse_clicks)
  }

  if click.starts_with("\u{1b}[<") { on.push(:mouse_in_decimal) }
  on
}

fn encode(pane: tui.Pane, event: tui.Event) -> List<u8> { pane.encode_event(event, 0, 0) }

fn encode_mouse(pane: tui.Pane, act: tui.MouseAction) -> List<u8> {
  encode(pane, :mouse(tui.MouseEvent { act, column: 0, row: 0, mods: :plain }))
}

// Returns the sequences that change one set of modes into another. Those that go off come first,
// because turning off any level of mouse reporting turns off all of them.
pub fn switch(from: [Mode], to: [Mode]) -> Text {
  claim if are_in_order(from) and are_in_order(to) and from != to { not result.is_empty() } by {
    same_modes_make_the_same_list(from, to)
  }

  sequence(from.filter(mode => not to.has(mode)), "l")
    + sequence(to.filter(mode => not from.has(mode)), "h")
}

// Returns the sequences that set just these modes, whichever are on now.
pub fn reset(to: [Mode]) -> Text { switch(Mode.all.filter(mode => not to.has(mode)), to) }

fn sequence(modes: [Mode], letter: Str) -> Text {
  claim result.is_empty() == modes.is_empty()

  if modes.is_empty() { return "" }
  "\u{1b}[?{modes.map(mode => "{mode.number}").join(";")}{letter}"
}

proof fn same_modes_make_the_same_list(a: [Mode], b: [Mode]) {
  require are_in_order(a), are_in_order(b)
  claim if a.all(mode => b.has(mode)) and b.all(mode => a.has(mode)) { a == b }

  if a.size > 0 and b.size > 0 { same_modes_make_the_same_list(a[1..], b[1..]) }
}
