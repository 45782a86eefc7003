// Joins the program to the link. Output, keys and screen updates each have a task of their own, so
// none of them waits for another.
import sockets
import tasks
import ./hangup
import ./holds
import ./link { Link }
import ./marks { Mark }
import ./mirror { Mirror, RealScreen }
import ./outlet { Outlet }
import ./pacer { Rate }
import ./painter { Painter }
import ./program { Program }
import ./region { Region }
import ./repaints { Repaints }
import ./screen { Dimensions }
import ./stays { Stays }
import ./tty
import ./typing { Keyboard, Presses }
import ./wakeup

pub data Settings {
  rate: Rate,
  size: Dimensions,
  is_size_fixed: Bool,
  urgent_regions: List<Region>,
  marked: List<Mark>,
}

// Returns the program's exit code once its last screen has been sent. It fails if the link breaks
// or the task is canceled.
pub fn run(running: Program, settings: Settings, signals: sockets.SignalQueue) -> u8 {
  with Mirror = RealScreen.new(settings.size, settings.marked), Keyboard = Presses.new() {
    (_, exit_code) = tasks.cancel_when(
      () => tasks.all(() => send_screens(settings), () => running.run()),
      () => {
        _ = tasks.all(() => forward_keys(running), () => follow_signals(running, settings, signals))
      },
    )
    exit_code else fail link.LinkError.interrupted
  }
}

fn forward_keys(running: Program) {
  // Each batch of keys is written as it was read, and before the next is read.
  claim before Net.write(_, bytes) { last Stdin.read returned :ok(keys) and bytes == keys }
  claim before Stdin.read(_) { Net.write.calls.size == Stdin.read.calls.size }
  claim never uses Mirror
  claim never uses Stdout

  while Stdin.read(4096) is :ok(keys) {
    Keyboard.press(keys, Clock.monotonic())
    running.type_in(keys)
  }
}

// Runs until it's canceled, so the relay goes on even when there are no more keys.
fn follow_signals(running: Program, settings: Settings, signals: sockets.SignalQueue) {
  while signals.next() is some(signal) {
    if signal is :chld {
      hangup.reap_orphans()
    } else if tty.size() is some(size) {
      running.resize(if settings.is_size_fixed { settings.size } else { size })
    }
  }
}

fn send_screens(settings: Settings) {
  // Nothing follows a write whose bytes couldn't be counted.
  claim before Stdout.write_unbuffered(_, _) {
    Stdout.write_unbuffered never returned :malformed | :failed(_)
  }

  var radio = Link.new(settings.rate), outlet = Outlet.new(settings.rate)
  var painter = Painter.new(settings.size, settings.urgent_regions, settings.marked)
  send_until_closed(edit radio, edit outlet, edit painter, settings.rate) catch :interrupted {
    as_cleanup(() => radio.send(painter.finish().bytes))
    fail link.LinkError.interrupted
  }
}

fn send_until_closed(edit radio: Link, edit outlet: Outlet, edit painter: Painter, rate: Rate) {
  // The painter gets every frame that's taken, and plans only when the link has room and there has
  // been a look for a newer one.
  claim before Painter.next(_) {
    Link.wait_for_room returned _
      and after Painter.next(_) returned some(text) { Link.send(_, text.bytes) returned _ }
      and after Link.send(_, _) returned _ { Link.wait_for_room returned _ }
      and after Link.wait_for_room(_) returned _ { Mirror.take_frame called }
      and after Mirror.take_frame(_) returned some(frame) {
        Painter.want(_, frame.screen, frame.is_after_resize, frame.scrolled) called
      }
  }

  // Nor does it plan before the stream has passed on all but a second's worth of the updates.
  claim before Painter.next(_) {
    after Painter.next(_) returned some(text) { Outlet.count_sent(_, text.size) called }
      and after Outlet.count_sent(_, _) returned _ { Outlet.wait_for_drain returned _ }
  }

  // All that the painter returns is sent, and it's the end only when there's nothing more to come.
  claim after Painter.next(_) returned some(text) { fails or Link.send(_, text.bytes) returned _ }
  claim after Painter.place_cursor(_) returned text {
    fails
      or text.is_empty()
      or (Link.send(_, text.bytes) returned _ and Outlet.count_sent(_, text.size) called)
  }

  // The screen is wiped only when a repaint is due, and each Ctrl-L that's taken asks for one.
  claim before Painter.repaint(_) { last Repaints.is_due returned true }
  claim after Keyboard.take_repaint_key() returned some(key) { Repaints.ask(_, key) called }
  claim after Painter.repaint(_) returned text {
    fails or (Link.send(_, text.bytes) returned _ and Outlet.count_sent(_, text.size) called)
  }

  claim if succeeds { Painter.finish called }
  claim before Painter.finish(_) {
    last Painter.next returned none
      and last Mirror.has_news returned false
      and last Repaints.due_at returned none
      and last Mirror.is_closed returned true
  }

  var stays = Stays.new(rate, Clock.monotonic()), repaints = Repaints.new()
  loop {
    // These repeat parts of the claims above, which the proof needs to carry round the loop.
    invariant after Painter.next(_) returned some(text) { Link.send(_, text.bytes) returned _ }
    invariant after Painter.next(_) returned some(text) { Outlet.count_sent(_, text.size) called }
    invariant after Mirror.take_frame(_) returned some(frame) {
      Painter.want(_, frame.screen, frame.is_after_resize, frame.scrolled) called
    }

    // Planning comes after the waits, so that it works from the newest frame.
    outlet.wait_for_drain()
    radio.wait_for_room()
    if Mirror.ask_for_row_end(Clock.monotonic()) { wait_for_program_to_settle() }
    if Mirror.take_frame(Clock.monotonic()) is some(frame) {
      stays.note_repairs(painter)
      painter.want(frame.screen, frame.is_after_resize, frame.scrolled)
      stays.note_frame(frame.response, painter, Clock.monotonic())
    }

    if Keyboard.take_repaint_key() is some(key) { repaints.ask(key) }
    if repaints.is_painting() and painter.has_gone_round() { repaints.finish(Clock.monotonic()) }

    plan = stays.plan(painter, Clock.monotonic())
    if plan is :pause(time) {
      wait_for_frame(time)  // An echo may cut the stay short.
    } else if repaints.is_due(Clock.monotonic()) {
      repaints.begin(Mirror.is_closed())
      transmit(edit radio, edit outlet, painter.repaint())
      stays.note_repaint(painter)
    } else if plan is :place_cursor {
      move = painter.place_cursor()
      transmit(edit radio, edit outlet, move)
      stays.begin(move.size, Clock.monotonic())
    } else if painter.next() is some(update) {
      transmit(edit radio, edit outlet, update)
    } else if Mirror.has_news() {
      wait_for_program_to_settle()
    } else if repaints.due_at() is some(time) {
      wait_for_repaint(time, stays)
    } else if Mirror.is_closed() {
      radio.send(painter.finish().bytes)  // Nothing follows, so the outlet needn't count it.
      return
    } else {
      wait_for_work(stays)
    }
  }
}

fn transmit(edit radio: Link, edit outlet: Outlet, text: Str) {
  radio.send(text.bytes)
  outlet.count_sent(text.size)
}

// Gives a program that's drawing the time to pause, or to reach the end of a row.
fn wait_for_program_to_settle() { _ = tasks.sleep(holds.settle_time) }

// Returns when there may be a frame to take, or after this long.
fn wait_for_frame(limit: Duration) {
  if Mirror.has_news() {
    _ = tasks.sleep(min(holds.settle_time, limit))
  } else {
    _ = wakeup.sender.wait_until(limit, () => Mirror.has_news())
  }
}

// Returns when a repaint that has been put off is due, or sooner for a frame or a stay.
fn wait_for_repaint(due_at: MonotonicTime, stays: Stays) {
  now = Clock.monotonic()
  wait_for_frame(min(max(due_at - now, 0s), stays.idle_time(now)))
}

// Returns when the screen changes, the program ends, Ctrl-L is pressed or a stay may begin.
fn wait_for_work(stays: Stays) {
  _ = wakeup.sender.wait_until(stays.idle_time(Clock.monotonic()), () => {
    Mirror.has_news() or Mirror.is_closed() or Keyboard.has_repaint_key()
  })
}
