import exec { FakeExec, FakeStreams, Script, Scripts }

with Exec, Scripts = FakeExec.new(), Net = FakeStreams.new()

test "a serial line is waited for while it has more than a second's worth to send" {
  // Any stream will do for the line, and the fake only has standard input.
  Exec.standard_input = Script { steps: [:sleep(1h)] }
  :ok(stream) = Exec.standard_stream(:input) else panic("it has a script")
  var outlet = Outlet { stream, rate: 300 }
  outlet.count_sent(1000)
  for unsent_bytes in [1000, 301, 300] {
    Exec.line_status.answer_next(:ok(exec.LineStatus { unsent_bytes }))
  }

  outlet.wait_for_drain()
  expect Exec.line_status.calls.size == 3
}
