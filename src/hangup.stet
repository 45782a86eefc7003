// Hangs up on the program, and gives it time to save. It may be a script that ends at once, so all
// of its process group is waited for, and so is a job that it has put in the terminal's foreground.
import exec
import net
import tasks
import unix

const grace = 2s

// The system doesn't announce that a group is empty, so it's asked this often.
const poll_interval = 10ms

// A process stays in its group until it's reaped, which the system may be slow to do for an orphan.
// So call this before starting the program, and `reap_orphans` on each SIGCHLD.
pub fn adopt_orphans() { _ = Exec.adopt_orphans() }

pub fn reap_orphans() {
  while Exec.reap() is :exited(_, _) | :killed(_, _) {}
}

// Returns when the program has gone. Its terminal has to be read meanwhile.
pub fn stop(child: exec.Child, terminal: net.ConnId) {
  var groups: List<Int> = [Exec.pid(child)]
  if Exec.foreground(terminal) is :ok(job) { groups.push_unique(job) }

  resume_output(terminal)
  signal(edit groups, :hup)
  signal(edit groups, :cont)
  _ = tasks.race(() => wait_until_gone(child, edit groups), () => tasks.sleep(grace))
  signal(edit groups, :kill)
}

// After Ctrl-S, printing would wait for a Ctrl-Q that can't come any more.
fn resume_output(terminal: net.ConnId) {
  :ok(current) = Exec.modes(terminal) else return
  var modes = copy current
  modes.set([:ixon], false)
  _ = Exec.set_modes(terminal, modes)
}

fn wait_until_gone(child: exec.Child, edit groups: List<Int>) {
  _ = exec.wait_for_end(child)
  loop {
    reap_orphans()
    signal(edit groups, :urg)  // Programs ignore this one.
    if groups.is_empty() or tasks.sleep(poll_interval) is not :woke { return }
  }
}

// It forgets a group that's empty, since another may get its number. The number 0 stands for none.
fn signal(edit groups: List<Int>, kind: unix.SignalKind) {
  groups = groups.filter(group => group > 1 and ProcessControl.signal_group(group, kind) is :done)
}
