// The task that sends updates sleeps on this when it has nothing to do.
import tasks

// It's woken when there may be something new to send: a change, a Ctrl-L or the program's end.
pub const sender = tasks.Notify.new()
