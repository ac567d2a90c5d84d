// Lets a signal end the talks early, without ending the mediator before it has saved their records.
import sockets
import tasks
import unix { SignalKind }

// After SIGTERM or SIGHUP, this is how long it may take to stop the programs and save the records.
const time_to_finish = 1m

// Runs `work` to its end, and cancels it at Ctrl-C, SIGTERM or SIGHUP. The mediator then ends by
// that signal once main returns, as shells expect.
pub fn cancel_at_signal<R: Owned>(work: fn() -> R) -> R {
  // Ctrl-C is read from a queue, because `until_signal` lets a second one kill the process.
  ctrl_c = unless_ignored(:int)
  ((finished, typed), sent) = sockets.until_signal([:term, :hup], time_to_finish, () => {
    sockets.receive_signals(ctrl_c, queue => tasks.race(work, () => queue.next()))
  })

  if (sent else typed) is some(signal) { Signals.exit_with_signal(signal) }
  finished
}

// A script's background job is started with Ctrl-C ignored, and a queue would catch it even so.
fn unless_ignored(signal: SignalKind) -> List<SignalKind> {
  :held(level, caught) = Signals.catch([signal], true, 0) else return [signal]
  _ = Signals.release(level, false)
  caught
}
