// Holds off Ctrl-C and the other signals to stop, for work that has to clean up after itself.
import sockets
import tasks
import unix { SignalKind }

// A signal that arrives during the work cancels it, and ends the program once it has returned.
// Neither a time limit nor a second signal can cut it short.
pub fn cancel_before_quitting<E: Owned>(work: fn() fails E) fails E {
  sockets.receive_signals(not_ignored([:int, :term, :hup]), queue => {
    (failure, received) = tasks.race(() => failure_of(work), () => queue.next())
    quit_if_signaled(received else queue.next(wait: 0s))
    if take failure is some(e) { fail e }
  })
}

// A side of a race can't fail, so it has to return its failure.
fn failure_of<E: Owned>(work: fn() fails E) -> E? {
  work() catch e { return e }
  none
}

// Leaves out the signals that the program was started to ignore, as by a script's `&`, since a
// queue would receive those too. Catching signals reports which ones weren't ignored, so this
// catches them just for that answer, and heeds any that arrives before they're released.
fn not_ignored(signals: [SignalKind]) -> List<SignalKind> {
  :held(level, caught) = Signals.catch(signals, mutes: false, ms: 0) else return []
  quit_if_signaled(Signals.release(level, failed: false))
  caught
}

fn quit_if_signaled(received: SignalKind?) {
  signal = received else return
  Signals.exit_with_signal(signal)
  tasks.quit(signal.exit_code())
}
