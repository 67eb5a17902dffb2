// Holds back the signals that ask the program to stop, so that it can choose where to.
import sockets
import unix { SignalKind }

// `queue` is none if they aren't held. `before_queue` is one that came during `hold`, too soon for
// the queue to get it.
pub type Interrupts { queue: Int?, before_queue: SignalKind? }

// The signals still end the program at once.
pub fn Interrupts.not_held() -> Interrupts { Interrupts { queue: none, before_queue: none } }

// `Signals.catch` ends the program this long after a signal that it has caught. That can only be
// the one in `before_queue`, which stops the work at once, so any generous time will do.
const grace_period = 1m

// They're held until the program ends, so that no later one can get in before its message or its
// exit code. `sockets.receive_signals` would let go sooner, and would catch an ignored Ctrl-C.
pub fn Interrupts.hold() -> Interrupts {
  // A signal that was ignored at startup, as under nohup, has to stay ignored. A queue would take
  // it anyway, but `Signals.catch` leaves it out, so that's called just to learn which are heeded.
  :held(level, heeded) = Signals.catch([:int, :term, :hup], mutes: false, ms: grace_period.ms())
    else return Interrupts.not_held()

  // It can't do the holding too, since its timer or a second Ctrl-C would end the program.
  before_queue = Signals.release(level, failed: false)
  Interrupts { queue: Signals.open_queue(heeded), before_queue }
}

// Returns a signal that has come, without waiting for one.
pub fn Interrupts.next(self) -> SignalKind? {
  if @before_queue is not none { return @before_queue }
  :ok(signal) = Signals.received(try @queue, ms: 0) else return none
  signal
}
