// Holds back the signals that ask the program to stop, so that it can choose where to.
import sockets
import unix { SignalKind }

pub type Interrupts { queue: Int?, early: SignalKind? }

// They're held until the program ends, so that no later one can get in before its message or its
// exit code. `sockets.receive_signals` would let go sooner, and would catch an ignored Ctrl-C.
pub fn Interrupts.hold() -> Interrupts {
  // This leaves out the signals that were ignored at startup, as in a background job.
  :held(level, heeded) = Signals.catch([:int, :term, :hup], mutes: false, ms: 60_000)
    else return Interrupts { queue: none, early: none }
  early = Signals.release(level, failed: false)
  Interrupts { queue: Signals.open_queue(heeded), early }
}

// Returns a signal that has come, without waiting for one.
pub fn Interrupts.next(self) -> SignalKind? {
  if @early is not none { return @early }
  :ok(signal) = Signals.received(try @queue, ms: 0) else return none
  signal
}
