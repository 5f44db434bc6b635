// The faults that have been injected and haven't struck yet.
import ./time { Ticks }

// `flip` inverts one bit of the run's output. Bit 0 is the lowest of the first byte, and the count
// wraps around, since whoever injects a fault doesn't know which task it will hit.
// `hang` keeps the run from finishing, so that it's stopped at its declared cost.
pub type Damage = flip(Size) | hang

// A fault spoils the critical run that has the processor during tick `at`, if there is one.
pub data Fault { at: Ticks, damage: Damage }

pub type Faults { queue: Heap<Fault> = Heap() }

pub fn Faults.new() -> Faults { Faults {} }

pub fn Faults.add(edit self, fault: Fault) { @queue.push(fault, is_sooner) }

// Returns the time of the next fault, or `limit` if that's sooner.
pub fn Faults.quiet_until(self, limit: Ticks) -> Ticks {
  if @queue.peek() is some(fault) { min(fault.at, limit) } else { limit }
}

// Faults in one tick may come in any order, which makes no difference to the damage.
pub fn Faults.take_due(edit self, now: Ticks) -> Damage? {
  if (try @queue.peek()).at > now { return none }
  @queue.pop(is_sooner)?.damage
}

fn is_sooner(a: Fault, b: Fault) -> Bool { a.at < b.at }
