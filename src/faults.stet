// The faults that have been injected and haven't struck yet.
import ./time { Ticks }

// `flip` inverts one bit of the run's output. Bit 0 is the lowest of the first byte, and the count
// wraps around, since whoever injects a fault doesn't know which task it will hit.
// `hang` keeps the run from finishing, so that it's stopped at its declared cost.
pub type Damage = flip(Size) | hang

// A fault spoils the critical run that has the processor during tick `at`, if there is one.
pub data Fault { at: Ticks, damage: Damage }

pub type Faults {
  queue: Heap<Fault> = Heap(),
  pub readonly injected: ProofOnly<List<Fault>> = proof_only([]),
  pub readonly struck: ProofOnly<List<Fault>> = proof_only([]),
}
  // No fault is lost, and none strikes twice.
  claim is_permutation(@struck + @queue.items(), @injected) and is_heap(@queue.items(), is_sooner)

pub fn Faults.new() -> Faults { Faults {} }

pub fn Faults.add(edit self, fault: Fault) {
  claim @injected == old @injected + [fault], @struck == old @struck
  claim every time: Int {
    @is_quiet_before(time) == ((old self).is_quiet_before(time) and time <= fault.at)
  }

  @queue.push(fault, is_sooner)
  @injected = proof_only(@injected + [fault])
}

// Returns the time of the next fault, or `limit` if that's sooner.
pub fn Faults.quiet_until(self, limit: Ticks) -> Ticks {
  claim result <= limit and @is_quiet_before(result)
  claim result == limit or not @is_quiet_before(result + 1)

  if @queue.peek() is some(fault) { min(fault.at, limit) } else { limit }
}

pub fn Faults.is_due(self, now: Ticks) -> Bool {
  claim result == not @is_quiet_before(now + 1)

  @queue.peek() is some(fault) and fault.at <= now
}

// Faults in one tick may come in any order, which makes no difference to the damage.
pub fn Faults.take_due(edit self, now: Ticks) -> Fault {
  proved require @is_quiet_before(now), not @is_quiet_before(now + 1)
  claim result.at == now and @is_quiet_before(now)
  claim @injected == old @injected, @struck == old @struck + [result]

  fault = @queue.pop(is_sooner) else panic("a fault is due")
  @struck = proof_only(@struck + [fault])
  fault
}

fn is_sooner(a: Fault, b: Fault) -> Bool { a.at < b.at }

pub spec fn Faults.is_quiet_before(self, time: Int) -> Bool {
  every fault in @queue.items() { time <= fault.at }
}

pub spec fn Faults.waiting(self) -> Int { @queue.items().size }

// Whether every two of these faults are at least `spacing` ticks apart.
pub spec fn are_spaced(faults: [Fault], spacing: Int) -> Bool {
  every later in 0..faults.size {
    every earlier in 0..later { are_apart(faults[earlier], faults[later], spacing) }
  }
}

spec fn are_apart(a: Fault, b: Fault, spacing: Int) -> Bool {
  a.at + spacing <= b.at or b.at + spacing <= a.at
}

pub proof fn struck_faults_are_spaced(faults: Faults, spacing: Int) {
  claim if are_spaced(faults.injected, spacing) { are_spaced(faults.struck, spacing) }
}
