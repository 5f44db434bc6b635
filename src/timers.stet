// Says when each task's jobs are released and when they're due, so that the kernel can skip the
// ticks between.
import ./task { Timing }
import ./time { Ticks }

// A task has just one timer, since its deadlines and its releases take turns. Its alarm means that
// the deadline of the task's last job has come, or that its next job is released, or both.
type Timer { at: Int, slot: Size }
pub data Cycle { timing: Timing, next_release: Int }

pub type Timers {
  queue: Heap<Timer>,
  pub readonly cycles: List<Cycle>,
  by_slot: ProofOnly<List<Timer>>,
}
  // The queue has each slot's timer exactly once.
  claim @by_slot.size == @cycles.size
  claim every slot, timer in @by_slot {
    timer.slot == slot and timer.at <= @cycles[slot].next_release
  }

  claim is_permutation(@queue.items(), @by_slot) and is_heap(@queue.items(), is_sooner)

  // An alarm that isn't a release is the deadline of the job before.
  claim every slot, cycle in @cycles {
    at = @by_slot[slot].at
    at == cycle.next_release
      or at == cycle.next_release - cycle.timing.period + cycle.timing.deadline
  }

// A task's slot is its position in `timings`. Alarms for the same tick come in that order.
pub fn Timers.new(timings: [Timing]) -> Timers {
  claim result.cycles.size == timings.size
  claim every slot, timing in timings {
    result.cycles[slot] == Cycle { timing, next_release: timing.offset }
      and result.alarm_at(slot) == timing.offset
  }

  first_timers = List.filled_by(timings.size, slot => Timer { at: timings[slot].offset, slot })

  Timers {
    by_slot: proof_only(first_timers),
    queue: Heap.of(first_timers, is_sooner),
    cycles: timings.map(timing => Cycle { timing, next_release: timing.offset }),
  }
}

// Returns the time of the next alarm, or `limit` if that's sooner.
pub fn Timers.quiet_until(self, limit: Ticks) -> Int {
  claim result <= limit, every slot in 0..@cycles.size { result <= @alarm_at(slot) }
  claim result == limit or any slot in 0..@cycles.size { result == @alarm_at(slot) }

  if @queue.peek() is some(timer) { min(timer.at, limit) } else { limit }
}

// Returns the slot whose alarm is next, if that's due.
pub fn Timers.due(self, now: Ticks) -> Size? {
  claim if result is some(slot) {
    @is_next(slot) and @alarm_at(slot) <= now
  } else {
    every slot in 0..@cycles.size { now < @alarm_at(slot) }
  }

  Timer { at, slot } = try @queue.peek()
  if at > now { none } else { slot }
}

// Sets the timer of the slot whose alarm is next again. Returns whether that alarm was a release.
// It has two callers, and a real call would make the kernel 5% slower.
pub inline fn Timers.rearm(edit self, slot: Size) -> Bool {
  proved require @is_next(slot), @alarm_at(slot) <= time.max_ticks
  spec was = (old @cycles)[slot]

  claim result == ((old self).alarm_at(slot) == was.next_release)
  claim @cycles.size == old @cycles.size and @cycles[slot].timing == was.timing
  claim @cycles[slot].next_release == was.next_release + if result { was.timing.period } else { 0 }
  claim @alarm_at(slot) == was.next_release + if result { was.timing.deadline } else { 0 }
  claim every other in 0..@cycles.size {
    other == slot
      or @cycles[other] == (old @cycles)[other] and @alarm_at(other) == (old self).alarm_at(other)
  }

  claim every now: Ticks {
    if (old self).alarm_at(slot) <= now { @lag(now) < (old self).lag(now) }
  }

  at = @queue.peek()?.at else panic("each slot has a timer")
  edit cycle = @cycles[slot]
  is_release = at == cycle.next_release
  if is_release { cycle.next_release += cycle.timing.period }
  next = Timer {
    at: if is_release { at + cycle.timing.deadline } else { cycle.next_release },
    slot,
  }

  @queue.replace_first(next, is_sooner)
  @by_slot = proof_only(@by_slot.with_item_at(slot, next))
  is_release
}

fn is_sooner(a: Timer, b: Timer) -> Bool { a.at < b.at or a.at == b.at and a.slot < b.slot }

pub spec fn Timers.alarm_at(self, slot: Int) -> Int { @by_slot.get(slot)?.at else 0 }

// This falls with each alarm that's answered, since a timer is always set for later than it was.
pub spec fn Timers.lag(self, now: Int) -> Int {
  opaque

  claim result >= 0

  @by_slot.sum(timer => max(now + 1 - timer.at, 0))
}

pub spec fn Timers.is_next(self, slot: Int) -> Bool {
  0 <= slot < @cycles.size and @queue.items().first() == @by_slot[slot]
}
