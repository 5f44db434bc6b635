// Says when each task's jobs are released and when their slots end, so that the kernel can skip the
// ticks between.
import ./task { Timing }
import ./time { Span, Ticks }

// A task has just one timer. Its alarm means that a slot of the task's last job has ended, or that
// its next job is released, or both.
type Timer { at: Int, index: Size }

// Slots follow one another from each release, for as long as the job goes on.
pub data Cycle { period: Span, slot: Span, next_release: Int }
  where slot <= period and next_release >= 0

// The cycle of a task whose one slot is its whole deadline.
pub fn Cycle.whole(timing: Timing) -> Cycle {
  Timing { period, deadline, offset, cost: _ } = timing
  Cycle { period, slot: deadline, next_release: offset }
}

pub type Timers {
  queue: Heap<Timer>,
  pub readonly cycles: List<Cycle>,
  by_index: ProofOnly<List<Timer>>,
}
  // The queue has each task's timer exactly once.
  claim @by_index.size == @cycles.size
  claim every index, timer in @by_index {
    timer.index == index and timer.at <= @cycles[index].next_release
  }

  claim is_permutation(@queue.items(), @by_index) and is_heap(@queue.items(), is_sooner)

// A task's index is its position in `cycles`. Alarms for the same tick come in that order.
pub fn Timers.new(cycles: [Cycle]) -> Timers {
  claim result.cycles == cycles
  claim every index, cycle in cycles { result.alarm_at(index) == cycle.next_release }

  first_timers =
    List.filled_by(cycles.size, index => Timer { at: cycles[index].next_release, index })
  Timers { by_index: proof_only(first_timers), queue: Heap.of(first_timers, is_sooner), cycles }
}

// Returns the time of the next alarm, or `limit` if that's sooner.
pub fn Timers.quiet_until(self, limit: Ticks) -> Int {
  claim result <= limit, every index in 0..@cycles.size { result <= @alarm_at(index) }
  claim result == limit or any index in 0..@cycles.size { result == @alarm_at(index) }

  if @queue.peek() is some(timer) { min(timer.at, limit) } else { limit }
}

// Returns the index of the task whose alarm is next, if that's due.
pub fn Timers.due(self, now: Ticks) -> Size? {
  claim if result is some(index) {
    @is_next(index) and @alarm_at(index) <= now
  } else {
    every index in 0..@cycles.size { now < @alarm_at(index) }
  }

  Timer { at, index } = try @queue.peek()
  if at > now { none } else { index }
}

// Whether the alarm that's next, which is this task's, is for a release.
pub inline fn Timers.is_release(self, index: Size) -> Bool {
  proved require @is_next(index)
  claim result == (@alarm_at(index) == @cycles[index].next_release)

  @next_alarm() == @cycles[index].next_release
}

// Takes note of the release that this task's alarm is for. The alarm stays until it's rearmed.
pub inline fn Timers.pass_release(edit self, index: Size) {
  proved require @is_next(index), @alarm_at(index) == @cycles[index].next_release <= time.max_ticks

  spec was = (old @cycles)[index]
  spec passed = Cycle { ..was, next_release: was.next_release + was.period }

  claim identical(self, Timers { ..old self, cycles: (old @cycles).with_item_at(index, passed) })

  @cycles[index].next_release += @cycles[index].period
}

// Sets the timer of the task whose alarm is next again: for the end of the slot, if its job starts
// one at this alarm, and otherwise for its next release.
// It has several callers, and a real call would make the kernel 5% slower.
pub inline fn Timers.rearm(edit self, index: Size, starts_slot: Bool) {
  proved require @is_next(index), @alarm_at(index) < @cycles[index].next_release
  proved require if starts_slot {
    @alarm_at(index) + @cycles[index].slot <= @cycles[index].next_release
  }

  spec cycle = (old @cycles)[index]

  claim @cycles == old @cycles
  claim @alarm_at(index)
    == if starts_slot { (old self).alarm_at(index) + cycle.slot } else { cycle.next_release }

  claim every other in 0..@cycles.size {
    other == index or @alarm_at(other) == (old self).alarm_at(other)
  }

  claim every now: Ticks {
    if (old self).alarm_at(index) <= now { @lag(now) < (old self).lag(now) }
  }

  Cycle { slot, next_release, period: _ } = @cycles[index]
  next = Timer { at: if starts_slot { @next_alarm() + slot } else { next_release }, index }
  @queue.replace_first(next, is_sooner)
  @by_index = proof_only(@by_index.with_item_at(index, next))
}

inline fn Timers.next_alarm(self) -> Int { @queue.peek()?.at else panic("each task has a timer") }

fn is_sooner(a: Timer, b: Timer) -> Bool { a.at < b.at or a.at == b.at and a.index < b.index }

pub spec fn Timers.alarm_at(self, index: Int) -> Int { @by_index.get(index)?.at else 0 }

// This falls with each alarm that's answered, since a timer is always set for later than it was.
pub spec fn Timers.lag(self, now: Int) -> Int {
  opaque

  claim result >= 0

  @by_index.sum(timer => max(now + 1 - timer.at, 0))
}

pub spec fn Timers.is_next(self, index: Int) -> Bool {
  0 <= index < @cycles.size and @queue.items().first() == @by_index[index]
}
