// Says when each task's jobs are released and when they're due, so that the kernel can skip the
// ticks between.
import ./task { Timing }
import ./time { Ticks }

// The deadline of a task's last job has come, or its next job is released, or both.
pub data Alarm { slot: Size, is_release: Bool }

// A task has just one timer, since its deadlines and its releases take turns.
type Timer { at: Int, slot: Size }
type Cycle { timing: Timing, next_release: Int }

pub type Timers { queue: Heap<Timer>, cycles: List<Cycle> }

// A task's slot is its position in `timings`. Alarms for the same tick come in that order.
pub fn Timers.new(timings: [Timing]) -> Timers {
  first_timers = List.filled_by(timings.size, slot => Timer { at: timings[slot].offset, slot })

  Timers {
    queue: Heap.of(first_timers, is_sooner),
    cycles: timings.map(timing => Cycle { timing, next_release: timing.offset }),
  }
}

// Returns the time of the next alarm, or `limit` if that's sooner.
pub fn Timers.quiet_until(self, limit: Ticks) -> Int {
  if @queue.peek() is some(timer) { min(timer.at, limit) } else { limit }
}

// Returns an alarm that's due, if there is one, and sets that task's timer again.
pub fn Timers.take_due(edit self, now: Ticks) -> Alarm? {
  Timer { at, slot } = try @queue.peek()
  if at > now { return none }

  edit cycle = @cycles[slot]
  is_release = at == cycle.next_release
  if is_release { cycle.next_release += cycle.timing.period }
  next = if is_release { at + cycle.timing.deadline } else { cycle.next_release }
  @queue.replace_first(Timer { at: next, slot }, is_sooner)
  Alarm { slot, is_release }
}

fn is_sooner(a: Timer, b: Timer) -> Bool { a.at < b.at or a.at == b.at and a.slot < b.slot }
