// Decides whether every critical job would meet its deadline, and at what priority.
//
// This is response-time analysis for fixed priorities. Take a window that starts when no job of a
// task, or of a more urgent one, is waiting. If it's no longer than the fault spacing, it holds at
// most one fault, which adds one run of one of those tasks. If all of that work fits in the window,
// the task's job ends inside it.
import ./task { CriticalTask, Timing }
import ./time { Span }

must only panic explicitly

// Each case names a task by its position in the list that was given.
pub type Refusal = may_miss_deadline(Size) | may_meet_two_faults(Size)

Refusal is Shown {
  fn text(self) -> Text {
    match self {
      :may_miss_deadline(task) => "task {task} may miss its deadline if a third run is needed"
      :may_meet_two_faults(task) =>
        "a job of task {task} may take longer than the fault spacing, so two faults could reach it"
    }
  }
}

// A set of critical tasks that has passed admission. A kernel can only be made from one of these.
pub type Plan {
  pub readonly tasks: List<CriticalTask>,
  pub readonly fault_spacing: Span,
  // The tasks' positions, from the most urgent to the least.
  pub readonly ranking: List<Size>,
  // For each task, the longest time from a job's release to its output, with a fault.
  pub readonly response_times: List<Span>,
}

// Admits all of the tasks or none, given that faults are at least `fault_spacing` ticks apart.
// A shorter deadline gets a higher priority, and in a tie the earlier task in the list does.
pub fn Plan.admit(tasks: [CriticalTask], fault_spacing: Span) -> Plan fails Refusal {
  var ranking = List.filled_by(tasks.size, position => Size(position))
  ranking.sort_by(position => tasks[position].timing.deadline)
  ranked = ranking.map(position => tasks[position].timing)

  var response_times = List.filled(tasks.size, Span(1)), previous: Span = 1
  for rank, position in ranking {
    response = response_time(ranked[..rank + 1], previous) else fail :may_miss_deadline(position)
    if response > fault_spacing { fail :may_meet_two_faults(position) }
    response_times[position] = response
    previous = response
  }

  Plan { tasks: copy tasks, fault_spacing, ranking, response_times }
}

// Returns the shortest window, of `at_least` ticks or more, that has room for these tasks. Returns
// none if that would pass the last one's deadline.
fn response_time(level: [Timing], at_least: Span) -> Span? {
  require level.size > 0

  deadline = level[level.size - 1].deadline
  var reserve: Span = 1
  for timing in level { reserve = max(reserve, timing.cost) }

  var window = at_least
  loop {
    needed = try demand(level, window, reserve, deadline)
    if needed <= window { return window }
    window = needed
  }
}

// Returns the time for two runs of each job that's released in the window, plus the reserve for a
// third run. Returns none if that's over the limit.
fn demand(level: [Timing], window: Span, reserve: Span, limit: Span) -> Span? {
  var total = i128(reserve)
  for timing in level {
    total += i128(window.ceil_div(timing.period)) * 2 * timing.cost
    if total > limit { return none }
  }

  Span(total)
}
