// Decides whether every critical job would meet its deadline, and at what priority.
//
// This is response-time analysis for fixed priorities. Take a window that starts when no job of a
// task, or of a more urgent one, is waiting. If it's no longer than the fault spacing, it holds at
// most one fault, which adds one run of one of those tasks. If all of that work fits in the window,
// the task's job ends inside it.
import ../board { Job }
import ./task { CriticalTask, Timing }
import ./time { Span }

must only panic explicitly

// Each case names a task by its position in the list that was given.
pub type Refusal = may_miss_deadline(Size) | may_meet_two_faults(Size)

Refusal is Shown {
  fn text(self) -> Text {
    match self {
      :may_miss_deadline(task) => "task {task} may miss its deadline if a third run is needed"
      :may_meet_two_faults(task) =>
        "a job of task {task} may take longer than the fault spacing, so two faults could reach it"
    }
  }
}

// A set of critical tasks that has passed admission. A kernel can only be made from one of these.
pub type Plan {
  pub readonly tasks: List<CriticalTask>,
  pub readonly fault_spacing: Span,
  // The tasks' positions, from the most urgent to the least.
  pub readonly ranking: List<Size>,
  // For each task, the longest time from a job's release to its output, with a fault.
  pub readonly response_times: List<Span>,
}
  // Every task has exactly one rank.
  claim @ranking.size == @tasks.size and @response_times.size == @tasks.size
  claim every position in @ranking { position < @tasks.size }
  claim every position in 0..@tasks.size { @ranking.has(position) }

  // A shorter deadline ranks higher, and in a tie the earlier task in the list does.
  claim every lower in 0..@ranking.size {
    every higher in 0..lower { goes_before(@tasks, @ranking[higher], @ranking[lower]) }
  }

  // Each task's response time has room for it and the tasks above it, and for a third run.
  claim every rank, position in @ranking {
    window = @response_times[position]
    window <= @tasks[position].timing.deadline
      and window <= @fault_spacing
      and has_room(timings_of(@tasks, @ranking)[..rank + 1], window)
  }

// Admits all of the tasks or none, given that faults are at least `fault_spacing` ticks apart.
// A shorter deadline gets a higher priority, and in a tie the earlier task in the list does.
pub fn Plan.admit(tasks: [CriticalTask], fault_spacing: Span) -> Plan fails Refusal {
  claim if succeeds {
    identical(result.tasks[..], tasks) and result.fault_spacing == fault_spacing
  }

  // For importers (IMPORTERS.md).
  claim if succeeds { result.response_times.size == tasks.size }

  // No shorter window would have done.
  claim if succeeds {
    every rank, position in result.ranking {
      needs_more_than(
        timings_of(tasks, result.ranking)[..rank + 1],
        result.response_times[position] - 1,
      )
    }
  }

  // A task is only refused if there's no room for it within the limit that the refusal names.
  claim if fails :may_miss_deadline(task) {
    task < tasks.size
      and task_needs_more_than(tasks, rank_by_deadline(tasks), task, tasks[task].timing.deadline)
  }

  claim if fails :may_meet_two_faults(task) {
    task < tasks.size and task_needs_more_than(tasks, rank_by_deadline(tasks), task, fault_spacing)
  }

  // However far off the deadlines are, it tries at most one window for each task and one for each
  // tick of the spacing.
  claim demand.calls.size <= tasks.size + fault_spacing

  ranking = rank_by_deadline(tasks)
  ranked = List.filled_by(ranking.size, rank => tasks[ranking[rank]].timing)
  prove ranked == timings_of(tasks, ranking)

  var response_times = List.filled(tasks.size, Span(1)), previous: Span = 1
  for rank, position in ranking {
    invariant if rank == 0 { previous == 1 } else { needs_more_than(ranked[..rank], previous - 1) }
    invariant previous <= fault_spacing and demand.calls.size < rank + previous
    invariant every done in 0..rank {
      window = response_times[ranking[done]]
      window <= min(ranked[done].deadline, fault_spacing) and has_room(ranked[..done + 1], window)
    }

    // One more task never makes room, so the search can start where the last one ended.
    prove needs_more_than(ranked[..rank + 1], previous - 1)

    deadline = ranked[rank].deadline
    response = response_time(ranked[..rank + 1], previous, min(deadline, fault_spacing)) else {
      if deadline <= fault_spacing { fail :may_miss_deadline(position) }
      fail :may_meet_two_faults(position)
    }

    response_times[position] = response
    previous = response
  }

  Plan { tasks: copy tasks, fault_spacing, ranking, response_times }
}

fn rank_by_deadline(tasks: [CriticalTask]) -> List<Size> {
  claim result.size == tasks.size
  claim every position in result { position < tasks.size }
  claim every position in 0..tasks.size { result.has(position) }
  claim every lower in 0..result.size {
    every higher in 0..lower { goes_before(tasks, result[higher], result[lower]) }
  }

  var ranking = List.filled_by(tasks.size, position => Size(position))
  ranking.sort_by(position => tasks[position].timing.deadline)
  ranking
}

// Returns the shortest window, of `at_least` ticks or more, that has room for these tasks. Returns
// none if that would pass the limit.
fn response_time(level: [Timing], at_least: Span, limit: Span) -> Span? {
  require level.size > 0, at_least <= limit
  claim demand.calls.size <= (result else limit) - at_least + 1
  claim if result is some(window) { window <= limit and has_room(level, window) }
  claim every shorter: Span {
    if at_least <= shorter < (result else limit + 1) { not has_room(level, shorter) }
  }

  reserve = longest_run(level)
  var window = at_least
  loop {
    // A longer window never holds less work, so jumping to `needed` skips none that has room.
    invariant every shorter: Span {
      if at_least <= shorter < window { not has_room(level, shorter) }
    }

    invariant demand.calls.size <= window - at_least
    decreases limit - window

    prove every longer: Span {
      if longer >= window { two_runs(level, window) <= two_runs(level, longer) }
    } by {
      longer_windows_hold_more(level, window, longer)
    }

    needed = try demand(level, window, reserve, limit)
    if needed <= window { return window }
    window = needed
  }
}

fn longest_run(level: [Timing]) -> Span {
  require level.size > 0
  claim every timing in level { timing.cost <= result }
  claim any timing in level { timing.cost == result }

  level.max_by(timing => timing.cost)?.cost else panic("a level has at least one task")
}

// Returns the time for two runs of each job that's released in the window, plus the reserve for a
// third run. Returns none if that's over the limit.
fn demand(level: [Timing], window: Span, reserve: Span, limit: Span) -> Span? {
  require level.size > 0

  claim if result is some(total) {
    total == reserve + two_runs(level, window) and total <= limit
  }

  claim (result is none) == (reserve + two_runs(level, window) > limit)

  var total = i128(reserve)
  for timing in level {
    total += i128(window.ceil_div(timing.period)) * 2 * timing.cost
    if total > limit { return none }
  }

  Span(total)
}

// Whether this is one of the jobs that the plan calls for.
pub spec fn Plan.releases(self, job: Job) -> Bool {
  job.task < @tasks.size and @tasks[job.task].timing.releases(job.number, job.released)
}

// Whether the plan calls for this job, and it may end at this time.
pub spec fn Plan.is_by_deadline(self, job: Job, at: Int) -> Bool {
  @releases(job) and job.released < at <= job.released + @tasks[job.task].timing.deadline
}

// Whether the plan calls for this job, and promises no more than an output at this time.
pub spec fn Plan.is_in_time(self, job: Job, at: Int) -> Bool {
  @is_by_deadline(job, at) and at <= job.released + @response_times[job.task]
}

pub spec fn Plan.rank_of(self, task: Size) -> Int {
  opaque

  claim if task < @tasks.size { 0 <= result < @ranking.size and @ranking[result] == task }
  claim every rank, position in @ranking {
    if position == task { rank == result }
  }

  @ranking.find(task) else 0
}

spec fn goes_before(tasks: [CriticalTask], a: Size, b: Size) -> Bool {
  require a < tasks.size, b < tasks.size

  first = tasks[a].timing.deadline
  second = tasks[b].timing.deadline
  first < second or first == second and a < b
}

pub spec fn timings_of(tasks: [CriticalTask], positions: [Size]) -> [Timing] {
  require every position in positions { position < tasks.size }

  positions.map(position => tasks[position].timing)
}

pub spec fn two_runs(level: [Timing], window: Span) -> Int {
  level.sum(timing => window.ceil_div(timing.period) * 2 * timing.cost)
}

// Whether the window fits two runs of every job that can be released in it, and a third run of any
// one.
pub spec fn has_room(level: [Timing], window: Span) -> Bool {
  every unlucky in level { two_runs(level, window) + unlucky.cost <= window }
}

spec fn needs_more_than(level: [Timing], ticks: Int) -> Bool {
  every window: Span {
    if window <= ticks { not has_room(level, window) }
  }
}

spec fn task_needs_more_than(
  tasks: [CriticalTask],
  ranking: [Size],
  task: Size,
  ticks: Int,
) -> Bool {
  require every position in ranking { position < tasks.size }

  every rank, position in ranking {
    if position == task {
      needs_more_than(timings_of(tasks, ranking)[..rank + 1], ticks)
    }
  }
}

proof fn longer_windows_hold_more(level: [Timing], window: Span, longer: Span) {
  claim if window <= longer { two_runs(level, window) <= two_runs(level, longer) }
}
