// The terms that the kernel's claims use. They check its code, so they share none of it.

part of rerun

spec fn Kernel.has_reached(self, job: Job) -> Bool {
  job.task < @critical.size and @task_of(job).has_reached(job)
}

spec fn Kernel.has_skipped(self, job: Job) -> Bool {
  job.task < @critical.size and @task_of(job).has_skipped(job)
}

spec fn Kernel.has_released(self, job: Job) -> Bool {
  job.task < @critical.size and @task_of(job).has_released(job)
}

spec fn Kernel.has_ended(self, job: Job) -> Bool {
  job.task < @critical.size and @task_of(job).has_ended(job)
}

spec fn Kernel.task_of(self, job: Job) -> Critical {
  require job.task < @critical.size

  @critical[@plan.counted.rank_of(job.task)]
}

// Whether this is what the board gave as the job's input, either in this call or in an earlier one
// that left the job open. `self` is the kernel as this call found it.
spec fn Kernel.is_input(self, job: Job, input: [u8]) -> Bool {
  (any Board.read_input(asked, given) returned _ { asked == job and given == input })
    or any task in @critical {
      task.ballot.is_open and task.ballot.job == job and task.job_input == input
    }
}

spec fn Kernel.has_inputs_since(self, start: Kernel) -> Bool {
  every task in @critical {
    if task.ballot.is_open { start.is_input(task.ballot.job, task.job_input) }
  }
}

spec fn Kernel.has_read_since(self, start: Kernel) -> Bool {
  every job: Job {
    Int(@has_released(job)) == Int(start.has_released(job)) + readings(job)
  }
}

spec fn Kernel.has_skipped_since(self, start: Kernel) -> Bool {
  @critical.size == start.critical.size and every rank, task in @critical {
    task.has_skipped_since(start.critical[rank], @is_paused[task.ballot.job.task])
  }
}

spec fn Kernel.has_told_endings_since(self, start: Kernel) -> Bool {
  every job: Job {
    Int(@has_ended(job)) == Int(start.has_ended(job)) + endings(job)
  }
}

spec fn Kernel.has_counted_since(self, start: Kernel) -> Bool {
  @report.released == start.report.released + Board.read_input.calls.size
    and @report.published == start.report.published + Board.publish.calls.size
    and @report.withheld_no_match + @report.withheld_late
      == start.report.withheld_no_match + start.report.withheld_late + Board.withhold.calls.size
}

// Whether nothing has been released or skipped in the tick `now` yet.
spec fn Kernel.is_between_ticks(self) -> Bool {
  every task in @critical {
    task.ballot.job.number == 0 or task.ballot.job.released < @now
  }
}

spec fn Kernel.is_most_urgent(self, rank: Int) -> Bool {
  0 <= rank < @critical.size
    and @critical[rank].ballot.is_voting
    and every higher in 0..rank { not @critical[higher].ballot.is_voting }
}

// Whether the next alarm is due, and is this critical task's.
spec fn Kernel.is_ringing(self, rank: Int) -> Bool {
  rank < @critical.size and @timers.is_next(rank) and @timers.alarm_at(rank) <= @now
}

spec fn Kernel.is_quiet_for(self, ticks: Int) -> Bool {
  @now + ticks <= time.max_ticks
    and @faults.is_quiet_before(@now + ticks)
    and every rank in 0..@critical.size { @now + ticks <= @timers.alarm_at(rank) }
}

// The soonest that a fault may come, as declared.
spec fn Kernel.next_fault(self) -> Int {
  if @last_fault is some(last) { last + @fault_spacing } else { 0 }
}

spec fn Kernel.has_spaced_faults(self) -> Bool { are_spaced(@faults.injected, @plan.fault_spacing) }
