// Admits tasks that have stages, by counting each as an ordinary task that asks at least as much.
//
// A task's stages begin at least a slot apart, even from one job to the next. So they never ask
// more of the processor than the costliest would if it were released once every slot.
import ./admission { Plan, Refusal }
import ../board { Job }
import ./stages { StagedTask }
import ./task { CriticalTask, Timing }
import ./time { Span, Ticks }

must only panic explicitly

// A set of staged tasks that has passed admission.
pub type StagedPlan {
  pub readonly tasks: List<StagedTask>,
  pub readonly fault_spacing: Span,
  // The tasks' positions, from the most urgent to the least.
  pub readonly ranking: List<Size>,
  // For each task, an upper bound on the time from a job's release to its output, with faults.
  pub readonly response_times: List<Span>,
  // The ordinary tasks that these were counted as. Each one's response time is a window that has
  // room for any one stage.
  pub readonly counted: ProofOnly<Plan>,
}
  claim @counted.tasks.size == @tasks.size and @response_times.size == @tasks.size
  claim @counted.fault_spacing == @fault_spacing and @counted.ranking == @ranking
  claim every position, task in @tasks { is_counted_as(task, @counted.tasks[position].timing) }

  // A response time is that window, plus a slot for each stage before the last.
  claim every position, task in @tasks {
    @response_times[position]
      == @counted.response_times[position] + (task.stages.size - 1) * task.slot()
  }

// Admits all of the tasks or none, given that faults are at least `fault_spacing` ticks apart.
// A shorter slot gets a higher priority, and in a tie the earlier task in the list does.
pub fn StagedPlan.admit(tasks: [StagedTask], fault_spacing: Span) -> StagedPlan fails Refusal {
  claim if succeeds {
    identical(result.tasks[..], tasks) and result.fault_spacing == fault_spacing
  }

  // For importers (IMPORTERS.md).
  claim if succeeds { result.response_times.size == tasks.size }

  // A slot of zero has no room, and would rank first.
  claim if tasks.find_where(task => task.slot() == 0) is some(first) {
    fails :may_miss_deadline(task) and task == first
  }

  // Otherwise the answer is the ordinary one, for the tasks that these are counted as.
  claim before Plan.admit(ordinary, spacing) {
    spacing == fault_spacing
      and ordinary.size == tasks.size
      and every position, task in tasks { is_counted_as(task, ordinary[position].timing) }
  }

  claim if succeeds {
    last Plan.admit returned plan and identical(plan, result.counted)
  }

  claim if fails refusal {
    tasks.any(task => task.slot() == 0) or any Plan.admit(_, _) failed reason { reason == refusal }
  }

  if tasks.find_where(task => task.slot() == 0) is some(first) { fail :may_miss_deadline(first) }

  counted = Plan.admit(tasks.map(count_as_ordinary), fault_spacing)
  response_times = List.filled_by(tasks.size, position => {
    task = tasks[position]
    prove counted.response_times[position] <= task.slot() by {
      prove counted.ranking[counted.rank_of(position)] == position
    }

    Span(counted.response_times[position] + (task.stages.size - 1) * task.slot())
  })

  StagedPlan {
    tasks: copy tasks,
    fault_spacing,
    ranking: counted.ranking,
    response_times,
    counted: proof_only(counted),
  }
}

// The same plan, with each task as a list of one stage.
pub fn StagedPlan.of(plan: Plan) -> StagedPlan {
  claim identical(result.tasks, plan.tasks.map(StagedTask.of))
  claim result.fault_spacing == plan.fault_spacing and result.response_times == plan.response_times

  // For importers (IMPORTERS.md).
  claim result.tasks.size == plan.tasks.size

  // What's proved of a kernel's staged plan holds of this one.
  claim every job: Job { result.releases(job) == plan.releases(job) }
  claim every job: Job, at: Ticks {
    result.is_by_deadline(job, at) == plan.is_by_deadline(job, at)
      and result.is_in_time(job, at) == plan.is_in_time(job, at)
  }

  StagedPlan {
    tasks: plan.tasks.map(StagedTask.of),
    fault_spacing: plan.fault_spacing,
    ranking: plan.ranking,
    response_times: plan.response_times,
    counted: proof_only(plan),
  }
}

// Admission reads nothing of the result but its timing.
fn count_as_ordinary(task: StagedTask) -> CriticalTask {
  require task.slot() > 0
  claim is_counted_as(task, result.timing)

  slot = Span(task.slot())
  costliest = task.stages.max_by(stage => stage.cost) else panic("a task has at least one stage")
  period = if task.stages.size == 1 { task.period } else { slot }
  timing = Timing { period, deadline: slot, cost: costliest.cost }

  // For importers (IMPORTERS.md), this borrows a `compute` of the caller's.
  CriticalTask { timing, input_size: 0, output_size: 0, compute: costliest.compute }
}

// Whether this timing releases the task's costliest stage once every slot, with the slot as its
// deadline. A task of one stage keeps its own period.
pub spec fn is_counted_as(task: StagedTask, timing: Timing) -> Bool {
  timing.deadline == task.slot()
    and timing.period == (if task.stages.size == 1 { task.period } else { task.slot() })
    and (every stage in task.stages { stage.cost <= timing.cost })
    and any stage in task.stages { stage.cost == timing.cost }
}

// Whether this is one of the jobs that the plan calls for.
pub spec fn StagedPlan.releases(self, job: Job) -> Bool {
  job.task < @tasks.size and @tasks[job.task].releases(job.number, job.released)
}

// Whether the plan calls for this job, and it may end at this time.
pub spec fn StagedPlan.is_by_deadline(self, job: Job, at: Int) -> Bool {
  @releases(job) and job.released < at <= job.released + @tasks[job.task].deadline
}

// Whether the plan calls for this job, and promises no more than an output at this time.
pub spec fn StagedPlan.is_in_time(self, job: Job, at: Int) -> Bool {
  @is_by_deadline(job, at) and at <= job.released + @response_times[job.task]
}

// Whether the plan calls for this job, and the slot of one of its stages ends at this time.
pub spec fn StagedPlan.is_slot_end(self, job: Job, at: Int) -> Bool {
  @releases(job) and @tasks[job.task].is_slot_end(at - job.released)
}
