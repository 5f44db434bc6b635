// What a kernel holds, and what stays true of it.

part of rerun

// Shares one simulated processor among the tasks, by fixed priorities with preemption. It's
// unique, since a copy would publish the same jobs again.
pub unique type Kernel {
  // The first tick that hasn't been run.
  pub readonly now: Ticks = 0,
  pub readonly report: Report = Report {},
  // An item for each critical task, by its position in the plan's list and not by its rank.
  pub readonly is_paused: List<Bool>,
  plan: ProofOnly<StagedPlan>,
  // The most urgent task comes first.
  critical: List<Critical>,
  ready_critical: ReadySet,
  optional: List<Optional>,
  ready_optional: ReadySet,
  // The critical tasks have the first timers, and the optional ones follow.
  timers: Timers,
  faults: Faults = Faults.new(),
  fault_spacing: Span,
  last_fault: Ticks? = none,
  // The critical work that would be waiting now if no fault had hit the stages that began. A third
  // run also delays other critical jobs, so the ticks that it takes from optional work may come
  // long after it.
  fault_free_backlog: Int = 0,
  schedule: ProofOnly<Schedule>,
}
  // The critical tasks are the plan's, in the order of its ranking.
  claim @critical.size == @plan.ranking.size and @fault_spacing == @plan.fault_spacing
  claim every rank, position in @plan.ranking {
    @critical[rank].ballot.job.task == position
      and identical(@critical[rank].task, @plan.tasks[position])
      and @critical[rank].counted == @plan.counted.tasks[position].timing
  }

  claim @schedule.window_lengths.size == @critical.size
  claim every rank, position in @plan.ranking {
    @schedule.window_lengths[rank] == @plan.counted.response_times[position]
  }

  // These two are for importers (IMPORTERS.md).
  claim every method { @is_paused.size == old @is_paused.size }
  claim every pub method except [run_until] { @now == old @now }

  // Only the caller pauses or resumes a task, and that decides which of its releases are skipped.
  claim @is_paused.size == @critical.size
  claim every method except [pause, resume] { @is_paused == old @is_paused }
  claim every method { @has_skipped_since(old self) and @has_read_since(old self) }

  // A call never returns partway through a tick, so a pause or a resume counts from `now`.
  claim every pub method {
    if (old self).is_between_ticks() { @is_between_ticks() }
  }

  // No release time is missed. A stage begins just as its slot starts, and is never undecided past
  // its end.
  claim @timers.cycles.size == @critical.size + @optional.size
  claim every rank, task in @critical {
    cycle = @timers.cycles[rank]
    cycle.period == task.task.period
      and cycle.slot == task.task.slot()
      and cycle.next_release == task.next_release()
      and task.ballot.job.released <= @now <= @timers.alarm_at(rank)
      and if task.ballot.is_voting {
        task.slot_start() <= @now and @timers.alarm_at(rank) == task.slot_end()
      } else if task.ballot.is_open {
        @timers.alarm_at(rank) == task.slot_start()
      }
  }

  // Each fault strikes in its own tick, and none counts as too close if all are spaced as declared.
  claim @faults.is_quiet_before(@now) and @report.faults == @faults.struck.size
  claim @last_fault == @faults.struck.last()?.at and (@last_fault else 0) <= @now
  claim @report.faults_too_close >= 0 and if @has_spaced_faults() { @report.faults_too_close == 0 }

  claim every method except [inject] { @faults.injected == old @faults.injected }

  // Until a fault comes too close, no stage is hit twice, and each has time for all its runs.
  claim if @report.faults_too_close == 0 {
    every rank, task in @critical {
      (if task.ballot.is_open { task.hits.most <= 1 })
        and if task.ballot.is_voting {
          @now + task.ticks_owed() <= task.slot_start() + @schedule.window_lengths[rank]
            and (task.hits.on_stage == 0 or @last_fault is some(last) and last >= task.slot_start())
        }
    }
  }

  // The reason is in src/schedule.stet.
  claim if @report.faults_too_close == 0 {
    @schedule.is_on_time(@now, @next_fault())
      and every rank, task in @critical { @schedule.loads[rank] == task.load() }
  }

  // An open job's input is what the board gave for it.
  claim every method { @has_inputs_since(old self) }

  // The board hears of each job once, as it ends, and a job that has ended stays that way.
  claim every method { @has_told_endings_since(old self) }

  // The report counts each job that the board hears of, and each tick once.
  claim every method { @has_counted_since(old self) }
  claim @report.critical_ticks + @report.optional_ticks + @report.idle_ticks == @now
  claim @report.optional_ticks >= 0 and @report.idle_ticks >= 0
  claim 0 <= @report.third_run_ticks <= @report.critical_ticks
  claim 0 <= @report.displaced_ticks <= @report.critical_ticks and @fault_free_backlog >= 0

  claim every method { identical(@plan, old @plan) }

  claim @ready_critical.capacity() >= @critical.size
    and @ready_optional.capacity() >= @optional.size

  // A task is marked as ready exactly while a stage of its job has begun and is undecided.
  claim every rank: Size {
    @ready_critical.has(rank) == (rank < @critical.size and @critical[rank].ballot.is_voting)
  }

  claim every rank: Size {
    @ready_optional.has(rank) == (rank < @optional.size and @optional[rank].is_open())
  }
