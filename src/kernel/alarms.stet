// What happens to a task when its timer rings.

part of rerun

fn cycle_of(task: StagedTask) -> Cycle {
  proved require task.slot() > 0

  Cycle { period: task.period, slot: Span(task.slot()), next_release: task.offset }
}

// At its task's alarm, a stage that's undecided has reached the end of its slot, and one that's
// waiting has reached the start. Keep its steps in small functions, for importers (IMPORTERS.md).
fn Kernel.wake_critical(edit self, rank: Size) {
  proved require @is_ringing(rank)
  claim if old @report.faults_too_close == 0 { Board.withhold never called }
  claim before Board.withhold(job, at, _) {
    (old @plan).is_by_deadline(job, at) and (old @plan).is_slot_end(job, at)
  }

  claim @timers.lag(@now) < (old @timers).lag(@now)

  // Only a stage that begins costs an alarm. Otherwise the task sleeps until its next release.
  claim @critical[rank].ballot.is_voting or @timers.alarm_at(rank) == @critical[rank].next_release()

  if @critical[rank].ballot.is_voting { @withhold_late(rank) }
  if @timers.is_release(rank) { @release_or_skip(rank) }
  if @critical[rank].ballot.is_open {
    @begin_stage(rank)
  } else {
    @timers.rearm(rank, starts_slot: false)
  }
}

// Gives up on a job whose stage is undecided as its slot ends.
inline fn Kernel.withhold_late(edit self, rank: Size) {
  proved require @is_ringing(rank), @critical[rank].ballot.is_voting
  claim not @critical[rank].ballot.is_open, identical(@timers, old @timers)

  edit task = @critical[rank]
  proof stages.each_stage_has_a_slot_end(task.task, task.ballot.stage)
  task.expire(@now)
  @ready_critical.remove(rank)
  @report.withheld_late += 1
}

// A job that's released is left waiting for its first stage, which is due at once.
inline fn Kernel.release_or_skip(edit self, rank: Size) {
  proved require @is_ringing(rank), not @critical[rank].ballot.is_voting
  proved require @now == @critical[rank].next_release()
  claim @is_ringing(rank), not @critical[rank].ballot.is_voting
  claim @now < @critical[rank].next_release(), @timers.lag(@now) == (old @timers).lag(@now)

  spec was = self
  @timers.pass_release(rank)
  edit task = @critical[rank]
  if @is_paused[task.ballot.job.task] {
    task.skip(@now)
  } else {
    task.release(@now)
    @report.released += 1
  }

  @schedule = proof_only(@schedule.with_load(rank, task.load()))
  proof if was.report.faults_too_close == 0 {
    schedule.waiting_is_on_time(was.schedule, rank, @now, was.next_fault(), task.load())
  }
}

// Makes the stage that a job is waiting for ready to run, until its slot ends.
inline fn Kernel.begin_stage(edit self, rank: Size) {
  proved require @is_ringing(rank)
  proved require @critical[rank].ballot.is_open, not @critical[rank].ballot.is_voting
  claim @critical[rank].ballot.is_voting, @timers.lag(@now) < (old @timers).lag(@now)

  spec was = self
  @timers.rearm(rank, starts_slot: true)
  edit task = @critical[rank]
  task.begin_stage()
  @ready_critical.add(rank)
  @fault_free_backlog = @fault_free_backlog.checked_add(task.fault_free_ticks())
    else panic("admission keeps the backlog within the longest response time")

  // Such a stage is never agreed, so no job is counted twice.
  if task.run.is_over_cost() { @report.over_cost += 1 }

  @schedule = proof_only(@schedule.after_stage_begins(rank, task.load()))
  proof if was.report.faults_too_close == 0 {
    prove was.schedule.loads.map(load => load.counted)
      == timings_of(@plan.counted.tasks, @plan.ranking)
    schedule.stage_start_is_on_time(was.schedule, rank, @now, was.next_fault(), task.load())
    schedule.undecided_stages_have_time(@schedule, @now, was.next_fault())
  }
}

fn Kernel.wake_optional(edit self, index: Size) {
  proved require index >= @critical.size, @timers.is_next(index), @timers.alarm_at(index) <= @now
  claim @timers.lag(@now) < (old @timers).lag(@now)

  is_release = @timers.is_release(index)
  if is_release { @timers.pass_release(index) }
  @timers.rearm(index, starts_slot: is_release)
  rank = index - @critical.size
  edit task = @optional[rank]
  if task.is_open() {
    task.expire(@now)
    @ready_optional.remove(rank)
    @report.optional_dropped += 1
  }

  if is_release {
    task.release(@now)
    @ready_optional.add(rank)
  }
}
