// Gives out the processor's time, and lets each fault hit whichever run has it.

part of rerun

// Gives the processor to the most urgent stage or optional job, for up to `limit` ticks.
fn Kernel.dispatch(edit self, limit: Span) {
  proved require @is_quiet_for(limit)
  claim old @now < @now <= old @now + limit

  // While a stage has begun and is undecided, for any of its runs, no time goes to anything else.
  claim if any task in old @critical { task.ballot.is_voting } {
    @report.critical_ticks - old @report.critical_ticks == @now - old @now
      and identical(@optional, old @optional)
  } else if any task in old @optional { task.is_open() } {
    @report.optional_ticks - old @report.optional_ticks == @now - old @now
  } else {
    @report.idle_ticks - old @report.idle_ticks == @now - old @now
  }

  // Only the most urgent such stage runs, and a task of any other rank is left as it was.
  claim every rank in 0..old @critical.size {
    (old self).is_most_urgent(rank) or identical(@critical[rank], (old @critical)[rank])
  }

  claim before Board.publish(job, at, output) {
    if old @report.faults_too_close == 0 {
      (old @plan).is_in_time(job, at)
        and (old self).task_of(job).ballot.is_open
        and (old self).task_of(job).ballot.job == job
        and output == (old @plan).tasks[job.task].right_output((old self).task_of(job).job_input)
    }
  }

  claim before Board.withhold(job, _, _) {
    if old @report.faults_too_close == 0 {
      (old @plan).releases(job)
        and (old self).task_of(job).ballot.is_open
        and (old self).task_of(job).ballot.job == job
        and (old @plan).tasks[job.task].is_over_cost((old self).task_of(job).job_input)
    }
  }

  claim before Board.publish(job, at, _) { (old @plan).is_by_deadline(job, at) }
  claim before Board.withhold(job, at, reason) {
    (old @plan).is_by_deadline(job, at) and reason == :no_match
  }

  claim before Kernel.run_critical(_, rank, _) { (old self).is_most_urgent(rank) }

  if @ready_critical.first() is some(rank) {
    @run_critical(rank, limit)
  } else if @ready_optional.first() is some(rank) {
    @run_optional(rank, limit)
  } else {
    pass_time(edit @now, edit @fault_free_backlog, limit)
    @report.idle_ticks += limit
    proof schedule.idle_is_on_time(@schedule, @now, @next_fault())
  }
}

fn Kernel.strike(edit self) {
  proved require not @faults.is_quiet_before(@now + 1)
  claim @faults.waiting() < (old @faults).waiting()

  spec was = self
  damage = @faults.take_due(@now).damage
  proof struck_faults_are_spaced(@faults, @fault_spacing)
  @report.faults += 1
  if @last_fault is some(last) and @now - last < @fault_spacing { @report.faults_too_close += 1 }
  @last_fault = @now
  if @ready_critical.first() is some(rank) {
    @critical[rank].suffer(damage)
    @schedule = proof_only(@schedule.with_load(rank, @critical[rank].load()))
    proof if @report.faults_too_close == 0 {
      prove was.critical[rank].hits.on_stage == 0
      schedule.fault_is_on_time(
        was.schedule,
        rank,
        @now,
        was.next_fault(),
        @fault_spacing,
        @critical[rank].load(),
      )
      schedule.undecided_stages_have_time(@schedule, @now, @now + @fault_spacing)
    }
  }
}

fn Kernel.run_critical(edit self, rank: Size, limit: Span) {
  proved require @is_most_urgent(rank), @is_quiet_for(limit)
  claim old @now < @now <= old @now + limit
  claim every other, task in old @critical { other == rank or identical(@critical[other], task) }

  spec was = self
  ticks = Span(min(limit, @critical[rank].run.ticks_left()))
  if ticks > @fault_free_backlog and @ready_optional.first() is not none {
    @report.displaced_ticks += ticks - @fault_free_backlog
  }

  pass_time(edit @now, edit @fault_free_backlog, ticks)
  @report.critical_ticks += ticks

  edit task = @critical[rank]
  is_third_run = task.is_in_third_run()
  if is_third_run { @report.third_run_ticks += ticks }

  verdict = task.advance(ticks, @now)
  @schedule = proof_only(@schedule.with_load(rank, task.load()))
  proof if was.report.faults_too_close == 0 {
    schedule.run_is_on_time(was.schedule, rank, was.now, was.next_fault(), ticks, task.load())
    schedule.undecided_stages_have_time(@schedule, @now, was.next_fault())
  }

  match verdict else return {
    :run_again => return
    :agreed => if is_third_run { @report.corrections += 1 }
    :published => {
      @report.published += 1
      if is_third_run { @report.corrections += 1 }
    }
    :withheld => @report.withheld_no_match += 1
  }

  @ready_critical.remove(rank)
}

fn Kernel.run_optional(edit self, rank: Size, limit: Span) {
  proved require @is_quiet_for(limit), every task in @critical { not task.ballot.is_voting }
  proved require @ready_optional.has(rank)
  claim old @now < @now <= old @now + limit, identical(@critical, old @critical)

  ticks = Span(min(limit, @optional[rank].ticks_left))
  pass_time(edit @now, edit @fault_free_backlog, ticks)
  @report.optional_ticks += ticks

  edit task = @optional[rank]
  task.advance(ticks, @now)
  if not task.is_open() {
    @ready_optional.remove(rank)
    @report.optional_finished += 1
  }
}

fn pass_time(edit now: Ticks, edit backlog: Int, ticks: Span) {
  proved require now + ticks <= time.max_ticks, backlog >= 0

  // For importers (IMPORTERS.md).
  claim now == old now + ticks

  now += ticks
  backlog = max(backlog - ticks, 0)
}
