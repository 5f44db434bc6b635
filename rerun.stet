// A real-time kernel that runs each critical job twice, compares the outputs, and keeps enough
// slack for a deciding third run after a transient fault. A long job is checked in stages.

pub module

import ./board { Board, Job }
import ./src/admission { timings_of }
import ./src/ballot { Ballot, endings }
import ./src/critical { Critical, earlier_jobs_have_ended, reached_jobs_are_earlier, readings }
import ./src/faults { Faults, are_spaced, struck_faults_are_spaced }
import ./src/optional { Optional }
import ./src/ready { ReadySet }
import ./src/report as reports
import ./src/schedule { Schedule }
import ./src/staged_admission
import ./src/stages
import ./src/task as tasks
import ./src/time
import ./src/timers { Cycle, Timers }

// A panic would miss every deadline at once.
must only panic explicitly

pub type Ticks = time.Ticks
pub type Span = time.Span
pub type Timing = tasks.Timing
pub type CriticalTask = tasks.CriticalTask
pub type Plan = admission.Plan
pub type Stage = stages.Stage
pub type StagedTask = stages.StagedTask
pub type StagedPlan = staged_admission.StagedPlan
pub type Refusal = admission.Refusal
pub type Fault = faults.Fault
pub type Damage = faults.Damage
pub type Report = reports.Report

// Shares one simulated processor among the tasks, by fixed priorities with preemption. It's
// unique, since a copy would publish the same jobs again.
pub unique type Kernel {
  // The first tick that hasn't been run.
  pub readonly now: Ticks = 0,
  pub readonly report: Report = Report {},
  // An item for each critical task, by its position in the plan's list and not by its rank.
  pub readonly is_paused: List<Bool>,
  plan: ProofOnly<StagedPlan>,
  // The most urgent task comes first.
  critical: List<Critical>,
  ready_critical: ReadySet,
  optional: List<Optional>,
  ready_optional: ReadySet,
  // The critical tasks have the first timers, and the optional ones follow.
  timers: Timers,
  faults: Faults = Faults.new(),
  fault_spacing: Span,
  last_fault: Ticks? = none,
  // The critical work that would be waiting now if no fault had hit the stages that began. A third
  // run also delays other critical jobs, so the ticks that it takes from optional work may come
  // long after it.
  fault_free_backlog: Int = 0,
  schedule: ProofOnly<Schedule>,
}
  // The critical tasks are the plan's, in the order of its ranking.
  claim @critical.size == @plan.ranking.size and @fault_spacing == @plan.fault_spacing
  claim every rank, position in @plan.ranking {
    @critical[rank].ballot.job.task == position
      and identical(@critical[rank].task, @plan.tasks[position])
      and @critical[rank].counted == @plan.counted.tasks[position].timing
  }

  claim @schedule.response_times.size == @critical.size
  claim every rank, position in @plan.ranking {
    @schedule.response_times[rank] == @plan.counted.response_times[position]
  }

  // A caller's guards can only use claims that are short and quick to prove. So these, and the like
  // on other functions, are stated even where they follow from longer ones.
  claim every method { @is_paused.size == old @is_paused.size }
  claim every pub method except [run_until] { @now == old @now }

  // Only the caller pauses or resumes a task, and that decides which of its releases are skipped.
  claim @is_paused.size == @critical.size
  claim every method except [pause, resume] { @is_paused == old @is_paused }
  claim every method { @has_skipped_since(old self) and @has_read_since(old self) }

  // A call never returns partway through a tick, so a pause or a resume counts from `now`.
  claim every pub method {
    if (old self).is_between_ticks() { @is_between_ticks() }
  }

  // No release time is missed. A stage begins just as its slot starts, and is never undecided past
  // its end.
  claim @timers.cycles.size == @critical.size + @optional.size
  claim every rank, task in @critical {
    cycle = @timers.cycles[rank]
    cycle.period == task.task.period
      and cycle.slot == task.task.slot()
      and cycle.next_release == task.next_release()
      and task.ballot.job.released <= @now <= @timers.alarm_at(rank)
      and if task.ballot.is_voting {
        task.slot_start() <= @now and @timers.alarm_at(rank) == task.slot_end()
      } else if task.ballot.is_open {
        @timers.alarm_at(rank) == task.slot_start()
      }
  }

  // Each fault strikes in its own tick, and none counts as too close if all are spaced as declared.
  claim @faults.is_quiet_before(@now) and @report.faults == @faults.struck.size
  claim @last_fault == @faults.struck.last()?.at and (@last_fault else 0) <= @now
  claim @report.faults_too_close >= 0 and if @has_spaced_faults() { @report.faults_too_close == 0 }

  claim every method except [inject] { @faults.injected == old @faults.injected }

  // Until a fault comes too close, no stage is hit twice, and each has time for all its runs.
  claim if @report.faults_too_close == 0 {
    every rank, task in @critical {
      (if task.ballot.is_open { task.hits.most <= 1 })
        and if task.ballot.is_voting {
          @now + task.ticks_owed() <= task.slot_start() + @schedule.response_times[rank]
            and (task.hits.on_stage == 0 or @last_fault is some(last) and last >= task.slot_start())
        }
    }
  }

  // The reason is in src/schedule.stet.
  claim if @report.faults_too_close == 0 {
    @schedule.is_on_time(@now, @next_fault())
      and every rank, task in @critical { @schedule.loads[rank] == task.load() }
  }

  // An open job's input is what the board gave for it.
  claim every method { @has_inputs_since(old self) }

  // The board hears of each job once, as it ends, and a job that has ended stays that way.
  claim every method { @has_told_endings_since(old self) }

  // The report counts each job that the board hears of, and each tick once.
  claim every method { @has_counted_since(old self) }
  claim @report.critical_ticks + @report.optional_ticks + @report.idle_ticks == @now
  claim @report.optional_ticks >= 0 and @report.idle_ticks >= 0
  claim 0 <= @report.third_run_ticks <= @report.critical_ticks
  claim 0 <= @report.displaced_ticks <= @report.critical_ticks and @fault_free_backlog >= 0

  claim every method { identical(@plan, old @plan) }

  claim @ready_critical.capacity() >= @critical.size
    and @ready_optional.capacity() >= @optional.size

  // A task is marked as ready exactly while a stage of its job has begun and is undecided.
  claim every rank: Size {
    @ready_critical.has(rank) == (rank < @critical.size and @critical[rank].ballot.is_voting)
  }

  claim every rank: Size {
    @ready_optional.has(rank) == (rank < @optional.size and @optional[rank].is_open())
  }

// Optional tasks need no admission. They share what time is left, and an earlier one goes first.
pub fn Kernel.new(plan: Plan, optional: [Timing] = []) -> Kernel {
  claim identical(result.plan, StagedPlan.of(plan))
  claim result.now == 0, result.is_paused.size == plan.tasks.size
  claim result.faults.injected.is_empty(), result.report == Report {}
  claim every job: Job { not result.has_reached(job) }
  claim result.is_between_ticks(), every is_paused in result.is_paused { not is_paused }

  Kernel.staged(StagedPlan.of(plan), optional)
}

// The same, for tasks that have stages.
pub fn Kernel.staged(plan: StagedPlan, optional: [Timing] = []) -> Kernel {
  claim identical(result.plan, plan), result.faults.injected.is_empty(), result.report == Report {}
  claim result.now == 0, result.is_paused.size == plan.tasks.size
  claim every job: Job { not result.has_reached(job) }
  claim result.is_between_ticks(), every is_paused in result.is_paused { not is_paused }

  critical = plan.ranking.map(position => Critical.new(plan, position))
  spec start = Schedule {
    loads: critical.map(task => task.load()),
    response_times: plan.ranking.map(position => plan.counted.response_times[position]),
    window_ends: plan.ranking.map(_ => 0),
  }

  proof schedule.idle_is_on_time(start, 0, 0)

  Kernel {
    plan: proof_only(plan),
    schedule: proof_only(start),
    critical,
    ready_critical: ReadySet.new(plan.tasks.size),
    is_paused: List.filled(plan.tasks.size, false),
    optional: List.filled_by(
      optional.size,
      position => Optional.new(position, optional[position].cost),
    ),
    ready_optional: ReadySet.new(optional.size),
    timers: Timers.new(
      plan.ranking.map(position => cycle_of(plan.tasks[position])) + optional.map(Cycle.whole)
    ),
    fault_spacing: plan.fault_spacing,
  }
}

fn cycle_of(task: StagedTask) -> Cycle {
  proved require task.slot() > 0

  Cycle { period: task.period, slot: Span(task.slot()), next_release: task.offset }
}

// Schedules a fault for a tick that hasn't been run. Faults may be injected in any order, and
// closer together than the plan allows.
pub fn Kernel.inject(edit self, fault: Fault) {
  require fault.at >= @now
  claim @faults.injected == old @faults.injected + [fault]

  @faults.add(fault)
}

// Skips the releases of the critical task at this position in the plan's list, from `now` until
// it's resumed. A job that it has already released still runs to its end, since that job was
// promised its deadline and the board is waiting to hear of it.
pub fn Kernel.pause(edit self, position: Size) {
  require position < @is_paused.size
  claim @is_paused == (old @is_paused).with_item_at(position, true)
  claim identical(self, Kernel { ..old self, is_paused: @is_paused })

  @is_paused[position] = true
}

// Lets the task release jobs at its usual times again, from `now`. Its room was kept for it.
pub fn Kernel.resume(edit self, position: Size) {
  require position < @is_paused.size
  claim @is_paused == (old @is_paused).with_item_at(position, false)
  claim identical(self, Kernel { ..old self, is_paused: @is_paused })

  @is_paused[position] = false
}

// Runs the ticks from `now` up to `end`, which isn't included. It jumps from one event to the next,
// so the length of a tick doesn't affect its speed.
pub fn Kernel.run_until(edit self, end: Ticks) uses Board {
  require end >= @now
  claim terminates
  claim @now == end

  // A task that isn't paused releases a job at each of its usual times and at no other, and has its
  // input read once for each. A paused task skips those times, and nothing else is ever skipped.
  claim if (old self).is_between_ticks() {
    every job: Job {
      is_due = @plan.releases(job) and old @now <= job.released < end
      readings(job) == Int(is_due and not @is_paused[job.task])
        and @has_skipped(job) == ((old self).has_skipped(job) or is_due and @is_paused[job.task])
    }
  } by {
    past_jobs_are_reached(old self)
    past_jobs_are_reached(self)
    new_jobs_are_skipped_if_paused(old self, self)
  }

  // A pause never takes away a job that the board knows of, and the board never hears of a skip.
  claim every job: Job {
    if @has_skipped(job) {
      not (old self).has_released(job) and readings(job) == 0 and endings(job) == 0
    }
  }

  // The promise. While faults are spaced as declared, what's published is what the stages make of
  // the job's input, and comes within the task's response time.
  claim before Board.publish(job, at, output) {
    if (old self).has_spaced_faults() {
      (old @plan).is_in_time(job, at) and any input: List<u8> {
        (old self).is_input(job, input)
          and output == (old @plan).tasks[job.task].right_output(input)
      }
    }
  }

  // A job is then only withheld if a stage of its own is over its cost, and every job ends in time.
  claim before Board.withhold(job, _, _) {
    if (old self).has_spaced_faults() {
      (old @plan).releases(job) and any input: List<u8> {
        (old self).is_input(job, input) and (old @plan).tasks[job.task].is_over_cost(input)
      }
    }
  }

  claim every job: Job {
    if @has_spaced_faults()
        and @plan.releases(job)
        and job.released + @plan.response_times[job.task] <= end {
      @has_ended(job) or @has_skipped(job)
    }
  } by {
    if @plan.releases(job) { due_jobs_have_ended(self, job) }
  }

  // In any storm, each job whose deadline has passed has been published or withheld.
  claim every job: Job {
    if @plan.releases(job) and job.released + @plan.tasks[job.task].deadline < end {
      @has_ended(job) or @has_skipped(job)
    }
  } by {
    if @plan.releases(job) { due_jobs_have_ended(self, job) }
  }

  // In any storm, the board hears of a job by its deadline, and of a late one only as a slot ends.
  claim before Board.publish(job, at, _) { (old @plan).is_by_deadline(job, at) }
  claim before Board.withhold(job, at, reason) {
    (old @plan).is_by_deadline(job, at) and if reason == :late { (old @plan).is_slot_end(job, at) }
  }

  claim never uses Board.publish except [Ballot.cast]
  claim never uses Board.read_input except [Critical.release]
  claim never uses Optional.advance except [Kernel.dispatch]

  spec start = self
  while @now < end {
    invariant @has_skipped_since(start) and @has_read_since(start)
    invariant @has_inputs_since(start)
    invariant @has_told_endings_since(start) and @has_counted_since(start)
    invariant if start.is_between_ticks() { @is_between_ticks() }
    decreases end - @now

    while @timers.due(@now) is some(index) {
      invariant @has_skipped_since(start) and @has_read_since(start)
      invariant @has_inputs_since(start)
      invariant @has_told_endings_since(start) and @has_counted_since(start)
      decreases @timers.lag(@now)

      if index < @critical.size { @wake_critical(index) } else { @wake_optional(index) }
    }

    while @faults.is_due(@now) {
      invariant @has_skipped_since(start) and @has_read_since(start)
      invariant @has_inputs_since(start)
      invariant @has_told_endings_since(start) and @has_counted_since(start)
      decreases @faults.waiting()

      @strike()
    }

    @dispatch(Span(@timers.quiet_until(@faults.quiet_until(end)) - @now))
  }
}

// Gives the processor to the most urgent stage or optional job, for up to `limit` ticks.
fn Kernel.dispatch(edit self, limit: Span) {
  proved require @is_quiet_for(limit)
  claim old @now < @now <= old @now + limit

  // While a stage has begun and is undecided, for any of its runs, no time goes to anything else.
  claim if any task in old @critical { task.ballot.is_voting } {
    @report.critical_ticks - old @report.critical_ticks == @now - old @now
      and identical(@optional, old @optional)
  } else if any task in old @optional { task.is_open() } {
    @report.optional_ticks - old @report.optional_ticks == @now - old @now
  } else {
    @report.idle_ticks - old @report.idle_ticks == @now - old @now
  }

  // Only the most urgent such stage runs, and a task of any other rank is left as it was.
  claim every rank in 0..old @critical.size {
    (old self).is_most_urgent(rank) or identical(@critical[rank], (old @critical)[rank])
  }

  claim before Board.publish(job, at, output) {
    if old @report.faults_too_close == 0 {
      (old @plan).is_in_time(job, at)
        and (old self).task_of(job).ballot.is_open
        and (old self).task_of(job).ballot.job == job
        and output == (old @plan).tasks[job.task].right_output((old self).task_of(job).job_input)
    }
  }

  claim before Board.withhold(job, _, _) {
    if old @report.faults_too_close == 0 {
      (old @plan).releases(job)
        and (old self).task_of(job).ballot.is_open
        and (old self).task_of(job).ballot.job == job
        and (old @plan).tasks[job.task].is_over_cost((old self).task_of(job).job_input)
    }
  }

  claim before Board.publish(job, at, _) { (old @plan).is_by_deadline(job, at) }
  claim before Board.withhold(job, at, reason) {
    (old @plan).is_by_deadline(job, at) and reason == :no_match
  }

  claim before Kernel.run_critical(_, rank, _) { (old self).is_most_urgent(rank) }

  if @ready_critical.first() is some(rank) {
    @run_critical(rank, limit)
  } else if @ready_optional.first() is some(rank) {
    @run_optional(rank, limit)
  } else {
    pass_time(edit @now, edit @fault_free_backlog, limit)
    @report.idle_ticks += limit
    proof schedule.idle_is_on_time(@schedule, @now, @next_fault())
  }
}

// At its task's alarm, a stage that's undecided has reached the end of its slot, and one that's
// waiting has reached the start.
fn Kernel.wake_critical(edit self, rank: Size) {
  proved require rank < @critical.size, @timers.is_next(rank), @timers.alarm_at(rank) <= @now
  claim if old @report.faults_too_close == 0 { Board.withhold never called }
  claim before Board.withhold(job, at, _) {
    (old @plan).is_by_deadline(job, at) and (old @plan).is_slot_end(job, at)
  }

  claim @timers.lag(@now) < (old @timers).lag(@now)

  // Only a stage that begins costs an alarm. Otherwise the task sleeps until its next release.
  claim @critical[rank].ballot.is_voting or @timers.alarm_at(rank) == @critical[rank].next_release()

  spec was = self
  is_release = @timers.is_release(rank)
  edit task = @critical[rank]
  if task.ballot.is_voting {
    proof stages.each_stage_has_a_slot_end(task.task, task.ballot.stage)
    task.expire(@now)
    @ready_critical.remove(rank)
    @report.withheld_late += 1
  }

  if is_release and @is_paused[task.ballot.job.task] {
    task.skip(@now)
    @schedule = proof_only(@schedule.with_load(rank, task.load()))
    proof if was.report.faults_too_close == 0 {
      schedule.skip_is_on_time(was.schedule, rank, @now, was.next_fault(), task.load())
    }
  } else if is_release {
    task.release(@now)
    @report.released += 1
  }

  @timers.rearm(rank, starts_slot: task.ballot.is_open)
  if task.ballot.is_open {
    task.begin_stage()
    @ready_critical.add(rank)
    @fault_free_backlog = @fault_free_backlog.checked_add(task.fault_free_ticks())
      else panic("admission keeps the backlog within the longest response time")

    // Such a stage is never agreed, so no job is counted twice.
    if task.is_over_cost() { @report.over_cost += 1 }
    @schedule = proof_only(@schedule.after_release(rank, task.load()))
    proof if was.report.faults_too_close == 0 {
      prove was.schedule.loads.map(load => load.timing)
        == timings_of(@plan.counted.tasks, @plan.ranking)
      schedule.release_is_on_time(was.schedule, rank, @now, was.next_fault(), task.load())
      schedule.open_jobs_have_time(@schedule, @now, was.next_fault())
    }
  }

  // Each open job has just been read, or keeps the input that it had. Importers prove this again,
  // and without these steps their search may give up.
  prove if is_release and @critical[rank].ballot.is_open {
    was.is_input(@critical[rank].ballot.job, @critical[rank].job_input)
  }

  prove every other, each in @critical {
    if each.ballot.is_open and not (other == rank and is_release) {
      before = was.critical[other]
      before.ballot.is_open
        and before.ballot.job == each.ballot.job
        and before.job_input == each.job_input
        and was.is_input(before.ballot.job, before.job_input)
    }
  }
}

fn Kernel.wake_optional(edit self, index: Size) {
  proved require index >= @critical.size, @timers.is_next(index), @timers.alarm_at(index) <= @now
  claim @timers.lag(@now) < (old @timers).lag(@now)

  is_release = @timers.is_release(index)
  @timers.rearm(index, starts_slot: is_release)
  rank = index - @critical.size
  edit task = @optional[rank]
  if task.is_open() {
    task.expire(@now)
    @ready_optional.remove(rank)
    @report.optional_dropped += 1
  }

  if is_release {
    task.release(@now)
    @ready_optional.add(rank)
  }
}

fn Kernel.strike(edit self) {
  proved require not @faults.is_quiet_before(@now + 1)
  claim @faults.waiting() < (old @faults).waiting()

  spec was = self
  damage = @faults.take_due(@now).damage
  proof struck_faults_are_spaced(@faults, @fault_spacing)
  @report.faults += 1
  if @last_fault is some(last) and @now - last < @fault_spacing { @report.faults_too_close += 1 }
  @last_fault = @now
  if @ready_critical.first() is some(rank) {
    @critical[rank].suffer(damage)
    @schedule = proof_only(@schedule.with_load(rank, @critical[rank].load()))
    proof if @report.faults_too_close == 0 {
      prove was.critical[rank].hits.on_stage == 0
      schedule.fault_is_on_time(
        was.schedule,
        rank,
        @now,
        was.next_fault(),
        @fault_spacing,
        @critical[rank].load(),
      )
      schedule.open_jobs_have_time(@schedule, @now, @now + @fault_spacing)
    }
  }
}

fn Kernel.run_critical(edit self, rank: Size, limit: Span) {
  proved require @is_most_urgent(rank), @is_quiet_for(limit)
  claim old @now < @now <= old @now + limit
  claim every other, task in old @critical { other == rank or identical(@critical[other], task) }

  spec was = self
  ticks = Span(min(limit, @critical[rank].ticks_left()))
  if ticks > @fault_free_backlog and @ready_optional.first() is not none {
    @report.displaced_ticks += ticks - @fault_free_backlog
  }

  pass_time(edit @now, edit @fault_free_backlog, ticks)
  @report.critical_ticks += ticks

  edit task = @critical[rank]
  is_third_run = task.is_in_third_run()
  if is_third_run { @report.third_run_ticks += ticks }

  verdict = task.advance(ticks, @now)
  @schedule = proof_only(@schedule.with_load(rank, task.load()))
  proof if was.report.faults_too_close == 0 {
    schedule.run_is_on_time(was.schedule, rank, was.now, was.next_fault(), ticks, task.load())
    schedule.open_jobs_have_time(@schedule, @now, was.next_fault())
  }

  match verdict else return {
    :run_again => return
    :agreed => if is_third_run { @report.corrections += 1 }
    :published => {
      @report.published += 1
      if is_third_run { @report.corrections += 1 }
    }
    :withheld => @report.withheld_no_match += 1
  }

  @ready_critical.remove(rank)
}

fn Kernel.run_optional(edit self, rank: Size, limit: Span) {
  proved require @is_quiet_for(limit), every task in @critical { not task.ballot.is_voting }
  proved require @ready_optional.has(rank)
  claim old @now < @now <= old @now + limit, identical(@critical, old @critical)

  ticks = Span(min(limit, @optional[rank].ticks_left))
  pass_time(edit @now, edit @fault_free_backlog, ticks)
  @report.optional_ticks += ticks

  edit task = @optional[rank]
  task.advance(ticks, @now)
  if not task.is_open() {
    @ready_optional.remove(rank)
    @report.optional_finished += 1
  }
}

spec fn Kernel.has_reached(self, job: Job) -> Bool {
  job.task < @critical.size and @task_of(job).has_reached(job)
}

spec fn Kernel.has_skipped(self, job: Job) -> Bool {
  job.task < @critical.size and @task_of(job).has_skipped(job)
}

spec fn Kernel.has_released(self, job: Job) -> Bool {
  job.task < @critical.size and @task_of(job).has_released(job)
}

spec fn Kernel.has_ended(self, job: Job) -> Bool {
  job.task < @critical.size and @task_of(job).has_ended(job)
}

spec fn Kernel.task_of(self, job: Job) -> Critical {
  require job.task < @critical.size

  @critical[@plan.counted.rank_of(job.task)]
}

// Whether this is what the board gave as the job's input, either in this call or in an earlier one
// that left the job open. `self` is the kernel as this call found it.
spec fn Kernel.is_input(self, job: Job, input: [u8]) -> Bool {
  (any Board.read_input(asked, given) returned _ { asked == job and given == input })
    or any task in @critical {
      task.ballot.is_open and task.ballot.job == job and task.job_input == input
    }
}

spec fn Kernel.has_inputs_since(self, start: Kernel) -> Bool {
  every task in @critical {
    if task.ballot.is_open { start.is_input(task.ballot.job, task.job_input) }
  }
}

spec fn Kernel.has_read_since(self, start: Kernel) -> Bool {
  every job: Job {
    Int(@has_released(job)) == Int(start.has_released(job)) + readings(job)
  }
}

spec fn Kernel.has_skipped_since(self, start: Kernel) -> Bool {
  @critical.size == start.critical.size and every rank, task in @critical {
    task.has_skipped_since(start.critical[rank], @is_paused[task.ballot.job.task])
  }
}

spec fn Kernel.has_told_endings_since(self, start: Kernel) -> Bool {
  every job: Job {
    Int(@has_ended(job)) == Int(start.has_ended(job)) + endings(job)
  }
}

spec fn Kernel.has_counted_since(self, start: Kernel) -> Bool {
  @report.released == start.report.released + Board.read_input.calls.size
    and @report.published == start.report.published + Board.publish.calls.size
    and @report.withheld_no_match + @report.withheld_late
      == start.report.withheld_no_match + start.report.withheld_late + Board.withhold.calls.size
}

// Whether nothing has been released or skipped in the tick `now` yet.
spec fn Kernel.is_between_ticks(self) -> Bool {
  every task in @critical {
    task.ballot.job.number == 0 or task.ballot.job.released < @now
  }
}

proof fn past_jobs_are_reached(kernel: Kernel) {
  require kernel.is_between_ticks()
  claim every job: Job {
    kernel.has_reached(job) == (kernel.plan.releases(job) and job.released < kernel.now)
  } by {
    if kernel.plan.releases(job) { reached_jobs_are_earlier(kernel.task_of(job), job) }
  }
}

proof fn new_jobs_are_skipped_if_paused(start: Kernel, kernel: Kernel) {
  require identical(kernel.plan, start.plan), kernel.has_skipped_since(start)
  claim every job: Job {
    is_new = kernel.has_reached(job) and not start.has_reached(job)
    (kernel.has_reached(job) or not start.has_reached(job))
      and kernel.has_skipped(job)
        == (start.has_skipped(job) or is_new and kernel.is_paused[job.task])
  }
}

proof fn due_jobs_have_ended(kernel: Kernel, job: Job) {
  require kernel.plan.releases(job)
  claim if job.released + kernel.plan.tasks[job.task].deadline < kernel.now
      or kernel.has_spaced_faults()
        and job.released + kernel.plan.response_times[job.task] <= kernel.now {
    kernel.has_ended(job) or kernel.has_skipped(job)
  }

  earlier_jobs_have_ended(kernel.task_of(job), job)
}

spec fn Kernel.is_most_urgent(self, rank: Int) -> Bool {
  0 <= rank < @critical.size
    and @critical[rank].ballot.is_voting
    and every higher in 0..rank { not @critical[higher].ballot.is_voting }
}

spec fn Kernel.is_quiet_for(self, ticks: Int) -> Bool {
  @now + ticks <= time.max_ticks
    and @faults.is_quiet_before(@now + ticks)
    and every rank in 0..@critical.size { @now + ticks <= @timers.alarm_at(rank) }
}

// The soonest that a fault may come, as declared.
spec fn Kernel.next_fault(self) -> Int {
  if @last_fault is some(last) { last + @fault_spacing } else { 0 }
}

spec fn Kernel.has_spaced_faults(self) -> Bool { are_spaced(@faults.injected, @plan.fault_spacing) }

fn pass_time(edit now: Ticks, edit backlog: Int, ticks: Span) {
  proved require now + ticks <= time.max_ticks, backlog >= 0

  // Without this, a caller's guards can't use what `run_until` claims of the clock.
  claim now == old now + ticks

  now += ticks
  backlog = max(backlog - ticks, 0)
}
