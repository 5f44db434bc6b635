// A real-time kernel that runs each critical job twice, compares the outputs, and keeps enough
// slack for a deciding third run after a transient fault. A long job is checked in stages.
//
// This file has a kernel's public calls. Its type, whose `now`, `report` and `is_paused` callers
// can read, is in src/kernel/state.stet.

pub module

part src/kernel/state, src/kernel/alarms, src/kernel/processor, src/kernel/terms, src/kernel/lemmas

import ./board { Board, Job }
import ./src/admission { timings_of }
import ./src/ballot { Ballot, endings }
import ./src/critical { Critical, earlier_jobs_have_ended, reached_jobs_are_earlier, readings }
import ./src/faults { Faults, are_spaced, struck_faults_are_spaced }
import ./src/optional { Optional }
import ./src/ready { ReadySet }
import ./src/report as reports
import ./src/schedule { Schedule }
import ./src/staged_admission
import ./src/stages
import ./src/task as tasks
import ./src/time
import ./src/timers { Cycle, Timers }

// A panic would miss every deadline at once.
must only panic explicitly

pub type Ticks = time.Ticks
pub type Span = time.Span
pub type Timing = tasks.Timing
pub type CriticalTask = tasks.CriticalTask
pub type Plan = admission.Plan
pub type Stage = stages.Stage
pub type StagedTask = stages.StagedTask
pub type StagedPlan = staged_admission.StagedPlan
pub type Refusal = admission.Refusal
pub type Fault = faults.Fault
pub type Damage = faults.Damage
pub type Report = reports.Report

// Optional tasks need no admission. They share what time is left, and an earlier one goes first.
pub fn Kernel.new(plan: Plan, optional: [Timing] = []) -> Kernel {
  claim identical(result.plan, StagedPlan.of(plan))
  claim result.faults.injected.is_empty(), result.report == Report {}
  claim every job: Job { not result.has_reached(job) }
  claim result.is_between_ticks(), every is_paused in result.is_paused { not is_paused }

  // For importers (IMPORTERS.md).
  claim result.now == 0, result.is_paused.size == plan.tasks.size

  Kernel.staged(StagedPlan.of(plan), optional)
}

// The same, for tasks that have stages.
pub fn Kernel.staged(plan: StagedPlan, optional: [Timing] = []) -> Kernel {
  claim identical(result.plan, plan), result.faults.injected.is_empty(), result.report == Report {}
  claim every job: Job { not result.has_reached(job) }
  claim result.is_between_ticks(), every is_paused in result.is_paused { not is_paused }

  // For importers (IMPORTERS.md).
  claim result.now == 0, result.is_paused.size == plan.tasks.size

  critical = plan.ranking.map(position => Critical.new(plan, position))
  spec start = Schedule {
    loads: critical.map(task => task.load()),
    window_lengths: plan.ranking.map(position => plan.counted.response_times[position]),
    window_ends: plan.ranking.map(_ => 0),
  }

  proof schedule.idle_is_on_time(start, 0, 0)

  Kernel {
    plan: proof_only(plan),
    schedule: proof_only(start),
    critical,
    ready_critical: ReadySet.new(plan.tasks.size),
    is_paused: List.filled(plan.tasks.size, false),
    optional: List.filled_by(
      optional.size,
      position => Optional.new(position, optional[position].cost),
    ),
    ready_optional: ReadySet.new(optional.size),
    timers: Timers.new(
      plan.ranking.map(position => cycle_of(plan.tasks[position])) + optional.map(Cycle.whole)
    ),
    fault_spacing: plan.fault_spacing,
  }
}

// Schedules a fault for a tick that hasn't been run. Faults may be injected in any order, and
// closer together than the plan allows.
pub fn Kernel.inject(edit self, fault: Fault) {
  require fault.at >= @now
  claim @faults.injected == old @faults.injected + [fault]

  @faults.add(fault)
}

// Skips the releases of the critical task at this position in the plan's list, from `now` until
// it's resumed. A job that it has already released still runs to its end, since that job was
// promised its deadline and the board is waiting to hear of it.
pub fn Kernel.pause(edit self, position: Size) {
  require position < @is_paused.size
  claim @is_paused == (old @is_paused).with_item_at(position, true)
  claim identical(self, Kernel { ..old self, is_paused: @is_paused })

  @is_paused[position] = true
}

// Lets the task release jobs at its usual times again, from `now`. Its room was kept for it.
pub fn Kernel.resume(edit self, position: Size) {
  require position < @is_paused.size
  claim @is_paused == (old @is_paused).with_item_at(position, false)
  claim identical(self, Kernel { ..old self, is_paused: @is_paused })

  @is_paused[position] = false
}

// Runs the ticks from `now` up to `end`, which isn't included. It jumps from one event to the next,
// so the length of a tick doesn't affect its speed.
pub fn Kernel.run_until(edit self, end: Ticks) uses Board {
  require end >= @now
  claim terminates
  claim @now == end

  // A task that isn't paused releases a job at each of its usual times and at no other, and has its
  // input read once for each. A paused task skips those times, and nothing else is ever skipped.
  claim if (old self).is_between_ticks() {
    every job: Job {
      is_due = @plan.releases(job) and old @now <= job.released < end
      readings(job) == Int(is_due and not @is_paused[job.task])
        and @has_skipped(job) == ((old self).has_skipped(job) or is_due and @is_paused[job.task])
    }
  } by {
    past_jobs_are_reached(old self)
    past_jobs_are_reached(self)
    new_jobs_are_skipped_if_paused(old self, self)
  }

  // A pause never takes away a job that the board knows of, and the board never hears of a skip.
  claim every job: Job {
    if @has_skipped(job) {
      not (old self).has_released(job) and readings(job) == 0 and endings(job) == 0
    }
  }

  // The promise. While faults are spaced as declared, what's published is what the stages make of
  // the job's input, and comes within the task's response time.
  claim before Board.publish(job, at, output) {
    if (old self).has_spaced_faults() {
      (old @plan).is_in_time(job, at) and any input: List<u8> {
        (old self).is_input(job, input)
          and output == (old @plan).tasks[job.task].right_output(input)
      }
    }
  }

  // A job is then only withheld if a stage of its own is over its cost, and every job ends in time.
  claim before Board.withhold(job, _, _) {
    if (old self).has_spaced_faults() {
      (old @plan).releases(job) and any input: List<u8> {
        (old self).is_input(job, input) and (old @plan).tasks[job.task].is_over_cost(input)
      }
    }
  }

  claim every job: Job {
    if @has_spaced_faults()
        and @plan.releases(job)
        and job.released + @plan.response_times[job.task] <= end {
      @has_ended(job) or @has_skipped(job)
    }
  } by {
    if @plan.releases(job) { due_jobs_have_ended(self, job) }
  }

  // In any storm, each job whose deadline has passed has been published or withheld.
  claim every job: Job {
    if @plan.releases(job) and job.released + @plan.tasks[job.task].deadline < end {
      @has_ended(job) or @has_skipped(job)
    }
  } by {
    if @plan.releases(job) { due_jobs_have_ended(self, job) }
  }

  // In any storm, the board hears of a job by its deadline, and of a late one only as a slot ends.
  claim before Board.publish(job, at, _) { (old @plan).is_by_deadline(job, at) }
  claim before Board.withhold(job, at, reason) {
    (old @plan).is_by_deadline(job, at) and if reason == :late { (old @plan).is_slot_end(job, at) }
  }

  claim never uses Board.publish except [Ballot.cast]
  claim never uses Board.read_input except [Critical.release]
  claim never uses Optional.advance except [Kernel.dispatch]

  spec start = self
  while @now < end {
    invariant @has_skipped_since(start) and @has_read_since(start) and @has_inputs_since(start)
    invariant @has_told_endings_since(start) and @has_counted_since(start)
    invariant if start.is_between_ticks() { @now < end or @is_between_ticks() }
    decreases (end - @now, @timers.lag(@now), @faults.waiting())

    // In each tick the alarms come first, and then the faults. Only after both does time pass.
    if @timers.due(@now) is some(index) {
      if index < @critical.size { @wake_critical(index) } else { @wake_optional(index) }
    } else if @faults.is_due(@now) {
      @strike()
    } else {
      @dispatch(Span(@timers.quiet_until(@faults.quiet_until(end)) - @now))
    }
  }
}
