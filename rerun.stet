// A real-time kernel that runs each critical job twice, compares the outputs, and keeps enough
// slack for a deciding third run after a transient fault.

pub module

import ./board { Board }
import ./src/admission
import ./src/critical { Critical }
import ./src/faults { Faults }
import ./src/ready { ReadySet }
import ./src/report as reports
import ./src/task as tasks
import ./src/time
import ./src/timers { Timers }

pub type Ticks = time.Ticks
pub type Span = time.Span
pub type Timing = tasks.Timing
pub type CriticalTask = tasks.CriticalTask
pub type Plan = admission.Plan
pub type Refusal = admission.Refusal
pub type Fault = faults.Fault
pub type Damage = faults.Damage
pub type Report = reports.Report

// Shares one simulated processor among the tasks, by fixed priorities with preemption.
pub type Kernel {
  // The first tick that hasn't been run.
  pub readonly now: Ticks = 0,
  pub readonly report: Report = Report {},
  // The most urgent task comes first.
  critical: List<Critical>,
  ready_critical: ReadySet,
  timers: Timers,
  faults: Faults = Faults.new(),
  fault_spacing: Span,
  last_fault: Ticks? = none,
}

pub fn Kernel.new(plan: Plan) -> Kernel {
  Kernel {
    critical: plan.ranking.map(position => Critical.new(position, plan.tasks[position])),
    ready_critical: ReadySet.new(plan.tasks.size),
    timers: Timers.new(plan.ranking.map(position => plan.tasks[position].timing)),
    fault_spacing: plan.fault_spacing,
  }
}

// Schedules a fault for a tick that hasn't been run. Faults may be injected in any order, and
// closer together than the plan allows.
pub fn Kernel.inject(edit self, fault: Fault) {
  require fault.at >= @now

  @faults.add(fault)
}

// Runs the ticks from `now` up to `end`, which isn't included. It jumps from one event to the next,
// so the length of a tick doesn't affect its speed.
pub fn Kernel.run_until(edit self, end: Ticks) uses Board {
  require end >= @now

  while @now < end {
    while @timers.take_due(@now) is some(alarm) { @wake_critical(alarm.slot, alarm.is_release) }
    while @faults.take_due(@now) is some(damage) { @strike(damage) }

    quiet = Ticks(@timers.quiet_until(@faults.quiet_until(end)) - @now)
    if @ready_critical.first() is some(rank) { @run_critical(rank, quiet) } else { @idle(quiet) }
  }
}

// A job that's still open at its task's alarm has reached its deadline.
fn Kernel.wake_critical(edit self, rank: Size, is_release: Bool) {
  edit task = @critical[rank]
  if task.ballot.is_open {
    task.expire(@now)
    @ready_critical.remove(rank)
    @report.withheld_late += 1
  }

  if is_release {
    task.release(@now)
    @ready_critical.add(rank)
    @report.released += 1
    if task.is_over_cost() { @report.over_cost += 1 }
  }
}

fn Kernel.strike(edit self, damage: Damage) {
  @report.faults += 1
  if @last_fault is some(last) and @now - last < @fault_spacing { @report.faults_too_close += 1 }
  @last_fault = @now
  if @ready_critical.first() is some(rank) { @critical[rank].suffer(damage) }
}

fn Kernel.run_critical(edit self, rank: Size, limit: Ticks) {
  edit task = @critical[rank]
  ticks = Ticks(min(limit, task.ticks_left()))
  @now += ticks
  @report.critical_ticks += ticks
  is_third_run = task.is_in_third_run()
  if is_third_run { @report.third_run_ticks += ticks }

  match task.advance(ticks, @now) else return {
    :run_again => return
    :published => {
      @report.published += 1
      if is_third_run { @report.corrections += 1 }
    }
    :withheld => @report.withheld_no_match += 1
  }

  @ready_critical.remove(rank)
}

fn Kernel.idle(edit self, ticks: Ticks) {
  @now += ticks
  @report.idle_ticks += ticks
}
