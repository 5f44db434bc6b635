// Why admission's room is enough. Only proofs use this, and none of it is built.
//
// A task's level is that task and the more urgent ones. When a level stops being idle, a window
// opens, of the length that admission found for the task. What has to stay true is that the rest of
// the window has room for the level's undecided stages, for those that will begin in it, and for a
// third run if a fault may still come. Admission gives that at the start. A stage that begins only
// moves work that was already counted, a fault spends the reserve and puts the next fault beyond
// the window, and each tick that passes does a tick of the work. So the level is idle again by the
// window's end.
//
// A stage may cost less than admission counted, and the next may begin more than a counted period
// later. Both only leave more room, and so does a release that a paused task skips.
import ./admission { has_room, two_runs }
import ./task { Timing }

// What one task asks of the processor. Each field has the name that Critical gives it.
pub spec data Load {
  // What admission counted the task as.
  counted: Timing,
  // When its undecided stage began, if it has one.
  slot_start: Int,
  // No other stage of the task begins before this.
  next_start: Int,
  // The most that its undecided stage needs if no further fault hits it, or 0 if it has none.
  ticks_owed: Int,
}

// Each list has an item for each rank. A window's end only matters while its level is busy.
pub spec data Schedule { loads: List<Load>, window_lengths: List<Int>, window_ends: List<Int> }
  where window_lengths.size == loads.size and window_ends.size == loads.size

// Whether every undecided stage will be decided within its window, if no fault comes before
// `next_fault`.
pub spec fn Schedule.is_on_time(self, now: Int, next_fault: Int) -> Bool {
  opaque

  (every load in @loads { load.ticks_owed >= 0 }) and every rank in 0..@loads.size {
    if @is_busy(rank) { @fits(rank, now, next_fault) }
  }
}

spec fn Schedule.is_busy(self, rank: Int) -> Bool {
  any each, load in @loads { each <= rank and load.ticks_owed > 0 }
}

// Whether the rest of this level's window has room for its work, and ends soon enough.
spec fn Schedule.fits(self, rank: Int, now: Int, next_fault: Int) -> Bool {
  require 0 <= rank < @loads.size

  end = @window_ends[rank]
  load = @loads[rank]
  room = end - now - work_before(@loads[..rank + 1], end)
  end <= now + @window_lengths[rank]
    and (load.ticks_owed == 0 or end <= load.slot_start + @window_lengths[rank])
    and room >= 0
    and (next_fault >= end or every unlucky in 0..rank + 1 { @loads[unlucky].counted.cost <= room })
}

spec fn work_before(level: [Load], end: Int) -> Int {
  opaque

  level.sum(load => load.ticks_owed + load.work_to_begin_before(end))
}

// The time for two runs of each stage that the task has yet to begin before `end`.
spec fn Load.work_to_begin_before(self, end: Int) -> Int {
  opaque

  claim result >= 0

  max(end - @next_start, 0).ceil_div(@counted.period) * 2 * @counted.cost
}

// A task with no undecided stage begins one. That opens a window for each level that was idle.
pub spec fn Schedule.after_stage_begins(self, rank: Int, load: Load) -> Schedule {
  require 0 <= rank < @loads.size

  now = load.slot_start
  window_ends = range_list(0, @loads.size)
    .map(level => if @is_busy(level) { @window_ends[level] } else { now + @window_lengths[level] })

  Schedule { ..self, loads: @loads.with_item_at(rank, load), window_ends }
}

pub spec fn Schedule.with_load(self, rank: Int, load: Load) -> Schedule {
  require 0 <= rank < @loads.size

  Schedule { ..self, loads: @loads.with_item_at(rank, load) }
}

pub proof fn idle_is_on_time(schedule: Schedule, now: Int, next_fault: Int) {
  claim if every load in schedule.loads { load.ticks_owed == 0 } {
    schedule.is_on_time(now, next_fault)
  }
}

pub proof fn undecided_stages_have_time(schedule: Schedule, now: Int, next_fault: Int) {
  require schedule.is_on_time(now, next_fault)
  claim every rank, load in schedule.loads {
    if load.ticks_owed > 0 {
      now + load.ticks_owed <= load.slot_start + schedule.window_lengths[rank]
    }
  }
}

// A level that was idle gets its room from admission, and one that was busy keeps what it had.
pub proof fn stage_start_is_on_time(
  schedule: Schedule,
  rank: Int,
  now: Int,
  next_fault: Int,
  new: Load,
) {
  require schedule.is_on_time(now, next_fault), 0 <= rank < schedule.loads.size
  require schedule.loads[rank].ticks_owed == 0, schedule.loads[rank].next_start == now
  require new.counted == schedule.loads[rank].counted, new.slot_start == now
  require new.next_start >= now + new.counted.period, 0 <= new.ticks_owed <= 2 * new.counted.cost
  require every load in schedule.loads { load.next_start >= now }
  require every level, window in schedule.window_lengths {
    1 <= window <= 1 << 60
      and has_room(schedule.loads.map(load => load.counted)[..level + 1], window)
  }

  claim schedule.after_stage_begins(rank, new).is_on_time(now, next_fault)

  after = schedule.after_stage_begins(rank, new)
  prove every level in 0..schedule.loads.size {
    if after.is_busy(level) { after.fits(level, now, next_fault) }
  } by {
    loads = schedule.loads[..level + 1]
    end = after.window_ends[level]
    if schedule.is_busy(level) {
      prove schedule.fits(level, now, next_fault)
    } else {
      idle_level_has_room(loads, now, schedule.window_lengths[level])
    }

    stage_start_moves_work(schedule.loads[rank], after.loads[rank], end)

    // Only this task's share of the level's work can have changed.
    replacing_changes_work(schedule.loads, rank, after.loads[rank], level, end)

    // The new stage is inside the window, so it was counted already.
    prove now < end and work_before(after.loads[..level + 1], end) <= work_before(loads, end)
  }
}

// A task that goes on waiting, for a start that's no sooner, adds no work and opens no window.
pub proof fn waiting_is_on_time(
  schedule: Schedule,
  rank: Int,
  now: Int,
  next_fault: Int,
  idle: Load,
) {
  require schedule.is_on_time(now, next_fault), 0 <= rank < schedule.loads.size

  spec load = schedule.loads[rank]

  require load.ticks_owed == 0, idle.ticks_owed == 0
  require idle.counted == load.counted, idle.next_start >= load.next_start

  claim schedule.with_load(rank, idle).is_on_time(now, next_fault)

  after = schedule.with_load(rank, idle)
  prove every level in 0..schedule.loads.size {
    if after.is_busy(level) { after.fits(level, now, next_fault) }
  } by {
    end = schedule.window_ends[level]
    later_start_adds_no_work(load, idle, end)

    // Only this task's share of the level's work can have changed.
    replacing_changes_work(schedule.loads, rank, idle, level, end)
  }
}

// A fault that comes no sooner than it may costs one more run, and the next comes after every
// window that's open.
pub proof fn fault_is_on_time(
  schedule: Schedule,
  rank: Int,
  now: Int,
  next_fault: Int,
  spacing: Int,
  hit: Load,
) {
  require schedule.is_on_time(now, next_fault), next_fault <= now
  require 0 <= rank < schedule.loads.size, schedule.loads[rank].ticks_owed > 0
  require every window in schedule.window_lengths { window <= spacing }

  spec load = schedule.loads[rank]

  require hit == Load { ..load, ticks_owed: hit.ticks_owed },
    load.ticks_owed <= hit.ticks_owed <= load.ticks_owed + load.counted.cost

  claim schedule.with_load(rank, hit).is_on_time(now, now + spacing)

  after = schedule.with_load(rank, hit)
  prove every level in 0..schedule.loads.size {
    if after.is_busy(level) { after.fits(level, now, now + spacing) }
  } by {
    end = schedule.window_ends[level]
    replacing_changes_work(schedule.loads, rank, after.loads[rank], level, end)
  }
}

// The most urgent undecided stage is in every level that's busy, so each of them gains what time it
// takes.
pub proof fn run_is_on_time(
  schedule: Schedule,
  rank: Int,
  now: Int,
  next_fault: Int,
  ticks: Int,
  rest: Load,
) {
  require schedule.is_on_time(now, next_fault), 0 <= rank < schedule.loads.size
  require every higher in 0..rank { schedule.loads[higher].ticks_owed == 0 }

  spec load = schedule.loads[rank]

  require ticks > 0, 0 <= rest.ticks_owed <= load.ticks_owed - ticks
  require rest.counted == load.counted, rest.next_start >= load.next_start
  require rest.ticks_owed == 0 or rest.slot_start == load.slot_start

  claim schedule.with_load(rank, rest).is_on_time(now + ticks, next_fault)

  after = schedule.with_load(rank, rest)
  prove every level in 0..schedule.loads.size {
    if after.is_busy(level) { after.fits(level, now + ticks, next_fault) }
  } by {
    end = schedule.window_ends[level]
    later_start_adds_no_work(load, rest, end)
    replacing_changes_work(schedule.loads, rank, rest, level, end)
  }
}

proof fn replacing_changes_work(loads: [Load], rank: Int, load: Load, level: Int, end: Int) {
  require 0 <= rank < loads.size, 0 <= level < loads.size

  spec was = loads[rank]
  spec change = load.ticks_owed
    + load.work_to_begin_before(end)
    - was.ticks_owed
    - was.work_to_begin_before(end)

  claim work_before(loads.with_item_at(rank, load)[..level + 1], end)
    == work_before(loads[..level + 1], end) + if rank <= level { change } else { 0 }
}

proof fn stage_start_moves_work(before: Load, after: Load, end: Int) {
  require before.next_start < end, after.counted == before.counted
  require after.next_start >= before.next_start + before.counted.period
  claim after.work_to_begin_before(end)
    <= before.work_to_begin_before(end) - 2 * before.counted.cost
}

proof fn later_start_adds_no_work(before: Load, after: Load, end: Int) {
  require after.counted == before.counted, after.next_start >= before.next_start
  claim after.work_to_begin_before(end) <= before.work_to_begin_before(end)
}

// No task can begin more stages in a window than admission counted.
proof fn idle_level_has_room(level: [Load], now: Int, window: Int) {
  require 1 <= window <= 1 << 60,
    every load in level { load.ticks_owed == 0 and load.next_start >= now }
  claim work_before(level, now + window) <= two_runs(level.map(load => load.counted), window)

  prove every load in level {
    load.work_to_begin_before(now + window)
      <= window.ceil_div(load.counted.period) * 2 * load.counted.cost
  }
}
