// Why admission's room is enough. Only proofs use this, and none of it is built.
//
// A task's level is that task and the more urgent ones. When a level stops being idle, a window
// opens, as long as the task's response time. What has to stay true is that the rest of the window
// has room for the level's open jobs, for those that will be released in it, and for a third run if
// a fault may still come. Admission gives that at the start. A release only moves work that was
// already counted, a fault spends the reserve and puts the next fault beyond the window, and each
// tick that passes does a tick of the work. So the level is idle again by the window's end.
//
// Here each stage counts as a job, which is released as it begins. It may cost less than admission
// counted, and the next may come more than a period later. Both only leave more room, and so
// does a release that a paused task skips.
import ./admission { has_room, two_runs }
import ./task { Timing }

// What one task asks of the processor. `left` is the most that its open job needs if no further
// fault hits it, or 0 if it has none. No other job comes before `next_release`.
pub spec data Load { timing: Timing, released: Int, next_release: Int, left: Int }

// Each list has an item for each rank. A window's end only matters while its level is busy.
pub spec data Schedule { loads: List<Load>, response_times: List<Int>, window_ends: List<Int> }
  where response_times.size == loads.size and window_ends.size == loads.size

// Whether every open job will end within its response time, if no fault comes before `next_fault`.
pub spec fn Schedule.is_on_time(self, now: Int, next_fault: Int) -> Bool {
  opaque

  (every load in @loads { load.left >= 0 }) and every rank in 0..@loads.size {
    if @is_busy(rank) { @fits(rank, now, next_fault) }
  }
}

spec fn Schedule.is_busy(self, rank: Int) -> Bool {
  any each, load in @loads { each <= rank and load.left > 0 }
}

// Whether the rest of this level's window has room for its work, and ends soon enough.
spec fn Schedule.fits(self, rank: Int, now: Int, next_fault: Int) -> Bool {
  require 0 <= rank < @loads.size

  end = @window_ends[rank]
  load = @loads[rank]
  room = end - now - work_before(@loads[..rank + 1], end)
  end <= now + @response_times[rank]
    and (load.left == 0 or end <= load.released + @response_times[rank])
    and room >= 0
    and (next_fault >= end or every unlucky in 0..rank + 1 { @loads[unlucky].timing.cost <= room })
}

spec fn work_before(level: [Load], end: Int) -> Int {
  opaque

  level.sum(load => load.left + load.released_before(end))
}

// The time for two runs of each job that the task has yet to release before `end`.
spec fn Load.released_before(self, end: Int) -> Int {
  opaque

  claim result >= 0

  max(end - @next_release, 0).ceil_div(@timing.period) * 2 * @timing.cost
}

// A task with no open job releases one. That opens a window for each level that was idle.
pub spec fn Schedule.after_release(self, rank: Int, load: Load) -> Schedule {
  require 0 <= rank < @loads.size

  now = load.released
  window_ends = range_list(0, @loads.size)
    .map(level => if @is_busy(level) { @window_ends[level] } else { now + @response_times[level] })

  Schedule { ..self, loads: @loads.with_item_at(rank, load), window_ends }
}

pub spec fn Schedule.with_load(self, rank: Int, load: Load) -> Schedule {
  require 0 <= rank < @loads.size

  Schedule { ..self, loads: @loads.with_item_at(rank, load) }
}

pub proof fn idle_is_on_time(schedule: Schedule, now: Int, next_fault: Int) {
  claim if every load in schedule.loads { load.left == 0 } { schedule.is_on_time(now, next_fault) }
}

pub proof fn open_jobs_have_time(schedule: Schedule, now: Int, next_fault: Int) {
  require schedule.is_on_time(now, next_fault)
  claim every rank, load in schedule.loads {
    if load.left > 0 {
      now + load.left <= load.released + schedule.response_times[rank]
    }
  }
}

// A level that was idle gets its room from admission, and one that was busy keeps what it had.
pub proof fn release_is_on_time(
  schedule: Schedule,
  rank: Int,
  now: Int,
  next_fault: Int,
  new: Load,
) {
  require schedule.is_on_time(now, next_fault), 0 <= rank < schedule.loads.size
  require schedule.loads[rank].left == 0, schedule.loads[rank].next_release == now
  require new.timing == schedule.loads[rank].timing, new.released == now
  require new.next_release >= now + new.timing.period, 0 <= new.left <= 2 * new.timing.cost
  require every load in schedule.loads { load.next_release >= now }
  require every level, window in schedule.response_times {
    1 <= window <= 1 << 60
      and has_room(schedule.loads.map(load => load.timing)[..level + 1], window)
  }

  claim schedule.after_release(rank, new).is_on_time(now, next_fault)

  after = schedule.after_release(rank, new)
  prove every level in 0..schedule.loads.size {
    if after.is_busy(level) { after.fits(level, now, next_fault) }
  } by {
    loads = schedule.loads[..level + 1]
    end = after.window_ends[level]
    if schedule.is_busy(level) {
      prove schedule.fits(level, now, next_fault)
    } else {
      idle_level_has_room(loads, now, schedule.response_times[level])
    }

    release_moves_work(schedule.loads[rank], after.loads[rank], end)

    // Only this task's share of the level's work can have changed.
    replacing_changes_work(schedule.loads, rank, after.loads[rank], level, end)

    // The new job is inside the window, so it was counted already.
    prove now < end and work_before(after.loads[..level + 1], end) <= work_before(loads, end)
  }
}

// A release that's skipped takes work out of each window, and opens none.
pub proof fn skip_is_on_time(schedule: Schedule, rank: Int, now: Int, next_fault: Int, idle: Load) {
  require schedule.is_on_time(now, next_fault), 0 <= rank < schedule.loads.size

  spec load = schedule.loads[rank]

  require load.left == 0, idle.left == 0
  require idle.timing == load.timing, idle.next_release >= load.next_release

  claim schedule.with_load(rank, idle).is_on_time(now, next_fault)

  after = schedule.with_load(rank, idle)
  prove every level in 0..schedule.loads.size {
    if after.is_busy(level) { after.fits(level, now, next_fault) }
  } by {
    end = schedule.window_ends[level]
    later_release_adds_no_work(load, idle, end)

    // Only this task's share of the level's work can have changed.
    replacing_changes_work(schedule.loads, rank, idle, level, end)
  }
}

// A fault that comes no sooner than it may costs one more run, and the next comes after every
// window that's open.
pub proof fn fault_is_on_time(
  schedule: Schedule,
  rank: Int,
  now: Int,
  next_fault: Int,
  spacing: Int,
  hit: Load,
) {
  require schedule.is_on_time(now, next_fault), next_fault <= now
  require 0 <= rank < schedule.loads.size, schedule.loads[rank].left > 0
  require every window in schedule.response_times { window <= spacing }

  spec load = schedule.loads[rank]

  require hit == Load { ..load, left: hit.left },
    load.left <= hit.left <= load.left + load.timing.cost

  claim schedule.with_load(rank, hit).is_on_time(now, now + spacing)

  after = schedule.with_load(rank, hit)
  prove every level in 0..schedule.loads.size {
    if after.is_busy(level) { after.fits(level, now, now + spacing) }
  } by {
    end = schedule.window_ends[level]
    replacing_changes_work(schedule.loads, rank, after.loads[rank], level, end)
  }
}

// The most urgent open job is in every level that's busy, so each of them gains what time it takes.
pub proof fn run_is_on_time(
  schedule: Schedule,
  rank: Int,
  now: Int,
  next_fault: Int,
  ticks: Int,
  rest: Load,
) {
  require schedule.is_on_time(now, next_fault), 0 <= rank < schedule.loads.size
  require every higher in 0..rank { schedule.loads[higher].left == 0 }

  spec load = schedule.loads[rank]

  require ticks > 0, 0 <= rest.left <= load.left - ticks
  require rest.timing == load.timing, rest.next_release >= load.next_release
  require rest.left == 0 or rest.released == load.released

  claim schedule.with_load(rank, rest).is_on_time(now + ticks, next_fault)

  after = schedule.with_load(rank, rest)
  prove every level in 0..schedule.loads.size {
    if after.is_busy(level) { after.fits(level, now + ticks, next_fault) }
  } by {
    end = schedule.window_ends[level]
    later_release_adds_no_work(load, rest, end)
    replacing_changes_work(schedule.loads, rank, rest, level, end)
  }
}

proof fn replacing_changes_work(loads: [Load], rank: Int, load: Load, level: Int, end: Int) {
  require 0 <= rank < loads.size, 0 <= level < loads.size

  spec was = loads[rank]
  spec change = load.left + load.released_before(end) - was.left - was.released_before(end)

  claim work_before(loads.with_item_at(rank, load)[..level + 1], end)
    == work_before(loads[..level + 1], end) + if rank <= level { change } else { 0 }
}

proof fn release_moves_work(before: Load, after: Load, end: Int) {
  require before.next_release < end, after.timing == before.timing
  require after.next_release >= before.next_release + before.timing.period
  claim after.released_before(end) <= before.released_before(end) - 2 * before.timing.cost
}

proof fn later_release_adds_no_work(before: Load, after: Load, end: Int) {
  require after.timing == before.timing, after.next_release >= before.next_release
  claim after.released_before(end) <= before.released_before(end)
}

// No task can release more jobs in a window than admission counted.
proof fn idle_level_has_room(level: [Load], now: Int, window: Int) {
  require 1 <= window <= 1 << 60,
    every load in level { load.left == 0 and load.next_release >= now }
  claim work_before(level, now + window) <= two_runs(level.map(load => load.timing), window)

  prove every load in level {
    load.released_before(now + window) <= window.ceil_div(load.timing.period) * 2 * load.timing.cost
  }
}
