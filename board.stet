// What the kernel needs from the device around it.

pub module

import ./src/time

pub type Ticks = time.Ticks

// One release of a task. `task` is the task's position in its list, and `number` counts that task's
// release times from 1, including any that were skipped while it was paused.
pub data Job { task: Size, number: Int, released: Ticks }

// Why a critical job published nothing.
pub type Withheld = no_match | late

// An optional job is dropped if its deadline comes before it has had all of its time.
pub type OptionalEnd = finished | dropped

pub port Board {
  // Fills in a critical job's input, which starts as zeros. It's called once, at the job's release.
  read_input(job: Job, edit input: [u8])

  // Takes an output on which two runs of the job's last stage agreed.
  publish(job: Job, now: Ticks, output: [u8])

  // Says that a critical job has ended with no output, so that the device can fall back on
  // something.
  withhold(job: Job, now: Ticks, reason: Withheld)

  // Says how an optional job ended. Its `task` is a position in the list of optional tasks.
  end_optional(job: Job, now: Ticks, end: OptionalEnd)
}
