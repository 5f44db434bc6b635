# Notes

## Open questions about the spec
None.

## Rules that must always hold
A `CriticalTask` is a task of one stage.

1. An output is published only when two runs of its job's last stage match byte for byte. The board
   sees no other stage's output.
2. A job publishes at most once.
3. Every run of a stage starts from its own job's saved input, or from the agreed output of that
   job's previous stage. Nothing unchecked is handed on, and an agreed stage is never run again.
4. While costs and fault spacing stay as declared, an admitted job publishes the right output within
   its response time, even if every stage meets a fault. A job that's over its cost harms no other,
   in real time as well as in ticks.
5. Optional work never delays a stage that has begun, in any of its runs.
6. Time that critical work doesn't need goes to optional work. A job needs none between its stages.
7. No critical job is lost silently: one that doesn't publish is reported as withheld.
8. A paused task releases no job, and its input isn't read.
9. A task that isn't paused releases a job at each of its usual times, and at no other time.
10. Each example in README.md releases from a separate project, and prints what README.md shows.

## Other rules
- Tasks are periodic, and are admitted all together before the kernel starts.
- Each kernel that's made from a plan numbers a task's usual release times from 1, and starts with
  no task paused. A job has its time's number, so a pause leaves a gap.
- A critical task is paused or resumed by its position in the admitted list, from the first tick
  that hasn't been run. Of several calls before one tick, the last counts. Optional tasks can't be
  paused.
- A job that's open when its task is paused runs to its end, and is published or withheld as usual.
- A skipped release isn't a job. It's never made up, and the report doesn't count it.
- A paused task keeps its reserved room, so resuming it is never refused.
- A task's slot is its deadline divided by its number of stages, rounded down. Each stage begins a
  slot after the one before, never sooner, whether or not it gets the processor then.
- Critical tasks rank by slot, and in a tie the earlier in the list goes first. Optional tasks go in
  the order of their list.
- Admission counts a task of several stages as releasing its costliest one once every slot, with the
  slot as its deadline. Its response time is that window, plus a slot for each stage before the
  last.
- There's no fourth run, so admission refuses a task if a stage could stay undecided for longer than
  the fault spacing.
- A task with no room is refused for its deadline if its slot is no longer than the spacing, and
  otherwise for the spacing. A slot of zero has no room. The most urgent such task is the one named.
- Admission ignores offsets, and its search has no cap.
- A stage's cost includes comparing its outputs. Switching tasks and handing an output on take no
  time.
- A run that reaches its stage's declared cost without finishing is stopped, and has no vote. After
  two stopped runs, the job is withheld without a third.
- A stage may be agreed exactly as its slot ends, and an optional job may finish exactly at its
  deadline. Otherwise the job is withheld as late, or dropped, as that tick begins, so `run_until`
  has to go past it to report that. Ticks of the deadline that rounding leaves over aren't used.
- A job that's withheld runs no later stage, and the next job starts afresh.
- A job's input and each stage's output have the sizes that were declared, and start as zeros.
- A fault spoils only the run that holds the processor. Saved inputs, agreed and held outputs and
  the kernel itself are taken to be in protected memory.
- A fault that lands on optional work or on an idle processor is counted, and does nothing else.
- `:flip` counts bits from the lowest of the first byte, and wraps around the stage's output.
- Two faults that are too close, and do the same damage to two runs of one stage, make them match.
  That output is handed on or published, and the board isn't warned.
- Optional work has no outputs. The board is told whether each job finished or was dropped.
- Released, published, withheld and over cost count jobs. A job is over cost once a stage begins
  that needs longer than it declared.
- Each stage that a third run decides is a correction, even if its job is later withheld.
- Displaced ticks are those in which optional work was waiting, and critical work ran only because
  of faults. That's measured against the stages that really began, had no fault hit their runs.
