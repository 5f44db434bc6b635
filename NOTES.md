# Notes

## Open questions about the spec
- **What if two faults could reach one job?** Three runs can outvote only one fault. The spec still
  promises every admitted job its deadline, so admission refuses a task whose jobs could stay open
  for longer than the fault spacing. The other way out would be a fourth run.
- **What is "displaced" optional work?** It's taken to be the ticks in which optional work was
  waiting, and the processor was busy with critical work only because of faults.
- **Does optional work have outputs?** It runs once, so nothing of it could be published under the
  first rule. It's given time, and the board is told whether each job finished or was dropped.
- **What can a fault spoil?** Only the run that holds the processor. The saved inputs, the outputs
  that are being held and the kernel itself are taken to be in protected memory.

## Rules that must always hold
1. An output is published only when two runs of its job match byte for byte.
2. A job publishes at most once.
3. Every run of a job starts from the same saved inputs.
4. An admitted critical job publishes the right output by its deadline, while costs and fault
   spacing stay as declared.
5. Optional work never delays a deciding run, or any other critical run.
6. Time that critical work doesn't need goes to optional work.
7. No critical job is lost silently: one that doesn't publish is reported as withheld.
