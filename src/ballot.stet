// Holds the outputs of a job's runs until two of them agree. Nothing else publishes or withholds.
import ../board { Board, Job }
import ./time { Ticks }

must only panic explicitly

pub type Verdict = run_again | published | withheld

// One task's ballot, which each of its jobs uses in turn. It's unique, since a copy could publish
// the open job again.
pub unique type Ballot {
  pub readonly job: Job,
  pub readonly is_open: Bool = false,
  // How many of the job's runs have ended, whether they finished or were stopped.
  pub readonly runs: Int = 0,
  // How many of `first` and `second` hold an output of this job.
  pub readonly held_count: Int = 0,
  first: List<u8>,
  second: List<u8>,
}
  claim @first.size == @second.size
  claim every pub method { @output_size() == (old self).output_size() }
  claim 0 <= @held_count <= @runs <= 3
  claim if @is_open { @runs <= 2 }

  // Job numbers never go back, and a ballot that has closed opens again only for a later job.
  claim every pub method {
    @job.task == old @job.task
      and @job.number >= old @job.number
      and if @is_open and not old @is_open { @job.number > old @job.number }
  }

pub fn Ballot.new(task: Size, output_size: Size) -> Ballot {
  claim not result.is_open, result.output_size() == output_size

  Ballot {
    job: Job { task, number: 0, released: 0 },
    first: List.filled(output_size, u8(0)),
    second: List.filled(output_size, u8(0)),
  }
}

// Starts the task's next job.
pub fn Ballot.open(edit self, now: Ticks) {
  require not @is_open
  claim @is_open and @runs == 0
  claim @job == Job { task: old @job.task, number: old @job.number + 1, released: now }

  // What an earlier job left in the buffers has no vote.
  claim every bytes: [u8] { not @holds(bytes) }

  number = @job.number.checked_add(1) else panic("a task releases at most one job in each tick")
  @job = Job { task: @job.task, number, released: now }
  @is_open = true
  @runs = 0
  @held_count = 0
}

// Counts a run that finished, and publishes its output if an earlier run of the job gave the same.
pub fn Ballot.cast(edit self, now: Ticks, output: [u8]) -> Verdict {
  require @is_open, output.size == @first.size

  claim before Board.publish(job, _, bytes) {
    job == old @job and bytes == output and (old self).holds(bytes)
  }

  claim (result == :published) == (old self).holds(output)
  claim (result == :withheld) == (old @runs == 2 and not (old self).holds(output))
  claim Board.publish.calls.size == if result == :published { 1 } else { 0 }
  claim Board.withhold.calls.size == if result == :withheld { 1 } else { 0 }
  claim @is_open == (result == :run_again), @job == old @job, @runs == old @runs + 1
  claim every job: Job {
    endings(job) == if job == @job and not @is_open { 1 } else { 0 }
  }

  claim if @is_open {
    every bytes: [u8] {
      @holds(bytes) == (bytes == output or (old self).holds(bytes))
    }
  }

  @runs += 1
  if @held_count >= 1 and output == @first or @held_count >= 2 and output == @second {
    @is_open = false
    Board.publish(@job, now, output)
    return :published
  }

  if @runs == 3 {
    @is_open = false
    Board.withhold(@job, now, :no_match)
    return :withheld
  }

  if @held_count == 0 { @first.copy_from(output) } else { @second.copy_from(output) }
  @held_count += 1
  :run_again
}

// Counts a run that was stopped before it finished. After two of those, no pair is left to match.
pub fn Ballot.abstain(edit self, now: Ticks) -> Verdict {
  require @is_open
  claim Board.publish never called, result != :published
  claim (result == :withheld) == (old @runs == 2 or old @held_count < old @runs)
  claim Board.withhold.calls.size == if result == :withheld { 1 } else { 0 }
  claim @is_open == (result == :run_again), @job == old @job, @runs == old @runs + 1
  claim every job: Job {
    endings(job) == if job == @job and not @is_open { 1 } else { 0 }
  }

  claim every bytes: [u8] { @holds(bytes) == (old self).holds(bytes) }

  @runs += 1
  if @runs == 3 or @runs - @held_count == 2 {
    @is_open = false
    Board.withhold(@job, now, :no_match)
    return :withheld
  }

  :run_again
}

// Gives up on a job whose deadline has come.
pub fn Ballot.expire(edit self, now: Ticks) {
  require @is_open
  claim Board.publish never called, Board.withhold.calls.size == 1
  claim not @is_open, @job == old @job
  claim every job: Job {
    endings(job) == if job == @job { 1 } else { 0 }
  }

  @is_open = false
  Board.withhold(@job, now, :late)
}

pub spec fn Ballot.output_size(self) -> Int { @first.size }

// How many times the board has been told that this job was published or withheld.
pub spec fn endings(job: Job) -> Int {
  Board.publish(job).calls.size + Board.withhold(job).calls.size
}

// Whether a run of the current job has finished with exactly these bytes.
pub spec fn Ballot.holds(self, bytes: [u8]) -> Bool {
  @held_count >= 1 and bytes == @first or @held_count >= 2 and bytes == @second
}
