// Takes each job of one critical task through its runs.
import ./ballot { Ballot, Verdict, endings }
import ../board { Board, Job }
import ./faults { Damage }
import ./schedule { Load }
import ./task { CriticalTask }
import ./time { Span, Ticks }

pub type Critical {
  pub readonly task: CriticalTask,
  pub readonly ballot: Ballot,
  // The job's saved input. Only a release writes it.
  pub readonly input: List<u8>,
  // What the run that's under way will hand to the ballot.
  output: List<u8>,
  // How long one run of this job takes if nothing stops it.
  run_time: Span = 1,
  // How long the run that's under way has had.
  used: Ticks = 0,
  is_hung: Bool = false,
  pub readonly hits: ProofOnly<Hits> = proof_only(Hits {}),
}
  claim @input.size == @task.input_size and @output.size == @task.output_size
  claim @ballot.output_size() == @task.output_size
  claim 0 <= @hits.on_run <= @hits.on_job

  // Jobs are released a period apart, from the task's offset.
  claim @ballot.job.number >= 0
  claim if @ballot.job.number == 0 {
    not @ballot.is_open
  } else {
    @task.timing.releases(@ballot.job.number, @ballot.job.released)
  }

  claim every method {
    identical(@task, old @task) and @ballot.job.task == old @ballot.job.task
  }

  // The board hears of each job once, as it ends, and a job that has ended stays that way.
  claim every method {
    every job: Job {
      Int(@has_ended(job)) == Int((old self).has_ended(job)) + endings(job)
    }
  }

  // The job's saved input decides how long its runs take.
  claim if @ballot.is_open { @run_time == @task.ticks_for(@input) and @ticks_left() > 0 }

  // A run that no fault has hit is a fresh one, whatever became of the runs before it.
  claim if @ballot.is_open and @hits.on_run == 0 {
    @output == @task.right_output(@input) and not @is_hung
  }

  // No run of a job that's over its cost has a vote, so it's withheld after two.
  claim if @ballot.is_open and @is_over_cost() { @ballot.held_count == 0 and @ballot.runs <= 1 }

  // Until a run that was hit has ended, the ballot has only the right output, from a first run.
  claim if @ballot.is_open and not @is_over_cost() and @hits.on_job == @hits.on_run {
    @ballot.held_count == @ballot.runs <= 1
      and if @ballot.runs == 1 { @ballot.holds(@task.right_output(@input)) }
  }

  // After just one fault, a third run has the right output to agree with.
  claim if @ballot.is_open and @hits.on_job <= 1 and @ballot.runs == 2 {
    @ballot.holds(@task.right_output(@input))
  }

  // The time that the schedule sets aside for a job covers the run that's under way.
  claim if @ballot.is_open { @ticks_owed() >= @ticks_left() }

// How many faults have hit the current job, and how many of them hit the run that's under way.
pub spec data Hits { on_job: Int = 0, on_run: Int = 0 }

pub fn Critical.new(position: Size, take task: CriticalTask) -> Critical {
  ballot = Ballot.new(position, task.output_size)
  input = List.filled(task.input_size, u8(0))
  output = List.filled(task.output_size, u8(0))
  Critical { task, ballot, input, output }
}

// Saves the next job's input, and sets up its first run.
pub fn Critical.release(edit self, now: Ticks) {
  proved require not @ballot.is_open, now == @next_release()
  claim @ballot.is_open,
    @ballot.job.released == now,
    @ballot.job.number == old @ballot.job.number + 1
  claim Board.read_input.calls.size == 1
  claim before Board.read_input(_, input) {
    every byte in input { byte == 0 }
  }

  claim every Board.read_input(job, input) returned _ { job == @ballot.job and input == @input }
  claim @hits.on_job == 0, @ticks_owed() == 2 * @task.timing.cost

  @ballot.open(now)
  @hits = proof_only(Hits {})
  @input.fill(0)
  Board.read_input(@ballot.job, edit @input)
  @run_time = if @task.run_time is some(measure) { measure(@input) } else { @task.timing.cost }
  compute_afresh(@task, @input, edit @output)
  @used = 0
  @is_hung = false
}

// Whether this job needs longer than its task declared.
pub fn Critical.is_over_cost(self) -> Bool { @run_time > @task.timing.cost }

// How long this job would hold the processor if no fault hit it.
pub fn Critical.fault_free_ticks(self) -> Int { 2 * min(@run_time, @task.timing.cost) }

// Returns how long the run has until it finishes, or until it's stopped at its declared cost.
pub fn Critical.ticks_left(self) -> Int {
  (if @will_finish() { @run_time } else { @task.timing.cost }) - @used
}

pub fn Critical.is_in_third_run(self) -> Bool { @ballot.runs == 2 }

// Spoils the run that's under way. The kernel only finds out as it would on real hardware, when the
// outputs differ or the run's time is up.
pub fn Critical.suffer(edit self, damage: Damage) {
  claim @input == old @input, @hits.on_job == old @hits.on_job + 1
  claim if @ballot.is_open and old @hits.on_job == 0 {
    @ticks_owed() == (old self).ticks_owed() + @task.timing.cost
  }

  @hits = proof_only(Hits { on_job: @hits.on_job + 1, on_run: @hits.on_run + 1 })
  match damage {
    :flip(bit) => if @output.size > 0 { @output[bit / 8 % @output.size] ^= u8(1) << (bit % 8) }
    :hang => @is_hung = true
  }
}

// Gives the run some time. If that ends it, this returns what became of the job.
pub fn Critical.advance(edit self, ticks: Ticks, until: Ticks) -> Verdict? {
  require @ballot.is_open, ticks <= @ticks_left()
  claim @input == old @input, @hits.on_job == old @hits.on_job
  claim @ballot.job == old @ballot.job, @ballot.is_open == (result is none or result == :run_again)
  claim Board.publish.calls.size == Int(result == :published)
  claim Board.withhold.calls.size == Int(result == :withheld)
  claim @ticks_owed() <= (old self).ticks_owed() - ticks

  // Unless a fault hit this very run, the ballot is handed what the saved input gives.
  claim before Ballot.cast(_, _, output) {
    if old @hits.on_run == 0 { output == (old self).right_output() }
  }

  // One fault can't make the job publish a wrong output, or keep it from publishing.
  claim before Board.publish(job, at, output) {
    job == old @ballot.job
      and at == until
      and if old @hits.on_job <= 1 { output == (old self).right_output() }
  }

  claim before Board.withhold(job, at, reason) {
    job == old @ballot.job
      and at == until
      and reason == :no_match
      and (old @hits.on_job > 1 or (old self).is_over_cost())
  }

  if ticks < @ticks_left() {
    @used += ticks
    return none
  }

  verdict = if @will_finish() { @ballot.cast(until, @output) } else { @ballot.abstain(until) }
  if verdict == :run_again {
    compute_afresh(@task, @input, edit @output)
    @used = 0
    @is_hung = false
    @hits = proof_only(Hits { on_job: @hits.on_job })
  }

  verdict
}

pub fn Critical.expire(edit self, now: Ticks) {
  proved require @ballot.is_open
  claim not @ballot.is_open, @ballot.job == old @ballot.job, @input == old @input
  claim Board.withhold.calls.size == 1

  @ballot.expire(now)
}

fn Critical.will_finish(self) -> Bool { not @is_hung and not @is_over_cost() }

// The whole calculation is done here, and the simulated time that it takes passes afterward.
fn compute_afresh(task: CriticalTask, input: [u8], edit output: List<u8>) {
  proved require output.size == task.output_size
  claim output == task.right_output(input), output.size == task.output_size

  output.fill(0)
  task.compute(input, edit output)
}

pub spec fn Critical.next_release(self) -> Int {
  if @ballot.job.number == 0 {
    @task.timing.offset
  } else {
    @ballot.job.released + @task.timing.period
  }
}

pub spec fn Critical.has_ended(self, job: Job) -> Bool {
  job.task == @ballot.job.task
    and @task.timing.releases(job.number, job.released)
    and (job.number < @ballot.job.number
      or job.number == @ballot.job.number and not @ballot.is_open)
}

// The most time that the job needs, if it's hit by at most one fault and that has come already.
pub spec fn Critical.ticks_owed(self) -> Int {
  runs = if @hits.on_job == 0 { 2 } else { 3 }
  if @ballot.is_open { (runs - @ballot.runs) * @task.timing.cost - @used } else { 0 }
}

pub spec fn Critical.load(self) -> Load {
  Load { timing: @task.timing, next_release: @next_release(), left: @ticks_owed() }
}

pub spec fn Critical.right_output(self) -> [u8] { @task.right_output(@input) }

// A job that was due to be released before the next one has ended, unless it's the one that's open.
pub proof fn earlier_jobs_have_ended(critical: Critical, job: Job) {
  require job.task == critical.ballot.job.task,
    critical.task.timing.releases(job.number, job.released)
  claim job.released >= critical.next_release()
    or critical.has_ended(job)
    or critical.ballot.is_open and job == critical.ballot.job
}
