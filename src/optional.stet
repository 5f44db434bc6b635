// Gives each job of one optional task its single, unchecked run.
import ../board { Board, Job }
import ./time { Span, Ticks }

pub type Optional { cost: Span, job: Job, pub readonly ticks_left: Ticks = 0 }

pub fn Optional.new(position: Size, cost: Span) -> Optional {
  Optional { cost, job: Job { task: position, number: 0, released: 0 } }
}

pub fn Optional.is_open(self) -> Bool { @ticks_left > 0 }

pub fn Optional.release(edit self, now: Ticks) {
  require not @is_open()

  @job.number += 1
  @job.released = now
  @ticks_left = @cost
}

pub fn Optional.advance(edit self, ticks: Span, until: Ticks) {
  require ticks <= @ticks_left

  @ticks_left -= ticks
  if not @is_open() { Board.end_optional(@job, until, :finished) }
}

pub fn Optional.expire(edit self, now: Ticks) {
  require @is_open()
  claim not @is_open()

  @ticks_left = 0
  Board.end_optional(@job, now, :dropped)
}
