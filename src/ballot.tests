import ../board

type Wires {}

Wires is Board {
  fn read_input(self, _job: Job, edit _input: [u8]) {}
  fn publish(self, _job: Job, _now: Ticks, _output: [u8]) {}
  fn withhold(self, _job: Job, _now: Ticks, _reason: board.Withheld) {}
  fn end_optional(self, _job: Job, _now: Ticks, _end: board.OptionalEnd) {}
}

with Board = Wires {}

fn open_ballot(stage_count: Size = 1) -> Ballot {
  var ballot = Ballot.new(0, stage_count, 2)
  ballot.open(0)
  ballot.begin_stage()
  ballot
}

test "an output is held until a second run matches it" {
  var ballot = open_ballot()
  expect ballot.cast(1, [7, 8]) == :run_again
  expect Board.publish never called
  expect ballot.cast(2, [7, 8]) == :published
  expect Board.publish.calls.map(call => call.args.output) == [[7, 8]]
}

test "the third run decides for whichever run it matches" {
  winner: [u8; 2] = each([7, 8], [7, 9])
  var ballot = open_ballot()
  expect ballot.cast(1, [7, 8]) == :run_again
  expect ballot.cast(2, [7, 9]) == :run_again
  expect ballot.cast(3, winner) == :published
  expect Board.publish.calls[0].args.output == winner
}

test "three different outputs are withheld, even if each byte has a majority" {
  var ballot = open_ballot()
  _ = ballot.cast(1, [1, 0])
  _ = ballot.cast(2, [0, 1])
  expect ballot.cast(3, [0, 0]) == :withheld
  expect Board.publish never called and Board.withhold(reason: :no_match) called
}

test "a stopped run doesn't match an empty buffer, and the other two can still agree" {
  var ballot = open_ballot()
  expect ballot.abstain(1) == :run_again
  expect ballot.cast(2, [0, 0]) == :run_again
  expect ballot.cast(3, [0, 0]) == :published
}

test "a job is withheld as soon as two runs have been stopped" {
  var ballot = open_ballot()
  _ = ballot.abstain(1)
  expect ballot.abstain(2) == :withheld
}

test "an earlier job's output has no vote" {
  var ballot = open_ballot()
  _ = ballot.cast(1, [7, 8])
  ballot.expire(2)
  ballot.open(2)
  ballot.begin_stage()
  expect ballot.cast(3, [7, 8]) == :run_again
  expect Board.publish never called and Board.withhold(reason: :late) called
}

test "only the last stage's output is published, and an earlier stage's has no vote in it" {
  var ballot = open_ballot(stage_count: 2)
  _ = ballot.cast(1, [7, 8])
  expect ballot.cast(2, [7, 8]) == :agreed

  ballot.begin_stage()
  expect ballot.cast(3, [7, 8]) == :run_again
  expect Board.publish never called
  expect ballot.cast(4, [7, 8]) == :published
}
