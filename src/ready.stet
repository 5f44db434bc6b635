// The tasks that have a job waiting, as one bit for each rank.

must only panic explicitly

pub type ReadySet { words: List<u64> }

// Makes an empty set, for ranks below `count`.
pub fn ReadySet.new(count: Size) -> ReadySet {
  claim result.capacity() >= count, every rank: Size { not result.has(rank) }

  ReadySet { words: List.filled(count.ceil_div(64), u64(0)) }
}

pub fn ReadySet.capacity(self) -> Int { 64 * @words.size }

pub fn ReadySet.add(edit self, rank: Size) {
  require rank < @capacity()
  claim every other: Size { @has(other) == (other == rank or (old self).has(other)) }

  @words[rank / 64] |= u64(1) << (rank % 64)
}

pub fn ReadySet.remove(edit self, rank: Size) {
  require rank < @capacity()
  claim every other: Size { @has(other) == (other != rank and (old self).has(other)) }

  @words[rank / 64] &= ~(u64(1) << (rank % 64))
}

// Returns the lowest rank, which is the most urgent.
pub fn ReadySet.first(self) -> Size? {
  claim if result is some(first) { @has(first) }
  claim every rank: Size {
    if @has(rank) { result is some(first) and first <= rank }
  }

  for at, word in @words {
    if word != 0 { return 64 * at + word.trailing_zeros() }
  }

  none
}

pub spec fn ReadySet.has(self, rank: Int) -> Bool {
  0 <= rank < 64 * @words.size and has_bit(@words[rank / 64], rank % 64)
}
