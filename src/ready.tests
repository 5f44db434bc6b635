test "the first rank is the lowest of those in the set" (steps: List<(u8, Bool)>) {
  var ready = ReadySet.new(256), model = Set<Int>()
  for (rank, is_added) in steps {
    if is_added {
      ready.add(rank)
      model.add(rank)
    } else {
      ready.remove(rank)
      _ = model.swap_remove(rank)
    }

    expect ready.first() == model.keys().min()
  }
}

test "ranks come out in order across words" {
  var ready = ReadySet.new(129)
  for rank in 0..129 { ready.add(rank) }
  for rank in 0..129 {
    expect ready.first() == rank
    ready.remove(rank)
  }

  expect ready.first() is none
}
