fn usage_of(added: [(Time, Time, u32, u32)]) -> Usage {
  var usage = Usage()
  for (start, end, processors, memory) in added {
    usage.add(Use { period: Period { start, end }, resources: Resources { processors, memory } })
  }

  usage
}

const limit = Resources { processors: 4, memory: 100 }

test "an idle machine has a gap at once" {
  expect Usage().first_gap(limit, 10, 0) == 0
  expect Usage().first_gap(limit, 10, 7) == 7
}

test "a gap is found only if it's long enough" {
  usage = usage_of([(0, 10, 5, 0), (20, 30, 5, 0)])
  expect usage.first_gap(limit, 10, 0) == 10
  expect usage.first_gap(limit, 11, 0) == 30
  expect usage.first_gap(limit, 10, 11) == 30
}

test "uses that overlap add up, in processors and in memory" {
  expect usage_of([(0, 20, 2, 0), (5, 10, 2, 0)]).first_gap(limit, 8, 0) == 0
  expect usage_of([(0, 20, 2, 0), (5, 10, 3, 0)]).first_gap(limit, 8, 0) == 10
  expect usage_of([(5, 10, 0, 50), (0, 20, 0, 51)]).first_gap(limit, 8, 0) == 10
}
