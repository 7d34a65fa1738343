fn runs_of(pairs: [(Day, Day)]) -> List<Run> { pairs.map(((first, last)) => Run { first, last }) }

test "runs that overlap, nest or touch are joined, in any order" {
  expect merge(runs_of([(8, 9), (1, 4), (2, 3), (5, 6), (9, 12)])) == runs_of([(1, 6), (8, 12)])
  expect merge([]).is_empty()
}

test "a run is long from exactly the given length" {
  expect long_runs(runs_of([(1, 4), (11, 15)]), 5) == runs_of([(11, 15)])
}

test "short runs that touch make a long one, but a repeated one doesn't" {
  expect long_runs(runs_of([(4, 5), (1, 3)]), 5) == runs_of([(1, 5)])
  expect long_runs(runs_of([(1, 3), (1, 3)]), 5).is_empty()
}
