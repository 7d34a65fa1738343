fn run(first: Day, last: Day) -> Run { Run { first, last } }

// Returns the days completed and the days scheduled.
fn Calendar.counts_on(self, day: Int) -> (Int, Int) {
  progress = @progress_on(day)
  (progress.completed, progress.scheduled())
}

test "a date counts once, however many courses cover it" {
  calendar = Calendar.new([run(6, 15), run(1, 10), run(1, 10)], [], [])
  expect calendar.counts_on(0) == (0, 15)
  expect calendar.counts_on(1) == (1, 15)
  expect calendar.counts_on(8) == (8, 15)
  expect calendar.counts_on(99) == (15, 15)
}

test "the days between modules don't count" {
  calendar = Calendar.new([run(1, 10), run(13, 22)], [], [])
  expect calendar.counts_on(each(10..=12)) == (10, 20)
  expect calendar.counts_on(13) == (11, 20)
}

test "a long break is in neither count, whether it's past or to come" {
  calendar = Calendar.new([run(1, 30)], [run(11, 15)], [])
  expect calendar.counts_on(5) == (5, 25)
  expect calendar.counts_on(each(10..=15)) == (10, 25)
  expect calendar.counts_on(16) == (11, 25)
}

test "a leave is in neither count once the student is back" {
  calendar = Calendar.new([run(1, 30)], [], [run(11, 13)])
  expect calendar.counts_on(each(10..=13)) == (10, 30)
  expect calendar.counts_on(14) == (11, 27)
}

test "a day in both a break and a leave is taken off once" {
  calendar = Calendar.new([run(1, 30)], [run(11, 15)], [run(14, 18)])
  expect calendar.counts_on(20) == (12, 22)
}

test "a leave that lasts to the end of term doesn't complete it" {
  expect Calendar.new([run(1, 30)], [], [run(6, 40)]).counts_on(99) == (5, 30)
}
