import ./spans { Run }

fn share_of(completed: Size, scheduled: Size) -> Share {
  share_earned(Progress { completed, remaining: scheduled - completed })
}

test "the share earned is rounded half up to a tenth of a percent" {
  expect share_of(0, 94) == 0 and share_of(3, 94) == 3.2 and share_of(19, 87) == 21.8
  expect share_of(1, 16) == 6.3 and share_of(1, 2000) == 0.1 and share_of(1, 2001) == 0
}

test "a share that rounds to over 60 percent earns everything" {
  expect share_of(54, 90) == 60 and share_of(6004, 10_000) == 60
  expect share_of(55, 90) == 100 and share_of(6005, 10_000) == 100 and share_of(1, 1) == 100
}

// Day 0 is 1970-01-01, and the term has 20 days.
fn date_with(long_breaks: [Run] = [], leaves: [Run] = []) -> Text {
  date = all_earned_on(Calendar.new([Run { first: 0, last: 19 }], long_breaks, leaves))
  date.map(found => "{found}") else "never"
}

test "all aid is earned on the first day that's past 60 percent" {
  expect date_with() == "1970-01-13"
  expect date_with(long_breaks: [Run { first: 9, last: 13 }]) == "1970-01-15"
}

test "a leave puts that off until the student is back, if they can be" {
  expect date_with(leaves: [Run { first: 12, last: 18 }]) == "1970-01-20"
  expect date_with(leaves: [Run { first: 12, last: 19 }]) == "never"
  expect date_with(leaves: [Run { first: 0, last: 19 }]) == "never"
}
