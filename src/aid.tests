import ./samples { grant, loan }
import ./spans { Run }

fn share_of(completed: Size, scheduled: Size) -> Share {
  share_earned(Progress { completed, remaining: scheduled - completed })
}

test "the share earned is rounded half up to a tenth of a percent" {
  expect share_of(0, 94) == 0 and share_of(3, 94) == 3.2 and share_of(19, 87) == 21.8
  expect share_of(1, 16) == 6.3 and share_of(1, 2000) == 0.1 and share_of(1, 2001) == 0
}

test "a share that rounds to over 60 percent earns everything" {
  expect share_of(54, 90) == 60 and share_of(6004, 10_000) == 60
  expect share_of(55, 90) == 100 and share_of(6005, 10_000) == 100 and share_of(1, 1) == 100
}

// Day 0 is 1970-01-01, and the term has 20 days.
fn date_with(long_breaks: [Run] = [], leaves: [Run] = []) -> Text {
  date = all_earned_on(Calendar.new([Run { first: 0, last: 19 }], long_breaks, leaves))
  date.map(found => "{found}") else "never"
}

test "all aid is earned on the first day that's past 60 percent" {
  expect date_with() == "1970-01-13"
  expect date_with(long_breaks: [Run { first: 9, last: 13 }]) == "1970-01-15"
}

test "a leave puts that off until the student is back, if they can be" {
  expect date_with(leaves: [Run { first: 12, last: 18 }]) == "1970-01-20"
  expect date_with(leaves: [Run { first: 12, last: 19 }]) == "never"
  expect date_with(leaves: [Run { first: 0, last: 19 }]) == "never"
}

fn returns_of(awards: [Award], earned: Amount, school_limit: Amount) -> Text {
  settle_awards(awards, earned, school_limit).map(award => "{award.school_returns}").join(" ")
}

fn repayments_of(awards: [Award], earned: Amount, school_limit: Amount) -> Text {
  settle_awards(awards, earned, school_limit).map(award => "{award.student_repays}").join(" ")
}

fn late_of(awards: [Award], earned: Amount) -> Text {
  settle_awards(awards, earned, 9000).map(award => "{award.late}").join(" ")
}

fn mixed() -> List<Award> {
  [grant("A", 400, 10), loan("B", 200, 20), grant("C", 600, 30), loan("D", 100, 40)]
}

test "the school returns what's unearned to loans and then grants, in listed order" {
  expect returns_of(mixed(), 1300, 9000) == "0.00 0.00 0.00 0.00"
  expect returns_of(mixed(), 1050, 9000) == "0.00 200.00 0.00 50.00"
  expect returns_of(mixed(), 500, 9000) == "400.00 200.00 100.00 100.00"
  expect returns_of(mixed(), 500, 350) == "50.00 200.00 0.00 100.00"
}

test "the student repays the rest, less half of all grants" {
  expect repayments_of(mixed(), 500, 9000) == "0.00 0.00 0.00 0.00"
  expect repayments_of(mixed(), 500, 190) == "0.00 10.00 0.00 100.00"
  expect repayments_of(mixed(), 0, 0) == "400.00 200.00 80.00 100.00"
  expect repayments_of(mixed(), 0, 310) == "390.00 0.00 80.00 0.00"
}

test "half a cent of the grants' half goes to the student" {
  expect repayments_of([grant("A", 200.01)], 0, 0) == "100.00"
}

test "a grant's repayment of 50.00 or less is forgiven, and falls on no other" {
  expect repayments_of([grant("A", 100)], 0, 0) == "0.00"
  expect repayments_of([grant("A", 100.02)], 0, 0) == "50.01"
  expect repayments_of([grant("A", 50), grant("B", 950)], 0, 0) == "0.00 450.00"
  expect repayments_of([loan("A", 50)], 0, 0) == "50.00"
}

test "what's due late comes from grants and then loans, in listed order" {
  expect late_of(mixed(), 1300) == "0.00 0.00 0.00 0.00"
  expect late_of(mixed(), 1315) == "10.00 0.00 5.00 0.00"
  expect late_of(mixed(), 1365) == "10.00 20.00 30.00 5.00"
  expect late_of(mixed(), 1400) == "10.00 20.00 30.00 40.00"
}
