import ./scales { Step }
import ./spans { Run }

// Day 0 is 1970-01-01, and the course has 20 days.
fn schedule_with(tuition: Amount, long_breaks: [Run] = [], leaves: [Run] = []) -> Schedule {
  Schedule {
    tuition,
    scale: Scale {
      steps: [
        Step { through_percent: 0, refund_percent: 100 },
        Step { through_percent: 1, refund_percent: 95 },
        Step { through_percent: 10, refund_percent: 90 },
        Step { through_percent: 25, refund_percent: 90 },
        Step { through_percent: 50, refund_percent: 40 },
      ],
    },
    calendar: Calendar.new([Run { first: 0, last: 19 }], long_breaks, leaves),
  }
}

fn Schedule.drop_list(self) -> Text { @drops().map(drop => "{drop.on} {drop.refund}").join(", ") }

test "a step that's level, or too short to hold a day, makes no drop" {
  expect schedule_with(200).drop_list() == "1970-01-01 180.00, 1970-01-06 80.00, 1970-01-11 0.00"
}

test "a drop waits for the first day after a long break" {
  expect schedule_with(200, long_breaks: [Run { first: 3, last: 7 }]).drop_list()
    == "1970-01-01 180.00, 1970-01-09 80.00, 1970-01-13 0.00"
}

test "a drop waits for the first day back from leave" {
  expect schedule_with(200, leaves: [Run { first: 5, last: 8 }]).drop_list()
    == "1970-01-01 180.00, 1970-01-10 80.00, 1970-01-13 0.00"
}

test "a step that doesn't change the amount makes no drop" {
  expect schedule_with(0).drops().is_empty()
  expect schedule_with(0.01).drop_list() == "1970-01-06 0.00"
}
