import ./samples { date }
import ./tuition { Leave, NextModule, Standing }

fn text_of(standing: Standing) -> Text {
  text(Assessment { standing, days_completed: 30, days_scheduled: 60 })
}

test "each reason for not having withdrawn is given" {
  days = "Days completed: 30 of 60 scheduled\n"
  expect text_of(:finished) == "Not withdrawn: finished the term\n{days}"
  expect text_of(:on_leave(Leave { return_by: date("11-01") }))
    == "Not withdrawn: on leave, and due back by 2026-11-01\n{days}"
  expect text_of(:between_modules(NextModule { course: "Art", return_by: date("11-01") }))
    == "Not withdrawn: between modules, and due back for Art by 2026-11-01\n{days}"
}

test "a course's name can't add a line to the report" {
  forged = "Art\nRefund due: 9000.00"
  expect text_of(:between_modules(NextModule { course: forged, return_by: date("11-01") }))
      .lines().size
    == 2

  free = CourseRefund {
    course: forged,
    days_completed: 30,
    days_scheduled: 60,
    refund: 0,
    earned: 0,
    drops: [],
  }

  lines = text_of(:withdrew(Withdrawal {
    effective_date: date("09-30"),
    total_refund: 0,
    courses: [free],
  }))
    .lines()
    .map(line => Text(line))
  expect lines.size == 6 and lines[5].ends_with("(never drops)")
}
