import ./samples { day, departure, span, two_modules }
import ./spans { Span }

test "a leave lasts until the next meeting day, unless the student returns or gives notice" {
  enrollment = Enrollment { ..two_modules(), leaves: [span("09-21", "09-30")] }
  meetings = enrollment.meetings()
  expect due_from_leave(enrollment, departure(each("09-20", "09-21", "11-01"), "09-18"), meetings)
    == day("11-01")

  not_on_leave = each(
    departure("11-02", "09-18"),
    departure("11-01", "11-01"),
    departure("09-25", "09-18", ["09-24"]),
  )
  expect due_from_leave(enrollment, not_on_leave, meetings) is none
}

test "a leave that outlasts the term ends on its own last day" {
  enrollment = Enrollment { ..two_modules(), leaves: [span("09-21", "12-10")] }
  meetings = enrollment.meetings()
  expect due_from_leave(enrollment, departure("12-10", "09-18"), meetings) == day("12-10")
  expect due_from_leave(enrollment, departure("12-11", "09-18"), meetings) is none
}

fn due_with(leaves: List<Span>, student: Departure) -> Day? {
  enrollment = Enrollment { ..two_modules(), leaves }
  due_from_leave(enrollment, student, enrollment.meetings())
}

test "the days missed before a leave add up across the leaves before it" {
  student = departure("09-02", "09-01")
  expect due_with([span("09-13", "09-15"), span("09-05", "09-09")], student) == day("09-16")
  expect due_with([span("09-14", "09-15"), span("09-05", "09-09")], student) == day("09-10")
}

test "the days between modules aren't missed" {
  expect due_with([span("11-04", "11-10")], departure("10-01", "09-27")) == day("11-11")
  expect due_with([span("11-05", "11-10")], departure("10-01", "09-27")) is none
}

test "a leave has to begin by the last meeting day, but leaves that touch are one" {
  student = departure("11-29", "11-28")
  expect due_with([span("11-30", "12-05")], student) == day("12-05")
  expect due_with([span("12-01", "12-05")], student) is none
  expect due_with([span("12-06", "12-20"), span("11-30", "12-05")], student) == day("12-20")
  expect due_with([span("12-07", "12-20"), span("11-30", "12-05")], student) == day("12-05")
}
