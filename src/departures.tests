import ./samples { day, departure, span, two_modules }

test "the effective date is the later of the first notice and the last attendance" {
  expect effective_day(two_modules(), departure("12-01", "09-10")) == day("09-10")
  expect effective_day(two_modules(), departure("12-01", "09-10", ["09-20", "09-15"]))
    == day("09-15")
  expect effective_day(two_modules(), departure("12-01", "09-10", ["09-20", "09-05"]))
    == day("09-10")
  expect effective_day(two_modules(), departure("12-01", notices: ["08-20"])) == day("08-20")
}

test "a notice is dated back to the end of the first leave that the student didn't return from" {
  leaves = [span("11-10", "11-15"), span("09-16", "09-20"), span("09-11", "09-15")]
  enrollment = Enrollment { ..two_modules(), leaves }
  expect effective_day(enrollment, departure("12-01", "09-10", ["09-18"])) == day("09-18")
  expect effective_day(enrollment, departure("12-01", "09-10", ["11-20"])) == day("09-20")
  expect effective_day(enrollment, departure("12-01", "09-19", ["09-25"])) == day("09-20")
  expect effective_day(enrollment, departure("12-01", "09-20", ["09-25"])) == day("09-25")
  expect effective_day(enrollment, departure("12-01", "09-20", ["11-20"])) == day("11-15")
  expect effective_day(enrollment, departure("12-01", "09-10")) == day("09-10")
}

test "only attending the last meeting day finishes the term" {
  meetings = Enrollment { ..two_modules(), breaks: [span("11-26", "11-30")] }.meetings()
  expect has_finished(departure("12-01", "11-25"), meetings)
  expect not has_finished(departure("12-01", "11-24", ["12-01"]), meetings)
  expect not has_finished(departure("12-01", notices: ["12-01"]), meetings)
}
