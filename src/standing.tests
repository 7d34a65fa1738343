import ./samples { course, date, departure, span, two_modules }
import ./spans { Span }

fn day(month_and_day: Str) -> Day { date(month_and_day).day_number() }

fn Enrollment.awaits(self, student: Departure) -> Text {
  (next, _) = next_module(self, student, @meetings()) else return "nothing"
  next.name
}

fn confirmed_as_of(as_of: Str, notices: [Str] = []) -> Departure {
  departure(as_of, "09-20", notices, confirmed: [("Biology", "09-25")])
}

test "the effective date is the later of the first notice and the last attendance" {
  expect effective_day(two_modules(), departure("12-01", "09-10")) == day("09-10")
  expect effective_day(two_modules(), departure("12-01", "09-10", ["09-20", "09-15"]))
    == day("09-15")
  expect effective_day(two_modules(), departure("12-01", "09-10", ["09-20", "09-05"]))
    == day("09-10")
  expect effective_day(two_modules(), departure("12-01", notices: ["08-20"])) == day("08-20")
}

test "a notice is dated back to the end of the first leave that the student didn't return from" {
  leaves = [span("11-10", "11-15"), span("09-16", "09-20"), span("09-11", "09-15")]
  enrollment = Enrollment { ..two_modules(), leaves }
  expect effective_day(enrollment, departure("12-01", "09-10", ["09-18"])) == day("09-18")
  expect effective_day(enrollment, departure("12-01", "09-10", ["11-20"])) == day("09-20")
  expect effective_day(enrollment, departure("12-01", "09-19", ["09-25"])) == day("09-20")
  expect effective_day(enrollment, departure("12-01", "09-20", ["09-25"])) == day("09-25")
  expect effective_day(enrollment, departure("12-01", "09-20", ["11-20"])) == day("11-15")
  expect effective_day(enrollment, departure("12-01", "09-10")) == day("09-10")
}

test "only attending the last class day finishes the term" {
  meetings = Enrollment { ..two_modules(), breaks: [span("11-26", "11-30")] }.meetings()
  expect has_finished(departure("12-01", "11-25"), meetings)
  expect not has_finished(departure("12-01", "11-24", ["12-01"]), meetings)
  expect not has_finished(departure("12-01", notices: ["12-01"]), meetings)
}

test "a module has to be confirmed, and still ahead" {
  expect two_modules().awaits(confirmed_as_of("10-05")) == "Biology"
  expect two_modules().awaits(departure("10-05", "09-20")) == "nothing"
  expect two_modules().awaits(departure("11-01", "11-01", confirmed: [("Biology", "09-25")]))
    == "nothing"
}

test "the gap runs from the end of the module that was left, and includes its last day" {
  student = confirmed_as_of("10-05")
  expect Enrollment { ..two_modules(), allowed_gap_days: 32 }.awaits(student) == "Biology"
  expect Enrollment { ..two_modules(), allowed_gap_days: 31 }.awaits(student) == "nothing"
}

test "it runs from the day that the student stopped only if they had begun no course" {
  enrollment = Enrollment {
    ..two_modules(),
    breaks: [span("09-01", "09-03")],
    allowed_gap_days: 31,
  }

  confirmed = [("Biology", "10-20")]
  begun =
    each(departure("10-20", "10-15", [], confirmed), departure("10-20", none, ["10-15"], confirmed))
  expect enrollment.awaits(begun) == "nothing"

  not_begun = departure("10-20", "09-02", confirmed: confirmed)
  expect Enrollment { ..enrollment, allowed_gap_days: 60 }.awaits(not_begun) == "Biology"
  expect Enrollment { ..enrollment, allowed_gap_days: 59 }.awaits(not_begun) == "nothing"
}

test "a confirmation lapses once the module's first counted day is missed" {
  expect two_modules().awaits(confirmed_as_of("11-01")) == "Biology"
  expect two_modules().awaits(confirmed_as_of("11-02")) == "nothing"

  late_start = Enrollment { ..two_modules(), breaks: [span("10-30", "11-03")] }
  expect late_start.awaits(confirmed_as_of("11-04")) == "Biology"
  expect late_start.awaits(confirmed_as_of("11-05")) == "nothing"
}

test "a module is begun on its first day of class, even if the student is on leave then" {
  enrollment = Enrollment {
    ..two_modules(),
    breaks: [span("11-01", "11-02")],
    leaves: [span("11-03", "11-10")],
  }

  confirmed = [("Biology", "11-05")]
  expect enrollment.awaits(departure("11-05", "11-02", confirmed: confirmed)) == "Biology"
  expect enrollment.awaits(departure("11-05", none, ["11-02"], confirmed)) == "Biology"
  expect enrollment.awaits(departure("11-05", "11-03", confirmed: confirmed)) == "nothing"
  expect enrollment.awaits(departure("11-05", none, ["11-03"], confirmed)) == "nothing"
}

test "only a notice from a later day takes back a confirmation" {
  expect two_modules().awaits(confirmed_as_of("10-05", [each("09-24", "09-25")])) == "Biology"
  expect two_modules().awaits(confirmed_as_of("10-05", ["09-24", "09-26"])) == "nothing"
}

test "a student who misses one confirmed module is awaited at the next" {
  var enrollment = two_modules()
  enrollment.courses.push(course("Chemistry", "10-10", "10-20"))
  both = [("Biology", "09-25"), ("Chemistry", "09-25")]
  expect enrollment.awaits(departure("10-10", "09-20", confirmed: both)) == "Chemistry"
  expect enrollment.awaits(departure("10-11", "09-20", confirmed: both)) == "Biology"
}

test "a leave lasts until the next counted day, unless the student returns or gives notice" {
  enrollment = Enrollment { ..two_modules(), leaves: [span("09-21", "09-30")] }
  meetings = enrollment.meetings()
  expect due_from_leave(enrollment, departure(each("09-20", "09-21", "11-01"), "09-18"), meetings)
    == day("11-01")

  not_on_leave = each(
    departure("11-02", "09-18"),
    departure("11-01", "11-01"),
    departure("09-25", "09-18", ["09-24"]),
  )
  expect due_from_leave(enrollment, not_on_leave, meetings) is none
}

test "a leave that outlasts the term ends on its own last day" {
  enrollment = Enrollment { ..two_modules(), leaves: [span("09-21", "12-10")] }
  meetings = enrollment.meetings()
  expect due_from_leave(enrollment, departure("12-10", "09-18"), meetings) == day("12-10")
  expect due_from_leave(enrollment, departure("12-11", "09-18"), meetings) is none
}

fn due_with(leaves: List<Span>, student: Departure) -> Day? {
  enrollment = Enrollment { ..two_modules(), leaves }
  due_from_leave(enrollment, student, enrollment.meetings())
}

test "the days missed before a leave add up across the leaves before it" {
  student = departure("09-02", "09-01")
  expect due_with([span("09-13", "09-15"), span("09-05", "09-09")], student) == day("09-16")
  expect due_with([span("09-14", "09-15"), span("09-05", "09-09")], student) == day("09-10")
}

test "the days between modules aren't missed" {
  expect due_with([span("11-04", "11-10")], departure("10-01", "09-27")) == day("11-11")
  expect due_with([span("11-05", "11-10")], departure("10-01", "09-27")) is none
}

test "a leave has to begin by the last class, but leaves that touch are one" {
  student = departure("11-29", "11-28")
  expect due_with([span("11-30", "12-05")], student) == day("12-05")
  expect due_with([span("12-01", "12-05")], student) is none
  expect due_with([span("12-06", "12-20"), span("11-30", "12-05")], student) == day("12-20")
  expect due_with([span("12-07", "12-20"), span("11-30", "12-05")], student) == day("12-05")
}
