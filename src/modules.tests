import ./samples { course, departure, span, two_modules }

fn Enrollment.awaits(self, student: Departure) -> Text {
  (next, _) = next_module(self, student, @meetings()) else return "nothing"
  next.name
}

fn confirmed_as_of(as_of: Str, notices: [Str] = []) -> Departure {
  departure(as_of, "09-20", notices, confirmed: [("Biology", "09-25")])
}

test "a module has to be confirmed, and still ahead" {
  expect two_modules().awaits(confirmed_as_of("10-05")) == "Biology"
  expect two_modules().awaits(departure("10-05", "09-20")) == "nothing"
  expect two_modules().awaits(departure("11-01", "11-01", confirmed: [("Biology", "09-25")]))
    == "nothing"
}

test "the gap runs from the end of the module that was left, and includes its last day" {
  student = confirmed_as_of("10-05")
  expect Enrollment { ..two_modules(), allowed_gap_days: 32 }.awaits(student) == "Biology"
  expect Enrollment { ..two_modules(), allowed_gap_days: 31 }.awaits(student) == "nothing"
}

test "the gap runs from the day that the student stopped only if they had begun no course" {
  enrollment = Enrollment {
    ..two_modules(),
    breaks: [span("09-01", "09-03")],
    allowed_gap_days: 31,
  }

  confirmed = [("Biology", "10-20")]
  begun =
    each(departure("10-20", "10-15", [], confirmed), departure("10-20", none, ["10-15"], confirmed))
  expect enrollment.awaits(begun) == "nothing"

  not_begun = departure("10-20", "09-02", confirmed: confirmed)
  expect Enrollment { ..enrollment, allowed_gap_days: 60 }.awaits(not_begun) == "Biology"
  expect Enrollment { ..enrollment, allowed_gap_days: 59 }.awaits(not_begun) == "nothing"
}

test "a confirmation lapses once the module's first meeting day is missed" {
  expect two_modules().awaits(confirmed_as_of("11-01")) == "Biology"
  expect two_modules().awaits(confirmed_as_of("11-02")) == "nothing"

  late_start = Enrollment { ..two_modules(), breaks: [span("10-30", "11-03")] }
  expect late_start.awaits(confirmed_as_of("11-04")) == "Biology"
  expect late_start.awaits(confirmed_as_of("11-05")) == "nothing"
}

test "a module is begun on its first meeting day, even if the student is on leave then" {
  enrollment = Enrollment {
    ..two_modules(),
    breaks: [span("11-01", "11-02")],
    leaves: [span("11-03", "11-10")],
  }

  confirmed = [("Biology", "11-05")]
  expect enrollment.awaits(departure("11-05", "11-02", confirmed: confirmed)) == "Biology"
  expect enrollment.awaits(departure("11-05", none, ["11-02"], confirmed)) == "Biology"
  expect enrollment.awaits(departure("11-05", "11-03", confirmed: confirmed)) == "nothing"
  expect enrollment.awaits(departure("11-05", none, ["11-03"], confirmed)) == "nothing"
}

test "only a notice from a later day takes back a confirmation" {
  expect two_modules().awaits(confirmed_as_of("10-05", [each("09-24", "09-25")])) == "Biology"
  expect two_modules().awaits(confirmed_as_of("10-05", ["09-24", "09-26"])) == "nothing"
}

test "a student who misses one confirmed module is awaited at the next" {
  var enrollment = two_modules()
  enrollment.courses.push(course("Chemistry", "10-10", "10-20"))
  both = [("Biology", "09-25"), ("Chemistry", "09-25")]
  expect enrollment.awaits(departure("10-10", "09-20", confirmed: both)) == "Chemistry"
  expect enrollment.awaits(departure("10-11", "09-20", confirmed: both)) == "Biology"
}
