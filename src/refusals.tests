import ./records { Award }
import ./samples { course, date, departure, grant, loan, two_modules }
import ./scales { Money }

fn check_courses(courses: List<Course>) {
  check_names_and_total_tuition(
    Enrollment { ..two_modules(), courses },
    departure("10-01", "09-30"),
  )
}

test "everything may have happened on the day of the assessment" {
  student = departure("09-30", "09-30", ["09-30"], [("Biology", "09-30")])
  check_names_and_total_tuition(two_modules(), student)
  check_no_future_date(student)
}

test "nothing may have happened after the day of the assessment" {
  late = each(
    departure("09-30", "10-01"),
    departure("09-30", notices: ["09-01", "10-01"]),
    departure("09-30", "09-01", confirmed: [("Biology", "10-01")]),
  )
  expect check_no_future_date(late) fails :future_date(day) and day == date("10-01")
}

test "an attendance can't be before every course, but a notice can" {
  courses = two_modules().courses
  enrollment = Enrollment { ..two_modules(), courses: each(courses, courses.reversed()) }
  check_no_early_attendance(enrollment, departure("10-01", "09-01", ["01-20"]))
  check_no_early_attendance(enrollment, departure("10-01", notices: ["01-20"]))

  early = each("01-20", "08-31")
  student = departure("10-01", early, ["09-15"])
  expect check_no_early_attendance(enrollment, student) fails :early_attendance(day)
    and day == date(early)
}

test "a name has to mean exactly one thing" {
  art = course("Art", "09-01", "09-30")
  expect check_courses([art, art]) fails :repeated_course("Art")
  expect check_courses([Course { ..art, scale: "short" }]) fails :unknown_scale("short")
  expect check_names_and_total_tuition(
    two_modules(),
    departure("10-01", "09-30", confirmed: [("Art", "09-30")]),
  ) fails :unknown_course("Art")
}

test "tuition that can't be added up is refused" {
  largest = course("Art", "09-01", "09-30", Money.units(Int.max_value()))
  check_courses([largest])
  expect check_courses([largest, course("Law", "09-01", "09-30", 0.01)]) fails :tuition_too_large
}

test "two awards can't share a name, even if their kinds differ" {
  aid: List<Award> = [grant("Pell", 1), loan("Direct", 1), loan("Pell", 1)]
  check_award_names_and_amounts(two_modules(), Account { aid: aid[..2] })
  expect check_award_names_and_amounts(two_modules(), Account { aid }) fails :repeated_award("Pell")
}

test "an account is refused if its amounts can't be added to the tuition" {
  room = Money.units(Int.max_value()) - 1600
  full = Account { fees: 1, paid: 1, paid_out: 1, aid: [grant("Pell", room - 4, 1)] }
  check_award_names_and_amounts(two_modules(), full)

  over = each(
    Account { ..full, fees: 1.01 },
    Account { ..full, paid: 1.01 },
    Account { ..full, paid_out: 1.01 },
    Account { ..full, aid: full.aid + [loan("Direct", 0.01)] },
    Account { ..full, aid: full.aid + [loan("Direct", 0, 0.01)] },
  )
  expect check_award_names_and_amounts(two_modules(), over) fails :amounts_too_large
}
