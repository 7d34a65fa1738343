// The harms say what must never happen to a student or to the school. They're worded without
// src/rules.stet, so that a mistake which the rules share with the code still has to get past them.
// They're in standing_harms, refund_harms, aid_harms and trial_harms. This file has their own words
// for the kinds of day, which mustn't call the rules or the code, however alike they look.
part of tuition

spec fn is_in_leave(enrollment: Enrollment, day: Int) -> Bool {
  any leave in enrollment.leaves { leave.run().first <= day <= leave.run().last }
}

// The school is open, as the day is in no break at all.
spec fn is_open(enrollment: Enrollment, day: Int) -> Bool {
  every rest in enrollment.breaks { not rest.run().first <= day <= rest.run().last }
}

// The school is open for a course on the day, or the course has no open day to meet on instead.
spec fn is_meeting_day(enrollment: Enrollment, day: Int) -> Bool {
  any course in enrollment.courses {
    run = course.dates.run()
    run.first <= day <= run.last
      and (is_open(enrollment, day)
        or every other in run.first..=run.last { not is_open(enrollment, other) })
  }
}

proof fn leave_follows_the_rules(enrollment: Enrollment) {
  claim every day: Int {
    is_in_leave(enrollment, day) == rules.is_in_leave(enrollment, day)
  }
}

proof fn meeting_days_follow_the_rules(enrollment: Enrollment) {
  require every course in enrollment.courses { rules.has_course_day(enrollment, course) }
  claim every day: Day {
    rules.is_meeting_day(enrollment, day) == is_meeting_day(enrollment, day)
  }

  breaks = enrollment.breaks.map(span => span.run())
  prove every day: Int { is_open(enrollment, day) == not spans.covers(breaks, day) }

  // A course that's all in breaks is in just one, and that has to be short.
  prove every course in enrollment.courses, day: Day {
    run = course.dates.run()
    if run.has(day) and spans.covers_all(breaks, run.first, run.last) {
      not rules.is_in_long_break(enrollment, day)
    }
  } by {
    spans.long_run_takes_in(breaks, enrollment.long_break_days, course.dates.run(), day)
  }
}
