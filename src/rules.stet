// The rules, stated date by date on the bursar's own records, for `assess` to make its claims in.
//
// A slip in code that a rule called would be in the rule too. So these call only std, and
// `Span.run`, whose own claim says exactly what it returns.
import ./calendar { all_days }
import ./records { Course, Enrollment }
import ./scales { Scale }
import ./spans

pub spec fn is_in_long_break(enrollment: Enrollment, day: Int) -> Bool {
  spans.in_long_run(enrollment.breaks.map(span => span.run()), enrollment.long_break_days, day)
}

pub spec fn is_in_leave(enrollment: Enrollment, day: Int) -> Bool {
  spans.covers(enrollment.leaves.map(span => span.run()), day)
}

// One of the courses covers the day, and it isn't in a long break.
pub spec fn is_class_day(enrollment: Enrollment, courses: [Course], day: Int) -> Bool {
  spans.covers(courses.map(course => course.dates.run()), day)
    and not is_in_long_break(enrollment, day)
}

pub spec fn is_counted(enrollment: Enrollment, courses: [Course], day: Int) -> Bool {
  is_class_day(enrollment, courses, day) and not is_in_leave(enrollment, day)
}

pub spec fn is_completed(enrollment: Enrollment, courses: [Course], left: Int, day: Int) -> Bool {
  day <= left and is_counted(enrollment, courses, day)
}

// A class day that's after every completed day.
pub spec fn is_to_come(enrollment: Enrollment, courses: [Course], left: Int, day: Int) -> Bool {
  is_class_day(enrollment, courses, day)
    and every other in day..=left { not is_completed(enrollment, courses, left, other) }
}

// These two ask about each date once, so no date can count twice.
pub spec fn days_completed(enrollment: Enrollment, courses: [Course], left: Int) -> Int {
  all_days().count(day => is_completed(enrollment, courses, left, day))
}

pub spec fn days_scheduled(enrollment: Enrollment, courses: [Course], left: Int) -> Int {
  days_completed(enrollment, courses, left)
    + all_days().count(day => is_to_come(enrollment, courses, left, day))
}

// The courses whose days a course's scale is measured over.
pub spec fn period_of(enrollment: Enrollment, course: Course) -> [Course] {
  if enrollment.scales.get(course.scale) is some(scale) and scale.measured_over is :course {
    [course]
  } else {
    enrollment.courses
  }
}

// What the first step that hasn't been passed refunds, in hundredths of a percent.
pub spec fn share_refunded(scale: Scale, completed: Int, scheduled: Int) -> Int {
  step = scale.steps.first_where(
    step => completed * 10_000 <= step.through_percent.units * scheduled
  ) else return 0
  step.refund_percent.units
}

// A course's refund for a withdrawal that's effective on the day `left`, to the nearest cent.
pub spec fn cents_refunded(enrollment: Enrollment, course: Course, left: Int) -> Int {
  scale = enrollment.scales.get(course.scale) else return 0
  period = period_of(enrollment, course)
  share = share_refunded(
    scale,
    days_completed(enrollment, period, left),
    days_scheduled(enrollment, period, left),
  )
  (course.tuition.units * share + 5_000) / 10_000
}

pub spec fn drops_on(enrollment: Enrollment, course: Course, day: Int) -> Bool {
  cents_refunded(enrollment, course, day) < cents_refunded(enrollment, course, day - 1)
}
