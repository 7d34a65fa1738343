// The terms that `assess` makes its claims in, and the proof that leaving later never pays.
part of tuition

// Some course covers the day, and it isn't in a long break.
spec fn is_class_day(enrollment: Enrollment, day: Int) -> Bool {
  spans.covers(enrollment.courses.map(course => course.dates.run()), day)
    and not spans.in_long_run(
      enrollment.breaks.map(span => span.run()),
      enrollment.long_break_days,
      day,
    )
}

spec fn is_completed(enrollment: Enrollment, left: Int, day: Int) -> Bool {
  day <= left
    and is_class_day(enrollment, day)
    and not spans.covers(enrollment.leaves.map(span => span.run()), day)
}

// A class day that's after every completed day.
spec fn is_to_come(enrollment: Enrollment, left: Int, day: Int) -> Bool {
  is_class_day(enrollment, day)
    and every other in day..=left { not is_completed(enrollment, left, other) }
}

proof fn counts_are_of_dates(enrollment: Enrollment, term: Calendar, left: Day) {
  require term == enrollment.calendar_of(enrollment.courses)
  claim term.progress_on(left).completed
    == all_days().count(day => is_completed(enrollment, left, day))
  claim term.progress_on(left).remaining
    == all_days().count(day => is_to_come(enrollment, left, day))

  calendar.each_date_counts_once(
    term.counted_days,
    day => day <= left,
    day => is_completed(enrollment, left, day),
  )

  completed = term.progress_on(left).completed
  if completed == 0 {
    calendar.each_date_counts_once(
      term.class_days,
      _ => true,
      day => is_to_come(enrollment, left, day),
    )
  } else {
    latest = term.counted_days[completed - 1]
    prove is_completed(enrollment, left, latest)

    calendar.each_date_counts_once(
      term.class_days,
      day => day > latest,
      day => is_to_come(enrollment, left, day),
    )
  }
}

// Each course is listed in order, with the refund that its schedule gives on the effective date.
spec fn follows_the_scales(withdrawal: Withdrawal, enrollment: Enrollment) -> Bool {
  term = enrollment.calendar_of(enrollment.courses)
  day = withdrawal.effective_date.day_number()
  withdrawal.total_refund == withdrawal.courses.sum(course => course.refund)
    and withdrawal.courses.size == enrollment.courses.size
    and every at, course in enrollment.courses {
      listed = withdrawal.courses[at]
      schedule = schedule_of(course, enrollment, term)
      listed.course == course.name
        and listed.refund == schedule.refund_on(day)
        and listed.drops == schedule.drops()
        and 0 <= listed.refund <= course.tuition
        and listed.refund.units + listed.earned.units == course.tuition.units
    }
}

// Nothing calls this. It's here for its claim, which covers any two withdrawals from one
// enrollment.
pub fn leaving_later_never_refunds_more(
  enrollment: Enrollment,
  earlier: Departure,
  later: Departure,
) -> Bool {
  claim if succeeds { result }

  :withdrew(first) = assess(enrollment, earlier).standing else return true
  :withdrew(second) = assess(enrollment, later).standing else return true
  if second.effective_date < first.effective_date { return true }

  spec term = enrollment.calendar_of(enrollment.courses)
  prove every at, course in enrollment.courses {
    second.courses[at].refund <= first.courses[at].refund
  } by {
    refunds.refund_never_rises(
      schedule_of(course, enrollment, term),
      first.effective_date.day_number(),
      second.effective_date.day_number(),
    )
  }

  every at in 0..enrollment.courses.size { second.courses[at].refund <= first.courses[at].refund }
}
