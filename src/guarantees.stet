// The terms that `assess` makes its claims in, and the proof that leaving later never pays.
part of tuition

// Each course is listed in order, with the refund that its schedule gives on the effective date.
spec fn follows_the_scales(withdrawal: Withdrawal, enrollment: Enrollment) -> Bool {
  term = enrollment.calendar_of(enrollment.courses)
  day = withdrawal.effective_date.day_number()
  withdrawal.total_refund == withdrawal.courses.sum(course => course.refund)
    and withdrawal.courses.size == enrollment.courses.size
    and every at, course in enrollment.courses {
      listed = withdrawal.courses[at]
      schedule = schedule_of(course, enrollment, term)
      listed.course == course.name
        and listed.refund == schedule.refund_on(day)
        and listed.drops == schedule.drops()
        and 0 <= listed.refund <= course.tuition
        and listed.refund.units + listed.earned.units == course.tuition.units
    }
}

// Nothing calls this. It's here for its claim, which covers any two withdrawals from one
// enrollment.
pub fn leaving_later_never_refunds_more(
  enrollment: Enrollment,
  earlier: Departure,
  later: Departure,
) -> Bool {
  claim if succeeds { result }

  :withdrew(first) = assess(enrollment, earlier).standing else return true
  :withdrew(second) = assess(enrollment, later).standing else return true
  if second.effective_date < first.effective_date { return true }

  spec term = enrollment.calendar_of(enrollment.courses)
  prove every at, course in enrollment.courses {
    second.courses[at].refund <= first.courses[at].refund
  } by {
    refunds.refund_never_rises(
      schedule_of(course, enrollment, term),
      first.effective_date.day_number(),
      second.effective_date.day_number(),
    )
  }

  every at in 0..enrollment.courses.size { second.courses[at].refund <= first.courses[at].refund }
}
