// The proofs that `assess` keeps to src/rules.stet.
part of tuition

proof fn counts_are_of_dates(
  enrollment: Enrollment,
  courses: [Course],
  period: Calendar,
  left: Int,
) {
  require period == enrollment.calendar_of(courses)
  claim period.progress_on(left).completed == rules.days_completed(enrollment, courses, left)
  claim period.progress_on(left).scheduled() == rules.days_scheduled(enrollment, courses, left)

  calendar.each_date_counts_once(
    period.counted_days,
    day => day <= left,
    day => rules.is_completed(enrollment, courses, left, day),
  )

  completed = period.progress_on(left).completed
  if completed == 0 {
    calendar.each_date_counts_once(
      period.course_days,
      _ => true,
      day => rules.is_to_come(enrollment, courses, left, day),
    )
  } else {
    latest = period.counted_days[completed - 1]
    prove rules.is_completed(enrollment, courses, left, latest)

    calendar.each_date_counts_once(
      period.course_days,
      day => day > latest,
      day => rules.is_to_come(enrollment, courses, left, day),
    )
  }
}

// The schedule has the course's own tuition, scale and trial, and the days that the scale is
// measured over.
spec fn is_schedule_of(schedule: Schedule, course: Course, enrollment: Enrollment) -> Bool {
  schedule.tuition == course.tuition
    and enrollment.scales.get(course.scale) == schedule.scale
    and schedule.calendar == enrollment.calendar_of(rules.period_of(enrollment, course))
    and match schedule.trial {
      some(trial) => trial.days == course.trial_days and trial.course == course.dates.run()
      none => course.trial_days == 0
    }
}

// Whatever a scale is measured over, its days within the course's dates are the course's own.
proof fn trial_follows_the_rules(
  schedule: Schedule,
  course: Course,
  enrollment: Enrollment,
  left: Int,
) {
  require enrollment.courses.has(course), is_schedule_of(schedule, course, enrollment)
  claim schedule.is_free_on(left) == rules.is_free(enrollment, course, left)

  run = course.dates.run()
  calendar.each_date_counts_once(
    schedule.calendar.counted_days,
    day => run.has(day) and day <= left,
    day => rules.is_completed(enrollment, [course], left, day),
  )
}

proof fn schedule_follows_the_rules(
  schedule: Schedule,
  course: Course,
  enrollment: Enrollment,
  left: Int,
) {
  require enrollment.courses.has(course), is_schedule_of(schedule, course, enrollment)
  claim schedule.refund_on(left).units == rules.cents_refunded(enrollment, course, left)

  trial_follows_the_rules(schedule, course, enrollment, left)
  counts_are_of_dates(enrollment, rules.period_of(enrollment, course), schedule.calendar, left)
  progress = schedule.calendar.progress_on(left)
  prove schedule.scale.percent_at(progress).units
    == rules.share_refunded(schedule.scale, progress.completed, progress.scheduled())
}

// The course is listed with its own counts, and the refund that its own trial or scale gives.
spec fn is_refund_of(
  listed: CourseRefund,
  course: Course,
  enrollment: Enrollment,
  left: Int,
) -> Bool {
  period = rules.period_of(enrollment, course)
  listed.course == course.name
    and listed.days_completed == rules.days_completed(enrollment, period, left)
    and listed.days_scheduled == rules.days_scheduled(enrollment, period, left)
    and listed.refund.units == rules.cents_refunded(enrollment, course, left)
}

spec fn splits_the_tuition(listed: CourseRefund, course: Course) -> Bool {
  0 <= listed.refund <= course.tuition
    and listed.refund.units + listed.earned.units == course.tuition.units
}

// The drops are in order, and are exactly the days on which the course's refund falls.
spec fn are_drops_of(drops: [Drop], course: Course, enrollment: Enrollment) -> Bool {
  calendar.is_rising(drops.map(drop => drop.on.day_number()))
    and (every day: Day {
      rules.drops_on(enrollment, course, day) == any drop in drops { drop.on.day_number() == day }
    })
    and every drop in drops {
      drop.refund.units == rules.cents_refunded(enrollment, course, drop.on.day_number())
    }
}

// It takes a day of the scale's own period to lose any of a refund. A long break or a leave can't.
spec fn are_on_counted_days(drops: [Drop], course: Course, enrollment: Enrollment) -> Bool {
  every drop in drops {
    rules.is_counted_day(enrollment, rules.period_of(enrollment, course), drop.on.day_number())
  }
}

proof fn drops_follow_the_rules(
  schedule: Schedule,
  course: Course,
  enrollment: Enrollment,
  drops: [Drop],
) {
  require enrollment.courses.has(course), is_schedule_of(schedule, course, enrollment)
  require drops == schedule.drops()
  claim are_drops_of(drops, course, enrollment)
  claim are_on_counted_days(drops, course, enrollment)

  prove every day: Day {
    schedule.refund_on(day).units == rules.cents_refunded(enrollment, course, day)
      and schedule.refund_on(day - 1).units == rules.cents_refunded(enrollment, course, day - 1)
  } by {
    schedule_follows_the_rules(schedule, course, enrollment, day)
    schedule_follows_the_rules(schedule, course, enrollment, day - 1)
  }

  prove every drop in drops { schedule.calendar.counted_days.has(drop.on.day_number()) } by {
    refunds.only_counted_days_drop(schedule, drop.on.day_number())
  }
}

// Each standing rules out those before it, and a student who has none of the others has withdrawn.
spec fn is_standing_of(found: Standing, enrollment: Enrollment, departure: Departure) -> Bool {
  is_finished = rules.has_finished(enrollment, departure)
  is_between = rules.is_between_modules(enrollment, departure)
  match found {
    :finished => is_finished
    :between_modules(next) => not is_finished and is_next_module(next, enrollment, departure)
    :on_leave(leave) => not is_finished
      and not is_between
      and rules.is_on_leave_until(enrollment, departure, leave.return_by.day_number())
    :withdrew(_) =>
      not is_finished and not is_between and not rules.is_on_leave(enrollment, departure)
  }
}

// It names the earliest course that the student is awaited at, and the day when they're due there.
spec fn is_next_module(next: NextModule, enrollment: Enrollment, departure: Departure) -> Bool {
  any course in enrollment.courses {
    course.name == next.course
      and rules.is_awaited(enrollment, departure, course, next.return_by.day_number())
      and every other in enrollment.courses, due: Day {
        if rules.is_awaited(enrollment, departure, other, due) {
          course.dates.first.day_number() <= other.dates.first.day_number()
        }
      }
  }
}

// The account is settled by the term's own days, and the tuition that the withdrawal leaves earned.
spec fn is_settlement_of(
  settled: Settlement,
  account: Account,
  withdrawal: Withdrawal,
  enrollment: Enrollment,
  departure: Departure,
) -> Bool {
  left = withdrawal.effective_date.day_number()
  has_attended = departure.last_attendance is not none
  tenths = rules.tenths_earned(enrollment, departure, left)
  completed = rules.days_completed(enrollment, enrollment.courses, left)
  tuition = enrollment.courses.sum(course => course.tuition.units)
  accounts.has_amounts(settled, account, has_attended, tenths, tuition)
    and accounts.has_balance(settled, account, completed, tuition - withdrawal.total_refund.units)
    and is_first_to_earn_all(settled.all_earned_on, enrollment, departure)
}

// It's the first date that earns all of the aid, and is none only if no date does.
spec fn is_first_to_earn_all(first: Date?, enrollment: Enrollment, departure: Departure) -> Bool {
  (if first is some(date) {
    rules.tenths_earned(enrollment, departure, date.day_number()) == 1000
  })
    and every day: Day {
      if rules.tenths_earned(enrollment, departure, day) == 1000 {
        first is some(date) and date.day_number() <= day
      }
    }
}
