// What must never go wrong in a refund, or in the date and the days that it's worked out from, in
// the words of src/harms.stet.
part of tuition

// The brief's main promise. Of any two withdrawals from one enrollment, the one that's effective
// later gets no more back for any course.
pub proof fn leaving_later_never_refunds_more(
  enrollment: Enrollment,
  earlier: Departure,
  later: Departure,
) {
  claim if assess(enrollment, earlier) returns first
      and first.standing is :withdrew(sooner)
      and assess(enrollment, later) returns second
      and second.standing is :withdrew(then)
      and sooner.effective_date <= then.effective_date {
    every at in 0..enrollment.courses.size { then.courses[at].refund <= sooner.courses[at].refund }
  }

  first_day = departures.effective_day(enrollment, earlier)
  second_day = departures.effective_day(enrollment, later)
  if rules.has_sound_names(enrollment, later) and first_day <= second_day {
    prove every course in enrollment.courses {
      rules.cents_refunded(enrollment, course, second_day)
        <= rules.cents_refunded(enrollment, course, first_day)
    } by {
      schedule = schedule_of(course, enrollment, enrollment.calendar_of(enrollment.courses))
      schedule_follows_the_rules(schedule, course, enrollment, first_day)

      // The later refund comes from the same schedule, which never rises.
      schedule_follows_the_rules(schedule, course, enrollment, second_day)
      refunds.refund_never_rises(schedule, first_day, second_day)
    }
  }
}

// A student who's gone before any course begins gets all of their tuition back, from any scale that
// starts at 100 percent.
pub proof fn leaving_before_classes_costs_nothing(enrollment: Enrollment, departure: Departure) {
  require every course in enrollment.courses { departure.as_of < course.dates.first }
  claim if assess(enrollment, departure) returns found and found.standing is :withdrew(withdrawal) {
    every at, course in enrollment.courses {
      if enrollment.scales.get(course.scale) is some(scale)
          and scale.steps.first() is some(step)
          and step.refund_percent == 100 {
        withdrawal.courses[at].refund == course.tuition
      }
    }
  }

  // No day has been completed, so no first step has been passed.
  left = departures.effective_day(enrollment, departure)
  if rules.has_no_future_date(departure) {
    prove left <= departure.as_of.day_number()
    prove every course in enrollment.courses {
      rules.days_completed(enrollment, rules.period_of(enrollment, course), left) == 0
    } by {
      prove every day in calendar.all_days() {
        not rules.is_completed(enrollment, rules.period_of(enrollment, course), left, day)
      }
    }

    prove every course in enrollment.courses {
      if enrollment.scales.get(course.scale) is some(scale)
          and scale.steps.first() is some(step)
          and step.refund_percent == 100 {
        rules.cents_refunded(enrollment, course, left) == course.tuition.units
      }
    }
  }
}

// But a student who has attended is never refunded as one who left before any course began.
pub proof fn attending_is_never_leaving_before_classes(
  enrollment: Enrollment,
  departure: Departure,
) {
  require departure.last_attendance is not none
  claim if assess(enrollment, departure) returns found and found.standing is :withdrew(withdrawal) {
    any course in enrollment.courses { course.dates.first <= withdrawal.effective_date }
  }
}

// A student who never came back from a leave gets at least what they would have by withdrawing
// during it, however late they tell the school.
pub proof fn staying_away_after_a_leave_costs_nothing(
  enrollment: Enrollment,
  prompt: Departure,
  late: Departure,
  in_leave: Date,
) {
  require is_in_leave(enrollment, in_leave.day_number())
  require if late.last_attendance is some(attended) { attended < in_leave }
  claim if assess(enrollment, prompt) returns first
      and first.standing is :withdrew(during)
      and during.effective_date == in_leave
      and assess(enrollment, late) returns second
      and second.standing is :withdrew(after) {
    every at in 0..enrollment.courses.size { after.courses[at].refund >= during.courses[at].refund }
  }

  // The late withdrawal is effective before `in_leave`, or else has made no progress since.
  left = departures.effective_day(enrollment, late)
  departures.effective_within_leave(enrollment, late, in_leave.day_number())
  if rules.has_sound_names(enrollment, late) {
    prove every course in enrollment.courses {
      rules.cents_refunded(enrollment, course, left)
        >= rules.cents_refunded(enrollment, course, in_leave.day_number())
    } by {
      schedule = schedule_of(course, enrollment, enrollment.calendar_of(enrollment.courses))
      schedule_follows_the_rules(schedule, course, enrollment, left)
      schedule_follows_the_rules(schedule, course, enrollment, in_leave.day_number())
      if left <= in_leave.day_number() {
        refunds.refund_never_rises(schedule, left, in_leave.day_number())
      } else {
        prove every day in schedule.calendar.counted_days { not rules.is_in_leave(enrollment, day) }
        refunds.only_counted_days_cost_anything(schedule, in_leave.day_number(), left)
      }
    }
  }
}

// A course that the student attended to its end, with no leave during it, gets nothing back from a
// scale that's measured over it and stops short of 100 percent.
pub proof fn a_course_that_was_taken_is_earned(
  enrollment: Enrollment,
  departure: Departure,
  at: Size,
  scale: Scale,
) {
  require at < enrollment.courses.size
  require enrollment.scales.get(enrollment.courses[at].scale) == scale
  require scale.measured_over is :course, every step in scale.steps { step.through_percent < 100 }
  require departure.last_attendance is some(attended)
    and enrollment.courses[at].dates.last <= attended
  require every leave in enrollment.leaves {
    leave.last < enrollment.courses[at].dates.first
      or enrollment.courses[at].dates.last < leave.first
  }

  claim if assess(enrollment, departure) returns found and found.standing is :withdrew(withdrawal) {
    withdrawal.courses[at].refund == 0
  }

  // None of its days is still to come, so one completed day is enough to pass every step.
  course = enrollment.courses[at]
  left = departures.effective_day(enrollment, departure)
  prove every day: Int {
    rules.is_completed(enrollment, [course], left, day)
      == rules.is_course_day(enrollment, [course], day)
  }

  prove every day in calendar.all_days() { not rules.is_to_come(enrollment, [course], left, day) }
  completed = rules.days_completed(enrollment, [course], left)
  prove rules.days_scheduled(enrollment, [course], left) == completed
  if rules.has_course_day(enrollment, course) and rules.has_room_for_trial(enrollment, course) {
    // Any trial is shorter than the course, so it's over.
    prove completed == rules.length_of(enrollment, course)
    period = enrollment.calendar_of([course])
    counts_are_of_dates(enrollment, [course], period, left)
    prove any day: Day { period.counted_days.has(day) and day <= left }
    prove completed > 0
    prove rules.share_refunded(scale, completed, completed) == 0
    prove rules.cents_refunded(enrollment, course, left) == 0
  }
}

// `meeting` is the term's last meeting day. Unless the student finished, or gave a notice between
// then and the end of their courses, it's after the effective date or in a leave. So a notice after
// every course has ended can't complete it.
pub proof fn a_late_notice_never_completes_the_term(
  enrollment: Enrollment,
  departure: Departure,
  meeting: Day,
) {
  require is_meeting_day(enrollment, meeting)
  require every day: Day {
    if is_meeting_day(enrollment, day) { day <= meeting }
  }

  require every notice in departure.notices {
    notice.day_number() < meeting
      or every course in enrollment.courses { course.dates.last < notice }
  }

  claim if assess(enrollment, departure) returns found and found.standing is not :finished {
    found.days_completed < found.days_scheduled
      and if found.standing is :withdrew(withdrawal) {
        withdrawal.effective_date.day_number() < meeting or is_in_leave(enrollment, meeting)
      }
  }

  if rules.are_sound(enrollment, departure) and not rules.has_finished(enrollment, departure) {
    meeting_days_follow_the_rules(enrollment)
    left = departures.effective_day(enrollment, departure)
    prove if departure.last_attendance is some(attended) { attended.day_number() < meeting }

    // Only a leave without a return lets such a notice in, and it's dated back to that leave.
    prove meeting > left or rules.stayed_away(enrollment, departure)
    prove every day in meeting..=left { rules.is_in_leave(enrollment, day) }
    prove meeting > left or is_in_leave(enrollment, meeting)
    prove rules.is_to_come(enrollment, enrollment.courses, left, meeting)
    term = enrollment.calendar_of(enrollment.courses)
    counts_are_of_dates(enrollment, enrollment.courses, term, left)
    prove term.course_days.has(meeting)
    prove term.progress_on(left).remaining > 0
  }
}
