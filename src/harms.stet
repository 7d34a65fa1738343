// What must never happen to a student or to the school. These are worded without src/rules.stet, so
// that a mistake which the rules share with the code still has to get past them.
part of tuition

// The day is in a course and in no break at all, and the student had stopped coming before it.
spec fn missed_a_class(enrollment: Enrollment, departure: Departure, day: Date) -> Bool {
  (any course in enrollment.courses { course.dates.first <= day <= course.dates.last })
    and (every rest in enrollment.breaks { not rest.first <= day <= rest.last })
    and if departure.last_attendance is some(attended) { attended < day }
}

proof fn missed_class_is_unfinished(enrollment: Enrollment, departure: Departure, missed: Date) {
  require missed_a_class(enrollment, departure, missed)
  claim not rules.has_finished(enrollment, departure)

  // A day that's in no break can't be in a long one.
  prove not spans.covers(enrollment.breaks.map(span => span.run()), missed.day_number())
}

// A student whose last word was a notice isn't made to wait for their refund, unless they came to
// class afterward and have a leave ahead of them.
pub proof fn notice_is_never_ignored(
  enrollment: Enrollment,
  departure: Departure,
  notice: Date,
  missed: Date,
) {
  require missed_a_class(enrollment, departure, missed), departure.notices.has(notice)
  require every confirmation in departure.confirmations { confirmation.on < notice }
  require if departure.last_attendance is some(attended) and notice < attended {
    every leave in enrollment.leaves { leave.last <= attended }
  }

  claim if assess(enrollment, departure) returns found { found.standing is :withdrew(_) }

  missed_class_is_unfinished(enrollment, departure, missed)

  // The notice took back every confirmation.
  prove every course in enrollment.courses {
    not rules.is_confirmed_within_gap(enrollment, departure, course)
  }

  // It also ended any leave, unless there's none left to end.
  prove rules.has_notice_in_force(departure) or every leave: Run {
    not rules.holds_off(enrollment, departures.stopped_day(departure), leave)
  }
}

// Nor is a student who said nothing, once their courses and leaves are all over.
pub proof fn nobody_waits_forever(enrollment: Enrollment, departure: Departure, missed: Date) {
  require missed_a_class(enrollment, departure, missed)
  require every course in enrollment.courses { course.dates.last < departure.as_of }
  require every leave in enrollment.leaves { leave.last < departure.as_of }
  claim if assess(enrollment, departure) returns found { found.standing is :withdrew(_) }

  missed_class_is_unfinished(enrollment, departure, missed)

  // There's no day left to be due back on.
  prove every day: Day {
    if rules.is_expected_day(enrollment, day) or rules.is_in_leave(enrollment, day) {
      day < departure.as_of.day_number()
    }
  }

  prove every due: Day { not rules.is_on_leave_until(enrollment, departure, due) }
}

pub proof fn nobody_is_due_back_in_the_past(enrollment: Enrollment, departure: Departure) {
  claim if assess(enrollment, departure) returns found {
    match found.standing {
      :between_modules(next) => next.return_by >= departure.as_of
      :on_leave(leave) => leave.return_by >= departure.as_of
      :withdrew(_) | :finished => true
    }
  }
}

// If the date to be back by is in a leave, the student has no leave on the day after it.
pub proof fn nobody_is_due_back_before_their_leave_ends(
  enrollment: Enrollment,
  departure: Departure,
) {
  claim if assess(enrollment, departure) returns found {
    match found.standing {
      :between_modules(NextModule { return_by, .. }) | :on_leave(Leave { return_by }) =>
        not is_in_leave(enrollment, return_by.day_number())
          or not is_in_leave(enrollment, return_by.day_number() + 1)
      :withdrew(_) | :finished => true
    }
  }

  prove every day: Int {
    is_in_leave(enrollment, day) == rules.is_in_leave(enrollment, day)
  }
}

spec fn is_in_leave(enrollment: Enrollment, day: Int) -> Bool {
  any leave in enrollment.leaves { leave.run().first <= day <= leave.run().last }
}

// A refund that's been paid isn't put in doubt by assessing the same records on a later date.
pub proof fn waiting_never_changes_a_withdrawal(
  enrollment: Enrollment,
  departure: Departure,
  account: Account?,
  later: Date,
) {
  require departure.as_of <= later
  claim if assess(enrollment, departure, account) returns first and first.standing is :withdrew(_) {
    assess(enrollment, Departure { ..departure, as_of: later }, account) returns second
      and second == first
  }

  // The later date leaves the records sound, and can't bring back a confirmation that has lapsed.
  waited = Departure { ..departure, as_of: later }
  prove if rules.are_sound(enrollment, departure) { rules.are_sound(enrollment, waited) }
  prove if rules.is_between_modules(enrollment, waited) {
    rules.is_between_modules(enrollment, departure)
  }

  prove every due: Day {
    if rules.is_on_leave_until(enrollment, waited, due) {
      rules.is_on_leave_until(enrollment, departure, due)
    }
  }

  prove departures.effective_day(enrollment, waited)
    == departures.effective_day(enrollment, departure)
}

// A student who's gone before any course begins gets all of their tuition back, from any scale that
// starts at 100 percent.
pub proof fn leaving_before_classes_costs_nothing(enrollment: Enrollment, departure: Departure) {
  require every course in enrollment.courses { departure.as_of < course.dates.first }
  claim if assess(enrollment, departure) returns found and found.standing is :withdrew(withdrawal) {
    every at, course in enrollment.courses {
      if enrollment.scales.get(course.scale) is some(scale)
          and scale.steps.first() is some(step)
          and step.refund_percent == 100 {
        withdrawal.courses[at].refund == course.tuition
      }
    }
  }

  // No day has been completed, so no first step has been passed.
  left = departures.effective_day(enrollment, departure)
  if rules.has_no_future_date(departure) {
    prove left <= departure.as_of.day_number()
    prove every course in enrollment.courses {
      rules.days_completed(enrollment, rules.period_of(enrollment, course), left) == 0
    } by {
      prove every day in calendar.all_days() {
        not rules.is_completed(enrollment, rules.period_of(enrollment, course), left, day)
      }
    }

    prove every course in enrollment.courses {
      if enrollment.scales.get(course.scale) is some(scale)
          and scale.steps.first() is some(step)
          and step.refund_percent == 100 {
        rules.cents_refunded(enrollment, course, left) == course.tuition.units
      }
    }
  }
}

// But a student who has attended is never refunded as one who left before any course began.
pub proof fn attending_is_never_leaving_before_classes(
  enrollment: Enrollment,
  departure: Departure,
) {
  require departure.last_attendance is not none
  claim if assess(enrollment, departure) returns found and found.standing is :withdrew(withdrawal) {
    any course in enrollment.courses { course.dates.first <= withdrawal.effective_date }
  }
}

// A student who never came back from a leave gets at least what they would have by withdrawing
// during it, however late they tell the school.
pub proof fn staying_away_after_a_leave_costs_nothing(
  enrollment: Enrollment,
  prompt: Departure,
  late: Departure,
  in_leave: Date,
) {
  require any leave in enrollment.leaves { leave.first <= in_leave <= leave.last }
  require if late.last_attendance is some(attended) { attended < in_leave }
  claim if assess(enrollment, prompt) returns first
      and first.standing is :withdrew(during)
      and during.effective_date == in_leave
      and assess(enrollment, late) returns second
      and second.standing is :withdrew(after) {
    every at in 0..enrollment.courses.size { after.courses[at].refund >= during.courses[at].refund }
  }

  // The late withdrawal is effective before `in_leave`, or else has made no progress since.
  left = departures.effective_day(enrollment, late)
  departures.effective_within_leave(enrollment, late, in_leave.day_number())
  if rules.has_sound_names(enrollment, late) {
    prove every course in enrollment.courses {
      rules.cents_refunded(enrollment, course, left)
        >= rules.cents_refunded(enrollment, course, in_leave.day_number())
    } by {
      schedule = schedule_of(course, enrollment, enrollment.calendar_of(enrollment.courses))
      schedule_follows_the_rules(schedule, course, enrollment, left)
      schedule_follows_the_rules(schedule, course, enrollment, in_leave.day_number())
      if left <= in_leave.day_number() {
        refunds.refund_never_rises(schedule, left, in_leave.day_number())
      } else {
        prove every day in schedule.calendar.counted_days { not rules.is_in_leave(enrollment, day) }
        refunds.only_counted_days_cost_anything(schedule, in_leave.day_number(), left)
      }
    }
  }
}

// A course that the student attended to its end, with no leave during it, gets nothing back from a
// scale that's measured over it and stops short of 100 percent.
pub proof fn a_course_that_was_taken_is_earned(
  enrollment: Enrollment,
  departure: Departure,
  at: Size,
  scale: Scale,
) {
  require at < enrollment.courses.size
  require enrollment.scales.get(enrollment.courses[at].scale) == scale
  require scale.measured_over is :course, every step in scale.steps { step.through_percent < 100 }
  require departure.last_attendance is some(attended)
    and enrollment.courses[at].dates.last <= attended
  require every leave in enrollment.leaves {
    leave.last < enrollment.courses[at].dates.first
      or enrollment.courses[at].dates.last < leave.first
  }

  claim if assess(enrollment, departure) returns found and found.standing is :withdrew(withdrawal) {
    withdrawal.courses[at].refund == 0
  }

  // None of its days is still to come, so one completed day is enough to pass every step.
  course = enrollment.courses[at]
  left = departures.effective_day(enrollment, departure)
  prove every day: Int {
    rules.is_completed(enrollment, [course], left, day)
      == rules.is_course_day(enrollment, [course], day)
  }

  prove every day in calendar.all_days() { not rules.is_to_come(enrollment, [course], left, day) }
  completed = rules.days_completed(enrollment, [course], left)
  prove rules.days_scheduled(enrollment, [course], left) == completed
  if rules.has_course_day(enrollment, course) and rules.has_room_for_trial(enrollment, course) {
    // Any trial is shorter than the course, so it's over.
    prove completed == rules.length_of(enrollment, course)
    period = enrollment.calendar_of([course])
    counts_are_of_dates(enrollment, [course], period, left)
    prove any day: Day { period.counted_days.has(day) and day <= left }
    prove completed > 0
    prove rules.share_refunded(scale, completed, completed) == 0
    prove rules.cents_refunded(enrollment, course, left) == 0
  }
}

spec fn is_open(enrollment: Enrollment, day: Int) -> Bool {
  every rest in enrollment.breaks { not rest.run().first <= day <= rest.run().last }
}

// A course that's all in a break would have to meet during it.
spec fn has_no_course_in_a_break(enrollment: Enrollment) -> Bool {
  every course in enrollment.courses {
    any day in course.dates.run().first..=course.dates.run().last { is_open(enrollment, day) }
  }
}

proof fn open_days_are_meeting_days(enrollment: Enrollment) {
  require has_no_course_in_a_break(enrollment)
  claim every day: Day {
    rules.is_meeting_day(enrollment, day)
      == (is_open(enrollment, day)
        and any course in enrollment.courses { course.dates.run().has(day) })
  }

  breaks = enrollment.breaks.map(span => span.run())
  prove every day: Int { is_open(enrollment, day) == not spans.covers(breaks, day) }
}

// A student who has missed nothing but breaks hasn't withdrawn.
pub proof fn attending_every_class_finishes(
  enrollment: Enrollment,
  departure: Departure,
  attended: Date,
) {
  require has_no_course_in_a_break(enrollment), departure.last_attendance == attended
  require every course in enrollment.courses, day: Day {
    if course.dates.run().has(day) and is_open(enrollment, day) { day <= attended.day_number() }
  }

  claim if assess(enrollment, departure) returns found { found.standing is :finished }

  open_days_are_meeting_days(enrollment)
}

// Nobody has to be back while the school is shut, if there's a `meeting` to come back to afterward.
pub proof fn nobody_is_due_back_in_a_break(
  enrollment: Enrollment,
  departure: Departure,
  meeting: Day,
) {
  require has_no_course_in_a_break(enrollment), is_open(enrollment, meeting)
  require any course in enrollment.courses { course.dates.run().has(meeting) }
  require every leave in enrollment.leaves { not leave.run().has(meeting) }
  claim if assess(enrollment, departure) returns found {
    match found.standing {
      :between_modules(NextModule { return_by, .. }) | :on_leave(Leave { return_by }) =>
        return_by.day_number() > meeting or is_open(enrollment, return_by.day_number())
      :withdrew(_) | :finished => true
    }
  }

  open_days_are_meeting_days(enrollment)
  prove rules.is_expected_day(enrollment, meeting)
}

// The school is open for a course on the day, or the course has no open day to meet on instead.
spec fn is_meeting_day(enrollment: Enrollment, day: Int) -> Bool {
  any course in enrollment.courses {
    run = course.dates.run()
    run.first <= day <= run.last
      and (is_open(enrollment, day)
        or every other in run.first..=run.last { not is_open(enrollment, other) })
  }
}

// Any class after the day `after` and before the day `before` is in a leave.
spec fn misses_nothing(enrollment: Enrollment, after: Int, before: Int) -> Bool {
  every day in after + 1..before {
    if is_meeting_day(enrollment, day) {
      any leave in enrollment.leaves { leave.run().first <= day <= leave.run().last }
    }
  }
}

// A student who has given no notice and missed no class since they last `attended` isn't withdrawn
// on the way to a leave, during it or on the way back. It takes a `meeting` from the leave's first
// day on, which is still to come if the leave is over.
pub proof fn going_on_leave_is_not_withdrawing(
  enrollment: Enrollment,
  departure: Departure,
  attended: Date,
  leave: Span,
  meeting: Day,
) {
  require departure.last_attendance == attended
  require every notice in departure.notices { notice < attended }
  require enrollment.leaves.has(leave), attended < leave.last
  require misses_nothing(enrollment, attended.day_number(), leave.run().first)
  require misses_nothing(enrollment, leave.run().last, departure.as_of.day_number())
  require is_meeting_day(enrollment, meeting), leave.run().first <= meeting
  require departure.as_of <= leave.last or departure.as_of.day_number() <= meeting
  claim if assess(enrollment, departure) returns found { found.standing is not :withdrew(_) }

  if rules.has_courses_with_days(enrollment) {
    // They weren't expected on any day so far, or on any up to the end of the leave.
    meeting_days_follow_the_rules(enrollment)
    stopped = departures.stopped_day(departure)
    prove every day in stopped + 1..max(departure.as_of.day_number(), leave.run().last) {
      not rules.is_expected_day(enrollment, day)
    }

    leaves.on_leave_until_a_class_is_missed(enrollment, departure, leave.run(), meeting)
  }
}

proof fn meeting_days_follow_the_rules(enrollment: Enrollment) {
  require every course in enrollment.courses { rules.has_course_day(enrollment, course) }
  claim every day: Day {
    rules.is_meeting_day(enrollment, day) == is_meeting_day(enrollment, day)
  }

  breaks = enrollment.breaks.map(span => span.run())
  prove every day: Int { is_open(enrollment, day) == not spans.covers(breaks, day) }

  // A course that's all in breaks is in just one, and that has to be short.
  prove every course in enrollment.courses, day: Day {
    run = course.dates.run()
    if run.has(day) and spans.covers_all(breaks, run.first, run.last) {
      not rules.is_in_long_break(enrollment, day)
    }
  } by {
    spans.long_run_takes_in(breaks, enrollment.long_break_days, course.dates.run(), day)
  }
}

// There had been a class on one of the course's dates by the time that the student stopped.
spec fn had_met(enrollment: Enrollment, departure: Departure, course: Course) -> Bool {
  any day: Day {
    course.dates.run().has(day)
      and day <= departures.stopped_day(departure)
      and is_meeting_day(enrollment, day)
  }
}

// The module's first date is within the allowed gap of the end of a course that had met, or of the
// day that the student stopped if none had.
spec fn is_soon_enough(enrollment: Enrollment, departure: Departure, later: Course) -> Bool {
  first = later.dates.run().first
  (any course in enrollment.courses {
    had_met(enrollment, departure, course)
      and first - course.dates.run().last <= enrollment.allowed_gap_days
  })
    or (first - departures.stopped_day(departure) <= enrollment.allowed_gap_days
      and every course in enrollment.courses { not had_met(enrollment, departure, course) })
}

proof fn begun_courses_had_met(enrollment: Enrollment, departure: Departure) {
  require every course in enrollment.courses { rules.has_course_day(enrollment, course) }
  claim every course in enrollment.courses {
    rules.has_begun(enrollment, course, departures.stopped_day(departure))
      == had_met(enrollment, departure, course)
  }

  meeting_days_follow_the_rules(enrollment)
}

// A student who has confirmed a module that's soon enough, and has given no notice since, isn't
// withdrawn until they miss a class from its first date on. It takes a `meeting` from that date on,
// which is either still to come or in a leave that has lasted ever since.
pub proof fn a_confirmed_student_is_waited_for(
  enrollment: Enrollment,
  departure: Departure,
  later: Course,
  meeting: Day,
) {
  require enrollment.courses.has(later), not had_met(enrollment, departure, later)
  require is_soon_enough(enrollment, departure, later)
  require any confirmation in departure.confirmations {
    confirmation.course == later.name
      and every notice in departure.notices { notice <= confirmation.on }
  }

  require misses_nothing(enrollment, later.dates.run().first - 1, departure.as_of.day_number())
  require is_meeting_day(enrollment, meeting), later.dates.run().first <= meeting
  require departure.as_of.day_number() <= meeting
    or every day in meeting..=departure.as_of.day_number() { is_in_leave(enrollment, day) }
  claim if assess(enrollment, departure) returns found { found.standing is not :withdrew(_) }

  if rules.has_courses_with_days(enrollment) {
    meeting_days_follow_the_rules(enrollment)
    begun_courses_had_met(enrollment, departure)
    prove rules.is_confirmed_within_gap(enrollment, departure, later)
    first = later.dates.run().first
    today = departure.as_of.day_number()
    prove every day: Int {
      is_in_leave(enrollment, day) == rules.is_in_leave(enrollment, day)
    }

    modules.not_overdue_until_a_class_is_missed(enrollment, first, today, meeting)
    prove rules.is_between_modules(enrollment, departure)
  }
}

// Nobody's refund waits on a module that had already met, or on one that's too far off.
pub proof fn nobody_waits_beyond_the_gap(enrollment: Enrollment, departure: Departure) {
  claim if assess(enrollment, departure) returns found
      and found.standing is :between_modules(next) {
    any later in enrollment.courses {
      later.name == next.course
        and not had_met(enrollment, departure, later)
        and is_soon_enough(enrollment, departure, later)
    }
  }

  if rules.has_courses_with_days(enrollment) { begun_courses_had_met(enrollment, departure) }
}

// `meeting` is the term's last meeting day. Unless the student finished, or gave a notice between
// then and the end of their courses, it's after the effective date or in a leave. So a notice after
// every course has ended can't complete it.
pub proof fn a_late_notice_never_completes_the_term(
  enrollment: Enrollment,
  departure: Departure,
  meeting: Day,
) {
  require is_meeting_day(enrollment, meeting)
  require every day: Day {
    if is_meeting_day(enrollment, day) { day <= meeting }
  }

  require every notice in departure.notices {
    notice.day_number() < meeting
      or every course in enrollment.courses { course.dates.last < notice }
  }

  claim if assess(enrollment, departure) returns found and found.standing is not :finished {
    found.days_completed < found.days_scheduled
      and if found.standing is :withdrew(withdrawal) {
        withdrawal.effective_date.day_number() < meeting
          or any leave in enrollment.leaves { leave.run().has(meeting) }
      }
  }

  if rules.are_sound(enrollment, departure) and not rules.has_finished(enrollment, departure) {
    meeting_days_follow_the_rules(enrollment)
    left = departures.effective_day(enrollment, departure)
    prove if departure.last_attendance is some(attended) { attended.day_number() < meeting }

    // Only a leave without a return lets such a notice in, and it's dated back to that leave.
    prove meeting > left or rules.stayed_away(enrollment, departure)
    prove every day in meeting..=left { rules.is_in_leave(enrollment, day) }
    prove meeting > left or any leave in enrollment.leaves { leave.run().has(meeting) }
    prove rules.is_to_come(enrollment, enrollment.courses, left, meeting)
    term = enrollment.calendar_of(enrollment.courses)
    counts_are_of_dates(enrollment, enrollment.courses, term, left)
    prove term.course_days.has(meeting)
    prove term.progress_on(left).remaining > 0
  }
}

// So all that's claimed above of records without an account holds with one too.
pub proof fn an_account_only_adds_a_settlement(
  enrollment: Enrollment,
  departure: Departure,
  account: Account,
) {
  claim if assess(enrollment, departure, account) returns found {
    assess(enrollment, departure) returns plain
      and found.standing == plain.standing
      and found.days_completed == plain.days_completed
      and found.days_scheduled == plain.days_scheduled
  }
}

// After every return, repayment and late payment, the student has at least the aid that they
// earned.
pub proof fn earned_aid_is_never_lost(
  enrollment: Enrollment,
  departure: Departure,
  account: Account,
) {
  claim if assess(enrollment, departure, account) returns found
      and found.settlement is some(settled) {
    settled.awards.sum(award => award.cents_kept()) >= settled.aid_earned.units
  }
}

pub proof fn no_award_gives_more_than_it_has(
  enrollment: Enrollment,
  departure: Departure,
  account: Account,
) {
  claim if assess(enrollment, departure, account) returns found
      and found.settlement is some(settled) {
    settled.awards.size == account.aid.size and every at, award in account.aid {
      listed = settled.awards[at]
      listed.school_returns.units + listed.student_repays.units <= award.disbursed.units
        and listed.late <= award.pending
    }
  }

  if assess(enrollment, departure, account) returns found and found.settlement is some(settled) {
    returned = settled.awards.sum(award => award.school_returns.units)
    aid.awards_stay_within_their_amounts(
      settled.awards, account.aid, settled.aid_earned.units, returned,
    )
  }
}

// Nobody keeps aid, or has to repay it themselves, for a term that they never came to.
pub proof fn never_attending_returns_all_aid(
  enrollment: Enrollment,
  departure: Departure,
  account: Account,
) {
  require departure.last_attendance is none
  claim if assess(enrollment, departure, account) returns found
      and found.settlement is some(settled) {
    every listed in settled.awards {
      listed.school_returns == listed.disbursed and listed.student_repays == 0 and listed.late == 0
    }
  }

  if assess(enrollment, departure, account) returns found and found.settlement is some(settled) {
    aid.returning_everything_leaves_nothing(settled.awards, account.aid)
  }
}

// A student who attended never earns less aid by leaving later, and the school returns no more to
// any award.
pub proof fn leaving_later_never_earns_less(
  enrollment: Enrollment,
  account: Account,
  earlier: Departure,
  later: Departure,
) {
  require later.last_attendance is not none
  claim if assess(enrollment, earlier, account) returns first
      and first.standing is :withdrew(sooner)
      and first.settlement is some(before)
      and assess(enrollment, later, account) returns second
      and second.standing is :withdrew(then)
      and second.settlement is some(after)
      and sooner.effective_date <= then.effective_date {
    before.aid_earned <= after.aid_earned
      and after.awards.sum(award => award.school_returns.units)
        <= before.awards.sum(award => award.school_returns.units)
      and every at in 0..account.aid.size {
        after.awards[at].school_returns <= before.awards[at].school_returns
      }
  }

  first_day = departures.effective_day(enrollment, earlier)
  second_day = departures.effective_day(enrollment, later)
  if first_day <= second_day {
    term = enrollment.calendar_of(enrollment.courses)
    counts_are_of_dates(enrollment, enrollment.courses, term, first_day)
    counts_are_of_dates(enrollment, enrollment.courses, term, second_day)
    calendar.progress_never_goes_back(term, first_day, second_day)
    aid.going_further_never_earns_less(term.progress_on(first_day), term.progress_on(second_day))
    less = rules.tenths_earned(enrollment, earlier, first_day)
    more = rules.tenths_earned(enrollment, later, second_day)
    prove 0 <= less <= more <= 1000
    tuition = enrollment.courses.sum(course => course.tuition.units)
    prove rules.part_of(rules.all_aid(account.aid), less)
      <= rules.part_of(rules.all_aid(account.aid), more)
    returned_first =
      rules.cents_returned(account, tuition, earlier.last_attendance is not none, less)
    returned_second = rules.cents_returned(account, tuition, true, more)
    prove returned_second <= returned_first
    if assess(enrollment, earlier, account) returns first
        and first.settlement is some(before)
        and assess(enrollment, later, account) returns second
        and second.settlement is some(after) {
      aid.returning_less_takes_more_from_no_award(
        before.awards, after.awards, account.aid, before.aid_earned.units, after.aid_earned.units,
        returned_first, returned_second,
      )
    }
  }
}
