// What must never go wrong in a standing or its dates, in the words of src/harms.stet.
part of tuition

// Nobody is kept waiting for a refund.

// The day is in a course and in no break at all, and the student had stopped coming before it.
spec fn missed_a_class(enrollment: Enrollment, departure: Departure, day: Date) -> Bool {
  (any course in enrollment.courses { course.dates.first <= day <= course.dates.last })
    and is_open(enrollment, day.day_number())
    and if departure.last_attendance is some(attended) { attended < day }
}

proof fn missed_class_is_unfinished(enrollment: Enrollment, departure: Departure, missed: Date) {
  require missed_a_class(enrollment, departure, missed)
  claim not rules.has_finished(enrollment, departure)

  // A day that's in no break can't be in a long one.
  prove not spans.covers(enrollment.breaks.map(span => span.run()), missed.day_number())
}

// A student whose last word was a notice isn't made to wait for their refund, unless they came to
// class afterward and have a leave ahead of them.
pub proof fn notice_is_never_ignored(
  enrollment: Enrollment,
  departure: Departure,
  notice: Date,
  missed: Date,
) {
  require missed_a_class(enrollment, departure, missed), departure.notices.has(notice)
  require every confirmation in departure.confirmations { confirmation.on < notice }
  require if departure.last_attendance is some(attended) and notice < attended {
    every leave in enrollment.leaves { leave.last <= attended }
  }

  claim if assess(enrollment, departure) returns found { found.standing is :withdrew(_) }

  missed_class_is_unfinished(enrollment, departure, missed)

  // The notice took back every confirmation.
  prove every course in enrollment.courses {
    not rules.is_confirmed_within_gap(enrollment, departure, course)
  }

  // It also ended any leave, unless there's none left to end.
  prove rules.has_notice_in_force(departure) or every leave: Run {
    not rules.holds_off(enrollment, departures.stopped_day(departure), leave)
  }
}

// Nor is a student who said nothing, once their courses and leaves are all over.
pub proof fn nobody_waits_forever(enrollment: Enrollment, departure: Departure, missed: Date) {
  require missed_a_class(enrollment, departure, missed)
  require every course in enrollment.courses { course.dates.last < departure.as_of }
  require every leave in enrollment.leaves { leave.last < departure.as_of }
  claim if assess(enrollment, departure) returns found { found.standing is :withdrew(_) }

  missed_class_is_unfinished(enrollment, departure, missed)

  // There's no day left to be due back on.
  prove every day: Day {
    if rules.is_expected_day(enrollment, day) or rules.is_in_leave(enrollment, day) {
      day < departure.as_of.day_number()
    }
  }

  prove every due: Day { not rules.is_on_leave_until(enrollment, departure, due) }
}

// A refund that's been paid isn't put in doubt by assessing the same records on a later date.
pub proof fn waiting_never_changes_a_withdrawal(
  enrollment: Enrollment,
  departure: Departure,
  account: Account?,
  later: Date,
) {
  require departure.as_of <= later
  claim if assess(enrollment, departure, account) returns first and first.standing is :withdrew(_) {
    assess(enrollment, Departure { ..departure, as_of: later }, account) returns second
      and second == first
  }

  // The later date leaves the records sound, and can't bring back a confirmation that has lapsed.
  waited = Departure { ..departure, as_of: later }
  prove if rules.are_sound(enrollment, departure) { rules.are_sound(enrollment, waited) }
  prove if rules.is_between_modules(enrollment, waited) {
    rules.is_between_modules(enrollment, departure)
  }

  prove every due: Day {
    if rules.is_on_leave_until(enrollment, waited, due) {
      rules.is_on_leave_until(enrollment, departure, due)
    }
  }

  prove departures.effective_day(enrollment, waited)
    == departures.effective_day(enrollment, departure)
}

// Nobody is due back when they can't be, or has to attend during a break.

pub proof fn nobody_is_due_back_in_the_past(enrollment: Enrollment, departure: Departure) {
  claim if assess(enrollment, departure) returns found {
    match found.standing {
      :between_modules(next) => next.return_by >= departure.as_of
      :on_leave(leave) => leave.return_by >= departure.as_of
      :withdrew(_) | :finished => true
    }
  }
}

// If the date to be back by is in a leave, the student has no leave on the day after it.
pub proof fn nobody_is_due_back_before_their_leave_ends(
  enrollment: Enrollment,
  departure: Departure,
) {
  claim if assess(enrollment, departure) returns found {
    match found.standing {
      :between_modules(NextModule { return_by, .. }) | :on_leave(Leave { return_by }) =>
        not is_in_leave(enrollment, return_by.day_number())
          or not is_in_leave(enrollment, return_by.day_number() + 1)
      :withdrew(_) | :finished => true
    }
  }

  leave_follows_the_rules(enrollment)
}

// A course that's all in a break would have to meet during it.
spec fn has_no_course_in_a_break(enrollment: Enrollment) -> Bool {
  every course in enrollment.courses {
    any day in course.dates.run().first..=course.dates.run().last { is_open(enrollment, day) }
  }
}

// Nobody has to be back while the school is shut, if there's a `meeting` to come back to afterward.
pub proof fn nobody_is_due_back_in_a_break(
  enrollment: Enrollment,
  departure: Departure,
  meeting: Day,
) {
  require has_no_course_in_a_break(enrollment), is_open(enrollment, meeting)
  require any course in enrollment.courses { course.dates.run().has(meeting) }
  require not is_in_leave(enrollment, meeting)
  claim if assess(enrollment, departure) returns found {
    match found.standing {
      :between_modules(NextModule { return_by, .. }) | :on_leave(Leave { return_by }) =>
        return_by.day_number() > meeting or is_open(enrollment, return_by.day_number())
      :withdrew(_) | :finished => true
    }
  }

  if rules.has_courses_with_days(enrollment) {
    meeting_days_follow_the_rules(enrollment)
    prove rules.is_expected_day(enrollment, meeting)

    // No course has to meet in a break. Saying so keeps the search short.
    prove every day: Day {
      if rules.is_meeting_day(enrollment, day) { is_open(enrollment, day) }
    }

    // A due date that isn't an expected day ends a leave that no expected day follows.
    prove every course in enrollment.courses, due: Day {
      if rules.is_awaited(enrollment, departure, course, due) and due <= meeting {
        rules.is_expected_day(enrollment, due)
      }
    }

    // The same goes for a student who's on leave.
    prove every due: Day {
      if rules.is_on_leave_until(enrollment, departure, due) and due <= meeting {
        rules.is_expected_day(enrollment, due)
      }
    }
  }
}

// A student who has missed nothing but breaks hasn't withdrawn.
pub proof fn attending_every_class_finishes(
  enrollment: Enrollment,
  departure: Departure,
  attended: Date,
) {
  require has_no_course_in_a_break(enrollment), departure.last_attendance == attended
  require every course in enrollment.courses, day: Day {
    if course.dates.run().has(day) and is_open(enrollment, day) { day <= attended.day_number() }
  }

  claim if assess(enrollment, departure) returns found { found.standing is :finished }

  if rules.has_courses_with_days(enrollment) { meeting_days_follow_the_rules(enrollment) }
}

// A leave or a confirmed module holds off a withdrawal, but only as far as it should.

// Any class after the day `after` and before the day `before` is in a leave.
spec fn misses_nothing(enrollment: Enrollment, after: Int, before: Int) -> Bool {
  every day in after + 1..before {
    if is_meeting_day(enrollment, day) { is_in_leave(enrollment, day) }
  }
}

// A student who has given no notice and missed no class since they last `attended` isn't withdrawn
// on the way to a leave, during it or on the way back. It takes a `meeting` from the leave's first
// day on, which is still to come if the leave is over.
pub proof fn going_on_leave_is_not_withdrawing(
  enrollment: Enrollment,
  departure: Departure,
  attended: Date,
  leave: Span,
  meeting: Day,
) {
  require departure.last_attendance == attended
  require every notice in departure.notices { notice < attended }
  require enrollment.leaves.has(leave), attended < leave.last
  require misses_nothing(enrollment, attended.day_number(), leave.run().first)
  require misses_nothing(enrollment, leave.run().last, departure.as_of.day_number())
  require is_meeting_day(enrollment, meeting), leave.run().first <= meeting
  require departure.as_of <= leave.last or departure.as_of.day_number() <= meeting
  claim if assess(enrollment, departure) returns found { found.standing is not :withdrew(_) }

  if rules.has_courses_with_days(enrollment) {
    // They weren't expected on any day so far, or on any up to the end of the leave.
    meeting_days_follow_the_rules(enrollment)
    stopped = departures.stopped_day(departure)
    prove every day in stopped + 1..max(departure.as_of.day_number(), leave.run().last) {
      not rules.is_expected_day(enrollment, day)
    }

    leaves.on_leave_until_a_class_is_missed(enrollment, departure, leave.run(), meeting)
  }
}

// There had been a class on one of the course's dates by the time that the student stopped.
spec fn had_met(enrollment: Enrollment, departure: Departure, course: Course) -> Bool {
  any day: Day {
    course.dates.run().has(day)
      and day <= departures.stopped_day(departure)
      and is_meeting_day(enrollment, day)
  }
}

// The module's first date is within the allowed gap of the end of a course that had met, or of the
// day that the student stopped if none had.
spec fn is_soon_enough(enrollment: Enrollment, departure: Departure, later: Course) -> Bool {
  first = later.dates.run().first
  (any course in enrollment.courses {
    had_met(enrollment, departure, course)
      and first - course.dates.run().last <= enrollment.allowed_gap_days
  })
    or (first - departures.stopped_day(departure) <= enrollment.allowed_gap_days
      and every course in enrollment.courses { not had_met(enrollment, departure, course) })
}

proof fn begun_courses_had_met(enrollment: Enrollment, departure: Departure) {
  require every course in enrollment.courses { rules.has_course_day(enrollment, course) }
  claim every course in enrollment.courses {
    rules.has_begun(enrollment, course, departures.stopped_day(departure))
      == had_met(enrollment, departure, course)
  }

  meeting_days_follow_the_rules(enrollment)
}

// A student who has confirmed a module that's soon enough, and has given no notice since, isn't
// withdrawn until they miss a class from its first date on. It takes a `meeting` from that date on,
// which is either still to come or in a leave that has lasted ever since.
pub proof fn a_confirmed_student_is_waited_for(
  enrollment: Enrollment,
  departure: Departure,
  later: Course,
  meeting: Day,
) {
  require enrollment.courses.has(later), not had_met(enrollment, departure, later)
  require is_soon_enough(enrollment, departure, later)
  require any confirmation in departure.confirmations {
    confirmation.course == later.name
      and every notice in departure.notices { notice <= confirmation.on }
  }

  require misses_nothing(enrollment, later.dates.run().first - 1, departure.as_of.day_number())
  require is_meeting_day(enrollment, meeting), later.dates.run().first <= meeting
  require departure.as_of.day_number() <= meeting
    or every day in meeting..=departure.as_of.day_number() { is_in_leave(enrollment, day) }
  claim if assess(enrollment, departure) returns found { found.standing is not :withdrew(_) }

  if rules.has_courses_with_days(enrollment) {
    meeting_days_follow_the_rules(enrollment)
    begun_courses_had_met(enrollment, departure)
    prove rules.is_confirmed_within_gap(enrollment, departure, later)
    first = later.dates.run().first
    today = departure.as_of.day_number()
    leave_follows_the_rules(enrollment)

    modules.not_overdue_until_a_class_is_missed(enrollment, first, today, meeting)
    prove rules.is_between_modules(enrollment, departure)
  }
}

// Nobody's refund waits on a module that had already met, or on one that's too far off.
pub proof fn nobody_waits_beyond_the_gap(enrollment: Enrollment, departure: Departure) {
  claim if assess(enrollment, departure) returns found
      and found.standing is :between_modules(next) {
    any later in enrollment.courses {
      later.name == next.course
        and not had_met(enrollment, departure, later)
        and is_soon_enough(enrollment, departure, later)
    }
  }

  if rules.has_courses_with_days(enrollment) { begun_courses_had_met(enrollment, departure) }
}
