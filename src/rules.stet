// The rules, stated date by date on the bursar's own records, for `assess` to make its claims in.
//
// A slip in code that a rule called would be in the rule too. So these call only std,
// `Span.run` and `stopped_day`, whose own claims say exactly what they return.
import time { Date }
import ./calendar { all_days }
import ./departures { stopped_day }
import ./records { Account, Award, Course, Departure, Enrollment, Kind, Problem }
import ./scales { Scale }
import ./spans { Day, Run }

// The enrollment or the departure has this mistake.
pub spec fn has_problem(enrollment: Enrollment, departure: Departure, problem: Problem) -> Bool {
  courses = enrollment.courses
  match problem {
    :unknown_course(name) => (every course in courses { course.name != name })
      and any confirmation in departure.confirmations { confirmation.course == name }
    :future_date(date) => is_future_date(departure, date)
    :early_attendance(date) => departure.last_attendance == date
      and courses.size > 0
      and every course in courses { date < course.dates.first }
    :late_notice(date) => is_late_notice(enrollment, departure, date)
    else => has_course_problem(enrollment, problem)
  }
}

// The courses have this mistake, whatever the departure.
pub spec fn has_course_problem(enrollment: Enrollment, problem: Problem) -> Bool {
  courses = enrollment.courses
  match problem {
    :no_class_days => every day: Day { not is_course_day(enrollment, courses, day) }
    :course_in_long_break(name) => (any course in courses { has_course_day(enrollment, course) })
      and any at in 0..courses.size {
        courses[at].name == name
          and not has_course_day(enrollment, courses[at])
          and every earlier in 0..at { has_course_day(enrollment, courses[earlier]) }
      }
    :trial_too_long(name) => any course in courses {
      course.name == name and not has_room_for_trial(enrollment, course)
    }
    :repeated_course(name) => any later in 0..courses.size, earlier in 0..later {
      courses[earlier].name == name and courses[later].name == name
    }
    :unknown_scale(name) => not enrollment.scales.has(name)
      and any course in courses { course.scale == name }
    :tuition_too_large => courses.sum(course => course.tuition.units) > Int.max_value()
    else => false
  }
}

pub spec fn is_future_date(departure: Departure, date: Date) -> Bool {
  date > departure.as_of
    and (departure.last_attendance == date
      or departure.notices.has(date)
      or any confirmation in departure.confirmations { confirmation.on == date })
}

pub spec fn has_account_problem(
  enrollment: Enrollment,
  account: Account,
  problem: Problem,
) -> Bool {
  aid = account.aid
  match problem {
    :repeated_award(name) => any later in 0..aid.size, earlier in 0..later {
      aid[earlier].name == name and aid[later].name == name
    }
    :amounts_too_large => all_cents(enrollment, account) > Int.max_value()
    else => false
  }
}

// The tuition and every amount in the account.
pub spec fn all_cents(enrollment: Enrollment, account: Account) -> Int {
  enrollment.courses.sum(course => course.tuition.units)
    + account.fees.units
    + account.paid.units
    + account.paid_out.units
    + all_aid(account.aid)
}

pub spec fn is_sound_account(enrollment: Enrollment, account: Account) -> Bool {
  aid = account.aid
  (every later in 0..aid.size, earlier in 0..later { aid[earlier].name != aid[later].name })
    and all_cents(enrollment, account) <= Int.max_value()
}

// No two courses share a name, and every scale or course that's named is there.
pub spec fn has_sound_names(enrollment: Enrollment, departure: Departure) -> Bool {
  courses = enrollment.courses
  (every later in 0..courses.size, earlier in 0..later {
    courses[earlier].name != courses[later].name
  })
    and (every course in courses { enrollment.scales.has(course.scale) })
    and every confirmation in departure.confirmations {
      any course in courses { course.name == confirmation.course }
    }
}

pub spec fn can_add_up_tuition(enrollment: Enrollment) -> Bool {
  enrollment.courses.sum(course => course.tuition.units) <= Int.max_value()
}

pub spec fn has_no_future_date(departure: Departure) -> Bool {
  (every confirmation in departure.confirmations { confirmation.on <= departure.as_of })
    and (every notice in departure.notices { notice <= departure.as_of })
    and if departure.last_attendance is some(attended) { attended <= departure.as_of }
}

pub spec fn has_course_day(enrollment: Enrollment, course: Course) -> Bool {
  any day: Day {
    course.dates.first.day_number() <= day <= course.dates.last.day_number()
      and not is_in_long_break(enrollment, day)
  }
}

// There's a course, and each one has a day outside the long breaks.
pub spec fn has_courses_with_days(enrollment: Enrollment) -> Bool {
  enrollment.courses.size > 0
    and every course in enrollment.courses { has_course_day(enrollment, course) }
}

// A course's length includes its days of leave, but not its long breaks.
pub spec fn length_of(enrollment: Enrollment, course: Course) -> Int {
  all_days().count(day => is_course_day(enrollment, [course], day))
}

pub spec fn has_room_for_trial(enrollment: Enrollment, course: Course) -> Bool {
  course.trial_days == 0 or course.trial_days < length_of(enrollment, course)
}

pub spec fn has_room_for_trials(enrollment: Enrollment) -> Bool {
  every course in enrollment.courses { has_room_for_trial(enrollment, course) }
}

pub spec fn has_no_early_attendance(enrollment: Enrollment, departure: Departure) -> Bool {
  if departure.last_attendance is some(attended) {
    any course in enrollment.courses { course.dates.first <= attended }
  }
}

// It's the first notice, and is after every course has ended. The student neither finished nor
// stayed away after a leave.
pub spec fn is_late_notice(enrollment: Enrollment, departure: Departure, notice: Date) -> Bool {
  departure.notices.has(notice)
    and (every other in departure.notices { notice <= other })
    and (every course in enrollment.courses { course.dates.last < notice })
    and not has_finished(enrollment, departure)
    and not stayed_away(enrollment, departure)
}

// The student never came back from a leave that began no later than the last meeting day.
pub spec fn stayed_away(enrollment: Enrollment, departure: Departure) -> Bool {
  any leave: Run {
    is_whole_leave(enrollment, leave)
      and (if departure.last_attendance is some(attended) { attended.day_number() < leave.last })
      and any day: Day { leave.first <= day and is_meeting_day(enrollment, day) }
  }
}

pub spec fn has_no_late_notice(enrollment: Enrollment, departure: Departure) -> Bool {
  every notice in departure.notices { not is_late_notice(enrollment, departure, notice) }
}

pub spec fn are_sound(enrollment: Enrollment, departure: Departure) -> Bool {
  has_sound_names(enrollment, departure)
    and can_add_up_tuition(enrollment)
    and has_no_future_date(departure)
    and has_courses_with_days(enrollment)
    and has_room_for_trials(enrollment)
    and has_no_early_attendance(enrollment, departure)
    and has_no_late_notice(enrollment, departure)
}

pub spec fn is_in_long_break(enrollment: Enrollment, day: Int) -> Bool {
  spans.in_long_run(enrollment.breaks.map(span => span.run()), enrollment.long_break_days, day)
}

// This asks about a date. `is_on_leave`, below, asks about a student's standing.
pub spec fn is_in_leave(enrollment: Enrollment, day: Int) -> Bool {
  spans.covers(enrollment.leaves.map(span => span.run()), day)
}

// The day is the last of a leave, and the student didn't attend on it or afterward.
pub spec fn ends_leave_without_return(
  enrollment: Enrollment,
  departure: Departure,
  day: Int,
) -> Bool {
  is_in_leave(enrollment, day)
    and not is_in_leave(enrollment, day + 1)
    and if departure.last_attendance is some(attended) { attended.day_number() < day }
}

// One of the courses covers the day, and it isn't in a long break.
pub spec fn is_course_day(enrollment: Enrollment, courses: [Course], day: Int) -> Bool {
  spans.covers(courses.map(course => course.dates.run()), day)
    and not is_in_long_break(enrollment, day)
}

pub spec fn is_counted_day(enrollment: Enrollment, courses: [Course], day: Int) -> Bool {
  is_course_day(enrollment, courses, day) and not is_in_leave(enrollment, day)
}

// A course day that's in no break, unless it belongs to a course whose days are all in breaks.
pub spec fn is_meeting_day(enrollment: Enrollment, day: Int) -> Bool {
  breaks = enrollment.breaks.map(span => span.run())
  is_course_day(enrollment, enrollment.courses, day)
    and (not spans.covers(breaks, day)
      or any run in enrollment.courses.map(course => course.dates.run()) {
        run.first <= day <= run.last and spans.covers_all(breaks, run.first, run.last)
      })
}

pub spec fn is_expected_day(enrollment: Enrollment, day: Int) -> Bool {
  is_meeting_day(enrollment, day) and not is_in_leave(enrollment, day)
}

pub spec fn is_completed(enrollment: Enrollment, courses: [Course], left: Int, day: Int) -> Bool {
  day <= left and is_counted_day(enrollment, courses, day)
}

// A course day that's after every completed day.
pub spec fn is_to_come(enrollment: Enrollment, courses: [Course], left: Int, day: Int) -> Bool {
  is_course_day(enrollment, courses, day)
    and every other in day..=left { not is_completed(enrollment, courses, left, other) }
}

// These two ask about each date once, so no date can count twice.
pub spec fn days_completed(enrollment: Enrollment, courses: [Course], left: Int) -> Int {
  all_days().count(day => is_completed(enrollment, courses, left, day))
}

pub spec fn days_scheduled(enrollment: Enrollment, courses: [Course], left: Int) -> Int {
  days_completed(enrollment, courses, left)
    + all_days().count(day => is_to_come(enrollment, courses, left, day))
}

// The courses whose days a course's scale is measured over.
pub spec fn period_of(enrollment: Enrollment, course: Course) -> [Course] {
  if enrollment.scales.get(course.scale) is some(scale) and scale.measured_over is :course {
    [course]
  } else {
    enrollment.courses
  }
}

// What the first step that hasn't been passed refunds, in hundredths of a percent.
pub spec fn share_refunded(scale: Scale, completed: Int, scheduled: Int) -> Int {
  step = scale.steps.first_where(
    step => completed * 10_000 <= step.through_percent.units * scheduled
  ) else return 0
  step.refund_percent.units
}

// The course has a trial, and the student hasn't completed more of its own days than that. So it's
// free before the trial begins too, or leaving later could increase its refund.
pub spec fn is_free(enrollment: Enrollment, course: Course, left: Int) -> Bool {
  course.trial_days > 0 and days_completed(enrollment, [course], left) <= course.trial_days
}

// A course's refund for a withdrawal that's effective on the day `left`, to the nearest cent.
pub spec fn cents_refunded(enrollment: Enrollment, course: Course, left: Int) -> Int {
  if is_free(enrollment, course, left) { return course.tuition.units }

  scale = enrollment.scales.get(course.scale) else return 0
  period = period_of(enrollment, course)
  share = share_refunded(
    scale,
    days_completed(enrollment, period, left),
    days_scheduled(enrollment, period, left),
  )
  (course.tuition.units * share + 5_000) / 10_000
}

pub spec fn drops_on(enrollment: Enrollment, course: Course, day: Int) -> Bool {
  cents_refunded(enrollment, course, day) < cents_refunded(enrollment, course, day - 1)
}

// The student attended on or after the term's last meeting day.
pub spec fn has_finished(enrollment: Enrollment, departure: Departure) -> Bool {
  departure.last_attendance is some(attended) and every day: Day {
    if is_meeting_day(enrollment, day) { day <= attended.day_number() }
  }
}

pub spec fn is_expected_from(enrollment: Enrollment, from: Int) -> Bool {
  any day: Day { day >= from and is_expected_day(enrollment, day) }
}

// `due` is the first day from `from` on when they're expected, or `otherwise` if there isn't one.
pub spec fn is_first_day_back(enrollment: Enrollment, from: Int, otherwise: Int, due: Int) -> Bool {
  if is_expected_from(enrollment, from) {
    due >= from
      and is_expected_day(enrollment, due)
      and every day in from..due { not is_expected_day(enrollment, day) }
  } else {
    due == otherwise
  }
}

// `end` is the last day of the leave that covers the term's last meeting day.
pub spec fn ends_leave_over_last_meeting(enrollment: Enrollment, end: Int) -> Bool {
  any last: Day {
    is_meeting_day(enrollment, last)
      and (every day: Day {
        if is_meeting_day(enrollment, day) { day <= last }
      })
      and last <= end
      and (every day in last..=end { is_in_leave(enrollment, day) })
      and not is_in_leave(enrollment, end + 1)
  }
}

// For a module that begins on the day `first`, the student is due on the first day from then on
// when they're expected. If there's none, it's the end of the leave over the last meeting day.
pub spec fn is_due_at_module(enrollment: Enrollment, first: Int, due: Int) -> Bool {
  if is_expected_from(enrollment, first) {
    is_first_day_back(enrollment, first, first, due)
  } else {
    ends_leave_over_last_meeting(enrollment, due)
  }
}

// Classes had met on one of the course's dates by the day `stopped`, even if that was in a leave.
pub spec fn has_begun(enrollment: Enrollment, course: Course, stopped: Int) -> Bool {
  any day: Day {
    course.dates.first.day_number() <= day <= course.dates.last.day_number()
      and day <= stopped
      and is_meeting_day(enrollment, day)
  }
}

// The day `first` is within the allowed gap of the end of a course that the student had begun. Only
// if they had begun none is it measured from the day that they stopped.
pub spec fn is_within_gap(enrollment: Enrollment, stopped: Int, first: Int) -> Bool {
  if any course in enrollment.courses { has_begun(enrollment, course, stopped) } {
    any course in enrollment.courses {
      has_begun(enrollment, course, stopped)
        and first - course.dates.last.day_number() <= enrollment.allowed_gap_days
    }
  } else {
    first - stopped <= enrollment.allowed_gap_days
  }
}

// The student has confirmed a course that they hadn't begun, and has given no notice since. Its
// first date is within the allowed gap.
pub spec fn is_confirmed_within_gap(
  enrollment: Enrollment,
  departure: Departure,
  course: Course,
) -> Bool {
  stopped = stopped_day(departure)
  first = course.dates.first.day_number()
  not has_begun(enrollment, course, stopped)
    and (any confirmation in departure.confirmations {
      confirmation.course == course.name and every notice in departure.notices {
        notice.day_number() <= confirmation.on.day_number()
      }
    })
    and is_within_gap(enrollment, stopped, first)
}

// The student is due back for the course on the day `due`, which hasn't passed.
pub spec fn is_awaited(
  enrollment: Enrollment,
  departure: Departure,
  course: Course,
  due: Int,
) -> Bool {
  first = course.dates.first.day_number()
  is_confirmed_within_gap(enrollment, departure, course)
    and is_due_at_module(enrollment, first, due)
    and departure.as_of.day_number() <= due
}

pub spec fn is_between_modules(enrollment: Enrollment, departure: Departure) -> Bool {
  any course in enrollment.courses, due: Day { is_awaited(enrollment, departure, course, due) }
}

// Leaves that overlap or touch are one leave.
pub spec fn is_whole_leave(enrollment: Enrollment, leave: Run) -> Bool {
  spans.is_whole_run(enrollment.leaves.map(span => span.run()), leave)
}

pub spec fn is_missed(enrollment: Enrollment, attended: Int, before: Int, day: Int) -> Bool {
  attended < day < before and is_expected_day(enrollment, day)
}

pub spec fn days_missed(enrollment: Enrollment, attended: Int, before: Int) -> Int {
  all_days().count(day => is_missed(enrollment, attended, before, day))
}

// The leave ends after the last attendance, and begins no later than the last meeting day. The
// student misses at most six days before it.
pub spec fn holds_off(enrollment: Enrollment, attended: Int, leave: Run) -> Bool {
  is_whole_leave(enrollment, leave)
    and attended < leave.last
    and (any day: Day { leave.first <= day and is_meeting_day(enrollment, day) })
    and days_missed(enrollment, attended, leave.first) <= 6
}

// The student gave a notice, and didn't attend on any later day.
pub spec fn has_notice_in_force(departure: Departure) -> Bool {
  any notice in departure.notices {
    if departure.last_attendance is some(attended) { attended <= notice }
  }
}

// No notice is in force. The student is due back on the day `due`, which hasn't passed, from the
// last leave that holds off their withdrawal.
pub spec fn is_on_leave_until(enrollment: Enrollment, departure: Departure, due: Int) -> Bool {
  stopped = stopped_day(departure)
  not has_notice_in_force(departure) and departure.as_of.day_number() <= due and any leave: Run {
    holds_off(enrollment, stopped, leave)
      and (every other: Run {
        if holds_off(enrollment, stopped, other) { other.last <= leave.last }
      })
      and is_first_day_back(enrollment, leave.last + 1, leave.last, due)
  }
}

pub spec fn is_on_leave(enrollment: Enrollment, departure: Departure) -> Bool {
  any due: Day { is_on_leave_until(enrollment, departure, due) }
}

// The share of aid that so many days earn, in tenths of a percent.
pub spec fn tenths_for(completed: Int, scheduled: Int) -> Int {
  if scheduled <= 0 { return 0 }
  rounded = (completed * 2000 + scheduled) / (2 * scheduled)
  if rounded > 600 { 1000 } else { rounded }
}

// The share that's earned by a withdrawal that's effective on the day `left`.
pub spec fn tenths_earned(enrollment: Enrollment, departure: Departure, left: Int) -> Int {
  if departure.last_attendance is none { return 0 }
  tenths_for(
    days_completed(enrollment, enrollment.courses, left),
    days_scheduled(enrollment, enrollment.courses, left),
  )
}

pub spec fn part_of(cents: Int, tenths: Int) -> Int { (cents * tenths + 500) / 1000 }

pub spec fn up_to(cents: Int, limit: Int) -> Int { max(0, min(cents, limit)) }

pub spec fn disbursed(aid: [Award], kind: Kind) -> Int {
  aid.sum(award => if award.kind == kind { award.disbursed.units } else { 0 })
}

pub spec fn pending(aid: [Award], kind: Kind) -> Int {
  aid.sum(award => if award.kind == kind { award.pending.units } else { 0 })
}

pub spec fn all_disbursed(aid: [Award]) -> Int { disbursed(aid, :loan) + disbursed(aid, :grant) }

pub spec fn all_aid(aid: [Award]) -> Int {
  all_disbursed(aid) + pending(aid, :loan) + pending(aid, :grant)
}

// What the school returns in all.
pub spec fn cents_returned(account: Account, tuition: Int, has_attended: Bool, tenths: Int) -> Int {
  if not has_attended { return all_disbursed(account.aid) }
  unearned = all_disbursed(account.aid) - part_of(all_aid(account.aid), tenths)
  up_to(unearned, part_of(tuition + account.fees.units, 1000 - tenths))
}

// What the school returns to one kind of award, if it returns `returned` in all.
pub spec fn returned_to(aid: [Award], kind: Kind, returned: Int) -> Int {
  ahead = if kind is :grant { disbursed(aid, :loan) } else { 0 }
  up_to(returned - ahead, disbursed(aid, kind))
}

// What the student has to repay to one kind of award, before any of it is forgiven.
pub spec fn owed_to(aid: [Award], kind: Kind, earned: Int, returned: Int) -> Int {
  rest = all_disbursed(aid) - earned - returned
  to_loans = up_to(rest, disbursed(aid, :loan) - returned_to(aid, :loan, returned))
  half_of_grants = (disbursed(aid, :grant) + pending(aid, :grant) + 1) / 2
  if kind is :loan { to_loans } else { max(0, rest - to_loans - half_of_grants) }
}

pub spec fn late_from(aid: [Award], kind: Kind, earned: Int) -> Int {
  ahead = if kind is :loan { pending(aid, :grant) } else { 0 }
  up_to(earned - all_disbursed(aid) - ahead, pending(aid, kind))
}

// In these three, an award takes what's left by those of its kind that are listed `before` it.
pub spec fn school_returns(aid: [Award], before: [Award], award: Award, returned: Int) -> Int {
  up_to(
    returned_to(aid, award.kind, returned) - disbursed(before, award.kind),
    award.disbursed.units,
  )
}

pub spec fn student_repays(
  aid: [Award],
  before: [Award],
  award: Award,
  earned: Int,
  returned: Int,
) -> Int {
  room_before = max(0, disbursed(before, award.kind) - returned_to(aid, award.kind, returned))
  room = award.disbursed.units - school_returns(aid, before, award, returned)
  owed = up_to(owed_to(aid, award.kind, earned, returned) - room_before, room)
  if award.kind is :grant and owed <= 5000 { 0 } else { owed }
}

pub spec fn due_late(aid: [Award], before: [Award], award: Award, earned: Int) -> Int {
  up_to(late_from(aid, award.kind, earned) - pending(before, award.kind), award.pending.units)
}
