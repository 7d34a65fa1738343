// What a trial must always do, and what it must leave alone. As src/harms.stet explains, the public
// claims are worded without src/rules.stet.
part of tuition

// A student pays nothing for a course if at most `trial_days` dates have gone by, from its first
// through the effective date, not counting leave.
pub proof fn leaving_during_a_trial_costs_nothing(
  enrollment: Enrollment,
  departure: Departure,
  at: Size,
) {
  require at < enrollment.courses.size, enrollment.courses[at].trial_days > 0
  claim if assess(enrollment, departure) returns found and found.standing is :withdrew(withdrawal) {
    course = enrollment.courses[at]
    left = withdrawal.effective_date.day_number()
    if calendar.all_days().count(day => has_gone_by(enrollment, course, left, day))
        <= course.trial_days {
      withdrawal.courses[at].refund == course.tuition and withdrawal.courses[at].earned == 0
    }
  }

  course = enrollment.courses[at]
  left = departures.effective_day(enrollment, departure)
  prove every day in calendar.all_days() {
    if rules.is_completed(enrollment, [course], left, day) {
      has_gone_by(enrollment, course, left, day)
    }
  }

  prove rules.days_completed(enrollment, [course], left)
    <= calendar.all_days().count(day => has_gone_by(enrollment, course, left, day))
}

spec fn has_gone_by(enrollment: Enrollment, course: Course, left: Int, day: Int) -> Bool {
  course.dates.run().first <= day <= left and not is_in_leave(enrollment, day)
}

spec fn differ_only_in_trials(one: Enrollment, other: Enrollment) -> Bool {
  identical(other, Enrollment { ..one, courses: other.courses })
    and other.courses.size == one.courses.size
    and every at, course in one.courses {
      other.courses[at] == Course { ..course, trial_days: other.courses[at].trial_days }
    }
}

proof fn trials_leave_the_dates(one: Enrollment, other: Enrollment, departure: Departure) {
  require differ_only_in_trials(one, other)
  claim one.calendar_of(one.courses) == other.calendar_of(other.courses)
  claim one.meetings() == other.meetings()
  claim departures.effective_day(one, departure) == departures.effective_day(other, departure)

  prove one.courses.map(course => course.dates.run())
    == other.courses.map(course => course.dates.run())
}

// A course's line in a withdrawal comes from its schedule alone.
proof fn listed_by_its_schedule(enrollment: Enrollment, departure: Departure, at: Size) {
  require at < enrollment.courses.size
  claim if assess(enrollment, departure) returns found and found.standing is :withdrew(withdrawal) {
    course = enrollment.courses[at]
    schedule = schedule_of(course, enrollment, enrollment.calendar_of(enrollment.courses))
    withdrawal.courses[at]
      == refund_of(course.name, schedule, departures.effective_day(enrollment, departure))
  }
}

// A course whose trial is the same is listed just the same, and one whose trial is added or made
// longer gets no less back. Its days are the same either way.
pub proof fn a_trial_only_raises_its_own_refund(
  one: Enrollment,
  other: Enrollment,
  departure: Departure,
  at: Size,
) {
  require differ_only_in_trials(one, other), at < one.courses.size
  require one.courses[at].trial_days <= other.courses[at].trial_days
  claim if assess(one, departure) returns first
      and first.standing is :withdrew(before)
      and assess(other, departure) returns second
      and second.standing is :withdrew(after) {
    after.courses[at].refund >= before.courses[at].refund
      and after.courses[at].days_completed == before.courses[at].days_completed
      and after.courses[at].days_scheduled == before.courses[at].days_scheduled
      and if one.courses[at].trial_days == other.courses[at].trial_days {
        after.courses[at] == before.courses[at]
      }
  }

  trials_leave_the_dates(one, other, departure)
  listed_by_its_schedule(one, departure, at)
  listed_by_its_schedule(other, departure, at)
  left = departures.effective_day(one, departure)
  if one.scales.has(one.courses[at].scale) {
    term = one.calendar_of(one.courses)
    prove one.calendar_of([one.courses[at]]) == other.calendar_of([other.courses[at]])
    plain = schedule_of(one.courses[at], one, term)
    tried = schedule_of(other.courses[at], other, term)
    prove tried == Schedule { ..plain, trial: tried.trial }
    prove tried.refund_on(left) >= plain.refund_on(left)
    prove if one.courses[at].trial_days == other.courses[at].trial_days { tried == plain }
  }
}

proof fn trials_leave_the_next_module(one: Enrollment, other: Enrollment, departure: Departure) {
  require differ_only_in_trials(one, other)

  spec first = modules.next_module(one, departure, one.meetings())
  spec second = modules.next_module(other, departure, other.meetings())
  claim match (first, second) {
    (some((before, due)), some((after, then))) =>
      before.name == after.name and before.dates == after.dates and due == then
    (none, none) => true
    else => false
  }

  prove every day: Int {
    rules.is_meeting_day(one, day) == rules.is_meeting_day(other, day)
      and rules.is_expected_day(one, day) == rules.is_expected_day(other, day)
  } by {
    prove one.courses.map(course => course.dates.run())
      == other.courses.map(course => course.dates.run())
  }

  stopped = departures.stopped_day(departure)
  prove every at in 0..one.courses.size {
    rules.has_begun(one, one.courses[at], stopped)
      == rules.has_begun(other, other.courses[at], stopped)
  }

  prove every day: Int {
    rules.is_within_gap(one, stopped, day) == rules.is_within_gap(other, stopped, day)
  }

  prove every at in 0..one.courses.size {
    rules.is_confirmed_within_gap(one, departure, one.courses[at])
      == rules.is_confirmed_within_gap(other, departure, other.courses[at])
  }

  prove every at in 0..one.courses.size, due: Day {
    rules.is_awaited(one, departure, one.courses[at], due)
      == rules.is_awaited(other, departure, other.courses[at], due)
  }
}

// A withdrawal has the same date, and any other standing is the very same.
pub proof fn a_trial_changes_no_standing_or_days(
  one: Enrollment,
  other: Enrollment,
  departure: Departure,
) {
  require differ_only_in_trials(one, other)
  claim if assess(one, departure) returns first and assess(other, departure) returns second {
    second.days_completed == first.days_completed
      and second.days_scheduled == first.days_scheduled
      and if first.standing is :withdrew(before) and second.standing is :withdrew(after) {
        after.effective_date == before.effective_date
      } else {
        second.standing == first.standing
      }
  }

  trials_leave_the_dates(one, other, departure)
  trials_leave_the_next_module(one, other, departure)
  meetings = one.meetings()
  prove leaves.due_from_leave(other, departure, meetings)
    == leaves.due_from_leave(one, departure, meetings)
}

// Of a settlement, a trial changes only the balance.
pub proof fn a_trial_changes_no_aid(
  one: Enrollment,
  other: Enrollment,
  departure: Departure,
  account: Account,
) {
  require differ_only_in_trials(one, other)
  claim if assess(one, departure, account) returns first
      and first.settlement is some(before)
      and assess(other, departure, account) returns second
      and second.settlement is some(after) {
    after == Settlement { ..before, balance: after.balance }
  }

  trials_leave_the_dates(one, other, departure)
  prove other.courses.sum(course => course.tuition.units)
    == one.courses.sum(course => course.tuition.units)
  term = one.calendar_of(one.courses)
  left = departures.effective_day(one, departure)
  prove every day: Day {
    rules.days_completed(one, one.courses, day) == rules.days_completed(other, other.courses, day)
      and rules.days_scheduled(one, one.courses, day)
        == rules.days_scheduled(other, other.courses, day)
  } by {
    counts_are_of_dates(one, one.courses, term, day)
    counts_are_of_dates(other, other.courses, term, day)
  }

  if assess(one, departure, account) returns first
      and first.settlement is some(before)
      and assess(other, departure, account) returns second
      and second.settlement is some(after) {
    prove after.percent_earned == before.percent_earned
    prove after.aid_earned == before.aid_earned
    prove after.fees_kept == before.fees_kept
    prove after.all_earned_on == before.all_earned_on
    prove after.awards == before.awards
  }
}
