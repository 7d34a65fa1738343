// The library's entry point. `assess` says whether a student withdrew, and what they get back.
part guarantees, harms, standing_harms, refund_harms, aid_harms, trial_harms

import json { Json }
import time { Date }
import ./accounts { Leaving, Settlement }
import ./aid
import ./calendar { Calendar, Meetings }
import ./departures
import ./leaves
import ./modules
import ./records { Account, Course, Departure, Enrollment, Problem }
import ./refunds { Drop, Schedule, Trial }
import ./refusals
import ./rules
import ./scales { Amount, Scale }
import ./spans { Day, Length, Run, Span }

// The counts are the term's. If the student hasn't withdrawn, they're as if they had.
pub data Assessment {
  standing: Standing,
  days_completed: Int,
  days_scheduled: Int,
  settlement: Settlement? = none,  // only for a withdrawal with an account
}

// Only a withdrawal has refunds.
pub type Standing = withdrew(Withdrawal) | between_modules(NextModule) | on_leave(Leave) | finished

pub Assessment is Json
pub Standing is Json { tag = :member("status") }

pub data Withdrawal { effective_date: Date, total_refund: Amount, courses: List<CourseRefund> }
pub data NextModule { course: Text, return_by: Date }
pub data Leave { return_by: Date }

// The counts are of the period that the course's scale is measured over.
pub data CourseRefund {
  course: Text,
  days_completed: Int,
  days_scheduled: Int,
  refund: Amount,
  earned: Amount,  // the rest of the tuition, which the school keeps
  drops: List<Drop>,
}

// Fails with a `records.Problem` if the records have a mistake.
pub fn assess(
  enrollment: Enrollment,
  departure: Departure,
  account: Account? = none,
) -> Assessment {
  // Sound records always get an answer, and a refusal names a mistake that's really there.
  claim never panics
  claim terminates
  claim succeeds
    == (rules.are_sound(enrollment, departure)
      and if account is some(given) { rules.is_sound_account(enrollment, given) })
  claim if fails Problem(problem) {
    rules.has_problem(enrollment, departure, problem)
      or (account is some(given) and rules.has_account_problem(enrollment, given, problem))
  }

  claim if succeeds {
    left = departures.effective_day(enrollment, departure)
    result.days_completed == rules.days_completed(enrollment, enrollment.courses, left)
      and result.days_scheduled == rules.days_scheduled(enrollment, enrollment.courses, left)
  }

  claim if succeeds { is_standing_of(result.standing, enrollment, departure) }

  // Each course is listed in order, with the refund and the drops that the rules give it.
  claim if succeeds and result.standing is :withdrew(withdrawal) {
    left = departures.effective_day(enrollment, departure)
    withdrawal.effective_date.day_number() == left
      and withdrawal.courses.size == enrollment.courses.size
      and every at, course in enrollment.courses {
        is_refund_of(withdrawal.courses[at], course, enrollment, left)
          and are_drops_of(withdrawal.courses[at].drops, course, enrollment)
      }
  }

  // No money is made or lost, and no refund drops on a day of leave or of a long break.
  claim if succeeds and result.standing is :withdrew(withdrawal) {
    withdrawal.total_refund == withdrawal.courses.sum(course => course.refund)
      and every at, course in enrollment.courses {
        splits_the_tuition(withdrawal.courses[at], course)
          and are_on_counted_days(withdrawal.courses[at].drops, course, enrollment)
      }
  }

  // Only a withdrawal with an account is settled.
  claim if succeeds {
    (result.settlement is not none) == (result.standing is :withdrew(_) and account is not none)
  }

  claim if succeeds and result.standing is :withdrew(withdrawal) and account is some(given) {
    result.settlement is some(settled)
      and is_settlement_of(settled, given, withdrawal, enrollment, departure)
  }

  // Of several mistakes, the first that's found is named, so the order of these checks matters.
  refusals.check_names_and_total_tuition(enrollment, departure)
  refusals.check_no_future_date(departure)
  term = enrollment.calendar_of(enrollment.courses)
  refusals.check_courses_have_days(enrollment, term)
  refusals.check_trial_lengths(enrollment, term)
  refusals.check_no_early_attendance(enrollment, departure)
  meetings = enrollment.meetings()
  refusals.check_no_late_notice(enrollment, departure, meetings)
  if account is some(given) { refusals.check_award_names_and_amounts(enrollment, given) }

  effective = departures.effective_day(enrollment, departure)
  proof counts_are_of_dates(enrollment, enrollment.courses, term, effective)
  progress = term.progress_on(effective)
  found = standing_of(enrollment, departure, term, meetings)
  settlement = if found is :withdrew(withdrawal) and account is some(given) {
    some(settlement_for(withdrawal, given, enrollment, departure, term))
  } else {
    none
  }

  Assessment {
    standing: found,
    days_completed: progress.completed,
    days_scheduled: progress.scheduled(),
    settlement,
  }
}

fn settlement_for(
  withdrawal: Withdrawal,
  account: Account,
  enrollment: Enrollment,
  departure: Departure,
  term: Calendar,
) -> Settlement {
  proved require term == enrollment.calendar_of(enrollment.courses), term.course_days.size > 0
  proved require rules.is_sound_account(enrollment, account)
  proved require withdrawal.total_refund.units
    <= enrollment.courses.sum(course => course.tuition.units)
  claim never panics
  claim is_settlement_of(result, account, withdrawal, enrollment, departure)

  proof counts_are_of_dates(
    enrollment,
    enrollment.courses,
    term,
    withdrawal.effective_date.day_number(),
  )
  prove every day: Day {
    aid.earns_all(term, day)
      == (rules.tenths_for(
        rules.days_completed(enrollment, enrollment.courses, day),
        rules.days_scheduled(enrollment, enrollment.courses, day),
      ) == 1000)
  } by {
    counts_are_of_dates(enrollment, enrollment.courses, term, day)
  }

  tuition = enrollment.tuition()
  leaving = Leaving {
    day: withdrawal.effective_date.day_number(),
    has_attended: departure.last_attendance is not none,
    tuition,
    tuition_earned: tuition - withdrawal.total_refund,
  }

  accounts.settle(account, term, leaving)
}

fn standing_of(
  enrollment: Enrollment,
  departure: Departure,
  term: Calendar,
  meetings: Meetings,
) -> Standing {
  proved require term == enrollment.calendar_of(enrollment.courses)
  proved require meetings == enrollment.meetings()
  proved require rules.has_sound_names(enrollment, departure), rules.can_add_up_tuition(enrollment)
  claim is_standing_of(result, enrollment, departure)

  // The calendar lists every meeting day, so the code and the rule ask about the same days.
  prove departures.has_finished(departure, meetings) == rules.has_finished(enrollment, departure)
  if departures.has_finished(departure, meetings) { return :finished }

  if modules.next_module(enrollment, departure, meetings) is some((course, due)) {
    next = NextModule { course: course.name, return_by: Date.from_day_number(due) }

    // Proving this apart from the other standings keeps the search short.
    prove is_next_module(next, enrollment, departure)
    return :between_modules(next)
  }

  if leaves.due_from_leave(enrollment, departure, meetings) is some(due) {
    return :on_leave(Leave { return_by: Date.from_day_number(due) })
  }

  :withdrew(withdrawal_on(departures.effective_day(enrollment, departure), enrollment, term))
}

fn withdrawal_on(day: Day, enrollment: Enrollment, term: Calendar) -> Withdrawal {
  proved require term == enrollment.calendar_of(enrollment.courses)
  proved require every course in enrollment.courses { enrollment.scales.has(course.scale) }
  proved require enrollment.courses.sum(course => course.tuition.units) <= Int.max_value()
  claim never panics
  claim result.effective_date.day_number() == day
  claim result.total_refund == result.courses.sum(course => course.refund)
  claim result.total_refund.units <= enrollment.courses.sum(course => course.tuition.units)
  claim result.courses.size == enrollment.courses.size
  claim every at, course in enrollment.courses { splits_the_tuition(result.courses[at], course) }

  claim every at, course in enrollment.courses {
    is_refund_of(result.courses[at], course, enrollment, day)
  } by {
    schedule = schedule_of(course, enrollment, term)
    counts_are_of_dates(enrollment, rules.period_of(enrollment, course), schedule.calendar, day)
    schedule_follows_the_rules(schedule, course, enrollment, day)
  }

  claim every at, course in enrollment.courses {
    are_drops_of(result.courses[at].drops, course, enrollment)
      and are_on_counted_days(result.courses[at].drops, course, enrollment)
  } by {
    schedule = schedule_of(course, enrollment, term)
    drops_follow_the_rules(schedule, course, enrollment, result.courses[at].drops)
  }

  courses = enrollment.courses.map(course => {
    refund_of(course.name, schedule_of(course, enrollment, term), day)
  })

  // No refund is more than its tuition, so their total can't overflow.
  prove every at, course in enrollment.courses {
    0 <= courses[at].refund.units <= course.tuition.units
  }

  prove courses.sum(course => course.refund.units)
    <= enrollment.courses.sum(course => course.tuition.units)

  Withdrawal {
    effective_date: Date.from_day_number(day),
    total_refund: courses.sum(course => course.refund),
    courses,
  }
}

fn schedule_of(course: Course, enrollment: Enrollment, term: Calendar) -> Schedule {
  claim if term == enrollment.calendar_of(enrollment.courses) {
    is_schedule_of(result, course, enrollment)
  }

  scale = enrollment.scales.get(course.scale) else panic("the records were checked")
  period = match scale.measured_over {
    :term => term
    :course => enrollment.calendar_of([course])
  }

  trial = Length.of(course.trial_days).map(days => Trial { days, course: course.dates.run() })
  Schedule { tuition: course.tuition, scale, calendar: period, trial }
}

fn refund_of(course: Str, schedule: Schedule, day: Day) -> CourseRefund {
  progress = schedule.calendar.progress_on(day)
  refund = schedule.refund_on(day)
  CourseRefund {
    course,
    days_completed: progress.completed,
    days_scheduled: progress.scheduled(),
    refund,
    earned: schedule.tuition - refund,
    drops: schedule.drops(),
  }
}
