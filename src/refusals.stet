// Every refusal of the records. Each check fails with a `Problem` for the mistakes in its name.
import time { Date }
import ./calendar { Calendar, Meetings }
import ./departures { has_finished }
import ./leaves { leave_without_return }
import ./records { Account, Course, Departure, Enrollment, Problem }
import ./rules
import ./scales { Amount }

// These two share a pass over the courses, so that it's the first faulty course that's refused.
pub fn check_names_and_total_tuition(enrollment: Enrollment, departure: Departure) {
  claim succeeds
    == (rules.has_sound_names(enrollment, departure) and rules.can_add_up_tuition(enrollment))
  claim if fails Problem(problem) { rules.has_problem(enrollment, departure, problem) }

  var names = Set<Text>()
  var total: Amount = 0
  for at, course in enrollment.courses {
    invariant total.units == enrollment.courses[..at].sum(done => done.tuition.units)
    invariant every name: Text {
      names.has(name) == any done in enrollment.courses[..at] { done.name == name }
    }

    if not names.add(course.name) { fail Problem.repeated_course(course.name) }
    if not enrollment.scales.has(course.scale) { fail Problem.unknown_scale(course.scale) }
    total = total.checked_add(course.tuition) else fail Problem.tuition_too_large
  }

  for confirmation in departure.confirmations {
    if not names.has(confirmation.course) { fail Problem.unknown_course(confirmation.course) }
  }
}

// A mistyped year here would otherwise take away the whole refund.
pub fn check_no_future_date(departure: Departure) {
  claim succeeds == rules.has_no_future_date(departure)
  claim if fails Problem(problem) {
    problem is :future_date(date) and rules.is_future_date(departure, date)
  }

  for date in dates_in(departure) {
    if date > departure.as_of { fail Problem.future_date(date) }
  }
}

fn dates_in(departure: Departure) -> List<Date> {
  var dates = departure.notices + departure.confirmations.map(confirmation => confirmation.on)
  if departure.last_attendance is some(date) { dates.push(date) }
  dates
}

// A course with no day outside the long breaks could never be earned, even if it was taken.
pub fn check_courses_have_days(enrollment: Enrollment, term: Calendar) {
  proved require term == enrollment.calendar_of(enrollment.courses)
  claim succeeds == rules.has_courses_with_days(enrollment)
  claim if fails Problem(problem) { rules.has_course_problem(enrollment, problem) }

  prove every course in enrollment.courses {
    term.has_course_day_during(course.dates.run()) == rules.has_course_day(enrollment, course)
  }

  if term.course_days.is_empty() { fail Problem.no_class_days }
  prove rules.is_course_day(enrollment, enrollment.courses, term.course_days[0])
  prove any course in enrollment.courses { rules.has_course_day(enrollment, course) }

  for course in enrollment.courses {
    if not term.has_course_day_during(course.dates.run()) {
      fail Problem.course_in_long_break(course.name)
    }
  }
}

// A course whose trial takes up all of its days could never be earned.
pub fn check_trial_lengths(enrollment: Enrollment, term: Calendar) {
  proved require term == enrollment.calendar_of(enrollment.courses)
  claim succeeds == rules.has_room_for_trials(enrollment)
  claim if fails Problem(problem) { rules.has_course_problem(enrollment, problem) }

  prove every course in enrollment.courses {
    term.course_days_during(course.dates.run()) == rules.length_of(enrollment, course)
  } by {
    calendar.each_date_counts_once(
      term.course_days,
      day => course.dates.run().has(day),
      day => rules.is_course_day(enrollment, [course], day),
    )
  }

  too_long = enrollment.courses.first_where(course => {
    course.trial_days > 0 and course.trial_days >= term.course_days_during(course.dates.run())
  })

  if too_long is some(course) { fail Problem.trial_too_long(course.name) }
}

// A mistyped year here would otherwise refund the whole term.
pub fn check_no_early_attendance(enrollment: Enrollment, departure: Departure) {
  proved require enrollment.courses.size > 0
  claim succeeds == rules.has_no_early_attendance(enrollment, departure)
  claim if fails Problem(problem) { rules.has_problem(enrollment, departure, problem) }

  attended = departure.last_attendance else return
  if enrollment.courses.all(course => attended < course.dates.first) {
    fail Problem.early_attendance(attended)
  }
}

// A first notice that's after every course would complete the term, however early the student
// stopped coming. It's harmless if they finished, or if it's dated back to a leave.
pub fn check_no_late_notice(enrollment: Enrollment, departure: Departure, meetings: Meetings) {
  proved require meetings == enrollment.meetings()
  claim succeeds == rules.has_no_late_notice(enrollment, departure)
  claim if fails Problem(problem) { rules.has_problem(enrollment, departure, problem) }

  notice = departure.notices.min() else return
  if enrollment.courses.all(course => course.dates.last < notice)
      and not has_finished(departure, meetings)
      and not stayed_away(enrollment, departure, meetings) {
    fail Problem.late_notice(notice)
  }
}

// The student never came back from a leave that began by the last meeting day.
fn stayed_away(enrollment: Enrollment, departure: Departure, meetings: Meetings) -> Bool {
  proved require meetings == enrollment.meetings()
  claim result == rules.stayed_away(enrollment, departure)

  last_meeting = meetings.meeting_days.last() else return false
  leave = leave_without_return(enrollment, departure) else return false
  leave.first <= last_meeting
}

// Every sum in a settlement is part of the total that's checked here, so none can overflow.
pub fn check_award_names_and_amounts(enrollment: Enrollment, account: Account) {
  proved require enrollment.courses.sum(course => course.tuition.units) <= Int.max_value()
  claim succeeds == rules.is_sound_account(enrollment, account)
  claim if fails Problem(problem) { rules.has_account_problem(enrollment, account, problem) }

  var names = Set<Text>()
  var total = plus(plus(plus(enrollment.tuition(), account.fees), account.paid), account.paid_out)
  for at, award in account.aid {
    invariant total.units + rules.all_aid(account.aid[at..]) == rules.all_cents(enrollment, account)
    invariant every name: Text {
      names.has(name) == any done in account.aid[..at] { done.name == name }
    }

    if not names.add(award.name) { fail Problem.repeated_award(award.name) }
    total = plus(plus(total, award.disbursed), award.pending)
  }
}

fn plus(total: Amount, more: Amount) -> Amount {
  total.checked_add(more) else fail Problem.amounts_too_large
}
