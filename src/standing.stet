// The effective date, and each reason why a student who stopped attending hasn't withdrawn.
import ./calendar { Calendar }
import ./records { Course, Departure, Enrollment }
import ./rules
import ./spans { Day, Run }

// How many days a student may miss before a leave. This allows for a weekly class.
const max_missed_days = 6

// The first notice or the last attendance, whichever is later. But a notice isn't a return from
// leave, so one that comes after a leave that the student never came back from is dated to its end.
pub fn effective_day(enrollment: Enrollment, departure: Departure) -> Day {
  spec is_attendance = departure.last_attendance?.day_number() == result
  spec is_dated_back = not departure.notices.is_empty()
    and rules.ends_leave_without_return(enrollment, departure, result)

  claim is_attendance
    or is_dated_back
    or any notice in departure.notices { notice.day_number() == result }
  claim if departure.last_attendance is some(attended) { attended.day_number() <= result }
  claim departure.notices.is_empty()
    or is_dated_back
    or any notice in departure.notices { notice.day_number() <= result }
  claim is_attendance or every notice in departure.notices { result <= notice.day_number() }
  claim every day: Day {
    if rules.ends_leave_without_return(enrollment, departure, day) { result <= day }
  }

  notice = first_notice(departure) else return stopped_day(departure)
  dated = min(notice, leave_without_return(enrollment, departure)?.last else notice)
  max(dated, departure.last_attendance?.day_number() else dated)
}

// The first leave that ends after the last attendance. Leaves that touch are one.
pub fn leave_without_return(enrollment: Enrollment, departure: Departure) -> Run? {
  claim if result is some(leave) {
    rules.is_whole_leave(enrollment, leave)
      and rules.ends_leave_without_return(enrollment, departure, leave.last)
  }

  claim every day: Day {
    if rules.ends_leave_without_return(enrollment, departure, day) {
      result is some(leave) and leave.last <= day
    }
  }

  leaves = whole_leaves(enrollment)
  some(attended) = departure.last_attendance else return leaves.first()
  leaves.first_where(leave => leave.last > attended.day_number())
}

// Attending for longer, or giving each notice later, never makes the effective date earlier.
pub proof fn later_dates_are_effective_later(
  enrollment: Enrollment,
  earlier: Departure,
  later: Departure,
) {
  require if earlier.last_attendance is some(attended) {
    later.last_attendance is some(again) and attended.day_number() <= again.day_number()
  }

  require earlier.notices.size == later.notices.size
  require every at, notice in earlier.notices {
    notice.day_number() <= later.notices[at].day_number()
  }

  claim effective_day(enrollment, earlier) <= effective_day(enrollment, later)
}

// If the student didn't come back from the leave that `away` is in, it lasts to the effective date.
pub proof fn effective_within_leave(enrollment: Enrollment, departure: Departure, away: Day) {
  require rules.is_in_leave(enrollment, away)
  require if departure.last_attendance is some(attended) { attended.day_number() < away }
  claim every day in away..=effective_day(enrollment, departure) {
    rules.is_in_leave(enrollment, day)
  }
}

fn first_notice(departure: Departure) -> Day? {
  departure.notices.map(notice => notice.day_number()).min()
}

// The last attendance, or the first notice of a student who never attended.
pub fn stopped_day(departure: Departure) -> Day {
  claim if departure.last_attendance is some(attended) {
    result == attended.day_number()
  } else {
    departure.notices.any(notice => notice.day_number() == result)
      and departure.notices.all(notice => result <= notice.day_number())
  }

  departure.last_attendance?.day_number() else first_notice(departure) else never
}

pub fn has_finished(departure: Departure, meetings: Calendar) -> Bool {
  departure.last_attendance is some(attended)
    and meetings.class_days.all(day => day <= attended.day_number())
}

// The earliest confirmed module that the student can still come back for, and the day that they're
// due there.
pub fn next_module(
  enrollment: Enrollment,
  departure: Departure,
  meetings: Calendar,
) -> (Course, Day)? {
  proved require meetings == enrollment.meetings()
  claim if result is some((next, due)) {
    enrollment.courses.has(next) and rules.is_awaited(enrollment, departure, next, due)
  }

  claim every course in enrollment.courses, due: Day {
    if rules.is_awaited(enrollment, departure, course, due) {
      result is some((next, _)) and next.dates.first.day_number() <= course.dates.first.day_number()
    }
  }

  // Of two that begin on the same day, it's the one that's listed first.
  claim if result is some((next, _)) {
    any at in 0..enrollment.courses.size {
      enrollment.courses[at] == next and every earlier in 0..at, due: Day {
        if rules.is_awaited(enrollment, departure, enrollment.courses[earlier], due) {
          next.dates.first.day_number() < enrollment.courses[earlier].dates.first.day_number()
        }
      }
    }
  }

  leave_end = end_of_leave_over_last_class(enrollment, meetings)
  prove every course in enrollment.courses, due: Day {
    rules.is_due_at_module(enrollment, course.dates.first.day_number(), due)
      == (due_at(course, meetings, leave_end) == due)
  }

  stopped = stopped_day(departure)
  today = departure.as_of.day_number()
  gap_start = end_of_begun_courses(enrollment, stopped, meetings) else stopped
  awaited = enrollment.courses.filter(course => {
    not has_begun(course, stopped, meetings)
      and course.dates.first.day_number() - gap_start <= enrollment.allowed_gap_days
      and is_confirmed(departure, course)
      and due_at(course, meetings, leave_end) is some(due)
      and today <= due
  })

  prove every course in enrollment.courses {
    rules.is_confirmed_within_gap(enrollment, departure, course)
      == (not has_begun(course, stopped, meetings)
        and course.dates.first.day_number() - gap_start <= enrollment.allowed_gap_days
        and is_confirmed(departure, course))
  }

  proof filter_keeps_order(
    enrollment.courses,
    course => rules.is_confirmed_within_gap(enrollment, departure, course)
      and due_at(course, meetings, leave_end) is some(due)
      and today <= due,
    awaited,
  )

  next = try awaited.min_by(course => course.dates.first.day_number())
  (next, due_at(next, meetings, leave_end) else never)
}

// Whatever is kept from before a course is still before it.
proof fn filter_keeps_order(courses: [Course], keeps: fn(Course) -> Bool, kept: [Course]) {
  require kept == courses.filter(keeps)
  claim every place in 0..kept.size {
    any at in 0..courses.size {
      courses[at] == kept[place] and every earlier in 0..at {
        if keeps(courses[earlier]) {
          any sooner in 0..place { kept[sooner] == courses[earlier] }
        }
      }
    }
  }

  decreases courses.size

  if courses.size > 0 {
    rest = courses[..courses.size - 1]
    filter_keeps_order(rest, keeps, rest.filter(keeps))
  }
}

// A course is begun on its first day of class, whether or not the student is on leave that day.
fn has_begun(course: Course, stopped: Day, meetings: Calendar) -> Bool {
  claim result == any day in meetings.class_days { course.dates.run().has(day) and day <= stopped }

  run = course.dates.run()
  run.first <= stopped and meetings.has_class_during(Run { ..run, last: min(run.last, stopped) })
}

// The latest last date of the courses that had begun by `stopped`, if any had.
fn end_of_begun_courses(enrollment: Enrollment, stopped: Day, meetings: Calendar) -> Day? {
  proved require meetings == enrollment.meetings()
  claim if result is some(end) {
    any course in enrollment.courses {
      rules.has_begun(enrollment, course, stopped) and end == course.dates.last.day_number()
    }
  }

  claim every course in enrollment.courses {
    if rules.has_begun(enrollment, course, stopped) {
      result is some(end) and end >= course.dates.last.day_number()
    }
  }

  begun = enrollment.courses.filter(course => has_begun(course, stopped, meetings))
  begun.map(course => course.dates.last.day_number()).max()
}

// A notice takes back a confirmation from an earlier day.
fn is_confirmed(departure: Departure, course: Course) -> Bool {
  departure.confirmations.any(confirmation => {
    confirmation.course == course.name
      and departure.notices.all(notice => notice.day_number() <= confirmation.on.day_number())
  })
}

// The day by which a student has to be back for a module. A break or a leave at its start puts it
// off. If every class that's left is in a leave, it's `leave_end`.
fn due_at(course: Course, meetings: Calendar, leave_end: Day?) -> Day? {
  first = course.dates.first.day_number()
  meetings.counted_days.first_where(day => day >= first) else leave_end
}

// The last day of the leave that covers the term's last day of class, if one does.
fn end_of_leave_over_last_class(enrollment: Enrollment, meetings: Calendar) -> Day? {
  proved require meetings == enrollment.meetings()
  claim every day: Day {
    rules.ends_leave_over_last_class(enrollment, day) == (result == day)
  }

  last_meeting = try meetings.class_days.last()
  whole_leaves(enrollment).first_where(leave => leave.has(last_meeting))?.last
}

// If the student is on leave, returns the day by which they have to be back. That's the first
// meeting day after the last leave that holds off their withdrawal, or that leave's last day if the
// term has no more.
pub fn due_from_leave(enrollment: Enrollment, departure: Departure, meetings: Calendar) -> Day? {
  proved require meetings == enrollment.meetings()
  claim if result is some(due) { rules.is_away(enrollment, departure, due) }
  claim if result is none { not rules.is_on_leave(enrollment, departure) }

  // A notice ends a leave, unless the student came to class on a later day.
  stopped = stopped_day(departure)
  if departure.notices.any(notice => notice.day_number() >= stopped) { return none }

  latest = try last_leave_holding_off(enrollment, stopped, meetings)
  due = meetings.counted_days.first_where(day => day > latest.last) else latest.last
  prove every day: Day {
    rules.is_first_day_back(enrollment, latest.last + 1, latest.last, day) == (day == due)
  } by {
    first_day_back_is_listed(enrollment, meetings, latest.last + 1, latest.last, day)
  }

  if departure.as_of.day_number() <= due { due } else { none }
}

// This doesn't depend on the date of the assessment, so waiting can't undo a withdrawal.
fn last_leave_holding_off(enrollment: Enrollment, attended: Day, meetings: Calendar) -> Run? {
  proved require meetings == enrollment.meetings()
  claim if result is some(latest) { rules.holds_off(enrollment, attended, latest) }
  claim every leave: Run {
    if rules.holds_off(enrollment, attended, leave) {
      result is some(latest) and leave.last <= latest.last
    }
  }

  prove every before: Day {
    meetings.counted_between(attended, before) == rules.days_missed(enrollment, attended, before)
  } by {
    calendar.each_date_counts_once(
      meetings.counted_days,
      day => attended < day < before,
      day => rules.is_missed(enrollment, attended, before, day),
    )
  }

  last_meeting = try meetings.class_days.last()
  whole_leaves(enrollment).last_where(leave => {
    leave.last > attended
      and leave.first <= last_meeting
      and meetings.counted_between(attended, leave.first) <= max_missed_days
  })
}

// The leaves in order, with those that overlap or touch made into one.
fn whole_leaves(enrollment: Enrollment) -> List<Run> {
  claim spans.are_apart(result)
  claim every day: Int {
    spans.covers(result, day) == rules.is_in_leave(enrollment, day)
  }

  claim every leave: Run { result.has(leave) == rules.is_whole_leave(enrollment, leave) }

  records = enrollment.leaves.map(leave => leave.run())
  merged = spans.merge(records)
  prove every leave: Run { merged.has(leave) == spans.is_whole_run(records, leave) } by {
    spans.merged_runs_are_whole(records, merged, leave)
  }

  merged
}

proof fn first_day_back_is_listed(
  enrollment: Enrollment,
  meetings: Calendar,
  from: Int,
  otherwise: Day,
  due: Day,
) {
  require meetings == enrollment.meetings()
  claim rules.is_first_day_back(enrollment, from, otherwise, due)
    == (due == (meetings.counted_days.first_where(day => day >= from) else otherwise))

  prove every day: Day {
    meetings.counted_days.has(day) == rules.is_expected_in_class(enrollment, day)
  }
}

// `first` is a module's first date, and `class` is a meeting day from then on.
pub proof fn not_overdue_until_a_class_is_missed(
  enrollment: Enrollment,
  first: Day,
  today: Day,
  class: Day,
) {
  require rules.is_meeting_day(enrollment, class), first <= class
  require every day in first..today { not rules.is_expected_in_class(enrollment, day) }
  require today <= class or every day in class..=today { rules.is_in_leave(enrollment, day) }
  claim any due: Day {
    today <= due and rules.is_due_at_module(enrollment, first, due)
  }

  meetings = enrollment.meetings()
  if meetings.counted_days.first_where(day => day >= first) is some(due) {
    first_day_back_is_listed(enrollment, meetings, first, first, due)
  } else {
    // Then every class that's left is in a leave, and so is the last.
    last_meeting = meetings.class_days.last() else never
    leave = whole_leaves(enrollment).first_where(leave => leave.has(last_meeting)) else never
    prove rules.is_whole_leave(enrollment, leave)
    prove rules.ends_leave_over_last_class(enrollment, leave.last)
  }
}

// `away` is some or all of a leave, and `class` is a meeting day that it begins by.
pub proof fn on_leave_until_a_class_is_missed(
  enrollment: Enrollment,
  departure: Departure,
  away: Run,
  class: Day,
) {
  require not rules.has_notice_in_force(departure), stopped_day(departure) < away.last
  require every day in away.first..=away.last { rules.is_in_leave(enrollment, day) }
  require rules.is_meeting_day(enrollment, class), away.first <= class
  require departure.as_of.day_number() <= max(away.last, class)
  require every day in stopped_day(departure) + 1..max(departure.as_of.day_number(), away.last) {
    not rules.is_expected_in_class(enrollment, day)
  }

  claim rules.is_on_leave(enrollment, departure)

  stopped = stopped_day(departure)
  today = departure.as_of.day_number()
  meetings = enrollment.meetings()
  leave_holds_if_nothing_is_missed(enrollment, stopped, away, class)
  latest = last_leave_holding_off(enrollment, stopped, meetings) else never
  due = meetings.counted_days.first_where(day => day > latest.last) else latest.last
  first_day_back_is_listed(enrollment, meetings, latest.last + 1, latest.last, due)
  if due < today {
    // Then they're never expected again, so `class` is in a later leave that holds as well.
    prove every day: Day {
      if day > stopped { not rules.is_expected_in_class(enrollment, day) }
    }

    leave_holds_if_nothing_is_missed(enrollment, stopped, Run { first: class, last: class }, class)
  }
}

proof fn leave_holds_if_nothing_is_missed(
  enrollment: Enrollment,
  attended: Day,
  away: Run,
  class: Day,
) {
  require attended < away.last, away.first <= class, rules.is_meeting_day(enrollment, class)
  require every day in away.first..=away.last { rules.is_in_leave(enrollment, day) }
  require every day in attended + 1..away.first { not rules.is_expected_in_class(enrollment, day) }
  claim any leave: Run {
    rules.holds_off(enrollment, attended, leave) and away.last <= leave.last
  }

  // The whole leave that `away` is part of begins no later, so nothing is missed before it either.
  leave = whole_leaves(enrollment).first_where(leave => leave.has(away.first)) else never
  prove rules.is_whole_leave(enrollment, leave) and away.last <= leave.last
}
