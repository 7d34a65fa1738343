// Approved leave: which leaves hold off a withdrawal, and when the student is due back.
part leave_lemmas

import ./calendar { Meetings }
import ./departures { stopped_day }
import ./records { Departure, Enrollment }
import ./rules
import ./spans { Day, Run }

// How many days a student may miss before a leave. This allows for a weekly class.
const max_missed_days = 6

// If the student is on leave, returns the day by which they have to be back. That's the first
// meeting day after the last leave that holds off their withdrawal, or that leave's last day if the
// term has no more.
pub fn due_from_leave(enrollment: Enrollment, departure: Departure, meetings: Meetings) -> Day? {
  proved require meetings == enrollment.meetings()
  claim if result is some(due) { rules.is_on_leave_until(enrollment, departure, due) }
  claim if result is none { not rules.is_on_leave(enrollment, departure) }

  // A notice ends a leave, unless the student came to class on a later day.
  stopped = stopped_day(departure)
  if departure.notices.any(notice => notice.day_number() >= stopped) { return none }

  latest = try last_leave_holding_off(enrollment, stopped, meetings)
  due = meetings.expected_days.first_where(day => day > latest.last) else latest.last
  prove every day: Day {
    rules.is_first_day_back(enrollment, latest.last + 1, latest.last, day) == (day == due)
  } by {
    first_day_back_is_listed(enrollment, meetings, latest.last + 1, latest.last, day)
  }

  if departure.as_of.day_number() <= due { due } else { none }
}

// This doesn't depend on the date of the assessment, so waiting can't undo a withdrawal.
fn last_leave_holding_off(enrollment: Enrollment, attended: Day, meetings: Meetings) -> Run? {
  proved require meetings == enrollment.meetings()
  claim if result is some(latest) { rules.holds_off(enrollment, attended, latest) }
  claim every leave: Run {
    if rules.holds_off(enrollment, attended, leave) {
      result is some(latest) and leave.last <= latest.last
    }
  }

  prove every before: Day {
    meetings.expected_between(attended, before) == rules.days_missed(enrollment, attended, before)
  } by {
    calendar.each_date_counts_once(
      meetings.expected_days,
      day => attended < day < before,
      day => rules.is_missed(enrollment, attended, before, day),
    )
  }

  last_meeting = try meetings.meeting_days.last()
  whole_leaves(enrollment).last_where(leave => {
    leave.last > attended
      and leave.first <= last_meeting
      and meetings.expected_between(attended, leave.first) <= max_missed_days
  })
}

// The first leave that ends after the last attendance. Leaves that touch are one.
pub fn leave_without_return(enrollment: Enrollment, departure: Departure) -> Run? {
  claim if result is some(leave) {
    rules.is_whole_leave(enrollment, leave)
      and rules.ends_leave_without_return(enrollment, departure, leave.last)
  }

  claim every day: Day {
    if rules.ends_leave_without_return(enrollment, departure, day) {
      result is some(leave) and leave.last <= day
    }
  }

  leaves = whole_leaves(enrollment)
  some(attended) = departure.last_attendance else return leaves.first()
  leaves.first_where(leave => leave.last > attended.day_number())
}

// The last day of the leave that covers the term's last meeting day, if one does.
pub fn end_of_leave_over_last_meeting(enrollment: Enrollment, meetings: Meetings) -> Day? {
  proved require meetings == enrollment.meetings()
  claim every day: Day {
    rules.ends_leave_over_last_meeting(enrollment, day) == (result == day)
  }

  last_meeting = try meetings.meeting_days.last()
  whole_leaves(enrollment).first_where(leave => leave.has(last_meeting))?.last
}

// The leaves in order, with those that overlap or touch made into one.
pub fn whole_leaves(enrollment: Enrollment) -> List<Run> {
  claim spans.are_apart(result)
  claim every day: Int {
    spans.covers(result, day) == rules.is_in_leave(enrollment, day)
  }

  claim every leave: Run { result.has(leave) == rules.is_whole_leave(enrollment, leave) }

  records = enrollment.leaves.map(leave => leave.run())
  merged = spans.merge(records)
  prove every leave: Run { merged.has(leave) == spans.is_whole_run(records, leave) } by {
    spans.merged_runs_are_whole(records, merged, leave)
  }

  merged
}
