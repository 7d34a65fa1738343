// The longer steps in the proofs about leave.
part of leaves

pub proof fn first_day_back_is_listed(
  enrollment: Enrollment,
  meetings: Meetings,
  from: Int,
  otherwise: Day,
  due: Day,
) {
  require meetings == enrollment.meetings()
  claim rules.is_first_day_back(enrollment, from, otherwise, due)
    == (due == (meetings.expected_days.first_where(day => day >= from) else otherwise))

  prove every day: Day {
    meetings.expected_days.has(day) == rules.is_expected_day(enrollment, day)
  }
}

// `stretch` is some or all of a leave, and `meeting` is a meeting day that it begins by.
pub proof fn on_leave_until_a_class_is_missed(
  enrollment: Enrollment,
  departure: Departure,
  stretch: Run,
  meeting: Day,
) {
  require not rules.has_notice_in_force(departure), stopped_day(departure) < stretch.last
  require every day in stretch.first..=stretch.last { rules.is_in_leave(enrollment, day) }
  require rules.is_meeting_day(enrollment, meeting), stretch.first <= meeting
  require departure.as_of.day_number() <= max(stretch.last, meeting)
  require every day in stopped_day(departure) + 1..max(departure.as_of.day_number(), stretch.last) {
    not rules.is_expected_day(enrollment, day)
  }

  claim rules.is_on_leave(enrollment, departure)

  stopped = stopped_day(departure)
  today = departure.as_of.day_number()
  meetings = enrollment.meetings()
  leave_holds_if_nothing_is_missed(enrollment, stopped, stretch, meeting)
  latest = last_leave_holding_off(enrollment, stopped, meetings) else never
  due = meetings.expected_days.first_where(day => day > latest.last) else latest.last
  first_day_back_is_listed(enrollment, meetings, latest.last + 1, latest.last, due)
  if due < today {
    // Then they're never expected again, so `meeting` is in a later leave that holds as well.
    prove every day: Day {
      if day > stopped { not rules.is_expected_day(enrollment, day) }
    }

    leave_holds_if_nothing_is_missed(
      enrollment,
      stopped,
      Run { first: meeting, last: meeting },
      meeting,
    )
  }
}

proof fn leave_holds_if_nothing_is_missed(
  enrollment: Enrollment,
  attended: Day,
  stretch: Run,
  meeting: Day,
) {
  require attended < stretch.last,
    stretch.first <= meeting,
    rules.is_meeting_day(enrollment, meeting)
  require every day in stretch.first..=stretch.last { rules.is_in_leave(enrollment, day) }
  require every day in attended + 1..stretch.first { not rules.is_expected_day(enrollment, day) }
  claim any leave: Run {
    rules.holds_off(enrollment, attended, leave) and stretch.last <= leave.last
  }

  // The whole leave that it's part of begins no later, so nothing is missed before that either.
  leave = whole_leaves(enrollment).first_where(leave => leave.has(stretch.first)) else never
  prove rules.is_whole_leave(enrollment, leave) and stretch.last <= leave.last
}
