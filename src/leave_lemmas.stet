// The longer steps in the proofs about leave.
part of leaves

pub proof fn first_day_back_is_listed(
  enrollment: Enrollment,
  meetings: Calendar,
  from: Int,
  otherwise: Day,
  due: Day,
) {
  require meetings == enrollment.meetings()
  claim rules.is_first_day_back(enrollment, from, otherwise, due)
    == (due == (meetings.counted_days.first_where(day => day >= from) else otherwise))

  prove every day: Day {
    meetings.counted_days.has(day) == rules.is_expected_in_class(enrollment, day)
  }
}

// `away` is some or all of a leave, and `class` is a meeting day that it begins by.
pub proof fn on_leave_until_a_class_is_missed(
  enrollment: Enrollment,
  departure: Departure,
  away: Run,
  class: Day,
) {
  require not rules.has_notice_in_force(departure), stopped_day(departure) < away.last
  require every day in away.first..=away.last { rules.is_in_leave(enrollment, day) }
  require rules.is_meeting_day(enrollment, class), away.first <= class
  require departure.as_of.day_number() <= max(away.last, class)
  require every day in stopped_day(departure) + 1..max(departure.as_of.day_number(), away.last) {
    not rules.is_expected_in_class(enrollment, day)
  }

  claim rules.is_on_leave(enrollment, departure)

  stopped = stopped_day(departure)
  today = departure.as_of.day_number()
  meetings = enrollment.meetings()
  leave_holds_if_nothing_is_missed(enrollment, stopped, away, class)
  latest = last_leave_holding_off(enrollment, stopped, meetings) else never
  due = meetings.counted_days.first_where(day => day > latest.last) else latest.last
  first_day_back_is_listed(enrollment, meetings, latest.last + 1, latest.last, due)
  if due < today {
    // Then they're never expected again, so `class` is in a later leave that holds as well.
    prove every day: Day {
      if day > stopped { not rules.is_expected_in_class(enrollment, day) }
    }

    leave_holds_if_nothing_is_missed(enrollment, stopped, Run { first: class, last: class }, class)
  }
}

proof fn leave_holds_if_nothing_is_missed(
  enrollment: Enrollment,
  attended: Day,
  away: Run,
  class: Day,
) {
  require attended < away.last, away.first <= class, rules.is_meeting_day(enrollment, class)
  require every day in away.first..=away.last { rules.is_in_leave(enrollment, day) }
  require every day in attended + 1..away.first { not rules.is_expected_in_class(enrollment, day) }
  claim any leave: Run {
    rules.holds_off(enrollment, attended, leave) and away.last <= leave.last
  }

  // The whole leave that `away` is part of begins no later, so nothing is missed before it either.
  leave = whole_leaves(enrollment).first_where(leave => leave.has(away.first)) else never
  prove rules.is_whole_leave(enrollment, leave) and away.last <= leave.last
}
