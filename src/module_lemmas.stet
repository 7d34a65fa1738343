// The longer steps in the proofs about modules.
part of modules

// Whatever is kept from before a course is still before it.
proof fn filter_keeps_order(courses: [Course], keeps: fn(Course) -> Bool, kept: [Course]) {
  require kept == courses.filter(keeps)
  claim every place in 0..kept.size {
    any at in 0..courses.size {
      courses[at] == kept[place] and every earlier in 0..at {
        if keeps(courses[earlier]) {
          any sooner in 0..place { kept[sooner] == courses[earlier] }
        }
      }
    }
  }

  decreases courses.size

  if courses.size > 0 {
    rest = courses[..courses.size - 1]
    filter_keeps_order(rest, keeps, rest.filter(keeps))
  }
}

// `first` is a module's first date, and `meeting` is a meeting day from then on.
pub proof fn not_overdue_until_a_class_is_missed(
  enrollment: Enrollment,
  first: Day,
  today: Day,
  meeting: Day,
) {
  require rules.is_meeting_day(enrollment, meeting), first <= meeting
  require every day in first..today { not rules.is_expected_day(enrollment, day) }
  require today <= meeting or every day in meeting..=today { rules.is_in_leave(enrollment, day) }
  claim any due: Day {
    today <= due and rules.is_due_at_module(enrollment, first, due)
  }

  meetings = enrollment.meetings()
  if meetings.expected_days.first_where(day => day >= first) is some(due) {
    first_day_back_is_listed(enrollment, meetings, first, first, due)
  } else {
    // Then every meeting day that's left is in a leave, and so is the last.
    last_meeting = meetings.meeting_days.last() else never
    leave = whole_leaves(enrollment).first_where(leave => leave.has(last_meeting)) else never
    prove rules.is_whole_leave(enrollment, leave)
    prove rules.ends_leave_over_last_meeting(enrollment, leave.last)
  }
}
