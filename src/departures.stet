// When a student left: the day that they stopped, whether that finished the term, and the effective
// date of a withdrawal.
import ./calendar { Meetings }
import ./leaves { leave_without_return }
import ./records { Departure, Enrollment }
import ./rules
import ./spans { Day }

// The last attendance, or the first notice of a student who never attended.
pub fn stopped_day(departure: Departure) -> Day {
  claim if departure.last_attendance is some(attended) {
    result == attended.day_number()
  } else {
    departure.notices.any(notice => notice.day_number() == result)
      and departure.notices.all(notice => result <= notice.day_number())
  }

  departure.last_attendance?.day_number() else first_notice(departure) else never
}

fn first_notice(departure: Departure) -> Day? {
  departure.notices.map(notice => notice.day_number()).min()
}

pub fn has_finished(departure: Departure, meetings: Meetings) -> Bool {
  departure.last_attendance is some(attended)
    and meetings.meeting_days.all(day => day <= attended.day_number())
}

// The first notice or the last attendance, whichever is later. But a notice isn't a return from
// leave, so one that comes after a leave that the student never came back from is dated to its end.
pub fn effective_day(enrollment: Enrollment, departure: Departure) -> Day {
  spec is_attendance = departure.last_attendance?.day_number() == result
  spec is_dated_back = not departure.notices.is_empty()
    and rules.ends_leave_without_return(enrollment, departure, result)

  claim is_attendance
    or is_dated_back
    or any notice in departure.notices { notice.day_number() == result }
  claim if departure.last_attendance is some(attended) { attended.day_number() <= result }
  claim departure.notices.is_empty()
    or is_dated_back
    or any notice in departure.notices { notice.day_number() <= result }
  claim is_attendance or every notice in departure.notices { result <= notice.day_number() }
  claim every day: Day {
    if rules.ends_leave_without_return(enrollment, departure, day) { result <= day }
  }

  notice = first_notice(departure) else return stopped_day(departure)
  dated = min(notice, leave_without_return(enrollment, departure)?.last else notice)
  max(dated, departure.last_attendance?.day_number() else dated)
}

// Attending for longer, or giving each notice later, never makes the effective date earlier.
pub proof fn later_dates_are_effective_later(
  enrollment: Enrollment,
  earlier: Departure,
  later: Departure,
) {
  require if earlier.last_attendance is some(attended) {
    later.last_attendance is some(again) and attended.day_number() <= again.day_number()
  }

  require earlier.notices.size == later.notices.size
  require every at, notice in earlier.notices {
    notice.day_number() <= later.notices[at].day_number()
  }

  claim effective_day(enrollment, earlier) <= effective_day(enrollment, later)
}

// If the student didn't come back from the leave that `in_leave` is in, it lasts to the effective
// date.
pub proof fn effective_within_leave(enrollment: Enrollment, departure: Departure, in_leave: Day) {
  require rules.is_in_leave(enrollment, in_leave)
  require if departure.last_attendance is some(attended) { attended.day_number() < in_leave }
  claim every day in in_leave..=effective_day(enrollment, departure) {
    rules.is_in_leave(enrollment, day)
  }
}
