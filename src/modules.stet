// Whether a student is only between modules, and when they're due at the next.
part module_lemmas

import ./calendar { Calendar }
import ./leaves { end_of_leave_over_last_class, first_day_back_is_listed, whole_leaves }
import ./departures { stopped_day }
import ./records { Course, Departure, Enrollment }
import ./rules
import ./spans { Day, Run }

// The earliest confirmed module that the student can still come back for, and the day that they're
// due there.
pub fn next_module(
  enrollment: Enrollment,
  departure: Departure,
  meetings: Calendar,
) -> (Course, Day)? {
  proved require meetings == enrollment.meetings()
  claim if result is some((next, due)) {
    enrollment.courses.has(next) and rules.is_awaited(enrollment, departure, next, due)
  }

  claim every course in enrollment.courses, due: Day {
    if rules.is_awaited(enrollment, departure, course, due) {
      result is some((next, _)) and next.dates.first.day_number() <= course.dates.first.day_number()
    }
  }

  // Of two that begin on the same day, it's the one that's listed first.
  claim if result is some((next, _)) {
    any at in 0..enrollment.courses.size {
      enrollment.courses[at] == next and every earlier in 0..at, due: Day {
        if rules.is_awaited(enrollment, departure, enrollment.courses[earlier], due) {
          next.dates.first.day_number() < enrollment.courses[earlier].dates.first.day_number()
        }
      }
    }
  }

  leave_end = end_of_leave_over_last_class(enrollment, meetings)
  prove every course in enrollment.courses, due: Day {
    rules.is_due_at_module(enrollment, course.dates.first.day_number(), due)
      == (due_at(course, meetings, leave_end) == due)
  }

  stopped = stopped_day(departure)
  today = departure.as_of.day_number()
  gap_start = end_of_begun_courses(enrollment, stopped, meetings) else stopped
  awaited = enrollment.courses.filter(course => {
    not has_begun(course, stopped, meetings)
      and course.dates.first.day_number() - gap_start <= enrollment.allowed_gap_days
      and is_confirmed(departure, course)
      and due_at(course, meetings, leave_end) is some(due)
      and today <= due
  })

  prove every course in enrollment.courses {
    rules.is_confirmed_within_gap(enrollment, departure, course)
      == (not has_begun(course, stopped, meetings)
        and course.dates.first.day_number() - gap_start <= enrollment.allowed_gap_days
        and is_confirmed(departure, course))
  }

  proof filter_keeps_order(
    enrollment.courses,
    course => rules.is_confirmed_within_gap(enrollment, departure, course)
      and due_at(course, meetings, leave_end) is some(due)
      and today <= due,
    awaited,
  )

  next = try awaited.min_by(course => course.dates.first.day_number())
  (next, due_at(next, meetings, leave_end) else never)
}

// A course is begun on its first day of class, whether or not the student is on leave that day.
fn has_begun(course: Course, stopped: Day, meetings: Calendar) -> Bool {
  claim result == any day in meetings.class_days { course.dates.run().has(day) and day <= stopped }

  run = course.dates.run()
  run.first <= stopped and meetings.has_class_during(Run { ..run, last: min(run.last, stopped) })
}

// The latest last date of the courses that had begun by `stopped`, if any had.
fn end_of_begun_courses(enrollment: Enrollment, stopped: Day, meetings: Calendar) -> Day? {
  proved require meetings == enrollment.meetings()
  claim if result is some(end) {
    any course in enrollment.courses {
      rules.has_begun(enrollment, course, stopped) and end == course.dates.last.day_number()
    }
  }

  claim every course in enrollment.courses {
    if rules.has_begun(enrollment, course, stopped) {
      result is some(end) and end >= course.dates.last.day_number()
    }
  }

  begun = enrollment.courses.filter(course => has_begun(course, stopped, meetings))
  begun.map(course => course.dates.last.day_number()).max()
}

// A notice takes back a confirmation from an earlier day.
fn is_confirmed(departure: Departure, course: Course) -> Bool {
  departure.confirmations.any(confirmation => {
    confirmation.course == course.name
      and departure.notices.all(notice => notice.day_number() <= confirmation.on.day_number())
  })
}

// The day by which a student has to be back for a module. A break or a leave at its start puts it
// off. If every class that's left is in a leave, it's `leave_end`.
fn due_at(course: Course, meetings: Calendar, leave_end: Day?) -> Day? {
  first = course.dates.first.day_number()
  meetings.counted_days.first_where(day => day >= first) else leave_end
}
