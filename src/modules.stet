// Whether a student is only between modules, and when they're due at the next.
part module_lemmas

import ./calendar { Meetings }
import ./departures { stopped_day }
import ./leaves { end_of_leave_over_last_meeting, first_day_back_is_listed, whole_leaves }
import ./records { Course, Departure, Enrollment, Gap }
import ./rules
import ./spans { Day, Run }

// The earliest confirmed module that the student can still come back for, and the day that they're
// due there.
pub fn next_module(
  enrollment: Enrollment,
  departure: Departure,
  meetings: Meetings,
) -> (Course, Day)? {
  proved require meetings == enrollment.meetings()
  claim if result is some((next, due)) {
    enrollment.courses.has(next) and rules.is_awaited(enrollment, departure, next, due)
  }

  claim every course in enrollment.courses, due: Day {
    if rules.is_awaited(enrollment, departure, course, due) {
      result is some((next, _)) and next.dates.first.day_number() <= course.dates.first.day_number()
    }
  }

  // Of two that begin on the same day, it's the one that's listed first.
  claim if result is some((next, _)) {
    any at in 0..enrollment.courses.size {
      enrollment.courses[at] == next and every earlier in 0..at, due: Day {
        if rules.is_awaited(enrollment, departure, enrollment.courses[earlier], due) {
          next.dates.first.day_number() < enrollment.courses[earlier].dates.first.day_number()
        }
      }
    }
  }

  wait = Wait.new(enrollment, departure, meetings)
  awaited = enrollment.courses.filter(course => wait.due_if_awaited(course) is not none)
  proof filter_keeps_order(
    enrollment.courses,
    course => wait.due_if_awaited(course) is not none,
    awaited,
  )

  next = try awaited.min_by(course => course.dates.first.day_number())
  (next, wait.due_if_awaited(next) else never)
}

// What decides whether a student is awaited at a module. It's worked out once for all of them.
type Wait {
  departure: read Departure,
  meetings: read Meetings,
  stopped: Day,
  gap_start: Day,
  allowed_gap_days: Gap,
  leave_end: Day?,  // of the leave that covers the term's last meeting day
}

fn Wait.new(enrollment: Enrollment, departure: Departure, meetings: Meetings) -> Wait {
  proved require meetings == enrollment.meetings()
  claim every course in enrollment.courses, due: Day {
    rules.is_awaited(enrollment, departure, course, due) == (result.due_if_awaited(course) == due)
  }

  stopped = stopped_day(departure)
  wait = Wait {
    departure,
    meetings,
    stopped,
    gap_start: end_of_begun_courses(enrollment, stopped, meetings) else stopped,
    allowed_gap_days: enrollment.allowed_gap_days,
    leave_end: end_of_leave_over_last_meeting(enrollment, meetings),
  }

  prove every course in enrollment.courses, due: Day {
    rules.is_due_at_module(enrollment, course.dates.first.day_number(), due)
      == (wait.due_at(course) == due)
  } by {
    first = course.dates.first.day_number()
    first_day_back_is_listed(enrollment, meetings, first, first, due)
  }

  prove every course in enrollment.courses {
    rules.is_confirmed_within_gap(enrollment, departure, course)
      == wait.is_confirmed_within_gap(course)
  }

  wait
}

// The day that the student is due at the course, if they can still come back for it.
fn Wait.due_if_awaited(self, course: Course) -> Day? {
  if not @is_confirmed_within_gap(course) { return none }

  due = try @due_at(course)
  if @departure.as_of.day_number() <= due { due } else { none }
}

fn Wait.is_confirmed_within_gap(self, course: Course) -> Bool {
  not has_begun(course, @stopped, @meetings)
    and course.dates.first.day_number() - @gap_start <= @allowed_gap_days
    and is_confirmed(@departure, course)
}

// A break or a leave at a module's start puts off the day to be back by. If no expected day is
// left, it's `leave_end`.
fn Wait.due_at(self, course: Course) -> Day? {
  first = course.dates.first.day_number()
  @meetings.expected_days.first_where(day => day >= first) else @leave_end
}

// A course is begun on its first meeting day, whether or not the student is on leave that day.
fn has_begun(course: Course, stopped: Day, meetings: Meetings) -> Bool {
  claim result
    == any day in meetings.meeting_days { course.dates.run().has(day) and day <= stopped }

  run = course.dates.run()
  run.first <= stopped
    and meetings.has_meeting_day_during(Run { ..run, last: min(run.last, stopped) })
}

// The latest last date of the courses that had begun by `stopped`, if any had.
fn end_of_begun_courses(enrollment: Enrollment, stopped: Day, meetings: Meetings) -> Day? {
  proved require meetings == enrollment.meetings()
  claim if result is some(end) {
    any course in enrollment.courses {
      rules.has_begun(enrollment, course, stopped) and end == course.dates.last.day_number()
    }
  }

  claim every course in enrollment.courses {
    if rules.has_begun(enrollment, course, stopped) {
      result is some(end) and end >= course.dates.last.day_number()
    }
  }

  begun = enrollment.courses.filter(course => has_begun(course, stopped, meetings))
  begun.map(course => course.dates.last.day_number()).max()
}

// A notice takes back a confirmation from an earlier day.
fn is_confirmed(departure: Departure, course: Course) -> Bool {
  departure.confirmations.any(confirmation => {
    confirmation.course == course.name
      and departure.notices.all(notice => notice.day_number() <= confirmation.on.day_number())
  })
}
