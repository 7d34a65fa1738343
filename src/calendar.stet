// The four kinds of day, and how far through them a student had got by a date.
//
// A Calendar has the days that money is measured in. A *course day* is in a course and in no long
// break, and a *counted day* is a course day that's in no leave.
//
// Meetings has the days that a standing turns on. A *meeting day* is a course day on which classes
// meet, which leaves out most short breaks, and an *expected day* is a meeting day in no leave.
import ./spans { Day, Run, covers }

pub data Progress {
  completed: Size,
  remaining: Size,  // the course days that were still to come
}

pub fn Progress.scheduled(self) -> Int { @completed + @remaining }

pub spec fn Progress.is_no_further_than(self, other: Progress) -> Bool {
  @completed <= other.completed and @remaining >= other.remaining
}

pub type Calendar {
  pub readonly course_days: List<Day>,   // in a course, and not in a long break
  pub readonly counted_days: List<Day>,  // the course days that aren't in a leave
}
  // No date is listed twice.
  claim is_rising(@course_days) and is_rising(@counted_days)

pub spec fn is_rising(days: [Day]) -> Bool {
  every later in 0..days.size {
    every earlier in 0..later { days[earlier] < days[later] }
  }
}

pub fn Calendar.new(courses: [Run], long_breaks: [Run], leaves: [Run]) -> Calendar {
  claim every day: Day {
    result.course_days.has(day) == (covers(courses, day) and not covers(long_breaks, day))
  }

  claim every day: Day {
    result.counted_days.has(day) == (result.course_days.has(day) and not covers(leaves, day))
  }

  course_days = without(days_of(courses), long_breaks)
  Calendar { counted_days: without(course_days, leaves), course_days }
}

// Lists each day that any of the runs covers.
fn days_of(runs: [Run]) -> List<Day> {
  claim is_rising(result)
  claim every day: Day { result.has(day) == covers(runs, day) }

  var days = List<Day>()
  earliest = runs.min_by(run => run.first) else return days
  latest = runs.max_by(run => run.last) else return days
  for day in earliest.first..latest.last + 1 {
    invariant every other: Day { days.has(other) == (other < day and covers(runs, other)) }

    if runs.any(run => run.has(day)) { days.push(day) }
  }

  days
}

fn without(days: [Day], runs: [Run]) -> List<Day> {
  claim if is_rising(days) { is_rising(result) }
  claim every day: Day { result.has(day) == (days.has(day) and not covers(runs, day)) }

  days.filter(day => not runs.any(run => run.has(day)))
}

// The progress of a student who leaves at the end of `day`.
//
// The clock stops at the last counted day. So a leave that the student came back from is in neither
// count, but one that they didn't come back from is still to come, and can't finish the term for
// them.
pub fn Calendar.progress_on(self, day: Int) -> Progress {
  claim result.completed == @counted_days.count(counted => counted <= day)
  claim result.remaining
    == if result.completed == 0 {
      @course_days.size
    } else {
      @course_days.count(course_day => course_day > @counted_days[result.completed - 1])
    }

  completed = count_through(@counted_days, day)
  passed = if completed == 0 {
    0
  } else {
    count_through(@course_days, @counted_days[completed - 1])
  }

  Progress { completed, remaining: @course_days.size - passed }
}

pub fn Calendar.has_course_day_during(self, run: Run) -> Bool {
  claim result == any day in @course_days { run.has(day) }

  has_day_during(@course_days, run)
}

pub fn Calendar.course_days_during(self, run: Run) -> Size {
  claim result == @course_days.count(day => run.has(day))

  count_through(@course_days, run.last) - count_through(@course_days, run.first - 1)
}

// How many of a run's days a student has completed by the end of `day`.
pub fn Calendar.completed_during(self, run: Run, day: Int) -> Size {
  claim result == @counted_days.count(counted => run.has(counted) and counted <= day)

  if day < run.first { return 0 }
  count_through(@counted_days, min(day, run.last)) - count_through(@counted_days, run.first - 1)
}

// The days on which a student can be in class, which decide their standing.
pub type Meetings {
  pub readonly meeting_days: List<Day>,   // the course days on which classes meet
  pub readonly expected_days: List<Day>,  // the meeting days that aren't in a leave
}
  claim is_rising(@meeting_days) and is_rising(@expected_days)

pub fn Meetings.new(term: Calendar, meets_on: pure fn(Day) -> Bool) -> Meetings {
  claim every day: Day {
    result.meeting_days.has(day) == (term.course_days.has(day) and meets_on(day))
  }

  claim every day: Day {
    result.expected_days.has(day) == (term.counted_days.has(day) and meets_on(day))
  }

  Meetings {
    meeting_days: term.course_days.filter(meets_on),
    expected_days: term.counted_days.filter(meets_on),
  }
}

pub fn Meetings.has_meeting_day_during(self, run: Run) -> Bool {
  claim result == any day in @meeting_days { run.has(day) }

  has_day_during(@meeting_days, run)
}

// The number of expected days that are after one day and before another.
pub fn Meetings.expected_between(self, after: Day, before: Day) -> Size {
  claim result == @expected_days.count(day => after < day < before)

  if before <= after { return 0 }
  count_through(@expected_days, before - 1) - count_through(@expected_days, after)
}

fn has_day_during(days: [Day], run: Run) -> Bool {
  proved require is_rising(days)
  claim result == any day in days { run.has(day) }

  days.get(count_through(days, run.first - 1)) is some(next) and next <= run.last
}

fn count_through(days: [Day], last: Int) -> Size {
  proved require is_rising(days)
  claim result <= days.size
  claim every at, day in days { (at < result) == (day <= last) }
  claim result == days.count(day => day <= last)
  claim days.size - result == days.count(day => day > last)

  days.partition_point(day => day <= last)
}

pub proof fn progress_never_goes_back(calendar: Calendar, earlier: Int, later: Int) {
  require earlier <= later
  claim calendar.progress_on(earlier).is_no_further_than(calendar.progress_on(later))
}

pub proof fn only_counted_days_make_progress(calendar: Calendar, earlier: Int, later: Int) {
  require earlier <= later, every day in calendar.counted_days { not earlier < day <= later }
  claim calendar.progress_on(earlier) == calendar.progress_on(later)
}

// Every date from the year 0 to the year 9999, once each.
pub spec fn all_days() -> [Int] { range_list(-719_528, 2_932_897) }

// Counting some of a list's days is the same as going through the dates and asking about each.
pub proof fn each_date_counts_once(days: [Day], picks: fn(Day) -> Bool, holds: fn(Int) -> Bool) {
  require is_rising(days), every day: Day { holds(day) == (days.has(day) and picks(day)) }
  claim days.count(picks) == all_days().count(holds)

  count_in_range(days, picks, holds, -719_528, 2_932_897)
}

proof fn count_in_range(
  days: [Day],
  picks: fn(Day) -> Bool,
  holds: fn(Int) -> Bool,
  from: Int,
  to: Int,
) {
  require from <= to, is_rising(days), every day in days { from <= day < to }
  require every day in from..to {
    holds(day) == any listed in days { listed == day and picks(listed) }
  }

  claim days.count(picks) == range_list(from, to).count(holds)
  decreases to - from

  if from < to {
    earlier = if days.last() is some(last) and last == to - 1 {
      days[..days.size - 1]
    } else {
      days
    }

    count_in_range(earlier, picks, holds, from, to - 1)
  }
}
