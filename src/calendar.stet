// Which days count, and how far through them a student had got by a date.
import ./spans { Day, Run, covers }

pub data Progress {
  completed: Size,
  remaining: Size,  // the class days that were still to come
}

pub fn Progress.scheduled(self) -> Int { @completed + @remaining }

pub spec fn Progress.is_no_further_than(self, other: Progress) -> Bool {
  @completed <= other.completed and @remaining >= other.remaining
}

pub type Calendar {
  pub readonly class_days: List<Day>,    // in a course, and not in a long break
  pub readonly counted_days: List<Day>,  // the class days that aren't in a leave
}
  // No date is listed twice.
  claim is_rising(@class_days) and is_rising(@counted_days)

pub spec fn is_rising(days: [Day]) -> Bool {
  every later in 0..days.size {
    every earlier in 0..later { days[earlier] < days[later] }
  }
}

pub fn Calendar.new(courses: [Run], long_breaks: [Run], leaves: [Run]) -> Calendar {
  claim every day: Day {
    result.class_days.has(day) == (covers(courses, day) and not covers(long_breaks, day))
  }

  claim every day: Day {
    result.counted_days.has(day) == (result.class_days.has(day) and not covers(leaves, day))
  }

  class_days = without(days_of(courses), long_breaks)
  Calendar { counted_days: without(class_days, leaves), class_days }
}

// The same calendar, with just the days that pass a test.
pub fn Calendar.only(self, keeps: pure fn(Day) -> Bool) -> Calendar {
  claim every day: Day {
    result.class_days.has(day) == (@class_days.has(day) and keeps(day))
  }

  claim every day: Day {
    result.counted_days.has(day) == (@counted_days.has(day) and keeps(day))
  }

  Calendar { class_days: @class_days.filter(keeps), counted_days: @counted_days.filter(keeps) }
}

// Lists each day that any of the runs covers.
fn days_of(runs: [Run]) -> List<Day> {
  claim is_rising(result)
  claim every day: Day { result.has(day) == covers(runs, day) }

  var days = List<Day>()
  earliest = runs.min_by(run => run.first) else return days
  latest = runs.max_by(run => run.last) else return days
  for day in earliest.first..latest.last + 1 {
    invariant every other: Day { days.has(other) == (other < day and covers(runs, other)) }

    if runs.any(run => run.has(day)) { days.push(day) }
  }

  days
}

fn without(days: [Day], runs: [Run]) -> List<Day> {
  claim if is_rising(days) { is_rising(result) }
  claim every day: Day { result.has(day) == (days.has(day) and not covers(runs, day)) }

  days.filter(day => not runs.any(run => run.has(day)))
}

// The progress of a student who leaves at the end of `day`.
//
// The clock stops at the last counted day. So a leave that the student came back from is in neither
// count, but one that they didn't come back from is still to come, and can't finish the term for
// them.
pub fn Calendar.progress_on(self, day: Int) -> Progress {
  claim result.completed == @counted_days.count(counted => counted <= day)
  claim result.remaining
    == if result.completed == 0 {
      @class_days.size
    } else {
      @class_days.count(class_day => class_day > @counted_days[result.completed - 1])
    }

  completed = count_through(@counted_days, day)
  passed = if completed == 0 { 0 } else { count_through(@class_days, @counted_days[completed - 1]) }
  Progress { completed, remaining: @class_days.size - passed }
}

pub fn Calendar.has_class_during(self, run: Run) -> Bool {
  claim result == any day in @class_days { run.has(day) }

  @class_days.get(count_through(@class_days, run.first - 1)) is some(next) and next <= run.last
}

pub fn Calendar.class_days_during(self, run: Run) -> Size {
  claim result == @class_days.count(day => run.has(day))

  count_through(@class_days, run.last) - count_through(@class_days, run.first - 1)
}

// How many of a run's days a student has completed by the end of `day`.
pub fn Calendar.completed_during(self, run: Run, day: Int) -> Size {
  claim result == @counted_days.count(counted => run.has(counted) and counted <= day)

  if day < run.first { return 0 }
  count_through(@counted_days, min(day, run.last)) - count_through(@counted_days, run.first - 1)
}

// The number of counted days that are after one day and before another.
pub fn Calendar.counted_between(self, after: Day, before: Day) -> Size {
  claim result == @counted_days.count(day => after < day < before)

  if before <= after { return 0 }
  count_through(@counted_days, before - 1) - count_through(@counted_days, after)
}

fn count_through(days: [Day], last: Int) -> Size {
  proved require is_rising(days)
  claim result <= days.size
  claim every at, day in days { (at < result) == (day <= last) }
  claim result == days.count(day => day <= last)
  claim days.size - result == days.count(day => day > last)

  days.partition_point(day => day <= last)
}

pub proof fn progress_never_goes_back(calendar: Calendar, earlier: Int, later: Int) {
  require earlier <= later
  claim calendar.progress_on(earlier).is_no_further_than(calendar.progress_on(later))
}

pub proof fn only_counted_days_make_progress(calendar: Calendar, earlier: Int, later: Int) {
  require earlier <= later, every day in calendar.counted_days { not earlier < day <= later }
  claim calendar.progress_on(earlier) == calendar.progress_on(later)
}

// Every date from the year 0 to the year 9999, once each.
pub spec fn all_days() -> [Int] { range_list(-719_528, 2_932_897) }

// Counting some of a list's days is the same as going through the dates and asking about each.
pub proof fn each_date_counts_once(days: [Day], picks: fn(Day) -> Bool, holds: fn(Int) -> Bool) {
  require is_rising(days), every day: Day { holds(day) == (days.has(day) and picks(day)) }
  claim days.count(picks) == all_days().count(holds)

  count_in_range(days, picks, holds, -719_528, 2_932_897)
}

proof fn count_in_range(
  days: [Day],
  picks: fn(Day) -> Bool,
  holds: fn(Int) -> Bool,
  from: Int,
  to: Int,
) {
  require from <= to, is_rising(days), every day in days { from <= day < to }
  require every day in from..to {
    holds(day) == any listed in days { listed == day and picks(listed) }
  }

  claim days.count(picks) == range_list(from, to).count(holds)
  decreases to - from

  if from < to {
    earlier = if days.last() is some(last) and last == to - 1 {
      days[..days.size - 1]
    } else {
      days
    }

    count_in_range(earlier, picks, holds, from, to - 1)
  }
}
