// Stretches of dates, and the unbroken runs of days that several of them make together.
import time { Date }

// A date as a count of days, which is how the library works with one inside.
pub type Day = time.DayNumber

// A number of days in a row.
pub type Length = Int where it >= 1

// A stretch of dates that includes both of its ends.
pub data Span { first: Date, last: Date }
  where first.day_number() <= last.day_number(), "ends before it begins"

// The same as a Span, in day numbers.
pub data Run { first: Day, last: Day } where first <= last

pub fn Span.run(self) -> Run {
  claim result.first == @first.day_number() and result.last == @last.day_number()

  Run { first: @first.day_number(), last: @last.day_number() }
}

pub fn Run.has(self, day: Day) -> Bool { @first <= day <= @last }

pub fn Run.length(self) -> Length { @last - @first + 1 }

pub spec fn covers(runs: [Run], day: Int) -> Bool {
  any run in runs { run.first <= day <= run.last }
}

pub spec fn covers_all(runs: [Run], first: Int, last: Int) -> Bool {
  every day in first..=last { covers(runs, day) }
}

// The runs are in order, with at least one free day between any two.
pub spec fn are_apart(runs: [Run]) -> Bool {
  every later in 0..runs.size {
    every earlier in 0..later { runs[earlier].last + 1 < runs[later].first }
  }
}

// The day is one of at least `length` in a row that are all covered.
pub spec fn in_long_run(runs: [Run], length: Int, day: Int) -> Bool {
  any first in day - length + 1..=day { covers_all(runs, first, first + length - 1) }
}

// Every day of `whole` is covered, and neither of the days beside it is.
pub spec fn is_whole_run(runs: [Run], whole: Run) -> Bool {
  covers_all(runs, whole.first, whole.last)
    and not covers(runs, whole.first - 1)
    and not covers(runs, whole.last + 1)
}

// Joins the runs that overlap or touch.
pub fn merge(runs: [Run]) -> List<Run> {
  claim are_apart(result)
  claim every day: Int { covers(result, day) == covers(runs, day) }

  in_order = runs.sorted_by(run => run.first)
  var merged = List<Run>()
  for at, run in in_order {
    invariant every day: Int { covers(merged, day) == covers(in_order[..at], day) }
    invariant every done in merged, next in in_order[at..] { done.first <= next.first }

    if merged.last() is some(open) and run.first <= open.last + 1 {
      merged[merged.size - 1] = Run { first: open.first, last: max(open.last, run.last) }
    } else {
      merged.push(run)
    }
  }

  merged
}

// Joins the runs, and keeps those that are then at least `length` days long.
pub fn long_runs(runs: [Run], length: Length) -> List<Run> {
  claim every day: Day { covers(result, day) == in_long_run(runs, length, day) }

  merged = merge(runs)
  prove every day: Day {
    in_long_run(runs, length, day) == any run in merged { run.has(day) and run.length() >= length }
  } by {
    long_run_is_one_run(runs, merged, length, day)
  }

  merged.filter(run => run.length() >= length)
}

// Keeps the runs whose every day is in one of the `others`.
pub fn runs_inside(runs: [Run], others: [Run]) -> List<Run> {
  claim every day: Day {
    covers(result, day)
      == any run in runs { run.has(day) and covers_all(others, run.first, run.last) }
  }

  // Merged runs have free days between them, so a run that's covered is inside just one.
  merged = merge(others)
  prove every run in runs {
    covers_all(others, run.first, run.last)
      == any other in merged { other.has(run.first) and other.has(run.last) }
  } by {
    if merged.first_where(other => other.has(run.first)) is some(other) {
      prove not covers(merged, other.last + 1)
    }
  }

  runs.filter(run => merged.any(other => other.has(run.first) and other.has(run.last)))
}

proof fn long_run_is_one_run(runs: [Run], merged: [Run], length: Length, day: Day) {
  require are_apart(merged), every other: Int { covers(merged, other) == covers(runs, other) }
  claim in_long_run(runs, length, day)
    == any run in merged { run.has(day) and run.length() >= length }

  if merged.first_where(run => run.has(day)) is some(run) {
    if run.length() >= length {
      first = min(day, run.last - length + 1)
      prove covers_all(runs, first, first + length - 1)
    } else {
      // Any stretch that's long enough would include one of the free days beside this run.
      prove not covers(merged, run.first - 1) and not covers(merged, run.last + 1)
      prove not in_long_run(runs, length, day)
    }
  } else {
    prove not covers(runs, day)
  }
}

pub proof fn merged_runs_are_whole(runs: [Run], merged: [Run], whole: Run) {
  require are_apart(merged), every day: Int { covers(merged, day) == covers(runs, day) }
  claim merged.has(whole) == is_whole_run(runs, whole)

  // The merged run that has its first day is whole, and two whole runs can't share a day.
  if merged.first_where(run => run.has(whole.first)) is some(run) {
    prove not covers(merged, run.first - 1) and not covers(merged, run.last + 1)
  }
}

// If one day of a run that's covered is in a long run, they all are.
pub proof fn long_run_takes_in(runs: [Run], length: Length, inner: Run, day: Day) {
  claim if inner.has(day)
      and covers_all(runs, inner.first, inner.last)
      and in_long_run(runs, length, day) {
    every other in inner.first..=inner.last { in_long_run(runs, length, other) }
  }
}
