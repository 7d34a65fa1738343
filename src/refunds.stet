// One course's refund on each date, and the dates on which it drops.
import time { Date }
import ./calendar { Calendar, is_rising, only_counted_days_make_progress, progress_never_goes_back }
import ./scales { Amount, Scale }
import ./spans { Day, Length, Run }

// A student may complete this many `days` within the course's dates, and pay nothing for it.
pub data Trial { days: Length, course: Run }

// All that a course's refund depends on, apart from the date.
pub data Schedule { tuition: Amount, scale: Scale, calendar: Calendar, trial: Trial? = none }

// A withdrawal that's effective `on` this date gets `refund`, which is less than the day before.
pub data Drop { on: Date, refund: Amount }

// The course has a trial that isn't over. That takes in the days before it begins, since a student
// who left then could otherwise get more back by waiting for it.
pub fn Schedule.is_free_on(self, day: Int) -> Bool {
  @trial is some(trial) and @calendar.completed_during(trial.course, day) <= trial.days
}

pub fn Schedule.refund_on(self, day: Int) -> Amount {
  spec by_scale = scales.share_of(@tuition, @scale.percent_at(@calendar.progress_on(day)))

  claim result == if @is_free_on(day) { @tuition } else { by_scale }
  claim 0 <= result <= @tuition

  if @is_free_on(day) { return @tuition }
  @scale.refund_at(@tuition, @calendar.progress_on(day))
}

fn Schedule.drops_on(self, day: Day) -> Bool { @refund_on(day) < @refund_on(day - 1) }

// Lists every drop in order, whether it's before or after the student left.
pub fn Schedule.drops(self) -> List<Drop> {
  claim is_rising(result.map(drop => drop.on.day_number()))
  claim every day: Day {
    (@refund_on(day) < @refund_on(day - 1)) == any drop in result { drop.on.day_number() == day }
  }

  claim every drop in result { drop.refund == @refund_on(drop.on.day_number()) }

  prove every day: Day {
    if @drops_on(day) { @calendar.counted_days.has(day) }
  } by {
    // This is why it's enough to look at the counted days.
    only_counted_days_drop(self, day)
  }

  days = @calendar.counted_days.filter(day => @drops_on(day))
  days.map(day => Drop { on: Date.from_day_number(day), refund: @refund_on(day) })
}

pub proof fn refund_never_rises(schedule: Schedule, earlier: Int, later: Int) {
  require earlier <= later
  claim schedule.refund_on(later) <= schedule.refund_on(earlier)

  // A later date has made at least as much progress,
  progress_never_goes_back(schedule.calendar, earlier, later)

  // and no scale pays more for more progress.
  scales.going_further_never_refunds_more(
    schedule.scale,
    schedule.tuition,
    schedule.calendar.progress_on(earlier),
    schedule.calendar.progress_on(later),
  )
}

// So a day of leave, of a long break or between modules never costs the student anything.
pub proof fn only_counted_days_drop(schedule: Schedule, day: Day) {
  claim schedule.calendar.counted_days.has(day)
    or schedule.refund_on(day) == schedule.refund_on(day - 1)

  if not schedule.calendar.counted_days.has(day) {
    // This is the one-day case of the lemma below.
    only_counted_days_cost_anything(schedule, day - 1, day)
  }
}

pub proof fn only_counted_days_cost_anything(schedule: Schedule, earlier: Int, later: Int) {
  require earlier <= later
  require every day in schedule.calendar.counted_days { not earlier < day <= later }
  claim schedule.refund_on(later) == schedule.refund_on(earlier)

  // The refund depends on the date only through the progress,
  only_counted_days_make_progress(schedule.calendar, earlier, later)

  // and through how much of a trial is used up.
  prove schedule.is_free_on(later) == schedule.is_free_on(earlier)
}
