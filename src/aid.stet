// How much of their aid a student has earned, and what becomes of each award.
import time { Date }
import ./calendar { Calendar, Progress }

pub type Tenths = Decimal(1)

// A percentage, to a tenth.
pub type Share = Tenths where 0 <= it <= 100

// A student who gets further than this through the term earns all of their aid.
const last_partial_share: Share = 60

// The share is rounded before it's compared, so 60.04 percent isn't over 60.
pub fn share_earned(progress: Progress) -> Share {
  require progress.scheduled() > 0

  whole: Share = 100
  share = whole.mul_div(progress.completed, progress.scheduled(), :half_up) else never
  if share > last_partial_share { whole } else { share }
}

// The first effective date that earns all of the aid. A leave that lasts to the end of the term can
// leave none.
pub fn all_earned_on(term: Calendar) -> Date? {
  day = try term.counted_days.first_where(day => share_earned(term.progress_on(day)) == 100)
  Date.from_day_number(day)
}
