// A slow model of the rules, which walks through the dates and calls none of the library's code.
// `Case.expected`, at the end, is its answer. The cases come from model_draws.tests, and
// model_matches.tests compares them with the library.
import time { Date }
import ./accounts { Settlement }
import ./aid { SettledAward, Tenths }
import ./records { Account, Problem }
import ./refunds { Drop }
import ./scales { Money }
import ./tuition { Assessment, CourseRefund, Leave, NextModule, Standing, Withdrawal }

// Every date is one of these days, which include a February 29.
pub const horizon = 60

pub fn date_of(day: Int) -> Date {
  Date.of(2028, 2, 10)?.plus_days(day) else panic("that's a date")
}

pub data Stretch { first: Int, last: Int }
pub data Course { name: Text, days: Stretch, cents: Int, policy: Int, trial: Int = 0 }

// Each step says how far through it goes and what it refunds, in hundredths of a percent.
pub data Policy { is_by_course: Bool, steps: List<(Int, Int)> }

pub data Case {
  courses: List<Course>,
  breaks: List<Stretch>,
  leaves: List<Stretch>,
  policies: List<Policy>,
  long_break: Int,
  gap: Int,
  attended: Int?,
  notices: List<Int>,
  confirmations: List<(Text, Int)>,
  today: Int,
  account: Account? = none,
}

fn Stretch.has(self, day: Int) -> Bool { @first <= day <= @last }

pub fn Case.break_length(self, day: Int) -> Int {
  if not @breaks.any(rest => rest.has(day)) { return 0 }

  var first = day, last = day
  while @breaks.any(rest => rest.has(first - 1)) { first -= 1 }
  while @breaks.any(rest => rest.has(last + 1)) { last += 1 }
  last - first + 1
}

pub fn Case.is_course_day(self, courses: [Course], day: Int) -> Bool {
  courses.any(course => course.days.has(day)) and @break_length(day) < @long_break
}

pub fn Case.is_all_in_breaks(self, course: Course) -> Bool {
  every day in course.days.first..=course.days.last { @break_length(day) > 0 }
}

fn Case.is_meeting_day(self, day: Int) -> Bool {
  @courses.any(course => {
    @is_course_day([course], day) and (@break_length(day) == 0 or @is_all_in_breaks(course))
  })
}

pub fn Case.is_in_leave(self, day: Int) -> Bool { @leaves.any(leave => leave.has(day)) }

pub fn Case.counts(self, courses: [Course], left: Int) -> (Int, Int) {
  var completed = 0, scheduled = 0, days_in_leave = 0
  for day in 0..horizon {
    if not @is_course_day(courses, day) { continue }
    scheduled += 1
    if day > left { continue }

    if @is_in_leave(day) {
      days_in_leave += 1
    } else {
      completed += 1
      scheduled -= days_in_leave
      days_in_leave = 0
    }
  }

  (completed, scheduled)
}

pub fn Case.scale_counts(self, course: Course, left: Int) -> (Int, Int) {
  if @policies[course.policy].is_by_course {
    @counts([course], left)
  } else {
    @counts(@courses, left)
  }
}

pub fn Case.is_in_trial(self, course: Course, day: Int) -> Bool {
  course.trial > 0 and course.days.first <= day and @counts([course], day).0 <= course.trial
}

// Leaving later never increases a refund, so a trial on any day from `left` on makes it whole.
fn Case.cents_back(self, course: Course, left: Int) -> Int {
  if any day in left..horizon { @is_in_trial(course, day) } { return course.cents }
  @cents_by_scale(course, left)
}

pub fn Case.cents_by_scale(self, course: Course, left: Int) -> Int {
  (completed, scheduled) = @scale_counts(course, left)
  for (through, refund) in @policies[course.policy].steps {
    if completed * 10_000 <= through * scheduled { return (course.cents * refund + 5_000) / 10_000 }
  }

  0
}

fn Case.course_refund(self, course: Course, left: Int) -> CourseRefund {
  var drops = List<Drop>(), before = @cents_back(course, -1)
  for day in 0..horizon {
    cents = @cents_back(course, day)
    if cents != before {
      drops.push(Drop { on: date_of(day), refund: Money.units(cents) })
    }

    before = cents
  }

  (days_completed, days_scheduled) = @scale_counts(course, left)
  refund = Money.units(@cents_back(course, left))
  earned = Money.units(course.cents) - refund
  CourseRefund { course: course.name, days_completed, days_scheduled, refund, earned, drops }
}

pub fn Case.first_day_back(self, from: Int) -> Int? {
  for day in from..horizon {
    if @is_meeting_day(day) and not @is_in_leave(day) { return day }
  }

  none
}

fn Case.days_confirmed(self, course: Course) -> List<Int> {
  @confirmations.filter(((name, _)) => name == course.name).map(((_, day)) => day)
}

pub fn Case.meets_from(self, first: Int) -> Bool {
  any day in first..horizon { @is_meeting_day(day) }
}

fn Case.end_of_leave_over_last_meeting(self) -> Int {
  var day = 0
  while @meets_from(day + 1) { day += 1 }
  while @is_in_leave(day + 1) { day += 1 }
  day
}

// Each unbroken stretch of leave that ends after `stopped`, with the days missed before it.
pub fn Case.leaves_ahead(self, stopped: Int) -> List<(Stretch, Int)> {
  var found = List<(Stretch, Int)>(), first = 0, missed = 0
  for day in 0..horizon {
    if not @is_in_leave(day) {
      first = day + 1
      if day > stopped and @is_meeting_day(day) { missed += 1 }
    } else if day > stopped and not @is_in_leave(day + 1) {
      found.push((Stretch { first, last: day }, missed))
    }
  }

  found
}

fn Case.end_of_holding_leave(self, stopped: Int) -> Int? {
  var end: Int? = none
  for (leave, missed) in @leaves_ahead(stopped) {
    if missed <= 6 and @meets_from(leave.first) { end = leave.last }
  }

  end
}

pub fn Case.has_finished(self) -> Bool { @attended is some(day) and not @meets_from(day + 1) }

fn Case.has_begun(self, course: Course, stopped: Int) -> Bool {
  for day in course.days.first..=course.days.last {
    if @is_meeting_day(day) { return stopped >= day }
  }

  panic("a course that never meets is refused")
}

fn Case.standing(self, stopped: Int, left: Int) -> Standing {
  if @has_finished() { return :finished }

  begun = @courses.filter(course => @has_begun(course, stopped))
  gap_start = begun.map(course => course.days.last).max() else stopped
  for course in @courses.sorted_by(course => course.days.first) {
    confirmed = @days_confirmed(course).max() else continue
    first = course.days.first
    is_near = first - gap_start <= @gap
    due = @first_day_back(first) else @end_of_leave_over_last_meeting()
    is_taken_back = @notices.any(day => day > confirmed)
    if not @has_begun(course, stopped) and is_near and @today <= due and not is_taken_back {
      return :between_modules(NextModule { course: course.name, return_by: date_of(due) })
    }
  }

  has_ended_leave = @notices.any(day => day >= (@attended else day))
  if not has_ended_leave and @end_of_holding_leave(stopped) is some(last) {
    due = @first_day_back(last + 1) else last
    if @today <= due { return :on_leave(Leave { return_by: date_of(due) }) }
  }

  listed = @courses.map(course => @course_refund(course, left))
  total_refund = listed.sum(line => line.refund)
  :withdrew(Withdrawal { effective_date: date_of(left), total_refund, courses: listed })
}

// Walks on from the last attendance to `latest`, but stops where a leave ends.
pub fn Case.effective_day(self, latest: Int) -> Int {
  for day in (@attended else -1) + 1..latest {
    if @is_in_leave(day) and not @is_in_leave(day + 1) { return day }
  }

  latest
}

// Halves round up.
fn rounded(numerator: Int, denominator: Int) -> Int {
  numerator / denominator + if 2 * (numerator % denominator) >= denominator { 1 } else { 0 }
}

fn Case.tenths_earned(self, left: Int) -> Int {
  if @attended is none { return 0 }

  (completed, scheduled) = @counts(@courses, left)
  tenths = rounded(1000 * completed, scheduled)
  if tenths > 600 { 1000 } else { tenths }
}

// Goes through the awards at the positions in `queue`, and gives each as much as it has room for.
fn hand_out(cents: Int, queue: [Int], room: [Int]) -> List<Int> {
  var given = List.filled(room.size, 0)
  for at in queue { given[at] = min(room[at], cents - given.sum()) }
  given
}

fn Case.settlement(self, account: Account, left: Int) -> Settlement {
  positions = List.filled_by(account.aid.size, at => Int(at))
  loans = positions.filter(at => account.aid[at].kind is :loan)
  grants = positions.filter(at => account.aid[at].kind is :grant)
  disbursed = account.aid.map(award => award.disbursed.units)
  pending = account.aid.map(award => award.pending.units)
  tuition = @courses.sum(course => course.cents)

  tenths = @tenths_earned(left)
  total = disbursed.sum() + pending.sum()
  earned = rounded(total * tenths, 1000)
  unearned = max(disbursed.sum() - earned, 0)
  limit = rounded((tuition + account.fees.units) * (1000 - tenths), 1000)
  returns = if @attended is none {
    disbursed
  } else {
    hand_out(min(unearned, limit), loans + grants, disbursed)
  }

  room = positions.map(at => disbursed[at] - returns[at])
  to_loans = hand_out(unearned - returns.sum(), loans, room)
  half = rounded(grants.sum(at => disbursed[at] + pending[at]), 2)
  to_grants = hand_out(max(unearned - returns.sum() - to_loans.sum() - half, 0), grants, room)
  late = hand_out(max(earned - disbursed.sum(), 0), grants + loans, pending)

  fees = if @counts(@courses, left).0 == 0 { 0 } else { account.fees.units }
  var balance = tuition - @courses.sum(course => @cents_back(course, left))
  balance += fees + account.paid_out.units + returns.sum()
  balance -= account.paid.units + disbursed.sum() + grants.sum(at => late[at])

  days = List.filled_by(horizon, day => Int(day))
  Settlement {
    percent_earned: Tenths.units(tenths),
    aid_total: Money.units(total),
    aid_earned: Money.units(earned),
    all_earned_on: days.first_where(day => @tenths_earned(day) == 1000).map(day => date_of(day)),
    awards: positions.map(at => SettledAward {
      name: account.aid[at].name,
      disbursed: Money.units(disbursed[at]),
      late: Money.units(late[at]),
      school_returns: Money.units(returns[at]),
      student_repays: Money.units(
        to_loans[at] + if to_grants[at] > 5000 { to_grants[at] } else { 0 }
      ),
    }),
    fees_kept: Money.units(fees),
    balance: Money.units(balance),
  }
}

pub fn Case.notice_after_the_term(self) -> Int? {
  first = try @notices.min()
  if @courses.all(course => course.days.last < first) { first } else { none }
}

fn Case.stayed_away(self) -> Bool {
  @leaves_ahead(@attended else -1).any(((leave, _)) => @meets_from(leave.first))
}

// A refusal may name any one of these.
pub fn Case.mistakes(self) -> List<Problem> {
  var found = List<Problem>()
  if @counts(@courses, -1).1 == 0 {
    found.push(:no_class_days)
  } else if @courses.first_where(course => @counts([course], -1).1 == 0) is some(course) {
    found.push(:course_in_long_break(course.name))
  }

  for course in @courses {
    if course.trial > 0 and course.trial >= @counts([course], -1).1 {
      found.push(:trial_too_long(course.name))
    }
  }

  if @attended is some(day) and not @courses.any(course => course.days.first <= day) {
    found.push(:early_attendance(date_of(day)))
  }

  if @notice_after_the_term() is some(day) and not @has_finished() and not @stayed_away() {
    found.push(:late_notice(date_of(day)))
  }

  found
}

// Returns none if the records have to be refused.
pub fn Case.expected(self) -> Assessment? {
  if not @mistakes().is_empty() { return none }

  stopped = @attended else @notices.min() else panic("there's an attendance or a notice")
  left = @effective_day(max(stopped, @notices.min() else stopped))
  (days_completed, days_scheduled) = @counts(@courses, left)
  standing = @standing(stopped, left)
  to_settle = if standing is :withdrew(_) { @account } else { none }
  settlement = to_settle.map(account => @settlement(account, left))
  Assessment { standing, days_completed, days_scheduled, settlement }
}
