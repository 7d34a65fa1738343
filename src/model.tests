// Compares the library with a slow model that walks through the dates, and calls none of its code.
import random
import time { Date }
import ./accounts { Settlement }
import ./aid { SettledAward, Tenths }
import ./records { Account, Award, Confirmation, Course, Departure, Enrollment, Problem }
import ./refunds { Drop }
import ./scales { Hundredths, Money, Scale, Step }
import ./spans { Span }
import ./tuition { Assessment, CourseRefund, Leave, NextModule, Standing, Withdrawal }

// Every date is one of these days, which include a February 29.
const horizon = 60

fn date_of(day: Int) -> Date {
  Date.of(2028, 2, 10)?.plus_days(day) else panic("that's a date")
}

data Stretch { first: Int, last: Int }
data Class { name: Text, days: Stretch, cents: Int, policy: Int, trial: Int = 0 }

// Each step says how far through it goes and what it refunds, in hundredths of a percent.
data Policy { is_by_course: Bool, steps: List<(Int, Int)> }

data Case {
  classes: List<Class>,
  breaks: List<Stretch>,
  leaves: List<Stretch>,
  policies: List<Policy>,
  long_break: Int,
  gap: Int,
  attended: Int?,
  notices: List<Int>,
  confirmations: List<(Text, Int)>,
  today: Int,
  account: Account? = none,
}

fn Stretch.has(self, day: Int) -> Bool { @first <= day <= @last }

fn Case.break_length(self, day: Int) -> Int {
  if not @breaks.any(rest => rest.has(day)) { return 0 }

  var first = day, last = day
  while @breaks.any(rest => rest.has(first - 1)) { first -= 1 }
  while @breaks.any(rest => rest.has(last + 1)) { last += 1 }
  last - first + 1
}

fn Case.is_course_day(self, classes: [Class], day: Int) -> Bool {
  classes.any(class => class.days.has(day)) and @break_length(day) < @long_break
}

fn Case.is_all_in_breaks(self, class: Class) -> Bool {
  every day in class.days.first..=class.days.last { @break_length(day) > 0 }
}

fn Case.is_meeting_day(self, day: Int) -> Bool {
  @classes.any(class => {
    @is_course_day([class], day) and (@break_length(day) == 0 or @is_all_in_breaks(class))
  })
}

fn Case.is_in_leave(self, day: Int) -> Bool { @leaves.any(leave => leave.has(day)) }

fn Case.counts(self, classes: [Class], left: Int) -> (Int, Int) {
  var completed = 0, scheduled = 0, days_in_leave = 0
  for day in 0..horizon {
    if not @is_course_day(classes, day) { continue }
    scheduled += 1
    if day > left { continue }

    if @is_in_leave(day) {
      days_in_leave += 1
    } else {
      completed += 1
      scheduled -= days_in_leave
      days_in_leave = 0
    }
  }

  (completed, scheduled)
}

fn Case.class_counts(self, class: Class, left: Int) -> (Int, Int) {
  if @policies[class.policy].is_by_course {
    @counts([class], left)
  } else {
    @counts(@classes, left)
  }
}

fn Case.is_in_trial(self, class: Class, day: Int) -> Bool {
  class.trial > 0 and class.days.first <= day and @counts([class], day).0 <= class.trial
}

// Leaving later never increases a refund, so a trial on any day from `left` on makes it whole.
fn Case.cents_back(self, class: Class, left: Int) -> Int {
  if any day in left..horizon { @is_in_trial(class, day) } { return class.cents }
  @cents_by_scale(class, left)
}

fn Case.cents_by_scale(self, class: Class, left: Int) -> Int {
  (completed, scheduled) = @class_counts(class, left)
  for (through, refund) in @policies[class.policy].steps {
    if completed * 10_000 <= through * scheduled { return (class.cents * refund + 5_000) / 10_000 }
  }

  0
}

fn Case.course_refund(self, class: Class, left: Int) -> CourseRefund {
  var drops = List<Drop>(), before = @cents_back(class, -1)
  for day in 0..horizon {
    cents = @cents_back(class, day)
    if cents != before {
      drops.push(Drop { on: date_of(day), refund: Money.units(cents) })
    }

    before = cents
  }

  (days_completed, days_scheduled) = @class_counts(class, left)
  refund = Money.units(@cents_back(class, left))
  earned = Money.units(class.cents) - refund
  CourseRefund { course: class.name, days_completed, days_scheduled, refund, earned, drops }
}

fn Case.first_day_back(self, from: Int) -> Int? {
  for day in from..horizon {
    if @is_meeting_day(day) and not @is_in_leave(day) { return day }
  }

  none
}

fn Case.days_confirmed(self, class: Class) -> List<Int> {
  @confirmations.filter(((name, _)) => name == class.name).map(((_, day)) => day)
}

fn Case.meets_from(self, first: Int) -> Bool {
  any day in first..horizon { @is_meeting_day(day) }
}

fn Case.end_of_leave_over_last_meeting(self) -> Int {
  var day = 0
  while @meets_from(day + 1) { day += 1 }
  while @is_in_leave(day + 1) { day += 1 }
  day
}

// Each unbroken stretch of leave that ends after `stopped`, with the days missed before it.
fn Case.leaves_ahead(self, stopped: Int) -> List<(Stretch, Int)> {
  var found = List<(Stretch, Int)>(), first = 0, missed = 0
  for day in 0..horizon {
    if not @is_in_leave(day) {
      first = day + 1
      if day > stopped and @is_meeting_day(day) { missed += 1 }
    } else if day > stopped and not @is_in_leave(day + 1) {
      found.push((Stretch { first, last: day }, missed))
    }
  }

  found
}

fn Case.end_of_holding_leave(self, stopped: Int) -> Int? {
  var end: Int? = none
  for (leave, missed) in @leaves_ahead(stopped) {
    if missed <= 6 and @meets_from(leave.first) { end = leave.last }
  }

  end
}

fn Case.has_finished(self) -> Bool { @attended is some(day) and not @meets_from(day + 1) }

fn Case.has_begun(self, class: Class, stopped: Int) -> Bool {
  for day in class.days.first..=class.days.last {
    if @is_meeting_day(day) { return stopped >= day }
  }

  panic("a class that never meets is refused")
}

fn Case.standing(self, stopped: Int, left: Int) -> Standing {
  if @has_finished() { return :finished }

  begun = @classes.filter(class => @has_begun(class, stopped))
  gap_start = begun.map(class => class.days.last).max() else stopped
  for class in @classes.sorted_by(class => class.days.first) {
    confirmed = @days_confirmed(class).max() else continue
    first = class.days.first
    is_near = first - gap_start <= @gap
    due = @first_day_back(first) else @end_of_leave_over_last_meeting()
    is_taken_back = @notices.any(day => day > confirmed)
    if not @has_begun(class, stopped) and is_near and @today <= due and not is_taken_back {
      return :between_modules(NextModule { course: class.name, return_by: date_of(due) })
    }
  }

  has_ended_leave = @notices.any(day => day >= (@attended else day))
  if not has_ended_leave and @end_of_holding_leave(stopped) is some(last) {
    due = @first_day_back(last + 1) else last
    if @today <= due { return :on_leave(Leave { return_by: date_of(due) }) }
  }

  courses = @classes.map(class => @course_refund(class, left))
  total_refund = courses.sum(course => course.refund)
  :withdrew(Withdrawal { effective_date: date_of(left), total_refund, courses })
}

// Walks on from the last attendance to `latest`, but stops where a leave ends.
fn Case.effective_day(self, latest: Int) -> Int {
  for day in (@attended else -1) + 1..latest {
    if @is_in_leave(day) and not @is_in_leave(day + 1) { return day }
  }

  latest
}

// Halves round up.
fn rounded(numerator: Int, denominator: Int) -> Int {
  numerator / denominator + if 2 * (numerator % denominator) >= denominator { 1 } else { 0 }
}

fn Case.tenths_earned(self, left: Int) -> Int {
  if @attended is none { return 0 }

  (completed, scheduled) = @counts(@classes, left)
  tenths = rounded(1000 * completed, scheduled)
  if tenths > 600 { 1000 } else { tenths }
}

// Goes through the awards at the positions in `queue`, and gives each as much as it has room for.
fn hand_out(cents: Int, queue: [Int], room: [Int]) -> List<Int> {
  var given = List.filled(room.size, 0)
  for at in queue { given[at] = min(room[at], cents - given.sum()) }
  given
}

fn Case.settlement(self, account: Account, left: Int) -> Settlement {
  positions = List.filled_by(account.aid.size, at => Int(at))
  loans = positions.filter(at => account.aid[at].kind is :loan)
  grants = positions.filter(at => account.aid[at].kind is :grant)
  disbursed = account.aid.map(award => award.disbursed.units)
  pending = account.aid.map(award => award.pending.units)
  tuition = @classes.sum(class => class.cents)

  tenths = @tenths_earned(left)
  total = disbursed.sum() + pending.sum()
  earned = rounded(total * tenths, 1000)
  unearned = max(disbursed.sum() - earned, 0)
  limit = rounded((tuition + account.fees.units) * (1000 - tenths), 1000)
  returns = if @attended is none {
    disbursed
  } else {
    hand_out(min(unearned, limit), loans + grants, disbursed)
  }

  room = positions.map(at => disbursed[at] - returns[at])
  to_loans = hand_out(unearned - returns.sum(), loans, room)
  half = rounded(grants.sum(at => disbursed[at] + pending[at]), 2)
  to_grants = hand_out(max(unearned - returns.sum() - to_loans.sum() - half, 0), grants, room)
  late = hand_out(max(earned - disbursed.sum(), 0), grants + loans, pending)

  fees = if @counts(@classes, left).0 == 0 { 0 } else { account.fees.units }
  var balance = tuition - @classes.sum(class => @cents_back(class, left))
  balance += fees + account.paid_out.units + returns.sum()
  balance -= account.paid.units + disbursed.sum() + grants.sum(at => late[at])

  days = List.filled_by(horizon, day => Int(day))
  Settlement {
    percent_earned: Tenths.units(tenths),
    aid_total: Money.units(total),
    aid_earned: Money.units(earned),
    all_earned_on: days.first_where(day => @tenths_earned(day) == 1000).map(day => date_of(day)),
    awards: positions.map(at => SettledAward {
      name: account.aid[at].name,
      disbursed: Money.units(disbursed[at]),
      late: Money.units(late[at]),
      school_returns: Money.units(returns[at]),
      student_repays: Money.units(
        to_loans[at] + if to_grants[at] > 5000 { to_grants[at] } else { 0 }
      ),
    }),
    fees_kept: Money.units(fees),
    balance: Money.units(balance),
  }
}

fn Case.notice_after_the_term(self) -> Int? {
  first = try @notices.min()
  if @classes.all(class => class.days.last < first) { first } else { none }
}

fn Case.stayed_away(self) -> Bool {
  @leaves_ahead(@attended else -1).any(((leave, _)) => @meets_from(leave.first))
}

// A refusal may name any one of these.
fn Case.mistakes(self) -> List<Problem> {
  var found = List<Problem>()
  if @counts(@classes, -1).1 == 0 {
    found.push(:no_class_days)
  } else if @classes.first_where(class => @counts([class], -1).1 == 0) is some(class) {
    found.push(:course_in_long_break(class.name))
  }

  for class in @classes {
    if class.trial > 0 and class.trial >= @counts([class], -1).1 {
      found.push(:trial_too_long(class.name))
    }
  }

  if @attended is some(day) and not @classes.any(class => class.days.first <= day) {
    found.push(:early_attendance(date_of(day)))
  }

  if @notice_after_the_term() is some(day) and not @has_finished() and not @stayed_away() {
    found.push(:late_notice(date_of(day)))
  }

  found
}

// Returns none if the records have to be refused.
fn Case.expected(self) -> Assessment? {
  if not @mistakes().is_empty() { return none }

  stopped = @attended else @notices.min() else panic("there's an attendance or a notice")
  left = @effective_day(max(stopped, @notices.min() else stopped))
  (days_completed, days_scheduled) = @counts(@classes, left)
  standing = @standing(stopped, left)
  to_settle = if standing is :withdrew(_) { @account } else { none }
  settlement = to_settle.map(account => @settlement(account, left))
  Assessment { standing, days_completed, days_scheduled, settlement }
}

fn Stretch.span(self) -> Span { Span { first: date_of(@first), last: date_of(@last) } }

fn Policy.scale(self) -> Scale {
  Scale {
    steps: @steps.map(((through, refund)) => Step {
      through_percent: Hundredths.units(through),
      refund_percent: Hundredths.units(refund),
    }),
    measured_over: if @is_by_course { :course } else { :term },
  }
}

fn Case.actual(self) -> Assessment? {
  enrollment = Enrollment {
    courses: @classes.map(class => Course {
      name: class.name,
      dates: class.days.span(),
      tuition: Money.units(class.cents),
      scale: "scale {class.policy}",
      trial_days: class.trial,
    }),
    scales: Map.of_pairs(
      List.filled_by(@policies.size, at => ("scale {at}", @policies[at].scale()))
    ),
    breaks: @breaks.map(rest => rest.span()),
    leaves: @leaves.map(leave => leave.span()),
    long_break_days: @long_break,
    allowed_gap_days: @gap,
  }

  departure = Departure {
    as_of: date_of(@today),
    last_attendance: @attended.map(day => date_of(day)),
    notices: @notices.map(day => date_of(day)),
    confirmations: @confirmations.map(((course, day)) => Confirmation { course, on: date_of(day) }),
  }

  tuition.assess(enrollment, departure, @account) catch problem {
    expect @mistakes().has(problem)
    none
  }
}

fn random_stretch(edit rng: random.Rng, longest: Int) -> Stretch {
  first = rng.below(horizon - longest)
  Stretch { first, last: first + rng.below(longest) }
}

// A rounding slip only shows at a step's very edge. So half of the steps end within a hundredth of
// a percent of how far the class is on some day.
fn Case.random_step_end(self, edit rng: random.Rng, class: Class) -> Int {
  (completed, scheduled) = @class_counts(class, rng.below(horizon))
  if scheduled == 0 or rng.below(2) == 0 { return rng.below(10_001) }
  (completed * 10_000 / scheduled + rng.below(3) - 1).clamp(0, 10_000)
}

// The quarters give level steps, refunds of all or nothing, and amounts that end in half a cent.
fn random_refund(edit rng: random.Rng) -> Int {
  if rng.below(2) == 0 { 2_500 * rng.below(5) } else { rng.below(10_001) }
}

fn Case.random_steps(self, edit rng: random.Rng, policy: Int) -> List<(Int, Int)> {
  class = @classes.first_where(class => class.policy == policy) else @classes[0]
  var ends = List.filled_by(rng.below(7), _ => @random_step_end(edit rng, class)).sorted()
  ends.dedup()
  refunds = List.filled_by(ends.size, _ => random_refund(edit rng)).sorted().reversed()
  List.filled_by(ends.size, at => (ends[at], refunds[at]))
}

// Amounts near 50.00 are where a repayment is forgiven, and large ones outweigh the tuition.
fn random_amount(edit rng: random.Rng) -> Money {
  Money.units(match rng.below(4) {
    0 => 0
    1 => 4_999 + rng.below(3)
    2 => rng.below(100_000)
    else => rng.below(50_000_000)
  })
}

fn random_account(edit rng: random.Rng) -> Account {
  Account {
    fees: random_amount(edit rng),
    paid: random_amount(edit rng),
    paid_out: random_amount(edit rng),
    aid: List.filled_by(rng.below(10), at => Award {
      name: "award {at}",
      kind: if rng.below(2) == 0 { :loan } else { :grant },
      disbursed: random_amount(edit rng),
      pending: if rng.below(2) == 0 { 0 } else { random_amount(edit rng) },
    }),
  }
}

fn random_case(edit rng: random.Rng) -> Case {
  class_count = 1 + rng.below(4)
  policy_count = 1 + rng.below(3)
  classes = List.filled_by(class_count, at => Class {
    name: "course {at}",
    days: random_stretch(edit rng, 20),
    cents: if rng.below(8) == 0 { rng.below(4) } else { rng.below(1_000_000) },
    policy: rng.below(policy_count),
  })

  // An attendance before the term is refused, so most of the students stop after it has begun.
  begins = classes.map(class => class.days.first).min() else panic("there's a class")
  earliest = if rng.below(4) == 0 { 0 } else { begins }
  stopped = earliest + rng.below(45 - earliest)
  today = stopped + rng.below(15)
  attended: Int? = if rng.below(8) == 0 { none } else { stopped }
  notice_count = if attended is none { 1 + rng.below(2) } else { rng.below(2) * rng.below(3) }

  var case = Case {
    classes,
    breaks: List.filled_by(rng.below(5), _ => random_stretch(edit rng, 6)),
    leaves: List.filled_by(rng.below(3), _ => random_stretch(edit rng, 15)),
    policies: List.filled_by(policy_count, _ => Policy {
      is_by_course: rng.below(2) == 0,
      steps: [],
    }),
    long_break: 1 + rng.below(7),
    gap: rng.below(15),
    attended,
    notices: List.filled_by(notice_count, _ => rng.below(today + 1)),
    confirmations: List.filled_by(rng.below(2 * class_count + 1), _ => {
      ("course {rng.below(class_count)}", rng.below(today + 1))
    }),
    today,
    account: if rng.below(4) == 0 { none } else { random_account(edit rng) },
  }

  for at in 0..policy_count {
    steps = case.random_steps(edit rng, at)
    case.policies[at].steps = steps
  }

  case
}

test "the whole assessment matches the model's" (seed: u64) {
  var rng = random.new(seed)
  case = random_case(edit rng)
  expect case.actual() == case.expected()
}

test "the cases reach every standing, and each matches the model's" {
  var rng = random.new(1), seen = Map<Text, Int>()
  for _ in 0..1000 {
    case = random_case(edit rng)
    actual = case.actual()
    expect actual == case.expected()
    seen.increment(match actual?.standing {
      some(:withdrew(_)) => "withdrew"
      some(:between_modules(_)) => "between modules"
      some(:on_leave(_)) => "on leave"
      some(:finished) => "finished"
      none => "refused"
    })
  }

  expect seen.size == 5 and seen.count((_, count) => count >= 40) >= 4
}

// Names the rare things in a case that a slip would need in order to show.
fn Case.rarities(self) -> List<Text> {
  if not @mistakes().is_empty() {
    return @mistakes().map(mistake => match mistake {
      :no_class_days => "no course days"
      :course_in_long_break(_) => "all in a long break"
      :late_notice(_) => "a notice after the term"
      else => "attended before the term"
    })
  }

  var found = List<Text>()
  if @notices.min() is some(notice) and @effective_day(notice) < notice {
    found.push("a notice after a leave with no return")
  }

  if @notice_after_the_term() is not none {
    found.push(
      if @has_finished() { "finished, then a notice" } else { "stayed away past the term" }
    )
  }

  for class in @classes {
    if @is_course_day([class], class.days.first) and @break_length(class.days.first) > 0 {
      found.push(
        if @is_all_in_breaks(class) { "all in a short break" } else { "begins in a short break" }
      )
    }
  }

  if @attended is some(attended) and @notices.is_empty() and @meets_from(attended + 1) {
    for at, (leave, missed) in @leaves_ahead(attended) {
      if not @meets_from(leave.first) {
        found.push("a leave after the last meeting day")
        continue
      }

      if missed == 6 { found.push("six days missed before a leave") }
      if missed == 7 { found.push("seven days missed before a leave") }
      if missed <= 6 and at > 0 { found.push("two leaves hold off a withdrawal") }
      if missed <= 6 and leave.first > @today { found.push("a leave that hasn't begun") }
    }
  }

  match @expected()?.standing {
    some(:withdrew(_)) => for class in @classes {
      steps = @policies[class.policy].steps
      if @classes.any(other => @policies[other.policy].steps != steps) { found.push("two scales") }
      if steps.any(((_, refund)) => class.cents * refund % 10_000 == 5_000) {
        found.push("half a cent")
      }

      for day in 0..horizon {
        (completed, scheduled) = @class_counts(class, day)
        for (through, _) in steps {
          past = completed * 10_000 - through * scheduled
          if past == 0 and completed > 0 { found.push("exactly at a step's end") }
          if 0 < past < scheduled { found.push("less than a hundredth past a step") }
        }
      }
    }
    some(:between_modules(next)) => {
      for (name, confirmed) in @confirmations {
        if name == next.course and @notices.any(day => day > confirmed) {
          found.push("confirmed again after a notice")
        }
      }

      first = @classes.first_where(class => class.name == next.course)?.days.first
        else panic("it's one of the classes")
      if @attended is some(day) and first <= day { found.push("attended before its first class") }
      if @first_day_back(first) is none { found.push("on leave for all of a module") }
    }
    some(:on_leave(_)) => if not @notices.is_empty() { found.push("on leave after a notice") }
    else => {}
  }

  found
}

test "the cases reach the edges of steps and cents, and the rarer orders of events" {
  var rng = random.new(1), seen = Map<Text, Int>()
  for _ in 0..5000 {
    case = random_case(edit rng)
    expect case.actual() == case.expected()
    for rarity in Set.of(case.rarities()) { seen.increment(rarity) }
  }

  expect seen.size == 22 and seen.all((_, count) => count >= 10)
}

// The same, for the rare things in a settlement.
fn Case.settlement_rarities(self) -> List<Text> {
  account = @account else return []
  settled = @expected()?.settlement else return []

  var found = List<Text>()
  if @attended is none and settled.fees_kept > 0 { found.push("never attended, with fees kept") }
  if @attended is not none and settled.fees_kept < account.fees { found.push("attended no day") }
  if @attended is not none and settled.all_earned_on is none { found.push("never all earned") }
  if settled.percent_earned == 60 { found.push("exactly 60 percent") }
  for at, award in settled.awards {
    kind = account.aid[at].kind.name
    if 0 < award.late < account.aid[at].pending { found.push("part of a {kind} is late") }
    if award.school_returns > 0 and award.student_repays > 0 { found.push("both repay a {kind}") }
    if award.student_repays == 50.01 { found.push("50.01 of a {kind} is repaid") }
    if award.student_repays == 50 { found.push("50.00 of a {kind} is repaid") }
  }

  found
}

test "the cases reach the edges of a settlement" {
  var rng = random.new(2), seen = Map<Text, Int>()
  for _ in 0..5000 {
    case = random_case(edit rng)
    expect case.actual() == case.expected()
    for rarity in Set.of(case.settlement_rarities()) { seen.increment(rarity) }
  }

  expect seen.size == 11 and seen.all((_, count) => count >= 5)
}

// Most classes get a trial. It's of any length up to the class's own, or else it ends just as the
// student stops coming, or a day sooner.
fn random_case_with_trials(edit rng: random.Rng) -> Case {
  var case = random_case(edit rng)
  for at in 0..case.classes.size {
    class = case.classes[at]
    (completed, scheduled) = case.counts([class], case.attended else case.today)
    trial = match rng.below(4) {
      0 => 0
      1 => 1 + rng.below(class.days.last - class.days.first + 1)
      else => max(min(completed - rng.below(2), scheduled - 1), 0)
    }

    case.classes[at].trial = trial
  }

  case
}

test "an assessment with trials matches the model's" (seed: u64) {
  var rng = random.new(seed)
  case = random_case_with_trials(edit rng)
  expect case.actual() == case.expected()
}

// The same again, for the rare things in a trial.
fn Case.trial_rarities(self, found: Assessment?) -> List<Text> {
  if @mistakes().first() is some(:trial_too_long(_)) { return ["too long"] }
  some(:withdrew(withdrawal)) = found?.standing else return []
  left = withdrawal.effective_date.day_number() - date_of(0).day_number()

  var rare = List<Text>()
  for class in @classes {
    if class.trial == 0 or @cents_by_scale(class, left) == class.cents { continue }

    if left < class.days.first { rare.push("before it begins") }
    if @is_in_trial(class, horizon) { rare.push("never ends") }
    if not @is_in_trial(class, left) {
      if @is_in_trial(class, left - 1) { rare.push("the first day after") }
      continue
    }

    if not @is_in_trial(class, left + 1) { rare.push("its last day") }
    if @class_counts(class, left).0 > class.trial { rare.push("the term is further on") }
    if class.trial == @counts([class], -1).1 - 1 { rare.push("the longest") }
    if @counts([class], left).0 == class.trial and left < class.days.last {
      if @is_in_leave(left) { rare.push("held open by a leave") }
      if not @is_course_day([class], left) { rare.push("held open by a long break") }
    }
  }

  rare
}

test "the cases reach the edges of a trial" {
  var rng = random.new(3), seen = Map<Text, Int>()
  for _ in 0..5000 {
    case = random_case_with_trials(edit rng)
    actual = case.actual()
    expect actual == case.expected()
    for rarity in Set.of(case.trial_rarities(actual)) { seen.increment(rarity) }
  }

  expect seen.size == 9 and seen.all((_, count) => count >= 5)
}
