// How much of their aid a student has earned, and what becomes of each award.
import time { Date }
import ./calendar { Calendar, Progress }
import ./records { Award, Kind }
import ./rules
import ./scales { Amount }
import ./spans { Day }

pub type Tenths = Decimal(1)

// A percentage, to a tenth.
pub type Share = Tenths where 0 <= it <= 100

// A student who gets further than this through the term earns all of their aid.
const last_partial_share: Share = 60

// A student needn't repay this much or less to a grant.
const largest_forgiven: Amount = 50

pub data SettledAward {
  name: Text,
  disbursed: Amount,
  late: Amount,  // earned, and still to be paid from what's pending
  school_returns: Amount,
  student_repays: Amount,
}

// What the student has of the award in the end.
pub spec fn SettledAward.cents_kept(self) -> Int {
  @disbursed.units + @late.units - @school_returns.units - @student_repays.units
}

// The share is rounded before it's compared, so 60.04 percent isn't over 60.
pub fn share_earned(progress: Progress) -> Share {
  proved require progress.scheduled() > 0
  claim result.units == rules.tenths_for(progress.completed, progress.scheduled())

  whole: Share = 100
  share = whole.mul_div(progress.completed, progress.scheduled(), :half_up) else never
  if share > last_partial_share { whole } else { share }
}

pub fn part_of(amount: Amount, share: Share) -> Amount {
  claim result.units == rules.part_of(amount.units, share.units)
  claim result <= amount

  amount.mul_div(share.units, 1000, :half_up) else never
}

pub spec fn earns_all(term: Calendar, day: Int) -> Bool {
  rules.tenths_for(term.progress_on(day).completed, term.progress_on(day).scheduled()) == 1000
}

// The first effective date that earns all of the aid. A leave that lasts to the end of the term can
// leave none.
pub fn all_earned_on(term: Calendar) -> Date? {
  proved require term.course_days.size > 0
  claim if result is some(date) { earns_all(term, date.day_number()) }
  claim every day: Day {
    if earns_all(term, day) { result is some(date) and date.day_number() <= day }
  }

  // Any other day has made the same progress as the last counted day before it.
  prove every day: Day {
    if earns_all(term, day) {
      any counted in term.counted_days { counted <= day and earns_all(term, counted) }
    }
  } by {
    completed = term.progress_on(day).completed
    if completed > 0 {
      calendar.only_counted_days_make_progress(term, term.counted_days[completed - 1], day)
    }
  }

  day = try term.counted_days.first_where(day => share_earned(term.progress_on(day)) == 100)
  Date.from_day_number(day)
}

// An amount, in the parts that fall on each kind of award.
pub data Split { loans: Amount, grants: Amount }

spec fn Split.cents(self, kind: Kind) -> Int {
  if kind is :loan { @loans.units } else { @grants.units }
}

// Takes one award's share from its kind's part, which is as much as it has room for.
fn Split.draw(edit self, kind: Kind, room: Amount) -> Amount {
  edit part = if kind is :loan { @loans } else { @grants }
  drawn = min(part, room)
  part -= drawn
  drawn
}

pub fn Split.total(self) -> Amount { @loans + @grants }

pub fn by_kind(awards: [Award], amount: pure fn(Award) -> Amount) -> Split {
  Split {
    loans: awards.sum(award => if award.kind is :loan { amount(award) } else { 0 }),
    grants: awards.sum(award => if award.kind is :grant { amount(award) } else { 0 }),
  }
}

// How much more `amount` is than `other`, if it's more.
fn beyond(amount: Amount, other: Amount) -> Amount { amount - min(amount, other) }

// What was earned beyond the aid disbursed. It comes from the grants first.
pub fn due_late(awards: [Award], earned: Amount) -> Split {
  proved require earned.units <= rules.all_aid(awards) <= Int.max_value()
  claim result.loans.units == rules.late_from(awards, :loan, earned.units)
  claim result.grants.units == rules.late_from(awards, :grant, earned.units)

  due = beyond(earned, by_kind(awards, award => award.disbursed).total())
  pending = by_kind(awards, award => award.pending)
  Split { grants: min(due, pending.grants), loans: beyond(due, pending.grants) }
}

// Each award is listed in order, with what the rules give it when the school returns `returned`.
pub spec fn are_settled(
  settled: [SettledAward],
  awards: [Award],
  earned: Int,
  returned: Int,
) -> Bool {
  settled.size == awards.size and every at in 0..awards.size {
    is_settled(settled[at], awards, awards[..at], awards[at], earned, returned)
  }
}

spec fn is_settled(
  listed: SettledAward,
  awards: [Award],
  before: [Award],
  award: Award,
  earned: Int,
  returned: Int,
) -> Bool {
  listed.name == award.name
    and listed.disbursed == award.disbursed
    and listed.late.units == rules.due_late(awards, before, award, earned)
    and listed.school_returns.units == rules.school_returns(awards, before, award, returned)
    and listed.student_repays.units == rules.student_repays(awards, before, award, earned, returned)
}

// Sends back what was disbursed beyond the aid `earned`, or pays late what was earned beyond it.
// The school returns no more than `school_limit`, and the rest falls on the student.
pub fn settle_awards(awards: [Award], earned: Amount, school_limit: Amount) -> List<SettledAward> {
  proved require earned.units <= rules.all_aid(awards) <= Int.max_value()
  spec returned = rules.up_to(rules.all_disbursed(awards) - earned.units, school_limit.units)
  claim never panics
  claim are_settled(result, awards, earned.units, returned)
  claim result.sum(award => award.school_returns.units) == returned
  claim result.sum(award => award.cents_kept()) >= earned.units

  disbursed = by_kind(awards, award => award.disbursed)
  pending = by_kind(awards, award => award.pending)

  unearned = beyond(disbursed.total(), earned)
  by_school = min(unearned, school_limit)
  var returns = Split {
    loans: min(by_school, disbursed.loans),
    grants: beyond(by_school, disbursed.loans),
  }

  by_student = unearned - by_school
  loans_left = disbursed.loans - returns.loans
  half_of_grants = (disbursed.grants + pending.grants).div(2, :half_up)
  var repayments = Split {
    loans: min(by_student, loans_left),
    grants: beyond(beyond(by_student, loans_left), half_of_grants),
  }

  var late = due_late(awards, earned)
  spec to_lose = returns.total().units + repayments.total().units - late.total().units
  var settled = List<SettledAward>()
  for at, award in awards {
    invariant settled.size == at
    invariant every done in 0..at {
      is_settled(settled[done], awards, awards[..done], awards[done], earned.units, returned)
    }

    invariant every kind: Kind {
      to_kind = rules.returned_to(awards, kind, returned)
      passed = rules.disbursed(awards[..at], kind)
      returns.cents(kind) == max(0, to_kind - passed)
        and repayments.cents(kind)
          == max(0, rules.owed_to(awards, kind, earned.units, returned) - max(0, passed - to_kind))
        and late.cents(kind)
          == max(0, rules.late_from(awards, kind, earned.units) - rules.pending(awards[..at], kind))
    }

    invariant settled.sum(done => done.school_returns.units)
        + returns.loans.units
        + returns.grants.units
      == returned

    invariant settled.sum(done => done.cents_kept())
        + late.cents(:loan)
        + late.cents(:grant)
        - returns.cents(:loan)
        - returns.cents(:grant)
        - repayments.cents(:loan)
        - repayments.cents(:grant)
      >= rules.all_disbursed(awards[..at]) - to_lose

    school_returns = returns.draw(award.kind, award.disbursed)
    owed = repayments.draw(award.kind, award.disbursed - school_returns)
    settled.push(SettledAward {
      name: award.name,
      disbursed: award.disbursed,
      late: late.draw(award.kind, award.pending),
      school_returns,
      student_repays: if award.kind is :grant and owed <= largest_forgiven { 0 } else { owed },
    })
  }

  settled
}

pub proof fn going_further_never_earns_less(less: Progress, more: Progress) {
  require less.is_no_further_than(more)
  claim rules.tenths_for(less.completed, less.scheduled())
    <= rules.tenths_for(more.completed, more.scheduled())

  // The exact share is no smaller, and rounding keeps that order.
  prove less.completed * more.scheduled() <= more.completed * less.scheduled()
}

pub proof fn awards_stay_within_their_amounts(
  settled: [SettledAward],
  awards: [Award],
  earned: Int,
  returned: Int,
) {
  require are_settled(settled, awards, earned, returned)
  claim every at, award in awards {
    settled[at].school_returns.units + settled[at].student_repays.units <= award.disbursed.units
      and settled[at].late <= award.pending
  }
}

pub proof fn returning_everything_leaves_nothing(settled: [SettledAward], awards: [Award]) {
  require are_settled(settled, awards, 0, rules.all_disbursed(awards))
  claim every at in 0..settled.size {
    listed = settled[at]
    listed.school_returns == listed.disbursed and listed.student_repays == 0 and listed.late == 0
  } by {
    kind = awards[at].kind
    prove rules.disbursed(awards[..at], kind) + awards[at].disbursed.units
      <= rules.disbursed(awards, kind)
  }
}

pub proof fn returning_less_takes_more_from_no_award(
  before: [SettledAward],
  after: [SettledAward],
  awards: [Award],
  earned_before: Int,
  earned_after: Int,
  returned_before: Int,
  returned_after: Int,
) {
  require are_settled(before, awards, earned_before, returned_before)
  require are_settled(after, awards, earned_after, returned_after)
  require returned_after <= returned_before
  claim every at in 0..awards.size { after[at].school_returns <= before[at].school_returns }
}
