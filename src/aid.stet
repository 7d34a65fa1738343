// How much of their aid a student has earned, and what becomes of each award.
import time { Date }
import ./calendar { Calendar, Progress }
import ./records { Award, Kind }
import ./scales { Amount }

pub type Tenths = Decimal(1)

// A percentage, to a tenth.
pub type Share = Tenths where 0 <= it <= 100

// A student who gets further than this through the term earns all of their aid.
const last_partial_share: Share = 60

// A student needn't repay this much or less to a grant.
const largest_forgiven: Amount = 50

pub data SettledAward {
  name: Text,
  disbursed: Amount,
  late: Amount,  // earned, and still to be paid from what's pending
  school_returns: Amount,
  student_repays: Amount,
}

// The share is rounded before it's compared, so 60.04 percent isn't over 60.
pub fn share_earned(progress: Progress) -> Share {
  require progress.scheduled() > 0

  whole: Share = 100
  share = whole.mul_div(progress.completed, progress.scheduled(), :half_up) else never
  if share > last_partial_share { whole } else { share }
}

pub fn part_of(amount: Amount, share: Share) -> Amount {
  amount.mul_div(share.units, 1000, :half_up) else never
}

// The first effective date that earns all of the aid. A leave that lasts to the end of the term can
// leave none.
pub fn all_earned_on(term: Calendar) -> Date? {
  day = try term.counted_days.first_where(day => share_earned(term.progress_on(day)) == 100)
  Date.from_day_number(day)
}

// An amount to share out, in the parts that fall on each kind of award.
pub data Split { loans: Amount, grants: Amount }

// Takes one award's share from its kind's part, which is as much as it has room for.
fn Split.draw(edit self, kind: Kind, room: Amount) -> Amount {
  edit part = if kind is :loan { @loans } else { @grants }
  drawn = min(part, room)
  part -= drawn
  drawn
}

fn total_of(awards: [Award], kind: Kind, amount: pure fn(Award) -> Amount) -> Amount {
  awards.sum(award => if award.kind == kind { amount(award) } else { 0 })
}

// How much more `amount` is than `other`, if it's more.
fn beyond(amount: Amount, other: Amount) -> Amount { amount - min(amount, other) }

// What was earned beyond the aid disbursed. It comes from the grants first.
pub fn due_late(awards: [Award], earned: Amount) -> Split {
  due = beyond(earned, awards.sum(award => award.disbursed))
  grants_pending = total_of(awards, :grant, award => award.pending)
  Split { grants: min(due, grants_pending), loans: beyond(due, grants_pending) }
}

// Sends back what was disbursed beyond the aid `earned`, or pays late what was earned beyond it.
// The school returns no more than `school_limit`, and the rest falls on the student.
pub fn settle_awards(awards: [Award], earned: Amount, school_limit: Amount) -> List<SettledAward> {
  loans_disbursed = total_of(awards, :loan, award => award.disbursed)
  grants_disbursed = total_of(awards, :grant, award => award.disbursed)
  grants_pending = total_of(awards, :grant, award => award.pending)

  unearned = beyond(loans_disbursed + grants_disbursed, earned)
  by_school = min(unearned, school_limit)
  var returns = Split {
    loans: min(by_school, loans_disbursed),
    grants: beyond(by_school, loans_disbursed),
  }

  by_student = unearned - by_school
  loans_left = loans_disbursed - returns.loans
  half_of_grants = (grants_disbursed + grants_pending).div(2, :half_up)
  var repayments = Split {
    loans: min(by_student, loans_left),
    grants: beyond(beyond(by_student, loans_left), half_of_grants),
  }

  var late = due_late(awards, earned)
  var settled = List<SettledAward>()
  for award in awards {
    school_returns = returns.draw(award.kind, award.disbursed)
    owed = repayments.draw(award.kind, award.disbursed - school_returns)
    settled.push(SettledAward {
      name: award.name,
      disbursed: award.disbursed,
      late: late.draw(award.kind, award.pending),
      school_returns,
      student_repays: if award.kind is :grant and owed <= largest_forgiven { 0 } else { owed },
    })
  }

  settled
}
