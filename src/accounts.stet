// Settles the account of a student who has withdrawn.
import json { Json }
import time { Date }
import ./aid { SettledAward, Share }
import ./calendar { Calendar }
import ./records { Account }
import ./rules
import ./scales { Amount, Money }
import ./spans { Day }

pub data Settlement {
  percent_earned: Share,
  aid_total: Amount,  // disbursed and pending
  aid_earned: Amount,
  all_earned_on: Date?,  // the first effective date that would earn all of the aid
  awards: List<SettledAward>,
  fees_kept: Amount,
  balance: Money,  // negative if the school owes the student
}

pub Settlement is Json { writes_null = true }

// All that a settlement depends on, apart from the account and the term.
pub data Leaving { day: Day, has_attended: Bool, tuition: Amount, tuition_earned: Amount }

// The amounts are what the rules give a student with this share, in tenths of a percent. The
// tuition is in cents.
pub spec fn has_amounts(
  settled: Settlement,
  account: Account,
  has_attended: Bool,
  tenths: Int,
  tuition: Int,
) -> Bool {
  earned = rules.part_of(rules.all_aid(account.aid), tenths)
  returned = rules.cents_returned(account, tuition, has_attended, tenths)
  settled.percent_earned.units == tenths
    and settled.aid_total.units == rules.all_aid(account.aid)
    and settled.aid_earned.units == earned
    and aid.are_settled(settled.awards, account.aid, earned, returned)
    and settled.awards.sum(award => award.school_returns.units) == returned
    and settled.awards.sum(award => award.cents_kept()) >= earned
}

pub spec fn has_balance(
  settled: Settlement,
  account: Account,
  days_completed: Int,
  tuition_earned: Int,
) -> Bool {
  settled.fees_kept.units == (if days_completed == 0 { 0 } else { account.fees.units })
    and settled.balance.units
      == tuition_earned
        + settled.fees_kept.units
        + account.paid_out.units
        + settled.awards.sum(award => award.school_returns.units)
        - account.paid.units
        - rules.all_disbursed(account.aid)
        - rules.late_from(account.aid, :grant, settled.aid_earned.units)
}

pub fn settle(account: Account, term: Calendar, leaving: Leaving) -> Settlement {
  proved require term.course_days.size > 0, leaving.tuition_earned <= leaving.tuition
  proved require leaving.tuition.units
      + account.fees.units
      + account.paid.units
      + account.paid_out.units
      + rules.all_aid(account.aid)
    <= Int.max_value()
  spec days = term.progress_on(leaving.day)
  spec tenths = if leaving.has_attended {
    rules.tenths_for(days.completed, days.scheduled())
  } else {
    0
  }

  claim never panics
  claim has_amounts(result, account, leaving.has_attended, tenths, leaving.tuition.units)
  claim has_balance(result, account, days.completed, leaving.tuition_earned.units)
  claim result.all_earned_on == if leaving.has_attended { aid.all_earned_on(term) } else { none }

  progress = term.progress_on(leaving.day)
  share: Share = if leaving.has_attended { aid.share_earned(progress) } else { 0 }
  disbursed = aid.by_kind(account.aid, award => award.disbursed).total()
  aid_total = disbursed + aid.by_kind(account.aid, award => award.pending).total()
  aid_earned = aid.part_of(aid_total, share)

  school_limit = if leaving.has_attended {
    aid.part_of(leaving.tuition + account.fees, 100 - share)
  } else {
    disbursed
  }

  awards = aid.settle_awards(account.aid, aid_earned, school_limit)
  fees_kept: Amount = if progress.completed == 0 { 0 } else { account.fees }

  // A late loan is only an offer, and the student repays the aid's source and not the school.
  late_grants = aid.due_late(account.aid, aid_earned).grants
  returned = awards.sum(award => award.school_returns)
  charges = leaving.tuition_earned + fees_kept + account.paid_out + returned
  credits = account.paid + disbursed + late_grants

  Settlement {
    percent_earned: share,
    aid_total,
    aid_earned,
    all_earned_on: if leaving.has_attended { aid.all_earned_on(term) } else { none },
    awards,
    fees_kept,
    balance: charges - credits,
  }
}
