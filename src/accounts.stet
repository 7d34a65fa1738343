// Settles the account of a student who has withdrawn.
import json { Json }
import time { Date }
import ./aid { SettledAward, Share }
import ./calendar { Calendar }
import ./records { Account }
import ./scales { Amount, Money }
import ./spans { Day }

pub data Settlement {
  percent_earned: Share,
  aid_total: Amount,  // disbursed and pending
  aid_earned: Amount,
  all_earned_on: Date?,  // the first effective date that would earn all of the aid
  awards: List<SettledAward>,
  fees_kept: Amount,
  balance: Money,  // negative if the school owes the student
}

pub Settlement is Json { writes_null = true }

// All that a settlement depends on, apart from the account and the term.
pub data Leaving { day: Day, has_attended: Bool, tuition: Amount, tuition_earned: Amount }

pub fn settle(account: Account, term: Calendar, leaving: Leaving) -> Settlement {
  progress = term.progress_on(leaving.day)
  share: Share = if leaving.has_attended { aid.share_earned(progress) } else { 0 }
  disbursed = account.aid.sum(award => award.disbursed)
  aid_total = disbursed + account.aid.sum(award => award.pending)
  aid_earned = aid.part_of(aid_total, share)

  school_limit = if leaving.has_attended {
    aid.part_of(leaving.tuition + account.fees, 100 - share)
  } else {
    disbursed
  }

  awards = aid.settle_awards(account.aid, aid_earned, school_limit)
  fees_kept: Amount = if progress.completed == 0 { 0 } else { account.fees }

  // A late loan is only an offer, and the student repays the aid's source and not the school.
  late_grants = aid.due_late(account.aid, aid_earned).grants
  returned = awards.sum(award => award.school_returns)
  charges = leaving.tuition_earned + fees_kept + account.paid_out + returned
  credits = account.paid + disbursed + late_grants

  Settlement {
    percent_earned: share,
    aid_total,
    aid_earned,
    all_earned_on: if leaving.has_attended { aid.all_earned_on(term) } else { none },
    awards,
    fees_kept,
    balance: charges - credits,
  }
}
