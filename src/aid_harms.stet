// What must never go wrong in settling an account. As src/harms.stet explains, the claims are
// worded without src/rules.stet.
part of tuition

// So all that the other harms claim of records without an account holds with one too.
pub proof fn an_account_only_adds_a_settlement(
  enrollment: Enrollment,
  departure: Departure,
  account: Account,
) {
  claim if assess(enrollment, departure, account) returns found {
    assess(enrollment, departure) returns plain
      and found.standing == plain.standing
      and found.days_completed == plain.days_completed
      and found.days_scheduled == plain.days_scheduled
  }
}

// After every return, repayment and late payment, the student has at least the aid that they
// earned.
pub proof fn earned_aid_is_never_lost(
  enrollment: Enrollment,
  departure: Departure,
  account: Account,
) {
  claim if assess(enrollment, departure, account) returns found
      and found.settlement is some(settled) {
    settled.awards.sum(award => award.cents_kept()) >= settled.aid_earned.units
  }
}

pub proof fn no_award_gives_more_than_it_has(
  enrollment: Enrollment,
  departure: Departure,
  account: Account,
) {
  claim if assess(enrollment, departure, account) returns found
      and found.settlement is some(settled) {
    settled.awards.size == account.aid.size and every at, award in account.aid {
      listed = settled.awards[at]
      listed.school_returns.units + listed.student_repays.units <= award.disbursed.units
        and listed.late <= award.pending
    }
  }

  if assess(enrollment, departure, account) returns found and found.settlement is some(settled) {
    returned = settled.awards.sum(award => award.school_returns.units)
    aid.awards_stay_within_their_amounts(
      settled.awards, account.aid, settled.aid_earned.units, returned,
    )
  }
}

// Nobody keeps aid, or has to repay it themselves, for a term that they never came to.
pub proof fn never_attending_returns_all_aid(
  enrollment: Enrollment,
  departure: Departure,
  account: Account,
) {
  require departure.last_attendance is none
  claim if assess(enrollment, departure, account) returns found
      and found.settlement is some(settled) {
    every listed in settled.awards {
      listed.school_returns == listed.disbursed and listed.student_repays == 0 and listed.late == 0
    }
  }

  if assess(enrollment, departure, account) returns found and found.settlement is some(settled) {
    aid.returning_everything_leaves_nothing(settled.awards, account.aid)
  }
}

// A student who attended never earns less aid by leaving later, and the school returns no more to
// any award.
pub proof fn leaving_later_never_earns_less(
  enrollment: Enrollment,
  account: Account,
  earlier: Departure,
  later: Departure,
) {
  require later.last_attendance is not none
  claim if assess(enrollment, earlier, account) returns first
      and first.standing is :withdrew(sooner)
      and first.settlement is some(before)
      and assess(enrollment, later, account) returns second
      and second.standing is :withdrew(then)
      and second.settlement is some(after)
      and sooner.effective_date <= then.effective_date {
    before.aid_earned <= after.aid_earned
      and after.awards.sum(award => award.school_returns.units)
        <= before.awards.sum(award => award.school_returns.units)
      and every at in 0..account.aid.size {
        after.awards[at].school_returns <= before.awards[at].school_returns
      }
  }

  first_day = departures.effective_day(enrollment, earlier)
  second_day = departures.effective_day(enrollment, later)
  if first_day <= second_day {
    term = enrollment.calendar_of(enrollment.courses)
    counts_are_of_dates(enrollment, enrollment.courses, term, first_day)
    counts_are_of_dates(enrollment, enrollment.courses, term, second_day)
    calendar.progress_never_goes_back(term, first_day, second_day)
    aid.going_further_never_earns_less(term.progress_on(first_day), term.progress_on(second_day))
    less = rules.tenths_earned(enrollment, earlier, first_day)
    more = rules.tenths_earned(enrollment, later, second_day)
    prove 0 <= less <= more <= 1000
    tuition = enrollment.courses.sum(course => course.tuition.units)
    prove rules.part_of(rules.all_aid(account.aid), less)
      <= rules.part_of(rules.all_aid(account.aid), more)
    returned_first =
      rules.cents_returned(account, tuition, earlier.last_attendance is not none, less)
    returned_second = rules.cents_returned(account, tuition, true, more)
    prove returned_second <= returned_first
    if assess(enrollment, earlier, account) returns first
        and first.settlement is some(before)
        and assess(enrollment, later, account) returns second
        and second.settlement is some(after) {
      aid.returning_less_takes_more_from_no_award(
        before.awards, after.awards, account.aid, before.aid_earned.units, after.aid_earned.units,
        returned_first, returned_second,
      )
    }
  }
}
