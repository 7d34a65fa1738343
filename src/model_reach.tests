// A comparison with the model only catches a slip in a case that's drawn. So these tests name the
// things that a slip would need in order to show, and count how often the draws reach each.
import random
import ./model { Case, date_of, horizon }
import ./model_draws { random_case, random_case_with_trials }
import ./model_matches { expect_to_match }
import ./records { Problem }
import ./tuition { NextModule }

// Compares so many cases with the library, and counts those that reach each thing.
fn count_reached<T: Key + Copy + Owned>(
  seed: u64,
  cases: Int,
  draw: fn(edit random.Rng) -> Case,
  reached: fn(Case) -> List<T>,
) -> Map<T, Int> {
  var rng = random.new(seed), seen = Map<T, Int>()
  for _ in 0..cases {
    case = draw(edit rng)
    expect_to_match(case)
    for thing in Set.of(reached(case)) { seen.increment(thing) }
  }

  seen
}

// A failure lists the things that were reached too seldom.
fn expect_each<T: Key + Copy>(things: [T], seen: Map<T, Int>, at_least: Int) {
  expect things.filter(thing => (seen.get(thing) else 0) < at_least) == []
}

type Outcome = withdrew | between_modules | on_leave | finished | refused

fn Case.outcome(self) -> Outcome {
  match @expected()?.standing {
    some(:withdrew(_)) => :withdrew
    some(:between_modules(_)) => :between_modules
    some(:on_leave(_)) => :on_leave
    some(:finished) => :finished
    none => :refused
  }
}

test "the cases reach every standing, and each matches the model's" {
  seen = count_reached(seed: 1, cases: 1000, random_case, case => [case.outcome()])
  expect_each(Outcome.all, seen, at_least: 40)
}

type Rarity =
  | no_course_days
  | course_all_in_a_long_break
  | attendance_before_the_term
  | notice_after_the_term
  | notice_after_the_term_once_finished
  | notice_after_the_term_once_stayed_away
  | notice_after_a_leave_with_no_return
  | course_all_in_a_short_break
  | course_begins_in_a_short_break
  | leave_after_the_last_meeting_day
  | six_days_missed_before_a_leave
  | seven_days_missed_before_a_leave
  | two_leaves_hold_off_a_withdrawal
  | leave_that_has_not_begun
  | on_leave_after_a_notice
  | two_scales
  | half_a_cent
  | exactly_at_the_end_of_a_step
  | less_than_a_hundredth_past_a_step
  | confirmed_again_after_a_notice
  | attended_before_the_module_met
  | leave_takes_up_the_module

fn rarity_of(mistake: Problem) -> Rarity {
  match mistake {
    :no_class_days => :no_course_days
    :course_in_long_break(_) => :course_all_in_a_long_break
    :early_attendance(_) => :attendance_before_the_term
    :late_notice(_) => :notice_after_the_term
    else => panic("random_case never draws this mistake: {mistake}")
  }
}

fn Case.rarities(self) -> List<Rarity> {
  expected = @expected() else return @mistakes().map(mistake => rarity_of(mistake))

  var found = @notice_rarities() + @break_rarities() + @leave_rarities()
  match expected.standing {
    :withdrew(_) => found += @scale_rarities()
    :between_modules(next) => found += @module_rarities(next)
    :on_leave(_) => if not @notices.is_empty() { found.push(:on_leave_after_a_notice) }
    :finished => {}
  }

  found
}

fn Case.notice_rarities(self) -> List<Rarity> {
  var found = List<Rarity>()
  if @notices.min() is some(notice) and @effective_day(notice) < notice {
    found.push(:notice_after_a_leave_with_no_return)
  }

  if @notice_after_the_term() is not none {
    found.push(
      if @has_finished() {
        :notice_after_the_term_once_finished
      } else {
        :notice_after_the_term_once_stayed_away
      }
    )
  }

  found
}

fn Case.break_rarities(self) -> List<Rarity> {
  var found = List<Rarity>()
  for course in @courses {
    if @is_course_day([course], course.days.first) and @break_length(course.days.first) > 0 {
      found.push(
        if @is_all_in_breaks(course) {
          :course_all_in_a_short_break
        } else {
          :course_begins_in_a_short_break
        }
      )
    }
  }

  found
}

fn Case.leave_rarities(self) -> List<Rarity> {
  attended = @attended else return []
  if not @notices.is_empty() or not @meets_from(attended + 1) { return [] }

  var found = List<Rarity>()
  for at, (leave, missed) in @leaves_ahead(attended) {
    if not @meets_from(leave.first) {
      found.push(:leave_after_the_last_meeting_day)
      continue
    }

    if missed == 6 { found.push(:six_days_missed_before_a_leave) }
    if missed == 7 { found.push(:seven_days_missed_before_a_leave) }
    if missed <= 6 and at > 0 { found.push(:two_leaves_hold_off_a_withdrawal) }
    if missed <= 6 and leave.first > @today { found.push(:leave_that_has_not_begun) }
  }

  found
}

fn Case.scale_rarities(self) -> List<Rarity> {
  var found = List<Rarity>()
  for course in @courses {
    steps = @policies[course.policy].steps
    if @courses.any(other => @policies[other.policy].steps != steps) { found.push(:two_scales) }
    if steps.any(((_, refund)) => course.cents * refund % 10_000 == 5_000) {
      found.push(:half_a_cent)
    }

    for day in 0..horizon {
      (completed, scheduled) = @scale_counts(course, day)
      for (through, _) in steps {
        past = completed * 10_000 - through * scheduled
        if past == 0 and completed > 0 { found.push(:exactly_at_the_end_of_a_step) }
        if 0 < past < scheduled { found.push(:less_than_a_hundredth_past_a_step) }
      }
    }
  }

  found
}

fn Case.module_rarities(self, next: NextModule) -> List<Rarity> {
  var found = List<Rarity>()
  for (name, confirmed) in @confirmations {
    if name == next.course and @notices.any(day => day > confirmed) {
      found.push(:confirmed_again_after_a_notice)
    }
  }

  first = @courses.first_where(course => course.name == next.course)?.days.first
    else panic("it's one of the courses")
  if @attended is some(day) and first <= day { found.push(:attended_before_the_module_met) }
  if @first_day_back(first) is none { found.push(:leave_takes_up_the_module) }
  found
}

test "the cases reach the edges of steps and cents, and the rarer orders of events" {
  seen = count_reached(seed: 1, cases: 5000, random_case, case => case.rarities())
  expect_each(Rarity.all, seen, at_least: 10)
}

type SettlementRarity =
  | fees_kept_though_never_attended
  | attended_but_completed_no_day
  | aid_is_never_all_earned
  | exactly_60_percent
  | part_of_a_loan_is_late
  | part_of_a_grant_is_late
  | both_repay_a_loan
  | both_repay_a_grant
  | loan_repayment_of_50_00
  | loan_repayment_of_50_01
  | grant_repayment_of_50_01

fn Case.settlement_rarities(self) -> List<SettlementRarity> {
  account = @account else return []
  settled = @expected()?.settlement else return []

  var found = List<SettlementRarity>()
  if @attended is none {
    if settled.fees_kept > 0 { found.push(:fees_kept_though_never_attended) }
  } else {
    if settled.fees_kept < account.fees { found.push(:attended_but_completed_no_day) }
    if settled.all_earned_on is none { found.push(:aid_is_never_all_earned) }
  }

  if settled.percent_earned == 60 { found.push(:exactly_60_percent) }
  for at, award in settled.awards {
    is_partly_late = 0 < award.late < account.aid[at].pending
    both_repay = award.school_returns > 0 and award.student_repays > 0
    match account.aid[at].kind {
      :loan => {
        if is_partly_late { found.push(:part_of_a_loan_is_late) }
        if both_repay { found.push(:both_repay_a_loan) }
        if award.student_repays == 50 { found.push(:loan_repayment_of_50_00) }
        if award.student_repays == 50.01 { found.push(:loan_repayment_of_50_01) }
      }
      :grant => {
        if is_partly_late { found.push(:part_of_a_grant_is_late) }
        if both_repay { found.push(:both_repay_a_grant) }
        expect award.student_repays != 50  // That much is forgiven.
        if award.student_repays == 50.01 { found.push(:grant_repayment_of_50_01) }
      }
    }
  }

  found
}

test "the cases reach the edges of a settlement" {
  seen = count_reached(seed: 2, cases: 5000, random_case, case => case.settlement_rarities())
  expect_each(SettlementRarity.all, seen, at_least: 5)
}

type TrialRarity =
  | too_long
  | the_longest
  | never_ends
  | left_before_it_begins
  | left_on_its_last_day
  | left_on_the_day_after
  | the_term_is_further_on
  | held_open_by_a_leave
  | held_open_by_a_long_break

fn Case.trial_rarities(self) -> List<TrialRarity> {
  if @mistakes().first() is some(:trial_too_long(_)) { return [:too_long] }
  some(:withdrew(withdrawal)) = @expected()?.standing else return []
  left = withdrawal.effective_date.day_number() - date_of(0).day_number()

  var found = List<TrialRarity>()
  for course in @courses {
    if course.trial == 0 or @cents_by_scale(course, left) == course.cents { continue }

    if left < course.days.first { found.push(:left_before_it_begins) }
    if @is_in_trial(course, horizon) { found.push(:never_ends) }
    if not @is_in_trial(course, left) {
      if @is_in_trial(course, left - 1) { found.push(:left_on_the_day_after) }
      continue
    }

    if not @is_in_trial(course, left + 1) { found.push(:left_on_its_last_day) }
    if @scale_counts(course, left).0 > course.trial { found.push(:the_term_is_further_on) }
    if course.trial == @counts([course], -1).1 - 1 { found.push(:the_longest) }
    if @counts([course], left).0 == course.trial and left < course.days.last {
      if @is_in_leave(left) { found.push(:held_open_by_a_leave) }
      if not @is_course_day([course], left) { found.push(:held_open_by_a_long_break) }
    }
  }

  found
}

test "the cases reach the edges of a trial" {
  seen = count_reached(seed: 3, cases: 5000, random_case_with_trials, case => case.trial_rarities())
  expect_each(TrialRarity.all, seen, at_least: 5)
}
