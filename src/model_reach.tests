// Counts what the draws reach, since a comparison can only catch a slip in a case that's drawn.
import random
import ./model { Case, date_of, horizon }
import ./model_draws { random_case, random_case_with_trials }
import ./model_matches { expect_to_match }

test "the cases reach every standing, and each matches the model's" {
  var rng = random.new(1), seen = Map<Text, Int>()
  for _ in 0..1000 {
    case = random_case(edit rng)
    expect_to_match(case)
    seen.increment(match case.expected()?.standing {
      some(:withdrew(_)) => "withdrew"
      some(:between_modules(_)) => "between modules"
      some(:on_leave(_)) => "on leave"
      some(:finished) => "finished"
      none => "refused"
    })
  }

  expect seen.size == 5 and seen.count((_, count) => count >= 40) >= 4
}

// Names the rare things in a case that a slip would need in order to show.
fn Case.rarities(self) -> List<Text> {
  if not @mistakes().is_empty() {
    return @mistakes().map(mistake => match mistake {
      :no_class_days => "no course days"
      :course_in_long_break(_) => "all in a long break"
      :late_notice(_) => "a notice after the term"
      else => "attended before the term"
    })
  }

  var found = List<Text>()
  if @notices.min() is some(notice) and @effective_day(notice) < notice {
    found.push("a notice after a leave with no return")
  }

  if @notice_after_the_term() is not none {
    found.push(
      if @has_finished() { "finished, then a notice" } else { "stayed away past the term" }
    )
  }

  for course in @courses {
    if @is_course_day([course], course.days.first) and @break_length(course.days.first) > 0 {
      found.push(
        if @is_all_in_breaks(course) { "all in a short break" } else { "begins in a short break" }
      )
    }
  }

  if @attended is some(attended) and @notices.is_empty() and @meets_from(attended + 1) {
    for at, (leave, missed) in @leaves_ahead(attended) {
      if not @meets_from(leave.first) {
        found.push("a leave after the last meeting day")
        continue
      }

      if missed == 6 { found.push("six days missed before a leave") }
      if missed == 7 { found.push("seven days missed before a leave") }
      if missed <= 6 and at > 0 { found.push("two leaves hold off a withdrawal") }
      if missed <= 6 and leave.first > @today { found.push("a leave that hasn't begun") }
    }
  }

  match @expected()?.standing {
    some(:withdrew(_)) => for course in @courses {
      steps = @policies[course.policy].steps
      if @courses.any(other => @policies[other.policy].steps != steps) { found.push("two scales") }
      if steps.any(((_, refund)) => course.cents * refund % 10_000 == 5_000) {
        found.push("half a cent")
      }

      for day in 0..horizon {
        (completed, scheduled) = @scale_counts(course, day)
        for (through, _) in steps {
          past = completed * 10_000 - through * scheduled
          if past == 0 and completed > 0 { found.push("exactly at a step's end") }
          if 0 < past < scheduled { found.push("less than a hundredth past a step") }
        }
      }
    }
    some(:between_modules(next)) => {
      for (name, confirmed) in @confirmations {
        if name == next.course and @notices.any(day => day > confirmed) {
          found.push("confirmed again after a notice")
        }
      }

      first = @courses.first_where(course => course.name == next.course)?.days.first
        else panic("it's one of the courses")
      if @attended is some(day) and first <= day {
        found.push("attended before its first meeting day")
      }

      if @first_day_back(first) is none { found.push("on leave for all of a module") }
    }
    some(:on_leave(_)) => if not @notices.is_empty() { found.push("on leave after a notice") }
    else => {}
  }

  found
}

test "the cases reach the edges of steps and cents, and the rarer orders of events" {
  var rng = random.new(1), seen = Map<Text, Int>()
  for _ in 0..5000 {
    case = random_case(edit rng)
    expect_to_match(case)
    for rarity in Set.of(case.rarities()) { seen.increment(rarity) }
  }

  expect seen.size == 22 and seen.all((_, count) => count >= 10)
}

// The same, for the rare things in a settlement.
fn Case.settlement_rarities(self) -> List<Text> {
  account = @account else return []
  settled = @expected()?.settlement else return []

  var found = List<Text>()
  if @attended is none and settled.fees_kept > 0 { found.push("never attended, with fees kept") }
  if @attended is not none and settled.fees_kept < account.fees { found.push("attended no day") }
  if @attended is not none and settled.all_earned_on is none { found.push("never all earned") }
  if settled.percent_earned == 60 { found.push("exactly 60 percent") }
  for at, award in settled.awards {
    kind = account.aid[at].kind.name
    if 0 < award.late < account.aid[at].pending { found.push("part of a {kind} is late") }
    if award.school_returns > 0 and award.student_repays > 0 { found.push("both repay a {kind}") }
    if award.student_repays == 50.01 { found.push("50.01 of a {kind} is repaid") }
    if award.student_repays == 50 { found.push("50.00 of a {kind} is repaid") }
  }

  found
}

test "the cases reach the edges of a settlement" {
  var rng = random.new(2), seen = Map<Text, Int>()
  for _ in 0..5000 {
    case = random_case(edit rng)
    expect_to_match(case)
    for rarity in Set.of(case.settlement_rarities()) { seen.increment(rarity) }
  }

  expect seen.size == 11 and seen.all((_, count) => count >= 5)
}

// The same again, for the rare things in a trial.
fn Case.trial_rarities(self) -> List<Text> {
  if @mistakes().first() is some(:trial_too_long(_)) { return ["too long"] }
  some(:withdrew(withdrawal)) = @expected()?.standing else return []
  left = withdrawal.effective_date.day_number() - date_of(0).day_number()

  var rare = List<Text>()
  for course in @courses {
    if course.trial == 0 or @cents_by_scale(course, left) == course.cents { continue }

    if left < course.days.first { rare.push("before it begins") }
    if @is_in_trial(course, horizon) { rare.push("never ends") }
    if not @is_in_trial(course, left) {
      if @is_in_trial(course, left - 1) { rare.push("the first day after") }
      continue
    }

    if not @is_in_trial(course, left + 1) { rare.push("its last day") }
    if @scale_counts(course, left).0 > course.trial { rare.push("the term is further on") }
    if course.trial == @counts([course], -1).1 - 1 { rare.push("the longest") }
    if @counts([course], left).0 == course.trial and left < course.days.last {
      if @is_in_leave(left) { rare.push("held open by a leave") }
      if not @is_course_day([course], left) { rare.push("held open by a long break") }
    }
  }

  rare
}

test "the cases reach the edges of a trial" {
  var rng = random.new(3), seen = Map<Text, Int>()
  for _ in 0..5000 {
    case = random_case_with_trials(edit rng)
    expect_to_match(case)
    for rarity in Set.of(case.trial_rarities()) { seen.increment(rarity) }
  }

  expect seen.size == 9 and seen.all((_, count) => count >= 5)
}
