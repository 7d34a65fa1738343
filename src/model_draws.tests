// Random cases for the model. They lean toward the edges where a slip would show.
import random
import ./model { Case, Course, Policy, Stretch, horizon }
import ./records { Account, Award }
import ./scales { Money }

fn random_stretch(edit rng: random.Rng, longest: Int) -> Stretch {
  first = rng.below(horizon - longest)
  Stretch { first, last: first + rng.below(longest) }
}

// A rounding slip only shows at a step's very edge. So half of the steps end within a hundredth of
// a percent of how far the course is on some day.
fn Case.random_step_end(self, edit rng: random.Rng, course: Course) -> Int {
  (completed, scheduled) = @scale_counts(course, rng.below(horizon))
  if scheduled == 0 or rng.below(2) == 0 { return rng.below(10_001) }
  (completed * 10_000 / scheduled + rng.below(3) - 1).clamp(0, 10_000)
}

// The quarters give level steps, refunds of all or nothing, and amounts that end in half a cent.
fn random_refund(edit rng: random.Rng) -> Int {
  if rng.below(2) == 0 { 2_500 * rng.below(5) } else { rng.below(10_001) }
}

fn Case.random_steps(self, edit rng: random.Rng, policy: Int) -> List<(Int, Int)> {
  course = @courses.first_where(course => course.policy == policy) else @courses[0]
  var ends = List.filled_by(rng.below(7), _ => @random_step_end(edit rng, course)).sorted()
  ends.dedup()
  refunds = List.filled_by(ends.size, _ => random_refund(edit rng)).sorted().reversed()
  List.filled_by(ends.size, at => (ends[at], refunds[at]))
}

// Amounts near 50.00 are where a repayment is forgiven, and large ones outweigh the tuition.
fn random_amount(edit rng: random.Rng) -> Money {
  Money.units(match rng.below(4) {
    0 => 0
    1 => 4_999 + rng.below(3)
    2 => rng.below(100_000)
    else => rng.below(50_000_000)
  })
}

fn random_account(edit rng: random.Rng) -> Account {
  Account {
    fees: random_amount(edit rng),
    paid: random_amount(edit rng),
    paid_out: random_amount(edit rng),
    aid: List.filled_by(rng.below(10), at => Award {
      name: "award {at}",
      kind: if rng.below(2) == 0 { :loan } else { :grant },
      disbursed: random_amount(edit rng),
      pending: if rng.below(2) == 0 { 0 } else { random_amount(edit rng) },
    }),
  }
}

pub fn random_case(edit rng: random.Rng) -> Case {
  course_count = 1 + rng.below(4)
  policy_count = 1 + rng.below(3)
  courses = List.filled_by(course_count, at => Course {
    name: "course {at}",
    days: random_stretch(edit rng, 20),
    cents: if rng.below(8) == 0 { rng.below(4) } else { rng.below(1_000_000) },
    policy: rng.below(policy_count),
  })

  // An attendance before the term is refused, so most of the students stop after it has begun.
  begins = courses.map(course => course.days.first).min() else panic("there's a course")
  earliest = if rng.below(4) == 0 { 0 } else { begins }
  stopped = earliest + rng.below(45 - earliest)
  today = stopped + rng.below(15)
  attended: Int? = if rng.below(8) == 0 { none } else { stopped }
  notice_count = if attended is none { 1 + rng.below(2) } else { rng.below(2) * rng.below(3) }

  var case = Case {
    courses,
    breaks: List.filled_by(rng.below(5), _ => random_stretch(edit rng, 6)),
    leaves: List.filled_by(rng.below(3), _ => random_stretch(edit rng, 15)),
    policies: List.filled_by(policy_count, _ => Policy {
      is_by_course: rng.below(2) == 0,
      steps: [],
    }),
    long_break: 1 + rng.below(7),
    gap: rng.below(15),
    attended,
    notices: List.filled_by(notice_count, _ => rng.below(today + 1)),
    confirmations: List.filled_by(rng.below(2 * course_count + 1), _ => {
      ("course {rng.below(course_count)}", rng.below(today + 1))
    }),
    today,
    account: if rng.below(4) == 0 { none } else { random_account(edit rng) },
  }

  for at in 0..policy_count {
    steps = case.random_steps(edit rng, at)
    case.policies[at].steps = steps
  }

  case
}

// Most courses get a trial. It's of any length up to the course's own, or else it ends just as the
// student stops coming, or a day sooner.
pub fn random_case_with_trials(edit rng: random.Rng) -> Case {
  var case = random_case(edit rng)
  for at in 0..case.courses.size {
    course = case.courses[at]
    (completed, scheduled) = case.counts([course], case.attended else case.today)
    trial = match rng.below(4) {
      0 => 0
      1 => 1 + rng.below(course.days.last - course.days.first + 1)
      else => max(min(completed - rng.below(2), scheduled - 1), 0)
    }

    case.courses[at].trial = trial
  }

  case
}
