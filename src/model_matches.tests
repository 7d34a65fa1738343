// Runs the model's cases through the library, and compares the answers.
import random
import ./model { Case, Policy, Stretch, date_of }
import ./model_draws { random_case, random_case_with_trials }
import ./records { Confirmation, Departure, Enrollment }
import ./scales { Hundredths, Money, Scale, Step }
import ./spans { Span }
import ./tuition { Assessment }

fn Stretch.span(self) -> Span { Span { first: date_of(@first), last: date_of(@last) } }

fn Policy.scale(self) -> Scale {
  Scale {
    steps: @steps.map(((through, refund)) => Step {
      through_percent: Hundredths.units(through),
      refund_percent: Hundredths.units(refund),
    }),
    measured_over: if @is_by_course { :course } else { :term },
  }
}

// Returns none if the library refuses the records.
fn Case.actual(self) -> Assessment? {
  enrollment = Enrollment {
    courses: @courses.map(course => records.Course {
      name: course.name,
      dates: course.days.span(),
      tuition: Money.units(course.cents),
      scale: "scale {course.policy}",
      trial_days: course.trial,
    }),
    scales: Map.of_pairs(
      List.filled_by(@policies.size, at => ("scale {at}", @policies[at].scale()))
    ),
    breaks: @breaks.map(rest => rest.span()),
    leaves: @leaves.map(leave => leave.span()),
    long_break_days: @long_break,
    allowed_gap_days: @gap,
  }

  departure = Departure {
    as_of: date_of(@today),
    last_attendance: @attended.map(day => date_of(day)),
    notices: @notices.map(day => date_of(day)),
    confirmations: @confirmations.map(((name, day)) => Confirmation {
      course: name,
      on: date_of(day),
    }),
  }

  tuition.assess(enrollment, departure, @account) catch problem {
    expect @mistakes().has(problem)
    none
  }
}

pub fn expect_to_match(case: Case) { expect case.actual() == case.expected() }

test "the whole assessment matches the model's" (seed: u64) {
  var rng = random.new(seed)
  expect_to_match(random_case(edit rng))
}

test "an assessment with trials matches the model's" (seed: u64) {
  var rng = random.new(seed)
  expect_to_match(random_case_with_trials(edit rng))
}
