// Refund scales, which turn a student's progress into an amount.
import ./calendar { Progress }

pub type Money = Decimal(2)
pub type Amount = Money where it >= 0, "can't be negative"

pub type Hundredths = Decimal(2)
pub type Percent = Hundredths where 0 <= it <= 100, "must be from 0 to 100"

// A student who has completed no more than `through_percent` gets `refund_percent` back.
pub data Step { through_percent: Percent, refund_percent: Percent }

// A scale that rose would pay a student more for leaving later.
pub type Steps = List<Step>
  where is_falling(it), "each step must go further than the one before, and refund no more"

// Whose days a scale's percentages are of.
pub type Period = term | course

// Past the last step there's no refund.
pub data Scale { steps: Steps, measured_over: Period = :term }

pub fn is_falling(steps: [Step]) -> Bool {
  every at in 1..steps.size {
    steps[at - 1].through_percent < steps[at].through_percent
      and steps[at - 1].refund_percent >= steps[at].refund_percent
  }
}

// Compares without dividing, so that rounding can't move a student across a step.
fn Step.includes(self, progress: Progress) -> Bool {
  claim result == (progress.completed * 10_000 <= @through_percent.units * progress.scheduled())

  i128(progress.completed) * 10_000 <= i128(@through_percent.units) * i128(progress.scheduled())
}

// The best refund of any step that the student hasn't passed.
pub fn Scale.percent_at(self, progress: Progress) -> Percent {
  claim every step in @steps {
    if step.includes(progress) { result >= step.refund_percent }
  }

  claim result == 0
    or any step in @steps { step.includes(progress) and result == step.refund_percent }

  proof first_step_is_best(@steps)
  step = @steps.first_where(step => step.includes(progress)) else return 0
  step.refund_percent
}

// Rounds to the nearest cent, and half a cent goes to the student.
pub fn share_of(tuition: Amount, percent: Percent) -> Amount {
  claim result.units == (tuition.units * percent.units + 5_000) / 10_000
  claim 0 <= result <= tuition

  tuition.mul_div(percent.units, 10_000, :half_up) else never
}

pub fn Scale.refund_at(self, tuition: Amount, progress: Progress) -> Amount {
  share_of(tuition, @percent_at(progress))
}

proof fn first_step_is_best(steps: Steps) {
  claim every later in 0..steps.size {
    every earlier in 0..later { steps[earlier].refund_percent >= steps[later].refund_percent }
  }
}

pub proof fn going_further_never_refunds_more(
  scale: Scale,
  tuition: Amount,
  less: Progress,
  more: Progress,
) {
  require less.is_no_further_than(more)
  claim scale.refund_at(tuition, more) <= scale.refund_at(tuition, less)

  // Any step that includes the student who went further includes the other too.
  prove every step in scale.steps {
    if step.includes(more) { step.includes(less) }
  }
}
