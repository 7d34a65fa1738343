fn step(through_percent: Percent, refund_percent: Percent) -> Step {
  Step { through_percent, refund_percent }
}

fn percent_after(completed: Size, scheduled: Size) -> Percent {
  scale = Scale { steps: [step(0, 100), step(12.5, 90), step(33.33, 50)] }
  scale.percent_at(Progress { completed, remaining: scheduled - completed })
}

test "a step includes its own percentage, and nothing past it" {
  expect percent_after(0, 80) == 100
  expect percent_after(1, 80) == 90
  expect percent_after(10, 80) == 90
  expect percent_after(11, 80) == 50
  expect percent_after(80, 80) == 0
}

test "a third is past 33.33 percent" { expect percent_after(1, 3) == 0 }

test "a period with no course days hasn't begun" { expect percent_after(0, 0) == 100 }

test "a scale with no steps refunds nothing" (progress: Progress) {
  expect Scale { steps: [] }.refund_at(500, progress) == 0
}

test "a scale may stay level, but can't rise or be out of order" {
  expect is_falling([step(10, 50), step(20, 50)])
  expect not is_falling([step(10, 50), step(20, 50.01)])
  expect not is_falling([step(20, 50), step(10, 40)])
  expect not is_falling([step(10, 50), step(10, 40)])
}

test "half a cent goes to the student" {
  expect share_of(100.01, 50) == 50.01
  expect share_of(0.01, 49.99) == 0
}

test "the largest tuition doesn't overflow" {
  largest = Money.units(Int.max_value())
  expect share_of(largest, 100) == largest
}
