// Compares the library with a slow model that walks through the dates, and calls none of its code.
import random
import time { Date }
import ./records { Confirmation, Course, Departure, Enrollment, Problem }
import ./refunds { Drop }
import ./scales { Money, Scale, Step }
import ./spans { Span }
import ./tuition { Assessment, CourseRefund, Leave, NextModule, Standing, Withdrawal }

// Every date is one of these days, which include a February 29.
const horizon = 60

fn date_of(day: Int) -> Date {
  Date.of(2028, 2, 10)?.plus_days(day) else panic("that's a date")
}

data Stretch { first: Int, last: Int }
data Class { name: Text, days: Stretch, cents: Int, is_by_course: Bool, confirmed_on: Int? }

data Case {
  classes: List<Class>,
  breaks: List<Stretch>,
  leaves: List<Stretch>,
  steps: List<(Int, Int)>,  // whole percentages: how far through, and the refund
  long_break: Int,
  gap: Int,
  attended: Int?,
  notices: List<Int>,
  today: Int,
}

fn Stretch.has(self, day: Int) -> Bool { @first <= day <= @last }

fn Case.break_length(self, day: Int) -> Int {
  if not @breaks.any(rest => rest.has(day)) { return 0 }

  var first = day, last = day
  while @breaks.any(rest => rest.has(first - 1)) { first -= 1 }
  while @breaks.any(rest => rest.has(last + 1)) { last += 1 }
  last - first + 1
}

fn Case.has_class(self, classes: [Class], day: Int) -> Bool {
  classes.any(class => class.days.has(day)) and @break_length(day) < @long_break
}

fn Case.is_on_leave(self, day: Int) -> Bool { @leaves.any(leave => leave.has(day)) }

fn Case.counts(self, classes: [Class], left: Int) -> (Int, Int) {
  var completed = 0, scheduled = 0, days_away = 0
  for day in 0..horizon {
    if not @has_class(classes, day) { continue }
    scheduled += 1
    if day > left { continue }

    if @is_on_leave(day) {
      days_away += 1
    } else {
      completed += 1
      scheduled -= days_away
      days_away = 0
    }
  }

  (completed, scheduled)
}

fn Case.class_counts(self, class: Class, left: Int) -> (Int, Int) {
  if class.is_by_course { @counts([class], left) } else { @counts(@classes, left) }
}

fn Case.cents_back(self, class: Class, left: Int) -> Int {
  (completed, scheduled) = @class_counts(class, left)
  for (through, refund) in @steps {
    if completed * 100 <= through * scheduled { return (class.cents * refund + 50) / 100 }
  }

  0
}

fn Case.course_refund(self, class: Class, left: Int) -> CourseRefund {
  var drops = List<Drop>(), before = @cents_back(class, -1)
  for day in 0..horizon {
    cents = @cents_back(class, day)
    if cents != before {
      drops.push(Drop { on: date_of(day), refund: Money.units(cents) })
    }

    before = cents
  }

  (days_completed, days_scheduled) = @class_counts(class, left)
  refund = Money.units(@cents_back(class, left))
  earned = Money.units(class.cents) - refund
  CourseRefund { course: class.name, days_completed, days_scheduled, refund, earned, drops }
}

fn Case.first_day_back(self, from: Int) -> Int? {
  for day in from..horizon {
    if @has_class(@classes, day) and not @is_on_leave(day) { return day }
  }

  none
}

fn Case.standing(self, stopped: Int, left: Int) -> Standing {
  var has_more_classes = false
  for day in stopped + 1..horizon {
    has_more_classes = has_more_classes or @has_class(@classes, day)
  }

  if @attended is not none and not has_more_classes { return :finished }

  for class in @classes.sorted_by(class => class.days.first) {
    confirmed = class.confirmed_on else continue
    first = class.days.first
    is_near = first - stopped <= @gap
      or @classes.any(begun => begun.days.first <= stopped and first - begun.days.last <= @gap)
    due = @first_day_back(first) else first
    if first > stopped and is_near and @today <= due and not @notices.any(day => day > confirmed) {
      return :between_modules(NextModule { course: class.name, return_by: date_of(due) })
    }
  }

  for leave in @leaves.sorted_by(leave => -leave.last) {
    due = @first_day_back(leave.last + 1) else leave.last
    if @notices.is_empty() and stopped < leave.last and leave.first <= @today <= due {
      return :on_leave(Leave { return_by: date_of(due) })
    }
  }

  courses = @classes.map(class => @course_refund(class, left))
  total_refund = courses.sum(course => course.refund)
  :withdrew(Withdrawal { effective_date: date_of(left), total_refund, courses })
}

// Returns none if the term has no class days.
fn Case.expected(self) -> Assessment? {
  if @counts(@classes, -1).1 == 0 { return none }

  stopped = @attended else @notices.min() else panic("there's an attendance or a notice")
  left = max(stopped, @notices.min() else stopped)
  (days_completed, days_scheduled) = @counts(@classes, left)
  Assessment { standing: @standing(stopped, left), days_completed, days_scheduled }
}

fn Stretch.span(self) -> Span { Span { first: date_of(@first), last: date_of(@last) } }

fn Case.actual(self) -> Assessment? {
  steps = @steps.map(((through, refund)) => Step {
    through_percent: scales.Hundredths(through),
    refund_percent: scales.Hundredths(refund),
  })

  enrollment = Enrollment {
    courses: @classes.map(class => Course {
      name: class.name,
      dates: class.days.span(),
      tuition: Money.units(class.cents),
      scale: if class.is_by_course { "own" } else { "term" },
    }),
    scales: Map.of_pairs([
      ("term", Scale { steps }),
      ("own", Scale { steps, measured_over: :course }),
    ]),
    breaks: @breaks.map(rest => rest.span()),
    leaves: @leaves.map(leave => leave.span()),
    long_break_days: @long_break,
    allowed_gap_days: @gap,
  }

  departure = Departure {
    as_of: date_of(@today),
    last_attendance: @attended.map(day => date_of(day)),
    notices: @notices.map(day => date_of(day)),
    confirmations: @classes.filter_map(class => {
      class.confirmed_on.map(day => Confirmation { course: class.name, on: date_of(day) })
    }),
  }

  tuition.assess(enrollment, departure) catch :no_class_days { none }
}

fn random_stretch(edit rng: random.Rng, longest: Int) -> Stretch {
  first = rng.below(horizon - longest)
  Stretch { first, last: first + rng.below(longest) }
}

fn random_case(edit rng: random.Rng) -> Case {
  stopped = rng.below(45)
  today = stopped + rng.below(15)
  attended: Int? = if rng.below(8) == 0 { none } else { stopped }
  notice_count = if attended is none { 1 + rng.below(2) } else { rng.below(2) * rng.below(3) }

  var steps = List<(Int, Int)>(), through = rng.below(20), refund = 100 - rng.below(10)
  while through <= 100 and refund >= 0 {
    steps.push((through, refund))
    through += 1 + rng.below(40)
    refund -= rng.below(40)
  }

  Case {
    classes: List.filled_by(1 + rng.below(4), at => Class {
      name: "course {at}",
      days: random_stretch(edit rng, 20),
      cents: rng.below(100_000),
      is_by_course: rng.below(2) == 0,
      confirmed_on: if rng.below(2) == 0 { rng.below(today + 1) } else { none },
    }),
    breaks: List.filled_by(rng.below(5), _ => random_stretch(edit rng, 6)),
    leaves: List.filled_by(rng.below(3), _ => random_stretch(edit rng, 15)),
    steps,
    long_break: 1 + rng.below(7),
    gap: rng.below(15),
    attended,
    notices: List.filled_by(notice_count, _ => rng.below(today + 1)),
    today,
  }
}

test "the whole assessment matches the model's" (seed: u64) {
  var rng = random.new(seed)
  case = random_case(edit rng)
  expect case.actual() == case.expected()
}

test "the cases reach every standing, and each matches the model's" {
  var rng = random.new(1), seen = Map<Text, Int>()
  for _ in 0..1000 {
    case = random_case(edit rng)
    actual = case.actual()
    expect actual == case.expected()
    seen.increment(match actual?.standing {
      some(:withdrew(_)) => "withdrew"
      some(:between_modules(_)) => "between modules"
      some(:on_leave(_)) => "on leave"
      some(:finished) => "finished"
      none => "refused"
    })
  }

  expect seen.size == 5 and seen.count((_, count) => count >= 40) >= 4
}
