// What the bursar supplies, and the mistakes in it that are refused.
import time { Date }
import ./calendar { Calendar }
import ./rules
import ./scales { Amount, Scale }
import ./spans { Day, Length, Span }

pub type Name = Text where not it.is_blank(), "can't be blank"
pub type Gap = Int where it >= 0
pub type TrialDays = Int where it >= 0

// A full-term course or a short module.
pub data Course {
  name: Name,
  dates: Span,
  tuition: Amount,
  scale: Text,
  trial_days: TrialDays = 0,  // how many of its own days are free to try, or 0 for no trial
}

// One student's term. It's the same whenever they leave.
pub data Enrollment {
  courses: List<Course>,
  scales: Map<Text, Scale>,
  breaks: List<Span> = [],
  leaves: List<Span> = [],      // only those that were approved
  long_break_days: Length = 5,  // a break of at least this many days doesn't count
  allowed_gap_days: Gap = 45,   // how soon a confirmed module has to begin
}

// The full tuition, before any refund.
pub fn Enrollment.tuition(self) -> Amount { @courses.sum(course => course.tuition) }

// The calendar of some of the enrollment's courses, with its long breaks and its leaves.
pub fn Enrollment.calendar_of(self, courses: [Course]) -> Calendar {
  Calendar.new(
    courses.map(course => course.dates.run()),
    spans.long_runs(@breaks.map(span => span.run()), @long_break_days),
    @leaves.map(span => span.run()),
  )
}

// The days of the term on which a student can be in class. A short break counts toward the refund,
// but only a course that's wholly inside it meets then.
pub fn Enrollment.meetings(self) -> Calendar {
  claim every day: Day {
    result.class_days.has(day) == rules.is_meeting_day(self, day)
  }

  claim every day: Day {
    result.counted_days.has(day) == rules.is_expected_in_class(self, day)
  }

  breaks = @breaks.map(span => span.run())
  in_breaks = spans.runs_inside(@courses.map(course => course.dates.run()), breaks)
  @calendar_of(@courses).only(day => {
    not breaks.any(run => run.has(day)) or in_breaks.any(run => run.has(day))
  })
}

// The student's word, given `on` a date, that they'll attend a course.
pub data Confirmation { course: Text, on: Date }

// What's known on the date `as_of` about a student who has stopped attending.
pub data Departure {
  as_of: Date,
  last_attendance: Date? = none,  // none if they never attended
  notices: List<Date> = [],       // when they said that they were withdrawing
  confirmations: List<Confirmation> = [],
} where last_attendance is not none or notices.size > 0, "needs a last attendance or a notice"

pub type Kind = loan | grant

// Aid from one source.
pub data Award {
  name: Name,
  kind: Kind,
  disbursed: Amount = 0,  // credited to the account
  pending: Amount = 0,    // not yet credited
}

// The student's money with the school, apart from the tuition.
pub data Account {
  fees: Amount = 0,      // charges other than tuition
  paid: Amount = 0,      // payments received
  paid_out: Amount = 0,  // already handed to the student
  aid: List<Award> = [],
}

pub type Problem =
  | no_class_days
  | course_in_long_break(Text)
  | trial_too_long(Text)
  | repeated_course(Text)
  | unknown_scale(Text)
  | unknown_course(Text)
  | future_date(Date)
  | early_attendance(Date)
  | late_notice(Date)
  | tuition_too_large
  | repeated_award(Text)
  | amounts_too_large

Problem is Shown {
  fn text(self) -> Text {
    match self {
      :no_class_days => "no course has a day outside the long breaks"
      :course_in_long_break(name) => "\"{name}\" has no day outside the long breaks"
      :trial_too_long(name) => "the trial of \"{name}\" must be shorter than the course"
      :repeated_course(name) => "two courses are named \"{name}\""
      :unknown_scale(name) => "there's no scale named \"{name}\""
      :unknown_course(name) => "a confirmation is for \"{name}\", which isn't one of the courses"
      :future_date(date) => "an attendance, notice or confirmation on {date} is later than as_of"
      :early_attendance(date) => "the last attendance on {date} is before any course begins"
      :late_notice(date) => "the notice on {date} is after every course has ended"
      :tuition_too_large => "the tuition is too large to add up"
      :repeated_award(name) => "two awards are named \"{name}\""
      :amounts_too_large => "the account's amounts are too large to add up"
    }
  }
}

pub fn check(enrollment: Enrollment, departure: Departure) {
  claim succeeds == rules.fit_together(enrollment, departure)
  claim if fails Problem(problem) { rules.has_problem(enrollment, departure, problem) }

  var names = Set<Text>()
  var total: Amount = 0
  for at, course in enrollment.courses {
    invariant total.units == enrollment.courses[..at].sum(done => done.tuition.units)
    invariant every name: Text {
      names.has(name) == any done in enrollment.courses[..at] { done.name == name }
    }

    if not names.add(course.name) { fail Problem.repeated_course(course.name) }
    if not enrollment.scales.has(course.scale) { fail Problem.unknown_scale(course.scale) }
    total = total.checked_add(course.tuition) else fail Problem.tuition_too_large
  }

  for confirmation in departure.confirmations {
    if not names.has(confirmation.course) { fail Problem.unknown_course(confirmation.course) }
  }

  // A mistyped year here would otherwise take away the whole refund.
  for date in departure.dates() {
    if date > departure.as_of { fail Problem.future_date(date) }
  }
}

// Checks the courses and the last attendance against the term's calendar.
pub fn check_term(enrollment: Enrollment, departure: Departure, term: Calendar) {
  proved require term == enrollment.calendar_of(enrollment.courses)
  claim succeeds == rules.fit_the_term(enrollment, departure)
  claim if fails Problem(problem) { rules.has_problem(enrollment, departure, problem) }

  prove every course in enrollment.courses {
    term.has_class_during(course.dates.run()) == rules.has_class_day(enrollment, course)
  }

  if term.class_days.is_empty() { fail Problem.no_class_days }

  // A course with no day that counts could never be earned, even if it was taken.
  for course in enrollment.courses {
    if not term.has_class_during(course.dates.run()) {
      fail Problem.course_in_long_break(course.name)
    }
  }

  // Nor could one whose trial takes up all of its days.
  if first_long_trial(enrollment, term) is some(course) { fail Problem.trial_too_long(course.name) }

  // A mistyped year here would otherwise refund the whole term.
  if departure.last_attendance is some(attended)
      and enrollment.courses.all(course => attended < course.dates.first) {
    fail Problem.early_attendance(attended)
  }
}

// The first course whose trial isn't shorter than it is.
fn first_long_trial(enrollment: Enrollment, term: Calendar) -> Course? {
  proved require term == enrollment.calendar_of(enrollment.courses)
  claim if result is some(course) {
    enrollment.courses.has(course) and not rules.has_room_for_trial(enrollment, course)
  }

  claim if result is none {
    every course in enrollment.courses { rules.has_room_for_trial(enrollment, course) }
  }

  prove every course in enrollment.courses {
    term.class_days_during(course.dates.run()) == rules.length_of(enrollment, course)
  } by {
    calendar.each_date_counts_once(
      term.class_days,
      day => course.dates.run().has(day),
      day => rules.is_class_day(enrollment, [course], day),
    )
  }

  enrollment.courses.first_where(course => {
    course.trial_days > 0 and course.trial_days >= term.class_days_during(course.dates.run())
  })
}

// Every sum in a settlement is part of the total that's checked here, so none can overflow.
pub fn check_account(enrollment: Enrollment, account: Account) {
  proved require enrollment.courses.sum(course => course.tuition.units) <= Int.max_value()
  claim succeeds == rules.is_sound_account(enrollment, account)
  claim if fails Problem(problem) { rules.has_account_problem(enrollment, account, problem) }

  var names = Set<Text>()
  var total = plus(plus(plus(enrollment.tuition(), account.fees), account.paid), account.paid_out)
  for at, award in account.aid {
    invariant total.units + rules.all_aid(account.aid[at..]) == rules.all_cents(enrollment, account)
    invariant every name: Text {
      names.has(name) == any done in account.aid[..at] { done.name == name }
    }

    if not names.add(award.name) { fail Problem.repeated_award(award.name) }
    total = plus(plus(total, award.disbursed), award.pending)
  }
}

fn plus(total: Amount, more: Amount) -> Amount {
  total.checked_add(more) else fail Problem.amounts_too_large
}

fn Departure.dates(self) -> List<Date> {
  var dates = @notices + @confirmations.map(confirmation => confirmation.on)
  if @last_attendance is some(date) { dates.push(date) }
  dates
}
