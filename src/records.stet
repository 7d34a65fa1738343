// What the bursar supplies, and the mistakes in it that src/refusals.stet refuses.
import time { Date }
import ./calendar { Calendar, Meetings }
import ./rules
import ./scales { Amount, Scale }
import ./spans { Day, Length, Span }

pub type Name = Text where not it.is_blank(), "can't be blank"
pub type Gap = Int where it >= 0
pub type TrialDays = Int where it >= 0

// A full-term course or a short module.
pub data Course {
  name: Name,
  dates: Span,
  tuition: Amount,
  scale: Text,
  trial_days: TrialDays = 0,  // how many of its own days are free to try, or 0 for no trial
}

// One student's term. It's the same whenever they leave.
pub data Enrollment {
  courses: List<Course>,
  scales: Map<Text, Scale>,
  breaks: List<Span> = [],
  leaves: List<Span> = [],      // only those that were approved
  long_break_days: Length = 5,  // a break of at least this many days doesn't count
  allowed_gap_days: Gap = 45,   // how soon a confirmed module has to begin
}

// The full tuition, before any refund.
pub fn Enrollment.tuition(self) -> Amount { @courses.sum(course => course.tuition) }

// The calendar of some of the enrollment's courses, with its long breaks and its leaves.
pub fn Enrollment.calendar_of(self, courses: [Course]) -> Calendar {
  Calendar.new(
    courses.map(course => course.dates.run()),
    spans.long_runs(@breaks.map(span => span.run()), @long_break_days),
    @leaves.map(span => span.run()),
  )
}

// The term's meeting days. A short break counts toward the refund, but only a course that's wholly
// inside it meets then.
pub fn Enrollment.meetings(self) -> Meetings {
  claim every day: Day {
    result.meeting_days.has(day) == rules.is_meeting_day(self, day)
  }

  claim every day: Day {
    result.expected_days.has(day) == rules.is_expected_day(self, day)
  }

  breaks = @breaks.map(span => span.run())
  in_breaks = spans.runs_inside(@courses.map(course => course.dates.run()), breaks)
  Meetings.new(@calendar_of(@courses), day => {
    not breaks.any(run => run.has(day)) or in_breaks.any(run => run.has(day))
  })
}

// The student's word, given `on` a date, that they'll attend a course.
pub data Confirmation { course: Text, on: Date }

// What's known on the date `as_of` about a student who has stopped attending.
pub data Departure {
  as_of: Date,
  last_attendance: Date? = none,  // none if they never attended
  notices: List<Date> = [],       // when they said that they were withdrawing
  confirmations: List<Confirmation> = [],
} where last_attendance is not none or notices.size > 0, "needs a last attendance or a notice"

pub type Kind = loan | grant

// Aid from one source.
pub data Award {
  name: Name,
  kind: Kind,
  disbursed: Amount = 0,  // credited to the account
  pending: Amount = 0,    // not yet credited
}

// The student's money with the school, apart from the tuition.
pub data Account {
  fees: Amount = 0,      // charges other than tuition
  paid: Amount = 0,      // payments received
  paid_out: Amount = 0,  // already handed to the student
  aid: List<Award> = [],
}

pub type Problem =
  | no_class_days  // There are no course days. Callers may match on this name, so it stays.
  | course_in_long_break(Text)
  | trial_too_long(Text)
  | repeated_course(Text)
  | unknown_scale(Text)
  | unknown_course(Text)
  | future_date(Date)
  | early_attendance(Date)
  | late_notice(Date)
  | tuition_too_large
  | repeated_award(Text)
  | amounts_too_large

Problem is Shown {
  fn text(self) -> Text {
    match self {
      :no_class_days => "no course has a day outside the long breaks"
      :course_in_long_break(name) => "\"{name}\" has no day outside the long breaks"
      :trial_too_long(name) => "the trial of \"{name}\" must be shorter than the course"
      :repeated_course(name) => "two courses are named \"{name}\""
      :unknown_scale(name) => "there's no scale named \"{name}\""
      :unknown_course(name) => "a confirmation is for \"{name}\", which isn't one of the courses"
      :future_date(date) => "an attendance, notice or confirmation on {date} is later than as_of"
      :early_attendance(date) => "the last attendance on {date} is before any course begins"
      :late_notice(date) => "the notice on {date} is after every course has ended"
      :tuition_too_large => "the tuition is too large to add up"
      :repeated_award(name) => "two awards are named \"{name}\""
      :amounts_too_large => "the account's amounts are too large to add up"
    }
  }
}
