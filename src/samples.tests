// A sample term that the tests share.
import time { Date }
import ./records { Award, Confirmation, Course, Departure, Enrollment }
import ./scales { Amount, Scale, Step }
import ./spans { Day, Span }

// A date in 2026, written as "09-01".
pub fn date(month_and_day: Str) -> Date {
  Date.parse("2026-{month_and_day}") else panic("that isn't a date")
}

pub fn day(month_and_day: Str) -> Day { date(month_and_day).day_number() }

pub fn span(first: Str, last: Str) -> Span { Span { first: date(first), last: date(last) } }

pub fn course(name: Str, first: Str, last: Str, tuition: Amount = 1000) -> Course {
  Course { name, dates: span(first, last), tuition, scale: "standard" }
}

pub fn standard_scale() -> Scale {
  Scale {
    steps: [
      Step { through_percent: 0, refund_percent: 100 },
      Step { through_percent: 10, refund_percent: 90 },
      Step { through_percent: 25, refund_percent: 50 },
      Step { through_percent: 50, refund_percent: 25 },
    ],
  }
}

// Two modules of 30 days each, with October between them.
pub fn two_modules() -> Enrollment {
  Enrollment {
    courses: [course("Algebra", "09-01", "09-30"), course("Biology", "11-01", "11-30", 600)],
    scales: Map.of_pairs([("standard", standard_scale())]),
  }
}

pub fn departure(
  as_of: Str,
  attended: Str? = none,
  notices: [Str] = [],
  confirmed: [(Str, Str)] = [],
) -> Departure {
  Departure {
    as_of: date(as_of),
    last_attendance: attended.map(on => date(on)),
    notices: notices.map(on => date(on)),
    confirmations: confirmed.map(((name, on)) => Confirmation { course: name, on: date(on) }),
  }
}

pub fn loan(name: Str, disbursed: Amount, pending: Amount = 0) -> Award {
  Award { name, kind: :loan, disbursed, pending }
}

pub fn grant(name: Str, disbursed: Amount, pending: Amount = 0) -> Award {
  Award { name, kind: :grant, disbursed, pending }
}
