# Tuition earned at withdrawal

A library, with a small command, for a bursar whose student has stopped attending. It says whether
the student withdrew and on what date, how many days they completed of those scheduled, each
course's refund, and the dates on which that refund drops.

## Running it
`stet build` makes tmp/main. It reads a file or standard input, and with `--json` it prints JSON.

    $ tmp/main examples/withdrawal.json
    Withdrew, effective 2026-09-25
    Days completed: 19 of 87 scheduled
    Refund due: 1950.70

    Course          Days  Earned  Refund  Refund drops to
    Writing        19/87  900.00  900.00  1620.00 on 2026-08-31
                                          900.00 on 2026-09-09
                                          450.00 on 2026-09-28
                                          0.00 on 2026-10-20
    Statistics I   19/40  450.30  300.20  300.20 on 2026-09-04
                                          0.00 on 2026-09-27
    Statistics II   0/38    0.00  750.50  300.20 on 2026-10-29
                                          0.00 on 2026-11-14

It exits with 1 for a mistake in the records, 2 for a wrong option or a file that it can't read,
and 3 if it can't write its output.

The input is one student's `enrollment` and `departure`, as in
[examples/withdrawal.json](examples/withdrawal.json). Dates include both `first` and `last`.

| `enrollment` | |
|-|-|
| `courses` | each with a `name`, `dates`, `tuition` and the name of its `scale` |
| `scales` | by name, each with `steps`, and `measured_over`: `term` (the default) or `course` |
| `breaks`, `leaves` | optional. Include the weekends that belong to them, and only approved leave |
| `long_break_days`, `allowed_gap_days` | 5 and 45 by default |

| `departure` | |
|-|-|
| `as_of` | the date of the assessment. No other date in `departure` may be later |
| `last_attendance`, `notices` | a date, and a list of dates. At least one date is needed |
| `confirmations` | optional, each like `{"course": "Statistics II", "on": "2026-09-25"}` |

## How it decides
- **Days.** Each calendar day that any course covers counts once, weekends included. Breaks that
  overlap or touch are one break, and a long one is in neither count. Leave is never completed, and
  it comes out of the scheduled days once a later day has been completed.
- **The effective date** is the first notice or the last attendance, whichever is later. The days
  completed run through the end of it.
- **A student hasn't withdrawn** if they attended to the last class day (`finished`), are confirmed
  for a later module within the allowed gap (`between_modules`), or are on leave (`on_leave`). If
  they aren't back by the date given, a later assessment finds that they withdrew.
- **The refund** comes from the first step whose `through_percent` the student hasn't passed, and
  past the last step there's none. So for a full refund before classes begin, start with a step
  through 0. Half a cent goes to the student. A scale that rises is refused.
- **A drop** is the first effective date that gets a lower refund. Past and future ones are listed.

[NOTES.md](NOTES.md) has the choices that the owner should confirm.

## The library
Call `assess` in src/tuition.stet, with the records that src/records.stet describes.

```stet
import ./records { Departure, Enrollment }
import ./tuition

pub fn notice_for(enrollment: Enrollment, departure: Departure) -> Text {
  match tuition.assess(enrollment, departure).standing {
    :withdrew(withdrawal) => "We owe you {withdrawal.total_refund}."
    :between_modules(next) => "See you by {next.return_by}."
    :on_leave(leave) => "See you by {leave.return_by}."
    :finished => "You finished the term."
  }
}
```

## What's proved, and what's tested
Proved, whenever `assess` gives an answer:
- The term's two counts take each date at most once, and no date in a long break. They're exactly
  the days described above.
- The effective date is the one described above, and later attendance or notices never make it
  earlier.
- A student who's confirmed for a later module within the allowed gap hasn't withdrawn, up to that
  module's first day, provided that they've given no notice since confirming.
- Of two withdrawals from the same enrollment, the one that's effective later never gets more back
  for any course.
- Each refund is between zero and the course's tuition, the rest is earned, and the total is the
  refunds' sum.
- Given a course's scale and the days that it's measured over, the refund is the right step's, to
  the cent. The drops are exactly the dates on which it falls, and only a day that counts has one.

Only tested, by examples and against a separate day-by-day model: picking each course's scale and
days, the counts shown beside a course, who has finished or is on leave, the dates to be back by,
and that everyone else has withdrawn. Which records are refused, reading JSON and printing are
tested by examples alone. Dates, ranges and the order of a scale's steps are checked as they're read.
