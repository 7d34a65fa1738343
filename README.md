# Tuition earned at withdrawal

A library, with a small command, for a bursar whose student has stopped attending. It says whether
the student withdrew and on what date, how many days they completed of those scheduled, each
course's refund, and the dates on which that refund drops. Given their account, it also says how
much aid goes back, and who owes whom.

**Assess only a student who's known to have stopped attending.** One who's still attending comes out
as withdrawn, even during a break.

## Running it
`stet build` makes tmp/main. It reads a file or standard input, and with `--json` it prints JSON.

    $ tmp/main examples/withdrawal.json
    Withdrew, effective 2026-09-25
    Days completed: 19 of 87 scheduled
    Refund due: 1950.70

    Course          Days  Earned  Refund  Refund drops to
    Writing        19/87  900.00  900.00  1620.00 on 2026-08-31
                                          900.00 on 2026-09-09
                                          450.00 on 2026-09-28
                                          0.00 on 2026-10-20
    Statistics I   19/40  450.30  300.20  300.20 on 2026-09-04
                                          0.00 on 2026-09-27
    Statistics II   0/38    0.00  750.50  300.20 on 2026-10-29
                                          0.00 on 2026-11-14

It exits with 1 for a mistake in the records, 2 for a wrong option or a file that it can't read,
and 3 if it can't write its output.

The input is one student's `enrollment` and `departure`, as in
[examples/withdrawal.json](examples/withdrawal.json). Dates include both `first` and `last`.

| `enrollment` | |
|-|-|
| `courses` | each with a `name`, `dates`, `tuition` and the name of its `scale`, and optionally `trial_days` |
| `scales` | by name, each with `steps`, and `measured_over`: `term` (the default) or `course` |
| `breaks`, `leaves` | optional. Include the weekends that belong to them, and only approved leave |
| `long_break_days`, `allowed_gap_days` | 5 and 45 by default |

| `departure` | |
|-|-|
| `as_of` | the date of the assessment. No other date in `departure` may be later |
| `last_attendance`, `notices` | a date, and a list of dates. At least one date is needed. The attendance can't be before every course, but a notice can |
| `confirmations` | optional, each like `{"course": "Statistics II", "on": "2026-09-25"}` |

Some cases have to be entered in a certain way:
- **A course that's wholly inside a long break,** such as a winter session, is refused, since none
  of its days could count. Shorten the break, or assess that session as its own term.
- **For a student who came back early from a leave,** shorten the leave. Otherwise the days that
  they attended during it aren't charged.
- **For a student who never came,** enter a notice that's dated before the first course's first
  date.
- **Leave out a notice that was given after every course had ended.** As the first notice, it would
  complete the term, so it's refused. It's accepted only if the student finished, or never came back
  from a leave that began no later than the last day on which classes meet.

## How it decides
There are four kinds of day, and the code uses the same names for them.
- A **course day** is a date that any course covers, weekends included, outside the long breaks.
- A **counted day** is a course day that's in no leave. Only these can be completed.
- A **meeting day** is a course day on which classes meet. Nobody has to attend during a break, even
  a short one, but a course that's wholly inside a short break meets during it.
- An **expected day** is a meeting day that's in no leave. Only these can be missed.

These are the rules.
- **Days.** Each calendar day that any course covers counts once, weekends included. Breaks that
  overlap or touch are one break, and a long one is in neither count. Leave is never completed, and
  it comes out of the scheduled days once a later day has been completed. Leaves that overlap or
  touch are one leave.
- **The effective date** is the first notice or the last attendance, whichever is later. But if the
  student never came back from a leave, it's no later than that leave's last day. The days completed
  run through the end of it.
- **A student hasn't withdrawn** if they attended to the last meeting day (`finished`), are confirmed
  for a later module within the allowed gap (`between_modules`), or are on leave (`on_leave`). If
  they aren't back by the date given, a later assessment finds that they withdrew, unless another
  confirmed module or a leave applies by then. The first of those three that fits is given.
- **A course is begun** if the student stopped on or after the first of its dates on which classes
  meet, even if they're on leave that day. Until then it's a later module.
- **The gap** runs from the latest last date of the courses that the student had begun to the later
  module's first date. If they had begun none, it runs from the day that they stopped.
- **A student is due for a module** on the first meeting day from its first date on that's in no
  leave. If there's none, they're due on the last day of the leave that covers the term's last day
  of class.
- **A leave holds off a withdrawal,** whether or not it has begun by `as_of`, if it ends after the
  last attendance, begins no later than the last meeting day, and the student misses at most six days
  before it. A missed day is one after the last attendance on which classes meet and that's in no
  leave, even if it's later than `as_of`. The student is due on the first meeting day after the
  last such leave. A notice ends a leave, unless the student attended on a later day.
- **Nobody has to attend during a break,** even a short one that counts. The last meeting day and the
  date to be back by skip it. But a course that's wholly inside a short break meets during it.
- **The refund** comes from the first step whose `through_percent` the student hasn't passed, and
  past the last step there's none. So for a full refund before classes begin, start with a step
  through 0. Half a cent goes to the student. A scale that rises is refused. A course's trial, if it
  has one, comes before its scale.
- **A drop** is the first effective date that gets a lower refund. Past and future ones are listed.

## Trying a course for free
For "try it for a week, and pay nothing if you leave", give the course `"trial_days": 7`. The
default, 0, is no trial. With that on Statistics II, a student who leaves on November 1 gets all of
it back, where its scale alone would have dropped to 300.20 on October 29:

    Statistics II   7/38     0.00  750.50  300.20 on 2026-11-02
                                           0.00 on 2026-11-14

- **The trial** begins on the course's first date, and lasts until the student has completed more
  than that many of the course's own days, whatever its scale is measured over. Weekends and short
  breaks use it up, and leave and long breaks don't.
- **A withdrawal that's effective during it** gets the course's whole tuition back. So does one
  before it begins, even if the scale would give less, since leaving later must never pay.
- **Afterward the scale applies,** and the trial's days count as completed.
- **The drops, the total and an account's balance** follow those refunds. The standing, the
  effective date, the days shown and the aid are as they'd be with no trial.
- **A trial is refused,** whatever the standing, if it's negative or at least as long as its course.
  That length includes the course's days of leave, but not its long breaks.

## Settling an account
"Refund due" is only a credit on tuition. If the input also has an `account`, a withdrawal is
settled. [examples/settled.json](examples/settled.json) is the same student, who turns out to owe:

    $ tmp/main examples/settled.json
    Withdrew, effective 2026-09-25
    Days completed: 19 of 87 scheduled
    Refund due: 1950.70

    (the course table, as above)

    Aid earned: 21.8%, 780.66 of 3581.00
    All aid is earned from 2026-10-29

    Award        Disbursed  Due late  School returns  Student repays
    Pell           1849.00      0.00          966.68            0.00
    Direct loan    1732.00      0.00         1732.00            0.00

    Fees kept: 150.00
    Student owes the school: 747.98

Without awards, only the last two lines are added. The JSON gains a last member, `settlement`, which
always has every field. Its `all_earned_on` may be null, and its `balance` is negative when the
school owes.

| `account` | Amounts are written like tuition, and are 0 by default |
|-|-|
| `fees` | charges other than tuition |
| `paid` | payments received |
| `paid_out` | money that's already been handed to the student |
| `aid` | optional awards, each with its own `name`, a `kind` (`loan` or `grant`), `disbursed` (credited to the account) and `pending` (not yet credited) |

**A scholarship that needn't go back belongs under `paid`,** and not under `aid`.

Amounts round half up to the cent. Within a kind, awards are taken in listed order.
- **The share earned** is the term's days completed over its days scheduled, rounded half up to a
  tenth of a percent. If that's over 60.0, it's 100.0. The aid earned is that share of all aid,
  disbursed and pending. The date given is the first effective date, past or future, that earns
  100.0, if there is one.
- **The school returns** what was disbursed beyond the aid earned, but no more than the unearned
  share of full tuition and fees. It goes to loans and then grants, each up to what it disbursed.
- **The student repays** the rest, loans first. The total that falls on grants is reduced by half of
  all grants, disbursed and pending. Then any grant's repayment of 50.00 or less is forgiven.
- **What's due late** is what was earned beyond the aid disbursed. It comes from grants and then
  loans, each up to what's pending.
- **A student who never attended** earns nothing on any date, and the school returns all that was
  disbursed.
- **Fees are kept,** unless no day was completed.
- **The balance** adds the tuition earned, the fees kept, `paid_out` and the school's returns. It
  subtracts `paid`, the aid disbursed and the grants due late. A late loan is only an offer, and the
  student repays the aid's source, so neither is in it.

[NOTES.md](NOTES.md) has the rules that must always hold, and the finer points.

## The library
Call `assess` in src/tuition.stet, with the records that src/records.stet describes. It's imported
by its path, and isn't a package that another project can `stet add`. Pass an `Account` as its third
argument, and a withdrawal's assessment has a `settlement`, which src/accounts.stet describes.

```stet
import ./records { Departure, Enrollment }
import ./tuition

pub fn notice_for(enrollment: Enrollment, departure: Departure) -> Text {
  match tuition.assess(enrollment, departure).standing {
    :withdrew(withdrawal) => "We owe you {withdrawal.total_refund}."
    :between_modules(next) => "See you by {next.return_by}."
    :on_leave(leave) => "See you by {leave.return_by}."
    :finished => "You finished the term."
  }
}
```

## What's proved, and what's tested
These are proved of `assess`, for all records. The claims are in terms of
[src/rules.stet](src/rules.stet), which states the rules date by date, apart from the code.

- **Sound records get an answer.** `assess` always ends and never panics, provided that memory
  doesn't run out. It refuses records exactly when they have one of these mistakes, and it names one
  that's really there:
  - two courses, or two awards, share a name
  - a scale or a confirmed course is unknown
  - a date in the departure is later than `as_of`, or the last attendance is before every course
  - the first notice is after every course has ended, and the student neither finished nor stayed
    away after a leave that began by the last meeting day
  - there's no course, or a course has no day outside the long breaks
  - a trial isn't shorter than its course
  - the tuition and the account's amounts are too large to add up
- **The counts** take each date at most once, and no date in a long break. They're exactly the days
  described above, both for the term and beside each course.
- **The effective date** is the one described above, and later attendance or notices never make it
  earlier.
- **A student has withdrawn** exactly when they haven't finished, aren't between modules and aren't
  on leave. Those three, the module that's named and the date to be back by are as described above
  and in NOTES.md.
- **Each course's refund** is its whole tuition if it has a trial that isn't over. Otherwise it's
  what its own scale gives on its own tuition, over the days that the scale asks for, to the cent.
  It's between zero and the tuition, the rest is earned, and the total is the refunds' sum.
- **The drops** are exactly the dates on which that refund falls, in order and with the new amounts.
  None is in a leave or a long break.
- **Leaving later never pays.** Of two withdrawals from the same enrollment, the one that's
  effective later never gets more back for any course.
- **A settlement** is given exactly for a withdrawal with an account. Its share, its date, each
  award's amounts, the fees kept and the balance are as described above, to the cent.

[src/harms.stet](src/harms.stet) proves a few things in other words, in case those rules are wrong.
For records that are accepted:
- A student who stopped with a class still to come, outside any break, has withdrawn once all their
  courses and leaves are over.
- That student has also withdrawn as soon as they give a notice that's later than every
  confirmation. This leaves out one who attended after the notice, and has a leave that ends later
  still.
- A student who never came back from a leave gets at least as much tuition back as if they had
  withdrawn during it.
- A notice after every course has ended never completes the last meeting day. If the student hasn't
  finished, and gave no notice from that day through the end of their courses, that day is after the
  effective date or in a leave, and fewer days are completed than scheduled.
- A course that was attended to its end, with no leave during it, gets nothing back from a scale
  that's measured over it and whose steps stop short of 100 percent.
- A student who's confirmed for a later module within the allowed gap, and has given no notice
  since, isn't withdrawn while they've missed no class from its first date on. One of those classes
  has to be still to come, or else they have to have been on leave ever since it.
- Nobody is between modules for a course that they had begun, or one that's beyond the allowed gap.
- The date to be back by is never before `as_of`. If it's in a leave, it's that leave's last day.
- Unless a course is wholly inside a break, a student who missed nothing but breaks has finished.
  Nor is anyone then due back during a break, as long as there's a later class that's outside their
  leave.
- A student who has withdrawn gets the very same assessment on any later `as_of`.
- A student who attends their last class before a leave, and gives no notice on that day or later,
  isn't withdrawn before the leave or during it. Nor are they afterward, up to the first meeting
  day after it. The leave has to begin by the last meeting day.
- If `as_of` is before every course, a withdrawal gets all of a course's tuition back from a scale
  that starts at 100 percent.
- For a student who has attended, the effective date is never before every course.
- An account never changes the standing, the days or any course's refund.
- After all returns, repayments and late payments, a student has at least the aid that they earned.
- No award gives back more than it disbursed, or pays late more than is pending.
- If a student never attended, the school returns all that each award disbursed. The student repays
  nothing, and nothing is due late.
- For a student who attended, a later effective date never earns less aid on the same account, or
  makes the school return more, either in all or to any award.

[src/trial_harms.stet](src/trial_harms.stet) does the same for trials:
- A student who withdraws within a course's first `trial_days` days, not counting leave, pays no
  tuition for it. That long breaks don't count either is proved only in the first list above.
- Adding or lengthening a trial never lowers the course's refund, or changes the days beside it. Any
  course whose own trial stays the same keeps its refund, its days and its drops.
- A trial never changes the standing, the date to be back by, the effective date, the term's days,
  or anything in a settlement but the balance.

The proofs stop at `assess`.
- **Checked at run time,** as records are read or built: that dates are real, ranges are in order,
  names aren't blank, numbers are in range, a scale doesn't rise, and a departure has an attendance
  or a notice.
- **Only tested, by examples:** that those checks let good values through, reading JSON and its
  defaults, the report, the JSON output, the messages, which of several long trials is named, and
  the exit codes. test/large.sh runs the longest term and trial, 10,000 courses with and without
  trials, 2,000 leaves and 100,000 awards.
- **Tested as well as proved:** whole assessments are compared with a separate day-by-day model. Its
  cases have several scales, steps that end within a hundredth of a percent of a day's progress,
  courses that are confirmed more than once, accounts with repayments at the edge of being forgiven,
  and trials that end just as the student leaves.
