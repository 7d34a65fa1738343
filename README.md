# Tuition earned at withdrawal

This program tells a bursar what a student gets back when they leave partway through a term. You
give it the student's courses, breaks, leave and last dates. It says whether they withdrew and on
what date, how many days they completed, each course's refund, and the dates on which that refund
drops. If you add their account, it also says how much aid goes back and who owes whom. It's a
library, with a small command that drives it.

**Assess only a student who's known to have stopped attending.** One who's still attending comes out
as withdrawn, even during a break.

## Running it
Run `stet build` once, which makes tmp/main. Then give it one student's records.

    $ tmp/main examples/withdrawal.json
    Withdrew, effective 2026-09-25
    Days completed: 19 of 87 scheduled
    Refund due: 1950.70

    Course          Days  Earned  Refund  Refund drops to
    Writing        19/87  900.00  900.00  1620.00 on 2026-08-31
                                          900.00 on 2026-09-09
                                          450.00 on 2026-09-28
                                          0.00 on 2026-10-20
    Statistics I   19/40  450.30  300.20  300.20 on 2026-09-04
                                          0.00 on 2026-09-27
    Statistics II   0/38    0.00  750.50  300.20 on 2026-10-29
                                          0.00 on 2026-11-14

With no file it reads standard input, and with `--json` it prints JSON. It exits with 1 for a
mistake in the records, 2 for a wrong option or a file that it can't read, and 3 if it can't write
its output.

## Entering the records
Start from a copy of [examples/withdrawal.json](examples/withdrawal.json). The `enrollment`
describes the term, and the `departure` says how the student left it. A range of dates includes both
its `first` and its `last`.

| In `enrollment` | What to enter |
|-|-|
| `courses` | Each has a `name`, `dates`, `tuition` and the name of its `scale`. It may have `trial_days`. |
| `scales` | Each is listed by name and has `steps`. It's `measured_over` the `term`, unless you say `course`. |
| `breaks`, `leaves` | These are optional. Include the weekends that belong to them, and only approved leave. |
| `long_break_days` | A break of this many days or more is long. The default is 5. |
| `allowed_gap_days` | A confirmed module has to begin within this many days. The default is 45. |

| In `departure` | What to enter |
|-|-|
| `as_of` | This is the date of the assessment. No other date in `departure` may be later. |
| `last_attendance`, `notices` | Give a date, a list of dates or both. The attendance can't be before every course, but a notice can. |
| `confirmations` | These are optional. Each is like `{"course": "Statistics II", "on": "2026-09-25"}`. |

Some cases have to be entered in a certain way.
- **A course that's wholly inside a long break,** such as a winter session, is refused, since none
  of its days could count. Shorten the break, or assess that session as its own term.
- **For a student who came back early from a leave,** shorten the leave. Otherwise the days that
  they attended during it aren't charged.
- **For a student who never came,** enter a notice that's dated before the first course's first
  date.
- **Leave out a notice that was given after every course had ended.** As the first notice, it would
  complete the term, so it's refused. It's accepted only if the student finished, or never came back
  from a leave that began no later than the last day on which classes meet.

Records are also refused if there's no course, if two courses or two awards share a name, if a scale
or a confirmed course is unknown, or if the amounts are too large to add up.

## How it decides
### The days
Breaks that overlap or touch are one break, and leaves that overlap or touch are one leave. There
are four kinds of day, and the code uses the same names for them.
- A **course day** is a date that any course covers, weekends included, outside the long breaks.
- A **counted day** is a course day that's in no leave.
- A **meeting day** is a course day on which classes meet. That's one that's in no break, though a
  course that's wholly inside a short break meets during it.
- An **expected day** is a meeting day that's in no leave.

The days completed are the counted days through the effective date. The days scheduled are those,
and the course days after the last of them. So a leave shortens the term only once a later day has
been completed.

**The effective date** is the first notice or the last attendance, whichever is later. But if the
student never came back from a leave, it's no later than that leave's last day.

### Whether the student withdrew
A student has withdrawn unless one of these three fits, and the first that fits is given. If they
aren't back by the date that it gives, a later assessment finds that they withdrew, unless another
module or leave applies by then.
- **They finished** (`finished`) if they attended on or after the last meeting day.
- **They're between modules** (`between_modules`) if they've confirmed a module that they haven't
  begun, and it's within the allowed gap.
  - A course is begun if they stopped on or after its first meeting day, even one that's in a leave.
  - The gap runs from the latest last date of the courses that they had begun to the module's first
    date. If they had begun none, it runs from the day that they stopped.
  - They're due on the first expected day from the module's first date on. If there's none, they're
    due on the last day of the leave that covers the term's last meeting day.
- **They're on leave** (`on_leave`) if a leave ends after their last attendance and begins no later
  than the last meeting day, and they miss at most six expected days before it.
  - The leave needn't have begun by `as_of`, and the days missed count even if they're after it.
  - They're due on the first expected day after the last such leave.
  - A notice ends a leave, unless they attended on a later day.

### The refund
A course's refund comes from the first step of its scale whose `through_percent` the student hasn't
passed, and past the last step there's none. So for a full refund before classes begin, start with a
step through 0. Half a cent goes to the student, and a scale that rises is refused.

Even a short module is refunded by how much of the term had passed, unless its scale is measured
over the `course`. So part of a module that's over can be refunded, and part of one that hadn't
begun can be kept.

A drop is the first effective date that gets a lower refund. Both past and future drops are listed.

## Trying a course for free
To offer a free first week, give the course `"trial_days": 7`. The default, 0, is no trial. **A
trial is free only on a withdrawal from the whole term,** since the records can't drop one course. A
student who gives up that course and stays for the others gets nothing back from its trial.

In [examples/trial.json](examples/trial.json), Statistics II has such a trial, and the student
leaves on November 1. They get all of it back, where its scale alone would have dropped to 300.20 on
October 29.

    $ tmp/main examples/trial.json
    Withdrew, effective 2026-11-01
    Days completed: 56 of 87 scheduled
    Refund due: 750.50

    Course          Days   Earned  Refund  Refund drops to
    Writing        56/87  1800.00    0.00  1620.00 on 2026-08-31
                                           900.00 on 2026-09-09
                                           450.00 on 2026-09-28
                                           0.00 on 2026-10-20
    Statistics I   40/40   750.50    0.00  300.20 on 2026-09-04
                                           0.00 on 2026-09-27
    Statistics II   7/38     0.00  750.50  300.20 on 2026-11-02
                                           0.00 on 2026-11-14

- **The trial** begins on the course's first date, and lasts until the student has completed more
  than that many of the course's own days, whatever its scale is measured over. Weekends and short
  breaks use it up, and leave and long breaks don't.
- **A withdrawal that's effective during it** gets the course's whole tuition back. So does one
  before it begins, even if the scale would give less, since leaving later must never pay.
- **Afterward the scale applies,** and the trial's days count as completed.
- **The drops, the total and an account's balance** follow those refunds.
- **A trial is refused,** whatever the standing, if it's negative or at least as long as its course.
  That length includes the course's days of leave, but not its long breaks.

## Settling an account
"Refund due" is only a credit on tuition. If the records also have an `account`, a withdrawal is
settled. [examples/settled.json](examples/settled.json) has the first example's student, who turns
out to owe the school.

    $ tmp/main examples/settled.json
    Withdrew, effective 2026-09-25
    Days completed: 19 of 87 scheduled
    Refund due: 1950.70

    Course          Days  Earned  Refund  Refund drops to
    Writing        19/87  900.00  900.00  1620.00 on 2026-08-31
                                          900.00 on 2026-09-09
                                          450.00 on 2026-09-28
                                          0.00 on 2026-10-20
    Statistics I   19/40  450.30  300.20  300.20 on 2026-09-04
                                          0.00 on 2026-09-27
    Statistics II   0/38    0.00  750.50  300.20 on 2026-10-29
                                          0.00 on 2026-11-14

    Aid earned: 21.8%, 780.66 of 3581.00
    All aid is earned from 2026-10-29

    Award        Disbursed  Due late  School returns  Student repays
    Pell           1849.00      0.00          966.68            0.00
    Direct loan    1732.00      0.00         1732.00            0.00

    Fees kept: 150.00
    Student owes the school: 747.98

Without awards, only the last two lines are added. The JSON gains a last member, `settlement`, which
always has every field. Its `all_earned_on` may be null, and its `balance` is negative when the
school owes.

| In `account` | What to enter. Amounts are written like tuition, and are 0 by default. |
|-|-|
| `fees` | These are the charges other than tuition. |
| `paid` | These are the payments received. |
| `paid_out` | This is money that's already been handed to the student. |
| `aid` | Each award has a `name`, a `kind` (`loan` or `grant`), `disbursed` (credited to the account) and `pending` (not yet credited). |

**A scholarship that needn't go back belongs under `paid`,** and not under `aid`.

Amounts round half up to the cent. Within a kind, awards are taken in listed order.
- **The share earned** is the term's days completed over its days scheduled, rounded half up to a
  tenth of a percent. If that's over 60.0, it's 100.0. The aid earned is that share of all aid,
  disbursed and pending. The date given is the first effective date, past or future, that earns
  100.0, if there is one.
- **The school returns** what was disbursed beyond the aid earned, but no more than the unearned
  share of full tuition and fees. It goes to loans and then grants, each up to what it disbursed.
- **The student repays** the rest, loans first. The total that falls on grants is reduced by half of
  all grants, disbursed and pending. Then any grant's repayment of 50.00 or less is forgiven.
- **What's due late** is what was earned beyond the aid disbursed. It comes from grants and then
  loans, each up to what's pending.
- **A student who never attended** earns nothing on any date, and the school returns all that was
  disbursed.
- **Fees are kept,** unless no day was completed.
- **The balance** adds the tuition earned, the fees kept, `paid_out` and the school's returns. It
  subtracts `paid`, the aid disbursed and the grants due late. A late loan is only an offer, and the
  student repays the aid's source, so neither is in it.

[NOTES.md](NOTES.md) has the rules that must always hold, and the finer points.

## What's proved, and what's only tested
A proof is checked by the compiler, and covers every possible set of records. A test tries some
examples. Neither can tell whether the records are true, or whether the rules are your school's.

**It's proved that the calculation follows the rules above.** That covers whether the student
withdrew, the effective date or the date to be back by, the days, each refund and its drops, the
total, and every amount in a settlement, to the cent. Records that have been read get an answer
unless they have one of the mistakes above, and a refusal names a mistake that's really there. The
calculation can't crash or run forever, unless memory runs out.

**These promises are proved separately,** in case a rule was written down wrongly.
- Of two withdrawals from the same enrollment, the one that's effective later never gets more back
  for any course. If the student attended, it never earns less aid or makes the school return more.
- A withdrawal and its amounts stay the same when the same records are assessed on a later date.
- A student who stopped with a meeting day still to come, outside any break, has withdrawn once all
  of their courses and leaves are over.
- Nobody is between modules for a course that they had begun, or one that's beyond the allowed gap.
- The date to be back by is never in the past, or in a leave that goes on after it.
- A student who never came back from a leave gets at least as much tuition back as if they had
  withdrawn during it.
- A student who withdraws within a course's first `trial_days` dates, not counting leave, pays no
  tuition for it. A trial never lowers a refund, and never changes another course's refund, the
  standing, the days or the aid.
- An account never changes the standing, the days or a refund.
- A student keeps at least the aid that they earned, and no award gives back more than it disbursed.

**The rest is only tested.** That's reading the records and filling in their defaults, the printed
report and the JSON, the wording of messages, the exit codes, and which mistake is named when there
are several. As the records are read, the program checks that dates are real, ranges are in order,
names aren't blank, numbers are in range, no scale rises, and there's an attendance or a notice.
That those checks let good records through is only tested too.

The tests also compare thousands of random cases with a separate day-by-day model, and run the
longest possible term, 10,000 courses, 2,000 leaves and 100,000 awards.

## For programmers
Call `assess` in src/tuition.stet, with the records that src/records.stet describes. It's imported
by its path, and isn't a package that another project can `stet add`. Pass an `Account` as its third
argument, and a withdrawal's assessment has a `settlement`, which src/accounts.stet describes.

```stet
import ./records { Departure, Enrollment }
import ./tuition

pub fn notice_for(enrollment: Enrollment, departure: Departure) -> Text {
  match tuition.assess(enrollment, departure).standing {
    :withdrew(withdrawal) => "We owe you {withdrawal.total_refund}."
    :between_modules(next) => "See you by {next.return_by}."
    :on_leave(leave) => "See you by {leave.return_by}."
    :finished => "You finished the term."
  }
}
```

`stet prove --thorough` checks the proofs, and `stet test --thorough --scripts` runs the tests. The
proofs stop at `assess`, whose claims are in the terms of [src/rules.stet](src/rules.stet). The
separate promises, and several more with their exact conditions, are in the files on
[standings](src/standing_harms.stet), [refunds](src/refund_harms.stet), [aid](src/aid_harms.stet)
and [trials](src/trial_harms.stet).
