# Reviews

## 2027-01-07, of ae599a0
One small bug, in who's between modules. No wrong sum, panic or slow case was found.

### What was tried
- 10,000 random records through the built program, against a model written for this review. About
  6,200 were accepted, with all four standings. The refusals, days, refunds, drops, trials and
  settlements all agreed, and so did the amounts in the report. The model reads the gap as
  src/rules.stet does, so it doesn't show the bug below.
- About 100 odd inputs: amounts and dates in other forms, the largest numbers, nulls, repeated and
  misspelled members, names with control characters or wide letters, other encodings, a file cut
  short or given twice, the program's own output, wrong options and a full disk. Each was read
  rightly, or refused with a message and the right exit code.
- Trials with leaves, confirmations and no-shows, and the gaps that README.md and NOTES.md name.
- test/large.sh (6 s), three courses with trials that run to 9999 (4 s), and 10,000 courses with 210
  breaks and 50 leaves (1 s). README.md's library example works from a caller of its own.

### Bug: an attendance after a module has ended stretches the allowed gap
A student sits a late exam on October 19, three days after module A ends, and confirms B:

```json
{"enrollment": {
  "courses": [
    {"name": "A", "dates": {"first": "2026-08-31", "last": "2026-10-16"}, "tuition": 750, "scale": "s"},
    {"name": "B", "dates": {"first": "2026-12-03", "last": "2026-12-18"}, "tuition": 750, "scale": "s"}],
  "scales": {"s": {"measured_over": "course", "steps": [{"through_percent": 10, "refund_percent": 100}]}}},
 "departure": {"as_of": "2026-10-25", "last_attendance": "2026-10-19",
  "confirmations": [{"course": "B", "on": "2026-10-21"}]}}
```

- **The right answer** is withdrew, effective 2026-10-19, with 750.00 due. NOTES.md has it as
  settled that the gap "runs from the end of the courses that the student had begun". B begins 48
  days after A ends, and 45 are allowed.
- **The program** says `Not withdrawn: between modules, and due back for B by 2026-12-03`, and gives
  no refund until that date has passed. With the last attendance on October 16, it says withdrew.
  A student who never attended, and gave notice on October 19, is also between modules.

It takes a last attendance or a notice on a date that no course covers. If the owner wants the gap
to run from that date, it's NOTES.md that's wrong.

### For the owner to decide
These follow the rules as they're written, but could cost a student or the school. The records are
examples/settled.json, changed as given, and dates are in 2026. A departure or a leave that's given
replaces the example's.

1. **A mistyped year in a course, leave or break is accepted.** With last attendance 11-11, the
   school owes 300.20. If Writing ends on 2027-12-11, the aid earned falls from 100.0% to 14.6%, and
   the student owes 1746.95. Beginning the example's leave on 2025-09-14 raises its refund from
   1950.70 to 2670.70. Only the attendance is checked against the courses.
2. **A no-show's bill depends on the date that's entered.** With no attendance and no leave, a notice
   on 08-30 leaves 130.00 owed. One on 10-30 leaves 3280.80, as tuition is earned while all aid goes
   back. README.md's advice to date it "before the first class" isn't always enough: if the courses
   open with a break on 08-31 and 09-01, a notice on 09-01 is charged 180.00 and the fees.
3. **Attending during a leave is free, with no warning.** With leave from 09-14 to 12-11 and last
   attendance 12-10, 14 days are completed and 1950.70 is refunded.
4. **A student can pay for a trial course that they never came to.** Give Statistics II 7 trial days.
   A student who last attended on 10-16 and gives notice on 11-02 pays 450.30 for it. Without the
   notice they pay nothing for it.
5. **Leaving just the trial course gets nothing back.** Give Statistics I 7 trial days. A student
   gives notice on 09-02, confirms Statistics II that day, and comes to it on 10-26. They pay all
   750.50 for Statistics I. The records can't say that one course was dropped, though "pay nothing
   if you leave" may be read that way.
6. **A trial that leave cuts off never ends.** With 7 trial days on Statistics I, leave from 09-07 to
   10-16 and last attendance 12-10, that course is free. Its scale alone would keep 450.30.
7. **A trial course is free before it begins, though the ticket says that the scale applies.** This
   is NOTES.md's open question. With 7 trial days and the semester scale on Statistics II, the
   example gets 750.50 back for it, where the scale gives 375.25.
8. **A leave between modules gets around the allowed gap.** In the bug's records, with last
   attendance 10-16 and no confirmation, a leave on 10-17 alone keeps the student on leave to 12-03.
9. **A student can be told to be back when they can't be.** With last attendance 10-16, Statistics II
   confirmed and leave from 10-17 to 12-11, they're "due back for Statistics II by 2026-10-26". With
   last attendance 12-01, leave from 12-04 to 12-20 and a break from 12-12, they're due on 12-20.

## 2027-01-07, a second review, of 32b5b1b
One more small bug, also in who's between modules. The code hasn't changed since the review above.

### What was tried
- 6,000 random records, of which about 4,100 were accepted. Each was run again in another year (from
  1 to 9999), with its breaks and leaves cut into single days, and with its lists shuffled and its
  dates given twice. No standing, date or amount changed.
- Moving the last attendance later, a day at a time, for students who hadn't withdrawn. Some then
  had: by the bug below, by case 10, or by attending on a leave's last day, as NOTES.md has it.
- Overlapping modules, notices long after the last attendance, and leaves from outside the term.
- About 80 odd values, such as exponents, escaped member names, a scale given twice and deep
  nesting, and files reached through links and pipes. Each was read rightly or refused.
- From a caller of the library, records and all four standings come back unchanged through JSON.
- A scale of 10,000 steps on 100 courses in a four-year term (2 s), and one of 100 steps on eight
  courses in a term that runs to 9999 (9 s).

### Bug: a confirmation lapses before the module's first day of class
Module B's dates open in a break, so its first class is on October 26. A student sits a late exam
for A on October 19, and confirms B the next day:

```json
{"enrollment": {
  "courses": [
    {"name": "A", "dates": {"first": "2026-08-31", "last": "2026-10-16"}, "tuition": 750, "scale": "s"},
    {"name": "B", "dates": {"first": "2026-10-19", "last": "2026-12-11"}, "tuition": 750, "scale": "s"}],
  "breaks": [{"first": "2026-10-17", "last": "2026-10-25"}],
  "scales": {"s": {"measured_over": "course", "steps": [{"through_percent": 10, "refund_percent": 100}]}}},
 "departure": {"as_of": "2026-10-22", "last_attendance": "2026-10-19",
  "confirmations": [{"course": "B", "on": "2026-10-20"}]}}
```

- **The right answer** is between modules, due back for B by 2026-10-26, with no refund. NOTES.md
  says that a confirmation lapses when the module's first day of class passes or a notice is given,
  and neither has happened. It also says that nobody has to attend during a break (rules 3 and 11).
- **The program** says `Withdrew, effective 2026-10-19` and `Refund due: 750.00`. With the account in
  examples/settled.json, the whole loan of 1732.00 goes back too. With the last attendance a day
  earlier, or with B entered as beginning on October 26, it gives the right answer.

It takes a last attendance from the module's first date up to the day before its first class. The
same happens in a short break, to a no-show whose notice is on such a date, and to a student who
attends on the last day of a leave that the module began in.

### For the owner to decide
These carry on from the nine above, and use the same records in the same way.

10. **A student who has missed no class can be found to have withdrawn.** With no leave, last
    attendance on Friday 09-04 and `as_of` 09-06, in the break, they withdrew and 2670.70 is refunded.
    With leave on those days they'd be due back on 09-08. So it's unsafe to assess a student who isn't
    known to have left, and nothing warns of that.
11. **A notice can come at any time, even after the term.** With last attendance 09-23, 1950.70 is
    refunded and 2778.06 of aid goes back. Add a notice on 2027-01-05, and all 87 days are completed,
    nothing is refunded and all aid is earned, for 17 days attended.
12. **A leave that the student never reached still dates their notice back.** With last attendance
    09-01 and a notice on 11-15, the example's leave raises the refund from 0.00 to 1950.70, though
    they had withdrawn before it began. A no-show with a notice on 10-30, and leave from 03-01 to
    03-10 of the term before, "withdrew" on 03-10 and owes 130.00, where case 2 has 3280.80.
13. **One day back from a long leave can be most of the term.** With leave from 09-14 to 12-09, a
    student who doesn't come back gets 1950.70 and earns 14.9% of their aid. One who attends on 12-10
    has completed 15 days of 16, gets 600.40 and earns all of it.
14. **The allowed gap doesn't limit the wait while a full-term course runs,** and a confirmation can
    be of any age. A student who confirmed Statistics II on 04-01, and attended only on 08-31, gets no
    refund through 10-26. That's with no leave, and even with `allowed_gap_days` of 0.
15. **A mistyped year in a notice or a confirmation is accepted too** (see case 1). With the notice on
    2025-09-25, the student owes 827.36, and not 747.98. One who attends, gives notice and confirms
    Statistics II on 10-16 is between modules, but has withdrawn if the confirmation says 2025.
