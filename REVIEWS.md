# Reviews

## 2027-01-07, of ae599a0
One small bug, in who's between modules. No wrong sum, panic or slow case was found.

### What was tried
- 10,000 random records through the built program, against a model written for this review. About
  6,200 were accepted, with all four standings. The refusals, days, refunds, drops, trials and
  settlements all agreed, and so did the amounts in the report. The model reads the gap as
  src/rules.stet does, so it doesn't show the bug below.
- About 100 odd inputs: amounts and dates in other forms, the largest numbers, nulls, repeated and
  misspelled members, names with control characters or wide letters, other encodings, a file cut
  short or given twice, the program's own output, wrong options and a full disk. Each was read
  rightly, or refused with a message and the right exit code.
- Trials with leaves, confirmations and no-shows, and the gaps that README.md and NOTES.md name.
- test/large.sh (6 s), three courses with trials that run to 9999 (4 s), and 10,000 courses with 210
  breaks and 50 leaves (1 s). README.md's library example works from a caller of its own.

### Bug: an attendance after a module has ended stretches the allowed gap
A student sits a late exam on October 19, three days after module A ends, and confirms B:

```json
{"enrollment": {
  "courses": [
    {"name": "A", "dates": {"first": "2026-08-31", "last": "2026-10-16"}, "tuition": 750, "scale": "s"},
    {"name": "B", "dates": {"first": "2026-12-03", "last": "2026-12-18"}, "tuition": 750, "scale": "s"}],
  "scales": {"s": {"measured_over": "course", "steps": [{"through_percent": 10, "refund_percent": 100}]}}},
 "departure": {"as_of": "2026-10-25", "last_attendance": "2026-10-19",
  "confirmations": [{"course": "B", "on": "2026-10-21"}]}}
```

- **The right answer** is withdrew, effective 2026-10-19, with 750.00 due. NOTES.md has it as
  settled that the gap "runs from the end of the courses that the student had begun". B begins 48
  days after A ends, and 45 are allowed.
- **The program** says `Not withdrawn: between modules, and due back for B by 2026-12-03`, and gives
  no refund until that date has passed. With the last attendance on October 16, it says withdrew.
  A student who never attended, and gave notice on October 19, is also between modules.

It takes a last attendance or a notice on a date that no course covers. If the owner wants the gap
to run from that date, it's NOTES.md that's wrong.

### For the owner to decide
These follow the rules as they're written, but could cost a student or the school. The records are
examples/settled.json, changed as given, and dates are in 2026. A departure or a leave that's given
replaces the example's.

1. **A mistyped year in a course, leave or break is accepted.** With last attendance 11-11, the
   school owes 300.20. If Writing ends on 2027-12-11, the aid earned falls from 100.0% to 14.6%, and
   the student owes 1746.95. Beginning the example's leave on 2025-09-14 raises its refund from
   1950.70 to 2670.70. Only the attendance is checked against the courses.
2. **A no-show's bill depends on the date that's entered.** With no attendance and no leave, a notice
   on 08-30 leaves 130.00 owed. One on 10-30 leaves 3280.80, as tuition is earned while all aid goes
   back. README.md's advice to date it "before the first class" isn't always enough: if the courses
   open with a break on 08-31 and 09-01, a notice on 09-01 is charged 180.00 and the fees.
3. **Attending during a leave is free, with no warning.** With leave from 09-14 to 12-11 and last
   attendance 12-10, 14 days are completed and 1950.70 is refunded.
4. **A student can pay for a trial course that they never came to.** Give Statistics II 7 trial days.
   A student who last attended on 10-16 and gives notice on 11-02 pays 450.30 for it. Without the
   notice they pay nothing for it.
5. **Leaving just the trial course gets nothing back.** Give Statistics I 7 trial days. A student
   gives notice on 09-02, confirms Statistics II that day, and comes to it on 10-26. They pay all
   750.50 for Statistics I. The records can't say that one course was dropped, though "pay nothing
   if you leave" may be read that way.
6. **A trial that leave cuts off never ends.** With 7 trial days on Statistics I, leave from 09-07 to
   10-16 and last attendance 12-10, that course is free. Its scale alone would keep 450.30.
7. **A trial course is free before it begins, though the ticket says that the scale applies.** This
   is NOTES.md's open question. With 7 trial days and the semester scale on Statistics II, the
   example gets 750.50 back for it, where the scale gives 375.25.
8. **A leave between modules gets around the allowed gap.** In the bug's records, with last
   attendance 10-16 and no confirmation, a leave on 10-17 alone keeps the student on leave to 12-03.
9. **A student can be told to be back when they can't be.** With last attendance 10-16, Statistics II
   confirmed and leave from 10-17 to 12-11, they're "due back for Statistics II by 2026-10-26". With
   last attendance 12-01, leave from 12-04 to 12-20 and a break from 12-12, they're due on 12-20.
