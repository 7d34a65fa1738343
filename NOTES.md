# Notes

## Rules that must always hold
1. A date counts once, however many courses cover it. A day in a long break is in neither the
   completed count nor the scheduled count.
2. A student who hasn't finished, and is neither between modules nor on leave, has withdrawn. They
   still have, with the same date and refunds, when the same records are assessed on any later date.
3. A student isn't withdrawn before they're due back if they're confirmed for a later module within
   the allowed gap, even one that opens in a break. Nor is one who gave no notice, and missed no
   class before going on leave.
4. Nobody has to attend during a break, unless a course is wholly inside it. Nobody is due back
   before the last day of a leave that they'd then be on.
5. Leaving later never increases a course's refund. For a student who attended, it never earns less
   aid, or makes the school return more.
6. A course's refund is its whole tuition if the student withdraws before or during its trial, and
   is otherwise what its scale gives. It's never negative, and never more than the tuition.
7. The dates given for a refund's drops are exactly the days on which it drops.
8. A refund never drops on a day of approved leave, and a student who never came back from a leave
   is never charged for a day after it.
9. A notice given after every course has ended never makes the term's last meeting day count as
   completed, unless the student finished.
10. Neither an account nor a trial changes the standing, the effective date or the days. An account
    changes no refund. A trial can only raise its own course's, and never changes the aid that's
    earned or returned.
11. A student never loses aid that they earned. No award gives back more than it disbursed, or pays
    late more than is pending.
12. Records are refused only for a mistake that's really in them.

## Other rules
Where the brief is silent, the program mostly follows the US rule for returning student aid
(34 CFR 668.22). README.md gives the main rules, and these are the rest.

Modules:
- A notice takes back a confirmation from an earlier day, but not one from the same day.
- The module that's named is the one with the earliest first date, of those that the student can
  still come back for. In a tie, it's the one that's listed first.
- A meeting day is one for every course that covers it. So a workshop that's wholly inside a short
  break also begins a module that opens in that break.
- A student whose notice after the term is accepted because of a leave can still confirm a module
  during that leave, and be between modules until it ends.
- A student who never attended is taken to have stopped on the day of their first notice.

Leave:
- Attending on a leave's last day is coming back from it.
- A student who attends after giving notice can go on leave, but that notice counts for the
  effective date and takes back earlier confirmations.
- If no expected day is left after a leave, the student is on leave through its last day, and then
  has withdrawn.
- A course that ended during a leave, if it's measured over itself, stays where it was when the
  leave began, even if the student comes back for another course.

Trials:
- If leave takes up so much of a course that no more than its trial's days are left, the trial never
  ends, even after the course has, and the refund never drops.
- A trial is used up by the effective date, whether or not the student ever came to that course.

Accounts:
- A student never attended if there's no `last_attendance`. If their notice came after classes
  began, days are still completed, so fees are kept and tuition is earned while all aid goes back.
- The limit on the school's return counts the fees even when they aren't kept.
- Half of all grants is itself rounded half up, so an odd cent goes to the student.
- A grant's repayment that's forgiven doesn't move to another award.
- An empty account, `{}`, is settled like any other. A null one is no account.

Refusals:
- The names of courses, and of awards, are compared exactly.
- Amounts are too large to add up if the tuition and every amount in the account, whichever way it
  goes, come to more than 92233720368547758.07.
- The first course whose trial is too long is named. A course that's all in a long break is named
  before any trial, and a mistake in the other records before one in the account.
