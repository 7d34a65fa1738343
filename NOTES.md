# Notes

## Open questions
None.

## Rules that must always hold
1. A date counts once, however many courses cover it.
2. A day in a long break is in neither the completed count nor the scheduled count.
3. A student who's confirmed for a later module within the allowed gap hasn't withdrawn before
   they're due there, even if it opens in a break.
4. Leaving later never increases a course's refund.
5. A refund is what the course's scale gives, unless the course has a trial that isn't over. It's
   never negative, and never more than its tuition.
6. The dates given for a refund's drops are exactly the days on which it drops.
7. A refund never drops on a day of approved leave.
8. A student who hasn't finished, and is neither between modules nor on leave, has withdrawn.
9. Records are refused only for a mistake that's really in them.
10. A student who never came back from a leave is never charged for a day after it.
11. Nobody has to attend during a break, unless a course is wholly inside it.
12. A student who has withdrawn still has, with the same date and refunds, when the same records are
    assessed on any later date.
13. A student who gave no notice, and missed no class before going on leave, isn't withdrawn before
    they're due back.
14. A student never loses aid that they earned.
15. No award gives back more than it disbursed, or pays late more than is pending.
16. For a student who attended, leaving later never earns less aid, or makes the school return more.
17. An account never changes the standing, the days or any course's refund.
18. A student who withdraws before or during a course's trial pays no tuition for that course.
19. A trial never lowers a refund, or changes another course's.
20. A trial never changes the standing, the effective date, the days, or the aid that's earned or
    returned.
21. A notice given after every course has ended never makes the term's last day of class count as
    completed, unless the student finished.
22. Nobody is due back before the last day of a leave that they'd then be on.

## Other rules
The spec is a short brief. Where it's silent, the program mostly follows the US rule for returning
student aid (34 CFR 668.22). The owner has settled these choices:
- A short module is refunded by how much of the term had passed, unless its scale is measured over
  the course. So part of a module that's over can be refunded, and part of one that hadn't begun
  can be kept.
- The first notice or the last attendance is effective, whichever is later. So a student who just
  stops coming can get more back than one who stops on the same day and gives notice a week later.
- A leave that the student never came back from doesn't shorten the term, and a notice that's given
  after it is dated back to its last day.
- A break is long from five days, and the allowed gap is 45, unless the bursar gives others.
- A confirmation lapses if the module's first day of class passes without the student, or if they
  give notice after confirming.
- Attending during a leave is accepted. It doesn't shorten the leave, so those days aren't charged.
- A course that ended during a leave, if it's measured over itself, stays where it was when the
  leave began, even if the student comes back for another course.
- Records with neither an attendance nor a notice are refused.
- Half of all grants is itself rounded half up, so an odd cent goes to the student.

And in the smaller cases:
- A confirmation given on the same day as a notice stands.
- A course's first day of class is the first of its dates on which any of the term's classes meet.
  So a workshop that's wholly inside a short break also begins a module that opens in that break.
- A first notice after the term that's accepted because of a leave is like any other. So a student
  who confirms a module afterward, during that leave, can be between modules until it ends.
- If a module begins in a break or a leave, the student is due on the term's next day of class
  outside their leave.
- A student who never attended is taken to have stopped on the day of their first notice.
- Attending on a leave's last day is coming back from it.
- Attending after a notice takes it back only as far as leave goes. The notice still takes back an
  earlier confirmation, and is still the first notice for the effective date.
- The days missed before a leave add up from the last attendance, across any earlier leaves. A
  weekend that's in no break is missed like any other day.
- If no class is left after a leave, the student is on leave through its last day, then withdrawn.

For a trial:
- If leave takes up so much of a course that no more than its trial's days are left, the trial never
  ends, even after the course has, and the refund never drops.
- A trial is used up by the effective date, whether or not the student ever came to that course.
- The first course whose trial is too long is named. A course that's all in a long break is named
  for that instead, and before any trial.

In settling an account:
- Amounts are too large to add up if the tuition and every amount in the account, whichever way it
  goes, come to more than 92233720368547758.07. A mistake in the other records is named first.
- A student never attended if there's no `last_attendance`. If their notice came after classes
  began, days are still completed, so fees are kept and tuition is earned while all aid goes back.
- The limit on the school's return counts the fees even when they aren't kept.
- A grant's repayment that's forgiven doesn't move to another award.
- An empty account, `{}`, is settled like any other. A null one is no account.
- Awards' names are compared exactly, as courses' are.
