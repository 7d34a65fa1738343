# Notes

## Open questions
The spec is a short brief. Where it's silent, the program mostly follows the US rule for returning
student aid (34 CFR 668.22). These choices move money, so the owner should confirm them.

1. **Is a short module refunded by how much of the term had passed, or of the module?** The spec
   says the term, so that's the default. It can refund part of a module that's over, and keep part
   of one that hadn't begun. A scale can ask to be measured over each course's own dates instead.
2. **Which date is effective?** The first notice or the last attendance, whichever is later. With no
   notice it's the last attendance, so a student who just stops coming can get more back than one
   who stops on the same day and gives notice a week later. Question 3 has the one exception.
3. **Does leave that the student never came back from shorten the term?** No. Otherwise a student
   whose leave ran to the end of term would have "completed" all of it, and get nothing back. So
   a notice that's given after such a leave is dated back to its last day. The US rule goes back to
   its first day, which gives the same refund.
4. **How long is a long break, and how long is the allowed gap?** Five days and 45 days, unless the
   bursar gives others. The gap runs from the end of the courses that the student had begun.
5. **Does a confirmation hold for good?** No. It lapses if the module's first day of class passes
   without the student, or if they give notice after confirming.
8. **Should attendance during a leave be refused?** Today it's accepted, and doesn't end the leave,
   so a student who came back early isn't charged for those days unless the bursar shortens it.
10. **Is a course that ended during a leave refunded?** Measured over itself, it stays where it was
    when the leave began, even if the student comes back for another course. It could be all earned.
11. **Has a student who never came, and never said so, withdrawn?** Their records are refused, as
    they have no date to go by. They could get the refund for leaving before the term.

## Rules that must always hold
1. A date counts once, however many courses cover it.
2. A day in a long break is in neither the completed count nor the scheduled count.
3. A student who's confirmed for a later module within the allowed gap hasn't withdrawn.
4. Leaving later never increases a course's refund.
5. A refund is what the course's scale gives: never negative, and never more than its tuition.
6. The dates given for a refund's drops are exactly the days on which it drops.
7. A refund never drops on a day of approved leave.
8. A student who hasn't finished, and is neither between modules nor on leave, has withdrawn.
9. Records are refused only for a mistake that's really in them.
10. A student who never came back from a leave is never charged for a day after it.
11. Nobody has to attend during a break, unless a course is wholly inside it.
12. A student who has withdrawn still has, with the same date and refunds, when the same records are
    assessed on any later date.
13. A student who gave no notice, and missed no class before going on leave, isn't withdrawn before
    they're due back.

## Other rules
- A confirmation given on the same day as a notice stands.
- If a module begins in a break or a leave, the student is due on the term's next day of class.
- A student who never attended is taken to have stopped on the day of their first notice.
- Attending on a leave's last day is coming back from it.
- Attending after a notice takes it back only as far as leave goes. The notice still takes back an
  earlier confirmation, and is still the first notice for the effective date.
- The days missed before a leave add up from the last attendance, across any earlier leaves. A
  weekend that's in no break is missed like any other day.
- If no class is left after a leave, the student is on leave through its last day, then withdrawn.
