# Notes

## Open questions
SPEC.md doesn't settle these. Each says what the program does today.
- **Do half days count toward an alert?** No. A day counts only if its unexcused minutes reach the
  school's threshold for `absent`. A school that wants less to count can lower that threshold.
- **If a withdrawn alert holds again, may it be shown again?** Yes. The same alert is reopened,
  with the number that it had. Staying silent would hide a student who is over the limit.
- **May the office correct a mark?** No. It can give the class to another teacher, who then may.
- **Does the count start again each school year?** No. The window rolls on across any holiday.

## What must always hold
1. Only a class's own teacher marks it.
2. Only a child's own guardian sends an excuse for them, and it counts only while the office has
   approved it, as it was sent.
3. A day's status follows the minutes that were missed, so a long period weighs more than a short
   one, and missing more never makes a day look better.
4. A student with too many unexcused days in a window has an open alert, and no alert stays open
   without such a window, however late an excuse or a correction comes.
5. The same run of absences never produces a second alert.
6. A guardian sees nothing about other people's children.
7. Whatever the service has said is saved survives a crash, along with the alerts that follow
   from it.
